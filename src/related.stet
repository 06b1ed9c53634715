// The cases that count toward another's level, so that splitting an error avoids no review.
import ./billing/comparisons { Comparison }
import ./billing/days { Day, day_at }
import ./billing/tariffs { Money }
import ./state { State }

const related_days = 90

spec fn has_line_at(state: State, case: Text, site: Text) -> Bool {
  any customer: Text {
    state.comparisons.row((case, customer)) is some(each) and each.has_line_at(site)
  }
}

// The stored case has a bill at premises where these comparisons have one.
spec fn shares_premises(state: State, case: Text, all: [Comparison]) -> Bool {
  any each in all {
    any line in each.lines { has_line_at(state, case, line.premises) }
  }
}

fn cases_at(state: State, site: Text) -> List<Text> {
  claim every case: Text { result.has(case) == has_line_at(state, case, site) }

  state.comparisons.all_with_key(it => it.premises, site).keys().map(key => key.0)
}

fn cases_at_same_premises(state: State, all: [Comparison]) -> Set<Text> {
  claim every case: Text { result.has(case) == shares_premises(state, case, all) }

  sites = Set.of(all.flat_map(each => each.premises())).keys()
  prove every each in all {
    every line in each.lines { each.has_line_at(line.premises) and sites.has(line.premises) }
  }

  var found = Set<Text>()
  for at, site in sites {
    invariant every case: Text {
      found.has(case) == any i in 0..at { has_line_at(state, case, sites[i]) }
    }

    found.extend(cases_at(state, site))
  }

  found
}

// The size of each case that's related to one with these comparisons, by its id. That includes any
// that has been approved since this one was opened.
pub fn sizes(state: State, all: [Comparison], opened: Day) -> Map<Text, Money> {
  claim every id: Text {
    if shares_premises(state, id, all)
        and state.cases.row(id) is some(case)
        and case.approved is some(by)
        and Int(opened) - Int(day_at(by.at)) <= 90 {
      result.get(id) == case.figures.totals.size
    } else {
      not result.has(id)
    }
  }

  var found = Map<Text, Money>()
  for id in cases_at_same_premises(state, all) {
    case = state.cases.get(id) else panic("a comparison has a case")
    if case.approved is some(by) and Int(opened) - Int(day_at(by.at)) <= related_days {
      found[id] = case.figures.totals.size
    }
  }

  found
}
