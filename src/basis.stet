// The records that a case's corrections would replace, which mustn't change while it waits.
import ./billing/cases { Basis, Case }
import ./billing/corrections { Correction }
import ./billing/days { Day }
import ./billing/lettings { is_held }
import ./billing/meters { Assignment, Reading, assigns }
import ./billing/premises { Holder }
import ./billing/tariffs { Units }
import ./state { State }

spec fn holds(state: State, id: Text, holder: Holder, day: Day) -> Bool {
  state.premises.row(id) is some(site) and is_held(site.tenancies, holder, day)
}

spec fn serves(state: State, id: Text, site: Text, day: Day) -> Bool {
  state.meters.row(id) is some(meter) and meter.premises_on(day) == site
}

spec fn reads(state: State, id: Text, date: Day, value: Units) -> Bool {
  state.meters.row(id) is some(meter) and meter.readings.has(Reading { date, value })
}

spec fn is_on_record(found: Basis, state: State, fact: Correction) -> Bool {
  if fact.letting() is some(letting) {
    found is :tenancies(all) and every holder: Holder {
      every day: Day {
        is_held(all, holder, day)
          == (letting.period.has(day) and holds(state, letting.premises, holder, day))
      }
    }
  } else if fact is :assignment(move) {
    found is :assignments(all) and every site: Text {
      every day: Day {
        assigns(all, site, day) == (move.period.has(day) and serves(state, move.meter, site, day))
      }
    }
  } else {
    found is :reading(read)
      and fact.meter() is some(id)
      and fact.reading_date() is some(date)
      and every value: Units { (read == value) == reads(state, id, date, value) }
  }
}

// The records have just these where the corrections would go.
pub spec fn describes(basis: [Basis], state: State, facts: [Correction]) -> Bool {
  basis.size == facts.size and every i, fact in facts { is_on_record(basis[i], state, fact) }
}

pub spec fn stands(state: State, case: Case) -> Bool {
  if case.basis is some(found) { describes(found, state, case.proposal.corrections) }
}

// So if a case's basis describes the records both when it's opened and when it's signed, nothing
// that it replaces has changed.
pub proof fn nothing_has_changed(basis: [Basis], was: State, now: State, facts: [Correction]) {
  require describes(basis, was, facts) and describes(basis, now, facts)
  claim every fact in facts {
    every day: Day {
      (if fact.letting() is some(letting) and letting.period.has(day) {
        every holder: Holder {
          holds(now, letting.premises, holder, day) == holds(was, letting.premises, holder, day)
        }
      })
        and (if fact is :assignment(move) and move.period.has(day) {
          every site: Text {
            serves(now, move.meter, site, day) == serves(was, move.meter, site, day)
          }
        })
        and if fact.meter() is some(id) and fact.reading_date() == day {
          every value: Units { reads(now, id, day, value) == reads(was, id, day, value) }
        }
    }
  }
}

// What each of the corrections would replace now. All that they name has to be on record.
pub fn of(state: State, facts: [Correction]) -> List<Basis> {
  claim describes(result, state, facts)

  // A timeline is slow to work out, so each meter's is kept for its other assignments.
  var timelines = Map<Text, List<Assignment>>(), found = List<Basis>()
  for fact in facts {
    invariant every id, timeline in timelines {
      state.meters.row(id) is some(meter) and meter.has_timeline(timeline)
    }

    if fact.letting() is some(letting) {
      held =
        state.premises.read(letting.premises, site => lettings.held_during(site, letting.period))
      found.push(:tenancies(held else panic("it was checked")))
    } else if fact is :assignment(move) {
      if not timelines.has(move.meter) {
        timelines[move.meter] =
          state.meters.read(move.meter, meter => meter.timeline()) else panic("it was checked")
      }

      found.push(:assignments(meters.parts_during(timelines[move.meter], move.period)))
    } else {
      (some(id), some(date)) = (fact.meter(), fact.reading_date()) else panic("it's a reading")
      read = state.meters.read(id, meter => meter.reading_on(date))
      found.push(:reading(read else panic("it was checked")))
    }
  }

  found
}
