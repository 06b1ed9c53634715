// Saves an approved case's meters, tenancies and bills, and gives its customers their notices. An
// applied case only has the first two.
part proofs/effects

import server/store
import ./billing/appeals { Notice }
import ./billing/comparisons { Comparison, Line }
import ./billing/corrections { Correction }
import ./billing/lettings { Letting }
import ./billing/meters { Meter }
import ./billing/pieces { Subject }
import ./billing/premises { Bill, HeldBill, Holder, Occupancy, Premises, Tenancy }
import ./billing/rebuild
import ./history
import ./outcomes { Outcome, true_meter }
import ./state { State }

pub fn put_into_effect(edit state: State, id: Str, outcome: Outcome, notice: Notice) {
  proved require outcome.is_on_file(state, id)
  proved require rebuild.has_no_repeats(outcome.comparisons) and outcome.is_on_record(state)
  proved require state.cases.row(id) is some(case)
    and outcomes.are_relet(outcome.relet, state, corrections.lettings_of(case.proposal.corrections))
    and outcome.has_relet_bills(state, corrections.lettings_of(case.proposal.corrections))
  claim history.took_effect(old state, state, id)
  claim every customer: Text {
    every case: Text {
      state.notices.row((customer, case))
        == if case == id and state.comparisons.row((id, customer)) is not none {
          some(notice)
        } else {
          (old state).notices.row((customer, case))
        }
    }
  }

  claim every meter: Text {
    state.meters.row(meter) == true_meter(old state, outcome.meters, meter)
  }

  claim identical(state, State {
    ..old state,
    meters: state.meters,
    premises: state.premises,
    notices: state.notices,
  })

  lines = outcome.comparisons.flat_map(each => each.lines)
  proof each_day_is_listed_once(outcome.comparisons, lines)
  save_meters(edit state, outcome.meters)
  cut_bills(edit state.premises, id, outcome.relet)
  spec cut = state
  correct_bills(edit state.premises, id, lines)
  give_notices(edit state, id, outcome.comparisons, notice)

  spec all = corrections.lettings_of(state.cases.row(id)?.proposal.corrections else [])
  prove are_cut_and_corrected(old state, cut, state, outcome, lines)
  proof lines_are_saved(old state, cut, state, outcome, lines)
  prove every site: Text {
    history.is_changed_as_shown(
      old state,
      id,
      all,
      site,
      (old state).premises.row(site),
      state.premises.row(site),
    )
  } by {
    is_changed_as_shown(old state, cut, state, id, all, outcome, lines, site)
  }
}

pub fn apply(edit state: State, id: Str, outcome: Outcome) {
  spec facts = (old state).cases.row(id)?.proposal.corrections else []
  proved require outcome.comparisons.is_empty()
  proved require state.cases.row(id) is some(case)
    and outcomes.are_relet(outcome.relet, state, corrections.lettings_of(case.proposal.corrections))
    and outcome.has_relet_bills(state, corrections.lettings_of(case.proposal.corrections))
  claim history.only_relets(old state, state, facts)
  claim history.corrects_no_bill(old state, state) and history.moves_no_bill(old state, state)
  claim every meter: Text {
    state.meters.row(meter) == true_meter(old state, outcome.meters, meter)
  }

  claim identical(state, State { ..old state, meters: state.meters, premises: state.premises })

  save_meters(edit state, outcome.meters)
  cut_bills(edit state.premises, id, outcome.relet)  // Each bill stays whole, with its holder.

  spec all = corrections.lettings_of(facts)
  prove every site: Text {
    history.is_only_relet(all, site, (old state).premises.row(site), state.premises.row(site))
  } by {
    if (old state).premises.row(site) is some(was)
        and outcome.relet.get(site) is some(relet)
        and state.premises.row(site) is some(now) {
      is_only_relet(all, site, was, relet, now, outcome.comparisons)
    }
  }

  proof keeps_every_bill(old state, state, facts)
}

fn save_meters(edit state: State, corrected: Map<Text, Meter>) {
  claim every id: Text { state.meters.row(id) == true_meter(old state, corrected, id) }

  for id, meter in corrected { state.meters.put(id, meter) }
}

spec fn is_cut(was: Premises?, relet: Occupancy?, now: Premises?) -> Bool {
  tenancies = relet else return now == was
  was is some(earlier)
    and now is some(later)
    and pieces.is_cut(earlier, tenancies, later)
    and if pieces.all_stay_whole(earlier, tenancies) { later.has_same_bills(earlier) }
}

fn cut_bills(edit sites: store.Table<Text, Premises>, case: Str, relet: Map<Text, Occupancy>) {
  claim every id: Text { is_cut((old sites).row(id), relet.get(id), sites.row(id)) }

  for id, tenancies in relet {
    site = sites.get(id) else panic("premises are never removed")
    sites.put(id, pieces.cut(site, tenancies, case))
  }
}

spec fn adds_only_notices_of(before: State, after: State, id: Str, all: [Comparison]) -> Bool {
  every customer: Text {
    every case: Text {
      after.notices.row((customer, case)) == before.notices.row((customer, case))
        or (case == id and any each in all { each.customer == customer })
    }
  }
}

fn give_notices(edit state: State, id: Str, all: [Comparison], notice: Notice) {
  claim every each in all { state.notices.row((each.customer, id)) == notice }
  claim adds_only_notices_of(old state, state, id, all)

  for each in all { state.notices.insert((each.customer, id), notice) }
}

spec fn agree_on_each_bill(lines: [Line]) -> Bool {
  every a in lines {
    every b in lines {
      if a.premises == b.premises and a.piece() is some(piece) and b.piece()?.from == piece.from {
        a.after == b.after
      }
    }
  }
}

// Those of the site's bills that are in the list stand where it says, and the rest are as they
// were.
spec fn is_corrected(id: Text, was: Premises?, now: Premises?, lines: [Line]) -> Bool {
  site = was else return now is none
  saved = now else return false
  saved.is_laid_out_as(site) and every t, tenancy in site.tenancies {
    every b, bill in tenancy.bills {
      saved.bill_at(t, b) is some(new)
        and (new == bill or any each in lines {
          each.premises == id and each.piece()?.from == bill.period.from
        })
        and every each in lines {
          if each.premises == id and each.piece()?.from == bill.period.from {
            new.standing == each.after
          }
        }
    }
  }
}

fn correct_bills(edit sites: store.Table<Text, Premises>, case: Str, lines: [Line]) {
  proved require agree_on_each_bill(lines)
  claim every id: Text { is_corrected(id, (old sites).row(id), sites.row(id), lines) }

  groups = lines.group_by(line => line.premises).entry_list()
  for at, group in groups {
    invariant every id: Text {
      if any i in 0..at { groups[i].key == id } {
        is_corrected(id, (old sites).row(id), sites.row(id), lines)
      } else {
        sites.row(id) == (old sites).row(id)
      }
    }

    var site = sites.get(group.key) else panic("premises are never removed")
    standings = group.value.filter_map(line => ((try line.piece()).from, line.after))
    prove every each in lines {
      if each.premises == group.key and each.piece() is some(piece) {
        standings.has((piece.from, each.after))
      }
    }

    prove every a in standings {
      every b in standings { a.0 != b.0 or a.1 == b.1 }
    }

    by_day = Map.of_pairs(standings)
    prove every each in lines {
      if each.premises == group.key and each.piece() is some(piece) {
        by_day.get(piece.from) == each.after
      }
    }

    prove every from, _ in by_day {
      any each in lines { each.premises == group.key and each.piece()?.from == from }
    }

    site.correct_bills(by_day, case)
    prove is_corrected(group.key, (old sites).row(group.key), site, lines)
    sites.put(group.key, site)
  }
}
