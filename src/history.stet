// What no change to the store may do to the past. The routes refuse all of these themselves, so
// these rules are for the day that one of them has a bug.
import time
import server/saved_state { Tx }
import ./billing/appeals { Appeal, Notice }
import ./billing/cases { Case }
import ./billing/comparisons { Comparison }
import ./billing/corrections { Correction }
import ./billing/lettings { Letting }
import ./billing/meters { Meter }
import ./billing/pieces
import ./billing/premises { Bill, HeldBill, Premises }
import ./billing/remedies
import ./billing/roles { Signature }
import ./state { State }

pub fn approves_a_case(before: State, after: State) -> Bool {
  not after.cases.all_changes(before.cases, (_, _, case) => case?.approved is none)
}

fn applies_a_case(before: State, after: State) -> Bool {
  not after.cases.all_changes(before.cases, (_, _, case) => case?.is_applied is not some(true))
}

// One of the case's lines leaves the bill that begins on this day where it now stands.
pub spec fn is_shown(state: State, case: Str, site: Text, now: Bill) -> Bool {
  any customer: Text {
    state.comparisons.row((case, customer)) is some(comparison) and any line in comparison.lines {
      line.premises == site and line.piece()?.from == now.period.from and line.after == now.standing
    }
  }
}

// The customer's comparison has a line that starts from this bill.
pub spec fn is_compared(state: State, case: Str, site: Text, customer: Text, was: Bill) -> Bool {
  state.comparisons.row((case, customer)) is some(comparison)
    and any line in comparison.lines { line.subject(customer).is_for_bill(site, customer, was) }
}

// Each of the comparison's lines has gone from where it shows it before to where it shows it after.
pub spec fn is_saved(comparison: Comparison, before: State, after: State) -> Bool {
  every line in comparison.lines {
    before.premises.row(line.premises) is some(was)
      and (line.kind.is_new() or was.has_bill(comparison.customer, line.period, line.before))
      and after.premises.row(line.premises) is some(now)
      and if line.piece() is some(piece) { now.has_bill(comparison.customer, piece, line.after) }
  }
}

// The tenancies are the same, and so is each bill, unless the case shows it.
pub spec fn is_rebuilt_as_shown(
  state: State,
  case: Str,
  site: Text,
  was: Premises,
  now: Premises,
) -> Bool {
  now.is_laid_out_as(was) and every t, tenancy in was.tenancies {
    every b, bill in tenancy.bills {
      now.bill_at(t, b) is some(new) and (new == bill or is_shown(state, case, site, new))
    }
  }
}

// The same days are billed. Each old bill is still with its holder, or else is on record as
// replaced and has a line. Each bill now is an old one, or is as the case shows it.
pub spec fn is_cut_as_shown(
  state: State,
  case: Str,
  site: Text,
  was: Premises,
  now: Premises,
) -> Bool {
  now.address == was.address
    and pieces.bills_same_days(was, now)
    and (every each in was.replaced { now.replaced.has(each) })
    and (every tenancy in was.tenancies {
      every bill in tenancy.bills {
        now.has_issued(tenancy.holder(), bill)
          or (pieces.has_replaced(now, tenancy.holder(), bill)
            and is_compared(state, case, site, tenancy.customer, bill))
      }
    })
    and every tenancy in now.tenancies {
      every bill in tenancy.bills {
        was.holds(HeldBill { holder: tenancy.holder(), bill }) or is_shown(state, case, site, bill)
      }
    }
}

pub spec fn is_changed_as_shown(
  state: State,
  case: Str,
  all: [Letting],
  site: Text,
  was: Premises?,
  now: Premises?,
) -> Bool {
  earlier = was else return now is none
  later = now else return false
  if any letting in all { letting.premises == site } {
    lettings.are_made(all, site, earlier.tenancies, later.tenancies)
      and is_cut_as_shown(state, case, site, earlier, later)
  } else {
    is_rebuilt_as_shown(state, case, site, earlier, later)
  }
}

// No premises, tenancy or bill has changed, except as the case's corrections and lines say.
pub spec fn changes_only_shown_bills(before: State, after: State, case: Str) -> Bool {
  before.cases.row(case) is some(file) and every site: Text {
    is_changed_as_shown(
      before,
      case,
      corrections.lettings_of(file.proposal.corrections),
      site,
      before.premises.row(site),
      after.premises.row(site),
    )
  }
}

// Every customer in the case has their bills corrected as their comparison shows, and has a notice
// of it. Nobody else's bills have changed.
pub spec fn took_effect(before: State, after: State, case: Str) -> Bool {
  changes_only_shown_bills(before, after, case) and every customer: Text {
    if before.comparisons.row((case, customer)) is some(comparison) {
      comparison.customer == customer
        and is_saved(comparison, before, after)
        and after.notices.row((customer, case)) is not none
    }
  }
}

// Every meter is as the corrections say, and otherwise as it was.
pub spec fn corrects_meters(before: State, after: State, facts: [Correction]) -> Bool {
  every id: Text {
    if any fact in facts { fact.meter() == id } {
      before.meters.row(id) is some(was)
        and after.meters.row(id) is some(now)
        and corrections.are_made(facts, id, was, now)
    } else {
      after.meters.row(id) == before.meters.row(id)
    }
  }
}

// The tenancies are as the lettings say, and otherwise as they were. No bill has changed.
pub spec fn is_only_relet(all: [Letting], site: Text, was: Premises?, now: Premises?) -> Bool {
  earlier = was else return now is none
  later = now else return false
  later.address == earlier.address
    and lettings.are_made(all, site, earlier.tenancies, later.tenancies)
    and later.has_same_bills(earlier)
    and (later == earlier or any letting in all { letting.premises == site })
}

pub spec fn only_relets(before: State, after: State, facts: [Correction]) -> Bool {
  every site: Text {
    is_only_relet(
      corrections.lettings_of(facts),
      site,
      before.premises.row(site),
      after.premises.row(site),
    )
  }
}

// All of the case's corrections are made, and everyone owes just what they did.
pub spec fn was_applied(before: State, after: State, case: Str) -> Bool {
  before.cases.row(case) is some(file)
    and corrects_meters(before, after, file.proposal.corrections)
    and only_relets(before, after, file.proposal.corrections)
}

pub spec fn is_applied(state: State, case: Text) -> Bool {
  state.cases.row(case)?.is_applied == true
}

pub spec fn is_approved(state: State, case: Text) -> Bool {
  state.cases.row(case)?.approved is not none
}

// A customer has a notice of a case just if it's approved and they're in it.
pub spec fn notices_follow_approvals(state: State) -> Bool {
  every customer: Text {
    every case: Text {
      (state.notices.row((customer, case)) is not none)
        == (is_approved(state, case) and state.comparisons.row((case, customer)) is not none)
    }
  }
}

pub proof fn new_state_has_no_notices() { claim notices_follow_approvals(State {}) }

pub spec fn corrects_no_bill(before: State, after: State) -> Bool {
  every site: Text {
    (was, now) = (before.premises.row(site), after.premises.row(site))
    premises.same_corrections(was?.tenancies else [], now?.tenancies else [])
      and (was?.vacant else []) == (now?.vacant else [])
      and (was?.replaced else []) == (now?.replaced else [])
  }
}

pub spec fn moves_no_bill(before: State, after: State) -> Bool {
  every site: Text {
    premises.keeps_holders(
      before.premises.row(site)?.tenancies else [],
      after.premises.row(site)?.tenancies else [],
    )
  }
}

// A new notice gives the policy's number of days to appeal, from the day of its case's approval.
spec fn gives_time_to_appeal(before: State, after: State) -> Bool {
  every customer: Text {
    every case: Text {
      if before.notices.row((customer, case)) is none
          and after.notices.row((customer, case)) is some(notice) {
        after.cases.row(case)?.approved is some(by)
          and Int(notice.appeal_by)
            == time.epoch_day(time.date_of(by.at)) + before.policy.appeal_days
      }
    }
  }
}

// The remedy is approved, and its lines for the customer's appealed days add up to a refund.
pub spec fn is_refunded(state: State, customer: Str, case: Str, remedy: Text) -> Bool {
  is_approved(state, remedy)
    and state.comparisons.row((case, customer)) is some(appealed)
    and state.comparisons.row((remedy, customer)) is some(later)
    and remedies.adjustment_to(later, appealed) < 0
}

spec fn upholds_only_by_refunds(before: State, after: State) -> Bool {
  every customer: Text {
    every case: Text {
      was = before.notices.row((customer, case))?.appeal?.decision
      now = after.notices.row((customer, case))?.appeal?.decision
      if now != was and now?.ruling is some(:upheld(remedy)) {
        is_refunded(before, customer, case, remedy)
      }
    }
  }
}

fn signatures(case: Case) -> [Signature?; 4] {
  [some(case.opened), case.verified, case.approved, case.rejected]
}

// The only edit to a case is a new signature, by whoever is making the change, in their real role.
fn is_only_signed(was: Case?, now: Case?, state: State, member: Str) -> Bool {
  case = now else return false
  if was is some(earlier) {
    if not earlier.is_pending()
        or earlier.proposal != case.proposal
        or earlier.figures != case.figures
        or earlier.basis != case.basis {
      return false
    }
  }

  for i, signature in signatures(case) {
    previous = if was is some(earlier) { signatures(earlier)[i] } else { none }
    if signature == previous { continue }
    is_own = signature is some(new) and new.member == member and state.staff.get(member) == new.role
    if previous is not none or not is_own { return false }
  }

  true
}

// A notice keeps its last day. It may gain an appeal, and that appeal one decision.
fn keeps_appeal(was: Notice?, now: Notice?) -> Bool {
  earlier = was else return true
  notice = now else return false
  if notice.appeal_by != earlier.appeal_by { return false }
  lodged = earlier.appeal else return true
  appeal = notice.appeal else return false
  appeal == lodged or Appeal { ..appeal, decision: none } == lodged
}

fn corrected_bills(site: Premises?) -> List<(Text, Bill)> {
  (site else return []).tenancies.flat_map(tenancy => {
    tenancy.bills
      .filter(bill => not bill.corrected_by.is_empty())
      .map(bill => (tenancy.customer, bill))
  })
}

fn keeps_corrected_bills(was: Premises?, now: Premises?) -> Bool {
  corrected_bills(was) == corrected_bills(now)
    and (was?.vacant else []) == (now?.vacant else [])
    and (was?.replaced else []) == (now?.replaced else [])
}

fn only_gains_readings(was: Meter?, now: Meter?) -> Bool {
  meter = now else return false
  earlier = was else return meter.reassignments.is_empty()
  meter.readings.first_items(earlier.readings.size) == earlier.readings
    and meter.installed_at == earlier.installed_at
    and meter.reassignments == earlier.reassignments
}

pub inline fn guard(before: State, after: State, edit tx: Tx) {
  only_signed = after.cases.all_changes(
    before.cases,
    (_, was, now) => is_only_signed(was, now, before, tx.user_id),
  )
  kept_signatures = tx.keeps_rule("a case only gains signatures, each from its signer", only_signed)
  proved require kept_signatures

  may_apply = after.cases.all_changes(before.cases, (id, was, now) => {
    now?.is_applied is not some(true)
      or (was?.status() is some(:open) and after.comparisons.count_under(id) == 0)
  })

  kept_for_approval = tx.keeps_rule("only an open case with no lines is applied", may_apply)
  proved require kept_for_approval

  are_fixed = after.comparisons.all_changes(
    before.comparisons,
    ((case, _), _, _) => not before.cases.has(case),
  )
  kept_comparisons = tx.keeps_rule("a case's comparisons never change", are_fixed)
  proved require kept_comparisons

  are_approved = after.notices.all_changes(before.notices, ((_, case), _, notice) => {
    notice is not none and after.cases.get(case)?.approved is not none
  })

  tx.guard_rule("a customer has a comparison from its approval on", are_approved)

  are_kept = after.notices.all_changes(before.notices, (_, was, now) => keeps_appeal(was, now))
  kept_appeals = tx.keeps_rule("an appeal stays on record, and is decided at most once", are_kept)
  proved require kept_appeals

  is_approval = approves_a_case(before, after)
  keeps_meters = is_approval
    or applies_a_case(before, after)
    or after.meters.all_changes(before.meters, (_, was, now) => only_gains_readings(was, now))
  tx.guard_rule("only approving or applying a case corrects a meter", keeps_meters)

  keeps_bills = is_approval
    or after.premises.all_changes(before.premises, (_, was, now) => keeps_corrected_bills(was, now))
  tx.guard_rule("only an approval corrects a bill", keeps_bills)

  // These never run, and are proved for every route instead.
  if not tx.skips_proof {
    proved require gives_time_to_appeal(before, after)
    proved require upholds_only_by_refunds(before, after)

    // A case takes effect for all of its customers when it's approved, and for none until then.
    proved require if notices_follow_approvals(before) { notices_follow_approvals(after) }
    proved require (corrects_no_bill(before, after) and moves_no_bill(before, after))
      or any case: Text { is_approved(after, case) and not is_approved(before, case) }
    proved require every case: Text {
      if is_approved(after, case) and not is_approved(before, case) {
        took_effect(before, after, case)
      }
    }

    proved require every case: Text {
      if is_applied(after, case) and not is_applied(before, case) {
        was_applied(before, after, case)
      }
    }
  }
}
