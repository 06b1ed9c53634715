// What no change to the store may do to the past. The routes refuse all of these themselves, so
// these rules are for the day that one of them has a bug.
import server/saved_state { Tx }
import ./billing/cases { Case }
import ./billing/meters { Meter }
import ./billing/premises { Bill, Premises }
import ./billing/roles { Signature }
import ./state { State }

pub fn approves_a_case(before: State, after: State) -> Bool {
  not after.cases.all_changes(before.cases, (_, _, case) => case?.approved is none)
}

fn signatures(case: Case) -> [Signature?; 4] {
  [some(case.opened), case.verified, case.approved, case.rejected]
}

// The only edit to a case is a new signature, by whoever is making the change, in their real role.
fn is_only_signed(was: Case?, now: Case?, state: State, member: Str) -> Bool {
  case = now else return false
  if was is some(earlier) {
    if not earlier.is_pending()
        or earlier.proposal != case.proposal
        or earlier.figures != case.figures {
      return false
    }
  }

  for i, signature in signatures(case) {
    previous = if was is some(earlier) { signatures(earlier)[i] } else { none }
    if signature == previous { continue }
    is_own = signature is some(new) and new.member == member and state.staff.get(member) == new.role
    if previous is not none or not is_own { return false }
  }

  true
}

fn corrected_bills(site: Premises?) -> List<(Text, Bill)> {
  (site else return []).tenancies.flat_map(tenancy => {
    tenancy.bills
      .filter(bill => not bill.corrected_by.is_empty())
      .map(bill => (tenancy.customer, bill))
  })
}

fn only_gains_readings(was: Meter?, now: Meter?) -> Bool {
  meter = now else return false
  earlier = was else return meter.reassignments.is_empty()
  meter.readings.first_items(earlier.readings.size) == earlier.readings
    and meter.installed_at == earlier.installed_at
    and meter.reassignments == earlier.reassignments
}

pub fn guard(before: State, after: State, edit tx: Tx) {
  only_signed = after.cases.all_changes(
    before.cases,
    (_, was, now) => is_only_signed(was, now, before, tx.user_id),
  )
  tx.guard_rule("a case only gains signatures, each from its signer", only_signed)

  are_fixed = after.comparisons.all_changes(
    before.comparisons,
    ((case, _), _, _) => not before.cases.has(case),
  )
  tx.guard_rule("a case's comparisons never change", are_fixed)

  are_approved = after.notices.all_changes(before.notices, ((_, case), _, notice) => {
    notice is not none and after.cases.get(case)?.approved is not none
  })

  tx.guard_rule("a customer has a comparison from its approval on", are_approved)

  keeps_past = approves_a_case(before, after)
    or (after.meters.all_changes(before.meters, (_, was, now) => only_gains_readings(was, now))
      and after.premises.all_changes(
        before.premises,
        (_, was, now) => corrected_bills(was) == corrected_bills(now),
      ))
  tx.guard_rule("only an approval corrects a meter or a bill", keeps_past)
}
