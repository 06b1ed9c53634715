// What each step of a case reads from the stored records, and does to them.
import error
import ./basis
import ./billing/appeals { Decision, Notice, Ruling }
import ./billing/cases { Case, Proposal }
import ./billing/days { day_at }
import ./billing/fairness { follows_limit }
import ./billing/remedies
import ./billing/roles { Signature }
import ./effects
import ./history
import ./interests
import ./outcomes { Outcome, true_meter, work_out }
import ./state { State }

// Nobody signs a case that names their own premises, meter or customer, or has a comparison for
// them.
fn check_disinterested(state: State, id: Str, proposal: Proposal, by: Signature) {
  if interests.is_own_case(state, by.member, proposal.corrections)
      or (state.customer_of(by.member) is some(customer)
        and state.comparisons.has((id, customer))) {
    fail error.forbidden("this case is about your own bills", code: "own_bills")
  }
}

pub fn open(edit state: State, id: Str, take proposal: Proposal, by: Signature) {
  claim if succeeds {
    state.cases.row(id) is some(case)
      and case.opened == by
      and case.figures.cutoff == state.policy.cutoff(day_at(by.at))
      and case.basis is some(found)
      and basis.describes(found, old state, case.proposal.corrections)
  }

  check_disinterested(state, id, proposal, by)
  outcome = work_out(state, proposal.corrections, day_at(by.at))
  found = basis.of(state, proposal.corrections)
  state.cases.insert(id, cases.open(proposal, outcome.figures, found, by))
  for each in outcome.comparisons { state.comparisons.insert((id, each.customer), each) }
}

// Works the case out again. If the records, the policy or a related case have changed what it comes
// to, it's refused, since the earlier signatures were for other figures. It's also refused if it
// would now replace other facts than it would have then.
fn confirm(state: State, id: Str, case: Case) -> Outcome {
  claim if succeeds {
    result.figures == case.figures and result.is_on_file(state, id) and basis.stands(state, case)
  }

  claim if succeeds {
    identical(result, work_out(state, case.proposal.corrections, day_at(case.opened.at)))
  }

  outcome = work_out(state, case.proposal.corrections, day_at(case.opened.at))
  if not outcome.matches(state, id, case)
      or (case.basis is some(found) and found != basis.of(state, case.proposal.corrections)) {
    fail error.conflict(
      "the records have changed, so reject this case and open a new one",
      code: "out_of_date",
    )
  }

  outcome
}

fn case_to_sign(state: State, id: Str, by: Signature) -> Case {
  case = error.found(state.cases.get(id))
  check_disinterested(state, id, case.proposal, by)
  case
}

// Only a case with no lines goes without approval. It isn't enough that each net is zero, since a
// refund may cancel a charge, and no bill is corrected without a manager.
pub fn needs_approval(state: State, id: Str, case: Case) -> Bool {
  claim result
    == (case.status() is :verified | :approved | :rejected
      or any customer: Text { state.comparisons.row((id, customer)) is not none })

  case.status() is not (:open | :applied) or state.comparisons.count_under(id) > 0
}

pub fn verify(edit state: State, id: Str, by: Signature) {
  claim if succeeds {
    (old state).cases.row(id) is some(was)
      and work_out(old state, was.proposal.corrections, day_at(was.opened.at)) returns outcome
      and outcome.figures == was.figures
      and outcome.is_on_file(old state, id)
      and basis.stands(old state, was)
  }

  // It's applied just if it has no lines, and otherwise only gains the signature.
  claim if succeeds {
    history.is_applied(state, id)
      == every customer: Text { (old state).comparisons.row((id, customer)) is none }
  }

  claim if succeeds and history.is_applied(state, id) {
    history.was_applied(old state, state, id)
  } else {
    identical(state, State { ..old state, cases: state.cases })
  }

  claim history.corrects_no_bill(old state, state) and history.moves_no_bill(old state, state)
  claim interests.keeps_off(old state, state, by.member)
  claim if fails { identical(state, old state) }

  var case = case_to_sign(state, id, by)
  case.verify(by, is_last: not needs_approval(state, id, case))
  outcome = confirm(state, id, case)
  if case.is_applied {
    effects.apply(edit state, id, outcome)
    proof interests.applying_keeps_off(old state, state, by.member, case.proposal.corrections)
  }

  state.cases.put(id, case)
}

pub fn reject(edit state: State, id: Str, by: Signature) {
  var case = case_to_sign(state, id, by)
  case.reject(by)
  state.cases.put(id, case)
}

pub fn approve(edit state: State, id: Str, by: Signature) {
  claim if succeeds { history.took_effect(old state, state, id) }
  claim if succeeds and history.notices_follow_approvals(old state) {
    history.notices_follow_approvals(state)
  }

  // It was waiting for this signature, so it can't take effect twice. What's on file is what it
  // comes to now, so all that `work_out` claims is true of it. Its meters are saved too.
  claim if succeeds {
    (old state).cases.row(id) is some(was)
      and was.status() is :verified
      and state.cases.row(id)?.approved == by
      and work_out(old state, was.proposal.corrections, day_at(was.opened.at)) returns outcome
      and outcome.figures == was.figures
      and outcome.is_on_file(old state, id)
      and basis.stands(old state, was)
      and every meter: Text {
        state.meters.row(meter) == true_meter(old state, outcome.meters, meter)
      }
  }

  // Each comparison follows the limit that the policy gives for the day that the case was opened.
  claim if succeeds {
    state.cases.row(id) is some(case)
      and case.figures.cutoff == state.policy.cutoff(day_at(case.opened.at))
      and every customer: Text {
        if state.comparisons.row((id, customer)) is some(each) {
          follows_limit(each, case.figures.cutoff)
        }
      }
  }

  var case = case_to_sign(state, id, by)
  case.approve(by)
  outcome = confirm(state, id, case)
  notice = Notice { appeal_by: state.policy.last_day_to_appeal(day_at(by.at)) }
  effects.put_into_effect(edit state, id, outcome, notice)
  state.cases.put(id, case)
}

// Whether the remedy refunded the customer's appealed days, after the appealed case corrected
// them.
fn is_remedy(state: State, remedy: Str, appealed: Str, customer: Str) -> Bool {
  claim if result { history.is_refunded(state, customer, appealed, remedy) }

  comparison = state.comparisons.get((appealed, customer)) else panic("a notice has a comparison")
  later = state.comparisons.get((remedy, customer)) else return false
  if state.cases.get(remedy)?.approved is none or not remedies.refunds(later, comparison) {
    return false
  }

  comparison.premises().any(id => {
    site = state.premises.get(id) else panic("premises are never removed")
    site.was_corrected_in_order(appealed, remedy)
  })
}

pub fn decide_appeal(edit state: State, id: Str, customer: Str, ruling: Ruling, by: Signature) {
  case = case_to_sign(state, id, by)
  var notice = error.found(state.notices.get((customer, id)))
  notice.decide(case, Decision { ruling, by })
  if ruling is :upheld(remedy) and not is_remedy(state, remedy, id, customer) {
    fail error.conflict(
      "corrected_by has to be an approved case that has since refunded these bills",
      code: "no_remedy",
    )
  }

  state.notices.put((customer, id), notice)
}
