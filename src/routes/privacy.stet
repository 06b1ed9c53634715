// Proves that what a customer is sent, or refused, doesn't depend on what they may not see. There's
// a function for each route under /me/comparisons. Nothing calls them.
import error
import /src/billing/appeals { Notice }
import /src/billing/cases { Case }
import /src/billing/comparisons { Comparison }
import /src/history { notices_follow_approvals }
import /src/state { State }
import ./own
import ./views { PageSize }

// Something else that could have been stored for a case. None means that the row isn't there.
pub type Secret =
  | comparison(customer: Text, Comparison?)
  | notice(customer: Text, Notice?)
  | file(Case)

// This doesn't call `customer_of`, or a mistake there would change the rule along with the code.
fn is_account_of(state: State, member: Str, customer: Str) -> Bool {
  state.customers.get(customer)?.member is some(linked) and linked == member
}

// A customer may see their own comparison once it's approved, and their own appeal. Of the case
// itself, they may see only the explanation and the cutoff.
fn is_hidden(state: State, member: Str, case: Str, secret: Secret) -> Bool {
  match secret {
    :comparison(customer, _) =>
      not is_account_of(state, member, customer) or state.cases.get(case)?.approved is none
    :notice(customer, _) => not is_account_of(state, member, customer)
    :file(other) => state.cases.get(case) is some(was)
      and was.proposal.explanation == other.proposal.explanation
      and was.figures.cutoff == other.figures.cutoff
  }
}

inline fn plant(edit state: State, case: Str, secret: Secret) {
  match secret {
    :comparison(customer, some(other)) => state.comparisons.put((case, customer), other)
    :comparison(customer, none) => state.comparisons.remove((case, customer))
    :notice(customer, some(other)) => state.notices.put((customer, case), other)
    :notice(customer, none) => state.notices.remove((customer, case))
    :file(other) => state.cases.put(case, other)
  }
}

type Answer<T> = replied(T) | refused(error.Error)

fn answer<T>(ask: fn() -> T fails error.Error) -> Answer<T> {
  :replied(ask() catch refusal { return :refused(refusal) })
}

pub fn comparison_hides(
  edit state: State,
  member: Str,
  id: Str,
  case: Str,
  secret: Secret,
) -> ProofOnly<Bool> fails nothing {
  claim if notices_follow_approvals(old state) { result }

  if not is_hidden(state, member, case, secret) { return proof_only(true) }
  before = answer(() => own.comparison(state, member, id))
  plant(edit state, case, secret)
  after = answer(() => own.comparison(state, member, id))
  proof_only(identical(before, after))
}

pub fn appeal_hides(
  edit state: State,
  member: Str,
  id: Str,
  reason: Str,
  now: Moment,
  case: Str,
  secret: Secret,
) -> ProofOnly<Bool> fails nothing {
  claim if notices_follow_approvals(old state) { result }

  if not is_hidden(state, member, case, secret) { return proof_only(true) }
  var other = copy state

  // allow(lost-edit): only the replies are compared.
  plant(edit other, case, secret)
  before = answer(() => own.appeal(edit state, member, id, reason, now))
  after = answer(() => own.appeal(edit other, member, id, reason, now))
  proof_only(identical(before, after))
}

// A proof can't compare walks over a table that has changed, so this leaves out others' notices.
// `own.list` claims that its lines come from none of those.
pub fn list_hides(
  edit state: State,
  member: Str,
  from: Str,
  limit: PageSize,
  case: Str,
  secret: Secret,
) -> ProofOnly<Bool> fails nothing {
  claim if notices_follow_approvals(old state) { result }

  if secret is :notice(_, _) or not is_hidden(state, member, case, secret) {
    return proof_only(true)
  }

  before = answer(() => own.list(state, member, from, limit))
  plant(edit state, case, secret)
  after = answer(() => own.list(state, member, from, limit))
  proof_only(identical(before, after))
}
