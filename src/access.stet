// Who may do what. Each handler that isn't for an admin begins with one of these calls, inside its
// read or its change, so that a role that has just been taken away no longer counts.
import error
import server/http { SignedIn }
import server/saved_state { Tx }
import ./billing/roles { Signature }
import ./interests
import ./state { admin_role, State }

// All staff, and admins, may read all records.
pub fn require_reader(state: State, caller: SignedIn<Text>) {
  if caller.role < admin_role and not state.staff.has(caller.id) {
    fail error.forbidden("only staff may see this", code: "not_staff")
  }
}

pub fn require_clerk(state: State, tx: Tx) {
  if not state.is_clerk(tx.user_id) {
    fail error.forbidden("only a clerk may do this", code: "not_a_clerk")
  }
}

// The customer whose comparisons this member may see and appeal.
pub fn own_customer(state: State, member: Str) -> Text {
  state.customer_of(member)
    else fail error.forbidden("this account isn't linked to a customer", code: "not_a_customer")
}

fn own_record() -> error.Error {
  error.forbidden("another clerk has to change your own record", code: "own_record")
}

// Otherwise a clerk could give themselves a tenancy, or unlink their own account and then sign a
// case about their own bills.
pub fn require_other_customer(state: State, tx: Tx, customer: Str) {
  if state.customer_of(tx.user_id) == customer { fail own_record() }
}

pub fn require_other_premises(state: State, tx: Tx, id: Str) {
  if interests.is_own_premises(state, tx.user_id, id) { fail own_record() }
}

pub fn require_other_meter(state: State, tx: Tx, id: Str) {
  meter = state.meters.get(id) else return
  if interests.is_own_meter(state, tx.user_id, meter) { fail own_record() }
}

// The signature of whoever is making this change. The case decides whether their role is enough.
pub fn sign(state: State, tx: Tx, take note: Text?) -> Signature {
  role = state.staff.get(tx.user_id)
    else fail error.forbidden("only staff may do this", code: "not_staff")
  member = tx.members.get(tx.user_id) else panic("accounts are never removed")
  Signature { member: tx.user_id, name: member.name, role, at: tx.now, note }
}
