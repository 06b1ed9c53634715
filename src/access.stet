// Who may do what. Each handler that isn't for an admin begins with one of these calls, inside its
// read or its change, so that a role that has just been taken away no longer counts.
import error
import server/http { SignedIn }
import server/saved_state { Tx }
import ./state { admin_role, State }

// All staff, and admins, may read all records.
pub fn require_reader(state: State, caller: SignedIn<Text>) {
  if caller.role < admin_role and not state.staff.has(caller.id) {
    fail error.forbidden("only staff may see this", code: "not_staff")
  }
}

pub fn require_clerk(state: State, tx: Tx) {
  if not state.is_clerk(tx.user_id) {
    fail error.forbidden("only a clerk may do this", code: "not_a_clerk")
  }
}
