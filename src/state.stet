// The stored data, and the rules that every change to it has to pass.
import server/saved_state { Tx }
import server/store
import ./billing/roles { Role }

// The account library's role for an administrator. It's apart from the jobs in `State.staff`.
pub const admin_role = 1

pub type State {
  pub staff: store.Table<Text, Role> = store.Table(),  // by member
}

pub State is store.Tables

pub const database = saved_state.Database<State>.new()

pub State is saved_state.Stored {
  keeps_members = true

  fn rules(before: State, after: State, edit tx: Tx) {
    State { staff } = after  // A new table won't compile until it's listed here.
    is_admin = tx.role >= admin_role
    tx.guard_rule(
      "only an admin appoints staff",
      staff.all_changes(before.staff, (_, _, _) => is_admin),
    )
  }
}
