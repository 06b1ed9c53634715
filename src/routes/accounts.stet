// Accounts and staff. Anyone may make an account, but it has no rights until it's given some.
import error
import json { Json }
import server/account
import server/http { Anyone, NoLimit, Request, Response, SignedIn, Staff }
import server/members
import server/verbs { Verbs }
import /src/access
import /src/billing/roles { Role }
import /src/state { admin_role, database }

pub fn add_routes(edit router: http.Router<Text>) {
  // These hash a password, so they get a longer time limit.
  router.with(members.slow, group => {
    group.write("POST /join", join)
    group.write("POST /login", log_in)
    group.write("POST /password", change_password)
  })

  router.write("POST /logout", log_out)
  router.read("GET /me", show_self)
  router.read("GET /staff", list_staff)
  router.write("PUT /staff/:id", appoint)
  router.write("DELETE /staff/:id", dismiss)
}

// server/members limits the rate of these two itself.
fn join(_: Anyone<NoLimit>, request: Request) -> Response {
  members.sign_up_by_name(request, database)
}

fn log_in(_: Anyone<NoLimit>, request: Request) -> Response {
  members.log_in_by_name(request, database)
}

fn log_out(caller: SignedIn<Text>, request: Request) -> Response {
  members.log_out(request, caller, database)
}

data NewPassword is Json { password: account.Password, new_password: account.Password }

fn change_password(caller: SignedIn<Text>, request: Request, body: NewPassword) -> Response {
  members.new_password(
    request,
    caller,
    body.password,
    body.new_password,
    database,
    (_, member) => member.to_response(),
  )
}

data Rights is Json { id: Text, is_admin: Bool, role: Role?, customer: Text? }

fn show_self(caller: SignedIn<Text>) -> Rights {
  state = database.state()
  Rights {
    id: caller.id,
    is_admin: caller.role >= admin_role,
    role: state.staff.get(caller.id),
    customer: state.customer_of(caller.id),
  }
}

data Appointment is Json { role: Role }
data Employee is Json { id: Text, name: Text, role: Role }

fn appoint(admin: Staff<Text>, request: Request, id: Str, body: Appointment) -> Response {
  database.write(request, admin, (state, tx) => {
    member = error.found(tx.members.get(id))
    state.staff.put(id, body.role)
    http.json_of(200, Employee { id, name: member.name, role: body.role })
  })
}

fn dismiss(admin: Staff<Text>, request: Request, id: Str) -> Response {
  database.write(request, admin, (state, tx) => {
    _ = error.found(state.staff.get(id))
    state.staff.remove(id)
    tx.withhold_stored_responses(id)
    http.empty(204)
  })
}

data StaffList is Json { staff: List<Employee> }

fn list_staff(caller: SignedIn<Text>) -> StaffList {
  (state, accounts) = (database.state(), database.members())
  access.require_reader(state, caller)
  var staff = List<Employee>()
  for (id, role) in state.staff.all().to_list() {
    member = accounts.get(id) else panic("accounts are never removed")
    staff.push(Employee { id, name: member.name, role })
  }

  StaffList { staff }
}
