// Accounts and staff. Anyone may make an account, but it has no rights until it's given some.
import error
import json { Json }
import server/http { Anyone, NoLimit, Request, Response, SignedIn, Staff }
import server/members
import server/verbs { Verbs }
import /src/billing/roles { Role }
import /src/state { database }

pub fn add_routes(edit router: http.Router<Text>) {
  // These hash a password, so they get a longer time limit.
  router.with(members.slow, group => {
    group.write("POST /join", join)
    group.write("POST /login", log_in)
  })

  router.write("POST /logout", log_out)
  router.write("PUT /staff/:id", appoint)
}

// server/members limits the rate of these two itself.
fn join(_: Anyone<NoLimit>, request: Request) -> Response {
  members.sign_up_by_name(request, database)
}

fn log_in(_: Anyone<NoLimit>, request: Request) -> Response {
  members.log_in_by_name(request, database)
}

fn log_out(caller: SignedIn<Text>, request: Request) -> Response {
  members.log_out(request, caller, database)
}

data Appointment is Json { role: Role }
data Employee is Json { id: Text, name: Text, role: Role }

fn appoint(admin: Staff<Text>, request: Request, id: Str, body: Appointment) -> Response {
  database.write(request, admin, (state, tx) => {
    member = error.found(tx.members.get(id))
    state.staff.put(id, body.role)
    http.json_of(200, Employee { id, name: member.name, role: body.role })
  })
}
