// The utility's terms, which an admin sets and staff may read.
import error
import server/http { Request, Response, SignedIn, Staff }
import server/verbs { Verbs }
import /src/access
import /src/billing/ids { Code }
import /src/billing/policy { Policy }
import /src/billing/tariffs { Tariff }
import /src/state { database }

pub fn add_routes(edit router: http.Router<Text>) {
  router.read("GET /tariffs/:id", show_tariff)

  // allow(mass-assignment): an admin sets the whole tariff.
  router.write("PUT /tariffs/:id", set_tariff)
  router.read("GET /policy", show_policy)

  // allow(mass-assignment): an admin sets the whole policy.
  router.write("PUT /policy", set_policy)
}

fn show_tariff(caller: SignedIn<Text>, id: Str) -> Tariff {
  state = database.state()
  access.require_reader(state, caller)
  error.found(state.tariffs.get(id))
}

fn set_tariff(admin: Staff<Text>, request: Request, id: Code, tariff: Tariff) -> Response {
  database.write(request, admin, (state, _) => {
    state.tariffs.put(id, tariff)
    http.json_of(200, tariff)
  })
}

fn show_policy(caller: SignedIn<Text>) -> Policy {
  state = database.state()
  access.require_reader(state, caller)
  state.policy
}

fn set_policy(admin: Staff<Text>, request: Request, terms: Policy) -> Response {
  database.write(request, admin, (state, _) => {
    state.policy = terms
    http.json_of(200, terms)
  })
}
