// The utility's customers, and the account that each one signs in with.
import error
import json { Json }
import server/http { Request, Response, SignedIn }
import server/verbs { Verbs }
import /src/access
import /src/billing/ids { Code, Label }
import /src/state { Customer, database }

pub fn add_routes(edit router: http.Router<Text>) {
  router.read("GET /customers/:id", show)
  router.write("PUT /customers/:id", save)
}

data Details is Json { name: Label, member: Text? }

fn show(caller: SignedIn<Text>, id: Str) -> Details {
  state = database.state()
  access.require_reader(state, caller)
  customer = error.found(state.customers.get(id))
  Details { name: customer.name, member: customer.member }
}

fn save(caller: SignedIn<Text>, request: Request, id: Code, details: Details) -> Response {
  database.write(request, caller, (state, tx) => {
    access.require_clerk(state, tx)
    access.require_other_customer(state, tx, id)
    if details.member is some(member) {
      _ = error.check_field("member", tx.members.get(member), "isn't an account's id")
    }

    customer = Customer { name: details.name, member: details.member }
    if state.customers.has_conflict(id, customer) {
      fail error.conflict("that account belongs to another customer", code: "account_taken")
    }

    // Otherwise the old account could see a comparison again by repeating its appeal's request.
    if state.customers.get(id)?.member is some(previous) and details.member != previous {
      tx.withhold_stored_responses(previous)
    }

    state.customers.put(id, customer)
    http.json_of(200, details)
  })
}
