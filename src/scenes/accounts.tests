// Accounts, staff and the admin's settings.
import server/scenarios { anonymous, kill, start }
import /src/main { with_server }
import ./bodies { fill, policy_json }
import ./office { log_in, open_office, refusal, sign_up }

with scenarios

test "only an admin appoints staff" {
  with_server(() => {
    ann = sign_up("ann")
    expect ann.client.put("/staff/{ann.id}", `{"role":"director"}`).status() == 403
    kill()
    start([])
    admin = log_in("root")
    expect admin.put("/staff/{ann.id}", `{"role":"clerk"}`).text_at("name") == "ann"
    expect admin.put("/staff/nobody", `{"role":"clerk"}`).status() == 404
    expect ann.client.put("/staff/{ann.id}", `{"role":"director"}`).status() == 403
  })
}

test "a dismissed clerk can neither read nor write" {
  with_server(() => {
    office = open_office()
    expect office.clerk.get("/tariffs/home").int_at("prices.0.tiers.1.above") == 300
    expect office.admin.get("/staff").int_at("staff.size") == 3
    expect office.admin.delete("/staff/{office.clerk.get("/me").text_at("id")}").status() == 204
    expect refusal(office.clerk.get("/tariffs/home")) == "403 not_staff"
    expect refusal(office.clerk.put("/customers/c", `{"name":"Cy"}`)) == "403 not_a_clerk"
  })
}

test "a changed password replaces the old one" {
  with_server(() => {
    change = `{"password":"ann password","new_password":"a better one"}`
    expect sign_up("ann").client.post("/password", change).status() == 200
    expect anonymous().post("/login", `{"name":"ann","password":"ann password"}`).status() == 401
    expect anonymous().post("/login", `{"name":"ann","password":"a better one"}`).status() == 200
  })
}

test "an account belongs to one customer" {
  with_server(() => {
    office = open_office()
    me = office.add_customer("ann").get("/me")
    expect me.text_at("customer") == "ann"
    same_account = fill(`{"name":"Bo","member":"$1"}`, [me.text_at("id")])
    expect refusal(office.clerk.put("/customers/bo", same_account)) == "409 account_taken"
    expect office.clerk.put("/customers/bo", `{"name":"Bo","member":"nobody"}`).status() == 400
    expect office.clerk.get("/customers/ann").text_at("name") == "ann"
  })
}

test "an admin sets the policy" {
  with_server(() => {
    office = open_office()
    expect office.clerk.get("/policy").int_at("back_billing_months") == 12
    terms = policy_json(months: 6, supervisor_limit: 10, manager_limit: 20, appeal_days: 14)
    expect office.clerk.put("/policy", terms).status() == 403
    expect office.admin.put("/policy", terms.replace("20.00", "9.99")).status() == 400
    expect office.admin.put("/policy", terms).status() == 200
    expect office.clerk.get("/policy").int_at("back_billing_months") == 6
  })
}
