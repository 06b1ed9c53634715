// These tests run the real server on a simulated network, disk and clock.
import server/scenarios { TestClient, anonymous, as_user, kill, start }

fn with_server(scenario: fn()) {
  scenarios.run(main, settings: ["ADMIN_NAME=root", "ADMIN_PASSWORD=root password"], scenario)
}

data Account { id: Text, client: TestClient }

fn enter(path: Str, name: Str) -> Account {
  reply = anonymous().post(path, "name={name}&password={name}+password", :form)
  Account { id: reply.text_at("id"), client: as_user(name).with_login(reply) }
}

fn sign_up(name: Str) -> Account { enter("/join", name) }
fn log_in(name: Str) -> TestClient { enter("/login", name).client }

test "only an admin appoints staff" with scenarios {
  with_server(() => {
    ann = sign_up("ann")
    expect ann.client.put("/staff/{ann.id}", `{"role":"director"}`).status() == 403
    kill()
    start([])
    admin = log_in("root")
    expect admin.put("/staff/{ann.id}", `{"role":"clerk"}`).text_at("name") == "ann"
    expect admin.put("/staff/nobody", `{"role":"clerk"}`).status() == 404
    expect ann.client.put("/staff/{ann.id}", `{"role":"director"}`).status() == 403
  })
}
