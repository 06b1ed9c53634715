// A scene runs the real server on a simulated network, disk and clock. The two here call every
// route, and the rest are in scenes/, by subject.
import server/access_test
import server/request_search
import server/scenarios { TestClient }
import ./scenes/bodies {
  bills_json, case_of, denial, fill, grounds, lease_json, meter_json, misread, reading,
  readings_json,
}
import ./scenes/office { log_in, open_small_office, own_path, sign_up, take_step }

pub fn with_server(scenario: fn()) {
  scenarios.run(main, settings: ["ADMIN_NAME=root", "ADMIN_PASSWORD=root password"], scenario)
}

// Uses the routes that the rest of the set-up doesn't: a tenancy and its bill are recorded and
// taken out again, and an old meter gets its last reading.
fn record_earlier_days(clerk: TestClient, name: Str) {
  (flat, from, until) = ("/premises/{name}", "2024-01-01", "2024-02-01")
  expect clerk.post("{flat}/tenancies", lease_json(name, from, until, "home")).status() == 204
  bills = bills_json([(from, until, 1, 1)])
  expect clerk.post("{flat}/tenancies/{from}/bills", bills).status() == 204
  expect clerk.delete("{flat}/bills/{from}").status() == 204
  expect clerk.delete("{flat}/tenancies/{from}").status() == 204
  old_meter = meter_json("old-{name}", name, [(from, 0)], is_removed: false)
  expect clerk.post("/meters", old_meter).status() == 204
  last = readings_json([(until, 1)], is_removed: true)
  expect clerk.post("/meters/old-{name}/readings", last).status() == 204
}

// One customer, whose misread meter has been through a case and an appeal, and the staff who did
// it.
fn set_up_customer(name: Str) -> access_test.Customer {
  // With more tariffs, the access test can't make up a working request for every kind of
  // correction.
  office = open_small_office(name)
  client = office.add_customer(name)
  office.add_home_flat(name, name, 400, 65.00)
  lease = lease_json(name, "2025-01-01", tariff: "home")
  expect office.clerk.put("/premises/{name}/tenancies/2025-01-01", lease).status() == 204
  record_earlier_days(office.clerk, name)
  body = case_of(
    [reading(name, "2027-01-31", 5_200)],
    evidence: "A photo for {name}.",
    explanation: "We misread the meter of {name}.",
  )

  expect take_step(office.clerk, office.open_case(body), "reject").status() == 200
  case = office.approved_case(body)
  expect client.post("{own_path(case)}/appeal", grounds).status() == 201
  manager = office.hire("max{name}", "manager")
  expect manager.post("{case}/comparisons/{name}/decision", denial).status() == 200
  _ = office.verified_case(body)

  change = fill(`{"password":"new$1 password","new_password":"a better one"}`, [name])
  expect sign_up("new{name}").client.post("/password", change).status() == 200
  spare = log_in(name)
  access_test.Customer {
    people: [client],
    leavers: [(spare, spare.new_request("POST", "/logout", ""))],
    staff: [office.admin, office.clerk, office.checker, office.supervisor, manager],
    staff_only: [
      "/staff/*", "/policy", "/tariffs/*", "/customers/*", "/premises/*", "/meters/*", "/cases/*",
      "/appeals",
    ],
  }
}

test "each route keeps customers apart, and out of the staff's routes" with scenarios {
  set_time_limit(5m)
  access_test.run(with_server, set_up_customer)
}

test "no sequence of requests breaks a rule or causes a panic" (seed: request_search.Seed)
    with scenarios {
  set_time_limit(10m)
  request_search.run(
    with_server,
    seed,
    set_up_customer,
    except: ["POST /login", "POST /password"],
    requests: 300,
  )
}
