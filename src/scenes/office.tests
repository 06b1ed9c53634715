// The people and the records that the scenes begin with, and the steps that they share.
import json
import server/scenarios { Reply, TestClient, anonymous, as_user, day, move_clock, wait }
import /src/billing/tariffs { Money }
import ./bodies { bills_json, fill, lease_json, meter_json, misread, prices_json, readings_json }

pub data Account { id: Text, client: TestClient }

fn enter(path: Str, name: Str) -> Account {
  reply = anonymous().post(path, "name={name}&password={name}+password", :form)
  Account { id: reply.text_at("id"), client: as_user(name).with_login(reply) }
}

pub fn sign_up(name: Str) -> Account { enter("/join", name) }
pub fn log_in(name: Str) -> TestClient { enter("/login", name).client }

pub fn refusal(reply: Reply) -> Text { "{reply.status()} {reply.text_at("error")}" }

fn hire_as(admin: TestClient, name: Str, role: Str) -> TestClient {
  account = sign_up(name)
  expect admin.put("/staff/{account.id}", json.object().put("role", role).finish()).status() == 200
  account.client
}

pub data Office {
  admin: TestClient,
  clerk: TestClient,
  checker: TestClient,
  supervisor: TestClient,
}

// These have one price for every unit, and no daily charge.
const unit_prices = [
  ("low", "0.5"),
  ("plain", "1"),
  ("twin", "1"),
  ("dear", "1.5"),
  ("double", "2"),
]

// These two cost more above 300 units in 30 days.
const home_prices = `
  {"prices": [{"from": "2000-01-01", "daily_charge": 0.5,
    "tiers": [{"above": 0, "price": 0.1}, {"above": 300, "price": 0.2}]}]}
  `

const tiered_prices = `
  {"prices": [{"from": "2000-01-01",
    "tiers": [{"above": 0, "price": 1}, {"above": 300, "price": 2}]}]}
  `

// An office with just the tariff "home". `suffix` tells apart the staff of two on one server.
pub fn open_small_office(suffix: Str) -> Office {
  admin = log_in("root")
  expect admin.put("/tariffs/home", home_prices).status() == 200
  Office {
    admin,
    clerk: hire_as(admin, "clara{suffix}", "clerk"),
    checker: hire_as(admin, "carl{suffix}", "clerk"),
    supervisor: hire_as(admin, "sue{suffix}", "supervisor"),
  }
}

// An office with all of the tariffs.
pub fn open_office() -> Office {
  office = open_small_office("")
  expect office.admin.put("/tariffs/tiered", tiered_prices).status() == 200
  for (id, price) in unit_prices {
    expect office.admin.put("/tariffs/{id}", prices_json(price)).status() == 200
  }

  office
}

// The first office again, for when its sessions have run out.
pub fn reopen_office() -> Office {
  Office {
    admin: log_in("root"),
    clerk: log_in("clara"),
    checker: log_in("carl"),
    supervisor: log_in("sue"),
  }
}

pub fn Office.hire(self, name: Str, role: Str) -> TestClient { hire_as(@admin, name, role) }

// Adds a customer whose id is their name, and signs them in.
pub fn Office.add_customer(self, name: Str) -> TestClient {
  account = sign_up(name)
  details = json.object().put("name", name).put("member", account.id).finish()
  expect @clerk.put("/customers/{name}", details).status() == 200
  account.client
}

// Gives a customer to someone who already has an account, such as one of the staff.
pub fn Office.link(self, customer: Str, account: TestClient) {
  details = json.object().put("name", customer).put("member", account.get("/me").text_at("id"))
  expect @clerk.put("/customers/{customer}", details.finish()).status() == 200
}

pub fn Office.add_premises(self, id: Str) {
  expect @clerk.put("/premises/{id}", fill(`{"address":"$1"}`, [id])).status() == 204
}

// Adds premises that the customer has held since their first bill, with no end, and the meter
// M-{id}. Each bill is its first day, its end, its usage and its amount.
pub fn Office.add_flat(
  self,
  id: Str,
  customer: Str,
  readings: [(Str, Int)],
  bills: [(Str, Str, Int, Money)],
  tariff: Str = "plain",
) {
  since = bills[0].0
  @add_premises(id)
  @add_tenancy(id, lease_json(customer, since, tariff: tariff))
  expect @clerk.post("/premises/{id}/tenancies/{since}/bills", bills_json(bills)).status() == 204
  expect @clerk.post("/meters", meter_json("M-{id}", id, readings)).status() == 204
}

// A flat on "home" with two bills that are alike, and that its meter agrees with. The scenes begin
// on 2027-03-01, so January 2025 is before the limit on charging, and January 2027 is inside it.
pub fn Office.add_home_flat(self, id: Str, customer: Str, usage: Int, amount: Money) {
  @add_flat(
    id,
    customer,
    [
      ("2025-01-01", 0),
      ("2025-01-31", usage),
      ("2027-01-01", 5_000),
      ("2027-01-31", 5_000 + usage),
    ],
    [("2025-01-01", "2025-01-31", usage, amount), ("2027-01-01", "2027-01-31", usage, amount)],
    "home",
  )
}

// A flat on "plain" with a bill for each usage, which runs from one date to the next and which its
// meter agrees with. The usual dates are 30 days apart, and inside the limit on charging.
pub fn Office.add_plain_flat(
  self,
  id: Str,
  customer: Str,
  usages: [Int],
  dates: [Str] = ["2026-11-01", "2026-12-01", "2026-12-31"],
) {
  readings = List.filled_by(usages.size + 1, at => (dates[at], usages[..at].sum()))
  bills = List.filled_by(usages.size, at => {
    (dates[at], dates[at + 1], usages[at], Money.units(usages[at] * 100))
  })

  @add_flat(id, customer, readings, bills)
}

pub fn Office.add_tenancy(self, flat: Str, lease: Str) {
  expect @clerk.post("/premises/{flat}/tenancies", lease).status() == 204
}

// Ends the customer's tenancy on "plain" that began on `from`.
pub fn Office.end_tenancy(self, flat: Str, customer: Str, from: Str, until: Str) {
  lease = lease_json(customer, from, until)
  expect @clerk.put("/premises/{flat}/tenancies/{from}", lease).status() == 204
}

pub fn Office.add_reading(self, flat: Str, date: Str, value: Int) {
  expect @clerk.post("/meters/M-{flat}/readings", readings_json([(date, value)])).status() == 204
}

// Records one more bill in a flat's first tenancy.
pub fn Office.add_bill(self, flat: Str, from: Str, until: Str, usage: Int, amount: Money) {
  since = @clerk.get("/premises/{flat}").text_at("tenancies.0.period.from")
  bills = bills_json([(from, until, usage, amount)])
  expect @clerk.post("/premises/{flat}/tenancies/{since}/bills", bills).status() == 204
}

// Ann in 1A and Bo in 1B have been paying for each other's meters. Returns their clients.
pub fn Office.add_crossed_flats(self) -> (TestClient, TestClient) {
  clients = (@add_customer("ann"), @add_customer("bo"))
  @add_home_flat("1A", "ann", 400, 65.00)
  @add_home_flat("1B", "bo", 100, 25.00)
  clients
}

// A later case for those flats, about the last reading of M-1A.
pub const misread_1a = misread("1A", "2027-01-31", 5_200)

// It's 8 January 2027, so the cutoff is 8 January 2026. Ann holds 1A, which is as for `add_flat`.
pub fn office_in_january(
  readings: [(Str, Int)],
  bills: [(Str, Str, Int, Money)],
  tariff: Str = "plain",
) -> Office {
  move_clock(-52 * day)
  office = open_office()
  _ = office.add_customer("ann")
  office.add_flat("1A", "ann", readings, bills, tariff)
  office
}

// The same, where Ann's only bill is for November 2026, at 300 units and 300.00.
pub fn office_with_november() -> Office {
  readings = [("2026-11-01", 0), ("2026-12-01", 300)]
  office_in_january(readings, [("2026-11-01", "2026-12-01", 300, 300)])
}

// It's 16 March 2027. Ann has had 1A since September, at 10 units a day, and has three bills.
// Returns a manager too, and Bo.
pub fn office_with_ann() -> (Office, TestClient, TestClient) {
  wait(15 * day)
  office = open_office()
  (_, bo) = (office.add_customer("ann"), office.add_customer("bo"))
  dates = ["2026-09-01", "2026-10-01", "2026-11-01", "2026-12-01"]
  office.add_plain_flat("1A", "ann", [300, 310, 300], dates)
  (office, office.hire("max", "manager"), bo)
}

// It's 16 March 2027. Ann has had 1A since October, which is her only bill. Her meter's reading for
// 1 December was typed as 6100, and not 610.
pub fn office_with_typo() -> Office {
  wait(15 * day)
  office = open_office()
  _ = (office.add_customer("ann"), office.add_customer("bo"))
  office.add_plain_flat("1A", "ann", [310], ["2026-10-01", "2026-11-01"])
  office.add_reading("1A", "2026-12-01", 6100)
  office
}

pub const typo_mended = misread("1A", "2026-12-01", 610)

// Returns the case's path.
pub fn Office.open_case(self, body: Str) -> Text {
  reply = @clerk.post("/cases", body)
  expect reply.status() == 201
  "/cases/{reply.text_at("id")}"
}

// Where a customer sees their comparison in the case.
pub fn own_path(case: Str) -> Text { case.replace("/cases/", "/me/comparisons/") }

pub fn take_step(client: TestClient, case: Str, step: Str) -> Reply {
  client.post("{case}/{step}", `{"note":"seen"}`)
}

pub fn Office.verified_case(self, body: Str) -> Text {
  case = @open_case(body)
  expect take_step(@checker, case, "verify").text_at("status") == "verified"
  case
}

// The supervisor approves it, unless `by` is someone else.
pub fn Office.approved_case(self, body: Str, by: TestClient? = none) -> Text {
  case = @verified_case(body)
  expect take_step(by else @supervisor, case, "approve").text_at("status") == "approved"
  case
}

pub fn Office.apply_case(self, body: Str) {
  expect take_step(@checker, @open_case(body), "verify").text_at("status") == "applied"
}

// What's charged now on 1A's two bills, and then on 1B's.
pub fn Office.charged(self) -> Text {
  var amounts = List<Text>()
  for id in ["1A", "1B"] {
    flat = @admin.get("/premises/{id}")
    for bill in 0..2 {
      amounts.push(flat.json_at("tenancies.0.bills.{bill}.now.charged"))
    }
  }

  amounts.join(" ")
}

pub const as_billed = "65.00 65.00 25.00 25.00"
pub const as_corrected = "25.00 25.00 25.00 65.00"

// A case's size, and who has to approve it.
pub fn Office.weight(self, case: Str) -> Text {
  shown = @clerk.get(case)
  "{shown.json_at("size")} {shown.text_at("approval_level")}"
}

fn days_at(reply: Reply, path: Str) -> Text {
  "{reply.text_at("{path}.period.from")} {reply.text_at("{path}.period.until")}"
}

// Each of a customer's lines in a case: its period, and what's charged before and after.
pub fn Office.lines(self, case: Str, customer: Str) -> List<Text> {
  shown = @clerk.get("{case}/comparisons/{customer}")
  List.filled_by(shown.int_at("bills.size"), i => {
    charged = ["before", "after"].map(side => shown.json_at("bills.{i}.{side}.charged"))
    "{days_at(shown, "bills.{i}")} {charged.join(" ")}"
  })
}

// Each customer in a case, with their net.
pub fn Office.nets(self, case: Str) -> List<Text> {
  shown = @clerk.get(case)
  List.filled_by(shown.int_at("customers.size"), i => {
    "{shown.text_at("customers.{i}.customer")} {shown.json_at("customers.{i}.net")}"
  })
}

// What a case's meters recorded, and how much of that is rebuilt and how much vacant.
pub fn Office.usage(self, case: Str) -> (Int, Int, Int) {
  shown = @clerk.get(case)
  meters = List.filled_by(
    shown.int_at("usage.recorded.size"),
    i => shown.int_at("usage.recorded.{i}.usage"),
  )
  (meters.sum(), shown.int_at("usage.rebuilt"), shown.int_at("usage.vacant"))
}

// Each tenancy's customer and period, and what's charged now on each of its bills.
pub fn Office.tenancies(self, flat: Str) -> List<Text> {
  shown = @clerk.get("/premises/{flat}")
  List.filled_by(shown.int_at("tenancies.size"), t => {
    at = "tenancies.{t}"
    charged = List.filled_by(
      shown.int_at("{at}.bills.size"),
      b => shown.json_at("{at}.bills.{b}.now.charged"),
    )
    "{shown.text_at("{at}.customer")} {days_at(shown, at)}: {charged.join(" ")}"
  })
}

// What a flat's meter read on the date.
pub fn Office.reading(self, flat: Str, date: Str) -> Int {
  shown = @clerk.get("/meters/M-{flat}")
  dates = List.filled_by(shown.int_at("readings.size"), i => shown.text_at("readings.{i}.date"))
  shown.int_at("readings.{dates.find(date) else panic("it was read then")}.value")
}

// A field, such as "after.charged", of each of a customer's lines in a case.
pub fn Office.amounts(self, case: Str, customer: Str, field: Str) -> List<Money> {
  shown = @clerk.get("{case}/comparisons/{customer}")
  List.filled_by(shown.int_at("bills.size"), i => {
    Money.read(shown.json_at("bills.{i}.{field}")) else panic("that's an amount")
  })
}

pub fn Office.total(self, case: Str, customer: Str, field: Str) -> Money {
  @amounts(case, customer, field).sum(amount => amount)
}
