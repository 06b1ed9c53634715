// The people and the records that the scenes in main.tests begin with.
import json
import server/scenarios { Reply, TestClient, anonymous, as_user, day, move_clock }
import ./billing/tariffs { Money }

pub data Account { id: Text, client: TestClient }

fn enter(path: Str, name: Str) -> Account {
  reply = anonymous().post(path, "name={name}&password={name}+password", :form)
  Account { id: reply.text_at("id"), client: as_user(name).with_login(reply) }
}

pub fn sign_up(name: Str) -> Account { enter("/join", name) }
pub fn log_in(name: Str) -> TestClient { enter("/login", name).client }

// Fills in a JSON body that has `$1`, `$2` and so on in it.
pub fn fill(template: Str, values: [Text]) -> Text {
  var body = Text(template)
  for at, value in values { body = body.replace("${at + 1}", value) }
  body
}

pub fn refusal(reply: Reply) -> Text { "{reply.status()} {reply.text_at("error")}" }

pub fn appoint(admin: TestClient, id: Str, role: Str) {
  expect admin.put("/staff/{id}", json.object().put("role", role).finish()).status() == 200
}

pub fn hire(admin: TestClient, name: Str, role: Str) -> TestClient {
  account = sign_up(name)
  appoint(admin, account.id, role)
  account.client
}

pub data Office {
  admin: TestClient,
  clerk: TestClient,
  checker: TestClient,
  supervisor: TestClient,
}

// The tariff "home" is 0.50 a day, and 0.10 a unit up to 300 units in 30 days, then 0.20.
// `suffix` tells apart the staff of two offices on one server.
pub fn open_office(suffix: Str = "") -> Office {
  admin = log_in("root")
  tariff = `
    {"prices": [{"from": "2000-01-01", "daily_charge": 0.5,
      "tiers": [{"above": 0, "price": 0.1}, {"above": 300, "price": 0.2}]}]}
    `

  expect admin.put("/tariffs/home", tariff).status() == 200
  Office {
    admin,
    clerk: hire(admin, "clara{suffix}", "clerk"),
    checker: hire(admin, "carl{suffix}", "clerk"),
    supervisor: hire(admin, "sue{suffix}", "supervisor"),
  }
}

// The first office again, for when its sessions have run out.
pub fn reopen_office() -> Office {
  Office {
    admin: log_in("root"),
    clerk: log_in("clara"),
    checker: log_in("carl"),
    supervisor: log_in("sue"),
  }
}

// Adds a customer whose id is their name, and signs them in.
pub fn Office.add_customer(self, name: Str) -> TestClient {
  account = sign_up(name)
  details = json.object().put("name", name).put("member", account.id).finish()
  expect @clerk.put("/customers/{name}", details).status() == 200
  account.client
}

// Gives a customer to someone who already has an account, such as one of the staff.
pub fn Office.link(self, customer: Str, account: TestClient) {
  details = json.object().put("name", customer).put("member", account.get("/me").text_at("id"))
  expect @clerk.put("/customers/{customer}", details.finish()).status() == 200
}

// Adds premises where the customer has lived since 2025-01-01. The scenes begin on 2027-03-01, so
// they have a bill from before the limit on charging, for January 2025, and one for January 2027.
// Each was for the same usage, which the meter M-{id} recorded, and the same amount.
pub fn Office.add_flat(self, id: Str, customer: Str, usage: Int, amount: Str) {
  expect @clerk.put("/premises/{id}", fill(`{"address":"$1"}`, [id])).status() == 204
  lease = fill(`{"customer":"$1","tariff":"home","period":{"from":"2025-01-01"}}`, [customer])
  expect @clerk.post("/premises/{id}/tenancies", lease).status() == 204
  template = `
    {"bills": [
      {"period": {"from": "2025-01-01", "until": "2025-01-31"}, "usage": $1, "amount": $2},
      {"period": {"from": "2027-01-01", "until": "2027-01-31"}, "usage": $1, "amount": $2}
    ]}
    `

  bills = fill(template, ["{usage}", amount])
  expect @clerk.post("/premises/{id}/tenancies/2025-01-01/bills", bills).status() == 204

  meter_template = `
    {"id": "M-$1", "premises": "$1", "readings": [
      {"date": "2025-01-01", "value": 0}, {"date": "2025-01-31", "value": $2},
      {"date": "2027-01-01", "value": 5000}, {"date": "2027-01-31", "value": $3}
    ]}
    `

  meter = fill(meter_template, [id, "{usage}", "{5000 + usage}"])
  expect @clerk.post("/meters", meter).status() == 204
}

// Records one more bill for a flat.
pub fn Office.add_bill(self, flat: Str, from: Str, until: Str, usage: Int, amount: Str) {
  template = `{"bills":[{"period":{"from":"$1","until":"$2"},"usage":$3,"amount":$4}]}`
  bills = fill(template, [from, until, "{usage}", amount])
  expect @clerk.post("/premises/{flat}/tenancies/2025-01-01/bills", bills).status() == 204
}

pub const swap = `
  {"evidence": "The plumber traced both pipes.", "explanation": "Your meter was crossed.",
   "corrections": [
    {"type": "assignment", "meter": "M-1A", "premises": "1B", "period": {"from": "2025-01-01"}},
    {"type": "assignment", "meter": "M-1B", "premises": "1A", "period": {"from": "2025-01-01"}}
  ]}
  `

// Ann in 1A and Bo in 1B have been paying for each other's meters. Returns their clients.
pub fn Office.add_crossed_flats(self) -> (TestClient, TestClient) {
  clients = (@add_customer("ann"), @add_customer("bo"))
  @add_flat("1A", "ann", 400, "65.00")
  @add_flat("1B", "bo", 100, "25.00")
  clients
}

// Returns the case's path.
pub fn Office.open_case(self, body: Str) -> Text {
  reply = @clerk.post("/cases", body)
  expect reply.status() == 201
  "/cases/{reply.text_at("id")}"
}

pub fn take_step(client: TestClient, case: Str, step: Str) -> Reply {
  client.post("{case}/{step}", `{"note":"seen"}`)
}

pub fn Office.verified_case(self, body: Str) -> Text {
  case = @open_case(body)
  expect take_step(@checker, case, "verify").text_at("status") == "verified"
  case
}

pub fn Office.approved_case(self, body: Str) -> Text {
  case = @verified_case(body)
  expect take_step(@supervisor, case, "approve").text_at("status") == "approved"
  case
}

pub fn Office.apply_case(self, body: Str) {
  expect take_step(@checker, @open_case(body), "verify").text_at("status") == "applied"
}

// What's charged now on 1A's two bills, and then on 1B's.
pub fn Office.charged(self) -> Text {
  var amounts = List<Text>()
  for id in ["1A", "1B"] {
    flat = @admin.get("/premises/{id}")
    for bill in 0..2 {
      amounts.push(flat.json_at("tenancies.0.bills.{bill}.now.charged"))
    }
  }

  amounts.join(" ")
}

pub const as_billed = "65.00 65.00 25.00 25.00"
pub const as_corrected = "25.00 25.00 25.00 65.00"

// Adds premises that have been let from the first of the dates, with no end. The
// meter M-{id} was read on each date, and each bill runs from one to the next at 1.00 a unit.
pub fn Office.add_billed_flat(self, id: Str, customer: Str, dates: [Str], usages: [Int]) {
  for (tariff, price) in [("plain", "1"), ("dear", "2")] {
    prices = fill(`{"prices":[{"from":"2000-01-01","tiers":[{"above":0,"price":$1}]}]}`, [price])
    expect @admin.put("/tariffs/{tariff}", prices).status() == 200
  }

  expect @clerk.put("/premises/{id}", fill(`{"address":"$1"}`, [id])).status() == 204
  lease = fill(`{"customer":"$1","tariff":"plain","period":{"from":"$2"}}`, [customer, dates[0]])
  expect @clerk.post("/premises/{id}/tenancies", lease).status() == 204
  meter = `{"id":"M-$1","premises":"$1","readings":[{"date":"$2","value":0}]}`
  expect @clerk.post("/meters", fill(meter, [id, dates[0]])).status() == 204
  for at, usage in usages {
    values: List<Text> = [dates[at], dates[at + 1], "{usage}", "{usages[..at + 1].sum()}"]
    bill = fill(`{"bills":[{"period":{"from":"$1","until":"$2"},"usage":$3,"amount":$3}]}`, values)
    expect @clerk.post("/premises/{id}/tenancies/{dates[0]}/bills", bill).status() == 204
    reading = fill(`{"readings":[{"date":"$2","value":$4}]}`, values)
    expect @clerk.post("/meters/M-{id}/readings", reading).status() == 204
  }
}

// A flat that's billed from 2026-11-01 in periods of 30 days, all inside the limit on charging.
pub fn Office.add_plain_flat(self, id: Str, customer: Str, usages: [Int]) {
  @add_billed_flat(id, customer, ["2026-11-01", "2026-12-01", "2026-12-31"], usages)
}

// A case that corrects one reading of a flat's meter.
pub fn misread(flat: Str, date: Str, value: Int) -> Text {
  template = `
    {"evidence": "A photo.", "explanation": "We misread your meter.",
     "corrections": [{"type": "reading", "meter": "M-$1", "date": "$2", "value": $3}]}
    `

  fill(template, [flat, date, "{value}"])
}

// A case's size, and who has to approve it.
pub fn Office.weight(self, case: Str) -> Text {
  shown = @clerk.get(case)
  "{shown.json_at("size")} {shown.text_at("approval_level")}"
}

pub fn case_of(corrections: [Text]) -> Text {
  template = `{"evidence":"A lease.","explanation":"Our records were wrong.","corrections":[$1]}`
  fill(template, [corrections.join(",")])
}

fn days_json(from: Str, until: Str?) -> Text {
  end = until else return fill(`{"from":"$1"}`, [from])
  fill(`{"from":"$1","until":"$2"}`, [from, end])
}

pub fn tenancy(
  flat: Str,
  customer: Str,
  from: Str,
  until: Str? = none,
  tariff: Str = "plain",
) -> Text {
  template = `{"type":"tenancy","premises":"$1","customer":"$2","tariff":"$3","period":$4}`
  fill(template, [flat, customer, tariff, days_json(from, until)])
}

pub fn vacancy(flat: Str, from: Str, until: Str? = none) -> Text {
  fill(`{"type":"vacancy","premises":"$1","period":$2}`, [flat, days_json(from, until)])
}

fn days_at(reply: Reply, path: Str) -> Text {
  "{reply.text_at("{path}.period.from")} {reply.text_at("{path}.period.until")}"
}

// Each of a customer's lines in a case: its period, and what's charged before and after.
pub fn Office.lines(self, case: Str, customer: Str) -> List<Text> {
  shown = @clerk.get("{case}/comparisons/{customer}")
  List.filled_by(shown.int_at("bills.size"), i => {
    charged = ["before", "after"].map(side => shown.json_at("bills.{i}.{side}.charged"))
    "{days_at(shown, "bills.{i}")} {charged.join(" ")}"
  })
}

// Each customer in a case, with their net.
pub fn Office.nets(self, case: Str) -> List<Text> {
  shown = @clerk.get(case)
  List.filled_by(shown.int_at("customers.size"), i => {
    "{shown.text_at("customers.{i}.customer")} {shown.json_at("customers.{i}.net")}"
  })
}

// What a case's meters recorded, and how much of that is rebuilt and how much vacant.
pub fn Office.usage(self, case: Str) -> (Int, Int, Int) {
  shown = @clerk.get(case)
  meters = List.filled_by(
    shown.int_at("usage.recorded.size"),
    i => shown.int_at("usage.recorded.{i}.usage"),
  )
  (meters.sum(), shown.int_at("usage.rebuilt"), shown.int_at("usage.vacant"))
}

// Each tenancy's customer and period, and what's charged now on each of its bills.
pub fn Office.tenancies(self, flat: Str) -> List<Text> {
  shown = @clerk.get("/premises/{flat}")
  List.filled_by(shown.int_at("tenancies.size"), t => {
    at = "tenancies.{t}"
    charged = List.filled_by(
      shown.int_at("{at}.bills.size"),
      b => shown.json_at("{at}.bills.{b}.now.charged"),
    )
    "{shown.text_at("{at}.customer")} {days_at(shown, at)}: {charged.join(" ")}"
  })
}

// What a flat's meter read on the date.
pub fn Office.reading(self, flat: Str, date: Str) -> Int {
  shown = @clerk.get("/meters/M-{flat}")
  dates = List.filled_by(shown.int_at("readings.size"), i => shown.text_at("readings.{i}.date"))
  shown.int_at("readings.{dates.find(date) else panic("it was read then")}.value")
}

// It's 8 January 2027, so the cutoff is 8 January 2026. Ann has held 1A on the tariff since her
// first bill. A bill is its first day, its end, its usage and its amount. "plain" and "twin" are
// 1.00 a unit, "low" is 0.50, "dear" is 1.50, and "tiered" is 1.00, or 2.00 above 300.
pub fn office_in_january(
  readings: [(Str, Int)],
  bills: [(Str, Str, Int, Int)],
  tariff: Str = "plain",
) -> Office {
  move_clock(-52 * day)
  office = open_office()
  _ = office.add_customer("ann")
  for (id, price) in [
    ("plain", "1"),
    ("twin", "1"),
    ("low", "0.5"),
    ("dear", "1.5"),
    ("tiered", `1},{"above":300,"price":2`),
  ] {
    prices = fill(`{"prices":[{"from":"2000-01-01","tiers":[{"above":0,"price":$1}]}]}`, [price])
    expect office.admin.put("/tariffs/{id}", prices).status() == 200
  }

  (clerk, since) = (office.clerk, bills[0].0)
  expect clerk.put("/premises/1A", `{"address":"1A"}`).status() == 204
  lease = fill(`{"customer":"ann","tariff":"$1","period":{"from":"$2"}}`, [tariff, since])
  expect clerk.post("/premises/1A/tenancies", lease).status() == 204
  for (from, until, usage, amount) in bills {
    template = `{"bills":[{"period":$1,"usage":$2,"amount":$3}]}`
    bill = fill(template, [days_json(from, until), "{usage}", "{amount}"])
    expect clerk.post("/premises/1A/tenancies/{since}/bills", bill).status() == 204
  }

  listed = readings.map(((date, value)) => fill(`{"date":"$1","value":$2}`, [date, "{value}"]))
  meter = fill(`{"id":"M-1A","premises":"1A","readings":[$1]}`, [listed.join(",")])
  expect clerk.post("/meters", meter).status() == 204
  office
}

// Adds up a field, such as "after.charged", over a customer's lines in a case.
pub fn Office.total(self, case: Str, customer: Str, field: Str) -> Money {
  shown = @clerk.get("{case}/comparisons/{customer}")
  List
    .filled_by(shown.int_at("bills.size"), i => shown.json_at("bills.{i}.{field}"))
    .sum(amount => Money.read(amount) else panic("that's an amount"))
}
