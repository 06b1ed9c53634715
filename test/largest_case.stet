// Takes the largest case that the limits allow through the built server: 100 meters that each
// served the next flat, with 120 bills for each flat over 56 years. It then kills the server, to
// see that the approval is really on the disk. Then come cases with the most corrections allowed,
// the largest that cut bills, and the largest that's applied without approval.
import exec
import json { Json }
import random
import settings
import time
import web

const flats = 100
const bills_each = 120
const bill_days = 170

data Session is Json { id: Text, token: Text }

fn start() -> exec.Child {
  program = settings.program("PROGRAM") else panic("PROGRAM isn't set")
  options = exec.Start {
    output: :pipe,
    error: :inherit,
    env: [
      exec.Variable { name: "ADMIN_NAME", value: "root" },
      exec.Variable { name: "ADMIN_PASSWORD", value: "root password" },
    ],
    overrides: exec.any_environment(),
  }

  :started(server) = exec.start(program, options) else panic("the server didn't start")
  if Exec.stream(server, :output)?.next() is none { panic("the server didn't start") }
  server
}

data Person { id: Text, api: web.Client }

fn enter(path: Url, name: Str) -> Person {
  url = settings.url("URL") else panic("URL isn't set")
  var api = web.Client { site: web.site(url) }
  login = json.object().put("name", name).put("password", "{name} password").finish()
  session = api.post_json<Session>(path, login)
  api.auth = web.bearer_from_secret(copy session.token, url)
  Person { id: session.id, api }
}

// Sends JSON that's written with single quotes, and returns the reply's body.
fn Person.send(self, method: Str, path: Url, body: Str) -> List<u8> {
  text = body.replace("'", "\"")
  @api.request(path, web.Request { method, body: :bytes("application/json", text) }).body
}

fn hire(admin: Person, name: Str, role: Str) -> Person {
  person = enter("/join", name)
  _ = admin.send("PUT", "/staff/{person.id}", "\{'role':'{role}'}")
  person
}

fn date(bills: Int) -> time.Date { time.Date.from_day_number(bills * bill_days) }

// Meter n records n units in each period, which flat n was billed for at 1.00 a unit.
fn add_flat(clerk: Person, n: Int, bills_per_reading: Int = 1) {
  _ = clerk.send("PUT", "/customers/C{n}", "\{'name':'Customer {n}'}")
  _ = clerk.send("PUT", "/premises/F{n}", "\{'address':'Flat {n}'}")
  lease = "\{'customer':'C{n}','tariff':'home','period':\{'from':'1970-01-01'}}"
  _ = clerk.send("POST", "/premises/F{n}/tenancies", lease)
  bills = List.filled_by(bills_each, i => {
    "\{'period':\{'from':'{date(i)}','until':'{date(i + 1)}'},'usage':{n},'amount':{n}}"
  })

  _ = clerk.send(
    "POST",
    "/premises/F{n}/tenancies/1970-01-01/bills",
    "\{'bills':[{bills.join(",")}]}",
  )
  readings = List.filled_by(bills_each / bills_per_reading + 1, i => {
    "\{'date':'{date(i * bills_per_reading)}','value':{i * bills_per_reading * n}}"
  })

  _ = clerk.send(
    "POST",
    "/meters",
    "\{'id':'M{n}','premises':'F{n}','readings':[{readings.join(",")}]}",
  )
}

// Each of these meters really served the flat before its own, and the first served the last.
fn crossed(count: Int) -> Text {
  moves = List.filled_by(count, n => {
    flat = (n + count - 1) % count
    "\{'type':'assignment','meter':'M{n}','premises':'F{flat}','period':\{'from':'1970-01-01'}}"
  })

  case_of(moves)
}

fn case_of(corrections: [Text]) -> Text {
  "\{'evidence':'A survey.','explanation':'Crossed.','corrections':[{corrections.join(",")}]}"
}

data Staff { clerk: Person, checker: Person, director: Person }

// Returns the case's id.
fn Staff.put_through(self, case: Str) -> Text {
  id = json.parse(@clerk.send("POST", "/cases", case)).at("id").text()
  _ = @checker.send("POST", "/cases/{id}/verify", `{}`)
  _ = @director.send("POST", "/cases/{id}/approve", `{}`)
  id
}

// The meters of flat n and the next were crossed for two days.
fn brief_swap(n: Int, day: Int) -> List<Text> {
  (from, until) = (time.Date.from_day_number(day), time.Date.from_day_number(day + 2))
  [(n, n + 1), (n + 1, n)].map(((meter, flat)) => {
    period = "\{'from':'{from}','until':'{until}'}"
    "\{'type':'assignment','meter':'M{meter}','premises':'F{flat}','period':{period}}"
  })
}

// 1,000 corrections to the meters of flat n and the next, two in every 40 days. This percentage of
// them are readings, and the rest are brief swaps.
fn drawn_case(edit rng: random.Rng, n: Int, reading_percent: Int) -> Text {
  var corrections = List<Text>()
  for slot in 0..500 {
    day = slot * 40 + rng.below(38)
    if rng.below(100) >= reading_percent {
      corrections.append(brief_swap(n, day))
      continue
    }

    for meter in n..=n + 1 {
      (on, value) = (time.Date.from_day_number(day), day * meter / bill_days)
      corrections.push("\{'type':'reading','meter':'M{meter}','date':'{on}','value':{value}}")
    }
  }

  case_of(corrections)
}

// No mix of corrections is refused because its meters have been through many others, whether they
// were read for every bill or hardly ever.
fn check_long_history(staff: Staff) {
  var rng = random.new(1)
  add_flat(staff.clerk, 200)
  add_flat(staff.clerk, 201, bills_per_reading: bills_each)
  for _ in 0..4 {
    _ = staff.put_through(drawn_case(edit rng, 200, 0))
    for percent in [rng.below(100), 100] {
      _ = staff.clerk.send("POST", "/cases", drawn_case(edit rng, 200, percent))
    }
  }
}

fn letting(flat: Int, customer: Int?, from: Int, until: Int) -> Text {
  (first, end) = (time.Date.from_day_number(from), time.Date.from_day_number(until))
  days = "'premises':'F{flat}','period':\{'from':'{first}','until':'{end}'}"
  holder = customer else return "\{'type':'vacancy',{days}}"
  "\{'type':'tenancy',{days},'customer':'C{holder}','tariff':'home'}"
}

// Each of the first `count` flats really belonged to the next one's customer, which makes two lines
// of every bill.
fn shifted(count: Int) -> Text {
  case_of(List.filled_by(count, n => letting(n, n + 1, 0, bills_each * bill_days)))
}

fn Staff.check_lines(self, id: Str, count: Int) {
  case = json.parse(@clerk.api.get("/cases/{id}").body)
  var lines = 0
  for customer in case.at("customers").items() { lines += customer.at("bills").int() }
  if lines != count { panic("a case has the wrong number of lines") }
}

// The most lines that a case may have, and then ten cases in a row that each cut one flat's bills
// at 2,000 more days.
fn check_cut_bills(staff: Staff) {
  check_too_large(staff.clerk, shifted(51))
  staff.check_lines(staff.put_through(shifted(50)), 12_000)

  add_flat(staff.clerk, 300)
  for round in 0..10 {
    facts = List.filled_by(1_000, slot => {
      day = slot * 20 + round * 2
      letting(300, if slot % 2 == 0 { round } else { none }, day, day + 1)
    })

    _ = staff.put_through(case_of(facts))
  }
}

// Ten corrections at each of these flats, all after its last bill.
fn check_applied(staff: Staff, numbers: [Int]) {
  unbilled = bills_each * bill_days
  var facts = List<Text>()
  for n in numbers {
    facts.push("\{'type':'reading','meter':'M{n}','date':'{date(bills_each + 1)}','value':99999}")
    for day in unbilled..unbilled + 9 { facts.push(letting(n, day % 2, day, day + 1)) }
  }

  id = json.parse(staff.clerk.send("POST", "/cases", case_of(facts))).at("id").text()
  case = json.parse(staff.checker.send("POST", "/cases/{id}/verify", `{}`))
  if case.at("status").text() != "applied" { panic("a case with no lines wasn't applied") }
}

fn check_too_large(clerk: Person, case: Str) {
  text = case.replace("'", "\"")
  reply =
    clerk.api.send("/cases", web.Request { method: "POST", body: :bytes("application/json", text) })
  if reply is not :response(web.Response { status: 422, .. }) {
    panic("a case over the limit wasn't refused")
  }
}

fn main() {
  var server = start()
  admin = enter("/login", "root")
  clerk = hire(admin, "clara", "clerk")
  _ = admin.send(
    "PUT",
    "/tariffs/home",
    `{'prices':[{'from':'1970-01-01','tiers':[{'above':0,'price':1}]}]}`,
  )
  for n in 0..=flats { add_flat(clerk, n) }
  check_too_large(clerk, crossed(flats + 1))

  (checker, director) = (hire(admin, "carl", "clerk"), hire(admin, "dina", "director"))
  staff = Staff { clerk, checker, director }
  id = staff.put_through(crossed(flats))

  _ = exec.stop(server, :kill, 0s)
  server = start()
  case = json.parse(staff.clerk.api.get("/cases/{id}").body)
  if case.at("status").text() != "approved" { panic("the approval is lost") }
  if case.at("usage").at("rebuilt").int() != bills_each * flats * (flats - 1) / 2 {
    panic("the usage doesn't add up")
  }

  // 99 flats used one unit more in each period, and the last used 99 fewer.
  if case.at("size").json() != "{bills_each * 2 * (flats - 1)}.00" { panic("the size is wrong") }

  check_long_history(staff)
  check_cut_bills(staff)
  check_applied(staff, List.filled_by(flats, n => n))  // the most meters and corrections allowed
  check_applied(staff, [300])                          // the flat with thousands of pieces
  if exec.stop(server, :term, 10s) is not :exited(0) { panic("the server didn't stop cleanly") }
}
