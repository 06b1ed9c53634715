// The JSON that the scenes send. A flat's own meter is M-{flat}.
import /src/billing/tariffs { Money }

// Fills in a JSON body that has `$1`, `$2` and so on in it.
pub fn fill(template: Str, values: [Text]) -> Text {
  var body = Text(template)
  for at, value in values { body = body.replace("${at + 1}", value) }
  body
}

fn days_json(from: Str, until: Str?) -> Text {
  end = until else return fill(`{"from":"$1"}`, [from])
  fill(`{"from":"$1","until":"$2"}`, [from, end])
}

// A tariff with one price for every unit, and no daily charge.
pub fn prices_json(price: Str) -> Text {
  fill(`{"prices":[{"from":"2000-01-01","tiers":[{"above":0,"price":$1}]}]}`, [price])
}

// What's left out is as it is until an admin sets the policy.
pub fn policy_json(
  months: Int = 12,
  supervisor_limit: Money = 500,
  manager_limit: Money = 5_000,
  appeal_days: Int = 30,
) -> Text {
  template = `{"back_billing_months":$1,"supervisor_limit":$2,"manager_limit":$3,"appeal_days":$4}`
  fill(template, ["{months}", "{supervisor_limit}", "{manager_limit}", "{appeal_days}"])
}

pub fn lease_json(customer: Str, from: Str, until: Str? = none, tariff: Str = "plain") -> Text {
  fill(`{"customer":"$1","tariff":"$2","period":$3}`, [customer, tariff, days_json(from, until)])
}

// Each bill is its first day, its end, its usage and its amount.
pub fn bills_json(bills: [(Str, Str, Int, Money)]) -> Text {
  listed = bills.map(((from, until, usage, amount)) => {
    fill(`{"period":$1,"usage":$2,"amount":$3}`, [days_json(from, until), "{usage}", "{amount}"])
  })

  fill(`{"bills":[$1]}`, [listed.join(",")])
}

fn reading_fields(readings: [(Str, Int)], is_removed: Bool?) -> Text {
  listed = readings.map(((date, value)) => fill(`{"date":"$1","value":$2}`, [date, "{value}"]))
  fields = fill(`"readings":[$1]`, [listed.join(",")])
  fill(`$1,"is_removed":$2`, [fields, "{is_removed else return fields}"])
}

pub fn readings_json(readings: [(Str, Int)], is_removed: Bool? = none) -> Text {
  fill(`{$1}`, [reading_fields(readings, is_removed)])
}

pub fn meter_json(id: Str, flat: Str, readings: [(Str, Int)], is_removed: Bool? = none) -> Text {
  fill(`{"id":"$1","premises":"$2",$3}`, [id, flat, reading_fields(readings, is_removed)])
}

// The first flat's meter really served the second.
pub fn assignment(flat: Str, served: Str, from: Str, until: Str? = none) -> Text {
  template = `{"type":"assignment","meter":"M-$1","premises":"$2","period":$3}`
  fill(template, [flat, served, days_json(from, until)])
}

pub fn reading(flat: Str, date: Str, value: Int) -> Text {
  fill(`{"type":"reading","meter":"M-$1","date":"$2","value":$3}`, [flat, date, "{value}"])
}

pub fn tenancy(
  flat: Str,
  customer: Str,
  from: Str,
  until: Str? = none,
  tariff: Str = "plain",
) -> Text {
  template = `{"type":"tenancy","premises":"$1","customer":"$2","tariff":"$3","period":$4}`
  fill(template, [flat, customer, tariff, days_json(from, until)])
}

pub fn vacancy(flat: Str, from: Str, until: Str? = none) -> Text {
  fill(`{"type":"vacancy","premises":"$1","period":$2}`, [flat, days_json(from, until)])
}

pub fn case_of(
  corrections: [Text],
  evidence: Str = "A visit.",
  explanation: Str = "Our records were wrong.",
) -> Text {
  template = `{"evidence":"$1","explanation":"$2","corrections":[$3]}`
  fill(template, [evidence, explanation, corrections.join(",")])
}

// A case that corrects one reading.
pub fn misread(flat: Str, date: Str, value: Int) -> Text { case_of([reading(flat, date, value)]) }

// A case that says that the meters of 1A and 1B were crossed on these days.
pub fn swap_during(from: Str, until: Str? = none) -> Text {
  case_of(
    [assignment("1A", "1B", from, until), assignment("1B", "1A", from, until)],
    evidence: "The plumber traced both pipes.",
    explanation: "Your meter was crossed.",
  )
}

pub const swap = swap_during("2025-01-01")

pub const grounds = `{"reason":"I was away that month."}`
pub const denial = `{"outcome":"denied","note":"It ran."}`

// `case` is the remedy's path.
pub fn upheld_by(case: Str) -> Text {
  template = `{"outcome":"upheld","corrected_by":"$1","note":"You were right."}`
  fill(template, [case.trim_prefix("/cases/")])
}
