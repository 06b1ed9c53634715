// These tests break each rule in `State.rules` on purpose. The routes never do, so nothing else
// would notice if a rule were weakened or removed.
import ./billing/appeals { Appeal, Decision }
import ./billing/corrections { Correction, FalseReading }
import ./billing/meters { Assignment }
import ./billing/premises { Holder, Replaced, Tenancy, issued }
import ./billing/samples { case_for, day, meter, period, reading, signed }

// Returns the name of the rule that stops `user_id` from making this edit, or "" if none does.
fn broken_rule(before: State, user_id: Str, make_edit: fn(edit State)) -> Text {
  var after = copy before, tx = saved_state.fake_tx(user_id, Moment.epoch())
  make_edit(edit after)
  saved_state.run_rules(before, after, edit tx)
  if tx.broken_rule is some(rule) { "{rule.text()}" } else { "" }
}

fn with_staff() -> State {
  var state = State {}
  for clerk in ["ann", "bo"] { state.staff.put(clerk, :clerk) }
  state.staff.put("max", :manager)
  state
}

test "only an admin changes staff and settings" {
  expect broken_rule(with_staff(), "ann", state => state.staff.put("ann", :director))
    == "only an admin changes staff and settings"

  expect broken_rule(with_staff(), "max", state => state.policy.manager_limit = 9_999)
    == "only an admin changes staff and settings"
}

test "only a clerk keeps the records" {
  customer = Customer { name: "Cy", member: none }
  expect broken_rule(with_staff(), "ann", state => state.customers.put("c", customer)) == ""
  expect broken_rule(with_staff(), "max", state => state.customers.put("c", customer))
    == "only a clerk keeps the records"
}

// Ann has opened the case "k".
fn with_case() -> State {
  var state = with_staff()
  state.cases.put("k", case_for(:supervisor))
  state
}

fn verify_as(edit state: State, member: Str, is_last: Bool = false) {
  _ = state.cases.update("k", case => case.verify(signed(member, :clerk), is_last)) catch _ {
    panic("it's open")
  }
}

test "a case only gains signatures, each from its signer" {
  rule = "a case only gains signatures, each from its signer"
  expect broken_rule(with_case(), "bo", state => verify_as(edit state, "bo")) == ""
  expect broken_rule(with_case(), "ann", state => verify_as(edit state, "bo")) == rule
  expect broken_rule(with_case(), "max", state => verify_as(edit state, "max")) == rule
  expect broken_rule(with_case(), "ann", state => state.cases.remove("k")) == rule
  other = case_for(:director)
  expect broken_rule(with_case(), "ann", state => state.cases.put("k", other)) == rule
  first = case_for(:supervisor)
  rebased = cases.open(first.proposal, first.figures, some([]), first.opened)
  expect broken_rule(with_case(), "ann", state => state.cases.put("k", rebased)) == rule
}

test "only an open case with no lines is applied" {
  rule = "only an open case with no lines is applied"
  var applied = with_case(), verified = with_case(), with_lines = with_case()
  expect broken_rule(with_case(), "bo", state => verify_as(edit state, "bo", is_last: true)) == ""
  with_lines.comparisons.put(("k", "c"), Comparison { customer: "c", lines: [] })
  expect broken_rule(with_lines, "bo", state => verify_as(edit state, "bo", is_last: true)) == rule

  verify_as(edit applied, "bo", is_last: true)
  verify_as(edit verified, "bo")
  expect broken_rule(verified, "bo", state => state.cases = copy applied.cases) == rule
  expect broken_rule(applied, "bo", state => state.cases = copy verified.cases)
    == "a case only gains signatures, each from its signer"
}

test "a case's comparisons never change, and aren't given out before approval" {
  comparison = Comparison { customer: "c", lines: [] }
  expect broken_rule(with_case(), "ann", state => state.comparisons.put(("k", "c"), comparison))
    == "a case's comparisons never change"

  notice = Notice { appeal_by: day("2027-04-01") }
  expect broken_rule(with_case(), "max", state => state.notices.put(("c", "k"), notice))
    == "a customer has a comparison from its approval on"
}

test "an appeal stays on record, and is decided at most once" {
  rule = "an appeal stays on record, and is decided at most once"
  var before = with_staff(), case = case_for(:supervisor)
  case.verify(signed("bo", :clerk))
  case.approve(signed("sue", :supervisor))
  before.cases.put("k", case)
  lodged = Appeal { reason: "I was away.", at: Moment.epoch() }
  denied = Appeal { ..lodged, decision: Decision { ruling: :denied, by: signed("max", :manager) } }
  upheld = Appeal {
    ..lodged,
    decision: Decision { ruling: :upheld("l"), by: signed("max", :manager) },
  }

  steps: List<(Appeal?, Appeal?, Bool)> = [
    (none, lodged, true),
    (lodged, denied, true),
    (lodged, none, false),
    (lodged, Appeal { ..lodged, reason: "None." }, false),
    (denied, lodged, false),
    (denied, upheld, false),
  ]

  notice = Notice { appeal_by: day("2027-04-01") }
  for (was, now, is_allowed) in steps {
    before.notices.put(("c", "k"), Notice { ..notice, appeal: was })
    changed = Notice { ..notice, appeal: now }
    expect broken_rule(before, "max", state => state.notices.put(("c", "k"), changed))
      == if is_allowed { "" } else { rule }
  }

  shortened = Notice { appeal_by: day("2027-03-02"), appeal: denied }
  expect broken_rule(before, "max", state => state.notices.put(("c", "k"), shortened)) == rule
}

test "only a case corrects a meter, and only an approved one a bill" {
  rule = "only approving or applying a case corrects a meter"
  (january, original) = (period("2026-01-01", "2026-02-01"), meter("1A", [("2026-01-01", 5)]))
  tenancy = Tenancy { customer: "c", tariff: "t", period: january, bills: [issued(january, 1, 1)] }
  var site = Premises { address: "High Street", tenancies: [tenancy] }, before = with_case()
  before.meters.put("M", original)
  before.premises.put("1A", site)

  read_again = Meter { ..original, readings: original.readings + [reading("2026-02-01", 9)] }
  expect broken_rule(before, "ann", state => state.meters.put("M", read_again)) == ""
  expect broken_rule(before, "ann", state => state.meters.put("M", meter("1A", [
    ("2026-01-01", 6),
  ]))) == rule
  moved = Meter { ..original, reassignments: [Assignment { premises: "1B", period: january }] }
  expect broken_rule(before, "ann", state => state.meters.put("M", moved)) == rule
  site.correct_bills(Map.of_pairs([(january.from, issued(january, 0, 0).standing)]), "k")
  expect broken_rule(before, "ann", state => state.premises.put("1A", site))
    == "only an approval corrects a bill"

  is_last = each(false, true)
  expect broken_rule(before, "bo", state => {
    verify_as(edit state, "bo", is_last)
    state.meters.put("M", moved)
  }) == if is_last { "" } else { rule }

  expect broken_rule(before, "bo", state => {
    verify_as(edit state, "bo", is_last)
    state.premises.put("1A", site)
  }) == "only an approval corrects a bill"
}

test "only an approval changes the vacant pieces or the replaced bills" {
  rule = "only an approval corrects a bill"
  bill = issued(period("2026-01-01", "2026-02-01"), 0, 0)
  replaced = Replaced { holder: Holder { customer: "c", tariff: "t" }, bill, case: "k" }
  site = Premises { address: "High Street", vacant: [bill], replaced: [replaced] }
  var before = with_case()
  before.premises.put("1A", site)
  for changed in [Premises { ..site, vacant: [] }, Premises { ..site, replaced: [] }] {
    expect broken_rule(before, "ann", state => state.premises.put("1A", changed)) == rule
  }
}

// Bo is the customer "c", who lived at 1A. The meter M was installed there.
fn with_own_flat() -> State {
  var state = with_staff()
  tenancy = Tenancy { customer: "c", tariff: "t", period: period("2026-01-01", "2026-02-01") }
  state.customers.put("c", Customer { name: "Bo", member: "bo" })
  state.premises.put("1A", Premises { address: "High Street", tenancies: [tenancy] })
  state.meters.put("M", meter("1A", [("2026-01-01", 5)]))
  state
}

test "nobody changes the records of their own premises" {
  (clerk, rule) = each(("ann", ""), ("bo", "nobody changes the records of their own premises"))
  before = with_own_flat()
  site = before.premises.get("1A") else panic("it's on record")
  emptied = Premises { ..site, tenancies: [] }
  expect broken_rule(before, clerk, state => state.premises.put("1A", emptied)) == rule
  expect broken_rule(before, clerk, state => state.premises.put("1B", site)) == rule
  read_again = meter("1A", [("2026-01-01", 5), ("2026-02-01", 9)])
  for id in ["M", "new"] {
    expect broken_rule(before, clerk, state => state.meters.put(id, read_again)) == rule
  }
}

test "nobody signs a case about their own premises" {
  rule = "nobody signs a case about their own premises"
  fact: Correction = :remove_reading(FalseReading { meter: "M", date: day("2026-01-01") })
  var before = with_own_flat()
  before.staff.put("cy", :clerk)
  before.cases.put("k", case_for(:supervisor, [fact]))
  expect broken_rule(before, "cy", state => verify_as(edit state, "cy")) == ""
  expect broken_rule(before, "bo", state => verify_as(edit state, "bo")) == rule
}
