// Compares whole cases with the slow model in model.tests, on made-up buildings.
import random
import ./billing/cases { Figures }
import ./billing/comparisons { Line }
import ./billing/corrections { Correction, TrueReading, TrueTenancy }
import ./billing/limit
import ./billing/policy { Policy }
import ./billing/premises { HeldBill, Holder, Premises }
import ./billing/roles { Role }
import ./billing/samples { case_for, day, meter, signed }
import ./billing/tariffs { Money }
import ./draws {
  Terms, Trial, correct, guess_readings, make_building, make_long_bill, make_terms, try_case,
}
import ./model {
  Approval, Building, Findings, ModelBill, ModelLine, Tally, by_bill, change_of, customers, date,
  day_count, flats, lines_of, nobody, owed, span,
}
import ./state { Customer }

fn signed_on(on: Int, member: Str, role: Role) -> Signature {
  Signature { ..signed(member, role), at: date(on).date().start_of_day() }
}

const days_to_approve = 30

// The case waits for weeks, which mustn't move its cutoff.
fn put_through(edit state: State, id: Str, facts: [Correction], terms: Terms) -> Figures {
  state.policy.back_billing_months = terms.months
  proposal = Proposal { evidence: "e", explanation: "e", corrections: copy facts }
  open(edit state, id, proposal, signed_on(terms.opened, "ann", :clerk))
  verify(edit state, id, signed_on(terms.opened + 20, "bo", :clerk))
  if state.cases.get(id)?.status() is some(:verified) {
    approve(edit state, id, signed_on(terms.opened + days_to_approve, "di", :director))
  }

  (state.cases.get(id) else panic("it's open")).figures
}

// The model's bills are small, so these limits are too.
fn with_low_limits(edit rng: random.Rng) -> Policy {
  (lower, gap) = (Money.units(rng.below(10_000)), Money.units(rng.below(20_000)))
  Policy { ..policy.initial, supervisor_limit: lower, manager_limit: lower + gap }
}

fn standing(state: State, bill: ModelBill) -> limit.Standing {
  site = state.premises.get("F{bill.tenancy.flat}") else panic("it's on record")
  bills = site.tenancies.flat_map(tenancy => tenancy.bills) + site.vacant
  (bills.first_where(each => each.period.from == date(bill.from)) else panic("so is this")).standing
}

// A case that has taken effect, and the model from before it and after.
data Round {
  id: Text,
  before: Building,
  after: Building,
  findings: Findings,
  lines: List<ModelLine>,
  terms: Terms,
}

fn Round.check_tenancies(self, state: State) {
  for flat in 0..flats {
    site = state.premises.get("F{flat}") else panic("it's on record")
    expect site.tenancies.map(each => (each.customer, each.tariff, each.period))
      == @after.tenancies
        .filter(each => each.flat == flat)
        .map(each => (each.customer, "t{each.tariff}", span(each.from, each.until)))
    expect site.all_bills().map(held => (Text(held.holder?.customer else nobody), held.bill.period))
      == @after.bills
        .filter(bill => bill.tenancy.flat == flat)
        .map(bill => (bill.tenancy.customer, span(bill.from, bill.until)))
  }
}

// The line that's on file for one of the model's.
fn Round.filed(self, state: State, line: ModelLine) -> Line {
  comparison = state.comparisons.get((@id, Text(line.customer()))) else panic("they have a line")
  (id, period) = ("F{line.was.tenancy.flat}", span(line.was.from, line.was.until))
  comparison.lines.first_where(each => each.premises == id and each.period == period)
    else panic("it's among them")
}

fn Round.check_bills(self, state: State, figures: Figures) {
  for bill in @after.bills {
    now = standing(state, bill)
    expect now.usage == bill.usage and now.cost.units == bill.cost
    expect now.lowest.units == bill.charged.min()

    // Whatever the rule for touching says, no bill whose usage has changed is left out.
    if not @findings.touches(bill) {
      expect @after.rebuilt(bill).usage == @before.rebuilt(bill).usage
      expect now.charged.units == bill.charged[bill.charged.size - 2]
    }
  }

  var size = 0, refunds = 0, charges = 0
  for line in @lines {
    (was, filed) = (line.was, @filed(state, line))
    expect (filed.before.cost.units, filed.before.charged.units) == (was.cost, was.charged_now())
    expect filed.after.cost.units == line.cost()
    if line.now is some(piece) { expect filed.after == standing(state, piece) }

    moved = filed.adjustment().units
    size += (line.cost() - was.cost).abs()
    refunds += max(-moved, 0)
    charges += max(moved, 0)
  }

  // A refund is made in full, and so is a charge that's all inside the limit.
  for lines in by_bill(@lines) {
    (change, moved) = (change_of(lines), lines.sum(line => @filed(state, line).adjustment().units))
    expect if change <= 0 or lines[0].was.from >= @terms.cutoff {
      moved == change
    } else {
      0 <= moved <= change
    }

    // What was charged for a bill still counts for its pieces, unless a dearer tariff is written
    // off.
    if lines[0].is_kept_piece() {
      (was, own) = (lines[0].was, lines.map(line => @filed(state, line).after))
      (charged, lowest) = (own.sum(each => each.charged.units), own.sum(each => each.lowest.units))
      least = min(was.charged.min() else panic("it was issued"), charged)
      expect if lines.all(line => line.now?.tenancy.tariff == was.tenancy.tariff) {
        lowest == least
      } else {
        least <= lowest <= min(was.charged_now(), charged)
      }
    }
  }

  totals = figures.totals
  expect (totals.size.units, totals.refunds.units, totals.charges.units) == (size, refunds, charges)
}

fn Round.check_customer(self, state: State, customer: Str) {
  own = @lines.filter(line => line.customer() == customer)
  expect state.notices.has((customer, @id)) == not own.is_empty()
  expect state.comparisons.has((@id, customer)) == not own.is_empty()
  comparison = state.comparisons.get((@id, customer)) else return

  expect comparison.net().units == owed(@before, @after, own, @terms.cutoff)
  expect comparison.lines.sorted_by(line => line.premises[..])
    == own.map(line => @filed(state, line))
}

fn Round.check_usage(self, figures: Figures) {
  rebuilt = @after.bills.filter(bill => @findings.touches(bill))
  expect (figures.reconciliation is none) == rebuilt.is_empty()
  sums = figures.reconciliation else return
  from = rebuilt.map(bill => bill.from).min() else panic("there are some")
  until = rebuilt.map(bill => bill.until).max() else panic("there are some")
  expect sums.period == span(from, until)
  expect @after.tally(@findings, from, until) == Tally {
    recorded: Map.of(sums.recorded, each => (each.meter, each.usage)),
    rebuilt: sums.rebuilt,
    vacant: sums.vacant,
    elsewhere: sums.elsewhere,
  }

  expect sums.recorded.sum(each => each.usage) == sums.rebuilt + sums.vacant + sums.elsewhere
}

test "after each case, every bill is what the model makes of the corrected facts" (seed: u32) {
  relet_until = each(0, day_count)
  var rng = random.new(seed)
  var building = make_building(edit rng)
  var state = building.as_state(), approvals = List<Approval>()
  state.policy = with_low_limits(edit rng)
  for number in 0..6 {
    (id, terms) = ("k{number}", make_terms(edit rng))
    Trial { before, findings, is_accepted } = try_case(edit building, edit rng, relet_until)
    if not is_accepted {
      expect work_out(state, findings.facts, date(terms.opened)) fails error.Error {
        status: 409,
        ..,
      }

      continue
    }

    figures = put_through(edit state, id, findings.facts, terms)
    expect figures.cutoff == date(terms.cutoff)

    // The rules don't say which old undercharge is set against a refund, so the model takes note.
    for edit bill in building.bills { bill.charged.push(standing(state, bill).charged.units) }

    // The pieces of a cut bill begin their histories from their shares, which `check_bills` adds
    // up.
    for line in lines_of(before, building, findings) {
      piece = line.now else continue
      if not line.is_kept_piece() { continue }
      edit bill = building.bills.first_where(each => each == piece) else panic("it's a bill now")
      bill.charged = [standing(state, piece).lowest.units, piece.charged_now()]
    }

    lines = lines_of(before, building, findings)
    expect state.cases.get(id)?.status()
      == some(if lines.is_empty() { :applied } else { :approved })
    round = Round { id, before, after: building, findings, lines, terms }
    round.check_tenancies(state)
    round.check_bills(state, figures)
    for customer in customers { round.check_customer(state, customer) }
    round.check_usage(figures)

    approval = Approval {
      on: terms.opened + days_to_approve,
      flats: lines.map(line => line.was.tenancy.flat),
      size: figures.totals.size.units,
    }

    total = Money.units(approval.with_related(terms.opened, approvals))
    expect figures.level == state.policy.level_for(total)
    approvals.push(approval)
  }
}

test "repeating a case changes nothing, so a write-off can't be worn away" (seed: u32) {
  var rng = random.new(seed)
  var building = make_building(edit rng)
  var state = building.as_state()
  findings = correct(edit building, edit rng, each(0, day_count))
  if not building.accepts(findings) { return }
  _ = put_through(edit state, "first", findings.facts, make_terms(edit rng))
  facts = findings.facts.filter(fact => fact is not :remove_reading(_))
  totals = put_through(edit state, "second", facts, make_terms(edit rng)).totals
  expect totals.size == 0 and totals.charges == 0 and totals.refunds == 0
}

// This is about the harm, and knows nothing of which bills a case should rebuild.
test "bills that added up to what the meters recorded still do after each case" (seed: u32) {
  var rng = random.new(seed)
  var building = make_building(edit rng)
  building.bill_exactly()
  guess_readings(edit building, edit rng)
  var state = building.as_state()
  for number in 0..6 {
    (terms, trial) = (make_terms(edit rng), try_case(edit building, edit rng))
    if not trial.is_accepted { continue }
    _ = put_through(edit state, "k{number}", trial.findings.facts, terms)
    for _, bills in building.bills.group_by(bill => bill.tenancy.flat) {
      expect bills.sum(bill => standing(state, bill).usage)
        == bills.sum(bill => building.used(bill.tenancy.flat, bill.from, bill.until))
    }
  }
}

// This is about the harm too, and knows nothing of how a bill is divided at the cutoff.
test "nobody is worse off for what a case corrects before the cutoff" (seed: u32) {
  var rng = random.new(seed)
  var before = make_building(edit rng)
  before.bill_exactly()
  for _ in 0..6 {
    var after = copy before, state = before.as_state()
    (terms, findings) = (make_terms(edit rng), correct(edit after, edit rng))
    if not after.accepts(findings) { continue }
    _ = put_through(edit state, "k", findings.facts, terms)
    for _, bills in before.bills.group_by(bill => bill.tenancy.customer) {
      // Whatever its recent days come to, a bill is never refunded more than it was too high.
      at_most = bills.sum(bill => {
        least = min(bill.cost, after.rebuilt(bill).cost)
        max(bill.recently_corrected(before, after, terms.cutoff), least)
      })

      expect bills.sum(bill => standing(state, bill).charged.units) <= at_most
    }
  }
}

// This knows nothing of lines, or of how their limits go together.
test "nobody pays more when a case only corrects who held the days before the cutoff" (seed: u32) {
  var rng = random.new(seed)
  var before = make_building(edit rng)
  before.bill_exactly()
  for _ in 0..6 {
    var after = copy before, state = before.as_state()
    terms = make_terms(edit rng)
    findings = correct(edit after, edit rng, min(terms.cutoff, day_count))
    facts = findings.facts.filter(fact => fact.meter() is none)
    if facts != findings.facts or not after.accepts(findings) { continue }
    _ = put_through(edit state, "k", facts, terms)
    for comparison in state.comparisons.all().values() { expect comparison.net() <= 0 }
  }
}

// A bill as it stood, and what the pieces of it that its customer keeps now come to.
data Kept { was: limit.Standing, cost: Money, charged: Money }

fn kept_of(held: HeldBill, site: Premises) -> Kept? {
  own = site.all_bills().filter(each => {
    each.holder?.customer == held.holder?.customer and held.bill.period.covers(each.bill.period)
  })

  if own.is_empty() { return none }
  Kept {
    was: held.bill.standing,
    cost: own.sum(each => each.bill.standing.cost),
    charged: own.sum(each => each.bill.standing.charged),
  }
}

// Puts six cases through, and returns what each did to every bill that its customer kept some of.
fn bills_through_cases(seed: u32) -> List<Kept> {
  var rng = random.new(seed)
  var building = make_building(edit rng)
  var state = building.as_state(), found = List<Kept>()
  for number in 0..6 {
    trial = try_case(edit building, edit rng, rng.below(2) * day_count)
    if not trial.is_accepted { continue }
    were = state.premises.all().values()
    _ = put_through(edit state, "k{number}", trial.findings.facts, make_terms(edit rng))
    for flat, site in state.premises.all().values() {
      found.append(were[flat].all_bills().filter_map(held => kept_of(held, site)))
    }
  }

  found
}

fn first_flat(state: State) -> Premises { state.premises.get("F0") else panic("it's on record") }

fn on_tariff(tariff: Str, from: Int, until: Int) -> Correction {
  :tenancy(TrueTenancy { premises: "F0", period: span(from, until), customer: "c0", tariff })
}

// Corrects a long bill's first reading, or its tariff on some days, or both.
fn draw_for_long_bill(edit rng: random.Rng) -> List<Correction> {
  ends = Set.of(List.filled_by(rng.below(5), _ => rng.below(day_count + 1))).keys().sorted()
  var facts = List<Correction>()
  for at in 1..ends.size {
    facts.push(on_tariff("t{rng.below(2)}", ends[at - 1], ends[at]))
  }

  if facts.is_empty() or rng.below(4) == 0 {
    facts.push(:reading(TrueReading { meter: "M0", date: date(0), value: rng.below(1_000) }))
  }

  facts
}

// The same for a long bill, which is often cut more than once and across the cutoff.
fn long_bill_through_cases(seed: u32) -> List<Kept> {
  var rng = random.new(seed)
  var state = make_long_bill(edit rng).as_state(), found = List<Kept>()
  for number in 0..4 {
    was = first_flat(state)
    _ = put_through(edit state, "k{number}", draw_for_long_bill(edit rng), make_terms(edit rng))
    found.append(was.all_bills().filter_map(held => kept_of(held, first_flat(state))))
  }

  found
}

// These two know nothing of lines, or of where the cutoff falls.
test "no case charges more for a bill than its cost has risen, however it's cut" (seed: u32) {
  for kept in bills_through_cases(seed) + long_bill_through_cases(seed) {
    expect kept.charged - kept.was.charged <= max(kept.cost - kept.was.cost, 0)
  }
}

test "no case refunds more of a bill than it was too high, however it's cut" (seed: u32) {
  for kept in bills_through_cases(seed) + long_bill_through_cases(seed) {
    expect kept.was.charged - kept.charged <= max(kept.was.cost - kept.cost, 0)
  }
}

// This knows nothing of how a bill's charge is divided among its pieces. Each has tiers of its own,
// so together they may come to less than the bill did.
test "changing the tariff for part of a bill, and then changing it back, pays out no write-off" (
  seed: u32,
) {
  var rng = random.new(seed)
  var state = make_long_bill(edit rng).as_state()
  for number in 0..rng.below(3) {
    _ = put_through(edit state, "k{number}", draw_for_long_bill(edit rng), make_terms(edit rng))
  }

  all = first_flat(state).all_bills()
  held = all[rng.below(all.size)]
  (first, end) = (Int(held.bill.period.from - date(0)), Int(held.bill.period.until - date(0)))
  from = first + rng.below(2) * rng.below(end - first)
  until = end - rng.below(2) * rng.below(end - from)
  if span(from, until) == span(0, day_count) { return }

  own = held.holder?.tariff else panic("it's c0's")
  kept = [if own == "t0" { "t1" } else { "t0" }, own].map(tariff => {
    _ = put_through(edit state, tariff, [on_tariff(tariff, from, until)], make_terms(edit rng))
    kept_of(held, first_flat(state)) else panic("c0 keeps it all")
  })

  (changed, undone) = (kept[0], kept[1])
  expect undone.charged >= min(min(changed.was.charged, changed.charged), undone.cost)
}

// This knows nothing of how a bill is divided at the cutoff. The case may correct other things too.
test "an estimated bill comes out the same, whether a case supplies its readings or they're on record" (
  seed: u32,
) {
  var rng = random.new(seed)
  var whole = make_building(edit rng)
  terms = make_terms(edit rng)
  var bill = whole.bills.first_where(each => each.from < terms.cutoff < each.until) else return
  bill.usage = -1  // No meter gives this, so the bill is an estimate.
  whole.bills = [bill]

  // One of its meters was read at both ends, but the records lack either reading, or both.
  at = whole.meters.find_where(each => each.home == bill.tenancy.flat) else panic("it has one")
  ends = [bill.from, bill.until]
  for on in ends {
    whole.meters[at].readings[on] = whole.meters[at].stood_at(on)
  }

  var lacking = copy whole, facts = List<Correction>()
  missing = each([bill.from, bill.from], [bill.until, bill.until], ends)
  for on in Set.of(missing) {
    value = lacking.meters[at].readings.swap_remove(on) else panic("it was read")
    facts.push(:reading(TrueReading { meter: "M{at}", date: date(on), value }))
  }

  if rng.below(2) == 0 {
    lacking.meters[at].readings.retain((on, _) => bill.from <= on <= bill.until)
    whole.meters[at].readings.retain((on, _) => bill.from <= on <= bill.until)
  }

  if lacking.meters[at].readings.is_empty() { return }
  var proposed = copy whole
  facts.extend(correct(edit proposed, edit rng, rng.below(2) * day_count).facts.filter(fact => {
    fact.meter() != "M{at}" or not missing.any(on => fact.reading_date() == date(on))
  }))

  var on_record = whole.as_state(), supplied = lacking.as_state()
  on_record.policy.back_billing_months = terms.months
  supplied.policy = on_record.policy
  expected = work_out(on_record, facts, date(terms.opened)) catch _ { return }
  expect work_out(supplied, facts, date(terms.opened)).comparisons == expected.comparisons
}

// This knows nothing of how bills are cut.
test "no run of cases loses or doubles a billed day, or forgets what was issued" (seed: u32) {
  var rng = random.new(seed)
  var building = make_building(edit rng)
  var state = building.as_state()
  issued = copy building.bills
  for number in 0..6 {
    trial = try_case(edit building, edit rng, day_count)
    if not trial.is_accepted { continue }
    _ = put_through(edit state, "k{number}", trial.findings.facts, make_terms(edit rng))
  }

  for flat in 0..flats {
    site = state.premises.get("F{flat}") else panic("it's on record")
    (own, current) = (issued.filter(bill => bill.tenancy.flat == flat), site.all_bills())
    for on in 0..day_count {
      payers = current
        .filter(held => held.bill.period.has(date(on)))
        .map(held => Text(held.holder?.customer else nobody))
      expect payers == own
        .filter(bill => bill.from <= on < bill.until)
        .map(_ => Text(building.holder(flat, on).0))
    }

    expect site.vacant.all(piece => piece.standing.charged == 0)
    on_record =
      current + site.replaced.map(each => HeldBill { holder: each.holder, bill: each.bill })
    for bill in own {
      expect on_record.any(held => {
        held.holder == Holder { customer: bill.tenancy.customer, tariff: "t{bill.tenancy.tariff}" }
          and (held.bill.period, held.bill.usage, held.bill.amount.units)
            == (span(bill.from, bill.until), bill.usage, bill.cost)
      })
    }
  }
}

// This is about the harm as well, and knows nothing of which cases are related.
test "a case's approver could have approved all that has lately changed at its flats" (seed: u32) {
  var rng = random.new(seed)
  var building = make_building(edit rng)
  var state = building.as_state(), terms = make_terms(edit rng)
  state.policy = with_low_limits(edit rng)
  original = copy building.bills
  for number in 0..6 {
    Trial { findings, is_accepted, .. } = try_case(edit building, edit rng)
    if not is_accepted { continue }
    terms.opened += rng.below(19)  // so that all six are within 90 days
    level = put_through(edit state, "k{number}", findings.facts, terms).level
    touched = original.filter(bill => findings.touches(bill)).map(bill => bill.tenancy.flat)
    as_one_case = original
      .filter(bill => touched.has(bill.tenancy.flat))
      .sum(bill => (standing(state, bill).cost.units - bill.cost).abs())
    expect level.rank >= state.policy.level_for(Money.units(as_one_case)).rank
  }
}

// `open` goes by what the corrections name, before there are any comparisons to look at.
test "nobody can open a case that would rebuild one of their own bills" (seed: u32) {
  var rng = random.new(seed)
  var building = make_building(edit rng)
  var state = building.as_state()
  for id in customers {
    state.customers.put(id, Customer { name: "A clerk", member: id })
  }

  before = copy building
  findings = correct(edit building, edit rng, each(0, day_count))
  proposal = Proposal { evidence: "e", explanation: "e", corrections: findings.facts }
  for line in lines_of(before, building, findings) {
    by = signed(line.customer(), :clerk)
    expect open(edit state, "k", proposal, by) fails error.Error { code: "own_bills", .. }
  }
}

// Verifies a case as releases did before any was applied.
fn verify_only(edit state: State, id: Str, by: Signature) {
  expect state.cases.update(id, case => case.verify(by))
}

test "a case with no lines that an earlier release verified still waits for its approval" {
  var state = State {}
  state.premises.put("1A", Premises { address: "High Street" })
  state.meters.put("M", meter("1A", [("2026-11-01", 310), ("2026-12-01", 6_100)]))
  fact: Correction = :reading(TrueReading { meter: "M", date: day("2026-12-01"), value: 610 })
  proposal = Proposal { evidence: "e", explanation: "e", corrections: [fact] }
  open(edit state, "k", proposal, signed("ann", :clerk))
  verify_only(edit state, "k", signed("bo", :clerk))

  expect verify(edit state, "k", signed("cy", :clerk)) fails error.Error {
    code: "wrong_status",
    ..,
  }

  expect state.cases.get("k") is some(case)
    and case.status() is :verified
    and needs_approval(state, "k", case)
  expect state.meters.get("M")?.readings[1].value == 6_100
  approve(edit state, "k", signed("sue", :supervisor))
  expect state.cases.get("k")?.status() is some(:approved)
  expect state.meters.get("M")?.readings[1].value == 610
}

test "a case that an earlier release opened is only held to its figures" {
  var state = State {}
  state.premises.put("1A", Premises { address: "High Street" })
  state.meters.put("M", meter("1A", [("2026-11-01", 310), ("2026-12-01", 620)]))
  fact: Correction = :reading(TrueReading { meter: "M", date: day("2026-12-01"), value: 610 })
  state.cases.put("k", case_for(:supervisor, [fact]))
  verify(edit state, "k", signed("bo", :clerk))
  expect state.meters.get("M")?.readings[1].value == 610
}

fn every_bill(state: State) -> List<List<HeldBill>> {
  state.premises.all().values().map(site => site.all_bills())
}

// This is about the harm, and knows nothing of which cases are applied. Few days are billed, so
// that many are.
test "two clerks never change a bill, and what they apply is what a manager would have" (
  seed: u32,
) {
  var rng = random.new(seed)
  var building = make_building(edit rng)
  building.bills.retain(_ => rng.below(6) == 0)
  var state = building.as_state()
  for number in 0..6 {
    (id, on) = ("k{number}", make_terms(edit rng).opened)
    relet_until = rng.below(2) * day_count
    Trial { before, findings, is_accepted } = try_case(edit building, edit rng, relet_until)
    if not is_accepted { continue }
    proposal = Proposal { evidence: "e", explanation: "e", corrections: findings.facts }
    open(edit state, id, proposal, signed_on(on, "ann", :clerk))
    (second, third) = (signed_on(on, "bo", :clerk), signed_on(on, "di", :director))
    var by_manager = copy state
    verify_only(edit by_manager, id, second)
    approve(edit by_manager, id, third)

    as_they_were = every_bill(state)
    verify(edit state, id, second)
    expect every_bill(state) == as_they_were
    is_applied = state.cases.get(id)?.status() is some(:applied)
    expect is_applied == lines_of(before, building, findings).is_empty()
    if not is_applied { approve(edit state, id, third) }
    expect state.premises.all().values() == by_manager.premises.all().values()
    expect state.meters.all().values() == by_manager.meters.all().values()
  }
}

// Gives the case its next signature, and returns the refusal's code if there is one.
fn sign_next(edit state: State, id: Str, on: Int) -> Text? {
  if state.cases.get(id)?.status() is some(:open) {
    verify(edit state, id, signed_on(on, "bo", :clerk)) catch e { return "{e.code}" }
  } else {
    approve(edit state, id, signed_on(on, "di", :director)) catch e { return "{e.code}" }
  }

  none
}

// Few days are billed, so that the figures seldom show what has changed.
test "a waiting case is held up just if its figures have changed, or what it would replace" (
  seed: u32,
) {
  var rng = random.new(seed)
  var building = make_building(edit rng)
  building.bills.retain(_ => rng.below(6) == 0)
  var state = building.as_state()
  terms = make_terms(edit rng)
  state.policy.back_billing_months = terms.months
  for number in 0..6 {
    id = "waiting{number}"
    var proposed = copy building
    facts = copy correct(edit proposed, edit rng, rng.below(2) * day_count).facts.first_items(2)
    proposal = Proposal { evidence: "e", explanation: "e", corrections: facts }
    open(edit state, id, proposal, signed_on(terms.opened, "ann", :clerk)) catch _ { continue }
    if rng.below(2) == 0 {
      verify_only(edit state, id, signed_on(terms.opened, "bo", :clerk))
    }

    newer = try_case(edit building, edit rng, rng.below(2) * day_count)
    if newer.is_accepted {
      _ = put_through(edit state, "newer{number}", newer.findings.facts, terms)
    }

    var signed_state = copy state
    refusal = sign_next(edit signed_state, id, terms.opened)
    outcome = work_out(state, facts, date(terms.opened)) catch e {
      expect refusal == "{e.code}"
      continue
    }

    case = state.cases.get(id) else panic("it's waiting")
    if outcome.matches(state, id, case)
        and facts.all(fact => building.agrees_with(newer.before, fact)) {
      expect refusal is none
    } else {
      expect refusal == "out_of_date"
    }
  }
}
