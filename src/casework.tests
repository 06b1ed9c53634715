// Compares whole cases with the slow model in model.tests, on made-up buildings.
import random
import ./billing/cases { Figures }
import ./billing/corrections { Correction }
import ./billing/limit
import ./billing/policy { Policy }
import ./billing/roles { Role }
import ./billing/samples { signed }
import ./billing/tariffs { Money }
import ./model {
  Approval, Building, Findings, ModelBill, Tally, Terms, customers, date, make_building, make_terms,
  owed, span,
}
import ./state { Customer }

fn signed_on(on: Int, member: Str, role: Role) -> Signature {
  Signature { ..signed(member, role), at: date(on).date().start_of_day() }
}

const days_to_approve = 30

// The case waits for weeks, which mustn't move its cutoff.
fn put_through(edit state: State, id: Str, facts: [Correction], terms: Terms) -> Figures {
  state.policy.back_billing_months = terms.months
  proposal = Proposal { evidence: "e", explanation: "e", corrections: copy facts }
  open(edit state, id, proposal, signed_on(terms.opened, "ann", :clerk))
  verify(edit state, id, signed_on(terms.opened + 20, "bo", :clerk))
  approve(edit state, id, signed_on(terms.opened + days_to_approve, "di", :director))
  (state.cases.get(id) else panic("it's open")).figures
}

// The model's bills are small, so these limits are too.
fn with_low_limits(edit rng: random.Rng) -> Policy {
  (lower, gap) = (Money.units(rng.below(10_000)), Money.units(rng.below(20_000)))
  Policy { ..policy.initial, supervisor_limit: lower, manager_limit: lower + gap }
}

fn standing(state: State, bill: ModelBill) -> limit.Standing {
  site = state.premises.get("F{bill.tenancy.flat}") else panic("it's on record")
  bills = site.tenancies.flat_map(tenancy => tenancy.bills)
  (bills.first_where(each => each.period.from == date(bill.from)) else panic("so is this")).standing
}

// A case that has been approved, and the model from before it and after.
data Round { id: Text, before: Building, after: Building, findings: Findings, terms: Terms }

fn Round.check_bills(self, state: State, figures: Figures) {
  var size = 0, refunds = 0, charges = 0
  for at, bill in @after.bills {
    (was, now) = (@before.bills[at], standing(state, bill))
    expect now.usage == bill.usage and now.cost.units == bill.cost
    expect now.lowest.units == bill.charged.min()

    // Whatever the rule for touching says, no bill whose usage has changed is left out.
    expect @findings.touches(bill) or @after.rebuilt(bill).usage == @before.rebuilt(bill).usage

    // A refund is made in full, and so is a charge that's all inside the limit.
    (change, moved) = (was.change_for(bill.cost), now.charged.units - was.charged_now())
    expect if change <= 0 or bill.from >= @terms.cutoff {
      moved == change
    } else {
      0 <= moved <= change
    }

    size += (bill.cost - was.cost).abs()
    refunds += max(-moved, 0)
    charges += max(moved, 0)
  }

  totals = figures.totals
  expect (totals.size.units, totals.refunds.units, totals.charges.units) == (size, refunds, charges)
}

fn Round.check_customer(self, state: State, customer: Str) {
  own = @before.bills.filter(bill => bill.tenancy.customer == customer and @findings.touches(bill))
  expect state.notices.has((customer, @id)) == not own.is_empty()
  expect state.comparisons.has((@id, customer)) == not own.is_empty()
  comparison = state.comparisons.get((@id, customer)) else return

  net = owed(@before, @after, customer, @terms.cutoff)
  expect comparison.net().units == net
  expect own.sum(bill => standing(state, bill).charged.units - bill.charged_now()) == net
  expect comparison.bills
      .map(bill => (bill.premises, bill.period.from, bill.after))
      .sorted_by(it => (it.0[..], it.1))
    == own.map(bill => ("F{bill.tenancy.flat}", date(bill.from), standing(state, bill)))
}

fn Round.check_usage(self, figures: Figures) {
  rebuilt = @after.bills.filter(bill => @findings.touches(bill))
  expect (figures.reconciliation is none) == rebuilt.is_empty()
  sums = figures.reconciliation else return
  from = rebuilt.map(bill => bill.from).min() else panic("there are some")
  until = rebuilt.map(bill => bill.until).max() else panic("there are some")
  expect sums.period == span(from, until)
  expect @after.tally(@findings, from, until) == Tally {
    recorded: Map.of(sums.recorded, each => (each.meter, each.usage)),
    rebuilt: sums.rebuilt,
    vacant: sums.vacant,
    elsewhere: sums.elsewhere,
  }

  expect sums.recorded.sum(each => each.usage) == sums.rebuilt + sums.vacant + sums.elsewhere
}

test "after each case, every bill is what the model makes of the corrected facts" (seed: u32) {
  var rng = random.new(seed)
  var building = make_building(edit rng)
  var state = building.as_state(), approvals = List<Approval>()
  state.policy = with_low_limits(edit rng)
  for number in 0..6 {
    before = copy building
    (id, terms, findings) = ("k{number}", make_terms(edit rng), building.correct(edit rng))
    if not building.accepts(findings) {
      expect work_out(state, findings.facts, date(terms.opened)) fails error.Error {
        status: 409,
        ..,
      }

      building = before
      continue
    }

    building.rebuild_touched(findings)
    figures = put_through(edit state, id, findings.facts, terms)
    expect figures.cutoff == date(terms.cutoff)

    // The rules don't say which old undercharge is set against a refund, so the model takes note.
    for edit bill in building.bills { bill.charged.push(standing(state, bill).charged.units) }
    round = Round { id, before, after: building, findings, terms }
    round.check_bills(state, figures)
    for customer in customers { round.check_customer(state, customer) }
    round.check_usage(figures)

    rebuilt = building.bills.filter(bill => findings.touches(bill))
    approval = Approval {
      on: terms.opened + days_to_approve,
      flats: rebuilt.map(bill => bill.tenancy.flat),
      size: figures.totals.size.units,
    }

    total = Money.units(approval.with_related(terms.opened, approvals))
    expect figures.level == state.policy.level_for(total)
    approvals.push(approval)
  }
}

test "repeating a case changes nothing, so a write-off can't be worn away" (seed: u32) {
  var rng = random.new(seed)
  var building = make_building(edit rng)
  var state = building.as_state()
  findings = building.correct(edit rng)
  if not building.accepts(findings) { return }
  _ = put_through(edit state, "first", findings.facts, make_terms(edit rng))
  facts = findings.facts.filter(fact => fact is not :remove_reading(_))
  totals = put_through(edit state, "second", facts, make_terms(edit rng)).totals
  expect totals.size == 0 and totals.charges == 0 and totals.refunds == 0
}

// This is about the harm, and knows nothing of which bills a case should rebuild.
test "bills that added up to what the meters recorded still do after each case" (seed: u32) {
  var rng = random.new(seed)
  var building = make_building(edit rng)
  building.bill_exactly()
  building.guess_readings(edit rng)
  var state = building.as_state()
  for number in 0..6 {
    before = copy building
    (terms, findings) = (make_terms(edit rng), building.correct(edit rng))
    if not building.accepts(findings) {
      building = before
      continue
    }

    _ = put_through(edit state, "k{number}", findings.facts, terms)
    building.rebuild_touched(findings)
    for _, bills in building.bills.group_by(bill => bill.tenancy.flat) {
      expect bills.sum(bill => standing(state, bill).usage)
        == bills.sum(bill => building.used(bill.tenancy.flat, bill.from, bill.until))
    }
  }
}

// This is about the harm too, and knows nothing of how a bill is divided at the cutoff.
test "nobody is worse off for what a case corrects before the cutoff" (seed: u32) {
  var rng = random.new(seed)
  var before = make_building(edit rng)
  before.bill_exactly()
  for _ in 0..6 {
    var after = copy before, state = before.as_state()
    (terms, findings) = (make_terms(edit rng), after.correct(edit rng))
    if not after.accepts(findings) { continue }
    _ = put_through(edit state, "k", findings.facts, terms)
    for _, bills in before.bills.group_by(bill => bill.tenancy.customer) {
      // Whatever its recent days come to, a bill is never refunded more than it was too high.
      at_most = bills.sum(bill => {
        least = min(bill.cost, after.rebuilt(bill).cost)
        max(bill.recently_corrected(before, after, terms.cutoff), least)
      })

      expect bills.sum(bill => standing(state, bill).charged.units) <= at_most
    }
  }
}

// This is about the harm as well, and knows nothing of which cases are related.
test "a case's approver could have approved all that has lately changed at its flats" (seed: u32) {
  var rng = random.new(seed)
  var building = make_building(edit rng)
  var state = building.as_state(), terms = make_terms(edit rng)
  state.policy = with_low_limits(edit rng)
  original = copy building.bills
  for number in 0..6 {
    before = copy building
    findings = building.correct(edit rng)
    if not building.accepts(findings) {
      building = before
      continue
    }

    terms.opened += rng.below(19)  // so that all six are within 90 days
    level = put_through(edit state, "k{number}", findings.facts, terms).level
    building.rebuild_touched(findings)
    flats = original.filter(bill => findings.touches(bill)).map(bill => bill.tenancy.flat)
    as_one_case = original
      .filter(bill => flats.has(bill.tenancy.flat))
      .sum(bill => (standing(state, bill).cost.units - bill.cost).abs())
    expect level.rank >= state.policy.level_for(Money.units(as_one_case)).rank
  }
}

// `open` goes by what the corrections name, before there are any comparisons to look at.
test "nobody can open a case that would rebuild one of their own bills" (seed: u32) {
  var rng = random.new(seed)
  var building = make_building(edit rng)
  var state = building.as_state()
  for id in customers {
    state.customers.put(id, Customer { name: "A clerk", member: id })
  }

  findings = building.correct(edit rng)
  proposal = Proposal { evidence: "e", explanation: "e", corrections: findings.facts }
  for bill in building.bills.filter(each => findings.touches(each)) {
    by = signed(bill.tenancy.customer, :clerk)
    expect open(edit state, "k", proposal, by) fails error.Error { code: "own_bills", .. }
  }
}
