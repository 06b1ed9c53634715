// Compares whole cases with the slow model in model.tests, on made-up buildings.
import random
import ./billing/limit
import ./billing/samples { signed }
import ./model { Building, ModelBill, customers, date, make_building }

// Cases are opened on 2027-03-01, so the cutoff is day 59.
const cutoff = 59

fn put_through(edit state: State, id: Str, facts: [Correction]) -> Figures {
  proposal = Proposal { evidence: "e", explanation: "e", corrections: copy facts }
  open(edit state, id, proposal, signed("ann", :clerk))
  verify(edit state, id, signed("bo", :clerk))
  approve(edit state, id, signed("di", :director))
  (state.cases.get(id) else panic("it's open")).figures
}

fn standing(state: State, bill: ModelBill) -> limit.Standing {
  site = state.premises.get("F{bill.tenancy.flat}") else panic("it's on record")
  bills = site.tenancies.flat_map(tenancy => tenancy.bills)
  (bills.first_where(each => each.period.from == date(bill.from)) else panic("so is this")).standing
}

// What a customer should owe after a first case: the recent days' share, and any old overpayment.
fn owed(before: Building, after: Building, customer: Str) -> Int {
  var recent = 0, barred = 0
  for at, bill in after.bills {
    if bill.tenancy.customer != customer { continue }
    change = bill.cost - before.bills[at].cost
    recent_days = max(bill.until - max(bill.from, cutoff), 0)
    share = (change * recent_days).floor_div(bill.until - bill.from)
    recent += share
    barred += change - share
  }

  recent + min(barred, 0)
}

test "after each case, every bill is what the model makes of the corrected facts" (seed: u32) {
  var rng = random.new(seed)
  var building = make_building(edit rng)
  var state = building.as_state()
  for round in 0..3 {
    before = copy building
    findings = building.correct(edit rng)
    building.rebuild_touched(findings)
    figures = put_through(edit state, "k{round}", findings.facts)
    var size = 0
    for at, bill in building.bills {
      expect standing(state, bill).usage == bill.usage
      expect standing(state, bill).cost.units == bill.cost
      size += (bill.cost - before.bills[at].cost).abs()

      // Whatever the rule for touching says, no bill whose usage has changed is left out.
      expect findings.touches(bill) or building.rebuilt(bill) == before.rebuilt(bill)
    }

    expect figures.totals.size.units == size
    if figures.reconciliation is some(sums) {
      expect sums.recorded.sum(each => each.usage) == sums.rebuilt + sums.vacant + sums.elsewhere
    }

    if round > 0 { continue }
    for customer in customers {
      own = before.bills.filter(bill => bill.tenancy.customer == customer)
      expect own.sum(bill => standing(state, bill).charged.units - bill.cost)
        == owed(before, building, customer)
    }
  }
}

test "repeating a case changes nothing, so a write-off can't be worn away" (seed: u32) {
  var rng = random.new(seed)
  var building = make_building(edit rng)
  var state = building.as_state()
  facts = building.correct(edit rng).facts.filter(fact => fact is not :remove_reading(_))
  _ = put_through(edit state, "first", facts)
  totals = put_through(edit state, "second", facts).totals
  expect totals.size == 0 and totals.charges == 0 and totals.refunds == 0
}
