// Compares whole cases with a slow model, on made-up buildings. The model is written from the rules
// in README.md and NOTES.md, counts in plain days and cents, and calls none of the billing code.
import random
import ./billing/corrections { FalseReading, TrueAssignment, TrueReading }
import ./billing/days { Period }
import ./billing/limit
import ./billing/meters { Reading }
import ./billing/premises { Premises, Tenancy, issued }
import ./billing/samples { day, signed }
import ./billing/tariffs { Money, Prices, Tariff, Tier }

// Day 0 is 2026-01-01. Cases are opened on 2027-03-01, so the cutoff is day 59.
const day_count = 120
const cutoff = 59
const price_change = 75
const flats = 3

data ModelMeter { readings: Map<Int, Int>, flat_on: List<Int> }
data ModelBill { flat: Int, customer: Text, from: Int, until: Int }
data Building { meters: List<ModelMeter>, bills: List<ModelBill> }

fn ModelMeter.stood_at(self, on: Int) -> Int {
  before = @readings.keys().filter(each => each <= on).max() else panic("day 0 is read")
  after = @readings.keys().filter(each => each > on).min() else return @readings[before]
  @readings[before] + (@readings[after] - @readings[before]) * (on - before) / (after - before)
}

fn Building.used(self, flat: Int, from: Int, until: Int) -> Int {
  var total = 0
  for on in from..until {
    for meter in @meters {
      if meter.flat_on[on] == flat { total += meter.stood_at(on + 1) - meter.stood_at(on) }
    }
  }

  total
}

// 0.20 a day, and a unit is 0.10 or, beyond 100 in 30 days, 0.30. Later the units cost 0.05 more.
fn Building.cents(self, bill: ModelBill) -> Int {
  var total = 20 * (bill.until - bill.from)
  middle = price_change.clamp(bill.from, bill.until)
  for (from, until, extra) in [(bill.from, middle, 0), (middle, bill.until, 5)] {
    for unit in 1..=@used(bill.flat, from, until) {
      total += extra + if unit * 30 <= 100 * (until - from) { 10 } else { 30 }
    }
  }

  total
}

fn date(on: Int) -> Day { day("2026-01-01") + Day(on) }
fn span(from: Int, until: Int) -> Period { Period { from: date(from), until: date(until) } }

// Each flat has a run of bills to any of three customers, with some empty days between them.
fn make_building(edit rng: random.Rng) -> Building {
  var building = Building { meters: [], bills: [] }
  for flat in 0..flats {
    var readings = Map<Int, Int>(), value = rng.below(100), from = rng.below(5)
    for on in 0..=day_count {
      if on == 0 or on == day_count or rng.below(15) == 0 { readings[on] = value }
      value += rng.below(4 * flat + 2)
    }

    building.meters.push(ModelMeter { readings, flat_on: List.filled(day_count, flat) })
    while from < day_count {
      until = min(from + 1 + rng.below(40), day_count)
      building.bills.push(ModelBill { flat, customer: "c{rng.below(3)}", from, until })
      from = until + if rng.below(3) == 0 { rng.below(10) } else { 0 }
    }
  }

  building
}

fn Building.as_state(self) -> State {
  var state = State {}
  early = [Tier { above: 0, price: 0.1 }, Tier { above: 100, price: 0.3 }]
  late = [Tier { above: 0, price: 0.15 }, Tier { above: 100, price: 0.35 }]
  state.tariffs.put("t", Tariff {
    prices: [
      Prices { from: date(0), daily_charge: 0.2, tiers: copy early[..] },
      Prices { from: date(price_change), daily_charge: 0.2, tiers: copy late[..] },
    ],
  })

  for flat, meter in @meters {
    readings = meter.readings.map((on, value) => Reading { date: date(on), value })
    state.meters.put("M{flat}", Meter { readings, installed_at: "F{flat}" })
    tenancies = @bills.filter(bill => bill.flat == flat).map(bill => {
      period = span(bill.from, bill.until)
      sent = issued(period, @used(flat, bill.from, bill.until), Money.units(@cents(bill)))
      Tenancy { customer: bill.customer, tariff: "t", period, bills: [sent] }
    })

    state.premises.put("F{flat}", Premises { address: "High Street", tenancies })
  }

  state
}

// Makes some corrections to the building, and returns them as a clerk would enter them.
fn Building.correct(edit self, edit rng: random.Rng) -> List<Correction> {
  var facts = List<Correction>()
  (from, turn) = (rng.below(day_count), rng.below(flats))
  until = from + 1 + rng.below(day_count - from)
  for at in 0..flats {
    edit meter = @meters[at]
    if turn > 0 {
      flat = (at + turn) % flats
      for on in from..until { meter.flat_on[on] = flat }
      facts.push(:assignment(TrueAssignment {
        meter: "M{at}",
        premises: "F{flat}",
        period: span(from, until),
      }))
    }

    on = 1 + rng.below(day_count - 1)
    if rng.below(2) == 0 { continue }
    if meter.readings.swap_remove(on) is not none and rng.below(2) == 0 {
      facts.push(:remove_reading(FalseReading { meter: "M{at}", date: date(on) }))
      continue
    }

    low = meter.readings.filter_map((each, value) => if each < on { value } else { none }).max()
      else panic("day 0 is read")
    high = meter.readings.filter_map((each, value) => if each > on { value } else { none }).min()
      else panic("so is the last")
    meter.readings[on] = low + rng.below(high - low + 1)
    facts.push(:reading(TrueReading { meter: "M{at}", date: date(on), value: meter.readings[on] }))
  }

  facts
}

fn put_through(edit state: State, id: Str, facts: [Correction]) -> Figures {
  proposal = Proposal { evidence: "e", explanation: "e", corrections: copy facts }
  open(edit state, id, proposal, signed("ann", :clerk))
  verify(edit state, id, signed("bo", :clerk))
  approve(edit state, id, signed("di", :director))
  (state.cases.get(id) else panic("it's open")).figures
}

fn standing(state: State, bill: ModelBill) -> limit.Standing {
  site = state.premises.get("F{bill.flat}") else panic("it's on record")
  tenancy =
    site.tenancies.first_where(each => each.period.from == date(bill.from)) else panic("so is this")
  tenancy.bills[0].standing
}

// What a customer should owe after a first case: the recent days' share, and any old overpayment.
fn owed(before: Building, after: Building, customer: Str) -> Int {
  var recent = 0, barred = 0
  for bill in after.bills.filter(each => each.customer == customer) {
    change = after.cents(bill) - before.cents(bill)
    recent_days = max(bill.until - max(bill.from, cutoff), 0)
    share = (change * recent_days).floor_div(bill.until - bill.from)
    recent += share
    barred += change - share
  }

  recent + min(barred, 0)
}

test "after each case, every bill is what the model makes of the corrected facts" (seed: u32) {
  var rng = random.new(seed)
  var building = make_building(edit rng)
  var state = building.as_state()
  for round in 0..3 {
    before = copy building
    figures = put_through(edit state, "k{round}", building.correct(edit rng))
    for bill in building.bills {
      expect standing(state, bill).usage == building.used(bill.flat, bill.from, bill.until)
      expect standing(state, bill).cost.units == building.cents(bill)
    }

    expect figures.totals.size.units
      == building.bills.sum(bill => (building.cents(bill) - before.cents(bill)).abs())
    if figures.reconciliation is some(sums) {
      expect sums.recorded.sum(each => each.usage) == sums.rebuilt + sums.vacant + sums.elsewhere
    }

    if round > 0 { continue }
    for customer in ["c0", "c1", "c2"] {
      own = building.bills.filter(bill => bill.customer == customer)
      expect own.sum(bill => standing(state, bill).charged.units - before.cents(bill))
        == owed(before, building, customer)
    }
  }
}

test "repeating a case changes nothing, so a write-off can't be worn away" (seed: u32) {
  var rng = random.new(seed)
  var building = make_building(edit rng)
  var state = building.as_state()
  facts = building.correct(edit rng).filter(fact => fact is not :remove_reading(_))
  _ = put_through(edit state, "first", facts)
  totals = put_through(edit state, "second", facts).totals
  expect totals.size == 0 and totals.charges == 0 and totals.refunds == 0
}
