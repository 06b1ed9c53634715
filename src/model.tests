// A slow model of a building, its meters and its bills. It's written from the rules in README.md
// and NOTES.md, counts in plain days and cents, and calls none of the billing code's arithmetic.
import random
import ./billing/corrections {
  Correction, FalseReading, TrueAssignment, TrueReading, TrueTenancy, TrueVacancy,
}
import ./billing/days { Day, Period }
import ./billing/meters { Meter, Reading }
import ./billing/premises { Premises, Tenancy, issued }
import ./billing/samples { day }
import ./billing/tariffs { Millionths, Money, Prices, Tariff, Tier }
import ./state { Customer, State }

// Day 0 is 2026-01-01.
pub const day_count = 120
pub const flats = 3
pub const customers = ["c0", "c1", "c2"]
pub const nobody = ""  // the customer of a vacant piece

pub fn date(on: Int) -> Day { day("2026-01-01") + Day(on) }
pub fn span(from: Int, until: Int) -> Period { Period { from: date(from), until: date(until) } }

// Prices are in tenths of a cent, and a tier is its threshold and its price.
data Rate { from: Int, until: Int, daily: Int, tiers: List<(Int, Int)> }

fn rates(tariff: Int) -> List<Rate> {
  if tariff == 0 {
    return [
      Rate { from: 0, until: 75, daily: 200, tiers: [(0, 100), (100, 300)] },
      Rate { from: 75, until: day_count, daily: 200, tiers: [(0, 150), (100, 350)] },
    ]
  }

  [
    Rate { from: 0, until: 30, daily: 125, tiers: [(0, 255), (40, 113), (130, 67)] },
    Rate { from: 30, until: 37, daily: 0, tiers: [(0, 95)] },
    Rate { from: 37, until: day_count, daily: 333, tiers: [(0, 0), (25, 171), (26, 405)] },
  ]
}

pub data ModelMeter { home: Int, readings: Map<Int, Int>, flat_on: List<Int>, is_removed: Bool }
pub data ModelTenancy { flat: Int, customer: Text, tariff: Int, from: Int, until: Int }

pub data ModelBill {
  tenancy: ModelTenancy,
  from: Int,
  until: Int,
  usage: Int = 0,
  cost: Int = 0,
  charged: List<Int> = [],  // All that it has ever stood at, oldest first.
  is_piece: Bool = false,   // A case has cut or moved it.
}

pub data Building {
  meters: List<ModelMeter> = [],
  tenancies: List<ModelTenancy> = [],
  bills: List<ModelBill> = [],
}

fn ModelMeter.read_before(self, on: Int) -> Int? { @readings.keys().filter(it => it < on).max() }
fn ModelMeter.read_after(self, on: Int) -> Int? { @readings.keys().filter(it => it > on).min() }

pub fn ModelMeter.stood_at(self, on: Int) -> Int {
  before = @read_before(on + 1) else return @readings[@read_after(on) else panic("it's been read")]
  after = @read_after(on) else return @readings[before]
  rise = (@readings[after] - @readings[before]) * (on - before)
  @readings[before] + rise.floor_div(after - before)
}

pub fn ModelMeter.used_on(self, on: Int) -> Int { @stood_at(on + 1) - @stood_at(on) }

pub fn Building.used(self, flat: Int, from: Int, until: Int) -> Int {
  var total = 0
  for on in from..until {
    for meter in @meters {
      if meter.flat_on[on] == flat { total += meter.used_on(on) }
    }
  }

  total
}

fn to_cents(tenths: Int) -> Int { (tenths + 5) / 10 }

// Puts each unit in its tier, one at a time. A meter that ran backward earns a credit.
fn Rate.cents(self, day_total: Int, units: Int) -> Int {
  if units < 0 { return @cents(day_total, 0) - to_cents(-units * @tiers[0].1) }
  var lines = List.filled(@tiers.size, 0)
  for unit in 1..=units {
    tier = @tiers.find_last_where(((above, _)) => unit * 30 > above * day_total) else 0
    lines[tier] += @tiers[tier].1
  }

  to_cents(@daily * day_total) + lines.sum(to_cents)
}

fn ModelBill.priced(self, used: fn(Int, Int) -> Int) -> Int {
  var cost = 0
  for rate in rates(@tenancy.tariff) {
    (from, until) = (max(rate.from, @from), min(rate.until, @until))
    if from < until { cost += rate.cents(until - from, used(from, until)) }
  }

  cost
}

// The days' customer and tariff.
pub fn Building.holder(self, flat: Int, on: Int) -> (Text, Int) {
  found = @tenancies.first_where(each => each.flat == flat and each.from <= on < each.until)
    else return (nobody, 0)
  (found.customer, found.tariff)
}

// Divides some days into runs with one customer and tariff. It also does so where `is_edge` says.
fn runs(
  flat: Int,
  from: Int,
  until: Int,
  holder: fn(Int) -> (Text, Int),
  is_edge: fn(Int) -> Bool,
) -> List<ModelTenancy> {
  var found = List<ModelTenancy>()
  for on in from..until {
    (customer, tariff) = holder(on)
    if on == from or holder(on - 1) != holder(on) or is_edge(on) {
      found.push(ModelTenancy { flat, customer, tariff, from: on, until: on })
    }

    found[found.size - 1].until += 1
  }

  found
}

fn ModelBill.pieces(self, holder: fn(Int) -> (Text, Int)) -> List<ModelBill> {
  runs(@tenancy.flat, @from, @until, holder, _ => false)
    .map(tenancy => ModelBill { tenancy, from: tenancy.from, until: tenancy.until, charged: [0] })
}

// What a customer's days of the bill would come to if only those from the cutoff on were corrected.
pub fn ModelBill.recently_corrected_for(
  self,
  customer: Str,
  before: Building,
  after: Building,
  cutoff: Int,
) -> Int {
  flat = @tenancy.flat
  @pieces(on => if on < cutoff { before.holder(flat, on) } else { after.holder(flat, on) })
    .filter(piece => piece.tenancy.customer == customer)
    .sum(piece => piece.recently_corrected(before, after, cutoff))
}

// What the bill would come to if the meters were only corrected from the cutoff on.
pub fn ModelBill.recently_corrected(self, before: Building, after: Building, cutoff: Int) -> Int {
  @priced((from, until) => {
    split = cutoff.clamp(from, until)
    before.used(@tenancy.flat, from, split) + after.used(@tenancy.flat, split, until)
  })
}

// The bill as it should be, by the meters as they are now.
pub fn Building.rebuilt(self, bill: ModelBill) -> ModelBill {
  if bill.tenancy.customer == nobody { return bill }
  cost = bill.priced((from, until) => @used(bill.tenancy.flat, from, until))
  ModelBill { ..bill, usage: @used(bill.tenancy.flat, bill.from, bill.until), cost }
}

fn Building.add_meter(edit self, edit rng: random.Rng, home: Int, from: Int, until: Int) {
  var readings = Map<Int, Int>(), value = rng.below(100)
  for on in from..=until {
    if on == from or on == until or rng.below(15) == 0 { readings[on] = value }
    value += rng.below(4 * home + 2)
  }

  if rng.below(15) == 0 { readings[readings.keys()[rng.below(readings.size)]] += 150 }  // misread
  flat_on = List.filled(day_count, home)
  @meters.push(ModelMeter { home, readings, flat_on, is_removed: until < day_count })
}

fn gap(edit rng: random.Rng) -> Int {
  if rng.below(3) == 0 { rng.below(10) } else { 0 }
}

// Some of the tenancy's days are left unbilled, and some bills go out with the wrong figures.
fn Building.add_bills(edit self, edit rng: random.Rng, tenancy: ModelTenancy) {
  var from = tenancy.from + gap(edit rng)
  while from < tenancy.until {
    until = min(from + 1 + rng.below(40), tenancy.until)
    var bill = @rebuilt(ModelBill { tenancy, from, until })
    if rng.below(5) == 0 { bill.cost += rng.below(2_001) - 1_000 }
    if rng.below(10) == 0 { bill.usage += rng.below(41) - 20 }
    bill.charged.push(bill.cost)
    @bills.push(bill)
    from = until + gap(edit rng)
  }
}

// A flat's meter may have been replaced, and it may have gained a second one. It's let to any of
// the customers on either tariff, with some empty days in between.
pub fn make_building(edit rng: random.Rng) -> Building {
  var building = Building {}
  for flat in 0..flats {
    replaced = if rng.below(3) == 0 { 1 + rng.below(day_count - 1) } else { day_count }
    building.add_meter(edit rng, flat, 0, replaced)
    if replaced < day_count { building.add_meter(edit rng, flat, replaced, day_count) }
    if rng.below(4) == 0 {
      building.add_meter(edit rng, flat, rng.below(day_count), day_count)
    }

    var from = gap(edit rng)
    while from < day_count {
      until = min(from + 1 + rng.below(90), day_count)
      customer = customers[rng.below(customers.size)]
      tenancy = ModelTenancy { flat, customer, tariff: rng.below(2), from, until }
      building.tenancies.push(tenancy)
      building.add_bills(edit rng, tenancy)
      from = until + gap(edit rng)
    }
  }

  building
}

// The customer c0 has one bill at the first flat, for all the days. Its usage comes in bursts, and
// its first reading is 500.
pub fn make_long_bill(edit rng: random.Rng) -> Building {
  var readings = Map.of_pairs([(0, 500)]), value = 1_000
  for on in 1..=day_count {
    if on == day_count or rng.below(30) == 0 {
      value += rng.below(2) * rng.below(2_000)
      readings[on] = value
    }
  }

  tenancy = ModelTenancy {
    flat: 0,
    customer: "c0",
    tariff: rng.below(2),
    from: 0,
    until: day_count,
  }

  var building = Building {
    meters: [
      ModelMeter { home: 0, readings, flat_on: List.filled(day_count, 0), is_removed: false },
    ],
    tenancies: [tenancy],
    bills: [ModelBill { tenancy, from: 0, until: day_count }],
  }

  building.bill_exactly()
  building
}

// Issues every bill again, with just what the meters give for it.
pub fn Building.bill_exactly(edit self) {
  @bills = @bills.map(bill => @rebuilt(bill))
  for edit bill in @bills { bill.charged = [bill.cost] }
}

// Where one bill ends and the next begins with no reading, the utility guesses. Whatever the guess
// adds to one of the two, it takes from the other.
pub fn Building.guess_readings(edit self, edit rng: random.Rng) {
  for at in 1..@bills.size {
    (flat, on) = (@bills[at].tenancy.flat, @bills[at].from)
    if @bills[at - 1].tenancy.flat != flat or @bills[at - 1].until != on { continue }
    for meter in @meters {
      is_running = meter.read_before(on) is not none and meter.read_after(on) is not none
      if meter.home != flat or not is_running or meter.readings.has(on) { continue }
      error = 10 * (rng.below(3) - 1)
      @bills[at - 1].usage += error
      @bills[at].usage -= error
    }
  }
}

fn Rate.as_prices(self) -> Prices {
  tiers = @tiers.map(((above, tenths)) => Tier { above, price: Millionths.units(tenths * 1_000) })
  Prices { from: date(@from), daily_charge: Millionths.units(@daily * 1_000), tiers }
}

pub fn Building.as_state(self) -> State {
  var state = State {}
  for tariff in 0..2 {
    state.tariffs.put("t{tariff}", Tariff { prices: rates(tariff).map(rate => rate.as_prices()) })
  }

  for id in customers { state.customers.put(id, Customer { name: id, member: none }) }
  for at, meter in @meters {
    readings = meter.readings
      .map((on, value) => Reading { date: date(on), value })
      .sorted_by(each => each.date)
    state.meters.put("M{at}", meters.install("F{meter.home}", readings, meter.is_removed))
  }

  for flat in 0..flats {
    tenancies = @tenancies.filter(each => each.flat == flat).map(tenancy => Tenancy {
      customer: tenancy.customer,
      tariff: "t{tenancy.tariff}",
      period: span(tenancy.from, tenancy.until),
      bills: @bills
        .filter(bill => bill.tenancy == tenancy)
        .map(bill => issued(span(bill.from, bill.until), bill.usage, Money.units(bill.cost))),
    })

    state.premises.put("F{flat}", Premises { address: "High Street", tenancies })
  }

  state
}

// Some corrections as a clerk would enter them, and the days that they touch at each flat.
pub data Findings {
  facts: List<Correction> = [],
  touched: Set<(Int, Int)> = Set(),
  is_implausible: Bool = false,
}

pub fn Findings.touches(self, bill: ModelBill) -> Bool {
  @touched.any(((flat, on)) => flat == bill.tenancy.flat and bill.from <= on < bill.until)
}

fn Findings.move(edit self, id: Str, edit meter: ModelMeter, flat: Int, from: Int, until: Int) {
  @facts.push(:assignment(TrueAssignment {
    meter: id,
    premises: "F{flat}",
    period: span(from, until),
  }))

  for on in from..until {
    @touched.extend([(meter.flat_on[on], on), (flat, on)])
    meter.flat_on[on] = flat
  }
}

// Sets or removes a reading. Now and then the new value is out of line with its neighbors.
fn Findings.reread(edit self, id: Str, edit meter: ModelMeter, edit rng: random.Rng) {
  read_days = meter.readings.keys()
  on = if rng.below(2) == 0 { read_days[rng.below(read_days.size)] } else { rng.below(day_count) }
  (from, until) = (meter.read_before(on) else on, meter.read_after(on) else on)
  (low, high) = (meter.stood_at(from), meter.stood_at(until))
  for each in from..until { @touched.add((meter.flat_on[each], each)) }
  if from < until and meter.readings.swap_remove(on) is not none and rng.below(2) == 0 {
    return @facts.push(:remove_reading(FalseReading { meter: id, date: date(on) }))
  }

  value = if rng.below(12) == 0 { rng.below(600) } else { low + rng.below(max(high - low, 0) + 1) }
  if (from < on and value < low) or (on < until and high < value) { @is_implausible = true }
  meter.readings[on] = value
  @facts.push(:reading(TrueReading { meter: id, date: date(on), value }))
}

// Half of the time, this is a day on which a bill begins or ends.
fn Building.some_edge(self, edit rng: random.Rng, flat: Int) -> Int {
  edges = @bills.filter(bill => bill.tenancy.flat == flat).flat_map(bill => [bill.from, bill.until])
  if rng.below(2) == 0 or edges.is_empty() {
    rng.below(day_count + 1)
  } else {
    edges[rng.below(edges.size)]
  }
}

// Says who really held some of a flat's days before `until`.
fn Building.relet(edit self, edit findings: Findings, edit rng: random.Rng, flat: Int, until: Int) {
  var holders = List.filled_by(day_count, on => @holder(flat, on))
  var edges = Set.of(@tenancies.filter(each => each.flat == flat).map(each => each.from))
  ends = List.filled_by(rng.below(6), _ => min(@some_edge(edit rng, flat), until)).sorted()
  for at in 1..ends.size {
    (from, end) = (ends[at - 1], ends[at])
    if from == end or rng.below(4) == 0 { continue }
    var holder = (Text(nobody), 0)
    (id, period) = ("F{flat}", span(from, end))
    if rng.below(4) == 0 {
      findings.facts.push(:vacancy(TrueVacancy { premises: id, period }))
    } else {
      holder = (customers[rng.below(customers.size)], rng.below(2))
      findings.facts.push(:tenancy(TrueTenancy {
        premises: id,
        period,
        customer: holder.0,
        tariff: "t{holder.1}",
      }))
    }

    for on in from..end {
      holders[on] = holder
      findings.touched.add((flat, on))
    }

    edges.retain(on => on < from or end < on)
  }

  @tenancies.retain(each => each.flat != flat)
  @tenancies.extend(
    runs(flat, 0, day_count, on => holders[on], on => edges.has(on))
      .filter(each => each.customer != nobody)
  )
}

// The billed customer's earliest piece carries on from the bill, and the others start from zero.
fn Building.cut_bills(edit self, edit findings: Findings) {
  var all = List<ModelBill>()
  for bill in @bills {
    if findings.touches(bill) {
      for on in bill.from..bill.until { findings.touched.add((bill.tenancy.flat, on)) }
    }

    var pieces = bill.pieces(on => @holder(bill.tenancy.flat, on))
    if edit pieces.first_where(each => each.tenancy.customer == bill.tenancy.customer)
        is some(kept) {
      kept = ModelBill { ..bill, tenancy: kept.tenancy, from: kept.from, until: kept.until }
    }

    is_moved = pieces.size > 1
      or (pieces[0].tenancy.customer, pieces[0].tenancy.tariff)
        != (bill.tenancy.customer, bill.tenancy.tariff)
    all.append(pieces.map(piece => ModelBill { ..piece, is_piece: bill.is_piece or is_moved }))
  }

  @bills = all
}

// Makes some corrections to the meters, and to the tenancies before the day `relet_until`.
pub fn Building.correct(edit self, edit rng: random.Rng, relet_until: Int = 0) -> Findings {
  var findings = Findings {}
  if relet_until == 0 or rng.below(2) == 0 { @correct_meters(edit findings, edit rng) }
  if relet_until > 0 {
    for flat in 0..flats { @relet(edit findings, edit rng, flat, relet_until) }
    rng.shuffle(edit findings.facts)
  }

  @add_estimates(edit findings)
  @cut_bills(edit findings)
  findings
}

// They may all move along by a flat or two, or back home, and the clerk may miss one.
fn Building.correct_meters(edit self, edit findings: Findings, edit rng: random.Rng) {
  (from, turn) = (rng.below(day_count), rng.below(flats + 2))
  until = from + 1 + rng.below(day_count - from)
  for at in 0..@meters.size {
    edit meter = @meters[at]
    if rng.below(3) == 0 { findings.reread("M{at}", edit meter, edit rng) }
    if turn < flats and rng.below(20) > 0 {
      findings.move("M{at}", edit meter, (meter.home + turn) % flats, from, until)
    }
  }
}

// Whether the two bills are at one flat, and every step from one to the other rests on a guess.
fn Building.are_tied(self, a: Int, b: Int) -> Bool {
  every at in min(a, b)..max(a, b) {
    (flat, ended, began) = (@bills[at].tenancy.flat, @bills[at].until, @bills[at + 1].from)
    @bills[at + 1].tenancy.flat == flat and any meter in @meters {
      (meter.flat_on[ended - 1] == flat or meter.flat_on[began] == flat)
        and meter.read_before(ended) is not none
        and meter.read_after(began) is not none
        and every on in ended..=began { not meter.readings.has(on) }
    }
  }
}

// A bill that's tied to a touched one is rebuilt too, unless its usage is already right.
fn Building.add_estimates(self, edit findings: Findings) {
  first = copy findings
  for at, bill in @bills {
    is_tied = any other in 0..@bills.size { first.touches(@bills[other]) and @are_tied(at, other) }
    if is_tied
        and bill.tenancy.customer != nobody
        and bill.usage != @used(bill.tenancy.flat, bill.from, bill.until) {
      findings.touched.add((bill.tenancy.flat, bill.from))
    }
  }
}

fn Building.is_measured(self, flat: Int, on: Int) -> Bool {
  var is_covered = false
  for meter in @meters {
    if meter.flat_on[on] != flat { continue }
    match (meter.read_before(on + 1), meter.read_after(on)) {
      (some(from), some(until)) => {
        if meter.readings[until] < meter.readings[from] { return false }
        is_covered = true
      }
      (_, none) => if not meter.is_removed { return false }
      else => {}
    }
  }

  is_covered
}

// Whether the two are alike in all that this correction would replace.
pub fn Building.agrees_with(self, other: Building, fact: Correction) -> Bool {
  every on in 0..=day_count {
    (every at, meter in @meters {
      fact.meter() != "M{at}" or match fact {
        :assignment(move) =>
          not move.period.has(date(on)) or meter.flat_on[on] == other.meters[at].flat_on[on]
        else => fact.reading_date() != date(on)
          or meter.readings.get(on) == other.meters[at].readings.get(on)
      }
    })
      and every flat in 0..flats {
        not (fact.letting() is some(letting)
            and letting.premises == "F{flat}"
            and letting.period.has(date(on)))
          or @holder(flat, on) == other.holder(flat, on)
      }
  }
}

// Whether a case is accepted, once its corrections are made.
pub fn Building.accepts(self, findings: Findings) -> Bool {
  not findings.is_implausible and every bill in @bills.filter(each => findings.touches(each)) {
    every on in bill.from..bill.until { @is_measured(bill.tenancy.flat, on) }
  }
}

pub data Tally { recorded: Map<Text, Int>, rebuilt: Int = 0, vacant: Int = 0, elsewhere: Int = 0 }

// Where each day's usage went, for the meters that were corrected or ever served a touched flat.
pub fn Building.tally(self, findings: Findings, from: Int, until: Int) -> Tally {
  rebuilt = @bills.filter(bill => findings.touches(bill) and bill.tenancy.customer != nobody)
  var tally = Tally { recorded: Map() }
  for at, meter in @meters {
    is_involved = findings.facts.any(fact => fact.meter() == "M{at}")
      or findings.touched.any(((flat, _)) => flat == meter.home or meter.flat_on.has(flat))
    if not is_involved { continue }
    for on in from..until {
      (flat, used) = (meter.flat_on[on], meter.used_on(on))
      tally.recorded.get_or_insert("M{at}", 0) += used
      if rebuilt.any(bill => bill.tenancy.flat == flat and bill.from <= on < bill.until) {
        tally.rebuilt += used
      } else if @tenancies.any(each => each.flat == flat and each.from <= on < each.until) {
        tally.elsewhere += used
      } else {
        tally.vacant += used
      }
    }
  }

  tally
}

pub fn Building.rebuild_touched(edit self, findings: Findings) {
  @bills = @bills.map(bill => if findings.touches(bill) { @rebuilt(bill) } else { bill })
}

// The day that a case is opened, from May to December 2026, and the limit that's then in force.
pub data Terms { opened: Int, months: Int, cutoff: Int }

const month_starts = [0, 31, 59, 90, 120, 151, 181, 212, 243, 273, 304, 334, 365]

pub fn make_terms(edit rng: random.Rng) -> Terms {
  (month, reached) = (4 + rng.below(8), rng.below(5))
  into_month = rng.below(month_starts[month + 1] - month_starts[month])
  cutoff = min(month_starts[reached] + into_month, month_starts[reached + 1] - 1)
  Terms { opened: month_starts[month] + into_month, months: month - reached, cutoff }
}

pub fn ModelBill.charged_now(self) -> Int { @charged[@charged.size - 1] }

// What a new cost would add to the bill if there were no limit this time. What was written off
// stays so. A fall is refunded down to the least that was ever charged, and further only if the
// cost itself is lower.
pub fn ModelBill.change_for(self, cost: Int) -> Int {
  if cost >= @cost { return cost - @cost }
  floor = min(@charged.min() else panic("it was issued"), cost)
  -min(@cost - cost, @charged_now() - floor)
}

// A line of a comparison. `was` is blank if the line is new, and `now` if its customer keeps
// nothing.
pub data ModelLine { was: ModelBill, now: ModelBill?, cut_from: ModelBill }

pub fn ModelLine.customer(self) -> Str { @was.tenancy.customer }

pub fn ModelLine.cost(self) -> Int { @now?.cost else 0 }

// Whether it's the billed customer's, and cuts their bill or changes the tariff of a piece.
pub fn ModelLine.is_kept_piece(self) -> Bool {
  piece = @now else return false
  @customer() == @cut_from.tenancy.customer
    and ((piece.from, piece.until) != (@cut_from.from, @cut_from.until)
      or (@cut_from.is_piece and piece.tenancy.tariff != @cut_from.tenancy.tariff))
}

// What a customer's lines of one bill would move by together, if there were no limit this time.
pub fn change_of(lines: [ModelLine]) -> Int {
  bill = lines[0].was
  if lines[0].now is none and bill.charged_now() >= 0 {
    -bill.charged_now()
  } else if lines[0].now is none {
    max(-bill.cost, 0)
  } else {
    bill.change_for(lines.sum(line => line.cost()))
  }
}

// A customer's lines of their own bill go together, and any other line stands alone.
pub fn by_bill(lines: [ModelLine]) -> List<List<ModelLine>> {
  lines
    .group_by(line => {
      is_own_bill = line.cut_from.tenancy.customer == line.customer()
      (
        line.was.tenancy.flat,
        is_own_bill,
        if is_own_bill { line.cut_from.from } else { line.was.from },
      )
    })
    .values()
}

// All the lines of a case, given the building before it and after.
pub fn lines_of(before: Building, after: Building, findings: Findings) -> List<ModelLine> {
  var lines = List<ModelLine>()
  for bill in before.bills.filter(each => findings.touches(each)) {
    var pieces = after.bills.filter(
      each => each.tenancy.flat == bill.tenancy.flat and bill.from <= each.from < bill.until
    )
    kept = pieces.find_where(each => each.tenancy.customer == bill.tenancy.customer)
    lines.push(ModelLine {
      was: bill,
      now: if kept is some(at) { pieces.remove(at) } else { none },
      cut_from: bill,
    })

    for piece in pieces {
      lines.push(ModelLine {
        was: ModelBill { ..piece, usage: 0, cost: 0, charged: [0] },
        now: piece,
        cut_from: bill,
      })
    }
  }

  lines.filter(line => line.customer() != nobody)
}

fn ModelBill.recent_share(self, cents: Int, cutoff: Int) -> Int {
  (cents * max(@until - max(@from, cutoff), 0)).floor_div(@until - @from)
}

// Whether every day of the bill was measured, and it has just that usage.
fn Building.accounts_for(self, bill: ModelBill) -> Bool {
  flat = bill.tenancy.flat
  bill.usage == @used(flat, bill.from, bill.until)
    and [bill.from, bill.until - 1].all(on => @meters.any(meter => {
      meter.flat_on[on] == flat
        and meter.read_before(on + 1) is not none
        and meter.read_after(on) is not none
    }))
    and every meter in @meters {
      every on in bill.from..bill.until {
        meter.flat_on[on] != flat or meter.is_removed or meter.read_after(on) is not none
      }
    }
}

// The building as if it had had the opening and closing readings that an estimated bill lacked.
fn Building.completed_for(self, bill: ModelBill, after: Building) -> Building {
  var completed = copy self
  if @accounts_for(bill) { return completed }
  for at, meter in @meters {
    now = after.meters[at]
    dates = now.readings.keys().sorted()
    for run in runs(0, bill.from, bill.until, on => ("", meter.flat_on[on]), _ => false) {
      if meter.flat_on[run.from] != bill.tenancy.flat { continue }
      opening = now.read_before(run.from + 1) else dates[0]
      closing = now.read_after(run.until - 1) else dates[dates.size - 1]
      for on in [opening, closing] {
        _ = completed.meters[at].readings.get_or_insert(on, now.readings[on])
      }
    }
  }

  completed
}

// What a case should come to for a customer: the recent days' share, and any old overpayment.
pub fn owed(stored: Building, after: Building, own: [ModelLine], cutoff: Int) -> Int {
  var recent = 0
  for lines in by_bill(own) {
    (bill, customer) = (lines[0].was, lines[0].customer())
    before = stored.completed_for(bill, after)
    metered = if lines[0].cut_from.tenancy.customer == customer {
      before.rebuilt(bill).cost
    } else {
      0
    }

    by_dates = bill.recently_corrected_for(customer, before, after, cutoff) - metered
    otherwise = bill.recent_share(metered - bill.cost, cutoff)
    (change, later) = (change_of(lines), lines[1..])
    by_days = bill.recent_share(change - later.sum(line => line.cost()), cutoff)
      + later.sum(line => line.was.recent_share(line.cost(), cutoff))
    recent += max(min(by_days, by_dates + otherwise), min(change, 0))
  }

  min(recent, by_bill(own).sum(lines => change_of(lines)))
}

// What a case came to in cents, and the flats where it rebuilt a bill.
pub data Approval { on: Int, flats: List<Int>, size: Int }

// The amount that decides who approves a case.
pub fn Approval.with_related(self, opened: Int, earlier: [Approval]) -> Int {
  @size
    + earlier
      .filter(other => other.on + 90 >= opened and other.flats.any(flat => @flats.has(flat)))
      .sum(other => other.size)
}
