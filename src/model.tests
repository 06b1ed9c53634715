// A slow model of a building, its meters and its bills. It's written from the rules in README.md
// and NOTES.md, counts in plain days and cents, and calls none of the billing code's arithmetic.
// draws.tests makes up its inputs.
import ./billing/corrections {
  Correction, FalseReading, TrueAssignment, TrueReading, TrueTenancy, TrueVacancy,
}
import ./billing/days { Day, Period }
import ./billing/meters { Meter, Reading }
import ./billing/premises { Premises, Tenancy, issued }
import ./billing/samples { day }
import ./billing/tariffs { Millionths, Money, Prices, Tariff, Tier }
import ./state { Customer, State }

// Day 0 is 2026-01-01.
pub const day_count = 120
pub const flats = 3
pub const customers = ["c0", "c1", "c2"]
pub const nobody = ""  // the customer of a vacant piece

pub fn date(on: Int) -> Day { day("2026-01-01") + Day(on) }
pub fn span(from: Int, until: Int) -> Period { Period { from: date(from), until: date(until) } }

// Prices are in tenths of a cent, and a tier is its threshold and its price.
data Rate { from: Int, until: Int, daily: Int, tiers: List<(Int, Int)> }

fn rates(tariff: Int) -> List<Rate> {
  if tariff == 0 {
    return [
      Rate { from: 0, until: 75, daily: 200, tiers: [(0, 100), (100, 300)] },
      Rate { from: 75, until: day_count, daily: 200, tiers: [(0, 150), (100, 350)] },
    ]
  }

  [
    Rate { from: 0, until: 30, daily: 125, tiers: [(0, 255), (40, 113), (130, 67)] },
    Rate { from: 30, until: 37, daily: 0, tiers: [(0, 95)] },
    Rate { from: 37, until: day_count, daily: 333, tiers: [(0, 0), (25, 171), (26, 405)] },
  ]
}

pub data ModelMeter { home: Int, readings: Map<Int, Int>, flat_on: List<Int>, is_removed: Bool }
pub data ModelTenancy { flat: Int, customer: Text, tariff: Int, from: Int, until: Int }

pub data ModelBill {
  tenancy: ModelTenancy,
  from: Int,
  until: Int,
  usage: Int = 0,
  cost: Int = 0,
  charged: List<Int> = [],  // All that it has ever stood at, oldest first.
  is_piece: Bool = false,   // A case has cut or moved it.
}

pub data Building {
  meters: List<ModelMeter> = [],
  tenancies: List<ModelTenancy> = [],
  bills: List<ModelBill> = [],
}

fn ModelMeter.read_before(self, on: Int) -> Int? { @readings.keys().filter(it => it < on).max() }
fn ModelMeter.read_after(self, on: Int) -> Int? { @readings.keys().filter(it => it > on).min() }

// The days of the readings on either side of this day, or else the day itself.
pub fn ModelMeter.around(self, on: Int) -> (Int, Int) {
  (@read_before(on) else on, @read_after(on) else on)
}

pub fn ModelMeter.stood_at(self, on: Int) -> Int {
  before = @read_before(on + 1) else return @readings[@read_after(on) else panic("it's been read")]
  after = @read_after(on) else return @readings[before]
  rise = (@readings[after] - @readings[before]) * (on - before)
  @readings[before] + rise.floor_div(after - before)
}

pub fn ModelMeter.used_on(self, on: Int) -> Int { @stood_at(on + 1) - @stood_at(on) }

pub fn Building.used(self, flat: Int, from: Int, until: Int) -> Int {
  var total = 0
  for on in from..until {
    for meter in @meters {
      if meter.flat_on[on] == flat { total += meter.used_on(on) }
    }
  }

  total
}

fn to_cents(tenths: Int) -> Int { (tenths + 5) / 10 }

// Puts each unit in its tier, one at a time. A meter that ran backward earns a credit.
fn Rate.cents(self, day_total: Int, units: Int) -> Int {
  if units < 0 { return @cents(day_total, 0) - to_cents(-units * @tiers[0].1) }
  var lines = List.filled(@tiers.size, 0)
  for unit in 1..=units {
    tier = @tiers.find_last_where(((above, _)) => unit * 30 > above * day_total) else 0
    lines[tier] += @tiers[tier].1
  }

  to_cents(@daily * day_total) + lines.sum(to_cents)
}

fn ModelBill.priced(self, used: fn(Int, Int) -> Int) -> Int {
  var cost = 0
  for rate in rates(@tenancy.tariff) {
    (from, until) = (max(rate.from, @from), min(rate.until, @until))
    if from < until { cost += rate.cents(until - from, used(from, until)) }
  }

  cost
}

// The days' customer and tariff.
pub fn Building.holder(self, flat: Int, on: Int) -> (Text, Int) {
  found = @tenancies.first_where(each => each.flat == flat and each.from <= on < each.until)
    else return (nobody, 0)
  (found.customer, found.tariff)
}

// Divides some days into runs with one customer and tariff. It also does so where `is_edge` says.
fn runs(
  flat: Int,
  from: Int,
  until: Int,
  holder: fn(Int) -> (Text, Int),
  is_edge: fn(Int) -> Bool,
) -> List<ModelTenancy> {
  var found = List<ModelTenancy>()
  for on in from..until {
    (customer, tariff) = holder(on)
    if on == from or holder(on - 1) != holder(on) or is_edge(on) {
      found.push(ModelTenancy { flat, customer, tariff, from: on, until: on })
    }

    found[found.size - 1].until += 1
  }

  found
}

fn ModelBill.pieces(self, holder: fn(Int) -> (Text, Int)) -> List<ModelBill> {
  runs(@tenancy.flat, @from, @until, holder, _ => false)
    .map(tenancy => ModelBill { tenancy, from: tenancy.from, until: tenancy.until, charged: [0] })
}

// What a customer's days of the bill would come to if only those from the cutoff on were corrected.
pub fn ModelBill.recently_corrected_for(
  self,
  customer: Str,
  before: Building,
  after: Building,
  cutoff: Int,
) -> Int {
  flat = @tenancy.flat
  @pieces(on => if on < cutoff { before.holder(flat, on) } else { after.holder(flat, on) })
    .filter(piece => piece.tenancy.customer == customer)
    .sum(piece => piece.recently_corrected(before, after, cutoff))
}

// What the bill would come to if the meters were only corrected from the cutoff on.
pub fn ModelBill.recently_corrected(self, before: Building, after: Building, cutoff: Int) -> Int {
  @priced((from, until) => {
    split = cutoff.clamp(from, until)
    before.used(@tenancy.flat, from, split) + after.used(@tenancy.flat, split, until)
  })
}

// The bill as it should be, by the meters as they are now.
pub fn Building.rebuilt(self, bill: ModelBill) -> ModelBill {
  if bill.tenancy.customer == nobody { return bill }
  cost = bill.priced((from, until) => @used(bill.tenancy.flat, from, until))
  ModelBill { ..bill, usage: @used(bill.tenancy.flat, bill.from, bill.until), cost }
}

// Issues every bill again, with just what the meters give for it.
pub fn Building.bill_exactly(edit self) {
  @bills = @bills.map(bill => @rebuilt(bill))
  for edit bill in @bills { bill.charged = [bill.cost] }
}

fn Rate.as_prices(self) -> Prices {
  tiers = @tiers.map(((above, tenths)) => Tier { above, price: Millionths.units(tenths * 1_000) })
  Prices { from: date(@from), daily_charge: Millionths.units(@daily * 1_000), tiers }
}

pub fn Building.as_state(self) -> State {
  var state = State {}
  for tariff in 0..2 {
    state.tariffs.put("t{tariff}", Tariff { prices: rates(tariff).map(rate => rate.as_prices()) })
  }

  for id in customers { state.customers.put(id, Customer { name: id, member: none }) }
  for at, meter in @meters {
    readings = meter.readings
      .map((on, value) => Reading { date: date(on), value })
      .sorted_by(each => each.date)
    state.meters.put("M{at}", meters.install("F{meter.home}", readings, meter.is_removed))
  }

  for flat in 0..flats {
    tenancies = @tenancies.filter(each => each.flat == flat).map(tenancy => Tenancy {
      customer: tenancy.customer,
      tariff: "t{tenancy.tariff}",
      period: span(tenancy.from, tenancy.until),
      bills: @bills
        .filter(bill => bill.tenancy == tenancy)
        .map(bill => issued(span(bill.from, bill.until), bill.usage, Money.units(bill.cost))),
    })

    state.premises.put("F{flat}", Premises { address: "High Street", tenancies })
  }

  state
}

// Some corrections as a clerk would enter them, and the days that they touch at each flat.
pub data Findings {
  facts: List<Correction> = [],
  touched: Set<(Int, Int)> = Set(),
  is_implausible: Bool = false,
}

pub fn Findings.touches(self, bill: ModelBill) -> Bool {
  @touched.any(((flat, on)) => flat == bill.tenancy.flat and bill.from <= on < bill.until)
}

fn Findings.touch_around(edit self, meter: ModelMeter, on: Int) {
  (from, until) = meter.around(on)
  for each in from..until { @touched.add((meter.flat_on[each], each)) }
}

// Each of the next four makes a correction to the building, and adds it to the findings.
pub fn Building.move_meter(
  edit self,
  edit findings: Findings,
  at: Int,
  flat: Int,
  from: Int,
  until: Int,
) {
  findings.facts.push(:assignment(TrueAssignment {
    meter: "M{at}",
    premises: "F{flat}",
    period: span(from, until),
  }))

  edit meter = @meters[at]
  for on in from..until {
    findings.touched.extend([(meter.flat_on[on], on), (flat, on)])
    meter.flat_on[on] = flat
  }
}

pub fn Building.set_reading(edit self, edit findings: Findings, at: Int, on: Int, value: Int) {
  findings.facts.push(:reading(TrueReading { meter: "M{at}", date: date(on), value }))
  edit meter = @meters[at]
  findings.touch_around(meter, on)
  (from, until) = meter.around(on)
  if (from < on and value < meter.stood_at(from))
      or (on < until and meter.stood_at(until) < value) {
    findings.is_implausible = true
  }

  meter.readings[on] = value
}

pub fn Building.remove_reading(edit self, edit findings: Findings, at: Int, on: Int) {
  findings.facts.push(:remove_reading(FalseReading { meter: "M{at}", date: date(on) }))
  findings.touch_around(@meters[at], on)
  _ = @meters[at].readings.swap_remove(on)
}

// Each of `found` says who really held some of the flat's days, which may be nobody.
pub fn Building.relet(edit self, edit findings: Findings, flat: Int, found: [ModelTenancy]) {
  var holders = List.filled_by(day_count, on => @holder(flat, on))
  var edges = Set.of(@tenancies.filter(each => each.flat == flat).map(each => each.from))
  for ModelTenancy { customer, tariff, from, until, .. } in found {
    (id, period) = ("F{flat}", span(from, until))
    findings.facts.push(
      if customer == nobody {
        :vacancy(TrueVacancy { premises: id, period })
      } else {
        :tenancy(TrueTenancy { premises: id, period, customer, tariff: "t{tariff}" })
      }
    )

    for on in from..until {
      holders[on] = (customer, tariff)
      findings.touched.add((flat, on))
    }

    edges.retain(on => on < from or until < on)
  }

  @tenancies.retain(each => each.flat != flat)
  @tenancies.extend(
    runs(flat, 0, day_count, on => holders[on], on => edges.has(on))
      .filter(each => each.customer != nobody)
  )
}

// Once all of a case's corrections are made, this finds the rest of its bills, and cuts them.
pub fn Building.finish_correcting(edit self, edit findings: Findings) {
  @add_estimates(edit findings)
  @cut_bills(edit findings)
}

// The billed customer's earliest piece carries on from the bill, and the others start from zero.
fn Building.cut_bills(edit self, edit findings: Findings) {
  var all = List<ModelBill>()
  for bill in @bills {
    if findings.touches(bill) {
      for on in bill.from..bill.until { findings.touched.add((bill.tenancy.flat, on)) }
    }

    var pieces = bill.pieces(on => @holder(bill.tenancy.flat, on))
    if edit pieces.first_where(each => each.tenancy.customer == bill.tenancy.customer)
        is some(kept) {
      kept = ModelBill { ..bill, tenancy: kept.tenancy, from: kept.from, until: kept.until }
    }

    is_moved = pieces.size > 1
      or (pieces[0].tenancy.customer, pieces[0].tenancy.tariff)
        != (bill.tenancy.customer, bill.tenancy.tariff)
    all.append(pieces.map(piece => ModelBill { ..piece, is_piece: bill.is_piece or is_moved }))
  }

  @bills = all
}

// Whether the two bills are at one flat, and every step from one to the other rests on a guess.
fn Building.are_tied(self, a: Int, b: Int) -> Bool {
  every at in min(a, b)..max(a, b) {
    (flat, ended, began) = (@bills[at].tenancy.flat, @bills[at].until, @bills[at + 1].from)
    @bills[at + 1].tenancy.flat == flat and any meter in @meters {
      (meter.flat_on[ended - 1] == flat or meter.flat_on[began] == flat)
        and meter.read_before(ended) is not none
        and meter.read_after(began) is not none
        and every on in ended..=began { not meter.readings.has(on) }
    }
  }
}

// A bill that's tied to a touched one is rebuilt too, unless its usage is already right.
fn Building.add_estimates(self, edit findings: Findings) {
  first = copy findings
  for at, bill in @bills {
    is_tied = any other in 0..@bills.size { first.touches(@bills[other]) and @are_tied(at, other) }
    if is_tied
        and bill.tenancy.customer != nobody
        and bill.usage != @used(bill.tenancy.flat, bill.from, bill.until) {
      findings.touched.add((bill.tenancy.flat, bill.from))
    }
  }
}

fn Building.is_measured(self, flat: Int, on: Int) -> Bool {
  var is_covered = false
  for meter in @meters {
    if meter.flat_on[on] != flat { continue }
    match (meter.read_before(on + 1), meter.read_after(on)) {
      (some(from), some(until)) => {
        if meter.readings[until] < meter.readings[from] { return false }
        is_covered = true
      }
      (_, none) => if not meter.is_removed { return false }
      else => {}
    }
  }

  is_covered
}

// Whether the two are alike in all that this correction would replace.
pub fn Building.agrees_with(self, other: Building, fact: Correction) -> Bool {
  every on in 0..=day_count {
    (every at, meter in @meters {
      fact.meter() != "M{at}" or match fact {
        :assignment(move) =>
          not move.period.has(date(on)) or meter.flat_on[on] == other.meters[at].flat_on[on]
        else => fact.reading_date() != date(on)
          or meter.readings.get(on) == other.meters[at].readings.get(on)
      }
    })
      and every flat in 0..flats {
        not (fact.letting() is some(letting)
            and letting.premises == "F{flat}"
            and letting.period.has(date(on)))
          or @holder(flat, on) == other.holder(flat, on)
      }
  }
}

// Whether a case is accepted, once its corrections are made.
pub fn Building.accepts(self, findings: Findings) -> Bool {
  not findings.is_implausible and every bill in @bills.filter(each => findings.touches(each)) {
    every on in bill.from..bill.until { @is_measured(bill.tenancy.flat, on) }
  }
}

pub data Tally { recorded: Map<Text, Int>, rebuilt: Int = 0, vacant: Int = 0, elsewhere: Int = 0 }

// Where each day's usage went, for the meters that were corrected or ever served a touched flat.
pub fn Building.tally(self, findings: Findings, from: Int, until: Int) -> Tally {
  rebuilt = @bills.filter(bill => findings.touches(bill) and bill.tenancy.customer != nobody)
  var tally = Tally { recorded: Map() }
  for at, meter in @meters {
    is_involved = findings.facts.any(fact => fact.meter() == "M{at}")
      or findings.touched.any(((flat, _)) => flat == meter.home or meter.flat_on.has(flat))
    if not is_involved { continue }
    for on in from..until {
      (flat, used) = (meter.flat_on[on], meter.used_on(on))
      tally.recorded.get_or_insert("M{at}", 0) += used
      if rebuilt.any(bill => bill.tenancy.flat == flat and bill.from <= on < bill.until) {
        tally.rebuilt += used
      } else if @tenancies.any(each => each.flat == flat and each.from <= on < each.until) {
        tally.elsewhere += used
      } else {
        tally.vacant += used
      }
    }
  }

  tally
}

pub fn Building.rebuild_touched(edit self, findings: Findings) {
  @bills = @bills.map(bill => if findings.touches(bill) { @rebuilt(bill) } else { bill })
}

pub fn ModelBill.charged_now(self) -> Int { @charged[@charged.size - 1] }

// What a new cost would add to the bill if there were no limit this time. What was written off
// stays so. A fall is refunded down to the least that was ever charged, and further only if the
// cost itself is lower.
pub fn ModelBill.change_for(self, cost: Int) -> Int {
  if cost >= @cost { return cost - @cost }
  floor = min(@charged.min() else panic("it was issued"), cost)
  -min(@cost - cost, @charged_now() - floor)
}

// A line of a comparison. `was` is blank if the line is new, and `now` if its customer keeps
// nothing.
pub data ModelLine { was: ModelBill, now: ModelBill?, cut_from: ModelBill }

pub fn ModelLine.customer(self) -> Str { @was.tenancy.customer }

pub fn ModelLine.cost(self) -> Int { @now?.cost else 0 }

// Whether it's the billed customer's, and cuts their bill or changes the tariff of a piece.
pub fn ModelLine.is_kept_piece(self) -> Bool {
  piece = @now else return false
  @customer() == @cut_from.tenancy.customer
    and ((piece.from, piece.until) != (@cut_from.from, @cut_from.until)
      or (@cut_from.is_piece and piece.tenancy.tariff != @cut_from.tenancy.tariff))
}

// What a customer's lines of one bill would move by together, if there were no limit this time.
pub fn change_of(lines: [ModelLine]) -> Int {
  bill = lines[0].was
  if lines[0].now is none and bill.charged_now() >= 0 {
    -bill.charged_now()
  } else if lines[0].now is none {
    max(-bill.cost, 0)
  } else {
    bill.change_for(lines.sum(line => line.cost()))
  }
}

// A customer's lines of their own bill go together, and any other line stands alone.
pub fn by_bill(lines: [ModelLine]) -> List<List<ModelLine>> {
  lines
    .group_by(line => {
      is_own_bill = line.cut_from.tenancy.customer == line.customer()
      (
        line.was.tenancy.flat,
        is_own_bill,
        if is_own_bill { line.cut_from.from } else { line.was.from },
      )
    })
    .values()
}

// All the lines of a case, given the building before it and after.
pub fn lines_of(before: Building, after: Building, findings: Findings) -> List<ModelLine> {
  var lines = List<ModelLine>()
  for bill in before.bills.filter(each => findings.touches(each)) {
    var pieces = after.bills.filter(
      each => each.tenancy.flat == bill.tenancy.flat and bill.from <= each.from < bill.until
    )
    kept = pieces.find_where(each => each.tenancy.customer == bill.tenancy.customer)
    lines.push(ModelLine {
      was: bill,
      now: if kept is some(at) { pieces.remove(at) } else { none },
      cut_from: bill,
    })

    for piece in pieces {
      lines.push(ModelLine {
        was: ModelBill { ..piece, usage: 0, cost: 0, charged: [0] },
        now: piece,
        cut_from: bill,
      })
    }
  }

  lines.filter(line => line.customer() != nobody)
}

fn ModelBill.recent_share(self, cents: Int, cutoff: Int) -> Int {
  (cents * max(@until - max(@from, cutoff), 0)).floor_div(@until - @from)
}

// Whether the bill has just the meters' usage, its first and last days were measured, and no meter
// that served it is still to be read.
fn Building.accounts_for(self, bill: ModelBill) -> Bool {
  flat = bill.tenancy.flat
  bill.usage == @used(flat, bill.from, bill.until)
    and [bill.from, bill.until - 1].all(on => @meters.any(meter => {
      meter.flat_on[on] == flat
        and meter.read_before(on + 1) is not none
        and meter.read_after(on) is not none
    }))
    and every meter in @meters {
      every on in bill.from..bill.until {
        meter.flat_on[on] != flat or meter.is_removed or meter.read_after(on) is not none
      }
    }
}

// The building as if it had had the opening and closing readings that an estimated bill lacked.
fn Building.completed_for(self, bill: ModelBill, after: Building) -> Building {
  var completed = copy self
  if @accounts_for(bill) { return completed }
  for at, meter in @meters {
    now = after.meters[at]
    dates = now.readings.keys().sorted()
    for run in runs(0, bill.from, bill.until, on => ("", meter.flat_on[on]), _ => false) {
      if meter.flat_on[run.from] != bill.tenancy.flat { continue }
      opening = now.read_before(run.from + 1) else dates[0]
      closing = now.read_after(run.until - 1) else dates[dates.size - 1]
      for on in [opening, closing] {
        _ = completed.meters[at].readings.get_or_insert(on, now.readings[on])
      }
    }
  }

  completed
}

// What a case should come to for a customer: the recent days' share, and any old overpayment.
pub fn owed(stored: Building, after: Building, own: [ModelLine], cutoff: Int) -> Int {
  var recent = 0
  for lines in by_bill(own) {
    (bill, customer) = (lines[0].was, lines[0].customer())
    before = stored.completed_for(bill, after)
    metered = if lines[0].cut_from.tenancy.customer == customer {
      before.rebuilt(bill).cost
    } else {
      0
    }

    by_dates = bill.recently_corrected_for(customer, before, after, cutoff) - metered
    otherwise = bill.recent_share(metered - bill.cost, cutoff)
    (change, later) = (change_of(lines), lines[1..])
    by_days = bill.recent_share(change - later.sum(line => line.cost()), cutoff)
      + later.sum(line => line.was.recent_share(line.cost(), cutoff))
    recent += max(min(by_days, by_dates + otherwise), min(change, 0))
  }

  min(recent, by_bill(own).sum(lines => change_of(lines)))
}

// What a case came to in cents, and the flats where it rebuilt a bill.
pub data Approval { on: Int, flats: List<Int>, size: Int }

// The amount that decides who approves a case.
pub fn Approval.with_related(self, opened: Int, earlier: [Approval]) -> Int {
  @size
    + earlier
      .filter(other => other.on + 90 >= opened and other.flats.any(flat => @flats.has(flat)))
      .sum(other => other.size)
}
