// Rebuilds every bill that some corrections touch.
import json { Json }
import ./comparisons { Comparison, Line }
import ./days { Day, Period }
import ./fairness { follows_limit }
import ./meters { Meter }
import ./pieces { Subject, LineKind }
import ./premises { Bill, HeldBill, Occupancy, Premises, Tenancy }
import ./pricing { is_for }
import ./refusals { blocked }
import ./settling
import ./sharing { Share, Target }
import ./spans { Span }
import ./supply { Service, CaseMeters }
import ./tariffs { Tariff }

// The records that a case needs, with its corrections made: every meter of the premises that it
// touches, and all the premises that those meters have served. `premises` has those as they're
// stored, and `occupancy` has the true tenancies of each.
pub data Books {
  meters: Map<Text, Meter>,
  premises: Map<Text, Premises>,
  occupancy: Map<Text, Occupancy>,
  tariffs: Map<Text, Tariff>,
}

pub data MeterUsage { meter: Text, usage: Int }

// Where the meters' usage went, from the first rebuilt bill to the last.
pub data Reconciliation is Json {
  period: Period,
  recorded: List<MeterUsage>,
  rebuilt: Int,
  vacant: Int,
  elsewhere: Int,
}

pub data Rebuilt { comparisons: List<Comparison>, reconciliation: Reconciliation }

spec fn Books.is_tenant(self, customer: Str, id: Str, days: Period?) -> Bool {
  period = days else return true
  @occupancy.get(id) is some(site) and any tenancy in site.tenancies {
    tenancy.customer == customer
      and tenancy.period.from <= period.from
      and period.until <= tenancy.period.until
  }
}

pub spec fn is_touched(touched: [Span], id: Str, period: Period) -> Bool {
  any each in touched { each.premises == id and each.period.overlaps(period) }
}

// The line comes from a bill or a vacant piece that has a touched day.
pub spec fn is_wanted(
  subject: Subject,
  site: Premises,
  occupancy: Occupancy,
  touched: [Span],
) -> Bool {
  any held: HeldBill {
    site.holds(held)
      and is_touched(touched, subject.premises, held.bill.period)
      and subject.comes_from(held, occupancy)
  }
}

pub spec fn Books.wants(self, subject: Subject, touched: [Span]) -> Bool {
  @premises.get(subject.premises) is some(site)
    and @occupancy.get(subject.premises) is some(occupancy)
    and is_wanted(subject, site, occupancy, touched)
}

// There's a target for the billed customer, and one for each piece that has a tenant.
spec fn has_targets(targets: [Target], id: Str, held: HeldBill, occupancy: Occupancy) -> Bool {
  (if held.holder is some(billed) {
    any target in targets { target.subject().is_for_bill(id, billed.customer, held.bill) }
  })
    and every tenancy in occupancy.tenancies {
      if tenancy.period.shared_with(held.bill.period) is some(piece) {
        any target in targets { target.subject().is_for_piece(id, tenancy.customer, piece) }
      }
    }
}

spec fn has_touched_targets(
  targets: [Target],
  id: Str,
  site: Premises,
  occupancy: Occupancy,
  touched: [Span],
) -> Bool {
  every held: HeldBill {
    if site.holds(held) and is_touched(touched, id, held.bill.period) {
      has_targets(targets, id, held, occupancy)
    }
  }
}

spec fn ends_by(target: Target, day: Day) -> Bool {
  if target.piece() is some(piece) { piece.until <= day }
}

// The lines that come of one bill or vacant piece, in the order of their pieces.
fn targets_for(id: Str, held: HeldBill, occupancy: Occupancy) -> List<Target> {
  claim sharing.are_apart(result) and has_targets(result, id, held, occupancy)
  claim every target in result {
    target.premises == id
      and held.bill.period.covers(target.bill.period)
      and target.subject().comes_from(held, occupancy)
  }

  during = premises.during(occupancy.tenancies, held.bill.period)
  var targets = List<Target>(), has_line = false
  for at, tenancy in during {
    invariant sharing.are_apart(targets)
    invariant every target in targets {
      target.premises == id
        and held.bill.period.covers(target.bill.period)
        and target.subject().comes_from(held, occupancy)
    }

    invariant every target in targets {
      (has_line or target.kind.is_new())
        and every i in at..during.size { ends_by(target, during[i].period.from) }
    }

    invariant has_line or every i in 0..at {
      held.holder?.customer != during[i].customer or not during[i].period.overlaps(held.bill.period)
    }

    invariant if has_line {
      held.holder is some(billed)
        and any target in targets { target.subject().is_for_bill(id, billed.customer, held.bill) }
    }

    invariant every i in 0..at {
      if during[i].period.shared_with(held.bill.period) is some(piece) {
        any target in targets { target.subject().is_for_piece(id, during[i].customer, piece) }
      }
    }

    piece = tenancy.period.shared_with(held.bill.period) else continue
    kind: LineKind = if held.holder?.customer != tenancy.customer {
      :gained
    } else if has_line {
      :split_off
    } else if piece == held.bill.period {
      :whole
    } else {
      :kept(piece)
    }

    bill = if kind.is_new() { pieces.blank_piece(held.bill, piece) } else { held.bill }
    targets.push(Target {
      premises: id,
      customer: tenancy.customer,
      tariff: tenancy.tariff,
      bill,
      kind,
      old_tariff: if held.holder?.tariff == tenancy.tariff { none } else { held.holder?.tariff },
      split_from: if kind is :split_off { held.bill.period } else { none },
    })

    if not kind.is_new() { has_line = true }
  }

  if not has_line and held.holder is some(billed) {
    targets.push(Target {
      premises: id,
      customer: billed.customer,
      tariff: billed.tariff,
      bill: held.bill,
      kind: :lost,
    })
  }

  targets
}

// The lines for one premises' bills that have a touched day, in order.
fn targets_at(id: Str, site: Premises, occupancy: Occupancy, touched: [Span]) -> List<Target> {
  claim sharing.are_apart(result) and has_touched_targets(result, id, site, occupancy, touched)
  claim every target in result {
    target.premises == id and is_wanted(target.subject(), site, occupancy, touched)
  }

  periods = touched.filter(each => each.premises == id).map(each => each.period)
  all = site.all_bills()
  var targets = List<Target>()
  for at, held in all {
    invariant every target in targets {
      target.premises == id and is_wanted(target.subject(), site, occupancy, touched)
    }

    invariant every target in targets {
      every i in at..all.size {
        target.bill.period.until <= all[i].bill.period.from
          and ends_by(target, all[i].bill.period.from)
      }
    }

    invariant every i in 0..at {
      if is_touched(touched, id, all[i].bill.period) { has_targets(targets, id, all[i], occupancy) }
    }

    if periods.any(period => period.overlaps(held.bill.period)) {
      targets.append(targets_for(id, held, occupancy))
    }
  }

  targets
}

// The lines for the bills that have a touched day. Those of any one premises are in order.
pub fn Books.targets(self, touched: [Span]) -> List<Target> {
  claim sharing.are_apart(result)
  claim every target in result { @wants(target.subject(), touched) }
  claim every id, site in @premises {
    @occupancy.get(id) is some(occupancy)
      and has_touched_targets(result, id, site, occupancy, touched)
  }

  var targets = List<Target>()
  for id, site in @premises {
    invariant sharing.are_apart(targets)
      and every target in targets { not _rest.has(target.premises) }

    targets.append(targets_at(id, site, @occupancy[id], touched))
  }

  targets
}

fn Books.touched_vacant_pieces(self, touched: [Span]) -> List<Span> {
  var found = List<Span>()
  for id, spans in touched.group_by(each => each.premises) {
    for piece in @premises[id].vacant {
      if spans.any(span => span.period.overlaps(piece.period)) {
        found.push(Span { premises: id, period: piece.period })
      }
    }
  }

  found
}

// A day that no readings cover would otherwise be rebuilt as if nothing had been used.
fn Books.check_metered(self, span: Span, services: [Service]) {
  claim if succeeds {
    any service in services { service.period.has(span.period.from) }
  }

  period = span.period
  var is_metered = List.filled(period.days(), false)
  for service in services {
    served = service.period.shared_with(period) else continue
    meter = @meters[service.meter]
    if not meter.is_removed and meter.last_read() < served.until {
      fail blocked(
        "meter_not_read",
        "meter {service.meter} needs a reading on or after {served.until}",
      )
    }

    if meter.first_drop_in(served) is some(day) {
      fail blocked("meter_runs_backward", "meter {service.meter} runs backward up to {day}")
    }

    for day in max(served.from, meter.first_read())..min(served.until, meter.last_read()) {
      is_metered[Int(day - period.from)] = true
    }
  }

  if is_metered.find(false) is some(at) {
    day = Day(Int(period.from) + at)
    fail blocked("no_meter", "no meter measured premises {span.premises} on {day}")
  }
}

spec fn Books.has_meter_for(self, span: Span) -> Bool {
  any _, meter in @meters { meter.premises_on(span.period.from) == span.premises }
}

fn Books.check_all_metered(self, spans: [Span]) {
  claim if succeeds {
    every span in spans { @has_meter_for(span) }
  }

  services = supply.services_of(@meters)
  for span in spans { @check_metered(span, services.get(span.premises) else []) }
}

spec fn usage_of(all: [Comparison]) -> Int {
  all.sum(comparison => comparison.lines.sum(line => line.after.usage))
}

spec fn is_from(line: Line, customer: Str, shares: [Share]) -> Bool {
  any share in shares { share.target.customer == customer and is_for(line, share) }
}

// The customer's comparison has this bill, starting from where it stands now.
pub spec fn is_compared(all: [Comparison], customer: Str, id: Str, bill: Bill) -> Bool {
  any comparison in all {
    any each in comparison.lines {
      each.subject(comparison.customer).is_for_bill(id, customer, bill)
    }
  }
}

// The customer's comparison has a line that charges for this piece.
pub spec fn is_charged(all: [Comparison], customer: Str, id: Str, piece: Period) -> Bool {
  any comparison in all {
    any each in comparison.lines {
      each.subject(comparison.customer).is_for_piece(id, customer, piece)
    }
  }
}

spec fn has_line(all: [Comparison], subject: Subject) -> Bool {
  any comparison in all {
    any each in comparison.lines { each.subject(comparison.customer) == subject }
  }
}

pub spec fn are_apart(a: Line, b: Line) -> Bool { a.subject("").is_apart_from(b.subject("")) }

spec fn has_no_day_twice(lines: [Line]) -> Bool {
  every j in 0..lines.size {
    every i in 0..j { are_apart(lines[i], lines[j]) }
  }
}

// Each customer has one comparison. No day at an address is in the `before` of two of all their
// lines, or in the `after` of two.
pub spec fn has_no_repeats(all: [Comparison]) -> Bool {
  every j in 0..all.size {
    has_no_day_twice(all[j].lines) and every i in 0..j {
      all[i].customer != all[j].customer and every a in all[i].lines {
        every b in all[j].lines { are_apart(a, b) }
      }
    }
  }
}

fn compare_each(
  shares: [Share],
  known: Map<Text, Tariff>,
  cutoff: Day,
  case_meters: CaseMeters,
) -> List<Comparison> {
  proved require sharing.share_no_day(shares)
  claim if succeeds { has_no_repeats(result) }
  claim if succeeds {
    every share in shares { has_line(result, share.target.subject()) }
  }

  claim if succeeds { usage_of(result) == shares.sum(share => share.daily.sum()) }
  claim if succeeds {
    every comparison in result {
      follows_limit(comparison, cutoff)
        and every line in comparison.lines { is_from(line, comparison.customer, shares) }
    }
  }

  groups = shares.group_by(share => share.target.customer)
  proof sum_by_groups(shares, share => share.target.customer, groups, share => share.daily.sum())
  entries = groups.entry_list()
  var all = List<Comparison>()
  for at, entry in entries {
    invariant usage_of(all) == entries[..at].sum(each => each.value.sum(share => share.daily.sum()))
    invariant all.size == at and every i in 0..at {
      all[i].customer == entries[i].key
        and all[i].lines.size == entries[i].value.size
        and has_no_day_twice(all[i].lines)
        and every k, line in all[i].lines { is_for(line, entries[i].value[k]) }
    }

    invariant every comparison in all {
      follows_limit(comparison, cutoff)
        and every line in comparison.lines { is_from(line, comparison.customer, shares) }
    }

    prove sharing.share_no_day(entry.value)
    all.push(settling.compare(entry.key, entry.value, known, cutoff, case_meters))
  }

  all
}

// The billed customer has a line for the bill, and each true tenant has one for their piece of it.
pub spec fn has_lines_for(
  all: [Comparison],
  id: Str,
  held: HeldBill,
  occupancy: Occupancy,
) -> Bool {
  (if held.holder is some(billed) { is_compared(all, billed.customer, id, held.bill) })
    and every tenancy in occupancy.tenancies {
      if tenancy.period.shared_with(held.bill.period) is some(piece) {
        is_charged(all, tenancy.customer, id, piece)
      }
    }
}

pub spec fn has_touched_bills(
  all: [Comparison],
  id: Str,
  site: Premises,
  occupancy: Occupancy,
  touched: [Span],
) -> Bool {
  every held: HeldBill {
    if site.holds(held) and is_touched(touched, id, held.bill.period) {
      has_lines_for(all, id, held, occupancy)
    }
  }
}

// The bills and what's left over add up to what the meters recorded, as the reconciliation says.
// What it calls vacant is just what was used with no tenant, so `elsewhere` is the tenants' rest.
pub spec fn Books.adds_up(self, all: [Comparison], sums: Reconciliation) -> Bool {
  recorded = sharing.recorded_by(@meters.values(), sums.period)
  usage_of(all) == sums.rebuilt
    and sums.rebuilt + sums.vacant + sums.elsewhere == recorded
    and sums.recorded.sum(each => each.usage) == recorded
    and sums.vacant == sharing.vacant_usage(@meters.values(), @occupancy, sums.period)
}

// Each line's piece is inside its customer's true tenancy, and has the usage of its own days and
// premises.
pub spec fn Books.bills_own_usage(self, comparison: Comparison) -> Bool {
  every line in comparison.lines {
    @is_tenant(comparison.customer, line.premises, line.piece()) and any daily: List<Int> {
      sharing.is_daily_usage(daily, @meters.values(), line.premises, line.piece())
        and line.after.usage == daily.sum()
        and tariffs.priced_usage(line.parts) == daily.sum()
    }
  }
}

// Returns none if no bill or piece is touched, as when a misreading is caught before it's billed.
pub fn Books.rebuild(self, touched: [Span], cutoff: Day, case_meters: CaseMeters) -> Rebuilt? {
  claim if succeeds and result is some(rebuilt) {
    @adds_up(rebuilt.comparisons, rebuilt.reconciliation)
      and every each in rebuilt.comparisons { @bills_own_usage(each) }
  }

  claim if succeeds and result is some(rebuilt) {
    every each in rebuilt.comparisons { follows_limit(each, cutoff) }
  }

  // Every touched bill is rebuilt, just once, and no other.
  claim if succeeds {
    every id, site in @premises {
      @occupancy.get(id) is some(occupancy)
        and has_touched_bills(result?.comparisons else [], id, site, occupancy, touched)
    }
  }

  claim if succeeds and result is some(rebuilt) {
    has_no_repeats(rebuilt.comparisons) and every comparison in rebuilt.comparisons {
      every line in comparison.lines { @wants(line.subject(comparison.customer), touched) }
    }
  }

  targets = @targets(touched)
  spans = targets.map(target => Span { premises: target.premises, period: target.bill.period })
    + @touched_vacant_pieces(touched)

  from = try spans.map(span => span.period.from).min()
  until = try spans.map(span => span.period.until).max()
  window = Period { from, until }
  @check_all_metered(spans)
  divided = sharing.share_out(@meters.values(), @occupancy, targets, window)
  reconciliation = Reconciliation {
    period: window,
    recorded: @meters.map((id, meter) => MeterUsage { meter: id, usage: meter.recorded(window) }),
    rebuilt: divided.shares.sum(share => share.daily.sum()),
    vacant: divided.vacant,
    elsewhere: divided.elsewhere,
  }

  all = compare_each(divided.shares, @tariffs, cutoff, case_meters)
  Rebuilt { comparisons: all, reconciliation }
}
