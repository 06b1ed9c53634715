// Rebuilds every bill that some corrections touch.
import json { Json }
import ./comparisons { Comparison, CorrectedBill, compare }
import ./days { Day, Period }
import ./meters { Assignment, Meter }
import ./pieces { LineKind }
import ./premises { Bill, HeldBill, Premises, Tenancy }
import ./refusals { blocked }
import ./sharing { Share, Target }
import ./supply { Service, Supply }
import ./tariffs { Tariff }

// The records that a case needs, with its corrections made: every meter of the premises that it
// touches, and all the premises that those meters have served. `premises` has those as they're
// stored, and `relet` has the same ones with their true tenancies.
pub data Books {
  meters: Map<Text, Meter>,
  premises: Map<Text, Premises>,
  relet: Map<Text, Premises>,
  tariffs: Map<Text, Tariff>,
}

pub data MeterUsage { meter: Text, usage: Int }

// Where the meters' usage went, from the first rebuilt bill to the last.
pub data Reconciliation is Json {
  period: Period,
  recorded: List<MeterUsage>,
  rebuilt: Int,
  vacant: Int,
  elsewhere: Int,
}

pub data Rebuilt { comparisons: List<Comparison>, reconciliation: Reconciliation }

spec fn Books.is_tenant(self, customer: Str, id: Str, period: Period) -> Bool {
  @premises.get(id) is some(site) and any tenancy in site.tenancies {
    tenancy.customer == customer
      and tenancy.period.from <= period.from
      and period.until <= tenancy.period.until
  }
}

pub spec fn is_touched(touched: [Assignment], id: Str, period: Period) -> Bool {
  any each in touched { each.premises == id and each.period.overlaps(period) }
}

spec fn is_target_in(target: Target, tenancy: Tenancy) -> Bool {
  target.customer == tenancy.customer and tenancy.bills.has(target.bill)
}

spec fn has_target(targets: [Target], id: Str, customer: Str, bill: Bill) -> Bool {
  any target in targets {
    target.premises == id and target.customer == customer and target.bill == bill
  }
}

// The lines that come of one bill or vacant piece, in the order of their pieces.
fn targets_for(id: Str, held: HeldBill, relet: Premises) -> List<Target> {
  var targets = List<Target>(), has_line = false
  for tenancy in relet.tenancies_during(held.bill.period) {
    piece = tenancy.period.shared_with(held.bill.period) else continue
    kind: LineKind = if held.holder?.customer != tenancy.customer {
      :gained
    } else if has_line {
      :split_off
    } else if piece == held.bill.period {
      :whole
    } else {
      :kept(piece)
    }

    bill = if kind.is_new() { pieces.blank_piece(held.bill, piece) } else { held.bill }
    targets.push(Target {
      premises: id,
      customer: tenancy.customer,
      tariff: tenancy.tariff,
      bill,
      kind,
      old_tariff: if held.holder?.tariff == tenancy.tariff { none } else { held.holder?.tariff },
    })

    if not kind.is_new() { has_line = true }
  }

  if not has_line and held.holder is some(billed) {
    targets.push(Target {
      premises: id,
      customer: billed.customer,
      tariff: billed.tariff,
      bill: held.bill,
      kind: :lost,
    })
  }

  targets
}

// The lines for one premises' bills that have a touched day, in order.
fn targets_at(id: Str, site: Premises, relet: Premises, touched: [Assignment]) -> List<Target> {
  claim sharing.are_apart(result)
  claim every target in result {
    target.premises == id
      and is_touched(touched, id, target.bill.period)
      and any tenancy in site.tenancies { is_target_in(target, tenancy) }
  }

  claim every tenancy in site.tenancies {
    every bill in tenancy.bills {
      if is_touched(touched, id, bill.period) { has_target(result, id, tenancy.customer, bill) }
    }
  }

  periods = touched.filter(each => each.premises == id).map(each => each.period)
  var targets = List<Target>()
  for held in site.all_bills() {
    if periods.any(period => period.overlaps(held.bill.period)) {
      targets.append(targets_for(id, held, relet))
    }
  }

  targets
}

// The lines for the bills that have a touched day. Those of any one premises are in order.
pub fn Books.targets(self, touched: [Assignment]) -> List<Target> {
  claim sharing.are_apart(result)
  claim every target in result {
    @is_tenant(target.customer, target.premises, target.bill.period)
      and is_touched(touched, target.premises, target.bill.period)
  }

  claim every target in result {
    @premises.get(target.premises) is some(site)
      and any tenancy in site.tenancies { is_target_in(target, tenancy) }
  }

  claim every id, site in @premises {
    every tenancy in site.tenancies {
      every bill in tenancy.bills {
        if is_touched(touched, id, bill.period) { has_target(result, id, tenancy.customer, bill) }
      }
    }
  }

  var targets = List<Target>()
  for id, site in @premises {
    invariant sharing.are_apart(targets)
      and every target in targets { not _rest.has(target.premises) }

    targets.append(targets_at(id, site, @relet[id], touched))
  }

  targets
}

fn Books.touched_vacant_pieces(self, touched: [Assignment]) -> List<Assignment> {
  var found = List<Assignment>()
  for id, spans in touched.group_by(each => each.premises) {
    for piece in @premises[id].vacant {
      if spans.any(span => span.period.overlaps(piece.period)) {
        found.push(Assignment { premises: id, period: piece.period })
      }
    }
  }

  found
}

// A day that no readings cover would otherwise be rebuilt as if nothing had been used.
fn Books.check_metered(self, span: Assignment, services: [Service]) {
  claim if succeeds {
    any service in services { service.period.has(span.period.from) }
  }

  period = span.period
  var is_metered = List.filled(period.days(), false)
  for service in services {
    served = service.period.shared_with(period) else continue
    meter = @meters[service.meter]
    if not meter.is_removed and meter.last_read() < served.until {
      fail blocked(
        "meter_not_read",
        "meter {service.meter} needs a reading on or after {served.until}",
      )
    }

    if meter.first_drop_in(served) is some(day) {
      fail blocked("meter_runs_backward", "meter {service.meter} runs backward up to {day}")
    }

    for day in max(served.from, meter.first_read())..min(served.until, meter.last_read()) {
      is_metered[Int(day - period.from)] = true
    }
  }

  if is_metered.find(false) is some(at) {
    day = Day(Int(period.from) + at)
    fail blocked("no_meter", "no meter measured premises {span.premises} on {day}")
  }
}

spec fn Books.has_meter_for(self, span: Assignment) -> Bool {
  any _, meter in @meters { meter.premises_on(span.period.from) == span.premises }
}

fn Books.check_all_metered(self, spans: [Assignment]) {
  claim if succeeds {
    every span in spans { @has_meter_for(span) }
  }

  services = supply.services_of(@meters)
  for span in spans { @check_metered(span, services.get(span.premises) else []) }
}

spec fn usage_of(all: [Comparison]) -> Int {
  all.sum(comparison => comparison.bills.sum(bill => bill.after.usage))
}

spec fn is_from(bill: CorrectedBill, customer: Str, shares: [Share]) -> Bool {
  any share in shares { share.target.customer == customer and bill.is_for(share) }
}

// The customer's comparison has this bill, starting from where it stands now.
pub spec fn is_compared(all: [Comparison], customer: Str, id: Str, bill: Bill) -> Bool {
  any comparison in all {
    comparison.customer == customer and any each in comparison.bills {
      each.premises == id and each.period == bill.period and each.before == bill.standing
    }
  }
}

pub spec fn are_apart(a: CorrectedBill, b: CorrectedBill) -> Bool {
  a.premises != b.premises or not a.period.overlaps(b.period)
}

spec fn has_no_day_twice(bills: [CorrectedBill]) -> Bool {
  every j in 0..bills.size {
    every i in 0..j { are_apart(bills[i], bills[j]) }
  }
}

// Each customer has one comparison, and no day at an address is on two of all their bills.
pub spec fn has_no_repeats(all: [Comparison]) -> Bool {
  every j in 0..all.size {
    has_no_day_twice(all[j].bills) and every i in 0..j {
      all[i].customer != all[j].customer and every a in all[i].bills {
        every b in all[j].bills { are_apart(a, b) }
      }
    }
  }
}

fn compare_each(
  shares: [Share],
  known: Map<Text, Tariff>,
  cutoff: Day,
  uncorrected: Supply,
) -> List<Comparison> {
  proved require sharing.share_no_day(shares)
  claim if succeeds { has_no_repeats(result) }
  claim if succeeds {
    every share in shares {
      is_compared(result, share.target.customer, share.target.premises, share.target.bill)
    }
  }

  claim if succeeds { usage_of(result) == shares.sum(share => share.daily.sum()) }
  claim if succeeds {
    every comparison in result {
      comparison.follows_limit(cutoff)
        and every bill in comparison.bills { is_from(bill, comparison.customer, shares) }
    }
  }

  groups = shares.group_by(share => share.target.customer)
  proof sum_by_groups(shares, share => share.target.customer, groups, share => share.daily.sum())
  entries = groups.entry_list()
  var all = List<Comparison>()
  for at, entry in entries {
    invariant usage_of(all) == entries[..at].sum(each => each.value.sum(share => share.daily.sum()))
    invariant all.size == at and every i in 0..at {
      all[i].customer == entries[i].key
        and all[i].bills.size == entries[i].value.size
        and has_no_day_twice(all[i].bills)
        and every k, bill in all[i].bills { bill.is_for(entries[i].value[k]) }
    }

    invariant every comparison in all {
      comparison.follows_limit(cutoff)
        and every bill in comparison.bills { is_from(bill, comparison.customer, shares) }
    }

    prove sharing.share_no_day(entry.value)
    all.push(compare(entry.key, entry.value, known, cutoff, uncorrected))
  }

  all
}

pub spec fn has_touched_bills(
  all: [Comparison],
  id: Str,
  site: Premises,
  touched: [Assignment],
) -> Bool {
  every tenancy in site.tenancies {
    every bill in tenancy.bills {
      if is_touched(touched, id, bill.period) { is_compared(all, tenancy.customer, id, bill) }
    }
  }
}

// The bills and what's left over add up to what the meters recorded, as the reconciliation says.
// What it calls vacant is just what was used with no tenant, so `elsewhere` is the tenants' rest.
pub spec fn Books.adds_up(self, all: [Comparison], sums: Reconciliation) -> Bool {
  recorded = sharing.recorded_by(@meters.values(), sums.period)
  usage_of(all) == sums.rebuilt
    and sums.rebuilt + sums.vacant + sums.elsewhere == recorded
    and sums.recorded.sum(each => each.usage) == recorded
    and sums.vacant == sharing.vacant_usage(@meters.values(), @relet, sums.period)
}

// Each bill is inside its customer's tenancy, and has the usage of its own days and premises.
pub spec fn Books.bills_own_usage(self, comparison: Comparison) -> Bool {
  every bill in comparison.bills {
    @is_tenant(comparison.customer, bill.premises, bill.period) and any daily: List<Int> {
      sharing.is_daily_usage(daily, @meters.values(), bill.premises, bill.period)
        and bill.after.usage == daily.sum()
        and tariffs.priced_usage(bill.parts) == daily.sum()
    }
  }
}

// Returns none if no bill or piece is touched, as when a misreading is caught before it's billed.
// `uncorrected` has the same meters as they were before the case.
pub fn Books.rebuild(self, touched: [Assignment], cutoff: Day, uncorrected: Supply) -> Rebuilt? {
  claim if succeeds and result is some(rebuilt) {
    @adds_up(rebuilt.comparisons, rebuilt.reconciliation)
      and every each in rebuilt.comparisons { @bills_own_usage(each) }
  }

  claim if succeeds and result is some(rebuilt) {
    every each in rebuilt.comparisons { each.follows_limit(cutoff) }
  }

  // Every touched bill is rebuilt, just once, and no other.
  claim if succeeds {
    every id, site in @premises {
      has_touched_bills(result?.comparisons else [], id, site, touched)
    }
  }

  claim if succeeds and result is some(rebuilt) {
    has_no_repeats(rebuilt.comparisons) and every comparison in rebuilt.comparisons {
      every bill in comparison.bills {
        @premises.get(bill.premises) is some(site)
          and site.has_bill(comparison.customer, bill.period, bill.before)
          and is_touched(touched, bill.premises, bill.period)
      }
    }
  }

  targets = @targets(touched)
  spans = targets.map(target => Assignment {
    premises: target.premises,
    period: target.bill.period,
  }) + @touched_vacant_pieces(touched)

  from = try spans.map(span => span.period.from).min()
  until = try spans.map(span => span.period.until).max()
  window = Period { from, until }
  @check_all_metered(spans)
  divided = sharing.share_out(@meters.values(), @relet, targets, window)
  reconciliation = Reconciliation {
    period: window,
    recorded: @meters.map((id, meter) => MeterUsage { meter: id, usage: meter.recorded(window) }),
    rebuilt: divided.shares.sum(share => share.daily.sum()),
    vacant: divided.vacant,
    elsewhere: divided.elsewhere,
  }

  all = compare_each(divided.shares, @tariffs, cutoff, uncorrected)
  Rebuilt { comparisons: all, reconciliation }
}
