// Rebuilds every bill that some corrections touch.
import json { Json }
import ./comparisons { Comparison, CorrectedBill, compare }
import ./days { Day, Period }
import ./meters { Assignment, Meter }
import ./premises { Premises }
import ./refusals { blocked }
import ./sharing { Share, Target }
import ./tariffs { Tariff }

// The records that a case needs, with its corrections made: every meter of the premises that it
// touches, and all the premises that those meters have served.
pub data Books {
  meters: Map<Text, Meter>,
  premises: Map<Text, Premises>,
  tariffs: Map<Text, Tariff>,
}

pub data MeterUsage { meter: Text, usage: Int }

// Where the meters' usage went, from the first rebuilt bill to the last.
pub data Reconciliation is Json {
  period: Period,
  recorded: List<MeterUsage>,
  rebuilt: Int,
  vacant: Int,
  elsewhere: Int,
}

pub data Rebuilt { comparisons: List<Comparison>, reconciliation: Reconciliation }

spec fn Books.is_tenant(self, customer: Str, id: Str, period: Period) -> Bool {
  @premises.get(id) is some(site) and any tenancy in site.tenancies {
    tenancy.customer == customer
      and tenancy.period.from <= period.from
      and period.until <= tenancy.period.until
  }
}

// The bills that have a touched day. Those of any one premises are in order.
pub fn Books.targets(self, touched: [Assignment]) -> List<Target> {
  claim every target in result {
    @is_tenant(target.customer, target.premises, target.bill.period)
  }

  var targets = List<Target>()
  for id, site in @premises {
    periods = touched.filter(each => each.premises == id).map(each => each.period)
    for tenancy in site.tenancies {
      for bill in tenancy.bills {
        if not periods.any(period => period.overlaps(bill.period)) { continue }
        targets.push(Target {
          premises: id,
          customer: tenancy.customer,
          tariff: tenancy.tariff,
          bill,
        })
      }
    }
  }

  targets
}

data Service { meter: Text, period: Period }

// A day that no readings cover would otherwise be rebuilt as if nothing had been used.
fn Books.check_metered(self, target: Target, services: [Service]) {
  period = target.bill.period
  var is_metered = List.filled(period.days(), false)
  for service in services {
    served = service.period.shared_with(period) else continue
    meter = @meters[service.meter]
    if not meter.is_removed and meter.last_read() < served.until {
      fail blocked(
        "meter_not_read",
        "meter {service.meter} needs a reading on or after {served.until}",
      )
    }

    if meter.first_drop_in(served) is some(day) {
      fail blocked("meter_runs_backward", "meter {service.meter} runs backward up to {day}")
    }

    for day in max(served.from, meter.first_read())..min(served.until, meter.last_read()) {
      is_metered[Int(day - period.from)] = true
    }
  }

  if is_metered.find(false) is some(at) {
    day = Day(Int(period.from) + at)
    fail blocked("no_meter", "no meter measured premises {target.premises} on {day}")
  }
}

fn Books.check_all_metered(self, targets: [Target]) {
  var services = Map<Text, List<Service>>()
  for id, meter in @meters {
    for each in meter.timeline() {
      services.get_or_insert(each.premises, []).push(Service { meter: id, period: each.period })
    }
  }

  for target in targets {
    @check_metered(target, services.get(target.premises) else [])
  }
}

spec fn usage_of(all: [Comparison]) -> Int {
  all.sum(comparison => comparison.bills.sum(bill => bill.after.usage))
}

spec fn is_from(bill: CorrectedBill, customer: Str, shares: [Share]) -> Bool {
  any share in shares { share.target.customer == customer and bill.is_for(share) }
}

fn compare_each(shares: [Share], known: Map<Text, Tariff>, cutoff: Day) -> List<Comparison> {
  claim if succeeds { usage_of(result) == shares.sum(share => share.daily.sum()) }
  claim if succeeds {
    every comparison in result {
      comparisons.keeps_limit(comparison.bills, cutoff)
        and comparisons.is_settled(comparison.bills, cutoff)
        and every bill in comparison.bills { is_from(bill, comparison.customer, shares) }
    }
  }

  groups = shares.group_by(share => share.target.customer)
  proof sum_by_groups(shares, share => share.target.customer, groups, share => share.daily.sum())
  entries = groups.entry_list()
  var all = List<Comparison>()
  for at, entry in entries {
    invariant usage_of(all) == entries[..at].sum(each => each.value.sum(share => share.daily.sum()))
    invariant every comparison in all {
      comparisons.keeps_limit(comparison.bills, cutoff)
        and comparisons.is_settled(comparison.bills, cutoff)
        and every bill in comparison.bills { is_from(bill, comparison.customer, shares) }
    }

    all.push(compare(entry.key, entry.value, known, cutoff))
  }

  all
}

// Returns none if no bill is touched, as when a misreading is caught before it's billed.
pub fn Books.rebuild(self, touched: [Assignment], cutoff: Day) -> Rebuilt? {
  // The bills and what's left over add up to what the meters recorded, as the reconciliation says.
  claim if succeeds and result is some(Rebuilt { comparisons: all, reconciliation: sums }) {
    usage_of(all) == sums.rebuilt
      and sums.rebuilt + sums.vacant + sums.elsewhere
        == sharing.recorded_by(@meters.values(), sums.period)
      and sums.recorded.sum(each => each.usage)
        == sharing.recorded_by(@meters.values(), sums.period)
  }

  // What's called vacant is just what was used with no tenant, so `elsewhere` is the tenants' rest.
  claim if succeeds and result is some(Rebuilt { reconciliation: sums, .. }) {
    sums.vacant == sharing.vacant_usage(@meters.values(), @premises, sums.period)
  }

  // Each bill is inside its customer's tenancy, and has the usage of its own days and premises.
  claim if succeeds and result is some(rebuilt) {
    every comparison in rebuilt.comparisons {
      comparisons.keeps_limit(comparison.bills, cutoff) and every bill in comparison.bills {
        @is_tenant(comparison.customer, bill.premises, bill.period) and any daily: List<Int> {
          sharing.is_daily_usage(daily, @meters.values(), bill.premises, bill.period)
            and bill.after.usage == daily.sum()
        }
      }
    }
  }

  claim if succeeds and result is some(rebuilt) {
    every each in rebuilt.comparisons { comparisons.is_settled(each.bills, cutoff) }
  }

  targets = @targets(touched)
  from = try targets.map(target => target.bill.period.from).min()
  until = try targets.map(target => target.bill.period.until).max()
  window = Period { from, until }
  @check_all_metered(targets)
  divided = sharing.share_out(@meters.values(), @premises, targets, window)
  reconciliation = Reconciliation {
    period: window,
    recorded: @meters.map((id, meter) => MeterUsage { meter: id, usage: meter.recorded(window) }),
    rebuilt: divided.shares.sum(share => share.daily.sum()),
    vacant: divided.vacant,
    elsewhere: divided.elsewhere,
  }

  Rebuilt { comparisons: compare_each(divided.shares, @tariffs, cutoff), reconciliation }
}
