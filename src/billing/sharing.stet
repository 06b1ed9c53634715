// Shares out what the meters recorded, a day at a time: first to the premises that each meter
// served, and then to the bill that covers that day.
import ./days { Day, Period }
import ./meters { Meter }
import ./premises { Bill, Premises }

// A bill that's to be rebuilt, and whose it is.
pub data Target { premises: Text, customer: Text, tariff: Text, bill: Bill }

// A target, and the usage on each of its days.
pub data Share { target: Target, daily: List<Int> }

// `vacant` was used while nobody was the tenant. `elsewhere` was used on tenants' days that none of
// the targets covers, whether they're on other bills or on none yet.
pub data Sharing { shares: List<Share> = [], vacant: Int = 0, elsewhere: Int = 0 }

pub spec fn Sharing.total(self) -> Int {
  @shares.sum(share => share.daily.sum()) + @vacant + @elsewhere
}

pub spec fn recorded_by(meters: [Meter], window: Period) -> Int {
  meters.sum(meter => meter.register(window.until) - meter.register(window.from))
}

// What a meter recorded during a day, if it served these premises then.
spec fn delivered(meter: Meter, premises: Str, day: Int) -> Int {
  if not (0 <= day < 84_006) or meter.premises_on(Day(day)) != premises { return 0 }
  meter.register(Day(day + 1)) - meter.register(Day(day))
}

pub spec fn is_daily_usage(daily: [Int], meters: [Meter], premises: Str, period: Period) -> Bool {
  daily.size == period.days() and every i in 0..daily.size {
    daily[i] == meters.sum(meter => delivered(meter, premises, Int(period.from) + i))
  }
}

// The usage at each premises, on each day of a window.
type Usage = Map<Text, List<Int>>

spec fn total_of(usage: Usage) -> Int { usage.values().sum(daily => daily.sum()) }

spec fn usage_on(usage: Usage, premises: Str, i: Int) -> Int { usage.get(premises)?.get(i) else 0 }

fn add_meter(edit usage: Usage, meter: Meter, window: Period) {
  proved require every _, daily in usage { daily.size == window.days() }
  claim every _, daily in usage { daily.size == window.days() }
  claim total_of(usage) == total_of(old usage) + meter.recorded(window)
  claim every premises: Text {
    every i in 0..window.days() {
      usage_on(usage, premises, i)
        == usage_on(old usage, premises, i) + delivered(meter, premises, Int(window.from) + i)
    }
  }

  for done in 0..window.days() {
    invariant every _, daily in usage { daily.size == window.days() }
    invariant total_of(usage) - total_of(old usage)
      == meter.register(window.from + Day(done)) - meter.register(window.from)
    invariant every premises: Text {
      every i in 0..window.days() {
        usage_on(usage, premises, i) - usage_on(old usage, premises, i)
          == if i < done { delivered(meter, premises, Int(window.from) + i) } else { 0 }
      }
    }

    day = window.from + Day(done)
    edit daily = usage.get_or_insert_by(meter.premises_on(day), () => List.filled(window.days(), 0))
    daily[done] += meter.register(day + 1) - meter.register(day)
  }
}

fn deliver(meters: [Meter], window: Period) -> Usage {
  claim total_of(result) == recorded_by(meters, window)
  claim every premises, daily in result { is_daily_usage(daily, meters, premises, window) }

  var usage = Map<Text, List<Int>>()
  for at, meter in meters {
    invariant every _, daily in usage { daily.size == window.days() }
    invariant total_of(usage) == recorded_by(meters[..at], window)
    invariant every premises: Text {
      every i in 0..window.days() {
        usage_on(usage, premises, i)
          == meters[..at].sum(each => delivered(each, premises, Int(window.from) + i))
      }
    }

    add_meter(edit usage, meter, window)
  }

  usage
}

// Shares out one premises' usage. Its targets are in order, and inside the window.
fn share_site(site: Premises, targets: [Target], window: Period, daily: [Int]) -> Sharing {
  require daily.size == window.days()
  claim result.total() == daily.sum()
  claim result.shares.size == targets.size
  claim every share in result.shares {
    targets.has(share.target) and share.daily == days_of(daily, window, share.target.bill.period)
  }

  var sharing = Sharing {}, done = 0
  for target in targets {
    invariant 0 <= done <= daily.size and sharing.total() == daily[..done].sum()

    from = window.days_before(target.bill.period.from)
    until = window.days_before(target.bill.period.until)
    sharing.add_leftover(site, window.from + Day(done), daily[done..from])
    sharing.shares.push(Share { target, daily: copy daily[from..until] })
    done = until
  }

  sharing.add_leftover(site, window.from + Day(done), daily[done..])
  sharing
}

spec fn days_of(daily: [Int], window: Period, period: Period) -> [Int] {
  if daily.size != window.days() { return [] }
  daily[window.days_before(period.from)..window.days_before(period.until)]
}

fn Sharing.add_leftover(edit self, site: Premises, first_day: Day, daily: [Int]) {
  claim @vacant + @elsewhere == old @vacant + old @elsewhere + daily.sum()

  for i, used in daily {
    if site.is_let_on(first_day + Day(i)) { @elsewhere += used } else { @vacant += used }
  }
}

// `sites` has all the premises that the meters served. The targets of any one of them are in order.
pub fn share_out(
  meters: [Meter],
  sites: Map<Text, Premises>,
  targets: [Target],
  window: Period,
) -> Sharing {
  require targets.all(target => window.covers(target.bill.period))
  claim result.total() == recorded_by(meters, window)
  claim every share in result.shares {
    targets.has(share.target)
      and is_daily_usage(share.daily, meters, share.target.premises, share.target.bill.period)
  }

  var sharing = Sharing {}
  usage = deliver(meters, window).entry_list()
  for at, entry in usage {
    invariant sharing.total() == usage[..at].sum(each => each.value.sum())
    invariant every share in sharing.shares {
      targets.has(share.target)
        and is_daily_usage(share.daily, meters, share.target.premises, share.target.bill.period)
    }

    site = sites.get(entry.key) else panic("a meter's premises are on record")
    own_targets = targets.filter(target => target.premises == entry.key)
    part = share_site(site, own_targets, window, entry.value)
    sharing.shares.extend(part.shares)
    sharing.vacant += part.vacant
    sharing.elsewhere += part.elsewhere
  }

  sharing
}
