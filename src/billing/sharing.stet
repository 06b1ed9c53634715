// Shares out what the meters recorded, a day at a time: first to the premises that each meter
// served, and then to the bill that covers that day.
part proofs/sharing

import ./days { Day, Period }
import ./meters { Meter }
import ./pieces { Subject, LineKind }
import ./premises { Bill, Occupancy }

// A line that's to be worked out, and whose it is. For a new line, the bill is a blank piece.
pub data Target {
  premises: Text,
  customer: Text,
  tariff: Text,
  bill: Bill,
  kind: LineKind = :whole,
  old_tariff: Text? = none,  // The one that the bill was on, if that was another.
  // For a later piece that the billed customer keeps, their bill's days.
  split_from: Period? = none,
}

pub fn Target.piece(self) -> Period? { @kind.piece(@bill.period) }

// A customer's lines meet the limit together just if they have the same key.
pub fn Target.bill_key(self) -> (Str, Period) { (@premises, @split_from else @bill.period) }

// A target, and the usage on each day of its piece.
pub data Share { target: Target, daily: List<Int> }

// `vacant` was used while nobody was the tenant. `elsewhere` was used on tenants' days that none of
// the targets covers, whether they're on other bills or on none yet.
pub data Sharing { shares: List<Share> = [], vacant: Int = 0, elsewhere: Int = 0 }

pub spec fn Target.subject(self) -> Subject {
  Subject {
    premises: @premises,
    customer: @customer,
    kind: @kind,
    period: @bill.period,
    before: @bill.standing,
  }
}

pub spec fn Target.is_apart_from(self, other: Target) -> Bool {
  @subject().is_apart_from(other.subject())
}

pub spec fn are_apart(targets: [Target]) -> Bool {
  every j in 0..targets.size {
    every i in 0..j { targets[i].is_apart_from(targets[j]) }
  }
}

pub spec fn share_no_day(shares: [Share]) -> Bool {
  every j in 0..shares.size {
    every i in 0..j { shares[i].target.is_apart_from(shares[j].target) }
  }
}

pub spec fn Sharing.total(self) -> Int {
  @shares.sum(share => share.daily.sum()) + @vacant + @elsewhere
}

pub spec fn recorded_by(meters: [Meter], window: Period) -> Int {
  meters.sum(meter => meter.register(window.until) - meter.register(window.from))
}

// What a meter recorded during a day, if it served these premises then.
spec fn delivered(meter: Meter, premises: Str, day: Int) -> Int {
  if not (0 <= day < 84_006) or meter.premises_on(Day(day)) != premises { return 0 }
  meter.register(Day(day + 1)) - meter.register(Day(day))
}

pub spec fn is_daily_usage(daily: [Int], meters: [Meter], premises: Str, days: Period?) -> Bool {
  period = days else return daily.is_empty()
  daily.size == period.days() and every i in 0..daily.size {
    daily[i] == meters.sum(meter => delivered(meter, premises, Int(period.from) + i))
  }
}

// What a meter recorded during a day, if the premises that it served then had no tenant.
spec fn unlet(meter: Meter, sites: Map<Text, Occupancy>, day: Int) -> Int {
  if not (0 <= day < 84_006) { return 0 }
  site = sites.get(meter.premises_on(Day(day))) else return 0
  if is_let(site, day) { 0 } else { meter.register(Day(day + 1)) - meter.register(Day(day)) }
}

spec fn is_let(site: Occupancy, day: Int) -> Bool {
  any tenancy in site.tenancies { Int(tenancy.period.from) <= day < Int(tenancy.period.until) }
}

pub spec fn is_let_for(site: Occupancy, days: Period?) -> Bool {
  period = days else return true
  any tenancy in site.tenancies {
    tenancy.period.from <= period.from and period.until <= tenancy.period.until
  }
}

pub spec fn vacant_usage(meters: [Meter], sites: Map<Text, Occupancy>, window: Period) -> Int {
  meters.sum(
    meter => range_list(0, window.days()).sum(i => unlet(meter, sites, Int(window.from) + i))
  )
}

// The part of one premises' usage, on the first `count` days from `first_day`, that had no tenant.
spec fn vacant_at(site: Occupancy, first_day: Int, daily: [Int], count: Int) -> Int {
  range_list(0, count).sum(i => if is_let(site, first_day + i) { 0 } else { daily.get(i) else 0 })
}

spec fn vacant_in(usage: Usage, sites: Map<Text, Occupancy>, window: Period) -> Int {
  usage.entry_list().sum(entry => vacant_of(entry.key, entry.value, sites, window))
}

spec fn vacant_of(id: Str, daily: [Int], sites: Map<Text, Occupancy>, window: Period) -> Int {
  site = sites.get(id) else return 0
  vacant_at(site, Int(window.from), daily, window.days())
}

// The usage at each premises, on each day of a window.
type Usage = Map<Text, List<Int>>

spec fn total_of(usage: Usage) -> Int { usage.values().sum(daily => daily.sum()) }

spec fn usage_on(usage: Usage, premises: Str, i: Int) -> Int { usage.get(premises)?.get(i) else 0 }

fn add_meter(edit usage: Usage, meter: Meter, window: Period) {
  proved require every _, daily in usage { daily.size == window.days() }
  claim every _, daily in usage { daily.size == window.days() }
  claim total_of(usage) == total_of(old usage) + meter.recorded(window)
  claim every sites: Map<Text, Occupancy> {
    vacant_in(usage, sites, window)
      == vacant_in(old usage, sites, window)
        + range_list(0, window.days()).sum(i => unlet(meter, sites, Int(window.from) + i))
  }

  claim every premises: Text {
    if (old usage).has(premises) { usage.has(premises) }
  }

  claim every day: Day {
    if window.has(day) { usage.has(meter.premises_on(day)) }
  }

  claim every premises: Text {
    every i in 0..window.days() {
      usage_on(usage, premises, i)
        == usage_on(old usage, premises, i) + delivered(meter, premises, Int(window.from) + i)
    }
  }

  for done in 0..window.days() {
    invariant total_of(usage) - total_of(old usage)
      == meter.register(window.from + Day(done)) - meter.register(window.from)
    invariant every premises: Text {
      every i in 0..window.days() {
        usage_on(usage, premises, i) - usage_on(old usage, premises, i)
          == if i < done { delivered(meter, premises, Int(window.from) + i) } else { 0 }
      }
    }

    day = window.from + Day(done)
    used = meter.register(day + 1) - meter.register(day)
    add_day(edit usage, meter.premises_on(day), window, done, used)
  }
}

fn add_day(edit usage: Usage, id: Str, window: Period, at: Int, used: Int) {
  proved require 0 <= at < window.days() and every _, daily in usage { daily.size == window.days() }
  claim every _, daily in usage { daily.size == window.days() }
  claim total_of(usage) == total_of(old usage) + used
  claim every premises: Text {
    usage.has(premises) == (premises == id or (old usage).has(premises))
  }

  claim every premises: Text {
    every i in 0..window.days() {
      usage_on(usage, premises, i) - usage_on(old usage, premises, i)
        == if premises == id and i == at { used } else { 0 }
    }
  }

  claim every sites: Map<Text, Occupancy> {
    vacant_in(usage, sites, window) - vacant_in(old usage, sites, window)
      == if sites.get(id) is some(site) and not is_let(site, Int(window.from) + at) {
        used
      } else {
        0
      }
  }

  edit daily = usage.get_or_insert_by(id, () => List.filled(window.days(), 0))
  spec was = daily
  daily[at] += used
  proof one_day_is_added(id, window, was, daily, at)
}

fn deliver(meters: [Meter], window: Period) -> Usage {
  claim total_of(result) == recorded_by(meters, window)
  claim every meter in meters {
    every day: Day {
      if window.has(day) { result.has(meter.premises_on(day)) }
    }
  }

  claim every sites: Map<Text, Occupancy> {
    vacant_in(result, sites, window) == vacant_usage(meters, sites, window)
  }

  claim every premises, daily in result { is_daily_usage(daily, meters, premises, window) }

  var usage = Map<Text, List<Int>>()
  for at, meter in meters {
    invariant every _, daily in usage { daily.size == window.days() }
    invariant total_of(usage) == recorded_by(meters[..at], window)
    invariant every i in 0..at {
      every day: Day {
        if window.has(day) { usage.has(meters[i].premises_on(day)) }
      }
    }

    invariant every sites: Map<Text, Occupancy> {
      vacant_in(usage, sites, window) == vacant_usage(meters[..at], sites, window)
    }

    invariant every premises: Text {
      every i in 0..window.days() {
        usage_on(usage, premises, i)
          == meters[..at].sum(each => delivered(each, premises, Int(window.from) + i))
      }
    }

    add_meter(edit usage, meter, window)
  }

  usage
}

// Shares out one premises' usage. Its targets are in order, and inside the window.
fn share_site(site: Occupancy, targets: [Target], window: Period, daily: [Int]) -> Sharing {
  require daily.size == window.days()
  proved require every target in targets { is_let_for(site, target.piece()) }
  claim result.total() == daily.sum()
  claim result.vacant == vacant_at(site, Int(window.from), daily, daily.size)
  claim result.shares.size == targets.size
    and every i, share in result.shares { share.target == targets[i] }
  claim every share in result.shares {
    targets.has(share.target) and share.daily == days_of(daily, window, share.target.piece())
  }

  var sharing = Sharing {}, done = 0
  for target in targets {
    invariant sharing.vacant == vacant_at(site, Int(window.from), daily, done)

    piece = target.piece() else {
      sharing.shares.push(Share { target, daily: [] })
      continue
    }

    (from, until) = (window.days_before(piece.from), window.days_before(piece.until))
    sharing.add_leftover(site, window.from + Day(done), daily[done..from])
    sharing.shares.push(Share { target, daily: copy daily[from..until] })
    proof vacant_joins(site, Int(window.from), daily, done, from)

    // A bill's days all have a tenant, so passing over them loses no vacant usage.
    proof none_is_vacant(site, Int(window.from) + from, daily[from..until], until - from)
    done = until
  }

  sharing.add_leftover(site, window.from + Day(done), daily[done..])
  proof vacant_joins(site, Int(window.from), daily, done, daily.size)
  sharing
}

spec fn days_of(daily: [Int], window: Period, days: Period?) -> [Int] {
  period = days else return []
  if daily.size != window.days() { return [] }
  daily[window.days_before(period.from)..window.days_before(period.until)]
}

fn Sharing.add_leftover(edit self, site: Occupancy, first_day: Day, daily: [Int]) {
  claim @vacant + @elsewhere == old @vacant + old @elsewhere + daily.sum()
  claim @vacant == old @vacant + vacant_at(site, Int(first_day), daily, daily.size)

  for i, used in daily {
    if site.is_let_on(first_day + Day(i)) { @elsewhere += used } else { @vacant += used }
  }
}

// `sites` has who held all the premises that the meters served. The targets of any one of them are
// in order.
pub fn share_out(
  meters: [Meter],
  sites: Map<Text, Occupancy>,
  targets: [Target],
  window: Period,
) -> Sharing {
  require targets.all(
    target => window.covers(target.bill.period.through(target.piece() else target.bill.period))
  )
  proved require every target in targets {
    sites.get(target.premises) is some(site) and is_let_for(site, target.piece())
  }

  // Each target gets exactly one share, as long as some meter served it.
  proved require are_apart(targets) and every target in targets {
    any meter in meters {
      meter.premises_on(target.bill.period.from) == target.premises
    }
  }

  claim every target in targets {
    any share in result.shares { share.target == target }
  }

  claim share_no_day(result.shares)
  claim result.total() == recorded_by(meters, window)
  claim result.vacant == vacant_usage(meters, sites, window)
  claim every share in result.shares {
    targets.has(share.target)
      and is_daily_usage(share.daily, meters, share.target.premises, share.target.piece())
  }

  var sharing = Sharing {}
  usage = deliver(meters, window).entry_list()
  for at, entry in usage {
    invariant sharing.total() == usage[..at].sum(each => each.value.sum())
    invariant share_no_day(sharing.shares)
    invariant every share in sharing.shares {
      every i in at..usage.size { share.target.premises != usage[i].key }
    }

    invariant every target in targets {
      (any share in sharing.shares { share.target == target })
        or any i in at..usage.size { usage[i].key == target.premises }
    }

    invariant sharing.vacant
      == usage[..at].sum(each => vacant_of(each.key, each.value, sites, window))
    invariant every share in sharing.shares {
      targets.has(share.target)
        and is_daily_usage(share.daily, meters, share.target.premises, share.target.piece())
    }

    site = sites.get(entry.key) else panic("a meter's premises are on record")
    own_targets = targets.filter(target => target.premises == entry.key)
    prove are_apart(own_targets)
    part = share_site(site, own_targets, window, entry.value)
    sharing.shares.extend(part.shares)
    sharing.vacant += part.vacant
    sharing.elsewhere += part.elsewhere
  }

  sharing
}
