// Prices that change over time and rise in tiers, and what some days of usage cost under them.
import json { Json }
import ./days { Day, Period }

pub type Money = Decimal(2)

pub type Millionths = Decimal(6)
pub type Price = Millionths where 0 <= it <= 1_000

// A count of whole units, as a meter shows it.
pub type Units = Int where 0 <= it <= 999_999_999

// A tier's threshold is for a period of this many days, and is scaled for any other.
const threshold_days = 30

// The price of each unit beyond `above`, up to the next tier.
pub data Tier { above: Units, price: Price }

pub type Tiers = List<Tier> where are_tiers(it), "must be 1 to 10 tiers, rising from above 0"

fn are_tiers(tiers: [Tier]) -> Bool {
  1 <= tiers.size <= 10
    and tiers[0].above == 0
    and every i in 1..tiers.size { tiers[i - 1].above < tiers[i].above }
}

// The prices from one day until the next change.
pub data Prices { from: Day, daily_charge: Price = 0, tiers: Tiers }

pub type PriceHistory = List<Prices>
  where is_history(it), "must be 1 to 1000 sets of prices, in order of date"

fn is_history(history: [Prices]) -> Bool {
  1 <= history.size <= 1_000
    and every i in 1..history.size { history[i - 1].from < history[i].from }
}

pub data Tariff is Json { prices: PriceHistory }

pub data TierLine { usage: Int, price: Price, amount: Money }

// The part of a bill during which one set of prices applied.
pub data PricedPart is Json { period: Period, daily_charges: Money, tiers: List<TierLine> }

pub spec fn priced_usage(parts: [PricedPart]) -> Int {
  parts.sum(part => part.tiers.sum(line => line.usage))
}

pub fn PricedPart.amount(self) -> Money { @daily_charges + @tiers.sum(line => line.amount) }

// Rounds to the nearest cent, and half a cent up.
fn cost_of(count: Int, price: Price) -> Money {
  Money.units(count.mul_div(price.units, 10_000, :half_up) else panic("a cost fits in an Int"))
}

fn Prices.charge(self, period: Period, usage: Int) -> PricedPart {
  require usage >= 0
  claim result.period == period and result.tiers.sum(line => line.usage) == usage

  var lines = List<TierLine>(), priced = 0
  for at, tier in @tiers {
    invariant priced == lines.sum(line => line.usage) and priced <= usage
    invariant if at == @tiers.size { priced == usage }

    next = @tiers.get(at + 1)
    ceiling = if next is some(higher) {
      higher.above * period.days() / threshold_days
    } else {
      usage
    }

    in_tier = min(usage, ceiling) - priced
    if in_tier > 0 {
      lines.push(TierLine {
        usage: in_tier,
        price: tier.price,
        amount: cost_of(in_tier, tier.price),
      })

      priced += in_tier
    }
  }

  PricedPart { period, daily_charges: cost_of(period.days(), @daily_charge), tiers: lines }
}

// Prices a bill, given each of its days' usage. It's split wherever the prices changed, and each
// part has its own tiers. Returns none if the period begins before the tariff does.
pub fn Tariff.price(self, period: Period, daily: [Int]) -> List<PricedPart>? {
  require daily.size == period.days()
  claim (result is none) == (period.from < @prices[0].from)
  claim if result is some(parts) {
    priced_usage(parts) == daily.sum()
      and parts.sum(part => part.period.days()) == period.days()
      and every part in parts { period.covers(part.period) }
  }

  if period.from < @prices[0].from { return none }
  var parts = List<PricedPart>(), done = 0
  for at, prices in @prices {
    invariant 0 <= done <= daily.size and (at < @prices.size or done == daily.size)
    invariant priced_usage(parts) == daily[..done].sum()
    invariant parts.sum(part => part.period.days()) == done

    end = period.days_before(@prices.get(at + 1)?.from else period.until)
    if end <= done { continue }
    days = Period { from: period.from + Day(done), until: period.from + Day(end) }
    parts.push(prices.charge(days, daily[done..end].sum()))
    done = end
  }

  parts
}

// What a bill would come to, given the usage of each of its parts. A negative usage, as after a
// misreading, is a credit at the first tier's price.
pub fn Tariff.cost(self, period: Period, usage: fn(Period) -> Int) -> Money? {
  parts = try @price(period, List.filled(period.days(), 0))
  parts.sum(part => @reprice(part, usage(part.period)))
}

fn Tariff.reprice(self, part: PricedPart, usage: Int) -> Money {
  prices = @prices.last_where(each => each.from <= part.period.from) else panic("it was priced")
  credit = cost_of(max(-usage, 0), prices.tiers[0].price)
  prices.charge(part.period, max(usage, 0)).amount() - credit
}
