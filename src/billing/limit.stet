// The limit on charging for the past. The cutoff is the oldest day that may still be charged for.
import ./days { Day, Period }
import ./tariffs { Money }

// Where a bill stands. `cost` is what its usage comes to, and `charged` is what the customer has
// been asked for, which is less if the limit has written some off. If the cost falls, they're
// refunded down to `lowest` before the write-off shrinks. For an issued bill, that's the least that
// `charged` has ever been. A piece's may be higher, since portions.stet sets it afresh.
pub data Standing { usage: Int, cost: Money, charged: Money, lowest: Money }
  where lowest <= charged <= cost

pub fn as_issued(usage: Int, amount: Money) -> Standing {
  Standing { usage, cost: amount, charged: amount, lowest: amount }
}

// How much more the customer would owe if the bill came to `cost`, before the limit is applied
// again. What an earlier case wrote off stays written off, but isn't paid out if the cost falls
// back.
pub fn Standing.change_to(self, cost: Money) -> Money {
  claim if cost >= @cost { result == cost - @cost } else { cost - @cost <= result <= 0 }
  claim @charged + result <= cost
  claim @charged + result >= min(cost, @lowest)

  written_off = @cost - @charged
  max(cost - written_off, min(cost, @lowest)) - @charged
}

// The same, for a bill that was never theirs at all. They get back just what they were charged.
pub fn Standing.change_to_nothing(self) -> Money { max(-@cost, min(-@charged, 0)) }

pub fn Standing.corrected(self, usage: Int, cost: Money, adjustment: Money) -> Standing {
  charged = @charged + adjustment
  Standing { usage, cost, charged, lowest: min(@lowest, charged) }
}

// A change to one bill, divided between its days from the cutoff on, and its days before.
pub data Change { recent: Money, barred: Money }

// Divides by the number of days. An odd cent goes the customer's way.
pub fn divide(change: Money, period: Period, cutoff: Day) -> Change {
  claim result.recent + result.barred == change
  claim if period.until <= cutoff { result.recent == 0 }
  claim if cutoff <= period.from { result.barred == 0 }
  claim if change >= 0 { 0 <= result.recent <= change } else { change <= result.recent <= 0 }
  spec recent_count = max(Int(period.until) - max(Int(period.from), Int(cutoff)), 0)
  claim result.recent.units
    == (change.units * recent_count).floor_div(Int(period.until) - Int(period.from))
  claim if period.has(cutoff) {
    result.recent.units * period.days()
      <= change.units * (Int(period.until) - Int(cutoff))
      < (result.recent.units + 1) * period.days()
  }

  recent_days = period.days() - period.days_before(cutoff)
  cents = change.units.mul_div(recent_days, period.days(), :floor) else panic("a share fits")
  Change { recent: Money.units(cents), barred: change - Money.units(cents) }
}

// Returns the adjustment to each of one customer's bills. Recent days are settled in full. For the
// days before the cutoff, an overcharge is refunded, and an undercharge is only set against such a
// refund, in the order given. The rest is written off.
pub fn settle(changes: [Change]) -> List<Money> {
  claim result.size == changes.size
  claim result.sum(each => each.units)
    == changes.sum(each => each.recent.units) + min(changes.sum(each => each.barred.units), 0)
  claim every i, change in changes {
    change.recent + min(change.barred, 0) <= result[i] <= change.recent + change.barred
  }

  overpaid = changes.sum(change => max(-change.barred.units, 0))
  var adjustments = List<Money>(), left = overpaid
  for at, change in changes {
    invariant adjustments.size == at
    invariant left == max(overpaid - changes[..at].sum(each => max(each.barred.units, 0)), 0)
    invariant adjustments.sum(each => each.units) - (overpaid - left)
      == changes[..at].sum(each => each.recent.units)
        - changes[..at].sum(each => max(-each.barred.units, 0))
    invariant changes[..at].sum(each => each.barred.units)
      == changes[..at].sum(each => max(each.barred.units, 0))
        - changes[..at].sum(each => max(-each.barred.units, 0))
    invariant every i in 0..at {
      changes[i].recent + min(changes[i].barred, 0)
        <= adjustments[i]
        <= changes[i].recent + changes[i].barred
    }

    allowed = min(change.barred.units, left)
    left -= max(allowed, 0)
    adjustments.push(change.recent + Money.units(allowed))
  }

  adjustments
}
