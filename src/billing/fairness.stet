// What the limit on charging has to make of a customer's bills. This is the spec that pricing.stet
// and settling.stet are proved against, so it shares none of their arithmetic.
import ./comparisons { Comparison, Line, adjustment_of, difference_of }
import ./days { Day, Period }
import ./limit

// A customer's lines of one bill, which meet the limit together. The first has the bill, and the
// others are the later pieces that they keep. A piece of anyone else's bill is a bill by itself.
pub data BillLines { first: Line, later: List<Line> }
  where first.kind is not :split_off
    and later.all(line => is_split_from(line, first))
    and (first.kind is not :lost or first.after.cost == 0)

fn is_split_from(line: Line, first: Line) -> Bool {
  line.kind is :split_off
    and first.kind is :kept(_)
    and line.premises == first.premises
    and first.period.covers(line.period)
    and line.before == limit.as_issued(0, 0)
    and line.after.cost >= 0
}

pub spec fn BillLines.all(self) -> [Line] { [@first] + @later }

pub spec fn BillLines.later_cost(self) -> Int { @later.sum(line => line.after.cost.units) }

pub spec fn BillLines.cost(self) -> Int { @first.after.cost.units + @later_cost() }

// How wrong the bill was, for this customer.
pub spec fn BillLines.error(self) -> Int { @cost() - @first.before.cost.units }

// What they're charged for that, or refunded if it's negative.
pub spec fn BillLines.moved(self) -> Int {
  adjustment_of(@first) + @later.sum(line => adjustment_of(line))
}

// The share of some cents for the period's days from the cutoff on. An odd one is the customer's.
pub spec fn recent_share(cents: Int, period: Period, cutoff: Day) -> Int {
  recent_days = max(Int(period.until) - max(Int(period.from), Int(cutoff)), 0)
  (cents * recent_days).floor_div(Int(period.until) - Int(period.from))
}

pub spec fn BillLines.later_share(self, cutoff: Day) -> Int {
  @later.sum(line => recent_share(line.after.cost.units, line.period, cutoff))
}

// The part of each line's increase that falls on the days from the cutoff on.
pub spec fn BillLines.chargeable(self, cutoff: Day) -> Int {
  recent_share(max(difference_of(@first), 0), @first.period, cutoff) + @later_share(cutoff)
}

// The bill moves no further than it was wrong, and not the wrong way. So nothing that was written
// off it is collected, and it's never refunded more than it was too high.
pub spec fn BillLines.is_fair(self) -> Bool { min(@error(), 0) <= @moved() <= max(@error(), 0) }

// The customer is asked for no more in all than the increases on days inside the limit.
pub spec fn keeps_limit(bills: [BillLines], cutoff: Day) -> Bool {
  bills.sum(bill => bill.moved()) <= bills.sum(bill => bill.chargeable(cutoff))
    and every bill in bills { bill.is_fair() }
}

// What the bill would move by if this case had no limit. A fall is refunded, except for what an
// earlier case wrote off, which was never paid.
pub spec fn BillLines.due(self) -> Int {
  before = @first.before
  least = if @first.kind is :lost { before.charged } else { before.lowest }
  max(@error(), min(@cost(), least.units) - before.charged.units)
}

// The share of that for the days from the cutoff on. Each later piece goes by its own days.
pub spec fn BillLines.due_by_days(self, cutoff: Day) -> Int {
  recent_share(@due() - @later_cost(), @first.period, cutoff) + @later_share(cutoff)
}

// What's due for those days. It's at most their share, but never a refund of more than is due.
pub spec fn BillLines.recently_due(self, cutoff: Day) -> Int {
  by_days = @due_by_days(cutoff)
  found = if @first.period.from < cutoff < @first.period.until {
    @first.recent_change
  } else {
    none
  }

  max(min(by_days, found?.units else by_days), min(@due(), 0))
}

// A refund is made in full, however old it is. A charge is made at least for its recent days.
pub spec fn BillLines.moves_as_due(self, cutoff: Day) -> Bool {
  min(@due(), @recently_due(cutoff)) <= @moved() <= @due()
}

// In all, the customer gets whichever is better for them: every day put right, or just the days
// inside the limit.
pub spec fn is_settled(bills: [BillLines], cutoff: Day) -> Bool {
  bills.sum(bill => bill.moved())
      == min(bills.sum(bill => bill.due()), bills.sum(bill => bill.recently_due(cutoff)))
    and every bill in bills { bill.moves_as_due(cutoff) }
}

// The comparison has just the lines of these bills.
pub spec fn is_made_of(comparison: Comparison, bills: [BillLines]) -> Bool {
  comparison.lines == bills.flat_map(bill => bill.all())
}

pub spec fn follows_limit(comparison: Comparison, cutoff: Day) -> Bool {
  any bills: List<BillLines> {
    is_made_of(comparison, bills) and keeps_limit(bills, cutoff) and is_settled(bills, cutoff)
  }
}

// Whatever the limit is, nobody is left paying more than a bill really came to. If they'd been
// charged its whole cost, they get the whole difference back, and no more.
pub proof fn overcharge_is_refunded(bills: [BillLines], cutoff: Day) {
  require is_settled(bills, cutoff)
  claim every bill in bills {
    bill.first.before.charged.units + bill.moved() <= bill.cost()
  }

  claim every bill in bills {
    if bill.error() <= 0 and bill.first.before.charged == bill.first.before.cost {
      bill.moved() == bill.error()
    }
  }
}
