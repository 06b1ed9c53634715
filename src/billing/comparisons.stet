// One customer's bills as they stood, beside what they should have been.
import ./days { Day, Period }
import ./limit { Standing }
import ./pieces { Line, LineKind }
import ./portions { Piece }
import ./recent
import ./refusals { blocked }
import ./sharing { Share }
import ./supply { Uncorrected }
import ./tariffs { Money, PricedPart, Tariff }

// One line of a comparison. `after` and `parts` are for its piece.
pub data CorrectedBill {
  premises: Text,
  period: Period,
  before: Standing,
  after: Standing,
  parts: List<PricedPart>,

  // How much of its bill's change is on days from the cutoff on, where that's less than their share
  // by days. It only counts on the first line of a bill that straddles the cutoff.
  recent_change: Money? = none,
  kind: LineKind = :whole,
}

pub fn CorrectedBill.piece(self) -> Period? { @kind.piece(@period) }

pub spec fn CorrectedBill.line(self, customer: Text) -> Line {
  Line { premises: @premises, customer, kind: @kind, period: @period, before: @before }
}

// How wrong the bill was.
pub fn CorrectedBill.difference(self) -> Money { @after.cost - @before.cost }

// What the customer is charged for that once the limit is applied, or refunded if it's negative.
pub fn CorrectedBill.adjustment(self) -> Money { @after.charged - @before.charged }

fn CorrectedBill.straddles(self, cutoff: Day) -> Bool { @period.from < cutoff < @period.until }

pub data Comparison { customer: Text, bills: List<CorrectedBill> }

pub fn Comparison.net(self) -> Money { @bills.sum(bill => bill.adjustment()) }

pub spec fn Comparison.has_bill_at(self, site: Text) -> Bool {
  any bill in @bills { bill.premises == site }
}

pub fn Comparison.premises(self) -> List<Text> {
  claim every site: Text { result.has(site) == @has_bill_at(site) }

  Set.of(@bills.map(bill => bill.premises)).keys()
}

pub spec fn difference_of(bill: CorrectedBill) -> Int {
  bill.after.cost.units - bill.before.cost.units
}

pub spec fn adjustment_of(bill: CorrectedBill) -> Int {
  bill.after.charged.units - bill.before.charged.units
}

// What this comparison charges on just the lines that share a day with one of the other's, in
// cents.
pub spec fn Comparison.adjustment_to(self, other: Comparison) -> Int {
  @bills.sum(bill => if other.shares_day_with(bill) { adjustment_of(bill) } else { 0 })
}

spec fn Comparison.shares_day_with(self, bill: CorrectedBill) -> Bool {
  any each in @bills {
    each.premises == bill.premises and each.period.overlaps(bill.period)
  }
}

pub fn Comparison.refunds_bills_of(self, other: Comparison) -> Bool {
  claim result == (@adjustment_to(other) < 0)

  theirs = other.bills.group_by(bill => bill.premises)
  var net: Money = 0
  for at, bill in @bills {
    invariant net.units
      == @bills[..at].sum(each => if other.shares_day_with(each) { adjustment_of(each) } else { 0 })

    is_shared = theirs.get(bill.premises) is some(lines)
      and lines.any(each => each.period.overlaps(bill.period))
    prove is_shared == other.shares_day_with(bill)
    if is_shared { net += bill.adjustment() }
  }

  net < 0
}

// A customer's lines of one bill, which meet the limit together. The first has the bill, and the
// others are the later pieces that they keep. A piece of anyone else's bill is a bill by itself.
pub data BillLines { first: CorrectedBill, later: List<CorrectedBill> }
  where first.kind is not :split_off and later.all(line => line.is_split_from(first))

fn CorrectedBill.is_split_from(self, first: CorrectedBill) -> Bool {
  @kind is :split_off
    and first.kind is :kept(_)
    and @premises == first.premises
    and first.period.covers(@period)
    and @before == limit.as_issued(0, 0)
    and @after.cost >= 0
}

pub spec fn BillLines.all(self) -> [CorrectedBill] { [@first] + @later }

spec fn BillLines.later_cost(self) -> Int { @later.sum(line => line.after.cost.units) }

spec fn BillLines.cost(self) -> Int { @first.after.cost.units + @later_cost() }

// How wrong the bill was, for this customer.
pub spec fn BillLines.error(self) -> Int { @cost() - @first.before.cost.units }

// What they're charged for that, or refunded if it's negative.
pub spec fn BillLines.moved(self) -> Int {
  adjustment_of(@first) + @later.sum(line => adjustment_of(line))
}

// The share of some cents for the period's days from the cutoff on. An odd one is the customer's.
spec fn recent_share(cents: Int, period: Period, cutoff: Day) -> Int {
  recent_days = max(Int(period.until) - max(Int(period.from), Int(cutoff)), 0)
  (cents * recent_days).floor_div(Int(period.until) - Int(period.from))
}

spec fn BillLines.later_share(self, cutoff: Day) -> Int {
  @later.sum(line => recent_share(line.after.cost.units, line.period, cutoff))
}

// The part of each line's increase that falls on the days from the cutoff on.
spec fn BillLines.chargeable(self, cutoff: Day) -> Int {
  recent_share(max(difference_of(@first), 0), @first.period, cutoff) + @later_share(cutoff)
}

// The bill moves no further than it was wrong, and not the wrong way. So nothing that was written
// off it is collected, and it's never refunded more than it was too high.
pub spec fn BillLines.is_fair(self) -> Bool { min(@error(), 0) <= @moved() <= max(@error(), 0) }

// The customer is asked for no more in all than the increases on days inside the limit.
spec fn keeps_limit(bills: [BillLines], cutoff: Day) -> Bool {
  bills.sum(bill => bill.moved()) <= bills.sum(bill => bill.chargeable(cutoff))
    and every bill in bills { bill.is_fair() }
}

// What the bill would move by if this case had no limit. A fall is refunded, except for what an
// earlier case wrote off, which was never paid.
spec fn BillLines.due(self) -> Int {
  before = @first.before
  least = if @first.kind is :lost { before.charged } else { before.lowest }
  max(@error(), min(@cost(), least.units) - before.charged.units)
}

// The share of that for the days from the cutoff on. Each later piece goes by its own days.
spec fn BillLines.due_by_days(self, cutoff: Day) -> Int {
  recent_share(@due() - @later_cost(), @first.period, cutoff) + @later_share(cutoff)
}

// What's due for those days. It's at most their share, but never a refund of more than is due.
spec fn BillLines.recently_due(self, cutoff: Day) -> Int {
  by_days = @due_by_days(cutoff)
  if not (@first.period.from < cutoff < @first.period.until) { return by_days }
  max(min(by_days, @first.recent_change?.units else by_days), min(@due(), 0))
}

// A refund is made in full, however old it is. A charge is made at least for its recent days.
spec fn BillLines.moves_as_due(self, cutoff: Day) -> Bool {
  min(@due(), @recently_due(cutoff)) <= @moved() <= @due()
}

// In all, the customer gets whichever is better for them: every day put right, or just the days
// inside the limit.
pub spec fn is_settled(bills: [BillLines], cutoff: Day) -> Bool {
  bills.sum(bill => bill.moved())
      == min(bills.sum(bill => bill.due()), bills.sum(bill => bill.recently_due(cutoff)))
    and every bill in bills { bill.moves_as_due(cutoff) }
}

// The comparison has just the lines of these bills.
pub spec fn Comparison.is_made_of(self, bills: [BillLines]) -> Bool {
  @bills == bills.flat_map(bill => bill.all())
}

pub spec fn Comparison.follows_limit(self, cutoff: Day) -> Bool {
  any bills: List<BillLines> {
    @is_made_of(bills) and keeps_limit(bills, cutoff) and is_settled(bills, cutoff)
  }
}

// Whatever the limit is, nobody is left paying more than a bill really came to. If they'd been
// charged its whole cost, they get the whole difference back, and no more.
pub proof fn overcharge_is_refunded(bills: [BillLines], cutoff: Day) {
  require is_settled(bills, cutoff)
  claim every bill in bills {
    bill.first.before.charged.units + bill.moved() <= bill.cost()
  }

  claim every bill in bills {
    if bill.error() <= 0 and bill.first.before.charged == bill.first.before.cost {
      bill.moved() == bill.error()
    }
  }
}

pub spec fn CorrectedBill.is_for(self, share: Share) -> Bool {
  @premises == share.target.premises
    and @period == share.target.bill.period
    and @kind == share.target.kind
    and @before == share.target.bill.standing
    and @after.usage == share.daily.sum()
    and tariffs.priced_usage(@parts) == @after.usage
}

// A line with its true usage and cost. What's charged for it has yet to be settled.
fn price(share: Share, known: Map<Text, Tariff>) -> CorrectedBill {
  require share.target.kind is not :lost or share.daily.is_empty()
  claim if succeeds { result.is_for(share) and result.recent_change is none }

  (target, before) = (share.target, share.target.bill.standing)
  period = target.bill.period
  tariff = known.get(target.tariff) else panic("a tenancy's tariff is on record")
  parts: List<PricedPart> = if target.piece() is some(piece) {
    tariff.price(piece, share.daily)
      else fail blocked("no_prices", "tariff {target.tariff} has no prices for {piece.from}")
  } else {
    []
  }

  after = limit.as_issued(share.daily.sum(), parts.sum(part => part.amount()))
  CorrectedBill { premises: target.premises, period, before, after, parts, kind: target.kind }
}

// A bill whose lines have been priced, and what it would change by if there were no limit. It only
// has `pieces` if it's cut.
data PricedBill { lines: BillLines, pieces: List<Piece>, change: limit.Change }

// A piece that the bill's old tariff has no prices for goes by its own cost.
fn as_piece(line: CorrectedBill, share: Share, known: Map<Text, Tariff>) -> Piece {
  parts = if share.target.old_tariff is some(id) and line.piece() is some(days) {
    known[id].price(days, share.daily)
  } else {
    none
  }

  Standing { usage, cost, .. } = line.after
  Piece { usage, cost, on_old_tariff: parts.map(all => all.sum(part => part.amount())) else cost }
}

// The shares are a customer's lines of one bill.
fn price_bill(
  shares: [Share],
  known: Map<Text, Tariff>,
  cutoff: Day,
  uncorrected: Uncorrected,
) -> PricedBill {
  var first = price(shares[0], known)
  later = shares[1..].map(share => price(share, known))
  later_cost = later.sum(line => line.after.cost)
  due = if first.kind is :lost {
    first.before.change_to_nothing()
  } else {
    first.before.change_to(first.after.cost + later_cost)
  }

  var inside = limit.divide(due - later_cost, first.period, cutoff).recent
    + later.sum(line => limit.divide(line.after.cost, line.period, cutoff).recent)
  if first.straddles(cutoff) {
    found = recent.change(shares, known, cutoff, uncorrected)
    if found < inside {
      first.recent_change = found
      inside = found
    }

    inside = max(inside, min(due, 0))
  }

  pieces: List<Piece> = if first.kind is :kept(_) {
    [as_piece(first, shares[0], known)]
      + List.filled_by(later.size, at => as_piece(later[at], shares[at + 1], known))
  } else {
    []
  }

  PricedBill {
    lines: BillLines { first, later },
    pieces,
    change: limit.Change { recent: inside, barred: due - inside },
  }
}

// The bill's lines, once it has moved by this much.
fn PricedBill.settled(self, adjustment: Money) -> BillLines {
  BillLines { first, later } = @lines
  standings = if first.kind is :kept(_) {
    portions.divide(first.before, adjustment, @pieces)
  } else {
    [first.before.corrected(first.after.usage, first.after.cost, adjustment)]
  }

  BillLines {
    first: CorrectedBill { ..first, after: standings[0] },
    later: List.filled_by(later.size, at => CorrectedBill {
      ..later[at],
      after: standings[at + 1],
    }),
  }
}

// Prices one customer's shares, and applies the limit across them. `uncorrected` has the meters as
// they were before the case.
pub fn compare(
  customer: Str,
  shares: [Share],
  known: Map<Text, Tariff>,
  cutoff: Day,
  uncorrected: Uncorrected,
) -> Comparison {
  claim if succeeds { result.customer == customer and result.follows_limit(cutoff) }

  claim if succeeds {
    result.bills.size == shares.size and every i, bill in result.bills { bill.is_for(shares[i]) }
  }

  var priced = List<PricedBill>(), first = 0
  while first < shares.size {
    var end = first + 1
    while shares.get(end)?.target.kind is some(:split_off) { end += 1 }
    priced.push(price_bill(shares[first..end], known, cutoff, uncorrected))
    first = end
  }

  adjustments = limit.settle(priced.map(bill => bill.change))
  var bills = List<CorrectedBill>()
  for at, bill in priced {
    BillLines { first: line, later } = bill.settled(adjustments[at])
    bills.push(line)
    bills.append(later)
  }

  Comparison { customer, bills }
}

// So a case's size is at least all the money that moves, with no bill's set against another's.
pub proof fn size_covers_every_bill(comparison: Comparison, bills: [BillLines]) {
  require comparison.is_made_of(bills) and every bill in bills { bill.is_fair() }
  claim comparison.bills.sum(line => difference_of(line).abs())
    >= bills.sum(bill => bill.moved().abs())
}

// `size` decides who may approve, along with the related cases' sizes. It counts every bill's
// error, up or down, even if the limit writes it off.
pub data Totals { size: Money, refunds: Money, charges: Money }

pub fn totals(comparisons: [Comparison]) -> Totals {
  claim result.size.units
    == comparisons.sum(each => each.bills.sum(bill => difference_of(bill).abs()))
  claim result.charges.units + result.refunds.units
    == comparisons.sum(each => each.bills.sum(bill => adjustment_of(bill).abs()))
  claim result.charges.units - result.refunds.units
    == comparisons.sum(each => each.bills.sum(bill => adjustment_of(bill)))

  var sum = Totals { size: 0, refunds: 0, charges: 0 }
  for comparison in comparisons {
    for bill in comparison.bills {
      sum.size += bill.difference().abs()
      sum.refunds += max(-bill.adjustment(), 0)
      sum.charges += max(bill.adjustment(), 0)
    }
  }

  sum
}
