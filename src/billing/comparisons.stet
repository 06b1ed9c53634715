// One customer's bills as they stood, beside what they should have been.
import ./days { Day, Period }
import ./limit { Standing }
import ./pieces { Line, LineKind }
import ./recent
import ./refusals { blocked }
import ./sharing { Share }
import ./supply { Supply }
import ./tariffs { Money, PricedPart, Tariff }

// One line of a comparison. `after` and `parts` are for its piece.
pub data CorrectedBill {
  premises: Text,
  period: Period,
  before: Standing,
  after: Standing,
  parts: List<PricedPart>,

  // How much of its change is on days from the cutoff on, where that's less than their share by
  // days. It only counts for a bill that straddles the cutoff, or a later piece of one's own bill.
  recent_change: Money? = none,
  kind: LineKind = :whole,
}

pub fn CorrectedBill.piece(self) -> Period? { @kind.piece(@period) }

pub spec fn CorrectedBill.line(self, customer: Text) -> Line {
  Line { premises: @premises, customer, kind: @kind, period: @period, before: @before }
}

// How wrong the bill was.
pub fn CorrectedBill.difference(self) -> Money { @after.cost - @before.cost }

// What the customer is charged for that once the limit is applied, or refunded if it's negative.
pub fn CorrectedBill.adjustment(self) -> Money { @after.charged - @before.charged }

fn CorrectedBill.straddles(self, cutoff: Day) -> Bool { @period.from < cutoff < @period.until }

pub data Comparison { customer: Text, bills: List<CorrectedBill> }

pub fn Comparison.net(self) -> Money { @bills.sum(bill => bill.adjustment()) }

pub spec fn Comparison.has_bill_at(self, site: Text) -> Bool {
  any bill in @bills { bill.premises == site }
}

pub fn Comparison.premises(self) -> List<Text> {
  claim every site: Text { result.has(site) == @has_bill_at(site) }

  Set.of(@bills.map(bill => bill.premises)).keys()
}

pub spec fn difference_of(bill: CorrectedBill) -> Int {
  bill.after.cost.units - bill.before.cost.units
}

pub spec fn adjustment_of(bill: CorrectedBill) -> Int {
  bill.after.charged.units - bill.before.charged.units
}

// What this comparison charges on just the lines that share a day with one of the other's, in
// cents.
pub spec fn Comparison.adjustment_to(self, other: Comparison) -> Int {
  @bills.sum(bill => if other.shares_day_with(bill) { adjustment_of(bill) } else { 0 })
}

spec fn Comparison.shares_day_with(self, bill: CorrectedBill) -> Bool {
  any each in @bills {
    each.premises == bill.premises and each.period.overlaps(bill.period)
  }
}

pub fn Comparison.refunds_bills_of(self, other: Comparison) -> Bool {
  claim result == (@adjustment_to(other) < 0)

  theirs = other.bills.group_by(bill => bill.premises)
  var net: Money = 0
  for at, bill in @bills {
    invariant net.units
      == @bills[..at].sum(each => if other.shares_day_with(each) { adjustment_of(each) } else { 0 })

    is_shared = theirs.get(bill.premises) is some(lines)
      and lines.any(each => each.period.overlaps(bill.period))
    prove is_shared == other.shares_day_with(bill)
    if is_shared { net += bill.adjustment() }
  }

  net < 0
}

// The part of a bill's increase that falls on the days from the cutoff on, in whole cents.
spec fn chargeable(bill: CorrectedBill, cutoff: Day) -> Int {
  recent_days = max(Int(bill.period.until) - max(Int(bill.period.from), Int(cutoff)), 0)
  max(difference_of(bill), 0) * recent_days / (Int(bill.period.until) - Int(bill.period.from))
}

// The bill moves no further than it was wrong, and not the wrong way.
pub spec fn is_fair(bill: CorrectedBill) -> Bool {
  min(difference_of(bill), 0) <= adjustment_of(bill) <= max(difference_of(bill), 0)
}

// The customer is asked for no more in all than the increases on days inside the limit.
spec fn keeps_limit(bills: [CorrectedBill], cutoff: Day) -> Bool {
  bills.sum(bill => adjustment_of(bill)) <= bills.sum(bill => chargeable(bill, cutoff))
    and every bill in bills { is_fair(bill) }
}

// What the bill would move by if this case had no limit. A fall is refunded, except for what an
// earlier case wrote off, which was never paid.
spec fn due(bill: CorrectedBill) -> Int {
  least = if bill.kind is :lost { bill.before.charged } else { bill.before.lowest }
  floor = min(bill.after.cost.units, least.units)
  max(difference_of(bill), floor - bill.before.charged.units)
}

// The share of that for the days from the cutoff on, with an odd cent for the customer.
spec fn due_by_days(bill: CorrectedBill, cutoff: Day) -> Int {
  recent_days = max(Int(bill.period.until) - max(Int(bill.period.from), Int(cutoff)), 0)
  (due(bill) * recent_days).floor_div(Int(bill.period.until) - Int(bill.period.from))
}

// What's due for those days. It's at most their share, and never a refund of more than is due.
spec fn recently_due(bill: CorrectedBill, cutoff: Day) -> Int {
  by_days = due_by_days(bill, cutoff)
  found = bill.recent_change else return by_days
  if not (bill.period.from < cutoff < bill.period.until or bill.kind is :split_off) {
    return by_days
  }

  min(by_days, max(found.units, min(due(bill), 0)))
}

// A refund is made in full, however old it is. A charge is made at least for its recent days.
spec fn moves_as_due(bill: CorrectedBill, cutoff: Day) -> Bool {
  min(due(bill), recently_due(bill, cutoff)) <= adjustment_of(bill) <= due(bill)
}

// In all, the customer gets whichever is better for them: every day put right, or just the days
// inside the limit.
pub spec fn is_settled(bills: [CorrectedBill], cutoff: Day) -> Bool {
  bills.sum(bill => adjustment_of(bill))
      == min(bills.sum(bill => due(bill)), bills.sum(bill => recently_due(bill, cutoff)))
    and every bill in bills { moves_as_due(bill, cutoff) }
}

pub spec fn Comparison.follows_limit(self, cutoff: Day) -> Bool {
  keeps_limit(@bills, cutoff) and is_settled(@bills, cutoff)
}

// Whatever the limit is, nobody is left paying more than a bill really came to. If they'd been
// charged its whole cost, they get the whole difference back, and no more.
pub proof fn overcharge_is_refunded(bills: [CorrectedBill], cutoff: Day) {
  require is_settled(bills, cutoff)
  claim every bill in bills {
    bill.before.charged.units + adjustment_of(bill) <= bill.after.cost.units
  }

  claim every bill in bills {
    if bill.after.cost <= bill.before.cost and bill.before.charged == bill.before.cost {
      adjustment_of(bill) == difference_of(bill)
    }
  }
}

pub spec fn CorrectedBill.is_for(self, share: Share) -> Bool {
  @premises == share.target.premises
    and @period == share.target.bill.period
    and @kind == share.target.kind
    and @before == share.target.bill.standing
    and @after.usage == share.daily.sum()
    and tariffs.priced_usage(@parts) == @after.usage
}

// Corrects a bill as if there were no limit.
fn price(share: Share, known: Map<Text, Tariff>) -> CorrectedBill {
  require share.target.kind is not :lost or share.daily.is_empty()
  claim if succeeds {
    result.is_for(share) and is_fair(result) and result.recent_change is none
  }

  claim if succeeds { adjustment_of(result) == due(result) }

  (target, before) = (share.target, share.target.bill.standing)
  period = target.bill.period
  tariff = known.get(target.tariff) else panic("a tenancy's tariff is on record")
  parts: List<PricedPart> = if target.piece() is some(piece) {
    tariff.price(piece, share.daily)
      else fail blocked("no_prices", "tariff {target.tariff} has no prices for {piece.from}")
  } else {
    []
  }

  cost = parts.sum(part => part.amount())
  change = if target.kind is :lost { before.change_to_nothing() } else { before.change_to(cost) }
  after = before.corrected(share.daily.sum(), cost, change)
  CorrectedBill { premises: target.premises, period, before, after, parts, kind: target.kind }
}

fn CorrectedBill.by_days(self, cutoff: Day) -> limit.Change {
  limit.divide(@adjustment(), @period, cutoff)
}

// Returns each line's `recent_change`. The billed customer's lines for one bill go together: what
// the first can't give up of its share by days comes off the next.
fn recent_changes(
  shares: [Share],
  bills: [CorrectedBill],
  known: Map<Text, Tariff>,
  cutoff: Day,
  uncorrected: Supply,
) -> List<Money?> {
  claim result.size == bills.size

  var found = List<Money?>.filled(bills.size, none)
  for first, line in bills {
    if line.kind is :split_off { continue }
    var end = first + 1
    while bills.get(end)?.kind is some(:split_off) { end += 1 }
    if end == first + 1 and not line.straddles(cutoff) { continue }

    var excess = bills[first..end].sum(bill => bill.by_days(cutoff).recent)
      - recent.change(shares[first..end], known, cutoff, uncorrected)
    for at in first..end {
      if excess <= 0 { break }
      share = bills[at].by_days(cutoff).recent
      found[at] = share - excess
      excess -= share - min(bills[at].adjustment(), 0)
    }
  }

  found
}

fn CorrectedBill.change(self, cutoff: Day) -> limit.Change {
  proved require is_fair(self) and adjustment_of(self) == due(self)
  claim result.recent.units == recently_due(self, cutoff)
  claim result.recent.units + result.barred.units == adjustment_of(self)
  claim min(adjustment_of(self), 0) <= result.recent.units <= max(adjustment_of(self), 0)
  claim result.recent.units <= chargeable(self, cutoff)

  by_days = @by_days(cutoff)
  found = @recent_change else return by_days
  if not @straddles(cutoff) and @kind is not :split_off { return by_days }
  inside = min(by_days.recent, max(found, min(@adjustment(), 0)))
  limit.Change { recent: inside, barred: @adjustment() - inside }
}

// Prices one customer's shares, and applies the limit across them. `uncorrected` has the meters as
// they were before the case.
pub fn compare(
  customer: Str,
  shares: [Share],
  known: Map<Text, Tariff>,
  cutoff: Day,
  uncorrected: Supply,
) -> Comparison {
  claim if succeeds { result.customer == customer and result.follows_limit(cutoff) }

  claim if succeeds {
    result.bills.size == shares.size and every i, bill in result.bills { bill.is_for(shares[i]) }
  }

  priced = shares.map(share => price(share, known))
  found = recent_changes(shares, priced, known, cutoff, uncorrected)
  unlimited =
    List.filled_by(priced.size, at => CorrectedBill { ..priced[at], recent_change: found[at] })
  changes = unlimited.map(bill => bill.change(cutoff))
  adjustments = limit.settle(changes)
  var bills = List<CorrectedBill>()
  for at, bill in unlimited {
    invariant bills.size == at
      and every i in 0..at { bills[i].is_for(shares[i]) and is_fair(bills[i]) }

    // The bills carry what `settle` returned, which is at most the recent parts of their changes.
    invariant bills.sum(each => adjustment_of(each)) == adjustments[..at].sum(each => each.units)
    invariant changes[..at].sum(each => each.recent.units)
      <= bills.sum(each => chargeable(each, cutoff))
    invariant changes[..at].sum(each => each.recent.units)
      == bills.sum(each => recently_due(each, cutoff))
    invariant changes[..at].sum(each => each.barred.units)
      == bills.sum(each => due(each)) - bills.sum(each => recently_due(each, cutoff))
    invariant every each in bills { moves_as_due(each, cutoff) }

    after = bill.before.corrected(bill.after.usage, bill.after.cost, adjustments[at])
    bills.push(CorrectedBill { ..bill, after })
  }

  Comparison { customer, bills }
}

// `size` decides who may approve, along with the related cases' sizes. It counts every bill's
// error, up or down, even if the limit writes it off.
pub data Totals { size: Money, refunds: Money, charges: Money }

pub fn totals(comparisons: [Comparison]) -> Totals {
  claim result.size.units
    == comparisons.sum(each => each.bills.sum(bill => difference_of(bill).abs()))
  claim result.charges.units + result.refunds.units
    == comparisons.sum(each => each.bills.sum(bill => adjustment_of(bill).abs()))
  claim result.charges.units - result.refunds.units
    == comparisons.sum(each => each.bills.sum(bill => adjustment_of(bill)))
  claim if every each in comparisons {
    every bill in each.bills { is_fair(bill) }
  } {
    result.size.units >= result.charges.units + result.refunds.units
  }

  var sum = Totals { size: 0, refunds: 0, charges: 0 }
  for comparison in comparisons {
    for bill in comparison.bills {
      sum.size += bill.difference().abs()
      sum.refunds += max(-bill.adjustment(), 0)
      sum.charges += max(bill.adjustment(), 0)
    }
  }

  sum
}
