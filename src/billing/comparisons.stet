// One customer's bills as they stood, beside what they should have been.
import server/store
import ./days { Day, Period }
import ./limit { Standing }
import ./pieces { Subject, LineKind }
import ./portions { Piece }
import ./recent
import ./refusals { blocked }
import ./sharing { Share }
import ./supply { CaseMeters }
import ./tariffs { Money, PricedPart, Tariff }

// One line of a comparison. `after` and `parts` are for its piece.
pub data Line {
  premises: Text,
  period: Period,
  before: Standing,
  after: Standing,
  parts: List<PricedPart>,

  // How much of its bill's change is on days from the cutoff on, where that's less than their share
  // by days. It only counts on the first line of a bill that straddles the cutoff.
  recent_change: Money? = none,
  kind: LineKind = :whole,
}

pub fn Line.piece(self) -> Period? { @kind.piece(@period) }

pub spec fn Line.subject(self, customer: Text) -> Subject {
  Subject { premises: @premises, customer, kind: @kind, period: @period, before: @before }
}

// How wrong it was.
pub fn Line.difference(self) -> Money { @after.cost - @before.cost }

// What the customer is charged for that once the limit is applied, or refunded if it's negative.
pub fn Line.adjustment(self) -> Money { @after.charged - @before.charged }

fn Line.straddles(self, cutoff: Day) -> Bool { @period.from < cutoff < @period.until }

pub data Comparison { customer: Text, lines: List<Line> }
pub Comparison is store.Row { lines as "bills" }

pub fn Comparison.net(self) -> Money { @lines.sum(line => line.adjustment()) }

pub spec fn Comparison.has_line_at(self, site: Text) -> Bool {
  any line in @lines { line.premises == site }
}

pub fn Comparison.premises(self) -> List<Text> {
  claim every site: Text { result.has(site) == @has_line_at(site) }

  Set.of(@lines.map(line => line.premises)).keys()
}

pub spec fn difference_of(line: Line) -> Int { line.after.cost.units - line.before.cost.units }

pub spec fn adjustment_of(line: Line) -> Int {
  line.after.charged.units - line.before.charged.units
}

// A customer's lines of one bill, which meet the limit together. The first has the bill, and the
// others are the later pieces that they keep. A piece of anyone else's bill is a bill by itself.
pub data BillLines { first: Line, later: List<Line> }
  where first.kind is not :split_off
    and later.all(line => line.is_split_from(first))
    and (first.kind is not :lost or first.after.cost == 0)

fn Line.is_split_from(self, first: Line) -> Bool {
  @kind is :split_off
    and first.kind is :kept(_)
    and @premises == first.premises
    and first.period.covers(@period)
    and @before == limit.as_issued(0, 0)
    and @after.cost >= 0
}

pub spec fn BillLines.all(self) -> [Line] { [@first] + @later }

pub spec fn BillLines.later_cost(self) -> Int { @later.sum(line => line.after.cost.units) }

spec fn BillLines.cost(self) -> Int { @first.after.cost.units + @later_cost() }

// How wrong the bill was, for this customer.
pub spec fn BillLines.error(self) -> Int { @cost() - @first.before.cost.units }

// What they're charged for that, or refunded if it's negative.
pub spec fn BillLines.moved(self) -> Int {
  adjustment_of(@first) + @later.sum(line => adjustment_of(line))
}

// The share of some cents for the period's days from the cutoff on. An odd one is the customer's.
spec fn recent_share(cents: Int, period: Period, cutoff: Day) -> Int {
  recent_days = max(Int(period.until) - max(Int(period.from), Int(cutoff)), 0)
  (cents * recent_days).floor_div(Int(period.until) - Int(period.from))
}

spec fn BillLines.later_share(self, cutoff: Day) -> Int {
  @later.sum(line => recent_share(line.after.cost.units, line.period, cutoff))
}

// The part of each line's increase that falls on the days from the cutoff on.
spec fn BillLines.chargeable(self, cutoff: Day) -> Int {
  recent_share(max(difference_of(@first), 0), @first.period, cutoff) + @later_share(cutoff)
}

// The bill moves no further than it was wrong, and not the wrong way. So nothing that was written
// off it is collected, and it's never refunded more than it was too high.
pub spec fn BillLines.is_fair(self) -> Bool { min(@error(), 0) <= @moved() <= max(@error(), 0) }

// The customer is asked for no more in all than the increases on days inside the limit.
spec fn keeps_limit(bills: [BillLines], cutoff: Day) -> Bool {
  bills.sum(bill => bill.moved()) <= bills.sum(bill => bill.chargeable(cutoff))
    and every bill in bills { bill.is_fair() }
}

// What the bill would move by if this case had no limit. A fall is refunded, except for what an
// earlier case wrote off, which was never paid.
spec fn BillLines.due(self) -> Int {
  before = @first.before
  least = if @first.kind is :lost { before.charged } else { before.lowest }
  max(@error(), min(@cost(), least.units) - before.charged.units)
}

// The share of that for the days from the cutoff on. Each later piece goes by its own days.
spec fn BillLines.due_by_days(self, cutoff: Day) -> Int {
  recent_share(@due() - @later_cost(), @first.period, cutoff) + @later_share(cutoff)
}

// What's due for those days. It's at most their share, but never a refund of more than is due.
spec fn BillLines.recently_due(self, cutoff: Day) -> Int {
  by_days = @due_by_days(cutoff)
  found = if @first.period.from < cutoff < @first.period.until {
    @first.recent_change
  } else {
    none
  }

  max(min(by_days, found?.units else by_days), min(@due(), 0))
}

// A refund is made in full, however old it is. A charge is made at least for its recent days.
spec fn BillLines.moves_as_due(self, cutoff: Day) -> Bool {
  min(@due(), @recently_due(cutoff)) <= @moved() <= @due()
}

// In all, the customer gets whichever is better for them: every day put right, or just the days
// inside the limit.
pub spec fn is_settled(bills: [BillLines], cutoff: Day) -> Bool {
  bills.sum(bill => bill.moved())
      == min(bills.sum(bill => bill.due()), bills.sum(bill => bill.recently_due(cutoff)))
    and every bill in bills { bill.moves_as_due(cutoff) }
}

// The comparison has just the lines of these bills.
pub spec fn Comparison.is_made_of(self, bills: [BillLines]) -> Bool {
  @lines == bills.flat_map(bill => bill.all())
}

pub spec fn Comparison.follows_limit(self, cutoff: Day) -> Bool {
  any bills: List<BillLines> {
    @is_made_of(bills) and keeps_limit(bills, cutoff) and is_settled(bills, cutoff)
  }
}

// Whatever the limit is, nobody is left paying more than a bill really came to. If they'd been
// charged its whole cost, they get the whole difference back, and no more.
pub proof fn overcharge_is_refunded(bills: [BillLines], cutoff: Day) {
  require is_settled(bills, cutoff)
  claim every bill in bills {
    bill.first.before.charged.units + bill.moved() <= bill.cost()
  }

  claim every bill in bills {
    if bill.error() <= 0 and bill.first.before.charged == bill.first.before.cost {
      bill.moved() == bill.error()
    }
  }
}

pub spec fn Line.is_for(self, share: Share) -> Bool {
  @premises == share.target.premises
    and @period == share.target.bill.period
    and @kind == share.target.kind
    and @before == share.target.bill.standing
    and @after.usage == share.daily.sum()
    and tariffs.priced_usage(@parts) == @after.usage
}

// A line with its true usage and cost. What's charged for it has yet to be settled.
fn price(share: Share, known: Map<Text, Tariff>) -> Line {
  require share.target.kind is not :lost or share.daily.is_empty()
  claim if succeeds { result.is_for(share) and result.recent_change is none }

  (target, before) = (share.target, share.target.bill.standing)
  period = target.bill.period
  tariff = known.get(target.tariff) else panic("a tenancy's tariff is on record")
  parts: List<PricedPart> = if target.piece() is some(piece) {
    tariff.price(piece, share.daily)
      else fail blocked("no_prices", "tariff {target.tariff} has no prices for {piece.from}")
  } else {
    []
  }

  after = limit.as_issued(share.daily.sum(), parts.sum(part => part.amount()))
  Line { premises: target.premises, period, before, after, parts, kind: target.kind }
}

fn BillLines.unlimited(self) -> Money {
  claim result.units == @due()

  if @first.kind is :lost { return @first.before.change_to_nothing() }
  @first.before.change_to(@first.after.cost + @later.sum(line => line.after.cost))
}

fn BillLines.by_days(self, cutoff: Day) -> Money {
  claim result.units == @due_by_days(cutoff)

  var rest = @unlimited(), share: Money = 0
  for at, line in @later {
    invariant rest.units == @due() - @later[..at].sum(each => each.after.cost.units)
    invariant share.units
      == @later[..at].sum(each => recent_share(each.after.cost.units, each.period, cutoff))

    rest -= line.after.cost
    share += limit.divide(line.after.cost, line.period, cutoff).recent
  }

  share + limit.divide(rest, @first.period, cutoff).recent
}

// What the bill would change by if there were no limit.
fn BillLines.change(self, cutoff: Day) -> limit.Change {
  claim result.recent.units == @recently_due(cutoff)
  claim result.recent.units + result.barred.units == @due()

  (due, by_days) = (@unlimited(), @by_days(cutoff))
  found = if @first.straddles(cutoff) { @first.recent_change } else { none }
  inside = max(min(by_days, found else by_days), min(due, 0))
  limit.Change { recent: inside, barred: due - inside }
}

proof fn due_is_within_limit(bill: BillLines, cutoff: Day) {
  claim min(bill.error(), 0) <= bill.due() <= max(bill.error(), 0)
  claim bill.first.before.charged.units + bill.due() <= bill.cost()
  claim bill.recently_due(cutoff) <= bill.chargeable(cutoff)
}

// A bill whose charge has yet to be settled. It only has `pieces` if it's cut, or is itself a
// piece and changes its tariff.
type PricedBill { lines: BillLines, pieces: List<Piece> }
  claim if @pieces.is_empty() {
    @lines.later.is_empty()
  } else {
    @pieces.size == @lines.later.size + 1
      and @lines.first.has_piece(@pieces[0])
      and every i, line in @lines.later { line.has_piece(@pieces[i + 1]) }
  }

spec fn Line.has_piece(self, piece: Piece) -> Bool {
  piece.usage == @after.usage and piece.cost == @after.cost
}

spec fn BillLines.are_for(self, shares: [Share], from: Int, until: Int) -> Bool {
  0 <= from
    and from + @later.size + 1 == until
    and until <= shares.size
    and @first.is_for(shares[from])
    and every i, line in @later { line.is_for(shares[from + 1 + i]) }
}

// A piece that the bill's old tariff has no prices for goes by its own cost.
fn as_piece(line: Line, share: Share, known: Map<Text, Tariff>) -> Piece {
  claim line.has_piece(result)

  parts = if share.target.old_tariff is some(id) and line.piece() is some(days) {
    known[id].price(days, share.daily)
  } else {
    none
  }

  Standing { usage, cost, .. } = line.after
  Piece { usage, cost, on_old_tariff: parts.map(all => all.sum(part => part.amount())) else cost }
}

// The shares are a customer's lines of one bill.
fn price_bill(
  shares: [Share],
  known: Map<Text, Tariff>,
  cutoff: Day,
  case_meters: CaseMeters,
) -> PricedBill {
  claim if succeeds { result.lines.are_for(shares, 0, shares.size) }

  var first = price(shares[0], known)
  later = shares[1..].map(share => price(share, known))
  if first.straddles(cutoff) {
    found = recent.change(shares, known, cutoff, case_meters)
    if found < (BillLines { first, later }).by_days(cutoff) { first.recent_change = found }
  }

  target = shares[0].target
  is_repriced_piece =
    first.kind is :whole and target.bill.is_piece() and target.old_tariff is not none
  pieces: List<Piece> = if first.kind is :kept(_) or is_repriced_piece {
    [as_piece(first, shares[0], known)]
      + List.filled_by(later.size, at => as_piece(later[at], shares[at + 1], known))
  } else {
    []
  }

  PricedBill { lines: BillLines { first, later }, pieces }
}

// The two differ at most in what's charged.
spec fn Line.is_priced_as(self, other: Line) -> Bool {
  self == Line { ..other, after: @after }
    and @after.usage == other.after.usage
    and @after.cost == other.after.cost
}

spec fn BillLines.are_priced_as(self, other: BillLines) -> Bool {
  @first.is_priced_as(other.first)
    and @later.size == other.later.size
    and every i, line in @later { line.is_priced_as(other.later[i]) }
}

proof fn same_is_due(a: BillLines, b: BillLines, cutoff: Day) {
  require a.are_priced_as(b)
  claim a.later_cost() == b.later_cost() and a.later_share(cutoff) == b.later_share(cutoff)
  claim a.due() == b.due() and a.recently_due(cutoff) == b.recently_due(cutoff)
}

// The bill's lines, once it has moved by this much.
fn PricedBill.settled(self, adjustment: Money) -> BillLines {
  proved require @lines.first.before.charged.units + adjustment.units <= @lines.cost()
  claim result.are_priced_as(@lines) and result.moved() == adjustment.units

  BillLines { first, later } = @lines
  if @pieces.is_empty() {
    after = first.before.corrected(first.after.usage, first.after.cost, adjustment)
    return BillLines { first: Line { ..first, after }, later: [] }
  }

  prove @pieces[1..].sum(piece => piece.cost.units) == @lines.later_cost()
  standings = portions.divide(first.before, adjustment, @pieces)
  rest = List.filled_by(later.size, at => Line { ..later[at], after: standings[at + 1] })
  prove rest.sum(line => adjustment_of(line)) == standings[1..].sum(each => each.charged.units)
  BillLines { first: Line { ..first, after: standings[0] }, later: rest }
}

// Applies the limit across one customer's bills.
fn settle(priced: [PricedBill], cutoff: Day) -> List<BillLines> {
  claim result.size == priced.size
    and every i, bill in result { bill.are_priced_as(priced[i].lines) }
  claim keeps_limit(result, cutoff) and is_settled(result, cutoff)

  changes = priced.map(bill => bill.lines.change(cutoff))
  adjustments = limit.settle(changes)
  var bills = List<BillLines>()
  for at, bill in priced {
    invariant bills.size == at and every i in 0..at { bills[i].are_priced_as(priced[i].lines) }

    // The bills carry what `limit.settle` returned, which is at most their changes' recent parts.
    invariant bills.sum(each => each.moved()) == adjustments[..at].sum(each => each.units)
    invariant changes[..at].sum(each => each.recent.units)
      <= bills.sum(each => each.chargeable(cutoff))
    invariant changes[..at].sum(each => each.recent.units)
      == bills.sum(each => each.recently_due(cutoff))
    invariant changes[..at].sum(each => each.barred.units)
      == bills.sum(each => each.due()) - bills.sum(each => each.recently_due(cutoff))
    invariant every each in bills { each.is_fair() and each.moves_as_due(cutoff) }

    proof due_is_within_limit(bill.lines, cutoff)
    settled = bill.settled(adjustments[at])
    proof same_is_due(settled, bill.lines, cutoff)
    proof due_is_within_limit(settled, cutoff)
    bills.push(settled)
  }

  bills
}

// Prices one customer's shares, and applies the limit across them.
pub fn compare(
  customer: Str,
  shares: [Share],
  known: Map<Text, Tariff>,
  cutoff: Day,
  case_meters: CaseMeters,
) -> Comparison {
  claim if succeeds { result.customer == customer and result.follows_limit(cutoff) }

  claim if succeeds {
    result.lines.size == shares.size and every i, line in result.lines { line.is_for(shares[i]) }
  }

  var priced = List<PricedBill>(), first = 0
  spec var starts: [Int] = [0]
  while first < shares.size {
    invariant starts.size == priced.size + 1 and starts[0] == 0 and starts[priced.size] == first
    invariant every i, bill in priced { bill.lines.are_for(shares, starts[i], starts[i + 1]) }

    var end = first + 1
    while shares.get(end)?.target.kind is some(:split_off) { end += 1 }
    priced.push(price_bill(shares[first..end], known, cutoff, case_meters))
    first = end
    spec starts = starts + [end]
  }

  settled = settle(priced, cutoff)
  var lines = List<Line>()
  for at, bill in settled {
    invariant lines.size == starts[at] and every i, line in lines { line.is_for(shares[i]) }
    invariant lines == settled[..at].flat_map(each => each.all())

    prove bill.are_for(shares, starts[at], starts[at + 1])
    lines.push(bill.first)
    lines.extend(bill.later)
  }

  Comparison { customer, lines }
}
