// One customer's bills as they stood, beside what they should have been.
import server/store
import ./days { Day, Period }
import ./limit { Standing }
import ./pieces { LineKind, Subject }
import ./tariffs { Money, PricedPart }

// One line of a comparison. `after` and `parts` are for its piece.
pub data Line {
  premises: Text,
  period: Period,
  before: Standing,
  after: Standing,
  parts: List<PricedPart>,

  // How much of its bill's change is on days from the cutoff on, where that's less than their share
  // by days. It only counts on the first line of a bill that straddles the cutoff.
  recent_change: Money? = none,
  kind: LineKind = :whole,
}

pub fn Line.piece(self) -> Period? { @kind.piece(@period) }

pub spec fn Line.subject(self, customer: Text) -> Subject {
  Subject { premises: @premises, customer, kind: @kind, period: @period, before: @before }
}

// How wrong it was.
pub fn Line.difference(self) -> Money { @after.cost - @before.cost }

// What the customer is charged for that once the limit is applied, or refunded if it's negative.
pub fn Line.adjustment(self) -> Money { @after.charged - @before.charged }

pub fn Line.straddles(self, cutoff: Day) -> Bool { @period.from < cutoff < @period.until }

pub data Comparison { customer: Text, lines: List<Line> }
pub Comparison is store.Row { lines as "bills" }

pub fn Comparison.net(self) -> Money { @lines.sum(line => line.adjustment()) }

pub spec fn Comparison.has_line_at(self, site: Text) -> Bool {
  any line in @lines { line.premises == site }
}

pub fn Comparison.premises(self) -> List<Text> {
  claim every site: Text { result.has(site) == @has_line_at(site) }

  Set.of(@lines.map(line => line.premises)).keys()
}

pub spec fn difference_of(line: Line) -> Int { line.after.cost.units - line.before.cost.units }

pub spec fn adjustment_of(line: Line) -> Int {
  line.after.charged.units - line.before.charged.units
}
