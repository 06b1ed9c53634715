// Whether a later case refunded what a customer appealed, and so can uphold the appeal.
import ./comparisons { Comparison, Line, adjustment_of }
import ./tariffs { Money }

spec fn is_appealed(line: Line, appealed: Comparison) -> Bool {
  any each in appealed.lines {
    each.premises == line.premises and each.period.overlaps(line.period)
  }
}

// What the later comparison charges on just the lines that share a day with an appealed one, in
// cents.
pub spec fn adjustment_to(later: Comparison, appealed: Comparison) -> Int {
  later.lines.sum(line => if is_appealed(line, appealed) { adjustment_of(line) } else { 0 })
}

pub fn refunds(later: Comparison, appealed: Comparison) -> Bool {
  claim result == (adjustment_to(later, appealed) < 0)

  by_premises = appealed.lines.group_by(line => line.premises)
  var net: Money = 0
  for at, line in later.lines {
    invariant net.units == later.lines[..at].sum(each => if is_appealed(each, appealed) {
      adjustment_of(each)
    } else {
      0
    })

    is_shared = by_premises.get(line.premises) is some(there)
      and there.any(each => each.period.overlaps(line.period))
    prove is_shared == is_appealed(line, appealed)
    if is_shared { net += line.adjustment() }
  }

  net < 0
}
