// What all of a case's comparisons add up to.
import ./comparisons { Comparison, adjustment_of, difference_of }
import ./fairness { BillLines, is_made_of }
import ./tariffs { Money }

// `size` decides who may approve, along with the related cases' sizes. It counts every bill's
// error, up or down, even if the limit writes it off.
pub data Totals { size: Money, refunds: Money, charges: Money }

pub fn of(all: [Comparison]) -> Totals {
  claim result.size.units == all.sum(each => each.lines.sum(line => difference_of(line).abs()))
  claim result.charges.units + result.refunds.units
    == all.sum(each => each.lines.sum(line => adjustment_of(line).abs()))
  claim result.charges.units - result.refunds.units
    == all.sum(each => each.lines.sum(line => adjustment_of(line)))

  var sum = Totals { size: 0, refunds: 0, charges: 0 }
  for comparison in all {
    for line in comparison.lines {
      sum.size += line.difference().abs()
      sum.refunds += max(-line.adjustment(), 0)
      sum.charges += max(line.adjustment(), 0)
    }
  }

  sum
}

// So a case's size is at least all the money that moves, with no bill's set against another's.
pub proof fn size_covers_every_bill(comparison: Comparison, bills: [BillLines]) {
  require is_made_of(comparison, bills) and every bill in bills { bill.is_fair() }
  claim comparison.lines.sum(line => difference_of(line).abs())
    >= bills.sum(bill => bill.moved().abs())

  errors_add_up(bills)
}

proof fn errors_add_up(bills: [BillLines]) {
  claim bills.flat_map(bill => bill.all()).sum(line => difference_of(line).abs())
    >= bills.sum(bill => bill.error().abs())

  if bills.last() is some(last) {
    errors_add_up(bills[..bills.size - 1])
    prove last.later.sum(line => difference_of(line).abs()) == last.later_cost()
  }
}
