// Applies the limit across one customer's bills, which gives their comparison.
part proofs/settling

import ./comparisons { Comparison, Line, adjustment_of }
import ./days { Day }
import ./fairness { BillLines, follows_limit, is_settled, keeps_limit }
import ./limit
import ./portions
import ./pricing { PricedBill, are_for, price_bill }
import ./sharing { Share }
import ./supply { CaseMeters }
import ./tariffs { Money, Tariff }

// The two differ at most in what's charged.
spec fn is_priced_as(line: Line, other: Line) -> Bool {
  line == Line { ..other, after: line.after }
    and line.after.usage == other.after.usage
    and line.after.cost == other.after.cost
}

spec fn are_priced_as(bill: BillLines, other: BillLines) -> Bool {
  is_priced_as(bill.first, other.first)
    and bill.later.size == other.later.size
    and every i, line in bill.later { is_priced_as(line, other.later[i]) }
}

// The bill's lines, once it has moved by this much.
fn moved_by(bill: PricedBill, adjustment: Money) -> BillLines {
  proved require bill.lines.first.before.charged.units + adjustment.units <= bill.lines.cost()
  claim are_priced_as(result, bill.lines) and result.moved() == adjustment.units

  BillLines { first, later } = bill.lines
  if bill.pieces.is_empty() {
    after = first.before.corrected(first.after.usage, first.after.cost, adjustment)
    return BillLines { first: Line { ..first, after }, later: [] }
  }

  prove bill.pieces[1..].sum(piece => piece.cost.units) == bill.lines.later_cost()
  standings = portions.divide(first.before, adjustment, bill.pieces)
  rest = List.filled_by(later.size, at => Line { ..later[at], after: standings[at + 1] })
  prove rest.sum(line => adjustment_of(line)) == standings[1..].sum(each => each.charged.units)
  BillLines { first: Line { ..first, after: standings[0] }, later: rest }
}

// Applies the limit across one customer's bills.
fn settle(priced: [PricedBill], cutoff: Day) -> List<BillLines> {
  claim result.size == priced.size
    and every i, bill in result { are_priced_as(bill, priced[i].lines) }
  claim keeps_limit(result, cutoff) and is_settled(result, cutoff)

  changes = priced.map(bill => pricing.change(bill.lines, cutoff))
  adjustments = limit.settle(changes)
  var bills = List<BillLines>()
  for at, bill in priced {
    invariant bills.size == at and every i in 0..at { are_priced_as(bills[i], priced[i].lines) }

    // The bills carry what `limit.settle` returned, which is at most their changes' recent parts.
    invariant bills.sum(each => each.moved()) == adjustments[..at].sum(each => each.units)
    invariant changes[..at].sum(each => each.recent.units)
      <= bills.sum(each => each.chargeable(cutoff))
    invariant changes[..at].sum(each => each.recent.units)
      == bills.sum(each => each.recently_due(cutoff))
    invariant changes[..at].sum(each => each.barred.units)
      == bills.sum(each => each.due()) - bills.sum(each => each.recently_due(cutoff))
    invariant every each in bills { each.is_fair() and each.moves_as_due(cutoff) }

    proof due_is_within_limit(bill.lines, cutoff)
    settled = moved_by(bill, adjustments[at])
    proof same_is_due(settled, bill.lines, cutoff)
    proof due_is_within_limit(settled, cutoff)
    bills.push(settled)
  }

  bills
}

// Prices one customer's shares, and applies the limit across them. Those of one bill are neighbors.
pub fn compare(
  customer: Str,
  shares: [Share],
  known: Map<Text, Tariff>,
  cutoff: Day,
  case_meters: CaseMeters,
) -> Comparison {
  claim if succeeds {
    result.customer == customer and follows_limit(result, cutoff)
  }

  claim if succeeds { are_for(result.lines, shares) }

  by_bill = shares.chunks_by(share => share.target.bill_key())
  settled = settle(by_bill.map(own => price_bill(own, known, cutoff, case_meters)), cutoff)
  var lines = List<Line>()
  for at, bill in settled {
    invariant are_for(lines, by_bill[..at].flat_map(own => own))
    invariant lines == settled[..at].flat_map(each => each.all())

    lines.push(bill.first)
    lines.extend(bill.later)
  }

  Comparison { customer, lines }
}
