// Divides what's charged for a cut bill among the pieces that its customer keeps. Later cases take
// each piece as a bill, so a write-off has to stay with the piece whose cost rose.
import ./limit { Standing }
import ./tariffs { Money }

// `on_old_tariff` is what its true usage would cost on the tariff that the bill was on.
pub data Piece { usage: Int, cost: Money, on_old_tariff: Money } where on_old_tariff >= 0

// Divides in proportion to what the pieces cost on the old tariff, or evenly if that's nothing.
fn shares_of(amount: Money, pieces: [Piece]) -> List<Money> {
  require not pieces.is_empty()

  amount.split_by_weights(pieces.map(piece => piece.on_old_tariff.units))
    else amount.split_by_weights(List.filled(pieces.size, 1))
    else panic("there's a piece")
}

// Raises the amounts toward their ceilings, latest first, until they add up to `total`.
fn topped_up(amounts: [Money], total: Money, ceilings: [Money]) -> List<Money> {
  var raised = copy amounts, left = total - amounts.sum(each => each)
  for at in reverse 0..raised.size {
    more = min(left, ceilings[at] - raised[at])
    raised[at] += more
    left -= more
  }

  raised
}

// Gives each piece its share, up to its ceiling. What doesn't fit goes to the latest that have
// room.
fn spread(amount: Money, pieces: [Piece], ceilings: [Money]) -> List<Money> {
  shares = shares_of(amount, pieces)
  topped_up(List.filled_by(pieces.size, at => min(shares[at], ceilings[at])), amount, ceilings)
}

// Where each piece stands, once the bill has moved by `adjustment`.
pub fn divide(bill: Standing, adjustment: Money, pieces: [Piece]) -> List<Standing> {
  (total, costs) = (bill.charged + adjustment, pieces.map(piece => piece.cost))
  carried = spread(min(bill.charged, total), pieces, costs)
  lowest = spread(min(bill.lowest, total), pieces, carried)

  // A new charge is for the pieces whose cost rose, and the limit spares the oldest of those.
  old_costs = shares_of(bill.cost, pieces)
  risen = List.filled_by(
    pieces.size,
    at => min(carried[at] + max(costs[at] - old_costs[at], 0), costs[at]),
  )
  charged = topped_up(topped_up(carried, total, risen), total, costs)

  List.filled_by(pieces.size, at => {
    piece = pieces[at]

    // If a dearer tariff is partly written off, undoing it only refunds what it added.
    is_spared = charged[at] - carried[at] < piece.cost - piece.on_old_tariff
    Standing {
      usage: piece.usage,
      cost: piece.cost,
      charged: charged[at],
      lowest: if is_spared { carried[at] } else { lowest[at] },
    }
  })
}
