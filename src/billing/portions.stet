// Divides what's charged for a cut bill among the pieces that its customer keeps. Later cases take
// each piece as a bill, so a write-off has to stay with the piece whose cost rose.
import ./limit { Standing }
import ./tariffs { Money }

// `on_old_tariff` is what its true usage would cost on the tariff that the bill was on.
pub data Piece { usage: Int, cost: Money, on_old_tariff: Money } where on_old_tariff >= 0

spec fn total(amounts: [Money]) -> Int { amounts.sum(amount => amount.units) }

spec fn old_cost(pieces: [Piece]) -> Int { pieces.sum(piece => piece.on_old_tariff.units) }

spec fn are_within(amounts: [Money], ceilings: [Money]) -> Bool {
  amounts.size == ceilings.size and every i, amount in amounts { amount <= ceilings[i] }
}

// Divides in proportion to what the pieces cost on the old tariff, or evenly if that's nothing.
fn shares_of(amount: Money, pieces: [Piece]) -> List<Money> {
  require not pieces.is_empty()
  claim result.size == pieces.size and total(result) == amount.units
  claim if amount.units <= old_cost(pieces) {
    every i, piece in pieces { result[i] <= piece.on_old_tariff }
  } else {
    every i, piece in pieces { result[i] >= piece.on_old_tariff }
  }

  amount.split_by_weights(pieces.map(piece => piece.on_old_tariff.units))
    else amount.split_by_weights(List.filled(pieces.size, 1))
    else panic("there's a piece")
}

// Raises the amounts toward their ceilings, latest first, until they add up to `target`.
fn topped_up(amounts: [Money], target: Money, ceilings: [Money]) -> List<Money> {
  proved require are_within(amounts, ceilings) and total(amounts) <= target.units
  claim are_within(amounts, result) and are_within(result, ceilings)
  claim total(result) == min(target.units, total(ceilings))

  var raised = copy amounts, left = target - amounts.sum(each => each)
  for at in reverse 0..amounts.size {
    invariant left >= 0 and total(raised) + left.units == target.units
    invariant left == 0 or every i in at..raised.size { raised[i] == ceilings[i] }

    more = min(left, ceilings[at] - raised[at])
    raised[at] += more
    left -= more
  }

  raised
}

// Gives each piece its share, up to its ceiling. What doesn't fit goes to the latest with room.
fn spread(amount: Money, pieces: [Piece], ceilings: [Money]) -> List<Money> {
  proved require ceilings.size == pieces.size and amount.units <= total(ceilings)
  claim are_within(result, ceilings) and total(result) == amount.units
  claim every i, share in shares_of(amount, pieces) { result[i] >= min(share, ceilings[i]) }

  shares = shares_of(amount, pieces)
  topped_up(List.filled_by(pieces.size, at => min(shares[at], ceilings[at])), amount, ceilings)
}

// What a piece would be charged with no limit, if a later case put it back on the old tariff.
spec fn if_undone(now: Standing, piece: Piece) -> Int {
  cost = piece.on_old_tariff.units
  max(cost - (now.cost.units - now.charged.units), min(cost, now.lowest.units))
}

pub proof fn is_what_a_case_would_do(now: Standing, piece: Piece) {
  claim if_undone(now, piece) == now.charged.units + now.change_to(piece.on_old_tariff).units
}

spec fn all_undone(standings: [Standing], pieces: [Piece]) -> Int {
  if standings.size == 0 or pieces.size == 0 { return 0 }
  (s, p) = (standings.size - 1, pieces.size - 1)
  all_undone(standings[..s], pieces[..p]) + if_undone(standings[s], pieces[p])
}

// Where each piece stands, once the bill has moved by `adjustment`.
pub fn divide(bill: Standing, adjustment: Money, pieces: [Piece]) -> List<Standing> {
  proved require bill.charged.units + adjustment.units <= pieces.sum(piece => piece.cost.units)
  claim result.size == pieces.size and every i, piece in pieces {
    result[i].usage == piece.usage and result[i].cost == piece.cost
  }

  claim result.sum(each => each.charged.units) == bill.charged.units + adjustment.units

  // Undoing it refunds no more than it charged, unless the pieces then cost less than that leaves.
  claim all_undone(result, pieces)
    >= min(bill.charged.units + min(adjustment.units, 0), old_cost(pieces))

  (owed, costs) = (bill.charged + adjustment, pieces.map(piece => piece.cost))
  carried = spread(min(bill.charged, owed), pieces, costs)
  lowest = spread(min(bill.lowest, owed), pieces, carried)

  // A new charge is for the pieces whose cost rose, and the limit spares the oldest of those.
  old_costs = shares_of(bill.cost, pieces)
  risen = List.filled_by(
    pieces.size,
    at => min(carried[at] + max(costs[at] - old_costs[at], 0), costs[at]),
  )
  charged = topped_up(topped_up(carried, owed, risen), owed, costs)

  standings = List.filled_by(pieces.size, at => {
    piece = pieces[at]

    // If a dearer tariff is partly written off, undoing it only refunds what it added.
    is_spared = charged[at] - carried[at] < piece.cost - piece.on_old_tariff
    Standing {
      usage: piece.usage,
      cost: piece.cost,
      charged: charged[at],
      lowest: if is_spared { carried[at] } else { lowest[at] },
    }
  })

  // Undone, each piece is still charged its share, or else all that it then costs.
  proof undone_adds_up(standings, pieces, shares_of(min(bill.charged, owed), pieces))
  standings
}

proof fn undone_adds_up(standings: [Standing], pieces: [Piece], shares: [Money]) {
  require standings.size == pieces.size and shares.size == pieces.size
  require every i, piece in pieces {
    if_undone(standings[i], piece) >= min(shares[i].units, piece.on_old_tariff.units)
  }

  claim if every i, piece in pieces { shares[i] <= piece.on_old_tariff } {
    all_undone(standings, pieces) >= total(shares)
  }

  claim if every i, piece in pieces { shares[i] >= piece.on_old_tariff } {
    all_undone(standings, pieces) >= old_cost(pieces)
  }

  if pieces.size > 0 {
    last = pieces.size - 1
    undone_adds_up(standings[..last], pieces[..last], shares[..last])
  }
}
