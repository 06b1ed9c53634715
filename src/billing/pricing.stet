// What a customer's lines of one bill truly cost, and how much of the change is inside the limit.
import ./comparisons { Line }
import ./days { Day }
import ./fairness { BillLines, recent_share }
import ./limit { Standing }
import ./portions { Piece }
import ./recent
import ./refusals { blocked }
import ./sharing { Share, Target }
import ./supply { CaseMeters }
import ./tariffs { Money, PricedPart, Tariff }

pub spec fn is_for(line: Line, share: Share) -> Bool {
  line.premises == share.target.premises
    and line.period == share.target.bill.period
    and line.kind == share.target.kind
    and line.before == share.target.bill.standing
    and line.after.usage == share.daily.sum()
    and tariffs.priced_usage(line.parts) == line.after.usage
}

// A line with its true usage and cost. What's charged for it has yet to be settled.
fn price(share: Share, known: Map<Text, Tariff>) -> Line {
  require share.target.kind is not :lost or share.daily.is_empty()
  claim if succeeds { is_for(result, share) and result.recent_change is none }

  (target, before) = (share.target, share.target.bill.standing)
  period = target.bill.period
  tariff = known.get(target.tariff) else panic("a tenancy's tariff is on record")
  parts: List<PricedPart> = if target.piece() is some(piece) {
    tariff.price(piece, share.daily)
      else fail blocked("no_prices", "tariff {target.tariff} has no prices for {piece.from}")
  } else {
    []
  }

  after = limit.as_issued(share.daily.sum(), parts.sum(part => part.amount()))
  Line { premises: target.premises, period, before, after, parts, kind: target.kind }
}

// A bill whose charge has yet to be settled. It only has `pieces` if it `is_settled_as_pieces`.
pub type PricedBill { pub readonly lines: BillLines, pub readonly pieces: List<Piece> }
  claim if @pieces.is_empty() {
    @lines.later.is_empty()
  } else {
    @pieces.size == @lines.later.size + 1
      and has_piece(@lines.first, @pieces[0])
      and every i, line in @lines.later { has_piece(line, @pieces[i + 1]) }
  }

pub spec fn has_piece(line: Line, piece: Piece) -> Bool {
  piece.usage == line.after.usage and piece.cost == line.after.cost
}

pub spec fn are_for(lines: [Line], shares: [Share]) -> Bool {
  lines.size == shares.size and every i, line in lines { is_for(line, shares[i]) }
}

// A piece that the bill's old tariff has no prices for goes by its own cost.
fn as_piece(line: Line, share: Share, known: Map<Text, Tariff>) -> Piece {
  claim has_piece(line, result)

  parts = if share.target.old_tariff is some(id) and line.piece() is some(days) {
    known[id].price(days, share.daily)
  } else {
    none
  }

  Standing { usage, cost, .. } = line.after
  Piece { usage, cost, on_old_tariff: parts.map(all => all.sum(part => part.amount())) else cost }
}

// Whether `portions.divide` says where the bill with this first line will stand. A cut bill needs
// that. So does a whole piece that changes its tariff, since if a dearer one is written off,
// undoing it mustn't refund what an earlier case charged. A whole issued bill gets no such care,
// which is an exception to rule 9 in NOTES.md.
fn is_settled_as_pieces(first: Target) -> Bool {
  match first.kind {
    :kept(_) => true
    :whole => first.bill.is_piece() and first.old_tariff is not none
    :lost | :split_off | :gained => false
  }
}

// The shares are a customer's lines of one bill.
pub fn price_bill(
  shares: [Share],
  known: Map<Text, Tariff>,
  cutoff: Day,
  case_meters: CaseMeters,
) -> PricedBill {
  claim if succeeds { are_for(result.lines.all(), shares) }

  var first = price(shares[0], known)
  later = shares[1..].map(share => price(share, known))
  if first.straddles(cutoff) {
    found = recent.change(shares, known, cutoff, case_meters)
    if found < share_by_days(BillLines { first, later }, cutoff) { first.recent_change = found }
  }

  pieces: List<Piece> = if is_settled_as_pieces(shares[0].target) {
    [as_piece(first, shares[0], known)]
      + List.filled_by(later.size, at => as_piece(later[at], shares[at + 1], known))
  } else {
    []
  }

  PricedBill { lines: BillLines { first, later }, pieces }
}

fn unlimited(bill: BillLines) -> Money {
  claim result.units == bill.due()

  if bill.first.kind is :lost { return bill.first.before.change_to_nothing() }
  bill.first.before.change_to(bill.first.after.cost + bill.later.sum(line => line.after.cost))
}

fn share_by_days(bill: BillLines, cutoff: Day) -> Money {
  claim result.units == bill.due_by_days(cutoff)

  var rest = unlimited(bill), share: Money = 0
  for at, line in bill.later {
    invariant rest.units == bill.due() - bill.later[..at].sum(each => each.after.cost.units)
    invariant share.units
      == bill.later[..at].sum(each => recent_share(each.after.cost.units, each.period, cutoff))

    rest -= line.after.cost
    share += limit.divide(line.after.cost, line.period, cutoff).recent
  }

  share + limit.divide(rest, bill.first.period, cutoff).recent
}

// What the bill would change by if there were no limit.
pub fn change(bill: BillLines, cutoff: Day) -> limit.Change {
  claim result.recent.units == bill.recently_due(cutoff)
  claim result.recent.units + result.barred.units == bill.due()

  (due, by_days) = (unlimited(bill), share_by_days(bill, cutoff))
  found = if bill.first.straddles(cutoff) { bill.first.recent_change } else { none }
  inside = max(min(by_days, found else by_days), min(due, 0))
  limit.Change { recent: inside, barred: due - inside }
}
