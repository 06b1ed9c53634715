// What a bill would change by if only its days from the cutoff on were corrected.
import ./days { Day, Period }
import ./limit
import ./sharing { Share }
import ./supply { Supply, CaseMeters }
import ./tariffs { Money, Tariff }

// The corrected usage from the cutoff on, and the uncorrected usage before it.
fn usage(share: Share, piece: Period, days: Period, cutoff: Day, was: Supply) -> Int {
  older = days.before(cutoff).map(part => was.usage(share.target.premises, part)) else 0
  recent = days.since(cutoff) else return older
  older + share.daily[piece.days_before(recent.from)..piece.days_before(recent.until)].sum()
}

// The shares are either all of the billed customer's lines for one bill, or one line of anyone
// else's. They've been priced. An error that has no dates, such as a wrong amount, is divided by
// days, and so is all of a bill whose old tariff can't price it.
pub fn change(
  shares: [Share],
  known: Map<Text, Tariff>,
  cutoff: Day,
  case_meters: CaseMeters,
) -> Money {
  first = shares[0].target
  (bill, billed_on) = (first.bill, first.old_tariff else first.tariff)
  completed = case_meters.completed_for(first.premises, bill.period, bill.standing.usage)
  was = completed else case_meters.stored
  old_tariff = known.get(billed_on) else panic("a tenancy's tariff is on record")
  metered = if first.kind.is_new() {
    none
  } else {
    old_tariff.cost(bill.period, days => was.usage(first.premises, days))
  }

  // The days that stay as they were billed, until a piece on the same tariff carries them on.
  var older = if metered is none { none } else { bill.period.before(cutoff) }
  var corrected: Money = 0
  for share in shares {
    piece = share.target.piece() else continue
    var period = piece.since(cutoff) else continue
    if older is some(start) and start.meets(period) and share.target.tariff == billed_on {
      period = start.through(period)
      older = none
    }

    corrected += known[share.target.tariff].cost(
      period,
      days => usage(share, piece, days, cutoff, was),
    ) else panic("it was priced")
  }

  if older is some(start) {
    corrected += old_tariff.cost(start, days => was.usage(first.premises, days))
      else panic("the whole bill was priced")
  }

  as_metered = metered else 0
  other_error = as_metered - bill.standing.cost
  corrected - as_metered + limit.divide(other_error, bill.period, cutoff).recent
}
