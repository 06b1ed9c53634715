// Cuts an address's bills into pieces, wherever their customer or tariff has changed.
import ./days { Day, Period, end_of_time }
import ./premises { Bill, HeldBill, Holder, Premises, Replaced, Tenancy }

// What a line of a comparison is about. The first three are the billed customer's line for a bill,
// and have all of its period. The others are new lines, each with a piece's period.
pub type LineKind =
  | whole
  | kept(Period)  // This is the earliest piece that they keep.
  | lost          // They keep none.
  | split_off     // A later piece that they keep.
  | gained        // A piece of someone else's bill, or of a vacant one.

pub fn LineKind.is_new(self) -> Bool { self is :split_off | :gained }

// The days that a line with this period charges for.
pub fn LineKind.piece(self, period: Period) -> Period? {
  match self {
    :whole | :split_off | :gained => period
    :kept(piece) => piece
    :lost => none
  }
}

// The periods that have no tenant, in order.
fn gaps(site: Premises) -> List<Period> {
  var found = List<Period>(), from = Day(0)
  for tenancy in site.tenancies {
    if from < tenancy.period.from { found.push(Period { from, until: tenancy.period.from }) }
    from = tenancy.period.until
  }

  if from < end_of_time { found.push(Period { from }) }
  found
}

// Nothing was issued for a piece, so it starts from zero. It has the history of the bill that it
// was cut from.
pub fn blank_piece(bill: Bill, period: Period) -> Bill {
  Bill { ..premises.issued(period, 0, 0), corrected_by: bill.corrected_by }
}

// What a holder of these days gets of a bill. That's the bill itself, if it stays whole with them.
fn piece_for(held: HeldBill, holder: Holder?, days: Period, case: Str) -> Bill? {
  period = try held.bill.period.shared_with(days)
  if held.holder == holder and period == held.bill.period { return held.bill }
  var piece = blank_piece(held.bill, period)

  // A tenant's piece gains the case along with its figures.
  if holder is none { piece.corrected_by.push(case) }
  piece
}

// The same, of all the bills. They're in order.
fn pieces_for(all: [HeldBill], holder: Holder?, days: Period, case: Str) -> List<Bill> {
  rest = all[all.partition_point(held => held.bill.period.until <= days.from)..]
  during = rest[..rest.partition_point(held => held.bill.period.from < days.until)]
  during.filter_map(held => piece_for(held, holder, days, case))
}

fn replaced(held: HeldBill, relet: Premises, case: Str) -> Replaced? {
  (holder, period) = (try held.holder, held.bill.period)
  stays = relet.tenancies_during(period)
    .any(each => each.period.covers(period) and each.holder() == holder)
  if stays { none } else { Replaced { holder, bill: held.bill, case } }
}

// Gives the premises the tenancies of `relet`, and divides its billed days among those and the gaps
// between them. The new pieces have yet to be priced.
pub fn cut(site: Premises, relet: Premises, case: Str) -> Premises {
  all = site.all_bills()
  tenancies = relet.tenancies.map(tenancy => Tenancy {
    ..tenancy,
    bills: pieces_for(all, tenancy.holder(), tenancy.period, case),
  })

  Premises {
    address: site.address,
    tenancies,
    vacant: gaps(relet).flat_map(gap => pieces_for(all, none, gap, case)),
    replaced: site.replaced + all.filter_map(held => replaced(held, relet, case)),
  }
}
