// Cuts an address's bills into pieces, wherever their customer or tariff has changed.
part proofs/pieces

import ./days { Day, Period, end_of_time }
import ./limit { Standing }
import ./premises { Bill, HeldBill, Holder, Occupancy, Premises, Replaced, Tenancy, lets }

// What a line of a comparison is about. The first three are the billed customer's line for a bill,
// and have all of its period. The others are new lines, each with a piece's period.
pub type LineKind =
  | whole
  | kept(Period)  // This is the earliest piece that they keep.
  | lost          // They keep none.
  | split_off     // A later piece that they keep.
  | gained        // A piece of someone else's bill, or of a vacant one.

pub fn LineKind.is_new(self) -> Bool { self is :split_off | :gained }

// The days that a line with this period charges for.
pub fn LineKind.piece(self, period: Period) -> Period? {
  match self {
    :whole | :split_off | :gained => period
    :kept(piece) => piece
    :lost => none
  }
}

// What a line is for, apart from the figures that it comes to.
pub spec data Subject {
  premises: Text,
  customer: Text,
  kind: LineKind,
  period: Period,
  before: Standing,
}

pub spec fn Subject.piece(self) -> Period? { @kind.piece(@period) }

pub spec fn Subject.is_for_bill(self, id: Str, customer: Str, bill: Bill) -> Bool {
  @premises == id
    and @customer == customer
    and not @kind.is_new()
    and @period == bill.period
    and @before == bill.standing
}

pub spec fn Subject.is_for_piece(self, id: Str, customer: Str, piece: Period) -> Bool {
  @premises == id and @customer == customer and @piece() == piece
}

// The two neither refund the same bill's days nor charge for the same piece's.
pub spec fn Subject.is_apart_from(self, other: Subject) -> Bool {
  @premises != other.premises
    or ((@kind.is_new() or other.kind.is_new() or not @period.overlaps(other.period))
      and not (@piece() is some(own) and other.piece() is some(theirs) and own.overlaps(theirs)))
}

// It starts from where its customer's bill stands, or else from zero. Its piece is all of the
// bill's days in one of that customer's true tenancies, and it's only lost if they have no such
// day.
pub spec fn Subject.comes_from(self, held: HeldBill, occupancy: Occupancy) -> Bool {
  (@kind is :gained) == (held.holder?.customer != @customer)
    and (@kind is not :lost or every tenancy in occupancy.tenancies {
      tenancy.customer != @customer or not tenancy.period.overlaps(@period)
    })
    and (if @kind.is_new() {
      @before == limit.as_issued(0, 0)
    } else {
      @period == held.bill.period and @before == held.bill.standing
    })
    and if @piece() is some(piece) {
      any tenancy in occupancy.tenancies {
        tenancy.customer == @customer and tenancy.period.shared_with(held.bill.period) == piece
      }
    }
}

spec fn is_unlet(occupancy: Occupancy, period: Period) -> Bool {
  every tenancy in occupancy.tenancies { not tenancy.period.overlaps(period) }
}

// The period has no tenant, and couldn't be any longer.
spec fn is_gap(occupancy: Occupancy, period: Period) -> Bool {
  is_unlet(occupancy, period)
    and (period.from == Day(0)
      or any each in occupancy.tenancies { each.period.until == period.from })
    and (period.until == end_of_time
      or any each in occupancy.tenancies { each.period.from == period.until })
}

// All of the bill's days are still its holder's, or else are still vacant.
pub spec fn stays_whole(held: HeldBill, relet: Occupancy) -> Bool {
  holder = held.holder else return is_unlet(relet, held.bill.period)
  lets(relet.tenancies, holder, held.bill.period)
}

pub spec fn all_stay_whole(was: Premises, relet: Occupancy) -> Bool {
  every held: HeldBill {
    if was.holds(held) { stays_whole(held, relet) }
  }
}

// The periods that have no tenant, in order.
fn gaps(occupancy: Occupancy) -> List<Period> {
  claim every gap in result { is_gap(occupancy, gap) }
  claim every day: Day {
    if day < end_of_time and not occupancy.is_let_on(day) {
      any gap in result { gap.has(day) }
    }
  }

  var found = List<Period>(), from = Day(0)
  for tenancy in occupancy.tenancies {
    if from < tenancy.period.from { found.push(Period { from, until: tenancy.period.from }) }
    from = tenancy.period.until
  }

  if from < end_of_time { found.push(Period { from }) }
  found
}

// Nothing was issued for a piece, so it starts from zero. It has the history of the bill that it
// was cut from.
pub fn blank_piece(bill: Bill, period: Period) -> Bill {
  Bill { ..premises.issued(period, 0, 0), corrected_by: bill.corrected_by }
}

// The piece has the bill's share of the days. It's the bill itself if that stays whole with its
// holder.
pub spec fn is_piece_of(piece: Bill, holder: Holder?, held: HeldBill, days: Period) -> Bool {
  held.bill.period.shared_with(days) == piece.period
    and if held.holder == holder and days.covers(held.bill.period) { piece == held.bill }
}

// What a holder of these days gets of a bill. That's the bill itself, if it stays whole with them.
fn piece_for(held: HeldBill, holder: Holder?, days: Period, case: Str) -> Bill? {
  period = try held.bill.period.shared_with(days)
  if held.holder == holder and period == held.bill.period { return held.bill }
  var piece = blank_piece(held.bill, period)

  // A tenant's piece gains the case along with its figures.
  if holder is none { piece.corrected_by.push(case) }
  piece
}

// What they get of all the bills, which are in order.
fn pieces_for(all: [HeldBill], holder: Holder?, days: Period, case: Str) -> List<Bill> {
  proved require premises.are_in_order(all)
  claim every piece in result {
    any held in all { is_piece_of(piece, holder, held, days) }
  }

  claim every held in all {
    if held.bill.period.overlaps(days) {
      any piece in result { is_piece_of(piece, holder, held, days) }
    }
  }

  rest = all[all.partition_point(held => held.bill.period.until <= days.from)..]
  during = rest[..rest.partition_point(held => held.bill.period.from < days.until)]
  during.filter_map(held => piece_for(held, holder, days, case))
}

fn vacant_pieces(all: [HeldBill], relet: Occupancy, case: Str) -> List<Bill> {
  proved require premises.are_in_order(all)
  claim every piece in result {
    any held in all { held.bill.period.covers(piece.period) }
  }

  claim every held in all {
    every day: Day {
      if held.bill.period.has(day) and not relet.is_let_on(day) {
        any piece in result { piece.period.has(day) }
      }
    }
  }

  spec is_uncut = every held in all { stays_whole(held, relet) }
  claim if is_uncut {
    every piece in result { all.has(HeldBill { holder: none, bill: piece }) }
  }

  empty = gaps(relet)
  var found = List<Bill>()
  for at, gap in empty {
    invariant every held in all {
      every day: Day {
        if held.bill.period.has(day) and any i in 0..at { empty[i].has(day) } {
          any piece in found { piece.period.has(day) }
        }
      }
    }

    found.append(pieces_for(all, none, gap, case))
  }

  found
}

fn replaced(held: HeldBill, relet: Occupancy, case: Str) -> Replaced? {
  claim if held.holder is some(holder) and not lets(relet.tenancies, holder, held.bill.period) {
    result is some(found) and found.holder == holder and found.bill == held.bill
  }

  claim if stays_whole(held, relet) { result is none }

  (holder, period) = (try held.holder, held.bill.period)
  stays = premises.during(relet.tenancies, period)
    .any(each => each.period.covers(period) and each.holder() == holder)
  if stays { none } else { Replaced { holder, bill: held.bill, case } }
}

// The bill is among those that have been replaced, just as it stood.
pub spec fn has_replaced(site: Premises, holder: Holder, bill: Bill) -> Bool {
  any each in site.replaced { each.holder == holder and each.bill == bill }
}

// The pieces are just the holder's shares of each bill that has some of these days.
pub spec fn are_pieces_of(pieces: [Bill], holder: Holder?, was: Premises, days: Period) -> Bool {
  (every piece in pieces {
    any held: HeldBill { was.holds(held) and is_piece_of(piece, holder, held, days) }
  })
    and every held: HeldBill {
      if was.holds(held) and held.bill.period.overlaps(days) {
        any piece in pieces { is_piece_of(piece, holder, held, days) }
      }
    }
}

// `now` has the tenancies of `relet`, and each of them has its share of each bill of `was`.
pub spec fn has_pieces(was: Premises, relet: Occupancy, now: [Tenancy]) -> Bool {
  now.size == relet.tenancies.size and every t, tenancy in now {
    tenancy.holder() == relet.tenancies[t].holder()
      and tenancy.period == relet.tenancies[t].period
      and are_pieces_of(tenancy.bills, tenancy.holder(), was, tenancy.period)
  }
}

pub spec fn bills_same_days(was: Premises, now: Premises) -> Bool {
  every day: Day { now.is_billed_on(day) == was.is_billed_on(day) }
}

// Each bill that doesn't stay whole with its holder has joined the replaced ones.
pub spec fn keeps_record(was: Premises, relet: Occupancy, now: Premises) -> Bool {
  (every each in was.replaced { now.replaced.has(each) }) and every held: HeldBill {
    if was.holds(held) and held.holder is some(holder) {
      lets(relet.tenancies, holder, held.bill.period) or has_replaced(now, holder, held.bill)
    }
  }
}

pub spec fn is_cut(was: Premises, relet: Occupancy, now: Premises) -> Bool {
  now.address == was.address
    and has_pieces(was, relet, now.tenancies)
    and bills_same_days(was, now)
    and keeps_record(was, relet, now)
}

// The pieces have no day that wasn't billed, and each billed day that has no tenant.
spec fn are_vacant_pieces(pieces: [Bill], was: Premises, relet: Occupancy) -> Bool {
  (every piece in pieces {
    any held: HeldBill { was.holds(held) and held.bill.period.covers(piece.period) }
  })
    and every held: HeldBill {
      every day: Day {
        if was.holds(held) and held.bill.period.has(day) and not relet.is_let_on(day) {
          any piece in pieces { piece.period.has(day) }
        }
      }
    }
}

// Gives the premises the tenancies of `relet`, and divides its billed days among those and the gaps
// between them. The new pieces have yet to be priced.
pub fn cut(site: Premises, relet: Occupancy, case: Str) -> Premises {
  claim is_cut(site, relet, result)
  claim if all_stay_whole(site, relet) { result.has_same_bills(site) }

  all = site.all_bills()
  tenancies = relet.tenancies.map(tenancy => Tenancy {
    ..tenancy,
    bills: pieces_for(all, tenancy.holder(), tenancy.period, case),
  })

  prove has_pieces(site, relet, tenancies)
  vacant = vacant_pieces(all, relet, case)
  prove are_vacant_pieces(vacant, site, relet)
  gone = all.filter_map(held => replaced(held, relet, case))
  prove if all_stay_whole(site, relet) { gone.size == 0 }
  now = Premises { address: site.address, tenancies, vacant, replaced: site.replaced + gone }
  prove keeps_record(site, relet, now)
  prove every day: Day { now.is_billed_on(day) == site.is_billed_on(day) } by {
    day_is_kept(site, relet, now, day)
  }

  prove if all_stay_whole(site, relet) { now.has_same_bills(site) } by {
    same_bills_are_held(site, relet, now)
  }

  now
}
