// Why cutting keeps every billed day, and changes no bill if they all stay whole.
part of pieces

proof fn billed_day_has_a_bill(site: Premises, day: Day) {
  claim site.is_billed_on(day)
    == any held: HeldBill { site.holds(held) and held.bill.period.has(day) }

  prove every piece in site.vacant { site.holds(HeldBill { holder: none, bill: piece }) }
  prove every tenancy in site.tenancies {
    every bill in tenancy.bills { site.holds(HeldBill { holder: tenancy.holder(), bill }) }
  }
}

proof fn day_is_kept(was: Premises, relet: Occupancy, now: Premises, day: Day) {
  require has_pieces(was, relet, now.tenancies) and are_vacant_pieces(now.vacant, was, relet)
  claim now.is_billed_on(day) == was.is_billed_on(day)

  billed_day_has_a_bill(was, day)
  prove if now.is_billed_on(day) { was.is_billed_on(day) }
}

proof fn same_bills_are_held(was: Premises, relet: Occupancy, now: Premises) {
  require all_stay_whole(was, relet) and has_pieces(was, relet, now.tenancies)
  require are_vacant_pieces(now.vacant, was, relet)
  require every piece in now.vacant { was.vacant.has(piece) }
  claim now.vacant == was.vacant
  claim every held: HeldBill { now.holds(held) == was.holds(held) }

  prove every piece in was.vacant { now.vacant.has(piece) } by {
    prove was.holds(HeldBill { holder: none, bill: piece })
    prove not relet.is_let_on(piece.period.from)
    prove any each in now.vacant { each.period.has(piece.period.from) }
  }

  premises.vacant_pieces_have_one_order(now, was)
  prove every tenancy in now.tenancies {
    every bill in tenancy.bills { was.holds(HeldBill { holder: tenancy.holder(), bill }) }
  }
}
