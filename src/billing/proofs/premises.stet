// Why a bill stays inside its tenancy, and why the same vacant pieces have only one order.
part of premises

pub proof fn bill_is_in_its_tenancy(site: Premises, held: HeldBill, tenancy: Tenancy) {
  require site.holds(held)
    and site.tenancies.has(tenancy)
    and tenancy.period.overlaps(held.bill.period)
  claim held.holder == tenancy.holder()
    and tenancy.bills.has(held.bill)
    and tenancy.period.covers(held.bill.period)

  vacant_days_are_unlet(site)
}

pub proof fn vacant_days_are_unlet(site: Premises) {
  claim every piece in site.vacant {
    every tenancy in site.tenancies { not tenancy.period.overlaps(piece.period) }
  }
}

pub proof fn vacant_pieces_have_one_order(a: Premises, b: Premises) {
  require every piece: Bill { a.vacant.has(piece) == b.vacant.has(piece) }
  claim a.vacant == b.vacant

  bills_have_one_order(a.vacant, b.vacant)
}

spec fn are_ascending(bills: [Bill]) -> Bool {
  every j in 0..bills.size {
    every i in 0..j { bills[i].period.from < bills[j].period.from }
  }
}

proof fn bills_have_one_order(a: [Bill], b: [Bill]) {
  require are_ascending(a) and are_ascending(b) and every bill: Bill { a.has(bill) == b.has(bill) }
  claim a == b

  if a.size > 0 and b.size > 0 { bills_have_one_order(a[1..], b[1..]) }
}
