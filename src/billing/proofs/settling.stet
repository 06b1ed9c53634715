// Why what's due on a bill is inside the limit, and doesn't depend on what its lines are charged.
part of settling

proof fn due_is_within_limit(bill: BillLines, cutoff: Day) {
  claim min(bill.error(), 0) <= bill.due() <= max(bill.error(), 0)
  claim bill.first.before.charged.units + bill.due() <= bill.cost()
  claim bill.recently_due(cutoff) <= bill.chargeable(cutoff)
}

proof fn same_is_due(a: BillLines, b: BillLines, cutoff: Day) {
  require are_priced_as(a, b)
  claim a.later_cost() == b.later_cost() and a.later_share(cutoff) == b.later_share(cutoff)
  claim a.due() == b.due() and a.recently_due(cutoff) == b.recently_due(cutoff)
}
