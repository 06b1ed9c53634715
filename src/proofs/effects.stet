// Why cutting the bills and then correcting the pieces saves just what the comparisons show.
// `was` is premises before both steps, `cut` is them after the first, and `now` after the second.
part of effects

spec fn are_listed(all: [Comparison], lines: [Line]) -> Bool {
  (every each in all {
    every line in each.lines { lines.has(line) }
  })
    and every line in lines {
      any each in all { each.lines.has(line) }
    }
}

proof fn each_day_is_listed_once(all: [Comparison], lines: [Line]) {
  require rebuild.has_no_repeats(all) and are_listed(all, lines)
  claim agree_on_each_bill(lines)
}

proof fn piece_is_cut(
  was: Premises,
  relet: Occupancy?,
  cut: Premises,
  held: HeldBill,
  subject: Subject,
) {
  require is_cut(was, relet, cut)
    and was.holds(held)
    and subject.comes_from(held, relet else was.occupancy())
  claim if subject.piece() is some(piece) {
    any tenancy in cut.tenancies {
      tenancy.customer == subject.customer and any bill in tenancy.bills { bill.period == piece }
    }
  }

  piece = subject.piece() else return
  tenancies = (relet else was.occupancy()).tenancies
  if tenancies.find_where(
    each => each.customer == subject.customer and each.period.shared_with(held.bill.period) == piece
  ) is some(t) {
    if relet is none {
      premises.bill_is_in_its_tenancy(was, held, was.tenancies[t])
    } else {
      prove pieces.are_pieces_of(
        cut.tenancies[t].bills,
        cut.tenancies[t].holder(),
        was,
        cut.tenancies[t].period,
      )
    }
  }
}

proof fn line_is_saved(
  was: Premises,
  relet: Occupancy?,
  cut: Premises,
  now: Premises,
  lines: [Line],
  customer: Text,
  line: Line,
) {
  require is_cut(was, relet, cut)
    and is_corrected(line.premises, cut, now, lines)
    and lines.has(line)
  require any held: HeldBill {
    was.holds(held) and line.subject(customer).comes_from(held, relet else was.occupancy())
  }

  claim line.kind.is_new() or was.has_bill(customer, line.period, line.before)
  claim if line.piece() is some(piece) { now.has_bill(customer, piece, line.after) }

  prove every held: HeldBill {
    if was.holds(held)
        and line.subject(customer).comes_from(held, relet else was.occupancy())
        and line.piece() is some(piece) {
      any tenancy in cut.tenancies {
        tenancy.customer == customer and any each in tenancy.bills { each.period == piece }
      }
    }
  } by {
    piece_is_cut(was, relet, cut, held, line.subject(customer))
  }
}

proof fn lines_are_saved(before: State, cut: State, after: State, outcome: Outcome, lines: [Line]) {
  require outcome.is_on_record(before) and are_listed(outcome.comparisons, lines)
  require are_cut_and_corrected(before, cut, after, outcome, lines)
  claim every each in outcome.comparisons { history.is_saved(each, before, after) }

  prove every each in outcome.comparisons {
    every line in each.lines {
      before.premises.row(line.premises) is some(was)
        and (line.kind.is_new() or was.has_bill(each.customer, line.period, line.before))
        and after.premises.row(line.premises) is some(now)
        and if line.piece() is some(piece) { now.has_bill(each.customer, piece, line.after) }
    }
  } by {
    id = line.premises
    if before.premises.row(id) is some(was)
        and cut.premises.row(id) is some(between)
        and after.premises.row(id) is some(now) {
      line_is_saved(was, outcome.relet.get(id), between, now, lines, each.customer, line)
    }
  }
}

spec fn are_cut_and_corrected(
  before: State,
  cut: State,
  after: State,
  outcome: Outcome,
  lines: [Line],
) -> Bool {
  every id: Text {
    is_cut(before.premises.row(id), outcome.relet.get(id), cut.premises.row(id))
      and is_corrected(id, cut.premises.row(id), after.premises.row(id), lines)
  }
}

spec fn are_filed(state: State, case: Str, lines: [Line]) -> Bool {
  every line in lines {
    any customer: Text {
      state.comparisons.row((case, customer)) is some(each) and each.lines.has(line)
    }
  }
}

proof fn is_rebuilt_as_shown(
  state: State,
  case: Str,
  id: Text,
  cut: Premises,
  now: Premises,
  lines: [Line],
) {
  require is_corrected(id, cut, now, lines) and are_filed(state, case, lines)
  claim history.is_rebuilt_as_shown(state, case, id, cut, now)
}

proof fn same_days_are_billed(cut: Premises, now: Premises) {
  require now.is_laid_out_as(cut)
  claim pieces.bills_same_days(cut, now)
}

proof fn same_days_are_let(
  all: [Letting],
  id: Text,
  was: Premises,
  relet: Occupancy,
  cut: Premises,
  now: Premises,
) {
  require lettings.are_made(all, id, was.tenancies, relet.tenancies)
  require pieces.has_pieces(was, relet, cut.tenancies) and now.is_laid_out_as(cut)
  claim lettings.are_made(all, id, was.tenancies, now.tenancies)

  prove now.tenancies.size == relet.tenancies.size and every t, tenancy in now.tenancies {
    tenancy.holder() == relet.tenancies[t].holder() and tenancy.period == relet.tenancies[t].period
  }
}

// All that's known of one premises that the case relets.
spec data Reletting {
  all: List<Letting>,
  id: Text,
  was: Premises,
  relet: Occupancy,
  cut: Premises,
  now: Premises,
}

spec fn Reletting.is_done(self, compared: [Comparison], lines: [Line]) -> Bool {
  lettings.are_made(@all, @id, @was.tenancies, @relet.tenancies)
    and pieces.is_cut(@was, @relet, @cut)
    and is_corrected(@id, @cut, @now, lines)
    and every held: HeldBill {
      if @was.holds(held) and lettings.is_relet(@all, @id, held.bill.period) {
        rebuild.has_lines_for(compared, @id, held, @relet)
      }
    }
}

proof fn whole_bill_stays(
  was: Premises,
  relet: Occupancy,
  cut: Premises,
  now: Premises,
  holder: Holder,
  bill: Bill,
) {
  require pieces.has_pieces(was, relet, cut.tenancies) and now.is_laid_out_as(cut)
  require was.holds(HeldBill { holder, bill })
    and premises.lets(relet.tenancies, holder, bill.period)
  claim now.has_issued(holder, bill)
}

proof fn old_bill_is_kept(
  site: Reletting,
  compared: [Comparison],
  lines: [Line],
  tenancy: Tenancy,
  bill: Bill,
) {
  require site.is_done(compared, lines)
    and site.was.tenancies.has(tenancy)
    and tenancy.bills.has(bill)
  claim site.now.has_issued(tenancy.holder(), bill)
    or (pieces.has_replaced(site.now, tenancy.holder(), bill)
      and rebuild.is_compared(compared, tenancy.customer, site.id, bill))

  if premises.lets(site.relet.tenancies, tenancy.holder(), bill.period) {
    whole_bill_stays(site.was, site.relet, site.cut, site.now, tenancy.holder(), bill)
  }
}

proof fn stays_unless_relet(
  all: [Letting],
  id: Text,
  was: Premises,
  relet: Occupancy,
  held: HeldBill,
  tenancy: Tenancy,
) {
  require lettings.are_made(all, id, was.tenancies, relet.tenancies) and was.holds(held)
  require relet.tenancies.has(tenancy) and tenancy.period.overlaps(held.bill.period)
  require not lettings.is_relet(all, id, held.bill.period)
  claim held.holder == tenancy.holder() and tenancy.period.covers(held.bill.period)

  day = max(tenancy.period.from, held.bill.period.from)
  prove lettings.is_held(relet.tenancies, tenancy.holder(), day)
  if was.tenancies.first_where(each => each.holder() == tenancy.holder() and each.period.has(day))
      is some(earlier) {
    premises.bill_is_in_its_tenancy(was, held, earlier)
    prove premises.lets(was.tenancies, tenancy.holder(), held.bill.period)
    prove premises.lets(relet.tenancies, tenancy.holder(), held.bill.period)
  }
}

proof fn new_piece_is_priced(
  site: Reletting,
  compared: [Comparison],
  lines: [Line],
  t: Int,
  piece: Bill,
) {
  require site.is_done(compared, lines) and are_listed(compared, lines)
  require 0 <= t < site.cut.tenancies.size and site.cut.tenancies[t].bills.has(piece)
  claim site.was.holds(HeldBill { holder: site.cut.tenancies[t].holder(), bill: piece })
    or any each in lines { each.premises == site.id and each.piece() == piece.period }

  tenancy = site.relet.tenancies[t]
  prove every held: HeldBill {
    if site.was.holds(held) and pieces.is_piece_of(piece, tenancy.holder(), held, tenancy.period) {
      held == HeldBill { holder: tenancy.holder(), bill: piece }
        or rebuild.is_charged(compared, tenancy.customer, site.id, piece.period)
    }
  } by {
    if not lettings.is_relet(site.all, site.id, held.bill.period) {
      stays_unless_relet(site.all, site.id, site.was, site.relet, held, tenancy)
    }
  }
}

proof fn new_bill_is_shown(
  state: State,
  case: Str,
  site: Reletting,
  compared: [Comparison],
  lines: [Line],
  t: Int,
  b: Int,
) {
  require site.is_done(compared, lines)
    and are_listed(compared, lines)
    and are_filed(state, case, lines)
  require 0 <= t < site.now.tenancies.size and 0 <= b < site.now.tenancies[t].bills.size

  spec bill = site.now.tenancies[t].bills[b]
  claim site.was.holds(HeldBill { holder: site.now.tenancies[t].holder(), bill })
    or history.is_shown(state, case, site.id, bill)

  piece = site.cut.tenancies[t].bills[b]
  new_piece_is_priced(site, compared, lines, t, piece)
}

proof fn is_cut_as_shown(
  state: State,
  case: Str,
  site: Reletting,
  outcome: Outcome,
  lines: [Line],
) {
  require site.is_done(outcome.comparisons, lines) and are_listed(outcome.comparisons, lines)
  require outcome.is_on_file(state, case) and are_filed(state, case, lines)
  claim history.is_cut_as_shown(state, case, site.id, site.was, site.now)

  same_days_are_billed(site.cut, site.now)
  prove every tenancy in site.was.tenancies {
    every bill in tenancy.bills {
      site.now.has_issued(tenancy.holder(), bill)
        or (pieces.has_replaced(site.now, tenancy.holder(), bill)
          and history.is_compared(state, case, site.id, tenancy.customer, bill))
    }
  } by {
    old_bill_is_kept(site, outcome.comparisons, lines, tenancy, bill)
  }

  prove every t, tenancy in site.now.tenancies {
    every b, bill in tenancy.bills {
      site.was.holds(HeldBill { holder: tenancy.holder(), bill })
        or history.is_shown(state, case, site.id, bill)
    }
  } by {
    new_bill_is_shown(state, case, site, outcome.comparisons, lines, t, b)
  }
}

proof fn is_changed_as_shown(
  before: State,
  cut: State,
  after: State,
  case: Str,
  all: List<Letting>,
  outcome: Outcome,
  lines: [Line],
  id: Text,
) {
  require are_cut_and_corrected(before, cut, after, outcome, lines)
    and are_listed(outcome.comparisons, lines)
  require outcome.is_on_file(before, case)
  require outcomes.are_relet(outcome.relet, before, all) and outcome.has_relet_bills(before, all)
  claim history.is_changed_as_shown(
    before,
    case,
    all,
    id,
    before.premises.row(id),
    after.premises.row(id),
  )

  if before.premises.row(id) is some(was)
      and cut.premises.row(id) is some(between)
      and after.premises.row(id) is some(now) {
    if outcome.relet.get(id) is some(relet) {
      site = Reletting { all, id, was, relet, cut: between, now }
      same_days_are_let(all, id, was, relet, between, now)
      is_cut_as_shown(before, case, site, outcome, lines)
    } else {
      is_rebuilt_as_shown(before, case, id, was, now, lines)
    }
  }
}

// The rest is for a case that's applied, and so has no lines.
proof fn stays_whole(
  all: [Letting],
  id: Text,
  was: Premises,
  relet: Occupancy,
  compared: [Comparison],
  held: HeldBill,
) {
  require lettings.are_made(all, id, was.tenancies, relet.tenancies) and was.holds(held)
  require compared.size == 0
  require if lettings.is_relet(all, id, held.bill.period) {
    rebuild.has_lines_for(compared, id, held, relet)
  }

  claim pieces.stays_whole(held, relet)

  period = held.bill.period
  if not lettings.is_relet(all, id, period)
      and relet.tenancies.first_where(each => each.period.overlaps(period)) is some(tenancy) {
    stays_unless_relet(all, id, was, relet, held, tenancy)
  }
}

proof fn is_only_relet(
  all: [Letting],
  id: Text,
  was: Premises,
  relet: Occupancy,
  now: Premises,
  compared: [Comparison],
) {
  require lettings.are_made(all, id, was.tenancies, relet.tenancies) and is_cut(was, relet, now)
  require any letting in all { letting.premises == id }
  require compared.size == 0 and every held: HeldBill {
    if was.holds(held) and lettings.is_relet(all, id, held.bill.period) {
      rebuild.has_lines_for(compared, id, held, relet)
    }
  }

  claim history.is_only_relet(all, id, was, now)

  prove every held: HeldBill {
    if was.holds(held) { pieces.stays_whole(held, relet) }
  } by {
    stays_whole(all, id, was, relet, compared, held)
  }

  same_days_are_let(all, id, was, relet, now, now)
}

proof fn same_bills_are_kept(was: Premises, now: Premises) {
  require now.has_same_bills(was)
  claim premises.same_corrections(was.tenancies, now.tenancies)
  claim premises.keeps_holders(was.tenancies, now.tenancies)

  prove every tenancy in was.tenancies {
    every bill in tenancy.bills { now.holds(HeldBill { holder: tenancy.holder(), bill }) }
  }

  prove every tenancy in now.tenancies {
    every bill in tenancy.bills { was.holds(HeldBill { holder: tenancy.holder(), bill }) }
  }
}

proof fn keeps_every_bill(before: State, after: State, facts: [Correction]) {
  require history.only_relets(before, after, facts)
  claim history.corrects_no_bill(before, after) and history.moves_no_bill(before, after)

  prove every site: Text {
    if before.premises.row(site) is some(was) and after.premises.row(site) is some(now) {
      premises.same_corrections(was.tenancies, now.tenancies)
        and premises.keeps_holders(was.tenancies, now.tenancies)
    }
  } by {
    if before.premises.row(site) is some(was) and after.premises.row(site) is some(now) {
      same_bills_are_kept(was, now)
    }
  }
}
