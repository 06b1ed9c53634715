// Why a case rebuilds every bill that its corrections change, and only the estimates besides.
part of outcomes

proof fn only_touched_days_change(
  outcome: Outcome,
  state: State,
  facts: [Correction],
  touched: [Span],
) {
  require are_corrected(outcome.meters, state, facts) and every fact in facts {
    if fact.meter() is some(id) {
      state.meters.row(id) is some(meter) and fact.is_within(meter, touched)
    }
  }

  claim outcome.changes_only(state, touched)

  prove every id, now in outcome.meters {
    state.meters.row(id) is some(was) and corrections.has_every_change(touched, was, now)
  } by {
    if state.meters.row(id) is some(was) {
      corrections.changes_are_touched(facts, id, was, now, touched)
    }
  }
}

// The books are rebuilt for the touched days and the tied estimates together.
proof fn rebuilds_just_whats_wanted(outcome: Outcome, state: State, touched: [Span], tied: [Span]) {
  spec books = outcome.books
  spec all = outcome.comparisons

  require has_every_site(books, state, outcome.relet, touched)
  require every estimate in tied {
    any each in touched { each.premises == estimate.premises }
  }

  require every id, site in books.premises {
    books.occupancy.get(id) is some(occupancy)
      and rebuild.has_touched_bills(all, id, site, occupancy, touched + tied)
  }

  require every each in all {
    every line in each.lines { books.wants(line.subject(each.customer), touched + tied) }
  }

  claim outcome.has_touched_bills(state, touched) and outcome.has_no_other_bills(touched, tied)

  // The estimates only add to what's rebuilt.
  prove every each in touched { (touched + tied).has(each) }
  prove every id: Text {
    if state.premises.row(id) is some(site)
        and true_occupancy(state, outcome.relet, id) is some(occupancy) {
      rebuild.has_touched_bills(all, id, site, occupancy, touched)
    }
  } by {
    // Premises that aren't in the books have no touched day.
    if books.premises.get(id) is some(site) and books.occupancy.get(id) is some(occupancy) {
      fewer_are_touched(all, id, site, occupancy, touched + tied, touched)
    } else {
      prove not books.premises.has(id)
      prove every each in touched { each.premises != id }
    }
  }

  prove every each in all {
    every line in each.lines {
      (any span in touched { span.premises == line.premises })
        and (books.wants(line.subject(each.customer), touched)
          or books.wants(line.subject(each.customer), tied))
    }
  } by {
    // A line comes from a bill that the corrections touch, or from an estimate that's tied to one.
    wanted_by_either(books, line.subject(each.customer), touched, tied)
  }
}

proof fn fewer_are_touched(
  all: [Comparison],
  id: Str,
  site: Premises,
  occupancy: Occupancy,
  more: [Span],
  fewer: [Span],
) {
  require rebuild.has_touched_bills(all, id, site, occupancy, more)
  require every each in fewer { more.has(each) }
  claim rebuild.has_touched_bills(all, id, site, occupancy, fewer)
}

proof fn wanted_by_either(books: Books, subject: Subject, first: [Span], second: [Span]) {
  require books.wants(subject, first + second)
  claim books.wants(subject, first) or books.wants(subject, second)
  claim any span in first + second { span.premises == subject.premises }
}
