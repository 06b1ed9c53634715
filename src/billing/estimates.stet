// Where two bills have no reading between them, the utility guessed, and the later one made up for
// the guess. Rebuilding only one of them would bill some usage twice, or not at all.
import ./premises { HeldBill, Premises }
import ./rebuild { Books }
import ./spans { Span }
import ./supply { Supply }

// Divides the premises' bills and vacant pieces wherever readings separate them.
fn runs_of(id: Str, site: Premises, metered: Supply) -> List<List<HeldBill>> {
  var runs = List<List<HeldBill>>()
  for held in site.all_bills() {
    if runs.last()?.last() is some(earlier)
        and metered.is_unread_between(id, earlier.bill.period, held.bill.period) {
      runs[runs.size - 1].push(held)
    } else {
      runs.push([held])
    }
  }

  runs
}

// The bills that have to be rebuilt along with the touched ones: those that no reading separates
// from a touched bill, and whose usage isn't what the meters give.
pub fn tied_to(touched: [Span], books: Books) -> List<Span> {
  claim every found in result {
    any each in touched { each.premises == found.premises }
  }

  metered = Supply(books.meters)
  var found = List<Span>()
  for id, spans in touched.group_by(each => each.premises) {
    for run in runs_of(id, books.premises[id], metered) {
      if not run.any(held => spans.any(span => span.period.overlaps(held.bill.period))) { continue }
      for held in run {
        bill = held.bill
        if held.holder is not none and bill.standing.usage != metered.usage(id, bill.period) {
          found.push(Span { premises: id, period: bill.period })
        }
      }
    }
  }

  found
}
