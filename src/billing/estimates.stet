// Where two bills have no reading between them, the utility guessed, and the later one made up for
// the guess. Rebuilding only one of them would bill some usage twice, or not at all.
import ./meters { Assignment }
import ./premises { Bill, Premises }
import ./rebuild { Books, Service }

// Whether a meter that served either side of the join ran through it without being read.
fn are_tied(earlier: Bill, later: Bill, books: Books, services: [Service]) -> Bool {
  (ended, began) = (earlier.period.until, later.period.from)
  services.any(service => {
    (service.period.has(ended - 1) or service.period.has(began))
      and books.meters[service.meter].runs_unread(ended, began)
  })
}

// Divides the premises' bills wherever readings separate them.
fn runs_of(site: Premises, books: Books, services: [Service]) -> List<List<Bill>> {
  var runs = List<List<Bill>>()
  for bill in site.tenancies.flat_map(tenancy => tenancy.bills) {
    if runs.last()?.last() is some(earlier) and are_tied(earlier, bill, books, services) {
      runs[runs.size - 1].push(bill)
    } else {
      runs.push([bill])
    }
  }

  runs
}

fn metered(bill: Bill, books: Books, services: [Service]) -> Int {
  services.sum(service => {
    books.meters[service.meter].recorded(service.period.shared_with(bill.period) else return 0)
  })
}

// The bills that have to be rebuilt along with the touched ones: those that no reading separates
// from a touched bill, and whose usage isn't what the meters give.
pub fn tied_to(touched: [Assignment], books: Books) -> List<Assignment> {
  claim every found in result {
    any each in touched { each.premises == found.premises }
  }

  by_premises = books.services()
  var found = List<Assignment>()
  for id, spans in touched.group_by(each => each.premises) {
    services = by_premises.get(id) else continue
    for run in runs_of(books.premises[id], books, services) {
      if not run.any(bill => spans.any(span => span.period.overlaps(bill.period))) { continue }
      for bill in run {
        if bill.standing.usage != metered(bill, books, services) {
          found.push(Assignment { premises: id, period: bill.period })
        }
      }
    }
  }

  found
}
