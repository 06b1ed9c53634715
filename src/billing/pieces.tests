import error
import ./lettings { Letting }
import ./premises { issued }
import ./samples { day, letting, period }

// Ann has bills for January and February, and for April. March was never billed.
fn flat() -> Premises {
  bills = [("2026-01-01", "2026-03-01"), ("2026-04-01", "2026-05-01")].map(
    ((from, until)) => issued(period(from, until), 10, 10)
  )
  tenancy = Tenancy {
    customer: "ann",
    tariff: "flat",
    period: period("2026-01-01", "2026-06-01"),
    bills,
  }

  Premises { address: "High Street", tenancies: [tenancy] }
}

fn after(site: Premises, facts: [Letting]) -> Premises {
  cut(site, lettings.corrected("1A", site, facts), "k")
}

// Whose each bill is, the months in which it begins and ends, and what was issued for it.
fn bills_of(site: Premises) -> List<Text> {
  site.all_bills().map(held => {
    (from, until) = (held.bill.period.from.date().month, held.bill.period.until.date().month)
    "{held.holder?.customer else "nobody"} {from}-{until} {held.bill.amount}"
  })
}

test "a bill is cut where its customer or tariff changes, and stays on record as it was issued" {
  (customer, tariff) = each(("bo", "flat"), ("ann", "dear"))
  site = after(flat(), [letting(customer, "2026-02-01", "2026-04-01", tariff)])
  expect bills_of(site) == ["ann 1-2 0.00", "{customer} 2-3 0.00", "ann 4-5 10.00"]
  expect site.replaced == [
    Replaced {
      holder: flat().tenancies[0].holder(),
      bill: flat().tenancies[0].bills[0],
      case: "k",
    },
  ]

  expect after(flat(), [letting("ann", "2026-02-01", "2026-04-01")]) == flat()
}

test "a vacant piece can be cut again and given a tenant, and pieces are never merged" {
  emptied = after(flat(), [letting(none, "2026-01-01", "2026-06-01")])
  expect bills_of(emptied) == ["nobody 1-3 0.00", "nobody 4-5 0.00"]
  relet = after(emptied, [letting("bo", "2026-02-01", "2026-06-01")])
  expect bills_of(relet) == ["nobody 1-2 0.00", "bo 2-3 0.00", "bo 4-5 0.00"]
  expect relet.replaced == emptied.replaced and relet.replaced.size == 2
  expect bills_of(after(relet, [letting("bo", "2026-01-01", "2026-02-01")]))
    == ["bo 1-2 0.00", "bo 2-3 0.00", "bo 4-5 0.00"]
}

test "a clerk can neither let a vacant piece's days nor take it out" {
  var site = after(flat(), [letting(none, "2026-02-01", "2026-04-01")])
  for until in ["2026-04-01", "2026-04-02"] {
    tenancy = Tenancy { customer: "bo", tariff: "flat", period: period("2026-02-28", until) }
    expect site.add_tenancy(tenancy) fails error.Error { code: "bill_corrected", .. }
  }

  from = day("2026-04-01")
  expect site.amend_tenancy(
    from,
    "ann",
    "flat",
    period("2026-02-28", "2026-06-01"),
  ) fails error.Error { code: "bill_corrected", .. }
  expect site.remove_bill(day("2026-02-01")) fails error.Error { code: "bill_corrected", .. }
  site.amend_tenancy(from, "ann", "flat", period("2026-03-01", "2026-06-01"))
}

test "the order of two cases is still known once their days have moved or fallen vacant" {
  var site = flat()
  for case in ["first", "second"] {
    site.correct_bills(Map.of_pairs([(day("2026-01-01"), site.all_bills()[0].bill.standing)]), case)
  }

  moved = after(site, [letting(each(some("bo"), none), "2026-01-01", "2026-06-01")])
  expect moved.was_corrected_in_order("first", "second")
  expect not moved.was_corrected_in_order("second", "first")
  expect not moved.was_corrected_in_order("first", "first")
}
