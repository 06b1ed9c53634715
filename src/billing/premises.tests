import ./samples { day, period }

fn tenancy(customer: Str, from: Str, until: Str) -> Tenancy {
  Tenancy { customer, tariff: "home", period: period(from, until) }
}

fn bill(from: Str, until: Str) -> Bill { issued(period(from, until), 1, 1) }

// Ann lived here in January and February, and has January's bill.
fn flat() -> Premises {
  var premises = Premises { address: "1 High Street" }
  premises.add_tenancy(tenancy("ann", "2026-01-01", "2026-03-01"))
  premises.add_bills(day("2026-01-01"), [bill("2026-01-01", "2026-02-01")])
  premises
}

test "tenancies may touch but not overlap, in whatever order they're added" {
  var premises = flat()
  premises.add_tenancy(tenancy("bo", "2025-01-01", "2026-01-01"))
  expect premises.tenancies.map(each => each.customer) == ["bo", "ann"]
  expect premises.add_tenancy(tenancy("cy", "2026-02-28", "2027-01-01")) fails error.Error {
    code: "tenancies_overlap",
    ..,
  }
}

test "a bill can't have a day outside its tenancy, or one that's billed already" {
  var premises = flat()
  from = day("2026-01-01")
  expect premises.add_bills(from, [bill("2026-02-01", "2026-03-02")]) fails error.Error {
    code: "outside_tenancy",
    ..,
  }

  expect premises.add_bills(from, [bill("2026-01-31", "2026-03-01")]) fails error.Error {
    code: "bills_overlap",
    ..,
  }

  expect premises == flat()
}

test "a tenancy can't be changed or removed from under its bills" {
  var premises = flat()
  (from, january) = (day("2026-01-01"), period("2026-01-01", "2026-02-01"))
  expect premises.amend_tenancy(
    from,
    "ann",
    "home",
    period("2026-01-01", "2026-01-31"),
  ) fails error.Error { code: "outside_tenancy", .. }

  expect premises.amend_tenancy(from, "bo", "home", january) fails error.Error { status: 409, .. }
  expect premises.remove_tenancy(from) fails error.Error { status: 409, .. }
  premises.amend_tenancy(from, "ann", "home", january)
  expect premises.tenancies[0].period == january and premises.tenancies[0].bills.size == 1
  expect premises.remove_bill(
    day(each("2025-12-31", "2026-01-02", "2026-02-01"))
  ) fails error.Error { status: 404, .. }
  premises.remove_bill(from)
  premises.remove_tenancy(from)
  expect premises.tenancies.is_empty()
}
