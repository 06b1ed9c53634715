import ./samples { letting, period }

// Ann has two tenancies that adjoin, and then the flat is empty for a month before Bo's.
fn flat() -> Premises {
  tenancies = [
    Tenancy { customer: "ann", tariff: "flat", period: period("2026-01-01", "2026-03-01") },
    Tenancy { customer: "ann", tariff: "flat", period: period("2026-03-01", "2026-05-01") },
    Tenancy { customer: "bo", tariff: "flat", period: period("2026-06-01", "2026-09-01") },
  ]

  Premises { address: "High Street", tenancies }
}

// Each tenancy's customer, and the months in which it begins and ends.
fn after(lettings: [Letting]) -> Text {
  site = corrected("1A", flat(), lettings)
  expect site == corrected("1A", flat(), lettings.reversed())
  site.tenancies
    .map(each => "{each.customer} {each.period.from.date().month}-{each.period.until.date().month}")
    .join(", ")
}

test "other tenancies are shortened, split or removed" {
  expect after([letting("cy", "2026-02-01", "2026-07-01")]) == "ann 1-2, cy 2-7, bo 7-9"
  expect after([letting(none, "2026-07-01", "2026-08-01")]) == "ann 1-3, ann 3-5, bo 6-7, bo 8-9"
  expect after([letting(none, "1970-01-01", "2200-01-01")]) == ""
  expect corrected("1B", flat(), [letting(none, "1970-01-01", "2200-01-01")]) == flat().occupancy()
}

test "a corrected tenancy joins just those that it adjoins with the same customer and tariff" {
  expect after([letting("ann", "2026-05-01", "2026-06-01")]) == "ann 1-3, ann 3-6, bo 6-9"
  expect after([letting("ann", "2026-02-01", "2026-03-01")]) == "ann 1-5, bo 6-9"
  expect after([letting("ann", "2026-01-01", "2026-02-01")]) == "ann 1-3, ann 3-5, bo 6-9"
  expect after([letting("bo", "2026-05-01", "2026-06-01", tariff: "dear")])
    == "ann 1-3, ann 3-5, bo 5-6, bo 6-9"
  expect after([
    letting("bo", "2026-04-01", "2026-05-01"),
    letting("bo", "2026-05-01", "2026-06-01"),
    letting(none, "2026-06-01", "2026-07-01"),
  ]) == "ann 1-3, ann 3-4, bo 4-6, bo 7-9"
}
