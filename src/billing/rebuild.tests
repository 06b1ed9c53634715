import error
import ./premises { Tenancy, issued }
import ./samples { day, flat_rate, meter, period }

fn tenancy(customer: Str, from: Str, until: Str) -> Tenancy {
  days = period(from, until)
  Tenancy { customer, tariff: "flat", period: days, bills: [issued(days, 0, 0)] }
}

// In January, Ann has the flat for ten days, then it's empty for five, and then Bo has it.
fn rebuild_january(all: [Meter], touched: Period = period("2026-01-01", "2026-01-31")) -> Rebuilt? {
  tenancies = [
    tenancy("ann", "2026-01-01", "2026-01-11"),
    tenancy("bo", "2026-01-16", "2026-01-31"),
  ]
  books = Books {
    meters: Map.of(all, each => ("M{each.first_read()}", each)),
    premises: Map.of_pairs([("1A", Premises { address: "High Street", tenancies })]),
    tariffs: flat_rate(),
  }

  books.rebuild(
    [Assignment { premises: "1A", period: touched }],
    day("2026-01-01"),
    Supply(books.meters),
  )
}

fn usages(rebuilt: Rebuilt?) -> List<Text> {
  (rebuilt else return []).comparisons.map(each => "{each.customer} {each.bills[0].after.usage}")
}

fn all_month() -> Meter { meter("1A", [("2026-01-01", 0), ("2026-01-31", 100)]) }

test "one reading's usage is divided between two tenants and the empty days" {
  rebuilt = rebuild_january([all_month()])
  expect usages(rebuilt) == ["ann 33", "bo 50"]
  expect rebuilt?.reconciliation
    is some(Reconciliation { rebuilt: 83, vacant: 17, elsewhere: 0, .. })
}

test "only the bills with a touched day are rebuilt" {
  expect usages(rebuild_january([all_month()], period("2026-01-10", "2026-01-16"))) == ["ann 33"]
  expect rebuild_january([all_month()], period("2026-01-11", "2026-01-16")) is none
}

test "a replaced meter counts until it's removed, and has to be read if it isn't" {
  first = meter("1A", [("2026-01-01", 0), ("2026-01-06", 5)])
  second = meter("1A", [("2026-01-06", 0), ("2026-01-31", 250)])
  expect usages(rebuild_january([Meter { ..first, is_removed: true }, second]))
    == ["ann 55", "bo 150"]
  expect rebuild_january([first, second]) fails error.Error { code: "meter_not_read", .. }
}

test "a billed day that no meter measured is refused" {
  late = meter("1A", [("2026-01-02", 0), ("2026-01-31", 100)])
  expect rebuild_january([late]) fails error.Error { code: "no_meter", .. }
  expect rebuild_january([]) fails error.Error { code: "no_meter", .. }
}

test "readings that run backward on a billed day are refused, however slightly" {
  backward = meter("1A", [("2026-01-01", 0), ("2026-01-30", 100), ("2026-06-01", 99)])
  expect rebuild_january([backward]) fails error.Error { code: "meter_runs_backward", .. }
  later = meter("1A", [("2026-01-01", 0), ("2026-01-31", 100), ("2026-06-01", 99)])
  expect usages(rebuild_january([later])) == ["ann 33", "bo 50"]
}
