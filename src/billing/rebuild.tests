import error
import ./lettings { Letting }
import ./premises { Tenancy, issued }
import ./samples { day, flat_rate, letting, meter, period }
import ./supply { Supply }
import ./tariffs { Money, Prices, Tier }

fn tenancy(customer: Str, from: Str, until: Str) -> Tenancy {
  days = period(from, until)
  Tenancy { customer, tariff: "flat", period: days, bills: [issued(days, 0, 0)] }
}

// In January, Ann has the flat for ten days, then it's empty for five, and then Bo has it.
fn rebuild_january(all: [Meter], touched: Period = period("2026-01-01", "2026-01-31")) -> Rebuilt? {
  tenancies = [
    tenancy("ann", "2026-01-01", "2026-01-11"),
    tenancy("bo", "2026-01-16", "2026-01-31"),
  ]
  rebuild_flat(Premises { address: "High Street", tenancies }, all, touched, [])
}

fn rebuild_flat(site: Premises, all: [Meter], touched: Period, facts: [Letting]) -> Rebuilt? {
  books = Books {
    meters: Map.of(all, each => ("M{each.first_read()}", each)),
    premises: Map.of_pairs([("1A", site)]),
    occupancy: Map.of_pairs([("1A", lettings.corrected("1A", site, facts))]),
    tariffs: flat_rate(),
  }

  books.rebuild([Span { premises: "1A", period: touched }], day("2026-01-01"), CaseMeters {
    stored: Supply(books.meters),
  })
}

fn usages(rebuilt: Rebuilt?) -> List<Text> {
  (rebuilt else return []).comparisons.map(each => "{each.customer} {each.lines[0].after.usage}")
}

fn all_month() -> Meter { meter("1A", [("2026-01-01", 0), ("2026-01-31", 100)]) }

test "one reading's usage is divided between two tenants and the empty days" {
  rebuilt = rebuild_january([all_month()])
  expect usages(rebuilt) == ["ann 33", "bo 50"]
  expect rebuilt?.reconciliation
    is some(Reconciliation { rebuilt: 83, vacant: 17, elsewhere: 0, .. })
}

test "only the bills with a touched day are rebuilt" {
  expect usages(rebuild_january([all_month()], period("2026-01-10", "2026-01-16"))) == ["ann 33"]
  expect rebuild_january([all_month()], period("2026-01-11", "2026-01-16")) is none
}

test "a replaced meter counts until it's removed, and has to be read if it isn't" {
  first = meter("1A", [("2026-01-01", 0), ("2026-01-06", 5)])
  second = meter("1A", [("2026-01-06", 0), ("2026-01-31", 250)])
  expect usages(rebuild_january([Meter { ..first, is_removed: true }, second]))
    == ["ann 55", "bo 150"]
  expect rebuild_january([first, second]) fails error.Error { code: "meter_not_read", .. }
}

test "a billed day that no meter measured is refused" {
  late = meter("1A", [("2026-01-02", 0), ("2026-01-31", 100)])
  expect rebuild_january([late]) fails error.Error { code: "no_meter", .. }
  expect rebuild_january([]) fails error.Error { code: "no_meter", .. }
}

test "readings that run backward on a billed day are refused, however slightly" {
  backward = meter("1A", [("2026-01-01", 0), ("2026-01-30", 100), ("2026-06-01", 99)])
  expect rebuild_january([backward]) fails error.Error { code: "meter_runs_backward", .. }
  later = meter("1A", [("2026-01-01", 0), ("2026-01-31", 100), ("2026-06-01", 99)])
  expect usages(rebuild_january([later])) == ["ann 33", "bo 50"]
}

// Each line's customer, its days of January, and its usage before and after.
fn lines(rebuilt: Rebuilt?) -> List<Text> {
  (rebuilt else return []).comparisons.flat_map(each => each.lines.map(line => {
    days = "{line.period.from.date().day}-{line.period.until.date().day}"
    "{each.customer} {days} {line.before.usage} {line.after.usage}"
  }))
}

test "the billed customer's line has the earliest piece that they keep, and the rest are new" {
  january = period("2026-01-01", "2026-01-31")
  billed = Tenancy {
    ..tenancy("ann", "2026-01-01", "2026-01-31"),
    bills: [issued(january, 100, 10)],
  }

  site = Premises { address: "High Street", tenancies: [billed] }
  facts = [letting("bo", "2026-01-01", "2026-01-04"), letting(none, "2026-01-10", "2026-01-19")]
  rebuilt = rebuild_flat(site, [all_month()], january, facts)
  expect lines(rebuilt) == ["bo 1-4 0 10", "ann 1-31 100 20", "ann 19-31 0 40"]
  expect rebuilt?.reconciliation is some(Reconciliation { rebuilt: 70, vacant: 30, .. })

  all_of_it = [letting("bo", "2026-01-01", "2027-01-01")]
  expect lines(rebuild_flat(site, [all_month()], january, all_of_it))
    == ["bo 1-31 0 100", "ann 1-31 100 0"]
}

test "a vacant piece has a line only for the days that gain a tenant" {
  january = period("2026-01-01", "2026-01-31")
  site = Premises { address: "High Street", vacant: [issued(january, 0, 0)] }
  rebuilt = rebuild_flat(site, [all_month()], january, [])
  expect lines(rebuilt).is_empty()
  expect rebuilt?.reconciliation is some(Reconciliation { rebuilt: 0, vacant: 100, .. })
  expect lines(rebuild_flat(site, [all_month()], january, [
    letting("bo", "2026-01-16", "2027-01-01"),
  ])) == ["bo 16-31 0 50"]
  expect rebuild_flat(site, [], january, []) fails error.Error { code: "no_meter", .. }
}

// Ann was billed 30.00 for January's 300 units, and the cutoff is the 16th. "dear" is 1.00 a unit,
// and "late" has no prices until the 6th. Returns what each customer is charged.
fn nets(billed_on: Str, by_cutoff: Int, facts: [Letting]) -> List<Money> {
  january = period("2026-01-01", "2026-01-31")
  billed = Tenancy {
    customer: "ann",
    tariff: billed_on,
    period: january,
    bills: [issued(january, 300, 30)],
  }

  site = Premises { address: "High Street", tenancies: [billed] }
  readings = [("2026-01-01", 0), ("2026-01-16", by_cutoff), ("2026-01-31", 300)]
  var books = Books {
    meters: Map.of_pairs([("M", meter("1A", readings))]),
    premises: Map.of_pairs([("1A", site)]),
    occupancy: Map.of_pairs([("1A", lettings.corrected("1A", site, facts))]),
    tariffs: flat_rate(),
  }

  books.tariffs["dear"] = Tariff {
    prices: [Prices { from: january.from, tiers: [Tier { above: 0, price: 1 }] }],
  }

  books.tariffs["late"] = Tariff {
    prices: [Prices { from: day("2026-01-06"), tiers: [Tier { above: 0, price: 0.1 }] }],
  }

  touched = [Span { premises: "1A", period: january }]
  rebuilt = books.rebuild(touched, day("2026-01-16"), CaseMeters { stored: Supply(books.meters) })
  (rebuilt else panic("it's touched")).comparisons.map(each => each.net())
}

test "a true tenant pays for the recent days' usage, up to their share by days" {
  to_bo = [letting("bo", "2026-01-01", "2026-01-31")]
  expect nets("flat", 290, to_bo) == [1, -30]
  expect nets("flat", 10, to_bo) == [15, -30]
}

test "a dearer tariff is only charged for on the days from the cutoff on" {
  (from, until, net) = each(
    ("2026-01-01", "2026-01-03", 0),
    ("2026-01-01", "2026-01-16", 0),
    ("2026-01-06", "2026-01-11", 0),
    ("2026-01-06", "2026-01-21", 45),
    ("2026-01-06", "2026-01-31", 135),
    ("2026-01-01", "2026-01-31", 135),
    ("2026-01-21", "2026-01-31", 90),
  )

  expect nets("flat", 150, [letting("ann", from, until, tariff: "dear")])
    == [Money.units(net * 100)]
}

test "a bill whose tariff had no prices for it can still be corrected" {
  expect nets("late", 150, [letting(none, "2026-01-01", "2026-01-06")]) == [-5]
  expect nets("late", 150, [letting("ann", "2026-01-01", "2026-01-31", tariff: "dear")]) == [135]
}
