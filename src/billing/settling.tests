import error
import ./limit { Standing }
import ./premises
import ./samples { day, flat_rate, meter, period }
import ./sharing { Target }
import ./supply { Supply }
import ./totals { Totals }

// Ten days that were billed at 10.00, and that really used this much on each.
pub fn share(from: Str, until: Str, each_day: Int) -> Share {
  bill = premises.issued(period(from, until), 100, 10.00)
  target = Target { premises: "1A", customer: "ann", tariff: "flat", bill }
  Share { target, daily: List.filled(10, each_day) }
}

// Before the case, the meter gave 10 for every day.
pub fn compared(shares: [Share]) -> Comparison {
  stored = meter("1A", [("2026-01-01", 0), ("2026-03-02", 600)])
  compare("ann", shares, flat_rate(), day("2026-01-15"), CaseMeters {
    stored: Supply(Map.of_pairs([("M", stored)])),
  })
}

test "only the days from the cutoff on are charged for" {
  comparison = compared([
    share("2026-01-01", "2026-01-11", 20),
    share("2026-01-11", "2026-01-21", 20),
    share("2026-01-21", "2026-01-31", 20),
  ])

  expect comparison.lines.map(line => line.adjustment()) == [0, 6, 10]
  expect comparison.net() == 16
  expect totals.of([comparison]) == Totals { size: 30, refunds: 0, charges: 16 }
}

// Its first four days are before the cutoff, and its last six aren't.
fn straddling(each_old_day: Int, each_recent_day: Int) -> Share {
  daily = List.filled(4, each_old_day) + List.filled(6, each_recent_day)
  Share { ..share("2026-01-11", "2026-01-21", 10), daily }
}

test "a bill that straddles the cutoff charges for its recent days' extra usage, up to their share" {
  expect compared([straddling(35, 10)]).net() == 0
  expect compared([straddling(35, 15)]).net() == 3
  expect compared([straddling(10, 20)]).net() == 3.60
}

test "an old undercharge doesn't eat into the refund for a straddling bill's recent days" {
  expect compared([share("2026-01-01", "2026-01-11", 20), straddling(10, 0)]).net() == -6
}

// Otherwise a bill that was too low as a whole would be refunded.
test "within one bill, an old undercharge is set against a recent overcharge" {
  expect compared([straddling(35, 0)]).net() == 0
}

test "one customer's refund and charge don't cancel in the size" {
  comparison =
    compared([share("2026-02-01", "2026-02-11", 20), share("2026-02-11", "2026-02-21", 0)])
  expect comparison.net() == 0
  expect totals.of([comparison, comparison]) == Totals { size: 40, refunds: 20, charges: 20 }
}

test "a bill from before its tariff can't be rebuilt" {
  expect compared([share("1999-01-01", "1999-01-11", 1)]) fails error.Error {
    code: "no_prices",
    ..,
  }
}

test "a customer who keeps none of a bill is left at zero, unless that takes back an old credit" {
  (from, until, before, charged) = each(
    ("2026-01-01", "2026-01-11", Standing { usage: 1, cost: 9, charged: 7, lowest: 5 }, 0.00),
    ("2026-01-01", "2026-01-11", Standing { usage: 1, cost: 9, charged: 7, lowest: -5 }, 0.00),
    ("2026-01-21", "2026-01-31", limit.as_issued(-50, -5), 0.00),
    ("2026-01-01", "2026-01-11", limit.as_issued(-50, -5), -5.00),
  )

  target = share(from, until, 0).target
  bill = premises.Bill { ..target.bill, standing: before, corrected_by: ["k"] }
  after =
    compared([Share { target: Target { ..target, bill, kind: :lost }, daily: [] }]).lines[0].after
  expect after.usage == 0 and after.cost == 0 and "{after.charged}" == charged.to_fixed(2)
}
