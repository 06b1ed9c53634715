import error
import ./premises
import ./samples { day, flat_rate, period }
import ./sharing { Target }

// Ten days that were billed at 10.00, and that really used this much on each.
fn share(from: Str, until: Str, each_day: Int) -> Share {
  bill = premises.issued(period(from, until), 100, 10.00)
  target = Target { premises: "1A", customer: "ann", tariff: "flat", bill }
  Share { target, daily: List.filled(10, each_day) }
}

fn compared(shares: [Share]) -> Comparison {
  compare("ann", shares, flat_rate(), day("2026-01-15"))
}

test "only the days from the cutoff on are charged for" {
  comparison = compared([
    share("2026-01-01", "2026-01-11", 20),
    share("2026-01-11", "2026-01-21", 20),
    share("2026-01-21", "2026-01-31", 20),
  ])

  expect comparison.bills.map(bill => bill.adjustment()) == [0, 6, 10]
  expect comparison.net() == 16
  expect totals([comparison]) == Totals { size: 30, refunds: 0, charges: 16 }
}

// NOTES.md has this as an open question.
test "a bill that straddles the cutoff is divided by days, whichever days the extra usage was on" {
  early = Share { ..share("2026-01-11", "2026-01-21", 10), daily: [110] + List.filled(9, 10) }
  expect compared([early]).net() == 6
}

test "one customer's refund and charge don't cancel in the size" {
  comparison =
    compared([share("2026-02-01", "2026-02-11", 20), share("2026-02-11", "2026-02-21", 0)])
  expect comparison.net() == 0
  expect totals([comparison, comparison]) == Totals { size: 40, refunds: 20, charges: 20 }
}

test "a bill from before its tariff can't be rebuilt" {
  expect compared([share("1999-01-01", "1999-01-11", 1)]) fails error.Error {
    code: "no_prices",
    ..,
  }
}
