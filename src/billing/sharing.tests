import ./meters { Assignment }
import ./premises { Tenancy, issued }
import ./samples { meter, period }

fn target(premises: Str, from: Str, until: Str) -> Target {
  bill = issued(period(from, until), 0, 0)
  Target { premises, customer: "ann", tariff: "home", bill }
}

// Both flats are let for the first ten days of January, and empty after that.
fn flats() -> Map<Text, Occupancy> {
  tenancy = Tenancy { customer: "ann", tariff: "home", period: period("2026-01-01", "2026-01-11") }
  Map.of(["1A", "1B"], id => (Text(id), Occupancy { tenancies: [tenancy] }))
}

test "usage follows the meter to its premises, and empty days go on nobody's bill" {
  var moved = meter("1A", [("2026-01-01", 0), ("2026-01-21", 200)])
  moved.reassignments.push(Assignment {
    premises: "1B",
    period: period("2026-01-04", "2026-02-01"),
  })

  other = meter("1A", [("2026-01-01", 0), ("2026-01-21", 7)])
  targets = [target("1A", "2026-01-01", "2026-01-06"), target("1B", "2026-01-03", "2026-01-06")]
  sharing = share_out([moved, other], flats(), targets, period("2026-01-01", "2026-01-21"))
  expect sharing.shares.map(share => share.daily) == [[10, 10, 11, 0, 0], [0, 10, 10]]
  expect sharing.elsewhere == 50 + 2 and sharing.vacant == 100 + 4
}
