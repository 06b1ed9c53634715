// What a correction would replace. The same facts always give the same value, however they're
// divided among tenancies or assignments, so `==` says whether they've changed.
import ./days { Day, Period }
import ./lettings { is_held }
import ./meters { Assignment }
import ./premises { Holder, Premises, Tenancy }
import ./tariffs { Units }

pub type Former =
  | tenancies(List<Tenancy>)       // Who holds its days. These have no bills.
  | assignments(List<Assignment>)  // Where its meter is on them.
  | reading(Units?)                // Its date's reading, if there is one.

// The tenancies on just these days, with neighbors joined if they have the same holder.
pub fn tenancies(site: Premises, period: Period) -> List<Tenancy> {
  claim every holder: Holder {
    every day: Day {
      is_held(result, holder, day) == (period.has(day) and is_held(site.tenancies, holder, day))
    }
  }

  during = site.tenancies_during(period)
  var found = List<Tenancy>()
  for at, tenancy in during {
    invariant every holder: Holder {
      every day: Day {
        is_held(found, holder, day) == (period.has(day) and is_held(during[..at], holder, day))
      }
    }

    var days = tenancy.period.shared_with(period) else continue
    if found.last() is some(last)
        and last.holder() == tenancy.holder()
        and last.period.meets(days) {
      days = days.through(last.period)
      _ = found.pop()
    }

    found.push(tenancy.holder().tenancy(days))
  }

  found
}
