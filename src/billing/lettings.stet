// Who really held some days at an address, and the tenancies that come of that.
import ./days { Day, Period }
import ./premises { Holder, Occupancy, Premises, Tenancy, lets }

// It has no holder if the premises were vacant.
pub data Letting { premises: Text, period: Period, holder: Holder? }

pub spec fn is_held(tenancies: [Tenancy], holder: Holder, day: Day) -> Bool {
  any tenancy in tenancies { tenancy.holder() == holder and tenancy.period.has(day) }
}

pub spec fn are_apart(lettings: [Letting]) -> Bool {
  every a in lettings {
    every b in lettings {
      a == b or a.premises != b.premises or not a.period.overlaps(b.period)
    }
  }
}

pub spec fn is_relet(lettings: [Letting], id: Str, period: Period) -> Bool {
  any letting in lettings { letting.premises == id and letting.period.overlaps(period) }
}

// Each day is held as its letting says, or else as it was. No tenancy is divided between two days
// that have none.
pub spec fn are_made(lettings: [Letting], id: Str, was: [Tenancy], now: [Tenancy]) -> Bool {
  every holder: Holder {
    (every letting in lettings {
      every day: Day {
        if letting.premises == id and letting.period.has(day) {
          is_held(now, holder, day) == (letting.holder == holder)
        }
      }
    })
      and (every day: Day {
        is_held(now, holder, day) == is_held(was, holder, day)
          or any letting in lettings { letting.premises == id and letting.period.has(day) }
      })
      and every period: Period {
        if lets(was, holder, period) and not is_relet(lettings, id, period) {
          lets(now, holder, period)
        }
      }
  }
}

// The tenancies have no bills, and may be in any order.
fn relet(take tenancies: List<Tenancy>, letting: Letting) -> List<Tenancy> {
  claim every holder: Holder {
    every day: Day {
      is_held(result, holder, day)
        == if letting.period.has(day) {
          letting.holder == holder
        } else {
          is_held(old tenancies, holder, day)
        }
    }
  }

  claim every holder: Holder {
    every period: Period {
      if lets(old tenancies, holder, period) and not letting.period.overlaps(period) {
        lets(result, holder, period)
      }
    }
  }

  var kept = List<Tenancy>(), joined = letting.period
  kept.reserve(tenancies.size + 2)
  for at, tenancy in take tenancies {
    spec done = (old tenancies)[..at]

    invariant joined.covers(letting.period)
    invariant every holder: Holder {
      every day: Day {
        if letting.period.has(day) {
          not is_held(kept, holder, day)
        } else {
          is_held(done, holder, day)
            == (is_held(kept, holder, day) or (letting.holder == holder and joined.has(day)))
        }
      }
    }

    invariant every holder: Holder {
      every period: Period {
        if lets(done, holder, period) and not letting.period.overlaps(period) {
          lets(kept, holder, period) or (letting.holder == holder and joined.covers(period))
        }
      }
    }

    if not tenancy.period.meets(letting.period) {
      kept.push(tenancy)
    } else if tenancy.holder() == letting.holder {
      joined = joined.through(tenancy.period)
    } else {
      if tenancy.period.before(letting.period.from) is some(earlier) {
        kept.push(tenancy.holder().tenancy(earlier))
      }

      if tenancy.period.since(letting.period.until) is some(later) {
        kept.push(tenancy.holder().tenancy(later))
      }
    }
  }

  if letting.holder is some(holder) { kept.push(holder.tenancy(joined)) }
  kept
}

// Returns the premises' true tenancies. Lettings of others are ignored.
pub fn corrected(id: Str, site: Premises, lettings: [Letting]) -> Occupancy {
  claim if are_apart(lettings) { are_made(lettings, id, site.tenancies, result.tenancies) }

  var tenancies = site.occupancy().tenancies
  for at, letting in lettings {
    invariant if are_apart(lettings) { are_made(lettings[..at], id, site.tenancies, tenancies) }

    if letting.premises == id { tenancies = relet(tenancies, letting) }
  }

  tenancies.sort_by(tenancy => tenancy.period.from)
  Occupancy { tenancies }
}

// The tenancies on just these days, with neighbors joined if they have the same holder.
pub fn held_during(site: Premises, period: Period) -> List<Tenancy> {
  claim every holder: Holder {
    every day: Day {
      is_held(result, holder, day) == (period.has(day) and is_held(site.tenancies, holder, day))
    }
  }

  during = premises.during(site.tenancies, period)
  var found = List<Tenancy>()
  for at, tenancy in during {
    invariant every holder: Holder {
      every day: Day {
        is_held(found, holder, day) == (period.has(day) and is_held(during[..at], holder, day))
      }
    }

    var days = tenancy.period.shared_with(period) else continue
    if found.last() is some(last)
        and last.holder() == tenancy.holder()
        and last.period.meets(days) {
      days = days.through(last.period)
      _ = found.pop()
    }

    found.push(tenancy.holder().tenancy(days))
  }

  found
}
