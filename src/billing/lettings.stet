// Who really held some days at an address, and the tenancies that come of that.
import ./days { Day, Period }
import ./premises { Holder, Premises, Tenancy }

// It has no holder if the premises were vacant.
pub data Letting { premises: Text, period: Period, holder: Holder? }

// The tenancies have no bills, and may be in any order.
fn relet(take tenancies: List<Tenancy>, letting: Letting) -> List<Tenancy> {
  var kept = List<Tenancy>(), joined = letting.period
  kept.reserve(tenancies.size + 2)
  for tenancy in take tenancies {
    if not tenancy.period.meets(letting.period) {
      kept.push(tenancy)
    } else if tenancy.holder() == letting.holder {
      joined = joined.through(tenancy.period)
    } else {
      if tenancy.period.before(letting.period.from) is some(earlier) {
        kept.push(tenancy.holder().tenancy(earlier))
      }

      if tenancy.period.since(letting.period.until) is some(later) {
        kept.push(tenancy.holder().tenancy(later))
      }
    }
  }

  if letting.holder is some(holder) { kept.push(holder.tenancy(joined)) }
  kept
}

// Returns the premises with their true tenancies, and no bills. Lettings of others are ignored.
pub fn corrected(id: Str, site: Premises, lettings: [Letting]) -> Premises {
  var tenancies = site.tenancies.map(tenancy => tenancy.holder().tenancy(tenancy.period))
  for letting in lettings {
    if letting.premises == id { tenancies = relet(tenancies, letting) }
  }

  tenancies.sort_by(tenancy => tenancy.period.from)
  Premises { address: site.address, tenancies, vacant: [], replaced: [] }
}
