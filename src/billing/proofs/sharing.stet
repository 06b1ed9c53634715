// How the vacant usage changes as a day is added, or as a run of days is passed over.
part of sharing

proof fn none_is_vacant(site: Occupancy, first_day: Int, daily: [Int], count: Int) {
  require 0 <= count <= daily.size
  require every i in 0..count { daily[i] == 0 or is_let(site, first_day + i) }
  claim vacant_at(site, first_day, daily, count) == 0

  if count > 0 { none_is_vacant(site, first_day, daily, count - 1) }
}

proof fn vacant_joins(site: Occupancy, first_day: Int, daily: [Int], from: Int, until: Int) {
  require 0 <= from <= until <= daily.size
  claim vacant_at(site, first_day, daily, until)
    == vacant_at(site, first_day, daily, from)
      + vacant_at(site, first_day + from, daily[from..until], until - from)

  if from < until { vacant_joins(site, first_day, daily, from, until - 1) }
}

proof fn one_day_is_added(id: Str, window: Period, was: [Int], now: [Int], at: Int) {
  require 0 <= at < was.size and was.size == window.days() and now.size == was.size
  require every i in 0..was.size { i == at or now[i] == was[i] }
  claim every sites: Map<Text, Occupancy> {
    vacant_of(id, now, sites, window) - vacant_of(id, was, sites, window)
      == if sites.get(id) is some(site) and not is_let(site, Int(window.from) + at) {
        now[at] - was[at]
      } else {
        0
      }
  }

  claim every sites: Map<Text, Occupancy> {
    if every used in was { used == 0 } { vacant_of(id, was, sites, window) == 0 }
  }
}
