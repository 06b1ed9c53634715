// The facts that a case corrects, and which days at which premises that touches.
import error
import json { Json }
import ./days { Day, Period }
import ./ids { Code }
import ./meters { Assignment, Meter, Reading }
import ./refusals { blocked }
import ./tariffs { Units }

// During this period, the meter really served these premises.
pub data TrueAssignment { meter: Code, premises: Code, period: Period }

// Replaces the reading on this date, or adds one.
pub data TrueReading { meter: Code, date: Day, value: Units }

// The reading on this date is wrong, and nobody knows what it should have been.
pub data FalseReading { meter: Code, date: Day }

pub type Correction =
  | assignment(TrueAssignment)
  | reading(TrueReading)
  | remove_reading(FalseReading)

pub Correction is Json { tag = :member("type") }

pub fn Correction.meter(self) -> Str {
  match self {
    :assignment(fact) => fact.meter
    :reading(fact) => fact.meter
    :remove_reading(fact) => fact.meter
  }
}

pub fn Correction.reading_date(self) -> Day? {
  match self {
    :assignment(_) => none
    :reading(fact) => fact.date
    :remove_reading(fact) => fact.date
  }
}

fn Correction.clashes_with(self, other: Correction) -> Bool {
  if @meter() != other.meter() { return false }
  if self is :assignment(a) and other is :assignment(b) { return a.period.overlaps(b.period) }
  @reading_date() == other.reading_date()
}

// Refuses a list whose meaning would depend on its order.
pub fn check_consistent(corrections: [Correction]) {
  for later, correction in corrections {
    if corrections[..later].find_where(each => each.clashes_with(correction)) is some(earlier) {
      fail error.bad_request(
        "corrections {earlier} and {later} are about the same day of one meter",
        code: "corrections_clash",
      )
    }
  }
}

// The days whose usage depends on a reading on this date: from the reading before it to the one
// after. It's none if the meter has no other reading.
fn days_around(meter: Meter, date: Day) -> Period? {
  from = meter.readings.last_where(each => each.date < date)?.date else date
  until = meter.readings.first_where(each => each.date > date)?.date else date
  if from < until { Period { from, until } } else { none }
}

// Returns the meter with all of its corrections made. Those for other meters are ignored.
pub fn corrected(id: Str, meter: Meter, corrections: [Correction]) -> Meter {
  var readings = copy meter.readings, reassignments = copy meter.reassignments
  for correction in corrections {
    if correction.meter() != id { continue }
    match correction {
      :assignment(fact) =>
        reassignments.push(Assignment { premises: fact.premises, period: fact.period })
      :reading(fact) => {
        readings.retain(each => each.date != fact.date)
        place = readings.partition_point(each => each.date < fact.date)
        readings.insert(place, Reading { date: fact.date, value: fact.value })
      }
      :remove_reading(fact) => {
        place = readings.find_where(each => each.date == fact.date)
          else fail blocked("no_such_reading", "meter {id} has no reading on {fact.date}")
        _ = readings.remove(place)
      }
    }
  }

  if readings.is_empty() {
    fail blocked("no_readings_left", "meter {id} has to keep a reading")
  }

  Meter { ..meter, readings, reassignments }
}

// Refuses a corrected reading that's below the one before it, or above the one after.
pub fn Correction.check_plausible(self, corrected_meter: Meter) {
  :reading(fact) = self else return
  around = days_around(corrected_meter, fact.date) else return
  if not (corrected_meter.register(around.from)
      <= fact.value
      <= corrected_meter.register(around.until)) {
    fail blocked("meter_runs_backward", "meter {fact.meter} would run backward next to {fact.date}")
  }
}

// The premises and days whose usage this correction may change, given the meter as it was before.
pub fn Correction.touches(self, meter: Meter) -> List<Assignment> {
  match self {
    :assignment(fact) => meter.served_during(fact.period)
      + [Assignment { premises: fact.premises, period: fact.period }]
    :reading(TrueReading { date, .. }) | :remove_reading(FalseReading { date, .. }) =>
      meter.served_during(days_around(meter, date) else return [])
  }
}
