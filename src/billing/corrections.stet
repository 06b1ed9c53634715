// The facts that a case corrects, and which days at which premises that touches.
import error
import json { Json }
import ./days { Day, Period }
import ./ids { Code }
import ./lettings { Letting }
import ./meters { Assignment, Meter, Reading }
import ./premises { Holder }
import ./refusals { blocked }
import ./spans { Span, has_day }
import ./tariffs { Units }

// During this period, the meter really served these premises.
pub data TrueAssignment { meter: Code, premises: Code, period: Period }

// Replaces the reading on this date, or adds one.
pub data TrueReading { meter: Code, date: Day, value: Units }

// The reading on this date is wrong, and nobody knows what it should have been.
pub data FalseReading { meter: Code, date: Day }

// During this period, this customer really held these premises, on this tariff.
pub data TrueTenancy { premises: Code, period: Period, customer: Code, tariff: Code }

// During this period, nobody did.
pub data TrueVacancy { premises: Code, period: Period }

pub type Correction =
  | assignment(TrueAssignment)
  | reading(TrueReading)
  | remove_reading(FalseReading)
  | tenancy(TrueTenancy)
  | vacancy(TrueVacancy)

pub Correction is Json { tag = :member("type") }

pub fn Correction.meter(self) -> Str? {
  match self {
    :assignment(fact) => fact.meter
    :reading(fact) => fact.meter
    :remove_reading(fact) => fact.meter
    :tenancy(_) | :vacancy(_) => none
  }
}

pub fn Correction.premises(self) -> Str? {
  match self {
    :assignment(fact) => fact.premises
    :reading(_) | :remove_reading(_) => none
    :tenancy(fact) => fact.premises
    :vacancy(fact) => fact.premises
  }
}

fn Correction.period(self) -> Period? {
  match self {
    :assignment(fact) => fact.period
    :reading(_) | :remove_reading(_) => none
    :tenancy(fact) => fact.period
    :vacancy(fact) => fact.period
  }
}

pub fn Correction.letting(self) -> Letting? {
  // The claims about true tenancies all go through this.
  claim if self is :tenancy(fact) {
    result is some(found)
      and found.premises == fact.premises
      and found.period == fact.period
      and found.holder is some(holder)
      and holder.customer == fact.customer
      and holder.tariff == fact.tariff
  } else if self is :vacancy(fact) {
    result is some(found)
      and found.premises == fact.premises
      and found.period == fact.period
      and found.holder is none
  } else {
    result is none
  }

  match self {
    :assignment(_) | :reading(_) | :remove_reading(_) => none
    :tenancy(TrueTenancy { premises: id, period, customer, tariff }) => Letting {
      premises: id,
      period,
      holder: Holder { customer, tariff },
    }
    :vacancy(TrueVacancy { premises: id, period }) => Letting { premises: id, period, holder: none }
  }
}

pub fn Correction.reading_date(self) -> Day? {
  match self {
    :assignment(_) | :tenancy(_) | :vacancy(_) => none
    :reading(fact) => fact.date
    :remove_reading(fact) => fact.date
  }
}

pub fn lettings_of(corrections: [Correction]) -> List<Letting> {
  claim every letting: Letting {
    result.has(letting) == any each in corrections { each.letting() == letting }
  }

  claim if are_consistent(corrections) { lettings.are_apart(result) }

  corrections.filter_map(each => each.letting())
}

fn Correction.clashes_with(self, other: Correction) -> Bool {
  if @meter() != other.meter() { return false }
  if @meter() is none and @premises() != other.premises() { return false }
  if @period() is some(a) and other.period() is some(b) { return a.overlaps(b) }
  @reading_date() == other.reading_date()
}

pub spec fn are_consistent(corrections: [Correction]) -> Bool {
  every j in 0..corrections.size {
    every i in 0..j { not corrections[i].clashes_with(corrections[j]) }
  }
}

// Refuses a list whose meaning would depend on its order.
pub fn check_consistent(corrections: [Correction]) {
  claim succeeds == are_consistent(corrections)

  for later, correction in corrections {
    if corrections[..later].find_where(each => each.clashes_with(correction)) is some(earlier) {
      fail error.bad_request(
        if correction.meter() is none {
          "corrections {earlier} and {later} are about the same day at one premises"
        } else {
          "corrections {earlier} and {later} are about the same day of one meter"
        },
        code: "corrections_clash",
      )
    }
  }
}

// The days whose usage depends on a reading on this date: from the reading before it to the one
// after. It's none if the meter has no other reading.
fn days_around(meter: Meter, date: Day) -> Period? {
  claim every day: Day {
    if reaches(meter, date, day) { result is some(around) and around.has(day) }
  }

  from = meter.readings.last_where(each => each.date < date)?.date else date
  until = meter.readings.first_where(each => each.date > date)?.date else date
  if from < until { Period { from, until } } else { none }
}

spec fn Correction.holds_of(self, readings: [Reading], moves: [Assignment]) -> Bool {
  match self {
    :assignment(fact) => every day: Day {
      if fact.period.has(day) { moved_to(moves, day) == fact.premises }
    }
    :reading(fact) => readings.has(Reading { date: fact.date, value: fact.value })
    :remove_reading(fact) => every each in readings { each.date != fact.date }
    :tenancy(_) | :vacancy(_) => true
  }
}

spec fn moved_to(moves: [Assignment], day: Day) -> Text? {
  latest = moves.find_last_where(each => each.period.has(day)) else return none
  moves[latest].premises
}

pub spec fn Correction.moves_on(self, day: Day) -> Bool {
  self is :assignment(fact) and fact.period.has(day)
}

// The meter is now as each of its corrections says, and otherwise as it was.
pub spec fn are_made(corrections: [Correction], id: Str, was: Meter, now: Meter) -> Bool {
  now.installed_at == was.installed_at
    and now.is_removed == was.is_removed
    and are_made_to(corrections, id, was, now.readings, now.reassignments)
}

spec fn are_made_to(
  corrections: [Correction],
  id: Str,
  was: Meter,
  readings: [Reading],
  moves: [Assignment],
) -> Bool {
  (every each in corrections { each.meter() != id or each.holds_of(readings, moves) })
    and (every reading: Reading {
      readings.has(reading) == was.readings.has(reading)
        or any each in corrections { each.meter() == id and each.reading_date() == reading.date }
    })
    and (every move in moves {
      was.reassignments.has(move)
        or any each in corrections { each is :assignment(fact) and fact.premises == move.premises }
    })
    and every day: Day {
      moved_to(moves, day) == moved_to(was.reassignments, day)
        or any each in corrections { each.meter() == id and each.moves_on(day) }
    }
}

proof fn latest_move_counts(moves: [Assignment], move: Assignment) {
  claim every day: Day {
    moved_to(moves + [move], day)
      == if move.period.has(day) { some(move.premises) } else { moved_to(moves, day) }
  }
}

// Returns the meter with all of its corrections made. Those for other meters are ignored.
pub fn corrected(id: Str, meter: Meter, corrections: [Correction]) -> Meter {
  proved require are_consistent(corrections)
  claim if succeeds { are_made(corrections, id, meter, result) }

  var readings = copy meter.readings, reassignments = copy meter.reassignments
  for at, correction in corrections {
    invariant every j in 0..readings.size {
      every i in 0..j { readings[i].date < readings[j].date }
    }

    invariant are_made_to(corrections[..at], id, meter, readings, reassignments)

    if correction.meter() != id { continue }
    match correction {
      :assignment(fact) => {
        move = Assignment { premises: fact.premises, period: fact.period }
        proof latest_move_counts(reassignments, move)
        reassignments.push(move)
      }
      :reading(fact) => {
        readings.retain(each => each.date != fact.date)
        place = readings.partition_point(each => each.date < fact.date)
        readings.insert(place, Reading { date: fact.date, value: fact.value })
      }
      :remove_reading(fact) => {
        place = readings.find_where(each => each.date == fact.date)
          else fail blocked("no_such_reading", "meter {id} has no reading on {fact.date}")
        _ = readings.remove(place)
      }
      :tenancy(_) | :vacancy(_) => {}
    }
  }

  if readings.is_empty() {
    fail blocked("no_readings_left", "meter {id} has to keep a reading")
  }

  Meter { ..meter, readings, reassignments }
}

// Refuses a corrected reading that's below the one before it, or above the one after.
pub fn Correction.check_plausible(self, corrected_meter: Meter) {
  :reading(fact) = self else return
  around = days_around(corrected_meter, fact.date) else return
  if not (corrected_meter.register(around.from)
      <= fact.value
      <= corrected_meter.register(around.until)) {
    fail blocked("meter_runs_backward", "meter {fact.meter} would run backward next to {fact.date}")
  }
}

// Whether setting or removing a reading on `date` could change the meter's usage on `day`.
spec fn reaches(meter: Meter, date: Day, day: Day) -> Bool {
  if date <= day {
    (any each in meter.readings { day < each.date })
      and every each in meter.readings { each.date <= date or day < each.date }
  } else {
    (any each in meter.readings { each.date <= day })
      and every each in meter.readings { each.date <= day or date <= each.date }
  }
}

// `touched` has each day that this correction may change, at the premises that lose or gain by it.
pub spec fn Correction.is_within(self, meter: Meter, touched: [Span]) -> Bool {
  every day: Day {
    if self is :assignment(fact) {
      if fact.period.has(day) {
        has_day(touched, meter.premises_on(day), day) and has_day(touched, fact.premises, day)
      }
    } else {
      if @reading_date() is some(date) and reaches(meter, date, day) {
        has_day(touched, meter.premises_on(day), day)
      }
    }
  }
}

// Any day on which the meter's usage or its premises have changed is touched, at both premises.
pub spec fn has_every_change(touched: [Span], was: Meter, now: Meter) -> Bool {
  every day: Day {
    if now.used_on(day) != was.used_on(day) or now.premises_on(day) != was.premises_on(day) {
      has_day(touched, was.premises_on(day), day) and has_day(touched, now.premises_on(day), day)
    }
  }
}

pub proof fn changes_are_touched(
  corrections: [Correction],
  id: Str,
  was: Meter,
  now: Meter,
  touched: [Span],
) {
  require are_made(corrections, id, was, now)
  require every each in corrections { each.meter() != id or each.is_within(was, touched) }
  claim has_every_change(touched, was, now)

  prove every day: Day {
    if not has_day(touched, was.premises_on(day), day) { now.used_on(day) == was.used_on(day) }
  } by {
    same_usage(was, now, day)
  }
}

proof fn same_usage(was: Meter, now: Meter, day: Day) {
  require every reading: Reading {
    if reaches(was, reading.date, day) { now.readings.has(reading) == was.readings.has(reading) }
  }

  claim now.used_on(day) == was.used_on(day)

  if was.readings.last_where(each => each.date <= day) is some(earlier)
      and was.readings.first_where(each => day < each.date) is some(later) {
    prove was.has_neighbors(earlier, later)
    prove reaches(was, earlier.date, day) and reaches(was, later.date, day)
    prove every each in now.readings {
      if earlier.date < each.date < later.date { reaches(was, each.date, day) }
    }

    prove now.has_neighbors(earlier, later)
    meters.runs_evenly(was, earlier, later, day)
    meters.runs_evenly(now, earlier, later, day)
    meters.runs_evenly(was, earlier, later, Day(Int(day) + 1))
    meters.runs_evenly(now, earlier, later, Day(Int(day) + 1))
  } else {
    meters.stands_still(was, day)
    meters.stands_still(now, day)
  }
}

// The days on which this correction may change the meter's usage or its premises.
fn Correction.days(self, meter: Meter) -> Period? {
  match self {
    :assignment(fact) => fact.period
    :reading(TrueReading { date, .. }) | :remove_reading(FalseReading { date, .. }) =>
      days_around(meter, date)
    :tenancy(_) | :vacancy(_) => none
  }
}

fn Correction.gain(self) -> Span? {
  :assignment(fact) = self else return none
  Span { premises: fact.premises, period: fact.period }
}

// The premises and days whose usage a meter's corrections may change, given the meter as it was
// before. Those for other meters are ignored.
pub fn touches(id: Str, meter: Meter, corrections: [Correction]) -> List<Span> {
  claim every each in corrections { each.meter() != id or each.is_within(meter, result) }

  own = corrections.filter(each => each.meter() == id)

  // Many new readings may fall between the same two old ones.
  periods = Set.of(own.filter_map(each => each.days(meter))).keys()
  prove every each in own {
    if each.days(meter) is some(period) { periods.has(period) }
  }

  gained = own.filter_map(each => each.gain())
  served = meter.served_during(periods)
  touched = served.map(each => Span { premises: each.premises, period: each.period }) + gained
  prove every each in own { each.is_within(meter, touched) }
  touched
}
