// A meter's readings, and which premises it served on each day.
import error
import json { Json }
import ./days { Day, Period, end_of_time }
import ./tariffs { Units }

// What a meter showed at the start of a day.
pub data Reading is Json { date: Day, value: Units }

// Where a meter served, and when.
pub data Assignment is Json { premises: Text, period: Period }

// A reading may be lower than the one before it, since one of the two may be a misreading that a
// case has yet to correct.
pub data Meter {
  readings: List<Reading>,
  installed_at: Text,
  reassignments: List<Assignment> = [],  // Where two overlap, the later one counts.
  is_removed: Bool = false,              // Its last reading is final.
} where not readings.is_empty() and are_in_order(readings)

fn are_in_order(readings: [Reading]) -> Bool {
  every i in 1..readings.size { readings[i - 1].date < readings[i].date }
}

fn check_order(readings: [Reading]) {
  if not are_in_order(readings) {
    fail error.conflict(
      "each reading has to be later than the one before",
      code: "readings_out_of_order",
    )
  }
}

pub fn install(premises: Str, take readings: List<Reading>, is_removed: Bool) -> Meter {
  require not readings.is_empty()

  check_order(readings)
  Meter { readings, installed_at: premises, is_removed }
}

// Readings are only added at the end. Anything else changes past usage, and so takes a case.
pub fn Meter.add_readings(edit self, later: [Reading], is_removed: Bool) {
  if @is_removed {
    fail error.conflict("that meter has been removed", code: "meter_removed")
  }

  readings = @readings + later
  check_order(readings)
  @readings = readings
  @is_removed = is_removed
}

// What the meter stood at as a day began. Between two readings it's taken to have run evenly, and
// is rounded down. Rounding this, and not each day's usage, is why no unit is ever lost or made up.
pub fn Meter.register(self, day: Day) -> Int {
  claim never panics
  claim 0 <= result <= 999_999_999
  claim every reading in @readings {
    if reading.date == day { result == reading.value }
  }

  next = @readings.partition_point(reading => reading.date <= day)
  if next == 0 { return @readings[0].value }
  earlier = @readings[next - 1]
  later = @readings.get(next) else return earlier.value
  (passed, between) = (Int(day) - Int(earlier.date), Int(later.date) - Int(earlier.date))
  (earlier.value * (between - passed) + later.value * passed) / between
}

// The two are readings of this meter, with none between them.
pub spec fn Meter.has_neighbors(self, earlier: Reading, later: Reading) -> Bool {
  @readings.has(earlier)
    and @readings.has(later)
    and earlier.date < later.date
    and every each in @readings { each.date <= earlier.date or later.date <= each.date }
}

pub proof fn runs_evenly(meter: Meter, earlier: Reading, later: Reading, day: Day) {
  require meter.has_neighbors(earlier, later) and earlier.date <= day <= later.date

  spec rise = (later.value - earlier.value) * (Int(day) - Int(earlier.date))
  claim meter.register(day) == earlier.value + rise.floor_div(Int(later.date) - Int(earlier.date))

  (passed, between) = (Int(day) - Int(earlier.date), Int(later.date) - Int(earlier.date))
  weighted_mean(earlier.value, later.value, passed, between)
  if day < later.date {
    next = meter.readings.partition_point(reading => reading.date <= day)
    prove 0 < next < meter.readings.size
    prove meter.register(day)
      == (earlier.value * (between - passed) + later.value * passed) / between
  } else {
    prove meter.register(day) == later.value
  }
}

proof fn weighted_mean(a: Int, b: Int, passed: Int, between: Int) {
  require a >= 0 and b >= 0 and 0 <= passed <= between and between > 0
  claim (a * (between - passed) + b * passed) / between == a + ((b - a) * passed).floor_div(between)
  claim if passed == between { ((b - a) * passed).floor_div(between) == b - a }
}

pub spec fn Meter.used_on(self, day: Day) -> Int {
  if day == end_of_time { 0 } else { @register(Day(Int(day) + 1)) - @register(day) }
}

// Nothing is used before the first reading, or after the last.
pub proof fn stands_still(meter: Meter, day: Day) {
  require (every each in meter.readings { day < each.date })
    or every each in meter.readings { each.date <= day }
  claim meter.used_on(day) == 0
}

pub fn Meter.recorded(self, period: Period) -> Int {
  @register(period.until) - @register(period.from)
}

pub fn Meter.reading_on(self, date: Day) -> Units? {
  claim every value: Units { (result == value) == @readings.has(Reading { date, value }) }

  next = try @readings.get(@readings.partition_point(reading => reading.date < date))
  if next.date == date { next.value } else { none }
}

// The readings that open and close the period: the nearest that aren't inside it, or else the
// meter's first or last.
pub fn Meter.ends_of(self, period: Period) -> [Reading; 2] {
  opening = @readings.partition_point(reading => reading.date <= period.from) - 1
  closing = @readings.partition_point(reading => reading.date < period.until)
  [@readings[max(opening, 0)], @readings[min(closing, @readings.size - 1)]]
}

// Adds the reading, unless there's one on its date.
pub fn Meter.fill_in(edit self, reading: Reading) {
  at = @readings.partition_point(each => each.date < reading.date)
  if @readings.get(at)?.date == reading.date { return }
  @readings = @readings[..at] + [reading] + @readings[at..]
}

pub fn Meter.first_read(self) -> Day { @readings[0].date }

pub fn Meter.last_read(self) -> Day { @readings[@readings.size - 1].date }

// Whether it was read before `first` and after `last`, but on no date from the one to the other.
pub fn Meter.runs_unread(self, first: Day, last: Day) -> Bool {
  next = @readings.partition_point(reading => reading.date < first)
  0 < next < @readings.size and last < @readings[next].date
}

// The date of the first reading that's below the one before it, of those that this period needs.
pub fn Meter.first_drop_in(self, period: Period) -> Day? {
  first = @readings.partition_point(reading => reading.date <= period.from)
  for i in max(first, 1)..@readings.size {
    if @readings[i - 1].date >= period.until { break }
    if @readings[i].value < @readings[i - 1].value { return @readings[i].date }
  }

  none
}

// A meter serves exactly one premises on each day, so its usage can't be counted twice or dropped.
pub fn Meter.premises_on(self, day: Day) -> Str {
  latest = @reassignments.find_last_where(each => each.period.has(day)) else return @installed_at
  @reassignments[latest].premises
}

pub spec fn Meter.ever_serves(self, premises: Str) -> Bool {
  any day: Day { day < end_of_time and @premises_on(day) == premises }
}

// Each of the assignments names the premises that the meter served on all of its days.
pub spec fn Meter.agrees_with(self, assignments: [Assignment]) -> Bool {
  every each in assignments {
    every day: Day {
      if each.period.has(day) { @premises_on(day) == each.premises }
    }
  }
}

pub spec fn assigns(assignments: [Assignment], premises: Str, day: Day) -> Bool {
  any each in assignments { each.premises == premises and each.period.has(day) }
}

pub spec fn Meter.has_timeline(self, assignments: [Assignment]) -> Bool {
  @agrees_with(assignments) and every day: Day {
    if day < end_of_time { assigns(assignments, @premises_on(day), day) }
  }
}

// The premises that it serves, in order and without gaps, from the beginning of time to the end.
pub fn Meter.timeline(self) -> List<Assignment> {
  claim @has_timeline(result)

  changes = @reassignments.flat_map(each => [each.period.from, each.period.until]).sorted()
  ends = changes + [end_of_time]
  prove every each in @reassignments { ends.has(each.period.from) and ends.has(each.period.until) }

  var timeline = List<Assignment>(), from = Day(0)
  for at, until in ends {
    spec reached = if at == 0 { Day(0) } else { ends[at - 1] }

    invariant from <= reached and (reached < end_of_time or from == end_of_time)
    invariant every day: Day {
      if from <= day <= reached { @premises_on(day) == @premises_on(from) }
    }

    invariant every day: Day {
      if day < from { assigns(timeline, @premises_on(day), day) }
    }

    // No reassignment begins or ends between one of these days and the next.
    prove every end in ends { end <= reached or until <= end }
    prove every day: Day {
      if reached <= day < until { @premises_on(day) == @premises_on(reached) }
    }

    if from == until { continue }
    premises = @premises_on(from)
    if until < end_of_time and @premises_on(until) == premises { continue }
    timeline.push(Assignment { premises, period: Period { from, until } })
    from = until
  }

  timeline
}

// The parts of the timeline that are inside these periods. It takes them all at once, since the
// timeline is slow to work out for a meter with many reassignments.
pub fn Meter.served_during(self, periods: [Period]) -> List<Assignment> {
  claim every period in periods {
    every day: Day {
      if period.has(day) { assigns(result, @premises_on(day), day) }
    }
  }

  timeline = @timeline()
  periods.flat_map(period => parts_during(timeline, period))
}

pub fn parts_during(assignments: [Assignment], period: Period) -> List<Assignment> {
  claim every premises: Text {
    every day: Day {
      assigns(result, premises, day) == (period.has(day) and assigns(assignments, premises, day))
    }
  }

  assignments.filter_map(each => Assignment { ..each, period: try each.period.shared_with(period) })
}
