// Calendar days, and periods made of them.
import json { Json }
import time

// A day from 1970 to the start of 2200, counted from 1970-01-01. It's read and written as a date.
pub type Day = distinct Int where 0 <= it <= 84_006

// Where a period with no end stops.
pub const end_of_time = Day(84_006)

pub fn day_of(date: time.Date) -> Day? { Day.of(date.day_number()) }

pub fn Day.date(self) -> time.Date { time.Date.from_day_number(Int(self)) }

pub fn day_at(moment: Moment) -> Day {
  claim Int(result) == time.epoch_day(time.date_of(moment))

  day_of(time.date(moment)) else panic("the clock is between 1970 and 2200")
}

Day is Shown {
  fn text(self) -> Text { "{@date()}" }
}

pub Day is FromText {
  misfit = "must be a date from 1970 to 2199, such as 2026-01-31"
  fn read(text: Str) -> Day? { day_of(try time.Date.read(text)) }
}

// The days from `from` up to but not including `until`. Meters are read at the start of a day, so a
// period's usage is the difference between the readings on those two dates.
pub data Period { from: Day, until: Day = end_of_time }
  where from < until, "must end after it begins"

pub Period is Json

pub fn Period.days(self) -> Int { Int(@until) - Int(@from) }

pub fn Period.has(self, day: Day) -> Bool { @from <= day < @until }

pub fn Period.covers(self, other: Period) -> Bool { @from <= other.from and other.until <= @until }

pub fn Period.overlaps(self, other: Period) -> Bool {
  claim result == any day: Day { @has(day) and other.has(day) }

  @from < other.until and other.from < @until
}

pub fn Period.days_before(self, day: Day) -> Int { (Int(day) - Int(@from)).clamp(0, @days()) }

pub fn Period.shared_with(self, other: Period) -> Period? {
  if not @overlaps(other) { return none }
  Period { from: max(@from, other.from), until: min(@until, other.until) }
}

// Whether the two overlap or adjoin.
pub fn Period.meets(self, other: Period) -> Bool { @from <= other.until and other.from <= @until }

// From the earlier start to the later end.
pub fn Period.through(self, other: Period) -> Period {
  Period { from: min(@from, other.from), until: max(@until, other.until) }
}

pub fn Period.before(self, day: Day) -> Period? {
  if @from < day { Period { from: @from, until: min(@until, day) } } else { none }
}

pub fn Period.since(self, day: Day) -> Period? {
  if day < @until { Period { from: max(@from, day), until: @until } } else { none }
}
