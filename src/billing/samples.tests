// Short ways to write values in tests.
import ./days { Day, Period }
import ./meters { Meter, Reading }
import ./tariffs { Units }

pub fn day(date: Str) -> Day { Day.read(date) else panic("that's a date") }

pub fn period(from: Str, until: Str) -> Period { Period { from: day(from), until: day(until) } }

pub fn reading(date: Str, value: Units) -> Reading { Reading { date: day(date), value } }

pub fn meter(premises: Str, readings: [(Str, Int)]) -> Meter {
  Meter { installed_at: premises, readings: readings.map(((date, value)) => reading(date, value)) }
}
