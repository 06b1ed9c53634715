// Short ways to write values in tests.
import ./days { Day, Period }

pub fn day(date: Str) -> Day { Day.read(date) else panic("that's a date") }

pub fn period(from: Str, until: Str) -> Period { Period { from: day(from), until: day(until) } }
