// Some days at one premises, such as those that a correction touches or a bill covers.
import ./days { Day, Period }

pub data Span { premises: Text, period: Period }

pub spec fn has_day(spans: [Span], premises: Str, day: Day) -> Bool {
  any span in spans { span.premises == premises and span.period.has(day) }
}
