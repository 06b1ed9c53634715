import ./samples { day, meter, period, reading }

test "usage is spread evenly between readings, and none is lost to rounding" {
  sample = meter("1A", [("2026-01-01", 100), ("2026-01-04", 110), ("2026-01-06", 120)])
  registers = (day("2025-12-31").date().through(day("2026-01-07").date())).map(
    date => sample.register(day("{date}"))
  )

  expect registers == [100, 100, 103, 106, 110, 115, 120, 120]
}

test "readings are only added after the last, and not once the meter is removed" {
  var sample = meter("1A", [("2026-01-01", 100)])
  expect sample.add_readings([reading("2026-01-01", 101)], false) fails error.Error {
    code: "readings_out_of_order",
    ..,
  }

  sample.add_readings([reading("2026-02-01", 90)], true)
  expect sample.add_readings([reading("2026-03-01", 200)], false) fails error.Error {
    code: "meter_removed",
    ..,
  }
}

test "the latest reassignment counts, and the timeline joins what it can" {
  var sample = meter("1A", [("2026-01-01", 0)])
  sample.reassignments = [
    Assignment { premises: "1B", period: Period { from: day("2026-02-01") } },
    Assignment { premises: "1A", period: period("2026-01-15", "2026-03-01") },
  ]

  expect sample.timeline().map(each => "{each.premises} {each.period.from} {each.period.until}")
    == ["1A 1970-01-01 2026-03-01", "1B 2026-03-01 2200-01-01"]
}
