import ./samples { day, period }

expect "{end_of_time}" == "2200-01-01"
expect Day.read("1969-12-31") is none and Day.read("2026-02-30") is none
expect period("2024-02-01", "2024-03-01").days() == 29

test "a period is written as dates, and needs no end" {
  expect json.encode(period("2026-01-01", "2026-02-01"))
    == `{"from":"2026-01-01","until":"2026-02-01"}`

  expect json.decode<Period>(`{"from":"2026-01-01"}`).until == end_of_time
  expect json.try_decode<Period>(`{"from":"2026-01-01","until":"2026-01-01"}`) is none
}

test "a period has its first day, but not the day that it runs until" {
  january = period("2026-01-01", "2026-02-01")
  expect january.has(day("2026-01-01")) and not january.has(day("2026-02-01"))
  expect not january.overlaps(period("2026-02-01", "2026-03-01"))
  expect january.overlaps(period("2026-01-31", "2026-03-01"))
  expect january.days_before(day("2025-06-01")) == 0
  expect january.days_before(day("2026-01-11")) == 10
  expect january.days_before(day("2026-06-01")) == 31
}
