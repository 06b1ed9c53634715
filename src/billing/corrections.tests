import ./samples { day, meter, period, reading }

fn sample() -> Meter {
  meter("1A", [("2026-01-01", 100), ("2026-02-01", 900), ("2026-03-01", 300), ("2026-04-01", 400)])
}

fn reread(date: Str, value: Units) -> Correction {
  :reading(TrueReading { meter: "M", date: day(date), value })
}

fn strike(date: Str) -> Correction {
  :remove_reading(FalseReading { meter: "M", date: day(date) })
}

fn move(premises: Code, from: Str, until: Str) -> Correction {
  :assignment(TrueAssignment { meter: "M", premises, period: period(from, until) })
}

fn touched(correction: Correction, before: Meter) -> List<Text> {
  touches("M", before, [correction])
    .map(each => "{each.premises} {each.period.from} {each.period.until}")
}

test "a reading is replaced, added or removed" {
  fixes = [reread("2026-02-01", 200), reread("2026-01-15", 150), strike("2026-03-01")]
  expect corrected("M", sample(), fixes).readings.map(each => each.value) == [100, 150, 200, 400]
  expect corrected("another", sample(), fixes) == sample()
  expect corrected("M", sample(), [strike("2026-02-02")]) fails error.Error {
    code: "no_such_reading",
    ..,
  }
}

test "a meter's only reading can be moved, but not just removed" {
  new_meter = meter("1A", [("2026-01-01", 0)])
  expect corrected("M", new_meter, [strike("2026-01-01")]) fails error.Error {
    code: "no_readings_left",
    ..,
  }

  expect corrected("M", new_meter, [strike("2026-01-01"), reread("2026-01-05", 0)]).readings
    == [reading("2026-01-05", 0)]
}

test "a corrected reading has to lie between its neighbors" {
  (value, is_plausible) = each((99, false), (100, true), (300, true), (301, false))
  fix = reread("2026-02-01", value)
  after = corrected("M", sample(), [fix])
  if is_plausible {
    fix.check_plausible(after)
  } else {
    expect fix.check_plausible(after) fails error.Error { code: "meter_runs_backward", .. }
  }
}

test "a reading touches the days on both sides of it, wherever the meter was" {
  moved = corrected("M", sample(), [move("1B", "2026-02-10", "2027-01-01")])
  expect touched(strike("2026-02-01"), moved)
    == ["1A 2026-01-01 2026-02-10", "1B 2026-02-10 2026-03-01"]
  expect touched(reread("2026-01-01", 0), moved) == ["1A 2026-01-01 2026-02-01"]
}

test "an assignment touches the premises that lose the meter, and those that gain it" {
  expect touched(move("1B", "2026-01-10", "2026-01-20"), sample())
    == ["1A 2026-01-10 2026-01-20", "1B 2026-01-10 2026-01-20"]
}

fn vacant(premises: Code, from: Str, until: Str) -> Correction {
  :vacancy(TrueVacancy { premises, period: period(from, until) })
}

test "two vacancies only clash if they share a day at one premises" {
  january = vacant("1A", "2026-01-01", "2026-02-01")
  check_consistent([
    january,
    vacant("1A", "2026-02-01", "2026-03-01"),
    vacant("1B", "2026-01-01", "2026-02-01"),
    move("1A", "2026-01-01", "2026-02-01"),
    reread("2026-01-01", 1),
  ])
  expect check_consistent([january, vacant("1A", "2026-01-31", "2026-03-01")]) fails error.Error {
    status: 400,
    ..,
  }
}

test "two corrections can't be about the same day of one meter" {
  january = move("1B", "2026-01-01", "2026-02-01")
  check_consistent([
    january,
    move("1C", "2026-02-01", "2026-03-01"),
    reread("2026-01-01", 1),
    strike("2026-02-01"),
  ])
  expect check_consistent([january, move("1C", "2026-01-31", "2026-03-01")]) fails error.Error {
    status: 400,
    ..,
  }

  expect check_consistent([reread("2026-01-01", 1), strike("2026-01-01")]) fails error.Error {
    status: 400,
    ..,
  }
}
