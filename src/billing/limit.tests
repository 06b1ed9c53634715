import ./samples { day, period }

fn april_cut_at(cutoff: Str, change: Money) -> Change {
  divide(change, period("2026-04-01", "2026-05-01"), day(cutoff))
}

fn barred(amount: Money) -> Change { Change { recent: 0, barred: amount } }

test "a bill that straddles the cutoff is divided by its days" {
  expect april_cut_at("2026-04-21", 1.00) == Change { recent: 0.33, barred: 0.67 }
  expect april_cut_at("2026-04-21", -1.00) == Change { recent: -0.34, barred: -0.66 }
  expect april_cut_at("2026-04-01", 1.00).barred == 0
    and april_cut_at("2026-05-01", 1.00).recent == 0
}

test "an old overcharge is refunded, and an old undercharge is written off" {
  expect settle([barred(-30)]) == [-30]
  expect settle([barred(30), Change { recent: 5, barred: 7 }]) == [0, 5]
  expect settle([]).is_empty()
}

test "an old misreading that the next bill made up for pays nothing out" {
  expect settle([barred(80), barred(-80)]) == [80, -80]
  expect settle([barred(-50), barred(30), barred(30)]) == [-50, 30, 20]
}

test "an old undercharge doesn't eat into a recent refund" {
  expect settle([barred(80), Change { recent: -80, barred: 0 }]) == [0, -80]
}

test "a later case neither collects nor pays out what was written off" {
  standing = as_issued(10, 100).corrected(15, 150, 25)
  expect standing.change_to(150) == 0
  expect standing.change_to(170) == 20
  expect standing.change_to(130) == -20
  expect standing.change_to(100) == -25
  expect standing.change_to(90) == -35
}
