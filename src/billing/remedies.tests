import ./settling { compared, share }
import ./sharing { Share, Target }

test "a remedy counts just the lines that share a day with an appealed one, at its premises" {
  appealed = compared([share("2026-02-01", "2026-02-11", 20)])
  expect refunds(compared([share("2026-02-10", "2026-02-20", 0)]), appealed)
  expect not refunds(compared([share("2026-02-11", "2026-02-21", 0)]), appealed)
  both = compared([share("2026-01-23", "2026-02-02", 0), share("2026-02-02", "2026-02-12", 20)])
  expect not refunds(both, appealed)

  refund = share("2026-02-01", "2026-02-11", 0)
  next_door = Share { ..refund, target: Target { ..refund.target, premises: "1B" } }
  expect not refunds(compared([next_door]), appealed)
}
