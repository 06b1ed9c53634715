// Each piece is its cost, and its cost on the old tariff. Returns what each is then charged, and
// the least that it counts as having been.
fn divided(bill: Standing, adjustment: Money, pieces: [(Money, Money)]) -> List<(Money, Money)> {
  all = pieces.map(((cost, on_old_tariff)) => Piece { usage: 0, cost, on_old_tariff })
  divide(bill, adjustment, all).map(piece => (piece.charged, piece.lowest))
}

test "what was charged, and an earlier write-off, follow each piece's cost on the old tariff" {
  expect divided(limit.as_issued(0, 300), 0, [(375, 250), (50, 50)]) == [(250, 250), (50, 50)]
  written_off = Standing { usage: 0, cost: 400, charged: 100, lowest: 80 }
  expect divided(written_off, 0, [(300, 300), (50, 100)]) == [(75, 60), (25, 20)]
}

test "no piece is charged more than it costs" {
  expect divided(limit.as_issued(0, 300), 0, [(450, 150), (75, 150)]) == [(225, 225), (75, 75)]
}

test "a new charge goes on the latest piece whose cost rose" {
  written_off = Standing { usage: 0, cost: 300, charged: 150, lowest: 150 }
  expect divided(written_off, 60, [(150, 100), (150, 100), (100, 100)])
    == [(60, 50), (100, 50), (50, 50)]
}

test "a piece whose dearer tariff is written off can't be refunded an earlier case's charge for that" {
  raised = Standing { usage: 0, cost: 300, charged: 300, lowest: 0 }
  expect divided(raised, 0, [(225, 150), (150, 150)]) == [(150, 150), (150, 0)]
}

test "a credit is divided too, and evenly if the pieces cost nothing on the old tariff" {
  expect divided(limit.as_issued(0, -10), 0, [(5, 0), (0, 0)]) == [(-5, -5), (-5, -5)]
}
