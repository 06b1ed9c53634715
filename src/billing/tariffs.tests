import ./samples { period }

fn sample() -> Tariff {
  json.decode<Tariff>(`
    {"prices": [
      {"from": "2026-01-01", "daily_charge": 0.5,
       "tiers": [{"above": 0, "price": 0.1}, {"above": 300, "price": 0.2}]},
      {"from": "2026-04-11", "tiers": [{"above": 0, "price": 0.125}, {"above": 300, "price": 0.3}]}
    ]}
    `)
}

fn cost(days: Period, each_day: Int) -> Money? {
  (try sample().price(days, List.filled(days.days(), each_day))).sum(part => part.amount())
}

test "usage beyond a threshold is priced at the next tier" {
  thirty_days = period("2026-01-01", "2026-01-31")
  expect cost(thirty_days, 0) == 15.00
  expect cost(thirty_days, 10) == 45.00
  expect cost(thirty_days, 11) == 51.00
}

test "thresholds are scaled to the period" {
  expect cost(period("2026-01-01", "2026-01-16"), 20) == 52.50  // 7.50 + 150 at 0.10 + 150 at 0.20
}

test "a bill is split where the prices change, by each day's own usage" {
  april = period("2026-04-01", "2026-05-01")
  parts = sample().price(april, List.filled(10, 20) + List.filled(20, 5)) else panic("it's priced")
  expect parts.map(part => (part.period.days(), part.tiers.sum(line => line.usage)))
    == [(10, 200), (20, 100)]
  expect parts[0].amount() == 35.00 and parts[1].amount() == 12.50
}

test "half a cent is rounded up" { expect cost(period("2026-05-01", "2026-05-02"), 1) == 0.13 }

test "days before the tariff began have no price" {
  expect cost(period("2025-12-31", "2026-01-31"), 1) is none
}

test "tiers and prices have to be in order" {
  tier = `{"above":0,"price":1}`
  for prices in [
    `{"from":"2026-01-01","tiers":[]}`,
    `{"from":"2026-01-01","tiers":[{"above":1,"price":1}]}`,
    `{"from":"2026-01-01","tiers":[{"above":0,"price":-1}]}`,
    "\{\"from\":\"2026-01-01\",\"tiers\":[{tier},{tier}]}",
    "\{\"from\":\"2026-01-01\",\"tiers\":[{tier}]},\{\"from\":\"2026-01-01\",\"tiers\":[{tier}]}",
  ] {
    expect json.try_decode<Tariff>("\{\"prices\":[{prices}]}") is none
  }
}
