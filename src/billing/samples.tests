// Short ways to write values in tests.
import ./cases { Case, Figures, Proposal }
import ./corrections { Correction }
import ./days { Day, Period }
import ./lettings { Letting }
import ./meters { Meter, Reading }
import ./premises { Holder }
import ./roles { Role, Signature }
import ./tariffs { Prices, Tariff, Tier, Units }
import ./totals

pub fn day(date: Str) -> Day { Day.read(date) else panic("that's a date") }

pub fn period(from: Str, until: Str) -> Period { Period { from: day(from), until: day(until) } }

pub fn reading(date: Str, value: Units) -> Reading { Reading { date: day(date), value } }

pub fn meter(premises: Str, readings: [(Str, Int)]) -> Meter {
  Meter { installed_at: premises, readings: readings.map(((date, value)) => reading(date, value)) }
}

// Some days at 1A, which were vacant if there's no customer.
pub fn letting(customer: Str?, from: Str, until: Str, tariff: Str = "flat") -> Letting {
  holder = customer.map(name => Holder { customer: name, tariff })
  Letting { premises: "1A", period: period(from, until), holder }
}

// The tariff "flat" is 0.10 a unit.
pub fn flat_rate() -> Map<Text, Tariff> {
  prices = Prices { from: day("2000-01-01"), tiers: [Tier { above: 0, price: 0.1 }] }
  Map.of_pairs([("flat", Tariff { prices: [prices] })])
}

pub fn signed(member: Str, role: Role) -> Signature {
  Signature { member, name: member, role, at: day("2027-03-01").date().start_of_day() }
}

// A case that Ann has opened.
pub fn case_for(level: Role, take corrections: List<Correction> = []) -> Case {
  proposal = Proposal { evidence: "a visit", explanation: "a misreading", corrections }
  figures = Figures {
    cutoff: day("2026-03-01"),
    totals: totals.of([]),
    level,
    reconciliation: none,
  }

  cases.open(proposal, figures, none, signed("ann", :clerk))
}
