// Makes up buildings, corrections and dates for the slow model. The rules are all in model.tests.
import random
import ./model {
  Building, Findings, ModelBill, ModelMeter, ModelTenancy, customers, day_count, flats, nobody,
}

fn add_meter(edit building: Building, edit rng: random.Rng, home: Int, from: Int, until: Int) {
  var readings = Map<Int, Int>(), value = rng.below(100)
  for on in from..=until {
    if on == from or on == until or rng.below(15) == 0 { readings[on] = value }
    value += rng.below(4 * home + 2)
  }

  if rng.below(15) == 0 { readings[readings.keys()[rng.below(readings.size)]] += 150 }  // misread
  flat_on = List.filled(day_count, home)
  building.meters.push(ModelMeter { home, readings, flat_on, is_removed: until < day_count })
}

fn gap(edit rng: random.Rng) -> Int {
  if rng.below(3) == 0 { rng.below(10) } else { 0 }
}

// Some of the tenancy's days are left unbilled, and some bills go out with the wrong figures.
fn add_bills(edit building: Building, edit rng: random.Rng, tenancy: ModelTenancy) {
  var from = tenancy.from + gap(edit rng)
  while from < tenancy.until {
    until = min(from + 1 + rng.below(40), tenancy.until)
    var bill = building.rebuilt(ModelBill { tenancy, from, until })
    if rng.below(5) == 0 { bill.cost += rng.below(2_001) - 1_000 }
    if rng.below(10) == 0 { bill.usage += rng.below(41) - 20 }
    bill.charged.push(bill.cost)
    building.bills.push(bill)
    from = until + gap(edit rng)
  }
}

// A flat's meter may have been replaced, and it may have gained a second one. It's let to any of
// the customers on either tariff, with some empty days in between.
pub fn make_building(edit rng: random.Rng) -> Building {
  var building = Building {}
  for flat in 0..flats {
    replaced = if rng.below(3) == 0 { 1 + rng.below(day_count - 1) } else { day_count }
    add_meter(edit building, edit rng, flat, 0, replaced)
    if replaced < day_count {
      add_meter(edit building, edit rng, flat, replaced, day_count)
    }

    if rng.below(4) == 0 {
      add_meter(edit building, edit rng, flat, rng.below(day_count), day_count)
    }

    var from = gap(edit rng)
    while from < day_count {
      until = min(from + 1 + rng.below(90), day_count)
      customer = customers[rng.below(customers.size)]
      tenancy = ModelTenancy { flat, customer, tariff: rng.below(2), from, until }
      building.tenancies.push(tenancy)
      add_bills(edit building, edit rng, tenancy)
      from = until + gap(edit rng)
    }
  }

  building
}

// The customer c0 has one bill at the first flat, for all the days. Its usage comes in bursts, and
// its first reading is 500.
pub fn make_long_bill(edit rng: random.Rng) -> Building {
  var readings = Map.of_pairs([(0, 500)]), value = 1_000
  for on in 1..=day_count {
    if on == day_count or rng.below(30) == 0 {
      value += rng.below(2) * rng.below(2_000)
      readings[on] = value
    }
  }

  tenancy = ModelTenancy {
    flat: 0,
    customer: "c0",
    tariff: rng.below(2),
    from: 0,
    until: day_count,
  }

  var building = Building {
    meters: [
      ModelMeter { home: 0, readings, flat_on: List.filled(day_count, 0), is_removed: false },
    ],
    tenancies: [tenancy],
    bills: [ModelBill { tenancy, from: 0, until: day_count }],
  }

  building.bill_exactly()
  building
}

// Where one bill ends and the next begins with no reading, the utility guesses. Whatever the guess
// adds to one of the two, it takes from the other.
pub fn guess_readings(edit building: Building, edit rng: random.Rng) {
  for at in 1..building.bills.size {
    (flat, on) = (building.bills[at].tenancy.flat, building.bills[at].from)
    if building.bills[at - 1].tenancy.flat != flat or building.bills[at - 1].until != on {
      continue
    }

    for meter in building.meters {
      (earlier, later) = meter.around(on)
      if meter.home != flat or not (earlier < on < later) or meter.readings.has(on) { continue }
      error = 10 * (rng.below(3) - 1)
      building.bills[at - 1].usage += error
      building.bills[at].usage -= error
    }
  }
}

// The day that a case is opened, from May to December 2026, and the limit that's then in force.
pub data Terms { opened: Int, months: Int, cutoff: Int }

const month_starts = [0, 31, 59, 90, 120, 151, 181, 212, 243, 273, 304, 334, 365]

pub fn make_terms(edit rng: random.Rng) -> Terms {
  (month, reached) = (4 + rng.below(8), rng.below(5))
  into_month = rng.below(month_starts[month + 1] - month_starts[month])
  cutoff = min(month_starts[reached] + into_month, month_starts[reached + 1] - 1)
  Terms { opened: month_starts[month] + into_month, months: month - reached, cutoff }
}

// Sets or removes a reading. Now and then the new value is out of line with its neighbors.
fn reread(edit building: Building, edit findings: Findings, edit rng: random.Rng, at: Int) {
  meter = building.meters[at]
  read_days = meter.readings.keys()
  on = if rng.below(2) == 0 { read_days[rng.below(read_days.size)] } else { rng.below(day_count) }
  (from, until) = meter.around(on)
  if from < until and meter.readings.has(on) and rng.below(2) == 0 {
    return building.remove_reading(edit findings, at, on)
  }

  (low, high) = (meter.stood_at(from), meter.stood_at(until))
  value = if rng.below(12) == 0 { rng.below(600) } else { low + rng.below(max(high - low, 0) + 1) }
  building.set_reading(edit findings, at, on, value)
}

// They may all move along by a flat or two, or back home, and the clerk may miss one.
fn correct_meters(edit building: Building, edit findings: Findings, edit rng: random.Rng) {
  (from, turn) = (rng.below(day_count), rng.below(flats + 2))
  until = from + 1 + rng.below(day_count - from)
  for at in 0..building.meters.size {
    if rng.below(3) == 0 { reread(edit building, edit findings, edit rng, at) }
    if turn < flats and rng.below(20) > 0 {
      flat = (building.meters[at].home + turn) % flats
      building.move_meter(edit findings, at, flat, from, until)
    }
  }
}

// Half of the time, this is a day on which a bill begins or ends.
fn some_edge(building: Building, edit rng: random.Rng, flat: Int) -> Int {
  own = building.bills.filter(bill => bill.tenancy.flat == flat)
  edges = own.flat_map(bill => [bill.from, bill.until])
  if rng.below(2) == 0 or edges.is_empty() {
    rng.below(day_count + 1)
  } else {
    edges[rng.below(edges.size)]
  }
}

// Who really held some of a flat's days before `end`.
fn true_tenancies(
  building: Building,
  edit rng: random.Rng,
  flat: Int,
  end: Int,
) -> List<ModelTenancy> {
  edges = List.filled_by(rng.below(6), _ => min(some_edge(building, edit rng, flat), end)).sorted()
  var found = List<ModelTenancy>()
  for at in 1..edges.size {
    (from, until) = (edges[at - 1], edges[at])
    if from == until or rng.below(4) == 0 { continue }
    if rng.below(4) == 0 {
      found.push(ModelTenancy { flat, customer: nobody, tariff: 0, from, until })
    } else {
      customer = customers[rng.below(customers.size)]
      found.push(ModelTenancy { flat, customer, tariff: rng.below(2), from, until })
    }
  }

  found
}

// Makes some corrections to the meters, and to the tenancies before the day `relet_until`.
pub fn correct(edit building: Building, edit rng: random.Rng, relet_until: Int = 0) -> Findings {
  var findings = Findings {}
  if relet_until == 0 or rng.below(2) == 0 {
    correct_meters(edit building, edit findings, edit rng)
  }

  if relet_until > 0 {
    for flat in 0..flats {
      found = true_tenancies(building, edit rng, flat, relet_until)
      building.relet(edit findings, flat, found)
    }

    rng.shuffle(edit findings.facts)
  }

  building.finish_correcting(edit findings)
  findings
}

// One of a run of cases, and the building as it was before.
pub data Trial { before: Building, findings: Findings, is_accepted: Bool }

// Draws a case. The building is corrected and its bills are rebuilt, unless the model refuses it.
pub fn try_case(edit building: Building, edit rng: random.Rng, relet_until: Int = 0) -> Trial {
  before = copy building
  findings = correct(edit building, edit rng, relet_until)
  is_accepted = building.accepts(findings)
  if is_accepted { building.rebuild_touched(findings) } else { building = copy before }
  Trial { before, findings, is_accepted }
}
