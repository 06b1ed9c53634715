// The limit on charging for the past, and what later cases make of a write-off.
import server/scenarios
import /src/billing/tariffs { Money }
import /src/main { with_server }
import ./bodies { case_of, meter_json, misread, policy_json, swap_during, tenancy }
import ./office { office_in_january, office_with_ann, office_with_november, open_office }

with scenarios

// A case that puts Ann on the tariff for these days.
fn on_tariff(tariff: Str, from: Str, until: Str? = none) -> Text {
  case_of([tenancy("1A", "ann", from, until, tariff)])
}

test "meters that were only crossed before the cutoff cost nobody anything" {
  with_server(() => {
    office = open_office()
    _ = office.add_crossed_flats()

    // These bills straddle the cutoff, 2026-03-01. Ann really used 150 more in their first half.
    office.add_bill("1A", "2025-01-31", "2027-01-01", 4_600, 810.00)
    office.add_bill("1B", "2025-01-31", "2027-01-01", 4_900, 840.00)
    case = office.approved_case(swap_during("2025-01-31", "2026-01-16"))
    expect office.clerk.get(case).json_at("customers")
      == `[{"customer":"ann","bills":1,"net":0.00},{"customer":"bo","bills":1,"net":-15.00}]`
  })
}

test "the wrong tenant is refunded however far back, and the true one is charged inside the limit" {
  with_server(() => {
    (office, max, _) = office_with_ann()
    _ = (office.add_customer("eve"), office.add_customer("fay"))
    office.add_plain_flat("3A", "eve", [280, 310], ["2026-02-01", "2026-03-01", "2026-04-01"])
    case = office.approved_case(case_of([tenancy("3A", "fay", "2026-02-01")]), by: max)
    expect office.nets(case) == ["eve -590.00", "fay 160.00"]
    expect office.weight(case) == "1180.00 manager"
    expect office.tenancies("3A") == ["fay 2026-02-01 2200-01-01: 0.00 160.00"]
    shown = office.clerk.get("{case}/comparisons/fay")
    expect [0, 1].map(i => shown.json_at("bills.{i}.after.written_off")) == ["280.00", "150.00"]
  })
}

test "with a limit of no months, nothing is charged, and a refund is still made" {
  with_server(() => {
    office = office_with_november()
    expect office.admin.put("/policy", policy_json(months: 0)).status() == 200
    (value, net, written_off) = each((400, "0.00", "100.00"), (200, "-100.00", "0.00"))
    case = office.approved_case(misread("1A", "2026-12-01", value))
    expect office.clerk.get(case).text_at("chargeable_from") == "2027-01-08"
    expect office.weight(case) == "100.00 supervisor" and office.nets(case) == ["ann {net}"]
    expect "{office.total(case, "ann", "after.written_off")}" == written_off
  })
}

test "a reading that an estimated bill lacked counts as if it had been on record" {
  with_server(() => {
    (on_record, supplied, net, size) = each(
      (("2025-12-01", 0), ("2026-03-01", 2_160), "416.00", "720.00"),
      (("2025-12-01", 0), ("2026-03-01", 1_900), "115.55", "200.00"),
      (("2026-03-01", 2_160), ("2025-12-01", 0), "416.00", "720.00"),
    )

    office = office_in_january([on_record], [("2025-12-01", "2026-03-01", 1_800, 2_700)], "tiered")
    max = office.hire("max", "manager")
    case = office.approved_case(misread("1A", supplied.0, supplied.1), by: max)
    expect office.nets(case) == ["ann {net}"] and office.clerk.get(case).json_at("size") == size
  })
}

test "a supplied reading counts as on record if the estimated bill's meter was replaced" {
  with_server(() => {
    readings = [("2026-01-01", 0)]
    office = office_in_january(readings, [("2025-12-01", "2026-03-01", 1_800, 2_700)], "tiered")
    removed = meter_json("old", "1A", [("2025-12-01", 0), ("2026-01-01", 744)], is_removed: true)
    expect office.clerk.post("/meters", removed).status() == 204
    case =
      office.approved_case(misread("1A", "2026-03-01", 1_416), by: office.hire("max", "manager"))
    expect office.nets(case) == ["ann 416.00"] and office.weight(case) == "720.00 manager"
  })
}

test "a bill is an estimate if the readings give its usage, but don't reach its start" {
  with_server(() => {
    readings = [("2026-01-01", 450), ("2026-03-01", 1_350)]
    office = office_in_january(readings, [("2025-12-01", "2026-03-01", 900, 900)])
    case = office.approved_case(misread("1A", "2025-12-01", 0))
    expect office.nets(case) == ["ann 260.00"] and office.weight(case) == "450.00 supervisor"
  })
}

// The bill is 10 units a day, as the stored readings give. The case adds 100, all before the
// cutoff.
test "a supplied reading doesn't charge for old days of a bill that the meter accounted for" {
  with_server(() => {
    office = office_in_january(
      [("2025-11-01", 0), ("2026-01-08", 680), ("2026-03-01", 1_200)],
      [("2025-12-01", "2026-03-01", 900, 900)],
    )

    case = office.approved_case(misread("1A", "2025-12-01", 200))
    expect office.nets(case) == ["ann 0.00"]
      and office.total(case, "ann", "after.written_off") == 100
  })
}

test "cutting a bill doesn't collect what an earlier case wrote off it" {
  with_server(() => {
    office = office_in_january(
      [("2025-09-01", 300), ("2025-10-01", 400), ("2025-11-01", 800)],
      [("2025-09-01", "2025-10-01", 100, 100), ("2025-10-01", "2025-11-01", 400, 400)],
    )

    first = office.approved_case(misread("1A", "2025-09-01", 0))
    expect office.clerk.get(first).text_at("chargeable_from") == "2026-01-08"
    expect office.nets(first) == ["ann 0.00"]
      and office.total(first, "ann", "after.written_off") == 300

    second = office.approved_case(on_tariff("low", "2025-09-16"), by: office.hire("max", "manager"))
    expect office.nets(second) == ["ann -200.00"] and office.weight(second) == "500.00 manager"
    expect office.total(second, "ann", "after.charged") == 300
    expect office.lines(second, "ann")[2] == "2025-10-01 2025-11-01 400.00 200.00"
  })
}

test "cutting a bill twice doesn't refund a customer who wasn't overcharged" {
  with_server(() => {
    office = office_in_january(
      [("2025-12-01", 0), ("2026-01-01", 930), ("2026-03-01", 1_520)],
      [("2025-12-01", "2026-03-01", 1_520, 1_520)],
    )

    (tariff, written_off) = each(("dear", "315.00"), ("twin", "0.00"))
    max = office.hire("max", "manager")
    case = office.approved_case(on_tariff(tariff, "2025-12-11", "2026-01-01"), by: max)
    expect office.nets(case) == ["ann 0.00"]
    expect "{office.total(case, "ann", "after.written_off")}" == written_off
  })
}

test "a dearer tariff on a cut bill's recent days is charged in full" {
  with_server(() => {
    readings = [("2025-12-01", 0), ("2026-03-01", 900)]
    office = office_in_january(readings, [("2025-12-01", "2026-03-01", 900, 900)])
    max = office.hire("max", "manager")
    expect office.nets(office.approved_case(on_tariff("dear", "2026-02-01"), by: max))
      == ["ann 140.00"]
  })
}

test "a dearer tariff across the cutoff is written off its own piece, and undoing it refunds the rest" {
  with_server(() => {
    readings = [("2025-12-01", 0), ("2026-03-01", 900)]
    office = office_in_january(readings, [("2025-12-01", "2026-03-01", 900, 900)])
    max = office.hire("max", "manager")
    first = office.approved_case(on_tariff("dear", "2026-01-01", "2026-02-01"), by: max)
    expect office.nets(first) == ["ann 120.00"] and office.weight(first) == "1335.00 manager"
    expect office.amounts(first, "ann", "after.charged") == [310, 430, 280]
    expect office.amounts(first, "ann", "after.written_off") == [0, 35, 0]

    second = office.approved_case(on_tariff("plain", "2026-01-01", "2026-02-01"), by: max)
    expect office.nets(second) == ["ann -120.00"]
  })
}

test "undoing a case that cut a bill doesn't pay out what it wrote off" {
  with_server(() => {
    readings = [("2025-09-01", 0), ("2025-10-01", 300)]
    office = office_in_january(readings, [("2025-09-01", "2025-10-01", 300, 300)])
    max = office.hire("max", "manager")
    (from, until, charged) = each(
      ("2025-09-01", "2025-09-16", "75.00 150.00"),
      ("2025-09-16", "2025-10-01", "150.00 75.00"),
    )
    for (tariff, net) in [("dear", "0.00"), ("plain", "0.00"), ("low", "-75.00")] {
      expect office.nets(office.approved_case(on_tariff(tariff, from, until), by: max))
        == ["ann {net}"]
    }

    pieces = office.tenancies("1A").filter_map(line => Text(try line.cut_text(": ").1))
    expect pieces.join(" ").trim() == charged
  })
}

test "undoing a dearer tariff on a whole piece doesn't refund what an earlier case charged" {
  with_server(() => {
    readings = [("2025-12-01", 0), ("2026-03-01", 900)]
    office = office_in_january(readings, [("2025-12-01", "2026-03-01", 900, 900)])
    max = office.hire("max", "manager")
    expect office.nets(office.approved_case(misread("1A", "2026-03-01", 1_080), by: max))
      == ["ann 104.00"]
    for tariff in ["twin", "dear", "twin"] {
      case = office.approved_case(on_tariff(tariff, "2025-12-01", "2026-01-01"), by: max)
      expect office.nets(case) == ["ann 0.00"]
    }
  })
}

// The second is an exception to rule 9 in NOTES.md. The first isn't, since a corrected bill that
// was issued at zero counts as a piece.
test "undoing a dearer tariff on a whole bill pays out some write-off, unless it was issued at zero" {
  with_server(() => {
    (issued, nets) = each((0, "520.00 260.00 -260.00"), (1, "519.00 260.00 -450.00"))
    office = office_in_january(
      [("2025-12-01", 0), ("2026-03-01", issued)],
      [("2025-12-01", "2026-03-01", issued, Money.units(issued * 100))],
    )

    max = office.hire("max", "manager")
    bodies = [
      misread("1A", "2026-03-01", 900),
      on_tariff("dear", "2025-12-01"),
      on_tariff("plain", "2025-12-01"),
    ]

    cases = bodies.map(body => office.approved_case(body, by: max))
    expect cases.map(case => office.clerk.get(case).json_at("customers.0.net")).join(" ") == nets
  })
}
