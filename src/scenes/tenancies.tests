// Cases that correct who held some days, or on which tariff, and so cut bills into pieces.
import server/scenarios { kill, start }
import /src/main { with_server }
import ./bodies {
  assignment, case_of, grounds, lease_json, misread, reading, tenancy, upheld_by, vacancy,
}
import ./office { log_in, office_with_ann, office_with_november, own_path, refusal, take_step }

with scenarios

const bo_moved_in = case_of([tenancy("1A", "bo", "2026-10-16")])

test "a case gives a tenancy's days to the true tenant, and what was issued stays on record" {
  with_server(() => {
    (office, max, bo) = office_with_ann()
    as_it_was = office.clerk.get("/premises/1A").body
    case = office.verified_case(bo_moved_in)
    expect office.lines(case, "ann")
      == ["2026-10-01 2026-11-01 310.00 150.00", "2026-11-01 2026-12-01 300.00 0.00"]
    expect office.lines(case, "bo")
      == ["2026-10-16 2026-11-01 0.00 160.00", "2026-11-01 2026-12-01 0.00 300.00"]
    expect office.nets(case) == ["ann -460.00", "bo 460.00"]
    expect office.weight(case) == "920.00 manager" and office.usage(case) == (610, 610, 0)
    expect office.clerk.get("/premises/1A").body == as_it_was

    expect take_step(max, case, "approve").status() == 200
    expect office.clerk.put("/premises/1A", `{"address":"1A High Street"}`).status() == 204
    kill()
    start([])
    expect office.tenancies("1A")
      == ["ann 2026-09-01 2026-10-16: 300.00 150.00", "bo 2026-10-16 2200-01-01: 160.00 300.00"]
    flat = office.clerk.get("/premises/1A")
    expect [0, 1].map(
      i => "{flat.text_at("replaced.{i}.customer")} {flat.json_at("replaced.{i}.bill.amount")}"
    ) == ["ann 310.00", "ann 300.00"]

    (anns, bos) = (log_in("ann").get(own_path(case)), bo.get(own_path(case)))
    nothing = `{"usage":0,"cost":0.00,"written_off":0.00,"charged":0.00}`
    expect anns.text_at("bills.0.calculation.0.period.until") == "2026-10-16"
    expect anns.json_at("bills.1.after") == nothing and anns.int_at("bills.1.calculation.size") == 0
    expect bos.json_at("bills.0.before") == nothing
    expect not anns.body.contains(`"bo"`) and not bos.body.contains(`"ann"`)
  })
}

test "a case keeps its signers' notes, and its pieces and the bill that they replace name it" {
  with_server(() => {
    office = office_with_november()
    _ = office.add_customer("bo")
    case = office.open_case(case_of([tenancy("1A", "bo", "2026-11-16")]))
    expect office.checker.post("{case}/verify", `{"note":"Saw the lease."}`).status() == 200
    expect office.supervisor.post("{case}/approve", `{"note":"Agreed."}`).status() == 200
    shown = office.clerk.get(case)
    expect shown.text_at("verified.note") == "Saw the lease."
    expect shown.text_at("approved.note") == "Agreed."

    (id, flat) = (shown.text_at("id"), office.clerk.get("/premises/1A"))
    expect office.tenancies("1A")
      == ["ann 2026-11-01 2026-11-16: 150.00", "bo 2026-11-16 2200-01-01: 150.00"]
    for piece in ["tenancies.0.bills.0", "tenancies.1.bills.0"] {
      expect flat.int_at("{piece}.usage") == 0 and flat.json_at("{piece}.amount") == "0.00"
      expect flat.json_at("{piece}.corrected_by") == "[\"{id}\"]"
    }

    expect flat.int_at("replaced.size") == 1 and flat.text_at("replaced.0.tariff") == "plain"
    expect flat.json_at("replaced.0.bill.amount") == "300.00"
    expect flat.text_at("replaced.0.replaced_by") == id
  })
}

test "later cases move and rebuild pieces, and can uphold an appeal about one" {
  with_server(() => {
    (office, max, bo) = office_with_ann()
    first = office.approved_case(bo_moved_in, by: max)
    expect bo.post("{own_path(first)}/appeal", grounds).status() == 201
    second =
      office.approved_case(case_of([tenancy("1A", "ann", "2026-10-16", "2026-11-01")]), by: max)
    expect office.lines(second, "bo") == ["2026-10-16 2026-11-01 160.00 0.00"]
    expect office.lines(second, "ann") == ["2026-10-16 2026-11-01 0.00 160.00"]
    expect office.weight(second) == "320.00 manager"
    expect office.tenancies("1A")
      == ["ann 2026-09-01 2026-11-01: 300.00 150.00 160.00", "bo 2026-11-01 2200-01-01: 300.00"]
    mia = office.hire("mia", "manager")
    expect mia.post("{first}/comparisons/bo/decision", upheld_by(second)).text_at("appeal.status")
      == "upheld"

    // The first case refunded Ann for the days that she now appeals, but it came before.
    expect log_in("ann").post("{own_path(second)}/appeal", grounds).status() == 201
    expect refusal(mia.post("{second}/comparisons/ann/decision", upheld_by(first)))
      == "409 no_remedy"

    expect office.nets(office.approved_case(misread("1A", "2026-12-01", 810), by: max))
      == ["bo -100.00"]
    expect refusal(office.clerk.delete("/premises/1A/bills/2026-11-01")) == "409 bill_corrected"
  })
}

test "each piece is priced from its own days, with tiers and daily charges of its own" {
  with_server(() => {
    (office, _, _) = office_with_ann()
    _ = (office.add_customer("cy"), office.add_customer("dee"))
    readings = [("2026-11-01", 0), ("2026-12-01", 400)]
    office.add_flat("2A", "cy", readings, [("2026-11-01", "2026-12-01", 400, 65.00)], "home")
    case = office.approved_case(case_of([
      reading("2A", "2026-11-11", 250),
      reading("2A", "2026-11-21", 260),
      vacancy("2A", "2026-11-11", "2026-11-21"),
      tenancy("2A", "dee", "2026-11-21", tariff: "home"),
    ]))

    expect office.lines(case, "cy") == ["2026-11-01 2026-12-01 65.00 45.00"]
    expect office.lines(case, "dee") == ["2026-11-21 2026-12-01 0.00 23.00"]
    expect office.clerk.get("{case}/comparisons/dee").int_at("bills.0.after.usage") == 140
    expect office.weight(case) == "43.00 supervisor" and office.usage(case) == (400, 390, 10)
  })
}

test "a bill is cut where its tariff changes, and only there" {
  with_server(() => {
    (office, _, _) = office_with_ann()
    (from, tariff, lines, size, tenancies) = each(
      (
        "2026-11-16",
        "double",
        "2026-11-01 2026-12-01 300.00 150.00, 2026-11-16 2026-12-01 0.00 300.00",
        "450.00",
        2,
      ),
      ("2026-11-01", "double", "2026-11-01 2026-12-01 300.00 600.00", "300.00", 2),
      ("2026-11-16", "plain", "2026-11-01 2026-12-01 300.00 300.00", "0.00", 1),
    )

    case = office.approved_case(case_of([tenancy("1A", "ann", from, tariff: tariff)]))
    expect office.lines(case, "ann").join(", ") == lines
    expect office.weight(case) == "{size} supervisor"
    expect office.tenancies("1A").size == tenancies
  })
}

test "a vacant piece stays on record, and only a case gives it a tenant" {
  with_server(() => {
    (office, _, _) = office_with_ann()
    first = office.approved_case(case_of([vacancy("1A", "2026-11-01")]))
    expect office.nets(first) == ["ann -300.00"] and office.usage(first) == (300, 0, 300)
    expect office.clerk.get("/premises/1A").text_at("vacant.0.period.from") == "2026-11-01"
    expect refusal(office.clerk.post("/premises/1A/tenancies", lease_json("bo", "2026-11-16")))
      == "409 bill_corrected"
    office.add_tenancy("1A", lease_json("bo", "2026-12-01"))

    second = office.approved_case(case_of([tenancy("1A", "bo", "2026-11-16", "2026-12-01")]))
    expect office.nets(second) == ["bo 150.00"] and office.weight(second) == "150.00 supervisor"
    expect office.usage(second) == (300, 150, 150)
    expect office.tenancies("1A")
      == ["ann 2026-09-01 2026-11-01: 300.00 310.00", "bo 2026-11-16 2200-01-01: 150.00"]
  })
}

test "a tenancy mixes with a swap of meters, in either order" {
  with_server(() => {
    (office, _, _) = office_with_ann()
    _ = office.add_customer("gus")
    office.add_plain_flat("1B", "gus", [120], ["2026-11-01", "2026-12-01"])
    facts: List<Text> = [
      assignment("1A", "1B", "2026-11-01"),
      assignment("1B", "1A", "2026-11-01"),
      tenancy("1A", "bo", "2026-11-16"),
    ]
    for order in [facts, facts.reversed()] {
      case = office.open_case(case_of(order))
      expect office.nets(case) == ["ann -240.00", "bo 60.00", "gus 180.00"]
      expect office.weight(case) == "480.00 supervisor"
    }
  })
}

test "a case about tenancies is refused if it clashes, names a stranger or is out of date" {
  with_server(() => {
    (office, _, _) = office_with_ann()
    clash = [tenancy("1A", "bo", "2026-10-16"), vacancy("1A", "2026-11-01")]
    expect refusal(office.clerk.post("/cases", case_of(clash))) == "400 corrections_clash"
    for (fact, expected) in [
      (tenancy("9Z", "bo", "2026-10-16"), "409 unknown_premises"),
      (vacancy("9Z", "2026-10-16"), "409 unknown_premises"),
      (tenancy("1A", "zed", "2026-10-16"), "409 unknown_customer"),
      (tenancy("1A", "bo", "2026-10-16", tariff: "free"), "409 unknown_tariff"),
    ] {
      expect refusal(office.clerk.post("/cases", case_of([fact]))) == expected
    }

    case = office.open_case(bo_moved_in)
    office.add_bill("1A", "2026-12-01", "2027-01-01", 310, 310)
    office.add_reading("1A", "2027-01-01", 1220)
    expect refusal(take_step(office.checker, case, "verify")) == "409 out_of_date"
  })
}
