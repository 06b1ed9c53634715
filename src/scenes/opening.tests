// What a new case shows, and which cases are refused.
import server/scenarios
import /src/main { with_server }
import ./bodies { assignment, case_of, reading, swap, swap_during }
import ./office { open_office, refusal }

with scenarios

test "opening a case shows what the crossed meters come to" {
  with_server(() => {
    office = open_office()
    _ = office.add_crossed_flats()
    path = office.open_case(swap)
    case = office.clerk.get(path)
    expect case.text_at("status") == "open" and case.text_at("chargeable_from") == "2026-03-01"
    expect case.json_at("customers")
      == `[{"customer":"ann","bills":2,"net":-80.00},{"customer":"bo","bills":2,"net":40.00}]`
    expect ["size", "refunds", "charges"].map(name => case.json_at(name))
      == ["160.00", "80.00", "40.00"]
    expect case.int_at("usage.recorded.0.usage") + case.int_at("usage.recorded.1.usage") == 10_500
    expect case.int_at("usage.rebuilt") == 1_000 and case.int_at("usage.elsewhere") == 9_500

    bo = office.clerk.get("{path}/comparisons/bo")
    expect bo.json_at("bills.0.after")
      == `{"usage":400,"cost":65.00,"written_off":40.00,"charged":25.00}`
    expect bo.json_at("bills.1.after")
      == `{"usage":400,"cost":65.00,"written_off":0.00,"charged":65.00}`
    expect bo.int_at("bills.1.calculation.0.tiers.1.usage") == 100

    expect office.clerk.get("/cases?status=open").int_at("cases.size") == 1
    expect office.clerk.get("/cases?status=approved").int_at("cases.size") == 0
    expect office.clerk.get("/meters/M-1A").text_at("assignments.0.premises") == "1A"
  })
}

test "an estimated bill is rebuilt along with the one that made up for it" {
  with_server(() => {
    office = open_office()
    _ = office.add_crossed_flats()
    office.add_reading("1A", "2027-02-28", 5680)
    office.add_reading("1B", "2027-02-28", 5128)

    // Neither meter was read on the 14th. 1A's estimate was 100 too high, and 1B's was right.
    office.add_bill("1A", "2027-01-31", "2027-02-14", 240, 41.00)
    office.add_bill("1A", "2027-02-14", "2027-02-28", 40, 11.00)
    office.add_bill("1B", "2027-01-31", "2027-02-14", 14, 8.40)
    office.add_bill("1B", "2027-02-14", "2027-02-28", 14, 8.40)
    case = office.approved_case(swap_during("2027-02-14"))
    billed = ["1A", "1B"].sum(id => {
      flat = office.clerk.get("/premises/{id}")
      [2, 3].sum(bill => flat.int_at("tenancies.0.bills.{bill}.now.usage"))
    })

    expect billed == 280 + 28
    expect office.clerk.get(case).json_at("customers")
      == `[{"customer":"ann","bills":2,"net":-22.60},{"customer":"bo","bills":1,"net":12.60}]`
  })
}

test "a case whose facts don't hold together is refused" {
  with_server(() => {
    office = open_office()
    _ = office.add_crossed_flats()
    for (correction, expected) in [
      (assignment("1A", "1B", "2025-01-01"), "409 no_meter"),
      (assignment("1A", "9Z", "2025-01-01"), "409 unknown_premises"),
      (reading("9Z", "2025-01-31", 1), "409 unknown_meter"),
      (reading("1A", "2025-01-31", 5001), "409 meter_runs_backward"),
      (reading("1A", "2027-03-02", 9000), "400 in_the_future"),
      (`{"type":"remove_reading","meter":"M-1A","date":"2027-01-31"}`, "409 meter_not_read"),
    ] {
      expect refusal(office.clerk.post("/cases", case_of([correction]))) == expected
    }

    expect office.clerk.get("/cases").int_at("cases.size") == 0
  })
}
