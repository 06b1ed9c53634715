// Who verifies and approves a case, and what changes when they do.
import server/scenarios { day, wait }
import /src/main { with_server }
import ./bodies { misread, policy_json, swap }
import ./office {
  as_billed, as_corrected, log_in, office_in_january, open_office, refusal, reopen_office,
  take_step,
}

with scenarios

test "bills and meters change when a case is approved, and not before" {
  with_server(() => {
    office = open_office()
    _ = office.add_crossed_flats()
    case = office.open_case(swap)
    expect refusal(take_step(office.supervisor, case, "approve")) == "409 wrong_status"
    expect refusal(take_step(office.clerk, case, "verify")) == "403 already_signed"
    expect refusal(take_step(office.admin, case, "verify")) == "403 not_staff"
    expect take_step(office.checker, case, "verify").text_at("verified.name") == "carl"
    expect refusal(take_step(office.checker, case, "approve")) == "403 above_authority"
    expect office.charged() == as_billed

    expect office.supervisor.post("{case}/approve", `{}`).text_at("approved.name") == "sue"
    expect office.charged() == as_corrected
    expect office.clerk.get("/meters/M-1A").text_at("assignments.1.premises") == "1B"
    expect refusal(office.clerk.delete("/premises/1B/bills/2027-01-01")) == "409 bill_corrected"

    expect office.clerk.get(office.approved_case(swap)).json_at("size") == "0.00"
    expect office.charged() == as_corrected
  })
}

test "refunds and charges that cancel out still go to a director" {
  with_server(() => {
    office = open_office()
    _ = office.add_crossed_flats()
    terms = policy_json(months: 60, supervisor_limit: 1, manager_limit: 159.99)
    expect office.admin.put("/policy", terms).status() == 200
    case = office.verified_case(swap)
    shown = office.clerk.get(case)
    expect shown.json_at("refunds") == "80.00" and shown.json_at("charges") == "80.00"
    expect refusal(take_step(office.hire("max", "manager"), case, "approve"))
      == "403 above_authority"
    expect take_step(office.hire("di", "director"), case, "approve").status() == 200
  })
}

test "a misreading that a negative bill made up for nets to nothing, and takes a manager" {
  with_server(() => {
    office = office_in_january(
      [("2026-10-01", 0), ("2026-11-01", 900), ("2026-12-01", 610)],
      [("2026-10-01", "2026-11-01", 900, 900), ("2026-11-01", "2026-12-01", -290, -290)],
    )

    case = office.verified_case(misread("1A", "2026-11-01", 310))
    expect office.nets(case) == ["ann 0.00"] and office.weight(case) == "1180.00 manager"
    expect refusal(take_step(office.supervisor, case, "approve")) == "403 above_authority"
    expect take_step(office.hire("max", "manager"), case, "approve").status() == 200
    expect office.tenancies("1A") == ["ann 2026-10-01 2200-01-01: 310.00 300.00"]
  })
}

test "a case's level counts the cases at its premises in the 90 days before" {
  with_server(() => {
    office = open_office()
    _ = (office.add_customer("ann"), office.add_customer("bo"))
    office.add_plain_flat("1A", "ann", [1_800])
    office.add_plain_flat("1B", "bo", [1_800])
    max = office.hire("max", "manager")
    expect office.weight(office.approved_case(misread("1A", "2026-12-01", 1_300)))
      == "500.00 supervisor"
    for value in [800, 300] {
      case = office.verified_case(misread("1A", "2026-12-01", value))
      expect office.weight(case) == "500.00 manager"
      expect refusal(take_step(office.supervisor, case, "approve")) == "403 above_authority"
      expect take_step(max, case, "approve").status() == 200
    }

    expect office.weight(office.open_case(misread("1B", "2026-12-01", 1_300)))
      == "500.00 supervisor"
    wait(90 * day + 14h)  // It's now 23:00 on the 90th day.
    (later, fourth) = (reopen_office(), misread("1A", "2026-12-01", 200))
    expect later.weight(later.open_case(fourth)) == "100.00 manager"
    wait(1h)
    expect later.weight(later.open_case(fourth)) == "100.00 supervisor"
  })
}

test "a case may be approved through the 30th day, and then only rejected" {
  with_server(() => {
    office = open_office()
    _ = office.add_crossed_flats()
    first = office.verified_case(misread("1A", "2027-01-31", 5_200))
    second = office.verified_case(misread("1B", "2027-01-31", 5_200))
    wait(30 * day + 14h)  // It's now 23:00 on 31 March.
    sue = log_in("sue")
    expect take_step(sue, first, "approve").text_at("approved.at").starts_with("2027-03-31T23:00")
    wait(1h)
    expect refusal(take_step(sue, second, "approve")) == "409 expired"
    expect take_step(sue, second, "reject").text_at("status") == "rejected"
  })
}
