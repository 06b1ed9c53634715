// What happens to a waiting case when the records change under it.
import server/scenarios { kill, start }
import /src/main { with_server }
import ./bodies {
  assignment, case_of, lease_json, misread, policy_json, prices_json, swap, tenancy, vacancy,
}
import ./office { Office, office_with_typo, open_office, refusal, take_step, typo_mended }

with scenarios

// Ann leaves 1A on 1 January 2027, and Cy has it from then on. Her tenancy began on `from`.
fn let_to_cy(office: Office, from: Str) {
  _ = office.add_customer("cy")
  office.end_tenancy("1A", "ann", from, "2027-01-01")
  office.add_tenancy("1A", lease_json("cy", "2027-01-01"))
}

test "a case can't be approved once its figures have changed" {
  with_server(() => {
    office = open_office()
    _ = office.add_crossed_flats()
    case = office.verified_case(swap)
    terms = policy_json(supervisor_limit: 1, manager_limit: 999)
    change = match each("tariff", "policy", "bill") {
      "tariff" => office.admin.put("/tariffs/home", prices_json("9"))
      "policy" => office.admin.put("/policy", terms)
      else => office.clerk.delete("/premises/1A/bills/2025-01-01")
    }

    expect change.status() < 300
    expect refusal(take_step(office.supervisor, case, "approve")) == "409 out_of_date"
    expect take_step(office.clerk, case, "reject").text_at("status") == "rejected"
  })
}

test "a case can't be verified once a bill has been added under it" {
  with_server(() => {
    office = open_office()
    _ = office.add_crossed_flats()
    case = office.open_case(swap)
    office.add_bill("1A", "2026-06-01", "2026-07-01", 1, 1)
    expect refusal(take_step(office.checker, case, "verify")) == "409 out_of_date"
  })
}

test "new readings don't hold up a case" {
  with_server(() => {
    office = open_office()
    _ = office.add_crossed_flats()
    case = office.verified_case(swap)
    office.add_reading("1A", "2027-03-01", 6000)
    expect take_step(office.supervisor, case, "approve").status() == 200
    expect office.clerk.get("/meters/M-1A").int_at("readings.size") == 5
  })
}

test "a waiting case doesn't erase a tenant who has since moved in" {
  with_server(() => {
    office = open_office()
    _ = office.add_customer("ann")
    office.add_plain_flat("1A", "ann", [300])
    endless = office.verified_case(case_of([vacancy("1A", "2026-11-16")]))
    until_cy = office.verified_case(case_of([vacancy("1A", "2026-11-16", "2027-01-01")]))
    let_to_cy(office, "2026-11-01")

    expect refusal(take_step(office.supervisor, endless, "approve")) == "409 out_of_date"
    kill()
    start([])
    expect refusal(take_step(office.supervisor, endless, "approve")) == "409 out_of_date"
    expect office.tenancies("1A")
      == ["ann 2026-11-01 2027-01-01: 300.00", "cy 2027-01-01 2200-01-01: "]

    expect take_step(office.supervisor, until_cy, "approve").status() == 200
    expect office.nets(until_cy) == ["ann -150.00"]
    expect office.tenancies("1A")
      == ["ann 2026-11-01 2026-11-16: 150.00", "cy 2027-01-01 2200-01-01: "]
  })
}

test "a case with no lines isn't applied over newer facts" {
  with_server(() => {
    office = office_with_typo()
    for flat in ["1B", "1C"] { office.add_premises(flat) }
    (newer, body) = each(
      ("misreading", typo_mended),
      ("tenant", case_of([tenancy("1A", "bo", "2026-11-16")])),
      ("move", case_of([assignment("1A", "1B", "2026-11-01")])),
      ("reading", misread("1A", "2027-01-01", 6_400)),
    )

    case = office.open_case(body)
    match newer {
      "misreading" => office.apply_case(misread("1A", "2026-12-01", 620))
      "tenant" => let_to_cy(office, "2026-10-01")
      "move" => office.apply_case(case_of([assignment("1A", "1C", "2026-12-01")]))
      else => office.add_reading("1A", "2027-01-01", 6500)
    }

    paths = ["/premises/1A", "/meters/M-1A"]
    records = paths.map(path => office.clerk.get(path).body)
    expect refusal(take_step(office.checker, case, "verify")) == "409 out_of_date"
    expect office.clerk.get(case).text_at("status") == "open"
    expect paths.map(path => office.clerk.get(path).body) == records
  })
}

test "dividing a tenancy in two only holds up a case if some day changes hands" {
  with_server(() => {
    office = office_with_typo()
    case = office.open_case(case_of([vacancy("1A", "2026-12-01")]))
    (tariff, from, status) =
      each(("plain", "2027-01-01", 200), ("dear", "2027-01-01", 409), ("plain", "2027-01-02", 409))
    office.end_tenancy("1A", "ann", "2026-10-01", "2027-01-01")
    office.add_tenancy("1A", lease_json("ann", from, tariff: tariff))
    expect take_step(office.checker, case, "verify").status() == status
  })
}
