// The tenancies, bills and meters that a clerk records.
import server/scenarios
import /src/main { with_server }
import ./bodies { bills_json, lease_json, meter_json, misread, readings_json }
import ./office { open_office, refusal }

with scenarios

test "a clerk records who lived where, and what they were billed" {
  with_server(() => {
    office = open_office()
    _ = office.add_customer("ann")
    office.add_home_flat("1A", "ann", 400, 65.00)
    (clerk, path) = (office.clerk, "/premises/1A/tenancies/2025-01-01")
    future = bills_json([("2027-02-01", "2027-03-02", 1, 1)])
    expect refusal(clerk.post("{path}/bills", future)) == "400 in_the_future"

    moved_out = lease_json("ann", "2025-01-01", "2026-01-01", "home")
    expect refusal(clerk.put(path, moved_out)) == "409 outside_tenancy"
    expect clerk.delete("/premises/1A/bills/2027-01-01").status() == 204
    expect clerk.put(path, moved_out).status() == 204
    expect clerk.put(path, moved_out.replace("ann", "nobody")).text_at("field") == "customer"
    expect clerk.put(path, moved_out.replace("home", "none")).text_at("field") == "tariff"

    expect clerk.put("/premises/1A", `{"address":"1A High Street"}`).status() == 204
    flat = clerk.get("/premises/1A")
    expect flat.text_at("tenancies.0.period.until") == "2026-01-01"
    expect flat.int_at("tenancies.0.bills.size") == 1
    expect flat.json_at("tenancies.0.bills.0.amount") == "65.00"
  })
}

test "a tenancy with bills keeps its tariff, so a change takes a new tenancy" {
  with_server(() => {
    office = open_office()
    _ = office.add_customer("fay")
    office.add_plain_flat("1A", "fay", [300, 300])
    (clerk, tenancies) = (office.clerk, "/premises/1A/tenancies")
    for until in ["2200-01-01", "2026-12-31"] {
      repriced = lease_json("fay", "2026-11-01", until, "dear")
      expect refusal(clerk.put("{tenancies}/2026-11-01", repriced)) == "409 has_bills"
    }

    office.end_tenancy("1A", "fay", "2026-11-01", "2026-12-31")
    next = lease_json("fay", "2026-12-31", "2200-01-01", "dear")
    office.add_tenancy("1A", next)

    // One unit moves from the second bill to the first.
    case = clerk.get(office.open_case(misread("1A", "2026-12-01", 301)))
    expect case.json_at("customers") == `[{"customer":"fay","bills":2,"net":0.00}]`
    expect clerk.put("{tenancies}/2026-12-31", next.replace("dear", "home")).status() == 204
    expect clerk.get("/premises/1A").text_at("tenancies.1.tariff") == "home"
  })
}

test "a clerk records meters, and adds readings as they're taken" {
  with_server(() => {
    office = open_office()
    _ = office.add_customer("ann")
    office.add_home_flat("1A", "ann", 400, 65.00)
    clerk = office.clerk
    for (date, expected) in [
      ("2027-03-02", "400 in_the_future"),
      ("2027-01-15", "409 readings_out_of_order"),
    ] {
      expect refusal(clerk.post("/meters/M-1A/readings", readings_json([(date, 6000)]))) == expected
    }

    office.add_reading("1A", "2027-03-01", 6000)
    expect clerk.get("/meters/M-1A").int_at("readings.4.value") == 6000
    expect clerk.get("/premises/1A").text_at("meters.0") == "M-1A"

    again = meter_json("M-1A", "1A", [("2027-01-01", 0)])
    expect refusal(clerk.post("/meters", again)) == "409 taken"
  })
}
