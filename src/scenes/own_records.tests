// Staff who are also customers.
import server/scenarios
import /src/main { with_server }
import ./bodies {
  bills_json, case_of, denial, fill, grounds, lease_json, meter_json, misread, readings_json, swap,
  swap_during, tenancy, vacancy,
}
import ./office { Office, office_with_ann, open_office, own_path, refusal, take_step }

with scenarios

test "nobody signs a case about their own bills" {
  with_server(() => {
    office = open_office()
    _ = office.add_crossed_flats()
    carl = fill(`{"name":"Carl","member":"$1"}`, [office.checker.get("/me").text_at("id")])
    expect office.clerk.put("/customers/bo", carl).status() == 200
    expect refusal(office.checker.post("/cases", swap)) == "403 own_bills"
    case = office.open_case(swap)
    for step in ["verify", "reject"] {
      expect refusal(take_step(office.checker, case, step)) == "403 own_bills"
    }

    expect refusal(office.checker.put("/customers/bo", `{"name":"Bo"}`)) == "403 own_record"
  })
}

test "a clerk can't keep the records of her own premises" {
  with_server(() => {
    office = open_office()
    _ = (office.add_customer("kit"), office.add_customer("lee"))
    office.add_plain_flat("2B", "kit", [120])
    office.add_premises("3C")
    office.link("kit", office.clerk)
    her_tenancy = "/premises/2B/tenancies/2026-11-01"
    bill = bills_json([("2026-11-01", "2026-12-01", 450, 450)])
    meter = meter_json("M-new", "2B", [("2027-01-01", 0)])
    kit_in_january = lease_json("kit", "2027-01-01", "2027-02-01")
    lee_in_january = lease_json("lee", "2027-01-01", "2027-02-01")
    changes: List<(Text, Text, Text)> = [
      ("DELETE", "/premises/2B/bills/2026-11-01", ""),
      ("POST", "{her_tenancy}/bills", bill),
      ("PUT", her_tenancy, lease_json("kit", "2026-11-01", "2026-12-01")),

      // Kit has moved out by now, but it still counts as hers.
      ("POST", "/meters", meter),
      ("POST", "/meters/M-2B/readings", readings_json([("2027-01-01", 200)])),
      ("POST", "/premises/2B/tenancies", lee_in_january),
      ("DELETE", "/premises/2B/tenancies/2027-01-01", ""),
      ("POST", "/premises/3C/tenancies", kit_in_january),
      ("PUT", "/premises/3C/tenancies/2027-01-01", lee_in_january),
      ("PUT", "/premises/3C/tenancies/2027-01-01", kit_in_january),
    ]

    for (method, path, body) in changes {
      expect refusal(office.clerk.call(method, path, body)) == "403 own_record"
      expect office.checker.call(method, path, body).status() == 204
    }

    // She still keeps everyone else's.
    office.add_plain_flat("4D", "lee", [120])
  })
}

test "nobody signs a case about their own premises, even with nothing billed" {
  with_server(() => {
    office = open_office()
    (lee, _) = (office.add_customer("lee"), office.add_customer("kit"))
    office.add_plain_flat("2A", "lee", [100])
    office.add_plain_flat("2B", "kit", [120])
    expect office.clerk.delete("/premises/2B/bills/2026-11-01").status() == 204
    (clara, carl, max) = (office.clerk, office.checker, office.hire("max", "manager"))
    office.link("kit", clara)
    crossed = swap.replace("1A", "2A").replace("1B", "2B")
    to_her_flat = crossed.replace("M-2B", "M-none")
    for body in [crossed, misread("2B", "2026-12-01", 1), to_her_flat] {
      expect refusal(clara.post("/cases", body)) == "403 own_bills"
    }

    case = "/cases/{carl.post("/cases", crossed).text_at("id")}"
    for step in ["verify", "reject"] {
      expect refusal(take_step(clara, case, step)) == "403 own_bills"
    }

    expect take_step(office.hire("cleo", "clerk"), case, "verify").status() == 200
    by_carl = Office { ..office, clerk: carl }
    by_carl.link("kit", max)
    expect refusal(take_step(max, case, "approve")) == "403 own_bills"
    expect take_step(office.supervisor, case, "approve").status() == 200
    expect lee.post("{own_path(case)}/appeal", grounds).status() == 201
    expect refusal(max.post("{case}/comparisons/lee/decision", denial)) == "403 own_bills"
  })
}

test "a meter that was ever assigned to a clerk's premises stays her own" {
  with_server(() => {
    office = open_office()
    _ = office.add_crossed_flats()

    // Each meter now serves the other's flat on every day there is.
    _ = office.approved_case(swap_during("1970-01-01"))
    office.link("ann", office.clerk)
    latest = readings_json([("2027-03-01", 6000)])
    for flat in ["1A", "1B"] {
      expect refusal(office.clerk.post("/meters/M-{flat}/readings", latest)) == "403 own_record"
      expect refusal(office.clerk.post("/cases", misread(flat, "2027-01-31", 5_200)))
        == "403 own_bills"
    }
  })
}

test "a case that names a clerk's premises or customer is her own" {
  with_server(() => {
    (office, _, _) = office_with_ann()
    _ = office.add_customer("kit")
    (customer, fact) = each(
      ("kit", tenancy("1A", "kit", "2027-01-01")),
      ("ann", tenancy("1A", "bo", "2027-01-01")),
      ("ann", vacancy("1A", "2027-01-01")),
    )

    office.link(customer, office.clerk)
    expect refusal(office.clerk.post("/cases", case_of([fact]))) == "403 own_bills"
    case = "/cases/{office.checker.post("/cases", case_of([fact])).text_at("id")}"
    expect refusal(take_step(office.clerk, case, "verify")) == "403 own_bills"
  })
}
