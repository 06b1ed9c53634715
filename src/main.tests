// These tests run the real server on a simulated network, disk and clock.
import tasks
import server/access_test
import server/request_search
import server/scenarios { TestClient, anonymous, day, kill, start, wait }
import server/two_worlds
import ./bodies {
  assignment, bills_json, case_of, denial, fill, grounds, lease_json, meter_json, misread,
  policy_json, prices_json, reading, readings_json, swap, swap_during, tenancy, upheld_by, vacancy,
}
import ./office {
  Office, as_billed, as_corrected, log_in, misread_1a, office_in_january, office_with_ann,
  office_with_typo, open_office, own_path, refusal, reopen_office, sign_up, take_step, typo_mended,
}

fn with_server(scenario: fn()) {
  scenarios.run(main, settings: ["ADMIN_NAME=root", "ADMIN_PASSWORD=root password"], scenario)
}

test "only an admin appoints staff" with scenarios {
  with_server(() => {
    ann = sign_up("ann")
    expect ann.client.put("/staff/{ann.id}", `{"role":"director"}`).status() == 403
    kill()
    start([])
    admin = log_in("root")
    expect admin.put("/staff/{ann.id}", `{"role":"clerk"}`).text_at("name") == "ann"
    expect admin.put("/staff/nobody", `{"role":"clerk"}`).status() == 404
    expect ann.client.put("/staff/{ann.id}", `{"role":"director"}`).status() == 403
  })
}

test "a dismissed clerk can neither read nor write" with scenarios {
  with_server(() => {
    office = open_office()
    expect office.clerk.get("/tariffs/home").int_at("prices.0.tiers.1.above") == 300
    expect office.admin.get("/staff").int_at("staff.size") == 3
    expect office.admin.delete("/staff/{office.clerk.get("/me").text_at("id")}").status() == 204
    expect refusal(office.clerk.get("/tariffs/home")) == "403 not_staff"
    expect refusal(office.clerk.put("/customers/c", `{"name":"Cy"}`)) == "403 not_a_clerk"
  })
}

test "a changed password replaces the old one" with scenarios {
  with_server(() => {
    change = `{"password":"ann password","new_password":"a better one"}`
    expect sign_up("ann").client.post("/password", change).status() == 200
    expect anonymous().post("/login", `{"name":"ann","password":"ann password"}`).status() == 401
    expect anonymous().post("/login", `{"name":"ann","password":"a better one"}`).status() == 200
  })
}

test "an account belongs to one customer" with scenarios {
  with_server(() => {
    office = open_office()
    me = office.add_customer("ann").get("/me")
    expect me.text_at("customer") == "ann"
    same_account = fill(`{"name":"Bo","member":"$1"}`, [me.text_at("id")])
    expect refusal(office.clerk.put("/customers/bo", same_account)) == "409 account_taken"
    expect office.clerk.put("/customers/bo", `{"name":"Bo","member":"nobody"}`).status() == 400
    expect office.clerk.get("/customers/ann").text_at("name") == "ann"
  })
}

test "a clerk records who lived where, and what they were billed" with scenarios {
  with_server(() => {
    office = open_office()
    _ = office.add_customer("ann")
    office.add_home_flat("1A", "ann", 400, 65.00)
    (clerk, path) = (office.clerk, "/premises/1A/tenancies/2025-01-01")
    future = bills_json([("2027-02-01", "2027-03-02", 1, 1)])
    expect refusal(clerk.post("{path}/bills", future)) == "400 in_the_future"

    moved_out = lease_json("ann", "2025-01-01", "2026-01-01", "home")
    expect refusal(clerk.put(path, moved_out)) == "409 outside_tenancy"
    expect clerk.delete("/premises/1A/bills/2027-01-01").status() == 204
    expect clerk.put(path, moved_out).status() == 204
    expect clerk.put(path, moved_out.replace("ann", "nobody")).text_at("field") == "customer"
    expect clerk.put(path, moved_out.replace("home", "none")).text_at("field") == "tariff"

    expect clerk.put("/premises/1A", `{"address":"1A High Street"}`).status() == 204
    flat = clerk.get("/premises/1A")
    expect flat.text_at("tenancies.0.period.until") == "2026-01-01"
    expect flat.int_at("tenancies.0.bills.size") == 1
    expect flat.json_at("tenancies.0.bills.0.amount") == "65.00"
  })
}

test "a tenancy with bills keeps its tariff, so a change takes a new tenancy" with scenarios {
  with_server(() => {
    office = open_office()
    _ = office.add_customer("fay")
    office.add_plain_flat("1A", "fay", [300, 300])
    (clerk, tenancies) = (office.clerk, "/premises/1A/tenancies")
    for until in ["2200-01-01", "2026-12-31"] {
      repriced = lease_json("fay", "2026-11-01", until, "dear")
      expect refusal(clerk.put("{tenancies}/2026-11-01", repriced)) == "409 has_bills"
    }

    office.end_tenancy("1A", "fay", "2026-11-01", "2026-12-31")
    next = lease_json("fay", "2026-12-31", "2200-01-01", "dear")
    office.add_tenancy("1A", next)

    // One unit moves from the second bill to the first.
    case = clerk.get(office.open_case(misread("1A", "2026-12-01", 301)))
    expect case.json_at("customers") == `[{"customer":"fay","bills":2,"net":0.00}]`
    expect clerk.put("{tenancies}/2026-12-31", next.replace("dear", "home")).status() == 204
    expect clerk.get("/premises/1A").text_at("tenancies.1.tariff") == "home"
  })
}

test "a clerk records meters, and adds readings as they're taken" with scenarios {
  with_server(() => {
    office = open_office()
    _ = office.add_customer("ann")
    office.add_home_flat("1A", "ann", 400, 65.00)
    clerk = office.clerk
    for (date, expected) in [
      ("2027-03-02", "400 in_the_future"),
      ("2027-01-15", "409 readings_out_of_order"),
    ] {
      expect refusal(clerk.post("/meters/M-1A/readings", readings_json([(date, 6000)]))) == expected
    }

    office.add_reading("1A", "2027-03-01", 6000)
    expect clerk.get("/meters/M-1A").int_at("readings.4.value") == 6000
    expect clerk.get("/premises/1A").text_at("meters.0") == "M-1A"

    again = meter_json("M-1A", "1A", [("2027-01-01", 0)])
    expect refusal(clerk.post("/meters", again)) == "409 taken"
  })
}

test "an admin sets the policy" with scenarios {
  with_server(() => {
    office = open_office()
    expect office.clerk.get("/policy").int_at("back_billing_months") == 12
    terms = policy_json(months: 6, supervisor_limit: 10, manager_limit: 20, appeal_days: 14)
    expect office.clerk.put("/policy", terms).status() == 403
    expect office.admin.put("/policy", terms.replace("20.00", "9.99")).status() == 400
    expect office.admin.put("/policy", terms).status() == 200
    expect office.clerk.get("/policy").int_at("back_billing_months") == 6
  })
}

test "opening a case shows what the crossed meters come to" with scenarios {
  with_server(() => {
    office = open_office()
    _ = office.add_crossed_flats()
    path = office.open_case(swap)
    case = office.clerk.get(path)
    expect case.text_at("status") == "open" and case.text_at("chargeable_from") == "2026-03-01"
    expect case.json_at("customers")
      == `[{"customer":"ann","bills":2,"net":-80.00},{"customer":"bo","bills":2,"net":40.00}]`
    expect ["size", "refunds", "charges"].map(name => case.json_at(name))
      == ["160.00", "80.00", "40.00"]
    expect case.int_at("usage.recorded.0.usage") + case.int_at("usage.recorded.1.usage") == 10_500
    expect case.int_at("usage.rebuilt") == 1_000 and case.int_at("usage.elsewhere") == 9_500

    bo = office.clerk.get("{path}/comparisons/bo")
    expect bo.json_at("bills.0.after")
      == `{"usage":400,"cost":65.00,"written_off":40.00,"charged":25.00}`
    expect bo.json_at("bills.1.after")
      == `{"usage":400,"cost":65.00,"written_off":0.00,"charged":65.00}`
    expect bo.int_at("bills.1.calculation.0.tiers.1.usage") == 100

    expect office.clerk.get("/cases?status=open").int_at("cases.size") == 1
    expect office.clerk.get("/cases?status=approved").int_at("cases.size") == 0
    expect office.clerk.get("/meters/M-1A").text_at("assignments.0.premises") == "1A"
  })
}

test "an estimated bill is rebuilt along with the one that made up for it" with scenarios {
  with_server(() => {
    office = open_office()
    _ = office.add_crossed_flats()
    office.add_reading("1A", "2027-02-28", 5680)
    office.add_reading("1B", "2027-02-28", 5128)

    // Neither meter was read on the 14th. 1A's estimate was 100 too high, and 1B's was right.
    office.add_bill("1A", "2027-01-31", "2027-02-14", 240, 41.00)
    office.add_bill("1A", "2027-02-14", "2027-02-28", 40, 11.00)
    office.add_bill("1B", "2027-01-31", "2027-02-14", 14, 8.40)
    office.add_bill("1B", "2027-02-14", "2027-02-28", 14, 8.40)
    case = office.approved_case(swap_during("2027-02-14"))
    billed = ["1A", "1B"].sum(id => {
      flat = office.clerk.get("/premises/{id}")
      [2, 3].sum(bill => flat.int_at("tenancies.0.bills.{bill}.now.usage"))
    })

    expect billed == 280 + 28
    expect office.clerk.get(case).json_at("customers")
      == `[{"customer":"ann","bills":2,"net":-22.60},{"customer":"bo","bills":1,"net":12.60}]`
  })
}

test "meters that were only crossed before the cutoff cost nobody anything" with scenarios {
  with_server(() => {
    office = open_office()
    _ = office.add_crossed_flats()

    // These bills straddle the cutoff, 2026-03-01. Ann really used 150 more in their first half.
    office.add_bill("1A", "2025-01-31", "2027-01-01", 4_600, 810.00)
    office.add_bill("1B", "2025-01-31", "2027-01-01", 4_900, 840.00)
    case = office.approved_case(swap_during("2025-01-31", "2026-01-16"))
    expect office.clerk.get(case).json_at("customers")
      == `[{"customer":"ann","bills":1,"net":0.00},{"customer":"bo","bills":1,"net":-15.00}]`
  })
}

test "a case whose facts don't hold together is refused" with scenarios {
  with_server(() => {
    office = open_office()
    _ = office.add_crossed_flats()
    for (correction, expected) in [
      (assignment("1A", "1B", "2025-01-01"), "409 no_meter"),
      (assignment("1A", "9Z", "2025-01-01"), "409 unknown_premises"),
      (reading("9Z", "2025-01-31", 1), "409 unknown_meter"),
      (reading("1A", "2025-01-31", 5001), "409 meter_runs_backward"),
      (reading("1A", "2027-03-02", 9000), "400 in_the_future"),
      (`{"type":"remove_reading","meter":"M-1A","date":"2027-01-31"}`, "409 meter_not_read"),
    ] {
      expect refusal(office.clerk.post("/cases", case_of([correction]))) == expected
    }

    expect office.clerk.get("/cases").int_at("cases.size") == 0
  })
}

test "bills and meters change when a case is approved, and not before" with scenarios {
  with_server(() => {
    office = open_office()
    _ = office.add_crossed_flats()
    case = office.open_case(swap)
    expect refusal(take_step(office.supervisor, case, "approve")) == "409 wrong_status"
    expect refusal(take_step(office.clerk, case, "verify")) == "403 already_signed"
    expect refusal(take_step(office.admin, case, "verify")) == "403 not_staff"
    expect take_step(office.checker, case, "verify").text_at("verified.name") == "carl"
    expect refusal(take_step(office.checker, case, "approve")) == "403 above_authority"
    expect office.charged() == as_billed

    expect office.supervisor.post("{case}/approve", `{}`).text_at("approved.name") == "sue"
    expect office.charged() == as_corrected
    expect office.clerk.get("/meters/M-1A").text_at("assignments.1.premises") == "1B"
    expect refusal(office.clerk.delete("/premises/1B/bills/2027-01-01")) == "409 bill_corrected"

    expect office.clerk.get(office.approved_case(swap)).json_at("size") == "0.00"
    expect office.charged() == as_corrected
  })
}

test "refunds and charges that cancel out still go to a director" with scenarios {
  with_server(() => {
    office = open_office()
    _ = office.add_crossed_flats()
    terms = policy_json(months: 60, supervisor_limit: 1, manager_limit: 159.99)
    expect office.admin.put("/policy", terms).status() == 200
    case = office.verified_case(swap)
    shown = office.clerk.get(case)
    expect shown.json_at("refunds") == "80.00" and shown.json_at("charges") == "80.00"
    expect refusal(take_step(office.hire("max", "manager"), case, "approve"))
      == "403 above_authority"
    expect take_step(office.hire("di", "director"), case, "approve").status() == 200
  })
}

test "a case's level counts the cases at its premises in the 90 days before" with scenarios {
  with_server(() => {
    office = open_office()
    _ = (office.add_customer("ann"), office.add_customer("bo"))
    office.add_plain_flat("1A", "ann", [1_800])
    office.add_plain_flat("1B", "bo", [1_800])
    max = office.hire("max", "manager")
    expect office.weight(office.approved_case(misread("1A", "2026-12-01", 1_300)))
      == "500.00 supervisor"
    for value in [800, 300] {
      case = office.verified_case(misread("1A", "2026-12-01", value))
      expect office.weight(case) == "500.00 manager"
      expect refusal(take_step(office.supervisor, case, "approve")) == "403 above_authority"
      expect take_step(max, case, "approve").status() == 200
    }

    expect office.weight(office.open_case(misread("1B", "2026-12-01", 1_300)))
      == "500.00 supervisor"
    wait(90 * day + 14h)  // It's now 23:00 on the 90th day.
    (later, fourth) = (reopen_office(), misread("1A", "2026-12-01", 200))
    expect later.weight(later.open_case(fourth)) == "100.00 manager"
    wait(1h)
    expect later.weight(later.open_case(fourth)) == "100.00 supervisor"
  })
}

test "of two small cases at one address, the second to be approved is out of date" with scenarios {
  with_server(() => {
    office = open_office()
    _ = office.add_customer("ann")
    office.add_plain_flat("1A", "ann", [1_000, 1_000])
    bodies = [misread("1A", "2026-11-01", 300), misread("1A", "2026-12-31", 1_700)]
    paths = bodies.map(body => office.verified_case(body))
    expect paths.all(case => office.weight(case) == "300.00 supervisor")
    replies = simulate(
      only: [],
      () => tasks.map_index(2, i => take_step(office.supervisor, paths[i], "approve")),
    )
    expect replies.map(reply => reply.status()).sorted() == [200, 409]
    second = if replies[0].status() == 200 { 1 } else { 0 }
    expect refusal(replies[second]) == "409 out_of_date"
    expect office.weight(office.open_case(bodies[second])) == "300.00 manager"
  })
}

test "a case can't be approved once its figures have changed" with scenarios {
  with_server(() => {
    office = open_office()
    _ = office.add_crossed_flats()
    case = office.verified_case(swap)
    terms = policy_json(supervisor_limit: 1, manager_limit: 999)
    change = match each("tariff", "policy", "bill") {
      "tariff" => office.admin.put("/tariffs/home", prices_json("9"))
      "policy" => office.admin.put("/policy", terms)
      else => office.clerk.delete("/premises/1A/bills/2025-01-01")
    }

    expect change.status() < 300
    expect refusal(take_step(office.supervisor, case, "approve")) == "409 out_of_date"
    expect take_step(office.clerk, case, "reject").text_at("status") == "rejected"
  })
}

test "a case can't be verified once a bill has been added under it" with scenarios {
  with_server(() => {
    office = open_office()
    _ = office.add_crossed_flats()
    case = office.open_case(swap)
    office.add_bill("1A", "2026-06-01", "2026-07-01", 1, 1)
    expect refusal(take_step(office.checker, case, "verify")) == "409 out_of_date"
  })
}

test "a case may be approved through the 30th day, and then only rejected" with scenarios {
  with_server(() => {
    office = open_office()
    _ = office.add_crossed_flats()
    first = office.verified_case(misread("1A", "2027-01-31", 5_200))
    second = office.verified_case(misread("1B", "2027-01-31", 5_200))
    wait(30 * day + 14h)  // It's now 23:00 on 31 March.
    sue = log_in("sue")
    expect take_step(sue, first, "approve").text_at("approved.at").starts_with("2027-03-31T23:00")
    wait(1h)
    expect refusal(take_step(sue, second, "approve")) == "409 expired"
    expect take_step(sue, second, "reject").text_at("status") == "rejected"
  })
}

test "new readings don't hold up a case" with scenarios {
  with_server(() => {
    office = open_office()
    _ = office.add_crossed_flats()
    case = office.verified_case(swap)
    office.add_reading("1A", "2027-03-01", 6000)
    expect take_step(office.supervisor, case, "approve").status() == 200
    expect office.clerk.get("/meters/M-1A").int_at("readings.size") == 5
  })
}

test "nobody signs a case about their own bills" with scenarios {
  with_server(() => {
    office = open_office()
    _ = office.add_crossed_flats()
    carl = fill(`{"name":"Carl","member":"$1"}`, [office.checker.get("/me").text_at("id")])
    expect office.clerk.put("/customers/bo", carl).status() == 200
    expect refusal(office.checker.post("/cases", swap)) == "403 own_bills"
    case = office.open_case(swap)
    for step in ["verify", "reject"] {
      expect refusal(take_step(office.checker, case, step)) == "403 own_bills"
    }

    expect refusal(office.checker.put("/customers/bo", `{"name":"Bo"}`)) == "403 own_record"
  })
}

test "a clerk can't keep the records of her own premises" with scenarios {
  with_server(() => {
    office = open_office()
    _ = (office.add_customer("kit"), office.add_customer("lee"))
    office.add_plain_flat("2B", "kit", [120])
    office.add_premises("3C")
    office.link("kit", office.clerk)
    her_tenancy = "/premises/2B/tenancies/2026-11-01"
    bill = bills_json([("2026-11-01", "2026-12-01", 450, 450)])
    meter = meter_json("M-new", "2B", [("2027-01-01", 0)])
    kit_in_january = lease_json("kit", "2027-01-01", "2027-02-01")
    lee_in_january = lease_json("lee", "2027-01-01", "2027-02-01")
    changes: List<(Text, Text, Text)> = [
      ("DELETE", "/premises/2B/bills/2026-11-01", ""),
      ("POST", "{her_tenancy}/bills", bill),
      ("PUT", her_tenancy, lease_json("kit", "2026-11-01", "2026-12-01")),

      // Kit has moved out by now, but it still counts as hers.
      ("POST", "/meters", meter),
      ("POST", "/meters/M-2B/readings", readings_json([("2027-01-01", 200)])),
      ("POST", "/premises/2B/tenancies", lee_in_january),
      ("DELETE", "/premises/2B/tenancies/2027-01-01", ""),
      ("POST", "/premises/3C/tenancies", kit_in_january),
      ("PUT", "/premises/3C/tenancies/2027-01-01", lee_in_january),
      ("PUT", "/premises/3C/tenancies/2027-01-01", kit_in_january),
    ]

    for (method, path, body) in changes {
      expect refusal(office.clerk.call(method, path, body)) == "403 own_record"
      expect office.checker.call(method, path, body).status() == 204
    }

    // She still keeps everyone else's.
    office.add_plain_flat("4D", "lee", [120])
  })
}

test "nobody signs a case about their own premises, even with nothing billed" with scenarios {
  with_server(() => {
    office = open_office()
    (lee, _) = (office.add_customer("lee"), office.add_customer("kit"))
    office.add_plain_flat("2A", "lee", [100])
    office.add_plain_flat("2B", "kit", [120])
    expect office.clerk.delete("/premises/2B/bills/2026-11-01").status() == 204
    (clara, carl, max) = (office.clerk, office.checker, office.hire("max", "manager"))
    office.link("kit", clara)
    crossed = swap.replace("1A", "2A").replace("1B", "2B")
    to_her_flat = crossed.replace("M-2B", "M-none")
    for body in [crossed, misread("2B", "2026-12-01", 1), to_her_flat] {
      expect refusal(clara.post("/cases", body)) == "403 own_bills"
    }

    case = "/cases/{carl.post("/cases", crossed).text_at("id")}"
    for step in ["verify", "reject"] {
      expect refusal(take_step(clara, case, step)) == "403 own_bills"
    }

    expect take_step(office.hire("cleo", "clerk"), case, "verify").status() == 200
    by_carl = Office { ..office, clerk: carl }
    by_carl.link("kit", max)
    expect refusal(take_step(max, case, "approve")) == "403 own_bills"
    expect take_step(office.supervisor, case, "approve").status() == 200
    expect lee.post("{own_path(case)}/appeal", grounds).status() == 201
    expect refusal(max.post("{case}/comparisons/lee/decision", denial)) == "403 own_bills"
  })
}

test "a meter that was ever assigned to a clerk's premises stays her own" with scenarios {
  with_server(() => {
    office = open_office()
    _ = office.add_crossed_flats()

    // Each meter now serves the other's flat on every day there is.
    _ = office.approved_case(swap_during("1970-01-01"))
    office.link("ann", office.clerk)
    latest = readings_json([("2027-03-01", 6000)])
    for flat in ["1A", "1B"] {
      expect refusal(office.clerk.post("/meters/M-{flat}/readings", latest)) == "403 own_record"
      expect refusal(office.clerk.post("/cases", misread(flat, "2027-01-31", 5_200)))
        == "403 own_bills"
    }
  })
}

test "of two cases for the same error that are approved at once, only one takes effect"
    with scenarios {
  with_server(() => {
    office = open_office()
    _ = office.add_crossed_flats()
    (first, second) = (office.verified_case(swap), office.verified_case(swap))
    paths = [first, first, second]
    statuses = simulate(
      only: [],
      () => tasks.map_index(3, i => take_step(office.supervisor, paths[i], "approve").status()),
    )
    expect statuses.sorted() == [200, 409, 409]
    expect office.charged() == as_corrected
  })
}

test "an approval that races a rejection or a change to the bills is all or nothing"
    with scenarios {
  with_server(() => {
    office = open_office()
    (ann, bo) = office.add_crossed_flats()
    case = office.verified_case(swap)
    rival = each("reject", "remove")
    replies = simulate(only: [], () => tasks.map_index(2, i => {
      if i == 0 {
        return take_step(office.supervisor, case, "approve").status()
      }

      if rival == "reject" { return take_step(office.clerk, case, "reject").status() }
      office.clerk.delete("/premises/1B/bills/2025-01-01").status()
    }))

    is_approved = replies[0] == 200
    expect replies
      == if is_approved {
        [200, 409]
      } else {
        [409, if rival == "reject" { 200 } else { 204 }]
      }

    for customer in [ann, bo] {
      expect customer.get(own_path(case)).status() == if is_approved { 200 } else { 404 }
    }

    expect office.clerk.get("/premises/1A").json_at("tenancies.0.bills.0.now.charged")
      == if is_approved { "25.00" } else { "65.00" }
  })
}

test "whatever fails, an approval corrects everyone or nobody, and a retry is safe" with scenarios {
  with_server(() => {
    office = open_office()
    (ann, bo) = office.add_crossed_flats()
    case = office.verified_case(swap)
    supervisor = office.supervisor.with_header("idempotency-key", "approval")
    reply = simulate(() => take_step(supervisor, case, "approve"))
    is_approved = office.clerk.get(case).text_at("status") == "approved"
    expect is_approved or reply.end is not :status(200)
    expect office.charged() == if is_approved { as_corrected } else { as_billed }
    for customer in [ann, bo] {
      expect customer.get("/me/comparisons").int_at("comparisons.size")
        == if is_approved { 1 } else { 0 }
    }

    served = office.clerk.get("/meters/M-1A").int_at("assignments.size")
    expect served == if is_approved { 2 } else { 1 }
    expect take_step(supervisor, case, "approve").status() == 200
    expect office.charged() == as_corrected
  })
}

test "a customer sees their own comparison, once it's approved, and nothing else" with scenarios {
  with_server(() => {
    office = open_office()
    (ann, bo) = office.add_crossed_flats()
    neighbor = office.add_customer("cy")
    case = office.verified_case(swap)
    expect bo.get(own_path(case)).status() == 404
    expect bo.post("{own_path(case)}/appeal", grounds).status() == 404
    expect bo.get("/me/comparisons").int_at("comparisons.size") == 0

    expect take_step(office.supervisor, case, "approve").status() == 200
    expect ann.get("/me/comparisons").json_at("comparisons.0.net") == "-80.00"
    comparison = bo.get(own_path(case))
    expect comparison.json_at("net") == "40.00" and comparison.text_at("appeal_by") == "2027-03-31"
    expect comparison.text_at("explanation") == "Your meter was crossed."
    for secret in [`"ann"`, `1A"`, "plumber"] { expect not comparison.body.contains(secret) }

    expect neighbor.get(own_path(case)).status() == 404
    expect refusal(bo.get("{case}/comparisons/ann")) == "403 not_staff"
    expect refusal(sign_up("stranger").client.get("/me/comparisons")) == "403 not_a_customer"
  })
}

test "a customer can't tell of a neighbor's appeal or case, or of their own that's waiting"
    with scenarios {
  set_time_limit(10m)
  two_worlds.run(with_server, worlds => {
    office = open_office()
    (ann, bo) = office.add_crossed_flats()
    appeal = "{own_path(office.approved_case(swap))}/appeal"
    for_bo = office.verified_case(misread_1a)  // The meter is his by now.

    // A case is waiting in both worlds, so that Ann has an id to try. She's only in the first's.
    waiting = worlds.secretly_either(
      owner: bo,
      outsiders: [ann],
      first: () => {
        opened = office.clerk.post("/cases", swap)
        expect bo.post(appeal, grounds).status() == 201
        expect take_step(office.supervisor, for_bo, "approve").status() == 200
        opened
      },
      second: () => office.clerk.post("/cases", misread_1a),
    )

    for path in [own_path(for_bo), "/me/comparisons/{waiting.text_at("id")}"] {
      _ = (ann.get(path), ann.post("{path}/appeal", grounds))
    }

    expect ann.post(appeal, grounds).status() == 201
    worlds.also_get(["/me/comparisons?limit=1"])

    // These are the writes that it can't make up arguments for.
    tenancy = "/premises/1B/tenancies/2025-01-01"
    lease = lease_json("bo", "2025-01-01", tariff: "home")
    expect ann.put(tenancy, lease).status() == 403 and ann.delete(tenancy).status() == 403
    expect take_step(ann, for_bo, "reject").status() == 403
    expect ann.post("/password", `{"password":"ann password","new_password":"a better one"}`)
        .status()
      == 200
  })
}

test "a customer pages through their own comparisons, whoever's cursor they send" with scenarios {
  with_server(() => {
    office = open_office()
    (ann, bo) = office.add_crossed_flats()
    for body in [swap, misread_1a] { _ = office.approved_case(body) }
    first = bo.get("/me/comparisons?limit=1")
    rest = "/me/comparisons?from={first.text_at("next")}"
    expect first.json_at("comparisons.0.net") == "40.00" and first.int_at("comparisons.size") == 1
    expect bo.get(rest).json_at("comparisons.0.net") == "-30.00"
    expect ann.get(rest).body == ann.get("/me/comparisons").body
    expect ann.get(rest).int_at("comparisons.size") == 1
  })
}

test "a customer may appeal once, up to the end of the last day" with scenarios {
  with_server(() => {
    office = open_office()
    _ = office.add_crossed_flats()
    appeal = "{own_path(office.approved_case(swap))}/appeal"
    wait(30 * day + 14h)  // It's now 23:00 on the last day.
    bo = log_in("bo")
    expect bo.post(appeal, grounds).text_at("appeal.status") == "pending"
    expect refusal(bo.post(appeal, grounds)) == "409 already_appealed"
    wait(1h)
    expect refusal(log_in("ann").post(appeal, grounds)) == "409 too_late"
  })
}

test "the time to appeal follows the policy, and runs from the approval" with scenarios {
  with_server(() => {
    office = open_office()
    _ = office.add_crossed_flats()
    expect office.admin.put("/policy", policy_json(appeal_days: 7)).status() == 200
    case = office.verified_case(swap)
    wait(10 * day)
    expect take_step(log_in("sue"), case, "approve").status() == 200
    wait(7 * day)  // It's now 18 March.
    for customer in ["ann", "bo"] {
      expect log_in(customer).get(own_path(case)).text_at("appeal_by") == "2027-03-18"
    }

    expect log_in("bo").post("{own_path(case)}/appeal", grounds).status() == 201
    wait(day)
    expect refusal(log_in("ann").post("{own_path(case)}/appeal", grounds)) == "409 too_late"
  })
}

test "an account that's unlinked from a customer loses their comparisons" with scenarios {
  with_server(() => {
    office = open_office()
    bo = office.add_crossed_flats().1.with_header("idempotency-key", "appeal")
    own = own_path(office.approved_case(swap))
    expect bo.post("{own}/appeal", grounds).contains("Your meter was crossed.")
    expect office.clerk.put("/customers/bo", `{"name":"Bo"}`).status() == 200
    expect refusal(bo.get(own)) == "403 not_a_customer"
    expect not bo.post("{own}/appeal", grounds).contains("Your meter was crossed.")
  })
}

test "an appeal stays on record when its customer gets a new account" with scenarios {
  with_server(() => {
    office = open_office()
    (_, bo) = office.add_crossed_flats()
    own = own_path(office.approved_case(swap))
    expect bo.post("{own}/appeal", grounds).status() == 201
    new_account = sign_up("bo2").client
    office.link("bo", new_account)
    expect office.clerk.get("/appeals").text_at("appeals.0.customer") == "bo"
    seen = new_account.get(own)
    expect ["appeal.status", "appeal.reason", "appeal_by"].map(name => seen.text_at(name))
      == ["pending", "I was away that month.", "2027-03-31"]
    expect refusal(new_account.post("{own}/appeal", grounds)) == "409 already_appealed"
  })
}

test "an appeal is decided once, by a manager who didn't sign the case" with scenarios {
  with_server(() => {
    office = open_office()
    (_, bo) = office.add_crossed_flats()
    (case, max) = (office.approved_case(swap), office.hire("max", "manager"))
    decision = "{case}/comparisons/bo/decision"
    expect max.post(decision, denial).status() == 404
    expect bo.post("{own_path(case)}/appeal", grounds).status() == 201
    expect max.get("/appeals").text_at("appeals.0.customer") == "bo"

    expect refusal(office.clerk.post(decision, denial)) == "403 above_authority"
    expect refusal(office.supervisor.post(decision, denial)) == "403 already_signed"
    expect max.post(decision, denial).status() == 200
    expect refusal(max.post(decision, denial)) == "409 already_decided"
    expect bo.get(own_path(case)).text_at("appeal.answer") == "It ran."
    expect max.get("/appeals").int_at("appeals.size") == 0 and office.charged() == as_corrected
  })
}

test "an appeal is upheld by naming a later case that corrected the bills" with scenarios {
  with_server(() => {
    office = open_office()
    (_, bo) = office.add_crossed_flats()
    (case, max) = (office.approved_case(swap), office.hire("max", "manager"))
    expect bo.post("{own_path(case)}/appeal", grounds).status() == 201
    remedy = office.verified_case(misread_1a)
    decision = "{case}/comparisons/bo/decision"
    by_remedy = upheld_by(remedy)
    expect max.post(decision, `{"outcome":"upheld","note":"You were right."}`).status() == 400
    expect refusal(max.post(decision, upheld_by(case))) == "409 no_remedy"
    expect refusal(max.post(decision, by_remedy)) == "409 no_remedy"

    expect take_step(office.supervisor, remedy, "approve").status() == 200
    expect max.post(decision, by_remedy).text_at("appeal.status") == "upheld"
    expect bo.get(own_path(remedy)).json_at("net") == "-30.00"
    expect office.charged() == "25.00 25.00 25.00 35.00"
  })
}

// Max approves a swap that refunds Dee 360.00 on her first bill and charges it to Eve, who appeals.
// Their second bills are left alone. Returns Max, and the path for deciding the appeal.
fn appeal_large_swap(office: Office) -> (TestClient, Text) {
  (_, eve) = (office.add_customer("dee"), office.add_customer("eve"))
  office.add_plain_flat("1A", "dee", [460, 500])
  office.add_plain_flat("1B", "eve", [100, 500])
  max = office.hire("max", "manager")
  case = office.approved_case(first_bills_swap, by: max)
  expect office.weight(case) == "720.00 manager"
  expect eve.post("{own_path(case)}/appeal", grounds).json_at("net") == "360.00"
  (max, "{case}/comparisons/eve/decision")
}

const first_bills_swap = swap_during("2026-11-01", "2026-12-01")

test "a supervisor can't decide an appeal against a case that took a manager" with scenarios {
  with_server(() => {
    office = open_office()
    (_, decision) = appeal_large_swap(office)
    expect refusal(office.supervisor.post(decision, denial)) == "403 above_authority"
    expect office.hire("mia", "manager").post(decision, denial).status() == 200
  })
}

test "an appeal is only upheld by a case that refunded the appealed bills" with scenarios {
  with_server(() => {
    office = open_office()
    (max, decision) = appeal_large_swap(office)
    mia = office.hire("mia", "manager")

    // Eve's first bill is now from the meter M-1A, and her second is still from M-1B.
    for (body, net) in [
      (first_bills_swap, "0.00"),
      (misread("1A", "2026-12-01", 560), "100.00"),   // This refunds Dee.
      (misread("1B", "2026-12-31", 400), "-200.00"),  // This refunds Eve's other bill.
    ] {
      case = office.approved_case(body, by: max)
      expect mia.get("{case}/comparisons/eve").json_at("net") == net
      expect refusal(mia.post(decision, upheld_by(case))) == "409 no_remedy"
    }

    remedy = office.approved_case(misread("1A", "2026-12-01", 410), by: max)
    expect mia.get("{remedy}/comparisons/eve").json_at("net") == "-150.00"
    expect mia.post(decision, upheld_by(remedy)).text_at("appeal.status") == "upheld"
  })
}

test "a refund only upholds an appeal if it came later, whatever it does to other bills"
    with scenarios {
  with_server(() => {
    office = open_office()
    ann = office.add_customer("ann")
    office.add_plain_flat("1A", "ann", [100])
    earlier = office.approved_case(misread("1A", "2026-12-01", 90))
    case = office.approved_case(misread("1A", "2026-12-01", 80))
    expect ann.post("{own_path(case)}/appeal", grounds).status() == 201
    (max, decision) = (office.hire("max", "manager"), "{case}/comparisons/ann/decision")
    for refund in [earlier, case, "/cases/none"] {
      expect refusal(max.post(decision, upheld_by(refund))) == "409 no_remedy"
    }

    // The remedy moves ten units from the appealed bill to the next.
    office.add_bill("1A", "2026-12-01", "2026-12-31", 20, 20)
    office.add_reading("1A", "2026-12-31", 100)
    remedy = office.approved_case(misread("1A", "2026-12-01", 70))
    expect ann.get(own_path(remedy)).json_at("net") == "0.00"
    expect max.post(decision, upheld_by(remedy)).text_at("appeal.status") == "upheld"
  })
}

const bo_moved_in = case_of([tenancy("1A", "bo", "2026-10-16")])

test "a case gives a tenancy's days to the true tenant, and what was issued stays on record"
    with scenarios {
  with_server(() => {
    (office, max, bo) = office_with_ann()
    as_it_was = office.clerk.get("/premises/1A").body
    case = office.verified_case(bo_moved_in)
    expect office.lines(case, "ann")
      == ["2026-10-01 2026-11-01 310.00 150.00", "2026-11-01 2026-12-01 300.00 0.00"]
    expect office.lines(case, "bo")
      == ["2026-10-16 2026-11-01 0.00 160.00", "2026-11-01 2026-12-01 0.00 300.00"]
    expect office.nets(case) == ["ann -460.00", "bo 460.00"]
    expect office.weight(case) == "920.00 manager" and office.usage(case) == (610, 610, 0)
    expect office.clerk.get("/premises/1A").body == as_it_was

    expect take_step(max, case, "approve").status() == 200
    expect office.clerk.put("/premises/1A", `{"address":"1A High Street"}`).status() == 204
    kill()
    start([])
    expect office.tenancies("1A")
      == ["ann 2026-09-01 2026-10-16: 300.00 150.00", "bo 2026-10-16 2200-01-01: 160.00 300.00"]
    flat = office.clerk.get("/premises/1A")
    expect [0, 1].map(
      i => "{flat.text_at("replaced.{i}.customer")} {flat.json_at("replaced.{i}.bill.amount")}"
    ) == ["ann 310.00", "ann 300.00"]

    (anns, bos) = (log_in("ann").get(own_path(case)), bo.get(own_path(case)))
    nothing = `{"usage":0,"cost":0.00,"written_off":0.00,"charged":0.00}`
    expect anns.text_at("bills.0.calculation.0.period.until") == "2026-10-16"
    expect anns.json_at("bills.1.after") == nothing and anns.int_at("bills.1.calculation.size") == 0
    expect bos.json_at("bills.0.before") == nothing
    expect not anns.body.contains(`"bo"`) and not bos.body.contains(`"ann"`)
  })
}

test "later cases move and rebuild pieces, and can uphold an appeal about one" with scenarios {
  with_server(() => {
    (office, max, bo) = office_with_ann()
    first = office.approved_case(bo_moved_in, by: max)
    expect bo.post("{own_path(first)}/appeal", grounds).status() == 201
    second =
      office.approved_case(case_of([tenancy("1A", "ann", "2026-10-16", "2026-11-01")]), by: max)
    expect office.lines(second, "bo") == ["2026-10-16 2026-11-01 160.00 0.00"]
    expect office.lines(second, "ann") == ["2026-10-16 2026-11-01 0.00 160.00"]
    expect office.weight(second) == "320.00 manager"
    expect office.tenancies("1A")
      == ["ann 2026-09-01 2026-11-01: 300.00 150.00 160.00", "bo 2026-11-01 2200-01-01: 300.00"]
    mia = office.hire("mia", "manager")
    expect mia.post("{first}/comparisons/bo/decision", upheld_by(second)).text_at("appeal.status")
      == "upheld"

    // The first case refunded Ann for the days that she now appeals, but it came before.
    expect log_in("ann").post("{own_path(second)}/appeal", grounds).status() == 201
    expect refusal(mia.post("{second}/comparisons/ann/decision", upheld_by(first)))
      == "409 no_remedy"

    expect office.nets(office.approved_case(misread("1A", "2026-12-01", 810), by: max))
      == ["bo -100.00"]
    expect refusal(office.clerk.delete("/premises/1A/bills/2026-11-01")) == "409 bill_corrected"
  })
}

test "each piece is priced from its own days, with tiers and daily charges of its own"
    with scenarios {
  with_server(() => {
    (office, _, _) = office_with_ann()
    _ = (office.add_customer("cy"), office.add_customer("dee"))
    readings = [("2026-11-01", 0), ("2026-12-01", 400)]
    office.add_flat("2A", "cy", readings, [("2026-11-01", "2026-12-01", 400, 65.00)], "home")
    case = office.approved_case(case_of([
      reading("2A", "2026-11-11", 250),
      reading("2A", "2026-11-21", 260),
      vacancy("2A", "2026-11-11", "2026-11-21"),
      tenancy("2A", "dee", "2026-11-21", tariff: "home"),
    ]))

    expect office.lines(case, "cy") == ["2026-11-01 2026-12-01 65.00 45.00"]
    expect office.lines(case, "dee") == ["2026-11-21 2026-12-01 0.00 23.00"]
    expect office.clerk.get("{case}/comparisons/dee").int_at("bills.0.after.usage") == 140
    expect office.weight(case) == "43.00 supervisor" and office.usage(case) == (400, 390, 10)
  })
}

test "the wrong tenant is refunded however far back, and the true one is charged inside the limit"
    with scenarios {
  with_server(() => {
    (office, max, _) = office_with_ann()
    _ = (office.add_customer("eve"), office.add_customer("fay"))
    office.add_plain_flat("3A", "eve", [280, 310], ["2026-02-01", "2026-03-01", "2026-04-01"])
    case = office.approved_case(case_of([tenancy("3A", "fay", "2026-02-01")]), by: max)
    expect office.nets(case) == ["eve -590.00", "fay 160.00"]
    expect office.weight(case) == "1180.00 manager"
    expect office.tenancies("3A") == ["fay 2026-02-01 2200-01-01: 0.00 160.00"]
    shown = office.clerk.get("{case}/comparisons/fay")
    expect [0, 1].map(i => shown.json_at("bills.{i}.after.written_off")) == ["280.00", "150.00"]
  })
}

test "a bill is cut where its tariff changes, and only there" with scenarios {
  with_server(() => {
    (office, _, _) = office_with_ann()
    (from, tariff, lines, size, tenancies) = each(
      (
        "2026-11-16",
        "double",
        "2026-11-01 2026-12-01 300.00 150.00, 2026-11-16 2026-12-01 0.00 300.00",
        "450.00",
        2,
      ),
      ("2026-11-01", "double", "2026-11-01 2026-12-01 300.00 600.00", "300.00", 2),
      ("2026-11-16", "plain", "2026-11-01 2026-12-01 300.00 300.00", "0.00", 1),
    )

    case = office.approved_case(case_of([tenancy("1A", "ann", from, tariff: tariff)]))
    expect office.lines(case, "ann").join(", ") == lines
    expect office.weight(case) == "{size} supervisor"
    expect office.tenancies("1A").size == tenancies
  })
}

test "a vacant piece stays on record, and only a case gives it a tenant" with scenarios {
  with_server(() => {
    (office, _, _) = office_with_ann()
    first = office.approved_case(case_of([vacancy("1A", "2026-11-01")]))
    expect office.nets(first) == ["ann -300.00"] and office.usage(first) == (300, 0, 300)
    expect office.clerk.get("/premises/1A").text_at("vacant.0.period.from") == "2026-11-01"
    expect refusal(office.clerk.post("/premises/1A/tenancies", lease_json("bo", "2026-11-16")))
      == "409 bill_corrected"
    office.add_tenancy("1A", lease_json("bo", "2026-12-01"))

    second = office.approved_case(case_of([tenancy("1A", "bo", "2026-11-16", "2026-12-01")]))
    expect office.nets(second) == ["bo 150.00"] and office.weight(second) == "150.00 supervisor"
    expect office.usage(second) == (300, 150, 150)
    expect office.tenancies("1A")
      == ["ann 2026-09-01 2026-11-01: 300.00 310.00", "bo 2026-11-16 2200-01-01: 150.00"]
  })
}

test "a tenancy mixes with a swap of meters, in either order" with scenarios {
  with_server(() => {
    (office, _, _) = office_with_ann()
    _ = office.add_customer("gus")
    office.add_plain_flat("1B", "gus", [120], ["2026-11-01", "2026-12-01"])
    facts: List<Text> = [
      assignment("1A", "1B", "2026-11-01"),
      assignment("1B", "1A", "2026-11-01"),
      tenancy("1A", "bo", "2026-11-16"),
    ]
    for order in [facts, facts.reversed()] {
      case = office.open_case(case_of(order))
      expect office.nets(case) == ["ann -240.00", "bo 60.00", "gus 180.00"]
      expect office.weight(case) == "480.00 supervisor"
    }
  })
}

test "an approval that races a clerk's new tenancy leaves no vacant piece let" with scenarios {
  with_server(() => {
    (office, _, _) = office_with_ann()
    case = office.verified_case(case_of([vacancy("1A", "2026-11-01")]))
    lease = lease_json("bo", "2026-11-16")
    replies = simulate(only: [], () => tasks.map_index(3, i => {
      if i == 0 {
        return office.clerk.post("/premises/1A/tenancies", lease).status()
      }

      take_step(office.supervisor, case, "approve").status()
    }))

    expect replies[0] == 409 and replies.sorted() == [200, 409, 409]
    expect office.tenancies("1A") == ["ann 2026-09-01 2026-11-01: 300.00 310.00"]
    expect office.clerk.get("/premises/1A").int_at("replaced.size") == 1
  })
}

test "a case that names a clerk's premises or customer is her own" with scenarios {
  with_server(() => {
    (office, _, _) = office_with_ann()
    _ = office.add_customer("kit")
    (customer, fact) = each(
      ("kit", tenancy("1A", "kit", "2027-01-01")),
      ("ann", tenancy("1A", "bo", "2027-01-01")),
      ("ann", vacancy("1A", "2027-01-01")),
    )

    office.link(customer, office.clerk)
    expect refusal(office.clerk.post("/cases", case_of([fact]))) == "403 own_bills"
    case = "/cases/{office.checker.post("/cases", case_of([fact])).text_at("id")}"
    expect refusal(take_step(office.clerk, case, "verify")) == "403 own_bills"
  })
}

test "a case about tenancies is refused if it clashes, names a stranger or is out of date"
    with scenarios {
  with_server(() => {
    (office, _, _) = office_with_ann()
    clash = [tenancy("1A", "bo", "2026-10-16"), vacancy("1A", "2026-11-01")]
    expect refusal(office.clerk.post("/cases", case_of(clash))) == "400 corrections_clash"
    for (fact, expected) in [
      (tenancy("9Z", "bo", "2026-10-16"), "409 unknown_premises"),
      (vacancy("9Z", "2026-10-16"), "409 unknown_premises"),
      (tenancy("1A", "zed", "2026-10-16"), "409 unknown_customer"),
      (tenancy("1A", "bo", "2026-10-16", tariff: "free"), "409 unknown_tariff"),
    ] {
      expect refusal(office.clerk.post("/cases", case_of([fact]))) == expected
    }

    case = office.open_case(bo_moved_in)
    office.add_bill("1A", "2026-12-01", "2027-01-01", 310, 310)
    office.add_reading("1A", "2027-01-01", 1220)
    expect refusal(take_step(office.checker, case, "verify")) == "409 out_of_date"
  })
}

// A case that puts Ann on the tariff for these days.
fn on_tariff(tariff: Str, from: Str, until: Str? = none) -> Text {
  case_of([tenancy("1A", "ann", from, until, tariff)])
}

test "cutting a bill doesn't collect what an earlier case wrote off it" with scenarios {
  with_server(() => {
    office = office_in_january(
      [("2025-09-01", 300), ("2025-10-01", 400), ("2025-11-01", 800)],
      [("2025-09-01", "2025-10-01", 100, 100), ("2025-10-01", "2025-11-01", 400, 400)],
    )

    first = office.approved_case(misread("1A", "2025-09-01", 0))
    expect office.clerk.get(first).text_at("chargeable_from") == "2026-01-08"
    expect office.nets(first) == ["ann 0.00"]
      and office.total(first, "ann", "after.written_off") == 300

    second = office.approved_case(on_tariff("low", "2025-09-16"), by: office.hire("max", "manager"))
    expect office.nets(second) == ["ann -200.00"] and office.weight(second) == "500.00 manager"
    expect office.total(second, "ann", "after.charged") == 300
    expect office.lines(second, "ann")[2] == "2025-10-01 2025-11-01 400.00 200.00"
  })
}

test "a reading that an estimated bill lacked counts as if it had been on record" with scenarios {
  with_server(() => {
    (on_record, supplied, net, size) = each(
      (("2025-12-01", 0), ("2026-03-01", 2_160), "416.00", "720.00"),
      (("2025-12-01", 0), ("2026-03-01", 1_900), "115.55", "200.00"),
      (("2026-03-01", 2_160), ("2025-12-01", 0), "416.00", "720.00"),
    )

    office = office_in_january([on_record], [("2025-12-01", "2026-03-01", 1_800, 2_700)], "tiered")
    max = office.hire("max", "manager")
    case = office.approved_case(misread("1A", supplied.0, supplied.1), by: max)
    expect office.nets(case) == ["ann {net}"] and office.clerk.get(case).json_at("size") == size
  })
}

// The bill is 10 units a day, as the stored readings give. The case adds 100, all before the
// cutoff.
test "a supplied reading doesn't charge for old days of a bill that the meter accounted for"
    with scenarios {
  with_server(() => {
    office = office_in_january(
      [("2025-11-01", 0), ("2026-01-08", 680), ("2026-03-01", 1_200)],
      [("2025-12-01", "2026-03-01", 900, 900)],
    )

    case = office.approved_case(misread("1A", "2025-12-01", 200))
    expect office.nets(case) == ["ann 0.00"]
      and office.total(case, "ann", "after.written_off") == 100
  })
}

test "cutting a bill twice doesn't refund a customer who wasn't overcharged" with scenarios {
  with_server(() => {
    office = office_in_january(
      [("2025-12-01", 0), ("2026-01-01", 930), ("2026-03-01", 1_520)],
      [("2025-12-01", "2026-03-01", 1_520, 1_520)],
    )

    (tariff, written_off) = each(("dear", "315.00"), ("twin", "0.00"))
    max = office.hire("max", "manager")
    case = office.approved_case(on_tariff(tariff, "2025-12-11", "2026-01-01"), by: max)
    expect office.nets(case) == ["ann 0.00"]
    expect "{office.total(case, "ann", "after.written_off")}" == written_off
  })
}

test "a dearer tariff on a cut bill's recent days is charged in full" with scenarios {
  with_server(() => {
    readings = [("2025-12-01", 0), ("2026-03-01", 900)]
    office = office_in_january(readings, [("2025-12-01", "2026-03-01", 900, 900)])
    max = office.hire("max", "manager")
    expect office.nets(office.approved_case(on_tariff("dear", "2026-02-01"), by: max))
      == ["ann 140.00"]
  })
}

test "undoing a case that cut a bill doesn't pay out what it wrote off" with scenarios {
  with_server(() => {
    readings = [("2025-09-01", 0), ("2025-10-01", 300)]
    office = office_in_january(readings, [("2025-09-01", "2025-10-01", 300, 300)])
    max = office.hire("max", "manager")
    (from, until, charged) = each(
      ("2025-09-01", "2025-09-16", "75.00 150.00"),
      ("2025-09-16", "2025-10-01", "150.00 75.00"),
    )
    for (tariff, net) in [("dear", "0.00"), ("plain", "0.00"), ("low", "-75.00")] {
      expect office.nets(office.approved_case(on_tariff(tariff, from, until), by: max))
        == ["ann {net}"]
    }

    pieces = office.tenancies("1A").filter_map(line => Text(try line.cut_text(": ").1))
    expect pieces.join(" ").trim() == charged
  })
}

test "undoing a dearer tariff on a whole piece doesn't refund what an earlier case charged"
    with scenarios {
  with_server(() => {
    readings = [("2025-12-01", 0), ("2026-03-01", 900)]
    office = office_in_january(readings, [("2025-12-01", "2026-03-01", 900, 900)])
    max = office.hire("max", "manager")
    expect office.nets(office.approved_case(misread("1A", "2026-03-01", 1_080), by: max))
      == ["ann 104.00"]
    for tariff in ["twin", "dear", "twin"] {
      case = office.approved_case(on_tariff(tariff, "2025-12-01", "2026-01-01"), by: max)
      expect office.nets(case) == ["ann 0.00"]
    }
  })
}

test "verifying a case that has no lines applies it, for good" with scenarios {
  with_server(() => {
    office = office_with_typo()
    as_it_was = office.clerk.get("/premises/1A").body
    case = office.open_case(typo_mended)
    expect office.clerk.get(case).text_at("status") == "open"
    expect office.reading("1A", "2026-12-01") == 6100

    reply = take_step(office.checker, case, "verify")
    expect reply.text_at("status") == "applied" and reply.text_at("verified.name") == "carl"
    expect not reply.body.contains(`"approved"`) and office.reading("1A", "2026-12-01") == 610
    kill()
    start([])
    expect office.clerk.get(case).body == reply.body and office.reading("1A", "2026-12-01") == 610
    expect ["open", "verified", "approved", "applied", "rejected"].map(
      status => office.clerk.get("/cases?status={status}").int_at("cases.size")
    ) == [0, 0, 0, 1, 0]
    expect office.clerk.get("/premises/1A").body == as_it_was
    expect log_in("ann").get("/me/comparisons").int_at("comparisons.size") == 0

    (cleo, di) = (office.hire("cleo", "clerk"), office.hire("di", "director"))
    for (client, step) in [(cleo, "verify"), (di, "approve"), (office.clerk, "reject")] {
      expect refusal(take_step(client, case, step)) == "409 wrong_status"
    }

    second = office.open_case(misread("1A", "2026-12-01", 620))
    expect take_step(office.checker, second, "verify").text_at("status") == "applied"
    expect office.reading("1A", "2026-12-01") == 620
  })
}

test "a case isn't applied by anyone who couldn't verify it, or once it has expired"
    with scenarios {
  with_server(() => {
    office = office_with_typo()
    (case, cleo) = (office.open_case(typo_mended), office.hire("cleo", "clerk"))
    office.link("ann", cleo)
    as_opened = office.clerk.get(case).body
    expect refusal(take_step(office.clerk, case, "verify")) == "403 already_signed"
    expect refusal(take_step(office.supervisor, case, "verify")) == "403 not_a_clerk"
    expect refusal(take_step(cleo, case, "verify")) == "403 own_bills"
    wait(31 * day)
    later = reopen_office()
    expect refusal(take_step(later.checker, case, "verify")) == "409 expired"
    expect later.clerk.get(case).body == as_opened and later.reading("1A", "2026-12-01") == 6100
  })
}

test "once the bill has gone out, the same correction takes a manager" with scenarios {
  with_server(() => {
    office = office_with_typo()
    early = office.open_case(typo_mended)
    office.add_bill("1A", "2026-11-01", "2026-12-01", 5790, 5790)
    expect refusal(take_step(office.checker, early, "verify")) == "409 out_of_date"

    case = office.verified_case(typo_mended)
    expect office.nets(case) == ["ann -5490.00"] and office.reading("1A", "2026-12-01") == 6100
    approved = take_step(office.hire("di", "director"), case, "approve")
    expect approved.text_at("status") == "approved" and approved.json_at("needs_approval") == "true"
    expect office.reading("1A", "2026-12-01") == 610
  })
}

test "a case says that it needs approval, unless it's applied or open with no lines"
    with scenarios {
  with_server(() => {
    office = office_with_typo()
    (body, step, expected) = each(
      (typo_mended, "verify", "open false, applied false"),
      (typo_mended, "reject", "open false, rejected true"),
      (misread("1A", "2026-11-01", 300), "verify", "open true, verified true"),
    )

    opened = office.clerk.post("/cases", body)
    case = "/cases/{opened.text_at("id")}"
    expect office.clerk.get(case).body == opened.body
    signed = take_step(office.checker, case, step)
    expect office.clerk.get(case).body == signed.body
    shown = [opened, signed].map(it => "{it.text_at("status")} {it.json_at("needs_approval")}")
    expect shown.join(", ") == expected
  })
}

test "an applied case swaps meters and corrects tenancies" with scenarios {
  with_server(() => {
    office = office_with_typo()
    office.add_premises("1B")
    meter = meter_json("M-1B", "1B", [("2026-11-01", 0), ("2026-12-01", 120)])
    expect office.clerk.post("/meters", meter).status() == 204
    case = office.open_case(case_of([
      assignment("1A", "1B", "2026-11-01"),
      assignment("1B", "1A", "2026-11-01"),
      tenancy("1A", "bo", "2026-11-16"),
    ]))

    expect take_step(office.checker, case, "verify").text_at("status") == "applied"
    for (flat, other) in [("1A", "1B"), ("1B", "1A")] {
      shown = office.clerk.get("/meters/M-{flat}")
      expect shown.text_at("assignments.1.premises") == other
      expect shown.text_at("assignments.1.period.from") == "2026-11-01"
    }

    expect office.tenancies("1A")
      == ["ann 2026-10-01 2026-11-16: 310.00", "bo 2026-11-16 2200-01-01: "]
  })
}

test "a case with a line takes a manager, even if every net is zero" with scenarios {
  with_server(() => {
    (office, max, _) = office_with_ann()
    office.add_plain_flat("3A", "bo", [310], ["2026-01-01", "2026-02-01"])
    (body, weight) = each(
      (misread("1A", "2026-11-01", 300), "620.00 manager"),   // A refund cancels a charge.
      (misread("3A", "2026-02-01", 999), "689.00 manager"),   // The limit writes it all off.
      (misread("1A", "2026-11-16", 700), "0.00 supervisor"),  // The bill comes out the same.
      (case_of([tenancy("1A", "ann", "2026-11-01", tariff: "twin")]), "0.00 supervisor"),
    )

    records = ["/premises/1A", "/premises/3A", "/meters/M-1A", "/meters/M-3A"]
    as_they_were = records.map(path => office.clerk.get(path).body)
    case = office.open_case(body)
    expect office.clerk.get(case).json_at("needs_approval") == "true"
    expect take_step(office.checker, case, "verify").text_at("status") == "verified"
    expect office.weight(case) == weight
    expect office.nets(case) is [net] and net.ends_with(" 0.00")
    expect records.map(path => office.clerk.get(path).body) == as_they_were
    expect take_step(max, case, "approve").text_at("status") == "approved"
  })
}

test "a case that only touches a vacant piece is applied, and leaves it as it was" with scenarios {
  with_server(() => {
    (office, _, _) = office_with_ann()
    _ = office.approved_case(case_of([vacancy("1A", "2026-11-01", "2026-12-01")]))
    before = office.clerk.get("/premises/1A")
    mended = reading("1A", "2026-12-01", 700)
    case = office.open_case(case_of([mended, vacancy("1A", "2026-11-16")]))
    expect office.usage(case) == (90, 0, 90)
    expect take_step(office.checker, case, "verify").text_at("status") == "applied"
    expect office.reading("1A", "2026-12-01") == 700
    expect office.tenancies("1A") == ["ann 2026-09-01 2026-11-01: 300.00 310.00"]
    after = office.clerk.get("/premises/1A")
    for field in ["vacant", "replaced"] { expect after.json_at(field) == before.json_at(field) }
  })
}

test "a case is applied just once, or not at all, whoever races its second clerk" with scenarios {
  with_server(() => {
    office = office_with_typo()
    (case, cleo) = (office.open_case(typo_mended), office.hire("cleo", "clerk"))
    rival = each("verify", "reject", "bill")
    november_bill = bills_json([("2026-11-01", "2026-12-01", 5790, 5790)])
    replies = simulate(only: [], () => tasks.map_index(2, i => {
      if i == 0 { return take_step(office.checker, case, "verify") }
      if rival != "bill" { return take_step(cleo, case, rival) }
      cleo.post("/premises/1A/tenancies/2026-10-01/bills", november_bill)
    }))

    is_first = replies[0].status() == 200
    if rival == "bill" {
      expect replies[1].status() == 204 and (is_first or refusal(replies[0]) == "409 out_of_date")
    } else {
      expect replies.map(reply => reply.status()).sorted() == [200, 409]
      expect refusal(replies[if is_first { 1 } else { 0 }]) == "409 wrong_status"
    }

    is_applied = is_first or rival == "verify"
    expect (office.clerk.get(case).text_at("status") == "applied") == is_applied
    expect office.reading("1A", "2026-12-01") == if is_applied { 610 } else { 6100 }
  })
}

// Ann leaves 1A on 1 January 2027, and Cy has it from then on. Her tenancy began on `from`.
fn let_to_cy(office: Office, from: Str) {
  _ = office.add_customer("cy")
  office.end_tenancy("1A", "ann", from, "2027-01-01")
  office.add_tenancy("1A", lease_json("cy", "2027-01-01"))
}

test "a waiting case doesn't erase a tenant who has since moved in" with scenarios {
  with_server(() => {
    office = open_office()
    _ = office.add_customer("ann")
    office.add_plain_flat("1A", "ann", [300])
    endless = office.verified_case(case_of([vacancy("1A", "2026-11-16")]))
    until_cy = office.verified_case(case_of([vacancy("1A", "2026-11-16", "2027-01-01")]))
    let_to_cy(office, "2026-11-01")

    expect refusal(take_step(office.supervisor, endless, "approve")) == "409 out_of_date"
    kill()
    start([])
    expect refusal(take_step(office.supervisor, endless, "approve")) == "409 out_of_date"
    expect office.tenancies("1A")
      == ["ann 2026-11-01 2027-01-01: 300.00", "cy 2027-01-01 2200-01-01: "]

    expect take_step(office.supervisor, until_cy, "approve").status() == 200
    expect office.nets(until_cy) == ["ann -150.00"]
    expect office.tenancies("1A")
      == ["ann 2026-11-01 2026-11-16: 150.00", "cy 2027-01-01 2200-01-01: "]
  })
}

test "a case with no lines isn't applied over newer facts" with scenarios {
  with_server(() => {
    office = office_with_typo()
    for flat in ["1B", "1C"] { office.add_premises(flat) }
    (newer, body) = each(
      ("misreading", typo_mended),
      ("tenant", case_of([tenancy("1A", "bo", "2026-11-16")])),
      ("move", case_of([assignment("1A", "1B", "2026-11-01")])),
      ("reading", misread("1A", "2027-01-01", 6_400)),
    )

    case = office.open_case(body)
    match newer {
      "misreading" => office.apply_case(misread("1A", "2026-12-01", 620))
      "tenant" => let_to_cy(office, "2026-10-01")
      "move" => office.apply_case(case_of([assignment("1A", "1C", "2026-12-01")]))
      else => office.add_reading("1A", "2027-01-01", 6500)
    }

    paths = ["/premises/1A", "/meters/M-1A"]
    records = paths.map(path => office.clerk.get(path).body)
    expect refusal(take_step(office.checker, case, "verify")) == "409 out_of_date"
    expect office.clerk.get(case).text_at("status") == "open"
    expect paths.map(path => office.clerk.get(path).body) == records
  })
}

test "dividing a tenancy in two only holds up a case if some day changes hands" with scenarios {
  with_server(() => {
    office = office_with_typo()
    case = office.open_case(case_of([vacancy("1A", "2026-12-01")]))
    (tariff, from, status) =
      each(("plain", "2027-01-01", 200), ("dear", "2027-01-01", 409), ("plain", "2027-01-02", 409))
    office.end_tenancy("1A", "ann", "2026-10-01", "2027-01-01")
    office.add_tenancy("1A", lease_json("ann", from, tariff: tariff))
    expect take_step(office.checker, case, "verify").status() == status
  })
}

test "of two cases for one reading that are verified at once, only one is applied" with scenarios {
  with_server(() => {
    office = office_with_typo()
    values = [610, 620]
    rivals = values.map(value => office.open_case(misread("1A", "2026-12-01", value)))
    replies = simulate(
      only: [],
      () => tasks.map_index(2, i => take_step(office.checker, rivals[i], "verify")),
    )

    first = replies.find_where(reply => reply.status() == 200) else panic("one is applied")
    expect refusal(replies[1 - first]) == "409 out_of_date"
    expect office.reading("1A", "2026-12-01") == values[first]
  })
}

test "whatever fails, a case is applied whole or not at all, and a retry is safe" with scenarios {
  with_server(() => {
    office = office_with_typo()
    mended = reading("1A", "2026-12-01", 610)
    case = office.open_case(case_of([mended, tenancy("1A", "bo", "2026-11-16")]))
    checker = office.checker.with_header("idempotency-key", "verifying")
    reply = simulate(() => take_step(checker, case, "verify"))
    status = office.clerk.get(case).text_at("status")
    expect status == "applied" or reply.end is not :status(200)
    expect (status, office.reading("1A", "2026-12-01"), office.tenancies("1A").size) is (
      "open",
      6100,
      1,
    ) | ("applied", 610, 2)

    expect take_step(checker, case, "verify").text_at("status") == "applied"
    expect office.reading("1A", "2026-12-01") == 610 and office.tenancies("1A").size == 2
  })
}

// Uses the routes that the rest of the set-up doesn't: a tenancy and its bill are recorded and
// taken out again, and an old meter gets its last reading.
fn record_earlier_days(clerk: TestClient, name: Str) {
  (flat, from, until) = ("/premises/{name}", "2024-01-01", "2024-02-01")
  expect clerk.post("{flat}/tenancies", lease_json(name, from, until, "home")).status() == 204
  bills = bills_json([(from, until, 1, 1)])
  expect clerk.post("{flat}/tenancies/{from}/bills", bills).status() == 204
  expect clerk.delete("{flat}/bills/{from}").status() == 204
  expect clerk.delete("{flat}/tenancies/{from}").status() == 204
  old_meter = meter_json("old-{name}", name, [(from, 0)], is_removed: false)
  expect clerk.post("/meters", old_meter).status() == 204
  last = readings_json([(until, 1)], is_removed: true)
  expect clerk.post("/meters/old-{name}/readings", last).status() == 204
}

// One customer, whose misread meter has been through a case and an appeal, and the staff who did
// it.
fn set_up_customer(name: Str) -> access_test.Customer {
  office = open_office(name)
  client = office.add_customer(name)
  office.add_home_flat(name, name, 400, 65.00)
  lease = lease_json(name, "2025-01-01", tariff: "home")
  expect office.clerk.put("/premises/{name}/tenancies/2025-01-01", lease).status() == 204
  record_earlier_days(office.clerk, name)
  body = case_of(
    [reading(name, "2027-01-31", 5_200)],
    evidence: "A photo for {name}.",
    explanation: "We misread the meter of {name}.",
  )

  expect take_step(office.clerk, office.open_case(body), "reject").status() == 200
  case = office.approved_case(body)
  expect client.post("{own_path(case)}/appeal", grounds).status() == 201
  manager = office.hire("max{name}", "manager")
  expect manager.post("{case}/comparisons/{name}/decision", denial).status() == 200
  _ = office.verified_case(body)

  change = fill(`{"password":"new$1 password","new_password":"a better one"}`, [name])
  expect sign_up("new{name}").client.post("/password", change).status() == 200
  spare = log_in(name)
  access_test.Customer {
    people: [client],
    leavers: [(spare, spare.new_request("POST", "/logout", ""))],
    staff: [office.admin, office.clerk, office.checker, office.supervisor, manager],
    staff_only: [
      "/staff/*", "/policy", "/tariffs/*", "/customers/*", "/premises/*", "/meters/*", "/cases/*",
      "/appeals",
    ],
  }
}

test "each route keeps customers apart, and out of the staff's routes" with scenarios {
  set_time_limit(5m)
  access_test.run(with_server, set_up_customer)
}

test "no sequence of requests breaks a rule or causes a panic" (seed: request_search.Seed)
    with scenarios {
  set_time_limit(10m)
  request_search.run(
    with_server,
    seed,
    set_up_customer,
    except: ["POST /login", "POST /password"],
    requests: 300,
  )
}
