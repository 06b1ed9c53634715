// Cases that rebuild no bill, and so are applied without approval.
import server/scenarios { day, kill, start, wait }
import /src/main { with_server }
import ./bodies { assignment, case_of, meter_json, misread, reading, tenancy, vacancy }
import ./office {
  log_in, office_with_ann, office_with_typo, refusal, reopen_office, take_step, typo_mended,
}

with scenarios

test "verifying a case that has no lines applies it, for good" {
  with_server(() => {
    office = office_with_typo()
    as_it_was = office.clerk.get("/premises/1A").body
    case = office.open_case(typo_mended)
    expect office.clerk.get(case).text_at("status") == "open"
    expect office.reading("1A", "2026-12-01") == 6100

    reply = take_step(office.checker, case, "verify")
    expect reply.text_at("status") == "applied" and reply.text_at("verified.name") == "carl"
    expect not reply.body.contains(`"approved"`) and office.reading("1A", "2026-12-01") == 610
    kill()
    start([])
    expect office.clerk.get(case).body == reply.body and office.reading("1A", "2026-12-01") == 610
    expect ["open", "verified", "approved", "applied", "rejected"].map(
      status => office.clerk.get("/cases?status={status}").int_at("cases.size")
    ) == [0, 0, 0, 1, 0]
    expect office.clerk.get("/premises/1A").body == as_it_was
    expect log_in("ann").get("/me/comparisons").int_at("comparisons.size") == 0

    (cleo, di) = (office.hire("cleo", "clerk"), office.hire("di", "director"))
    for (client, step) in [(cleo, "verify"), (di, "approve"), (office.clerk, "reject")] {
      expect refusal(take_step(client, case, step)) == "409 wrong_status"
    }

    second = office.open_case(misread("1A", "2026-12-01", 620))
    expect take_step(office.checker, second, "verify").text_at("status") == "applied"
    expect office.reading("1A", "2026-12-01") == 620
  })
}

test "a case isn't applied by anyone who couldn't verify it, or once it has expired" {
  with_server(() => {
    office = office_with_typo()
    (case, cleo) = (office.open_case(typo_mended), office.hire("cleo", "clerk"))
    office.link("ann", cleo)
    as_opened = office.clerk.get(case).body
    expect refusal(take_step(office.clerk, case, "verify")) == "403 already_signed"
    expect refusal(take_step(office.supervisor, case, "verify")) == "403 not_a_clerk"
    expect refusal(take_step(cleo, case, "verify")) == "403 own_bills"
    wait(31 * day)
    later = reopen_office()
    expect refusal(take_step(later.checker, case, "verify")) == "409 expired"
    expect later.clerk.get(case).body == as_opened and later.reading("1A", "2026-12-01") == 6100
  })
}

test "once the bill has gone out, the same correction takes a manager" {
  with_server(() => {
    office = office_with_typo()
    early = office.open_case(typo_mended)
    office.add_bill("1A", "2026-11-01", "2026-12-01", 5790, 5790)
    expect refusal(take_step(office.checker, early, "verify")) == "409 out_of_date"

    case = office.verified_case(typo_mended)
    expect office.nets(case) == ["ann -5490.00"] and office.reading("1A", "2026-12-01") == 6100
    approved = take_step(office.hire("di", "director"), case, "approve")
    expect approved.text_at("status") == "approved" and approved.json_at("needs_approval") == "true"
    expect office.reading("1A", "2026-12-01") == 610
  })
}

test "a case says that it needs approval, unless it's applied or open with no lines" {
  with_server(() => {
    office = office_with_typo()
    (body, step, expected) = each(
      (typo_mended, "verify", "open false, applied false"),
      (typo_mended, "reject", "open false, rejected true"),
      (misread("1A", "2026-11-01", 300), "verify", "open true, verified true"),
    )

    opened = office.clerk.post("/cases", body)
    case = "/cases/{opened.text_at("id")}"
    expect office.clerk.get(case).body == opened.body
    signed = take_step(office.checker, case, step)
    expect office.clerk.get(case).body == signed.body
    shown = [opened, signed].map(it => "{it.text_at("status")} {it.json_at("needs_approval")}")
    expect shown.join(", ") == expected
  })
}

test "an applied case swaps meters and corrects tenancies" {
  with_server(() => {
    office = office_with_typo()
    office.add_premises("1B")
    meter = meter_json("M-1B", "1B", [("2026-11-01", 0), ("2026-12-01", 120)])
    expect office.clerk.post("/meters", meter).status() == 204
    case = office.open_case(case_of([
      assignment("1A", "1B", "2026-11-01"),
      assignment("1B", "1A", "2026-11-01"),
      tenancy("1A", "bo", "2026-11-16"),
    ]))

    expect take_step(office.checker, case, "verify").text_at("status") == "applied"
    for (flat, other) in [("1A", "1B"), ("1B", "1A")] {
      shown = office.clerk.get("/meters/M-{flat}")
      expect shown.text_at("assignments.1.premises") == other
      expect shown.text_at("assignments.1.period.from") == "2026-11-01"
    }

    expect office.tenancies("1A")
      == ["ann 2026-10-01 2026-11-16: 310.00", "bo 2026-11-16 2200-01-01: "]
  })
}

test "a case with a line takes a manager, even if every net is zero" {
  with_server(() => {
    (office, max, _) = office_with_ann()
    office.add_plain_flat("3A", "bo", [310], ["2026-01-01", "2026-02-01"])
    (body, weight) = each(
      (misread("1A", "2026-11-01", 300), "620.00 manager"),   // A refund cancels a charge.
      (misread("3A", "2026-02-01", 999), "689.00 manager"),   // The limit writes it all off.
      (misread("1A", "2026-11-16", 700), "0.00 supervisor"),  // The bill comes out the same.
      (case_of([tenancy("1A", "ann", "2026-11-01", tariff: "twin")]), "0.00 supervisor"),
    )

    records = ["/premises/1A", "/premises/3A", "/meters/M-1A", "/meters/M-3A"]
    as_they_were = records.map(path => office.clerk.get(path).body)
    case = office.open_case(body)
    expect office.clerk.get(case).json_at("needs_approval") == "true"
    expect take_step(office.checker, case, "verify").text_at("status") == "verified"
    expect office.weight(case) == weight
    expect office.nets(case) is [net] and net.ends_with(" 0.00")
    expect records.map(path => office.clerk.get(path).body) == as_they_were
    expect take_step(max, case, "approve").text_at("status") == "approved"
  })
}

test "a case that only touches a vacant piece is applied, and leaves it as it was" {
  with_server(() => {
    (office, _, _) = office_with_ann()
    _ = office.approved_case(case_of([vacancy("1A", "2026-11-01", "2026-12-01")]))
    before = office.clerk.get("/premises/1A")
    mended = reading("1A", "2026-12-01", 700)
    case = office.open_case(case_of([mended, vacancy("1A", "2026-11-16")]))
    expect office.usage(case) == (90, 0, 90)
    expect take_step(office.checker, case, "verify").text_at("status") == "applied"
    expect office.reading("1A", "2026-12-01") == 700
    expect office.tenancies("1A") == ["ann 2026-09-01 2026-11-01: 300.00 310.00"]
    after = office.clerk.get("/premises/1A")
    for field in ["vacant", "replaced"] { expect after.json_at(field) == before.json_at(field) }
  })
}
