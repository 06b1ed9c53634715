// Steps that are taken at the same time, or while the network or the disk fails.
import tasks
import server/scenarios
import /src/main { with_server }
import ./bodies { bills_json, case_of, lease_json, misread, reading, swap, tenancy, vacancy }
import ./office {
  as_billed, as_corrected, office_with_ann, office_with_typo, open_office, own_path, refusal,
  take_step, typo_mended,
}

with scenarios

test "of two small cases at one address, the second to be approved is out of date" {
  with_server(() => {
    office = open_office()
    _ = office.add_customer("ann")
    office.add_plain_flat("1A", "ann", [1_000, 1_000])
    bodies = [misread("1A", "2026-11-01", 300), misread("1A", "2026-12-31", 1_700)]
    paths = bodies.map(body => office.verified_case(body))
    expect paths.all(case => office.weight(case) == "300.00 supervisor")
    replies = simulate(
      only: [],
      () => tasks.map_index(2, i => take_step(office.supervisor, paths[i], "approve")),
    )
    expect replies.map(reply => reply.status()).sorted() == [200, 409]
    second = if replies[0].status() == 200 { 1 } else { 0 }
    expect refusal(replies[second]) == "409 out_of_date"
    expect office.weight(office.open_case(bodies[second])) == "300.00 manager"
  })
}

test "of two cases for the same error that are approved at once, only one takes effect" {
  with_server(() => {
    office = open_office()
    _ = office.add_crossed_flats()
    (first, second) = (office.verified_case(swap), office.verified_case(swap))
    paths = [first, first, second]
    statuses = simulate(
      only: [],
      () => tasks.map_index(3, i => take_step(office.supervisor, paths[i], "approve").status()),
    )
    expect statuses.sorted() == [200, 409, 409]
    expect office.charged() == as_corrected
  })
}

test "an approval that races a rejection or a change to the bills is all or nothing" {
  with_server(() => {
    office = open_office()
    (ann, bo) = office.add_crossed_flats()
    case = office.verified_case(swap)
    rival = each("reject", "remove")
    replies = simulate(only: [], () => tasks.map_index(2, i => {
      if i == 0 {
        return take_step(office.supervisor, case, "approve").status()
      }

      if rival == "reject" { return take_step(office.clerk, case, "reject").status() }
      office.clerk.delete("/premises/1B/bills/2025-01-01").status()
    }))

    is_approved = replies[0] == 200
    expect replies
      == if is_approved {
        [200, 409]
      } else {
        [409, if rival == "reject" { 200 } else { 204 }]
      }

    for customer in [ann, bo] {
      expect customer.get(own_path(case)).status() == if is_approved { 200 } else { 404 }
    }

    expect office.clerk.get("/premises/1A").json_at("tenancies.0.bills.0.now.charged")
      == if is_approved { "25.00" } else { "65.00" }
  })
}

test "an approval that races a clerk's new tenancy leaves no vacant piece let" {
  with_server(() => {
    (office, _, _) = office_with_ann()
    case = office.verified_case(case_of([vacancy("1A", "2026-11-01")]))
    lease = lease_json("bo", "2026-11-16")
    replies = simulate(only: [], () => tasks.map_index(3, i => {
      if i == 0 {
        return office.clerk.post("/premises/1A/tenancies", lease).status()
      }

      take_step(office.supervisor, case, "approve").status()
    }))

    expect replies[0] == 409 and replies.sorted() == [200, 409, 409]
    expect office.tenancies("1A") == ["ann 2026-09-01 2026-11-01: 300.00 310.00"]
    expect office.clerk.get("/premises/1A").int_at("replaced.size") == 1
  })
}

test "a case is applied just once, or not at all, whoever races its second clerk" {
  with_server(() => {
    office = office_with_typo()
    (case, cleo) = (office.open_case(typo_mended), office.hire("cleo", "clerk"))
    rival = each("verify", "reject", "bill")
    november_bill = bills_json([("2026-11-01", "2026-12-01", 5790, 5790)])
    replies = simulate(only: [], () => tasks.map_index(2, i => {
      if i == 0 { return take_step(office.checker, case, "verify") }
      if rival != "bill" { return take_step(cleo, case, rival) }
      cleo.post("/premises/1A/tenancies/2026-10-01/bills", november_bill)
    }))

    is_first = replies[0].status() == 200
    if rival == "bill" {
      expect replies[1].status() == 204 and (is_first or refusal(replies[0]) == "409 out_of_date")
    } else {
      expect replies.map(reply => reply.status()).sorted() == [200, 409]
      expect refusal(replies[if is_first { 1 } else { 0 }]) == "409 wrong_status"
    }

    is_applied = is_first or rival == "verify"
    expect (office.clerk.get(case).text_at("status") == "applied") == is_applied
    expect office.reading("1A", "2026-12-01") == if is_applied { 610 } else { 6100 }
  })
}

test "of two cases for one reading that are verified at once, only one is applied" {
  with_server(() => {
    office = office_with_typo()
    values = [610, 620]
    rivals = values.map(value => office.open_case(misread("1A", "2026-12-01", value)))
    replies = simulate(
      only: [],
      () => tasks.map_index(2, i => take_step(office.checker, rivals[i], "verify")),
    )

    first = replies.find_where(reply => reply.status() == 200) else panic("one is applied")
    expect refusal(replies[1 - first]) == "409 out_of_date"
    expect office.reading("1A", "2026-12-01") == values[first]
  })
}

test "whatever fails, an approval corrects everyone or nobody, and a retry is safe" {
  with_server(() => {
    office = open_office()
    (ann, bo) = office.add_crossed_flats()
    case = office.verified_case(swap)
    supervisor = office.supervisor.with_header("idempotency-key", "approval")
    reply = simulate(() => take_step(supervisor, case, "approve"))
    is_approved = office.clerk.get(case).text_at("status") == "approved"
    expect is_approved or reply.end is not :status(200)
    expect office.charged() == if is_approved { as_corrected } else { as_billed }
    for customer in [ann, bo] {
      expect customer.get("/me/comparisons").int_at("comparisons.size")
        == if is_approved { 1 } else { 0 }
    }

    served = office.clerk.get("/meters/M-1A").int_at("assignments.size")
    expect served == if is_approved { 2 } else { 1 }
    expect take_step(supervisor, case, "approve").status() == 200
    expect office.charged() == as_corrected
  })
}

test "whatever fails, a case is applied whole or not at all, and a retry is safe" {
  with_server(() => {
    office = office_with_typo()
    mended = reading("1A", "2026-12-01", 610)
    case = office.open_case(case_of([mended, tenancy("1A", "bo", "2026-11-16")]))
    checker = office.checker.with_header("idempotency-key", "verifying")
    reply = simulate(() => take_step(checker, case, "verify"))
    status = office.clerk.get(case).text_at("status")
    expect status == "applied" or reply.end is not :status(200)
    expect (status, office.reading("1A", "2026-12-01"), office.tenancies("1A").size) is (
      "open",
      6100,
      1,
    ) | ("applied", 610, 2)

    expect take_step(checker, case, "verify").text_at("status") == "applied"
    expect office.reading("1A", "2026-12-01") == 610 and office.tenancies("1A").size == 2
  })
}
