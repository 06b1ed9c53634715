// Lodging and deciding appeals.
import server/scenarios { TestClient, day, wait }
import /src/main { with_server }
import ./bodies { denial, grounds, misread, policy_json, swap, swap_during, upheld_by }
import ./office {
  Office, as_corrected, log_in, misread_1a, office_with_november, open_office, own_path, refusal,
  sign_up, take_step,
}

with scenarios

const first_bills_swap = swap_during("2026-11-01", "2026-12-01")

// Max approves a swap that refunds Dee 360.00 on her first bill and charges it to Eve, who appeals.
// Their second bills are left alone. Returns Max, and the path for deciding the appeal.
fn appeal_large_swap(office: Office) -> (TestClient, Text) {
  (_, eve) = (office.add_customer("dee"), office.add_customer("eve"))
  office.add_plain_flat("1A", "dee", [460, 500])
  office.add_plain_flat("1B", "eve", [100, 500])
  max = office.hire("max", "manager")
  case = office.approved_case(first_bills_swap, by: max)
  expect office.weight(case) == "720.00 manager"
  expect eve.post("{own_path(case)}/appeal", grounds).json_at("net") == "360.00"
  (max, "{case}/comparisons/eve/decision")
}

test "a customer may appeal once, up to the end of the last day" {
  with_server(() => {
    office = open_office()
    _ = office.add_crossed_flats()
    appeal = "{own_path(office.approved_case(swap))}/appeal"
    wait(30 * day + 14h)  // It's now 23:00 on the last day.
    bo = log_in("bo")
    expect bo.post(appeal, grounds).text_at("appeal.status") == "pending"
    expect refusal(bo.post(appeal, grounds)) == "409 already_appealed"
    wait(1h)
    expect refusal(log_in("ann").post(appeal, grounds)) == "409 too_late"
  })
}

test "the time to appeal follows the policy, and runs from the approval" {
  with_server(() => {
    office = open_office()
    _ = office.add_crossed_flats()
    expect office.admin.put("/policy", policy_json(appeal_days: 7)).status() == 200
    case = office.verified_case(swap)
    wait(10 * day)
    expect take_step(log_in("sue"), case, "approve").status() == 200
    wait(7 * day)  // It's now 18 March.
    for customer in ["ann", "bo"] {
      expect log_in(customer).get(own_path(case)).text_at("appeal_by") == "2027-03-18"
    }

    expect log_in("bo").post("{own_path(case)}/appeal", grounds).status() == 201
    wait(day)
    expect refusal(log_in("ann").post("{own_path(case)}/appeal", grounds)) == "409 too_late"
  })
}

test "an appeal stays on record when its customer gets a new account" {
  with_server(() => {
    office = open_office()
    (_, bo) = office.add_crossed_flats()
    own = own_path(office.approved_case(swap))
    expect bo.post("{own}/appeal", grounds).status() == 201
    new_account = sign_up("bo2").client
    office.link("bo", new_account)
    expect office.clerk.get("/appeals").text_at("appeals.0.customer") == "bo"
    seen = new_account.get(own)
    expect ["appeal.status", "appeal.reason", "appeal_by"].map(name => seen.text_at(name))
      == ["pending", "I was away that month.", "2027-03-31"]
    expect refusal(new_account.post("{own}/appeal", grounds)) == "409 already_appealed"
  })
}

test "an appeal is decided once, by a manager who didn't sign the case" {
  with_server(() => {
    office = open_office()
    (_, bo) = office.add_crossed_flats()
    (case, max) = (office.approved_case(swap), office.hire("max", "manager"))
    decision = "{case}/comparisons/bo/decision"
    expect max.post(decision, denial).status() == 404
    expect bo.post("{own_path(case)}/appeal", grounds).status() == 201
    expect max.get("/appeals").text_at("appeals.0.customer") == "bo"

    expect refusal(office.clerk.post(decision, denial)) == "403 above_authority"
    expect refusal(office.supervisor.post(decision, denial)) == "403 already_signed"
    expect max.post(decision, denial).status() == 200
    expect refusal(max.post(decision, denial)) == "409 already_decided"
    expect bo.get(own_path(case)).text_at("appeal.answer") == "It ran."
    expect max.get("/appeals").int_at("appeals.size") == 0 and office.charged() == as_corrected
  })
}

test "an appeal is upheld by naming a later case that corrected the bills" {
  with_server(() => {
    office = open_office()
    (_, bo) = office.add_crossed_flats()
    (case, max) = (office.approved_case(swap), office.hire("max", "manager"))
    expect bo.post("{own_path(case)}/appeal", grounds).status() == 201
    remedy = office.verified_case(misread_1a)
    decision = "{case}/comparisons/bo/decision"
    by_remedy = upheld_by(remedy)
    expect max.post(decision, `{"outcome":"upheld","note":"You were right."}`).status() == 400
    expect refusal(max.post(decision, upheld_by(case))) == "409 no_remedy"
    expect refusal(max.post(decision, by_remedy)) == "409 no_remedy"

    expect take_step(office.supervisor, remedy, "approve").status() == 200
    expect max.post(decision, by_remedy).text_at("appeal.status") == "upheld"
    expect bo.get(own_path(remedy)).json_at("net") == "-30.00"
    expect office.charged() == "25.00 25.00 25.00 35.00"
  })
}

test "a supervisor can't decide an appeal against a case that took a manager" {
  with_server(() => {
    office = open_office()
    (_, decision) = appeal_large_swap(office)
    expect refusal(office.supervisor.post(decision, denial)) == "403 above_authority"
    expect office.hire("mia", "manager").post(decision, denial).status() == 200
  })
}

test "an appeal is only upheld by a case that refunded the appealed bills" {
  with_server(() => {
    office = open_office()
    (max, decision) = appeal_large_swap(office)
    mia = office.hire("mia", "manager")

    // Eve's first bill is now from the meter M-1A, and her second is still from M-1B.
    for (body, net) in [
      (first_bills_swap, "0.00"),
      (misread("1A", "2026-12-01", 560), "100.00"),   // This refunds Dee.
      (misread("1B", "2026-12-31", 400), "-200.00"),  // This refunds Eve's other bill.
    ] {
      case = office.approved_case(body, by: max)
      expect mia.get("{case}/comparisons/eve").json_at("net") == net
      expect refusal(mia.post(decision, upheld_by(case))) == "409 no_remedy"
    }

    remedy = office.approved_case(misread("1A", "2026-12-01", 410), by: max)
    expect mia.get("{remedy}/comparisons/eve").json_at("net") == "-150.00"
    expect mia.post(decision, upheld_by(remedy)).text_at("appeal.status") == "upheld"
  })
}

test "a refund only upholds an appeal if it came later, whatever it does to other bills" {
  with_server(() => {
    office = open_office()
    ann = office.add_customer("ann")
    office.add_plain_flat("1A", "ann", [100])
    earlier = office.approved_case(misread("1A", "2026-12-01", 90))
    case = office.approved_case(misread("1A", "2026-12-01", 80))
    expect ann.post("{own_path(case)}/appeal", grounds).status() == 201
    (max, decision) = (office.hire("max", "manager"), "{case}/comparisons/ann/decision")
    for refund in [earlier, case, "/cases/none"] {
      expect refusal(max.post(decision, upheld_by(refund))) == "409 no_remedy"
    }

    // The remedy moves ten units from the appealed bill to the next.
    office.add_bill("1A", "2026-12-01", "2026-12-31", 20, 20)
    office.add_reading("1A", "2026-12-31", 100)
    remedy = office.approved_case(misread("1A", "2026-12-01", 70))
    expect ann.get(own_path(remedy)).json_at("net") == "0.00"
    expect max.post(decision, upheld_by(remedy)).text_at("appeal.status") == "upheld"
  })
}

test "staff page through cases in the order of opening, and appeals in the order of lodging" {
  with_server(() => {
    office = office_with_november()
    cases = [310, 320, 330].map(value => office.approved_case(misread("1A", "2026-12-01", value)))
    for at in [2, 0, 1] {
      wait(1m)
      expect log_in("ann").post("{own_path(cases[at])}/appeal", grounds).status() == 201
    }

    (list, id, order) = each(("cases", "id", [0, 1, 2]), ("appeals", "case", [2, 0, 1]))
    first = office.clerk.get("/{list}?limit=2")
    second = office.clerk.get("/{list}?limit=2&from={first.text_at("next")}")
    expect first.int_at("{list}.size") == 2 and second.int_at("{list}.size") == 1
    expect [(first, 0), (first, 1), (second, 0)].map(
      ((page, at)) => "/cases/{page.text_at("{list}.{at}.{id}")}"
    ) == order.map(at => cases[at])
    expect not second.body.contains(`"next"`)
    expect [200, 0, 201].map(limit => office.clerk.get("/{list}?limit={limit}").status())
      == [200, 400, 400]
  })
}
