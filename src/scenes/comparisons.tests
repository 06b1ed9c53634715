// What a customer sees, and what they don't.
import server/scenarios
import server/two_worlds
import /src/main { with_server }
import ./bodies { grounds, lease_json, swap, tenancy }
import ./office { misread_1a, open_office, own_path, refusal, sign_up, take_step }

with scenarios

test "a customer sees their own comparison, once it's approved, and nothing else" {
  with_server(() => {
    office = open_office()
    (ann, bo) = office.add_crossed_flats()
    neighbor = office.add_customer("cy")
    case = office.verified_case(swap)
    expect bo.get(own_path(case)).status() == 404
    expect bo.post("{own_path(case)}/appeal", grounds).status() == 404
    expect bo.get("/me/comparisons").int_at("comparisons.size") == 0

    expect take_step(office.supervisor, case, "approve").status() == 200
    expect ann.get("/me/comparisons").json_at("comparisons.0.net") == "-80.00"
    comparison = bo.get(own_path(case))
    expect comparison.json_at("net") == "40.00" and comparison.text_at("appeal_by") == "2027-03-31"
    expect comparison.text_at("explanation") == "Your meter was crossed."
    for secret in [`"ann"`, `1A"`, "plumber"] { expect not comparison.body.contains(secret) }

    expect neighbor.get(own_path(case)).status() == 404
    expect refusal(bo.get("{case}/comparisons/ann")) == "403 not_staff"
    expect refusal(sign_up("stranger").client.get("/me/comparisons")) == "403 not_a_customer"
  })
}

test "a customer can't tell of a neighbor's appeal or case, or of their own that's waiting" {
  set_time_limit(10m)
  two_worlds.run(with_server, worlds => {
    office = open_office()
    (ann, bo) = office.add_crossed_flats()
    appeal = "{own_path(office.approved_case(swap))}/appeal"
    for_bo = office.verified_case(misread_1a)  // The meter is his by now.

    // A case is waiting in both worlds, so that Ann has an id to try. She's only in the first's.
    waiting = worlds.secretly_either(
      owner: bo,
      outsiders: [ann],
      first: () => {
        opened = office.clerk.post("/cases", swap)
        expect bo.post(appeal, grounds).status() == 201
        expect take_step(office.supervisor, for_bo, "approve").status() == 200
        opened
      },
      second: () => office.clerk.post("/cases", misread_1a),
    )

    for path in [own_path(for_bo), "/me/comparisons/{waiting.text_at("id")}"] {
      _ = (ann.get(path), ann.post("{path}/appeal", grounds))
    }

    expect ann.post(appeal, grounds).status() == 201
    worlds.also_get(["/me/comparisons?limit=1"])

    // These are the writes that it can't make up arguments for.
    tenancy = "/premises/1B/tenancies/2025-01-01"
    lease = lease_json("bo", "2025-01-01", tariff: "home")
    expect ann.put(tenancy, lease).status() == 403 and ann.delete(tenancy).status() == 403
    expect take_step(ann, for_bo, "reject").status() == 403
    expect ann.post("/password", `{"password":"ann password","new_password":"a better one"}`)
        .status()
      == 200
  })
}

test "a customer pages through their own comparisons, whoever's cursor they send" {
  with_server(() => {
    office = open_office()
    (ann, bo) = office.add_crossed_flats()
    for body in [swap, misread_1a] { _ = office.approved_case(body) }
    first = bo.get("/me/comparisons?limit=1")
    rest = "/me/comparisons?from={first.text_at("next")}"
    expect first.json_at("comparisons.0.net") == "40.00" and first.int_at("comparisons.size") == 1
    expect bo.get(rest).json_at("comparisons.0.net") == "-30.00"
    expect ann.get(rest).body == ann.get("/me/comparisons").body
    expect ann.get(rest).int_at("comparisons.size") == 1
  })
}

test "an account that's unlinked from a customer loses their comparisons" {
  with_server(() => {
    office = open_office()
    bo = office.add_crossed_flats().1.with_header("idempotency-key", "appeal")
    own = own_path(office.approved_case(swap))
    expect bo.post("{own}/appeal", grounds).contains("Your meter was crossed.")
    expect office.clerk.put("/customers/bo", `{"name":"Bo"}`).status() == 200
    expect refusal(bo.get(own)) == "403 not_a_customer"
    expect not bo.post("{own}/appeal", grounds).contains("Your meter was crossed.")
  })
}
