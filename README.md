# Corrected Utility Bills
An HTTP service that rebuilds past bills after misread or crossed meters, and approves all the
affected customers' corrections as one case.

Clerks record the premises, tenancies, meter readings and the bills that were issued. When one of
them opens a case with the true assignments or readings, the service shares the usage out again,
prices it under each day's tariff, and applies the limit on charging for the past. A second clerk
verifies the case and a manager approves it. Each customer then gets a comparison that they can appeal.
The service works out refunds and charges, and doesn't collect or pay them.

## Running it
    stet build
    ADMIN_NAME=root ADMIN_PASSWORD='a long secret' tmp/main

It listens on `HOST` and `PORT` (127.0.0.1:8080), and keeps its data in `DATA` (data/). The first
start creates the admin.

## An example
Ann and Bo paid for each other's meters last month. This needs bash, curl, jq and GNU date.

```bash
call() { curl -sS -X "$2" "127.0.0.1:8080$3" -H "Authorization: Bearer $1" ${4:+--json "$4"}; }
enter() { curl -sS "127.0.0.1:8080/$1" -d "name=$2&password=a+long+secret" | jq -r .token; }
id() { call "$1" GET /me | jq -r .id; }

admin=$(enter login root)
clara=$(enter join clara) carl=$(enter join carl) sue=$(enter join sue)
ann=$(enter join ann) bo=$(enter join bo)
call $admin PUT /staff/$(id $clara) '{"role": "clerk"}'
call $admin PUT /staff/$(id $carl) '{"role": "clerk"}'
call $admin PUT /staff/$(id $sue) '{"role": "supervisor"}'
call $admin PUT /tariffs/home '{"prices": [{"from": "2020-01-01", "daily_charge": 0.5,
  "tiers": [{"above": 0, "price": 0.1}, {"above": 300, "price": 0.2}]}]}'

from=$(date -u -d '30 days ago' +%F) until=$(date -u +%F)
flat() {  # the flat, its customer, their token, and the usage and amount that they were billed
  call $clara PUT /customers/$2 '{"name": "'$2'", "member": "'$(id $3)'"}'
  call $clara PUT /premises/$1 '{"address": "'$1' High Street"}'
  call $clara POST /premises/$1/tenancies \
    '{"customer": "'$2'", "tariff": "home", "period": {"from": "'$from'"}}'
  call $clara POST /premises/$1/tenancies/$from/bills \
    '{"bills": [{"period": {"from": "'$from'", "until": "'$until'"}, "usage": '$4', "amount": '$5'}]}'
  call $clara POST /meters '{"id": "M-'$1'", "premises": "'$1'",
    "readings": [{"date": "'$from'", "value": 0}, {"date": "'$until'", "value": '$4'}]}'
}
flat 1A ann $ann 400 65.00
flat 1B bo $bo 100 25.00

case=$(call $clara POST /cases '{"evidence": "The plumber traced both pipes.",
  "explanation": "Your meter was crossed with another.", "corrections": [
  {"type": "assignment", "meter": "M-1A", "premises": "1B", "period": {"from": "'$from'"}},
  {"type": "assignment", "meter": "M-1B", "premises": "1A", "period": {"from": "'$from'"}}]}' | jq -r .id)
call $carl POST /cases/$case/verify '{}' | jq .size      # 80, though the two cancel out
call $sue POST /cases/$case/approve '{}' | jq .status    # "approved"
call $ann GET /me/comparisons/$case | jq .net            # -40, a refund
call $bo POST /me/comparisons/$case/appeal '{"reason": "I was away."}' | jq .appeal
```

## Routes
Bodies are JSON, and a refusal is `{"error": CODE, "message": …}`. A write may be repeated safely
with the same `Idempotency-Key` header. A period is `{"from", "until"}`: it includes `from` but not
`until`, which is 2200-01-01 if it's left out. The lists of cases, comparisons and appeals take
`?limit=`, and `?from=` with the previous page's `next`.

| Who | Route | Body |
|-|-|-|
| Anyone | `POST /join`, `POST /login` | `name`, `password` |
| Signed in | `GET /me`, `POST /logout` | |
| | `POST /password` | `password`, `new_password` |
| Admin | `PUT`, `DELETE /staff/:account` | `role`: clerk, supervisor, manager or director |
| | `PUT /policy` | `back_billing_months`, `supervisor_limit`, `manager_limit`, `appeal_days` |
| | `PUT /tariffs/:id` | `prices`: each `from`, `daily_charge`, `tiers` of `above` and `price` |
| Clerk | `PUT /customers/:id` | `name`, and optionally `member`, their account's id |
| | `PUT /premises/:id` | `address` |
| | `POST /premises/:id/tenancies`, and `PUT`, `DELETE` on `…/tenancies/:from` | `customer`, `tariff`, `period` |
| | `POST /premises/:id/tenancies/:from/bills` | `bills`: each `period`, `usage`, `amount` |
| | `DELETE /premises/:id/bills/:from` | |
| | `POST /meters` | `id`, `premises`, `readings`: each `date`, `value` |
| | `POST /meters/:id/readings` | `readings`. Either route takes `is_removed` with a final one |
| | `POST /cases` | `evidence` for staff, `explanation` for customers, `corrections` |
| Another clerk | `POST /cases/:id/verify` | optionally `note` |
| A manager of its level or above | `POST /cases/:id/approve` | optionally `note` |
| Any staff | `POST /cases/:id/reject` | `note` |
| A manager who didn't sign the case | `POST /cases/:id/comparisons/:customer/decision` | `outcome`: denied or upheld, `note` for the customer, and if upheld `corrected_by`, a later case |
| Staff or admin | `GET /staff`, `/policy`, `/tariffs/:id`, `/customers/:id`, `/premises/:id`, `/meters/:id`, `/cases?status=`, `/cases/:id`, `/cases/:id/comparisons/:customer`, `/appeals` | |
| Customer | `GET /me/comparisons`, `GET /me/comparisons/:case` | |
| | `POST /me/comparisons/:case/appeal` | `reason` |

A correction's `type` is `assignment` (with `meter`, `premises` and `period`), `reading` (`meter`,
`date` and `value`), or `remove_reading` (`meter` and `date`).

A case's `usage` reconciles it with the meters: `recorded` adds up to `rebuilt` (on its bills),
`vacant` (no tenant) and `elsewhere` (on other bills, or on none yet). Its `size` adds up how wrong
each bill was, up or down, before the limit. Until an admin sets the policy, the limit is 12 months,
a supervisor approves up to 500.00, a manager up to 5,000.00, and customers have 30 days to appeal.

## How sure it is
**Proved,** for every case that the service accepts:
- The usage on the rebuilt bills, the vacant days and the other days adds up exactly to what the
  meters recorded, and each bill's tiers add up to its usage. Estimating a meter between two readings
  is only tested.
- Each rebuilt bill lies inside its customer's tenancy, and has only the usage of its own days, from
  the meters that served those premises. Looking up whom a meter served is only tested.
- In all, a case asks a customer for no more than their bills' increases on days inside the limit,
  dividing each bill by its days. No bill moves the wrong way, or further than it was wrong. Working
  out the limit's date is only tested.
- A case's size is the sum of every bill's error, up or down, so it's at least the refunds plus the
  charges. Its approval level follows that size.
- An approved case bears the signatures of two different clerks, and of a third account whose role
  is at least its level. Whoever decides an appeal is a manager who didn't sign the case.

**Checked on every change:** no two tenancies or bills of one address share a day, no bill leaves its
tenancy, and none is charged above what its usage costs. A signature is its signer's own, in their
real role. A case's figures never change, and are worked out again when it's verified and approved.
Only an approval corrects a meter or a bill.

**Only tested:** prices and rounding, finding every bill that a correction touches, and saving the
results, all against a slow model too. So are that an approval is all or nothing through races,
crashes and disk faults, that customers see only their own comparisons, and the rest of the API.
