# Corrected Utility Bills
An HTTP service that rebuilds past bills after misread or crossed meters, or a wrong tenant or
tariff, and approves all the affected customers' corrections as one case.

Clerks record the premises, tenancies, meter readings and the bills that were issued. When one of
them opens a case with the true assignments, readings or tenancies, the service shares the usage out
again, prices it under each day's tariff, and applies the limit on charging for the past. A second
clerk verifies the case and a manager approves it. Each customer then gets a comparison that they can
appeal. The service works out refunds and charges, and doesn't collect or pay them.

A case that rebuilds nobody's bill, as when a reading is put right before it's billed, needs no
manager. It's applied as soon as the second clerk verifies it.

## Running it
    stet build
    ADMIN_NAME=root ADMIN_PASSWORD='a long secret' tmp/main

It listens on `HOST` and `PORT` (127.0.0.1:8080), and keeps its data in `DATA` (data/). The first
start creates the admin.

## An example
Ann and Bo paid for each other's meters last month. This needs bash, curl, jq and GNU date.

```bash
call() { curl -sS -X "$2" "127.0.0.1:8080$3" -H "Authorization: Bearer $1" ${4:+--json "$4"}; }
enter() { curl -sS "127.0.0.1:8080/$1" -d "name=$2&password=a+long+secret" | jq -r .token; }
id() { call "$1" GET /me | jq -r .id; }

admin=$(enter login root)
clara=$(enter join clara) carl=$(enter join carl) sue=$(enter join sue)
ann=$(enter join ann) bo=$(enter join bo)
call $admin PUT /staff/$(id $clara) '{"role": "clerk"}'
call $admin PUT /staff/$(id $carl) '{"role": "clerk"}'
call $admin PUT /staff/$(id $sue) '{"role": "supervisor"}'
call $admin PUT /tariffs/home '{"prices": [{"from": "2020-01-01", "daily_charge": 0.5,
  "tiers": [{"above": 0, "price": 0.1}, {"above": 300, "price": 0.2}]}]}'

from=$(date -u -d '30 days ago' +%F) until=$(date -u +%F)
flat() {  # the flat, its customer, their token, and the usage and amount that they were billed
  call $clara PUT /customers/$2 '{"name": "'$2'", "member": "'$(id $3)'"}'
  call $clara PUT /premises/$1 '{"address": "'$1' High Street"}'
  call $clara POST /premises/$1/tenancies \
    '{"customer": "'$2'", "tariff": "home", "period": {"from": "'$from'"}}'
  call $clara POST /premises/$1/tenancies/$from/bills \
    '{"bills": [{"period": {"from": "'$from'", "until": "'$until'"}, "usage": '$4', "amount": '$5'}]}'
  call $clara POST /meters '{"id": "M-'$1'", "premises": "'$1'",
    "readings": [{"date": "'$from'", "value": 0}, {"date": "'$until'", "value": '$4'}]}'
}
flat 1A ann $ann 400 65.00
flat 1B bo $bo 100 25.00

case=$(call $clara POST /cases '{"evidence": "The plumber traced both pipes.",
  "explanation": "Your meter was crossed with another.", "corrections": [
  {"type": "assignment", "meter": "M-1A", "premises": "1B", "period": {"from": "'$from'"}},
  {"type": "assignment", "meter": "M-1B", "premises": "1A", "period": {"from": "'$from'"}}]}' | jq -r .id)
call $carl POST /cases/$case/verify '{}' | jq .size      # 80, though the two cancel out
call $sue POST /cases/$case/approve '{}' | jq .status    # "approved"
call $ann GET /me/comparisons/$case | jq .net            # -40, a refund
call $bo POST /me/comparisons/$case/appeal '{"reason": "I was away."}' | jq .appeal
```

## Routes
Bodies are JSON, and a refusal is `{"error": CODE, "message": …}`. A write may be repeated safely
with the same `Idempotency-Key` header. A period is `{"from", "until"}`: it includes `from` but not
`until`, which is 2200-01-01 if it's left out. The lists of cases, comparisons and appeals take
`?limit=`, and `?from=` with the previous page's `next`.

| Who | Route | Body |
|-|-|-|
| Anyone | `POST /join`, `POST /login` | `name`, `password` |
| Signed in | `GET /me`, `POST /logout` | |
| | `POST /password` | `password`, `new_password` |
| Admin | `PUT`, `DELETE /staff/:account` | `role`: clerk, supervisor, manager or director |
| | `PUT /policy` | `back_billing_months`, `supervisor_limit`, `manager_limit`, `appeal_days` |
| | `PUT /tariffs/:id` | `prices`: each `from`, `daily_charge`, `tiers` of `above` and `price` |
| Clerk | `PUT /customers/:id` | `name`, and optionally `member`, their account's id |
| | `PUT /premises/:id` | `address` |
| | `POST /premises/:id/tenancies`, and `PUT`, `DELETE` on `…/tenancies/:from` | `customer`, `tariff`, `period` |
| | `POST /premises/:id/tenancies/:from/bills` | `bills`: each `period`, `usage`, `amount` |
| | `DELETE /premises/:id/bills/:from` | |
| | `POST /meters` | `id`, `premises`, `readings`: each `date`, `value` |
| | `POST /meters/:id/readings` | `readings`. Either route takes `is_removed` with a final one |
| | `POST /cases` | `evidence` for staff, `explanation` for customers, `corrections` |
| Another clerk | `POST /cases/:id/verify` | optionally `note` |
| A manager of its level or above | `POST /cases/:id/approve` | optionally `note` |
| Any staff | `POST /cases/:id/reject` | `note` |
| A manager who didn't sign the case (a supervisor only at that level) | `POST /cases/:id/comparisons/:customer/decision` | `outcome`: denied or upheld, `note` for the customer, and if upheld `corrected_by`, a later case that refunded those days |
| Staff or admin | `GET /staff`, `/policy`, `/tariffs/:id`, `/customers/:id`, `/premises/:id`, `/meters/:id`, `/cases?status=`, `/cases/:id`, `/cases/:id/comparisons/:customer`, `/appeals` | |
| Customer | `GET /me/comparisons`, `GET /me/comparisons/:case` | |
| | `POST /me/comparisons/:case/appeal` | `reason` |

A correction's `type` is `assignment` (with `meter`, `premises` and `period`), `reading` (`meter`,
`date` and `value`), `remove_reading` (`meter` and `date`), `tenancy` (`premises`, `period`, `customer`
and `tariff`) or `vacancy` (`premises` and `period`).

The last two cut a bill into pieces wherever its customer or tariff changes. The billed customer's
line has the whole bill `before`, and the earliest piece that they keep `after`. Every other piece
with a tenant is a new line, from zero. `GET /premises/:id` then has the pieces among their tenancies'
`bills`, with their figures in `now`. Nothing was issued for a piece, so its own `usage` and `amount`
are zero. Once there are any, it also has `vacant`, the pieces with no tenant, and `replaced`: each
`bill` that was cut or moved, with its `customer`, its `tariff` and the case that it was `replaced_by`.

The pieces that a customer keeps of their bill meet the limit together, so read those lines as one,
though the case's `refunds` and `charges` add up each line by itself.

What they'd been charged for the bill is divided among the pieces in proportion to what each one's true
usage costs on the bill's old tariff. No piece takes more than it now costs, and what doesn't fit goes
to the latest with room. Any new charge goes on the pieces whose cost rose, latest first. The rest of
each piece's cost is its `written_off`. Later cases take each piece as a bill of its own.

A case's `usage` reconciles it with the meters: `recorded` adds up to `rebuilt` (on its lines),
`vacant` (no tenant) and `elsewhere` (on tenants' other days, billed or not). Its `size` adds up how
wrong each line was, up or down, before the limit. Its `approval_level` also counts its related
cases: those at the same premises that were approved from 90 days before it was opened. Until an admin
sets the policy, the limit is 12 months, a supervisor approves up to 500.00, a manager up to 5,000.00,
and customers have 30 days to appeal.

A case's `status` is `open`, `verified`, `approved`, `applied` or `rejected`. Verifying one that has no
`customers` makes its corrections at once, and leaves it `applied`, which is final. Its
`needs_approval` is false while it's open and once it's applied, and is true of every other case. A
case with a line always takes a manager, even if every `net` is 0.00 (NOTES.md says why).

Verifying or approving gets 409 `out_of_date` if the case's figures have changed since it was opened, or
any tenancy, assignment or reading that it would replace. Reject it, and open a new one.

## How sure it is
The proofs are about calls that finish, and take the word of Stet's store for how tables work.
They tell accounts apart and not people, so one person with two accounts counts as two.

A *line* is one row of a customer's comparison. Its *piece* is the days that it charges for: a whole
bill, or part of one that the case cuts. The *cutoff* is the oldest day inside the limit on charging.
A *notice* lets a customer see a comparison, and holds their appeal. In the rules on refunds and the
limit, a *bill* is a customer's lines of their own bill together, or any other line by itself. That each
later piece is listed after its bill's first line is checked on every call.

**Proved of every case,** from the stored records to its comparisons:
- Its corrections are made as stated, and every recorded bill with a day whose usage, customer or
  tariff they change is rebuilt, just once. Between two readings, a meter runs evenly.
- For each such bill, the billed customer has a line that starts from its current figures, and each
  true tenant has a line for their piece. Any other line for that bill starts from zero. No day
  is charged for on two lines.
- Each line's piece lies inside its customer's true tenancy, and has the usage of its own days, from
  all the meters that served those premises. Its tiers add up to that usage.
- The usage on the lines, the vacant days and the other days adds up exactly to what the
  case's meters recorded. The vacant usage is just what they recorded with no tenant. The other days
  are counted from the meters, and not from their bills. So it's only tested that an address's bills
  still add up afterward, and that the case finds the estimated bills that it has to rebuild too.
- Its cutoff is the policy's number of months before the day that it was opened.
- A bill whose cost falls is refunded in full, however old it is, except for what an earlier case
  wrote off it. No bill moves the wrong way, or further than it was wrong. So no case charges more for
  one than its cost has risen, or refunds more than it was too high, however it's cut.
- A customer's net is whichever is better for them: all their bills' changes, or just the part of
  those from the cutoff on. A bill's part is never worse for them than sharing each line's change
  evenly over its days, unless that would refund more than the bill is due. It's only tested that it's
  better when just the older days were wrong, and that an estimate's supplied readings count as
  on record.
- Its size is the sum of every line's error, up or down, so it's at least what each bill is refunded
  or charged, all added up. Its approval level follows that size plus the size of each related case,
  counted once.
- When it's verified, and again when it's approved, its figures and comparisons are what the records
  then come to. Whatever its corrections replace is as it was when it was opened, unless an earlier
  release opened it. Both hold because they're worked out again and checked on every such call. It's
  only tested that no other change holds a case up.
- It's only verified or approved through the 30th day after it was opened, by the times on its
  signatures. That those are the clock's is only tested.
- An approved case bears the signatures of two different clerks, and of a third account whose role
  is at least its level. Approving it saves its corrected meters.
- An appeal is decided by a manager or a director who didn't sign the case, or by such a supervisor
  if the case has that level. That the route checks the real caller against the right case is only
  tested.
- Verifying a case with no lines applies it. Verifying any other only adds the signature. An applied
  case bears the signatures of two different clerks, and no other.

**Proved of dividing a cut bill's charge:** the pieces carry just what was settled for the bill. If they
all went back to the old tariff, then before the limit is applied again, the customer would be refunded
no more than the case charged, or else just down to what the pieces then cost. It's only tested that
their costs on the old tariff are right, that the shares are as described above, and what a real second
case pays out. Nothing is proved of longer runs of cases, and NOTES.md has one that can still collect
some of a write-off.

These proofs also stop short of prices: what a bill's usage costs under its tenancy's tariff is only
tested. So is that a sound case is accepted, that one with missing or backward readings is refused,
and that a case rebuilds no more bills than it has to. It's also only tested that a corrected tenancy
joins its neighbors, and that the billed customer's first line has their earliest piece.

**Proved of every route,** including any that's added later:
- The change that approves a case corrects each of its customers' bills as their comparison shows,
  gives each a notice, and changes no other bill. It gives each day to the customer and tariff that
  its corrections say, and leaves the rest with whoever had them.
- After it the same days are billed as before, each on a bill in that day's tenancy or on a vacant
  piece. Each bill that it cuts or moves stays on record as it stood, with its customer and tariff.
- Only an open case with no comparisons is ever applied. That change makes all of its corrections, and
  leaves other readings as they were, and other days with the meters and tenants that had them. Every
  bill and vacant piece stays just as it was, with the same customer and tariff, so nobody owes more
  or less.
- No change but an approval moves a recorded bill to another customer or tariff, makes, alters or
  removes a correction to a bill, or changes the vacant pieces or the replaced bills. But one clerk
  can take out a bill that no case has corrected, and record it again with any customer, tariff or
  amount. That leaves no record of the old one.
- A new notice's last day to appeal is the policy's number of days after its case's approval, and
  never changes. Once lodged, an appeal stays on record as it was, and is decided at most once.
- An appeal is only upheld by an approved case that refunds the customer, counting just the lines
  that share a day with an appealed one. It's only tested that this has to be a later case, and that
  any such case will do.
- Each customer in an approved case has a notice of it, and there are no other notices. That's true
  of a new store and kept by every change, but isn't checked of data that's loaded.
- A case only gains signatures, each its signer's own, in their real role. Its figures, its
  comparisons and its record of what it would replace never change, and nor does anything in it once
  it's approved, applied or rejected.
- Only an admin changes staff, tariffs or the policy. Only a clerk, or an approval, changes the records.
- Nobody signs a case whose corrections name their own premises, meter or customer, or decides its
  appeals. Outside an approval, nobody changes the tenancies, bills, meters or readings of their own
  premises, or gives themselves a tenancy. That only covers staff while their account is linked to
  their customer. Another clerk can remove that link, and it's only tested that nobody can remove
  their own.

That the store saves a change whole or not at all, through races, crashes and disk faults, is only
tested.

**Proved of the three `/me/comparisons` routes,** given that rule about notices:
- Nothing that they reply or refuse depends on another customer's comparison, on one that isn't
  approved, or on any part of a case but its explanation and cutoff. A comparison or an appeal doesn't
  depend on anyone else's appeal, and each entry in the list is from the customer's own notice.
- A customer in an approved case can see their comparison. They can appeal it once, through the
  notice's last day.

Here the customer is whichever account is linked to them, and a clerk can link any account, even their
own. The proofs cover the functions in src/routes/own.stet. It's only tested that the routes pass them
the real caller, that others' appeals don't affect the list's paging, and that customers are kept out
of the staff's routes. A case's id shows when it was opened.

**Checked on every change, and not proved:** no two tenancies, bills or vacant pieces of one address
share a day, no bill leaves its tenancy, no tenancy has a day of a vacant piece, only approving or
applying a case corrects a meter, and an approval changes nothing at the approver's own premises.

**Only tested:** prices and rounding, and which cases are refused, both against a slow model too.
That model also checks every tenancy, bill, line, reconciliation and level through six cases in a row.
It's only tested that counting related cases stops a split error in the meters from getting a lower
approver. A split correction to a tenancy can still get one (NOTES.md). It's also only tested that a
case can't have a line for its opener without naming their premises, meter or customer.
The rest of the API is only tested too, including how figures are shown.
