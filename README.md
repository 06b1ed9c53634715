# Corrected Utility Bills
This is an HTTP service for a utility's billing office. It rebuilds past bills after a meter was
misread, two meters were crossed, or the wrong tenant or tariff was on record.

Clerks record the premises, tenancies, meter readings and the bills that were issued. When one of them
finds a mistake, they open a *case* with the true facts. The service shares the usage out again, prices
it under each day's tariff, and applies the utility's limit on charging for the past. A second clerk
verifies the case, and a manager approves it for all of its customers at once. Each customer then gets a
*comparison* of their old and new bills, which they can appeal.

The service only works out refunds and charges. It doesn't collect or pay them, and it sends no mail.

## Running it
    stet build
    ADMIN_NAME=root ADMIN_PASSWORD='a long secret' tmp/main

It listens on `HOST` and `PORT` (127.0.0.1:8080), and keeps its data in `DATA` (data/). The first
start creates the admin.

## An example
Ann and Bo paid for each other's meters last month. Start the service as above, with no data yet, and
run this in another terminal. It needs bash, curl, jq and GNU date.

```bash
call() { curl -fsS -X "$2" "127.0.0.1:8080$3" -H "Authorization: Bearer $1" ${4:+--json "$4"}; }
record() { call "$@" > /dev/null; }
enter() { curl -fsS "127.0.0.1:8080/$1" -d "name=$2&password=a+long+secret" | jq -r .token; }
id() { call "$1" GET /me | jq -r .id; }

# The admin appoints two clerks and a supervisor, and sets a tariff.
admin=$(enter login root)
clara=$(enter join clara) carl=$(enter join carl) sue=$(enter join sue)
ann=$(enter join ann) bo=$(enter join bo)
record $admin PUT /staff/$(id $clara) '{"role": "clerk"}'
record $admin PUT /staff/$(id $carl) '{"role": "clerk"}'
record $admin PUT /staff/$(id $sue) '{"role": "supervisor"}'
record $admin PUT /tariffs/home '{"prices": [{"from": "2020-01-01", "daily_charge": 0.5,
  "tiers": [{"above": 0, "price": 0.1}, {"above": 300, "price": 0.2}]}]}'

# Clara records the two flats as they were billed.
from=$(date -u -d '30 days ago' +%F) until=$(date -u +%F)
flat() {  # the flat, its customer, their token, and the usage and amount that they were billed
  record $clara PUT /customers/$2 '{"name": "'$2'", "member": "'$(id $3)'"}'
  record $clara PUT /premises/$1 '{"address": "'$1' High Street"}'
  record $clara POST /premises/$1/tenancies \
    '{"customer": "'$2'", "tariff": "home", "period": {"from": "'$from'"}}'
  record $clara POST /premises/$1/tenancies/$from/bills \
    '{"bills": [{"period": {"from": "'$from'", "until": "'$until'"}, "usage": '$4', "amount": '$5'}]}'
  record $clara POST /meters '{"id": "M-'$1'", "premises": "'$1'",
    "readings": [{"date": "'$from'", "value": 0}, {"date": "'$until'", "value": '$4'}]}'
}
flat 1A ann $ann 400 65.00
flat 1B bo $bo 100 25.00

# Clara opens a case, Carl verifies it and Sue approves it. Ann reads her comparison, and Bo appeals.
case=$(call $clara POST /cases '{"evidence": "The plumber traced both pipes.",
  "explanation": "Your meter was crossed with another.", "corrections": [
  {"type": "assignment", "meter": "M-1A", "premises": "1B", "period": {"from": "'$from'"}},
  {"type": "assignment", "meter": "M-1B", "premises": "1A", "period": {"from": "'$from'"}}]}' | jq -r .id)
call $carl POST /cases/$case/verify '{}' | jq '.size + 0'
call $sue POST /cases/$case/approve '{}' | jq .status
call $ann GET /me/comparisons/$case | jq '.net + 0'
call $bo POST /me/comparisons/$case/appeal '{"reason": "I was away."}' | jq .appeal.status
```

It prints four lines:

    80
    "approved"
    -40
    "pending"

Ann is refunded 40.00 and Bo is charged 40.00. The case's size is 80.00, because refunds and charges
never cancel each other when the service decides who has to approve.

## How a case works
**Corrections.** A correction's `type` is `assignment` (with `meter`, `premises` and `period`),
`reading` (`meter`, `date` and `value`), `remove_reading` (`meter` and `date`), `tenancy` (`premises`,
`period`, `customer` and `tariff`) or `vacancy` (`premises` and `period`).

**Usage.** Between two readings, a meter is taken to have run evenly. A case's `usage` shows where the
`recorded` units went. They add up to `rebuilt` (on its bills), `vacant` (with no tenant, and charged to
nobody) and `elsewhere` (on tenants' other days, billed or not).

**The limit.** The *cutoff* is the oldest day that a case may charge for, and counts back from the day
that it's opened. Older undercharges are written off. Refunds go back any distance.

**Lines and pieces.** A comparison has a *line* for each rebuilt bill, with its figures `before` and
`after`. A bill is cut into *pieces* wherever its customer or tariff changes. The billed customer's
line then has the whole bill `before`, and the earliest piece that they keep `after`, or zero. Every
other piece with a tenant is a new line, from zero. Read a customer's lines of one bill together, though
the case's `refunds` and `charges` add up each line by itself.

`GET /premises/:id` lists the pieces among their tenancies' `bills`, with their figures in `now`. Nothing
was issued for a piece, so its own `usage` and `amount` are zero. Once there are any, the reply also has
`vacant`, the pieces with no tenant, and `replaced`, which has each `bill` that was cut or moved, with
its `customer`, its `tariff` and the case that it was `replaced_by`.

**Approval.** A case's `size` adds up how wrong each line was, up or down, before the limit. Its
`approval_level` also counts its *related cases*, which were approved at the same premises in the last
90 days. Until an admin sets the policy, the limit is 12 months, a supervisor approves up to 500.00, a
manager up to 5,000.00 and a director the rest, and customers have 30 days from the approval to appeal.

**Status.** A case is `open`, `verified`, `approved`, `applied` or `rejected`. One that has no lines, as
when a reading is put right before it's billed, needs no manager. Verifying it makes its corrections at
once and leaves it `applied`, which is final.

A case may be verified and approved through the 30th day after it was opened. Either step gets 409
`out_of_date` if its figures have changed since it was opened, or if any tenancy, assignment or reading that it
would replace has. Reject it, and open a new one.

## Routes
Bodies are JSON, and a refusal is `{"error": CODE, "message": …}`. A write may be repeated safely
with the same `Idempotency-Key` header. A period is `{"from", "until"}`: it includes `from` but not
`until`, which is 2200-01-01 if it's left out. The lists of cases, comparisons and appeals take
`?limit=`, from 1 to 200, and `?from=` with the previous page's `next`.

| Who | Route | Body |
|-|-|-|
| Anyone | `POST /join`, `POST /login` | `name`, `password` |
| Signed in | `GET /me`, `POST /logout` | |
| | `POST /password` | `password`, `new_password` |
| Admin | `PUT`, `DELETE /staff/:account` | `role`: clerk, supervisor, manager or director |
| | `PUT /policy` | `back_billing_months`, `supervisor_limit`, `manager_limit`, `appeal_days` |
| | `PUT /tariffs/:id` | `prices`: each `from`, `daily_charge`, `tiers` of `above` and `price` |
| Clerk | `PUT /customers/:id` | `name`, and optionally `member`, their account's id |
| | `PUT /premises/:id` | `address` |
| | `POST /premises/:id/tenancies`, and `PUT`, `DELETE` on `…/tenancies/:from` | `customer`, `tariff`, `period` |
| | `POST /premises/:id/tenancies/:from/bills` | `bills`: each `period`, `usage`, `amount` |
| | `DELETE /premises/:id/bills/:from` | |
| | `POST /meters` | `id`, `premises`, `readings`: each `date`, `value` |
| | `POST /meters/:id/readings` | `readings`. Either route takes `is_removed` with a final one |
| | `POST /cases` | `evidence` for staff, `explanation` for customers, `corrections` |
| Another clerk | `POST /cases/:id/verify` | optionally `note` |
| A manager of its level or above | `POST /cases/:id/approve` | optionally `note` |
| Any staff | `POST /cases/:id/reject` | `note` |
| A manager who didn't sign the case (a supervisor only at that level) | `POST /cases/:id/comparisons/:customer/decision` | `outcome`: denied or upheld, `note` for the customer, and if upheld `corrected_by`, a later case that refunded those days |
| Staff or admin | `GET /staff`, `/policy`, `/tariffs/:id`, `/customers/:id`, `/premises/:id`, `/meters/:id`, `/cases?status=`, `/cases/:id`, `/cases/:id/comparisons/:customer`, `/appeals` | |
| Customer | `GET /me/comparisons`, `GET /me/comparisons/:case` | |
| | `POST /me/comparisons/:case/appeal` | `reason` |

NOTES.md has the finer rules, and those that must always hold.

## Known limits
- **Renaming a customer without `member` unlinks their account.** They lose sight of their comparisons
  while their time to appeal runs on. If they're staff, they can then change their own premises' records.
- **A write-off can swallow a later refund.** If some of a bill was written off, and a later case gives
  some of its days to another tenant, that tenant is charged and the first may get nothing back.
- **A mistaken refund for old days can't be taken back,** since the limit writes off the charge that
  would undo it.
- **Undoing a wrong tenant doesn't restore the bill.** Its pieces keep their own tiers, and may cost more.
- **One clerk can change some things alone.** She can take out a bill that no case has corrected, and
  record it again with any customer, tariff or amount, which leaves no record of the old one. She can
  record a meter with past readings, or mark one as removed. That changes what the next case charges,
  and no route takes it back. She can also link her own account to a customer, and so read their
  comparisons and use up their appeal.
- **An admin can approve any amount,** by appointing himself or raising the policy's limits. If he edits
  a tariff's past prices, the next case on those bills charges or refunds the difference.
- **Any refund will uphold an appeal,** however small, and even if it came before the appeal was lodged.
- **Half of a swap is applied if its days aren't billed yet,** which leaves a tenant with no meter.
- **The service tells accounts apart, and not people.** The admin has to give each person only one job,
  and staff who are customers have to be linked by their staff account.

## What is proved
`stet prove` shows that these hold for every input. The proofs are about calls that finish, and take the
word of Stet's store for how its tables work.

In every case:
- The corrections are made as stated. Every recorded bill with a day whose usage, customer or tariff
  they change is rebuilt, just once.
- Each line charges only for days in its customer's true tenancy, and has the usage that the meters
  recorded there on those days. No day is charged for on two lines.
- The usage on the lines, the vacant days and the other days adds up exactly to what the meters recorded.
- The cutoff follows the policy. A customer's net is whichever is better for them: all their bills'
  changes, or just the part of those from the cutoff on. That part is never worse for them than a share
  by days, unless that would refund more than the bill is due.
- A bill whose cost falls is refunded in full, except for what an earlier case wrote off it. No bill
  moves the wrong way, or further than it was wrong, counting the pieces that its customer keeps as one.
- Those pieces carry just what was settled for their bill. If they all went back to the old tariff, then
  before the limit is applied again, the customer would be refunded no more than the case charged, or
  else just down to what the pieces then cost.
- The size is the sum of every line's error, and the approval level follows that plus the sizes of the
  related cases.
- An approved case was signed by two different clerks, and by a third account of at least its level. An
  applied one has no lines, and was signed by two different clerks. Both were signed within the 30 days.
- An appeal is decided by a manager or a director who didn't sign the case, or by such a supervisor if
  the case has that level.

On every route, including any that's added later:
- An approval corrects each customer's bills as their comparison shows, lets each of them see it, and
  changes no other bill. The same days are billed afterward, and each bill that it cuts or moves stays
  on record.
- Applying a case makes all of its corrections, and changes no bill. Only an approval corrects a bill,
  or moves one to another customer or tariff. That doesn't stop a clerk from taking out an uncorrected
  bill and recording a new one.
- A case only gains signatures, each from its signer in their real role. Its figures and comparisons
  never change.
- The last day to appeal follows the policy, and never changes. An appeal stays on record and is decided
  at most once. It's only upheld by an approved case that refunds the customer for the appealed bills.
- Only an admin changes staff, tariffs or the policy. Only a clerk, or an approval, changes the records.
- Nobody whose account is linked to a customer signs a case that names their own premises, meter or
  customer, or decides its appeals. Outside an approval, they never change their own premises' tenancies,
  bills, meters or readings.

For customers, in the functions behind the `/me/comparisons` routes:
- What they're told never depends on another customer's comparison, on one that isn't approved, or on
  any part of a case but its explanation and cutoff. A comparison never depends on anyone else's appeal.
- A customer in an approved case can see their comparison, and can appeal it once, through its last day.

Those two rely on each approved case having been shown to just its customers. That's proved of a new
store and of every change to it, but isn't checked of data that's loaded. A case's id does show when it
was opened.

## What is checked as it runs
The service tests these on every call that could break them, and saves nothing if one fails.
- A case that's verified or approved still comes to the same figures and comparisons. What it would
  replace is as it was when it was opened, unless an earlier release opened it.
- No two tenancies, bills or vacant pieces of one address share a day. No bill leaves its tenancy, and
  no tenancy has a day of a vacant piece.
- Each later piece that a customer keeps is settled with the first line of its bill.
- Only approving or applying a case corrects a meter.
- An approval changes nothing at the approver's own premises.

## What is only tested
`stet test --scripts` runs the tests. They call the real server through races, crashes and disk faults,
and compare runs of six cases with a slow model. Only they cover the following.
- They check prices and rounding, including what a piece would cost on its old tariff.
- They check which cases are accepted or refused, that a case finds the estimated bills that go with it
  and rebuilds no others, and that an address's bills still add up afterward.
- They check how much of a bill that straddles the cutoff is recent, where that's less than its share by
  days, and that readings supplied for an estimate count as on record.
- They check how a cut bill's charge is shared among its pieces, what later cases then charge or pay
  out, and that a corrected tenancy joins its neighbors.
- They check that splitting an error in the meters doesn't lower its approver, and that a waiting case
  is only held up when it should be.
- They check that the routes use the real caller and the real clock, that customers are kept out of the
  staff's routes, and that nobody unlinks their own account or opens a case with a line of their own.
- They check that an appeal's route uses the right case, and that the case which upholds it came later.
- They check that the store saves a change whole or not at all.
- They check the rest of the API, including paging and how figures are shown.
