# Notes

## Open questions about the spec
- **Should a supplied reading count as on record if the bill wasn't an estimate?** The ticket on five
  faults says that a missing opening or closing reading should. But where the stored readings already
  give exactly the bill's usage, the change has dates. Dividing it by days would then charge for days
  before the cutoff, against rule 3. So for such a bill it's limited like any other correction.
- **Should a write-off remember a refund that it swallowed?** The ticket has pieces meet one as the uncut
  bill would, so it can swallow the refund for a cheaper tariff on recent days. Putting those days back
  on the old tariff is then charged like any rise, and the two cases together collect some of the
  write-off, against rule 15. On the bill of the ticket's case 7, with 300.00 written off December, `low`
  from 1 February refunds nothing, and undoing it charges 140.00.
- **Should a cut bill's size be that of its lines?** It is, so a tenancy's correction that's split in two
  can have a smaller size in all, and a lower approver, against rule 4. REVIEWS.md has an example. The
  ticket on five faults says that sizes and levels stay as they are.

## Rules that must always hold
1. The usage on a case's lines, the vacant days and the other days adds up exactly to what the meters
   recorded.
2. Nobody pays for a day outside their tenancy, and no day at an address is billed twice.
3. Nobody is asked to pay more for days older than the utility's limit, and the limit never
   leaves a customer worse off, except that no bill is refunded more than it was too high as a whole.
4. The approval that a case needs follows the total size of its corrections. Refunds and charges never
   cancel each other, and splitting an error into several cases at the same premises within 90 days
   never lowers who has to approve the last of them.
5. A bill is corrected only by a case that one clerk opened, a second verified, and a third person
   approved with enough authority, on the figures that all three saw.
6. A case takes effect for all of its customers or for none, and only once.
7. A customer sees only their own comparison, only after approval, and can appeal it.
8. No member of staff changes the records of their own premises, or signs a case about them.
9. Once lodged, an appeal stays on record and is decided at most once, and it's upheld only by a case
   that refunded that customer.
10. No case loses or doubles a billed day. Each is on exactly one current bill, its true tenant's, or
    else is vacant and charged to nobody.
11. A bill's days pass to another customer or tariff only through an approved case, and what was
    issued stays on record.
12. An applied case has made all of its corrections, just once, and two different clerks have signed it.
13. Applying a case never changes what any customer owes in all.
14. A case never replaces a tenancy, an assignment or a reading that has changed since it was opened.
15. Changing the tariff for part of a bill never collects what the limit wrote off it, and undoing the
    change never pays that out.
16. No bill, taken with all the pieces that its customer keeps, is refunded more than it was too high.

## Other rules that a user would notice
- A reading is for the start of its day, in whole units up to 999,999,999. Dates are in UTC, from 1970.
- Between two readings a meter is taken to have run evenly. A meter that rolls over has to be entered
  as if it had kept counting.
- A reading may be lower than the one before, and a recorded bill may be negative, since that's how a
  misreading looks. A case is refused if a meter would still run backward on a day that it rebuilds,
  or next to a reading that it sets.
- A case is refused if a rebuilt day has no meter with readings around it, or has one that's neither
  been read since nor removed. So half of a swap is refused. Premises may have several meters.
- A case rebuilds the whole of every recorded bill that has a day its corrections touch. It compares
  with what was recorded as billed, so it also corrects any other error in those bills.
- Bills at one address with no reading between them are estimates that make up for each other. If a
  case touches one, it also rebuilds the rest whose usage isn't what the meters give, whoever's they
  are. Those need readings around them, like any rebuilt bill.
- Usage on vacant days is charged to nobody. Days that have no recorded bill get none.
- A `tenancy` or a `vacancy` touches every day of its period. Two that share a day at one premises
  get 400 `corrections_clash`. An unknown name gets 409 `unknown_premises`, `unknown_customer` or
  `unknown_tariff`.
- When their case is approved or applied, they replace what's then on record for just those days. A
  corrected tenancy joins any that it adjoins with the same customer and tariff. Other tenancies that
  adjoin stay apart.
- A touched bill is cut wherever its customer or tariff now changes, and each piece is priced as a
  bill of its own. The billed customer's line has the bill's `period` and `before`, and the `after` of
  the earliest piece that they keep, or zero. Every other piece with a tenant is a new line, from zero.
- Someone who keeps none of a bill that stood below zero keeps as much of that credit as the limit
  writes off, so their `after.charged` may stay below zero.
- Each line counts as a bill for `size`, related cases and the 12,000 bills.
- Pieces are corrected bills, and are never merged or taken out. A vacant one has no line until a case
  gives it a tenant. A case that touches it still needs readings around it, counts its usage as
  `vacant`, and rebuilds the estimates that go with it.
- Outside a case, giving a tenancy any day of a vacant piece gets 409 `bill_corrected`, ahead of any
  other 409.
- A tier's `above` is in units per 30 days. It's scaled to the period and rounded down. A bill is
  split where prices change, and each part has its own tiers.
- Each line of a bill is rounded to the nearest cent, half up. There's one currency, and no tax or
  interest. A price has up to six places, and is at most 1,000.
- Of a change to a bill that straddles the limit, the part inside it is whichever is better for the
  customer: those days' share by days, or what correcting only those days would come to. An error that
  has no dates, such as a wrong amount, is divided by days in both. An odd cent goes to the customer.
- If the stored readings don't reach both ends of that bill, or don't give its usage, it's an estimate.
  An opening or closing reading that the case supplies for it then counts as on record already. Those
  are each meter's nearest readings that aren't inside the bill, or else its first or last.
- Where a bill is cut, that choice is made for the billed customer's lines of it together, and for
  each of anyone else's by itself. Their pieces also meet an earlier write-off together, as the uncut
  bill would at their total cost.
- The limit counts from the day that a case is opened. It only limits charges, so refunds go back any
  distance.
- Within one case, a customer's old undercharges are set against their old overcharges, and never
  against another bill's refund for days inside the limit.
- What the limit wrote off stays written off in later cases. If the bill's cost later falls, the
  customer is refunded first, down to the least that they were ever charged for it. For a piece of
  someone else's bill, that's zero.
- The pieces that a customer keeps divide that least as README.md divides what was charged. But a piece
  whose dearer tariff isn't charged in full, in that case or a later one, starts again from what it had
  been charged. So undoing the change refunds no more than it added.
- In those divisions, a piece that the old tariff has no prices for goes by its new cost, and pieces
  that all cost nothing share evenly. Pieces that an earlier release left keep their figures, so undoing
  the case that cut them can still pay out its write-off.
- That least is among a case's figures, though it isn't shown. So a waiting case that cuts a bill, and
  that an earlier release opened, may be `out_of_date` even though it would show the same amounts.
- A case's level follows its own `size` plus those of its related cases, each counted once. A related
  case rebuilt a bill at premises where this one rebuilds one, and was approved on or after the 90th
  day before this one was opened. Its whole size counts, even if some of that was at other premises.
- A case can't be edited. If the records, the policy or a related case change its figures or its
  level, it gets 409 `out_of_date`, and has to be rejected and opened again. Of two cases that change
  the same bill, that happens to the one that isn't approved first. If it can no longer be worked out
  at all, it gets the refusal that a new case would, such as `no_such_reading`.
- A case also gets `out_of_date`, after any other refusal, if what a correction would replace isn't as
  it was at the opening: who holds each of its days and on which tariff, where its meter is on each,
  or its date's reading or lack of one. A change that has been undone doesn't count, and nor does
  dividing a tenancy. A case from a release that didn't record those is only held to its figures.
- A case may be verified and approved through the 30th day after it was opened. Later it gets 409
  `expired`, and can only be rejected. It's listed as open or verified until then.
- Verifying a case that has no lines makes its corrections at once, even if it touches a vacant piece.
  It's then `applied`, has no `approved`, and is as final as an approved one. One that an earlier
  release left `verified` still waits for its approval.
- A case with any line needs approval, even if every net is 0.00. A refund may have canceled a charge,
  and even a bill that comes out the same becomes a corrected one, with a comparison to appeal.
- `needs_approval` is false for an applied case, and for an open one that has no lines. Like the
  figures, it goes by the case as it was opened, so it stays false if that expires or is out of date.
- Someone's own premises are those where the customer that their account is linked to has any tenancy,
  even one that's over or yet to begin, but not one that a case has removed. Their own meters are
  those ever assigned there, even if a case has since replaced that assignment.
- A clerk gets 403 `own_record` for changing those premises' tenancies, bills, meters or readings, and
  for editing their own customer or giving it a tenancy. They may still reword the address.
- Opening, verifying, approving or rejecting a case whose corrections name one's own premises, meters
  or customer, or deciding its appeals, gets 403 `own_bills`, even where nothing has been billed.
- The service tells accounts apart and not people, so the admin has to give each person only one job,
  and staff who are customers have to be linked by their staff account.
- An account has no rights until an admin appoints it or a clerk links it to a customer. Someone who
  forgets their password makes a new account, and has that appointed or linked.
- Changing the tariff of a tenancy that has bills gets 409 `has_bills`. The clerk ends it and starts
  another, or opens a case. A case prices bills by their tariff as it stands, so an admin who edits
  its past prices still changes what they come to.
- A recorded bill may be taken out until a case has corrected it. Readings are only added at the end.
- A customer may appeal each comparison once, through its `appeal_by` day. The correction stands while
  the appeal is pending. The service sends no mail, so the utility has to tell customers to look.
- The time to appeal runs from the approval, whether or not the customer has an account.
- A supervisor decides appeals only against cases of a supervisor's level, and otherwise gets 403
  `above_authority`. A manager or a director may decide any.
- An upheld appeal moves no money by itself. It names a case that was approved after the appealed one,
  and whose lines for that customer add up to a refund, or else it gets 409 `no_remedy`. Only the
  lines that share a day, at the same premises, with an appealed line count, either way.
- A case may have 1,000 corrections, involve 100 meters and rebuild 12,000 bills. A tariff may have
  1,000 sets of prices with 10 tiers each, and a request's body 1 MiB. A meter keeps every assignment
  that it's been given, and after several thousand, its cases may get 422 `over_cpu`. So may those of
  premises with tens of thousands of pieces.
