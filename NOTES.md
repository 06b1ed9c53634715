# Notes

## Rules that must always hold
1. The usage on a case's lines, the vacant days and the other days adds up exactly to what the meters
   recorded.
2. Nobody pays for a day outside their tenancy, and no case loses or doubles a billed day. Each is on
   exactly one current bill, its true tenant's, or else is vacant and charged to nobody.
3. Nobody is asked to pay more for days older than the utility's limit. The limit never leaves a
   customer worse off, except that no bill, taken with all the pieces that its customer keeps, is
   refunded more than it was too high.
   - Exception: a price that was only wrong before the cutoff is partly charged, on a bill that
     straddles it. Like a wrong amount, it counts as an error with no dates, and is divided by days.
4. The approval that a case needs follows the total size of its corrections. Refunds and charges never
   cancel each other, and splitting an error into several cases at the same premises within 90 days
   never lowers who has to approve the last of them.
   - Exception: splitting a correction to a tenancy can lower its approver. A cut bill's size is that
     of its lines, and two cuts can come to less than one.
5. A bill is corrected, or its days pass to another customer or tariff, only by a case that one clerk
   opened, a second verified, and a third person approved with enough authority, on the figures that
   all three saw. What was issued stays on record.
   - Exception: until a case has corrected a bill, one clerk can take it out and record it again
     differently, which leaves no record of the old one.
6. A case takes effect whole or not at all, and only once: it makes all of its corrections, for all of
   its customers.
7. A case is only applied without approval if two different clerks have signed it, and it changes
   nothing that any customer owes.
8. A case never replaces a tenancy, an assignment or a reading that has changed since it was opened.
   - Exception: a case from a release that didn't record those is only held to its figures.
9. Changing the tariff for part of a bill never collects what the limit wrote off it, and undoing the
   change never pays that out.
   - Exception: undoing a cheaper tariff can collect some of a write-off. The write-off swallows the
     refund for the cheaper days, and putting them back is then charged like any rise.
   - Exception: undoing a dearer tariff on a whole issued bill can pay some out, since that bill is
     refunded down to the least that was ever charged for it. So can undoing a cut that an earlier
     release made, since its pieces keep their figures.
10. A customer sees only their own comparison, only after approval, and can appeal it.
    - Exception: the customer is whichever account a clerk has linked to them, even the clerk's own.
11. Once lodged, an appeal stays on record and is decided at most once, and it's upheld only by a case
    that refunded that customer.
12. No member of staff changes the records of their own premises, or signs a case about them.
    - Exception: this only covers them while their staff account is linked to their customer, and they
      may always reword the address.

## Other rules that a user would notice
### Readings and prices
- A reading is for the start of its day, in whole units up to 999,999,999. Dates are in UTC, from 1970.
- Outside a case, readings are only added at the end. A meter that rolls over has to be entered as if
  it had kept counting. Premises may have several meters.
- A reading may be lower than the one before, and a recorded bill may be negative, since that's how a
  misreading looks.
- A tier's `above` is in units per 30 days. It's scaled to the period and rounded down. A bill is
  split where prices change, and each part has its own tiers.
- Each amount in a bill's calculation is rounded to the nearest cent, half up. There's one currency, and
  no tax or interest. A price has up to six places, and is at most 1,000.
- Changing the tariff of a tenancy that has bills gets 409 `has_bills`. The clerk ends it and starts
  another, or opens a case.

### What a case rebuilds
- A case rebuilds the whole of every recorded bill that has a day its corrections touch. It compares
  with what was recorded as billed, so it also corrects any other error in those bills.
- Bills at one address with no reading between them are estimates that make up for each other. If a
  case touches one, it also rebuilds the rest whose usage isn't what the meters give, whoever's they
  are. Days that have no recorded bill get none.
- A case is refused if a rebuilt day has no meter with readings around it, or has one that's neither
  been read since nor removed. So half of a swap is refused if its days are billed.
- It's also refused if a meter would still run backward on a day that it rebuilds, or next to a reading
  that it sets.
- A case may have 1,000 corrections, involve 100 meters and rebuild 12,000 bills, where each line counts
  as a bill. A tariff may have 1,000 sets of prices with 10 tiers each, and a request's body 1 MiB.
- A meter keeps every assignment that it's been given, and after several thousand, its cases may get
  422 `over_cpu`. So may those of premises with tens of thousands of pieces.

### Tenancies and pieces
- A `tenancy` or a `vacancy` touches every day of its period, and replaces what's on record for just
  those days. Two that share a day at one premises get 400 `corrections_clash`. An unknown name gets 409
  `unknown_premises`, `unknown_customer` or `unknown_tariff`.
- A corrected tenancy joins any that it adjoins with the same customer and tariff. Other tenancies that
  adjoin stay apart.
- Each piece is priced as a bill of its own, and later cases take it as one. Pieces count as corrected
  bills, and are never merged or taken out.
- A vacant piece has no line until a case gives it a tenant. A case that touches it still needs readings
  around it, counts its usage as `vacant`, and rebuilds the estimates that go with it.
- Outside a case, giving a tenancy any day of a vacant piece gets 409 `bill_corrected`, ahead of any
  other 409.

### The limit on charging
- Within one case, a customer's old undercharges are set against their old overcharges, and never
  against another bill's refund for days inside the limit.
- Of a change to a bill that straddles the cutoff, the part inside the limit is whichever is better for
  the customer: those days' share by days, or what correcting only those days would come to. An error
  that has no dates is divided by days in both. An odd cent goes to the customer.
- If the stored readings don't reach both ends of that bill, or don't give its usage, it's an estimate.
  An opening or closing reading that the case supplies for it then counts as on record already. Those
  are each meter's nearest readings that aren't inside the bill, or else its first or last. For any
  other bill, a supplied reading is limited like any other correction.
- What the limit wrote off stays written off in later cases. If the bill's cost later falls, the
  customer is refunded first, down to the least that they were ever charged for it. For a piece of
  someone else's bill, that's zero.
- Someone who keeps none of a bill that stood below zero keeps as much of that credit as the limit
  writes off, so their `after.charged` may stay below zero.
- The pieces that a customer keeps of their bill meet the limit, and any earlier write-off, as the uncut
  bill would at their total cost. Each piece of anyone else's bill meets the limit by itself.
- What the customer had been charged is divided among the pieces that they keep, in proportion to what
  each one's true usage costs on the bill's old tariff. No piece takes more than it now costs, and what
  doesn't fit goes to the latest with room. Any new charge goes on the pieces whose cost rose, latest
  first. The rest of each piece's cost is its `written_off`.
- The least that they were ever charged is divided in the same way. But a piece whose dearer tariff
  isn't charged in full, in that case or a later one, starts again from what it had been charged. So
  undoing the change refunds no more than it added. A corrected bill that was issued at 0 units and
  0.00 counts as a piece for this.
- In those divisions, a piece that the old tariff has no prices for goes by its new cost, and pieces
  that all cost nothing share evenly.

### Signing a case
- A related case rebuilt a bill at premises where this one rebuilds one, and was approved on or after
  the 90th day before this one was opened. Its whole size counts, even if some of that was at other
  premises.
- A case can't be edited. If the records, the policy or a related case change its figures or its
  level, it gets 409 `out_of_date`. Of two cases that change the same bill, that happens to the one that
  isn't approved first. If it can no longer be worked out at all, it gets the refusal that a new case
  would, such as `no_such_reading`.
- Its figures include the least that each bill was charged, which isn't shown. So a waiting case that
  cuts a bill, and that an earlier release opened, may be `out_of_date` with the same amounts.
- What a correction would replace is who holds each of its days and on which tariff, where its meter is
  on each, or its date's reading or lack of one. A change to that gets `out_of_date` after any other
  refusal. A change that has been undone doesn't count, and nor does dividing a tenancy.
- A case that has expired gets 409 `expired`, and can only be rejected. It's listed as open or verified
  until then.
- A case with no lines is applied even if it touches a vacant piece, and then has no `approved`. One
  that an earlier release left `verified` still waits for its approval.
- A case with any line needs approval, even if every net is 0.00. A refund may have canceled a charge,
  and even a bill that comes out the same becomes a corrected one, with a comparison to appeal.
- `needs_approval` is false for an applied case, and for an open one that has no lines, even if that has
  expired or is out of date. It's true of every other case.

### Accounts and staff
- An account has no rights until an admin appoints it or a clerk links it to a customer. Someone who
  forgets their password makes a new account, and has that appointed or linked.
- Someone's own premises are those where the customer that their account is linked to has any tenancy,
  even one that's over or yet to begin, but not one that a case has removed. Their own meters are
  those ever assigned there, even if a case has since replaced that assignment.
- A clerk gets 403 `own_record` for changing those premises' tenancies, bills, meters or readings, and
  for editing their own customer or giving it a tenancy.
- Opening, verifying, approving or rejecting a case whose corrections name one's own premises, meters
  or customer, or deciding its appeals, gets 403 `own_bills`, even where nothing has been billed.

### Appeals
- A customer may appeal each comparison once, through its `appeal_by` day. The correction stands while
  the appeal is pending.
- A supervisor who tries to decide an appeal against a case of a higher level gets 403
  `above_authority`.
- An upheld appeal moves no money by itself. It names a case that was approved after the appealed one,
  and whose lines for that customer add up to a refund, or else it gets 409 `no_remedy`. Only the
  lines that share a day, at the same premises, with an appealed line count, either way.
