# Reviews
Since these were written, the first review's three bugs and its fourth point for the owner have been
fixed, and so has the second review's first bug.

## 2027-01-08, at c0f1f16
Three bugs, all in how the limit on charging treats a bill that a case cuts into pieces.

### What I tried
All of it was on the built server. Apart from what's listed below, it gave the right answers.
- The limit where it meets cut bills, earlier write-offs and cases that undo each other.
- 4,900 random cases over 700 pairs of flats, of which 3,625 took effect. After each of those, a
  separate model checked every bill's usage and cost, the billed days and each customer's balance.
  It didn't check the limit.
- Strangers and customers on the staff's routes, misspelled fields, odd dates, amounts and text,
  paging, repeats with one `Idempotency-Key`, and a restart after `kill -9`.
- Verifying against a second verifier, a rejection and a new bill, and four approvals at once.
- 100 meters with 12,000 bills, 1,000 sets of prices, 20,000 readings and 8,000 assignments to a meter.
  No step of a case took a second. A comparison of 59 MB took 2.7 s.

I didn't move the clock, so I haven't tried expiry, the last day to appeal or the edge of the 90 days.

### Bugs
Each starts afresh, with the default policy. Cases are opened on 2027-01-08, so the cutoff is
2026-01-08, and each is verified and approved. The tariffs have one tier and no daily charge: `home`
is 1.00 a unit, `low` 0.50 and `dear` 1.50. Ann holds 1A on `home` from her first bill on.

**1. Cutting a bill collects what an earlier case wrote off.**
- Input: the meter reads 300 on 2025-09-01, 400 on 2025-10-01 and 800 on 2025-11-01. September's bill
  is 100 units and 100.00, and October's is 400 units and 400.00. One case sets the first reading to
  0, so September costs 400.00, and 300.00 of that is written off. A second gives Ann a `tenancy` on
  `low` from 2025-09-16.
- Right answer: the second case's net is -200.00, which is October's refund. September's cost only
  falls, to 300.00, and NOTES.md says "What the limit wrote off stays written off in later cases".
  With `low` from 2025-09-01, or from 2025-10-01, the program does give -200.00.
- What it did: the net is -100.00. September's second piece is charged 100.00, so Ann now pays 200.00
  for a month that's beyond the limit and stood at 100.00.

**2. A customer who was undercharged gets a refund, if a bill that straddles the cutoff is cut twice.**
- Input: the meter reads 0 on 2025-12-01, 930 on 2026-01-01 and 1520 on 2026-03-01. One bill covers
  all that, for 1520 units and 1,520.00. A case gives Ann a `tenancy` on `dear` from 2025-12-11 until
  2026-01-01.
- Right answer: the net is 0.00. The bill was 315.00 too low, all on days before the cutoff, so that's
  written off. NOTES.md takes a customer's lines of one bill together, and rule 3 says that no bill is
  refunded more than it was too high as a whole. With `dear` from 2025-12-01, the net is 0.00.
- What it did: the net is -184.89, from lines of -1,220.00, 515.11 and 520.00. She gets the same
  refund if the other tariff has just the prices of `home`, so that no day's cost changes.

**3. Undoing a case that cut a bill pays out what the limit wrote off.**
- Input: the meter reads 0 on 2025-09-01 and 300 on 2025-10-01, and that bill is 300 units and 300.00.
  One case gives Ann a `tenancy` on `dear` from 2025-09-01 until 2025-09-16. Its net is 0.00, since
  the extra 75.00 is written off. A second puts the same days back on `home`.
- Right answer: the second net is 0.00 too. Ann never paid the 75.00, and NOTES.md only refunds down
  to the least that she was ever charged for the bill. If both cases cover the whole month, it is 0.00.
- What it did: it refunds 75.00. Every fact is as it was at first, and she has paid 225.00 for 300.00.

### For the owner to decide
These follow README.md or NOTES.md, but could hurt someone. I saw each one.
1. **One clerk can move an issued bill, with no case and no record.** She takes out Ann's uncorrected
   bill, gives the tenancy to Bo on another tariff, and records the bill again. Nothing shows that it
   was Ann's, which defeats rules 5 and 11. While a bill is out, a case about its days is also applied
   with no manager.
2. **A clerk can use up a customer's appeal.** She links her own account to Ann and appeals. Once Ann
   is linked again, she gets 409 `already_appealed`. The appeal doesn't say which account lodged it.
3. **Renaming a customer without repeating `member` unlinks their account.** They lose their
   comparisons, and if they're staff, they can then change their own premises' bills. The time to
   appeal runs even while a customer has no account.
4. **A case with no lines silently overwrites newer facts.** One gives 1A to Bo from 16 November with
   no end. Before it's verified, a clerk records Cy's tenancy from 1 January. Verifying erases that
   tenancy, and keeps no record of it. An older case's reading likewise replaces one that a newer case
   has just applied.
5. **A write-off can swallow the refund for days that weren't the customer's.** Ann paid 310.00 for
   January 2026, and a case wrote off 500.00 more on its first week. A second gives Bo the days from
   the 16th. He's charged 160.00, and she gets nothing back. Without the first case she gets 160.00.
6. **Undoing a wrong tenant doesn't restore the bill,** since each piece keeps its own tiers. At 1.00
   up to 300 units and 2.00 above, Ann's 300.00 bill had 250 of its units in the first half of the
   month. After the second half went to Bo and came back, she owed 400.00.
7. **A case whose nets are all 0.00 still waits for a manager** if it has any line, even one that
   changes nothing. TICKET.md asks for those to be applied. This is the open question in NOTES.md.
8. **`needs_approval` stays false on a case that's out of date.** TICKET.md has it false only if
   verifying would apply the case.
9. **Half of a swap is applied if its days aren't billed yet,** which leaves a tenant with no meter.
10. **An admin who edits a tariff's past prices changes what the next case charges.** After the price
    was doubled, a case that only added a reading inside a 310.00 bill charged another 310.00.

## 2027-01-08, second review, at eace71e
Two more bugs: one in the limit on an estimated bill that isn't cut, and one in the approval level. The
code hasn't changed since the review above, so its bugs still stand.

### What I tried
I looked where that review didn't. Apart from what's listed below, the answers were right.
- The clock, in a scenario test that I didn't commit: the last minutes to verify, approve and appeal,
  the edge of the 90 days, a cutoff at a month's end, and a policy that changes after an approval.
  The rest was on the built server.
- The limit on bills that aren't cut, in 3,154 random readings, swaps and their undoings around the
  cutoff. No error on old days alone was charged, no wholly recent bill had a write-off, repeating a
  case moved nothing, and undoing every case left nobody paying more. By hand, estimated bills,
  missing readings and corrected prices around the cutoff.
- Data saved by 4c4fc1a, f367028 and d0b069c, with open, verified, approved and appealed cases.
- Appealing and deciding a comparison of 59 MB (under 0.4 s each), deciding appeals while paging through
  them, and repeating a write after being dismissed and appointed again.
- A journal that's cut short, one with a flipped bit, and a second server on the same data. The server
  refused to start on each.

### Bugs
Each starts afresh, with the default policy. Cases are opened on 2027-01-08, so the cutoff is
2026-01-08. There's no daily charge, and Ann holds 1A.

**1. Too much is written off an estimated bill that straddles the cutoff, if the case supplies its
closing reading and the tariff has tiers.**
- Input: the tariff is 1.00 a unit, and 2.00 above 300. The meter's only reading is 0 on 2025-12-01.
  Ann's bill from then until 2026-03-01 was estimated at 1800 units and 2,700.00. A case adds a
  `reading` of 2160 on 2026-03-01, and is verified and approved.
- Right answer: the net is 416.00. The bill was 720.00 too low, evenly, and 52 of its 90 days are inside
  the limit. Both of NOTES.md's measures give that: those days' share is 416.00, and correcting only
  them adds 208 units at 2.00. The program does give 416.00 if a clerk first adds the same reading by
  `POST /meters/:id/readings`, or if the case replaces a reading of 1800.
- What it did: the net is 36.00, and 684.00 is written off. Repeating the case doesn't recover it. With a
  reading of 1900, the net is 0.00 where it should be 115.55.

**2. Splitting a tenancy's correction in two takes it from a director to a supervisor.**
- Input: the tariff `home` is 1.00 a unit. The meter reads 0 on 2026-11-01 and 3000 on 2026-12-01, and
  Ann's bill for that is 3000 units and 3,000.00. Bo really held 1A on 2 November alone. As one
  `tenancy`, that has size 5,800.00 and takes a director. Instead, one case has a `vacancy` from
  2026-11-01 until 2026-11-03. Once that's approved, a second gives 1 November to Ann and 2 November
  to Bo, both on `home`.
- Right answer: the last case takes the same approver as the single one. Rule 4 in NOTES.md says that
  splitting an error "never lowers who has to approve the last of them".
- What it did: each has size 200.00, and a supervisor approved both, though she gets 403
  `above_authority` for the single case. The tenancies and what's charged on each piece end up the same
  either way. Only 100.00 passes from Ann to Bo, so the owner may think that the 5,800.00 is what's wrong.

### For the owner to decide
These follow README.md or NOTES.md, but could hurt someone. I saw each one.
1. **One clerk can add or cut off past usage, with no case.** She records a second meter at 1A with 400
   units in a month that's already billed. A case that lowers the first meter by one unit then charges
   399.00, and its corrections don't mention the second. She can also send `is_removed` with no reading
   for a meter that's unread. A case that had been refused with `meter_not_read` then refunds that
   meter's 300.00, and the real reading gets 409 `meter_removed`. No route takes back a meter or a removal.
2. **A price that was only wrong before the cutoff is partly charged.** A bill of 900 units and 900.00
   runs from 2025-12-01 until 2026-03-01, and the admin corrects December's price alone, to 2.00. The
   next case on that bill charges 179.11 of the 310.00, as an error with no dates. Rule 3 says that
   nobody pays more for those days.
3. **A mistaken refund for old days can't be undone.** A wrong `vacancy` refunded a correct 300.00 bill
   for June 2025. A case on the same day gave those days back, and all 300.00 was written off.
4. **A token refund from before an appeal upholds it.** One case charged 5,000.00, and the next refunded
   1.00. The customer then appealed the first, and it was upheld by naming the second.
5. **An admin can approve any amount.** He made himself a supervisor, raised that limit, and approved a
   refund of 9,000.00. The case doesn't show the limits that it was approved under.
6. **Replacing a meter puts a waiting case out of date,** even if the new one's first reading is a month
   after the case's last bill. No line changes, but the case has to be opened and signed again.
