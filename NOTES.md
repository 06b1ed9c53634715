# Notes

## Open questions about the spec
- **From when is the limit on charging for the past counted?** From the day the case is opened, which
  is when the utility knew. If the law counts from the day the customer is told, a case that waits
  for approval reaches back too far by the days that it waited.
- **May an old undercharge be set against an old overcharge?** Here it may, for one customer within
  one case. A misreading usually makes one bill too high and the next too low, and refunding the first
  while writing off the second would pay back money that was never overpaid. It never touches a
  refund for days inside the limit.
- **Is there a limit on refunds?** The spec only limits charging, so refunds go back any distance.
- **What does an upheld appeal do?** It points to a later approved case that put the bills right, so
  an appeal can't move money without a second clerk and a manager.
- **Can a case correct a tenancy's dates?** No: the spec names only assignments and readings. A
  tenancy can't be shortened past its recorded bills, so a wrong bill has to be taken out first.
- **Should several small cases count as one for approval?** Each is sized alone. Only the second clerk
  and the manager stop one error from being split into many cases.

## Rules that must always hold
1. The usage that a case shares out adds up exactly to what the meters recorded.
2. Nobody pays for a day outside their tenancy, and no day at an address is billed twice.
3. Nobody is asked to pay more for days older than the utility's limit, and the limit never
   leaves a customer worse off.
4. The approval that a case needs follows the total size of its corrections. Refunds and charges never
   cancel each other.
5. A bill is corrected only by a case that one clerk opened, a second verified, and a third person
   approved with enough authority, on the figures that all three saw.
6. A case takes effect for all of its customers or for none, and only once.
7. A customer sees only their own comparison, only after approval, and can appeal it.
