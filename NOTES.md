# Notes

## Open questions about the spec
None.

## Rules that must always hold
1. A month of a transponder's service is lost only once, even when power and hardware both fail.
2. In any one month, past or remaining, one spare replaces at most one unit.
3. A failure is fully covered, and pays nothing, if its band has an idle spare that no other transponder
   is waiting for. With no event after it but its own switchover, it pays nothing in any report, however
   late that switchover is or if there's none. It does use up the spare, so a later failure may cost more.
4. No transponder is counted as lost if it could run, or as running if there's no power for it. After
   a cover has ended, the power is that of the satellite as the cover left it, with later workarounds.
5. Nothing is owed until the loss passes the deductible, and the whole sum is owed once it's total.
6. Nothing is paid twice, and the payments never come to more than the sum insured.
7. The warning names every single further failure that would make the loss total, and no other. Giving
   a band one line never makes it longer.
8. Time alone changes no loss. If no event falls after one report's month and up to a later report's,
   both give the same service in every month, the same verdict and the same amount owed.
9. Covers that don't overlap never charge for the same service twice, and a renewal leaves no loss
   uninsured. In reports for one month, their losses in each month of the life add up to no more than
   that month's loss with no cover given. They add up to exactly that if one cover starts with the plan,
   a second starts the month after it ends, and the reports are for a month of the second.
10. A cover with no event in its months loses nothing, whatever happens before or after it.
11. Once a cover has ended, its loss never rises from one month's report to the next.

## Other rules
These are the ones that neither SPEC.md nor README.md gives.

### Months and service
- An event counts from the start of its month. Months may be listed in any order, and a month's events
  are replayed as they're listed, so a failure has to come before its switchover.
- The report's month is the first of the remaining months.
- All transponders are worth the same, so when power is short, those that need least are the ones that
  run. Running more than is insured in one month doesn't make up for a loss in another.
- Nothing runs in a month whose whole burn isn't in the tank, or ever after.
- An array's output never falls below zero. A recovery can undo a `power_loss`, but not ageing.
- The percentage that's shown is rounded down, and the verdict uses the exact loss.
- The months before a cover still show what ran. An earlier verdict with nothing insured is within the
  deductible.
- After a cover ends, switchovers are left out along with damage, and a recovery still counts if its
  array later fails.

### Spares
- A spare needs the same power as the transponder that it replaces or stands in for.
- Standing in records nothing. The spare is still idle, so it may stand in for another transponder in
  a later month, be switched over to any that's down in its band, or fail.
- A switchover stands even where another choice would run more.
- A transponder that a spare replaces or stands in for has still failed. If a replaced one stops again,
  it's the spare that has failed, and the event names the spare.

### Payments
- Every payment that's accepted is deducted, even one after the planned life or, with no cover, before
  it. One after the report's month never counts as overpaid, since it may be for a later loss.
- Whatever the report's month, a case is refused if its payments add up to more than the sum insured,
  or if one is dated before the cover. That message gives the month of the first that's listed.

### Other refusals
- A case is refused if it has an unknown field, two units with one name, or a spare whose band has no
  transponder. Names and bands have to match exactly.
- A plan is refused if it insures nothing, ends after the year 9999, has a step outside its life or
  two in one month, or asks for more than the satellite could run with no failures.
- An impossible event is refused, by its number in the list, counting from 1. That includes one before
  the first month, a second failure of one unit, a loss of more power or fuel than there is, and one
  that needs a live satellite, which is judged at its place in the month's events. Events after the
  report's month aren't replayed, so they aren't checked in this way.
