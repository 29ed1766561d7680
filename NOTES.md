# Notes

## Open questions about the spec
None.

## Rules that must always hold
1. A month of a transponder's service is lost only once, even when power and hardware both fail.
2. In any one month, past or remaining, one spare replaces at most one unit.
3. A failure fully covered by a spare pays nothing. With no event after it but its own switchover, it
   pays nothing in any report, however late that switchover is or if there's none.
4. No transponder is counted as lost if it could run, or as running if there's no power for it. After
   a cover has ended, the power is that of the satellite as the cover left it, with later workarounds.
5. Nothing is owed until the loss passes the deductible, and the whole sum is owed once it's total.
6. Nothing is paid twice, and the payments never come to more than the sum insured.
7. The warning names every single further failure that would make the loss total, and no other.
8. Time alone changes no loss. If no event falls after one report's month and up to a later report's,
   both give the same service in every month, the same verdict and the same amount owed.
9. Covers that don't overlap never charge for the same service twice. In reports for one month, their
   losses in each month of the life add up to no more than that month's loss with no cover given.
10. A cover with no event in its months loses nothing, whatever happens before or after it.
11. Once a cover has ended, its loss never rises from one month's report to the next.
12. Giving a band one line never makes the warning longer. It changes no other part of the text report,
    and the JSON and the library's answer list each unit by name.
13. A renewal leaves no loss uninsured. If one cover starts with the plan, and a second starts the month
    after it ends, then in reports for any month of the second, their losses in each month of the life
    add up to exactly the loss with no cover given.

## Other rules
- An event counts from the start of its month. Months may be listed in any order, and a month's events
  are replayed as they're listed, so a failure has to come before its switchover.
- An event or payment that's listed twice is taken as written. So a loss of power or fuel, or a
  payment, counts twice, and a second failure of one unit is refused as impossible.
- The report's month is by default that of the latest event or payment, however far off that is, or
  the cover's first month if that's later. It's the first of the remaining months.
- A policy that gives no cover is charged for the whole planned life.
- All transponders are worth the same. The plan is a count for each month, so when power is short,
  those that need least are the ones that run.
- With a cover, each month from its first insures the lesser of the plan's count and what the satellite
  could run as the cover found it, before that month's events, given the workarounds in the cover so
  far. It still ages and burns fuel, with idle spares standing in, and takes no other event. Earlier
  months insure 0, and still show what ran.
- For those counts, each array's lost power, and the burn, are the lowest that they've really been, as
  the cover began or after all of a month's events in it. A workaround changes no earlier month's count,
  and one after the cover changes none.
- A report, with what it excludes, uses the counts as of its month, and each earlier verdict uses those
  as of its own. An earlier verdict with nothing insured is within the deductible.
- After a cover's last month, failures, switchovers and losses of fuel are left out. Each array's lost
  power, and the burn, count as the lowest that they've really been at the end of the cover or after
  all of a later month's events. So a workaround that's undone within its month counts for nothing,
  and one that's undone in a later month, even by its array failing, still counts.
- Once a cover has ended, the warning names nothing, since no further failure is this policy's.
- A cover is refused if it starts outside the planned life, ends before it starts, or has nothing to
  insure as of the report's month, whether that's from earlier damage or because the plan's counts are
  0 from then on. So is a report for a month before it starts.
- The deductible is subtracted from a partial loss: a 12% loss with a 10% deductible pays 2%.
- A total loss can become partial again, and what was paid beyond what's then owed is reported as
  overpaid. A refund can't be recorded, except by lowering the payment.
- A report on an earlier month shows the loss as it then stood, even if a workaround has since lowered
  it, and whatever of that is unpaid as payable.
- A spare needs the same power as the transponder that it replaces or stands in for.
- A failure is fully covered if its band has an idle spare that no other transponder is waiting for,
  whether its switchover is recorded that month, later or never. It can still add to the loss from a
  later failure, since its band is then a spare short.
- In every month, past or remaining, after that month's events, each band's idle spares stand in for
  its transponders that are down, those that need least power first.
- Standing in records nothing. The spare is still idle, so it may stand in for another transponder in
  a later month, be switched over to any that's down in its band, or fail. If it fails, the months
  that it covered stay covered.
- A recorded switchover ties the spare to that transponder from its month until the spare fails, even
  where another choice would run more. It changes no earlier month.
- If a replaced transponder stops again, it's the spare that has failed, and the event names the spare.
- Running more than the plan in one month doesn't make up for a loss in another.
- Where causes overlap, a loss is put down to fuel, then to hardware, and then to power.
- Nothing runs in a month whose whole burn isn't in the tank, or ever after.
- A satellite survives months without power for its platform, and a `power_recovery` brings it back.
- An array's output never falls below zero. A recovery can undo a `power_loss`, but not ageing.
- The percentage that's shown is rounded down, and the verdict uses the exact loss.
- A further failure is one whole transponder, spare or array, or one loss of fuel, in the report's month.
- In the text report, a band gets the one line `- any BAND transponder fails` if it has two or more
  working transponders and all of them are in the warning. It stands where the first of them would.
  A band that's only partly in the warning keeps its names. Spares, arrays and fuel keep a line each.
- For that line, a transponder is working unless it has failed by the report's month. One that has no
  power is still working, and one that a spare has replaced or stands in for isn't.
- A case is refused if it has an unknown field, two units with one name, or a spare whose band has no
  transponder. Names and bands have to match exactly.
- A case is refused if two transponders' bands aren't identical, but differ only in the case of the
  letters A to Z, in spaces at either end, or in both. The message gives both spellings in quotes. Any
  other difference makes two bands.
- A plan is refused if it insures nothing, ends after the year 9999, has a step outside its life or
  two in one month, or asks for more than the satellite could run with no failures.
- An impossible event is refused, by its number in the list, counting from 1. That includes one before
  the first month, a loss of more power or fuel than there is, and any `burn_change` or
  `power_recovery` on a satellite that's dead by that point in its month's events. It's checked against
  the real satellite, whatever the cover. Events after the report's month aren't replayed, so they
  aren't checked in this way.
- Events after the planned life lose nothing. Payments after it still count, and with no cover, so do
  those before it.
- A case is refused if its payments add up to more than the sum insured, whatever the report's month.
- A payment dated before the cover is refused, whatever the report's month, and the message gives the
  month of the first that's listed. Every other payment is deducted, whatever its month. One after the
  report's month never counts as overpaid, since it may be for a later loss.
