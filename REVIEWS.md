# Reviews

## 2027-01-08, at e3ec7e0: no bug found

### What was tried
- 20,000 random cases through the built program, against a separate model written from README.md and
  NOTES.md that tries every use of the idle spares. They had up to 12 transponders and 30 months, with
  covers, steps, payments, months out of order, and thresholds at or just above the loss. The whole
  JSON, the text's warning and amount payable, and which cases are refused all agreed. About 5,000
  were refused, and 1,223 had a band's line.
- About 85 odd inputs and options: repeated and unknown fields, other encodings, a case given twice,
  extreme numbers and years, and control characters in names and bands. Also a link, a folder, a full
  disk, and the program's output as its input. None panicked or gave a wrong answer.
- README.md's library example, from a new project.
- Size, with idle spares and no switchovers: 0.3 s for 1,000 transponders over 50 years, and 4.5 s for
  5,000. 20,000 events on 100 transponders take 0.04 s.

### Gaps for the owner to decide
Each follows README.md or NOTES.md, so none is a bug, and some are already settled as rules. They're
here because they could hurt a user, and the report gives no sign of them.

"The small case" has four Ku transponders, K1 to K4, of 100 W each, no spares, one 500 W array, a
100 W platform, and 120 months from 2020-01 with just enough fuel. It's insured for 1,000,000, with no
deductible and a total loss at 70%.

1. **A workaround that lasts one month can wipe out a total loss.** In the small case, 300 W is lost
   in 2020-06, recovered in 2021-03, and lost again in 2021-04. The cover for 2020 owed 1,000,000 in
   2020-06. In 2021-04 it owes 56,250, and the cover for 2021 owes 0. With no cover given, the loss is
   still total.
2. **Failures during a power shortage can fall between two covers.** In the small case, 200 W is lost
   in 2020-06, K1 and K2 fail in 2021-03, and the power is recovered in 2022-01. Of 230 lost
   transponder-months, the cover for 2020 is charged 38 and the cover for 2021 none. The other 192 are
   nobody's, though the satellite was insured when both failed.
3. **Two covers can each pay their whole sum for one satellite.** In the small case, 300 W is lost in
   2020-02 and the array fails in 2021-02. The covers for 2020 and 2021 each owe 1,000,000, the second
   for the one transponder that was left. Rule 9 holds, since it's about service and not money.
4. **A report on an earlier month offers money that's no longer owed.** With the total loss at 40%,
   examples/aurora.json with `--as-of 2026-11` says "Payable now 172,461,538.47". A workaround in the
   same file has since made that 53,846,153.85, and the report doesn't say that it left one out.
5. **A switchover can make the loss total, and the warning doesn't cover that.** Change the small case
   to three transponders of 100, 100 and 300 W, one spare, a 600 W array and a total loss at 60%. In
   2020-01, K1 and K3 fail and 300 W is lost, so 333,333.33 is owed. Recording a switchover to K3 in
   that month makes it 1,000,000.
6. **An entry that's listed twice counts twice.** In examples/aurora.json, repeating the loss of fuel
   raises the amount payable from 53,846,153.85 to 83,974,358.98. Repeating the payment lowers it to
   46,307,692.32.
7. **A band with an invisible slip gets no spare.** Give the small case a Ku spare, and let K1 fail in
   2020-01. Nothing is owed, but if K1's band is `Ku` and a no-break space, as pasted text may have,
   250,000 is. `Kv` does the same.
8. **A payment from before the cover is deducted.** Giving examples/aurora.json a cover from 2026-11
   to 2027-10 leaves 4,970,972.43 payable of 12,509,433.96 owed, because of its payment in 2024-08.
9. **A mistyped year silences the warning.** Dating that file's payment 2204-08 moves the report to
   that month, where it says "No single further failure would make the loss total."
10. **A satellite comes back after two years with no power at all.** In the small case, all 500 W is
    lost in 2021-01 and recovered in 2023-01. The loss is then partial, and 200,000 is owed.
11. **One transponder without power keeps its band's warning long.** This is NOTES.md's open question.
    With 47 transponders of 100 W, one of 300 W, 300 W lost in the first month and a total loss at 4%,
    the warning has 49 lines. The ticket's words ask for one line for the band, which would be untrue.

## 2027-01-08, second review, at 471933e: no bug found

### What was tried
The first review's random cases were small, and checked only the warning and the amount payable in the
text. This one looked at the rest of the text, and at satellites of real size.
- 6,000 random cases through the built program, with 12 to 96 transponders, up to six bands, eight
  arrays and 20 years, and sums up to 10^15. Of those, 108 with a cover were refused, and 760 had a
  band's line. All of these held for the 5,892 that were accepted:
  - The text above the warning matched, byte for byte, one written separately from the JSON.
  - Against a build from before the ticket on bands (588f5a6), that text and the JSON were the same,
    and the warning no longer. Its lines stood for just the JSON's units, and none was repeated.
  - Failing each of up to four units made the loss total just if the warning said so. Each of 4,111
    changes of verdict had the verdict and percentage of that month's own report.
  - No answer changed on shuffling the lists, moving every date, scaling the watts by 10^9, splitting
    losses in two, dropping events after the report's month, or adding a cover for the whole life.
- The 23 given cases in examples.jsonl and ticket.jsonl: the output and exit code matched.
- The library: saving a `Case` or a `Standing` as JSON and reading it back gave the same value.
- examples/aurora.json cut short at each of its 1,604 bytes was always refused, with no report. Also a
  slow pipe, closed standard input and output, Windows line ends, odd file names, and 24 odd numbers,
  months and fields.
- Other shapes of size: 500 arrays, 1,000 bands, or 500 spares standing in each took under 0.5 s.
  An event in every month of 1,000 years took 2.6 s.

### More gaps for the owner to decide
As above, each follows README.md or NOTES.md, and "the small case" is the same, with 120 kg of fuel and
a burn of 1 kg a month. Gaps 1 to 11 are still open.

12. **A one-month dip at renewal leaves a healthy satellite almost uninsured.** In the small case, 300 W
    is lost in 2020-12 and recovered in 2021-01. K1, K2 and K3 fail in 2021-06. The cover for 2021
    owes 0, and the cover for 2020 owes 6,250. Without the dip, the cover for 2021 owes 1,000,000.
    Unlike in gap 2, all the power was back from the cover's first month. If the dip is 400 W, the
    cover for 2021 is refused, with "nothing is left to insure".
13. **A lower burn on a satellite that's already dead cancels an earlier claim.** In the small case,
    60 kg is lost in 2020-06, and the last 46 kg in 2021-03, which retires it. The cover for 2020 owes
    500,000. Record a burn of 0.001 kg in 2021-06, as an analyst might for a drifting satellite, since
    0 is refused. That cover then owes 0, though no real service was won back.
14. **A cover can pay for earlier failures, when its only event is a switchover.** Take gap 5's
    satellite and its events of 2020-01, with the total loss at 70%, and record the switchover to K3 in
    2021-01. The cover for 2021 owes 500,000, though nothing failed in it.
15. **A failure with a mistyped year pays nothing.** In the small case, K1 failing in 2022-03 is owed
    195,833.33. Dated 2032-03, after the life, it's accepted and 0 is owed. The only signs are the
    report's month and "The planned life is over." Gap 9 is the same slip in a payment.
16. **Thresholds written as fractions make a small loss total.** In the small case, K1 fails in 2029-01,
    a loss of 2.50%. With thresholds of 5 and 70, nothing is owed. With 0.05 and 0.7, as a spreadsheet
    stores those percentages, 1,000,000 is. Neither the text nor the JSON shows the thresholds.
