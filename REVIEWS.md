# Reviews

## 2027-01-08, at e3ec7e0: no bug found

### What was tried
- 20,000 random cases through the built program, against a separate model written from README.md and
  NOTES.md that tries every use of the idle spares. They had up to 12 transponders and 30 months, with
  covers, steps, payments, months out of order, and thresholds at or just above the loss. The whole
  JSON, the text's warning and amount payable, and which cases are refused all agreed. About 5,000
  were refused, and 1,223 had a band's line.
- About 85 odd inputs and options: repeated and unknown fields, other encodings, a case given twice,
  extreme numbers and years, and control characters in names and bands. Also a link, a folder, a full
  disk, and the program's output as its input. None panicked or gave a wrong answer.
- README.md's library example, from a new project.
- Size, with idle spares and no switchovers: 0.3 s for 1,000 transponders over 50 years, and 4.5 s for
  5,000. 20,000 events on 100 transponders take 0.04 s.

### Gaps for the owner to decide
Each follows README.md or NOTES.md, so none is a bug, and some are already settled as rules. They're
here because they could hurt a user, and the report gives no sign of them.

"The small case" has four Ku transponders, K1 to K4, of 100 W each, no spares, one 500 W array, a
100 W platform, and 120 months from 2020-01 with just enough fuel. It's insured for 1,000,000, with no
deductible and a total loss at 70%.

1. **A workaround that lasts one month can wipe out a total loss.** In the small case, 300 W is lost
   in 2020-06, recovered in 2021-03, and lost again in 2021-04. The cover for 2020 owed 1,000,000 in
   2020-06. In 2021-04 it owes 56,250, and the cover for 2021 owes 0. With no cover given, the loss is
   still total.
2. **Failures during a power shortage can fall between two covers.** In the small case, 200 W is lost
   in 2020-06, K1 and K2 fail in 2021-03, and the power is recovered in 2022-01. Of 230 lost
   transponder-months, the cover for 2020 is charged 38 and the cover for 2021 none. The other 192 are
   nobody's, though the satellite was insured when both failed.
3. **Two covers can each pay their whole sum for one satellite.** In the small case, 300 W is lost in
   2020-02 and the array fails in 2021-02. The covers for 2020 and 2021 each owe 1,000,000, the second
   for the one transponder that was left. Rule 9 holds, since it's about service and not money.
4. **A report on an earlier month offers money that's no longer owed.** With the total loss at 40%,
   examples/aurora.json with `--as-of 2026-11` says "Payable now 172,461,538.47". A workaround in the
   same file has since made that 53,846,153.85, and the report doesn't say that it left one out.
5. **A switchover can make the loss total, and the warning doesn't cover that.** Change the small case
   to three transponders of 100, 100 and 300 W, one spare, a 600 W array and a total loss at 60%. In
   2020-01, K1 and K3 fail and 300 W is lost, so 333,333.33 is owed. Recording a switchover to K3 in
   that month makes it 1,000,000.
6. **An entry that's listed twice counts twice.** In examples/aurora.json, repeating the loss of fuel
   raises the amount payable from 53,846,153.85 to 83,974,358.98. Repeating the payment lowers it to
   46,307,692.32.
7. **A band with an invisible slip gets no spare.** Give the small case a Ku spare, and let K1 fail in
   2020-01. Nothing is owed, but if K1's band is `Ku` and a no-break space, as pasted text may have,
   250,000 is. `Kv` does the same.
8. **A payment from before the cover is deducted.** Giving examples/aurora.json a cover from 2026-11
   to 2027-10 leaves 4,970,972.43 payable of 12,509,433.96 owed, because of its payment in 2024-08.
9. **A mistyped year silences the warning.** Dating that file's payment 2204-08 moves the report to
   that month, where it says "No single further failure would make the loss total."
10. **A satellite comes back after two years with no power at all.** In the small case, all 500 W is
    lost in 2021-01 and recovered in 2023-01. The loss is then partial, and 200,000 is owed.
11. **One transponder without power keeps its band's warning long.** This is NOTES.md's open question.
    With 47 transponders of 100 W, one of 300 W, 300 W lost in the first month and a total loss at 4%,
    the warning has 49 lines. The ticket's words ask for one line for the band, which would be untrue.
