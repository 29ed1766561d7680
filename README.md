# Satellite Loss Standing

A library, and a small command, for an insurer's analysts. It replays a satellite's failures and
workarounds, finds how many transponders can run in each month, and compares that with the insured
plan. It reports the loss so far, the new amount payable, and which single further failure would make
the loss total. NOTES.md lists what was decided where the spec is silent.

## Running it
    stet build
    tmp/main examples/aurora.json

```text
Aurora 3, as of 2027-01: partial loss
Lost 549 of 1,404 transponder-months (39.10%): 79 past and 470 to come

Owed in all  61,384,615.38
Paid          7,538,461.53
Payable now  53,846,153.85

When the verdict changed
2024-04  9.18%  partial loss

Remaining months, with every usable spare switched in
From     To       Planned  Can run  Lost each month
2027-01  2034-12        8        5  1 to hardware, 2 to power
2035-01  2035-02        7        5  2 to power
2035-03  2036-05        7        4  3 to power
2036-06  2037-12        7        0  7 to fuel

Any one of these would make the loss total
- north wing fails
- 197.201 kg of fuel or more is lost
```

The report is for the month of the latest event or payment, or the cover's first month if that's
later. `--as-of 2024-04` chooses another month, and leaves out later events, including workarounds
that have since lowered the loss. Later payments are shown as "Paid later", and aren't payable again.

If a band has two or more transponders that haven't failed, and all of them are in the warning, they
share one line, where the first of them would stand:

```text
Any one of these would make the loss total
- any C transponder fails
- north fails
- south fails
- 0.001 kg of fuel or more is lost
```

If only some of them are in it, as can happen when power is short, those keep their names, since "any"
would be untrue. Spares, arrays and fuel always keep a line each. The JSON and the library's answer
list every unit by name.

`--json` prints JSON, with every month of the planned life. Give `-` for the file to read standard
input. The exit code is 1 for a mistake in the case, 2 for a wrong command line or a file that can't
be read, and 3 if the output can't be written.

## Writing a case
[examples/aurora.json](examples/aurora.json) uses every field but `cover`. Months are written
`2027-01`, watts are whole, kilograms have up to three decimal places, and money and percentages have
up to two.

| Field | What it holds |
|-|-|
| `satellite.transponders` | Each one's `name`, `band` and the `watts` that it needs. |
| `satellite.spares` | Each one's `name` and `band`. It can replace any one transponder in that band. |
| `satellite.arrays` | Each solar array's `name`, its `watts` in the first month, and any `monthly_decay_watts`. |
| `satellite.platform_watts` | The power that's used before any transponder gets some. |
| `satellite.fuel` | The `kg` at the start, and the `monthly_burn_kg`. |
| `plan` | The `first_month` and `life_months`. All transponders are insured, until one of the optional `steps` gives another count. |
| `policy` | The `sum_insured`, and the `deductible_percent` and `total_loss_percent` of the plan's transponder-months. 70% is written 70, so a `total_loss_percent` of 1 or less is refused. |
| `policy.cover` | Optional. The months `from` and `to` of the period of cover, which includes both. |
| `payments` | The `month` and `amount` of each payment that has been made under this policy. |
| `events` | Each one's `month` and `type`, and the fields below. |

Spell each band in one way. A case is refused if two transponders' bands differ only in the case of the
letters A to Z, in spaces at either end, or in both, as `Ku` and `KU` do. No other slip is caught:
`Kv`, `K u`, or `Ku` with a tab after it, is a band of its own, and gets none of `Ku`'s spares.

| Event | Fields | What happened |
|-|-|-|
| `failure` | `unit` | A transponder, a spare or an array stopped for good. |
| `switchover` | `spare`, `transponder` | A spare took over from a failed transponder, and is tied to it from then on. |
| `power_loss`, `power_recovery` | `array`, `watts` | An array lost some output, or a workaround won some back. |
| `fuel_loss` | `kg` | Fuel leaked or was wasted. |
| `burn_change` | `monthly_burn_kg` | Keeping position now takes less fuel, or more. |

A `burn_change` or a `power_recovery` is refused, by its number, if the satellite is dead by then: it
has run short of fuel in an earlier month, its tank is empty, or every array has failed. It counts as
dead in only those three ways, and not because every transponder has failed or all its power is lost.

A spare counts even if no switchover is recorded. In every month, past or remaining, each band's idle
spares stand in for its transponders that are down, those that need least power first.

The loss is the planned transponder-months that haven't run or won't. Once it's above the deductible,
the share of the plan beyond the deductible is owed, as a share of the sum insured. Once it reaches
the total loss threshold, the whole sum is owed. What's owed, less what's been paid, is payable.

## A period of cover
A policy with `"cover": {"from": "2026-07", "to": "2027-06"}` pays for the lifetime effect of what
happens in those months. The case still lists the satellite's whole history, and every event up to the
report's month is checked against the real satellite.

- **Earlier damage is neither claimed nor insured.** Each month from `from` on insures the lesser of
  the plan's count and what the satellite could run as the cover found it, still ageing and burning
  fuel. Earlier months insure 0. These counts replace the plan's throughout the report, and its second
  line says how many transponder-months they exclude.
- **What a workaround wins back during the cover is insured,** from its month on. For the insured
  counts, each array's lost power, and the burn, are the lowest that they've been as the cover began or
  after any month's events in it. A report uses the counts as of its month, and each earlier verdict
  uses those as of its own. A workaround after `to` changes no count.
- **Later damage is left out, but a workaround still lowers the claim.** After `to`, the report follows
  the satellite as the cover left it, still ageing and burning fuel. Each array's lost power, and the
  burn, count as the lowest that they've been at the end of the cover or after any later month's
  events. So the report may show a transponder running that has really stopped. It gives no warning,
  and ends by saying that the cover has ended.

A cover is refused if it starts outside the planned life, ends before it starts, or has nothing left
to insure as of the report's month. So is a report for a month before it starts, and a payment dated
before it starts, which would be an earlier policy's. In the JSON and the library's answer, `cover` has
`from`, `to` and `excluded`. It's null if the policy gives no cover.

There are two limits to know of:
- **A workaround after a cover ends can leave some loss to no cover.** A transponder that fails while
  earlier damage leaves it no power costs its cover nothing. If the power comes back after that cover
  ends, the earlier claim falls, and no cover is charged for the transponder.
- **A workaround during a cover can raise its loss, with no warning.** If that power comes back in the
  cover, the failed transponder becomes insured and lost. That can even make the loss total.

## Using the library
Add it to a Stet project with `stet add DIR SCOPE/standing`, where DIR is this folder, and call
`assess` in [standing.stet](standing.stet). It takes a `Case`, built in code or read from JSON, and an
optional month. It returns a `Standing`, or fails with a `Flaw` that has a `message()`. It reads no
files and prints nothing. With the scope `acme`:

```stet
import json
import acme/standing { Case, Money }

pub fn payable_now(case_json: Str) -> Money {
  standing.assess(json.decode_strict<Case>(case_json)).settlement.payable
}
```

## What's proved, and what's tested
Proved of every `Standing` that `assess` returns:
- **A month of service is lost only once.** Each month of the life is reported once, with the count
  that the policy insures. The loss is the sum of the insured transponders that don't run in those
  months, and each of them is put down to one cause: fuel, then hardware, then power.
- **A cover insures just what earlier damage left, and what its own workarounds have won back** by the
  report's month. From its first month on, the rest of the plan is reported as excluded. An accepted
  cover starts within the life, no later than it ends, and no later than the report's month.
- **Each month follows from the events so far,** taken month by month and then as they're listed. A
  past month counts the spares that were idle then, as well as those switched in, and no later event
  changes it. The remaining months are forecast from the report's month. Once a cover has ended, only
  power that's won back or a lower burn counts, and the next two rules are about the satellite as the
  cover left it, not the real one.
- **What runs has fuel and power for that month,** and no other choice among the transponders that
  have hardware runs more.
- **One spare replaces at most one unit,** in its own band, in any one month, past or remaining.
  A band's idle spares stand in for the transponders that need least, and none is left down that one
  of them could replace.
- **No event lowers a dead satellite's lost power or its burn,** and one that could still run a
  transponder never counts as dead. That each of the three ways does count is only tested.
- **No band is spelled in two ways.** Which spellings count as one band is only tested. Just the slips
  under "Writing a case" are caught.
- **The verdict and the amount follow the policy exactly,** rounded down to the cent, and a larger
  loss never pays less. A loss of 1% or less is never total. The months in which the verdict changed
  are all listed, from the start of any cover, and no others.
- **The amount payable is what's owed less every payment in the case,** whatever their months. Paying
  it never takes the payments above the sum insured. Nothing that was paid before a cover began is
  taken off what it owes.

Proved by comparing two reports ([src/laws.stet](src/laws.stet)). Where a rule adds an event or a
payment to a case, the proof adds it at the end of its list:
- **Time alone changes no loss.** If no event falls after one report's month and up to a later
  report's, both give the same service in every month, the same verdict and the same amount owed.
- **Nothing is paid twice.** Once the amount payable is recorded as a payment, at any date that's
  accepted, that month's report has nothing more to pay.
- **A failure that's fully covered pays nothing.** If its band has an idle spare that no other
  transponder is waiting for, it changes no month's service and no amount in its month's report.
  That holds for a transponder, and for a spare that fails in service. If no event comes after it
  but its own switchover, it changes none in any other report either, however late that switchover
  is or if there's none. It does use up a spare, so a later failure may cost more.
- **The warning comes true.** Until the loss is total, a failure or a loss of fuel in the report's
  month is in the warning just if adding it makes the loss total. The warning never names a unit that
  has already failed, or more fuel than is left. It doesn't cover a loss of part of an array's power,
  a higher burn, or a switchover that ties a spare to a transponder with no power to run. Once a cover
  has ended, it names nothing.

Proved of covers, in the same file:
- **Covers that don't overlap never charge for the same service twice.** In reports for one month, the
  losses of any number of them, in each month of the life, add up to no more than that month's loss
  with no cover given. They may add up to less, which leaves some of the loss to no cover. This is
  about service and not money: two covers can each be a total loss, and each owe its whole sum.
- **A renewal leaves no loss uninsured.** If one cover starts with the plan, and a second starts the
  month after it ends, then in reports for any month of the second, their losses in each month of the
  life add up to exactly the loss with no cover given. If the second is refused for having nothing to
  insure, the first has the whole loss, but that's only tested.
- **A cover with no event in its months loses nothing,** whatever happens before or after it.
- **From a cover's last month on, its loss never rises** from one report to a later one.

Proved of the choice of lines for the text report's warning ([src/warning.stet](src/warning.stet)):
- **Giving a band one line loses no unit, adds none, and never makes more lines.** A band's line
  replaces its names just if it has two or more working transponders and all are in the warning.
  That the line appears only once is only tested, and so are finding which transponders are working,
  and the lines' order and wording.

Where the proofs stop, and tests take over:
- **They take the satellite's state from the code.** That a failure stops its unit, that a switchover
  replaces one, that lost fuel leaves the tank, and that no event helps except by lowering lost power
  or the burn are proved. The rest is only tested: the state at the start, that an event changes
  nothing else, what a power loss, a recovery or a change of burn does, and that a satellite which has
  run out of fuel stays retired.
- **They're about the cases that are accepted.** That a valid case is accepted as a whole, and that a
  flawed one is refused, is only tested, except as said above.
- **That giving scarce spares to those that need least lets the most run** is only tested.
- **The percentages,** and that the default month is no later than the latest news or the cover's
  start, are only tested.
- **Reading the JSON and printing the report** are only tested, by examples. The warning's lines are
  also compared with the model's, on random cases.

The tests compare whole reports, and the refusal of events, plans and covers that insure nothing, with
a brute-force model. Its random cases have up to six transponders, three bands, four spares, three
arrays and 14 months, with several steps, payments, covers, months out of order, and thresholds at and
beside losses that can occur. One script runs a case with 1,000 transponders, with and without a cover.

Arithmetic is checked as the program runs, so an overflow would stop it and not change an amount.
A case with 100 transponders and 15 years takes under 10 ms, one with 1,000 and 50 years about half
a second, and one with 5,000 and 50 years about 12 seconds.
