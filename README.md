# Satellite Loss Standing

A satellite usually fails a little at a time. This library, with a small command, tells an insurer's
analysts what that damage is worth. You give it a *case*, which describes the satellite, its planned
service, the policy, and what has happened so far. It reports the loss, the new amount payable, and
which single further failure would make the loss total.

A transponder is a unit that relays signals, and the loss is counted in *transponder-months*. One of
those is one transponder's service for one month, so two transponders that are out for a year lose 24.

## Running it
In this folder, build the command and run it on the example:

    stet build
    tmp/main examples/aurora.json

```text
Aurora 3, as of 2027-01: partial loss
Lost 549 of 1,404 transponder-months (39.10%): 79 past and 470 to come

Owed in all  61,384,615.38
Paid          7,538,461.53
Payable now  53,846,153.85

When the verdict changed
2024-04  9.18%  partial loss

Remaining months, with every usable spare switched in
From     To       Planned  Can run  Lost each month
2027-01  2034-12        8        5  1 to hardware, 2 to power
2035-01  2035-02        7        5  2 to power
2035-03  2036-05        7        4  3 to power
2036-06  2037-12        7        0  7 to fuel

Any one of these would make the loss total
- north wing fails
- 197.201 kg of fuel or more is lost
```

The report is for the month of the latest event or payment, or the first insured month if that's
later. `--as-of 2024-04` chooses another month, and leaves out later events. Later payments are then
shown as "Paid later", and aren't payable again.

The last section is *the warning*. If a band has two or more transponders that haven't failed, and all
of them are in the warning, they share one line, such as `- any C transponder fails`, where the first
of them would stand. Otherwise they keep their names. Spares, arrays and fuel always keep a line each.

`--json` prints JSON, with every month of the planned life and every unit of the warning by name. Give
`-` for the file to read standard input. The exit code is 1 for a mistake in the case, 2 for a wrong
command line or a file that can't be read, and 3 if the output can't be written.

## Writing a case
[examples/aurora.json](examples/aurora.json) uses every field but `cover`. Months are written
`2027-01`, watts are whole, kilograms have up to three decimal places, and money and percentages have
up to two.

| Field | What it holds |
|-|-|
| `satellite.transponders` | Each one's `name`, `band` and the `watts` that it needs. |
| `satellite.spares` | Each one's `name` and `band`. It can replace any one transponder in that band. |
| `satellite.arrays` | Each solar array's `name`, its `watts` in the first month, and any `monthly_decay_watts`. |
| `satellite.platform_watts` | The power that's used before any transponder gets some. |
| `satellite.fuel` | The `kg` at the start, and the `monthly_burn_kg`. |
| `plan` | The `first_month` and `life_months`. The plan has every transponder, until one of the optional `steps` gives another count. |
| `policy` | The `sum_insured`, and the `deductible_percent` and `total_loss_percent` of the insured transponder-months. 70% is written 70, so a `total_loss_percent` of 1 or less is refused. |
| `policy.cover` | The months `from` and `to` of the period of cover, which includes both. Without it, the policy is charged for the whole planned life. |
| `payments` | The `month` and `amount` of each payment that has been made under this policy. |
| `events` | Each one's `month` and `type`, and the fields below. |

| Event | Fields | What happened |
|-|-|-|
| `failure` | `unit` | A transponder, a spare or an array stopped for good. |
| `switchover` | `spare`, `transponder` | A spare took over from a failed transponder, and is tied to it until the spare fails. |
| `power_loss`, `power_recovery` | `array`, `watts` | An array lost some output, or a workaround won some back. |
| `fuel_loss` | `kg` | Fuel leaked or was wasted. |
| `burn_change` | `monthly_burn_kg` | Keeping position now takes less fuel, or more. |

Spell each band in one way. A case is refused if two transponders' bands differ only in the case of the
letters A to Z, in spaces at either end, or in both, as `Ku` and `KU` do. The message quotes both.

A `burn_change` or a `power_recovery` is refused if the satellite is dead by then. It's dead in just
three ways: it has run short of fuel in an earlier month, its tank is empty, or every array has failed.

## How the loss is worked out
The program replays the events month by month, and forecasts the rest of the life from the report's
month. A spare counts even if no switchover is recorded. In every month, past or remaining, each band's
idle spares stand in for its transponders that are down, those that need least power first.

The loss is the insured transponder-months that haven't run or won't. Each is put down to one cause:
fuel, then hardware, then power. Once the loss is above the deductible, the share beyond the deductible
is owed, so a 12% loss with a 10% deductible is owed 2% of the sum insured. Once it reaches the total
loss threshold, the whole sum is owed. What's owed, less what's been paid, is payable.

[NOTES.md](NOTES.md) has the finer rules.

## A period of cover
A policy with `"cover": {"from": "2026-07", "to": "2027-06"}` pays for the lifetime effect of what
happens in those months. The case still lists the satellite's whole history, and every event up to the
report's month is checked against the real satellite.

- **Earlier damage is neither claimed nor insured.** Each month from `from` on insures the lesser of
  the plan's count and what the satellite could run as the cover found it, still ageing and burning
  fuel. Earlier months insure 0. These counts replace the plan's throughout the report, and its second
  line says how many transponder-months they exclude.
- **What a workaround wins back during the cover is insured,** from its month on. For the insured
  counts, each array's lost power, and the burn, are the lowest that they've been as the cover began or
  after any month's events in it. A report uses the counts as of its month, and each earlier verdict
  uses those as of its own. A workaround after `to` changes no count.
- **Later damage is left out, but a workaround still lowers the claim.** After `to`, the report follows
  the satellite as the cover left it, still ageing and burning fuel. Each array's lost power, and the
  burn, count as the lowest that they've been at the end of the cover or after any later month's
  events. The report gives no warning, and ends by saying that the cover has ended.

A cover is refused if it starts outside the planned life, ends before it starts, or has nothing left
to insure as of the report's month. So is a report for a month before it starts, and a payment dated
before it starts, which would be an earlier policy's. In the JSON and the library's answer, `cover` has
`from`, `to` and `excluded`. It's null if the policy gives no cover.

## Limits that could surprise you
Some slips in a case aren't caught:
- An entry that's listed twice is taken as written, so a payment, or a loss of power or fuel, counts
  twice.
- A mistyped year can move the report's month, however far. An event after the planned life loses
  nothing, and a report after it warns of nothing.
- Any slip in a band but capitals and outer spaces makes another band. `Kv`, `K u`, or `Ku` with a tab
  after it, gets none of `Ku`'s spares.
- A deductible that's written as a fraction is accepted, so 0.05 means 0.05%.

A report may not say what you expect:
- A report on an earlier month shows the loss as it then stood. It offers whatever of that is unpaid,
  even if a workaround has since lowered the loss.
- A total loss can become partial again, and what was paid beyond what's then owed is shown as
  overpaid. A refund can't be recorded, except by lowering the payment.
- A satellite isn't dead just because every transponder has failed or all its power is lost. A
  `power_recovery` brings it back after any number of months with no power.
- The warning is only about one whole unit failing, or one loss of fuel, in the report's month. The
  loss can also become total through a loss of part of an array's power, a higher burn, or a switchover
  that ties a spare to a transponder with no power to run.
- When power is short, a transponder that isn't running may be safe to lose. The rest of its band then
  keep a line each in the warning, however many they are.

Covers have limits of their own:
- After a cover ends, its report may show a transponder running that has really stopped. A workaround
  that lasts to the end of one month lowers its claim for good, even if it's later undone.
- A workaround after a cover ends can leave some loss to no cover. A transponder that fails while
  earlier damage leaves it no power costs its cover nothing. If the power comes back after that cover
  ends, the earlier claim falls, and no cover is charged for the transponder.
- If that power comes back during the cover, the failed transponder becomes insured and lost. That
  raises the loss with no warning, and can even make it total.
- A cover can owe money though nothing failed in it, if a switchover in its months ties a spare to a
  transponder with no power to run.
- Two covers never charge for the same service, but each can be a total loss and owe its whole sum.

## Using the library
Add it to a Stet project with `stet add DIR SCOPE/standing`, where DIR is this folder, and call
`assess` in [standing.stet](standing.stet). It takes a `Case`, built in code or read from JSON, and an
optional month. It returns a `Standing`, or fails with a `Flaw` that has a `message()`. It reads no
files and prints nothing. With the scope `acme`:

```stet
import json
import acme/standing { Case, Money }

pub fn payable_now(case_json: Str) -> Money {
  standing.assess(json.decode_strict<Case>(case_json)).settlement.payable
}
```

## What's proved
`stet prove` checks these for every case that's accepted. Once a cover has ended, those about a month's
service are about the satellite as the cover left it. The next section says what the proofs leave out.

**In each report** ([src/standing.stet](src/standing.stet)):
- Each month of the life is reported once, with the count that's insured. The loss is the sum of the
  insured transponders that don't run, and each has one cause.
- Each month follows from the events up to it, and no later event changes a past month.
- What runs has fuel and power, and no other choice among the transponders with hardware runs more.
- A spare replaces at most one unit in a month, in its own band. Idle spares go to the transponders
  that need least, and none is left down that one of them could replace.
- The verdict and the amount follow the policy, rounded down to the cent. A larger loss never pays
  less, a loss of 1% or less is never total, and just the months of a change of verdict are listed.
- What's payable is what's owed less every payment, and never takes the payments above the sum insured.
- A cover's dates, what it insures and excludes, and the satellite that's followed once it has ended
  are as "A period of cover" says. Nothing that was paid before it began is taken off what it owes.
- No event lowers a dead satellite's lost power or its burn, and one that could still run a transponder
  never counts as dead.
- No band is spelled in two ways.
- A band gets one line in the warning just when "Running it" says. That loses no unit, adds none, and
  never makes more lines ([src/warning.stet](src/warning.stet)).

**Between reports** ([src/laws.stet](src/laws.stet)), where anything that's added goes at the end of
its list:
- Time alone changes no loss. If no event falls after one report's month and up to a later report's,
  both give the same service, verdict and amount owed.
- Nothing is paid twice. Once the amount payable is recorded, that month's report has no more to pay.
- A failure changes no service or amount in its month's report if its band has an idle spare that no
  other transponder is waiting for. If no event follows but its own switchover, that's so in any report.
- The warning comes true. Until the loss is total, a failure or a loss of fuel in the report's month is
  in the warning just if adding it makes the loss total. The warning names no unit that has already
  failed, no more fuel than is left, and nothing once a cover has ended.
- Covers that don't overlap never charge for the same service twice. In reports for one month, their
  losses in each month of the life add up to no more than the loss with no cover given.
- A renewal leaves no loss uninsured. If one cover starts with the plan and a second starts the month
  after it ends, those losses add up exactly, in reports for any month of the second.
- A cover with no event in its months loses nothing, and from its last month on, no cover's loss rises.

## What's only tested
- The proofs take the satellite's state from the code. They show that a failure stops its unit, that a
  switchover replaces one, that lost fuel leaves the tank, and that no event helps except by lowering
  lost power or the burn. All else about that state is only tested, including how it starts, what a
  change of power or burn does, and that a satellite which has run out of fuel stays retired.
- That a valid case is accepted is only tested, and so are the refusals that aren't implied above.
  Those include which spellings count as one band, and that each of the three ways of dying counts.
- That giving scarce spares to those that need least lets the most run is only tested.
- If a renewal is refused for having nothing to insure, that the first cover has the whole loss is only
  tested.
- The percentages are only tested, and so is that the default month is no later than "Running it" says.
- Reading the JSON and printing the report are only tested. For the warning, that includes finding
  which transponders haven't failed, the lines' order and wording, and that a band's line appears once.

`stet test --scripts` runs the tests. Besides fixed examples, they compare whole reports, the warning's
lines, and the refusal of events, plans and empty covers with a brute-force model. Its random cases
have up to six transponders, three bands, four spares, three arrays and 14 months. One script runs the
built command on 1,000 transponders.

Arithmetic is checked as the program runs, so an overflow would stop it and not change an amount.

## Speed
These are the best of several runs of the built command, in January 2027. Each case is like the one in
[test/run.sh](test/run.sh). It has four bands and one array, 30% of its transponders fail over the first
half of the life, and spares are switched in for two thirds of those.

| Transponders | Planned life | With no cover | With a cover for the whole life |
|-|-|-|-|
| 100 | 15 years | 2 ms | 2 ms |
| 1,000 | 50 years | 0.2 s | 0.2 s |
| 5,000 | 50 years | 4 s | 4 s |
