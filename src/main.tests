// These tests run the real main on a simulated machine. This file has those of its options, input
// and exit codes, and command/ has the rest, by subject.
import server/scenarios { CommandResult, run_command }
import ./command/cases { aurora, aurora_json }
import ./standing { Standing }

pub fn with_tool(scene: fn()) { scenarios.run(main, autostart: false, files: [], scene) }

pub fn refused(message: Str) -> CommandResult {
  CommandResult { exit_code: 1, stderr: "standing: {message}\n" }
}

test "the example, as text and as JSON" with scenarios {
  with_tool(() => {
    scenarios.write_file("case.json", aurora_json)
    expect run_command("case.json").stdout == """
      Aurora 3, as of 2027-01: partial loss
      Lost 549 of 1,404 transponder-months (39.10%): 79 past and 470 to come

      Owed in all  61,384,615.38
      Paid          7,538,461.53
      Payable now  53,846,153.85

      When the verdict changed
      2024-04  9.18%  partial loss

      Remaining months, with every usable spare switched in
      From     To       Planned  Can run  Lost each month
      2027-01  2034-12        8        5  1 to hardware, 2 to power
      2035-01  2035-02        7        5  2 to power
      2035-03  2036-05        7        4  3 to power
      2036-06  2037-12        7        0  7 to fuel

      Any one of these would make the loss total
      - north wing fails
      - 197.201 kg of fuel or more is lost

      """
    expect run_command("case.json --as-of 2023-09").stdout.contains("Payable now          0.00\n")

    printed = run_command("case.json --json").stdout
    expect json.decode_strict<Standing>(printed) == standing.assess(json.decode<Case>(aurora_json))
    expect printed.contains(`"tipping":{"units":["north wing"],"fuel_kg":197.201}`)
    expect printed.contains(`"cover":null`)
  })
}

test "a case that the library writes as JSON gets the same report" with scenarios {
  with_tool(() => {
    covered = aurora().set("policy.cover", `{"from": "2024-03", "to": "2025-02"}`)
    input = each(aurora().text(), covered.text())
    printed = run_command("-", input: json.encode(json.decode_strict<Case>(input)))
    expect printed.exit_code == 0 and printed == run_command("-", input: input)
  })
}

test "a mistake in the case exits with 1, and says where it is" with scenarios {
  with_tool(() => {
    expect run_command("-", input: aurora().set("events.2.unit", `"K9"`).text())
      == refused(`event 3: no unit is named "K9"`)
    expect run_command("-", input: aurora().set("events.5.kg", "-110").text())
      == refused(`"events[5].kg": must be at least 0`)
    expect run_command("-", input: aurora().set("policy.deductible_percent", "70").text())
      == refused(`"policy": the deductible must be below the total loss`)
    expect run_command("-", input: aurora().set("plan.steps.0.transponders", "8").text())
      == refused("the plan insures 8 in 2035-08, but even with no failures only 7 could run")

    // This message gives a line, so the field is renamed in the file's own text.
    expect run_command("-", input: aurora_json.replace(`"payments"`, `"payment"`))
      == refused("line 40: payment isn't allowed here. Did you mean payments?")
  })
}

test "a wrong command line or a missing file exits with 2" with scenarios {
  with_tool(() => {
    expect run_command("nothing")
      == CommandResult { exit_code: 2, stderr: "standing: \"nothing\": no such file or folder\n" }
    expect run_command("- --as-of soon").exit_code == 2
  })
}

// Any values that their types allow, so most of these cases are refused.
test "no case makes the library panic" (case: Case) {
  _ = standing.assess(case) catch _ { return }
}

table Extreme | text: Str {
  zero        | "0"
  one         | "1"
  most_cents  | "92233720368547758.07"
  most_grams  | "9223372036854775.807"
  half_an_int | "4611686018427387903"
  largest_int | "9223372036854775807"
}

test "an extreme number in any field is answered or refused, without a panic" {
  // Fields that share a line get the number together, so that their sum is tried too.
  paths: List<Text> = each(
    ["satellite.transponders.6.watts", "satellite.transponders.7.watts"],
    ["satellite.arrays.0.watts", "satellite.arrays.1.watts"],
    ["satellite.arrays.0.monthly_decay_watts", "satellite.arrays.1.monthly_decay_watts"],
    ["satellite.platform_watts"],
    ["satellite.fuel.kg"],
    ["satellite.fuel.monthly_burn_kg"],
    ["plan.life_months"],
    ["plan.steps.0.transponders"],
    ["policy.sum_insured"],
    ["events.3.watts"],
    ["events.4.watts"],
    ["events.5.kg"],
    ["events.6.monthly_burn_kg"],
    ["payments.0.amount"],
  )

  number = each(Extreme.all).text
  var file = aurora()
  for path in paths {
    expect file.has(path)
    file = file.set(path, number)
  }

  case = json.decode_strict<Case>(file.text()) catch _ { return }
  assessment = Assessment(case) catch _ { return }
  expect report.text(assessment).starts_with("Aurora 3")
}
