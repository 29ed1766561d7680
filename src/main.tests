// These tests run the real main on a simulated machine.
import server/scenarios { CommandResult, run_command }
import ./standing { Standing }

const aurora: [u8] = embed "../examples/aurora.json"

fn with_tool(scene: fn()) { scenarios.run(main, autostart: false, files: [], scene) }

fn edited(from: Str, to: Str) -> Text { aurora.utf8_lossy().replace(from, to) }

fn refused(message: Str) -> CommandResult {
  CommandResult { exit_code: 1, stderr: "standing: {message}\n" }
}

test "the example, as text and as JSON" with scenarios {
  with_tool(() => {
    scenarios.write_file("case.json", aurora)
    expect run_command("case.json").stdout.contains("Payable now  53,846,153.85\n")
    expect run_command("case.json --as-of 2023-09").stdout.contains("Payable now          0.00\n")

    printed = run_command("case.json --json").stdout
    expect json.decode_strict<Standing>(printed) == standing.assess(json.decode<Case>(aurora))
    expect printed.contains(`"tipping":{"units":["north wing"],"fuel_kg":197.201}`)
  })
}

// The example's first loss is in 2024-04, and it's paid in full in 2024-08.
test "a report on an earlier month doesn't offer to pay what has since been paid" with scenarios {
  with_tool(() => {
    printed = run_command("- --as-of 2024-04", input: aurora).stdout
    expect printed.contains("Owed in all  7,538,461.53\n")
    expect printed.contains("Paid later   7,538,461.53\n")
    expect printed.contains("Payable now          0.00\n")
  })
}

test "a mistake in the case exits with 1, and says where it is" with scenarios {
  with_tool(() => {
    expect run_command("-", input: edited(`"unit": "K1"`, `"unit": "K9"`))
      == refused(`event 3: no unit is named "K9"`)
    expect run_command("-", input: edited(`"payments"`, `"payment"`))
      == refused("line 40: payment isn't allowed here. Did you mean payments?")
    expect run_command("-", input: edited(`"kg": 110`, `"kg": -110`))
      == refused(`"events[5].kg": must be at least 0`)
    expect run_command("-", input: edited(`"deductible_percent": 5`, `"deductible_percent": 70`))
      == refused(`"policy": the deductible must be below the total loss`)
    expect run_command("-", input: edited(`"transponders": 7`, `"transponders": 8`))
      == refused("the plan insures 8 in 2035-08, but even with no failures only 7 could run")
  })
}

test "a wrong command line or a missing file exits with 2" with scenarios {
  with_tool(() => {
    expect run_command("nothing")
      == CommandResult { exit_code: 2, stderr: "standing: \"nothing\": no such file or folder\n" }
    expect run_command("- --as-of soon").exit_code == 2
  })
}

// Any values that their types allow, so most of these cases are refused.
test "no case makes the library panic" (case: Case) {
  _ = standing.assess(case) catch _ { return }
}

table Extreme | text: Str {
  zero        | "0"
  one         | "1"
  most_cents  | "92233720368547758.07"
  most_grams  | "9223372036854775.807"
  half_an_int | "4611686018427387903"
  largest_int | "9223372036854775807"
}

test "an extreme number in any field is answered or refused, without a panic" {
  (field, number) = each(
    ("watts", "260"),
    ("watts", "1100"),
    ("watts", "900"),
    ("watts", "150"),
    ("monthly_decay_watts", "1"),
    ("platform_watts", "580"),
    ("kg", "480"),
    ("kg", "110"),
    ("monthly_burn_kg", "2.5"),
    ("monthly_burn_kg", "2.2"),
    ("life_months", "180"),
    ("transponders", "7"),
    ("sum_insured", "180000000"),
    ("amount", "7538461.53"),
  )

  input = edited("\"{field}\": {number}", "\"{field}\": {each(Extreme.all).text}")
  case = json.decode_strict<Case>(input) catch _ { return }
  result = standing.assess(case) catch _ { return }
  expect report.text(result).starts_with("Aurora 3")
}
