// The policy's thresholds, and the payments that have been made under it.
import server/scenarios { run_command }
import ../main { refused, with_tool }
import ../policy { Percent }
import ./cases { aurora, aurora_json, small }

// K1's failure is a loss of 2.5%.
fn small_loss(deductible: Str, total_loss: Str) -> Text {
  small()
    .set("policy.deductible_percent", deductible)
    .set("policy.total_loss_percent", total_loss)
    .set_list("events", [`{"month": "2029-01", "type": "failure", "unit": "K1"}`])
    .text()
}

const not_a_percentage = `"policy.total_loss_percent": must be above 1, since 70% is written 70`

test "thresholds of 0.05 and 0.7 don't make a small loss total" with scenarios {
  with_tool(() => {
    expect run_command("-", input: small_loss("0.05", "0.7")) == refused(not_a_percentage)
  })
}

test "a total loss threshold has to be above 1, but a deductible needn't be" with scenarios {
  with_tool(() => {
    case = small().set("policy.total_loss_percent", each("0", "1"))
    expect run_command("-", input: case.text()) == refused(not_a_percentage)

    lowest = small()
      .set("policy.deductible_percent", each("0.05", "1"))
      .set("policy.total_loss_percent", "1.01")
    expect run_command("-", input: lowest.text()).exit_code == 0
  })
}

type WholePercent = Int where 2 <= it <= 100

test "any threshold is accepted as a percentage, and refused as a fraction" (
  total: WholePercent,
  below: u8,
) with scenarios {
  with_tool(() => {
    deductible = Int(below) % total
    as_meant = small_loss("{deductible}", "{total}")
    expect run_command("-", input: as_meant).exit_code == 0

    // The deductible may have been written either way.
    for written in ["{deductible}", "{Percent.units(deductible)}"] {
      slip = small_loss(written, "{Percent.units(total)}")
      expect run_command("-", input: slip) == refused(not_a_percentage)
    }
  })
}

// The example's first loss is in 2024-04, and it's paid in full in 2024-08.
test "a report on an earlier month doesn't offer to pay what has since been paid" with scenarios {
  with_tool(() => {
    printed = run_command("- --as-of 2024-04", input: aurora_json).stdout
    expect printed.contains("Owed in all  7,538,461.53\n")
    expect printed.contains("Paid later   7,538,461.53\n")
    expect printed.contains("Payable now          0.00\n")
  })
}

test "an earlier policy's payment is refused, and not deducted" with scenarios {
  with_tool(() => {
    case = aurora().set("policy.cover", `{"from": "2026-11", "to": "2027-10"}`)
    expect run_command("-", input: case.text())
      == refused("the payment in 2024-08 is before the cover starts, in 2026-11")
  })
}
