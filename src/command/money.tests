// The policy's thresholds, and the payments that have been made under it.
import server/scenarios { run_command }
import ../main { refused, with_tool }
import ../policy { Percent }
import ./cases { aurora, aurora_json, small }

// K1's failure is a loss of 2.5%.
fn small_loss(deductible: Str, total_loss: Str) -> Text {
  small()
    .set("policy.deductible_percent", deductible)
    .set("policy.total_loss_percent", total_loss)
    .set_list("events", [`{"month": "2029-01", "type": "failure", "unit": "K1"}`])
    .text()
}

const not_a_percentage = `"policy.total_loss_percent": must be above 1, since 70% is written 70`

test "thresholds of 0.05 and 0.7 don't make a small loss total" with scenarios {
  with_tool(() => {
    expect run_command("-", input: small_loss("0.05", "0.7")) == refused(not_a_percentage)
  })
}

test "a total loss threshold has to be above 1, but a deductible needn't be" with scenarios {
  with_tool(() => {
    case = small().set("policy.total_loss_percent", each("0", "1"))
    expect run_command("-", input: case.text()) == refused(not_a_percentage)

    lowest = small()
      .set("policy.deductible_percent", each("0.05", "1"))
      .set("policy.total_loss_percent", "1.01")
    expect run_command("-", input: lowest.text()).exit_code == 0
  })
}

type WholePercent = Int where 2 <= it <= 100

test "any threshold is accepted as a percentage, and refused as a fraction" (
  total: WholePercent,
  below: u8,
) with scenarios {
  with_tool(() => {
    deductible = Int(below) % total
    as_meant = small_loss("{deductible}", "{total}")
    expect run_command("-", input: as_meant).exit_code == 0

    // The deductible may have been written either way.
    for written in ["{deductible}", "{Percent.units(deductible)}"] {
      slip = small_loss(written, "{Percent.units(total)}")
      expect run_command("-", input: slip) == refused(not_a_percentage)
    }
  })
}

test "a loss at the deductible pays nothing, and a failure after the life adds none"
    with scenarios {
  with_tool(() => {
    case = small().set("policy.deductible_percent", "2.5").set_list("events", [
      `{"month": "2029-01", "type": "failure", "unit": "K1"}`,
      `{"month": "2030-03", "type": "failure", "unit": "K2"}`,
    ])
    expect run_command("-", input: case.text()).stdout == """
      Small, as of 2030-03: within the deductible
      Lost 12 of 480 transponder-months (2.50%): 12 past and 0 to come

      Owed in all  0.00
      Paid         0.00
      Payable now  0.00

      The planned life is over.

      No single further failure would make the loss total.

      """
  })
}

test "a loss at the total loss threshold is total" with scenarios {
  with_tool(() => {
    case = small()
      .set("policy.deductible_percent", "5")
      .set("policy.total_loss_percent", "75")
      .set_list("events", [
        `{"month": "2020-01", "type": "failure", "unit": "K1"}`,
        `{"month": "2020-01", "type": "power_loss", "array": "wing", "watts": 300}`,
      ])
    expect run_command("-", input: case.text()).stdout == """
      Small, as of 2020-01: total loss
      Lost 360 of 480 transponder-months (75.00%): 0 past and 360 to come

      Owed in all  1,000,000.00
      Paid                 0.00
      Payable now  1,000,000.00

      When the verdict changed
      2020-01  75.00%  total loss

      Remaining months, with every usable spare switched in
      From     To       Planned  Can run  Lost each month
      2020-01  2029-12        4        1  1 to hardware, 2 to power

      """
  })
}

// The example's first loss is in 2024-04, and it's paid in full in 2024-08.
test "a report on an earlier month doesn't offer to pay what has since been paid" with scenarios {
  with_tool(() => {
    expect run_command("- --as-of 2024-04", input: aurora_json).stdout == """
      Aurora 3, as of 2024-04: partial loss
      Lost 129 of 1,404 transponder-months (9.18%): 0 past and 129 to come

      Owed in all  7,538,461.53
      Paid                 0.00
      Paid later   7,538,461.53
      Payable now          0.00

      When the verdict changed
      2024-04  9.18%  partial loss

      Remaining months, with every usable spare switched in
      From     To       Planned  Can run  Lost each month
      2024-04  2034-12        8        7  1 to hardware
      2035-01  2037-12        7        7  none

      Any one of these would make the loss total
      - 332.501 kg of fuel or more is lost

      """
  })
}

test "an earlier policy's payment is refused, and not deducted" with scenarios {
  with_tool(() => {
    case = aurora().set("policy.cover", `{"from": "2026-11", "to": "2027-10"}`)
    expect run_command("-", input: case.text())
      == refused("the payment in 2024-08 is before the cover starts, in 2026-11")
  })
}

test "a total loss that's been paid can become partial, and is then overpaid" with scenarios {
  with_tool(() => {
    case = small()
      .set("policy.deductible_percent", "5")
      .set_list("events", [
        `{"month": "2021-06", "type": "power_recovery", "array": "wing", "watts": 200}`,
        `{"month": "2020-06", "type": "power_loss", "array": "wing", "watts": 300}`,
      ])
      .set_list("payments", [`{"month": "2020-09", "amount": 1000000}`])
    expect run_command("-", input: case.text()).stdout == """
      Small, as of 2021-06: partial loss
      Lost 139 of 480 transponder-months (28.95%): 36 past and 103 to come

      Owed in all    239,583.33
      Paid         1,000,000.00
      Payable now          0.00
      Overpaid       760,416.67

      When the verdict changed
      2020-06  71.87%  total loss
      2021-06  28.95%  partial loss

      Remaining months, with every usable spare switched in
      From     To       Planned  Can run  Lost each month
      2021-06  2029-12        4        3  1 to power

      Any one of these would make the loss total
      - wing fails
      - 65.001 kg of fuel or more is lost

      """
  })
}

test "payments above the sum insured are refused, even if one is after the report" with scenarios {
  with_tool(() => {
    case = small()
      .set_list("events", [`{"month": "2020-03", "type": "failure", "unit": "K1"}`])
      .set_list("payments", [
        `{"month": "2020-04", "amount": 600000}`,
        `{"month": "2022-01", "amount": 400000.01}`,
      ])
    expect run_command("- --as-of 2020-06", input: case.text())
      == refused("the payments add up to more than the sum insured")
  })
}
