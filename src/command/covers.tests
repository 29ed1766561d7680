// Reports under a period of cover: what it excludes, and what its workarounds win back.
import server/scenarios { run_command }
import ../main { refused, with_tool }
import ./cases { CaseFile, aurora, lark, small }

// The example with a cover, and without the payment that an earlier policy made.
fn aurora_from_2026() -> CaseFile {
  aurora().set("policy.cover", `{"from": "2026-07", "to": "2027-06"}`).set_list("payments", [])
}

test "a policy isn't charged for damage from before its cover" with scenarios {
  with_tool(() => {
    expect run_command("-", input: aurora_from_2026().text()).stdout == """
      Aurora 3, as of 2027-01: partial loss
      Cover 2026-07 to 2027-06, excluding 412 transponder-months for earlier damage
      Lost 76 of 656 transponder-months (11.58%): 0 past and 76 to come

      Owed in all  11,853,658.53
      Paid                  0.00
      Payable now  11,853,658.53

      When the verdict changed
      2026-11  19.51%  partial loss

      Remaining months, with every usable spare switched in
      From     To       Planned  Can run  Lost each month
      2027-01  2035-02        5        5  none
      2035-03  2036-05        4        4  none
      2036-06  2037-12        4        0  4 to fuel

      Any one of these would make the loss total
      - north wing fails
      - 175.201 kg of fuel or more is lost

      """
    expect run_command("- --json", input: aurora_from_2026().text()).stdout
      .contains(`"cover":{"from":"2026-07","to":"2027-06","excluded":412}`)
  })
}

test "a cover that starts after the latest event, and outlasts the life" with scenarios {
  with_tool(() => {
    case = lark().set("policy.cover", `{"from": "2027-01", "to": "2028-06"}`).set_list("events", [
      `{"month": "2026-02", "type": "power_loss", "array": "south", "watts": 100}`,
      `{"month": "2026-09", "type": "fuel_loss", "kg": 4}`,
    ])
    expect run_command("-", input: case.text()).stdout == """
      Lark, as of 2027-01: within the deductible
      Cover 2027-01 to 2028-06, excluding 18 transponder-months for earlier damage
      Lost 0 of 30 transponder-months (0.00%): 0 past and 0 to come

      Owed in all  0.00
      Paid         0.00
      Payable now  0.00

      Remaining months, with every usable spare switched in
      From     To       Planned  Can run  Lost each month
      2027-01  2027-10        3        3  none
      2027-11  2027-12        0        0  none

      Any one of these would make the loss total
      - north fails
      - 14.001 kg of fuel or more is lost

      """
  })
}

test "power that's won back as a cover starts is insured" with scenarios {
  with_tool(() => {
    case = small().set("policy.cover", `{"from": "2021-01", "to": "2021-12"}`).set_list("events", [
      `{"month": "2020-12", "type": "power_loss", "array": "wing", "watts": 300}`,
      `{"month": "2021-01", "type": "power_recovery", "array": "wing", "watts": 300}`,
      `{"month": "2021-06", "type": "failure", "unit": "K1"}`,
      `{"month": "2021-06", "type": "failure", "unit": "K2"}`,
      `{"month": "2021-06", "type": "failure", "unit": "K3"}`,
    ])
    expect run_command("-", input: case.text()).stdout == """
      Small, as of 2021-06: total loss
      Cover 2021-01 to 2021-12, excluding 0 transponder-months for earlier damage
      Lost 309 of 432 transponder-months (71.52%): 0 past and 309 to come

      Owed in all  1,000,000.00
      Paid                 0.00
      Payable now  1,000,000.00

      When the verdict changed
      2021-06  71.52%  total loss

      Remaining months, with every usable spare switched in
      From     To       Planned  Can run  Lost each month
      2021-06  2029-12        4        1  3 to hardware

      """
  })
}

test "power that's won back and lost again in a cover is claimed" with scenarios {
  with_tool(() => {
    case = small().set("policy.cover", `{"from": "2021-01", "to": "2021-12"}`).set_list("events", [
      `{"month": "2020-06", "type": "power_loss", "array": "wing", "watts": 300}`,
      `{"month": "2021-03", "type": "power_recovery", "array": "wing", "watts": 300}`,
      `{"month": "2021-04", "type": "power_loss", "array": "wing", "watts": 300}`,
    ])
    expect run_command("-", input: case.text()).stdout == """
      Small, as of 2021-04: total loss
      Cover 2021-01 to 2021-12, excluding 6 transponder-months for earlier damage
      Lost 315 of 426 transponder-months (73.94%): 0 past and 315 to come

      Owed in all  1,000,000.00
      Paid                 0.00
      Payable now  1,000,000.00

      When the verdict changed
      2021-04  73.94%  total loss

      Remaining months, with every usable spare switched in
      From     To       Planned  Can run  Lost each month
      2021-04  2029-12        4        1  3 to power

      """
  })
}

test "a cover that starts with nothing to insure gains what's won back" with scenarios {
  with_tool(() => {
    case = small()
      .set("policy.cover", `{"from": "2021-01", "to": "2021-12"}`)
      .set_list("events", [
        `{"month": "2020-12", "type": "power_loss", "array": "wing", "watts": 400}`,
        `{"month": "2021-02", "type": "failure", "unit": "K1"}`,
        `{"month": "2021-03", "type": "power_recovery", "array": "wing", "watts": 400}`,
      ])
      .set("policy.total_loss_percent", "1.01")
      .set_list("payments", [`{"month": "2021-01", "amount": 1000}`])
    expect run_command("-", input: case.text()).stdout == """
      Small, as of 2021-03: total loss
      Cover 2021-01 to 2021-12, excluding 8 transponder-months for earlier damage
      Lost 106 of 424 transponder-months (25.00%): 0 past and 106 to come

      Owed in all  1,000,000.00
      Paid             1,000.00
      Payable now    999,000.00

      When the verdict changed
      2021-03  25.00%  total loss

      Remaining months, with every usable spare switched in
      From     To       Planned  Can run  Lost each month
      2021-03  2029-12        4        3  1 to hardware

      """
  })
}

test "each refusal of a cover exits with 1, and names the cover" with scenarios {
  with_tool(() => {
    too_late = lark().set("policy.cover", `{"from": "2028-01", "to": "2028-06"}`)
    expect run_command("-", input: too_late.text())
      == refused("the cover starts in 2028-01, which is outside the planned life")

    backward = lark().set("policy.cover", `{"from": "2026-07", "to": "2026-06"}`)
    expect run_command("-", input: backward.text())
      == refused("the cover ends in 2026-06, before it starts in 2026-07")

    expect run_command("- --as-of 2026-06", input: aurora_from_2026().text())
      == refused("there's no standing before the cover starts, in 2026-07")

    drained = lark()
      .set("policy.cover", `{"from": "2026-07", "to": "2027-06"}`)
      .set_list("events", [`{"month": "2026-06", "type": "fuel_loss", "kg": 37}`])
    expect run_command("-", input: drained.text())
      == refused("nothing is left to insure when the cover starts")
  })
}
