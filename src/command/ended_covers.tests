// Reports for a month after the cover, when damage is left out and workarounds still count.
import server/scenarios { run_command }
import ../main { refused, with_tool }
import ./cases { aurora, lark, small }

test "a policy isn't charged for damage from after its cover" with scenarios {
  with_tool(() => {
    case = aurora().set("policy.cover", `{"from": "2024-03", "to": "2025-02"}`)
    expect run_command("-", input: case.text()).stdout == """
      Aurora 3, as of 2027-01: partial loss
      Cover 2024-03 to 2025-02, excluding 0 transponder-months for earlier damage
      Lost 473 of 1,292 transponder-months (36.60%): 79 past and 394 to come

      Owed in all  56,897,832.81
      Paid          7,538,461.53
      Payable now  49,359,371.28

      When the verdict changed
      2024-04  9.98%  partial loss

      Remaining months, with every usable spare switched in
      From     To       Planned  Can run  Lost each month
      2027-01  2034-12        8        5  1 to hardware, 2 to power
      2035-01  2035-02        7        5  2 to power
      2035-03  2037-12        7        4  3 to power

      Cover has ended, and later damage is left out.

      """
  })
}

test "failures count in the cover's first and last months" with scenarios {
  with_tool(() => {
    case = lark().set("policy.cover", `{"from": "2026-07", "to": "2026-12"}`).set_list("events", [
      `{"month": "2026-06", "type": "failure", "unit": "K1"}`,
      `{"month": "2026-07", "type": "failure", "unit": "K2"}`,
      `{"month": "2026-12", "type": "failure", "unit": "K3"}`,
      `{"month": "2027-01", "type": "failure", "unit": "K4"}`,
    ])
    expect run_command("-", input: case.text()).stdout == """
      Lark, as of 2027-01: partial loss
      Cover 2026-07 to 2026-12, excluding 0 transponder-months for earlier damage
      Lost 31 of 72 transponder-months (43.05%): 7 past and 24 to come

      Owed in all  380,555.55
      Paid               0.00
      Payable now  380,555.55

      When the verdict changed
      2026-07  25.00%  partial loss

      Remaining months, with every usable spare switched in
      From     To       Planned  Can run  Lost each month
      2027-01  2027-12        4        2  2 to hardware

      Cover has ended, and later damage is left out.

      """
  })
}

test "a total loss's report also says that the cover has ended" with scenarios {
  with_tool(() => {
    case = lark()
      .set("policy.cover", `{"from": "2026-07", "to": "2026-12"}`)
      .set_list("events", [
        `{"month": "2026-03", "type": "failure", "unit": "north"}`,
        `{"month": "2026-09", "type": "failure", "unit": "south"}`,
      ])
      .set_list("payments", [`{"month": "2027-02", "amount": 400000}`])
    expect run_command("-", input: case.text()).stdout == """
      Lark, as of 2027-02: total loss
      Cover 2026-07 to 2026-12, excluding 54 transponder-months for earlier damage
      Lost 16 of 18 transponder-months (88.88%): 5 past and 11 to come

      Owed in all  1,000,000.00
      Paid           400,000.00
      Payable now    600,000.00

      When the verdict changed
      2026-09  88.88%  total loss

      Remaining months, with every usable spare switched in
      From     To       Planned  Can run  Lost each month
      2027-02  2027-12        1        0  1 to power

      Cover has ended, and later damage is left out.

      """
  })
}

test "workarounds after the cover lower its claim" with scenarios {
  with_tool(() => {
    case = lark().set("policy.cover", `{"from": "2026-01", "to": "2026-06"}`).set_list("events", [
      `{"month": "2026-03", "type": "power_loss", "array": "north", "watts": 200}`,
      `{"month": "2026-05", "type": "fuel_loss", "kg": 10}`,
      `{"month": "2026-09", "type": "power_loss", "array": "north", "watts": 50}`,
      `{"month": "2026-10", "type": "power_recovery", "array": "north", "watts": 100}`,
      `{"month": "2026-12", "type": "power_recovery", "array": "north", "watts": 50}`,
      `{"month": "2027-01", "type": "burn_change", "monthly_burn_kg": 1.5}`,
      `{"month": "2027-03", "type": "burn_change", "monthly_burn_kg": 3}`,
    ])
    expect run_command("-", input: case.text()).stdout == """
      Lark, as of 2027-03: partial loss
      Cover 2026-01 to 2026-06, excluding 0 transponder-months for earlier damage
      Lost 40 of 96 transponder-months (41.66%): 21 past and 19 to come

      Owed in all  366,666.66
      Paid               0.00
      Payable now  366,666.66

      When the verdict changed
      2026-03  45.83%  partial loss

      Remaining months, with every usable spare switched in
      From     To       Planned  Can run  Lost each month
      2027-03  2027-09        4        3  1 to power
      2027-10  2027-12        4        0  4 to fuel

      Cover has ended, and later damage is left out.

      """
  })
}

test "workarounds add to what's insured up to the cover's last month, and no later" with scenarios {
  with_tool(() => {
    case = small().set("policy.cover", `{"from": "2021-01", "to": "2021-12"}`).set_list("events", [
      `{"month": "2020-06", "type": "power_loss", "array": "wing", "watts": 200}`,
      `{"month": "2020-06", "type": "fuel_loss", "kg": 30}`,
      `{"month": "2021-03", "type": "failure", "unit": "K1"}`,
      `{"month": "2021-03", "type": "failure", "unit": "K2"}`,
      `{"month": "2021-03", "type": "failure", "unit": "K3"}`,
      `{"month": "2021-12", "type": "power_recovery", "array": "wing", "watts": 100}`,
      `{"month": "2021-12", "type": "burn_change", "monthly_burn_kg": 0.9}`,
      `{"month": "2022-01", "type": "power_recovery", "array": "wing", "watts": 100}`,
    ])
    expect run_command("-", input: case.text()).stdout == """
      Small, as of 2022-01: partial loss
      Cover 2021-01 to 2021-12, excluding 188 transponder-months for earlier damage
      Lost 157 of 244 transponder-months (64.34%): 11 past and 146 to come

      Owed in all  643,442.62
      Paid               0.00
      Payable now  643,442.62

      When the verdict changed
      2021-03  48.71%  partial loss

      Remaining months, with every usable spare switched in
      From     To       Planned  Can run  Lost each month
      2022-01  2028-01        3        1  2 to hardware
      2028-02  2029-12        0        0  none

      Cover has ended, and later damage is left out.

      """
  })
}

test "a lower burn on a dead satellite doesn't cancel an earlier claim" with scenarios {
  with_tool(() => {
    case = small().set("policy.cover", `{"from": "2020-01", "to": "2020-12"}`).set_list("events", [
      `{"month": "2020-06", "type": "fuel_loss", "kg": 60}`,
      `{"month": "2021-03", "type": "fuel_loss", "kg": 46}`,
      `{"month": "2021-06", "type": "burn_change", "monthly_burn_kg": 0.001}`,
    ])
    expect run_command("-", input: case.text())
      == refused("event 3: the satellite is dead, since it ran short of fuel in an earlier month")
  })
}

test "the JSON of an ended cover has every month, and no warning" with scenarios {
  with_tool(() => {
    case = small()
      .set("plan.life_months", "6")
      .set("policy.cover", `{"from": "2020-02", "to": "2020-04"}`)
      .set_list("events", [
        `{"month": "2020-01", "type": "power_loss", "array": "wing", "watts": 200}`,
        `{"month": "2020-03", "type": "power_recovery", "array": "wing", "watts": 100}`,
        `{"month": "2020-04", "type": "failure", "unit": "K1"}`,
        `{"month": "2020-04", "type": "failure", "unit": "K2"}`,
        `{"month": "2020-05", "type": "failure", "unit": "K3"}`,
        `{"month": "2020-05", "type": "power_recovery", "array": "wing", "watts": 100}`,
      ])
      .set_list("payments", [`{"month": "2020-06", "amount": 1000}`])
    expect run_command("- --as-of 2020-05 --json", input: case.text()).stdout
      == [
        `{"satellite":"Small","as_of":"2020-05",`,
        `"cover":{"from":"2020-02","to":"2020-04","excluded":6},`,
        `"loss":{"lost":3,"planned":14},"loss_percent":21.42,"verdict":"partial",`,
        `"settlement":{"owed":214285.71,"paid":0.00,"paid_later":1000.00,`,
        `"payable":213285.71,"overpaid":0.00},`,
        `"crossings":[{"month":"2020-04","verdict":"partial","loss_percent":21.42}],`,
        `"tipping":{"units":[],"fuel_kg":null},"months":[`,
        `{"month":"2020-01","planned":0,"running":2,"lost":{"fuel":0,"hardware":0,"power":0}},`,
        `{"month":"2020-02","planned":2,"running":2,"lost":{"fuel":0,"hardware":0,"power":0}},`,
        `{"month":"2020-03","planned":3,"running":3,"lost":{"fuel":0,"hardware":0,"power":0}},`,
        `{"month":"2020-04","planned":3,"running":2,"lost":{"fuel":0,"hardware":1,"power":0}},`,
        `{"month":"2020-05","planned":3,"running":2,"lost":{"fuel":0,"hardware":1,"power":0}},`,
        `{"month":"2020-06","planned":3,"running":2,"lost":{"fuel":0,"hardware":1,"power":0}}]}`,
        "\n",
      ].join("")
  })
}

test "an impossible event after the cover is refused by its place in the list" with scenarios {
  with_tool(() => {
    case = small()
      .set_list("satellite.spares", [`{"name": "S1", "band": "Ku"}`])
      .set("policy.cover", `{"from": "2020-01", "to": "2020-12"}`)
      .set_list("events", [
        `{"month": "2021-05", "type": "switchover", "spare": "S1", "transponder": "K2"}`,
        `{"month": "2020-03", "type": "failure", "unit": "K1"}`,
        `{"month": "2020-03", "type": "switchover", "spare": "S1", "transponder": "K1"}`,
        `{"month": "2021-04", "type": "failure", "unit": "K2"}`,
      ])
    expect run_command("-", input: case.text())
      == refused("event 1: that spare already replaces a transponder")
  })
}
