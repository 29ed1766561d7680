// These tests run the real main on a simulated machine.
import server/scenarios { CommandResult, run_command }
import ./command/cases { CaseFile, aurora, aurora_json, heron, lark, small, wren }
import ./payload { Transponder }
import ./policy { Percent }
import ./solar { SolarArray }
import ./standing { Standing }

fn with_tool(scene: fn()) { scenarios.run(main, autostart: false, files: [], scene) }

fn refused(message: Str) -> CommandResult {
  CommandResult { exit_code: 1, stderr: "standing: {message}\n" }
}

test "the example, as text and as JSON" with scenarios {
  with_tool(() => {
    scenarios.write_file("case.json", aurora_json)
    expect run_command("case.json").stdout.contains("Payable now  53,846,153.85\n")
    expect run_command("case.json --as-of 2023-09").stdout.contains("Payable now          0.00\n")

    printed = run_command("case.json --json").stdout
    expect json.decode_strict<Standing>(printed) == standing.assess(json.decode<Case>(aurora_json))
    expect printed.contains(`"tipping":{"units":["north wing"],"fuel_kg":197.201}`)
    expect printed.contains(`"cover":null`)
  })
}

test "a case that the library writes as JSON gets the same report" with scenarios {
  with_tool(() => {
    input = each(aurora().text(), aurora_from_2026().text())
    printed = run_command("-", input: json.encode(json.decode_strict<Case>(input)))
    expect printed.exit_code == 0 and printed == run_command("-", input: input)
  })
}

// The example's first loss is in 2024-04, and it's paid in full in 2024-08.
test "a report on an earlier month doesn't offer to pay what has since been paid" with scenarios {
  with_tool(() => {
    printed = run_command("- --as-of 2024-04", input: aurora_json).stdout
    expect printed.contains("Owed in all  7,538,461.53\n")
    expect printed.contains("Paid later   7,538,461.53\n")
    expect printed.contains("Payable now          0.00\n")
  })
}

// The example with no payments, and only its first event: K3 fails in 2023-09.
fn first_failure_alone() -> CaseFile {
  aurora()
    .set_list("events", [`{"month": "2023-09", "type": "failure", "unit": "K3"}`])
    .set_list("payments", [])
}

test "a failure isn't paid for while its spare sits idle" with scenarios {
  with_tool(() => {
    case = first_failure_alone()
    expect run_command("- --as-of 2033-09", input: case.text()).stdout == """
      Aurora 3, as of 2033-09: within the deductible
      Lost 0 of 1,404 transponder-months (0.00%): 0 past and 0 to come

      Owed in all  0.00
      Paid         0.00
      Payable now  0.00

      Remaining months, with every usable spare switched in
      From     To       Planned  Can run  Lost each month
      2033-09  2034-12        8        8  none
      2035-01  2035-07        7        8  none
      2035-08  2037-12        7        7  none

      No single further failure would make the loss total.

      """
  })
}

test "a late switchover loses nothing" with scenarios {
  with_tool(() => {
    case = wren().set_list("events", [
      `{"month": "2027-02", "type": "failure", "unit": "K1"}`,
      `{"month": "2027-06", "type": "switchover", "spare": "KS", "transponder": "K1"}`,
    ])
    expect run_command("-", input: case.text()).stdout == """
      Wren, as of 2027-06: within the deductible
      Lost 0 of 30 transponder-months (0.00%): 0 past and 0 to come

      Owed in all  0.00
      Paid         0.00
      Payable now  0.00

      Remaining months, with every usable spare switched in
      From     To       Planned  Can run  Lost each month
      2027-06  2027-10        3        3  none

      No single further failure would make the loss total.

      """
  })
}

test "an idle spare stands in for only one of two failures" with scenarios {
  with_tool(() => {
    case = wren().set_list("events", [
      `{"month": "2027-02", "type": "failure", "unit": "K1"}`,
      `{"month": "2027-04", "type": "failure", "unit": "K2"}`,
      `{"month": "2027-06", "type": "failure", "unit": "C1"}`,
    ])
    expect run_command("- --as-of 2027-08", input: case.text()).stdout == """
      Wren, as of 2027-08: partial loss
      Lost 12 of 30 transponder-months (40.00%): 6 past and 6 to come

      Owed in all  1,200.00
      Paid             0.00
      Payable now  1,200.00

      When the verdict changed
      2027-04  23.33%  partial loss

      Remaining months, with every usable spare switched in
      From     To       Planned  Can run  Lost each month
      2027-08  2027-10        3        1  2 to hardware

      No single further failure would make the loss total.

      """
  })
}

test "the months that a spare covered stay covered when it fails" with scenarios {
  with_tool(() => {
    case = wren().set_list("events", [
      `{"month": "2027-02", "type": "failure", "unit": "K1"}`,
      `{"month": "2027-07", "type": "failure", "unit": "KS"}`,
    ])
    expect run_command("- --as-of 2027-09", input: case.text()).stdout == """
      Wren, as of 2027-09: partial loss
      Lost 4 of 30 transponder-months (13.33%): 2 past and 2 to come

      Owed in all  400.00
      Paid           0.00
      Payable now  400.00

      When the verdict changed
      2027-07  13.33%  partial loss

      Remaining months, with every usable spare switched in
      From     To       Planned  Can run  Lost each month
      2027-09  2027-10        3        2  1 to hardware

      No single further failure would make the loss total.

      """
  })
}

test "an idle spare moves to a smaller need, until a switchover ties it" with scenarios {
  with_tool(() => {
    case = wren().set_list("events", [
      `{"month": "2027-02", "type": "failure", "unit": "K2"}`,
      `{"month": "2027-04", "type": "failure", "unit": "K1"}`,
      `{"month": "2027-04", "type": "power_loss", "array": "wing", "watts": 300}`,
      `{"month": "2027-07", "type": "switchover", "spare": "KS", "transponder": "K2"}`,
    ])
    expect run_command("- --as-of 2027-09", input: case.text()).stdout == """
      Wren, as of 2027-09: partial loss
      Lost 11 of 30 transponder-months (36.66%): 7 past and 4 to come

      Owed in all  1,100.00
      Paid             0.00
      Payable now  1,100.00

      When the verdict changed
      2027-04  23.33%  partial loss

      Remaining months, with every usable spare switched in
      From     To       Planned  Can run  Lost each month
      2027-09  2027-10        3        1  1 to hardware, 1 to power

      No single further failure would make the loss total.

      """
  })
}

// The example with a cover, and without the payment that an earlier policy made.
fn aurora_from_2026() -> CaseFile {
  aurora().set("policy.cover", `{"from": "2026-07", "to": "2027-06"}`).set_list("payments", [])
}

test "a policy isn't charged for damage from before its cover" with scenarios {
  with_tool(() => {
    expect run_command("-", input: aurora_from_2026().text()).stdout == """
      Aurora 3, as of 2027-01: partial loss
      Cover 2026-07 to 2027-06, excluding 412 transponder-months for earlier damage
      Lost 76 of 656 transponder-months (11.58%): 0 past and 76 to come

      Owed in all  11,853,658.53
      Paid                  0.00
      Payable now  11,853,658.53

      When the verdict changed
      2026-11  19.51%  partial loss

      Remaining months, with every usable spare switched in
      From     To       Planned  Can run  Lost each month
      2027-01  2035-02        5        5  none
      2035-03  2036-05        4        4  none
      2036-06  2037-12        4        0  4 to fuel

      Any one of these would make the loss total
      - north wing fails
      - 175.201 kg of fuel or more is lost

      """
    expect run_command("- --json", input: aurora_from_2026().text()).stdout
      .contains(`"cover":{"from":"2026-07","to":"2027-06","excluded":412}`)
  })
}

test "a cover that starts after the latest event, and outlasts the life" with scenarios {
  with_tool(() => {
    case = lark().set("policy.cover", `{"from": "2027-01", "to": "2028-06"}`).set_list("events", [
      `{"month": "2026-02", "type": "power_loss", "array": "south", "watts": 100}`,
      `{"month": "2026-09", "type": "fuel_loss", "kg": 4}`,
    ])
    expect run_command("-", input: case.text()).stdout == """
      Lark, as of 2027-01: within the deductible
      Cover 2027-01 to 2028-06, excluding 18 transponder-months for earlier damage
      Lost 0 of 30 transponder-months (0.00%): 0 past and 0 to come

      Owed in all  0.00
      Paid         0.00
      Payable now  0.00

      Remaining months, with every usable spare switched in
      From     To       Planned  Can run  Lost each month
      2027-01  2027-10        3        3  none
      2027-11  2027-12        0        0  none

      Any one of these would make the loss total
      - north fails
      - 14.001 kg of fuel or more is lost

      """
  })
}

test "a policy isn't charged for damage from after its cover" with scenarios {
  with_tool(() => {
    case = aurora().set("policy.cover", `{"from": "2024-03", "to": "2025-02"}`)
    expect run_command("-", input: case.text()).stdout == """
      Aurora 3, as of 2027-01: partial loss
      Cover 2024-03 to 2025-02, excluding 0 transponder-months for earlier damage
      Lost 473 of 1,292 transponder-months (36.60%): 79 past and 394 to come

      Owed in all  56,897,832.81
      Paid          7,538,461.53
      Payable now  49,359,371.28

      When the verdict changed
      2024-04  9.98%  partial loss

      Remaining months, with every usable spare switched in
      From     To       Planned  Can run  Lost each month
      2027-01  2034-12        8        5  1 to hardware, 2 to power
      2035-01  2035-02        7        5  2 to power
      2035-03  2037-12        7        4  3 to power

      Cover has ended, and later damage is left out.

      """
  })
}

test "workarounds after the cover lower its claim" with scenarios {
  with_tool(() => {
    case = lark().set("policy.cover", `{"from": "2026-01", "to": "2026-06"}`).set_list("events", [
      `{"month": "2026-03", "type": "power_loss", "array": "north", "watts": 200}`,
      `{"month": "2026-05", "type": "fuel_loss", "kg": 10}`,
      `{"month": "2026-09", "type": "power_loss", "array": "north", "watts": 50}`,
      `{"month": "2026-10", "type": "power_recovery", "array": "north", "watts": 100}`,
      `{"month": "2026-12", "type": "power_recovery", "array": "north", "watts": 50}`,
      `{"month": "2027-01", "type": "burn_change", "monthly_burn_kg": 1.5}`,
      `{"month": "2027-03", "type": "burn_change", "monthly_burn_kg": 3}`,
    ])
    expect run_command("-", input: case.text()).stdout == """
      Lark, as of 2027-03: partial loss
      Cover 2026-01 to 2026-06, excluding 0 transponder-months for earlier damage
      Lost 40 of 96 transponder-months (41.66%): 21 past and 19 to come

      Owed in all  366,666.66
      Paid               0.00
      Payable now  366,666.66

      When the verdict changed
      2026-03  45.83%  partial loss

      Remaining months, with every usable spare switched in
      From     To       Planned  Can run  Lost each month
      2027-03  2027-09        4        3  1 to power
      2027-10  2027-12        4        0  4 to fuel

      Cover has ended, and later damage is left out.

      """
  })
}

test "failures count in the cover's first and last months" with scenarios {
  with_tool(() => {
    case = lark().set("policy.cover", `{"from": "2026-07", "to": "2026-12"}`).set_list("events", [
      `{"month": "2026-06", "type": "failure", "unit": "K1"}`,
      `{"month": "2026-07", "type": "failure", "unit": "K2"}`,
      `{"month": "2026-12", "type": "failure", "unit": "K3"}`,
      `{"month": "2027-01", "type": "failure", "unit": "K4"}`,
    ])
    expect run_command("-", input: case.text()).stdout == """
      Lark, as of 2027-01: partial loss
      Cover 2026-07 to 2026-12, excluding 0 transponder-months for earlier damage
      Lost 31 of 72 transponder-months (43.05%): 7 past and 24 to come

      Owed in all  380,555.55
      Paid               0.00
      Payable now  380,555.55

      When the verdict changed
      2026-07  25.00%  partial loss

      Remaining months, with every usable spare switched in
      From     To       Planned  Can run  Lost each month
      2027-01  2027-12        4        2  2 to hardware

      Cover has ended, and later damage is left out.

      """
  })
}

test "a total loss's report also says that the cover has ended" with scenarios {
  with_tool(() => {
    case = lark()
      .set("policy.cover", `{"from": "2026-07", "to": "2026-12"}`)
      .set_list("events", [
        `{"month": "2026-03", "type": "failure", "unit": "north"}`,
        `{"month": "2026-09", "type": "failure", "unit": "south"}`,
      ])
      .set_list("payments", [`{"month": "2027-02", "amount": 400000}`])
    expect run_command("-", input: case.text()).stdout == """
      Lark, as of 2027-02: total loss
      Cover 2026-07 to 2026-12, excluding 54 transponder-months for earlier damage
      Lost 16 of 18 transponder-months (88.88%): 5 past and 11 to come

      Owed in all  1,000,000.00
      Paid           400,000.00
      Payable now    600,000.00

      When the verdict changed
      2026-09  88.88%  total loss

      Remaining months, with every usable spare switched in
      From     To       Planned  Can run  Lost each month
      2027-02  2027-12        1        0  1 to power

      Cover has ended, and later damage is left out.

      """
  })
}

test "each refusal of a cover exits with 1, and names the cover" with scenarios {
  with_tool(() => {
    too_late = lark().set("policy.cover", `{"from": "2028-01", "to": "2028-06"}`)
    expect run_command("-", input: too_late.text())
      == refused("the cover starts in 2028-01, which is outside the planned life")

    backward = lark().set("policy.cover", `{"from": "2026-07", "to": "2026-06"}`)
    expect run_command("-", input: backward.text())
      == refused("the cover ends in 2026-06, before it starts in 2026-07")

    expect run_command("- --as-of 2026-06", input: aurora_from_2026().text())
      == refused("there's no standing before the cover starts, in 2026-07")

    drained = lark()
      .set("policy.cover", `{"from": "2026-07", "to": "2027-06"}`)
      .set_list("events", [`{"month": "2026-06", "type": "fuel_loss", "kg": 37}`])
    expect run_command("-", input: drained.text())
      == refused("nothing is left to insure when the cover starts")
  })
}

// Each has this name and band, and needs 100 watts.
fn transponders(bands_by_name: [(Str, Str)]) -> Text {
  json.encode(bands_by_name.map(((name, band)) => Transponder { name, band, watts: 100 }))
}

// Lark's platform takes 100 watts, so two arrays of 300 run five transponders of 100.
fn two_arrays(watts: Int) -> Text {
  json.encode([SolarArray { name: "north", watts }, SolarArray { name: "south", watts }])
}

const early_leak = `{"month": "2026-01", "type": "fuel_loss", "kg": 34}`
const two_bands: [(Str, Str)] = [("K1", "Ku"), ("K2", "Ku"), ("C1", "C"), ("C2", "C")]

test "a band of 24 gets one line in the warning" with scenarios {
  with_tool(() => {
    var carried = List<Transponder>()
    for n in 1..=24 {
      carried.push(Transponder { name: "C{n}", band: "C", watts: 80 })
    }

    for n in 1..=24 {
      carried.push(Transponder { name: "K{n}", band: "Ku", watts: if n <= 16 { 250 } else { 320 } })
    }

    case = heron().set("satellite.transponders", json.encode(carried))
    expect run_command("-", input: case.text()).stdout == """
      Heron, as of 2026-04: partial loss
      Lost 6,457 of 8,640 transponder-months (74.73%): 0 past and 6,457 to come

      Owed in all  174,334,490.74
      Paid                   0.00
      Payable now  174,334,490.74

      When the verdict changed
      2026-04  74.73%  partial loss

      Remaining months, with every usable spare switched in
      From     To       Planned  Can run  Lost each month
      2026-04  2027-09       48       44  4 to power
      2027-10  2030-02       48       43  5 to power
      2030-03  2040-12       48        0  48 to fuel

      Any one of these would make the loss total
      - any C transponder fails
      - north fails
      - south fails
      - 0.001 kg of fuel or more is lost

      """
  })
}

test "each band stands where its first name did, and the JSON keeps the names" with scenarios {
  with_tool(() => {
    case = lark()
      .set("satellite.transponders", transponders([
        ("K1", "Ku"),
        ("X1", "X"),
        ("C1", "C"),
        ("K2", "Ku"),
        ("C2", "C"),
      ]))
      .set_list("satellite.spares", [])
      .set("satellite.arrays", two_arrays(300))
      .set_list("events", [early_leak])
    expect run_command("-", input: case.text()).stdout == """
      Lark, as of 2026-01: partial loss
      Lost 85 of 120 transponder-months (70.83%): 0 past and 85 to come

      Owed in all  658,333.33
      Paid               0.00
      Payable now  658,333.33

      When the verdict changed
      2026-01  70.83%  partial loss

      Remaining months, with every usable spare switched in
      From     To       Planned  Can run  Lost each month
      2026-01  2026-07        5        5  none
      2026-08  2027-12        5        0  5 to fuel

      Any one of these would make the loss total
      - any Ku transponder fails
      - X1 fails
      - any C transponder fails
      - north fails
      - south fails
      - 0.001 kg of fuel or more is lost

      """
    expect run_command("- --json", input: case.text()).stdout.contains(
      `"tipping":{"units":["K1","X1","C1","K2","C2","north","south"],"fuel_kg":0.001},"months":`
    )
  })
}

test "spares keep a line each, whether idle or switched in" with scenarios {
  with_tool(() => {
    case = lark()
      .set("satellite.transponders", transponders([
        ("K1", "Ku"),
        ("C1", "C"),
        ("K2", "Ku"),
        ("K3", "Ku"),
        ("K4", "Ku"),
        ("C2", "C"),
      ]))
      .set_list("satellite.spares", [
        `{"name": "S1", "band": "Ku"}`,
        `{"name": "S2", "band": "Ku"}`,
      ])
      .set("satellite.arrays", two_arrays(350))
      .set_list("events", [
        `{"month": "2026-01", "type": "failure", "unit": "K1"}`,
        `{"month": "2026-01", "type": "switchover", "spare": "S1", "transponder": "K1"}`,
        `{"month": "2026-02", "type": "failure", "unit": "K4"}`,
        `{"month": "2026-02", "type": "fuel_loss", "kg": 34}`,
      ])
    expect run_command("-", input: case.text()).stdout == """
      Lark, as of 2026-02: partial loss
      Lost 102 of 144 transponder-months (70.83%): 0 past and 102 to come

      Owed in all  658,333.33
      Paid               0.00
      Payable now  658,333.33

      When the verdict changed
      2026-02  70.83%  partial loss

      Remaining months, with every usable spare switched in
      From     To       Planned  Can run  Lost each month
      2026-02  2026-07        6        6  none
      2026-08  2027-12        6        0  6 to fuel

      Any one of these would make the loss total
      - any C transponder fails
      - any Ku transponder fails
      - S1 fails
      - S2 fails
      - north fails
      - south fails
      - 0.001 kg of fuel or more is lost

      """
  })
}

test "a band's last working transponder keeps its name" with scenarios {
  with_tool(() => {
    case = lark()
      .set("satellite.transponders", transponders(two_bands))
      .set_list("satellite.spares", [])
      .set("policy.total_loss_percent", "40")
      .set_list("events", [`{"month": "2026-03", "type": "failure", "unit": "K1"}`])
    expect run_command("-", input: case.text()).stdout == """
      Lark, as of 2026-03: partial loss
      Lost 22 of 96 transponder-months (22.91%): 0 past and 22 to come

      Owed in all  179,166.66
      Paid               0.00
      Payable now  179,166.66

      When the verdict changed
      2026-03  22.91%  partial loss

      Remaining months, with every usable spare switched in
      From     To       Planned  Can run  Lost each month
      2026-03  2027-12        4        3  1 to hardware

      Any one of these would make the loss total
      - K2 fails
      - any C transponder fails
      - north fails
      - south fails
      - 10.001 kg of fuel or more is lost

      """
  })
}

test "a failure after the report's month doesn't break up its band" with scenarios {
  with_tool(() => {
    case = lark()
      .set("satellite.transponders", transponders(two_bands))
      .set_list("satellite.spares", [])
      .set_list("events", [
        `{"month": "2026-02", "type": "fuel_loss", "kg": 34}`,
        `{"month": "2026-06", "type": "failure", "unit": "K1"}`,
      ])
    expect run_command("- --as-of 2026-02", input: case.text()).stdout == """
      Lark, as of 2026-02: partial loss
      Lost 68 of 96 transponder-months (70.83%): 0 past and 68 to come

      Owed in all  658,333.33
      Paid               0.00
      Payable now  658,333.33

      When the verdict changed
      2026-02  70.83%  partial loss

      Remaining months, with every usable spare switched in
      From     To       Planned  Can run  Lost each month
      2026-02  2026-07        4        4  none
      2026-08  2027-12        4        0  4 to fuel

      Any one of these would make the loss total
      - any Ku transponder fails
      - any C transponder fails
      - north fails
      - south fails
      - 0.001 kg of fuel or more is lost

      """
  })
}

test "a band gets one line under a cover too" with scenarios {
  with_tool(() => {
    case = lark()
      .set("satellite.transponders", transponders([
        ("K1", "Ku"),
        ("K2", "Ku"),
        ("K3", "Ku"),
        ("L1", "L band"),
        ("L2", "L band"),
      ]))
      .set_list("satellite.spares", [])
      .set("satellite.arrays", two_arrays(300))
      .set("policy.total_loss_percent", "40")
      .set("policy.cover", `{"from": "2026-07", "to": "2027-06"}`)
      .set_list("events", [
        `{"month": "2026-02", "type": "failure", "unit": "K1"}`,
        `{"month": "2026-08", "type": "failure", "unit": "K2"}`,
      ])
    expect run_command("-", input: case.text()).stdout == """
      Lark, as of 2026-08: partial loss
      Cover 2026-07 to 2027-06, excluding 18 transponder-months for earlier damage
      Lost 17 of 72 transponder-months (23.61%): 0 past and 17 to come

      Owed in all  186,111.11
      Paid               0.00
      Payable now  186,111.11

      When the verdict changed
      2026-08  23.61%  partial loss

      Remaining months, with every usable spare switched in
      From     To       Planned  Can run  Lost each month
      2026-08  2027-12        4        3  1 to hardware

      Any one of these would make the loss total
      - K3 fails
      - any L band transponder fails
      - north fails
      - south fails
      - 6.001 kg of fuel or more is lost

      """
  })
}

test "a band with a spare to hand gets no line" with scenarios {
  with_tool(() => {
    case =
      lark().set("satellite.transponders", transponders(two_bands)).set_list("events", [early_leak])
    expect run_command("-", input: case.text()).stdout == """
      Lark, as of 2026-01: partial loss
      Lost 68 of 96 transponder-months (70.83%): 0 past and 68 to come

      Owed in all  658,333.33
      Paid               0.00
      Payable now  658,333.33

      When the verdict changed
      2026-01  70.83%  partial loss

      Remaining months, with every usable spare switched in
      From     To       Planned  Can run  Lost each month
      2026-01  2026-07        4        4  none
      2026-08  2027-12        4        0  4 to fuel

      Any one of these would make the loss total
      - any C transponder fails
      - north fails
      - south fails
      - 0.001 kg of fuel or more is lost

      """
  })
}

test "a band that's only partly in the warning keeps its names" with scenarios {
  with_tool(() => {
    case = lark()
      .set("satellite.transponders", transponders([("K1", "Ku"), ("K2", "Ku"), ("K3", "Ku")]))
      .set_list("satellite.spares", [])
      .set("satellite.transponders.2.watts", "300")
      .set("satellite.arrays", two_arrays(300))
      .set("policy.total_loss_percent", "60")
      .set_list("events", [
        `{"month": "2026-01", "type": "power_loss", "array": "north", "watts": 250}`,
      ])
    expect run_command("-", input: case.text()).stdout == """
      Lark, as of 2026-01: partial loss
      Lost 24 of 72 transponder-months (33.33%): 0 past and 24 to come

      Owed in all  283,333.33
      Paid               0.00
      Payable now  283,333.33

      When the verdict changed
      2026-01  33.33%  partial loss

      Remaining months, with every usable spare switched in
      From     To       Planned  Can run  Lost each month
      2026-01  2027-12        3        2  1 to power

      Any one of these would make the loss total
      - K1 fails
      - K2 fails
      - south fails
      - 18.001 kg of fuel or more is lost

      """
  })
}

// K1's failure is a loss of 2.5%.
fn small_loss(deductible: Str, total_loss: Str) -> Text {
  small()
    .set("policy.deductible_percent", deductible)
    .set("policy.total_loss_percent", total_loss)
    .set_list("events", [`{"month": "2029-01", "type": "failure", "unit": "K1"}`])
    .text()
}

const not_a_percentage = `"policy.total_loss_percent": must be above 1, since 70% is written 70`

test "thresholds of 0.05 and 0.7 don't make a small loss total" with scenarios {
  with_tool(() => {
    expect run_command("-", input: small_loss("0.05", "0.7")) == refused(not_a_percentage)
  })
}

test "a total loss threshold has to be above 1, but a deductible needn't be" with scenarios {
  with_tool(() => {
    case = small().set("policy.total_loss_percent", each("0", "1"))
    expect run_command("-", input: case.text()) == refused(not_a_percentage)

    lowest = small()
      .set("policy.deductible_percent", each("0.05", "1"))
      .set("policy.total_loss_percent", "1.01")
    expect run_command("-", input: lowest.text()).exit_code == 0
  })
}

type WholePercent = Int where 2 <= it <= 100

test "any threshold is accepted as a percentage, and refused as a fraction" (
  total: WholePercent,
  below: u8,
) with scenarios {
  with_tool(() => {
    deductible = Int(below) % total
    as_meant = small_loss("{deductible}", "{total}")
    expect run_command("-", input: as_meant).exit_code == 0

    // The deductible may have been written either way.
    for written in ["{deductible}", "{Percent.units(deductible)}"] {
      slip = small_loss(written, "{Percent.units(total)}")
      expect run_command("-", input: slip) == refused(not_a_percentage)
    }
  })
}

test "an earlier policy's payment is refused, and not deducted" with scenarios {
  with_tool(() => {
    case = aurora().set("policy.cover", `{"from": "2026-11", "to": "2027-10"}`)
    expect run_command("-", input: case.text())
      == refused("the payment in 2024-08 is before the cover starts, in 2026-11")
  })
}

test "a lower burn on a dead satellite doesn't cancel an earlier claim" with scenarios {
  with_tool(() => {
    case = small().set("policy.cover", `{"from": "2020-01", "to": "2020-12"}`).set_list("events", [
      `{"month": "2020-06", "type": "fuel_loss", "kg": 60}`,
      `{"month": "2021-03", "type": "fuel_loss", "kg": 46}`,
      `{"month": "2021-06", "type": "burn_change", "monthly_burn_kg": 0.001}`,
    ])
    expect run_command("-", input: case.text())
      == refused("event 3: the satellite is dead, since it ran short of fuel in an earlier month")
  })
}

test "power that's won back as a cover starts is insured" with scenarios {
  with_tool(() => {
    case = small().set("policy.cover", `{"from": "2021-01", "to": "2021-12"}`).set_list("events", [
      `{"month": "2020-12", "type": "power_loss", "array": "wing", "watts": 300}`,
      `{"month": "2021-01", "type": "power_recovery", "array": "wing", "watts": 300}`,
      `{"month": "2021-06", "type": "failure", "unit": "K1"}`,
      `{"month": "2021-06", "type": "failure", "unit": "K2"}`,
      `{"month": "2021-06", "type": "failure", "unit": "K3"}`,
    ])
    expect run_command("-", input: case.text()).stdout == """
      Small, as of 2021-06: total loss
      Cover 2021-01 to 2021-12, excluding 0 transponder-months for earlier damage
      Lost 309 of 432 transponder-months (71.52%): 0 past and 309 to come

      Owed in all  1,000,000.00
      Paid                 0.00
      Payable now  1,000,000.00

      When the verdict changed
      2021-06  71.52%  total loss

      Remaining months, with every usable spare switched in
      From     To       Planned  Can run  Lost each month
      2021-06  2029-12        4        1  3 to hardware

      """
  })
}

test "power that's won back and lost again in a cover is claimed" with scenarios {
  with_tool(() => {
    case = small().set("policy.cover", `{"from": "2021-01", "to": "2021-12"}`).set_list("events", [
      `{"month": "2020-06", "type": "power_loss", "array": "wing", "watts": 300}`,
      `{"month": "2021-03", "type": "power_recovery", "array": "wing", "watts": 300}`,
      `{"month": "2021-04", "type": "power_loss", "array": "wing", "watts": 300}`,
    ])
    expect run_command("-", input: case.text()).stdout == """
      Small, as of 2021-04: total loss
      Cover 2021-01 to 2021-12, excluding 6 transponder-months for earlier damage
      Lost 315 of 426 transponder-months (73.94%): 0 past and 315 to come

      Owed in all  1,000,000.00
      Paid                 0.00
      Payable now  1,000,000.00

      When the verdict changed
      2021-04  73.94%  total loss

      Remaining months, with every usable spare switched in
      From     To       Planned  Can run  Lost each month
      2021-04  2029-12        4        1  3 to power

      """
  })
}

test "a cover that starts with nothing to insure gains what's won back" with scenarios {
  with_tool(() => {
    case = small()
      .set("policy.cover", `{"from": "2021-01", "to": "2021-12"}`)
      .set_list("events", [
        `{"month": "2020-12", "type": "power_loss", "array": "wing", "watts": 400}`,
        `{"month": "2021-02", "type": "failure", "unit": "K1"}`,
        `{"month": "2021-03", "type": "power_recovery", "array": "wing", "watts": 400}`,
      ])
      .set("policy.total_loss_percent", "1.01")
      .set_list("payments", [`{"month": "2021-01", "amount": 1000}`])
    expect run_command("-", input: case.text()).stdout == """
      Small, as of 2021-03: total loss
      Cover 2021-01 to 2021-12, excluding 8 transponder-months for earlier damage
      Lost 106 of 424 transponder-months (25.00%): 0 past and 106 to come

      Owed in all  1,000,000.00
      Paid             1,000.00
      Payable now    999,000.00

      When the verdict changed
      2021-03  25.00%  total loss

      Remaining months, with every usable spare switched in
      From     To       Planned  Can run  Lost each month
      2021-03  2029-12        4        3  1 to hardware

      """
  })
}

test "workarounds add to what's insured up to the cover's last month, and no later" with scenarios {
  with_tool(() => {
    case = small().set("policy.cover", `{"from": "2021-01", "to": "2021-12"}`).set_list("events", [
      `{"month": "2020-06", "type": "power_loss", "array": "wing", "watts": 200}`,
      `{"month": "2020-06", "type": "fuel_loss", "kg": 30}`,
      `{"month": "2021-03", "type": "failure", "unit": "K1"}`,
      `{"month": "2021-03", "type": "failure", "unit": "K2"}`,
      `{"month": "2021-03", "type": "failure", "unit": "K3"}`,
      `{"month": "2021-12", "type": "power_recovery", "array": "wing", "watts": 100}`,
      `{"month": "2021-12", "type": "burn_change", "monthly_burn_kg": 0.9}`,
      `{"month": "2022-01", "type": "power_recovery", "array": "wing", "watts": 100}`,
    ])
    expect run_command("-", input: case.text()).stdout == """
      Small, as of 2022-01: partial loss
      Cover 2021-01 to 2021-12, excluding 188 transponder-months for earlier damage
      Lost 157 of 244 transponder-months (64.34%): 11 past and 146 to come

      Owed in all  643,442.62
      Paid               0.00
      Payable now  643,442.62

      When the verdict changed
      2021-03  48.71%  partial loss

      Remaining months, with every usable spare switched in
      From     To       Planned  Can run  Lost each month
      2022-01  2028-01        3        1  2 to hardware
      2028-02  2029-12        0        0  none

      Cover has ended, and later damage is left out.

      """
  })
}

test "a mistake in the case exits with 1, and says where it is" with scenarios {
  with_tool(() => {
    expect run_command("-", input: aurora().set("events.2.unit", `"K9"`).text())
      == refused(`event 3: no unit is named "K9"`)
    expect run_command("-", input: aurora().set("events.5.kg", "-110").text())
      == refused(`"events[5].kg": must be at least 0`)
    expect run_command("-", input: aurora().set("policy.deductible_percent", "70").text())
      == refused(`"policy": the deductible must be below the total loss`)
    expect run_command("-", input: aurora().set("plan.steps.0.transponders", "8").text())
      == refused("the plan insures 8 in 2035-08, but even with no failures only 7 could run")

    // This message gives a line, so the field is renamed in the file's own text.
    expect run_command("-", input: aurora_json.replace(`"payments"`, `"payment"`))
      == refused("line 40: payment isn't allowed here. Did you mean payments?")
  })
}

test "a slip in a band's spelling is refused, with both spellings" with scenarios {
  with_tool(() => {
    case = aurora().set("satellite.transponders.6.band", `"KU"`)
    expect run_command("-", input: case.text())
      == refused(`the bands "Ku" and "KU" differ only in capitals or in spaces at either end`)
    expect run_command("-", input: wren().set("satellite.transponders.2.band", `"Ku "`).text())
      == refused(`the bands "Ku" and "Ku " differ only in capitals or in spaces at either end`)
  })
}

test "a wrong command line or a missing file exits with 2" with scenarios {
  with_tool(() => {
    expect run_command("nothing")
      == CommandResult { exit_code: 2, stderr: "standing: \"nothing\": no such file or folder\n" }
    expect run_command("- --as-of soon").exit_code == 2
  })
}

// Any values that their types allow, so most of these cases are refused.
test "no case makes the library panic" (case: Case) {
  _ = standing.assess(case) catch _ { return }
}

table Extreme | text: Str {
  zero        | "0"
  one         | "1"
  most_cents  | "92233720368547758.07"
  most_grams  | "9223372036854775.807"
  half_an_int | "4611686018427387903"
  largest_int | "9223372036854775807"
}

test "an extreme number in any field is answered or refused, without a panic" {
  // Fields that share a line get the number together, so that their sum is tried too.
  paths: List<Text> = each(
    ["satellite.transponders.6.watts", "satellite.transponders.7.watts"],
    ["satellite.arrays.0.watts", "satellite.arrays.1.watts"],
    ["satellite.arrays.0.monthly_decay_watts", "satellite.arrays.1.monthly_decay_watts"],
    ["satellite.platform_watts"],
    ["satellite.fuel.kg"],
    ["satellite.fuel.monthly_burn_kg"],
    ["plan.life_months"],
    ["plan.steps.0.transponders"],
    ["policy.sum_insured"],
    ["events.3.watts"],
    ["events.4.watts"],
    ["events.5.kg"],
    ["events.6.monthly_burn_kg"],
    ["payments.0.amount"],
  )

  number = each(Extreme.all).text
  var file = aurora()
  for path in paths {
    expect file.has(path)
    file = file.set(path, number)
  }

  case = json.decode_strict<Case>(file.text()) catch _ { return }
  assessment = Assessment(case) catch _ { return }
  expect report.text(assessment).starts_with("Aurora 3")
}
