// Bands: how they're spelled, and when one gets a single line in the warning.
import json
import server/scenarios { run_command }
import ../main { refused, with_tool }
import ../payload { Transponder }
import ../solar { SolarArray }
import ./cases { aurora, heron, lark, wren }

// Each has this name and band, and needs 100 watts.
fn transponders(bands_by_name: [(Str, Str)]) -> Text {
  json.encode(bands_by_name.map(((name, band)) => Transponder { name, band, watts: 100 }))
}

// Lark's platform takes 100 watts, so two arrays of 300 run five transponders of 100.
fn two_arrays(watts: Int) -> Text {
  json.encode([SolarArray { name: "north", watts }, SolarArray { name: "south", watts }])
}

const early_leak = `{"month": "2026-01", "type": "fuel_loss", "kg": 34}`
const two_bands: [(Str, Str)] = [("K1", "Ku"), ("K2", "Ku"), ("C1", "C"), ("C2", "C")]

test "a slip in a band's spelling is refused, with both spellings" with scenarios {
  with_tool(() => {
    case = aurora().set("satellite.transponders.6.band", `"KU"`)
    expect run_command("-", input: case.text())
      == refused(`the bands "Ku" and "KU" differ only in capitals or in spaces at either end`)
    expect run_command("-", input: wren().set("satellite.transponders.2.band", `"Ku "`).text())
      == refused(`the bands "Ku" and "Ku " differ only in capitals or in spaces at either end`)
  })
}

test "a band of 24 gets one line in the warning" with scenarios {
  with_tool(() => {
    var carried = List<Transponder>()
    for n in 1..=24 {
      carried.push(Transponder { name: "C{n}", band: "C", watts: 80 })
    }

    for n in 1..=24 {
      carried.push(Transponder { name: "K{n}", band: "Ku", watts: if n <= 16 { 250 } else { 320 } })
    }

    case = heron().set("satellite.transponders", json.encode(carried))
    expect run_command("-", input: case.text()).stdout == """
      Heron, as of 2026-04: partial loss
      Lost 6,457 of 8,640 transponder-months (74.73%): 0 past and 6,457 to come

      Owed in all  174,334,490.74
      Paid                   0.00
      Payable now  174,334,490.74

      When the verdict changed
      2026-04  74.73%  partial loss

      Remaining months, with every usable spare switched in
      From     To       Planned  Can run  Lost each month
      2026-04  2027-09       48       44  4 to power
      2027-10  2030-02       48       43  5 to power
      2030-03  2040-12       48        0  48 to fuel

      Any one of these would make the loss total
      - any C transponder fails
      - north fails
      - south fails
      - 0.001 kg of fuel or more is lost

      """
  })
}

test "each band stands where its first name did, and the JSON keeps the names" with scenarios {
  with_tool(() => {
    case = lark()
      .set("satellite.transponders", transponders([
        ("K1", "Ku"),
        ("X1", "X"),
        ("C1", "C"),
        ("K2", "Ku"),
        ("C2", "C"),
      ]))
      .set_list("satellite.spares", [])
      .set("satellite.arrays", two_arrays(300))
      .set_list("events", [early_leak])
    expect run_command("-", input: case.text()).stdout == """
      Lark, as of 2026-01: partial loss
      Lost 85 of 120 transponder-months (70.83%): 0 past and 85 to come

      Owed in all  658,333.33
      Paid               0.00
      Payable now  658,333.33

      When the verdict changed
      2026-01  70.83%  partial loss

      Remaining months, with every usable spare switched in
      From     To       Planned  Can run  Lost each month
      2026-01  2026-07        5        5  none
      2026-08  2027-12        5        0  5 to fuel

      Any one of these would make the loss total
      - any Ku transponder fails
      - X1 fails
      - any C transponder fails
      - north fails
      - south fails
      - 0.001 kg of fuel or more is lost

      """
    expect run_command("- --json", input: case.text()).stdout.contains(
      `"tipping":{"units":["K1","X1","C1","K2","C2","north","south"],"fuel_kg":0.001},"months":`
    )
  })
}

test "spares keep a line each, whether idle or switched in" with scenarios {
  with_tool(() => {
    case = lark()
      .set("satellite.transponders", transponders([
        ("K1", "Ku"),
        ("C1", "C"),
        ("K2", "Ku"),
        ("K3", "Ku"),
        ("K4", "Ku"),
        ("C2", "C"),
      ]))
      .set_list("satellite.spares", [
        `{"name": "S1", "band": "Ku"}`,
        `{"name": "S2", "band": "Ku"}`,
      ])
      .set("satellite.arrays", two_arrays(350))
      .set_list("events", [
        `{"month": "2026-01", "type": "failure", "unit": "K1"}`,
        `{"month": "2026-01", "type": "switchover", "spare": "S1", "transponder": "K1"}`,
        `{"month": "2026-02", "type": "failure", "unit": "K4"}`,
        `{"month": "2026-02", "type": "fuel_loss", "kg": 34}`,
      ])
    expect run_command("-", input: case.text()).stdout == """
      Lark, as of 2026-02: partial loss
      Lost 102 of 144 transponder-months (70.83%): 0 past and 102 to come

      Owed in all  658,333.33
      Paid               0.00
      Payable now  658,333.33

      When the verdict changed
      2026-02  70.83%  partial loss

      Remaining months, with every usable spare switched in
      From     To       Planned  Can run  Lost each month
      2026-02  2026-07        6        6  none
      2026-08  2027-12        6        0  6 to fuel

      Any one of these would make the loss total
      - any C transponder fails
      - any Ku transponder fails
      - S1 fails
      - S2 fails
      - north fails
      - south fails
      - 0.001 kg of fuel or more is lost

      """
  })
}

test "a band's last working transponder keeps its name" with scenarios {
  with_tool(() => {
    case = lark()
      .set("satellite.transponders", transponders(two_bands))
      .set_list("satellite.spares", [])
      .set("policy.total_loss_percent", "40")
      .set_list("events", [`{"month": "2026-03", "type": "failure", "unit": "K1"}`])
    expect run_command("-", input: case.text()).stdout == """
      Lark, as of 2026-03: partial loss
      Lost 22 of 96 transponder-months (22.91%): 0 past and 22 to come

      Owed in all  179,166.66
      Paid               0.00
      Payable now  179,166.66

      When the verdict changed
      2026-03  22.91%  partial loss

      Remaining months, with every usable spare switched in
      From     To       Planned  Can run  Lost each month
      2026-03  2027-12        4        3  1 to hardware

      Any one of these would make the loss total
      - K2 fails
      - any C transponder fails
      - north fails
      - south fails
      - 10.001 kg of fuel or more is lost

      """
  })
}

test "a failure after the report's month doesn't break up its band" with scenarios {
  with_tool(() => {
    case = lark()
      .set("satellite.transponders", transponders(two_bands))
      .set_list("satellite.spares", [])
      .set_list("events", [
        `{"month": "2026-02", "type": "fuel_loss", "kg": 34}`,
        `{"month": "2026-06", "type": "failure", "unit": "K1"}`,
      ])
    expect run_command("- --as-of 2026-02", input: case.text()).stdout == """
      Lark, as of 2026-02: partial loss
      Lost 68 of 96 transponder-months (70.83%): 0 past and 68 to come

      Owed in all  658,333.33
      Paid               0.00
      Payable now  658,333.33

      When the verdict changed
      2026-02  70.83%  partial loss

      Remaining months, with every usable spare switched in
      From     To       Planned  Can run  Lost each month
      2026-02  2026-07        4        4  none
      2026-08  2027-12        4        0  4 to fuel

      Any one of these would make the loss total
      - any Ku transponder fails
      - any C transponder fails
      - north fails
      - south fails
      - 0.001 kg of fuel or more is lost

      """
  })
}

test "a band gets one line under a cover too" with scenarios {
  with_tool(() => {
    case = lark()
      .set("satellite.transponders", transponders([
        ("K1", "Ku"),
        ("K2", "Ku"),
        ("K3", "Ku"),
        ("L1", "L band"),
        ("L2", "L band"),
      ]))
      .set_list("satellite.spares", [])
      .set("satellite.arrays", two_arrays(300))
      .set("policy.total_loss_percent", "40")
      .set("policy.cover", `{"from": "2026-07", "to": "2027-06"}`)
      .set_list("events", [
        `{"month": "2026-02", "type": "failure", "unit": "K1"}`,
        `{"month": "2026-08", "type": "failure", "unit": "K2"}`,
      ])
    expect run_command("-", input: case.text()).stdout == """
      Lark, as of 2026-08: partial loss
      Cover 2026-07 to 2027-06, excluding 18 transponder-months for earlier damage
      Lost 17 of 72 transponder-months (23.61%): 0 past and 17 to come

      Owed in all  186,111.11
      Paid               0.00
      Payable now  186,111.11

      When the verdict changed
      2026-08  23.61%  partial loss

      Remaining months, with every usable spare switched in
      From     To       Planned  Can run  Lost each month
      2026-08  2027-12        4        3  1 to hardware

      Any one of these would make the loss total
      - K3 fails
      - any L band transponder fails
      - north fails
      - south fails
      - 6.001 kg of fuel or more is lost

      """
  })
}

test "a band with a spare to hand gets no line" with scenarios {
  with_tool(() => {
    case =
      lark().set("satellite.transponders", transponders(two_bands)).set_list("events", [early_leak])
    expect run_command("-", input: case.text()).stdout == """
      Lark, as of 2026-01: partial loss
      Lost 68 of 96 transponder-months (70.83%): 0 past and 68 to come

      Owed in all  658,333.33
      Paid               0.00
      Payable now  658,333.33

      When the verdict changed
      2026-01  70.83%  partial loss

      Remaining months, with every usable spare switched in
      From     To       Planned  Can run  Lost each month
      2026-01  2026-07        4        4  none
      2026-08  2027-12        4        0  4 to fuel

      Any one of these would make the loss total
      - any C transponder fails
      - north fails
      - south fails
      - 0.001 kg of fuel or more is lost

      """
  })
}

test "a band that's only partly in the warning keeps its names" with scenarios {
  with_tool(() => {
    case = lark()
      .set("satellite.transponders", transponders([("K1", "Ku"), ("K2", "Ku"), ("K3", "Ku")]))
      .set_list("satellite.spares", [])
      .set("satellite.transponders.2.watts", "300")
      .set("satellite.arrays", two_arrays(300))
      .set("policy.total_loss_percent", "60")
      .set_list("events", [
        `{"month": "2026-01", "type": "power_loss", "array": "north", "watts": 250}`,
      ])
    expect run_command("-", input: case.text()).stdout == """
      Lark, as of 2026-01: partial loss
      Lost 24 of 72 transponder-months (33.33%): 0 past and 24 to come

      Owed in all  283,333.33
      Paid               0.00
      Payable now  283,333.33

      When the verdict changed
      2026-01  33.33%  partial loss

      Remaining months, with every usable spare switched in
      From     To       Planned  Can run  Lost each month
      2026-01  2027-12        3        2  1 to power

      Any one of these would make the loss total
      - K1 fails
      - K2 fails
      - south fails
      - 18.001 kg of fuel or more is lost

      """
  })
}
