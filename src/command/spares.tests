// Reports in which idle spares stand in for transponders that have failed.
import server/scenarios { run_command }
import ../main { with_tool }
import ./cases { CaseFile, aurora, wren }

// The example with no payments, and only its first event: K3 fails in 2023-09.
fn first_failure_alone() -> CaseFile {
  aurora()
    .set_list("events", [`{"month": "2023-09", "type": "failure", "unit": "K3"}`])
    .set_list("payments", [])
}

test "a failure isn't paid for while its spare sits idle" with scenarios {
  with_tool(() => {
    case = first_failure_alone()
    expect run_command("- --as-of 2033-09", input: case.text()).stdout == """
      Aurora 3, as of 2033-09: within the deductible
      Lost 0 of 1,404 transponder-months (0.00%): 0 past and 0 to come

      Owed in all  0.00
      Paid         0.00
      Payable now  0.00

      Remaining months, with every usable spare switched in
      From     To       Planned  Can run  Lost each month
      2033-09  2034-12        8        8  none
      2035-01  2035-07        7        8  none
      2035-08  2037-12        7        7  none

      No single further failure would make the loss total.

      """
  })
}

test "a late switchover loses nothing" with scenarios {
  with_tool(() => {
    case = wren().set_list("events", [
      `{"month": "2027-02", "type": "failure", "unit": "K1"}`,
      `{"month": "2027-06", "type": "switchover", "spare": "KS", "transponder": "K1"}`,
    ])
    expect run_command("-", input: case.text()).stdout == """
      Wren, as of 2027-06: within the deductible
      Lost 0 of 30 transponder-months (0.00%): 0 past and 0 to come

      Owed in all  0.00
      Paid         0.00
      Payable now  0.00

      Remaining months, with every usable spare switched in
      From     To       Planned  Can run  Lost each month
      2027-06  2027-10        3        3  none

      No single further failure would make the loss total.

      """
  })
}

test "an idle spare stands in for only one of two failures" with scenarios {
  with_tool(() => {
    case = wren().set_list("events", [
      `{"month": "2027-02", "type": "failure", "unit": "K1"}`,
      `{"month": "2027-04", "type": "failure", "unit": "K2"}`,
      `{"month": "2027-06", "type": "failure", "unit": "C1"}`,
    ])
    expect run_command("- --as-of 2027-08", input: case.text()).stdout == """
      Wren, as of 2027-08: partial loss
      Lost 12 of 30 transponder-months (40.00%): 6 past and 6 to come

      Owed in all  1,200.00
      Paid             0.00
      Payable now  1,200.00

      When the verdict changed
      2027-04  23.33%  partial loss

      Remaining months, with every usable spare switched in
      From     To       Planned  Can run  Lost each month
      2027-08  2027-10        3        1  2 to hardware

      No single further failure would make the loss total.

      """
  })
}

test "the months that a spare covered stay covered when it fails" with scenarios {
  with_tool(() => {
    case = wren().set_list("events", [
      `{"month": "2027-02", "type": "failure", "unit": "K1"}`,
      `{"month": "2027-07", "type": "failure", "unit": "KS"}`,
    ])
    expect run_command("- --as-of 2027-09", input: case.text()).stdout == """
      Wren, as of 2027-09: partial loss
      Lost 4 of 30 transponder-months (13.33%): 2 past and 2 to come

      Owed in all  400.00
      Paid           0.00
      Payable now  400.00

      When the verdict changed
      2027-07  13.33%  partial loss

      Remaining months, with every usable spare switched in
      From     To       Planned  Can run  Lost each month
      2027-09  2027-10        3        2  1 to hardware

      No single further failure would make the loss total.

      """
  })
}

test "an idle spare moves to a smaller need, until a switchover ties it" with scenarios {
  with_tool(() => {
    case = wren().set_list("events", [
      `{"month": "2027-02", "type": "failure", "unit": "K2"}`,
      `{"month": "2027-04", "type": "failure", "unit": "K1"}`,
      `{"month": "2027-04", "type": "power_loss", "array": "wing", "watts": 300}`,
      `{"month": "2027-07", "type": "switchover", "spare": "KS", "transponder": "K2"}`,
    ])
    expect run_command("- --as-of 2027-09", input: case.text()).stdout == """
      Wren, as of 2027-09: partial loss
      Lost 11 of 30 transponder-months (36.66%): 7 past and 4 to come

      Owed in all  1,100.00
      Paid             0.00
      Payable now  1,100.00

      When the verdict changed
      2027-04  23.33%  partial loss

      Remaining months, with every usable spare switched in
      From     To       Planned  Can run  Lost each month
      2027-09  2027-10        3        1  1 to hardware, 1 to power

      No single further failure would make the loss total.

      """
  })
}
