import ./payment { Payment }
import ./samples { failure, fuel_loss, month, power_loss, sample_case, with_cover, with_event }
import ./standing { Case, assess }

fn report_on(case: Case) -> Text { text(Assessment(case)) }

test "a partial loss with every cause" {
  case = sample_case([failure(3, "C1"), power_loss(4, "south", 150), fuel_loss(4, 8)])
  expect report_on(case) == """
    Sample, as of 2030-04: partial loss
    Lost 19 of 40 transponder-months (47.50%): 1 past and 18 to come

    Owed in all  1,500.00
    Paid             0.00
    Payable now  1,500.00

    When the verdict changed
    2030-03  20.00%  partial loss

    Remaining months, with every usable spare switched in
    From     To       Planned  Can run  Lost each month
    2030-04  2030-08        4        2  1 to hardware, 1 to power
    2030-09  2030-10        4        0  4 to fuel

    No single further failure would make the loss total.

    """
}

test "an overpayment, after the end of the life" {
  var case = sample_case([])
  case.payments = [Payment { month: month(11), amount: 25 }]
  expect report_on(case) == """
    Sample, as of 2030-11: within the deductible
    Lost 0 of 40 transponder-months (0.00%): 0 past and 0 to come

    Owed in all   0.00
    Paid         25.00
    Payable now   0.00
    Overpaid     25.00

    The planned life is over.

    No single further failure would make the loss total.

    """
}

test "the warning lists units and fuel, and is left out once the loss is total" {
  expect report_on(sample_case([])).ends_with(
    "Any one of these would make the loss total\n- north fails\n- 18.001 kg of fuel or more is lost\n"
  )
  total = report_on(sample_case([failure(1, "north")]))
  expect total.starts_with("Sample, as of 2030-01: total loss\n")
    and total.ends_with("3 to power\n")
}

test "a name can't forge a line of the report" {
  var case = sample_case([])
  case.satellite.name = "A\nPaid"
  case.satellite.arrays[0].name = "B\nPaid"
  expect report_on(case).count("\nPaid") == 1
}

// Power is short, so K3 isn't running, and its failure would change nothing.
fn short_of_power() -> Case {
  var case = sample_case([power_loss(1, "south", 300)])
  case.satellite.transponders.push(Transponder { name: "K3", band: "Ku", watts: 300 })
  case.satellite.spares.clear()
  case.satellite.arrays[1].watts = 500
  case.policy.total_loss_percent = 40
  case
}

test "a band keeps its names unless the failure of any of its transponders would do it" {
  case = short_of_power()
  expect assess(with_event(case, failure(1, "K3"))).verdict == :partial
  expect report_on(case).contains("total\n- K1 fails\n- K2 fails\n- any C transponder fails\n")
}

test "a transponder stops counting against its band's line in the month that it fails" {
  var case = with_event(short_of_power(), failure(2, "K3"))
  case.policy.total_loss_percent = 30
  expect text(Assessment(case, month(1))).contains("total\n- K1 fails\n- K2 fails\n- any C ")
  expect text(Assessment(case, month(2))).contains("total\n- any Ku transponder fails\n- any C ")
}

test "a band can't forge a line, and two that print alike are still two" {
  var case = sample_case([])
  case.satellite.spares.clear()
  case.policy.total_loss_percent = 25
  for at, band in ["B\nPaid", "B\nPaid", "B\tPaid", "B\tPaid"] {
    case.satellite.transponders[at].band = band
  }

  expect report_on(case).count("\nPaid") == 1
  expect report_on(case).count("\n- any B\u{FFFD}Paid transponder fails") == 2
}

test "the cover's line has one wording, with commas in its number" {
  expect report_on(with_cover(sample_case([failure(9, "C1")]), 10, 12)).lines()[1]
    == "Cover 2030-10 to 2030-12, excluding 1 transponder-months for earlier damage"

  var long = with_cover(sample_case([failure(1, "C1")]), 2, 2)
  long.plan.life_months = 1201
  long.satellite.fuel.kg = 3000
  expect report_on(long).contains("excluding 1,200 transponder-months")
}
