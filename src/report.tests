import ./samples { failure, fuel_loss, month, power_loss, small_case, with_cover }
import ./standing { Payment, assess }

test "a partial loss with every cause" {
  case = small_case([failure(3, "C1"), power_loss(4, "south", 150), fuel_loss(4, 8)])
  expect text(assess(case)) == """
    Small, as of 2030-04: partial loss
    Lost 19 of 40 transponder-months (47.50%): 1 past and 18 to come

    Owed in all  1,500.00
    Paid             0.00
    Payable now  1,500.00

    When the verdict changed
    2030-03  20.00%  partial loss

    Remaining months, with every usable spare switched in
    From     To       Planned  Can run  Lost each month
    2030-04  2030-08        4        2  1 to hardware, 1 to power
    2030-09  2030-10        4        0  4 to fuel

    No single further failure would make the loss total.

    """
}

test "an overpayment, after the end of the life" {
  var case = small_case([])
  case.payments = [Payment { month: month(11), amount: 25 }]
  expect text(assess(case)) == """
    Small, as of 2030-11: within the deductible
    Lost 0 of 40 transponder-months (0.00%): 0 past and 0 to come

    Owed in all   0.00
    Paid         25.00
    Payable now   0.00
    Overpaid     25.00

    The planned life is over.

    No single further failure would make the loss total.

    """
}

test "the warning lists units and fuel, and is left out once the loss is total" {
  expect text(assess(small_case([]))).ends_with(
    "Any one of these would make the loss total\n- north fails\n- 18.001 kg of fuel or more is lost\n"
  )
  total = text(assess(small_case([failure(1, "north")])))
  expect total.starts_with("Small, as of 2030-01: total loss\n") and total.ends_with("3 to power\n")
}

test "a name can't forge a line of the report" {
  var case = small_case([])
  case.satellite.name = "A\nPaid"
  case.satellite.arrays[0].name = "B\nPaid"
  expect text(assess(case)).count("\nPaid") == 1
}

test "the cover's line has one wording, with commas in its number" {
  expect text(assess(with_cover(small_case([failure(9, "C1")]), 10, 12))).lines()[1]
    == "Cover 2030-10 to 2030-12, excluding 1 transponder-months for earlier damage"

  var long = with_cover(small_case([failure(1, "C1")]), 2, 2)
  long.plan.life_months = 1201
  long.satellite.fuel.kg = 3000
  expect text(assess(long)).contains("excluding 1,200 transponder-months")
}
