const policy = Policy { sum_insured: 1000, deductible_percent: 10, total_loss_percent: 75 }

fn of_thousand(lost: Size) -> Loss { Loss { lost, planned: 1000 } }

test "a loss has to pass the deductible, but only has to reach the total loss threshold" {
  expect policy.verdict(of_thousand(100)) == :within_deductible
  expect policy.verdict(of_thousand(101)) == :partial
  expect policy.verdict(of_thousand(749)) == :partial
  expect policy.verdict(of_thousand(750)) == :total
}

test "a partial loss pays its share above the deductible, and a total loss pays everything" {
  expect policy.owed(of_thousand(100)) == 0
  expect policy.owed(of_thousand(120)) == 20
  expect policy.owed(of_thousand(749)) == 649
  expect policy.owed(of_thousand(750)) == 1000
}

test "amounts and percentages round down" {
  two_thirds = Loss { lost: 2, planned: 3 }
  expect policy.owed(two_thirds) == 566.66 and two_thirds.percent() == 66.66
}

test "the largest sum insured doesn't overflow" {
  largest = Policy { ..policy, sum_insured: Money.units(Int.max_value()) }
  expect largest.owed(of_thousand(600)).units == Int.max_value() / 2
}

test "earlier payments are deducted, and any excess is reported" {
  expect policy.settle(of_thousand(300), 50, paid_later: 0)
    == Settlement { owed: 200, paid: 50, payable: 150, overpaid: 0 }
  expect policy.settle(of_thousand(300), 250, paid_later: 0)
    == Settlement { owed: 200, paid: 250, payable: 0, overpaid: 50 }
}

test "later payments are deducted too, but aren't an excess" {
  expect policy.settle(of_thousand(300), 50, paid_later: 100)
    == Settlement { owed: 200, paid: 50, paid_later: 100, payable: 50, overpaid: 0 }
  expect policy.settle(of_thousand(300), 50, paid_later: 900)
    == Settlement { owed: 200, paid: 50, paid_later: 900, payable: 0, overpaid: 0 }
}
