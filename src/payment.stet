// The payments that have been made under a policy, and what they add up to.
import time { YearMonth }
import ./flaw { Flaw }
import ./policy { Money }

pub data Payment { month: YearMonth, amount: Money }

internal spec fn all_cents_paid(payments: [Payment]) -> Int {
  payments.sum(payment => payment.amount.units)
}

internal spec fn cents_paid_by(payments: [Payment], month: YearMonth) -> Int {
  payments.sum(payment => if payment.month <= month { payment.amount.units } else { 0 })
}

internal spec fn cents_paid_from(payments: [Payment], month: YearMonth) -> Int {
  payments.sum(payment => if payment.month >= month { payment.amount.units } else { 0 })
}

// What was paid up to the end of this month, and what was paid later.
internal fn paid_by_and_after(
  payments: [Payment],
  month: YearMonth,
  sum_insured: Money,
) -> (Money, Money) {
  claim succeeds == (all_cents_paid(payments) <= sum_insured.units)
  claim if succeeds {
    result.0.units == cents_paid_by(payments, month)
      and result.0.units + result.1.units == all_cents_paid(payments)
  }

  var paid: Money = 0, later: Money = 0
  for at, payment in payments {
    invariant paid.units + later.units == payments[..at].sum(each => each.amount.units)

    if payment.amount > sum_insured - paid - later { fail Flaw.paid_above_sum_insured }
    if payment.month <= month { paid += payment.amount } else { later += payment.amount }
  }

  (paid, later)
}
