// The policy's terms: what a loss of service is worth, and how much of that is still to pay.
import json { Json }
import ./cover { Cover }

pub type Money = Decimal(2) where it >= 0
pub type Percent = Decimal(2) where 0 <= it <= 100

// Any threshold that's written as a fraction is 1 or less, and would make a small loss total.
pub type TotalLossPercent = Percent where it > 1, "must be above 1, since 70% is written 70"

// 100%, in a Percent's units.
const whole = 10_000

pub data Policy is Json {
  sum_insured: Money,
  deductible_percent: Percent,
  total_loss_percent: TotalLossPercent,
  // Without one, the policy is charged for the whole planned life.
  cover: Cover? = none,
} where deductible_percent < total_loss_percent, "the deductible must be below the total loss"

// Both are in transponder-months, over the whole planned life. `planned` is what the policy
// insures, which under a cover may be less than the plan.
pub data Loss { lost: Size, planned: Size } where planned > 0 and lost <= planned

pub type Verdict is Json = within_deductible | partial | total

// At most one of `payable` and `overpaid` is above zero.
pub data Settlement is Json {
  owed: Money,
  // The payments up to the report's month.
  paid: Money,
  // Those after it. They aren't payable again, but may be for a later loss, so aren't overpaid.
  paid_later: Money = 0,
  payable: Money,
  overpaid: Money,
}

// This rounds down, so that a loss just short of the total loss threshold isn't shown as on it.
pub fn Loss.percent(self) -> Percent {
  Percent.units(@lost.mul_div(whole, @planned, :floor) else never)
}

// How far the loss is above a threshold, in ten-thousandths of a transponder-month. It's exact, so
// no verdict depends on rounding.
fn Loss.excess_over(self, threshold: Percent) -> i128 {
  i128(@lost) * whole - i128(threshold.units) * @planned
}

pub fn Policy.verdict(self, loss: Loss) -> Verdict {
  claim (result == :total) == (loss.lost * 10_000 >= @total_loss_percent.units * loss.planned)
  claim (result == :within_deductible)
    == (loss.lost * 10_000 <= @deductible_percent.units * loss.planned)

  // Under no policy is a satellite written off while it gives 99% of its service.
  claim if result == :total { loss.lost * 100 > loss.planned }

  if loss.excess_over(@total_loss_percent) >= 0 { return :total }
  if loss.excess_over(@deductible_percent) > 0 { :partial } else { :within_deductible }
}

// What the whole loss is worth, whatever has been paid already.
pub fn Policy.owed(self, loss: Loss) -> Money {
  claim result <= @sum_insured
  claim if loss.lost == 0 { result == 0 }
  claim match @verdict(loss) {
    :within_deductible => result == 0
    :partial => is_share_above_deductible(result, self, loss)
    :total => result == @sum_insured
  }

  match @verdict(loss) {
    :within_deductible => 0
    :partial => {
      excess = Int(loss.excess_over(@deductible_percent))
      Money.units(@sum_insured.units.mul_div(excess, loss.planned * whole, :floor) else never)
    }
    :total => @sum_insured
  }
}

// The amount is sum insured × (lost / planned - deductible), rounded down to the cent.
spec fn is_share_above_deductible(amount: Money, policy: Policy, loss: Loss) -> Bool {
  share = loss.lost * 10_000 - policy.deductible_percent.units * loss.planned
  scale = loss.planned * 10_000
  amount.units * scale <= policy.sum_insured.units * share < (amount.units + 1) * scale
}

pub fn Policy.settle(self, loss: Loss, paid: Money, paid_later: Money) -> Settlement {
  claim result.owed == @owed(loss) and result.paid == paid and result.paid_later == paid_later
  claim result.payable.units == max(result.owed.units - paid.units - paid_later.units, 0)
  claim result.overpaid.units == max(paid.units - result.owed.units, 0)
  claim result.payable == 0 or result.overpaid == 0
  claim result.payable == 0 or paid + paid_later + result.payable <= @sum_insured

  owed = @owed(loss)
  unpaid = max(owed - paid, 0)
  Settlement {
    owed,
    paid,
    paid_later,
    payable: max(unpaid - paid_later, 0),
    overpaid: max(paid - owed, 0),
  }
}

pub proof fn a_larger_loss_never_pays_less(policy: Policy, smaller: Loss, larger: Loss) {
  require smaller.planned == larger.planned and smaller.lost <= larger.lost
  claim policy.owed(smaller) <= policy.owed(larger)
}

pub proof fn nothing_is_paid_twice(policy: Policy, loss: Loss, paid: Money, paid_later: Money) {
  spec amount = policy.settle(loss, paid, paid_later).payable
  claim policy.settle(loss, paid + amount, paid_later).payable == 0
  claim policy.settle(loss, paid, paid_later + amount).payable == 0
}
