// Decides what each backer still owes for shipping.
import ./billing { Bill }
import ./units { Money }

pub type Status = waiting | overpaid | even | forgiven | owes

pub spec fn is_exact(bill: Bill) -> Bool {
  every charge in bill.charges { charge.cost is :exact(_) }
}

// What the pledge's parcels cost, if that's exact.
pub spec fn cost(bill: Bill) -> Money { bill.charges.sum(charge => charge.cost.low()) }

// Whether this is more than the pledge's parcels could cost, wherever they are in their ranges.
pub spec fn is_above_cost(amount: Money, bill: Bill) -> Bool {
  (every charge in bill.charges { charge.cost.high() is not none })
    and amount > bill.charges.sum(charge => charge.cost.high() else 0)
}

// It's in an i128, which can't overflow, so that every bill has a status.
fn cents_short(bill: Bill) -> i128 {
  claim result == (cost(bill) - bill.order.collected).units

  bill.charges.sum(charge => i128(charge.cost.low().units)) - bill.order.collected.units
}

pub fn status(bill: Bill, minimum: Money) -> Status {
  spec short = cost(bill) - bill.order.collected

  claim (result is :waiting) == not is_exact(bill)
  claim match result {
    :waiting => true
    :overpaid => short < 0
    :even => short == 0
    :forgiven => 0 < short < minimum
    :owes => short > 0 and short >= minimum
  }

  if bill.charges.any(charge => charge.cost is :range(_, _)) { return :waiting }
  cents = cents_short(bill)
  if cents < 0 { return :overpaid }
  if cents == 0 { return :even }
  if cents < minimum.units { :forgiven } else { :owes }
}

pub fn due(bill: Bill, minimum: Money) -> Money {
  claim result == if status(bill, minimum) is :owes { cost(bill) - bill.order.collected } else { 0 }

  // Nothing is refunded, and nobody is asked for a price that's in doubt, or for more than it.
  claim result >= 0
  claim if result > 0 {
    is_exact(bill) and bill.order.collected + result == cost(bill)
  }

  if status(bill, minimum) is :owes { Money.units(Int(cents_short(bill))) } else { 0 }
}

// Whether paying this much more is sure to be too much.
pub fn would_overpay(bill: Bill, asked: Money) -> Bool {
  claim result == is_above_cost(bill.order.collected + asked, bill)

  if bill.charges.any(charge => charge.cost.high() is none) { return false }
  most_cents = bill.charges.sum(charge => i128((charge.cost.high() else 0).units))
  i128(bill.order.collected.units) + asked.units > most_cents
}
