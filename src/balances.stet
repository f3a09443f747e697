// Decides what each backer still owes for shipping.
import ./billing { Bill }
import ./units { Money }

pub type Status = waiting | overpaid | even | forgiven | owes

pub data Balance { status: Status, due: Money }

pub spec fn is_exact(bill: Bill) -> Bool {
  every charge in bill.charges { charge.cost is :exact(_) }
}

// What the pledge's parcels cost, if that's exact.
pub spec fn cost(bill: Bill) -> Money { bill.charges.sum(charge => charge.cost.low()) }

pub fn of(bill: Bill, minimum: Money) -> Balance {
  spec short = cost(bill) - bill.order.collected

  claim (result.status is :waiting) == not is_exact(bill)
  claim match result.status {
    :waiting => true
    :overpaid => short < 0
    :even => short == 0
    :forgiven => 0 < short < minimum
    :owes => short > 0 and short >= minimum
  }

  claim result.due == if result.status is :owes { short } else { 0 }

  // Nothing is refunded, and whatever the parcels really cost, nobody is asked for more than that.
  claim result.due >= 0
  claim if result.due > 0 {
    bill.order.collected + result.due == cost(bill)
      and every charge in bill.charges { charge.cost.high() == charge.cost.low() }
  }

  if bill.charges.any(charge => charge.cost is :range(_, _)) {
    return Balance { status: :waiting, due: 0 }
  }

  shortfall = bill.charges.sum(charge => charge.cost.low()) - bill.order.collected
  if shortfall < 0 { return Balance { status: :overpaid, due: 0 } }
  if shortfall == 0 { return Balance { status: :even, due: 0 } }
  if shortfall < minimum { return Balance { status: :forgiven, due: 0 } }
  Balance { status: :owes, due: shortfall }
}
