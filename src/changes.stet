// Works out which top-ups to cancel and to open, so that each backer is asked for just what's due.
import ./balances
import ./billing { Bill }
import ./orders { Campaign }
import ./top_ups { TopUp }
import ./units { Money, Name }

pub data Opening { id: Name, amount: Money }

// The new top-up may only be opened once all of the old ones have been cancelled.
pub data Change { pledge: Name, cancels: List<TopUp>, opens: Opening? }

spec fn is_billed(pledge: Name, bills: [Bill]) -> Bool {
  any bill in bills { bill.order.pledge.id == pledge }
}

// Whether a billed pledge with these open top-ups is to be left alone.
spec fn is_settled(bill: Bill, open: [TopUp], minimum: Money) -> Bool {
  asked = open.sum(top_up => top_up.amount)
  if balances.is_exact(bill) { return asked == balances.due(bill, minimum) }
  open.is_empty() or not balances.is_above_cost(bill.order.collected + asked, bill)
}

// A pledge that's left out, or doesn't exist, has no bill.
fn change_for(
  pledge: Name,
  bill: read Bill?,
  open: [TopUp],
  minimum: Money,
  taken: Set<Name>,
) -> Change? {
  claim (result is none)
    == if bill is some(billed) { is_settled(billed, open, minimum) } else { open.is_empty() }
  claim if result is some(change) {
    change.pledge == pledge
      and change.cancels == open
      and if bill is some(billed) {
        (change.opens?.amount else 0) == balances.due(billed, minimum)
      } else {
        change.opens is none
      }
  }

  billed = bill else {
    return if open.is_empty() { none } else { Change { pledge, cancels: open, opens: none } }
  }

  asked = open.sum(top_up => top_up.amount)
  if balances.status(billed, minimum) is :waiting {
    if open.is_empty() or not balances.would_overpay(billed, asked) { return none }
    return Change { pledge, cancels: open, opens: none }
  }

  due = balances.due(billed, minimum)
  if asked == due { return none }
  if due == 0 { return Change { pledge, cancels: open, opens: none } }
  id = top_ups.id_of(pledge, top_ups.next_number(pledge, taken))
  Change { pledge, cancels: open, opens: Opening { id, amount: due } }
}

// The changes are in the server's order of pledges, and then come those that don't exist.
pub fn plan(campaign: Campaign, bills: [Bill], minimum: Money) -> List<Change> {
  // No pledge has two changes, and each cancels all of its own pledge's open top-ups.
  claim result.all_distinct(change => change.pledge)
  claim every change in result {
    change.cancels == top_ups.open_for(change.pledge, campaign.top_ups)
  }

  // A billed pledge is only changed if it has to be, and is then asked for just what's due. Any
  // other only has its top-ups cancelled.
  claim every change in result {
    (any bill in bills {
      bill.order.pledge.id == change.pledge
        and not is_settled(bill, change.cancels, minimum)
        and (change.opens?.amount else 0) == balances.due(bill, minimum)
    })
      or (change.opens is none
        and not change.cancels.is_empty()
        and not is_billed(change.pledge, bills))
  }

  // None is overlooked.
  claim every pledge in campaign.pledges {
    (any change in result { change.pledge == pledge.id })
      or not is_billed(pledge.id, bills)
      or any bill in bills {
        bill.order.pledge.id == pledge.id
          and is_settled(bill, top_ups.open_for(pledge.id, campaign.top_ups), minimum)
      }
  }

  claim every top_up in campaign.top_ups {
    if top_up.status is :open and not is_billed(top_up.pledge, bills) {
      any change in result { change.pledge == top_up.pledge }
    }
  }

  // A new top-up brings what its backer has paid up to an exact cost, and no further.
  claim every change in result {
    if change.opens is some(opening) {
      opening.amount > 0 and any bill in bills {
        bill.order.pledge.id == change.pledge
          and balances.is_exact(bill)
          and bill.order.collected + opening.amount == balances.cost(bill)
      }
    }
  }

  // Nor is a backer left with top-ups that would take their payments above the most that their
  // pledge could cost.
  claim every pledge in campaign.pledges {
    asked = top_ups.open_for(pledge.id, campaign.top_ups).sum(top_up => top_up.amount)
    asked == 0 or (any change in result { change.pledge == pledge.id }) or any bill in bills {
      bill.order.pledge.id == pledge.id
        and not balances.is_above_cost(bill.order.collected + asked, bill)
    }
  }

  // It has the id that any other run would give it.
  claim every change in result {
    if change.opens is some(opening) {
      opening.id == top_ups.id_of(
        change.pledge,
        top_ups.next_number(change.pledge, Set.of(campaign.top_ups.map(top_up => top_up.id))),
      )
    }
  }

  billed = Map.of(bills, bill => (bill.order.pledge.id, bill))
  open = top_ups.open_by_pledge(campaign.top_ups)
  taken = Set.of(campaign.top_ups.map(top_up => top_up.id))
  pledges = Set.of(campaign.pledges.map(pledge => pledge.id) + open.keys()).keys()
  prove pledges.all_distinct(pledge => pledge)
  prove every pledge in campaign.pledges { pledges.has(pledge.id) }
  prove every top_up in campaign.top_ups {
    if top_up.status is :open {
      top_ups.open_for(top_up.pledge, campaign.top_ups).has(top_up) and pledges.has(top_up.pledge)
    }
  }

  prove every pledge: Name { billed.has(pledge) == is_billed(pledge, bills) }
  prove every pledge, bill in billed { bill.order.pledge.id == pledge and bills.has(bill) }
  pledges.filter_map(pledge => {
    change_for(pledge, billed.get(pledge), open.get(pledge) else [], minimum, taken)
  })
}

// How many top-ups are opened, what they add up to, and how many are cancelled.
pub data Totals { opened: Int = 0, amount: Money = 0, cancelled: Int = 0 }

pub fn totals(planned: [Change]) -> Totals {
  openings = planned.filter_map(change => change.opens)
  Totals {
    opened: openings.size,
    amount: openings.sum(opening => opening.amount),
    cancelled: planned.sum(change => change.cancels.size),
  }
}
