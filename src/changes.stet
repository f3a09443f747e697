// Works out which top-ups to cancel and to open, so that each backer is asked for just what's due.
import ./balances
import ./billing { Bill }
import ./orders { Campaign }
import ./top_ups { TopUp }
import ./units { Money, Name }

pub data Opening { id: Name, amount: Money }

// The new top-up may only be opened once all of the old ones have been cancelled.
pub data Change { pledge: Name, cancels: List<TopUp>, opens: Opening? }

// A pledge that's left out, or doesn't exist, has no bill.
fn change_for(
  pledge: Name,
  bill: read Bill?,
  open: [TopUp],
  minimum: Money,
  taken: Set<Name>,
) -> Change? {
  billed = bill else {
    return if open.is_empty() { none } else { Change { pledge, cancels: open, opens: none } }
  }

  if balances.status(billed, minimum) is :waiting { return none }
  due = balances.due(billed, minimum)
  if open.sum(top_up => top_up.amount) == due { return none }
  if due == 0 { return Change { pledge, cancels: open, opens: none } }
  id = top_ups.id_of(pledge, top_ups.next_number(pledge, taken))
  Change { pledge, cancels: open, opens: Opening { id, amount: due } }
}

// The changes are in the server's order of pledges, and then come those that don't exist.
pub fn plan(campaign: Campaign, bills: [Bill], minimum: Money) -> List<Change> {
  billed = Map.of(bills, bill => (bill.order.pledge.id, bill))
  open = top_ups.open_by_pledge(campaign.top_ups)
  taken = Set.of(campaign.top_ups.map(top_up => top_up.id))
  pledges = Set.of(campaign.pledges.map(pledge => pledge.id) + open.keys()).keys()
  pledges.filter_map(pledge => {
    change_for(pledge, billed.get(pledge), open.get(pledge) else [], minimum, taken)
  })
}

// How many top-ups are opened, what they add up to, and how many are cancelled.
pub data Totals { opened: Int = 0, amount: Money = 0, cancelled: Int = 0 }

pub fn totals(planned: [Change]) -> Totals {
  openings = planned.filter_map(change => change.opens)
  Totals {
    opened: openings.size,
    amount: openings.sum(opening => opening.amount),
    cancelled: planned.sum(change => change.cancels.size),
  }
}
