// Adds up bills, and sets their cost against the shipping that was collected.
import ./billing { Bill }
import ./ladder { Cost }
import ./units { Amount, Money }

// There's no `high` if any parcel in it has none.
pub data Span { low: Money, high: Money? }

pub data Tally { pledges: Size, parcels: Int, collected: Money, cost: Span }

pub fn tally(bills: [Bill]) -> Tally {
  claim result.pledges == bills.size
  claim result.collected == bills.sum(bill => bill.order.collected)

  Tally {
    pledges: bills.size,
    parcels: bills.sum(bill => bill.charges.size),
    collected: bills.sum(bill => bill.order.collected),
    cost: total(bills.flat_map(bill => bill.charges.map(charge => charge.cost))),
  }
}

fn total(costs: [Cost]) -> Span {
  // Whatever each parcel really costs within its range, the real total is within this one.
  claim every real: [Amount] {
    if could_be(costs, real) {
      result.low <= real.sum() and if result.high is some(high) { real.sum() <= high }
    }
  }

  // Exact prices have an exact total.
  claim if costs.all(cost => cost is :exact(_)) { result.high == result.low }

  var span = Span { low: 0, high: 0 }
  for cost in costs {
    span.low += cost.low()
    span.high = if span.high is some(sum) and cost.high() is some(high) { sum + high } else { none }
  }

  span
}

spec fn could_be(costs: [Cost], real: [Amount]) -> Bool {
  real.size == costs.size and every at, cost in costs { cost.allows(real[at]) }
}

// This is negative if more was collected than the parcels cost.
pub fn Tally.shortfall(self) -> Span {
  claim result.low + @collected == @cost.low
  claim result.high.map(high => high + @collected) == @cost.high

  Span { low: @cost.low - @collected, high: @cost.high.map(high => high - @collected) }
}

// A pledge with nothing to ship may have no country.
pub const no_country = "(none)"

// `labels` has the reward, the country or both.
pub data Group { labels: List<Text>, tally: Tally }

pub type Grouping = reward | country | reward_and_country

fn Grouping.labels(self, bill: Bill) -> List<Text> {
  reward: Text = bill.order.pledge.reward
  country: Text = bill.order.country else no_country
  match self {
    :reward => [reward]
    :country => [country]
    :reward_and_country => [reward, country]
  }
}

// The group with the largest certain shortfall comes first.
pub fn groups(bills: [Bill], grouping: Grouping) -> List<Group> {
  // No pledge is counted twice or left out, and nor is what it paid.
  claim result.sum(group => group.tally.pledges) == bills.size
  claim result.sum(group => group.tally.collected) == bills.sum(bill => bill.order.collected)

  grouped = bills.group_by(bill => grouping.labels(bill))
  proof sum_by_groups(bills, bill => grouping.labels(bill), grouped, _ => 1)
  proof sum_by_groups(
    bills,
    bill => grouping.labels(bill),
    grouped,
    bill => bill.order.collected.units,
  )
  grouped.entry_list()
    .map(entry => Group { labels: entry.key, tally: tally(entry.value) })
    .sorted_by(group => (-group.tally.shortfall().low, group.labels))
}
