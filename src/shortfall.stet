// Adds up bills, and sets their cost against the shipping that was collected.
import ./balances
import ./billing { Bill }
import ./ladder { Cost }
import ./units { Amount, Money }

// There's no `high` if any parcel in it has none.
pub data Span { low: Money, high: Money? }

pub data Tally { pledges: Size, parcels: Int, collected: Money, cost: Span }

// Every pledge, payment and parcel counts once, and the cost is no vaguer than the parcels' are.
pub spec fn Tally.adds_up(self, bills: [Bill]) -> Bool {
  opaque
  @pledges == bills.size
    and @parcels == bills.sum(bill => bill.charges.size)
    and @collected == bills.sum(bill => bill.order.collected)
    and @cost.low == bills.sum(bill => bill.charges.sum(charge => charge.cost.low()))
    and (@cost.high is none)
      == bills.any(bill => bill.charges.any(charge => charge.cost.high() is none))
    and if @cost.high is some(high) {
      high == bills.sum(bill => bill.charges.sum(charge => charge.cost.high() else 0))
    }
}

pub fn tally(bills: [Bill]) -> Tally {
  claim result.adds_up(bills)

  // `adds_up` is opaque, to keep proofs quick, so these repeat the parts that `groups` needs.
  claim result.pledges == bills.size
  claim result.collected == bills.sum(bill => bill.order.collected)

  proof costs_add_up(bills)
  Tally {
    pledges: bills.size,
    parcels: bills.sum(bill => bill.charges.size),
    collected: bills.sum(bill => bill.order.collected),
    cost: total(bills.flat_map(bill => bill.charges.map(charge => charge.cost))),
  }
}

proof fn costs_add_up(bills: [Bill]) {
  spec costs = bills.flat_map(bill => bill.charges.map(charge => charge.cost))
  claim costs.sum(cost => cost.low())
    == bills.sum(bill => bill.charges.sum(charge => charge.cost.low()))
  claim costs.sum(cost => cost.high() else 0)
    == bills.sum(bill => bill.charges.sum(charge => charge.cost.high() else 0))

  if bills.size > 0 { costs_add_up(bills[..bills.size - 1]) }
}

pub fn total(costs: [Cost]) -> Span {
  // Whatever each parcel really costs within its range, the real total is within this one.
  claim every real: [Amount] {
    if could_be(costs, real) {
      result.low <= real.sum() and if result.high is some(high) { real.sum() <= high }
    }
  }

  // It's no wider than that, and only lacks an upper bound if some parcel does.
  claim result.low == costs.sum(cost => cost.low())
  claim (result.high is none) == costs.any(cost => cost.high() is none)
  claim if result.high is some(high) { high == costs.sum(cost => cost.high() else 0) }

  // Exact prices have an exact total.
  claim if costs.all(cost => cost is :exact(_)) { result.high == result.low }

  var span = Span { low: 0, high: 0 }
  for cost in costs {
    span.low += cost.low()
    span.high = if span.high is some(sum) and cost.high() is some(high) { sum + high } else { none }
  }

  span
}

spec fn could_be(costs: [Cost], real: [Amount]) -> Bool {
  real.size == costs.size and every at, cost in costs { cost.allows(real[at]) }
}

// This is negative if more was collected than the parcels cost.
pub fn Tally.shortfall(self) -> Span {
  claim result.low + @collected == @cost.low
  claim result.high.map(high => high + @collected) == @cost.high

  Span { low: @cost.low - @collected, high: @cost.high.map(high => high - @collected) }
}

// A pledge with nothing to ship may have no country.
pub const no_country = "(none)"

// `labels` has the reward, the country, both or the status.
pub data Group { labels: List<Text>, tally: Tally }

pub type Grouping = reward | country | reward_and_country | status(minimum: Money)

fn Grouping.labels(self, bill: Bill) -> List<Text> {
  claim every labels: [Text] { belongs(bill, self, labels) == (labels == result) }

  reward: Text = bill.order.pledge.reward
  country: Text = bill.order.country else no_country
  match self {
    :reward => [reward]
    :country => [country]
    :reward_and_country => [reward, country]
    :status(minimum) => [balances.status(bill, minimum).name]
  }
}

spec fn belongs(bill: Bill, grouping: Grouping, labels: [Text]) -> Bool {
  if grouping is :status(minimum) {
    return labels.size == 1 and labels[0] == balances.status(bill, minimum).name
  }

  country: Text = bill.order.country else no_country
  (labels.size == if grouping is :reward_and_country { 2 } else { 1 })
    and (grouping is :country or labels[0] == bill.order.pledge.reward)
    and (grouping is :reward or labels[labels.size - 1] == country)
}

// The group with the largest certain shortfall comes first.
pub fn groups(bills: [Bill], grouping: Grouping) -> List<Group> {
  // No pledge is counted twice or left out, and nor is what it paid.
  claim result.sum(group => group.tally.pledges) == bills.size
  claim result.sum(group => group.tally.collected) == bills.sum(bill => bill.order.collected)

  // Each group adds up just the bills that have its labels, and each bill has one group.
  claim every group in result {
    group.tally.adds_up(bills.filter(bill => belongs(bill, grouping, group.labels)))
  }

  claim every bill in bills {
    result.count(group => belongs(bill, grouping, group.labels)) == 1
  }

  grouped = bills.group_by(bill => grouping.labels(bill))
  proof sum_by_groups(bills, bill => grouping.labels(bill), grouped, _ => 1)
  proof sum_by_groups(
    bills,
    bill => grouping.labels(bill),
    grouped,
    bill => bill.order.collected.units,
  )
  unsorted =
    grouped.entry_list().map(entry => Group { labels: entry.key, tally: tally(entry.value) })
  prove unsorted.sum(group => group.tally.pledges)
    == grouped.entry_list().sum(entry => entry.value.size)
  prove unsorted.sum(group => group.tally.pledges) == bills.size
  prove unsorted.sum(group => group.tally.collected) == bills.sum(bill => bill.order.collected)
  prove every group in unsorted {
    group.tally.adds_up(bills.filter(bill => belongs(bill, grouping, group.labels)))
  } by {
    filter_same(
      bills,
      bill => belongs(bill, grouping, group.labels),
      bill => grouping.labels(bill) == group.labels,
    )
  }

  prove unsorted.all_distinct(group => group.labels)
  prove every bill in bills {
    unsorted.count(group => belongs(bill, grouping, group.labels)) == 1
  } by {
    prove any group in unsorted { group.labels == grouping.labels(bill) }
    prove unsorted.count(group => group.labels == grouping.labels(bill)) == 1
    count_same(
      unsorted,
      group => belongs(bill, grouping, group.labels),
      group => group.labels == grouping.labels(bill),
    )
  }

  unsorted.sorted_by(group => (-group.tally.shortfall().low, group.labels))
}
