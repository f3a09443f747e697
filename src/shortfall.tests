import ./billing { Charge }
import ./orders { Order, Pledge }
import ./packing { Line, Rules }
import ./rates { Question }
import ./samples
import ./units { Country, Name }

fn bill(reward: Name, country: Country, paid: Amount, costs: [Cost]) -> Bill {
  parcel =
    packing.pack([Line { item: samples.game, quantity: 1 }], Rules { cartons: [samples.large] })[0]
  order = Order {
    pledge: Pledge { id: "a", reward, country, shipping_paid: paid },
    country,
    collected: paid,
    contents: :packed(costs.map(_ => parcel)),
  }

  question = Question { country, grams: parcel.grams() }
  Bill { order, charges: costs.map(cost => Charge { parcel, question, cost }) }
}

fn bills() -> List<Bill> {
  [
    bill("Base", "DE", 10.00, [:exact(8.00)]),
    bill("Base", "US", 10.00, [:range(20.00, 25.00)]),
    bill("Retail", "DE", 15.00, [:exact(12.00), :exact(8.00)]),
  ]
}

test "a surplus offsets a shortfall, and a range carries through" {
  expect tally(bills())
    == Tally { pledges: 3, parcels: 4, collected: 35.00, cost: Span { low: 48.00, high: 53.00 } }
  expect tally(bills()).shortfall() == Span { low: 13.00, high: 18.00 }
  expect tally([]).shortfall() == Span { low: 0, high: 0 }
}

test "one parcel with no upper bound leaves the total with none" {
  open = [bill("Base", "JP", 10.00, [:range(4.00, none)])]
  expect tally(open + bills()).shortfall() == Span { low: 7.00, high: none }
}

fn shortfalls(grouping: Grouping) -> List<Text> {
  groups(bills(), grouping).map(group => "{group.labels.join(" ")} {group.tally.shortfall().low}")
}

test "the worst group comes first" {
  expect shortfalls(:reward) == ["Base 8.00", "Retail 5.00"]
  expect shortfalls(:country) == ["US 10.00", "DE 3.00"]
  expect shortfalls(:reward_and_country) == ["Base US 10.00", "Retail DE 5.00", "Base DE -2.00"]
}
