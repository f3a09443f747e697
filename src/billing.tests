import ./orders { Campaign, Pledge, Roster }
import ./rates { Quote }
import ./samples { terms }
import ./units { Name }

fn order(reward: Name, country: Text?, edition: Terms = terms) -> Order {
  pledge = Pledge { id: "a", reward, country, shipping_paid: 10.00 }
  campaign = Campaign { catalog: samples.catalog(), pledges: [pledge], extras: [] }
  orders.gather(Roster(campaign), edition, 0).all[0]
}

fn known() -> RateTable {
  RateTable("spring", [
    Quote { edition: "spring", country: "DE", grams: 4400, zone: "EU", price: 12.00 },
    Quote { edition: "spring", country: "AQ", grams: 4301, zone: none, price: none },
  ])
}

test "each parcel is priced at its billable weight" {
  retail = [order("Retail", "DE")]
  expect questions(retail, terms, known()).map(question => question.grams) == [4400, 4301]
  expect bill(retail, terms, known()).bills[0].charges.map(charge => charge.cost)
    == [:exact(12.00), :range(0, 12.00)]
}

test "an order with nothing to ship needs no country" {
  expect bill([order("PDF", none)], terms, known()).bills[0].charges.is_empty()
}

test "an order that can't be priced is listed with the reason" {
  all = [order("Gold", "DE"), order("Base", none), order("Base", "AQ")]
  expect bill(all, terms, known()).unpriced.map(each => each.problem)
    == [:unpacked(:unknown_reward), :no_country, :no_price(:not_served(4301))]
}

test "no question is spent on an order with an item that the carrier wouldn't take" {
  retail = [order("Retail", "DE")]
  expect questions(retail, Terms { ..terms, max_billable_grams: 4400 }, known()).size == 2

  strict = Terms { ..terms, max_billable_grams: 4300 }
  unsent = [order("Retail", "DE", strict)]
  expect questions(unsent, strict, known()).is_empty()
  expect bill(unsent, strict, known()).unpriced[0].problem
    == :unpacked(:over_limit("game", 4300, none))
}

test "one refused parcel leaves out its whole order, whose others aren't asked about" {
  refused = RateTable("spring", [
    Quote { edition: "spring", country: "DE", grams: 4400, zone: none, price: none },
  ])
  all = [order("Retail", "DE"), order("Base", "DE")]
  expect questions(all, terms, refused).map(question => question.grams) == [4301]
  expect bill(all, terms, refused).unpriced
    == [Unpriced { order: all[0], problem: :no_price(:not_served(4400)) }]
}
