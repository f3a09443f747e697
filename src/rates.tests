fn quote(country: Country, zone: Name?, grams: Grams, price: Amount?) -> Quote {
  Quote { edition: "spring", country, grams, zone, price }
}

test "countries in one zone share its quotes, and no others" {
  rates = RateTable("spring", [
    quote("DE", "EU", 500, 6.00),
    quote("FR", "EU", 900, 6.00),
    quote("US", "Americas", 700, 15.00),
  ])
  expect rates.cost(each("DE", "FR"), 700) == :exact(6.00)
  expect rates.cost("US", 600) == :range(0, 15.00)
  expect rates.cost("JP", 700) == ladder.unknown_cost
}

test "countries with no named zone share nothing, even if their prices are equal" {
  rates = RateTable("spring", [
    quote("DE", none, 500, 6.00),
    quote("FR", none, 900, 6.00),
    quote("AT", "DE", 900, 6.00),
  ])
  expect rates.cost("DE", 700) == :range(6.00, none)
}

test "equal prices from two editions don't make the weights between them exact" {
  quotes = [quote("DE", "EU", 500, 6.00), Quote { ..quote("DE", "EU", 900, 6.00), edition: "fall" }]
  expect RateTable("spring", quotes).cost("DE", 700) == :range(6.00, none)
  expect RateTable("fall", quotes).cost("DE", 700) == :range(0, 6.00)
}

test "a country that the carrier refuses has no price" {
  expect RateTable("spring", [quote("AQ", none, 500, none)]).cost("AQ", 100) fails :not_served
}

test "a price that falls spoils its own zone only" {
  rates = RateTable("spring", [
    quote("DE", "EU", 500, 6.00),
    quote("FR", "EU", 900, 5.00),
    quote("US", "Americas", 700, 15.00),
  ])
  expect rates.cost(each("DE", "FR"), 500) fails :disputed
  expect rates.cost("US", 700) == :exact(15.00)
}

test "a country that changes zone spoils both" {
  rates = RateTable("spring", [
    quote("DE", "EU", 500, 6.00),
    quote("CH", "Europe", 500, 9.00),
    quote("DE", "Europe", 900, 9.00),
  ])
  expect rates.cost(each("DE", "CH"), 500) fails :disputed
}
