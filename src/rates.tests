fn quote(country: Country, zone: Name?, grams: Grams, price: Amount?) -> Quote {
  Quote { edition: "spring", country, grams, zone, price }
}

test "countries in one zone share its quotes, and no others" {
  rates = RateTable("spring", [
    quote("DE", "EU", 500, 6.00),
    quote("FR", "EU", 900, 6.00),
    quote("DE", "EU", 2000, 9.00),
    quote("US", "Americas", 700, 15.00),
  ])
  expect rates.cost(each("DE", "FR"), 700) == :exact(6.00)
  expect rates.cost("US", 600) == :range(0, 15.00)
  expect rates.cost("JP", 700) == ladder.unknown_cost
}

test "countries with no named zone share nothing, even if their prices are equal" {
  rates = RateTable("spring", [
    quote("DE", none, 500, 6.00),
    quote("FR", none, 900, 6.00),
    quote("AT", "DE", 900, 6.00),
  ])
  expect rates.cost("DE", 700) == :range(6.00, none)
}

test "equal prices from two editions don't make the weights between them exact" {
  quotes = [quote("DE", "EU", 500, 6.00), Quote { ..quote("DE", "EU", 900, 6.00), edition: "fall" }]
  expect RateTable("spring", quotes).cost("DE", 700) == :range(6.00, none)
  expect RateTable("fall", quotes).cost("DE", 700) == :range(0, 6.00)
}

test "a refusal covers its own country and edition, from its weight up, whatever else was quoted" {
  rates = RateTable("spring", [
    quote("DE", none, 700, none),
    quote("DE", "EU", 900, 6.00),
    quote("DE", none, 500, none),
    quote("DE", none, 600, none),
    quote("FR", "EU", 100, 6.00),
    quote("FR", "EU", 2000, 9.00),
    Quote { ..quote("FR", none, 200, none), edition: "fall" },
  ])
  expect rates.cost("DE", each(500, 900, 901)) fails :not_served(500)
  expect rates.cost("DE", 499) == :exact(6.00)
  expect rates.cost("FR", 900) == :exact(6.00)
}

test "after a refusal, only the country's own prices give its parcels an upper bound" {
  var rates = RateTable("spring", [
    quote("FR", "EU", 100, 6.00),
    quote("FR", "EU", 900, 6.00),
    quote("DE", none, 800, none),
  ])
  expect rates.cost("DE", 300) == ladder.unknown_cost

  rates.learn(quote("DE", "EU", 300, 6.00))
  expect rates.cost("DE", each(200, 300)) == :exact(6.00)
  expect rates.cost("DE", each(301, 799)) == :range(6.00, none)
}

test "before any refusal, only the country's own prices give its parcels an upper bound" {
  rates = RateTable("spring", [
    quote("FR", "EU", 100, 6.00),
    quote("FR", "EU", 900, 6.00),
    quote("DE", "EU", 300, 6.00),
  ])
  expect rates.cost("DE", each(200, 300)) == :exact(6.00)
  expect rates.cost("DE", each(301, 900)) == :range(6.00, none)
}

test "a price that falls spoils its own zone only" {
  rates = RateTable("spring", [
    quote("DE", "EU", 500, 6.00),
    quote("FR", "EU", 900, 5.00),
    quote("US", "Americas", 700, 15.00),
  ])
  expect rates.cost(each("DE", "FR"), 500) fails :disputed
  expect rates.cost("US", 700) == :exact(15.00)
}

test "a country that changes zone spoils both" {
  rates = RateTable("spring", [
    quote("DE", "EU", 500, 6.00),
    quote("CH", "Europe", 500, 9.00),
    quote("DE", "Europe", 900, 9.00),
  ])
  expect rates.cost(each("DE", "CH"), 500) fails :disputed
}
