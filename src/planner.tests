import random
import ./rates { Quote }
import ./units { Amount, Country, Grams, Name }

// A carrier with two zones. `edges` has the last gram of each band.
data Tariff { edges: List<Int>, lowest_cents: Int = 500, heaviest_taken: Int = 1_000_000 }

fn zone_of(country: Country) -> Name {
  if country < "M" { "near" } else { "far" }
}

fn Tariff.price(self, question: Question) -> Amount {
  step = if zone_of(question.country) == "near" { 150 } else { 400 }
  Amount.units(@lowest_cents + step * @edges.count(edge => edge < question.grams))
}

fn Tariff.quote(self, question: Question) -> Quote {
  Quote {
    edition: "spring",
    country: question.country,
    grams: question.grams,
    zone: zone_of(question.country),
    price: if question.grams > @heaviest_taken { none } else { @price(question) },
  }
}

fn Tariff.survey(self, parcels: [Question], limit: Int) -> RateTable {
  var known = RateTable("spring", [])
  for _ in 0..limit {
    known.learn(@quote(next_question(known, parcels) else break))
  }

  known
}

fn parcels_to(country: Country, weights: [Grams]) -> List<Question> {
  weights.map(grams => Question { country, grams })
}

test "two quotes settle every parcel in one band" {
  known = Tariff { edges: [1000] }.survey(parcels_to("DE", [300, 900, 100, 500, 500]), 99)
  expect known.quotes.map(quote => quote.grams) == [900, 100]
}

test "every country gets an upper bound first, starting with the busiest" {
  parcels =
    parcels_to("DE", [900]) + parcels_to("US", [100, 5000, 700]) + parcels_to("FR", [50, 60])
  known = Tariff { edges: [1000] }.survey(parcels, 3)
  expect known.quotes.map(quote => "{quote.country} {quote.grams}")
    == ["US 5000", "FR 60", "DE 900"]
}

test "the gap with the most money in doubt comes next" {
  tariff = Tariff { edges: [1000] }
  ends = parcels_to("DE", [1, 2000]) + parcels_to("US", [1, 2000])
  known = RateTable("spring", ends.map(end => tariff.quote(end)))
  far = parcels_to("US", [800])
  expect next_question(known, parcels_to("DE", [500, 600]) + far) == far[0]
  expect next_question(known, parcels_to("DE", [700, 500, 600]) + far)
    == Question { country: "DE", grams: 600 }
}

test "the end of a free band is found by halving too" {
  parcels = parcels_to("DE", [100, 200, 300, 400, 500, 600, 700, 800, 900])
  known = Tariff { edges: [850], lowest_cents: 0 }.survey(parcels, 99)
  expect known.quotes.map(quote => quote.grams) == [900, 100, 500, 700, 800]
}

test "at any point the real price is in each range, and in the end each price is exact" (
  edges: List<u8>,
  picks: List<(u8, u8)>,
  limit: u8,
) {
  tariff = Tariff { edges: edges.map(edge => Int(edge)) }
  countries: List<Country> = ["DE", "FR", "US", "NZ"]
  parcels =
    picks.map(((to, grams)) => Question { country: countries[to % 4], grams: Int(grams) + 1 })
  partial = tariff.survey(parcels, limit % 16)
  complete = tariff.survey(parcels, parcels.size)
  for parcel in parcels {
    price = tariff.price(parcel)
    cost = partial.cost(parcel.country, parcel.grams)
    expect cost.low() <= price
      and (cost.high() is none or (cost.high() is some(high) and price <= high))
    expect complete.cost(parcel.country, parcel.grams) == :exact(price)
  }
}

test "whatever the prices, it takes the two ends and a binary search for each step" (
  edges: List<u8>,
  lowest_cents: u16,
) {
  tariff = Tariff { edges: edges.map(edge => Int(edge)), lowest_cents }
  parcels = List.filled_by(256, at => Question { country: "DE", grams: at + 1 })
  expect next_question(tariff.survey(parcels, 2 + 8 * Set.of(edges).size), parcels) is none
}

test "4,000 parcels of any weight, in two zones of 12 bands, take under 250 questions" {
  tariff = Tariff { edges: List.filled_by(11, band => 500 * (band + 1)) }
  var rng = random.new(1)
  parcels = List.filled_by(4000, _ => {
    Question { country: if rng.below(3) == 0 { "US" } else { "DE" }, grams: 1 + rng.below(6000) }
  })

  expect next_question(tariff.survey(parcels, 249), parcels) is none
}

test "a country's limit takes the two ends and a binary search, however the parcels bunch up" (
  picks: List<(u8, u8)>,
  heaviest_taken: u8,
) {
  parcels = picks.flat_map(((grams, repeats)) => {
    List.filled(1 + repeats % 32, Question { country: "DE", grams: Int(grams) + 1 })
  })

  var between = Set.of(parcels).size - 2, questions = 2
  while between > 0 {
    between /= 2
    questions += 1
  }

  if parcels.all(parcel => parcel.grams > heaviest_taken) { questions = 2 }
  tariff = Tariff { edges: [], heaviest_taken }
  known = tariff.survey(parcels, questions)
  for parcel in parcels {
    if parcel.grams > heaviest_taken {
      expect known.cost("DE", parcel.grams) fails :not_served(_)
    } else {
      expect known.cost("DE", parcel.grams) == :exact(5.00)
    }
  }
}

test "each country is asked about its heaviest parcel, once, even if its zone has that price" {
  tariff = Tariff { edges: [] }
  earlier = parcels_to("GB", [100, 900]) + parcels_to("DE", [100]) + parcels_to("FR", [100])
  var known = RateTable("spring", earlier.map(question => tariff.quote(question)))
  parcels = parcels_to("DE", [300, 800, 500]) + parcels_to("FR", [200, 400])
  while next_question(known, parcels) is some(question) { known.learn(tariff.quote(question)) }
  expect known.quotes[earlier.size..].map(quote => "{quote.country} {quote.grams}")
    == ["DE 800", "FR 400"]
}
