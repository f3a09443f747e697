import ./rates { Quote }
import ./units { Amount }

// Starts from quotes at 1 g and 70 kg. `ends` has the last gram of each band but the heaviest.
fn narrowed(ends: [Int]) -> RateTable {
  var known = RateTable("spring", [quote(ends, 1), quote(ends, 70_000)])
  while next_question(known, ["DE", "JP"], _ => true) is some(question) {
    known.learn(quote(ends, question.grams))
  }

  known
}

fn quote(ends: [Int], grams: Grams) -> Quote {
  price = Amount.units(500 + 100 * ends.count(end => end < grams))
  Quote { edition: "spring", country: "DE", grams, zone: "EU", price }
}

test "it finds where every band ends" (picks: List<u16>) {
  ends = Set.of(picks.map(pick => Int(pick) + 1)).keys().sorted()
  bands = (narrowed(ends).ladders.get(:named("EU")) else panic("it was quoted")).bands()
  expect bands.map(band => Int(band.to)) == ends + [70_000]
  expect bands.map(band => Int(band.from)) == [1] + ends.map(end => end + 1)
}

test "bands that end at round weights take about two questions each" {
  ends = List.filled_by(40, band => 500 * (band + 1))
  expect narrowed(ends).quotes.size <= 90
}

test "a zone whose quotes contradict each other isn't asked about" {
  quotes = [quote([500], 100), quote([500], 900), quote([], 2000)]
  expect next_question(RateTable("spring", quotes), ["DE"], _ => true) is none
}

test "a step that may be over one country's limit is asked about for another" {
  quotes = [
    quote([500], 100),
    quote([500], 900),
    Quote { ..quote([], 5000), price: none },
    Quote { ..quote([500, 3000], 9000), country: "FR" },
  ]
  known = RateTable("spring", quotes)
  expect next_question(known, ["DE"], _ => true) == Question { country: "DE", grams: 500 }
  expect next_question(known, each(["DE", "FR"], ["FR", "DE"]), _ => true)
    == Question { country: "FR", grams: 4000 }
}

test "a country with no refusal is asked about any step in its zone" {
  quotes = [quote([500], 100), Quote { ..quote([500], 900), country: "FR" }]
  expect next_question(RateTable("spring", quotes), ["DE"], _ => true)
    == Question { country: "DE", grams: 500 }
}
