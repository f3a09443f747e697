import ./rates { Quote }
import ./units { Amount, Grams }

fn parcels_to(country: Country, weights: [Grams]) -> List<Question> {
  weights.map(grams => Question { country, grams })
}

// Every country is in one zone, where each gram costs a cent.
fn known_from(answered: [Question]) -> RateTable {
  RateTable("spring", answered.map(question => {
    Question { country, grams } = question
    Quote { edition: "spring", country, grams, zone: "EU", price: Amount.units(grams) }
  }))
}

// Returns the question that comes after these failures, and then these answers.
fn choice(parcels: [Question], failed: [Question], answered: [Question] = []) -> Text {
  var tried = Attempts()
  for question in failed { tried.note_failure(question, "it failed") }
  for question in answered { tried.note_answer(question) }
  next = next_question(known_from(answered), parcels, tried, false) else return "nothing"
  "{next.country} {next.grams}"
}

test "one failure is asked again, and a second gets its country a last chance at its lightest" {
  parcels = parcels_to("DE", [100, 200, 900]) + parcels_to("FR", [100, 200, 300, 400])
  expect choice(parcels, []) == "FR 400"
  expect choice(parcels, parcels_to("FR", [400])) == "FR 400"
  expect choice(parcels, parcels_to("FR", [400, 400])) == "FR 100"
  expect choice(parcels, parcels_to("FR", [400, 400, 100])) == "DE 900"
}

test "a country that was given up on still counts in the plan for its zone" {
  ends = parcels_to("DE", [1, 1000]) + parcels_to("FR", [1000])
  parcels = parcels_to("DE", [100, 200, 300]) + parcels_to("FR", [400, 500])
  var tried = Attempts()
  for question in parcels_to("FR", [400, 400, 500]) { tried.note_failure(question, "it failed") }
  expect next_question(known_from(ends), parcels, tried, false)
    == Question { country: "DE", grams: 300 }
}

test "a country that keeps failing has its untried weights halved, and its doubtful ones go last" {
  parcels = parcels_to("DE", [100, 200, 300, 400, 800, 900])
  failed = parcels_to("DE", [900, 800])
  expect choice(parcels, failed, parcels_to("DE", [100])) == "DE 300"
  expect choice(parcels, failed, parcels_to("DE", [100, 300, 400])) == "DE 200"
  expect choice(parcels, failed, parcels_to("DE", [100, 200, 300, 400])) == "DE 800"
}
