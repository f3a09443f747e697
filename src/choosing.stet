// Chooses a run's next question. The planner knows where the most money is in doubt, and `Attempts`
// knows what has failed. `next_question` has the whole order of preference between them.
import ./attempts { Attempts }
import ./edges
import ./planner
import ./rates { Question, RateTable }
import ./units { Country }

pub fn next_question(
  known: RateTable,
  parcels: [Question],
  tried: Attempts,
  finds_edges: Bool,
) -> Question? {
  claim if result is some(question) {
    known.is_open(question)
      and tried.allows(question)
      and (parcels.has(question) or every parcel in parcels { not known.is_open(parcel) })
  }

  // It doesn't stop while there's a parcel that it may still ask about.
  claim if result is none {
    every parcel in parcels { not (known.is_open(parcel) and tried.allows(parcel)) }
  }

  // This plans with every parcel, even those that the run has given up on. Another country of their
  // zone can still narrow their ranges, and edges have to wait for them, since the next run will
  // need the day's questions.
  planned = planner.next_question(known, parcels) else {
    return if finds_edges { next_edge(known, parcels, tried) } else { none }
  }

  // 1. The last chance for a country that the run is about to give up on.
  if last_chance(known, parcels, tried) is some(question) { return question }

  // 2. The planned question, unless the failures so far speak against it.
  if tried.allows(planned) and not tried.is_wary_of(planned.country) and not tried.draws_lots() {
    return planned
  }

  // 3. A parcel that there's no reason to expect to fail.
  allowed = parcels.filter(parcel => known.is_open(parcel) and tried.allows(parcel))
  hopeful = allowed.filter(parcel => not tried.is_doubtful(known, parcel))
  if not hopeful.is_empty() {
    return among_hopeful(known, after_lots(hopeful, tried), tried)
  }

  // 4. One of the doubtful ones, which are all that's left.
  among_doubtful(known, after_lots(allowed, tried))
}

// The country's lightest parcel that hasn't failed twice. If just one weight fails, that's another.
// If all above some figure do, and this is one of them, no parcel is left that could be priced.
fn last_chance(known: RateTable, parcels: [Question], tried: Attempts) -> Question? {
  claim if result is some(question) {
    parcels.has(question) and known.is_open(question) and tried.allows(question)
  }

  for country in tried.on_last_chance() {
    for parcel in lightest_first(country, parcels) {
      if known.is_open(parcel) and tried.allows(parcel) and not tried.has_failed_twice(parcel) {
        return parcel
      }
    }
  }

  none
}

// Above a country's heaviest price, the planner would ask about its heaviest parcel. If the country
// keeps failing, the middle one is better, since halving finds where the failures begin.
fn among_hopeful(known: RateTable, hopeful: [Question], tried: Attempts) -> Question? {
  proved require every parcel in hopeful { known.is_open(parcel) }
  claim if result is some(question) { hopeful.has(question) } else { hopeful.is_empty() }

  best = try planner.next_question(known, hopeful)
  country = best.country
  if not (tried.is_wary_of(country) and known.might_refuse(country, best.grams)) { return best }
  untried =
    lightest_first(country, hopeful).filter(parcel => known.might_refuse(country, parcel.grams))
  untried[untried.size / 2]
}

// The planner only picks the country. Its lightest parcel is the likeliest to be answered.
fn among_doubtful(known: RateTable, doubtful: [Question]) -> Question? {
  proved require every parcel in doubtful { known.is_open(parcel) }
  claim if result is some(question) { doubtful.has(question) } else { doubtful.is_empty() }

  best = try planner.next_question(known, doubtful)
  lightest_first(best.country, doubtful)[0]
}

// Each of the country's weights, once.
fn lightest_first(country: Country, parcels: [Question]) -> List<Question> {
  claim every parcel in result { parcels.has(parcel) }

  var theirs = parcels.filter(parcel => parcel.country == country).sorted_by(parcel => parcel.grams)
  theirs.dedup()
  theirs
}

// While lots are being drawn, this keeps just the parcels of one country.
fn after_lots(take parcels: List<Question>, tried: Attempts) -> List<Question> {
  claim every parcel in result { (old parcels).has(parcel) }
  claim result.is_empty() == (old parcels).is_empty()

  if not tried.draws_lots() { return parcels }
  country = draw(rates.countries_of(parcels)) else return parcels
  parcels.filter(parcel => parcel.country == country)
}

fn next_edge(known: RateTable, parcels: [Question], tried: Attempts) -> Question? {
  claim if result is some(question) { known.is_open(question) and tried.allows(question) }

  countries = rates.countries_of(parcels)
  if not tried.draws_lots() {
    return edges.next_question(known, countries, edge => tried.allows(edge))
  }

  draw(
    countries.filter_map(
      country => edges.next_question(known, [country], edge => tried.allows(edge))
    )
  )
}

fn draw<T: Copy + Owned>(choices: [T]) -> T? {
  if choices.is_empty() { none } else { choices[Random.below(choices.size)] }
}
