// Keeps track of how a run's questions have gone, and steers the next ones around the weights that
// fail. Failed questions count against the day's limit too, so they can't be repeated for long.
import ./rates { Question, RateTable }
import ./units { Country, Grams }

const max_sends_of_a_question = 3

// A country that keeps failing is put aside first, so that it doesn't hold up the others day after
// day.
const max_failures_for_a_country = 3
const max_failures_in_a_row = 10

// One country's failures. `weights` has an entry for each that no later try has made good, and
// `in_a_row` counts those since its last answer.
data Failures { weights: List<Grams> = [], in_a_row: Int = 0, reason: LogLine }

pub type Attempts {
  sent: Map<Question, Int> = Map(),
  answered: Set<Country> = Set(),
  failures: Map<Country, Failures> = Map(),
  failures_in_a_row: Int = 0,
}

pub fn Attempts.new() -> Attempts { Attempts {} }

pub fn Attempts.note_answer(edit self, question: Question) {
  @sent.increment(question)
  @answered.add(question.country)
  @failures_in_a_row = 0
  edit failed = @failures.get(question.country) else return
  failed.weights.retain(grams => grams != question.grams)
  failed.in_a_row = 0
}

pub fn Attempts.note_failure(edit self, question: Question, reason: LogLine) {
  @sent.increment(question)
  edit failed = @failures.get_or_insert(question.country, Failures { reason })

  // If a country has failed at one weight and then answered at another, more failures are to be
  // expected, and don't suggest that the carrier is down.
  if failed.weights.size == failed.in_a_row { @failures_in_a_row += 1 }
  failed.weights.push(question.grams)
  failed.in_a_row += 1
  failed.reason = reason
}

// The weights that were answered need prices again, even if their country has since been put aside.
pub fn Attempts.note_new_edition(edit self) {
  for country in @answered {
    if edit @failures.get(country) is some(failed) { failed.in_a_row = 0 }
  }
}

pub fn Attempts.is_carrier_down(self) -> Bool { @failures_in_a_row == max_failures_in_a_row }

// The countries that the planner puts first may be just the ones that fail, and it would put them
// first in every run. So once several have failed, each country gets the same chance.
pub fn Attempts.draws_lots(self) -> Bool { @failures_in_a_row > max_failures_for_a_country }

pub fn Attempts.allows(self, question: Question) -> Bool {
  (@sent.get(question) else 0) < max_sends_of_a_question
    and (@failures.get(question.country)?.in_a_row else 0) < max_failures_for_a_country
}

// One failure may be an accident, so its question is just asked again.
pub fn Attempts.is_wary_of(self, country: Country) -> Bool {
  (@failures.get(country)?.weights.size else 0) > 1
}

// Whether this weight has failed, or a lighter one has and nothing heavier than that was priced.
fn Attempts.is_doubtful(self, known: RateTable, parcel: Question) -> Bool {
  failed = @failures.get(parcel.country) else return false
  @is_wary_of(parcel.country) and failed.weights.any(grams => {
    grams == parcel.grams or (grams < parcel.grams and known.might_refuse(parcel.country, grams))
  })
}

// A country that's one failure from being put aside is asked about its lightest parcel that hasn't
// failed twice. If just one weight fails, that's another. If all above some figure do, and this is
// one of them, no parcel is left that could be priced.
pub fn Attempts.last_chance(self, known: RateTable, parcels: [Question]) -> Question? {
  claim if result is some(question) {
    parcels.has(question) and known.is_open(question) and @allows(question)
  }

  for country, failed in @failures {
    if failed.in_a_row != max_failures_for_a_country - 1 { continue }
    for parcel in @choices_for(country, known, parcels) {
      if failed.weights.count(grams => grams == parcel.grams) < 2 { return parcel }
    }
  }

  none
}

// The parcels that may be asked about now. The doubtful ones wait until no other is left.
pub fn Attempts.choices(self, known: RateTable, parcels: [Question]) -> List<Question> {
  claim every choice in result {
    parcels.has(choice) and known.is_open(choice) and @allows(choice)
  }

  claim if result.is_empty() {
    every parcel in parcels { not (known.is_open(parcel) and @allows(parcel)) }
  }

  allowed = parcels.filter(parcel => known.is_open(parcel) and @allows(parcel))
  hopeful = allowed.filter(parcel => not @is_doubtful(known, parcel))
  if hopeful.is_empty() { allowed } else { hopeful }
}

// Each weight once, from the lightest, whether or not it's doubtful.
fn Attempts.choices_for(
  self,
  country: Country,
  known: RateTable,
  parcels: [Question],
) -> List<Question> {
  claim every choice in result {
    parcels.has(choice) and known.is_open(choice) and @allows(choice)
  }

  var theirs = parcels
    .filter(parcel => parcel.country == country and known.is_open(parcel) and @allows(parcel))
    .sorted_by(parcel => parcel.grams)
  theirs.dedup()
  theirs
}

// Returns what to ask in place of the planner's choice, which is often a country's heaviest.
pub fn Attempts.steer(self, known: RateTable, choices: [Question], planned: Question) -> Question {
  claim result == planned or choices.has(result)

  country = planned.country
  if not @is_wary_of(country) { return planned }
  theirs = @choices_for(country, known, choices)
  if @is_doubtful(known, planned) { return theirs[0] }
  if not known.might_refuse(country, planned.grams) { return planned }

  // Halving finds where the failures begin.
  untried = theirs.filter(parcel => known.might_refuse(country, parcel.grams))
  untried[untried.size / 2]
}

fn Attempts.holds_up(self, parcel: Question) -> Bool {
  not @allows(parcel)
    or (@failures.get(parcel.country) is some(failed) and failed.weights.has(parcel.grams))
}

// Names each country where a failure has left a parcel without its price, or whose last question
// was about an edge and failed.
pub fn Attempts.trouble(self, known: RateTable, parcels: [Question]) -> LogLine? {
  claim if result is none {
    every parcel in parcels {
      if known.is_open(parcel) { @allows(parcel) }
    }
  }

  held_up = parcels.filter(parcel => known.is_open(parcel) and @holds_up(parcel))
  at_an_edge = @failures.filter_map((country, failed) => {
    last = Question { country, grams: try failed.weights.last() }
    if failed.in_a_row == 0 or parcels.has(last) { none } else { last }
  })

  countries = rates.countries_of(held_up + at_an_edge)
  var message = @complaint(try countries.first())
  for country in countries[1..] { message = "{message}; {@complaint(country)}" }
  message
}

fn Attempts.complaint(self, country: Country) -> LogLine {
  failed = @failures.get(country) else return "for {country}, a question was sent three times"
  "for {country}, {failed.reason}"
}
