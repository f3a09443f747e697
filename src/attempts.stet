// Keeps track of how a run's questions have gone, so that the next ones can avoid what fails.
// Failed questions count against the day's limit too, so they can't be repeated for long.
import ./rates { Question, RateTable }
import ./units { Country, Grams }

const max_sends_of_a_question = 3

// A country that keeps failing is given up on first, so that it doesn't hold up the others day
// after day.
const strikes_to_give_up = 3

const outage_signs_to_draw_lots = 4
const outage_signs_to_stop = 10

// One country's failures.
data Failures {
  weights: List<Grams> = [],  // There's an entry for each failure that no later try has made good.
  strikes: Int = 0,  // These are its failures since its last answer.
  is_about_weights: Bool = false,  // It has failed at one weight, and then answered at another.
  reason: LogLine,
}

fn Failures.clear_strikes(edit self) {
  @strikes = 0
  @is_about_weights = not @weights.is_empty()
}

pub type Attempts {
  sent: Map<Question, Int> = Map(),
  answered: Set<Country> = Set(),
  failures: Map<Country, Failures> = Map(),
  // The failures since the carrier's last answer, for any country, that suggest that it's down.
  outage_signs: Int = 0,
}

pub fn Attempts.new() -> Attempts { Attempts {} }

pub fn Attempts.note_answer(edit self, question: Question) {
  @sent.increment(question)
  @answered.add(question.country)
  @outage_signs = 0
  edit failed = @failures.get(question.country) else return
  failed.weights.retain(grams => grams != question.grams)
  failed.clear_strikes()
}

pub fn Attempts.note_failure(edit self, question: Question, reason: LogLine) {
  @sent.increment(question)
  edit failed = @failures.get_or_insert(question.country, Failures { reason })
  failed.weights.push(question.grams)
  failed.strikes += 1
  failed.reason = reason

  // Once it's known that some of a country's weights fail, more failures are to be expected.
  if not failed.is_about_weights { @outage_signs += 1 }
}

// The weights that were answered need prices again, even if the run has since given up on their
// country.
pub fn Attempts.note_new_edition(edit self) {
  for country in @answered {
    if edit @failures.get(country) is some(failed) { failed.clear_strikes() }
  }
}

pub fn Attempts.is_carrier_down(self) -> Bool { @outage_signs == outage_signs_to_stop }

// The countries that the planner puts first may be just the ones that fail, and it would put them
// first in every run. So once several have failed, each country gets the same chance.
pub fn Attempts.draws_lots(self) -> Bool { @outage_signs >= outage_signs_to_draw_lots }

pub fn Attempts.allows(self, question: Question) -> Bool {
  (@sent.get(question) else 0) < max_sends_of_a_question
    and (@failures.get(question.country)?.strikes else 0) < strikes_to_give_up
}

// The countries that one more failure would make the run give up on.
pub fn Attempts.on_last_chance(self) -> List<Country> {
  @failures.filter_map((country, failed) => {
    if failed.strikes == strikes_to_give_up - 1 { country } else { none }
  })
}

pub fn Attempts.has_failed_twice(self, question: Question) -> Bool {
  failed = @failures.get(question.country) else return false
  failed.weights.count(grams => grams == question.grams) >= 2
}

// One failure may be an accident, so its question is just asked again.
pub fn Attempts.is_wary_of(self, country: Country) -> Bool {
  (@failures.get(country)?.weights.size else 0) > 1
}

// Whether this weight has failed, or a lighter one has and nothing heavier than that was priced.
pub fn Attempts.is_doubtful(self, known: RateTable, parcel: Question) -> Bool {
  failed = @failures.get(parcel.country) else return false
  @is_wary_of(parcel.country) and failed.weights.any(grams => {
    grams == parcel.grams or (grams < parcel.grams and known.might_refuse(parcel.country, grams))
  })
}

fn Attempts.holds_up(self, parcel: Question) -> Bool {
  not @allows(parcel)
    or (@failures.get(parcel.country) is some(failed) and failed.weights.has(parcel.grams))
}

// Names each country where a failure has left a parcel without its price, or whose last question
// was about an edge and failed.
pub fn Attempts.trouble(self, known: RateTable, parcels: [Question]) -> LogLine? {
  claim if result is none {
    every parcel in parcels {
      if known.is_open(parcel) { @allows(parcel) }
    }
  }

  held_up = parcels.filter(parcel => known.is_open(parcel) and @holds_up(parcel))
  at_an_edge = @failures.filter_map((country, failed) => {
    last = Question { country, grams: try failed.weights.last() }
    if failed.strikes == 0 or parcels.has(last) { none } else { last }
  })

  countries = rates.countries_of(held_up + at_an_edge)
  var message = @complaint(try countries.first())
  for country in countries[1..] { message = "{message}; {@complaint(country)}" }
  message
}

fn Attempts.complaint(self, country: Country) -> LogLine {
  failed = @failures.get(country) else return "for {country}, a question was sent three times"
  "for {country}, {failed.reason}"
}
