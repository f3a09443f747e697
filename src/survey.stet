// Asks the carrier questions until every parcel has an exact price, or it can't ask any more.
import tasks
import time
import ./billing
import ./carrier { Carrier, NoQuote }
import ./edges
import ./journal { Journal }
import ./orders { Order }
import ./planner
import ./rates { Question, Quote, RateTable, Terms }
import ./units { Country }

// Failed questions count against the day's limit too, so they can't be repeated for long. A country
// that keeps failing is put aside first, so that it doesn't hold up the others day after day.
const max_failures_for_a_country = 3
const max_failures_in_a_row = 10
const pause_after_failure = 2s

// Twice as long as a question is given to be answered.
const max_time_on_the_way = 1m

pub type Ending =
  | settled
  | reached_daily_limit
  | over_quota  // The carrier's own count ran out first.
  | carrier_failed(LogLine)
  | new_edition

pub data Goal { daily_limit: Size, finds_edges: Bool }

pub data Survey { terms: Terms, known: RateTable, ending: Ending }

// Returns the day on which the carrier will get the next question. Just before midnight that could
// be either, so this waits for the new one.
fn day_of_next_question() -> time.Date {
  now = Clock.now()
  if time.date(now + max_time_on_the_way) != time.date(now) { _ = tasks.sleep(max_time_on_the_way) }
  time.date(Clock.now())
}

// Returns none if the day's questions are used up.
fn ask(
  server: Carrier,
  edit log: Journal,
  question: Question,
  daily_limit: Size,
  known: ProofOnly<RateTable>,
) -> Quote? {
  // No question is spent on a price that the saved quotes already give.
  proved require is_up_to_date(known, log) and known.is_open(question)

  claim before Carrier.quote(_, _) {
    Journal.reserve_question(daily_limit: daily_limit) returned true
  }

  claim before Carrier.quote(_, sent) { sent == question }
  claim Carrier.quote.calls.size <= 1
  claim if succeeds and result is none { Journal.reserve_question returned false }

  // The answer is kept as the carrier gave it, and nothing else is.
  claim if succeeds and result is some(quote) {
    any Carrier.quote(_, _) returned given { given == quote }
  }

  claim if succeeds {
    log.history.quotes == old log.history.quotes + if result is some(quote) { [quote] } else { [] }
  }

  claim if fails NoQuote(_) { log.history.quotes == old log.history.quotes }

  if not log.reserve_question(day_of_next_question(), daily_limit) { return none }
  quote = server.quote(question)
  log.record(quote)
  quote
}

spec fn is_up_to_date(known: RateTable, log: Journal) -> Bool {
  known.quotes == log.history.quotes.filter(quote => quote.edition == known.edition)
}

spec fn is_needed(question: Question, all: [Order], terms: Terms, known: RateTable) -> Bool {
  any order in all { billing.is_needed_by(question, order, terms, known) }
}

pub fn run(server: Carrier, edit log: Journal, terms: Terms, all: [Order], goal: Goal) -> Survey {
  claim if succeeds {
    result.terms == terms and result.known.edition == terms.edition
  }

  // The prices come from all of the edition's saved quotes, old and new.
  claim if succeeds { is_up_to_date(result.known, log) }

  // It only says that it's finished when no parcel is left with a range.
  claim if succeeds and result.ending is :settled {
    every question: Question {
      if is_needed(question, all, terms, result.known) { not result.known.is_open(question) }
    }
  }

  // It only blames the day's limit for a question that the limit refused.
  claim if succeeds and result.ending is :reached_daily_limit {
    Journal.reserve_question returned false
  }

  // A quote from another edition is always noticed.
  claim if succeeds and result.ending is not :new_edition {
    every Carrier.quote(_, _) returned quote { quote.edition == terms.edition }
  }

  var known = RateTable(terms.edition, log.history.quotes)
  ending = ask_about(server, edit log, edit known, terms, all, goal)
  Survey { terms, known, ending }
}

// The parcels come first, since that's where the money is. One that was put aside still holds up
// the edges, since the next run will need the day's questions for it.
//
// The countries that the planner puts first may be just the ones that fail, and it would put them
// first in every run. So `by_lot` gives each country that has a question left the same chance.
fn next_question(
  known: RateTable,
  parcels: [Question],
  put_aside: [Country],
  goal: Goal,
  by_lot: Bool,
) -> Question? {
  spec is_priced = every parcel in parcels { not known.is_open(parcel) }

  claim if result is some(question) {
    known.is_open(question) and (parcels.has(question) or is_priced)
  }

  claim if result is none and put_aside.is_empty() { is_priced }

  best = planner.next_question(known, parcels) else {
    return if goal.finds_edges { next_edge(known, parcels, put_aside, by_lot) } else { none }
  }

  if not by_lot and not put_aside.has(best.country) { return best }
  var choices =
    parcels.filter(parcel => known.is_open(parcel) and not put_aside.has(parcel.country))
  if by_lot {
    country = try draw(countries_of(choices))
    choices.retain(parcel => parcel.country == country)
  }

  planner.next_question(known, choices)
}

fn next_edge(
  known: RateTable,
  parcels: [Question],
  put_aside: [Country],
  by_lot: Bool,
) -> Question? {
  claim if result is some(question) { known.is_open(question) }

  countries = countries_of(parcels).filter(country => not put_aside.has(country))
  if not by_lot { return edges.next_question(known, countries) }
  draw(countries.filter_map(country => edges.next_question(known, [country])))
}

fn countries_of(parcels: [Question]) -> List<Country> {
  Set.of(parcels.map(parcel => parcel.country)).keys()
}

fn draw<T: Copy + Owned>(choices: [T]) -> T? {
  if choices.is_empty() { none } else { choices[Random.below(choices.size)] }
}

// The questions about one country that have failed since its last answer, and why the latest did.
data Failures { count: Int, reason: LogLine }

// Running out of questions doesn't excuse the ones that failed.
fn unless_failed(ending: Ending, failures: Map<Country, Failures>) -> Ending {
  for country, failed in failures { return :carrier_failed("for {country}, {failed.reason}") }
  ending
}

fn ask_about(
  server: Carrier,
  edit log: Journal,
  edit known: RateTable,
  terms: Terms,
  all: [Order],
  goal: Goal,
) -> Ending {
  proved require is_up_to_date(known, log)
  claim if succeeds { is_up_to_date(known, log) }
  claim if succeeds and result is :settled {
    every question: Question {
      if is_needed(question, all, terms, known) { not known.is_open(question) }
    }
  }

  // Each question is about a parcel, until none has a range.
  claim before ask(_, _, question, _, so_far) {
    is_needed(question, all, terms, so_far) or every parcel: Question {
      if is_needed(parcel, all, terms, so_far) { not so_far.is_open(parcel) }
    }
  }

  var parcels = billing.questions(all, terms, known), put_aside = List<Country>()
  var failures = Map<Country, Failures>(), failures_in_a_row = 0
  var ending = Ending.settled
  loop {
    invariant is_up_to_date(known, log)
    invariant if ending is :settled { put_aside.is_empty() }
    invariant every question: Question {
      parcels.has(question) == is_needed(question, all, terms, known)
    }

    by_lot = failures_in_a_row > max_failures_for_a_country
    question = next_question(known, parcels, put_aside, goal, by_lot) else return ending
    answer = ask(
      server,
      edit log,
      question,
      goal.daily_limit,
      proof_only(known),
    ) catch NoQuote(refusal) {
      reason = match refusal {
        :over_quota => return unless_failed(:over_quota, failures)
        :denied => return :carrier_failed("it refused CARRIER_TOKEN")
        :failed(reason) => reason
      }

      failures_in_a_row += 1
      if failures_in_a_row == max_failures_in_a_row { return :carrier_failed(reason) }
      count = (failures.get(question.country)?.count else 0) + 1
      failures[question.country] = Failures { count, reason }
      if count == max_failures_for_a_country {
        put_aside.push(question.country)
        ending = :carrier_failed("for {question.country}, {reason}")
      }

      _ = tasks.sleep(pause_after_failure)
      continue
    }

    quote = answer else return unless_failed(:reached_daily_limit, failures)
    if quote.edition != known.edition { return :new_edition }
    known.learn(quote)

    // A refused parcel takes its whole order with it, so the others needn't be asked about.
    if quote.price is none { parcels = billing.questions(all, terms, known) }

    _ = failures.swap_remove(question.country)
    failures_in_a_row = 0
  }
}
