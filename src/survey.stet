// Asks the carrier questions until every parcel has an exact price, or it can't ask any more.
import tasks
import time
import ./attempts { Attempts }
import ./billing
import ./carrier { Carrier, NoQuote }
import ./choosing
import ./journal { Journal }
import ./orders { Order }
import ./rates { Question, Quote, RateTable, Terms }

const pause_after_failure = 2s

// Twice as long as a question is given to be answered.
const max_time_on_the_way = 1m

pub type Ending =
  | settled
  | reached_daily_limit
  | over_quota  // The carrier's own count ran out first.
  | carrier_failed(LogLine)
  | new_edition

pub data Goal { daily_limit: Size, finds_edges: Bool }

pub data Survey { terms: Terms, known: RateTable, ending: Ending }

// Returns the day on which the carrier will get the next question. Just before midnight that could
// be either, so this waits for the new one.
fn day_of_next_question() -> time.Date {
  now = Clock.now()
  if time.date(now + max_time_on_the_way) != time.date(now) { _ = tasks.sleep(max_time_on_the_way) }
  time.date(Clock.now())
}

// Returns none if the day's questions are used up.
fn ask(
  server: Carrier,
  edit log: Journal,
  question: Question,
  daily_limit: Size,
  known: ProofOnly<RateTable>,
) -> Quote? {
  // No question is spent on a price that the saved quotes already give.
  proved require is_up_to_date(known, log) and known.is_open(question)

  claim before Carrier.quote(_, _) {
    Journal.reserve_question(daily_limit: daily_limit) returned true
  }

  claim before Carrier.quote(_, sent) { sent == question }
  claim Carrier.quote.calls.size <= 1
  claim if succeeds and result is none { Journal.reserve_question returned false }

  // The answer is kept as the carrier gave it, and nothing else is.
  claim if succeeds and result is some(quote) {
    any Carrier.quote(_, _) returned given { given == quote }
  }

  claim if succeeds {
    log.history.quotes == old log.history.quotes + if result is some(quote) { [quote] } else { [] }
  }

  claim if fails NoQuote(_) { log.history.quotes == old log.history.quotes }

  if not log.reserve_question(day_of_next_question(), daily_limit) { return none }
  quote = server.quote(question)
  log.record(quote)
  quote
}

spec fn is_up_to_date(known: RateTable, log: Journal) -> Bool {
  known.quotes == log.history.quotes.filter(quote => quote.edition == known.edition)
}

spec fn is_needed(question: Question, all: [Order], terms: Terms, known: RateTable) -> Bool {
  any order in all { billing.is_needed_by(question, order, terms, known) }
}

// `tried` is kept from one edition to the next, since its limits are for the whole run.
pub fn run(
  server: Carrier,
  edit log: Journal,
  terms: Terms,
  all: [Order],
  goal: Goal,
  edit tried: Attempts,
) -> Survey {
  claim if succeeds {
    result.terms == terms and result.known.edition == terms.edition
  }

  // The prices come from all of the edition's saved quotes, old and new.
  claim if succeeds { is_up_to_date(result.known, log) }

  // It only says that it's finished when no parcel is left with a range.
  claim if succeeds and result.ending is :settled {
    every question: Question {
      if is_needed(question, all, terms, result.known) { not result.known.is_open(question) }
    }
  }

  // It only blames the day's limit for a question that the limit refused.
  claim if succeeds and result.ending is :reached_daily_limit {
    Journal.reserve_question returned false
  }

  // A quote from another edition is always noticed.
  claim if succeeds and result.ending is not :new_edition {
    every Carrier.quote(_, _) returned quote { quote.edition == terms.edition }
  }

  var known = RateTable(terms.edition, log.history.quotes)
  ending = ask_about(server, edit log, edit known, terms, all, goal, edit tried)
  Survey { terms, known, ending }
}

// Running out of questions doesn't excuse the ones that failed.
fn unless_failed(ending: Ending, tried: Attempts, known: RateTable, parcels: [Question]) -> Ending {
  if tried.trouble(known, parcels) is some(message) { :carrier_failed(message) } else { ending }
}

fn ask_about(
  server: Carrier,
  edit log: Journal,
  edit known: RateTable,
  terms: Terms,
  all: [Order],
  goal: Goal,
  edit tried: Attempts,
) -> Ending {
  proved require is_up_to_date(known, log)
  claim if succeeds { is_up_to_date(known, log) }
  claim if succeeds and result is :settled {
    every question: Question {
      if is_needed(question, all, terms, known) { not known.is_open(question) }
    }
  }

  // Each question is about a parcel, until none has a range.
  claim before ask(_, _, question, _, so_far) {
    is_needed(question, all, terms, so_far) or every parcel: Question {
      if is_needed(parcel, all, terms, so_far) { not so_far.is_open(parcel) }
    }
  }

  var parcels = billing.questions(all, terms, known)
  loop {
    invariant is_up_to_date(known, log)
    invariant every question: Question {
      parcels.has(question) == is_needed(question, all, terms, known)
    }

    question = choosing.next_question(known, parcels, tried, goal.finds_edges)
      else return unless_failed(:settled, tried, known, parcels)

    answer = ask(
      server,
      edit log,
      question,
      goal.daily_limit,
      proof_only(known),
    ) catch NoQuote(refusal) {
      reason = match refusal {
        :over_quota => return unless_failed(:over_quota, tried, known, parcels)
        :denied => return :carrier_failed("it refused CARRIER_TOKEN")
        :failed(reason) => reason
      }

      tried.note_failure(question, reason)
      if tried.is_carrier_down() {
        return unless_failed(:carrier_failed(reason), tried, known, parcels)
      }

      _ = tasks.sleep(pause_after_failure)
      continue
    }

    quote = answer else return unless_failed(:reached_daily_limit, tried, known, parcels)
    tried.note_answer(question)
    if quote.edition != known.edition {
      tried.note_new_edition()
      return :new_edition
    }

    known.learn(quote)

    // A refused parcel takes its whole order with it, so the others needn't be asked about.
    if quote.price is none { parcels = billing.questions(all, terms, known) }
  }
}
