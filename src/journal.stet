// What's kept from one run to the next: every quote, and how many questions each day has had.
import io
import json { Json }
import time
import ./rates { Quote, Terms }
import ./units { Name }

// Every day keeps its count, so a clock that's set back doesn't start one afresh. Every edition
// keeps its quotes too, in case the carrier goes back to it.
pub data History {
  carrier: Name,
  currency: Name,
  asked: Map<time.Date, Size> = Map(),
  quotes: List<Quote> = [],
}

pub History is Json { is_saved = true }

pub fn History.asked_on(self, day: time.Date) -> Size { @asked.get(day) else 0 }

// Counts a question, or returns false if the day has had its share.
fn History.spend(edit self, day: time.Date, daily_limit: Size) -> Bool {
  claim result == ((old self).asked_on(day) < daily_limit)
  claim every each: time.Date {
    @asked_on(each) == (old self).asked_on(each) + if result and each == day { 1 } else { 0 }
  }

  if @asked_on(day) >= daily_limit { return false }
  @asked[day] = @asked_on(day) + 1
  true
}

pub type Journal { file: Path, pub readonly history: History }

pub type Unusable = damaged(json.Error) | other_carrier(carrier: Name, currency: Name)

// The caller has to keep other runs out for as long as it uses the result.
pub fn open(file: Path, terms: Terms) -> Journal {
  claim if succeeds {
    result.file.display() == file.display()
      and result.history.carrier == terms.carrier
      and result.history.currency == terms.currency
  }

  // The counts only start afresh if there's no file.
  claim if succeeds {
    io.read failed io.Error { reason: :missing, .. }
      or any json.decode_saved<History>(_) returned history { identical(history, result.history) }
  }

  saved = io.read(file) catch io.Error { reason: :missing, .. } {
    return Journal { file, history: History { carrier: terms.carrier, currency: terms.currency } }
  }

  history = json.decode_saved<History>(saved) catch e { fail Unusable.damaged(e) }

  // Two carriers may well give their editions the same name.
  if history.carrier != terms.carrier or history.currency != terms.currency {
    fail Unusable.other_carrier(history.carrier, history.currency)
  }

  Journal { file, history }
}

// Whether its file was saved with all that it now holds.
spec fn Journal.is_saved(self) -> Bool {
  any io.save(path, contents, _) returned _ { path == @file and json.spells(contents, @history) }
}

fn Journal.save(self) { io.save(@file, json.encode(@history)) }

// The count is saved before the question is sent, so a crash can waste one but never add one.
pub fn Journal.reserve_question(edit self, day: time.Date, daily_limit: Size) -> Bool {
  claim if succeeds and result {
    @history.asked_on(day) == (old @history).asked_on(day) + 1
      and @history.asked_on(day) <= daily_limit
      and @is_saved()
  }

  // A question is only refused at the limit. The quotes and the other days' counts stay.
  claim if succeeds { result == ((old @history).asked_on(day) < daily_limit) }
  claim every other: time.Date {
    other == day or @history.asked_on(other) == (old @history).asked_on(other)
  }

  claim @history.quotes == old @history.quotes

  if not @history.spend(day, daily_limit) { return false }
  @save()
  true
}

pub fn Journal.record(edit self, quote: Quote) {
  claim @history.quotes == old @history.quotes + [quote]
  claim identical(@history.asked, old @history.asked)
  claim if succeeds { @is_saved() }

  @history.quotes.push(quote)
  @save()
}

// The day's count stays, since the carrier won't forget it.
pub fn Journal.forget_quotes(edit self) {
  claim @history.quotes.is_empty()
  claim identical(@history.asked, old @history.asked)
  claim if succeeds { @is_saved() }

  @history.quotes.clear()
  @save()
}
