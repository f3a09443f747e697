import system { FakeDisk }
import ./samples { terms }

with Fs, Disk, FileInfo, FileControl = FakeDisk.new()

const quote = Quote { edition: "spring", country: "DE", grams: 500, zone: "EU", price: 6.50 }

fn march(day: Int) -> time.Date { time.Date.of(2027, 3, day) else panic("March has that day") }

fn reopened() -> Journal { open("quotes.json", terms) }

fn reserve(day: Int) -> Bool {
  var journal = reopened()
  journal.reserve_question(march(day), 2)
}

test "each day has its own count, which outlasts the run and a clock that's set back" {
  expect [1, 1, 1, 2, 1, 2, 2].map(day => reserve(day))
    == [true, true, false, true, false, true, false]
}

test "quotes are kept until they're forgotten, and the count even then" {
  expect reserve(1)
  var journal = reopened()
  journal.record(quote)
  expect reopened().history.quotes == [quote]

  journal.forget_quotes()
  expect reopened().history.quotes.is_empty() and reopened().history.asked_on(march(1)) == 1
}

test "another carrier's quotes, or another currency's, aren't used" {
  expect reserve(1)
  other = each(Terms { ..terms, carrier: "Slow Post" }, Terms { ..terms, currency: "EUR" })
  expect open("quotes.json", other) fails Unusable.other_carrier("Swift Post", "USD")
}

test "a damaged file isn't taken for an empty one" {
  io.save("quotes.json", each("", "\{\}", `{"carrier":"Swift Post","currency":"USD","quo`))
  expect reopened() fails Unusable.damaged(_)
}
