fn ladder_of(quotes: [(Grams, Amount)]) -> Ladder {
  var ladder = Ladder()
  for (grams, price) in quotes { ladder.add(Rung { grams, price }) }
  ladder
}

fn sample() -> Ladder { ladder_of([(2000, 9.50), (500, 6.00), (900, 6.00)]) }

test "a quoted weight, or one between quotes that agree, has an exact price" {
  expect sample().cost(each(500, 501, 899, 900)) == :exact(6.00)
  expect sample().cost(2000) == :exact(9.50)
}

test "any other weight has a range" {
  expect sample().cost(499) == :range(0, 6.00)
  expect sample().cost(each(901, 1999)) == :range(6.00, 9.50)
  expect sample().cost(2001) == :range(9.50, none)
  expect Ladder().cost(1) == unknown_cost
}

test "a free quote on one side alone doesn't make a price exact" {
  expect ladder_of([(500, 0)]).cost(499) == :range(0, 0)
}

test "a quote that contradicts another is refused, and a repeat changes nothing" {
  var ladder = sample()
  expect ladder.add(Rung { grams: 1000, price: 5.99 }) fails Contradiction {
    earlier: Rung { grams: 900, .. },
  }

  expect ladder.add(Rung { grams: 1000, price: 9.51 }) fails Contradiction {
    earlier: Rung { grams: 2000, .. },
  }

  expect ladder.add(Rung { grams: 2000, price: 9.49 }) fails Contradiction {
    earlier: Rung { grams: 2000, .. },
  }

  ladder.add(Rung { grams: 900, price: 6.00 })
  expect ladder == sample()
}

test "quotes with one price make one band" {
  expect sample().bands()
    == [Band { from: 500, to: 900, price: 6.00 }, Band { from: 2000, to: 2000, price: 9.50 }]
  expect Ladder().bands().is_empty()
}
