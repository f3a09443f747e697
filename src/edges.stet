// Narrows the steps between a zone's bands down to the gram, whether or not a parcel falls there.
import ./ladder { Ladder }
import ./rates { Question, RateTable }
import ./units { Country, Grams }

// The price rises somewhere after `lighter`, and by `heavier`.
data Step { lighter: Grams, heavier: Grams } where lighter + 1 < heavier

spec fn Step.is_in(self, steps: Ladder) -> Bool {
  any at in 1..steps.rungs.size {
    steps.rungs[at - 1].grams == @lighter
      and steps.rungs[at].grams == @heavier
      and steps.rungs[at - 1].price != steps.rungs[at].price
  }
}

fn open_steps(steps: Ladder) -> List<Step> {
  claim every step in result { step.is_in(steps) }

  var open = List<Step>()
  for at in 1..steps.rungs.size {
    (below, above) = (steps.rungs[at - 1], steps.rungs[at])
    if below.price != above.price and below.grams + 1 < above.grams {
      open.push(Step { lighter: below.grams, heavier: above.grams })
    }
  }

  open
}

// Bands usually end at a round weight, so this tries the roundest, and then the gram after it. That
// takes two questions where halving would take ten, and only a few more if the guess is wrong.
fn Step.probe(self) -> Grams {
  claim @lighter < result < @heavier

  middle = (@lighter + @heavier) / 2
  for unit in [1000, 500, 250, 100, 50, 10] {
    below = middle - middle % unit
    if below > @lighter { return below }
    if below + unit < @heavier { return below + unit }
    if below == @lighter { return @lighter + 1 }
  }

  middle
}

data Candidate { question: Question, width: Int }

fn candidate(known: RateTable, country: Country) -> Candidate? {
  claim if result is some(found) { known.is_open(found.question) }

  zone = try known.zones.get(country)
  steps = known.ladders.get(zone) else panic("a zone gets its ladder with its first quote")

  // Once a country has a refusal, a step that may be over its limit is left to the zone's others.
  has_limit = known.lightest_refused.has(country)
  within_limit = open_steps(steps).filter(step => {
    known.obstacle(country, step.probe()) is none
      and not (has_limit and known.might_refuse(country, step.probe()))
  })

  step = try within_limit.max_by(each => each.heavier - each.lighter)
  Candidate {
    question: Question { country, grams: step.probe() },
    width: step.heavier - step.lighter,
  }
}

// Asks about the widest step in these countries' zones, until each is a gram wide.
pub fn next_question(
  known: RateTable,
  countries: [Country],
  is_allowed: fn(Question) -> Bool,
) -> Question? {
  claim if result is some(question) { known.is_open(question) and is_allowed(question) }

  candidates = countries
    .filter_map(country => candidate(known, country))
    .filter(each => is_allowed(each.question))
  candidates.max_by(each => each.width)?.question
}
