// The shipping table that one rate edition's quotes add up to: which zone each country is in, and
// each zone's prices.
import json { Json }
import ./ladder { Cost, Ladder, Rung }
import ./units { Amount, Country, Grams, Name }

// What the carrier says about its current edition without being asked for a price.
pub data Terms is Json {
  carrier: Name,
  edition: Name,
  currency: Name,
  cubic_mm_per_gram: Divisor,
  max_billable_grams: Grams,
}

pub type Divisor = Int where it >= 1

pub data Question { country: Country, grams: Grams }

pub fn countries_of(questions: [Question]) -> List<Country> {
  Set.of(questions.map(question => question.country)).keys()
}

// The carrier's answer to a question. It has no price if the carrier refuses such a parcel.
pub data Quote { edition: Name, country: Country, grams: Grams, zone: Name?, price: Amount? }
pub Quote is Json

// Equal prices don't show that two countries share a zone, so a country is by itself unless the
// carrier names its zone.
pub type Zone = named(Name) | alone(Country)

pub fn Quote.its_zone(self) -> Zone {
  if @zone is some(name) { :named(name) } else { :alone(@country) }
}

pub proof fn only_a_name_joins_countries(first: Quote, second: Quote) {
  claim (first.its_zone() == second.its_zone())
    == (first.zone == second.zone and (first.zone is not none or first.country == second.country))
}

// Why a zone's quotes can't all be true.
pub type Dispute = prices(earlier: Rung, later: Rung) | moved(Country)

pub type RateTable {
  pub readonly edition: Name,
  pub readonly quotes: List<Quote> = [],
  pub readonly zones: Map<Country, Zone> = Map(),
  pub readonly ladders: Map<Zone, Ladder> = Map(),
  pub readonly lightest_refused: Map<Country, Grams> = Map(),
  pub readonly heaviest_priced: Map<Country, Grams> = Map(),
  pub readonly disputes: Map<Zone, Dispute> = Map(),
}
  // Editions are never combined: every price and every country's zone is from a quote of this one.
  claim every quote in @quotes { quote.edition == @edition }
  claim every zone, steps in @ladders {
    every rung in steps.rungs {
      any quote in @quotes { is_source(quote, zone, rung) }
    }
  }
  claim every country, zone in @zones {
    any quote in @quotes {
      quote.country == country and quote.its_zone() == zone and quote.price is not none
    }
  }
  claim every _, zone in @zones { @ladders.has(zone) }

  // No quote is ignored, unless its zone is disputed.
  claim every quote in @quotes { is_heeded(quote, @zones, @ladders, @disputes) }

  // Each country's two weights come from its own quotes, and all of those are within them.
  claim every country, grams in @lightest_refused { is_refused_at(@quotes, country, grams) }
  claim every country, grams in @heaviest_priced {
    any quote in @quotes {
      quote.country == country and quote.grams == grams and quote.price is not none
    }
  }
  claim every quote in @quotes {
    if quote.price is none {
      @lightest_refused.get(quote.country) is some(grams) and grams <= quote.grams
    } else {
      @heaviest_priced.get(quote.country) is some(grams) and grams >= quote.grams
    }
  }

  // No zone is disputed without quotes that show why.
  claim every zone, _ in @disputes { is_contradicted(@quotes, zone) }

spec fn is_heeded(
  quote: Quote,
  zones: Map<Country, Zone>,
  ladders: Map<Zone, Ladder>,
  disputes: Map<Zone, Dispute>,
) -> Bool {
  price = quote.price else return true
  zone = zones.get(quote.country) else return false
  if zone != quote.its_zone() { return disputes.has(zone) and disputes.has(quote.its_zone()) }
  disputes.has(zone)
    or (ladders.get(zone) is some(steps) and steps.rungs.has(Rung { grams: quote.grams, price }))
}

spec fn is_refused_at(quotes: [Quote], country: Country, grams: Int) -> Bool {
  any quote in quotes {
    quote.country == country and quote.grams == grams and quote.price is none
  }
}

// A refusal covers its own country, at its weight and heavier, whatever else was quoted.
pub spec fn is_refused(quotes: [Quote], country: Country, grams: Int) -> Bool {
  any quote in quotes {
    quote.country == country and quote.grams <= grams and quote.price is none
  }
}

spec fn is_contradicted(quotes: [Quote], zone: Zone) -> Bool {
  any first in quotes {
    first.its_zone() == zone and any second in quotes { contradicts(first, second) }
  }
}

// Within a zone, a price falls or a weight has two. Or else one country is in two zones.
spec fn contradicts(first: Quote, second: Quote) -> Bool {
  first_price = first.price else return false
  second_price = second.price else return false
  if first.its_zone() != second.its_zone() { return first.country == second.country }
  first.grams <= second.grams and first_price > second_price
}

spec fn is_source(quote: Quote, zone: Zone, rung: Rung) -> Bool {
  quote.its_zone() == zone and quote.grams == rung.grams and quote.price == rung.price
}

pub fn RateTable.new(edition: Name, quotes: [Quote]) -> RateTable {
  claim result.edition == edition
  claim result.quotes == quotes.filter(quote => quote.edition == edition)

  var rates = RateTable { edition }
  for quote in quotes { rates.learn(quote) }
  rates
}

// A quote from another edition teaches it nothing.
pub fn RateTable.learn(edit self, quote: Quote) {
  claim @edition == old @edition
  claim if quote.edition == @edition {
    @quotes == old @quotes + [quote]
  } else {
    identical(self, old self)
  }

  // An answer settles its question, so the same one isn't asked next.
  claim if quote.edition == @edition {
    not @is_open(Question { country: quote.country, grams: quote.grams })
  }

  if quote.edition != @edition { return }
  @quotes.push(quote)
  price = quote.price else {
    edit lightest = @lightest_refused.get_or_insert(quote.country, quote.grams)
    lightest = min(lightest, quote.grams)
    return
  }

  edit heaviest = @heaviest_priced.get_or_insert(quote.country, quote.grams)
  heaviest = max(heaviest, quote.grams)

  zone = quote.its_zone()
  if @zones.get(quote.country) is some(earlier) and earlier != zone {
    @disputes[earlier] = :moved(quote.country)
    @disputes[zone] = :moved(quote.country)
    return
  }

  @zones[quote.country] = zone
  rung = Rung { grams: quote.grams, price }
  @ladders.get_or_insert(zone, Ladder()).add(rung) catch e {
    @disputes[zone] = :prices(earlier: e.earlier, later: rung)
  }
}

// Why no question can give a price for a parcel.
pub type NoPrice = not_served(lightest_refused: Grams) | disputed

pub fn RateTable.obstacle(self, country: Country, grams: Grams) -> NoPrice? {
  claim (result is some(:not_served(_))) == is_refused(@quotes, country, grams)
  claim if result is some(:not_served(lightest)) {
    is_refused_at(@quotes, country, lightest) and not is_refused(@quotes, country, lightest - 1)
  }

  claim if not is_refused(@quotes, country, grams) {
    (result == :disputed) == any quote in @quotes {
      quote.country == country
        and quote.price is not none
        and is_contradicted(@quotes, quote.its_zone())
    }
  }

  if @lightest_refused.get(country) is some(lightest) and lightest <= grams {
    return :not_served(lightest)
  }

  if @zones.get(country) is some(zone) and @disputes.has(zone) { :disputed } else { none }
}

// Any country may have a limit of its own, so only its own prices show that a weight is within it.
pub fn RateTable.might_refuse(self, country: Country, grams: Grams) -> Bool {
  claim result == every quote in @quotes {
    if quote.country == country and quote.price is not none { quote.grams < grams }
  }

  heaviest = @heaviest_priced.get(country) else return true
  grams > heaviest
}

pub fn RateTable.cost(self, country: Country, grams: Grams) -> Cost fails NoPrice {
  claim fails == (@obstacle(country, grams) is not none)
  claim if fails reason { @obstacle(country, grams) == reason }

  // A parcel that might be refused has no upper bound, and keeps its lower one.
  claim if succeeds and @might_refuse(country, grams) {
    result is :range(low, none)
      and if @zones.get(country) is some(zone) {
        every price: Amount {
          (low <= price) == every quote in @quotes {
            if quote.grams <= grams and quote.its_zone() == zone and quote.price is some(quoted) {
              quoted <= price
            }
          }
        }
      }
  }

  // No parcel has an upper bound until the carrier has taken one as heavy to that very country.
  claim if succeeds and result.high() is not none {
    any quote in @quotes {
      quote.country == country and quote.grams >= grams and quote.price is not none
    }
  }

  // An exact price has a quote of this edition and this zone on each side, or at this very weight.
  claim if succeeds and result is :exact(price) {
    @zones.get(country) is some(zone)
      and (any quote in @quotes {
        is_quoted(quote, @edition, zone, price) and quote.grams <= grams
      })
      and (any quote in @quotes {
        is_quoted(quote, @edition, zone, price) and quote.grams >= grams
      })
  }

  // Any other parcel's is exact whenever there are two such quotes.
  claim if succeeds and not @might_refuse(country, grams) and @zones.get(country) is some(zone) {
    every lighter in @quotes {
      every heavier in @quotes {
        if lighter.price is some(price)
            and is_quoted(lighter, @edition, zone, price)
            and is_quoted(heavier, @edition, zone, price)
            and lighter.grams <= grams <= heavier.grams {
          result == :exact(price)
        }
      }
    }
  }

  // Its answer covers just the prices that this edition's quotes for the zone leave possible.
  claim if succeeds and not @might_refuse(country, grams) and @zones.get(country) is some(zone) {
    every price: Amount {
      result.allows(price) == every quote in @quotes { permits(quote, zone, grams, price) }
    }
  }

  // Only a country that has no price yet could cost anything.
  claim if succeeds and not @zones.has(country) {
    result == :range(0, none)
      and every quote in @quotes { quote.country != country or quote.price is none }
  }

  if @obstacle(country, grams) is some(reason) { fail reason }
  zone = @zones.get(country) else return ladder.unknown_cost
  steps = @ladders.get(zone) else panic("a zone gets its ladder with its first quote")
  in_zone = steps.cost(grams)
  if @might_refuse(country, grams) { :range(in_zone.low(), none) } else { in_zone }
}

// Whether the answer to this question would tell us something new.
pub fn RateTable.is_open(self, question: Question) -> Bool {
  claim result
    == (@obstacle(question.country, question.grams) is none
      and @cost(question.country, question.grams) is :range(_, _))

  cost = @cost(question.country, question.grams) catch _ { return false }
  cost is not :exact(_)
}

spec fn is_quoted(quote: Quote, edition: Name, zone: Zone, price: Amount) -> Bool {
  quote.edition == edition and quote.its_zone() == zone and quote.price == price
}

spec fn permits(quote: Quote, zone: Zone, grams: Grams, price: Amount) -> Bool {
  if quote.its_zone() == zone and quote.price is some(quoted) {
    (if quote.grams <= grams { quoted <= price }) and (if quote.grams >= grams { quoted >= price })
  }
}
