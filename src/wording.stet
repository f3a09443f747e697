// The words that the summary and the spreadsheets share.
import ./billing { Unpriced }
import ./ladder { Ladder }
import ./orders { Payment }
import ./rates { Dispute, RateTable, Zone }
import ./units { Grams, Money }

pub fn zone_name(zone: Zone) -> Text {
  match zone {
    :named(name) => name
    :alone(country) => "{country} alone"
  }
}

pub fn ladders_by_name(known: RateTable) -> Map<Zone, Ladder> {
  Map.of_pairs(
    known.ladders.map((zone, steps) => (zone, steps)).sorted_by(pair => zone_name(pair.0))
  )
}

pub fn countries_in(known: RateTable, zone: Zone) -> Text {
  known.zones.keys().filter(country => known.zones.get(country) == zone).sorted().join(" ")
}

pub fn dispute(why: Dispute) -> Text {
  match why {
    :prices(earlier, later) => {
      "{earlier.grams} g was quoted at {earlier.price}, but {later.grams} g at {later.price}"
    }
    :moved(country) => "{country} was quoted in two zones"
  }
}

// Money that isn't in the shortfall.
pub data Omission { pledge: Text, collected: Money, reason: Text }

pub fn omissions(unpriced: [Unpriced], strays: [Payment]) -> List<Omission> {
  // Each is listed once, under its own pledge, with all that it paid.
  claim result.size == unpriced.size + strays.size
  claim every at, each in unpriced {
    result[at].pledge == each.order.pledge.id and result[at].collected == each.order.collected
  }

  claim every at, stray in strays {
    result[unpriced.size + at].pledge == stray.pledge
      and result[unpriced.size + at].collected == stray.amount
  }

  claim result.sum(each => each.collected)
    == unpriced.sum(each => each.order.collected) + strays.sum(stray => stray.amount)

  pledges = unpriced.map(each => {
    Omission { pledge: each.order.pledge.id, collected: each.order.collected, reason: reason(each) }
  })

  payments = strays.map(stray => {
    Omission { pledge: stray.pledge, collected: stray.amount, reason: stray_reason(stray) }
  })

  pledges + payments
}

fn stray_reason(stray: Payment) -> Text {
  match stray.source {
    :extra(id) => "there's no such pledge, but the extra {id} is for it"
    :top_up(id) => "there's no such pledge, but the top-up {id} was paid for it"
  }
}

fn with_filler(blamed: Grams?) -> Text {
  if blamed is some(grams) { " with {grams} g of filler" } else { "" }
}

fn reason(unpriced: Unpriced) -> Text {
  order = unpriced.order
  match unpriced.problem {
    :unpacked(:unknown_reward) => "the reward {order.pledge.reward} isn't in the catalog"
    :unpacked(:unknown_item(sku)) => "the item {sku} isn't in the catalog"
    :unpacked(:fits_no_box(sku, filler)) => "the item {sku} fits in no box{with_filler(filler)}"
    :unpacked(:over_limit(sku, grams, filler)) =>
      "the item {sku} is over the carrier's limit of {grams} g in any box that holds it"
        + with_filler(filler)
    :no_country => "it has no two-letter country code"
    :no_price(:not_served(grams)) =>
      "the carrier refuses parcels of {grams} g or more to its country"
    :no_price(:disputed) => "the quotes for its zone contradict each other"
  }
}
