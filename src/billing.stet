// Prices each order's parcels from a table of rates.
import ./ladder { Cost }
import ./orders { Order, Snag }
import ./packing { Parcel }
import ./rates { NoPrice, Question, RateTable, Terms }
import ./units { Grams }

// Why an order can't be given even a range.
pub type Problem = unpacked(Snag) | no_country | no_price(NoPrice)

// Whether the order really has this problem. One with nothing to ship has none.
pub spec fn Problem.is_true_of(self, order: Order, terms: Terms, known: RateTable) -> Bool {
  if self is :unpacked(snag) { return order.contents == :unpacked(snag) }
  :packed(parcels) = order.contents else return false
  any parcel in parcels {
    match self {
      :no_country => order.country is none
      :no_price(reason) => order.country is some(country)
        and Grams.of(parcel.billable_grams(terms.cubic_mm_per_gram)) is some(grams)
        and known.obstacle(country, grams) == reason
      :unpacked(_) => false
    }
  }
}

// Whether it's packed and addressed, and the carrier has refused none of its parcels.
spec fn can_ship(order: Order, terms: Terms, known: RateTable) -> Bool {
  order.contents is :packed(parcels) and every parcel in parcels {
    order.country is some(country)
      and not rates.is_refused(
        known.quotes,
        country,
        parcel.billable_grams(terms.cubic_mm_per_gram),
      )
  }
}

// Whether the answer to this question is the price of one of the order's parcels.
pub spec fn is_needed_by(question: Question, order: Order, terms: Terms, known: RateTable) -> Bool {
  can_ship(order, terms, known)
    and order.country == question.country
    and order.contents is :packed(parcels)
    and any parcel in parcels {
      parcel.billable_grams(terms.cubic_mm_per_gram) == question.grams
    }
}

data Shipment { parcel: read Parcel, question: Question }

fn shipments(order: Order, terms: Terms, known: RateTable) -> List<Shipment> fails Problem {
  claim succeeds == can_ship(order, terms, known)

  parcels = match order.contents {
    :packed(packed) => packed
    :unpacked(snag) => fail Problem.unpacked(snag)
  }

  parcels.map(parcel => {
    country = order.country else fail Problem.no_country
    grams = Grams(parcel.billable_grams(terms.cubic_mm_per_gram))
    if known.obstacle(country, grams) is some(:not_served(lightest)) {
      fail Problem.no_price(:not_served(lightest))
    }

    Shipment { parcel, question: Question { country, grams } }
  })
}

// Returns a question for each parcel. An order that can't be shipped has none, and `bill` says why.
pub fn questions(all: [Order], terms: Terms, known: RateTable) -> List<Question> {
  claim every question: Question {
    result.has(question) == any order in all { is_needed_by(question, order, terms, known) }
  }

  all.flat_map(order => (shipments(order, terms, known) catch _ { [] }).map(each => each.question))
}

pub data Charge { parcel: Parcel, question: Question, cost: Cost }
pub data Bill { order: Order, charges: List<Charge> }
pub data Unpriced { order: Order, problem: Problem }
pub data Billing { bills: List<Bill> = [], unpriced: List<Unpriced> = [] }

fn charges(order: Order, terms: Terms, known: RateTable) -> List<Charge> fails Problem {
  claim if fails problem { problem.is_true_of(order, terms, known) }
  claim if succeeds { can_ship(order, terms, known) }

  // Each of the order's parcels is charged once.
  claim if succeeds {
    order.contents == :packed(result.map(charge => charge.parcel))
  }

  claim if succeeds and order.contents.is_within(terms) {
    every charge in result { charge.question.grams <= terms.max_billable_grams }
  }

  // The charge is the table's, for the backer's country and that parcel's billable weight.
  claim if succeeds {
    every charge in result {
      order.country == charge.question.country
        and charge.question.grams == charge.parcel.billable_grams(terms.cubic_mm_per_gram)
        and charge.cost == known.cost(charge.question.country, charge.question.grams)
    }
  }

  shipments(order, terms, known).map(shipment => {
    Shipment { parcel, question } = shipment
    cost = known.cost(question.country, question.grams) catch e { fail Problem.no_price(e) }
    Charge { parcel, question, cost }
  })
}

pub fn bill(all: [Order], terms: Terms, known: RateTable) -> Billing {
  // The billable weights and the prices have to be from one edition.
  proved require terms.edition == known.edition

  // Each order is either billed or listed with its problem, once.
  claim every order: Order {
    result.bills.count(each => each.order == order)
        + result.unpriced.count(each => each.order == order)
      == all.count(each => each == order)
  }

  claim every each in result.bills { each.charges == charges(each.order, terms, known) }

  // If the orders were packed for this edition, no parcel is charged at more than its limit.
  claim if every order in all { order.contents.is_within(terms) } {
    every each in result.bills {
      every charge in each.charges { charge.question.grams <= terms.max_billable_grams }
    }
  }

  // Each charge is for one of its own order's parcels.
  claim every each in result.bills {
    all.has(each.order)
      and each.order.contents is :packed(parcels)
      and every charge in each.charges { parcels.has(charge.parcel) }
  }

  // No parcel is priced at or above a weight that was refused for its country.
  claim every each in result.bills {
    every charge in each.charges {
      not rates.is_refused(known.quotes, charge.question.country, charge.question.grams)
    }
  }

  // A refusal leaves out no order whose parcels are all lighter.
  claim every each in result.unpriced {
    if each.problem is :no_price(:not_served(_)) { not can_ship(each.order, terms, known) }
  }

  // An order is only left out for a problem that it really has.
  claim every each in result.unpriced { each.problem.is_true_of(each.order, terms, known) }

  // What it paid goes with it.
  claim result.bills.sum(each => each.order.collected)
      + result.unpriced.sum(each => each.order.collected)
    == all.sum(order => order.collected)
  claim result.bills.size + result.unpriced.size == all.size

  var billing = Billing {}
  for order in all {
    priced = charges(order, terms, known) catch problem {
      billing.unpriced.push(Unpriced { order, problem })
      continue
    }

    billing.bills.push(Bill { order, charges: priced })
  }

  billing
}
