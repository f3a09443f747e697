// Chooses what to ask the carrier next, so that a day's questions go where the most money is in
// doubt.
import ./ladder { Cost }
import ./rates { Question, RateTable, Zone }
import ./units { Country }

// A run of weights that one question can tell us about.
type Gap =
  // Between two neighboring quotes of a zone, or below its first.
  | prices(zone: Zone, lighter_quotes: Size, cost: Cost)
  // Above the heaviest that was priced for a country, if any was, while it has refused nothing.
  | untried(Country)
  // Between the heaviest that was priced for a country, if any was, and the lightest that it
  // refused.
  | limit(country: Country, has_price: Bool)

fn gap_of(known: RateTable, parcel: Question) -> Gap {
  Question { country, grams } = parcel
  if known.might_refuse(country, grams) {
    if not known.lightest_refused.has(country) { return :untried(country) }
    return :limit(country, known.heaviest_priced.has(country))
  }

  zone = known.zones.get(country) else panic("a country gets its zone with its first price")
  steps = known.ladders.get(zone) else panic("a zone gets its ladder with its first quote")
  :prices(zone, steps.position(grams), steps.cost(grams))
}

// Parcels that could cost anything come first, and then the most cents in doubt.
fn Gap.urgency(self, parcels: Size) -> (Bool, i128) {
  :prices(_, _, :range(low, some(high))) = self else return (true, parcels)
  (false, i128((high - low).units) * parcels)
}

fn Gap.best_question(self, parcels: [Question]) -> Question {
  require not parcels.is_empty()
  claim parcels.has(result)

  var by_weight = parcels.sorted_by(parcel => parcel.grams)
  match self {
    // One quote at an open end bounds every parcel in the gap. Elsewhere, asking about the middle
    // parcel settles half of them if its price matches a neighbor's.
    :untried(_) => return by_weight[by_weight.size - 1]
    :prices(_, lighter_quotes, _) => if lighter_quotes == 0 { return by_weight[0] }
    // If the lightest is refused too, they all are. Otherwise each answer settles half the weights.
    :limit(_, has_price) => {
      if not has_price { return by_weight[0] }
      by_weight.dedup()
    }
  }

  by_weight[by_weight.size / 2]
}

// `parcels` has the country and billable weight of each parcel, with repeats.
pub fn next_question(known: RateTable, parcels: [Question]) -> Question? {
  // No question is wasted, and it doesn't stop while one would help.
  claim if result is some(question) { parcels.has(question) and known.is_open(question) }
  claim if result is none {
    every parcel in parcels { not known.is_open(parcel) }
  }

  open = parcels.filter(parcel => known.is_open(parcel))
  if open.is_empty() { return none }

  gaps = open.group_by(parcel => gap_of(known, parcel)).entry_list()
  worst = gaps.max_by(gap => gap.key.urgency(gap.value.size)) else panic("there's an open parcel")
  worst.key.best_question(worst.value)
}
