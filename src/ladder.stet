// What one zone's quotes say about its prices, given that a price never falls as the weight rises.
import ./units { Amount, Grams }

// A quoted weight and its price.
pub data Rung { grams: Grams, price: Amount }

pub type Cost =
  | exact(Amount)
  | range(low: Amount, high: Amount?)  // There's no `high` while nothing bounds the price.

pub const unknown_cost: Cost = :range(low: 0, high: none)

pub fn Cost.low(self) -> Amount {
  match self {
    :exact(price) => price
    :range(low, _) => low
  }
}

pub fn Cost.high(self) -> Amount? {
  match self {
    :exact(price) => price
    :range(_, high) => high
  }
}

pub spec fn Cost.allows(self, price: Amount) -> Bool {
  match self {
    :exact(exact) => price == exact
    :range(low, some(high)) => low <= price <= high
    :range(low, none) => low <= price
  }
}

// The two figures that are reported for a cost say just what the cost does.
pub proof fn bounds_are_the_cost(cost: Cost, price: Amount) {
  claim cost.allows(price)
    == (cost.low() <= price and if cost.high() is some(high) { price <= high })
}

pub type Ladder { pub readonly rungs: List<Rung> = [] }
  // The rungs go up in weight, and never down in price.
  claim every j in 0..@rungs.size {
    every i in 0..j {
      @rungs[i].grams < @rungs[j].grams and @rungs[i].price <= @rungs[j].price
    }
  }

pub fn Ladder.new() -> Ladder { Ladder {} }

// Whether the carrier could charge this price for this weight, without contradicting a quote.
pub spec fn Ladder.is_possible(self, grams: Grams, price: Amount) -> Bool {
  every rung in @rungs {
    (if rung.grams <= grams { rung.price <= price })
      and (if rung.grams >= grams { rung.price >= price })
  }
}

// Returns how many rungs are lighter than this weight.
pub fn Ladder.position(self, grams: Grams) -> Size {
  claim result <= @rungs.size
  claim every at, rung in @rungs { (at < result) == (rung.grams < grams) }

  @rungs.partition_point(rung => rung.grams < grams)
}

// Holds the earlier quote that a new one can't be reconciled with.
pub data Contradiction { earlier: Rung }

pub fn Ladder.add(edit self, rung: Rung) {
  claim succeeds == (old self).is_possible(rung.grams, rung.price)
  claim if fails { self == old self }
  claim if fails Contradiction { earlier } {
    @rungs.has(earlier)
      and ((earlier.grams <= rung.grams and earlier.price > rung.price)
        or (earlier.grams >= rung.grams and earlier.price < rung.price))
  }

  claim if succeeds { @rungs.has(rung) }
  claim every kept in old @rungs { @rungs.has(kept) }
  claim every kept in @rungs { kept == rung or (old @rungs).has(kept) }

  at = @position(rung.grams)
  if at > 0 and @rungs[at - 1].price > rung.price { fail Contradiction { earlier: @rungs[at - 1] } }
  if @rungs.get(at) is some(next) {
    if next == rung { return }
    if next.grams == rung.grams or next.price < rung.price { fail Contradiction { earlier: next } }
  }

  @rungs.insert(at, rung)
}

pub fn Ladder.cost(self, grams: Grams) -> Cost {
  // A price is exact just when its weight was quoted, or the quotes on both sides agree.
  claim (result is :exact(_)) == any lighter in @rungs {
    any heavier in @rungs {
      lighter.grams <= grams <= heavier.grams and lighter.price == heavier.price
    }
  }

  // Whatever the carrier really charges is in the answer, and nothing that the quotes rule out is.
  claim every price: Amount { result.allows(price) == @is_possible(grams, price) }
  claim every price: Amount {
    (result.low() <= price) == every rung in @rungs {
      if rung.grams <= grams { rung.price <= price }
    }
  }

  at = @position(grams)
  low: Amount = if at > 0 { @rungs[at - 1].price } else { 0 }
  next = @rungs.get(at) else return :range(low, none)
  if next.grams == grams or (at > 0 and low == next.price) { return :exact(next.price) }
  :range(low, next.price)
}

// A run of weights that's known to have one price. The carrier's own band may be wider.
pub data Band { from: Grams, to: Grams, price: Amount }

pub fn Ladder.bands(self) -> List<Band> {
  // Both ends of a band were quoted at its price, so every weight in it has that price.
  claim every band in result {
    band.from <= band.to
      and @rungs.has(Rung { grams: band.from, price: band.price })
      and @rungs.has(Rung { grams: band.to, price: band.price })
  }

  // Every quote is in a band, and no price has two.
  claim every rung in @rungs {
    any band in result {
      band.price == rung.price and band.from <= rung.grams <= band.to
    }
  }

  claim every at in 1..result.size { result[at - 1].price < result[at].price }

  var bands = List<Band>()
  for at, rung in @rungs {
    invariant if at == 0 {
      bands.is_empty()
    } else {
      bands.last() is some(last)
        and last.to == @rungs[at - 1].grams
        and last.price == @rungs[at - 1].price
    }

    if edit bands.last() is some(band) and band.price == rung.price {
      band.to = rung.grams
    } else {
      bands.push(Band { from: rung.grams, to: rung.grams, price: rung.price })
    }
  }

  bands
}
