// Packs one backer's items into the standard boxes.
import json { Json }
import ./arrangement { Layout, Sides }
import ./rates { Divisor, Terms }
import ./units { Filler, Grams, Name }

pub data Item is Json { sku: Name, grams: Grams, sides_mm: Sides }

// A standard box, just as the catalog gives it. `max_grams` includes the box's own weight.
pub data Carton is Json {
  name: Name,
  empty_grams: Grams,
  max_grams: Grams,
  inside_mm: Sides,
  outside_mm: Sides,
}

// What an order is packed by: the catalog's boxes, the filler that goes into each, and the
// carrier's limits. Without `terms`, only the boxes' own limits count.
pub data Rules { cartons: [Carton], filler: Filler = 0, terms: read Terms? = none }

pub type Quantity = Int where 0 <= it <= 10_000

pub data Line { item: Item, quantity: Quantity }

// Items are packed heaviest first, and in order of SKU if they weigh the same.
fn Line.rank(self) -> (Int, Str) { (-@item.grams, @item.sku) }

// In cubic millimeters.
pub fn volume(sides: Sides) -> Int { sides[0] * sides[1] * sides[2] }

spec fn shapes(items: [Item]) -> [Sides] { items.map(item => item.sides_mm) }

spec fn space(sides: Sides) -> Int { sides[0] * sides[1] * sides[2] }

// Filler takes no room, and only adds weight.
spec fn Carton.weight_with(self, items: [Item], filler: Filler) -> Int {
  @empty_grams + items.sum(item => item.grams) + filler
}

// Whether the carrier would take this box with these items in it, by both its weight and its bulk.
pub spec fn Carton.is_taken_with(self, items: [Item], filler: Filler, terms: Terms) -> Bool {
  @weight_with(items, filler) <= terms.max_billable_grams
    and space(@outside_mm) <= terms.max_billable_grams * terms.cubic_mm_per_gram
}

// Whether the box would be within its own limit and the carrier's, whatever the items' shapes.
spec fn Rules.can_carry(self, carton: Carton, items: [Item]) -> Bool {
  carton.weight_with(items, @filler) <= carton.max_grams
    and if @terms is some(terms) { carton.is_taken_with(items, @filler, terms) }
}

// How far the box is under the lower of those weight limits, with just the filler in it.
spec fn Rules.spare_grams(self, carton: Carton) -> Int {
  min(carton.max_grams, @terms?.max_billable_grams else carton.max_grams)
    - carton.weight_with([], @filler)
}

// The rule for what a box holds, when the items go in in this order.
spec fn Rules.has_room(self, carton: Carton, items: [Item]) -> Bool {
  @can_carry(carton, items) and arrangement.fits_in_rows(shapes(items), carton.inside_mm)
}

fn Carton.bulk_grams(self, cubic_mm_per_gram: Divisor) -> Int {
  volume(@outside_mm).ceil_div(cubic_mm_per_gram)
}

fn Rules.is_too_bulky(self, carton: Carton) -> Bool {
  claim result
    == (@terms is some(terms)
      and space(carton.outside_mm) > terms.max_billable_grams * terms.cubic_mm_per_gram)

  terms = @terms else return false
  carton.bulk_grams(terms.cubic_mm_per_gram) > terms.max_billable_grams
}

// The most that the items in this box may weigh, which is negative if it's too heavy without any.
fn Rules.max_item_grams(self, carton: Carton) -> Int {
  claim result == @spare_grams(carton)

  limit = if @terms is some(terms) {
    min(carton.max_grams, terms.max_billable_grams)
  } else {
    carton.max_grams
  }

  limit - carton.empty_grams - @filler
}

// One way to hold some items: a box, by its position in the list, the most that they may weigh, and
// how they lie in it.
data Way { box: Size, max_item_grams: Int, layout: Layout }

spec fn Way.holds(self, items: [Item], rules: Rules) -> Bool {
  @box < rules.cartons.size
    and @max_item_grams == rules.spare_grams(rules.cartons[@box])
    and rules.can_carry(rules.cartons[@box], items)
    and arrangement.is_turn_of(@layout.room, rules.cartons[@box].inside_mm)
    and arrangement.laid_out(shapes(items), @layout.room) == @layout
}

// All that decides which boxes hold some items, so that adding one needn't go through the others.
// It's much larger than most parcels, so it's only kept while their order is packed.
data Load { grams: Int, ways: List<Way> }

spec fn Load.is_of(self, items: [Item], rules: Rules) -> Bool {
  @grams == items.sum(item => item.grams)
    and every way: Way { @ways.has(way) == way.holds(items, rules) }
}

fn Load.empty(rules: Rules) -> Load {
  claim result.is_of([], rules)

  var ways = List<Way>()
  for box, carton in rules.cartons {
    max_item_grams = rules.max_item_grams(carton)
    if max_item_grams < 0 or rules.is_too_bulky(carton) { continue }
    for room in arrangement.turns(carton.inside_mm) {
      ways.push(Way { box, max_item_grams, layout: Layout { room } })
    }
  }

  Load { grams: 0, ways }
}

fn Load.plus(self, item: Item, rules: Rules, items: ProofOnly<List<Item>>) -> Load {
  proved require @is_of(items, rules)
  claim result.is_of(items + [item], rules)

  grams = @grams + item.grams
  ways = @ways.filter_map(way => {
    if grams > way.max_item_grams { return none }
    Way { ..way, layout: try way.layout.plus(item.sides_mm) }
  })

  prove every way: Way {
    if way.holds(items + [item], rules) { ways.has(way) }
  } by {
    prove arrangement.laid_out(shapes(items), way.layout.room) is some(layout)
      and Way { ..way, layout }.holds(items, rules)
      and layout.plus(item.sides_mm) == way.layout
  }

  Load { grams, ways }
}

pub type Parcel {
  pub readonly carton: Carton,
  pub readonly filler: Filler,
  pub readonly items: List<Item>,
}
  claim not @items.is_empty()

  // No box is over its weight limit.
  claim @carton.empty_grams + @items.sum(item => item.grams) + @filler <= @carton.max_grams

  // It can really be packed, and by the rule of rows.
  claim arrangement.is_possible(shapes(@items), @carton.inside_mm)
  claim arrangement.fits_in_rows(shapes(@items), @carton.inside_mm)

// Whether it keeps to these rules, and no smaller box would.
pub spec fn Parcel.is_in_smallest(self, rules: Rules) -> Bool {
  rules.cartons.has(@carton)
    and @filler == rules.filler
    and rules.has_room(@carton, @items)
    and every other in rules.cartons {
      if rules.has_room(other, @items) { space(@carton.outside_mm) <= space(other.outside_mm) }
    }
}

// Whether it can't be sent in any box, even by itself. This doesn't go by the rule of rows, which
// mustn't be why an order is refused.
pub spec fn Item.is_misfit(self, rules: Rules) -> Bool {
  every carton in rules.cartons {
    not rules.can_carry(carton, [self])
      or not arrangement.fits_some_way(@sides_mm, carton.inside_mm)
  }
}

// Whether it's in one of these standard boxes, with one lot of filler, and within that box's limit.
pub spec fn Parcel.is_in_one_of(self, cartons: [Carton], filler: Filler) -> Bool {
  cartons.has(@carton)
    and @filler == filler
    and @carton.weight_with(@items, filler) <= @carton.max_grams
}

// The one that's listed first wins a tie.
fn smallest_for(load: Load, rules: Rules, items: ProofOnly<List<Item>>) -> Carton? {
  proved require load.is_of(items, rules)
  claim (result is none) == every carton in rules.cartons { not rules.has_room(carton, items) }
  claim if result is some(carton) {
    rules.cartons.has(carton) and rules.has_room(carton, items) and every other in rules.cartons {
      if rules.has_room(other, items) { space(carton.outside_mm) <= space(other.outside_mm) }
    }
  }

  prove every box, carton in rules.cartons {
    every room: Sides {
      if rules.can_carry(carton, items)
          and arrangement.is_turn_of(room, carton.inside_mm)
          and arrangement.laid_out(shapes(items), room) is some(layout) {
        load.ways.has(Way { box, max_item_grams: rules.spare_grams(carton), layout })
      }
    }
  }

  smallest = try load.ways.min_by(way => volume(rules.cartons[way.box].outside_mm))
  rules.cartons[smallest.box]
}

fn boxed(item: Item, rules: Rules) -> (Parcel, Load)? {
  claim (result is none) == item.is_misfit(rules)
  claim if result is some((parcel, load)) {
    parcel.items == [item] and parcel.is_in_smallest(rules) and load.is_of([item], rules)
  }

  load = Load.empty(rules).plus(item, rules, proof_only([]))
  prove every carton in rules.cartons {
    arrangement.fits_in_rows(shapes([item]), carton.inside_mm)
      == arrangement.fits_some_way(item.sides_mm, carton.inside_mm)
  } by {
    arrangement.one_item_fits(item.sides_mm, carton.inside_mm)
  }

  carton = try smallest_for(load, rules, proof_only([item]))
  proof arrangement.rows_are_possible(shapes([item]), carton.inside_mm)
  (Parcel { carton, filler: rules.filler, items: [item] }, load)
}

// Returns false if no box holds the item as well.
fn Parcel.add(edit self, edit load: Load, item: Item, rules: Rules) -> Bool {
  proved require load.is_of(@items, rules) and @filler == rules.filler
  claim load.is_of(@items, rules)
  claim result == not (old self).is_too_full_for(item, rules)
  claim if result {
    @items == old @items + [item] and @is_in_smallest(rules)
  } else {
    self == old self
  }

  fuller = load.plus(item, rules, proof_only(@items))
  @carton = smallest_for(fuller, rules, proof_only(@items + [item])) else return false
  @items.push(item)
  load = fuller
  proof arrangement.rows_are_possible(shapes(@items), @carton.inside_mm)
  true
}

pub fn Parcel.grams(self) -> Grams {
  claim result == @carton.weight_with(@items, @filler)

  @carton.empty_grams + @items.sum(item => Int(item.grams)) + @filler
}

// What the carrier charges for: the parcel's weight, or its bulk if that counts for more.
pub fn Parcel.billable_grams(self, cubic_mm_per_gram: Int) -> Int {
  proved require cubic_mm_per_gram >= 1
  claim result >= @grams() and result * cubic_mm_per_gram >= space(@carton.outside_mm)
  claim result == @grams() or (result - 1) * cubic_mm_per_gram < space(@carton.outside_mm)

  max(@grams(), @carton.bulk_grams(cubic_mm_per_gram))
}

pub data FitsNoBox { sku: Name }

pub spec fn packed(parcels: [Parcel], wanted: Item) -> Int {
  parcels.sum(parcel => parcel.items.count(item => item == wanted))
}

pub spec fn ordered(lines: [Line], wanted: Item) -> Int {
  lines.sum(line => if line.item == wanted { line.quantity } else { 0 })
}

spec fn Parcel.is_too_full_for(self, item: Item, rules: Rules) -> Bool {
  every carton in rules.cartons { not rules.has_room(carton, @items + [item]) }
}

// No item could have gone into an earlier parcel, so no box is paid for while another has room.
pub spec fn is_first_fit(parcels: [Parcel], rules: Rules) -> Bool {
  every later in 0..parcels.size {
    every earlier in 0..later {
      every item in parcels[later].items { parcels[earlier].is_too_full_for(item, rules) }
    }
  }
}

proof fn stays_too_full(parcel: Parcel, fuller: Parcel, added: Item, rules: Rules) {
  require fuller.items == parcel.items + [added]
  claim every item: Item {
    if parcel.is_too_full_for(item, rules) { fuller.is_too_full_for(item, rules) }
  }

  prove every item: Item {
    every carton in rules.cartons {
      if rules.has_room(carton, fuller.items + [item]) {
        rules.has_room(carton, parcel.items + [item])
      }
    }
  } by {
    arrangement.fuller_has_less_room(
      shapes(parcel.items),
      added.sides_mm,
      item.sides_mm,
      carton.inside_mm,
    )
  }
}

// Takes the heaviest items first, and adds each to the first parcel that a box can still hold.
pub fn pack(lines: [Line], rules: Rules) -> List<Parcel> fails FitsNoBox {
  // Every ordered item goes into exactly one box, and nothing else does.
  claim if succeeds {
    every item: Item { packed(result, item) == ordered(lines, item) }
  }

  claim if succeeds {
    every parcel in result { parcel.is_in_smallest(rules) }
  }

  claim if succeeds { is_first_fit(result, rules) }

  // An order is only refused for an item that no box holds by itself, and that's the one it names.
  claim if fails FitsNoBox { sku } {
    any line in lines {
      line.quantity > 0 and line.item.sku == sku and line.item.is_misfit(rules)
    }
  }

  heaviest_first = lines.sorted_by(line => line.rank())
  var parcels = List<Parcel>(), loads = List<Load>(), first_open: Size = 0
  for at, line in heaviest_first {
    // A parcel that had no room for an item has none for another of the same.
    if at > 0 and line.item != heaviest_first[at - 1].item { first_open = 0 }
    for placed in 0..line.quantity {
      invariant every item: Item {
        packed(parcels, item)
          == ordered(heaviest_first[..at], item) + if item == line.item { placed } else { 0 }
      }

      first_open = place(edit parcels, edit loads, line.item, rules, first_open)
    }
  }

  parcels
}

fn Rules.holds_alone(self, carton: Carton, item: Item) -> Bool {
  item.grams <= @max_item_grams(carton)
    and arrangement.fits_alone(item.sides_mm, carton.inside_mm)
    and not @is_too_bulky(carton)
}

// Returns the item that `pack` would refuse these lines for, without packing them.
pub fn first_misfit(lines: [Line], rules: Rules) -> Name? {
  claim if result is some(sku) {
    any line in lines {
      line.quantity > 0 and line.item.sku == sku and line.item.is_misfit(rules)
    }
  }

  misfits = lines.filter(
    line => line.quantity > 0
      and not rules.cartons.any(carton => rules.holds_alone(carton, line.item))
  )
  misfits.min_by(line => line.rank())?.item.sku
}

spec fn are_loads_of(loads: [Load], parcels: [Parcel], rules: Rules) -> Bool {
  loads.size == parcels.size and every at, load in loads {
    load.is_of(parcels[at].items, rules) and parcels[at].filler == rules.filler
  }
}

// Adds the item to a parcel from `first_open` on, or to a new one, and returns that one's position.
fn place(
  edit parcels: List<Parcel>,
  edit loads: List<Load>,
  item: Item,
  rules: Rules,
  first_open: Size,
) -> Size {
  proved require are_loads_of(loads, parcels, rules)
  proved require is_first_fit(parcels, rules)
  proved require first_open <= parcels.size
    and every at in 0..first_open { parcels[at].is_too_full_for(item, rules) }
  claim are_loads_of(loads, parcels, rules)
  claim is_first_fit(parcels, rules)
  claim if succeeds {
    result < parcels.size and every at in 0..result { parcels[at].is_too_full_for(item, rules) }
  }

  claim if succeeds {
    every other: Item {
      packed(parcels, other) == packed(old parcels, other) + if other == item { 1 } else { 0 }
    }
  }

  claim if every parcel in old parcels { parcel.is_in_smallest(rules) } {
    every parcel in parcels { parcel.is_in_smallest(rules) }
  }

  claim if fails FitsNoBox { sku } { sku == item.sku and item.is_misfit(rules) }

  for at in first_open..parcels.size {
    spec before = parcels[at]
    if parcels[at].add(edit loads[at], item, rules) {
      proof stays_too_full(before, parcels[at], item, rules)
      return at
    }
  }

  (parcel, load) = boxed(item, rules) else fail FitsNoBox { sku: item.sku }
  parcels.push(parcel)
  loads.push(load)
  parcels.size - 1
}
