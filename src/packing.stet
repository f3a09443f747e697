// Packs one backer's items into the standard boxes.
import json { Json }
import ./arrangement { Layout, Sides }
import ./rates { Divisor, Terms }
import ./units { Filler, Grams, Name }

pub data Item is Json { sku: Name, grams: Grams, sides_mm: Sides }

// `max_grams` includes the box's own weight.
pub data Carton is Json {
  name: Name,
  empty_grams: Grams,
  max_grams: Grams,
  inside_mm: Sides,
  outside_mm: Sides,
}

pub type Quantity = Int where 0 <= it <= 10_000

pub data Line { item: Item, quantity: Quantity }

// Items are packed heaviest first, and in order of SKU if they weigh the same.
fn Line.rank(self) -> (Int, Str) { (-@item.grams, @item.sku) }

// In cubic millimeters.
pub fn volume(sides: Sides) -> Int { sides[0] * sides[1] * sides[2] }

// The rule for what a box holds, when the items go in in this order.
pub spec fn Carton.has_room_for(self, items: [Item]) -> Bool {
  @weight_with(items) <= @max_grams and arrangement.fits_in_rows(shapes(items), @inside_mm)
}

spec fn shapes(items: [Item]) -> [Sides] { items.map(item => item.sides_mm) }

spec fn Carton.weight_with(self, items: [Item]) -> Int {
  @empty_grams + items.sum(item => item.grams)
}

spec fn space(sides: Sides) -> Int { sides[0] * sides[1] * sides[2] }

// Whether the carrier would take this box with these items in it, by both its weight and its bulk.
pub spec fn Carton.is_taken_with(self, items: [Item], terms: Terms) -> Bool {
  @weight_with(items) <= terms.max_billable_grams
    and space(@outside_mm) <= terms.max_billable_grams * terms.cubic_mm_per_gram
}

// Filler takes no room, so it just makes the empty box heavier. Returns none if that's already over
// the box's limit.
fn Carton.with_filler(self, filler: Filler) -> Carton? {
  claim if result is some(filled) {
    filled == Carton { ..self, empty_grams: filled.empty_grams }
      and filled.empty_grams == @empty_grams + filler
  }

  // It holds just what the box has room for, if that's still within its limit with the filler.
  claim every items: [Item] {
    (result is some(filled) and filled.has_room_for(items))
      == (@has_room_for(items) and @weight_with(items) + filler <= @max_grams)
  }

  if @empty_grams + filler > @max_grams { return none }
  Carton { ..self, empty_grams: @empty_grams + filler }
}

// The boxes with the filler in them, so that it counts once in a parcel's weight, and toward every
// limit on that.
pub fn with_filler(cartons: [Carton], filler: Filler) -> List<Carton> {
  // None is overlooked, and none is made up.
  claim every filled: Carton {
    result.has(filled) == any carton in cartons { carton.with_filler(filler) == filled }
  }

  cartons.filter_map(carton => carton.with_filler(filler))
}

// Returns the box with the carrier's weight limit if that's the lower, or none if its bulk is over.
fn Carton.limited_by(self, terms: Terms) -> Carton? {
  claim if result is some(limited) { limited == Carton { ..self, max_grams: limited.max_grams } }

  // It holds just what the box does and the carrier takes.
  claim every items: [Item] {
    (result is some(limited) and limited.has_room_for(items))
      == (@has_room_for(items) and @is_taken_with(items, terms))
  }

  if @bulk_grams(terms.cubic_mm_per_gram) > terms.max_billable_grams { return none }
  Carton { ..self, max_grams: min(@max_grams, terms.max_billable_grams) }
}

// The boxes to pack with, for this edition.
pub fn usable(cartons: [Carton], terms: Terms) -> List<Carton> {
  // None is overlooked, so the smallest of these is the smallest that the carrier would take.
  claim every carton in cartons {
    if carton.limited_by(terms) is some(limited) { result.has(limited) }
  }

  cartons.filter_map(carton => carton.limited_by(terms))
}

fn Carton.bulk_grams(self, cubic_mm_per_gram: Divisor) -> Int {
  volume(@outside_mm).ceil_div(cubic_mm_per_gram)
}

// One way to hold some items: a box, by its position in the list, and how they lie in it.
data Way { box: Size, layout: Layout }

spec fn Way.holds(self, items: [Item], cartons: [Carton]) -> Bool {
  @box < cartons.size
    and cartons[@box].weight_with(items) <= cartons[@box].max_grams
    and arrangement.is_turn_of(@layout.room, cartons[@box].inside_mm)
    and arrangement.laid_out(shapes(items), @layout.room) == @layout
}

// All that decides which boxes hold some items, so that adding one needn't go through the others.
// It's much larger than most parcels, so it's only kept while their order is packed.
data Load { grams: Int, ways: List<Way> }

spec fn Load.is_of(self, items: [Item], cartons: [Carton]) -> Bool {
  @grams == items.sum(item => item.grams)
    and every way: Way { @ways.has(way) == way.holds(items, cartons) }
}

fn Load.empty(cartons: [Carton]) -> Load {
  claim result.is_of([], cartons)

  var ways = List<Way>()
  for box, carton in cartons {
    if carton.empty_grams > carton.max_grams { continue }
    for room in arrangement.turns(carton.inside_mm) {
      ways.push(Way { box, layout: Layout { room } })
    }
  }

  Load { grams: 0, ways }
}

fn Load.plus(self, item: Item, cartons: [Carton], items: ProofOnly<List<Item>>) -> Load {
  proved require @is_of(items, cartons)
  claim result.is_of(items + [item], cartons)

  grams = @grams + item.grams
  ways = @ways.filter_map(way => {
    if cartons[way.box].empty_grams + grams > cartons[way.box].max_grams { return none }
    Way { box: way.box, layout: try way.layout.plus(item.sides_mm) }
  })

  prove every way: Way {
    if way.holds(items + [item], cartons) { ways.has(way) }
  } by {
    prove arrangement.laid_out(shapes(items), way.layout.room) is some(layout)
      and Way { box: way.box, layout }.holds(items, cartons)
      and layout.plus(item.sides_mm) == way.layout
  }

  Load { grams, ways }
}

pub type Parcel { pub readonly carton: Carton, pub readonly items: List<Item> }
  claim not @items.is_empty()

  // No box is over its weight limit.
  claim @carton.empty_grams + @items.sum(item => item.grams) <= @carton.max_grams
  claim @carton.has_room_for(@items)

  // It can really be packed.
  claim arrangement.is_possible(shapes(@items), @carton.inside_mm)

// Whether it's in one of these boxes, and no smaller one would do.
pub spec fn Parcel.is_in_smallest(self, cartons: [Carton]) -> Bool {
  cartons.has(@carton) and every other in cartons {
    if other.has_room_for(@items) { space(@carton.outside_mm) <= space(other.outside_mm) }
  }
}

// This doesn't go by the rule of rows, which mustn't be why an order is refused.
pub spec fn Item.fits_none_of(self, cartons: [Carton]) -> Bool {
  every carton in cartons {
    carton.weight_with([self]) > carton.max_grams
      or not arrangement.fits_some_way(@sides_mm, carton.inside_mm)
  }
}

// Whether it's in one of these standard boxes, weighs just that box, its items and one lot of
// filler, and is within the weight limit that the box came with.
pub spec fn Parcel.is_in_one_of(self, cartons: [Carton], filler: Filler) -> Bool {
  any standard in cartons {
    @carton == Carton { ..standard, empty_grams: @carton.empty_grams, max_grams: @carton.max_grams }
      and @carton.weight_with(@items) == standard.weight_with(@items) + filler
      and @carton.weight_with(@items) <= standard.max_grams
  }
}

pub proof fn weighs_one_lot_of_filler(
  parcel: Parcel,
  cartons: [Carton],
  terms: Terms,
  filler: Filler,
) {
  require usable(with_filler(cartons, filler), terms).has(parcel.carton)
  claim parcel.is_in_one_of(cartons, filler)

  prove any filled in with_filler(cartons, filler) { filled.limited_by(terms) == parcel.carton }
}

// Whether the carrier would take it in none of these boxes, even by itself.
pub spec fn Item.is_over_limit(self, cartons: [Carton], terms: Terms) -> Bool {
  every carton in cartons {
    @fits_none_of([carton]) or not carton.is_taken_with([self], terms)
  }
}

// The one that's listed first wins a tie.
fn smallest_for(load: Load, cartons: [Carton], items: ProofOnly<List<Item>>) -> Carton? {
  proved require load.is_of(items, cartons)
  claim (result is none) == every carton in cartons { not carton.has_room_for(items) }
  claim if result is some(carton) {
    cartons.has(carton) and carton.has_room_for(items) and every other in cartons {
      if other.has_room_for(items) { space(carton.outside_mm) <= space(other.outside_mm) }
    }
  }

  prove every box, carton in cartons {
    every room: Sides {
      if carton.weight_with(items) <= carton.max_grams
          and arrangement.is_turn_of(room, carton.inside_mm)
          and arrangement.laid_out(shapes(items), room) is some(layout) {
        load.ways.has(Way { box, layout })
      }
    }
  }

  smallest = try load.ways.min_by(way => volume(cartons[way.box].outside_mm))
  cartons[smallest.box]
}

fn boxed(item: Item, cartons: [Carton]) -> (Parcel, Load)? {
  claim (result is none) == item.fits_none_of(cartons)
  claim if result is some((parcel, load)) {
    parcel.items == [item] and parcel.is_in_smallest(cartons) and load.is_of([item], cartons)
  }

  load = Load.empty(cartons).plus(item, cartons, proof_only([]))
  prove every carton in cartons {
    arrangement.fits_in_rows(shapes([item]), carton.inside_mm)
      == arrangement.fits_some_way(item.sides_mm, carton.inside_mm)
  } by {
    arrangement.one_item_fits(item.sides_mm, carton.inside_mm)
  }

  carton = try smallest_for(load, cartons, proof_only([item]))
  proof arrangement.rows_are_possible(shapes([item]), carton.inside_mm)
  (Parcel { carton, items: [item] }, load)
}

// Returns false if no box holds the item as well.
fn Parcel.add(edit self, edit load: Load, item: Item, cartons: [Carton]) -> Bool {
  proved require load.is_of(@items, cartons)
  claim load.is_of(@items, cartons)
  claim result == not (old self).is_too_full_for(item, cartons)
  claim if result {
    @items == old @items + [item] and @is_in_smallest(cartons)
  } else {
    self == old self
  }

  fuller = load.plus(item, cartons, proof_only(@items))
  @carton = smallest_for(fuller, cartons, proof_only(@items + [item])) else return false
  @items.push(item)
  load = fuller
  proof arrangement.rows_are_possible(shapes(@items), @carton.inside_mm)
  true
}

pub fn Parcel.grams(self) -> Grams {
  claim result == @carton.weight_with(@items)

  @carton.empty_grams + @items.sum(item => Int(item.grams))
}

// What the carrier charges for: the parcel's weight, or its bulk if that counts for more.
pub fn Parcel.billable_grams(self, cubic_mm_per_gram: Int) -> Int {
  proved require cubic_mm_per_gram >= 1
  claim result >= @grams() and result * cubic_mm_per_gram >= space(@carton.outside_mm)
  claim result == @grams() or (result - 1) * cubic_mm_per_gram < space(@carton.outside_mm)

  max(@grams(), @carton.bulk_grams(cubic_mm_per_gram))
}

pub data FitsNoBox { sku: Name }

pub spec fn packed(parcels: [Parcel], wanted: Item) -> Int {
  parcels.sum(parcel => parcel.items.count(item => item == wanted))
}

pub spec fn ordered(lines: [Line], wanted: Item) -> Int {
  lines.sum(line => if line.item == wanted { line.quantity } else { 0 })
}

spec fn Parcel.is_too_full_for(self, item: Item, cartons: [Carton]) -> Bool {
  every carton in cartons { not carton.has_room_for(@items + [item]) }
}

// No item could have gone into an earlier parcel, so no box is paid for while another has room.
pub spec fn is_first_fit(parcels: [Parcel], cartons: [Carton]) -> Bool {
  every later in 0..parcels.size {
    every earlier in 0..later {
      every item in parcels[later].items { parcels[earlier].is_too_full_for(item, cartons) }
    }
  }
}

proof fn stays_too_full(parcel: Parcel, fuller: Parcel, added: Item, cartons: [Carton]) {
  require fuller.items == parcel.items + [added]
  claim every item: Item {
    if parcel.is_too_full_for(item, cartons) { fuller.is_too_full_for(item, cartons) }
  }

  prove every item: Item {
    every carton in cartons {
      if carton.has_room_for(fuller.items + [item]) { carton.has_room_for(parcel.items + [item]) }
    }
  } by {
    arrangement.fuller_has_less_room(
      shapes(parcel.items),
      added.sides_mm,
      item.sides_mm,
      carton.inside_mm,
    )
  }
}

// Takes the heaviest items first, and adds each to the first parcel that a box can still hold.
pub fn pack(lines: [Line], cartons: [Carton]) -> List<Parcel> fails FitsNoBox {
  // Every ordered item goes into exactly one box, and nothing else does.
  claim if succeeds {
    every item: Item { packed(result, item) == ordered(lines, item) }
  }

  claim if succeeds {
    every parcel in result { parcel.is_in_smallest(cartons) }
  }

  claim if succeeds { is_first_fit(result, cartons) }

  // An order is only refused for an item that no box holds by itself, and that's the one it names.
  claim if fails FitsNoBox { sku } {
    any line in lines {
      line.quantity > 0 and line.item.sku == sku and line.item.fits_none_of(cartons)
    }
  }

  heaviest_first = lines.sorted_by(line => line.rank())
  var parcels = List<Parcel>(), loads = List<Load>(), first_open: Size = 0
  for at, line in heaviest_first {
    // A parcel that had no room for an item has none for another of the same.
    if at > 0 and line.item != heaviest_first[at - 1].item { first_open = 0 }
    for placed in 0..line.quantity {
      invariant every item: Item {
        packed(parcels, item)
          == ordered(heaviest_first[..at], item) + if item == line.item { placed } else { 0 }
      }

      first_open = place(edit parcels, edit loads, line.item, cartons, first_open)
    }
  }

  parcels
}

fn Carton.holds_alone(self, item: Item) -> Bool {
  @empty_grams + item.grams <= @max_grams and arrangement.fits_alone(item.sides_mm, @inside_mm)
}

// Returns the item that `pack` would refuse these lines for, without packing them.
pub fn first_misfit(lines: [Line], cartons: [Carton]) -> Name? {
  claim if result is some(sku) {
    any line in lines {
      line.quantity > 0 and line.item.sku == sku and line.item.fits_none_of(cartons)
    }
  }

  misfits = lines.filter(
    line => line.quantity > 0 and not cartons.any(carton => carton.holds_alone(line.item))
  )
  misfits.min_by(line => line.rank())?.item.sku
}

spec fn are_loads_of(loads: [Load], parcels: [Parcel], cartons: [Carton]) -> Bool {
  loads.size == parcels.size and every at, load in loads { load.is_of(parcels[at].items, cartons) }
}

// Adds the item to a parcel from `first_open` on, or to a new one, and returns that one's position.
fn place(
  edit parcels: List<Parcel>,
  edit loads: List<Load>,
  item: Item,
  cartons: [Carton],
  first_open: Size,
) -> Size {
  proved require are_loads_of(loads, parcels, cartons)
  proved require is_first_fit(parcels, cartons)
  proved require first_open <= parcels.size
    and every at in 0..first_open { parcels[at].is_too_full_for(item, cartons) }
  claim are_loads_of(loads, parcels, cartons)
  claim is_first_fit(parcels, cartons)
  claim if succeeds {
    result < parcels.size and every at in 0..result { parcels[at].is_too_full_for(item, cartons) }
  }

  claim if succeeds {
    every other: Item {
      packed(parcels, other) == packed(old parcels, other) + if other == item { 1 } else { 0 }
    }
  }

  claim if every parcel in old parcels { parcel.is_in_smallest(cartons) } {
    every parcel in parcels { parcel.is_in_smallest(cartons) }
  }

  claim if fails FitsNoBox { sku } { sku == item.sku and item.fits_none_of(cartons) }

  for at in first_open..parcels.size {
    spec before = parcels[at]
    if parcels[at].add(edit loads[at], item, cartons) {
      proof stays_too_full(before, parcels[at], item, cartons)
      return at
    }
  }

  (parcel, load) = boxed(item, cartons) else fail FitsNoBox { sku: item.sku }
  parcels.push(parcel)
  loads.push(load)
  parcels.size - 1
}
