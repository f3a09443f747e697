// Packs one backer's items into the standard boxes.
import json { Json }
import ./arrangement { Sides }
import ./units { Grams, Name }

pub data Item is Json { sku: Name, grams: Grams, sides_mm: Sides }

// `max_grams` includes the box's own weight.
pub data Carton is Json {
  name: Name,
  empty_grams: Grams,
  max_grams: Grams,
  inside_mm: Sides,
  outside_mm: Sides,
}

pub type Quantity = Int where 0 <= it <= 10_000

pub data Line { item: Item, quantity: Quantity }

// In cubic millimeters.
pub fn volume(sides: Sides) -> Int { sides[0] * sides[1] * sides[2] }

// Whether the item goes into the box when it's turned the best way.
fn fits_through(item: Sides, inside: Sides) -> Bool {
  claim result == fits_some_way(item, inside)

  (needed, room) = (item.sorted(), inside.sorted())
  needed[0] <= room[0] and needed[1] <= room[1] and needed[2] <= room[2]
}

spec fn fits_some_way(item: Sides, inside: Sides) -> Bool {
  fits_as(item[0], item[1], item[2], inside)
    or fits_as(item[0], item[2], item[1], inside)
    or fits_as(item[1], item[0], item[2], inside)
    or fits_as(item[1], item[2], item[0], inside)
    or fits_as(item[2], item[0], item[1], inside)
    or fits_as(item[2], item[1], item[0], inside)
}

spec fn fits_as(length: Int, width: Int, height: Int, inside: Sides) -> Bool {
  length <= inside[0] and width <= inside[1] and height <= inside[2]
}

// The rule for what a box holds. The claims use this, so that they don't share a slip in `holds`.
pub spec fn Carton.has_room_for(self, items: [Item]) -> Bool {
  @weight_with(items) <= @max_grams
    and items.sum(item => space(item.sides_mm)) <= space(@inside_mm)
    and every item in items { fits_some_way(item.sides_mm, @inside_mm) }
}

spec fn Carton.weight_with(self, items: [Item]) -> Int {
  @empty_grams + items.sum(item => item.grams)
}

spec fn space(sides: Sides) -> Int { sides[0] * sides[1] * sides[2] }

// All that decides which boxes hold some items, so that adding one needn't go through the others.
// `sides` is the least that a box's shortest, middle and longest sides can be.
data Load { grams: Int = 0, volume: Int = 0, sides: Sides = [1, 1, 1] }

spec fn Load.is_of(self, items: [Item]) -> Bool {
  @grams == items.sum(item => item.grams)
    and @volume == items.sum(item => space(item.sides_mm))
    and @sides[0] <= @sides[1] <= @sides[2]
    and every inside: Sides {
      fits_some_way(@sides, inside) == every item in items { fits_some_way(item.sides_mm, inside) }
    }
}

fn Load.plus(self, item: Item, items: ProofOnly<List<Item>>) -> Load {
  proved require @is_of(items)
  claim result.is_of(items + [item])

  needed = item.sides_mm.sorted()
  Load {
    grams: @grams + item.grams,
    volume: @volume + volume(item.sides_mm),
    sides: [max(@sides[0], needed[0]), max(@sides[1], needed[1]), max(@sides[2], needed[2])],
  }
}

fn Carton.holds(self, load: Load) -> Bool {
  @empty_grams + load.grams <= @max_grams
    and load.volume <= volume(@inside_mm)
    and fits_through(load.sides, @inside_mm)
}

pub type Parcel { pub readonly carton: Carton, pub readonly items: List<Item>, load: Load }
  claim not @items.is_empty()
  claim @load.is_of(@items)

  // No box is over its weight limit.
  claim @carton.empty_grams + @items.sum(item => item.grams) <= @carton.max_grams
  claim @carton.has_room_for(@items)

  // It can really be packed.
  claim arrangement.is_possible(@items.map(item => item.sides_mm), @carton.inside_mm)

// Whether it's in one of these boxes, and no smaller one would do.
pub spec fn Parcel.is_in_smallest(self, cartons: [Carton]) -> Bool {
  cartons.has(@carton) and every other in cartons {
    if other.has_room_for(@items) { space(@carton.outside_mm) <= space(other.outside_mm) }
  }
}

pub spec fn Item.fits_none_of(self, cartons: [Carton]) -> Bool {
  every carton in cartons { not carton.has_room_for([self]) }
}

// The one that's listed first wins a tie.
fn smallest_for(load: Load, cartons: [Carton], items: ProofOnly<List<Item>>) -> Carton? {
  proved require load.is_of(items)
  claim (result is none) == every carton in cartons { not carton.has_room_for(items) }
  claim if result is some(carton) {
    cartons.has(carton) and carton.has_room_for(items) and every other in cartons {
      if other.has_room_for(items) { space(carton.outside_mm) <= space(other.outside_mm) }
    }
  }

  cartons.filter(carton => carton.holds(load)).min_by(carton => volume(carton.outside_mm))
}

fn boxed(item: Item, cartons: [Carton]) -> Parcel? {
  claim (result is none) == item.fits_none_of(cartons)
  claim if result is some(parcel) { parcel.items == [item] and parcel.is_in_smallest(cartons) }

  load = Load {}.plus(item, proof_only([]))
  Parcel { carton: try smallest_for(load, cartons, proof_only([item])), items: [item], load }
}

// Returns false if no box holds the item as well.
fn Parcel.add(edit self, item: Item, cartons: [Carton]) -> Bool {
  claim result == not (old self).is_too_full_for(item, cartons)
  claim if result {
    @items == old @items + [item] and @is_in_smallest(cartons)
  } else {
    self == old self
  }

  load = @load.plus(item, proof_only(@items))
  @carton = smallest_for(load, cartons, proof_only(@items + [item])) else return false
  @items.push(item)
  @load = load
  true
}

pub fn Parcel.grams(self) -> Grams {
  claim result == @carton.weight_with(@items)

  @carton.empty_grams + @load.grams
}

// What the carrier charges for: the parcel's weight, or its bulk if that counts for more.
pub fn Parcel.billable_grams(self, cubic_mm_per_gram: Int) -> Int {
  proved require cubic_mm_per_gram >= 1
  claim result >= @grams() and result * cubic_mm_per_gram >= space(@carton.outside_mm)
  claim result == @grams() or (result - 1) * cubic_mm_per_gram < space(@carton.outside_mm)

  max(@grams(), volume(@carton.outside_mm).ceil_div(cubic_mm_per_gram))
}

pub data FitsNoBox { sku: Name }

pub spec fn packed(parcels: [Parcel], wanted: Item) -> Int {
  parcels.sum(parcel => parcel.items.count(item => item == wanted))
}

pub spec fn ordered(lines: [Line], wanted: Item) -> Int {
  lines.sum(line => if line.item == wanted { line.quantity } else { 0 })
}

spec fn Parcel.is_too_full_for(self, item: Item, cartons: [Carton]) -> Bool {
  every carton in cartons { not carton.has_room_for(@items + [item]) }
}

// No item could have gone into an earlier parcel, so no box is paid for while another has room.
pub spec fn is_first_fit(parcels: [Parcel], cartons: [Carton]) -> Bool {
  every later in 0..parcels.size {
    every earlier in 0..later {
      every item in parcels[later].items { parcels[earlier].is_too_full_for(item, cartons) }
    }
  }
}

proof fn stays_too_full(parcel: Parcel, fuller: Parcel, added: Item, cartons: [Carton]) {
  require fuller.items == parcel.items + [added]
  claim every item: Item {
    if parcel.is_too_full_for(item, cartons) { fuller.is_too_full_for(item, cartons) }
  }
}

// Takes the heaviest items first, and adds each to the first parcel that a box can still hold.
pub fn pack(lines: [Line], cartons: [Carton]) -> List<Parcel> fails FitsNoBox {
  // Every ordered item goes into exactly one box, and nothing else does.
  claim if succeeds {
    every item: Item { packed(result, item) == ordered(lines, item) }
  }

  claim if succeeds {
    every parcel in result { parcel.is_in_smallest(cartons) }
  }

  claim if succeeds { is_first_fit(result, cartons) }

  // An order is only refused for an item that no box holds by itself, and that's the one it names.
  claim if fails FitsNoBox { sku } {
    any line in lines {
      line.quantity > 0 and line.item.sku == sku and line.item.fits_none_of(cartons)
    }
  }

  heaviest_first = lines.sorted_by(line => (-line.item.grams, line.item.sku[..]))
  var parcels = List<Parcel>(), first_open: Size = 0
  for at, line in heaviest_first {
    // A parcel that had no room for an item has none for another of the same.
    if at > 0 and line.item != heaviest_first[at - 1].item { first_open = 0 }
    for placed in 0..line.quantity {
      invariant every item: Item {
        packed(parcels, item)
          == ordered(heaviest_first[..at], item) + if item == line.item { placed } else { 0 }
      }

      first_open = place(edit parcels, line.item, cartons, first_open)
    }
  }

  parcels
}

// Adds the item to a parcel from `first_open` on, or to a new one, and returns that one's position.
fn place(edit parcels: List<Parcel>, item: Item, cartons: [Carton], first_open: Size) -> Size {
  proved require is_first_fit(parcels, cartons)
  proved require first_open <= parcels.size
    and every at in 0..first_open { parcels[at].is_too_full_for(item, cartons) }
  claim is_first_fit(parcels, cartons)
  claim if succeeds {
    result < parcels.size and every at in 0..result { parcels[at].is_too_full_for(item, cartons) }
  }

  claim if succeeds {
    every other: Item {
      packed(parcels, other) == packed(old parcels, other) + if other == item { 1 } else { 0 }
    }
  }

  claim if every parcel in old parcels { parcel.is_in_smallest(cartons) } {
    every parcel in parcels { parcel.is_in_smallest(cartons) }
  }

  claim if fails FitsNoBox { sku } { sku == item.sku and item.fits_none_of(cartons) }

  for at in first_open..parcels.size {
    spec before = parcels[at]
    if parcels[at].add(item, cartons) {
      proof stays_too_full(before, parcels[at], item, cartons)
      return at
    }
  }

  parcels.push(boxed(item, cartons) else fail FitsNoBox { sku: item.sku })
  parcels.size - 1
}
