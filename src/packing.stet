// Packs one backer's items into the standard boxes.
import json { Json }
import ./units { Grams, Name }

pub type Millimeters = Int where 1 <= it <= 10_000
pub type Sides = [Millimeters; 3]

pub data Item is Json { sku: Name, grams: Grams, sides_mm: Sides }

// `max_grams` includes the box's own weight.
pub data Carton is Json {
  name: Name,
  empty_grams: Grams,
  max_grams: Grams,
  inside_mm: Sides,
  outside_mm: Sides,
}

pub type Quantity = Int where 0 <= it <= 10_000

pub data Line { item: Item, quantity: Quantity }

// In cubic millimeters.
pub fn volume(sides: Sides) -> Int { sides[0] * sides[1] * sides[2] }

// Whether the item goes into the box when it's turned the best way.
fn fits_through(item: Sides, inside: Sides) -> Bool {
  claim result == fits_some_way(item, inside)

  (needed, room) = (item.sorted(), inside.sorted())
  needed[0] <= room[0] and needed[1] <= room[1] and needed[2] <= room[2]
}

spec fn fits_some_way(item: Sides, inside: Sides) -> Bool {
  fits_as(item[0], item[1], item[2], inside)
    or fits_as(item[0], item[2], item[1], inside)
    or fits_as(item[1], item[0], item[2], inside)
    or fits_as(item[1], item[2], item[0], inside)
    or fits_as(item[2], item[0], item[1], inside)
    or fits_as(item[2], item[1], item[0], inside)
}

spec fn fits_as(length: Int, width: Int, height: Int, inside: Sides) -> Bool {
  length <= inside[0] and width <= inside[1] and height <= inside[2]
}

// The rule for what a box holds. The claims use this, so that they don't share a slip in `holds`.
pub spec fn Carton.has_room_for(self, items: [Item]) -> Bool {
  @weight_with(items) <= @max_grams
    and items.sum(item => space(item.sides_mm)) <= space(@inside_mm)
    and every item in items { fits_some_way(item.sides_mm, @inside_mm) }
}

spec fn Carton.weight_with(self, items: [Item]) -> Int {
  @empty_grams + items.sum(item => item.grams)
}

spec fn space(sides: Sides) -> Int { sides[0] * sides[1] * sides[2] }

fn Carton.holds(self, items: [Item]) -> Bool {
  claim result == @has_room_for(items)

  @empty_grams + items.sum(item => item.grams) <= @max_grams
    and items.sum(item => volume(item.sides_mm)) <= volume(@inside_mm)
    and items.all(item => fits_through(item.sides_mm, @inside_mm))
}

pub type Parcel { pub readonly carton: Carton, pub readonly items: List<Item> }
  claim not @items.is_empty()

  // No box is over its weight limit.
  claim @carton.empty_grams + @items.sum(item => item.grams) <= @carton.max_grams
  claim @carton.has_room_for(@items)

// Whether it's in one of these boxes, and no smaller one would do.
pub spec fn Parcel.is_in_smallest(self, cartons: [Carton]) -> Bool {
  cartons.has(@carton) and every other in cartons {
    if other.has_room_for(@items) { space(@carton.outside_mm) <= space(other.outside_mm) }
  }
}

pub spec fn Item.fits_none_of(self, cartons: [Carton]) -> Bool {
  every carton in cartons { not carton.has_room_for([self]) }
}

// Puts the items into the smallest box that holds them all. The one that's listed first wins a tie.
fn boxed(items: [Item], cartons: [Carton]) -> Parcel? {
  proved require not items.is_empty()
  claim (result is none) == every carton in cartons { not carton.has_room_for(items) }
  claim if result is some(parcel) { parcel.items == items and parcel.is_in_smallest(cartons) }

  suitable = cartons.filter(carton => carton.holds(items))
  Parcel { carton: try suitable.min_by(carton => volume(carton.outside_mm)), items }
}

pub fn Parcel.grams(self) -> Grams {
  claim result == @carton.weight_with(@items)

  @carton.empty_grams + @items.sum(item => item.grams)
}

// What the carrier charges for: the parcel's weight, or its bulk if that counts for more.
pub fn Parcel.billable_grams(self, cubic_mm_per_gram: Int) -> Int {
  proved require cubic_mm_per_gram >= 1
  claim result >= @grams() and result * cubic_mm_per_gram >= space(@carton.outside_mm)
  claim result == @grams() or (result - 1) * cubic_mm_per_gram < space(@carton.outside_mm)

  max(@grams(), volume(@carton.outside_mm).ceil_div(cubic_mm_per_gram))
}

pub data FitsNoBox { sku: Name }

pub spec fn packed(parcels: [Parcel], wanted: Item) -> Int {
  parcels.sum(parcel => parcel.items.count(item => item == wanted))
}

pub spec fn ordered(lines: [Line], wanted: Item) -> Int {
  lines.sum(line => if line.item == wanted { line.quantity } else { 0 })
}

spec fn Parcel.is_too_full_for(self, item: Item, cartons: [Carton]) -> Bool {
  every carton in cartons { not carton.has_room_for(@items + [item]) }
}

// No item could have gone into an earlier parcel, so no box is paid for while another has room.
pub spec fn is_first_fit(parcels: [Parcel], cartons: [Carton]) -> Bool {
  every later in 0..parcels.size {
    every earlier in 0..later {
      every item in parcels[later].items { parcels[earlier].is_too_full_for(item, cartons) }
    }
  }
}

proof fn stays_too_full(parcel: Parcel, fuller: Parcel, added: Item, cartons: [Carton]) {
  require fuller.items == parcel.items + [added]
  claim every item: Item {
    if parcel.is_too_full_for(item, cartons) { fuller.is_too_full_for(item, cartons) }
  }
}

// Takes the heaviest items first, and adds each to the first parcel that a box can still hold.
pub fn pack(lines: [Line], cartons: [Carton]) -> List<Parcel> fails FitsNoBox {
  // Every ordered item goes into exactly one box, and nothing else does.
  claim if succeeds {
    every item: Item { packed(result, item) == ordered(lines, item) }
  }

  claim if succeeds {
    every parcel in result { parcel.is_in_smallest(cartons) }
  }

  claim if succeeds { is_first_fit(result, cartons) }

  // An order is only refused for an item that no box holds by itself, and that's the one it names.
  claim if fails FitsNoBox { sku } {
    any line in lines {
      line.quantity > 0 and line.item.sku == sku and line.item.fits_none_of(cartons)
    }
  }

  heaviest_first = lines.sorted_by(line => (-line.item.grams, line.item.sku[..]))
  var parcels = List<Parcel>()
  for at, line in heaviest_first {
    // A parcel that had no room for one of this line's items has none for the next.
    var first_open: Size = 0
    for placed in 0..line.quantity {
      invariant every item: Item {
        packed(parcels, item)
          == ordered(heaviest_first[..at], item) + if item == line.item { placed } else { 0 }
      }

      first_open = place(edit parcels, line.item, cartons, first_open)
    }
  }

  parcels
}

// Adds the item to a parcel from `first_open` on, or to a new one, and returns that one's position.
fn place(edit parcels: List<Parcel>, item: Item, cartons: [Carton], first_open: Size) -> Size {
  proved require is_first_fit(parcels, cartons)
  proved require first_open <= parcels.size
    and every at in 0..first_open { parcels[at].is_too_full_for(item, cartons) }
  claim is_first_fit(parcels, cartons)
  claim if succeeds {
    result < parcels.size and every at in 0..result { parcels[at].is_too_full_for(item, cartons) }
  }

  claim if succeeds {
    every other: Item {
      packed(parcels, other) == packed(old parcels, other) + if other == item { 1 } else { 0 }
    }
  }

  claim if every parcel in old parcels { parcel.is_in_smallest(cartons) } {
    every parcel in parcels { parcel.is_in_smallest(cartons) }
  }

  claim if fails FitsNoBox { sku } { sku == item.sku and item.fits_none_of(cartons) }

  for at in first_open..parcels.size {
    invariant every earlier in 0..at { parcels[earlier].is_too_full_for(item, cartons) }

    if boxed(parcels[at].items + [item], cartons) is some(fuller) {
      proof stays_too_full(parcels[at], fuller, item, cartons)
      parcels[at] = fuller
      return at
    }
  }

  parcels.push(boxed([item], cartons) else fail FitsNoBox { sku: item.sku })
  parcels.size - 1
}
