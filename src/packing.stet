// Packs one backer's items into the standard boxes.
import json { Json }
import ./units { Grams, Name }

pub type Millimeters = Int where 1 <= it <= 10_000
pub type Sides = [Millimeters; 3]

pub data Item is Json { sku: Name, grams: Grams, sides_mm: Sides }

// `max_grams` includes the box's own weight.
pub data Carton is Json {
  name: Name,
  empty_grams: Grams,
  max_grams: Grams,
  inside_mm: Sides,
  outside_mm: Sides,
}

pub type Quantity = Int where 0 <= it <= 10_000

pub data Line { item: Item, quantity: Quantity }

// In cubic millimeters.
pub fn volume(sides: Sides) -> Int { sides[0] * sides[1] * sides[2] }

// Whether the item goes into the box when it's turned the best way.
fn fits_through(item: Sides, inside: Sides) -> Bool {
  (needed, room) = (item.sorted(), inside.sorted())
  needed[0] <= room[0] and needed[1] <= room[1] and needed[2] <= room[2]
}

fn Carton.holds(self, items: [Item]) -> Bool {
  @empty_grams + items.sum(item => item.grams) <= @max_grams
    and items.sum(item => volume(item.sides_mm)) <= volume(@inside_mm)
    and items.all(item => fits_through(item.sides_mm, @inside_mm))
}

pub type Parcel { pub readonly carton: Carton, pub readonly items: List<Item> }
  claim not @items.is_empty()

  // No box is over its weight limit.
  claim @carton.empty_grams + @items.sum(item => item.grams) <= @carton.max_grams

// Puts the items into the smallest box that holds them all. The one that's listed first wins a tie.
fn boxed(items: [Item], cartons: [Carton]) -> Parcel? {
  proved require not items.is_empty()
  claim (result is none) == cartons.all(carton => not carton.holds(items))
  claim if result is some(parcel) { parcel.items == items and cartons.has(parcel.carton) }

  suitable = cartons.filter(carton => carton.holds(items))
  Parcel { carton: try suitable.min_by(carton => volume(carton.outside_mm)), items }
}

pub fn Parcel.grams(self) -> Grams { @carton.empty_grams + @items.sum(item => item.grams) }

// What the carrier charges for: the parcel's weight, or its bulk if that counts for more.
pub fn Parcel.billable_grams(self, cubic_mm_per_gram: Int) -> Int {
  proved require cubic_mm_per_gram >= 1
  claim result >= @grams() and result * cubic_mm_per_gram >= volume(@carton.outside_mm)
  claim result == @grams() or (result - 1) * cubic_mm_per_gram < volume(@carton.outside_mm)

  max(@grams(), volume(@carton.outside_mm).ceil_div(cubic_mm_per_gram))
}

pub data FitsNoBox { sku: Name }

spec fn packed(parcels: [Parcel], wanted: Item) -> Int {
  parcels.sum(parcel => parcel.items.count(item => item == wanted))
}

spec fn ordered(lines: [Line], wanted: Item) -> Int {
  lines.sum(line => if line.item == wanted { line.quantity } else { 0 })
}

// Takes the heaviest items first, and adds each to the first parcel that a box can still hold.
pub fn pack(lines: [Line], cartons: [Carton]) -> List<Parcel> fails FitsNoBox {
  // Every ordered item goes into exactly one box, and nothing else does.
  claim if succeeds {
    every item: Item { packed(result, item) == ordered(lines, item) }
  }

  claim if succeeds {
    every parcel in result { cartons.has(parcel.carton) }
  }

  // An order is only refused for an item that no box holds by itself.
  claim if fails {
    any line in lines {
      line.quantity > 0 and cartons.all(carton => not carton.holds([line.item]))
    }
  }

  heaviest_first = lines.sorted_by(line => (-line.item.grams, line.item.sku[..]))
  var parcels = List<Parcel>()
  for at, line in heaviest_first {
    // A parcel that had no room for one of this line's items has none for the next.
    var first_open: Size = 0
    for placed in 0..line.quantity {
      invariant every item: Item {
        packed(parcels, item)
          == ordered(heaviest_first[..at], item) + if item == line.item { placed } else { 0 }
      }

      first_open = place(edit parcels, line.item, cartons, first_open)
    }
  }

  parcels
}

// Adds the item to a parcel from `first_open` on, or to a new one, and returns that one's position.
fn place(edit parcels: List<Parcel>, item: Item, cartons: [Carton], first_open: Size) -> Size {
  claim if succeeds {
    every other: Item {
      packed(parcels, other) == packed(old parcels, other) + if other == item { 1 } else { 0 }
    }
  }

  claim if every parcel in old parcels { cartons.has(parcel.carton) } {
    every parcel in parcels { cartons.has(parcel.carton) }
  }

  claim if fails { cartons.all(carton => not carton.holds([item])) }

  for at in first_open..parcels.size {
    if boxed(parcels[at].items + [item], cartons) is some(fuller) {
      parcels[at] = fuller
      return at
    }
  }

  parcels.push(boxed([item], cartons) else fail FitsNoBox { sku: item.sku })
  parcels.size - 1
}
