// Lays items out in a box, in rows and layers, and proves that they really can lie that way.

pub type Millimeters = Int where 1 <= it <= 10_000
pub type Sides = [Millimeters; 3]

// ## What's possible, by any rule

// Whether these are the same three sides, in any order.
pub spec fn is_turn_of(turned: Sides, sides: Sides) -> Bool {
  has_sides(turned, sides[0], sides[1], sides[2])
    or has_sides(turned, sides[0], sides[2], sides[1])
    or has_sides(turned, sides[1], sides[0], sides[2])
    or has_sides(turned, sides[1], sides[2], sides[0])
    or has_sides(turned, sides[2], sides[0], sides[1])
    or has_sides(turned, sides[2], sides[1], sides[0])
}

spec fn has_sides(sides: Sides, length: Int, width: Int, height: Int) -> Bool {
  sides[0] == length and sides[1] == width and sides[2] == height
}

// The space that one item takes up, measured from a corner of the box.
spec data Spot { left: Int, front: Int, bottom: Int, sides: Sides }

spec fn Spot.right(self) -> Int { @left + @sides[0] }
spec fn Spot.back(self) -> Int { @front + @sides[1] }
spec fn Spot.top(self) -> Int { @bottom + @sides[2] }

spec fn Spot.is_inside(self, room: Sides) -> Bool {
  0 <= @left
    and 0 <= @front
    and 0 <= @bottom
    and @right() <= room[0]
    and @back() <= room[1]
    and @top() <= room[2]
}

spec fn Spot.overlaps(self, other: Spot) -> Bool {
  @left < other.right()
    and other.left < @right()
    and @front < other.back()
    and other.front < @back()
    and @bottom < other.top()
    and other.bottom < @top()
}

// `room` is the inside of the box, whichever way up it stands.
spec data Arrangement { room: Sides, spots: List<Spot> }

spec fn Arrangement.is_of(self, items: [Sides]) -> Bool {
  @spots.size == items.size
    and (every at, spot in @spots { is_turn_of(spot.sides, items[at]) and spot.is_inside(@room) })
    and every later in 0..@spots.size {
      every earlier in 0..later { not @spots[earlier].overlaps(@spots[later]) }
    }
}

// Whether the items can all lie in the box, square to its walls and without overlapping.
pub spec fn is_possible(items: [Sides], inside: Sides) -> Bool {
  opaque
  any arranged: Arrangement { is_turn_of(arranged.room, inside) and arranged.is_of(items) }
}

// Whether one item goes into the box when it's turned the best way.
pub spec fn fits_some_way(item: Sides, inside: Sides) -> Bool {
  fits_as(item[0], item[1], item[2], inside)
    or fits_as(item[0], item[2], item[1], inside)
    or fits_as(item[1], item[0], item[2], inside)
    or fits_as(item[1], item[2], item[0], inside)
    or fits_as(item[2], item[0], item[1], inside)
    or fits_as(item[2], item[1], item[0], inside)
}

spec fn fits_as(length: Int, width: Int, height: Int, inside: Sides) -> Bool {
  length <= inside[0] and width <= inside[1] and height <= inside[2]
}

// ## The rule of rows and layers

type Offset = Int where 0 <= it <= 10_000

// How far a box has been filled. Only its last row and its top layer can take more, so adding an
// item needn't go through the others. `room` is the inside from left to right, from front to back
// and from bottom to top.
pub data Layout {
  room: Sides,
  row_end: Offset = 0,
  row_front: Offset = 0,
  row_back: Offset = 0,
  layer_bottom: Offset = 0,
  layer_top: Offset = 0,
}

// The six ways that a box can stand.
pub fn turns(sides: Sides) -> [Sides; 6] {
  claim every turned: Sides { result.has(turned) == is_turn_of(turned, sides) }

  (a, b, c) = (sides[0], sides[1], sides[2])
  [[a, b, c], [a, c, b], [b, a, c], [b, c, a], [c, a, b], [c, b, a]]
}

fn longest_first(sides: Sides) -> Sides {
  claim is_turn_of(result, sides) and result[0] >= result[1] >= result[2]

  (longer, shorter) = (max(sides[0], sides[1]), min(sides[0], sides[1]))
  [max(longer, sides[2]), max(shorter, min(longer, sides[2])), min(shorter, sides[2])]
}

pub fn fits_alone(item: Sides, inside: Sides) -> Bool {
  claim result == fits_some_way(item, inside)

  (flat, room) = (longest_first(item), longest_first(inside))
  flat[0] <= room[0] and flat[1] <= room[1] and flat[2] <= room[2]
}

fn Layout.next_row(self) -> Layout { Layout { ..self, row_end: 0, row_front: @row_back } }

fn Layout.next_layer(self) -> Layout {
  Layout { room: @room, layer_bottom: @layer_top, layer_top: @layer_top }
}

// Returns none if the item would stick out of the box.
fn Layout.at_end_of_row(self, item: Sides) -> Layout? {
  (right, back, top) = (@row_end + item[0], @row_front + item[1], @layer_bottom + item[2])
  if right > @room[0] or back > @room[1] or top > @room[2] { return none }
  Layout { ..self, row_end: right, row_back: max(@row_back, back), layer_top: max(@layer_top, top) }
}

// The item lies flat, with its longest side along the row.
pub fn Layout.plus(self, item: Sides) -> Layout? {
  flat = longest_first(item)
  @at_end_of_row(flat) else @next_row().at_end_of_row(flat) else @next_layer().at_end_of_row(flat)
}

pub spec fn laid_out(items: [Sides], room: Sides) -> Layout? {
  claim if result is some(layout) { layout.room == room }

  last = items.last() else return Layout { room }
  (try laid_out(items[..items.size - 1], room)).plus(last)
}

// Whether the rule finds a place for each item, in this order.
pub spec fn fits_in_rows(items: [Sides], inside: Sides) -> Bool {
  any room: Sides {
    is_turn_of(room, inside) and laid_out(items, room) is not none
  }
}

// ## What the rule guarantees

// It never accepts what's impossible.
pub proof fn rows_are_possible(items: [Sides], inside: Sides) {
  require fits_in_rows(items, inside)
  claim is_possible(items, inside)

  prove every room: Sides {
    if is_turn_of(room, inside) and laid_out(items, room) is not none { is_possible(items, inside) }
  } by {
    rows_dont_overlap(items, room)
  }
}

// It takes any single item that fits.
pub proof fn one_item_fits(item: Sides, inside: Sides) {
  claim fits_in_rows([item], inside) == fits_some_way(item, inside)

  prove (laid_out([item], longest_first(inside)) is not none) == fits_some_way(item, inside)
}

// Adding one item never makes room for another.
pub proof fn fuller_has_less_room(items: [Sides], added: Sides, item: Sides, inside: Sides) {
  require fits_in_rows(items + [added] + [item], inside)
  claim fits_in_rows(items + [item], inside)
}

spec fn spots_in_rows(items: [Sides], room: Sides) -> [Spot] {
  last = items.last() else return []
  layout = laid_out(items, room) else return []
  flat = longest_first(last)
  left = layout.row_end - flat[0]
  spots_in_rows(items[..items.size - 1], room)
    + [Spot { left, front: layout.row_front, bottom: layout.layer_bottom, sides: flat }]
}

// Whether it's in a lower layer, in an earlier row of the top one, or in the last row.
spec fn Layout.has_passed(self, spot: Spot) -> Bool {
  spot.top() <= @layer_bottom
    or (spot.top() <= @layer_top and spot.back() <= @row_front)
    or (spot.top() <= @layer_top and spot.back() <= @row_back and spot.right() <= @row_end)
}

proof fn rows_dont_overlap(items: [Sides], room: Sides) {
  claim if laid_out(items, room) is some(layout) {
    Arrangement { room, spots: spots_in_rows(items, room) }.is_of(items)
      and layout.row_front <= layout.row_back
      and layout.layer_bottom <= layout.layer_top
      and every spot in spots_in_rows(items, room) { layout.has_passed(spot) }
  }

  if items.size > 0 { rows_dont_overlap(items[..items.size - 1], room) }
}
