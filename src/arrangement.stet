// Where things can lie in a box.

pub type Millimeters = Int where 1 <= it <= 10_000
pub type Sides = [Millimeters; 3]

// Whether these are the same three sides, in any order.
pub spec fn is_turn_of(turned: Sides, sides: Sides) -> Bool {
  has_sides(turned, sides[0], sides[1], sides[2])
    or has_sides(turned, sides[0], sides[2], sides[1])
    or has_sides(turned, sides[1], sides[0], sides[2])
    or has_sides(turned, sides[1], sides[2], sides[0])
    or has_sides(turned, sides[2], sides[0], sides[1])
    or has_sides(turned, sides[2], sides[1], sides[0])
}

spec fn has_sides(sides: Sides, length: Int, width: Int, height: Int) -> Bool {
  sides[0] == length and sides[1] == width and sides[2] == height
}

// The space that one item takes up, measured from a corner of the box.
spec data Spot { left: Int, front: Int, bottom: Int, sides: Sides }

spec fn Spot.right(self) -> Int { @left + @sides[0] }
spec fn Spot.back(self) -> Int { @front + @sides[1] }
spec fn Spot.top(self) -> Int { @bottom + @sides[2] }

spec fn Spot.is_inside(self, room: Sides) -> Bool {
  0 <= @left
    and 0 <= @front
    and 0 <= @bottom
    and @right() <= room[0]
    and @back() <= room[1]
    and @top() <= room[2]
}

spec fn Spot.overlaps(self, other: Spot) -> Bool {
  @left < other.right()
    and other.left < @right()
    and @front < other.back()
    and other.front < @back()
    and @bottom < other.top()
    and other.bottom < @top()
}

// `room` is the inside of the box, whichever way up it stands.
spec data Arrangement { room: Sides, spots: List<Spot> }

spec fn Arrangement.is_of(self, items: [Sides]) -> Bool {
  @spots.size == items.size
    and (every at, spot in @spots { is_turn_of(spot.sides, items[at]) and spot.is_inside(@room) })
    and every later in 0..@spots.size {
      every earlier in 0..later { not @spots[earlier].overlaps(@spots[later]) }
    }
}

// Whether the items can all lie in the box, square to its walls and without overlapping.
pub spec fn is_possible(items: [Sides], inside: Sides) -> Bool {
  opaque
  any arranged: Arrangement { is_turn_of(arranged.room, inside) and arranged.is_of(items) }
}
