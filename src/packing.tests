import ./samples { dice, game, large, mat, plush, small }

fn contents(lines: [(Item, Quantity)]) -> List<Text> {
  order = lines.map(((item, quantity)) => Line { item, quantity })
  pack(order, Rules { cartons: [large, small] }).map(parcel => {
    "{parcel.carton.name}: {parcel.items.map(item => item.sku).join(" ")}"
  })
}

test "an order goes into the smallest box that holds it" {
  expect contents([(dice, 2)]) == ["small: dice dice"]
  expect contents([(dice, 1), (game, 1)]) == ["large: game dice"]
  expect contents([(mat, 0)]).is_empty()
}

test "a box is filled to its weight limit and no further" {
  expect contents([(game, 2), (dice, 1)]) == ["large: game game dice"]
  expect contents([(game, 2), (dice, 2)]) == ["large: game game dice", "small: dice"]
  expect contents([(dice, 2), (game, 3)]) == ["large: game game dice", "large: game dice"]
}

test "light items still need room" {
  expect contents([(plush, 2)]) == ["large: plush", "large: plush"]
}

test "an item that's too long or too heavy for every box is refused" {
  expect contents([(game, 1), (mat, 1)]) fails FitsNoBox { sku: "mat" }
  expect contents([(Item { ..game, grams: 4101 }, 1)]) fails FitsNoBox { sku: "game" }
}

test "the billable weight is the real one, or the bulk rounded up" {
  expect pack([Line { item: game, quantity: 1 }], Rules { cartons: [large] })[0]
      .billable_grams(5000)
    == 4301
  expect pack([Line { item: game, quantity: 2 }], Rules { cartons: [large] })[0]
      .billable_grams(5000)
    == 4400
}

test "the order of the lines makes no difference" (picks: [u8; 5]) {
  lines: List<(Item, Quantity)> = picks.map(pick => ([game, dice, plush][pick % 3], pick % 4))
  expect contents(lines) == contents(lines.reversed())
}

test "a box stands whichever way holds its items" {
  tall = Carton { ..large, max_grams: 30_000, inside_mm: each([400, 300, 300], [300, 400, 300]) }
  expect pack([Line { item: game, quantity: 6 }], Rules { cartons: [tall] })
      .map(parcel => parcel.items.size)
    == [5, 1]
}

// ## README.md's rule, followed by hand

// A row is its items from left to right, and a layer is its rows from front to back. An item is
// its height, width and length.
type Row = List<List<Int>>
type Layer = List<Row>

fn is_within(layers: [Layer], length: Int, width: Int, height: Int) -> Bool {
  depth = layers.sum(layer => layer.flat_map(row => row.map(item => item[0])).max() else 0)
  depth <= height and layers.all(layer => {
    layer.sum(row => row.map(item => item[1]).max() else 0) <= width
      and layer.all(row => row.sum(item => item[2]) <= length)
  })
}

fn fits_by_hand(items: [Item], length: Int, width: Int, height: Int) -> Bool {
  var layers: List<Layer> = [[[]]]
  for item in items {
    sides = item.sides_mm.map(side => Int(side)).sorted()
    top = layers.size - 1
    var same_row = copy layers, new_row = copy layers, new_layer = copy layers
    same_row[top][layers[top].size - 1].push(sides)
    new_row[top].push([sides])
    new_layer.push([[sides]])
    choices = [same_row, new_row, new_layer]
    layers = choices.first_where(each => is_within(each, length, width, height)) else return false
  }

  true
}

fn weigh_by_hand(carton: Carton, items: [Item], filler: Int) -> Int {
  carton.empty_grams + items.sum(item => Int(item.grams)) + filler
}

fn box_by_hand(items: [Item], cartons: [Carton], filler: Int) -> Carton? {
  roomy = cartons.filter(carton => {
    inside = carton.inside_mm
    weigh_by_hand(carton, items, filler) <= carton.max_grams
      and [(0, 1, 2), (0, 2, 1), (1, 0, 2), (1, 2, 0), (2, 0, 1), (2, 1, 0)].any(
        ((x, y, z)) => fits_by_hand(items, inside[x], inside[y], inside[z])
      )
  })

  roomy.min_by(carton => carton.outside_mm[0] * carton.outside_mm[1] * carton.outside_mm[2])
}

fn pack_by_hand(lines: [Line], cartons: [Carton], filler: Int) -> List<(Carton, List<Item>)> {
  var parcels = List<(Carton, List<Item>)>()
  items = lines.flat_map(line => List.filled(line.quantity, line.item))
  for item in items.sorted_by(each => (-each.grams, each.sku[..])) {
    at = parcels.find_where(parcel => box_by_hand(parcel.1 + [item], cartons, filler) is not none)
    together: List<Item> = if at is some(open) { parcels[open].1 + [item] } else { [item] }
    carton = box_by_hand(together, cartons, filler) else fail FitsNoBox { sku: item.sku }
    if at is some(open) {
      parcels[open] = (carton, together)
    } else {
      parcels.push((carton, together))
    }
  }

  parcels
}

// Small numbers, so that ties and exact fits are common.
fn drawn_sides(picks: [u8; 3], least: Int) -> Sides {
  [least + picks[0] % 6, least + picks[1] % 6, least + picks[2] % 6]
}

type Goods = [(u8, [u8; 3], u8); 4]
type Boxes = [(u8, u8, [u8; 3]); 3]

fn drawn_order(goods: Goods, boxes: Boxes) -> (List<Line>, List<Carton>) {
  var lines = List<Line>(), cartons = List<Carton>()
  for at, (grams, sides, quantity) in goods {
    item = Item { sku: "item {3 - at}", grams: 1 + grams % 8, sides_mm: drawn_sides(sides, 1) }
    lines.push(Line { item, quantity: quantity % 6 })
  }

  for at, (empty, most, sides) in boxes {
    cartons.push(Carton {
      name: "box {at}",
      empty_grams: 1 + empty % 4,
      max_grams: 64 - most % 64,
      inside_mm: drawn_sides(sides, 4),
      outside_mm: drawn_sides(sides, 5),
    })
  }

  (lines, cartons)
}

test "an order is packed just as README.md says" (goods: Goods, boxes: Boxes) {
  (lines, cartons) = drawn_order(goods, boxes)
  expected = pack_by_hand(lines, cartons, 0) catch e {
    expect pack(lines, Rules { cartons }) fails FitsNoBox { sku } and sku == e.sku
    return
  }

  expect pack(lines, Rules { cartons }).map(parcel => (parcel.carton, parcel.items)) == expected
}

test "the first misfit is the item that an order is refused for" (goods: Goods, boxes: Boxes) {
  (lines, cartons) = drawn_order(goods, boxes)
  _ = pack_by_hand(lines, cartons, 0) catch e {
    expect first_misfit(lines, Rules { cartons }) == e.sku
    return
  }

  expect first_misfit(lines, Rules { cartons }) is none
}

type LightFiller = Int where 0 <= it <= 32

fn packed_with(filler: Filler, lines: [Line], cartons: [Carton]) -> List<(Name, List<Item>, Int)> {
  pack(lines, Rules { cartons, filler })
    .map(parcel => { (parcel.carton.name, parcel.items, Int(parcel.grams())) })
}

fn weighed(parcels: [(Carton, List<Item>)], filler: Filler) -> List<(Name, List<Item>, Int)> {
  parcels.map(((carton, items)) => (carton.name, items, weigh_by_hand(carton, items, filler)))
}

test "an order with filler is packed just as README.md says" (
  goods: Goods,
  boxes: Boxes,
  filler: LightFiller,
) {
  (lines, cartons) = drawn_order(goods, boxes)
  expected = pack_by_hand(lines, cartons, filler) catch e {
    expect packed_with(filler, lines, cartons) fails FitsNoBox { sku } and sku == e.sku
    return
  }

  expect packed_with(filler, lines, cartons) == weighed(expected, filler)
}

test "an order keeps its boxes and contents with any filler that they can all take" (
  goods: Goods,
  boxes: Boxes,
) {
  (lines, cartons) = drawn_order(goods, boxes)
  without = pack_by_hand(lines, cartons, 0) catch _ { return }
  to_spare = without.map(((carton, items)) => carton.max_grams - weigh_by_hand(carton, items, 0))
  for filler in 0..=(to_spare.min() else 0) {
    expect packed_with(filler, lines, cartons) == weighed(without, filler)
  }
}

test "filler can't overflow the weight of the heaviest box" {
  heaviest = Carton { ..large, empty_grams: 999_997_999, max_grams: 1_000_000_000 }
  lines = [Line { item: game, quantity: 1 }]
  expect packed_with(1, lines, [heaviest])[0].2 == 1_000_000_000
  expect packed_with(each(2, 10_000), lines, [heaviest]) fails FitsNoBox { sku: "game" }
}
