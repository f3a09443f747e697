import ./samples { dice, game, large, mat, plush, small }

fn contents(lines: [(Item, Quantity)]) -> List<Text> {
  order = lines.map(((item, quantity)) => Line { item, quantity })
  pack(order, [large, small]).map(parcel => {
    "{parcel.carton.name}: {parcel.items.map(item => item.sku).join(" ")}"
  })
}

test "an order goes into the smallest box that holds it" {
  expect contents([(dice, 2)]) == ["small: dice dice"]
  expect contents([(dice, 1), (game, 1)]) == ["large: game dice"]
  expect contents([(mat, 0)]).is_empty()
}

test "a box is filled to its weight limit and no further" {
  expect contents([(game, 2), (dice, 1)]) == ["large: game game dice"]
  expect contents([(game, 2), (dice, 2)]) == ["large: game game dice", "small: dice"]
  expect contents([(dice, 2), (game, 3)]) == ["large: game game dice", "large: game dice"]
}

test "light items still need room" {
  expect contents([(plush, 2)]) == ["large: plush", "large: plush"]
}

test "an item that's too long or too heavy for every box is refused" {
  expect contents([(game, 1), (mat, 1)]) fails FitsNoBox { sku: "mat" }
  expect contents([(Item { ..game, grams: 4101 }, 1)]) fails FitsNoBox { sku: "game" }
}

test "the billable weight is the real one, or the bulk rounded up" {
  expect pack([Line { item: game, quantity: 1 }], [large])[0].billable_grams(5000) == 4301
  expect pack([Line { item: game, quantity: 2 }], [large])[0].billable_grams(5000) == 4400
}

test "the order of the lines makes no difference" (picks: [u8; 5]) {
  lines: List<(Item, Quantity)> = picks.map(pick => ([game, dice, plush][pick % 3], pick % 4))
  expect contents(lines) == contents(lines.reversed())
}
