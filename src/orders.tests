import ./samples

fn pledge(id: Name, reward: Name) -> Pledge {
  Pledge { id, reward, country: "DE", shipping_paid: 10.00 }
}

fn extra(id: Name, pledge_id: Name, sku: Name, quantity: Quantity = 1) -> Extra {
  Extra { id, pledge: pledge_id, sku, quantity, shipping_paid: 1.50 }
}

fn gathered(
  pledges: [Pledge],
  extras: [Extra] = [],
  terms: Terms = samples.terms,
  filler: Filler = 0,
) -> Orders {
  gather(Roster(Campaign { catalog: samples.catalog(), pledges, extras }), terms, filler)
}

fn Order.skus(self) -> List<Name> {
  :packed(parcels) = @contents else panic("the order should have been packed")
  parcels.flat_map(parcel => parcel.items.map(item => item.sku))
}

test "extras join their own pledge, with the shipping that was paid for them" {
  orders = gathered(
    [pledge("a", "Base"), pledge("b", "PDF")],
    [extra("1", "a", "dice", 2), extra("2", "gone", "dice"), extra("3", "a", "game")],
  )
  expect orders.all[0].skus() == ["game", "game", "dice", "dice"]
  expect orders.all[0].collected == 13.00
  expect orders.all[1].contents == :packed([])
  expect orders.strays == [Payment { pledge: "gone", amount: 1.50, source: :extra("2") }]
}

test "a pledge that can't be packed says why, and the others go on" {
  orders = gathered(
    [pledge("a", "Gold"), pledge("b", "Base"), pledge("c", "Base"), pledge("d", "Base")],
    [extra("1", "b", "hat"), extra("2", "c", "mat"), extra("3", "d", "hat", 0)],
  )
  expect orders.all[0].contents == :unpacked(:unknown_reward)
  expect orders.all[1].contents == :unpacked(:unknown_item("hat"))
  expect orders.all[2].contents == :unpacked(:fits_no_box("mat", none))
  expect orders.all[3].skus() == ["game"]
}

fn retail_under(max_billable_grams: Grams) -> Contents {
  gathered([pledge("a", "Retail")], [], Terms {
    ..samples.terms,
    max_billable_grams,
  }).all[0].contents
}

test "a box is used up to the carrier's limit and no further, by its weight and by its bulk" {
  expect retail_under(4400) is :packed([_, _])
  expect retail_under(each(4399, 4301)) is :packed([_, _, _])
  expect retail_under(4300) == :unpacked(:over_limit("game", 4300, none))
}

test "each parcel weighs one lot of filler more, and a box is filled to its limit with that" {
  cases: List<(Filler, List<Int>)> = [
    (100, [4500, 2500]),
    (101, [2501, 2501, 2501]),
    (2100, [4500, 4500, 4500]),
  ]
  (filler, weights) = cases[each(0..cases.size)]
  order = gathered([pledge("a", "Retail")], filler: filler).all[0]
  expect order.contents is :packed(parcels) and parcels.map(parcel => parcel.grams()) == weights
}

test "the filler is only blamed for an order that could be packed without it" {
  pledges = [pledge("a", "Base"), pledge("b", "Base")]
  expect gathered(pledges, [extra("1", "b", "mat")], filler: 2101).all.map(order => order.contents)
    == [:unpacked(:fits_no_box("game", 2101)), :unpacked(:fits_no_box("mat", none))]

  limits: (Grams, Grams?) = each((4301, 2000), (4300, none))
  (max_billable_grams, blamed) = limits
  expect gathered(pledges, [], Terms { ..samples.terms, max_billable_grams }, 2000).all[0].contents
    == :unpacked(:over_limit("game", max_billable_grams, blamed))
}

test "a country is two letters in either case" {
  expect gathered([Pledge { ..pledge("a", "Base"), country: " de" }]).all[0].country == "DE"
  country: Text? = each(none, "", "Germany", "D1", "é")
  expect gathered([Pledge { ..pledge("a", "Base"), country }]).all[0].country is none
}

test "an id that's used twice is refused" {
  expect gathered([pledge("a", "Base"), pledge("a", "PDF")]) fails Duplicate {
    kind: "pledge",
    id: "a",
  }

  expect gathered(
    [pledge("a", "Base")],
    [extra("1", "a", "dice"), extra("1", "a", "dice")],
  ) fails Duplicate { kind: "extra", id: "1" }
}

test "each backer's boxes hold just what that backer ordered" (picks: List<(u8, u8, u8)>) {
  skus: List<Name> = ["game", "dice", "plush"]
  var extras = List<Extra>()
  var wanted: List<List<Name>> = [[], ["game"], ["game", "game", "game"]]
  for at, (backer, sku, quantity) in picks {
    extras.push(extra("{at}", "{backer % 3}", skus[sku % 3], quantity % 4))
    for _ in 0..quantity % 4 { wanted[backer % 3].push(skus[sku % 3]) }
  }

  orders = gathered([pledge("0", "PDF"), pledge("1", "Base"), pledge("2", "Retail")], extras)
  expect orders.all.map(order => order.skus().sorted()) == wanted.map(each => each.sorted())
}
