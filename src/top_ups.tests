test "a pledge's next id is the first of its own that's free" {
  expect id_of("A", 1) == "shipping-A-1"
  expect next_number("A", Set.of<Name>(["by hand", "shipping-B-1", "shipping-A-2"])) == 1
  expect next_number("A", Set.of<Name>(["shipping-A-2", "shipping-A-1", "shipping-A-4"])) == 3
}

test "no two pledges share an id" {
  pledges: List<Name> = ["A", "A-1", "A-", "a/b", "~~612f62", "a%2Fb", ".."]
  ids = pledges.flat_map(pledge => [id_of(pledge, 1), id_of(pledge, 11)])
  expect Set.of(ids).size == ids.size
}
