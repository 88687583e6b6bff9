test "a pattern selects what it matches and everything under that, but nothing above it" {
  names = Mask.of([:key("friends"), :wildcard, :key("name")])
  expect names.selects(["friends", "ann", "name"])
  expect names.selects(["friends", "0", "name", "first"])
  expect not names.selects(["friends", "ann", "age"])
  expect not names.selects(["friends", "name"])
  expect not names.selects(["friends", "ann"]) and not names.selects([])
}

test "a key that's spelled like a wildcard is only a key" {
  star = Mask.of([:key("*")])
  expect star.selects(["*"]) and not star.selects(["a"])
}

test "a mask moves under a prefix" {
  friend: List<Step> = [:key("friends"), :wildcard]
  expect Mask.of([:key("name")]).under(friend) == Mask.of(friend + [:key("name")])
  expect Mask.nothing().under(friend) == Mask.nothing()
  expect Mask.of([]) == Mask.everything()
}
