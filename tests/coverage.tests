import fieldmask { Mask }
import ./model { Formula, all_paths }

test "a mask covers another, or else misses a real path" (held: Formula, wanted: Formula) {
  is_subset = all_paths().all(path => held.selects(path) or not wanted.selects(path))
  expect held.mask().covers(wanted.mask()) == is_subset
  match held.mask().coverage(wanted.mask()) {
    :covered => expect is_subset
    :misses(path) => expect wanted.selects(path) and not held.selects(path)
  }
}

test "an exception is the path that's missed" {
  profile = Mask.of([:key("profile")])
  earlier = profile.difference(Mask.of([:key("profile"), :key("photos")]))
  expect earlier.coverage(profile) == :misses(["profile", "photos"])
  expect profile.coverage(earlier) == :covered
}

test "no list of keys covers a wildcard" {
  var earlier = Mask.nothing()
  for number in 0..12 {
    expect earlier.coverage(Mask.of([:wildcard])) == :misses(["{number}"])
    earlier = earlier.union(Mask.of([:key("{number}")]))
  }
}

test "a missed wildcard skips the numbers that either mask names" {
  earlier = Mask.parse("0, 2, 01")
  expect earlier.coverage(Mask.parse("*, -1, -3")) == :misses(["4"])
}

test "every key together still misses the root" {
  expect Mask.of([:wildcard]).coverage(Mask.everything()) == :misses([])
}
