import fieldmask { Mask }
import ./model { Formula, Pattern, all_paths, matches, steps }

test "a mask selects what its formula does" (formula: Formula) {
  mask = formula.mask()
  for path in all_paths() { expect mask.selects(path) == formula.selects(path) }
  expect mask.is_empty() == not all_paths().any(path => formula.selects(path))
}

test "masks are equal exactly when they select the same paths" (x: Formula, y: Formula) {
  expect (x.mask() == y.mask()) == all_paths().all(path => x.selects(path) == y.selects(path))
}

test "a mask that's built another way is the same value and key" (x: Formula, y: Formula) {
  mask = x.mask()
  rebuilt = mask.difference(y.mask()).union(y.mask().intersection(mask))
  expect rebuilt == mask and Set.of([mask, rebuilt]).size == 1
  expect mask.complement().complement() == mask
}

test "moving a mask under a prefix moves its paths" (formula: Formula, prefix: Pattern) {
  moved = formula.mask().under(steps(prefix))
  for path in all_paths() {
    expect moved.selects(path) == (matches(prefix, path) and formula.selects(path[prefix.size..]))
  }
}

test "an exception leaves the rest of a profile selected" {
  wanted = Mask.of([:key("profile")]).difference(Mask.of([:key("profile"), :key("photos")]))
  expect wanted.selects(["profile"]) and wanted.selects(["profile", "name"])
  expect not wanted.selects(["profile", "photos"])
    and not wanted.selects(["profile", "photos", "0"])
}

test "joining a list selects what at least one of its masks does" (formulas: List<Formula>) {
  joined = Mask.union_all(formulas.map(formula => formula.mask()))
  for path in all_paths() {
    expect joined.selects(path) == formulas.any(formula => formula.selects(path))
  }
}

test "no mask in a list is left out, however many there are" {
  keys = List.filled_by(each(0..20), n => "k{n}")
  expect Mask.union_all(keys.map(key => Mask.parse(key))) == Mask.parse(keys.join(","))
}

test "one mask's exception doesn't hide what another selects, in any order" {
  masks = ["a, -a.b", "a.b.c", "*.id"].map(text => Mask.parse(text))
  order = each([0, 1, 2], [0, 2, 1], [1, 0, 2], [1, 2, 0], [2, 0, 1], [2, 1, 0])
  expect Mask.union_all(order.map(at => masks[at])).text() == "*.id, a, -a.b, a.b.c"
}

test "joining no masks selects nothing, and joining one gives that mask" (formula: Formula) {
  expect Mask.union_all([]) == Mask.nothing()
  expect Mask.union_all([formula.mask()]) == formula.mask()
}
