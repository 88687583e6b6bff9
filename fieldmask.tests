import ./tests/model { Formula, Pattern, steps }

test "a pattern selects what it matches and everything under that, but nothing above it" {
  names = Mask.of([:key("friends"), :wildcard, :key("name")])
  expect names.selects(["friends", "ann", "name"])
  expect names.selects(["friends", "0", "name", "first"])
  expect not names.selects(["friends", "ann", "age"])
  expect not names.selects(["friends", "name"])
  expect not names.selects(["friends", "ann"]) and not names.selects([])
}

test "a key that's spelled like a wildcard is only a key" {
  star = Mask.of([:key("*")])
  expect star.selects(["*"]) and not star.selects(["a"])
}

test "a mask moves under a prefix" {
  friend: List<Step> = [:key("friends"), :wildcard]
  expect Mask.of([:key("name")]).under(friend) == Mask.of(friend + [:key("name")])
  expect Mask.nothing().under(friend) == Mask.nothing()
  expect Mask.of([]) == Mask.everything()
}

// Counts a shared node once for each way to reach it.
fn node_count(node: Node) -> Int {
  if node is :whole(_) { return 1 }
  1 + node_count(node.others()) + node.named().sum(entry => node_count(entry.node))
}

test "the work that's allowed bounds a result's size" (x: Formula, y: Formula, max_work: u8) {
  (a, b) = (x.mask(), y.mask())
  if a.can_combine(b, max_work) {
    for mask in [a.union(b), a.intersection(b), a.difference(b)] {
      expect node_count(mask.root) <= max_work
    }
  } else {
    expect max_work < node_count(a.root) * node_count(b.root)
  }
}

test "a merge pays for every node that it adds, even those that keys inherit" (
  x: Formula,
  y: Formula,
) {
  // Each row inherits whatever `x` has under a wildcard.
  left = x.mask().union(Mask.parse("*.a.b.c.d, *.b.c.d.e")).root
  right = y.mask().union(Mask.parse("r1.z, r2.z, r3.z, r4.z")).root
  var budget = work.MergeBudget.metered(work.Budget.new(1_000_000))
  expect budget.pay_to_merge(left, right)
  :metered(rest) = budget else panic("paying doesn't change how a budget is charged")
  paid = 1_000_000 - rest.units
  for operation in trie.Operation.all {
    merged = trie.combine(operation, left, right)
    expect node_count(merged) <= node_count(left) + node_count(right) + paid
  }
}

test "small requests that would multiply are noticed as they pile up" {
  var seen = Mask.nothing(), joined = 0
  for level in 0..40 {
    pattern = List.filled_by(40, at => if at == level { Step.key("x") } else { Step.wildcard })
    request = Mask.of(pattern + [:key("end{level}")])
    if not seen.can_combine(request, 2000) { break }
    seen = seen.union(request)
    joined += 1
  }

  expect 0 < joined < 40 and node_count(seen.root) <= 2000
}

test "a long key counts for more, and so does everything under it" {
  short = Mask.of([:key("k"), :key("a")])
  long = Mask.of([:key("k".repeat(640)), :key("a")])
  expect short.can_combine(short, 5) and not short.can_combine(short, 4)
  expect long.can_combine(long, 35) and not long.can_combine(long, 34)
}

test "every eight steps count for more too, however short they are" {
  mask = Mask.of(List.filled(8, each(Step.key("k"), Step.wildcard)))
  nodes = node_count(mask.root)
  expect not mask.can_combine(mask, nodes) and mask.can_combine(mask, nodes + 2)
}

test "a printed mask needs one unit of work for each of its nodes" (formula: Formula) {
  mask = formula.mask()
  nodes = node_count(mask.root)
  expect Mask.parse("{mask}", max_work: nodes) == mask

  // A single pattern is only charged for being read.
  if "{mask}".contains(",") {
    expect Mask.parse("{mask}", max_work: nodes - 1) fails :too_complex(_)
  }
}

fn depth(node: Node) -> Int {
  if node is :whole(_) { return 0 }
  1 + max(depth(node.others()), node.named().map(entry => depth(entry.node)).max() else 0)
}

test "a mask that's read is within both of its limits" (
  written: List<(Bool, Pattern)>,
  max_work: u8,
) {
  text = "c"
    + written
      .map(((is_exception, pattern)) => {
        (if is_exception { ",-" } else { "," }) + syntax.pattern_text(steps(pattern))
      })
      .join("")

  mask = Mask.parse(text, max_depth: 3, max_work: max_work) catch :too_complex(_) { return }
  expect depth(mask.root) <= 3
  expect written.is_empty() or node_count(mask.root) <= max_work
}
