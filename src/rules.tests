import /tests/model { Pattern, all_paths, matches, steps }

test "the last rule that matches a path decides" (written: List<(Bool, Pattern)>) {
  rules = written.map(((is_exception, pattern)) => Rule { is_exception, pattern: steps(pattern) })
  node = try merged_to_node(rules, 1_000_000)
  for path in all_paths() {
    var is_selected = false
    for (is_exception, pattern) in written {
      if matches(pattern, path) { is_selected = not is_exception }
    }

    expect node.has(path) == is_selected
  }
}

test "rules that cost more than the limit to merge give no node" {
  // Merging is prepaid without the wildcard, and metered with it.
  (start, least): (List<Step>, Size) = each(([], 4), ([:wildcard], 5))
  rules = ["a", "b"].map(key => Rule { is_exception: false, pattern: start + [:key(key)] })
  expect merged_to_node(rules, least) is not none
  expect merged_to_node(rules, least - 1) is none
}

test "metered merges give the same node as prepaid ones" (written: List<(Bool, Pattern)>) {
  rules = written.map(((is_exception, pattern)) => Rule { is_exception, pattern: steps(pattern) })
  var prepaid = MergeBudget.prepaid, metered = MergeBudget.metered(Budget.new(1_000_000))
  expect effect_of(rules, edit metered) == effect_of(rules, edit prepaid)
}

test "rules are read in order, or else not at all" (written: List<(Bool, Pattern)>) {
  rules = written.map(((is_exception, pattern)) => Rule { is_exception, pattern: steps(pattern) })
  node = try merged_to_node(rules, 1_000_000)
  expect ordered_to_node(of_node(node), 1_000_000) == node
  if ordered_to_node(rules, 1_000_000) is some(ordered) { expect ordered == node }
}
