import /tests/model { Pattern, all_paths, matches, steps }

test "the last rule that matches a path decides" (written: List<(Bool, Pattern)>) {
  var budget = Budget.new(1_000_000)
  rules = written.map(((is_exception, pattern)) => Rule { is_exception, pattern: steps(pattern) })
  node = try to_node(rules, edit budget)
  for path in all_paths() {
    var is_selected = false
    for (is_exception, pattern) in written {
      if matches(pattern, path) { is_selected = not is_exception }
    }

    expect node.has(path) == is_selected
  }
}

test "rules that cost more than the budget give no node" {
  rules = ["a", "b"].map(key => Rule { is_exception: false, pattern: [:key(key)] })
  var enough = Budget.new(4), too_little = Budget.new(3)
  expect to_node(rules, edit enough) is not none
  expect to_node(rules, edit too_little) is none
}

test "rules are read in order, or else not at all" (written: List<(Bool, Pattern)>) {
  var budget = Budget.new(1_000_000)
  rules = written.map(((is_exception, pattern)) => Rule { is_exception, pattern: steps(pattern) })
  node = try to_node(rules, edit budget)
  expect ordered_to_node(of_node(node), edit budget) == node
  if ordered_to_node(rules, edit budget) is some(ordered) { expect ordered == node }
}
