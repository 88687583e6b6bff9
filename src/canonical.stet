// Proves that a set of paths can be stored in only one way.

part of trie

pub proof fn same_routes_are_equal(left: Node, right: Node) {
  require every route: Route { left.holds(route) == right.holds(route) }
  decreases left.size() + right.size()
  claim left == right

  prove left.holds(:end) == right.holds(:end)

  if left is :split(_) or right is :split(_) {
    same_children(left, right, :wildcard)
    same_routes_are_equal(left.others(), right.others())
    prove every key: Text { left.after(:key(key)) == right.after(:key(key)) } by {
      same_children(left, right, :key(key))
      same_routes_are_equal(left.after(:key(key)), right.after(:key(key)))
    }

    has_same_entry(left, right)
    has_same_entry(right, left)
    same_entries_are_equal(left.named(), right.named())
  }
}

proof fn same_children(left: Node, right: Node, step: Step) {
  require every route: Route { left.holds(route) == right.holds(route) }
  claim every route: Route {
    left.after(step).holds(route) == right.after(step).holds(route)
  } by {
    prove left.holds(:through(step, route)) == right.holds(:through(step, route))
  }
}

// A named child differs from the others, so the other node has to name it too.
proof fn has_same_entry(left: Node, right: Node) {
  require left.others() == right.others()
  require every key: Text { left.after(:key(key)) == right.after(:key(key)) }
  claim every entry in left.named() { right.named().has(entry) } by {
    prove left.after(:key(entry.key)) == entry.node
  }
}

proof fn same_entries_are_equal(left: [Entry], right: [Entry]) {
  require is_in_order(left), is_in_order(right)
  require every entry in left { right.has(entry) }
  require every entry in right { left.has(entry) }
  claim left == right

  if not left.is_empty() and not right.is_empty() {
    // Each list's first entry is in the other, so neither can come before the other's.
    prove left[0] == right[0]
    same_entries_are_equal(left[1..], right[1..])
  }
}
