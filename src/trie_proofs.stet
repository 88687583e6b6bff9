// Proves that a set of paths can be stored in only one way.

part of trie

pub proof fn same_routes_are_equal(left: Node, right: Node) {
  require every route: Route { left.holds(route) == right.holds(route) }
  decreases left.size() + right.size()
  claim left == right

  prove left.holds(:end) == right.holds(:end)

  if left is :split(_) or right is :split(_) {
    same_children(left, right, :wildcard)
    same_routes_are_equal(left.others(), right.others())
    prove every key: Text { left.after(:key(key)) == right.after(:key(key)) } by {
      same_children(left, right, :key(key))
      same_routes_are_equal(left.after(:key(key)), right.after(:key(key)))
    }

    has_same_entry(left, right)
    has_same_entry(right, left)
    same_entries_are_equal(left.named(), right.named())
  }
}

// Whether two nodes have the same paths, leaving out the routes that have a :wildcard.
pub spec fn agree_on_keys(left: Node, right: Node) -> Bool {
  every route: Route {
    if is_all_keys(route) { left.holds(route) == right.holds(route) }
  }
}

spec fn is_all_keys(route: Route) -> Bool {
  :through(step, rest) = route else return true
  step is :key(_) and is_all_keys(rest)
}

// There's always a real key that neither node names, which can stand in for a :wildcard.
pub proof fn keys_are_enough(left: Node, right: Node, route: Route) {
  require agree_on_keys(left, right)
  claim left.holds(route) == right.holds(route)

  if route is :through(step, rest) {
    key = if step is :key(named) { named } else { spare_key(left, right) }
    prove every below: Route {
      if is_all_keys(below) {
        left.after(step).holds(below) == right.after(step).holds(below)
      }
    } by {
      prove is_all_keys(:through(:key(key), below))
    }

    keys_are_enough(left.after(step), right.after(step), rest)
  }
}

spec fn spare_key(left: Node, right: Node) -> Text {
  claim left.after(:key(result)) == left.others() and right.after(:key(result)) == right.others()

  proof some_number_is_unnamed(left, right)

  numbers = range_list(0, left.named().size + right.named().size + 1)
  number = numbers.first_where(number => not is_named(left, right, signed_decimal(number))) else 0
  "{number}"
}

proof fn same_children(left: Node, right: Node, step: Step) {
  require every route: Route { left.holds(route) == right.holds(route) }
  claim every route: Route {
    left.after(step).holds(route) == right.after(step).holds(route)
  } by {
    prove left.holds(:through(step, route)) == right.holds(:through(step, route))
  }
}

// A named child differs from the others, so the other node has to name it too.
proof fn has_same_entry(left: Node, right: Node) {
  require left.others() == right.others()
  require every key: Text { left.after(:key(key)) == right.after(:key(key)) }
  claim every entry in left.named() { right.named().has(entry) } by {
    prove left.after(:key(entry.key)) == entry.node
  }
}

proof fn same_entries_are_equal(left: [Entry], right: [Entry]) {
  require is_in_order(left), is_in_order(right)
  require every entry in left { right.has(entry) }
  require every entry in right { left.has(entry) }
  claim left == right

  if not left.is_empty() and not right.is_empty() {
    // Each list's first entry is in the other, so neither can come before the other's.
    prove left[0] == right[0]
    same_entries_are_equal(left[1..], right[1..])
  }
}
