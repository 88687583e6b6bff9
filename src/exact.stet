// Says just what a trimmed document is, member by member and item by item.

part of trim

// Whether `trimmed` is `tree` with everything taken out that isn't wanted, and no other change.
pub spec fn is_exact(node: Node, tree: Tree, trimmed: Tree?) -> Bool {
  decreases (tree.weight(), 1)

  kept = trimmed else return not is_wanted(node, tree)
  is_wanted(node, tree)
    and is_alike(tree, kept)
    and parts(kept).size == wanted_before(node, tree, parts(tree).size)
    and every at in 0..parts(tree).size { is_in_place(node, tree, kept, at) }
}

// If the part at `at` is wanted, it comes straight after the wanted ones before it.
spec fn is_in_place(node: Node, tree: Tree, kept: Tree, at: Int) -> Bool {
  decreases (tree.weight(), 0)

  part = parts(tree).get(at) else return false
  place = wanted_before(node, tree, at)
  not is_wanted(below(node, tree, at), part)
    or name_at(kept, place) == name_at(tree, at)
      and is_exact(below(node, tree, at), part, parts(kept).get(place))
}

// Whether a value's own path is selected, or that of something inside it.
spec fn is_wanted(node: Node, tree: Tree) -> Bool {
  decreases tree.weight()

  node.has_root() or any at, part in parts(tree) { is_wanted(below(node, tree, at), part) }
}

spec fn wanted_before(node: Node, tree: Tree, end: Int) -> Int {
  claim result >= 0
  claim every at in 0..end {
    if at < parts(tree).size and is_wanted(below(node, tree, at), parts(tree)[at]) {
      wanted_before(node, tree, at) < result
    }
  }

  if end <= 0 { return 0 }
  is_last_wanted =
    parts(tree).get(end - 1) is some(part) and is_wanted(below(node, tree, end - 1), part)
  wanted_before(node, tree, end - 1) + if is_last_wanted { 1 } else { 0 }
}

// An object's members, or an array's items.
spec fn parts(tree: Tree) -> [Tree] {
  claim every part in result { part.weight() < tree.weight() }

  match tree {
    :object(fields) => fields.values
    :list(items) => items
    else => []
  }
}

spec fn name_at(tree: Tree, at: Int) -> Text? {
  if tree is :object(fields) { fields.names.get(at) } else { none }
}

// What the set has under the part at `at`. An item's key is its position in the original array.
spec fn below(node: Node, tree: Tree, at: Int) -> Node {
  if name_at(tree, at) is some(name) { return node.after(:key(name)) }
  entry =
    node.named().first_where(entry => entry.key == signed_decimal(at)) else return node.others()
  entry.node
}

proof fn whole_is_exact(node: Node, tree: Tree) {
  require node is :whole(_)
  decreases tree.weight()
  claim is_exact(node, tree, if node.has_root() { some(tree) } else { none })

  if node.has_root() {
    prove every part in parts(tree) { is_exact(node, part, some(part)) } by {
      whole_is_exact(node, part)
    }

    prove every at in 0..=parts(tree).size { wanted_before(node, tree, at) == at }
  } else {
    prove every part in parts(tree) { not is_wanted(node, part) } by { whole_is_exact(node, part) }
  }
}
