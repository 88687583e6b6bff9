// Says what trimming leaves of a document, and when it's refused.

part of trim

pub spec fn has_selected(node: Node, tree: Tree) -> Bool {
  decreases tree.weight()

  node.has_root() or match tree {
    :object(fields) => any at, name in fields.names {
      has_selected(node.after(:key(name)), fields.values[at])
    }
    :list(items) => any item in items { has_selected(node.others(), item) }
    else => false
  }
}

// Whether there's a value, and it's selected or leads to one that is.
pub spec fn is_kept(node: Node, tree: Tree?) -> Bool {
  tree is some(value) and has_selected(node, value)
}

pub spec fn kept_items(node: Node, items: [Tree]) -> [Tree] {
  items.filter(item => has_selected(node.others(), item))
}

// Whether the document has an array at a place where `position` is treated differently from the
// other keys.
pub spec fn picks_item(node: Node, tree: Tree, position: Text) -> Bool {
  decreases node.size()

  if node is :whole(_) { return false }
  match tree {
    :object(fields) => any at, name in fields.names {
      picks_item(node.after(:key(name)), fields.values[at], position)
    }
    :list(items) => is_position(position) and node.after(:key(position)) != node.others()
      or any item in items { picks_item(node.others(), item, position) }
    else => false
  }
}

pub spec fn picks(node: Node, tree: Tree?, position: Text) -> Bool {
  tree is some(value) and picks_item(node, value, position)
}

spec fn is_trimmed(node: Node, tree: Tree, trimmed: Tree?) -> Bool {
  every route: Route {
    (not has_leaf(trimmed, route) or node.holds(route)) and every value: Tree {
      if has_value(tree, route, value) {
        has_value(trimmed, route, value) or not node.holds(route)
      } else {
        not has_value(trimmed, route, value)
      }
    }
  }
}

// Whether `trimmed` is `tree` with everything taken out that isn't wanted, and no other change.
pub spec fn is_exact(node: Node, tree: Tree, trimmed: Tree?) -> Bool {
  decreases (tree.weight(), 1)

  kept = trimmed else return not is_wanted(node, tree)
  is_wanted(node, tree)
    and is_alike(tree, kept)
    and parts(kept).size == wanted_before(node, tree, parts(tree).size)
    and every at in 0..parts(tree).size { is_in_place(node, tree, kept, at) }
}

// If the part at `at` is wanted, it comes straight after the wanted ones before it.
spec fn is_in_place(node: Node, tree: Tree, kept: Tree, at: Int) -> Bool {
  decreases (tree.weight(), 0)

  part = parts(tree).get(at) else return false
  place = wanted_before(node, tree, at)
  not is_wanted(below(node, tree, at), part)
    or name_at(kept, place) == name_at(tree, at)
      and is_exact(below(node, tree, at), part, parts(kept).get(place))
}

// Whether a value's own path is selected, or that of something inside it.
spec fn is_wanted(node: Node, tree: Tree) -> Bool {
  decreases tree.weight()

  node.has_root() or any at, part in parts(tree) { is_wanted(below(node, tree, at), part) }
}

spec fn wanted_before(node: Node, tree: Tree, end: Int) -> Int {
  claim result >= 0
  claim every at in 0..end {
    if at < parts(tree).size and is_wanted(below(node, tree, at), parts(tree)[at]) {
      wanted_before(node, tree, at) < result
    }
  }

  if end <= 0 { return 0 }
  is_last_wanted =
    parts(tree).get(end - 1) is some(part) and is_wanted(below(node, tree, end - 1), part)
  wanted_before(node, tree, end - 1) + if is_last_wanted { 1 } else { 0 }
}

// What the set has under the part at `at`. An item's key is its position in the original array.
spec fn below(node: Node, tree: Tree, at: Int) -> Node {
  if name_at(tree, at) is some(name) { return node.after(:key(name)) }
  entry =
    node.named().first_where(entry => entry.key == signed_decimal(at)) else return node.others()
  entry.node
}

// Whether `trimmed` is what trimming leaves of `tree`, apart from the order of members.
pub spec fn trims_to(node: Node, tree: Tree?, trimmed: Tree?) -> Bool {
  decreases if trimmed is some(value) { value.weight() } else { 0 }

  if trimmed is none { return not is_kept(node, tree) }
  is_kept(node, tree)
    and is_kept(node, trimmed)
    and shell(trimmed) == shell(tree)
    and (every name: Text {
      trims_to(node.after(:key(name)), member_of(tree, name), member_of(trimmed, name))
    })
    and items_of(trimmed).size == kept_items(node, items_of(tree)).size
    and every at, item in items_of(trimmed) {
      trims_to(node.others(), kept_items(node, items_of(tree)).get(at), item)
    }
}

// Whether `kept` has each of `items` that's kept, in order, and trimmed on its own.
pub spec fn items_trim_to(node: Node, items: [Tree], kept: [Tree]) -> Bool {
  kept.size == kept_items(node, items).size and every at, item in kept {
    trims_to(node.others(), kept_items(node, items).get(at), item)
  }
}

// What the document would have at a place once it's trimmed.
pub spec fn trimmed_at(node: Node, tree: Tree?, place: Place) -> Shell {
  match place {
    :here => if is_kept(node, tree) { shell(tree) } else { :nothing }
    :in_member(name, rest) => trimmed_at(node.after(:key(name)), member_of(tree, name), rest)
    :in_item(at, rest) => trimmed_at(node.others(), kept_items(node, items_of(tree)).get(at), rest)
  }
}
