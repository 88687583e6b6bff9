// Says what trimming leaves of a document, and when it's refused.
//
// What it leaves is said in three ways, since none can do another's job:
// - `is_trimmed` goes by paths, and says what harm is never done. It asks the mask about whole
//   paths, and doesn't use the rule for what's kept, so it would catch a mistake in that rule. It
//   can't see order or repeats.
// - `is_exact` goes by each part's index, and follows that rule. It leaves just one answer, down to
//   the order of members.
// - `trims_to` follows the same rule, but goes by members' names and ignores their order. An
//   update's proofs need that, since they find a member by its name in three documents at once.
//
// The last two judge an array's items by the wildcard. That's the same as judging each by its
// position, since trimming is refused wherever the two would differ (`picks_item`).

part of trim

// Whether a value's own path is selected, or that of something inside it.
pub spec fn has_selected(node: Node, tree: Tree) -> Bool {
  decreases tree.weight()

  node.has_root() or match tree {
    :object(fields) => any at, name in fields.names {
      has_selected(node.after(:key(name)), fields.values[at])
    }
    :list(items) => any item in items { has_selected(node.others(), item) }
    else => false
  }
}

// Whether there's a value, and it's selected or leads to one that is.
pub spec fn is_kept(node: Node, tree: Tree?) -> Bool {
  tree is some(value) and has_selected(node, value)
}

pub spec fn kept_items(node: Node, items: [Tree]) -> [Tree] {
  items.filter(item => has_selected(node.others(), item))
}

// Whether the document has an array at a place where `position` is treated differently from the
// other keys.
pub spec fn picks_item(node: Node, document: Tree?, position: Text) -> Bool {
  decreases node.size()

  tree = document else return false
  if node is :whole(_) { return false }
  match tree {
    :object(fields) => any at, name in fields.names {
      picks_item(node.after(:key(name)), fields.values[at], position)
    }
    :list(items) => is_position(position) and node.after(:key(position)) != node.others()
      or any item in items { picks_item(node.others(), item, position) }
    else => false
  }
}

// Whether `trimmed` has no unselected leaf, every selected value of `tree`, and nothing made up.
spec fn is_trimmed(node: Node, tree: Tree, trimmed: Tree?) -> Bool {
  every route: Route {
    (not has_leaf(trimmed, route) or node.holds(route)) and every value: Tree {
      if has_value(tree, route, value) {
        has_value(trimmed, route, value) or not node.holds(route)
      } else {
        not has_value(trimmed, route, value)
      }
    }
  }
}

// Whether `trimmed` is `tree` with everything taken out that isn't kept, and no other change.
pub spec fn is_exact(node: Node, tree: Tree, trimmed: Tree?) -> Bool {
  decreases (tree.weight(), 1)

  kept = trimmed else return not has_selected(node, tree)
  has_selected(node, tree)
    and shell(kept) == shell(tree)
    and parts(kept).size == kept_before(node, tree, parts(tree).size)
    and every at in 0..parts(tree).size { is_in_place(node, tree, kept, at) }
}

// If the part at `at` is kept, it comes straight after the kept ones before it.
spec fn is_in_place(node: Node, tree: Tree, kept: Tree, at: Int) -> Bool {
  decreases (tree.weight(), 0)

  part = parts(tree).get(at) else return false
  new_at = kept_before(node, tree, at)
  not has_selected(below(node, tree, at), part)
    or name_at(kept, new_at) == name_at(tree, at)
      and is_exact(below(node, tree, at), part, parts(kept).get(new_at))
}

// How many of the first `end` parts are kept.
spec fn kept_before(node: Node, tree: Tree, end: Int) -> Int {
  claim result >= 0
  claim every at in 0..end {
    if at < parts(tree).size and has_selected(below(node, tree, at), parts(tree)[at]) {
      kept_before(node, tree, at) < result
    }
  }

  if end <= 0 { return 0 }
  is_last_kept =
    parts(tree).get(end - 1) is some(part) and has_selected(below(node, tree, end - 1), part)
  kept_before(node, tree, end - 1) + if is_last_kept { 1 } else { 0 }
}

// What the set has under the part at `at`.
spec fn below(node: Node, tree: Tree, at: Int) -> Node {
  if name_at(tree, at) is some(name) { node.after(:key(name)) } else { node.others() }
}

// Whether `trimmed` is what trimming leaves of `tree`, apart from the order of members.
pub spec fn trims_to(node: Node, tree: Tree?, trimmed: Tree?) -> Bool {
  decreases if trimmed is some(value) { value.weight() } else { 0 }

  if trimmed is none { return not is_kept(node, tree) }
  is_kept(node, tree)
    and is_kept(node, trimmed)
    and shell(trimmed) == shell(tree)
    and (every name: Text {
      trims_to(node.after(:key(name)), member_of(tree, name), member_of(trimmed, name))
    })
    and items_of(trimmed).size == kept_items(node, items_of(tree)).size
    and every at, item in items_of(trimmed) {
      trims_to(node.others(), kept_items(node, items_of(tree)).get(at), item)
    }
}

// Whether `kept` has each of `items` that's kept, in order, and trimmed on its own.
pub spec fn items_trim_to(node: Node, items: [Tree], kept: [Tree]) -> Bool {
  kept.size == kept_items(node, items).size and every at, item in kept {
    trims_to(node.others(), kept_items(node, items).get(at), item)
  }
}

// What the document would have at a place once it's trimmed.
pub spec fn trimmed_at(node: Node, tree: Tree?, place: Place) -> Shell {
  match place {
    :here => if is_kept(node, tree) { shell(tree) } else { :nothing }
    :in_member(name, rest) => trimmed_at(node.after(:key(name)), member_of(tree, name), rest)
    :in_item(at, rest) => trimmed_at(node.others(), kept_items(node, items_of(tree)).get(at), rest)
  }
}
