// Proves that trim_spec.stet's words fit together, for trim.stet's claims and update.stet's.

part of trim

proof fn whole_is_exact(node: Node, tree: Tree) {
  require node is :whole(_)
  decreases tree.weight()
  claim is_exact(node, tree, if node.has_root() { some(tree) } else { none })

  if node.has_root() {
    prove every part in parts(tree) { is_exact(node, part, some(part)) } by {
      whole_is_exact(node, part)
    }

    prove every at in 0..=parts(tree).size { kept_before(node, tree, at) == at }
  } else {
    prove every part in parts(tree) { not has_selected(node, part) } by {
      whole_is_exact(node, part)
    }
  }
}

pub proof fn whole_trims_to(node: Node, tree: Tree) {
  require node is :whole(_)
  decreases tree.weight()
  claim trims_to(node, tree, if node.has_root() { some(tree) } else { none })

  if node.has_root() {
    prove every part in parts(tree) { trims_to(node, part, part) } by { whole_trims_to(node, part) }
    prove kept_items(node, items_of(tree)) == items_of(tree)
    prove every name: Text { trims_to(node, member_of(tree, name), member_of(tree, name)) }
  } else {
    prove every part in parts(tree) { not has_selected(node, part) } by {
      whole_trims_to(node, part)
    }
  }
}

proof fn array_trims_to(node: Node, items: List<Tree>, kept: List<Tree>) {
  require items_trim_to(node, items, kept)
  claim trims_to(
    node,
    Tree.list(items),
    if kept.is_empty() and not node.has_root() { none } else { some(Tree.list(kept)) },
  )

  prove has_selected(node, :list(items)) == (node.has_root() or not kept.is_empty())

  if not kept.is_empty() {
    prove trims_to(node.others(), kept_items(node, items).get(0), kept[0])
    prove has_selected(node, :list(kept))
  }

  prove every name: Text { trims_to(node.after(:key(name)), none, none) }
}

pub proof fn item_trims_to(node: Node, items: [Tree], kept: [Tree], at: Int) {
  require items_trim_to(node, items, kept)
  claim trims_to(node.others(), kept_items(node, items).get(at), kept.get(at))
}

pub proof fn dropped_leaves_nothing(node: Node, tree: Tree?, place: Place) {
  require not is_kept(node, tree)
  claim trimmed_at(node, tree, place) is :nothing

  match place {
    :here => {}
    :in_member(name, rest) =>
      dropped_leaves_nothing(node.after(:key(name)), member_of(tree, name), rest)
    :in_item(_, rest) => dropped_leaves_nothing(node.others(), none, rest)
  }
}

// What's left is what `trimmed_at` says, and trimming it again would change nothing.
pub proof fn trimmed_places(node: Node, tree: Tree?, trimmed: Tree?, place: Place) {
  require trims_to(node, tree, trimmed)
  claim shell_at(trimmed, place) == trimmed_at(node, tree, place)
  claim trimmed_at(node, trimmed, place) == trimmed_at(node, tree, place)

  match place {
    :here => {}
    :in_member(name, rest) => {
      trimmed_places(node.after(:key(name)), member_of(tree, name), member_of(trimmed, name), rest)
    }
    :in_item(at, rest) => {
      prove every item in items_of(trimmed) { has_selected(node.others(), item) }
      prove kept_items(node, items_of(trimmed)) == items_of(trimmed)
      trimmed_places(
        node.others(),
        kept_items(node, items_of(tree)).get(at),
        items_of(trimmed).get(at),
        rest,
      )
    }
  }
}
