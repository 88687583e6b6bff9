// Says what trimming leaves at each place in a document, which is what an update's claims compare.
// An array's items are judged by the wildcard here, since a mask that picks one is refused.

part of trim

// The way to one value. Unlike a Route, it tells an object's names from an array's positions.
pub type Place = here | in_member(Text, Place) | in_item(Int, Place)

// A value, without what's inside it.
pub type Shell = nothing | object | array | other(Tree)

pub spec fn shell(tree: Tree?) -> Shell {
  match tree {
    none => :nothing
    some(:object(_)) => :object
    some(:list(_)) => :array
    some(value) => :other(value)
  }
}

pub spec fn member_of(tree: Tree?, name: Str) -> Tree? { (try tree).member_named(name) }

pub spec fn items_of(tree: Tree?) -> [Tree] {
  if tree is some(:list(items)) { items } else { [] }
}

// What the document has at a place.
pub spec fn shell_at(tree: Tree?, place: Place) -> Shell {
  match place {
    :here => shell(tree)
    :in_member(name, rest) => shell_at(member_of(tree, name), rest)
    :in_item(at, rest) => shell_at(items_of(tree).get(at), rest)
  }
}

// What the document would have at a place once it's trimmed.
pub spec fn trimmed_at(node: Node, tree: Tree?, place: Place) -> Shell {
  match place {
    :here => if is_kept(node, tree) { shell(tree) } else { :nothing }
    :in_member(name, rest) => trimmed_at(node.after(:key(name)), member_of(tree, name), rest)
    :in_item(at, rest) => trimmed_at(node.others(), kept_items(node, items_of(tree)).get(at), rest)
  }
}

// Whether there's a value, and it's selected or leads to one that is.
pub spec fn is_kept(node: Node, tree: Tree?) -> Bool {
  tree is some(value) and has_selected(node, value)
}

pub spec fn has_selected(node: Node, tree: Tree) -> Bool {
  decreases tree.weight()

  node.has_root() or match tree {
    :object(fields) => any at, name in fields.names {
      has_selected(node.after(:key(name)), fields.values[at])
    }
    :list(items) => any item in items { has_selected(node.others(), item) }
    else => false
  }
}

pub spec fn kept_items(node: Node, items: [Tree]) -> [Tree] {
  items.filter(item => has_selected(node.others(), item))
}

// Whether `trimmed` is what trimming leaves of `tree`, apart from the order of members.
pub spec fn trims_to(node: Node, tree: Tree?, trimmed: Tree?) -> Bool {
  decreases if trimmed is some(value) { value.weight() } else { 0 }

  if trimmed is none { return not is_kept(node, tree) }
  is_kept(node, tree)
    and is_kept(node, trimmed)
    and shell(trimmed) == shell(tree)
    and (every name: Text {
      trims_to(node.after(:key(name)), member_of(tree, name), member_of(trimmed, name))
    })
    and items_of(trimmed).size == kept_items(node, items_of(tree)).size
    and every at, item in items_of(trimmed) {
      trims_to(node.others(), kept_items(node, items_of(tree)).get(at), item)
    }
}

pub proof fn whole_trims_to(node: Node, tree: Tree) {
  require node is :whole(_)
  decreases tree.weight()
  claim trims_to(node, tree, if node.has_root() { some(tree) } else { none })

  if node.has_root() {
    prove every part in parts(tree) { trims_to(node, part, part) } by { whole_trims_to(node, part) }
    prove kept_items(node, items_of(tree)) == items_of(tree)
    prove every name: Text { trims_to(node, member_of(tree, name), member_of(tree, name)) }
  } else {
    prove every part in parts(tree) { not has_selected(node, part) } by {
      whole_trims_to(node, part)
    }
  }
}

// Whether `kept` has each of `items` that's kept, in order, and trimmed on its own.
pub spec fn items_trim_to(node: Node, items: [Tree], kept: [Tree]) -> Bool {
  kept.size == kept_items(node, items).size and every at, item in kept {
    trims_to(node.others(), kept_items(node, items).get(at), item)
  }
}

proof fn array_trims_to(node: Node, items: List<Tree>, kept: List<Tree>) {
  require items_trim_to(node, items, kept)
  claim trims_to(
    node,
    Tree.list(items),
    if kept.is_empty() and not node.has_root() { none } else { some(Tree.list(kept)) },
  )

  prove has_selected(node, :list(items)) == (node.has_root() or not kept.is_empty())

  if not kept.is_empty() {
    prove trims_to(node.others(), kept_items(node, items).get(0), kept[0])
    prove has_selected(node, :list(kept))
  }

  prove every name: Text { trims_to(node.after(:key(name)), none, none) }
}

pub proof fn item_trims_to(node: Node, items: [Tree], kept: [Tree], at: Int) {
  require items_trim_to(node, items, kept)
  claim trims_to(node.others(), kept_items(node, items).get(at), kept.get(at))
}

pub proof fn dropped_leaves_nothing(node: Node, tree: Tree?, place: Place) {
  require not is_kept(node, tree)
  claim trimmed_at(node, tree, place) is :nothing

  match place {
    :here => {}
    :in_member(name, rest) =>
      dropped_leaves_nothing(node.after(:key(name)), member_of(tree, name), rest)
    :in_item(_, rest) => dropped_leaves_nothing(node.others(), none, rest)
  }
}

// What's left is what `trimmed_at` says, and trimming it again would change nothing.
pub proof fn trimmed_places(node: Node, tree: Tree?, trimmed: Tree?, place: Place) {
  require trims_to(node, tree, trimmed)
  claim shell_at(trimmed, place) == trimmed_at(node, tree, place)
  claim trimmed_at(node, trimmed, place) == trimmed_at(node, tree, place)

  match place {
    :here => {}
    :in_member(name, rest) => {
      trimmed_places(node.after(:key(name)), member_of(tree, name), member_of(trimmed, name), rest)
    }
    :in_item(at, rest) => {
      prove every item in items_of(trimmed) { has_selected(node.others(), item) }
      prove kept_items(node, items_of(trimmed)) == items_of(trimmed)
      trimmed_places(
        node.others(),
        kept_items(node, items_of(tree)).get(at),
        items_of(trimmed).get(at),
        rest,
      )
    }
  }
}
