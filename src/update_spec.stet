// Says just what an update gives, member by member and item by item, and when it clashes. The last
// two functions say what harm it never does, without looking at those rules.

part of update

// Whether `updated` follows the rules, apart from the order of members inside a value that comes
// from the body alone. Where there's a clash, nothing does.
pub spec fn is_update(node: Node, stored: Tree?, body: Tree?, updated: Tree?) -> Bool {
  decreases (if stored is some(value) { value.weight() } else { 0 }, 1)

  value = stored else return trims_to(node, body, updated)
  if node is :whole(false) { return updated == stored }
  if not are_merged(value, body) {
    if node.has_root() {
      return not has_hidden(node, value) and trims_to(node, body, updated)
    }

    if is_kept(node, body) or body is not none and is_kept(node, stored) { return false }
  }

  shell(updated) == shell(stored) and match value {
    :object(_) =>
      are_members_updated(node, value, body, updated) and are_in_order(node, value, body, updated)
    :list(_) => are_items_updated(node, value, body, items_of(updated))
    else => true
  }
}

spec fn are_members_updated(node: Node, stored: Tree, body: Tree?, updated: Tree?) -> Bool {
  decreases (stored.weight(), 0)

  every name: Text {
    is_update(
      node.after(:key(name)),
      member_of(stored, name),
      member_of(body, name),
      member_of(updated, name),
    )
  }
}

spec fn are_in_order(node: Node, stored: Tree, body: Tree?, updated: Tree?) -> Bool {
  names_of(updated)
    == staying(node, names_of(stored), names_of(body)) + added(node, stored, names_of(body), body)
}

// The stored names that aren't removed.
spec fn staying(node: Node, stored: [Text], sent: [Text]) -> [Text] {
  stored.filter(name => not node.after(:key(name)).has_root() or sent.has(name))
}

// The body's names that are new, and that trimming keeps.
spec fn added(node: Node, stored: Tree, sent: [Text], body: Tree?) -> [Text] {
  sent.filter(
    name => member_of(stored, name) is none
      and is_kept(node.after(:key(name)), member_of(body, name))
  )
}

spec fn are_items_updated(node: Node, stored: Tree, body: Tree?, updated: [Tree]) -> Bool {
  decreases (stored.weight(), 0)

  if not has_hidden(node, stored) { return items_trim_to(node, items_of(body), updated) }
  not lengths_differ(node, stored, body)
    and updated.size == items_of(stored).size
    and every at, item in items_of(stored) {
      is_update(node.others(), item, partner(stored, items_of(body), at), updated.get(at))
    }
}

// Whether `route` leads to a stored value that has this kind of clash.
pub spec fn has_clash(
  node: Node,
  stored: Tree,
  body: Tree?,
  kind: ClashKind,
  route: Route,
) -> Bool {
  :through(step, rest) = route else return is_clash(node, stored, body, kind)
  :key(key) = step else return false
  if member_of(stored, key) is some(member) {
    return has_clash(node.after(step), member, member_of(body, key), kind, rest)
  }

  any at, item in items_of(stored) {
    key == signed_decimal(at)
      and has_clash(node.others(), item, partner(stored, items_of(body), at), kind, rest)
  }
}

spec fn is_clash(node: Node, stored: Tree, body: Tree?, kind: ClashKind) -> Bool {
  match kind {
    :would_lose => node.has_root() and has_hidden(node, stored) and not are_merged(stored, body)
    :in_the_way => not node.has_root() and is_kept(node, body) and shell(body) != shell(stored)
    :lengths_differ =>
      stored is :list(_) and has_hidden(node, stored) and lengths_differ(node, stored, body)
    :wrong_kind => not node.has_root()
      and has_selected(node, stored)
      and body is not none
      and shell(body) != shell(stored)
      and not is_kept(node, body)
  }
}

// Whether both are objects, or both are arrays.
spec fn are_merged(stored: Tree, body: Tree?) -> Bool {
  shell(stored) is :object | :array and shell(stored) == shell(body)
}

// The body's item that the stored one at `at` is updated from.
spec fn partner(stored: Tree, body: [Tree], at: Int) -> Tree? {
  if items_of(stored).size == body.size { body.get(at) } else { none }
}

spec fn lengths_differ(node: Node, stored: Tree, body: Tree?) -> Bool {
  body is some(:list(sent))
    and items_of(stored).size != sent.size
    and not (kept_items(node, sent).is_empty() and kept_items(node, items_of(stored)).is_empty())
}

// Whether anything inside `tree` is hidden.
spec fn has_hidden(node: Node, tree: Tree) -> Bool {
  decreases tree.weight()

  match tree {
    :object(fields) => any at, name in fields.names {
      not node.after(:key(name)).has_root() or has_hidden(node.after(:key(name)), fields.values[at])
    }
    :list(items) => any item in items {
      not node.others().has_root() or has_hidden(node.others(), item)
    }
    else => false
  }
}

spec fn Search.is_right(self, node: Node, tree: Tree) -> Bool {
  if self is :found(trail) { not trail.is_empty() and is_trail(node, tree, trail) } else { true }
}

// Whether each value that `trail` goes through has something hidden inside it.
spec fn is_trail(node: Node, tree: Tree, trail: [Int]) -> Bool {
  at = trail.first() else return true
  has_hidden(node, tree) and match tree {
    :object(fields) => 0 <= at < fields.names.size
      and is_trail(node.after(:key(fields.names[at])), fields.values[at], trail[1..])
    :list(items) => 0 <= at < items.size and is_trail(node.others(), items[at], trail[1..])
    else => false
  }
}

// If the place is hidden, a value that was stored there still is. Otherwise it's empty, or has an
// object or an array that leads to something selected.
pub spec fn is_spared(node: Node, stored: Tree?, updated: Tree?, place: Place) -> Bool {
  match place {
    :here => node.has_root()
      or if stored is none {
        updated is none or is_kept(node, updated)
      } else {
        shell(updated) == shell(stored)
      }
    :in_member(name, rest) => {
      is_spared(node.after(:key(name)), member_of(stored, name), member_of(updated, name), rest)
    }
    :in_item(at, rest) => {
      is_spared(node.others(), items_of(stored).get(at), items_of(updated).get(at), rest)
    }
  }
}

// If the value that's stored at the place is hidden and has something selected inside it, the body
// has the same kind of value there, or nothing. If both have an array, and the stored one has both
// hidden and selected values inside it, they're equally long.
pub spec fn is_matched(node: Node, stored: Tree?, body: Tree?, place: Place) -> Bool {
  match place {
    :here => if stored is some(:list(items)) and body is some(:list(sent)) {
      items.size == sent.size
        or not has_hidden(node, :list(items))
        or every item in items { not has_selected(node.others(), item) }
    } else {
      node.has_root() or not is_kept(node, stored) or body is none or shell(body) == shell(stored)
    }
    :in_member(name, rest) => {
      is_matched(node.after(:key(name)), member_of(stored, name), member_of(body, name), rest)
    }
    :in_item(at, rest) => {
      is_matched(node.others(), items_of(stored).get(at), items_of(body).get(at), rest)
    }
  }
}
