// Proves, from what an update gives, that it leaves hidden values alone, takes no body of the wrong
// shape, and trims as the body does.

part of update

pub proof fn update_spares(node: Node, stored: Tree?, body: Tree?, updated: Tree?, place: Place) {
  require is_update(node, stored, body, updated)
  claim is_spared(node, stored, updated, place)

  if stored is not some(value) {
    replacing_spares(node, stored, body, updated, place)
  } else if node is :whole(false) {
    no_change_spares(node, stored, place)
  } else if node.has_root() and not are_merged(value, body) {
    replacing_spares(node, stored, body, updated, place)
  } else if place is :in_member(name, rest) {
    (before, after) = (member_of(stored, name), member_of(updated, name))
    sent = if value is :object(_) { member_of(body, name) } else { none }
    update_spares(node.after(:key(name)), before, sent, after, rest)
  } else if place is :in_item(at, rest) {
    (before, after) = (items_of(stored).get(at), items_of(updated).get(at))
    if value is :list(_) and not has_hidden(node, value) {
      item_trims_to(node, items_of(body), items_of(updated), at)
      replacing_spares(node.others(), before, kept_items(node, items_of(body)).get(at), after, rest)
    } else if before is none {
      no_change_spares(node.others(), none, rest)
    } else {
      update_spares(node.others(), before, partner(value, items_of(body), at), after, rest)
    }
  }
}

proof fn no_change_spares(node: Node, tree: Tree?, place: Place) {
  claim is_spared(node, tree, tree, place)

  match place {
    :here => {}
    :in_member(name, rest) => no_change_spares(node.after(:key(name)), member_of(tree, name), rest)
    :in_item(at, rest) => no_change_spares(node.others(), items_of(tree).get(at), rest)
  }
}

proof fn replacing_spares(node: Node, stored: Tree?, body: Tree?, updated: Tree?, place: Place) {
  require trims_to(node, body, updated)
  require if stored is some(value) { node.has_root() and not has_hidden(node, value) }
  claim is_spared(node, stored, updated, place)

  match place {
    :here => {}
    :in_member(name, rest) => replacing_spares(
      node.after(:key(name)),
      member_of(stored, name),
      member_of(body, name),
      member_of(updated, name),
      rest,
    )
    :in_item(at, rest) => replacing_spares(
      node.others(),
      items_of(stored).get(at),
      kept_items(node, items_of(body)).get(at),
      items_of(updated).get(at),
      rest,
    )
  }
}

pub proof fn update_matches(node: Node, stored: Tree?, body: Tree?, updated: Tree?, place: Place) {
  require is_update(node, stored, body, updated)
  claim is_matched(node, stored, body, place)

  if node is :whole(false) { nothing_is_kept(node, stored) }
  if stored is not some(value) {
    no_risk_matches(node, stored, body, place)
  } else if node is :whole(false)
      or not are_merged(value, body)
      or node.has_root() and not has_hidden(node, value) {
    // Where the kinds differ, it would have been a clash if anything were at risk.
    no_risk_matches(node, stored, body, place)
  } else if place is :in_member(name, rest) and value is :object(_) {
    (before, sent) = (member_of(stored, name), member_of(body, name))
    update_matches(node.after(:key(name)), before, sent, member_of(updated, name), rest)
  } else if place is :in_item(at, rest) {
    (before, sent) = (items_of(stored).get(at), items_of(body).get(at))
    if before is not none
        and has_hidden(node, value)
        and items_of(stored).size == items_of(body).size {
      update_matches(node.others(), before, sent, items_of(updated).get(at), rest)
    }
  }
}

// Any body will do if it's absent, or if the stored value has nothing selected or nothing hidden.
proof fn no_risk_matches(node: Node, stored: Tree?, body: Tree?, place: Place) {
  require body is none
    or not is_kept(node, stored)
    or stored is some(value) and node.has_root() and not has_hidden(node, value)
  claim is_matched(node, stored, body, place)

  match place {
    :here => {}
    :in_member(name, rest) => {
      no_risk_matches(node.after(:key(name)), member_of(stored, name), member_of(body, name), rest)
    }
    :in_item(at, rest) => {
      no_risk_matches(node.others(), items_of(stored).get(at), items_of(body).get(at), rest)
    }
  }
}

pub proof fn update_trims_as_body(
  node: Node,
  stored: Tree?,
  body: Tree?,
  updated: Tree?,
  place: Place,
) {
  require is_update(node, stored, body, updated)
  decreases if stored is some(value) { value.weight() } else { 0 }
  claim trimmed_at(node, updated, place) == trimmed_at(node, body, place)

  update_keeps_as_body(node, stored, body, updated)
  if not is_kept(node, body) {
    dropped_leaves_nothing(node, body, place)

    // Nothing of the updated value is kept either.
    dropped_leaves_nothing(node, updated, place)
  } else if stored is not some(value) {
    trimmed_places(node, body, updated, place)
  } else if node is :whole(false) {
    nothing_is_kept(node, body)
  } else if not are_merged(value, body) {
    trimmed_places(node, body, updated, place)
  } else if place is :in_member(name, rest) {
    if value is :object(_) {
      (sent, after) = (member_of(body, name), member_of(updated, name))
      update_trims_as_body(node.after(:key(name)), member_of(stored, name), sent, after, rest)
    }
  } else if place is :in_item(at, rest) and value is :list(items) {
    (sent, after) = (items_of(body), items_of(updated))
    if not has_hidden(node, value) {
      trimmed_places(node, body, updated, place)
    } else {
      prove every i, item in items {
        is_kept(node.others(), after.get(i)) == is_kept(node.others(), partner(value, sent, i))
          and trimmed_at(node.others(), after.get(i), rest)
            == trimmed_at(node.others(), partner(value, sent, i), rest)
      } by {
        update_trims_as_body(node.others(), item, partner(value, sent, i), after.get(i), rest)
      }

      if items.size == sent.size { pairs_trim_alike(node, after, sent, at, rest) }
    }
  }
}

proof fn update_keeps_as_body(node: Node, stored: Tree?, body: Tree?, updated: Tree?) {
  require is_update(node, stored, body, updated)
  decreases if stored is some(value) { value.weight() } else { 0 }
  claim is_kept(node, updated) == is_kept(node, body)

  if node is :whole(false) {
    nothing_is_kept(node, body)
    nothing_is_kept(node, updated)
  } else if not node.has_root() and stored is some(value) {
    if value is :object(_) {
      prove every name: Text {
        is_kept(node.after(:key(name)), member_of(updated, name))
          == is_kept(node.after(:key(name)), member_of(body, name))
      } by {
        update_keeps_as_body(
          node.after(:key(name)),
          member_of(stored, name),
          member_of(body, name),
          member_of(updated, name),
        )
      }
    } else if value is :list(items) and has_hidden(node, value) {
      prove every i, item in items {
        is_kept(node.others(), items_of(updated).get(i))
          == is_kept(node.others(), partner(value, items_of(body), i))
      } by {
        update_keeps_as_body(
          node.others(),
          item,
          partner(value, items_of(body), i),
          items_of(updated).get(i),
        )
      }
    }
  }
}

proof fn pairs_trim_alike(node: Node, a: [Tree], b: [Tree], at: Int, place: Place) {
  require a.size == b.size
  require every i in 0..a.size {
    has_selected(node.others(), a[i]) == has_selected(node.others(), b[i])
      and trimmed_at(node.others(), a[i], place) == trimmed_at(node.others(), b[i], place)
  }

  claim kept_items(node, a).size == kept_items(node, b).size
  claim trimmed_at(node.others(), kept_items(node, a).get(at), place)
    == trimmed_at(node.others(), kept_items(node, b).get(at), place)

  if not a.is_empty() {
    pairs_trim_alike(node, a[..a.size - 1], b[..b.size - 1], at, place)
  }
}

proof fn nothing_is_kept(node: Node, tree: Tree?) {
  require node is :whole(false)
  claim not is_kept(node, tree)

  if tree is some(value) { whole_trims_to(node, value) }
}

// Trimming the updated document is only refused where trimming one of the others would be.
pub proof fn update_picks_no_more(
  node: Node,
  stored: Tree?,
  body: Tree?,
  updated: Tree?,
  position: Text,
) {
  require is_update(node, stored, body, updated) or trims_to(node, body, updated)
  require not picks_item(node, stored, position), not picks_item(node, body, position)
  decreases if updated is some(value) { value.weight() } else { 0 }
  claim not picks_item(node, updated, position)

  if node is :split(_) and updated is some(:object(fields)) {
    prove every at, name in fields.names {
      not picks_item(node.after(:key(name)), fields.values[at], position)
    } by {
      update_picks_no_more(
        node.after(:key(name)),
        member_of(stored, name),
        member_of(body, name),
        fields.values[at],
        position,
      )
    }
  } else if node is :split(_) and updated is some(:list(items)) {
    sent = items_of(body)
    if items_trim_to(node, sent, items) {
      prove every at, item in items { not picks_item(node.others(), item, position) } by {
        update_picks_no_more(node.others(), none, kept_items(node, sent).get(at), item, position)
      }
    } else if stored is some(value) {
      prove value is :list(_) and are_items_updated(node, value, body, items)
      prove every at, item in items { not picks_item(node.others(), item, position) } by {
        prove is_update(node.others(), items_of(stored).get(at), partner(value, sent, at), item)
        update_picks_no_more(
          node.others(),
          items_of(stored).get(at),
          partner(value, sent, at),
          item,
          position,
        )
      }
    }
  }
}

proof fn everything_hides_nothing(node: Node, tree: Tree) {
  require node is :whole(true)
  decreases tree.weight()
  claim not has_hidden(node, tree)

  prove every value in values(tree) { not has_hidden(node, value) } by {
    everything_hides_nothing(node, value)
  }
}
