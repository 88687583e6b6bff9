// Changes the paths of a stored JSON document that are in a set to what a body has there.
//
// A value is hidden if its path isn't in the set.

must only panic explicitly

part update_proofs, update_spec

import json { Tree }

import ./syntax
import ./tree_spec { Place, items_of, member_of, names_of, shell }
import ./trie { Node, Route, route_of }
import ./trim {
  NamesPosition, dropped_leaves_nothing, has_selected, is_kept, item_trims_to, items_trim_to,
  kept_items, picks_item, trim, trimmed_at, trimmed_places, trims_to, whole_trims_to,
}

pub type ClashKind =
  // A selected object or array has something unselected inside it, and the body has nothing there,
  // or another kind of value.
  | would_lose
  // Trimming keeps something of the body's at an unselected path, where another kind of value is
  // stored.
  | in_the_way
  // An array has something unselected inside it, and the body's items can't be paired with its own.
  | lengths_differ
  // Trimming keeps something of an unselected object or array, and the body has another kind of
  // value there, of which it keeps nothing.
  | wrong_kind

// `path` leads to the stored value, with each item's real position. It never goes inside that
// value, since the client may not know what's hidden there.
pub data Clash { kind: ClashKind, path: List<Text> }

Clash is Shown {
  fn text(self) -> Text {
    place = syntax.path_text(@path)
    match @kind {
      :would_lose => "the update would lose something unselected inside {place}"
      :in_the_way => "another kind of value is in the way at {place}"
      :lengths_differ => "the arrays' lengths differ at {place}"
      :wrong_kind => "the body has the wrong kind of value at {place}"
    }
  }
}

fn Clash.under(self, key: Str) -> Clash { Clash { kind: @kind, path: trie.prepend(key, @path) } }

pub fn update(node: Node, stored: Tree, body: Tree) -> Tree fails NamesPosition | Clash {
  claim if succeeds { is_update(node, stored, body, result) }
  claim if succeeds {
    every position: Text { not picks_item(node, result, position) }
  } by {
    update_picks_no_more(node, stored, body, result, position)
  }

  claim if fails NamesPosition(refusal) {
    picks_item(node, stored, refusal.position) or picks_item(node, body, refusal.position)
  } else {
    every position: Text {
      not picks_item(node, stored, position) and not picks_item(node, body, position)
    }
  }

  claim if fails Clash(clash) {
    has_clash(node, stored, body, clash.kind, route_of(clash.path))
  }

  claim terminates

  // A position is refused before any clash, even in a part that the update wouldn't look at.
  _ = trim(node, stored)
  _ = trim(node, body)

  update_value(node, stored, body, :not_searched)
    else panic("a value is only removed if the body has none there")
}

// Returns none if the value is removed. Here and below, `body` is none if the body has no value to
// update this one from.
fn update_value(node: Node, stored: Tree, body: read Tree?, search: Search) -> Tree?
    fails NamesPosition | Clash {
  proved require search.is_right(node, stored)
  claim if succeeds { is_update(node, stored, body, result) }
  claim if fails NamesPosition(refusal) {
    picks_item(node, stored, refusal.position) or picks_item(node, body, refusal.position)
  }

  claim if fails Clash(clash) {
    has_clash(node, stored, body, clash.kind, route_of(clash.path))
  }

  claim terminates
  decreases (stored.weight(), 1)

  if node is :whole(false) { return stored }

  // allow(deep-input): It goes no deeper than the stored document, which its reader has limited.
  if body is some(sent) {
    if stored is :object(_) and sent is :object(_) {
      return update_object(node, stored, body, search)
    }

    if stored is :list(_) and sent is :list(_) { return update_array(node, stored, body, search) }
  }

  kept = if body is some(sent) { trim(node, sent) } else { none }
  if node.has_root() {
    if find_hidden(node, stored) is not none { fail Clash { kind: :would_lose, path: [] } }
    return kept
  }

  if kept is not none { fail Clash { kind: :in_the_way, path: [] } }
  if body is not none and trim(node, stored) is not none {
    fail Clash { kind: :wrong_kind, path: [] }
  }

  // The value stays, and what's selected inside it goes.
  match stored {
    :object(_) => update_object(node, stored, none, search)
    :list(_) => update_array(node, stored, none, search)
    else => stored
  }
}

fn update_object(node: Node, stored: Tree, body: read Tree?, search: Search) -> Tree
    fails NamesPosition | Clash {
  proved require stored is :object(_) and body is none | some(:object(_))
  proved require search.is_right(node, stored)
  claim if succeeds {
    result is :object(_) and are_members_updated(node, stored, body, result)
  }

  claim if succeeds { are_in_order(node, stored, body, result) }
  claim if fails NamesPosition(refusal) {
    picks_item(node, stored, refusal.position) or picks_item(node, body, refusal.position)
  }

  claim if fails Clash(clash) {
    has_clash(node, stored, body, clash.kind, route_of(clash.path))
  }

  claim terminates
  decreases (stored.weight(), 0)

  var updated = json.from_members([])
  for at, name in names(stored) {
    invariant updated is :object(_)
    invariant names_of(updated) == staying(node, names(stored)[..at], names_of(body))
    invariant every key: Text {
      if names(stored)[..at].has(key) {
        is_update(
          node.after(:key(key)),
          member_of(stored, key),
          member_of(body, key),
          member_of(updated, key),
        )
      } else {
        member_of(updated, key) is none
      }
    }

    value = update_value(
      node.child(name),
      values(stored)[at],
      member(body, name),
      search.inside(at),
    ) catch Clash(clash) {
      fail clash.under(name)
    }

    if take value is some(kept) { _ = updated.put(name, kept) }
  }

  sent = body else return updated
  for at, name in names(sent) {
    invariant updated is :object(_)
    invariant names_of(updated)
      == staying(node, names(stored), names(sent)) + added(node, stored, names(sent)[..at], body)
    invariant every key: Text {
      if member_of(stored, key) is not none or names(sent)[..at].has(key) {
        is_update(
          node.after(:key(key)),
          member_of(stored, key),
          member_of(body, key),
          member_of(updated, key),
        )
      } else {
        member_of(updated, key) is none
      }
    }

    if stored.get(name) is not none { continue }
    if trim(node.child(name), values(sent)[at]) is some(kept) { _ = updated.put(name, kept) }
  }

  updated
}

fn update_array(node: Node, stored: Tree, body: read Tree?, search: Search) -> Tree
    fails NamesPosition | Clash {
  proved require stored is :list(_) and body is none | some(:list(_))
  proved require search.is_right(node, stored)
  claim if succeeds {
    result is :list(items) and are_items_updated(node, stored, body, items)
  }

  claim if fails NamesPosition(refusal) {
    picks_item(node, stored, refusal.position) or picks_item(node, body, refusal.position)
  }

  claim if fails Clash(clash) {
    has_clash(node, stored, body, clash.kind, route_of(clash.path))
  }

  claim terminates
  decreases (stored.weight(), 0)

  // With nothing hidden inside it, the array is replaced.
  trail = search.finish(node, stored) else return :list(trimmed_items(node, body))

  partners = partners_of(node, stored, body)
  var updated = List<Tree>()
  for at, item in values(stored) {
    invariant if not partners.is_empty() or not node.others().has_root() {
      updated.size == at and every i in 0..at {
        is_update(node.others(), values(stored)[i], partners.get(i), updated.get(i))
      }
    } else {
      every i in 0..at { not has_hidden(node.others(), values(stored)[i]) }
    }

    inside = Search.found(trail).inside(at)
    value = update_value(node.others(), item, partners.get(at), inside) catch Clash(clash) {
      fail clash.under("{at}")
    }

    // An item is only removed if all are selected and the body has none. Then another has something
    // hidden inside it, and the update is refused. So no item ever moves.
    if take value is some(kept) { updated.push(kept) }
  }

  :list(updated)
}

// Returns the body's items, to pair with the stored ones by position, or an empty list if each of
// those is updated from nothing.
fn partners_of(node: Node, stored: Tree, body: read Tree?) -> [Tree] fails NamesPosition | Clash {
  from body
  proved require stored is :list(_) and body is none | some(:list(_))

  sent = body else return []
  if values(sent).size == values(stored).size { return values(sent) }

  // If trimming keeps no item of either, nothing changes, so their lengths don't matter.
  if trimmed_items(node, sent).is_empty() and trimmed_items(node, stored).is_empty() { return [] }
  fail Clash { kind: :lengths_differ, path: [] }
}

// The items that trimming keeps of an array.
fn trimmed_items(node: Node, array: read Tree?) -> List<Tree> fails NamesPosition {
  claim if succeeds { items_trim_to(node, items_of(array), result) }
  claim if fails refusal { picks_item(node, array, refusal.position) }

  if array is some(value) and take trim(node, value) is some(:list(items)) { items } else { [] }
}

// What's known of where a stored value has something hidden. It's passed down, since nested arrays
// would otherwise be searched again at every level. `found` has the trail from `find_hidden`.
type Search = not_searched | found([Int])

// Returns what `find_hidden` would, and only searches if that hasn't been done.
fn Search.finish(self, node: Node, tree: Tree) -> List<Int>? {
  match self {
    :not_searched => find_hidden(node, tree)
    :found(trail) => copy trail
  }
}

// What's known of the member or item at `at`. A search stops at the first hidden value, and doesn't
// look inside that.
fn Search.inside(self, at: Int) -> Search {
  if self is :found(trail) and trail.size > 1 and trail[0] == at {
    :found(trail[1..])
  } else {
    :not_searched
  }
}

// Returns the trail to the first hidden value inside `tree`, which is its index at each level, or
// none if nothing there is hidden.
fn find_hidden(node: Node, tree: Tree) -> List<Int>? {
  claim if result is some(trail) {
    not trail.is_empty() and is_trail(node, tree, trail)
  } else {
    not has_hidden(node, tree)
  }

  claim terminates
  decreases tree.weight()

  if node is :whole(true) {
    proof everything_hides_nothing(node, tree)

    return none
  }

  for at, value in values(tree) {
    child = if tree is :object(fields) { node.child(fields.names[at]) } else { node.others() }
    if not child.has_root() { return some([at]) }

    // allow(deep-input): It goes no deeper than the longest pattern in the node.
    if find_hidden(child, value) is some(rest) { return [at] + rest }
  }

  none
}

fn member(object: read Tree?, name: Str) -> read Tree? {
  from object

  (try object).get(name)
}

fn names(tree: Tree) -> [Text] {
  if tree is :object(fields) { fields.names } else { [] }
}

// An object's members, or an array's items.
fn values(tree: Tree) -> [Tree] {
  match tree {
    :object(fields) => fields.values
    :list(items) => items
    else => []
  }
}
