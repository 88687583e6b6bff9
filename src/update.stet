// Changes the paths of a stored JSON document that are in a set to what a body has there.
//
// A value is hidden if its path isn't in the set.

must only panic explicitly

import json { Tree }

import ./syntax
import ./trie { Node, Step }
import ./trim { NamesPosition, trim }

pub type ClashKind =
  // A selected object or array has something unselected inside it, and the body has nothing there,
  // or another kind of value.
  | would_lose
  // Trimming keeps something of the body's at an unselected path, where another kind of value is
  // stored.
  | in_the_way
  // An array has something unselected inside it, and the body's items can't be paired with its own.
  | lengths_differ

// `path` leads to the stored value, with each item's real position. It never goes inside that
// value, since the client may not know what's hidden there.
pub data Clash { kind: ClashKind, path: List<Text> }

Clash is Shown {
  fn text(self) -> Text {
    place = syntax.pattern_text(@path.map(key => Step.key(key)))
    match @kind {
      :would_lose => "the update would lose something unselected inside {place}"
      :in_the_way => "another kind of value is in the way at {place}"
      :lengths_differ => "the arrays' lengths differ at {place}"
    }
  }
}

fn Clash.under(self, key: Str) -> Clash { Clash { kind: @kind, path: trie.prepend(key, @path) } }

pub fn update(node: Node, stored: Tree, body: Tree) -> Tree fails NamesPosition | Clash {
  // A position is refused before any clash, even in a part that the update wouldn't look at.
  _ = trim(node, stored)
  _ = trim(node, body)

  update_value(node, stored, body) else panic("a value is only removed if the body has none there")
}

// Returns none if the value is removed.
fn update_value(node: Node, stored: Tree, body: read Tree?) -> Tree? fails NamesPosition | Clash {
  if node is :whole(false) { return stored }

  // allow(deep-input): It goes no deeper than the stored document, which its reader has limited.
  if body is some(sent) {
    if stored is :object(_) and sent is :object(_) { return update_object(node, stored, sent) }
    if stored is :list(items) and sent is :list(others) { return update_array(node, items, others) }
  }

  kept = if body is some(sent) { trim(node, sent) } else { none }
  if node.has_root() {
    if has_hidden(node, stored) { fail Clash { kind: :would_lose, path: [] } }
    return kept
  }

  if kept is not none { fail Clash { kind: :in_the_way, path: [] } }

  // The value stays, and what's selected inside it goes.
  match stored {
    :object(_) => update_object(node, stored, json.from_members([]))
    :list(items) => update_array(node, items, [])
    else => stored
  }
}

fn update_object(node: Node, stored: Tree, body: Tree) -> Tree fails NamesPosition | Clash {
  var updated = json.from_members([])
  for name in names(stored) {
    member = stored.get(name) else panic("an object has each of its own names")
    value = update_value(node.child(name), member, body.get(name)) catch Clash(clash) {
      fail clash.under(name)
    }

    if take value is some(kept) { _ = updated.put(name, kept) }
  }

  for name in names(body) {
    if stored.get(name) is not none { continue }
    member = body.get(name) else panic("an object has each of its own names")
    if trim(node.child(name), member) is some(kept) { _ = updated.put(name, kept) }
  }

  updated
}

fn names(tree: Tree) -> [Text] {
  if tree is :object(fields) { fields.names } else { [] }
}

fn update_array(node: Node, stored: [Tree], body: [Tree]) -> Tree fails NamesPosition | Clash {
  item_node = node.others()
  var updated = List<Tree>()
  if not stored.any(item => is_or_has_hidden(item_node, item)) {
    for item in body {
      if trim(item_node, item) is some(kept) { updated.push(kept) }
    }

    return :list(updated)
  }

  // A body's item that trimming drops has the effect of none at all. So with equal lengths, there's
  // no need to ask whether any is kept.
  is_paired = stored.size == body.size
  if not is_paired {
    for item in body {
      if trim(item_node, item) is not none { fail Clash { kind: :lengths_differ, path: [] } }
    }
  }

  for at, item in stored {
    sent: read Tree? = if is_paired { body.get(at) } else { none }
    value = update_value(item_node, item, sent) catch Clash(clash) { fail clash.under("{at}") }

    // An item is only removed if all are selected and the body has none. Then another has something
    // hidden inside it, and the update is refused. So no item ever moves.
    if take value is some(kept) { updated.push(kept) }
  }

  :list(updated)
}

// Whether anything inside `tree` is hidden.
fn has_hidden(node: Node, tree: Tree) -> Bool {
  if node is :whole(true) { return false }

  // allow(deep-input): It goes no deeper than the longest pattern in the node.
  match tree {
    :object(fields) => any at, name in fields.names {
      is_or_has_hidden(node.child(name), fields.values[at])
    }
    :list(items) => items.any(item => is_or_has_hidden(node.others(), item))
    else => false
  }
}

fn is_or_has_hidden(node: Node, tree: Tree) -> Bool {
  not node.has_root() or has_hidden(node, tree)
}
