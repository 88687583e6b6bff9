// Cuts a JSON document down to the paths in a set.
//
// A leaf is a value with nothing inside it, which includes an empty object or array. An array's
// items have their positions as keys.

must only panic explicitly

part trim_spec, trim_proofs

import json { Tree }

import ./tree_spec {
  Place, Shell, has_leaf, has_value, is_leaf, items_of, member_of, name_at, parts, shell, shell_at,
}
import ./trie { Node, Route, is_position }

// The mask treats one position differently from the rest, at a place where the document has an
// array. Dropping an item renumbers those after it, so the result could have a leaf at a path that
// isn't selected. Ignoring the position would be worse, since `-friends.0` would then hide nothing.
pub data NamesPosition { position: Text }

NamesPosition is Shown {
  fn text(self) -> Text {
    "the mask names item {@position} of an array, where only * can be used"
  }
}

// Keeps each value whose own path is in the set, and the objects and arrays that lead to one.
pub fn trim(node: Node, tree: Tree) -> Tree? fails NamesPosition {
  claim if succeeds { is_trimmed(node, tree, result) }
  claim if succeeds { is_exact(node, tree, result) }
  claim if succeeds { trims_to(node, tree, result) }
  claim if succeeds {
    every position: Text { not picks_item(node, tree, position) }
  }

  claim if fails refusal { picks_item(node, tree, refusal.position) }
  claim terminates
  decreases (node.size(), 1)

  if node is :whole(is_full) {
    proof whole_is_exact(node, tree)
    proof whole_trims_to(node, tree)

    return if is_full { some(tree) } else { none }
  }

  // allow(deep-input): It goes no deeper than the longest pattern in the node.
  match tree {
    :object(fields) => trim_object(node, tree, fields.names)
    :list(items) => trim_array(node, items)
    else => if node.has_root() { some(tree) } else { none }
  }
}

fn trim_object(node: Node, object: Tree, names: [Text]) -> Tree? fails NamesPosition {
  proved require node is :split(_) and object is :object(fields) and fields.names == names
  claim if succeeds { is_trimmed(node, object, result) }
  claim if succeeds { is_exact(node, object, result) }
  claim if succeeds { trims_to(node, object, result) }
  claim if succeeds {
    every position: Text { not picks_item(node, object, position) }
  }

  claim if fails refusal { picks_item(node, object, refusal.position) }
  claim terminates
  decreases (node.size(), 0)

  var kept = json.from_members([]), is_empty = true
  for at, name in names {
    invariant kept is :object(_) and is_empty == is_leaf(kept)
    invariant every key: Text {
      if names[..at].has(key) {
        object.member_named(key) is some(member)
          and is_trimmed(node.after(:key(key)), member, kept.member_named(key))
          and trims_to(node.after(:key(key)), member, kept.member_named(key))
      } else {
        kept.member_named(key) is none
      }
    }

    invariant parts(kept).size == kept_before(node, object, at)
    invariant every i in 0..at { is_in_place(node, object, kept, i) }

    member = object.get(name) else panic("an object has each of its own names")
    if trim(node.child(name), member) is some(value) {
      _ = kept.put(name, value)
      is_empty = false
    }
  }

  if is_empty and not node.has_root() { none } else { some(kept) }
}

fn trim_array(node: Node, items: [Tree]) -> Tree? fails NamesPosition {
  proved require node is :split(_)
  claim if succeeds { is_trimmed(node, :list(items), result) }
  claim if succeeds { is_exact(node, :list(items), result) }
  claim if succeeds { trims_to(node, Tree.list(items), result) }
  claim if succeeds {
    every position: Text { not picks_item(node, :list(items), position) }
  }

  claim if fails refusal { picks_item(node, :list(items), refusal.position) }
  claim terminates
  decreases (node.size(), 0)

  if node.named_number() is some(position) { fail NamesPosition { position } }

  var kept = List<Tree>()
  for at, item in items {
    invariant every value in kept {
      any source in items { is_trimmed(node.others(), source, some(value)) }
    }

    invariant every source in items[..at] {
      is_trimmed(node.others(), source, none)
        or any value in kept { is_trimmed(node.others(), source, some(value)) }
    }

    invariant kept.size == kept_before(node, :list(items), at)
    invariant every i in 0..at { is_in_place(node, :list(items), :list(kept), i) }

    // This is what `array_trims_to` needs once the loop ends.
    invariant items_trim_to(node, items[..at], kept)

    if trim(node.others(), item) is some(value) { kept.push(value) }
  }

  proof array_trims_to(node, items, kept)
  if kept.is_empty() and not node.has_root() { none } else { some(Tree.list(kept)) }
}
