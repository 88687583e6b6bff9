// Finds where a mask seems to look through an array, as `-friends.phone` does if `friends` is one.
// An array is a level of its own, so that key falls on the array, and not on its items' members.

must only panic explicitly

import json { Tree }

import ./trie { Node }

// Returns the path of the first member that's overlooked. `arrays` has the node of each array that
// `tree` is an item of, directly or through further arrays only.
pub fn find(node: Node, tree: Tree, arrays: [Node]) -> List<Text>? {
  if node is :whole(_) and arrays.is_empty() { return none }

  match tree {
    :object(fields) => find_in_object(node, fields.names, fields.values, arrays)
    :list(items) => find_in_array(node, items, arrays)
    else => none
  }
}

fn find_in_object(node: Node, names: [Text], values: [Tree], arrays: [Node]) -> List<Text>? {
  for at, name in names {
    if arrays.any(array => array.names(name)) { return some([name]) }
    if find(node.child(name), values[at], []) is some(rest) { return trie.prepend(name, rest) }
  }

  none
}

fn find_in_array(node: Node, items: [Tree], outer: [Node]) -> List<Text>? {
  // A whole node names no key. Leaving those out keeps this list as short as the mask is deep.
  var arrays = copy outer
  if node is :split(_) { arrays.push(node) }

  for at, item in items {
    position = "{at}"
    if find(node.child(position), item, arrays) is some(rest) {
      return trie.prepend(position, rest)
    }
  }

  none
}
