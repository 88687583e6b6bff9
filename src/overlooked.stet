// Finds where a mask seems to look through an array, as `-friends.phone` does if `friends` is one.
// An array is a level of its own, so that key falls on the array, and not on its items' members.

must only panic explicitly

import json { Tree }

import ./trie { Node, Route, Step, route_of }

// Returns the path of the first member that's overlooked. `arrays` has the node of each array that
// `tree` is an item of, directly or through further arrays only.
pub fn find(node: Node, tree: Tree, arrays: [Node]) -> List<Text>? {
  claim is_first(node, tree, arrays, result)
  claim terminates
  decreases (tree.weight(), 1)

  if node is :whole(_) and arrays.is_empty() { return none }

  match tree {
    :object(fields) => find_in_object(node, tree, fields, arrays)
    :list(items) => find_in_array(node, items, arrays)
    else => none
  }
}

fn find_in_object(node: Node, object: Tree, fields: json.Fields, arrays: [Node]) -> List<Text>? {
  proved require object is :object(own) and own == fields
  claim is_first(node, object, arrays, result)
  claim terminates
  decreases (object.weight(), 0)

  for at, name in fields.names {
    invariant is_clear_before(node, object, arrays, at)

    if arrays.any(array => array.names(name)) { return some([name]) }
    if find(node.child(name), fields.values[at], []) is some(rest) {
      return trie.prepend(name, rest)
    }
  }

  none
}

fn find_in_array(node: Node, items: [Tree], outer: [Node]) -> List<Text>? {
  claim is_first(node, :list(items), outer, result)
  claim terminates
  decreases (Tree.list(items).weight(), 0)

  // A whole node names no key. Leaving those out keeps this list as short as the mask is deep.
  var arrays = copy outer
  if node is :split(_) { arrays.push(node) }

  for at, item in items {
    invariant is_clear_before(node, :list(items), outer, at)

    position = "{at}"
    prove index(:list(items), :key(position)) == at
    prove part(:list(items), :key(position)) == item
    prove every rest: Route {
      is_found(node, :list(items), outer, :through(:key(position), rest))
        == is_found(node.after(:key(position)), item, arrays, rest)
    }

    if find(node.child(position), item, arrays) is some(rest) {
      return trie.prepend(position, rest)
    }
  }

  none
}

// The rest is only for proofs.

// Whether `route` leads to an overlooked member. Some array on the way has to lead to it through
// arrays only, and treat its name differently from the keys that aren't named.
pub spec fn is_overlooked(node: Node, tree: Tree, route: Route) -> Bool {
  claim if node is :whole(_) { not result }

  :through(step, rest) = route else return false
  inner = part(tree, step) else return false
  tree is :list(_) and singles_out(node, inner, rest)
    or is_overlooked(node.after(step), inner, rest)
}

// Whether `route` leads through arrays only to a member whose name `array` treats differently.
spec fn singles_out(array: Node, tree: Tree, route: Route) -> Bool {
  claim if array is :whole(_) { not result }

  :through(step, rest) = route else return false
  inner = part(tree, step) else return false
  if tree is :list(_) { return singles_out(array, inner, rest) }
  rest is :end and array.after(step) != array.others()
}

// Whether `route` is `other`, or comes before it in the document.
pub spec fn is_no_later(tree: Tree, route: Route, other: Route) -> Bool {
  :through(step, rest) = route else return true
  :through(other_step, other_rest) = other else return false
  inner = part(tree, step) else return false
  if step == other_step { return is_no_later(inner, rest, other_rest) }
  index(tree, step) is some(at) and index(tree, other_step) is some(other_at) and at < other_at
}

// Which of an object's members, or of an array's items, a step leads to.
spec fn index(tree: Tree, step: Step) -> Int? {
  :key(key) = step else return none
  match tree {
    :object(fields) => fields.names.find(key)
    :list(items) => range_list(0, items.size).find_where(at => signed_decimal(at) == key)
    else => none
  }
}

spec fn part(tree: Tree, step: Step) -> Tree? {
  at = try index(tree, step)
  match tree {
    :object(fields) => fields.values.get(at)
    :list(items) => items.get(at)
    else => none
  }
}

// The same as `is_overlooked`, for a tree that's inside `arrays`.
spec fn is_found(node: Node, tree: Tree, arrays: [Node], route: Route) -> Bool {
  is_overlooked(node, tree, route) or any array in arrays { singles_out(array, tree, route) }
}

spec fn is_first(node: Node, tree: Tree, arrays: [Node], found: List<Text>?) -> Bool {
  (if found is some(path) { is_found(node, tree, arrays, route_of(path)) }) and every other: Route {
    if is_found(node, tree, arrays, other) {
      found is some(path) and is_no_later(tree, route_of(path), other)
    }
  }
}

// Whether nothing is overlooked in the first `end` members or items.
spec fn is_clear_before(node: Node, tree: Tree, arrays: [Node], end: Int) -> Bool {
  every step: Step {
    every rest: Route {
      if index(tree, step) is some(at) and at < end {
        not is_found(node, tree, arrays, :through(step, rest))
      }
    }
  }
}
