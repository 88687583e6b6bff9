// The words that claims use for a document, whatever the mask is.

import json { Tree }

import ./trie { Route, is_position }

// A value, without what's inside it.
pub type Shell = nothing | object | array | other(Tree)

pub spec fn shell(tree: Tree?) -> Shell {
  match tree {
    none => :nothing
    some(:object(_)) => :object
    some(:list(_)) => :array
    some(value) => :other(value)
  }
}

pub spec fn is_leaf(tree: Tree) -> Bool {
  match tree {
    :object(fields) => fields.names.is_empty()
    :list(items) => items.is_empty()
    else => true
  }
}

pub spec fn member_of(tree: Tree?, name: Str) -> Tree? { (try tree).member_named(name) }

pub spec fn items_of(tree: Tree?) -> [Tree] {
  if tree is some(:list(items)) { items } else { [] }
}

pub spec fn names_of(tree: Tree?) -> [Text] {
  if tree is some(:object(fields)) { fields.names } else { [] }
}

// An object's members, or an array's items.
pub spec fn parts(tree: Tree) -> [Tree] {
  claim every part in result { part.weight() < tree.weight() }

  match tree {
    :object(fields) => fields.values
    :list(items) => items
    else => []
  }
}

pub spec fn name_at(tree: Tree, at: Int) -> Text? {
  if tree is :object(fields) { fields.names.get(at) } else { none }
}

// The way to one value. Unlike a Route, it tells an object's names from an array's positions, and
// leads to just one item.
pub type Place = here | in_member(Text, Place) | in_item(Int, Place)

// What the document has at a place.
pub spec fn shell_at(tree: Tree?, place: Place) -> Shell {
  match place {
    :here => shell(tree)
    :in_member(name, rest) => shell_at(member_of(tree, name), rest)
    :in_item(at, rest) => shell_at(items_of(tree).get(at), rest)
  }
}

// Whether `route` leads to a leaf. Trimming renumbers an array's items, so here any position leads
// to any item.
pub spec fn has_leaf(document: Tree?, route: Route) -> Bool {
  tree = document else return false
  :through(step, rest) = route else return is_leaf(tree)
  :key(key) = step else return false
  :list(items) = tree else return has_leaf(tree.member_named(key), rest)
  is_position(key) and any item in items { has_leaf(some(item), rest) }
}

// Whether `route` leads to `value`, apart from what's inside it if it's an object or an array.
pub spec fn has_value(document: Tree?, route: Route, value: Tree) -> Bool {
  tree = document else return false
  :through(step, rest) = route else return shell(tree) == shell(value)
  :key(key) = step else return false
  :list(items) = tree else return has_value(tree.member_named(key), rest, value)
  is_position(key) and any item in items { has_value(some(item), rest, value) }
}
