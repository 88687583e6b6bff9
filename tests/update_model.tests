// Tries updates of drawn documents against a plain version, and against the rules that must hold.
import fieldmask { Clash, Mask }
import json { Tree }

import ./documents { parts, plain_trim, with_parts }
import ./model { Formula, Pattern }

// The model's formulas name only `a` and `b`.
type Key = a | b | c

// A stored value and a body's, either of which may be absent. Documents that were drawn apart would
// seldom have the same shape for more than a level.
type Pair =
  | leaves
  | lists(Items)
  | objects(Members)
  | only_stored(Pair)
  | only_sent(Pair)
  | unrelated(Pair, Pair)

type Items = List<Pair> where it.size <= 3
type Members = List<(Key, Pair)> where it.size <= 3

// The body has its members in the opposite order.
fn Pair.side(self, is_body: Bool) -> Tree? {
  match self {
    :leaves => if is_body { Tree.null } else { json.from_int(1) }
    :lists(items) => Tree.list(items.filter_map(item => item.side(is_body)))
    :objects(members) => {
      var object = json.from_members([])
      for (key, member) in if is_body { members.reversed() } else { copy members } {
        if member.side(is_body) is some(value) { _ = object.put(key.name, value) }
      }

      object
    }
    :only_stored(pair) => if is_body { none } else { pair.side(is_body) }
    :only_sent(pair) => if is_body { pair.side(is_body) } else { none }
    :unrelated(stored, sent) => if is_body { sent.side(is_body) } else { stored.side(is_body) }
  }
}

// Drawn values are often shallow, so two are put together in several ways.
fn documents(x: Pair, y: Pair) -> List<(Tree, Tree)> {
  (list, object) = (Pair.lists([x, y]), Pair.objects([(:b, x), (:a, y)]))
  pairs: List<Pair> = [
    x,
    list,
    object,
    :lists([object, :objects([(:a, x), (:c, y)])]),
    :objects([(:a, list), (:c, x), (:b, object)]),
    :objects([(:a, :lists([object, :only_sent(y)]))]),
    :objects([(:b, :unrelated(list, object)), (:a, :only_stored(object))]),
    :lists([x, :unrelated(y, list)]),
  ]
  pairs.map(pair => (pair.side(false) else :null, pair.side(true) else :null))
}

// A drawn formula often selects nothing or everything, and seldom reaches into an array's items. So
// it's also tried with patterns added and taken away.
fn formulas(drawn: Formula, pattern: Pattern) -> List<Formula> {
  extras: List<Pattern> = [pattern, [:star, :a], [:a, :star], [:star, :star], [:star, :star, :b]]
  var all: List<Formula> = [drawn]
  for extra in extras {
    added = Formula.either(drawn, :pattern(extra))
    all += [added, :opposite(added)]
  }

  all
}

fn part(tree: Tree?, key: Text) -> Tree? { (try parts(tree).first_where(part => part.0 == key)).1 }

fn kind(tree: Tree?) -> Str {
  match tree {
    some(:object(_)) => "object"
    some(:list(_)) => "array"
    some(_) => "leaf"
    none => "nothing"
  }
}

// The full path of each value inside `tree`.
fn paths_inside(tree: Tree, path: List<Text>) -> List<List<Text>> {
  var paths = List<List<Text>>()
  for (key, inner) in parts(tree) { paths += [path + [key]] + paths_inside(inner, path + [key]) }
  paths
}

// Follows README.md's rules for updating, and asks the formula about the full path of every value.
fn plain_update(formula: Formula, stored: Tree?, body: Tree?, path: List<Text>) -> Tree? {
  kept = plain_trim(formula, body, path)
  value = stored else return kept
  has_unselected = paths_inside(value, path).any(inner => not formula.selects(inner))
  var sent = body

  if kind(stored) != kind(body) or kind(stored) == "leaf" {
    if formula.selects(path) and has_unselected { fail Clash { kind: :would_lose, path } }
    if formula.selects(path) { return kept }
    if kept is not none { fail Clash { kind: :in_the_way, path } }
    if body is not none and plain_trim(formula, stored, path) is not none {
      fail Clash { kind: :wrong_kind, path }
    }

    sent = none
  } else if value is :list(items) {
    if not has_unselected { return with_parts(value, parts(kept)) }
    if parts(kept).is_empty() and parts(plain_trim(formula, stored, path)).is_empty() {
      sent = none
    } else if parts(body).size != items.size {
      fail Clash { kind: :lengths_differ, path }
    }
  }

  var keys = parts(stored).map(part => part.0), updated = List<(Text, Tree)>()
  for (key, _) in parts(sent) { keys.push_unique(key) }
  for key in keys {
    inner = plain_update(formula, part(stored, key), part(sent, key), path + [key]) else continue
    updated.push((key, inner))
  }

  with_parts(value, updated)
}

type Outcome = updated(Text) | refused(Clash)

test "updating agrees with a plain version" (drawn: Formula, pattern: Pattern, x: Pair, y: Pair) {
  for formula in formulas(drawn, pattern) {
    mask = formula.mask()
    for (stored, body) in documents(x, y) {
      real: Outcome = :updated(mask.update(stored, body).json()) catch Clash(e) { :refused(e) }
      plain: Outcome = :updated(
        (plain_update(formula, stored, body, []) else :null).json()
      ) catch e {
        :refused(e)
      }

      expect real == plain
    }
  }
}

fn value_at(tree: Tree?, path: [Text]) -> Tree? {
  if path.is_empty() { tree } else { value_at(part(tree, path[0]), path[1..]) }
}

// The unselected values in the document's order, each without what's inside it.
fn unselected(formula: Formula, tree: Tree) -> List<(List<Text>, Tree)> {
  paths = [List<Text>()] + paths_inside(tree, [])
  paths
    .filter(path => not formula.selects(path))
    .filter_map(path => (path, with_parts(try value_at(tree, path), [])))
}

fn sorted(take tree: Tree?) -> Tree? {
  var value = try tree
  value.sort()
  value
}

test "an update leaves what's unselected, and trims as the body does" (
  drawn: Formula,
  pattern: Pattern,
  x: Pair,
  y: Pair,
) {
  for formula in formulas(drawn, pattern) {
    mask = formula.mask()
    for (stored, body) in documents(x, y) {
      updated = mask.update(stored, body) catch Clash(_) { continue }
      (before, after) = (unselected(formula, stored), unselected(formula, updated))
      expect after.filter(value => before.has(value)) == before
      for (path, _) in after.filter(value => not before.has(value)) {
        added = value_at(updated, path) else panic("it was found there")
        expect paths_inside(added, path).any(inner => formula.selects(inner))
      }

      expect sorted(mask.trim(updated)) == sorted(mask.trim(body))
    }
  }
}

test "a value only goes from inside an unselected one if the body has that kind there, or nothing" (
  drawn: Formula,
  pattern: Pattern,
  x: Pair,
  y: Pair,
) {
  for formula in formulas(drawn, pattern) {
    mask = formula.mask()
    for (stored, body) in documents(x, y) {
      updated = mask.update(stored, body) catch Clash(_) { continue }
      for (path, value) in unselected(formula, stored) {
        removed = paths_inside(stored, [])
          .filter(inner => inner.starts_with(path) and value_at(updated, inner) is none)

        sent = value_at(body, path)
        expect removed.is_empty() or sent is none or kind(sent) == kind(value)
      }
    }
  }
}

test "a document isn't changed by itself, or by its trimmed form" (
  drawn: Formula,
  pattern: Pattern,
  x: Pair,
  y: Pair,
) {
  for formula in formulas(drawn, pattern) {
    mask = formula.mask()
    for (stored, _) in documents(x, y) {
      expect mask.update(stored, stored) == stored
      trimmed = mask.trim(stored) else continue
      updated = mask.update(stored, trimmed) catch Clash { kind: :lengths_differ, .. } { continue }
      expect updated == stored
    }
  }
}

test "if items are selected, what's read can be written back, but not with one more" (
  items: List<Pair>,
  added: Pair,
) {
  mask = Mask.parse("*, -*.*, *.a")
  hidden = json.parse(`{"b":1}`).tree()
  for at in 0..=min(items.size, 4) {
    var stored = items.filter_map(item => item.side(false))
    stored.insert(min(at, stored.size), hidden)
    some(:list(read)) = mask.trim(:list(stored)) else panic("each item is selected")
    expect read.size == stored.size
    expect mask.update(:list(stored), :list(read)) == :list(stored)
    expect mask.update(:list(stored), :list(read + [added.side(true) else :null])) fails Clash {
      kind: :lengths_differ,
      path: [],
    }
  }
}

fn depth(tree: Tree) -> Int { paths_inside(tree, []).map(path => path.size).max() else 0 }

test "a text that an update returns can be read again with the same options" (
  drawn: Formula,
  pattern: Pattern,
  x: Pair,
  y: Pair,
  given: json.Options,
) {
  for formula in formulas(drawn, pattern) {
    mask = formula.mask()
    for (stored, body) in documents(x, y) {
      // These only just let both texts in. An empty object or array may need one more level.
      max_bytes = max(stored.json().size, body.json().size)
      for max_depth in [0, 1].map(extra => max(depth(stored), depth(body)) + extra) {
        options = json.Options { ..given, max_bytes, max_depth }
        text = mask.update_json(stored.json(), body.json(), options) catch _ { continue }
        expect Mask.everything().trim_json(text, options) == text
      }
    }
  }
}
