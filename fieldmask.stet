// Selections of paths in nested data, with wildcards and exceptions.
//
// A path is a list of keys, and a Mask is a set of paths.
//
// In src/, a file whose name ends in _spec or _proofs has no code that runs. The first kind defines
// the words that claims use, and the second has lemmas.

pub module

part src/mask_proofs

import json { Tree }

import ./src/document { is_readable, is_strict, is_text_of, is_written }
import ./src/overlooked { is_no_later, is_overlooked }
import ./src/rules
import ./src/syntax
import ./src/tree_spec { Place, has_leaf, has_value, shell_at }
import ./src/trie { Node, Route, route_of }
import ./src/trim { picks_item }
import ./src/update
import ./src/work

// Enough for a thousand ordinary patterns. A unit of work is about one node of a mask, which
// takes up to several hundred bytes to read or print.
pub const default_max_work: Size = 100_000

// The same as the json module's limit on a document. Operations recurse once for each step, so this
// is what keeps a stranger's mask from overflowing the stack.
pub const default_max_depth: Size = 100

pub type ParseError = syntax.ParseError

// One level of a pattern: `:key("name")` matches that key, and `:wildcard` matches any one key.
pub type Step = trie.Step

// A set of paths. Masks that select the same paths are equal, so one can be the key of a Map.
pub type Mask { root: Node }

pub Mask is Equal

pub fn Mask.nothing() -> Mask {
  claim every path: List<Text> { not result.selects(path) }

  Mask { root: :whole(false) }
}

pub fn Mask.everything() -> Mask {
  claim every path: List<Text> { result.selects(path) }

  Mask { root: :whole(true) }
}

// Selects whatever `pattern` matches, and everything under that.
pub fn Mask.of(pattern: [Step]) -> Mask {
  claim every path: List<Text> { result.selects(path) == starts_with(path, pattern) }

  Mask.everything().under(pattern)
}

// Reads patterns with commas between them, such as `profile, -profile.photos, friends.*.name`. Each
// selects what it matches and everything under that, or after a `-` excepts it, and the last one
// that matches a path decides. `$` is the whole document, and an empty text selects nothing.
//
// A group stands for a pattern for each of its choices, so `(home, work).city` is
// `home.city, work.city`. The limits apply to those written-out patterns.
pub fn Mask.parse(
  text: Str,
  max_depth: Size = default_max_depth,
  max_work: Size = default_max_work,
) -> Mask fails ParseError {
  claim if succeeds {
    syntax.parse_rules(text, max_depth, max_work) returns read and every path: List<Text> {
      result.selects(path) == (rules.verdict(read, route_of(path)) is :selected)
    }
  }

  claim terminates
  claim never panics except ["deep recursion", "deep values"]

  root = rules.to_node_within(syntax.parse_rules(text, max_depth, max_work), max_work)
  Mask { root: root else fail :too_complex(max_work) }
}

// Reads a client's mask as `parse` does, and returns the part of it that `policy` allows. A short
// request can multiply with a large policy, so a pair that `can_combine` doesn't allow is refused
// as too complex, before that work is done.
pub fn Mask.parse_request(
  text: Str,
  policy: Mask,
  max_depth: Size = default_max_depth,
  max_work: Size = default_max_work,
) -> Mask fails ParseError {
  claim before Mask.intersection(a, b) { Mask.can_combine(a, b, max_work) returned true }
  claim if Mask.parse(text, max_depth, max_work) returns request
      and request.can_combine(policy, max_work) {
    succeeds and result == request.intersection(policy)
  } else {
    fails
  }

  claim terminates
  claim never panics except ["deep recursion", "deep values"]

  request = Mask.parse(text, max_depth, max_work)
  if not request.can_combine(policy, max_work) { fail :too_complex(max_work) }
  request.intersection(policy)
}

// Reads one pattern, such as `friends.*`, to use as a prefix. It can't have a group. To put outside
// text in a pattern, don't splice it into this text, but add a `:key` to the result.
pub fn parse_pattern(text: Str, max_depth: Size = default_max_depth) -> List<Step>
    fails ParseError {
  claim terminates
  claim never panics

  syntax.parse_pattern(text, max_depth)
}

// A mask prints as patterns that `parse` reads back, under any limits that it was read with. Equal
// masks print the same.
pub Mask is Shown {
  fn text(self) -> Text {
    claim terminates
    claim never panics except ["deep recursion", "deep values"]

    syntax.rules_text(rules.of_node(@root))
  }
}

// Writes a path as a pattern that matches it, such as `links."example.com".title`.
pub fn path_text(path: [Text]) -> Text { syntax.path_text(path) }

// Whether this very path is in the set. A mask that selects `profile.name` doesn't select
// `profile`.
pub fn Mask.selects(self, path: [Text]) -> Bool {
  claim result == @root.holds(route_of(path))

  @root.has(path)
}

pub fn Mask.is_empty(self) -> Bool {
  claim result == (self == Mask.nothing())

  @root is :whole(false)
}

pub fn Mask.union(self, other: Mask) -> Mask {
  claim every path: List<Text> {
    result.selects(path) == (@selects(path) or other.selects(path))
  }

  claim terminates
  claim never panics except ["deep recursion", "deep values"]

  Mask { root: trie.combine(:union, @root, other.root) }
}

// Selects what at least one of the masks does. It works by halves, since joining them one at a time
// would copy a wide node once for each. Like `union`, it has no limit on work.
pub fn Mask.union_all(masks: [Mask]) -> Mask {
  claim every path: List<Text> {
    result.selects(path) == any mask in masks { mask.selects(path) }
  }

  claim terminates
  claim never panics except ["deep recursion", "deep values"]
  decreases masks.size

  if masks.is_empty() { return Mask.nothing() }
  if masks is [mask] { return mask }

  middle = masks.size / 2

  // allow(deep-input): Each call has half as many masks.
  Mask.union_all(masks[..middle]).union(Mask.union_all(masks[middle..]))
}

pub fn Mask.intersection(self, other: Mask) -> Mask {
  claim every path: List<Text> {
    result.selects(path) == (@selects(path) and other.selects(path))
  }

  claim terminates
  claim never panics except ["deep recursion", "deep values"]

  Mask { root: trie.combine(:intersection, @root, other.root) }
}

// Selects what this mask does, apart from what `other` does.
pub fn Mask.difference(self, other: Mask) -> Mask {
  claim every path: List<Text> {
    result.selects(path) == (@selects(path) and not other.selects(path))
  }

  claim terminates
  claim never panics except ["deep recursion", "deep values"]

  Mask { root: trie.combine(:difference, @root, other.root) }
}

pub fn Mask.complement(self) -> Mask {
  claim every path: List<Text> { result.selects(path) == not @selects(path) }
  claim terminates
  claim never panics except ["deep recursion", "deep values"]

  Mask.everything().difference(self)
}

// Moves the mask under a prefix, so that `name` under `friends.*` is `friends.*.name`.
pub fn Mask.under(self, prefix: [Step]) -> Mask {
  claim every path: List<Text> {
    result.selects(path) == (starts_with(path, prefix) and @selects(path[prefix.size..]))
  } by {
    strip_path(path, prefix)
  }

  Mask { root: @root.under(prefix) }
}

pub type Coverage = covered | misses(List<Text>)

pub Coverage is Shown {
  fn text(self) -> Text {
    match self {
      :covered => "covered"
      :misses(path) => "misses {path_text(path)}"
    }
  }
}

// Says whether this mask selects all that `wanted` does, and if it doesn't, gives a path that it
// misses. Where any key would do, that path has the lowest number that neither mask names there.
pub fn Mask.coverage(self, wanted: Mask) -> Coverage {
  claim match result {
    :covered => every path: List<Text> { @selects(path) or not wanted.selects(path) }
    :misses(path) => wanted.selects(path) and not @selects(path)
  }

  claim terminates
  claim never panics except ["deep recursion"]

  if trie.find_missed(@root, wanted.root) is some(path) { :misses(path) } else { :covered }
}

pub fn Mask.covers(self, wanted: Mask) -> Bool {
  claim result == every path: List<Text> { @selects(path) or not wanted.selects(path) }

  @coverage(wanted) is :covered
}

// Whether joining, intersecting, subtracting or comparing these masks takes at most `max_work`. At
// worst it takes the product of their sizes, so ask first if a stranger chose either of them.
pub fn Mask.can_combine(self, other: Mask, max_work: Size = default_max_work) -> Bool {
  claim terminates
  claim never panics except ["deep recursion"]

  work.can_combine(@root, other.root, max_work)
}

pub type NamesPosition = trim.NamesPosition

// Keeps each value whose own path is selected, and the objects and arrays that lead to one, in
// their order. Returns none if there's nothing to keep. A wildcard matches each item of an array,
// and a mask that picks an item by its position is refused.
pub fn Mask.trim(self, document: Tree) -> Tree? fails NamesPosition {
  // No unselected leaf is kept, not even an empty object or array.
  claim if succeeds {
    every path: List<Text> {
      if has_leaf(result, route_of(path)) { @selects(path) }
    }
  }

  // Nothing that's selected is lost, and nothing is made up.
  claim if succeeds {
    every path: List<Text> {
      every value: Tree {
        was_there = has_value(some(document), route_of(path), value)
        is_kept = has_value(result, route_of(path), value)
        (is_kept or not (was_there and @selects(path))) and (was_there or not is_kept)
      }
    }
  }

  // Each member and item that's wanted is kept once, in its order, and trimmed on its own.
  claim if succeeds { trim.is_exact(@root, document, result) }

  // It's refused exactly when the mask picks an item of an array that the document really has.
  claim if fails refusal {
    picks_item(@root, document, refusal.position)
  } else {
    every position: Text { not picks_item(@root, document, position) }
  }

  claim terminates
  claim never panics except ["deep recursion"]

  trim.trim(@root, document)
}

// The same as `trim`, for a document that's text. Numbers are kept exactly as they're written. Half
// of a surrogate pair is refused in any string or name. To read it as U+FFFD, pass the text through
// `json.make_strict`.
pub fn Mask.trim_json(self, source: [u8], options: json.Options = json.Options {}) -> Text?
    fails json.Error | NamesPosition {
  // What's written is the trimmed form of what was read, so `trim`'s claims hold of the text.
  claim if succeeds and is_strict(options) {
    is_readable(source, options) and any tree: Tree {
      is_text_of(source, options, tree) and @trim(tree) returns kept and is_written(kept, result)
    }
  }

  // It's refused only for its text, or for the reason that `trim` would give.
  claim if is_strict(options) and fails NamesPosition(refusal) {
    any tree: Tree {
      is_text_of(source, options, tree) and picks_item(@root, tree, refusal.position)
    }
  }

  claim if is_strict(options) { (fails json.Error(_)) == not is_readable(source, options) }

  claim terminates
  claim never panics except ["deep recursion"]

  (try @trim(document.read(source, options))).json()
}

pub type Clash = update.Clash
pub type ClashKind = update.ClashKind

// Gives each selected path of `stored` the value that `body` has there, or removes it if there's
// none. Stored values at unselected paths stay, and the body's are ignored. An array that has
// something unselected inside it keeps its items, which are paired with the body's by position.
//
// It's refused if `trim` would refuse either document, and otherwise for the first clash in the
// stored document's order.
pub fn Mask.update(self, stored: Tree, body: Tree) -> Tree fails NamesPosition | Clash {
  // Unselected values stay where they are, and are only added on the way to a selected one.
  claim if succeeds {
    every place: Place { update.is_spared(@root, stored, result, place) }
  } by {
    update.update_spares(@root, stored, body, result, place)
  }

  // Trimming the result gives what trimming the body does, apart from the order of members.
  claim if succeeds {
    every place: Place {
      shell_at(@trim(result), place) == shell_at(@trim(body), place)
    }
  } by {
    update.update_trims_as_body(@root, stored, body, result, place)
    trim.trimmed_places(@root, result, @trim(result), place)
    trim.trimmed_places(@root, body, @trim(body), place)
  }

  // What's selected is never erased by a body of the wrong shape.
  claim if succeeds {
    every place: Place { update.is_matched(@root, stored, body, place) }
  } by {
    update.update_matches(@root, stored, body, result, place)
  }

  // Each member and item is updated by those rules, and stored members keep their order.
  claim if succeeds { update.is_update(@root, stored, body, result) }

  // A clash's path leads to a stored value that really has it.
  claim if fails Clash(clash) {
    update.has_clash(@root, stored, body, clash.kind, route_of(clash.path))
  }

  // It's refused for a position exactly when trimming one of the documents would be.
  claim if fails NamesPosition(refusal) {
    picks_item(@root, stored, refusal.position) or picks_item(@root, body, refusal.position)
  } else {
    every position: Text {
      not picks_item(@root, stored, position) and not picks_item(@root, body, position)
    }
  }

  claim terminates
  claim never panics except ["deep recursion"]

  update.update(@root, stored, body)
}

// Which of an update's texts can't be read. One is the service's fault, and the other the client's.
pub type Unreadable = stored(json.Error) | body(json.Error)

pub Unreadable is Shown {
  fn text(self) -> Text {
    match self {
      :stored(error) => "can't read the stored document: {error}"
      :body(error) => "can't read the body: {error}"
    }
  }
}

// An update's result would be too large to read again, which is the client's fault. This doesn't
// have the result's size, which would tell the client how much is hidden.
pub data TooLarge { max_bytes: Int }

TooLarge is Shown {
  fn text(self) -> Text {
    "the updated document would be over {@max_bytes} bytes (max_bytes)"
  }
}

// The same as `update`, for documents that are text. Each is read as `trim_json` would, the stored
// one first, and numbers are kept exactly as they're written. Last of all, it's refused if the
// result is over the options' limit on bytes.
pub fn Mask.update_json(
  self,
  stored: [u8],
  body: [u8],
  options: json.Options = json.Options {},
) -> Text fails Unreadable | NamesPosition | Clash | TooLarge {
  // What's written is the update of what was read, so `update`'s claims hold of the text.
  claim if succeeds and is_strict(options) {
    any before: Tree {
      any sent: Tree {
        is_text_of(stored, options, before)
          and is_text_of(body, options, sent)
          and @update(before, sent) returns after
          and is_written(after, result)
      }
    }
  }

  // What's written is never too large to read again.
  claim if succeeds {
    result.size <= options.max_bytes and result.size <= json.max_size
  }

  // It's only refused for its size if nothing else is wrong, and the result really is too large.
  claim if is_strict(options) and fails TooLarge(_) {
    any before: Tree {
      any sent: Tree {
        is_text_of(stored, options, before)
          and is_text_of(body, options, sent)
          and @update(before, sent) returns after
          and after.json_text().size > min(options.max_bytes, json.max_size)
      }
    }
  }

  // A text that can't be read is refused before anything else, and the stored one first.
  claim if is_strict(options) {
    (fails Unreadable(:stored(_))) == not is_readable(stored, options)
      and (fails Unreadable(:body(_)))
        == (is_readable(stored, options) and not is_readable(body, options))
  }

  claim terminates
  claim never panics except ["deep recursion"]

  // With `from_request` left on, a handler that passed this error on would blame the client.
  stored_tree = document.read(stored, options) catch error {
    fail Unreadable.stored(json.Error { ..error, from_request: false })
  }

  body_tree = document.read(body, options) catch error { fail Unreadable.body(error) }
  updated = @update(stored_tree, body_tree).json()

  // The reader never goes above its own limit, whatever the options say.
  max_bytes = min(options.max_bytes, json.max_size)
  if updated.size > max_bytes { fail TooLarge { max_bytes } }
  updated
}

// Returns the path of the document's first overlooked member, such as `friends.1.phone` for the
// mask `$, -friends.phone`. A member is overlooked if its object is an item of an array, directly
// or through further arrays only, and at that array's path the mask treats the member's name
// differently from a key that it doesn't name. Check a policy before intersecting it with a
// request, which can erase the mistaken key.
pub fn Mask.find_overlooked(self, document: Tree) -> List<Text>? {
  // What's returned is overlooked, and nothing before it is. If there's none, nothing at all is.
  claim if result is some(path) { is_overlooked(@root, document, route_of(path)) }
  claim every other: List<Text> {
    if is_overlooked(@root, document, route_of(other)) {
      result is some(path) and is_no_later(document, route_of(path), route_of(other))
    }
  }

  claim terminates
  claim never panics except ["deep recursion"]

  overlooked.find(@root, document, [])
}

// Whether `pattern` matches the first keys of `path`.
pub spec fn starts_with(path: [Text], pattern: [Step]) -> Bool {
  pattern.size <= path.size and every i, step in pattern {
    if step is :key(key) { path[i] == key }
  }
}

proof fn strip_path(path: [Text], prefix: [Step]) {
  claim trie.strip(route_of(path), prefix)
    == if starts_with(path, prefix) { some(route_of(path[prefix.size..])) } else { none }

  if not path.is_empty() and not prefix.is_empty() { strip_path(path[1..], prefix[1..]) }
}
