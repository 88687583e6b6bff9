// Drawn documents, and plain versions of looking inside a document and trimming it.
import json { Tree }

import ./model { Formula }

// A member can be named like a position. The model's formulas name only `a` and `b`.
pub table Key | text: Str {
  a           | "a"
  b           | "b"
  zero        | "0"
  one         | "1"
}

pub type Document = leaf(u8) | list(Items) | object(Members)
pub type Items = List<Document> where it.size <= 3
pub type Members = List<(Key, Document)> where it.size <= 3

fn Document.tree(self) -> Tree {
  match self {
    :leaf(number) => json.from_int(number)
    :list(items) => :list(items.map(item => item.tree()))
    :object(members) => {
      var object = json.from_members([])
      for (key, member) in members { _ = object.put(key.text, member.tree()) }
      object
    }
  }
}

// Drawn documents are often shallow, so each is also tried inside arrays and objects.
pub fn Document.trees(self) -> List<Tree> {
  inner = Document.list([:leaf(0), self])
  documents: List<Document> = [
    self,
    inner,
    :list([inner, inner]),
    :object([(:a, inner)]),
    :list([:object([(:b, inner)])]),
    :object([(:b, self), (:a, self), (:zero, self)]),
  ]
  documents.map(document => document.tree())
}

// An object's members, or an array's items with their positions as keys.
pub fn parts(tree: Tree?) -> List<(Text, Tree)> {
  match tree {
    some(:object(fields)) =>
      List.filled_by(fields.names.size, i => (fields.names[i], fields.values[i]))
    some(:list(items)) => List.filled_by(items.size, i => ("{i}", items[i]))
    else => []
  }
}

// A value of the same kind as `tree`, with other parts.
pub fn with_parts(tree: Tree, parts: [(Text, Tree)]) -> Tree {
  match tree {
    :object(_) => json.from_members(parts.map(part => (part.0[..], part.1)))
    :list(_) => :list(parts.map(part => part.1))
    else => tree
  }
}

// Asks the formula about the full path of every value.
pub fn plain_trim(formula: Formula, tree: Tree?, path: List<Text>) -> Tree? {
  kept = parts(tree)
    .filter_map(((key, inner)) => { (key, try plain_trim(formula, inner, path + [key])) })

  if formula.selects(path) or not kept.is_empty() { with_parts(try tree, kept) } else { none }
}
