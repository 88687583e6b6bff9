// Reads a JSON document into a Tree, without changing any of its values.

must only panic explicitly

import json { Tree }

pub fn read(source: [u8], options: json.Options) -> Tree fails json.Error {
  claim if succeeds and not options.allow_comments { not json.has_lone_surrogate(source) }
  claim if succeeds and is_strict(options) { is_text_of(source, options, result) }
  claim if is_strict(options) { succeeds == is_readable(source, options) }

  parsed = json.parse_with(source, options)

  // The raw text has spaces where the comments were, so its only escapes are in strings.
  has_half_a_pair = if options.allow_comments {
    json.has_lone_surrogate(parsed.root().raw().text())
  } else {
    json.has_lone_surrogate(source)
  }

  // A Tree holds every such half as U+FFFD. That would change a string, and let a mask's key match
  // a name that it isn't.
  if has_half_a_pair {
    fail parsed.root().error("has half of a surrogate pair in a string")
  }

  parsed.tree()
}

// The rest is only for proofs.

// The json module only says what it reads when these are off, as they are by default.
pub spec fn is_strict(options: json.Options) -> Bool {
  not options.allow_comments and not options.allow_duplicates and not options.keep_deeper_raw
}

pub spec fn is_readable(source: [u8], options: json.Options) -> Bool {
  json.is_valid_json_for_options(source, options) and not json.has_lone_surrogate(source)
}

// Whether `source` spells `tree`, apart from its whitespace and how its strings are escaped.
pub spec fn is_text_of(source: [u8], options: json.Options, tree: Tree) -> Bool {
  text = json.text_to_parse(source, options)
  tree.json_text() == json.compact_text_at(text, json.top_value_offset(text))
}

pub spec fn is_written(tree: Tree?, text: Text?) -> Bool {
  if tree is some(value) {
    text is some(written) and written.bytes == value.json_text()
  } else {
    text is none
  }
}
