// Reads a JSON document into a Tree, without changing any of its values.

must only panic explicitly

import json { Tree }

pub fn read(source: [u8], options: json.Options) -> Tree fails json.Error {
  parsed = json.parse_with(source, options)

  // A Tree holds every such half as U+FFFD. That would change a string, and let a mask's key match
  // a name that it isn't.
  if json.has_lone_surrogate(source) {
    fail parsed.root().error("has half of a surrogate pair in a string")
  }

  parsed.tree()
}
