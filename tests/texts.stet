// Builds the texts that tests try, and asks how they're refused. This isn't a .tests file, since
// the scripts in test/ use it too.
import fieldmask { Mask, default_max_depth, default_max_work }

pub fn joined(count: Size, item: fn(Int) -> Text) -> Text { List.filled_by(count, item).join(",") }

// Patterns that differ in a number, in the order in which they'd be printed. That's the cheapest
// order to read.
pub fn in_order(count: Size, before: Str, after: Str = "") -> Text {
  joined(count, n => "{before}{n.zero_pad(5)}{after}")
}

// Every text of up to `count` of these pieces.
pub fn all_texts(pieces: [Str], count: Int) -> List<Text> {
  claim terminates

  if count <= 0 { return [""] }

  // allow(deep-input): Tests only ask for a few pieces.
  shorter = all_texts(pieces, count - 1)
  [""] + pieces.flat_map(piece => shorter.map(rest => piece + rest))
}

pub fn thousand_exceptions() -> Mask { Mask.parse("$," + joined(1000, n => "-t{n}.*.secret")) }

// Each key of `thousand_exceptions` would get its own copy of this request's 90,000 patterns.
pub fn multiplying_request() -> Text {
  letters = "abcdefghijklmnopqrstuvwxyz".char_list()
  keys = joined(300, n => "{letters[n / 26]}{letters[n % 26]}")
  "*.({keys}).({keys},secret)"
}

pub fn reprinted(text: Str) -> Text { Mask.parse(text).text() }

// The message that a text is refused with, or "accepted".
pub fn refusal(
  text: Str,
  max_depth: Size = default_max_depth,
  max_work: Size = default_max_work,
) -> Text {
  _ = Mask.parse(text, max_depth, max_work) catch e { return "{e}" }
  "accepted"
}

// Any other refusal is passed on, so false means that the text is accepted.
pub fn is_too_complex(text: Str, max_work: Size = default_max_work) -> Bool {
  _ = Mask.parse(text, max_work: max_work) catch :too_complex(_) { return true }
  false
}
