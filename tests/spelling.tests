// Writes masks as a client might, without the package's printer, which could share a mistake with
// its reader.
import fieldmask { Mask }

import ./model { Level, all_paths, matches }

type Spelling = bare | quoted | escaped

table Gap | text: Str {
  nothing | ""
  space   | " "
  lines   | "\r\n\t"
}

type Written = List<(Level, Spelling)> where it.size <= 3
data Line { is_exception: Bool, pattern: Written, before: Gap, after: Gap }

fn spelled(level: Level, spelling: Spelling) -> Text {
  if level is :star { return "*" }
  match spelling {
    :bare => level.name
    :quoted => "\"{level.name}\""
    :escaped => "\"\\u{Int(level.name[0]).hex(4)}\""
  }
}

fn Line.text(self) -> Text {
  steps = @pattern.map(((level, spelling)) => spelled(level, spelling))
  sign = if @is_exception { "-" } else { "" }
  @before.text + sign + (if steps.is_empty() { "$" } else { steps.join(".") }) + @after.text
}

test "a text selects what it says, however it's spaced and quoted" (lines: List<Line>) {
  text = lines.map(line => line.text()).join(",")
  if lines.first() is some(first) and first.is_exception {
    expect Mask.parse(text) fails :malformed(_, _)
    return
  }

  mask = Mask.parse(text)
  for path in all_paths() {
    last = lines.last_where(line => matches(line.pattern.map(step => step.0), path))
    expect mask.selects(path) == (last is some(line) and not line.is_exception)
  }
}

// Random text seldom parses, so this is made of the pieces that the syntax cares about.
table Piece | text: Str {
  key       | "a"
  number    | "0"
  dot       | "."
  comma     | ","
  dash      | "-"
  star      | "*"
  root      | "$"
  open      | "("
  close     | ")"
  space     | " "
  quote     | "\""
  backslash | "\\"
  half      | "\\ud800"
  accent    | "é"
  control   | "\n"
}

test "any text is refused at one of its own bytes, or else reads back" (pieces: List<Piece>) {
  text = pieces.map(piece => piece.text).join("")
  mask = Mask.parse(text) catch :malformed(offset, _) {
    expect offset <= text.size
    return
  }

  expect Mask.parse("{mask}") == mask
}
