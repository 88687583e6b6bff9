// Compares groups with a plain version, which writes them out as text and has no limits.
import fieldmask { Mask }
import random { Rng }
import scan { Scanner }

import ../src/syntax

import ./texts { all_texts }

data Mistake { offset: Size }

// Returns the written-out patterns of some steps and groups with dots between them.
fn plain_choice(edit input: Scanner) -> List<Text> {
  starts = plain_step(edit input)
  if not input.eat(".") { return starts }
  ends = plain_choice(edit input)
  starts.flat_map(start => ends.map(end => "{start}.{end}"))
}

const plain_steps: List<Text> = ["a", "b", "*", `"(, )"`, "k".repeat(60)]

fn plain_step(edit input: Scanner) -> List<Text> {
  for step in plain_steps {
    if input.eat(step) { return [step] }
  }

  if not input.eat("(") { fail Mistake { offset: input.offset() } }
  var patterns = List<Text>()
  loop {
    _ = input.skip_to_token()
    patterns.append(plain_choice(edit input))
    if input.eat_token(")") { return patterns }
    if not input.eat_token(",") { fail Mistake { offset: input.offset() } }
  }
}

fn written_out(text: Str) -> Text {
  var input = scan.new(text), patterns = List<Text>()
  while input.skip_to_token() is not none or not patterns.is_empty() {
    sign = if not patterns.is_empty() and input.eat("-") { "-" } else { "" }
    choices: List<Text> = if input.eat_token("$") { ["$"] } else { plain_choice(edit input) }
    patterns.append(choices.map(choice => sign + choice))
    if input.skip_to_token() is none { break }
    if not input.eat(",") { fail Mistake { offset: input.offset() } }
  }

  patterns.join(", ")
}

test written_out {
  "(a, b).(a, *), -b.(a, b.(*))" => "a.a, a.*, b.a, b.*, -b.a, -b.b.*"
}

fn expect_as_plain(text: Str) {
  plain = written_out(text) catch mistake {
    expect Mask.parse(text) fails :malformed(offset, _) and offset == mistake.offset
    return
  }

  expect syntax.parse_rules(text, 100, 100_000) == syntax.parse_rules(plain, 100, 100_000)
  expect Mask.parse(text) == Mask.parse(plain)
}

test "every short text is read as its written-out patterns, or refused where it goes wrong" {
  start = each("", "b.(", "$,-((b,")
  for rest in all_texts([`"(, )"`, "*", ".", ",", "(", ")", " ", "-", "$"], 5) {
    expect_as_plain(start + rest)
  }
}

fn gap(edit rng: Rng) -> Str { ["", "", " ", "\r\n\t"][rng.below(4)] }

// Has at most `size` steps.
fn drawn_choice(size: Int, edit rng: Rng) -> Text {
  if rng.below(3) == 0 { return "(" + drawn_choices(size, edit rng) + ")" }
  if size == 1 { return plain_steps[rng.below(plain_steps.size)] }
  left = 1 + rng.below(size - 1)
  drawn_choice(left, edit rng) + "." + drawn_choice(size - left, edit rng)
}

fn drawn_choices(size: Int, edit rng: Rng) -> Text {
  left = 1 + rng.below(size)
  first = gap(edit rng) + drawn_choice(left, edit rng) + gap(edit rng)
  if left == size { first } else { first + "," + drawn_choices(size - left, edit rng) }
}

type StepCount = Int where 1 <= it <= 14
type Lines = List<(Bool, StepCount)> where 1 <= it.size <= 3

fn drawn_text(lines: Lines, edit rng: Rng) -> Text {
  var patterns = List<Text>()
  for (is_exception, size) in lines {
    if is_exception and patterns.is_empty() { patterns.push("$") }
    patterns.push((if is_exception { "-" } else { "" }) + drawn_choice(size, edit rng))
  }

  patterns.join(", ")
}

test "so is a long text" (lines: Lines, seed: u32) {
  var rng = random.new(seed)
  for _ in 0..10 { expect_as_plain(drawn_text(lines, edit rng)) }
}

test "so is a long text with a byte out of place" (lines: Lines, seed: u32) {
  var rng = random.new(seed)
  text = drawn_text(lines, edit rng)
  for at, byte in text.bytes {
    // The plain version only knows its own keys, so those are left whole and apart.
    if byte is '(' | ')' | ',' | '.' and text[..at].count("\"") % 2 == 0 {
      other = ["(", ")", ",", ".", " ", "$"][rng.below(6)]
      expect_as_plain(text[..at] + other + text[at + 1..])
    }
  }
}

fn read_within(text: Str, max_depth: Size, max_work: Size) -> Mask? {
  Mask.parse(text, max_depth, max_work) catch :too_deep(_) | :too_complex(_) { none }
}

test "a text is within the limits just when its written-out patterns are" (
  lines: Lines,
  seed: u32,
) {
  var rng = random.new(seed)
  text = drawn_text(lines, edit rng)
  plain = written_out(text)
  for max_depth in 0..=14 {
    expect read_within(text, max_depth, 1000) == read_within(plain, max_depth, 1000)
  }

  for max_work in 0..100 {
    expect read_within(text, 100, max_work) == read_within(plain, 100, max_work)
  }
}
