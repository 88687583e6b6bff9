// Compares the reader with a plain version, which has the limits but no groups. groups_model.tests
// compares a text that has groups with its written-out form.
import json
import scan { Scanner }

import ../src/rules { Rule }
import ../src/syntax { ParseError }
import ../src/trie { Step }

import ./texts { all_texts }

const bare_key_bytes = ascii_set_where(c => c is 'a'..='z' | 'A'..='Z' | '0'..='9' | '_' | '-')

fn plain_rules(text: Str, max_depth: Size, max_work: Size) -> List<Rule> fails ParseError {
  var input = scan.new(text), parsed = List<Rule>(), cost = 0
  first = input.skip_to_token() else return parsed
  if first == '-' {
    fail :malformed(input.offset(), "a pattern such as $ before the first exception")
  }

  loop {
    is_exception = input.eat_token("-")
    pattern = plain_pattern(edit input, max_depth)
    cost += plain_price(pattern)
    if cost > max_work { fail :too_complex(max_work) }
    parsed.push(Rule { is_exception, pattern })
    if input.skip_to_token() is none { return parsed }
    if not input.eat(",") { fail :malformed(input.offset(), "a comma") }
  }
}

// One unit, and another for each whole 64 bytes. A step is its key and a dot, and at least 8 bytes.
fn plain_price(pattern: [Step]) -> Int {
  1 + pattern.sum(step => if step is :key(key) { max(key.size + 1, 8) } else { 8 }) / 64
}

fn plain_prefix(text: Str, max_depth: Size) -> List<Step> fails ParseError {
  var input = scan.new(text)
  pattern = plain_pattern(edit input, max_depth)
  if input.skip_to_token() is not none { fail :malformed(input.offset(), "the end of the pattern") }
  pattern
}

fn plain_pattern(edit input: Scanner, max_depth: Size) -> List<Step> fails ParseError {
  var pattern = List<Step>()
  if input.eat_token("$") { return pattern }
  while pattern.size < max_depth {
    pattern.push(plain_step(edit input))
    if not input.eat(".") { return pattern }
  }

  fail :too_deep(max_depth)
}

fn plain_step(edit input: Scanner) -> Step fails ParseError {
  if input.eat("*") { return :wildcard }
  if input.peek_byte() is some(byte) and byte != '-' and bare_key_bytes.has(byte) {
    return :key(input.eat_while(bare_key_bytes))
  }

  start = input.offset()
  if not input.eat("\"") { fail :malformed(start, "a key, a quoted key or *") }
  while not input.eat("\"") {
    _ = input.eat("\\")
    if input.next() is none { fail :malformed(input.offset(), "a closing quote") }
  }

  quoted = input.text_since(start)
  key = json.unquote(quoted) else fail :malformed(start, "a valid JSON string")
  if json.has_lone_surrogate(quoted) {
    fail :malformed(start, "a key without half of a surrogate pair")
  }

  :key(key)
}

test "a text without groups is read as the plain version reads it, or refused in the same words" {
  (max_depth, max_work) = each((100, 100), (0, 100), (2, 1), (1, 2), (100, 0))
  pieces = ["a", "*", ".", ",", "-", "$", " ", `"(,)"`, `"\ud800"`, "k".repeat(70)]
  for start in all_texts(pieces, 4) {
    for end in ["", "a", ".", `"(`] {
      text = start + end
      plain = plain_rules(text, max_depth, max_work) catch error {
        expect syntax.parse_rules(text, max_depth, max_work) fails real and real == error
        continue
      }

      expect syntax.parse_rules(text, max_depth, max_work) == plain
    }
  }
}

test "so is a prefix, even if it has parentheses" {
  max_depth = each(0, 2, 100)
  for text in all_texts(["a", "*", ".", ",", "$", " ", "(", ")"], 5) {
    plain = plain_prefix(text, max_depth) catch error {
      expect syntax.parse_pattern(text, max_depth) fails real and real == error
      continue
    }

    expect syntax.parse_pattern(text, max_depth) == plain
  }
}
