// The text of a mask, such as `profile, -profile.photos, friends.*.name`.
//
//     rules   = [pattern {"," ["-"] pattern}]
//     pattern = "$" | choice
//     choice  = (step | group) {"." (step | group)}
//     group   = "(" choice {"," choice} ")"
//     step    = "*" | bare key | JSON string

must only panic explicitly

part groups

import json
import scan { Scanner }

import ./rules { Rule, Verdict, verdict }
import ./trie { Route, Step }
import ./work { Budget, key_size }

// Any other key has to be quoted. Otherwise an exception in another syntax, such as `-photos[0]`,
// or with a dash that only looks like ours, would be read as an odd key and hide nothing.
const bare_key_bytes = ascii_set_where(c => c is 'a'..='z' | 'A'..='Z' | '0'..='9' | '_' | '-')

const any_step = "a key, a quoted key or *"

// :malformed has a byte offset, and what should have been there. The others have the limit.
pub type ParseError = malformed(Size, Text) | too_deep(Size) | too_complex(Size)

ParseError is Shown {
  fn text(self) -> Text {
    match self {
      :malformed(offset, expected) => "expected {expected} at byte {offset}"
      :too_deep(limit) => "a pattern has more than {limit} steps (max_depth)"
      :too_complex(limit) => "the mask takes more than {limit} units of work (max_work)"
    }
  }
}

// Each rule is paid for as it's read, since a list of them takes far more memory than their text.
pub fn parse_rules(text: Str, max_depth: Size, max_work: Size) -> List<Rule> fails ParseError {
  claim if succeeds {
    every rule in result { rule.pattern.size <= max_depth }
  }

  claim if succeeds { is_within(result, max_work) }
  claim terminates

  var input = scan.new(text), parsed = List<Rule>(), budget = Budget.new(max_work)
  first = input.skip_to_token() else return parsed

  // This would select nothing, though its author almost certainly means "everything but".
  if first == '-' {
    fail expected(input, "a pattern such as $ before the first exception")
  }

  loop {
    decreases input.remaining()

    // This bounds what's held on the way to a refusal too.
    invariant is_within(parsed, max_work - budget.units)

    is_exception = input.eat_token("-")
    (pattern, has_group) = read_pattern(edit input, max_depth)
    var rule = Rule { is_exception, pattern }
    if has_group {
      limits = Limits { max_depth, max_work }
      links = read_links(edit input, rule.pattern.size, limits, budget)
      write_out(links, 0, edit rule, limits, edit parsed, edit budget)
    } else {
      if not budget.pay_for_pattern(rule.pattern) { fail :too_complex(max_work) }
      parsed.push(rule)
    }

    if input.skip_to_token() is none { return parsed }
    if not input.eat(",") { fail expected(input, "a comma") }
  }
}

pub fn parse_pattern(text: Str, max_depth: Size) -> List<Step> fails ParseError {
  var input = scan.new(text)
  (pattern, has_group) = read_pattern(edit input, max_depth)
  if has_group { fail expected(input, any_step) }
  if input.skip_to_token() is not none { fail expected(input, "the end of the pattern") }
  pattern
}

// Reads a pattern's steps up to its first group, and says whether it has one.
fn read_pattern(edit input: Scanner, max_depth: Size) -> (List<Step>, Bool) fails ParseError {
  claim if succeeds {
    result.0.size <= max_depth and input.remaining() <= (old input).remaining()
  }

  var pattern = List<Step>()
  if input.eat_token("$") { return (pattern, false) }
  while pattern.size < max_depth {
    if input.peek_byte() == '(' { return (pattern, true) }
    pattern.push(read_step(edit input))
    if not input.eat(".") { return (pattern, false) }
  }

  fail :too_deep(max_depth)
}

fn read_step(edit input: Scanner) -> Step fails ParseError {
  if input.eat("*") { return :wildcard }
  match input.peek_byte() {
    some('"') => :key(read_quoted_key(edit input))
    some(byte) if byte != '-' and bare_key_bytes.has(byte) => :key(input.eat_while(bare_key_bytes))
    else => fail expected(input, any_step)
  }
}

fn read_quoted_key(edit input: Scanner) -> Text fails ParseError {
  start = input.offset()
  _ = input.eat("\"")
  while not input.eat("\"") {
    decreases input.remaining()

    _ = input.eat("\\")
    if input.next() is none { fail expected(input, "a closing quote") }
  }

  quoted = input.text_since(start)
  key = json.unquote(quoted) else fail :malformed(start, "a valid JSON string")

  // Every such half is read as U+FFFD, so the pattern would match keys that it doesn't name.
  if json.has_lone_surrogate(quoted) {
    fail :malformed(start, "a key without half of a surrogate pair")
  }

  // A key that had an escape comes with spare room, which a copy leaves behind.
  copy key
}

fn expected(input: Scanner, what: Str) -> ParseError { :malformed(input.offset(), what) }

pub fn rules_text(written: [Rule]) -> Text {
  written
    .map(rule => (if rule.is_exception { "-" } else { "" }) + pattern_text(rule.pattern))
    .join(", ")
}

pub fn pattern_text(pattern: [Step]) -> Text {
  if pattern.is_empty() { "$" } else { pattern.map(step_text).join(".") }
}

pub fn path_text(path: [Text]) -> Text { pattern_text(path.map(key => Step.key(key))) }

fn step_text(step: Step) -> Text {
  :key(key) = step else return "*"
  is_bare = not key.is_empty() and key[0] != '-' and key.bytes.all(byte => bare_key_bytes.has(byte))
  if is_bare { key } else { json.quote(key) }
}

// The rest is only for proofs.

// For each unit of work, there's at most one rule, eight steps and 64 bytes of keys.
spec fn is_within(written: [Rule], units: Int) -> Bool {
  written.size <= units
    and written.sum(rule => rule.pattern.size) <= 8 * units
    and written.sum(rule => rule.pattern.sum(step => key_size(step))) <= 64 * units
}
