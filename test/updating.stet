// Updates large documents, and fails if that's much slower than trimming both of them.
import fieldmask { Mask }
import json

import ../tests/texts { joined }
import ./checks { check }

data Slow { job: Text }

const options = json.Options { max_depth: 10_000 }

// The best of three tries, so that a busy machine passes too.
fn time_of<E>(job: fn() fails E) -> Duration {
  var best = 1h
  for _ in 0..3 {
    start = Clock.monotonic()
    job()
    best = min(best, Clock.monotonic() - start)
  }

  best
}

fn check_update(job: Str, mask: Mask, stored: Str, body: Str, expected: Str) {
  check(job, megabytes: 512, time: 2s, () => mask.update_json(stored, body, options) == expected)

  // These leave out the time to read and write text, which would hide a slow update.
  stored_tree = json.parse_with(stored, options).tree()
  body_tree = json.parse_with(body, options).tree()
  trimming = time_of(() => { _ = (mask.trim(stored_tree), mask.trim(body_tree)) })
  updating = time_of(() => { _ = mask.update(stored_tree, body_tree) })
  Console.print("  as trees: {updating}, and {trimming} to trim both")

  // The extra time is for `$`, since trimming then only copies, while an update looks up each name.
  if updating > trimming * 5 + 300ms { fail Slow { job } }
}

fn object(count: Size, member: fn(Int) -> Text) -> Text { "\{{joined(count, member)}}" }
fn nested(depth: Size, items: Str) -> Text { "[".repeat(depth) + items + "]".repeat(depth) }

fn check_objects() {
  wide = object(200_000, n => "\"k{n}\":0")
  reversed = object(200_000, n => "\"k{199_999 - n}\":1")
  check_update(
    "200,000 members in reverse order",
    Mask.parse("$, -k5"),
    wide,
    reversed,
    object(200_000, n => "\"k{n}\":{if n == 5 { 0 } else { 1 }}"),
  )

  renamed = object(200_000, n => "\"j{n}\":1")
  check_update(
    "200,000 members removed, and as many added",
    Mask.everything(),
    wide,
    renamed,
    renamed,
  )

  check_update(
    "200,000 members, and a mask of 20,000 of them",
    Mask.parse(joined(20_000, n => "k{n}"), max_work: 100_000_000),
    wide,
    reversed,
    object(200_000, n => "\"k{n}\":{if n < 20_000 { 1 } else { 0 }}"),
  )

  deepest = `{"a":`.repeat(10_000) + "1" + "}".repeat(10_000)
  changed = deepest.replace("1", "2")
  check_update("the deepest objects that can be read", Mask.everything(), deepest, changed, changed)
}

fn check_arrays() {
  // Only the very last item has something hidden.
  stored = `{"j":1,"k":2},`.repeat(200_000) + `{"k01999":3}`
  body = `{"k":4,"j":5},`.repeat(200_000) + `{}`
  expected = `{"j":5,"k":4},`.repeat(200_000) + `{"k01999":3}`
  for depth in [1, 99] {
    hidden = Mask.parse(joined(2000, n => "k{n.zero_pad(5)}"))
    check_update(
      "200,000 items, in arrays {depth} deep",
      hidden.under(List.filled(depth, fieldmask.Step.wildcard)).complement(),
      nested(depth, stored),
      nested(depth, body),
      nested(depth, expected),
    )
  }

  check_update(
    "200,000 arrays, and a mask of 20,000 keys",
    Mask.parse("$," + joined(20_000, n => "-*.*.k{n.zero_pad(5)}")),
    nested(1, joined(200_000, _ => `[{"j":1,"k00007":2}]`)),
    nested(1, joined(200_000, _ => `[{"j":3}]`)),
    nested(1, joined(200_000, _ => `[{"j":3,"k00007":2}]`)),
  )
}

fn main() {
  check_objects()
  check_arrays()
}
