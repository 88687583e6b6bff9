import fieldmask { Mask, NamesPosition }
import json { Sample }

import ./documents { Document, plain_trim }
import ./model { Formula }

fn trimmed(mask: Str, document: Str) -> Text? { Mask.parse(mask).trim_json(document) }

test "one client gets a profile without its photos, and another each friend's name" {
  user = `{"profile": {"name": "Ann", "photos": ["a.png"], "age": 31}, "friends": [`
    + `{"name": "Bo", "phone": "555"}, {"phone": "556"}, {"name": {"first": "Cy"}}]}`
  expect trimmed("profile, -profile.photos", user) == `{"profile":{"name":"Ann","age":31}}`
  expect trimmed("friends.*.name", user) == `{"friends":[{"name":"Bo"},{"name":{"first":"Cy"}}]}`
}

test trimmed {
  "$", `7`                                  => `7`
  "a", `7`                                  => none
  "", `{"a":1}`                             => none
  "b", `{"a":1}`                            => none
  "a.b", `{"a":1}`                          => none
  "a.b", `{"a":{}}`                         => none
  "a, -a.b", `{"a":1}`                      => `{"a":1}`
  "a, -a.b", `{"a":{"b":1}}`                => `{"a":{}}`
  "a, -a.*", `{"a":[1,2]}`                  => `{"a":[]}`
  "a", `{"a":null,"b":null}`                => `{"a":null}`
  "a, z", `{"z":1.50,"m":0,"a":1e999}`      => `{"z":1.50,"a":1e999}`
  "*.*.x", `[[{"x":1,"y":2}],[],[3]]`       => `[[{"x":1}]]`
  "*.name", `{"tags":[1],"pet":{"name":2}}` => `{"pet":{"name":2}}`
  "users.7", `{"users":{"7":1,"8":2}}`      => `{"users":{"7":1}}`
  "$, -pin", `{"p\u0069n":1234}`            => `{}`
}

test "items keep their order, their repeats and their own members" {
  items = `[{"b":2,"a":1},{"c":0},{"a":3},{"a":3},{"c":0,"b":4}]`
  expect trimmed("*.a, *.b", items) == `[{"b":2,"a":1},{"a":3},{"a":3},{"b":4}]`
}

test "an array's item can't be picked or hidden by its position" {
  expect trimmed(
    each("friends.1", "$, -friends.1"),
    each(`{"friends":["Bo","Cy"]}`, `{"friends":[]}`),
  ) fails NamesPosition { position: "1" }

  refusal = NamesPosition { position: "1" }
  expect "{refusal}" == "the mask names item 1 of an array, where only * can be used"
}

test "a mask that names a number is only refused where the document has an array" {
  expect trimmed("a.0, b", `{"a":{"0":1,"1":2},"b":[3],"c":[4]}`) == `{"a":{"0":1},"b":[3]}`
  expect trimmed("a.0", each(`{"b":[1]}`, `{"a":1}`, `[{"a":[1]}]`)) == none
  expect trimmed("*.a.0", `[{"a":{}},{"a":[1]}]`) fails NamesPosition { position: "0" }
}

test "a position is noticed among other keys, and only where it's treated differently" {
  expect trimmed(`"", 0x, 10, 9, a`, "[1]") fails NamesPosition { position: "10" }
  expect trimmed(`"", 0x, a`, "[1]") == none
  expect trimmed("*, 0", "[1]") == "[1]"
  expect Mask.parse("0, a").difference(Mask.parse("0")).trim_json("[1]") == none
}

test "a document that's malformed, ambiguous or too deep is refused" {
  deep = "[".repeat(101) + "]".repeat(101)
  expect trimmed("$", each(`{"a":`, `{"a":1,"a":2}`, "")) fails json.Error { .. }
  expect trimmed("$", deep) fails json.Error { cause: :too_deep, .. }
  expect Mask.everything().trim_json(deep, json.Options { max_depth: 101 }) == deep
}

test "a document with half of a surrogate pair is refused, and not silently changed" {
  document = each(`"\ud83d"`, `{"a":["x\ude00"]}`, `{"\ud801":1}`)
  expect trimmed(each("$", `$, -"\ufffd"`), document) fails json.Error { cause: :invalid, .. }
}

test "that refusal says why, and whether a client is at fault" {
  _ = Mask.everything()
      .trim_json(`"\ud83d"`, json.Options { from_request: true }) catch json.Error(e) {
    expect e.from_request and e.public_message().contains("half of a surrogate pair")
    return
  }

  expect false
}

test "a caller can choose to read half of a pair as U+FFFD" {
  expect Mask.everything().trim_json(json.make_strict(`"\ud83d"`, :null)) == "\"\u{fffd}\""
}

test "a string keeps its value, however it's escaped" {
  expect trimmed("$", `["\ud83d\ude00","\\ud83d","\u0000\/\n"]`) == `["😀","\\ud83d","\u0000/\n"]`
}

test "any value comes through as it was, beside one that's hidden" (sample: Sample, key: Text) {
  value = sample.tree()
  document = json.from_members([(key, value), (key + "!", value)])
  expect Mask.of([:key(key)]).trim_json(json.pretty(document.json()))
    == json.from_members([(key, value)]).json()
}

test "the lenient options don't let an unselected leaf through" {
  lenient = json.Options { allow_comments: true, allow_duplicates: true, keep_deeper_raw: true }
  mask = Mask.parse("$, -*.pin")
  expect mask.trim_json(`{"a":{"pin":1},"a":{"pin":2,/* "pin":3 */"pin":4,"b":5,}}`, lenient)
    == `{"a":{"b":5}}`
  expect mask.trim_json(`/* \*/"\ud83d"`, lenient) fails json.Error { cause: :invalid, .. }
  expect mask.trim_json(`{"a":{"pin":1}}`, json.Options {
    ..lenient,
    max_depth: 1,
  }) fails json.Error { .. }
}

test "trimming agrees with a plain version" (formula: Formula, document: Document) {
  for tree in document.trees() {
    plain = plain_trim(formula, tree, [])
    expect formula.mask().trim_json(tree.json()) == plain.map(kept => kept.json())
  }
}

test "a covered request can be answered from the earlier answer" (
  request: Formula,
  more: Formula,
  document: Document,
) {
  (later, earlier) = (request.mask(), request.mask().union(more.mask()))
  for tree in document.trees() {
    from_cache = if earlier.trim(tree) is some(answer) { later.trim(answer) } else { none }
    expect from_cache == later.trim(tree)
  }
}
