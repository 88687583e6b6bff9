import fieldmask { Clash, Mask, NamesPosition, TooLarge, Unreadable }
import json

// The updated document, or the kind and the path of the clash.
fn updated(mask: Str, stored: Str, body: Str) -> Text {
  tree = Mask.parse(mask)
      .update(json.parse(stored).tree(), json.parse(body).tree()) catch Clash(e) {
    return "{e.kind.name} at {fieldmask.path_text(e.path)}"
  }

  tree.json()
}

test "selected members are set, removed and added, and the rest stay" {
  body = `{"address":{"city":"Oslo","zip":"1"},"name":null,"id":8}`
  expect updated("name, bio, address.city", `{"id":7,"name":"Ann","bio":"hi"}`, body)
    == `{"id":7,"name":null,"address":{"city":"Oslo"}}`
}

test "stored members keep their order at every level, and new ones follow in the body's" {
  expect updated("$", `{"b":{"y":1,"x":2},"a":3}`, `{"d":4,"a":5,"c":6,"b":{"w":7,"x":8,"y":9}}`)
    == `{"b":{"y":9,"x":8,"w":7},"a":5,"d":4,"c":6}`
}

test "an object with something unselected inside it can be changed, but not removed or replaced" {
  (mask, stored) = ("profile, -profile.role", `{"profile":{"name":"Ann","role":"user"}}`)
  expect updated(mask, stored, `{"profile":{"role":"admin","nick":"A"}}`)
    == `{"profile":{"role":"user","nick":"A"}}`
  expect updated(mask, stored, each(`{}`, `{"profile":null}`, `{"profile":[]}`))
    == "would_lose at profile"
  expect updated(mask, `{"profile":{"name":"Ann"}}`, `{}`) == `{}`
}

test "an unselected value is only in the way of something that's kept" {
  expect updated("a.b", each(`{"a":null}`, `{"a":[]}`), `{"a":{"b":1}}`) == "in_the_way at a"
  expect updated("a.b", `{"a":null}`, `{"a":{"c":1}}`) == `{"a":null}`
  expect updated("a.b", `{}`, `{"a":{"c":1}}`) == `{}`
  expect updated("a.x, z.x", `{"z":1,"a":2}`, `{"a":{"x":1},"z":{"x":1}}`) == "in_the_way at z"
}

test "a body of another kind can't erase what's selected inside an unselected value" {
  (mask, stored) = ("name, email", `{"name":1,"email":3,"z":2}`)
  expect updated(mask, stored, each(`[{"name":2}]`, `null`)) == "wrong_kind at $"
  expect updated(mask, stored, `{}`) == `{"z":2}`
  expect updated(mask, stored, `{"name":[1],"email":3,"z":[]}`) == `{"name":[1],"email":3,"z":2}`

  expect updated("a.b", `{"a":{"b":1}}`, `{"a":5}`) == "wrong_kind at a"
  expect updated("a.b", `{"a":{"b":1}}`, each(`{"a":{}}`, `{}`)) == `{"a":{}}`
  expect updated("a.b", `{"a":{"c":1}}`, `{"a":5}`) == `{"a":{"c":1}}`
}

fn with_names_from(body: Str) -> Text {
  updated("friends.*.name", `{"friends":[{"name":"Bo","phone":"2"}]}`, body)
}

test with_names_from {
  `{"friends":[]}`                  => "lengths_differ at friends"
  `{"friends":[{},{}]}`             => "lengths_differ at friends"
  `{"friends":["Cy"]}`              => "wrong_kind at friends.0"
  `{"friends":{"name":"Cy"}}`       => "wrong_kind at friends"
  `{"friends":{"x":{"name":"Cy"}}}` => "in_the_way at friends"
  `{"friends":[{}]}`                => `{"friends":[{"phone":"2"}]}`
  `{}`                              => `{"friends":[{"phone":"2"}]}`
}

const friends = `{"friends":[{"name":"Bo"},{"name":"Cy","phone":"1"}]}`

test "items stay in place if one of them has something unselected inside it" {
  mask = "$, -friends.*.phone"
  expect updated(mask, friends, `{"friends":[{"name":"Bob","phone":"9"},{"name":"Cyd"}]}`)
    == `{"friends":[{"name":"Bob"},{"name":"Cyd","phone":"1"}]}`
  expect updated(mask, friends, `{"friends":[{"name":"Cy"}]}`) == "lengths_differ at friends"
  expect updated(mask, friends, `{"friends":[]}`) == "lengths_differ at friends"

  body = `{"friends":[{"name":"Cy"},{"name":"Di","phone":"9"}]}`
  expect updated(mask, `{"friends":[{"name":"Bo"}]}`, body)
    == `{"friends":[{"name":"Cy"},{"name":"Di"}]}`
}

test "unselected items stay, and are paired with the body's before those are trimmed" {
  (mask, body) = ("friends.*.name", `{"friends":[{},{"name":"Di"}]}`)
  expect updated(mask, friends, `{}`) == `{"friends":[{},{"phone":"1"}]}`
  expect updated(mask, friends, body) == `{"friends":[{},{"name":"Di","phone":"1"}]}`
  expect updated(mask, `{}`, body) == `{"friends":[{"name":"Di"}]}`

  expect updated(
    "*.name",
    `{"tags":["a"],"pet":{"name":"Rex"}}`,
    `{"tags":["b","c"],"pet":{"name":"Max"}}`,
  ) == `{"tags":["a"],"pet":{"name":"Max"}}`
}

const one_unnamed = `{"friends":[{"phone":"1"},{"name":"Bo","phone":"2"}]}`

test "items are paired by position even if trimming dropped one, so a field can be filled in" {
  mask = "friends.*.name"
  expect Mask.parse(mask).trim_json(one_unnamed) == `{"friends":[{"name":"Bo"}]}`
  expect updated(mask, one_unnamed, `{"friends":[{"name":"Al"},{"name":"Bo"}]}`)
    == `{"friends":[{"phone":"1","name":"Al"},{"name":"Bo","phone":"2"}]}`

  // This is the limit that README.md gives: an added item can't be told from that.
  expect updated(mask, one_unnamed, `{"friends":[{"name":"Bo"},{"name":"Cy"}]}`)
    == `{"friends":[{"phone":"1","name":"Bo"},{"name":"Cy","phone":"2"}]}`
}

test "a mask that selects the items themselves keeps each in its place, and refuses another" {
  mask = "friends.*, -friends.*.*, friends.*.name"
  expect Mask.parse(mask).trim_json(one_unnamed) == `{"friends":[{},{"name":"Bo"}]}`
  expect updated(mask, one_unnamed, `{"friends":[{},{"name":"Bo"},{"name":"Cy"}]}`)
    == "lengths_differ at friends"
  expect updated(mask, one_unnamed, `{"friends":[{},{"name":"Bob"}]}`)
    == `{"friends":[{"phone":"1"},{"name":"Bob","phone":"2"}]}`
}

test "an exception that lacks its * doesn't protect an array's items from a write" {
  body = each(`{"friends":[{"phone":"9"}]}`, `{"friends":[]}`)
  expect updated("$, -friends.phone", `{"friends":[{"phone":"1"}]}`, body) == body
}

test "a clash can show that something is hidden" {
  expect updated("$, -profile.flag", `{"profile":{"flag":true}}`, `{}`) == "would_lose at profile"
  expect updated("$, -profile.flag", `{"profile":{"name":"Ann"}}`, `{}`) == `{}`
}

test "a position is refused in either document, before any clash" {
  expect updated("a.b, c.0", `{"a":1}`, `{"a":{"b":2},"c":[]}`) fails NamesPosition {
    position: "0",
  }

  expect updated("c.0", `{"c":[1]}`, `{}`) fails NamesPosition { position: "0" }
  expect updated("c.0", `{"c":{"0":1}}`, `{"c":{"0":2}}`) == `{"c":{"0":2}}`
  expect updated("a.0, b.1", `{"b":[]}`, `{"a":[]}`) fails NamesPosition { position: "1" }
}

test "a clash names the first value, and nothing inside it" {
  expect updated("$, -a.b.c", `{"a":{"b":{"c":1}}}`, `{}`) == "would_lose at a"
  expect updated("$, -a.b.c", `{"a":{"b":{"c":1}}}`, `7`) == "would_lose at $"
  expect updated("*.x", `[1,2]`, `[{"x":1}]`) == "lengths_differ at $"
  expect updated("*.x", `[{},2,3]`, `[{"x":1},{"x":2},{"x":3}]`) == "in_the_way at 1"
  expect updated("a.*, -a.*.x", `{"a":[1,{"x":1}]}`, `{}`) == "would_lose at a.1"
  expect updated("a.*, -a.*.x", `{"a":[1,{"x":1}]}`, `{"a":5}`) == "wrong_kind at a"
}

test updated {
  "$", `{"a":1}`, `null`                          => `null`
  "", `{"a":1}`, `{"a":2}`                        => `{"a":1}`
  "a", `7`, `8`                                   => `7`
  "a", `7`, `{"a":1}`                             => "in_the_way at $"
  "a.*", `{"a":[1,2]}`, `{}`                      => `{"a":[]}`
  "a.*", `{"a":[1]}`, `{"a":{"0":2}}`             => "in_the_way at a"
  "*.x", `[]`, `[1,{"x":1,"y":2}]`                => `[{"x":1}]`
  "$, -*", `[1]`, `[2,3]`                         => `[1]`
  "$, -*", `{"0":1}`, `[1]`                       => "would_lose at $"
  "$, -a.b", `{"a":{"b":{}}}`, `{}`               => "would_lose at a"
  "$, -a.b", `{"a":1}`, `{"a":{"b":1}}`           => `{"a":{}}`
  "$, -*.x", `[{"a":1,"b":2}]`, `[{"b":3,"a":4}]` => `[{"b":3,"a":4}]`
}

test "each clash says what's wrong, and where" {
  path: List<Text> = ["a.b", "1"]
  expect fieldmask.ClashKind.all.map(kind => "{Clash { kind, path }}") == [
    `the update would lose something unselected inside "a.b".1`,
    `another kind of value is in the way at "a.b".1`,
    `the arrays' lengths differ at "a.b".1`,
    `the body has the wrong kind of value at "a.b".1`,
  ]
}

test "as text, numbers stay as they were written" {
  expect Mask.parse("b").update_json(`{"a":1.10,"b":0}`, `{"b":1e400}`) == `{"a":1.10,"b":1e400}`
}

test "a text that can't be read is named, the stored one first" {
  mask = Mask.parse("b")
  deep = "[".repeat(101) + "]".repeat(101)
  bad = each(`{"b":1,"c":"\ud83d"}`, `{"b":1,"b":2}`, "", deep)
  expect mask.update_json(`{"a":1.10,"b":0}`, bad) fails Unreadable.body(_)
  expect mask.update_json("\{", bad) fails Unreadable.stored(_)
  expect mask.update_json(bad, `{"b":1}`) fails Unreadable.stored(_)
}

test "both texts are read before a position or a clash is refused" {
  mask = Mask.parse("a.b, c.0")
  expect mask.update_json(`{"c":[]}`, "\{") fails Unreadable.body(_)
  expect mask.update_json(`{"a":1,"c":[]}`, `{"a":{"b":2}}`) fails NamesPosition { position: "0" }
  expect mask.update_json(`{"a":1}`, `{"a":{"b":2}}`) fails Clash { kind: :in_the_way, path: ["a"] }
}

test "the options are for both texts" {
  mask = Mask.parse("b")
  lenient = json.Options { allow_comments: true, allow_duplicates: true }
  expect mask.update_json(`{"a":1,/* \ud83d */"a":2,}`, `{"b":1,"b":2} // \ud83d`, lenient)
    == `{"a":2,"b":2}`

  shallow = json.Options { max_depth: 1, keep_deeper_raw: each(false, true) }
  expect mask.update_json(`{"a":[[]]}`, `{}`, shallow) fails Unreadable.stored(_)
  expect mask.update_json(`{}`, `{"a":[[]]}`, shallow) fails Unreadable.body(_)
}

test "a result that would be over the limit on bytes is refused" {
  (mask, stored, body) = (Mask.parse("b"), `{"a":"0123456789"}`, `{"b":"0123456789"}`)
  max_bytes = each(30, 34)
  expect mask.update_json(stored, body, json.Options { max_bytes }) fails TooLarge(refusal)
    and "{refusal}" == "the updated document would be over {max_bytes} bytes (max_bytes)"
  expect mask.update_json(stored, body, json.Options { max_bytes: 35 })
    == `{"a":"0123456789","b":"0123456789"}`
  expect mask.update_json(stored, body, json.Options { max_bytes: 17 }) fails Unreadable.stored(_)
}

test "the result's size is the last thing that's refused, and whitespace doesn't count" {
  (mask, options) = (Mask.parse("b, c.d, e.0"), json.Options { max_bytes: 30 })
  body = `{"b":"0123456789","c":{"d":1}}`
  expect mask.update_json(`{"a":"0123456789"}`, body, options) fails TooLarge { max_bytes: 30 }
  expect mask.update_json(`{"a":"0123456789","c":1}`, body, options) fails Clash { .. }
  expect mask.update_json(`{"a":"0123456789","e":[]}`, body, options) fails NamesPosition { .. }
  expect mask.update_json(`{ "b" :              1 }`, body, options) == body
}

test "a text that's at the limit can be updated from itself" (name: Text, value: Text) {
  // Each is written as briefly as JSON allows.
  text = "\{{json.quote(name)}:[{json.quote(value)},\"/<é\u{7f}\u{2028}\"]}"
  expect Mask.everything().update_json(text, text, json.Options { max_bytes: text.size }) == text
}

test "only the body's error blames the client" {
  (mask, options) = (Mask.everything(), json.Options { from_request: true })
  bad = each("\{", `"\ud83d"`)
  expect mask.update_json(bad, "1", options) fails Unreadable.stored(json.Error {
    from_request: false,
    ..,
  })

  expect mask.update_json("1", bad, options) fails Unreadable.body(json.Error {
    from_request: true,
    ..,
  })
}

test "an unreadable text's message says which it is" {
  for (stored, body, start) in [
    ("\{", "1", "can't read the stored document: "),
    ("1", "\{", "can't read the body: "),
  ] {
    message = Mask.everything().update_json(stored, body) catch e { "{e}" }
    expect message.starts_with(start)
  }
}
