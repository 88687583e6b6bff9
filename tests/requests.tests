import fieldmask { Mask, NamesPosition }

import ./model { Formula }
import ./texts { joined, thousand_exceptions }

test "a large policy still takes ordinary requests" {
  policy = thousand_exceptions()
  expect Mask.parse_request("t7.*.(name, secret)", policy) == Mask.parse("t7.*.name")
  expect Mask.parse_request("$", policy) == policy
}

test "a request that's cheap to read is refused if it multiplies with the policy" {
  request = joined(100, n => "*.k{n}.secret")
  expect Mask.parse(request) succeeds
  expect Mask.parse_request(request, thousand_exceptions()) fails :too_complex(100_000)
  expect Mask.parse_request(request, thousand_exceptions(), max_work: 400_000) succeeds
}

test "a request's text is refused as any other is" {
  policy = Mask.everything()
  expect Mask.parse_request("a b", policy) fails :malformed(2, _)
  expect Mask.parse_request("a.b", policy, max_depth: 1) fails :too_deep(1)
  expect Mask.parse_request("a,b", policy, max_work: 1) fails :too_complex(1)
}

test "what a request gives is within the limit on work" (x: Formula, y: Formula, max_work: u8) {
  wanted = Mask.parse_request("{x.mask()}", y.mask(), max_work: max_work) catch :too_complex(_) {
    expect not x.mask().can_combine(y.mask(), max_work)
    return
  }

  expect wanted == Formula.both(x, y).mask()
  expect wanted.can_combine(Mask.nothing(), max_work)
}

test "a request for what's hidden, or for nothing, reads and writes nothing" {
  wanted = Mask.parse_request(each("password", ""), Mask.parse("$, -password"))
  stored = `{"a":1,"password":2}`
  expect wanted == Mask.nothing()
  expect wanted.trim_json(stored) == none
  expect wanted.update_json(stored, `{"password":3}`) == stored
}

test "the policy's own size counts, even for an empty request" {
  policy = Mask.parse("a, b")
  expect Mask.parse_request("", policy, max_work: 3) fails :too_complex(3)
  expect Mask.parse_request("", policy, max_work: 4) succeeds
}

test "items only keep their places if both the request and the policy select them" {
  request = "friends.*, -friends.*.*, friends.*.name"
  record = `{"friends":[{"phone":"1"},{"name":"Bo","phone":"2"}]}`
  expect Mask.parse_request(request, Mask.parse("$, -friends.*.phone")).trim_json(record)
    == `{"friends":[{},{"name":"Bo"}]}`
  expect Mask.parse_request(request, Mask.parse("friends.*.name")).trim_json(record)
    == `{"friends":[{"name":"Bo"}]}`
  expect Mask.parse(request).trim_json(`{"friends":["x",[1],{"phone":"1"}]}`)
    == `{"friends":["x",[],{}]}`
}

test "a client can store an array where the policy names a number, and the policy then refuses it" {
  policy = Mask.parse("$, -accounts.123.pin")
  stored = Mask.parse_request("accounts.*.name", policy)
    .update_json(`{"id":1}`, `{"accounts":[{"name":"x"}]}`)
  expect stored == `{"id":1,"accounts":[{"name":"x"}]}`
  expect policy.trim_json(stored) fails NamesPosition { position: "123" }
  expect policy.update_json(stored, `{"id":1}`) fails NamesPosition { position: "123" }
}

test "a refusal for a position can show a key that the policy hides" {
  wanted = Mask.parse_request("users", Mask.parse("$, -users.4711"))
  expect wanted.update_json(`{"users":{"1":1}}`, `{"users":[]}`) fails NamesPosition {
    position: "4711",
  }
}
