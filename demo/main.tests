import fieldmask { ParseError }
import system { FakeLog, FakeStdout }
import tasks { Limits }

import ../tests/texts { in_order, multiplying_request, thousand_exceptions }

test "the demo hides the password, reuses an answer, refuses a bad request and takes writes" {
  var stdout = FakeStdout.new()
  code = with Console = edit stdout, Log = FakeLog.new() { main() }
  expect code == 0
  expect stdout.out.utf8_lossy().lines() == [
    "allowed: $, -friends.*.phone, -profile.password",
    "request: profile, -profile.photos",
    "  the cache: misses profile",
    `  {"profile":{"name":"Ann"}}`,
    "request: profile.name",
    "  the cache: covered",
    `  {"profile":{"name":"Ann"}}`,
    "request: friends.*.name",
    "  the cache: misses friends.0.name",
    `  {"friends":[{"name":"Bo"},{"name":"Cy"}]}`,
    "request: (profile, friends.*).(name, phone)",
    "  the cache: misses profile.name",
    `  {"profile":{"name":"Ann"},"friends":[{"name":"Bo"},{"name":"Cy"}]}`,
    "request: friends[0]",
    "  refused: expected a comma at byte 7",
    "writable: $, -friends.*.phone, -profile.password, -profile.photos",
    `write: profile from {"profile":{"name":"Anna","password":"x"}}`,
    `  {"profile":{"name":"Anna","photos":["beach.png"]},"friends":[{"name":"Bo"},{"name":"Cy"}]}`,
    `write: friends from {"friends":[{"name":"Bob"},{"name":"Cy"}]}`,
    `  {"profile":{"name":"Anna","photos":["beach.png"]},"friends":[{"name":"Bob"},{"name":"Cy"}]}`,
    `write: friends from {"friends":[{"name":"Cy"}]}`,
    "  refused: the arrays' lengths differ at friends",
  ]
}

test "a policy that overlooks the friends' phones answers no request" {
  var stdout = FakeStdout.new()
  policy = Mask.parse("$, -friends.phone")
  with Console = edit stdout {
    expect serve(policy, ["profile.name", "friends.*.phone"]) fails Overlooks {
      path: ["friends", "0", "phone"],
    }
  }

  expect stdout.out.is_empty()
  refusal = Overlooks { path: ["friends", "0", "phone"] }
  expect "{refusal}" == "the policy overlooks friends.0.phone, since an array's items need a *"
}

test "no write changes what the policy protects, and one that's refused changes nothing" {
  policy = Mask.parse("$, -profile.password, -friends.*.phone")
  stored = with Console = FakeStdout.new() {
    take_writes(policy, policy, [
      Write { mask: "$", body: `{"profile":{"password":"x"},"friends":[{"phone":"9"},{"age":1}]}` },
      Write { mask: "$", body: `{"profile":{"name":"Eve"}}` },
      Write { mask: "$", body: `{"profile":` },
      Write { mask: "friends.0", body: `{}` },
      Write { mask: "friends[0]", body: `{}` },
    ])
  }

  expect stored
    == `{"profile":{"password":"hunter2"},`
      + `"friends":[{"phone":"555-0100"},{"phone":"555-0101","age":1}]}`
}

test "a policy that overlooks the friends' phones takes no write" {
  var stdout = FakeStdout.new()
  (right, wrong) = (Mask.parse("$, -friends.*.phone"), Mask.parse("$, -friends.phone"))
  (allowed, writable) = each((right, wrong), (wrong, right))
  with Console = edit stdout {
    expect take_writes(allowed, writable, [Write { mask: "$", body: `{}` }]) fails Overlooks { .. }
  }

  expect stdout.out.is_empty()
}

test "two requests that would take minutes to compare are answered at once" {
  var stdout = FakeStdout.new(), cache = Cache { mask: Mask.nothing(), answer: "\{}" }
  allowed = Mask.parse("$, -profile.password")
  with Console = edit stdout {
    expect cache.respond(in_order(24_000, "a", ".*.x"), allowed) == "\{}"

    // The policy's `profile` gets a copy of what's under the wildcard, which doubles the cost.
    expect cache.respond(in_order(24_000, "*.c", ".x"), allowed) fails ParseError.too_complex(_)
    expect cache.respond(in_order(16_000, "*.c", ".x"), allowed) == "\{}"
    expect cache.respond("profile", allowed) == `{"profile":{"name":"Ann","photos":["beach.png"]}}`
  }

  expect stdout.out.utf8_lossy().lines()[1] == "  the cache: too costly to compare"
}

test "a request that would fill memory with the policy is refused, for a read and for a write" {
  (policy, request) = (thousand_exceptions(), multiplying_request())
  is_write = each(false, true)
  printed = tasks.isolated(limits: Limits { memory: 200_000_000 }, () => {
    var stdout = FakeStdout.new()
    with Console = edit stdout {
      if is_write {
        _ = take_writes(policy, policy, [Write { mask: request, body: `{}` }])
      } else {
        serve(policy, [request])
      }
    }

    stdout.out.utf8_lossy()
  })

  expect request.size == 1812
  expect printed.lines()[1..]
    == ["  refused: the mask takes more than 100000 units of work (max_work)"]
}
