import fieldmask { Mask, parse_pattern }

import ./texts { refusal, reprinted }

test reprinted {
  "id, profile.(name, email)" => "id, profile.email, profile.name"
  "(home, work).(city, zip)"  => "home.city, home.zip, work.city, work.zip"
  "(pet, friends.*).name"     => "friends.*.name, pet.name"
  "a.(b, c).d"                => "a.b.d, a.c.d"
  "((a, b).c, d).e"           => "a.c.e, b.c.e, d.e"
  "(a, (b, c), d.(e, f), g)"  => "a, b, c, d.e, d.f, g"
  `a.("(x, y)", z)`           => `a."(x, y)", a.z`
}

test "a group selects each of its keys" {
  user = `{"id":7,"profile":{"email":"e","role":"user","name":"Ann"}}`
  expect Mask.parse("id, profile.(name, email)").trim_json(user)
    == `{"id":7,"profile":{"email":"e","name":"Ann"}}`
}

test "groups nest" {
  expect reprinted("friends.*.(name, address.(city, zip))")
    == "friends.*.address.city, friends.*.address.zip, friends.*.name"
}

test "a - makes each written-out pattern an exception, in the pattern's place" {
  mask = Mask.parse("$, -(profile, friends.*).(phone, email), profile.email")
  user = `{"profile":{"phone":"1","email":"a"},"friends":[{"name":"Bo","phone":"2","email":"b"}]}`
  expect "{mask}" == "$, -friends.*.email, -friends.*.phone, -profile.phone"
  expect mask.trim_json(user) == `{"profile":{"email":"a"},"friends":[{"name":"Bo"}]}`
}

test "a choice may stand alone, or repeat or overlap another" {
  expect Mask.parse(each("a.(b)", "a.( b , b )", "((a.b))", "a.(b, b.c)")) == Mask.parse("a.b")
  expect Mask.parse("a.(*, b)") == Mask.parse("a.*")
}

test refusal {
  "a.()"      => "expected a key, a quoted key or * at byte 3"
  "a.( )"     => "expected a key, a quoted key or * at byte 4"
  "a.(b,)"    => "expected a key, a quoted key or * at byte 5"
  "a.(,b)"    => "expected a key, a quoted key or * at byte 3"
  "a.(b, -c)" => "expected a key, a quoted key or * at byte 6"
  "a.($)"     => "expected a key, a quoted key or * at byte 3"
  "a.(b"      => "expected a comma or a closing parenthesis at byte 4"
  "((a) "     => "expected a comma or a closing parenthesis at byte 5"
  "a.b)"      => "expected a comma at byte 3"
  "(a))"      => "expected a comma at byte 3"
  "a(b)"      => "expected a comma at byte 1"
  "a.(b)c"    => "expected a comma at byte 5"
  "(a)(b)"    => "expected a comma at byte 3"
  "(a(b))"    => "expected a comma or a closing parenthesis at byte 2"
  "$.(a)"     => "expected a comma at byte 1"
  "a. (b)"    => "expected a key, a quoted key or * at byte 2"
  "(a). b"    => "expected a key, a quoted key or * at byte 4"
  "(a) .b"    => "expected a comma at byte 4"
  "a.(b .c)"  => "expected a comma or a closing parenthesis at byte 5"
  "-(a, b)"   => "expected a pattern such as $ before the first exception at byte 0"
}

test "a prefix can't have a group" {
  expect parse_pattern("(a, b)") fails :malformed(0, _)
  expect parse_pattern("a.(b)") fails :malformed(2, _)
  expect parse_pattern(`"(a, b)"`) == [:key("(a, b)")]
}

test "max_depth counts the steps of each written-out pattern, and not parentheses" {
  text = each("a.(b.c, d).e", "a.(d, b.c).e", "(a.b, c).(d, e.f)", "a.b.c.(d)", "(((((a.b.c.d)))))")
  expect Mask.parse(text, max_depth: 4) succeeds
  expect Mask.parse(text, max_depth: 3) fails :too_deep(3)
}

test "groups that multiply are refused, even if their choices repeat" {
  group = each("(a, b)", "(a, a)")
  expect Mask.parse(List.filled(70, group).join(".")) fails :too_complex(100_000)
}

test "reading a group stops as soon as its choices are over a limit" {
  expect Mask.parse("(a, b, c, ?", max_work: 3) fails :malformed(10, _)
  expect Mask.parse("(a, b, c, d, ?", max_work: 3) fails :too_complex(3)
  expect Mask.parse("a, b, (c, d, ?", max_work: 3) fails :too_complex(3)
  expect Mask.parse("a.(b.(?", max_depth: 3) fails :malformed(6, _)
  expect Mask.parse("a.(b.(c.?", max_depth: 3) fails :too_deep(3)
}
