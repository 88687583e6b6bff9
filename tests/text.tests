import fieldmask { Mask, Step, default_max_work, parse_pattern, path_text }

import ./model { Formula }
import ./texts { refusal, reprinted }

test "patterns, exceptions and exceptions to those are read in order" {
  mask = Mask.parse(` profile, -profile.photos,profile.photos.*.id , "a.b".x-y `)
  expect mask.selects(["profile", "name"]) and mask.selects(["a.b", "x-y"])
  expect mask.selects(["profile", "photos", "0", "id"])
  expect not mask.selects(["profile", "photos", "0", "url"]) and not mask.selects(["a", "b", "x-y"])
  expect Mask.parse("a.b, -a") == Mask.nothing()
}

test "$ is everything, and a blank text is nothing" {
  expect Mask.parse("$") == Mask.everything()
  expect Mask.parse("$, -password") == Mask.parse("password").complement()
  expect Mask.parse(each("", " \n")) == Mask.nothing()
}

test "a quoted key is taken literally" {
  expect parse_pattern(`"*".*."".a."$"."q\"\\"."\u00e9é"`)
    == [:key("*"), :wildcard, :key(""), :key("a"), :key("$"), :key(`q"\`), :key("éé")]
}

// The byte at which a text is found to be malformed.
fn fault_at(text: Str) -> Int? {
  _ = Mask.parse(text) catch e {
    return if e is :malformed(offset, _) { offset } else { none }
  }

  none
}

test fault_at {
  "a,"            => 2
  ",a"            => 0
  "a,,b"          => 2
  "a."            => 2
  "a..b"          => 2
  "a. b"          => 2
  "a -b"          => 2
  "a, --b"        => 4
  "a.-b"          => 2
  "a*"            => 1
  "a.**"          => 3
  "$.a"           => 1
  " -password"    => 1
  "$, -photos[0]" => 10
  "$, –password"  => 3
  `a."b`          => 4
  `a."b\`         => 5
  `a."b\"`        => 6
  `a."\x"`        => 2
}

test "a key with half of a surrogate pair is refused, since it would match other keys too" {
  key = each(`"\ud800"`, `"\udc00"`, `"\ud83dx"`, `"\ude00\ud83d"`, `"\\\uD83D"`)
  expect Mask.parse("$, -{key}") fails :malformed(4, _)
  expect parse_pattern("a.{key}") fails :malformed(2, _)
}

test "a whole surrogate pair is a key, and so is what only looks like half of one" {
  expect parse_pattern(`"\ud83d\ude00"."\\ud83d"."\ufffd"`)
    == [:key("😀"), :key(`\ud83d`), :key("\u{fffd}")]
}

test "a prefix is one pattern" {
  expect parse_pattern("$") == []
  expect parse_pattern("a, b") fails :malformed(1, _)
  expect parse_pattern(each("", "-a")) fails :malformed(0, _)
}

test "a pattern that's too deep is refused" {
  expect Mask.parse("a" + ".a".repeat(99)) succeeds
  expect Mask.parse("a" + ".a".repeat(100)) fails :too_deep(100)
  expect Mask.parse("a" + ".a".repeat(100), max_depth: 101) succeeds
}

test "patterns that would multiply are refused" {
  bomb = List.filled_by(40, at => "*.".repeat(at) + "x." + "*.".repeat(40 - at) + "end{at}")
  expect Mask.parse(bomb.join(",")) fails :too_complex(100_000)
}

test "reading stops as soon as the patterns cost too much" {
  expect Mask.parse("a, b, c, ?", max_work: 3) fails :malformed(9, _)
  expect Mask.parse("a, b, c, d, ?", max_work: 3) fails :too_complex(3)
  expect Mask.parse("k".repeat(190), max_work: 3) succeeds
  expect Mask.parse("k".repeat(191), max_work: 3) fails :too_complex(3)
}

test "what a text costs depends on its order, its wildcards and its exceptions" {
  (text, least) = each(
    ("a, b, c", 5),
    ("c, b, a", 6),
    ("*.a, *.b, *.c", 6),
    ("*.c, *.b, *.a", 11),
    ("$, -b, $, -a", 12),
  )
  for max_work in 0..least {
    expect Mask.parse(text, max_work: max_work) fails :too_complex(_)
  }

  expect Mask.parse(text, max_work: least) succeeds
}

test "a text that keeps starting again is read for as long as its merges can be prepaid" {
  patterns = List.filled_by(7693, i => if i % 10 == 0 { "$" } else { "-k{i}" })
  expect Mask.parse(patterns[..7692].join(", ")).text() == "$, -k7691"
  expect Mask.parse(patterns.join(", ")) fails :too_complex(100_000)
}

test "an error says what's wrong, and names its limit" {
  expect refusal("a b") == "expected a comma at byte 2"
  expect refusal("a.b.c", max_depth: 2) == "a pattern has more than 2 steps (max_depth)"
  expect refusal("a,b", max_work: 1) == "the mask takes more than 1 units of work (max_work)"
}

test reprinted {
  ""                                    => ""
  "b,a.x,a"                             => "a, b"
  "profile,-profile.photos"             => "profile, -profile.photos"
  "friends.ann.age,friends.*.name"      => "friends.*.name, friends.ann.age"
  "friends.ann.name,friends.*.name"     => "friends.*.name"
  "$,-*.secret,admin.secret"            => "$, -*.secret, admin"
  "a,-a.*"                              => "a, -a.*"
  "*.a.x,b.*.y,b.a.z"                   => "*.a.x, b.*.y, -b.a, b.a.x, b.a.y, b.a.z"
  "*.x,*.y,-a.x"                        => "*.x, *.y, -a, a.y"
  `"plain"."-a"."a.b"."*"."$".""."é\n"` => `plain."-a"."a.b"."*"."$".""."é\n"`
}

test "a printed mask reads back as the same mask" (formula: Formula, prefix: List<Step>) {
  mask = formula.mask()
  expect Mask.parse("{mask}") == mask
  moved = mask.under(prefix).complement()

  // A long prefix can make a mask that's over either default limit.
  var max_work = default_max_work
  while not moved.can_combine(Mask.nothing(), max_work) { max_work *= 2 }

  expect Mask.parse("{moved}", max_depth: prefix.size + 3, max_work: max_work) == moved
}

test "a mask that's built too large for the limit only reads back under a higher one" {
  mask = Mask.of(List.filled(86, Step.key("a".repeat(2175)))).complement()
  expect not mask.can_combine(Mask.nothing()) and mask.can_combine(Mask.nothing(), 300_000)
  expect Mask.parse("{mask}") fails :too_complex(100_000)
  expect Mask.parse("{mask}", max_work: 300_000) == mask
}

test "a printed path reads back as its own keys" (path: List<Text>) {
  expect parse_pattern(path_text(path), max_depth: path.size) == path.map(key => Step.key(key))
}

test "a missed path is printed as a pattern" {
  earlier = Mask.parse(`links, -links."example.com"`)
  expect "{earlier.coverage(Mask.parse("links.*.title"))}" == `misses links."example.com".title`
  expect "{earlier.coverage(earlier)}" == "covered"
}
