// The default limits are there to stop masks that multiply, so they have to let in the rest.
import fieldmask { Mask }
import random { Rng }

import ./texts { joined }

test "a thousand ordinary patterns are within the limits" {
  mask = Mask.parse(joined(1000, at => "users.user{at}.profile.name"))
  expect mask.selects(["users", "user999", "profile", "name"])
}

test "so are a thousand that have ten steps each" {
  text = joined(1000, at => "data.orders.*.lines.*.product{at}.variants.*.price.amount")
  expect Mask.parse(text) succeeds
}

test "so are a thousand exceptions whose ids are in no order" {
  ids = List.filled_by(1000, at => "{(at * 7919 % 65_536).hex(8)}-9dad-41d1-80b4-00c04fd430c8")
  mask = Mask.parse("$, " + ids.map(id => "-users.{id}.profile.address.city").join(", "))
  expect mask.selects(["users", ids[999], "profile", "address", "country"])
  expect not mask.selects(["users", ids[999], "profile", "address", "city"])
}

// What the patterns have at one depth. A wildcard is never beside a key, so nothing multiplies.
type Level = star | field | one_of_two | one_of_ten | short_id | uuid
type Shape = List<Level> where 1 <= it.size <= 10

type Signs = selecting | excepting | mixed | mixed_after_everything

fn step(level: Level, edit rng: Rng) -> Text {
  match level {
    :star => "*"
    :field => "profile"
    :one_of_two => ["home", "work"][rng.below(2)]
    :one_of_ten => "field{rng.below(10)}"
    :short_id => "u{rng.below(100_000)}"
    :uuid => "{rng.below(1 << 32).hex(8)}-9dad-41d1-80b4-00c04fd430c8"
  }
}

fn thousand_patterns(shape: Shape, signs: Signs, seed: u8, has_short: Bool = false) -> Text {
  var rng = random.new(seed), patterns = List<Text>()
  if signs is :excepting | :mixed_after_everything { patterns.push("$") }
  while patterns.size < 1000 {
    is_exception = match signs {
      :selecting => false
      :excepting => true
      :mixed | :mixed_after_everything => not patterns.is_empty() and rng.below(2) == 0
    }

    // A few stop early, and so take in or hide some of the others.
    size = if has_short and rng.below(10) == 0 { 1 + rng.below(shape.size) } else { shape.size }
    steps = shape[..size].map(level => step(level, edit rng))
    patterns.push((if is_exception { "-" } else { "" }) + steps.join("."))
  }

  patterns.join(", ")
}

test "a thousand patterns that don't multiply are read, whatever their shape and order" (
  shape: Shape,
  signs: Signs,
  seed: u8,
  has_short: Bool,
) {
  set_time_limit(120s)
  expect Mask.parse(thousand_patterns(shape, signs, seed, has_short)) succeeds
}

test "so are those with the most steps, wherever they start to differ" {
  set_time_limit(120s)
  shared = each(0, 5, 9)
  start = List.filled(shared, each(Level.field, Level.one_of_two))
  shape = start + List.filled(10 - shared, Level.uuid)
  expect Mask.parse(thousand_patterns(shape, each(Signs.all), 1)) succeeds
}

test "so are those that keep starting again" {
  (whole, start) = each(("$", "-k"), ("users", "-users.k"))
  end = ".a".repeat(9 - start.count("."))
  patterns = List.filled_by(1000, i => if i % 10 == 0 { "{whole}" } else { "{start}{i}{end}" })
  expect Mask.parse(patterns.join(", ")) == Mask.parse(patterns[990..].join(", "))
}

// How a text without wildcards is drawn. One pattern in `short_every` has only `short_steps` steps,
// and so takes in earlier ones. The first `shared_steps` of each come from one of `families`.
data Plain {
  short_every: Int where 2 <= it <= 100,
  short_steps: Int where 0 <= it <= 3,
  shared_steps: Int where 0 <= it <= 10,
  families: Int where 1 <= it <= 500,
  has_uuids: Bool,
  is_mixed: Bool,
  seed: u8,
}

fn Plain.text(self) -> Text {
  var rng = random.new(@seed), patterns = List<Text>()
  for at in 0..1000 {
    is_short = at % @short_every == 0
    family = rng.below(@families)
    keys = List.filled_by(if is_short { @short_steps } else { 10 }, depth => {
      id = if depth < @shared_steps { family } else { at }
      if @has_uuids { "{id.hex(8)}-9dad-41d1-80b4-00c04fd430c8" } else { "k{id}" }
    })

    is_exception = at > 0 and if @is_mixed { rng.below(2) == 0 } else { not is_short }
    patterns.push((if is_exception { "-" } else { "" }) + fieldmask.path_text(keys))
  }

  patterns.join(", ")
}

test "any thousand patterns of up to ten keys are read" (plain: Plain) {
  set_time_limit(120s)
  expect Mask.parse(plain.text()) succeeds
}

test "so are those with long keys, however many steps they share" {
  set_time_limit(120s)
  plain = Plain {
    short_every: each(3, 10, 100),
    short_steps: each(0, 1),
    shared_steps: each(0, 1, 9),
    families: each(1, 50, 500),
    has_uuids: true,
    is_mixed: each(false, true),
    seed: 1,
  }

  expect Mask.parse(plain.text()) succeeds
}
