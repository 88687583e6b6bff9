// Runs large and hostile inputs through the package, and prints how long each took.
import fieldmask { Mask }

import ../tests/texts { is_too_complex, joined, refusal }

data Wrong { job: Text }

fn check<E>(job: Str, is_right: fn() -> Bool fails E) {
  start = Clock.monotonic()
  if not is_right() { fail Wrong { job } }
  Console.print("{job}: {Clock.monotonic() - start}")
}

fn main() {
  check("a document of 200,000 friends", () => {
    friends = joined(200_000, n => "\{\"name\":\"n{n}\",\"phone\":{n},\"tags\":[1,2,3]}")
    names = joined(200_000, n => "\{\"name\":\"n{n}\"}")
    Mask.parse("*.name").trim_json("[{friends}]") == "[{names}]"
  })

  check("an object of 500,000 members", () => {
    rest = joined(500_000, n => "\"k{n}\":{n}")
    Mask.parse("$, -pin").trim_json("\{\"pin\":1,{rest}}") == "\{{rest}}"
  })

  check("a mask of 100,000 patterns", () => {
    mask = Mask.parse(joined(100_000, n => "users.u{n}.name"), max_work: 100_000_000)
    Mask.parse("{mask}", max_work: 100_000_000) == mask
      and mask.complement().complement() == mask
      and mask.coverage(Mask.parse("users.*.name")) == :misses(["users", "0", "name"])
  })

  check("100,000 small requests against one wide one", () => {
    earlier = Mask.parse(joined(5000, n => "k{n}"))
    for n in 0..100_000 {
      if earlier.covers(Mask.parse("k{n}.id")) != (n < 5000) { return false }
    }

    true
  })

  check("a mask 1,000 levels deep", () => {
    mask = Mask.of(List.filled(1000, fieldmask.Step.key("a")))
    Mask.parse("{mask}", max_depth: 1000) == mask
      and mask.complement().complement() == mask
      and not Mask.nothing().covers(mask)
  })

  check("a pattern of a million steps", () => {
    refusal("a.".repeat(1_000_000) + "a").ends_with("(max_depth)")
  })

  check("a million patterns", () => is_too_complex(joined(1_000_000, n => "k{n}")))

  check("wildcards that double the mask", () => {
    is_too_complex(joined(90, n => "*.".repeat(n) + "x." + "*.".repeat(90 - n) + "end{n}"))
  })

  check("a long key that would be copied under many others", () => {
    is_too_complex("*." + "k".repeat(1_000_000) + "," + joined(1000, n => "k{n}.x"))
  })

  check("a long key that would be printed many times", () => {
    is_too_complex(joined(1000, n => "*.k{n}") + ",-" + "k".repeat(1_000_000) + ".k0")
  })

  check("two masks that multiply", () => {
    rows = Mask.parse(joined(2000, n => "row{n}.id"))
    columns = Mask.parse(joined(2000, n => "*.column{n}"))
    not rows.can_combine(columns)
  })
}
