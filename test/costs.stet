// Gives the package the costliest masks that we know of, and fails if one takes too much time or
// memory. Each needs a small part of the time that it's allowed, so a slow machine passes too.
import fieldmask { Mask }
import tasks { Limits }

data Wrong { job: Text }

fn check<E: Copy>(job: Str, is_right: concurrent fn() -> Bool fails E) {
  Console.print(job)
  start = Clock.monotonic()
  if not tasks.isolated(limits: Limits { cpu: :total(5s), memory: 64 << 20 }, is_right) {
    fail Wrong { job }
  }

  Console.print("  {Clock.monotonic() - start}")
}

fn joined(count: Size, item: fn(Int) -> Text) -> Text { List.filled_by(count, item).join(",") }

// Each row has every column but one, so this has about `width` squared nodes, and prints them all.
fn grid(prefix: Str, width: Size) -> Text {
  joined(width, n => "{prefix}*.c{n}") + "," + joined(width, n => "-{prefix}r{n}.c{n}")
}

// The widest grid that's accepted.
fn widest_grid(prefix: Str) -> Mask {
  var width = 400
  loop {
    width -= 5
    return Mask.parse(grid(prefix, width)) catch :too_complex(_) { continue }
  }
}

fn is_too_complex(text: Str) -> Bool {
  _ = Mask.parse(text) catch e { return e is :too_complex(_) }
  false
}

fn main() {
  for steps in [1, 7, 8, 100] {
    for step in ["a", "*", `"\n"`, "k".repeat(62)] {
      rule = ",-" + List.filled(steps, step).join(".")
      text = "$" + rule.repeat(20_000_000 / rule.size)
      check("reading 20 MB of patterns with {steps} steps like {step}", () => is_too_complex(text))
    }
  }

  for depth in [0, 5, 50, 98] {
    check("printing the widest grid under {depth} wildcards", () => {
      widest_grid("*.".repeat(depth)).text().size > 50_000
    })
  }

  arrays = "[" + joined(100_000, _ => "[1]") + "]"
  check("trimming many arrays, with a long key that's almost a number", () => {
    Mask.parse("*." + "1".repeat(2_000_000) + "x").trim_json(arrays) is none
  })

  check("trimming many arrays, with many keys that are almost numbers", () => {
    Mask.parse(joined(2000, n => "*.{n.zero_pad(100)}x")).trim_json(arrays) is none
  })
}
