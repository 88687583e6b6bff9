// Prints the costliest masks that we know of, and reads them back.
import fieldmask { Mask }

import ../tests/texts { in_order, is_too_complex, joined }
import ./checks { check }

// Each row has every column but one, so this has about `width` squared nodes, and prints them all.
fn grid(prefix: Str, width: Size) -> Text {
  joined(width, n => "{prefix}*.c{n}") + "," + joined(width, n => "-{prefix}r{n}.c{n}")
}

// The widest grid that's accepted.
fn widest_grid(prefix: Str) -> Text {
  widths = List.filled_by(400, at => at + 1)
  grid(prefix, widths.partition_point(width => not is_too_complex(grid(prefix, width))))
}

fn check_within_limits() {
  for (step, depth) in [("*", 0), ("*", 5), ("a", 5), ("*", 50), ("a", 63), ("*", 98)] {
    text = widest_grid("{step}.".repeat(depth))
    check(
      "printing and reading back the widest grid under {depth} steps like {step}",
      megabytes: 96,
      () => {
        mask = Mask.parse(text)
        printed = "{mask}"
        printed.size > 50_000 and Mask.parse(printed) == mask
      },
    )
  }

  // Each of these bytes is printed as six.
  escaped = widest_grid("\"" + `\u0001`.repeat(108) + "\".")
  check("printing the widest grid under a key of control characters", megabytes: 128, () => {
    Mask.parse(escaped).text().size > 20_000_000
  })

  check("printing many keys beside a wide wildcard", () => {
    wide = in_order(49_000, "*.*.c") + "," + in_order(49_000, "*.r")
    x = Mask.parse("x")

    // What's under x is equal to what it inherits, but isn't shared with it.
    twin = Mask.parse(wide).intersection(x).union(Mask.parse("x.y"))
    Mask.parse(wide).difference(x).union(twin).text().ends_with(", x.y")
  })
}

fn check_beyond_limits() {
  check("reading back a mask of 100,000 patterns", megabytes: 256, time: 10s, () => {
    mask = Mask.parse(joined(100_000, n => "users.u{n}.name"), max_work: 100_000_000)
    Mask.parse("{mask}", max_work: 100_000_000) == mask
      and mask.complement().complement() == mask
      and mask.coverage(Mask.parse("users.*.name")) == :misses(["users", "0", "name"])
  })

  check("reading back a mask 1,000 levels deep", () => {
    mask = Mask.of(List.filled(1000, fieldmask.Step.key("a")))
    Mask.parse("{mask}", max_depth: 1000) == mask
      and mask.complement().complement() == mask
      and not Mask.nothing().covers(mask)
  })
}

fn main() {
  check_within_limits()
  check_beyond_limits()
}
