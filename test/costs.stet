// Gives the package the costliest masks that we know of, and fails if one takes too much time or
// memory. Each needs a small part of the time that it's allowed, so a slow machine passes too.
import fieldmask { Mask }
import json
import random
import tasks { Limits }

import ../tests/texts { in_order, is_too_complex, joined, multiplying_request, thousand_exceptions }

data Wrong { job: Text }

fn check<E: Copy>(
  job: Str,
  megabytes: u8 = 64,
  time: Duration = 5s,
  is_right: concurrent fn() -> Bool fails E,
) {
  Console.print(job)
  start = Clock.monotonic()
  if not tasks.isolated(
    limits: Limits { cpu: :total(time), memory: Int(megabytes) << 20 },
    is_right,
  ) {
    fail Wrong { job }
  }

  Console.print("  {Clock.monotonic() - start}")
}

// Each row has every column but one, so this has about `width` squared nodes, and prints them all.
fn grid(prefix: Str, width: Size) -> Text {
  joined(width, n => "{prefix}*.c{n}") + "," + joined(width, n => "-{prefix}r{n}.c{n}")
}

// The widest grid that's accepted.
fn widest_grid(prefix: Str) -> Text {
  widths = List.filled_by(400, at => at + 1)
  grid(prefix, widths.partition_point(width => not is_too_complex(grid(prefix, width))))
}

fn check_groups() {
  check("reading groups that multiply", () => is_too_complex("a" + ".(a,b)".repeat(99)))
  check("reading a long key before many choices", () => {
    is_too_complex("k".repeat(2_000_000) + ".(" + in_order(50_000, "c") + ")")
  })

  check("reading many choices before a long key", () => {
    is_too_complex("(" + in_order(50_000, "c") + ")." + "k".repeat(2_000_000))
  })

  for steps in [1, 7, 65, 100] {
    for step in ["a", "(*)", `"\n"`, "k".repeat(62)] {
      choice = List.filled(steps, step).join(".") + ","
      text = "(" + choice.repeat(20_000_000 / choice.size)
      check("reading 20 MB of choices with {steps} steps like {step}", () => is_too_complex(text))
    }
  }

  (open, close) = ("(".repeat(10_000_000), ")".repeat(10_000_000))
  choices = in_order(99_000, "k")
  wrapped = open + choices + close
  check("reading many choices inside 20 MB of parentheses", () => {
    Mask.parse(wrapped) == Mask.parse(choices)
  })

  for (side, text) in [
    ("last", joined(99_000, n => "(k{n.zero_pad(5)}") + ")".repeat(99_000)),
    ("first", "(".repeat(99_000) + in_order(99_000, "k", ")")),
  ] {
    check("reading groups that each have another as their {side} choice", () => {
      Mask.parse(text) == Mask.parse(choices)
    })
  }

  for unit in ["(a,", "(a.", "(a).", "(a,b)."] {
    text = unit.repeat(20_000_000 / unit.size)
    check("reading 20 MB of {unit}", () => {
      _ = Mask.parse(text) catch :too_deep(_) | :too_complex(_) { return true }
      false
    })
  }

  // Every step is held twice, as a link and in a pattern.
  widest = "(" + in_order(99_000, "a.a.a.a.a.a.k") + ")"
  check("reading as many choices as can be held", megabytes: 112, () => {
    Mask.parse(widest).covers(Mask.parse("a.a.a.a.a.a.k98999"))
  })
}

fn check_requests() {
  (policy, request) = (thousand_exceptions(), multiplying_request())
  check("taking a request that multiplies with the policy", time: 1s, () => {
    _ = Mask.parse_request(request, policy) catch e { return e is :too_complex(_) }

    false
  })

  check("taking the widest request that the policy can copy", () => {
    Mask.parse_request(in_order(95, "*.*.k"), policy).selects(["t999", "a", "k00094"])
  })
}

fn main() {
  check_groups()
  check_requests()

  for steps in [1, 7, 8, 100] {
    for step in ["a", "*", `"\n"`, "k".repeat(62)] {
      rule = ",-" + List.filled(steps, step).join(".")
      text = "$" + rule.repeat(20_000_000 / rule.size)
      check("reading 20 MB of patterns with {steps} steps like {step}", () => is_too_complex(text))
    }
  }

  // A pattern's list of steps doubles as it grows, so 65 steps take the most room for their cost.
  long = "$" + (",-a" + ".a".repeat(64)).repeat(150_000)
  check("reading 20 MB of patterns with 65 steps", megabytes: 96, () => is_too_complex(long))

  for (step, depth) in [("*", 0), ("*", 5), ("a", 5), ("*", 50), ("a", 63), ("*", 98)] {
    text = widest_grid("{step}.".repeat(depth))
    check(
      "printing and reading back the widest grid under {depth} steps like {step}",
      megabytes: 96,
      () => {
        mask = Mask.parse(text)
        printed = "{mask}"
        printed.size > 50_000 and Mask.parse(printed) == mask
      },
    )
  }

  // Each of these bytes is printed as six.
  escaped = widest_grid("\"" + `\u0001`.repeat(108) + "\".")
  check("printing the widest grid under a key of control characters", megabytes: 128, () => {
    Mask.parse(escaped).text().size > 20_000_000
  })

  check("reading as many patterns as can be held", () => {
    mask = Mask.parse(in_order(99_000, "a.a.a.a.a.a.k"))
    mask.covers(Mask.parse("a.a.a.a.a.a.k98999"))
  })

  check("reading keys in order that each inherit a wide wildcard", () => {
    is_too_complex(in_order(40_000, "*.c") + "," + in_order(40_000, "r", ".x"))
  })

  // These are out of order, so they're merged. The most that get that far have 100,000 steps.
  for (count, steps) in [(7000, 100), (1000, 100), (7000, 14), (99_000, 7)] {
    for step in [".a", ".*"] {
      text = joined(count, n => "k{count - n}" + step.repeat(steps - 1))
      check("merging {count} patterns with {steps} steps like {step}", () => is_too_complex(text))
    }
  }

  // These have the most steps whose merges are paid for in advance, and far more.
  for (count, steps, is_refused) in [(127, 100, false), (7600, 1, false), (99_000, 1, true)] {
    for key in ["k", "k".repeat(58)] {
      text = joined(count, n => {
        if n % 10 == 0 { "$" } else { "-{key}{n}" + ".{key}".repeat(steps - 1) }
      })

      check(
        "merging {count} patterns with {steps} steps like {key}, that keep starting again",
        () => { is_too_complex(text) == is_refused },
      )
    }
  }

  check("printing many keys beside a wide wildcard", () => {
    wide = in_order(49_000, "*.*.c") + "," + in_order(49_000, "*.r")
    x = Mask.parse("x")

    // What's under x is equal to what it inherits, but isn't shared with it.
    twin = Mask.parse(wide).intersection(x).union(Mask.parse("x.y"))
    Mask.parse(wide).difference(x).union(twin).text().ends_with(", x.y")
  })

  arrays = "[" + joined(100_000, _ => "[1]") + "]"
  check("trimming many arrays, with a long key that's almost a number", () => {
    Mask.parse("*." + "1".repeat(2_000_000) + "x").trim_json(arrays) is none
  })

  check("trimming many arrays, with many keys that are almost numbers", () => {
    Mask.parse(joined(2000, n => "*.{n.zero_pad(100)}x")).trim_json(arrays) is none
  })

  // Each of these has one overlooked member, at its very end.
  wide = Mask.parse(in_order(20_000, "*.1") + "," + in_order(20_000, "*.k"))
  long_array = json.parse("[[" + `{"j":1,"k":2},`.repeat(200_000) + `{"k19999":3}]]`).tree()
  check("checking a long array against a wide mask", () => {
    wide.find_overlooked(long_array) == ["0", "200000", "k19999"]
  })

  many_arrays = json.parse("[" + `[{"j":1,"k":2}],`.repeat(200_000) + `[{"k19999":3}]]`).tree()
  check("checking many arrays against a wide mask", () => {
    wide.find_overlooked(many_arrays) == ["200000", "0", "k19999"]
  })

  nested = "[".repeat(9999) + `{"j":1},`.repeat(200_000) + `{"k":2}` + "]".repeat(9999)
  deepest = json.parse_with(nested, json.Options { max_depth: 10_000 }).tree()
  deep_mask = Mask.parse(joined(100, n => "0.".repeat(n) + "k"))
  check("checking the deepest arrays that can be read against the deepest mask", () => {
    deep_mask.find_overlooked(deepest) is some(path) and path.size == 10_000
  })

  masks = List.filled_by(16_000, n => Mask.parse("k{n}"))
  var shuffled = copy masks, rng = random.new(1)
  rng.shuffle(edit shuffled)
  for (order, list) in [("rising", masks), ("falling", masks.reversed()), ("random", shuffled)] {
    check("joining 16,000 masks in {order} order", time: 1s, () => {
      all = Mask.union_all(list)
      all.selects(["k15999"]) and not all.selects(["k16000"])
    })
  }
}
