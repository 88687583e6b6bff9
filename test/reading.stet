// Reads the costliest texts that we know of.
import fieldmask { Mask }

import ../tests/texts { in_order, is_too_complex, joined, refusal }
import ./checks { check }

fn check_long_texts() {
  for steps in [1, 7, 8, 100] {
    for step in ["a", "*", `"\n"`, "k".repeat(62)] {
      rule = ",-" + List.filled(steps, step).join(".")
      text = "$" + rule.repeat(20_000_000 / rule.size)
      check("reading 20 MB of patterns with {steps} steps like {step}", () => is_too_complex(text))
    }
  }

  // A pattern's list of steps doubles as it grows, so 65 steps take the most room for their cost.
  long = "$" + (",-a" + ".a".repeat(64)).repeat(150_000)
  check("reading 20 MB of patterns with 65 steps", megabytes: 96, () => is_too_complex(long))

  check("reading as many patterns as can be held", () => {
    mask = Mask.parse(in_order(99_000, "a.a.a.a.a.a.k"))
    mask.covers(Mask.parse("a.a.a.a.a.a.k98999"))
  })

  check("reading a pattern of a million steps", () => {
    refusal("a.".repeat(1_000_000) + "a").ends_with("(max_depth)")
  })

  check("reading a million patterns", () => is_too_complex(joined(1_000_000, n => "k{n}")))
}

fn check_wildcards() {
  check("reading keys in order that each inherit a wide wildcard", () => {
    is_too_complex(in_order(40_000, "*.c") + "," + in_order(40_000, "r", ".x"))
  })

  check("reading wildcards that double the mask", () => {
    is_too_complex(joined(90, n => "*.".repeat(n) + "x." + "*.".repeat(90 - n) + "end{n}"))
  })

  check("reading a long key that would be copied under many others", () => {
    is_too_complex("*." + "k".repeat(1_000_000) + "," + joined(1000, n => "k{n}.x"))
  })

  check("reading a long key that would be printed many times", () => {
    is_too_complex(joined(1000, n => "*.k{n}") + ",-" + "k".repeat(1_000_000) + ".k0")
  })
}

fn check_merging() {
  // These are out of order, so they're merged. The most that get that far have 100,000 steps.
  for (count, steps) in [(7000, 100), (1000, 100), (7000, 14), (99_000, 7)] {
    for step in [".a", ".*"] {
      text = joined(count, n => "k{count - n}" + step.repeat(steps - 1))
      check("merging {count} patterns with {steps} steps like {step}", () => is_too_complex(text))
    }
  }

  // These have the most steps whose merges are paid for in advance, and far more.
  for (count, steps, is_refused) in [(127, 100, false), (7600, 1, false), (99_000, 1, true)] {
    for key in ["k", "k".repeat(58)] {
      text = joined(count, n => {
        if n % 10 == 0 { "$" } else { "-{key}{n}" + ".{key}".repeat(steps - 1) }
      })

      check(
        "merging {count} patterns with {steps} steps like {key}, that keep starting again",
        () => { is_too_complex(text) == is_refused },
      )
    }
  }
}

fn check_groups() {
  check("reading groups that multiply", () => is_too_complex("a" + ".(a,b)".repeat(99)))
  check("reading a long key before many choices", () => {
    is_too_complex("k".repeat(2_000_000) + ".(" + in_order(50_000, "c") + ")")
  })

  check("reading many choices before a long key", () => {
    is_too_complex("(" + in_order(50_000, "c") + ")." + "k".repeat(2_000_000))
  })

  for steps in [1, 7, 65, 100] {
    for step in ["a", "(*)", `"\n"`, "k".repeat(62)] {
      choice = List.filled(steps, step).join(".") + ","
      text = "(" + choice.repeat(20_000_000 / choice.size)
      check("reading 20 MB of choices with {steps} steps like {step}", () => is_too_complex(text))
    }
  }

  // Every step is held twice, as a link and in a pattern.
  widest = "(" + in_order(99_000, "a.a.a.a.a.a.k") + ")"
  check("reading as many choices as can be held", megabytes: 112, () => {
    Mask.parse(widest).covers(Mask.parse("a.a.a.a.a.a.k98999"))
  })
}

fn check_nested_groups() {
  (open, close) = ("(".repeat(10_000_000), ")".repeat(10_000_000))
  choices = in_order(99_000, "k")
  wrapped = open + choices + close
  check("reading many choices inside 20 MB of parentheses", () => {
    Mask.parse(wrapped) == Mask.parse(choices)
  })

  for (side, text) in [
    ("last", joined(99_000, n => "(k{n.zero_pad(5)}") + ")".repeat(99_000)),
    ("first", "(".repeat(99_000) + in_order(99_000, "k", ")")),
  ] {
    check("reading groups that each have another as their {side} choice", () => {
      Mask.parse(text) == Mask.parse(choices)
    })
  }

  for unit in ["(a,", "(a.", "(a).", "(a,b)."] {
    text = unit.repeat(20_000_000 / unit.size)
    check("reading 20 MB of {unit}", () => {
      _ = Mask.parse(text) catch :too_deep(_) | :too_complex(_) { return true }
      false
    })
  }
}

fn main() {
  check_long_texts()
  check_wildcards()
  check_merging()
  check_groups()
  check_nested_groups()
}
