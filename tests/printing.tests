// A printed mask has to read back under the limits that let it in, and not only under loose ones.
import fieldmask { Mask, default_max_work }

import ./model { Formula, Level }
import ./texts { is_too_complex, joined }

test "a short text that prints as a long one reads back" {
  mask = Mask.parse(joined(100, n => "*.c{n}") + "," + joined(100, n => "-r{n}.c{n}"))
  expect "{mask}".count(",") > 10_000 and Mask.parse("{mask}") == mask
}

// The least `max_work` that's enough for something.
fn least_work(is_enough: fn(Size) -> Bool) -> Size {
  var low: Size = 0, high = default_max_work
  while low < high {
    middle = (low + high) / 2
    if is_enough(middle) { high = middle } else { low = middle + 1 }
  }

  low
}

// One key is long, and a pattern can be deep, since both cost more.
type LongPattern = List<Level> where it.size <= 10

fn spelled(is_exception: Bool, pattern: [Level]) -> Text {
  steps = pattern.map(level => match level {
    :a => "a"
    :b => "b".repeat(30)
    :star => "*"
  })

  (if is_exception { "-" } else { "" }) + if steps.is_empty() { "$" } else { steps.join(".") }
}

test "a mask reads back with the least work that its text needed" (
  written: List<(Bool, LongPattern)>,
) {
  text = joined(min(written.size, 12), at => spelled(at > 0 and written[at].0, written[at].1))
  max_work = least_work(work => not is_too_complex(text, work))
  mask = Mask.parse(text, max_work: max_work)
  expect Mask.parse("{mask}", max_work: max_work) == mask
}

test "a combined mask reads back with the least work that combining needed" (
  x: Formula,
  y: Formula,
) {
  (a, b) = (x.mask(), y.mask())
  max_work = least_work(work => a.can_combine(b, work))
  for mask in [a.union(b), a.intersection(b), a.difference(b)] {
    expect Mask.parse("{mask}", max_work: max_work) == mask
  }
}
