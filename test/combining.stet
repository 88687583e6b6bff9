// Combines and compares the costliest masks that we know of.
import fieldmask { Mask }
import random

import ../tests/texts { in_order, joined, multiplying_request, thousand_exceptions }
import ./checks { check }

fn check_requests() {
  (policy, request) = (thousand_exceptions(), multiplying_request())
  check("taking a request that multiplies with the policy", time: 1s, () => {
    _ = Mask.parse_request(request, policy) catch e { return e is :too_complex(_) }

    false
  })

  check("taking the widest request that the policy can copy", () => {
    Mask.parse_request(in_order(95, "*.*.k"), policy).selects(["t999", "a", "k00094"])
  })
}

fn check_comparing() {
  check("comparing 100,000 small requests with one wide one", () => {
    earlier = Mask.parse(joined(5000, n => "k{n}"))
    for n in 0..100_000 {
      if earlier.covers(Mask.parse("k{n}.id")) != (n < 5000) { return false }
    }

    true
  })

  check("asking whether two masks multiply", () => {
    rows = Mask.parse(joined(2000, n => "row{n}.id"))
    columns = Mask.parse(joined(2000, n => "*.column{n}"))
    not rows.can_combine(columns)
  })
}

fn check_joining() {
  masks = List.filled_by(16_000, n => Mask.parse("k{n}"))
  var shuffled = copy masks, rng = random.new(1)
  rng.shuffle(edit shuffled)
  for (order, list) in [("rising", masks), ("falling", masks.reversed()), ("random", shuffled)] {
    check("joining 16,000 masks in {order} order", time: 1s, () => {
      all = Mask.union_all(list)
      all.selects(["k15999"]) and not all.selects(["k16000"])
    })
  }
}

fn main() {
  check_requests()
  check_comparing()
  check_joining()
}
