import fieldmask { Mask }

import ./model { Formula }

fn thousand_exceptions() -> Mask {
  Mask.parse("$," + List.filled_by(1000, n => "-t{n}.*.secret").join(","))
}

test "a large policy still takes ordinary requests" {
  policy = thousand_exceptions()
  expect Mask.parse_request("t7.*.(name, secret)", policy) == Mask.parse("t7.*.name")
  expect Mask.parse_request("$", policy) == policy
}

test "a request that's cheap to read is refused if it multiplies with the policy" {
  request = List.filled_by(100, n => "*.k{n}.secret").join(",")
  expect Mask.parse(request) succeeds
  expect Mask.parse_request(request, thousand_exceptions()) fails :too_complex(100_000)
  expect Mask.parse_request(request, thousand_exceptions(), max_work: 400_000) succeeds
}

test "a request's text is refused as any other is" {
  policy = Mask.everything()
  expect Mask.parse_request("a b", policy) fails :malformed(2, _)
  expect Mask.parse_request("a.b", policy, max_depth: 1) fails :too_deep(1)
  expect Mask.parse_request("a,b", policy, max_work: 1) fails :too_complex(1)
}

test "what a request gives is within the limit on work" (x: Formula, y: Formula, max_work: u8) {
  wanted = Mask.parse_request("{x.mask()}", y.mask(), max_work: max_work) catch :too_complex(_) {
    expect not x.mask().can_combine(y.mask(), max_work)
    return
  }

  expect wanted == Formula.both(x, y).mask()
  expect wanted.can_combine(Mask.nothing(), max_work)
}
