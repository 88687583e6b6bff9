// Reads a pattern that has groups, such as `(home, work).(city, zip)`, and writes it out as a rule
// for each way of choosing.
//
// Groups multiply, so the steps are first only linked to each other, and each way is then paid for
// before it's kept. A tree of groups would be as deep as a stranger cared to nest parentheses.

part of syntax

// One step of the text. `next` is the first link that can follow it, unless it ends the pattern.
// `other` is the first of the later links that can stand in its place. So in `(a, b).c`, a's
// `other` is b, and both have c as their `next`.
data Link { step: Step, next: Size? = none, other: Size? = none }

// Groups that start at the link `first`, which is `depth` steps along a way. They're counted, so
// that a long run of parentheses takes no room.
data Opening { count: Size, first: Size, depth: Size }

// A pattern that's partly read. `way` is the links that lead to where the text has got to, by the
// latest choice of each group. `loose` is those that no dot has followed yet, in order. `first` is
// the first link of the step or group that has just ended.
type Linker {
  links: List<Link> = [],
  open: List<Opening> = [],
  way: List<Size> = [],
  loose: List<Size> = [],
  first: Size = 0,
}

// Adds a step, which comes after `opened` opening parentheses.
fn Linker.add_step(edit self, opened: Size, take step: Step) {
  @first = @links.size
  if opened > 0 {
    @open.push(Opening { count: opened, first: @first, depth: @way.size })
  }

  @links.push(Link { step })
  @way.push(@first)
  @loose.push(@first)
}

// After a dot, the coming step follows each end of the step or group that has just ended.
fn Linker.add_dot(edit self) {
  proved require every at in @loose { at < @links.size }

  while @loose.last() is some(end) and end >= @first {
    @links[end].next = @links.size
    _ = @loose.pop()
  }
}

// After a comma, the coming step stands in place of the one that started the last choice.
fn Linker.add_comma(edit self) {
  proved require @open.last() is some(opening) and opening.depth < @way.size
  proved require every at in @way { at < @links.size }

  depth = @open[@open.size - 1].depth
  @links[@way[depth]].other = @links.size
  @way.truncate(depth)
}

fn Linker.close_group(edit self) {
  proved require not @open.is_empty()

  edit opening = @open[@open.size - 1]
  @first = opening.first
  if opening.count > 1 { opening.count -= 1 } else { _ = @open.pop() }
}

data Limits { max_depth: Size, max_work: Size }

// Reads the rest of a pattern, from a group that comes after `depth` steps. It's refused as soon as
// the ways that it has passed through are over a limit, which bounds the links that are held. That
// only uses up a copy of the budget, since `write_out` pays for those ways among the rest.
fn read_links(edit input: Scanner, depth: Size, limits: Limits, budget: Budget) -> List<Link>
    fails ParseError {
  claim if succeeds { not result.is_empty() and is_linked(result, result.size - 1) }
  claim if succeeds { input.remaining() <= (old input).remaining() }
  claim terminates

  var linker = Linker {}, left = budget
  loop {
    decreases input.remaining()
    invariant input.remaining() <= (old input).remaining()
    invariant is_linked(linker.links, linker.links.size)
    invariant every at in linker.way { at < linker.links.size }
    invariant every at in linker.loose { at < linker.links.size }
    invariant every opening in linker.open { opening.depth <= linker.way.size }
    invariant every j in 0..linker.open.size {
      every i in 0..j { linker.open[i].depth <= linker.open[j].depth }
    }

    if depth + linker.way.size >= limits.max_depth { fail :too_deep(limits.max_depth) }
    opened = read_openings(edit input)
    linker.add_step(opened, read_step(edit input))

    while not linker.open.is_empty() and eat_closing(edit input) { linker.close_group() }

    if input.eat(".") {
      linker.add_dot()
    } else if linker.open.is_empty() {
      return take linker.links
    } else if input.eat_token(",") {
      way = linker.way.map(at => linker.links[at].step)
      if not left.pay_for_pattern(way) { fail :too_complex(limits.max_work) }
      linker.add_comma()
      _ = input.skip_to_token()
    } else {
      fail expected(input, "a comma or a closing parenthesis")
    }
  }
}

// Returns how many groups start here.
fn read_openings(edit input: Scanner) -> Size {
  var count: Size = 0
  while input.eat("(") {
    count += 1
    _ = input.skip_to_token()
  }

  count
}

// Whitespace is left alone unless a parenthesis follows it, since it can't come before a dot.
fn eat_closing(edit input: Scanner) -> Bool {
  var ahead = input
  if not ahead.eat_token(")") { return false }
  input = ahead
  true
}

// Keeps a copy of `rule` for each way to finish its pattern from the link at `first`, in the order
// of their choices.
fn write_out(
  links: [Link],
  first: Size,
  edit rule: Rule,
  limits: Limits,
  edit parsed: List<Rule>,
  edit budget: Budget,
) fails ParseError {
  proved require first < links.size and is_linked(links, links.size - 1)
  proved require is_within(parsed, limits.max_work - budget.units)
  proved require every kept in parsed { kept.pattern.size <= limits.max_depth }
  claim if succeeds {
    rule == old rule and is_within(parsed, limits.max_work - budget.units)
  }

  claim if succeeds {
    every kept in parsed { kept.pattern.size <= limits.max_depth }
  }

  // The new rules match just what some way does, and the earlier ones still decide the rest.
  claim if succeeds {
    every route: Route {
      verdict(parsed, route)
        == if matches_after(rule.pattern, links, first, route) {
          sign_of(rule)
        } else {
          verdict(old parsed, route)
        }
    }
  }

  claim terminates
  decreases links.size - first

  if rule.pattern.size >= limits.max_depth { fail :too_deep(limits.max_depth) }

  var at = first
  loop {
    decreases links.size - at
    invariant first <= at < links.size and rule == old rule
    invariant is_within(parsed, limits.max_work - budget.units)
    invariant every kept in parsed { kept.pattern.size <= limits.max_depth }
    invariant every route: Route {
      (if matches_after(rule.pattern, links, at, route) {
        matches_after(rule.pattern, links, first, route)
      })
        and (matches_after(rule.pattern, links, at, route)
          or verdict(parsed, route)
            == if matches_after(rule.pattern, links, first, route) {
              sign_of(rule)
            } else {
              verdict(old parsed, route)
            })
    }

    link = links[at]
    prove every route: Route {
      trie.strip(route, rule.pattern + [link.step])
        == if trie.strip(route, rule.pattern) is some(rest) {
          trie.strip(rest, [link.step])
        } else {
          none
        }
    } by {
      strip_one_more(route, rule.pattern, link.step)
    }

    rule.pattern.push(link.step)
    if link.next is some(next) {
      // allow(deep-input): It goes no deeper than `max_depth`.
      write_out(links, next, edit rule, limits, edit parsed, edit budget)
    } else {
      if not budget.pay_for_pattern(rule.pattern) { fail :too_complex(limits.max_work) }
      parsed.push(rule)
    }

    _ = rule.pattern.pop()
    at = link.other else return
  }
}

// The rest is only for proofs.

// Each link leads only to later ones, and to none after `last`.
spec fn is_linked(links: [Link], last: Int) -> Bool {
  every at, link in links {
    (if link.next is some(next) { at < next <= last })
      and (if link.other is some(other) { at < other <= last })
  }
}

spec fn sign_of(rule: Rule) -> Verdict {
  if rule.is_exception { :excepted } else { :selected }
}

// Whether a route starts with `start`, and then with some way from the link at `at`.
spec fn matches_after(start: [Step], links: [Link], at: Int, route: Route) -> Bool {
  trie.strip(route, start) is some(rest) and some_way_matches(links, at, rest)
}

spec fn some_way_matches(links: [Link], at: Int, route: Route) -> Bool {
  decreases links.size - at

  link = links.get(at) else return false
  if link.other is some(other)
      and at < other <= links.size
      and some_way_matches(links, other, route) {
    return true
  }

  rest = trie.strip(route, [link.step]) else return false
  next = link.next else return true
  at < next <= links.size and some_way_matches(links, next, rest)
}

proof fn strip_one_more(route: Route, start: [Step], step: Step) {
  claim trie.strip(route, start + [step])
    == if trie.strip(route, start) is some(rest) { trie.strip(rest, [step]) } else { none }

  if not start.is_empty() and route is :through(_, later) {
    strip_one_more(later, start[1..], step)
  }
}
