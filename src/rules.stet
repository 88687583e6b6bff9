// A list of rules is how a mask is written down. Each rule selects or excepts all that its pattern
// matches, and the last one that matches a path decides.

part ordered

import ./trie { Entry, Node, Operation, Route, Step }
import ./work { Budget, PathBytes, step_bytes }

pub data Rule { is_exception: Bool, pattern: List<Step> }

// Returns the paths that the rules select, or none if that takes too much work. What's returned can
// be printed and read back within the same limit.
pub fn to_node_within(rules: [Rule], max_work: Size) -> Node? {
  claim if result is some(node) {
    every route: Route { node.holds(route) == (verdict(rules, route) is :selected) }
  }

  var merging = Budget.for_merging(max_work, is_prepaid: can_prepay(rules, max_work))
  var budget = Budget.new(max_work)

  // A printed mask can be far longer than the text that it came from, and too costly to merge.
  node = to_node(rules, edit merging) else return ordered_to_node(rules, edit budget)

  // This is what reading it back in order would cost. A single pattern just prints as itself.
  if rules.size <= 1 or budget.pay_for_node(node, 0) { node } else { none }
}

// Whether all the merges can be paid for in advance. Without wildcards nothing multiplies, so a
// round of merging visits each step a few times at most, and is charged for it once. Paying merge
// by merge would depend on the order, since each `$` has the exceptions after it turned inside out
// again at every round.
fn can_prepay(rules: [Rule], max_work: Size) -> Bool {
  rounds = max(rules.size.bit_width(), 1)
  var round = Budget.for_merging(max_work / rounds)
  for rule in rules {
    if rule.pattern.is_empty() and not round.pay_for_place(0) { return false }
    for step in rule.pattern {
      :key(key) = step else return false
      if not round.pay_for_place(key.size) { return false }
    }
  }

  true
}

// Returns the paths that the rules select, or none if the budget runs out.
fn to_node(rules: [Rule], edit budget: Budget) -> Node? {
  claim if result is some(node) {
    every route: Route { node.holds(route) == (verdict(rules, route) is :selected) }
  }

  // Each step becomes a node, which a merge may pass on without paying for it.
  if rules.size > 1 and rules.sum(rule => i128(rule.pattern.size)) > budget.units { return none }

  (try effect_of(rules, edit budget)).added
}

// What some rules do to the paths that earlier ones chose: take these away, and then add those.
type Effect { removed: Node, added: Node }

// Works by halves, since adding rules one at a time would copy a wide node once for each.
fn effect_of(rules: [Rule], edit budget: Budget) -> Effect? {
  claim if result is some(effect) {
    every route: Route { effect.verdict(route) == verdict(rules, route) }
  }

  claim terminates
  decreases rules.size

  if rules.is_empty() {
    return Effect { removed: :whole(false), added: :whole(false) }
  }

  if rules is [rule] {
    matched = Node.whole(true).under(rule.pattern)
    if rule.is_exception { return Effect { removed: matched, added: :whole(false) } }
    return Effect { removed: :whole(false), added: matched }
  }

  middle = rules.size / 2
  prove every route: Route {
    verdict(rules, route) == verdict(rules[..middle], route).then(verdict(rules[middle..], route))
  } by {
    later_rules_win(rules, middle, route)
  }

  // allow(deep-input): Each call has half as many rules.
  earlier = try effect_of(rules[..middle], edit budget)
  later = try effect_of(rules[middle..], edit budget)
  kept = try combine(:difference, earlier.added, later.removed, edit budget)
  Effect {
    removed: try combine(:union, earlier.removed, later.removed, edit budget),
    added: try combine(:union, kept, later.added, edit budget),
  }
}

fn combine(operation: Operation, left: Node, right: Node, edit budget: Budget) -> Node? {
  // Most lists have few exceptions, and this step is free where there are none.
  if right is :whole(false) or budget.pay_to_merge(left, right) {
    trie.combine(operation, left, right)
  } else {
    none
  }
}

// Returns rules that select what `node` does. There's at most one for each of its nodes.
pub fn of_node(node: Node) -> List<Rule> {
  claim every route: Route { node.holds(route) == (verdict(result, route) is :selected) }

  rules_between(some(:whole(false)), node)
}

// The rules that turn `start` into `goal`. If `start` is none, they have to work from any start.
fn rules_between(start: Node?, goal: Node) -> List<Rule> {
  claim every route: Route { verdict(result, route).leads(start, goal, route) }
  claim if start == goal { result.is_empty() }
  claim terminates
  decreases goal.size()

  var rules = List<Rule>()
  if start == goal { return rules }

  var base: Node = :whole(goal.has_root())
  if start is some(node) and can_build_on(node, goal) {
    base = node
  } else {
    rules.push(Rule { is_exception: not goal.has_root(), pattern: [] })
  }

  if goal is :whole(_) { return rules }

  // allow(deep-input): It goes no deeper than the longest pattern in the node.
  for_others = rules_between(base.others(), goal.others())
  has_wildcard = not for_others.is_empty()
  spec wildcard_rules = for_others
  append_under(edit rules, :wildcard, for_others)
  for at, entry in goal.named() {
    invariant verdict(rules, :end).leads(start, goal, :end)
    invariant every step: Step {
      every rest: Route {
        if step is :key(key) and goal.named()[at..].any(later => later.key == key) {
          verdict(rules, :through(step, rest)).gives(start, :through(step, rest))
            == verdict(wildcard_rules, rest).gives(base.after(step), rest)
        } else {
          verdict(rules, :through(step, rest)).leads(start, goal, :through(step, rest))
        }
      }
    }

    key = entry.key
    inherited = after_wildcard(base, has_wildcard, goal.others(), key)
    append_under(edit rules, :key(key), rules_between(inherited, entry.node))
  }

  rules
}

// Building on a node that names other keys would take rules to undo each of them, and the output
// could then be far larger than the goal.
fn can_build_on(start: Node, goal: Node) -> Bool {
  goal is :split(_)
    and start.has_root() == goal.has_root()
    and start.named().all(entry => goal.names(entry.key))
}

// What's under `key` once any rules for the wildcard have been applied to `base`, if that's a node
// that we already have. `others` is what they made of the keys that `base` doesn't name.
fn after_wildcard(base: Node, has_wildcard: Bool, others: Node, key: Str) -> Node? {
  if not base.names(key) { return others }
  if has_wildcard { none } else { base.child(key) }
}

// Changes the rules in place, since copying them would hold a large mask's patterns twice over.
fn append_under(edit rules: List<Rule>, step: Step, take inner: List<Rule>) {
  claim every route: Route {
    verdict(rules, route) == verdict(old rules, route).then(verdict_under(step, old inner, route))
  }

  for rule in take inner {
    var moved = rule
    moved.pattern.insert(0, step)
    rules.push(moved)
  }
}

// The rest is only for proofs.

pub spec type Verdict = selected | excepted | unmatched

// What the last rule that matches says about a route.
pub spec fn verdict(rules: [Rule], route: Route) -> Verdict {
  last = rules.last() else return :unmatched
  if trie.strip(route, last.pattern) is none { return verdict(rules[..rules.size - 1], route) }
  if last.is_exception { :excepted } else { :selected }
}

spec fn Verdict.then(self, later: Verdict) -> Verdict {
  if later is :unmatched { self } else { later }
}

spec fn verdict_under(step: Step, rules: [Rule], route: Route) -> Verdict {
  if route is :through(first, rest) and (step is :wildcard or step == first) {
    verdict(rules, rest)
  } else {
    :unmatched
  }
}

// Whether a route ends up selected, unless that depends on a start that isn't known.
spec fn Verdict.gives(self, start: Node?, route: Route) -> Bool? {
  if self is :unmatched { (try start).holds(route) } else { self is :selected }
}

spec fn Verdict.leads(self, start: Node?, goal: Node, route: Route) -> Bool {
  @gives(start, route) == some(goal.holds(route))
}

spec fn Effect.verdict(self, route: Route) -> Verdict {
  if @added.holds(route) {
    :selected
  } else if @removed.holds(route) {
    :excepted
  } else {
    :unmatched
  }
}

proof fn later_rules_win(rules: [Rule], middle: Int, route: Route) {
  require 0 <= middle <= rules.size
  claim verdict(rules, route)
    == verdict(rules[..middle], route).then(verdict(rules[middle..], route))

  if middle < rules.size { later_rules_win(rules[..rules.size - 1], middle, route) }
}
