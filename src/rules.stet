// A list of rules is how a mask is written down. Each rule selects or excepts all that its pattern
// matches, and the last one that matches a path decides.

part ordered

import ./trie { Entry, Node, Operation, Route, Step }
import ./work { Budget, MergeBudget, PathBytes, step_bytes }

pub data Rule { is_exception: Bool, pattern: List<Step> }

// Returns the paths that the rules select, or none if that takes too much work. What's returned can
// be printed and read back within the same limit. work.stet says what's charged, and why.
pub fn to_node_within(rules: [Rule], max_work: Size) -> Node? {
  claim if result is some(node) {
    every route: Route { node.holds(route) == (verdict(rules, route) is :selected) }
  }

  if rules.is_empty() { return :whole(false) }
  if rules is [rule] { return rule.effect().added }
  match merged_to_node(rules, max_work) {
    some(node) => if work.can_keep(node, max_work) { node } else { none }
    none => ordered_to_node(rules, max_work)
  }
}

// Returns the paths that the rules select, or none if merging them takes too much work.
fn merged_to_node(rules: [Rule], max_work: Size) -> Node? {
  claim if result is some(node) {
    every route: Route { node.holds(route) == (verdict(rules, route) is :selected) }
  }

  var budget = try MergeBudget.for_rules(rules, max_work)
  (try effect_of(rules, edit budget)).added
}

// What some rules do to the paths that earlier ones chose: take these away, and then add those.
type Effect { removed: Node, added: Node }

fn Rule.effect(self) -> Effect {
  matched = Node.whole(true).under(@pattern)
  if @is_exception {
    Effect { removed: matched, added: :whole(false) }
  } else {
    Effect { removed: :whole(false), added: matched }
  }
}

// Works by halves, since adding rules one at a time would copy a wide node once for each.
fn effect_of(rules: [Rule], edit budget: MergeBudget) -> Effect? {
  claim if result is some(effect) {
    every route: Route { effect.verdict(route) == verdict(rules, route) }
  }

  claim terminates
  decreases rules.size

  if rules.is_empty() {
    return Effect { removed: :whole(false), added: :whole(false) }
  }

  if rules is [rule] { return rule.effect() }

  middle = rules.size / 2
  prove every route: Route {
    verdict(rules, route) == verdict(rules[..middle], route).then(verdict(rules[middle..], route))
  } by {
    later_rules_win(rules, middle, route)
  }

  // allow(deep-input): Each call has half as many rules.
  earlier = try effect_of(rules[..middle], edit budget)
  later = try effect_of(rules[middle..], edit budget)
  kept = try merge(:difference, earlier.added, later.removed, edit budget)
  Effect {
    removed: try merge(:union, earlier.removed, later.removed, edit budget),
    added: try merge(:union, kept, later.added, edit budget),
  }
}

fn merge(operation: Operation, left: Node, right: Node, edit budget: MergeBudget) -> Node? {
  if budget.pay_to_merge(left, right) { trie.combine(operation, left, right) } else { none }
}

// Returns rules that select what `node` does. There's at most one for each of its nodes.
pub fn of_node(node: Node) -> List<Rule> {
  claim every route: Route { node.holds(route) == (verdict(result, route) is :selected) }

  rules_between(some(:whole(false)), node)
}

// The rules that turn `start` into `goal`. If `start` is none, they have to work from any start.
fn rules_between(start: Node?, goal: Node) -> List<Rule> {
  claim every route: Route { verdict(result, route).leads(start, goal, route) }
  claim if start == goal { result.is_empty() }
  claim terminates
  decreases goal.size()

  var rules = List<Rule>()
  if start == goal { return rules }

  var base: Node = :whole(goal.has_root())
  if start is some(node) and can_build_on(node, goal) {
    base = node
  } else {
    rules.push(Rule { is_exception: not goal.has_root(), pattern: [] })
  }

  if goal is :whole(_) { return rules }

  // allow(deep-input): It goes no deeper than the longest pattern in the node.
  for_others = rules_between(base.others(), goal.others())
  has_wildcard = not for_others.is_empty()
  spec wildcard_rules = for_others
  append_under(edit rules, :wildcard, for_others)
  for at, entry in goal.named() {
    invariant verdict(rules, :end).leads(start, goal, :end)
    invariant every step: Step {
      every rest: Route {
        if step is :key(key) and goal.named()[at..].any(later => later.key == key) {
          verdict(rules, :through(step, rest)).gives(start, :through(step, rest))
            == verdict(wildcard_rules, rest).gives(base.after(step), rest)
        } else {
          verdict(rules, :through(step, rest)).leads(start, goal, :through(step, rest))
        }
      }
    }

    key = entry.key
    inherited = after_wildcard(base, has_wildcard, goal.others(), key)
    append_under(edit rules, :key(key), rules_between(inherited, entry.node))
  }

  rules
}

// Building on a node that names other keys would take rules to undo each of them, and the output
// could then be far larger than the goal.
fn can_build_on(start: Node, goal: Node) -> Bool {
  goal is :split(_)
    and start.has_root() == goal.has_root()
    and start.named().all(entry => goal.names(entry.key))
}

// What's under `key` once any rules for the wildcard have been applied to `base`, if that's a node
// that we already have. `others` is what they made of the keys that `base` doesn't name.
fn after_wildcard(base: Node, has_wildcard: Bool, others: Node, key: Str) -> Node? {
  if not base.names(key) { return others }
  if has_wildcard { none } else { base.child(key) }
}

// Changes the rules in place, since copying them would hold a large mask's patterns twice over.
fn append_under(edit rules: List<Rule>, step: Step, take inner: List<Rule>) {
  claim every route: Route {
    verdict(rules, route) == verdict(old rules, route).then(verdict_under(step, old inner, route))
  }

  for rule in take inner {
    var moved = rule
    moved.pattern.insert(0, step)
    rules.push(moved)
  }
}

// The rest is only for proofs.

pub spec type Verdict = selected | excepted | unmatched

// What the last rule that matches says about a route.
pub spec fn verdict(rules: [Rule], route: Route) -> Verdict {
  last = rules.last() else return :unmatched
  if trie.strip(route, last.pattern) is none { return verdict(rules[..rules.size - 1], route) }
  if last.is_exception { :excepted } else { :selected }
}

spec fn Verdict.then(self, later: Verdict) -> Verdict {
  if later is :unmatched { self } else { later }
}

spec fn verdict_under(step: Step, rules: [Rule], route: Route) -> Verdict {
  if route is :through(first, rest) and (step is :wildcard or step == first) {
    verdict(rules, rest)
  } else {
    :unmatched
  }
}

// Whether a route ends up selected, unless that depends on a start that isn't known.
spec fn Verdict.gives(self, start: Node?, route: Route) -> Bool? {
  if self is :unmatched { (try start).holds(route) } else { self is :selected }
}

spec fn Verdict.leads(self, start: Node?, goal: Node, route: Route) -> Bool {
  @gives(start, route) == some(goal.holds(route))
}

spec fn Effect.verdict(self, route: Route) -> Verdict {
  if @added.holds(route) {
    :selected
  } else if @removed.holds(route) {
    :excepted
  } else {
    :unmatched
  }
}

proof fn later_rules_win(rules: [Rule], middle: Int, route: Route) {
  require 0 <= middle <= rules.size
  claim verdict(rules, route)
    == verdict(rules[..middle], route).then(verdict(rules[middle..], route))

  if middle < rules.size { later_rules_win(rules[..rules.size - 1], middle, route) }
}
