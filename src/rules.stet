// A list of rules is how a mask is written down. Each rule selects or excepts all that its pattern
// matches, and the last one that matches a path decides.

import ./trie { Node, Operation, Route, Step }
import ./work { Budget }

pub data Rule { is_exception: Bool, pattern: List<Step> }

// Returns the paths that the rules select, or none if the budget runs out.
pub fn to_node(rules: [Rule], edit budget: Budget) -> Node? {
  claim if result is some(node) {
    every route: Route { node.holds(route) == (verdict(rules, route) is :selected) }
  }

  (try effect_of(rules, edit budget)).added
}

// What some rules do to the paths that earlier ones chose: take these away, and then add those.
type Effect { removed: Node, added: Node }

// Works by halves, since adding rules one at a time would copy a wide node once for each.
fn effect_of(rules: [Rule], edit budget: Budget) -> Effect? {
  claim if result is some(effect) {
    every route: Route { effect.verdict(route) == verdict(rules, route) }
  }

  claim terminates
  decreases rules.size

  if rules.is_empty() {
    return Effect { removed: :whole(false), added: :whole(false) }
  }

  if rules is [rule] {
    matched = Node.whole(true).under(rule.pattern)
    if rule.is_exception { return Effect { removed: matched, added: :whole(false) } }
    return Effect { removed: :whole(false), added: matched }
  }

  middle = rules.size / 2
  prove every route: Route {
    verdict(rules, route) == verdict(rules[..middle], route).then(verdict(rules[middle..], route))
  } by {
    later_rules_win(rules, middle, route)
  }

  // allow(deep-input): Each call has half as many rules.
  earlier = try effect_of(rules[..middle], edit budget)
  later = try effect_of(rules[middle..], edit budget)
  kept = try combine(:difference, earlier.added, later.removed, edit budget)
  Effect {
    removed: try combine(:union, earlier.removed, later.removed, edit budget),
    added: try combine(:union, kept, later.added, edit budget),
  }
}

fn combine(operation: Operation, left: Node, right: Node, edit budget: Budget) -> Node? {
  // Most lists have few exceptions, and this step is free where there are none.
  if right is :whole(false) or budget.pay_to_combine(left, right) {
    trie.combine(operation, left, right)
  } else {
    none
  }
}

// The rest is only for proofs.

pub spec type Verdict = selected | excepted | unmatched

// What the last rule that matches says about a route.
pub spec fn verdict(rules: [Rule], route: Route) -> Verdict {
  last = rules.last() else return :unmatched
  if trie.strip(route, last.pattern) is none { return verdict(rules[..rules.size - 1], route) }
  if last.is_exception { :excepted } else { :selected }
}

spec fn Verdict.then(self, later: Verdict) -> Verdict {
  if later is :unmatched { self } else { later }
}

spec fn Effect.verdict(self, route: Route) -> Verdict {
  if @added.holds(route) {
    :selected
  } else if @removed.holds(route) {
    :excepted
  } else {
    :unmatched
  }
}

proof fn later_rules_win(rules: [Rule], middle: Int, route: Route) {
  require 0 <= middle <= rules.size
  claim verdict(rules, route)
    == verdict(rules[..middle], route).then(verdict(rules[middle..], route))

  if middle < rules.size { later_rules_win(rules[..rules.size - 1], middle, route) }
}
