// Reads rules that are in the order in which `of_node` writes them. At each level, that's the rule
// for the level itself, then the wildcard's rules, and then each key's. Those need no combining, so
// they only cost what the node itself does, however many there are.

part of rules

// Returns the paths that the rules select, or none if they're out of order or cost too much.
fn ordered_to_node(rules: [Rule], max_work: Size) -> Node? {
  claim if result is some(node) {
    every route: Route { node.holds(route) == (verdict(rules, route) is :selected) }
  }

  var budget = Budget.new(max_work)
  read_level(some(:whole(false)), rules, Level { depth: 0, path_bytes: 0 }, edit budget)
}

// How far along their patterns some rules have been read.
data Level { depth: Int, path_bytes: PathBytes } where 0 <= depth <= path_bytes

fn Level.after(self, key: Str) -> Level {
  Level { depth: @depth + 1, path_bytes: @path_bytes + step_bytes(key, :kept) }
}

// Undoes `rules_between`, for rules that all start with the steps that lead to `level`.
fn read_level(start: Node?, rules: [Rule], level: Level, edit budget: Budget) -> Node? {
  claim if result is some(node) {
    every route: Route {
      verdict_below(rules, level.depth, route).leads(start, node, route)
    }
  }

  claim budget.units <= old budget.units
  claim terminates
  decreases (budget.units, 1)

  if rules.first() is some(first) and first.pattern.size == level.depth {
    prove every route: Route {
      verdict_below(rules, level.depth, route)
        == verdict_below(rules[..1], level.depth, route)
          .then(verdict_below(rules[1..], level.depth, route))
    } by {
      later_rules_win_below(rules, 1, level.depth, route)
    }

    // allow(deep-input): It goes no deeper than the longest pattern.
    return read_children(:whole(not first.is_exception), rules[1..], level, edit budget)
  }

  read_children(try start, rules, level, edit budget)
}

fn read_children(base: Node, rules: [Rule], level: Level, edit budget: Budget) -> Node? {
  claim if result is some(node) {
    every route: Route {
      verdict_below(rules, level.depth, route).leads(base, node, route)
    }
  }

  claim budget.units <= old budget.units
  claim terminates
  decreases (budget.units, 0)

  if rules.is_empty() {
    return if budget.pay_for_subtree(base, level.path_bytes) { base } else { none }
  }

  if not budget.pay_for_node(level.path_bytes) { return none }

  depth = level.depth
  var done = run_end(rules, 0, depth, :wildcard)
  for_others = rules[..done]
  others = try read_level(base.others(), for_others, level.after(""), edit budget)
  keys = keys_at(base, rules, depth)
  var named = List<Entry>()
  for at, key in keys {
    invariant 0 <= done <= rules.size and budget.units < old budget.units
    invariant named.size == at and every i in 0..at { named[i].key == keys[i] }
    invariant verdict_below(rules[..done], depth, :end) is :unmatched
    invariant every entry in named {
      every rest: Route {
        verdict_below(rules[..done], depth, :through(:key(entry.key), rest))
          .leads(base.after(:key(entry.key)), entry.node, rest)
      }
    }

    invariant every step: Step {
      every rest: Route {
        named.any(entry => step == :key(entry.key))
          or verdict_below(rules[..done], depth, :through(step, rest))
            == verdict_below(for_others, depth + 1, rest)
      }
    }

    end = run_end(rules, done, depth, :key(key))
    inherited = after_wildcard(base, not for_others.is_empty(), others, key)
    node = try read_level(inherited, rules[done..end], level.after(key), edit budget)
    named.push(Entry { key, node })
    done = end
  }

  if done < rules.size { return none }

  prove rules[..done] == rules
  prove every entry in base.named() { named.any(child => child.key == entry.key) }
  prove every step: Step {
    every rest: Route {
      verdict_below(rules, depth, :through(step, rest)).leads(
        base.after(step),
        if step is :key(key) { trie.lookup(named, others, key) } else { others },
        rest,
      )
    }
  }

  trie.branch(base.has_root(), named, others)
}

// Where the run of rules that starts at `start`, and has `step` at this depth, ends.
fn run_end(rules: [Rule], start: Int, depth: Int, step: Step) -> Int {
  require 0 <= start <= rules.size, depth >= 0
  claim start <= result <= rules.size
  claim every route: Route {
    verdict_below(rules[..result], depth, route)
      == verdict_below(rules[..start], depth, route).then(
        if route is :through(first, rest) and (step is :wildcard or step == first) {
          verdict_below(rules[start..result], depth + 1, rest)
        } else {
          :unmatched
        }
      )
  }

  var end = start
  while end < rules.size and rules[end].pattern.get(depth) == step { end += 1 }
  end
}

// The keys that `base` names, or that a rule has at this depth, each once and in order.
fn keys_at(base: Node, rules: [Rule], depth: Int) -> List<Str> {
  claim every j in 0..result.size {
    every i in 0..j { result[i] < result[j] }
  }

  claim every entry in base.named() { result.has(entry.key) }

  var keys = base.keys()
  for rule in rules {
    // This list is held while the levels below are read, so a run of rules only adds to it once.
    if rule.pattern.get(depth) is some(:key(key)) and keys.last() != key { keys.push(key) }
  }

  keys.sort()
  keys.dedup()
  keys
}

// The rest is only for proofs.

// The same as `verdict`, with the first `depth` steps of each pattern left out.
spec fn verdict_below(rules: [Rule], depth: Int, route: Route) -> Verdict {
  last = rules.last() else return :unmatched
  if not 0 <= depth <= last.pattern.size or trie.strip(route, last.pattern[depth..]) is none {
    return verdict_below(rules[..rules.size - 1], depth, route)
  }

  if last.is_exception { :excepted } else { :selected }
}

proof fn later_rules_win_below(rules: [Rule], middle: Int, depth: Int, route: Route) {
  require 0 <= middle <= rules.size
  claim verdict_below(rules, depth, route) == verdict_below(rules[..middle], depth, route)
    .then(verdict_below(rules[middle..], depth, route))

  if middle < rules.size {
    later_rules_win_below(rules[..rules.size - 1], middle, depth, route)
  }
}
