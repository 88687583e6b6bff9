// Has every price that `max_work` limits. Work is paid for before it's done.
//
// Wildcards multiply: joining `x.*.*.end`, `*.x.*.end` and `*.*.x.end` needs a node for each mix of
// x and other keys. So a few dozen short patterns could otherwise fill memory.
//
// The unit is one node, and each whole 64 bytes of the path to it cost one more. `Mask.parse`
// charges for three things, in this order, and each has all of `max_work` to itself:
//
// 1. The patterns, as they're read (`pay_for_pattern`), since a list of them takes far more memory
//    than their text. A lone pattern pays for nothing else, since it prints as itself.
// 2. Merging the patterns (`MergeBudget`), which is where wildcards multiply.
// 3. The finished mask (`can_keep`), since merging passes on shared parts for free, and `==` and
//    printing walk each of them every time that it occurs.
//
// A text that can't pay for 1 or 3 is too complex. One that can't pay for 2 has another chance,
// since a printed mask has to read back, and can be far longer than the text that it came from.
// Patterns in the printed order need no merging, so ordered.stet builds their mask directly, and
// pays for 3 as it goes.
//
// `Mask.parse_request` then charges for one more thing, again with all of `max_work`:
//
// 4. Combining the request with the policy (`can_combine`).

import ./rules { Rule }
import ./trie { Node, Step }

// A long path counts for more, since its keys are copied, compared and printed.
const path_bytes_per_unit = 64

pub type PathBytes = Int where it >= 0

// What's kept is a pattern, or may be printed as one. A step takes room there however short its key
// is, so a unit pays for at most eight. The nodes on the way to a mask are never printed.
pub table Lifetime | min_step_bytes: u8 {
  kept             | 8
  temporary        | 1
}

// What a step adds to the length of a path. A wildcard counts as an empty key.
pub fn step_bytes(key: Str, lifetime: Lifetime) -> Int {
  max(key.size + 1, Int(lifetime.min_step_bytes))
}

// The units that are left. Each payment returns false as soon as they run out.
pub type Budget { pub readonly units: Size }

pub fn Budget.new(units: Size) -> Budget { Budget { units } }

// Pays for one node, at the end of a path of this length.
pub fn Budget.pay_for_node(edit self, path_bytes: PathBytes) -> Bool {
  @units = Size.of(@units - 1 - path_bytes / path_bytes_per_unit) else return false
  true
}

// Pays to keep a pattern, which costs the same as the node that it leads to.
pub fn Budget.pay_for_pattern(edit self, pattern: [Step]) -> Bool {
  claim if result { pattern.size < 8 * (old @units - @units) }
  claim if result {
    pattern.sum(step => key_size(step)) < 64 * (old @units - @units)
  }

  total = pattern.sum(step => i128(step_bytes(if step is :key(key) { key } else { "" }, :kept)))
  PathBytes.of(total) is some(path_bytes) and @pay_for_node(path_bytes)
}

// Pays to keep a node and all that's under it.
pub fn Budget.pay_for_subtree(edit self, node: Node, path_bytes: PathBytes) -> Bool {
  @pay_to_compare(node, :whole(false), path_bytes, :kept)
}

// Pays for a node at each path that either side has one, even in parts that would be shared.
fn Budget.pay_to_compare(
  edit self,
  left: Node,
  right: Node,
  path_bytes: PathBytes,
  lifetime: Lifetime,
) -> Bool {
  claim @units <= old @units
  claim terminates
  decreases left.size() + right.size()

  if not @pay_for_node(path_bytes) { return false }
  if left is :whole(_) and right is :whole(_) { return true }

  for key in trie.keys_of_both(left, right) {
    below = path_bytes + step_bytes(key, lifetime)

    // allow(deep-input): It goes no deeper than the longest pattern in either node.
    if not @pay_to_compare(left.child(key), right.child(key), below, lifetime) { return false }
  }

  @pay_to_compare(left.others(), right.others(), path_bytes + step_bytes("", lifetime), lifetime)
}

// How a list of rules pays for its merges: for all of them in advance, or for each in its turn.
pub type MergeBudget = prepaid | metered(Budget)

// Returns none if the rules are too costly even to start on.
pub fn MergeBudget.for_rules(rules: [Rule], max_work: Size) -> MergeBudget? {
  if can_prepay(rules, max_work) { return :prepaid }

  // Each step becomes a node, which a merge may pass on without paying for it.
  if rules.sum(rule => i128(rule.pattern.size)) > max_work { return none }
  :metered(Budget.new(max_work))
}

// Without wildcards nothing multiplies, so a round of merging visits each step a few times at most,
// and is charged for it once. Paying merge by merge would depend on the order, since each `$` has
// the exceptions after it turned inside out again at every round.
fn can_prepay(rules: [Rule], max_work: Size) -> Bool {
  rounds = max(rules.size.bit_width(), 1)
  var round = Budget.new(max_work / rounds)
  for rule in rules {
    if rule.pattern.is_empty() and not round.pay_for_node(0) { return false }
    for step in rule.pattern {
      :key(key) = step else return false
      if not round.pay_for_node(key.size) { return false }
    }
  }

  true
}

pub fn MergeBudget.pay_to_merge(edit self, left: Node, right: Node) -> Bool {
  match edit self {
    :prepaid => true

    // Most lists have few exceptions, so many of their merges have nothing to add or take away.
    :metered(budget) => right is :whole(false) or budget.pay_for_overlap(left, right, 0)
  }
}

// A part that only one side has is passed on as it is, and is free, or a long list of patterns
// would be charged in full at each of its merges. Until there's a wildcard, only a node's own key
// counts as its path.
fn Budget.pay_for_overlap(edit self, left: Node, right: Node, key_bytes: Size) -> Bool {
  claim terminates
  decreases left.size() + right.size()

  if not @pay_for_node(key_bytes) { return false }
  if left is :whole(false) or right is :whole(false) { return true }
  if left is :whole(_) and right is :whole(_) { return true }

  // A key beside a wildcard inherits all that's under the wildcard, and is then compared with it.
  has_wildcard = left.others() is :split(_) or right.others() is :split(_)
  for key in trie.keys_of_both(left, right) {
    is_paid = if has_wildcard {
      @pay_to_compare(left.child(key), right.child(key), key.size, :temporary)
    } else {
      // allow(deep-input): It goes no deeper than the longest pattern in either node.
      @pay_for_overlap(left.child(key), right.child(key), key.size)
    }

    if not is_paid { return false }
  }

  @pay_for_overlap(left.others(), right.others(), 0)
}

// Whether a finished mask is within the limit. It costs what reading it back in order would.
pub fn can_keep(node: Node, max_work: Size) -> Bool {
  var budget = Budget.new(max_work)
  budget.pay_for_subtree(node, 0)
}

// Whether combining or comparing two masks is within the limit. If so, the result can be kept too.
pub fn can_combine(left: Node, right: Node, max_work: Size) -> Bool {
  var budget = Budget.new(max_work)
  budget.pay_to_compare(left, right, 0, :kept)
}

// The rest is only for proofs.

pub spec fn key_size(step: Step) -> Int {
  if step is :key(key) { key.size } else { 0 }
}
