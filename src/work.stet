// Measures what combining two nodes would take, before it's done.
//
// Wildcards multiply: joining `x.*.*.end`, `*.x.*.end` and `*.*.x.end` needs a node for each mix of
// x and other keys. So a few dozen short patterns could otherwise fill memory.

import ./trie { Node, Step }

// A long path counts for more, since its keys are copied, compared and printed.
const path_bytes_per_unit = 64

// A step takes room in a pattern however short its key is, so a unit pays for at most eight.
const min_step_bytes = 8

pub type PathBytes = Int where it >= 0

// What a step adds to the length of a path. A wildcard counts as an empty key.
pub fn step_bytes(key: Str) -> Int { max(key.size + 1, min_step_bytes) }

pub type Budget { pub readonly units: Size, pads_steps: Bool, is_prepaid: Bool = false }

pub fn Budget.new(units: Size) -> Budget { Budget { units, pads_steps: true } }

// For the nodes on the way to a mask. They're never printed, so a short step needn't count as more.
// If the merges have been paid for in advance, each is free.
pub fn Budget.for_merging(units: Size, is_prepaid: Bool = false) -> Budget {
  Budget { units, pads_steps: false, is_prepaid }
}

fn Budget.step_bytes(self, key: Str) -> Int {
  if @pads_steps { step_bytes(key) } else { key.size + 1 }
}

// Pays to keep a pattern, which costs the same as the node that it leads to.
pub fn Budget.pay_for_pattern(edit self, pattern: [Step]) -> Bool {
  claim if result { pattern.size < 8 * (old @units - @units) }
  claim if result {
    pattern.sum(step => key_size(step)) < 64 * (old @units - @units)
  }

  total = pattern.sum(step => i128(step_bytes(if step is :key(key) { key } else { "" })))
  PathBytes.of(total) is some(path_bytes) and @pay_for_place(path_bytes)
}

// Pays for one node, at the end of a path of this length.
pub fn Budget.pay_for_place(edit self, path_bytes: PathBytes) -> Bool {
  @units = Size.of(@units - 1 - path_bytes / path_bytes_per_unit) else return false
  true
}

// Pays for each place at which the nodes would be compared, and returns false as soon as the budget
// runs out. Parts that would be shared are paid for too, since `==` and printing still walk them.
pub fn Budget.pay_to_combine(edit self, left: Node, right: Node) -> Bool {
  @pay_below(left, right, 0)
}

// Pays for a node and all that's under it.
pub fn Budget.pay_for_node(edit self, node: Node, path_bytes: PathBytes) -> Bool {
  @pay_below(node, :whole(false), path_bytes)
}

// Pays to combine two nodes on the way to a mask. A part that only one of them has is passed on as
// it is, and is free, or a long list of patterns would be charged in full at each of its merges.
pub fn Budget.pay_to_merge(edit self, left: Node, right: Node, key_bytes: Size = 0) -> Bool {
  claim terminates
  decreases left.size() + right.size()

  if @is_prepaid { return true }
  if not @pay_for_place(key_bytes) { return false }
  if left is :whole(false) or right is :whole(false) { return true }
  if left is :whole(_) and right is :whole(_) { return true }

  // A key beside a wildcard inherits all that's under the wildcard, and is then compared with it.
  has_wildcard = left.others() is :split(_) or right.others() is :split(_)
  for key in trie.keys_of_both(left, right) {
    is_paid = if has_wildcard {
      @pay_below(left.child(key), right.child(key), key.size)
    } else {
      // allow(deep-input): It goes no deeper than the longest pattern in either node.
      @pay_to_merge(left.child(key), right.child(key), key.size)
    }

    if not is_paid { return false }
  }

  @pay_to_merge(left.others(), right.others())
}

fn Budget.pay_below(edit self, left: Node, right: Node, path_bytes: PathBytes) -> Bool {
  claim @units <= old @units
  claim terminates
  decreases left.size() + right.size()

  if not @pay_for_place(path_bytes) { return false }
  if left is :whole(_) and right is :whole(_) { return true }

  for key in trie.keys_of_both(left, right) {
    // allow(deep-input): It goes no deeper than the longest pattern in either node.
    if not @pay_below(left.child(key), right.child(key), path_bytes + @step_bytes(key)) {
      return false
    }
  }

  @pay_below(left.others(), right.others(), path_bytes + @step_bytes(""))
}

// The rest is only for proofs.

pub spec fn key_size(step: Step) -> Int {
  if step is :key(key) { key.size } else { 0 }
}
