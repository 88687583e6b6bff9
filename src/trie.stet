// A set of paths, stored as a trie in which each node has one more child, for all the keys that it
// doesn't name. The claims on Branch leave just one way to store each set, so `==` compares sets.

part trie_proofs

// One level of a pattern, which matches either one key or any key.
pub type Step = key(Text) | wildcard

// A :whole node has every path or none. Branches are shared, so copying a node is cheap.
pub type Node = whole(Bool) | split(Frozen<Branch>)

pub data Entry { key: Text, node: Node }

// `number_at` is where the first key that's a number is. Trimming asks that at every array, so
// searching for it there would multiply the size of a mask by the size of a document.
pub type Branch { has_root: Bool, named: List<Entry>, others: Node, number_at: Int? }
  claim is_in_order(@named)
  claim @number_at == @named.find_where(entry => is_position(entry.key))
  // A key is only named if it's treated differently from the rest.
  claim every entry in @named { entry.node != @others }
  // A set that has every path or none is never a branch.
  claim not @named.is_empty() or @others != :whole(@has_root)

pub Branch is Equal

// Whether the set has the empty path.
pub fn Node.has_root(self) -> Bool {
  match self {
    :whole(is_full) => is_full
    :split(branch) => branch.has_root
  }
}

// The children of the keys that are treated differently from the rest, in order of key.
pub fn Node.named(self) -> [Entry] {
  match self {
    :whole(_) => []
    :split(branch) => branch.named
  }
}

// The child of each key that isn't named.
pub fn Node.others(self) -> read Node {
  match self {
    :whole(_) => self
    :split(branch) => branch.others
  }
}

// What follows `key` in the paths that start with it.
pub fn Node.child(self, key: Str) -> read Node {
  from self
  claim result == lookup(@named(), @others(), key)

  if @find(key) is some(at) { @named()[at].node } else { @others() }
}

// The first named key that could be a position in an array.
pub fn Node.named_number(self) -> Str? {
  claim if result is some(key) {
    is_position(key) and any entry in @named() { entry.key == key }
  } else {
    every entry in @named() { not is_position(entry.key) }
  }

  :split(branch) = self else return none
  branch.named[try branch.number_at].key
}

fn is_number(key: Str) -> Bool {
  claim result == is_position(key)

  not key.is_empty() and key.bytes.all(byte => byte.is_digit())
}

pub fn Node.keys(self) -> List<Str> { @named().map(entry => entry.key[..]) }

pub fn Node.names(self, key: Str) -> Bool { @find(key) is not none }

fn Node.find(self, key: Str) -> Int? {
  claim result == @named().find_where(entry => entry.key == key)

  named = @named()
  at = named.partition_point(entry => entry.key < key)
  if at < named.size and named[at].key == key { at } else { none }
}

pub fn Node.has(self, path: [Text]) -> Bool {
  claim result == @holds(route_of(path))

  var node: read Node = self
  for at, key in path {
    invariant node.holds(route_of(path[at..])) == @holds(route_of(path))

    node = node.child(key)
  }

  node.has_root()
}

// Builds a node from its parts, and leaves out whatever is redundant.
pub fn branch(has_root: Bool, take named: List<Entry>, take others: Node) -> Node {
  proved require is_in_order(named)
  claim result.has_root() == has_root and result.others() == old others
  claim every key: Text {
    result.after(:key(key)) == lookup(old named, old others, key)
  }

  named.retain(entry => entry.node != others)
  if named.is_empty() and others == :whole(has_root) { return others }
  number_at = named.find_where(entry => is_number(entry.key))
  :split(Frozen.of(Branch { has_root, named, others, number_at }))
}

// Puts everything that `prefix` matches in front of each path.
pub fn Node.under(self, prefix: [Step]) -> Node {
  claim every route: Route {
    result.holds(route) == (strip(route, prefix) is some(rest) and @holds(rest))
  }

  var node = copy self
  for step in reverse prefix { node = node.under_step(step) }

  node
}

fn Node.under_step(self, step: Step) -> Node {
  claim not result.has_root()
  claim every next: Step {
    result.after(next) == if step is :wildcard or step == next { self } else { :whole(false) }
  }

  match step {
    :key(key) => branch(false, [Entry { key, node: self }], :whole(false))
    :wildcard => branch(false, [], self)
  }
}

pub type Operation = union | intersection | difference

// Whether a path is in the result, given whether it's in each operand.
pub fn Operation.keeps(self, in_left: Bool, in_right: Bool) -> Bool {
  match self {
    :union => in_left or in_right
    :intersection => in_left and in_right
    :difference => in_left and not in_right
  }
}

pub fn combine(operation: Operation, left: Node, right: Node) -> Node {
  claim every route: Route {
    result.holds(route) == operation.keeps(left.holds(route), right.holds(route))
  }

  claim terminates
  claim never panics except ["deep recursion", "deep values"]
  decreases left.size() + right.size()

  if shortcut(operation, left, right) is some(node) { return node }

  // allow(deep-input): It goes no deeper than the longest pattern in either operand.
  others = combine(operation, left.others(), right.others())
  keys = keys_of_both(left, right)
  var named = List<Entry>()
  for at, key in keys {
    invariant named.size == at and every i in 0..at { named[i].key == keys[i] }
    invariant every entry in named {
      every route: Route {
        entry.node.holds(route) == operation.keeps(
          left.after(:key(entry.key)).holds(route),
          right.after(:key(entry.key)).holds(route),
        )
      }
    }

    named.push(Entry { key, node: combine(operation, left.child(key), right.child(key)) })
  }

  branch(operation.keeps(left.has_root(), right.has_root()), named, others)
}

// The result of an operation, if it's whole or is one of the operands, which is then shared.
fn shortcut(operation: Operation, left: Node, right: Node) -> Node? {
  claim if result is some(node) {
    every route: Route {
      node.holds(route) == operation.keeps(left.holds(route), right.holds(route))
    }
  }

  match (operation, left, right) {
    (:union, :whole(true), _) | (:union, _, :whole(false)) => left
    (:union, :whole(false), _) | (:union, _, :whole(true)) => right
    (:intersection, :whole(false), _) | (:intersection, _, :whole(true)) => left
    (:intersection, :whole(true), _) | (:intersection, _, :whole(false)) => right
    (:difference, :whole(false), _) | (:difference, _, :whole(false)) => left
    (:difference, _, :whole(true)) => :whole(false)
    else => none
  }
}

// The keys that either node names, each once and in order.
pub fn keys_of_both(left: Node, right: Node) -> List<Str> {
  claim every j in 0..result.size {
    every i in 0..j { result[i] < result[j] }
  }

  claim every entry in left.named() { result.has(entry.key) }
  claim every entry in right.named() { result.has(entry.key) }

  var keys = left.keys() + right.keys()
  keys.sort()
  keys.dedup()
  keys
}

// Returns a path that `wanted` has and `held` doesn't, if there is one.
pub fn find_missed(held: Node, wanted: Node) -> List<Text>? {
  claim if result is some(path) {
    wanted.holds(route_of(path)) and not held.holds(route_of(path))
  } else {
    every route: Route { held.holds(route) or not wanted.holds(route) }
  }

  claim terminates
  decreases held.size() + wanted.size()

  if held is :whole(true) or wanted is :whole(false) { return none }
  if wanted.has_root() and not held.has_root() { return some([]) }

  // If a request has no wildcard here, only its own keys matter, however many were asked for
  // before.
  keys = if wanted.others() is :whole(false) { wanted.keys() } else { keys_of_both(held, wanted) }
  for key in keys {
    // allow(deep-input): It goes no deeper than the longest pattern in either node.
    if find_missed(held.child(key), wanted.child(key)) is some(rest) { return prepend(key, rest) }
  }

  rest = try find_missed(held.others(), wanted.others())
  prepend(unnamed_key(held, wanted), rest)
}

pub fn prepend(take key: Text, take path: List<Text>) -> List<Text> {
  claim route_of(result) == :through(:key(old key), route_of(old path))

  path.insert(0, key)
  path
}

// A key that only a wildcard matches. It's a number, which suits an array as well as an object.
fn unnamed_key(left: Node, right: Node) -> Text {
  claim left.after(:key(result)) == left.others() and right.after(:key(result)) == right.others()
  claim never panics

  for number in 0..=left.named().size + right.named().size {
    key = "{number}"
    if not left.names(key) and not right.names(key) { return key }
  }

  proof some_number_is_unnamed(left, right)
  panic("there are more numbers to try than named keys")
}

// The rest is only for proofs.

// A path, in which :wildcard stands for a key that no node names.
pub type Route = end | through(Step, Route)

pub spec fn route_of(path: [Text]) -> Route {
  if path.is_empty() { :end } else { :through(:key(path[0]), route_of(path[1..])) }
}

// What a node means.
pub spec fn Node.holds(self, route: Route) -> Bool {
  claim if self is :whole(is_full) { result == is_full }

  match route {
    :end => @has_root()
    :through(step, rest) => @after(step).holds(rest)
  }
}

pub spec fn Node.after(self, step: Step) -> Node {
  match step {
    :key(key) => lookup(@named(), @others(), key)
    :wildcard => @others()
  }
}

// The number of branches, which gets smaller on the way down.
pub spec fn Node.size(self) -> Int {
  claim result >= 0

  :split(branch) = self else return 0
  1 + branch.others.size() + branch.named.sum(entry => entry.node.size())
}

pub spec fn lookup(named: [Entry], others: Node, key: Str) -> Node {
  if named.find_where(entry => entry.key == key) is some(at) { named[at].node } else { others }
}

pub spec fn is_in_order(named: [Entry]) -> Bool {
  every j in 0..named.size {
    every i in 0..j { named[i].key < named[j].key }
  }
}

pub spec fn is_position(key: [u8]) -> Bool {
  key.size > 0 and every byte in key { '0' <= byte <= '9' }
}

// What's left of a route after its start, if that matches `prefix`.
pub spec fn strip(route: Route, prefix: [Step]) -> Route? {
  if prefix.is_empty() { return route }
  :through(step, rest) = route else return none
  if prefix[0] is :wildcard or prefix[0] == step { strip(rest, prefix[1..]) } else { none }
}

spec fn is_named(left: Node, right: Node, key: [u8]) -> Bool {
  (any entry in left.named() { entry.key == key })
    or any entry in right.named() { entry.key == key }
}

proof fn some_number_is_unnamed(left: Node, right: Node) {
  spec count = left.named().size + right.named().size
  claim any number in 0..=count { not is_named(left, right, signed_decimal(number)) }

  numbers = range_list(0, count + 1)
  keys = (left.named() + right.named()).map(entry => parsed_int(entry.key))
  if every number in numbers { is_named(left, right, signed_decimal(number)) } {
    pigeonhole(numbers, number => some(number), keys)
  }
}
