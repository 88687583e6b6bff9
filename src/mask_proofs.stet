// Laws that relate several calls. Each says that two masks are the same value, and not just that
// they select the same paths.

part of fieldmask

// Masks that select the same paths are equal. A path here is any keys, however many.
pub proof fn same_paths_of_any_length_are_equal(a: Mask, b: Mask) {
  require trie.agree_on_keys(a.root, b.root)
  claim a == b by {
    prove every route: Route { a.root.holds(route) == b.root.holds(route) } by {
      trie.keys_are_enough(a.root, b.root, route)
    }

    are_equal(a, b)
  }
}

// The same, for the paths that `selects` can be asked about. A List has at most 2^48 items, and
// `coverage` only doesn't return if the path that tells the masks apart wouldn't fit in one.
pub proof fn same_paths_are_equal(a: Mask, b: Mask) {
  require every path: List<Text> { a.selects(path) == b.selects(path) }
  claim if a.coverage(b) returns _ and b.coverage(a) returns _ { a == b } by {
    prove a.coverage(b) is :covered and b.coverage(a) is :covered
    are_equal(a, b)
  }
}

pub proof fn complementing_twice_changes_nothing(a: Mask) {
  claim a.complement().complement() == a by { are_equal(a.complement().complement(), a) }
}

// The next four are Huntington's axioms, from which every law of a Boolean algebra follows.

pub proof fn operations_commute(a: Mask, b: Mask) {
  claim a.union(b) == b.union(a) by { are_equal(a.union(b), b.union(a)) }
  claim a.intersection(b) == b.intersection(a) by {
    are_equal(a.intersection(b), b.intersection(a))
  }
}

pub proof fn operations_have_identities(a: Mask) {
  claim a.union(Mask.nothing()) == a by { are_equal(a.union(Mask.nothing()), a) }
  claim a.intersection(Mask.everything()) == a by {
    are_equal(a.intersection(Mask.everything()), a)
  }
}

pub proof fn operations_distribute(a: Mask, b: Mask, c: Mask) {
  claim a.intersection(b.union(c)) == a.intersection(b).union(a.intersection(c)) by {
    are_equal(a.intersection(b.union(c)), a.intersection(b).union(a.intersection(c)))
  }

  claim a.union(b.intersection(c)) == a.union(b).intersection(a.union(c)) by {
    are_equal(a.union(b.intersection(c)), a.union(b).intersection(a.union(c)))
  }
}

pub proof fn a_complement_is_the_rest(a: Mask) {
  claim a.union(a.complement()) == Mask.everything() by {
    are_equal(a.union(a.complement()), Mask.everything())
  }

  claim a.intersection(a.complement()) == Mask.nothing() by {
    are_equal(a.intersection(a.complement()), Mask.nothing())
  }
}

proof fn are_equal(a: Mask, b: Mask) {
  require every route: Route { a.root.holds(route) == b.root.holds(route) }
  claim a == b

  trie.same_routes_are_equal(a.root, b.root)
}
