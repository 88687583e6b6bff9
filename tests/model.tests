// A plain model of masks, as formulas that are worked out afresh for each path. Its world is small,
// so that random masks overlap and a test can try every path.
import fieldmask { Mask, Step }

pub type Level = a | b | star
pub type Pattern = List<Level> where it.size <= 3

pub type Formula =
  | pattern(Pattern)
  | either(Formula, Formula)
  | both(Formula, Formula)
  | but(Formula, Formula)
  | opposite(Formula)

pub fn steps(pattern: [Level]) -> List<Step> {
  pattern.map(level => if level is :star { Step.wildcard } else { Step.key(level.name) })
}

pub fn matches(pattern: [Level], path: [Text]) -> Bool {
  pattern.size <= path.size
    and every i, level in pattern { level is :star or level.name == path[i] }
}

pub fn Formula.selects(self, path: [Text]) -> Bool {
  match self {
    :pattern(pattern) => matches(pattern, path)
    :either(x, y) => x.selects(path) or y.selects(path)
    :both(x, y) => x.selects(path) and y.selects(path)
    :but(x, y) => x.selects(path) and not y.selects(path)
    :opposite(x) => not x.selects(path)
  }
}

// The real mask that the formula should agree with.
pub fn Formula.mask(self) -> Mask {
  match self {
    :pattern(pattern) => Mask.of(steps(pattern))
    :either(x, y) => x.mask().union(y.mask())
    :both(x, y) => x.mask().intersection(y.mask())
    :but(x, y) => x.mask().difference(y.mask())
    :opposite(x) => x.mask().complement()
  }
}

// These go one level deeper than any pattern, and have a key that no pattern names. So two formulas
// that agree on all of them agree on every path.
pub fn all_paths() -> List<List<Text>> { paths_up_to(4) }

fn paths_up_to(depth: Int) -> List<List<Text>> {
  var paths: List<List<Text>> = [[]]
  if depth == 0 { return paths }
  for path in paths_up_to(depth - 1) {
    for key in ["a", "b", "c"] { paths.push(path + [key]) }
  }

  paths
}
