import fieldmask { Mask, Step }
import json { Tree }

import ./documents { Document, Key }

fn overlooked(mask: Str, document: Str) -> Text? {
  fieldmask.path_text(try Mask.parse(mask).find_overlooked(json.parse(document).tree()))
}

test "a key that falls on an array is reported, whether it selects or excepts" {
  user = `{"friends":[{"name":"Bo"},{"name":"Cy","phone":"1"},{"phone":"2"}]}`
  expect overlooked("$, -friends.phone", user) == "friends.1.phone"
  expect overlooked("friends.name", user) == "friends.0.name"
  expect overlooked(each("$, -friends.*.phone", "friends, friends.name", "$", ""), user) == none
}

test "only the members of an array's own items can be overlooked" {
  user = each(
    `{"friends":{"phone":"1"}}`,
    `{"friends":[]}`,
    `{"friends":["phone",{"pet":{"phone":"1"}}]}`,
  )
  expect overlooked("$, -friends.phone", user) == none
}

test "the mask is followed by each item's real position" {
  club = `{"teams":[{"members":[{"phone":"1"}]}]}`
  expect overlooked("$, -teams.members.phone", club) == "teams.0.members"
  expect overlooked(each("$, -teams.*.members.phone", "teams.0.members.phone"), club)
    == "teams.0.members.0.phone"
  expect overlooked(each("teams.1.members.phone", "teams.00.members.phone"), club) == none
}

test overlooked {
  "$, -*.password", `{"tags":["a"],"users":[{"password":"x"}]}` => "users.0.password"
  "$, -password", `[[],[{"password":null}]]`   => "1.0.password"
  "$, -*.password", `[[],[{"password":null}]]` => "1.0.password"
  "$, -a.a, -z.a, -z.b", `{"z":[{"b":1,"a":2}],"a":[{"a":3}]}` => "z.0.b"
  "b, *.a.c", `[{"a":[{"c":1}],"b":2}]`        => "0.a.0.c"
  "a, *.a.c", `[{"a":[{"c":1}]}]`              => "0.a"
  "$, -friends.phone, -friends.*.phone", `{"friends":[{"phone":1}]}` => "friends.0.phone"
  "friends.0", `{"friends":[{"0":1}]}`         => "friends.0.0"
  `""`, `[{"":1}]`                             => `0.""`
  "a", `7`                                     => none
}

test "trimming still sends a member that's overlooked" {
  user = `{"friends":[{"phone":"1"}]}`
  expect Mask.parse("$, -friends.phone").trim_json(user) == user
}

test "a * too many isn't reported, and nor is one that's missing beside another" {
  (mask, document) = each(
    ("$, -friends.*.phone", `{"friends":{"name":"Bo","phone":"1"}}`),
    ("$, -teams.*.phone", `{"teams":[{"ann":{"phone":"1"}}]}`),
  )
  expect Mask.parse(mask).trim_json(document) == document
  expect overlooked(mask, document) == none
}

// A small world, whose masks name positions as well as keys.
type Pattern = List<Key?> where 1 <= it.size <= 3  // A none is a wildcard.
type Rules = List<(Bool, Pattern)> where it.size <= 4

fn mask_of(rules: Rules) -> Mask {
  var mask = Mask.nothing()
  for (is_exception, pattern) in rules {
    matched = Mask.of(pattern.map(level => if level is some(key) {
      Step.key(key.text)
    } else {
      Step.wildcard
    }))

    mask = if is_exception { mask.difference(matched) } else { mask.union(matched) }
  }

  mask
}

// Whether some path that goes on from `path` and `name` is treated differently with a key that no
// mask names in the place of `name`. No pattern has more than three steps.
fn treats_differently(mask: Mask, path: List<Text>, name: Text) -> Bool {
  var rests: List<List<Text>> = [[]]
  for first in ["a", "b", "0", "1", "other"] {
    rests.push([first])
    for second in ["a", "b", "0", "1", "other"] { rests.push([first, second]) }
  }

  rests.any(rest => mask.selects(path + [name] + rest) != mask.selects(path + ["other"] + rest))
}

// Every overlooked member, in the document's order. `arrays` has the paths of the arrays that
// `tree` is an item of.
fn all_overlooked(
  mask: Mask,
  tree: Tree,
  path: List<Text>,
  arrays: List<List<Text>>,
) -> List<List<Text>> {
  var found = List<List<Text>>()
  if tree is :list(items) {
    for at, item in items {
      found += all_overlooked(mask, item, path + ["{at}"], arrays + [path])
    }
  } else if tree is :object(fields) {
    for at, name in fields.names {
      if arrays.any(array => treats_differently(mask, array, name)) { found.push(path + [name]) }
      found += all_overlooked(mask, fields.values[at], path + [name], [])
    }
  }

  found
}

test "the check agrees with a plain version" (rules: Rules, document: Document) {
  mask = mask_of(rules)
  for tree in document.trees() {
    first = all_overlooked(mask, tree, [], []).first()
    expect mask.find_overlooked(tree) == first
    expect mask.complement().find_overlooked(tree) == first
  }
}
