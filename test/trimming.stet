// Trims large documents, and checks them for overlooked members.
import fieldmask { Mask }
import json

import ../tests/texts { in_order, joined }
import ./checks { check }

fn check_trimming() {
  check("trimming a document of 200,000 friends", megabytes: 512, () => {
    friends = joined(200_000, n => "\{\"name\":\"n{n}\",\"phone\":{n},\"tags\":[1,2,3]}")
    names = joined(200_000, n => "\{\"name\":\"n{n}\"}")
    Mask.parse("*.name").trim_json("[{friends}]") == "[{names}]"
  })

  check("trimming an object of 500,000 members", megabytes: 512, () => {
    rest = joined(500_000, n => "\"k{n}\":{n}")
    Mask.parse("$, -pin").trim_json("\{\"pin\":1,{rest}}") == "\{{rest}}"
  })

  arrays = "[" + joined(100_000, _ => "[1]") + "]"
  check("trimming many arrays, with a long key that's almost a number", () => {
    Mask.parse("*." + "1".repeat(2_000_000) + "x").trim_json(arrays) is none
  })

  check("trimming many arrays, with many keys that are almost numbers", () => {
    Mask.parse(joined(2000, n => "*.{n.zero_pad(100)}x")).trim_json(arrays) is none
  })
}

// Each of these documents has one overlooked member, at its very end.
fn check_overlooked() {
  wide = Mask.parse(in_order(20_000, "*.1") + "," + in_order(20_000, "*.k"))
  long_array = json.parse("[[" + `{"j":1,"k":2},`.repeat(200_000) + `{"k19999":3}]]`).tree()
  check("checking a long array against a wide mask", () => {
    wide.find_overlooked(long_array) == ["0", "200000", "k19999"]
  })

  many_arrays = json.parse("[" + `[{"j":1,"k":2}],`.repeat(200_000) + `[{"k19999":3}]]`).tree()
  check("checking many arrays against a wide mask", () => {
    wide.find_overlooked(many_arrays) == ["200000", "0", "k19999"]
  })

  nested = "[".repeat(9999) + `{"j":1},`.repeat(200_000) + `{"k":2}` + "]".repeat(9999)
  deepest = json.parse_with(nested, json.Options { max_depth: 10_000 }).tree()
  deep_mask = Mask.parse(joined(100, n => "0.".repeat(n) + "k"))
  check("checking the deepest arrays that can be read against the deepest mask", () => {
    deep_mask.find_overlooked(deepest) is some(path) and path.size == 10_000
  })
}

fn main() {
  check_trimming()
  check_overlooked()
}
