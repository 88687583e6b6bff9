import fieldmask { Mask }
import json

type Answer = kept(Text?) | half_a_pair | refused

fn answer(mask: Str, source: [u8], allow_comments: Bool = true) -> Answer {
  kept = Mask.parse(mask).trim_json(source, json.Options { allow_comments }) catch json.Error(e) {
    return if "{e}".contains("half of a surrogate pair") { :half_a_pair } else { :refused }
  }

  :kept(kept)
}

test "half of a surrogate pair in a comment is ignored" {
  source = each(`{"id":1} // C:\udd00`, `/* "\ud83d" */ {"id":1}`)
  expect answer("id", source) == :kept(`{"id":1}`)
}

test "a quote in a comment, or slashes in a string, don't hide half of a pair" {
  expect answer("id", `/* " */ {"id":1,"url":"a://b/\ud83d"}`) == :half_a_pair
}
