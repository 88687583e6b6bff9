import fieldmask { Mask }
import json

type Answer = kept(Text?) | half_a_pair | refused

fn answer(mask: Str, source: [u8], allow_comments: Bool = true) -> Answer {
  options = json.Options { allow_comments, allow_duplicates: true }
  kept = Mask.parse(mask).trim_json(source, options) catch json.Error(e) {
    return if "{e}".contains("half of a surrogate pair") { :half_a_pair } else { :refused }
  }

  :kept(kept)
}

test "half of a surrogate pair in a comment is ignored" {
  source = each(`{"id":1} // C:\udd00`, `/* "\ud83d" */ {"id":1}`)
  expect answer("id", source) == :kept(`{"id":1}`)
}

test "a quote in a comment, or slashes in a string, don't hide half of a pair" {
  expect answer("id", `/* " */ {"id":1,"url":"a://b/\ud83d"}`) == :half_a_pair
}

// What a comment or a string is made of. Each is something that a reader might take for the start
// or the end of a string, an escape or a comment.
table Piece | in_comment: Str | in_string: Str {
  letter    | "d"             | "d"
  quote     | "\""            | `\"`
  backslash | `\`             | `\\`
  cut_short | `\u`            | `\\ud83d`
  high_half | `\ud83d`        | `\ud83d`
  low_half  | `\uDE00`        | `\uDE00`
  slashes   | " //"           | "//"
  opening   | " /*"           | "/*"
  closing   | "* /"           | "*/"
  comma     | ",]}"           | ",]}"
  accent    | "é"             | "é"
}

type Pieces = List<Piece> where it.size <= 4
type Comment = absent | line(Pieces) | block(Pieces)

fn Comment.text(self) -> Text {
  match self {
    :absent => ""
    :line(pieces) => "//" + pieces.map(piece => piece.in_comment).join("") + "\n"
    :block(pieces) => "/*" + pieces.map(piece => piece.in_comment).join("") + "*/"
  }
}

// Where a document has its string, which the mask `id` keeps in some of these and drops in others.
type Place = alone | kept | dropped | name | replaced

fn tokens(place: Place, string: Str) -> List<Text> {
  match place {
    :alone => [string]
    :kept => ["\{", `"id"`, ":", "[", string, "]", "}"]
    :dropped => ["\{", `"id"`, ":", "1", ",", `"url"`, ":", string, "}"]
    :name => ["\{", string, ":", "2", ",", `"id"`, ":", "1", "}"]
    :replaced => ["\{", `"id"`, ":", string, ",", `"id"`, ":", "1", "}"]
  }
}

fn has_half_a_pair(string: [Piece]) -> Bool {
  any at, piece in string {
    piece is :high_half and string.get(at + 1) != :low_half
      or piece is :low_half and string.get(at - 1) != :high_half
  }
}

test "a document with any comments gets the answer that it would without them" (
  string: Pieces,
  comments: [Comment; 10],
) {
  quoted = "\"" + string.map(piece => piece.in_string).join("") + "\""
  plain = tokens(each(Place.all), quoted)
  var commented = comments[0].text()
  for at, token in plain { commented.add(token + comments[at + 1].text()) }

  with_comments = answer("id", commented)
  expect with_comments == answer("id", plain.join(""), allow_comments: false)
  expect if has_half_a_pair(string) {
    with_comments is :half_a_pair
  } else {
    with_comments is :kept(_)
  }
}

test "a comment can have any bytes that don't end it" (bytes: List<u8>) {
  inside = bytes.filter(byte => byte is not '/' | '\n' | '\r')
  (open, close) = each(("/*", "*/"), ("//", "\n"))
  expect answer("$", concat([open, inside, close, `"a"`])) == :kept(`"a"`)
  expect answer("$", concat([open, inside, close, `"\ud83d"`])) == :half_a_pair
}
