// A program that uses the package. It answers clients' requests for parts of a user's record, never
// shows what its policy hides, and only reads the record again if the last answer isn't enough.
import fieldmask { Mask }

const record = `{"profile": {"name": "Ann", "photos": ["beach.png"], "password": "hunter2"},`
  + ` "friends": [{"name": "Bo", "phone": "555-0100"}, {"name": "Cy", "phone": "555-0101"}]}`

// The last request that had to read the record, and the answer that it got.
type Cache { mask: Mask, answer: Text }

fn Cache.respond(edit self, request: Str, allowed: Mask) -> Text {
  // Clients chose both masks, and some pairs take minutes to compare.
  claim before Mask.coverage(held, asked) { Mask.can_combine(held, asked, _) returned true }

  wanted = Mask.parse(request).intersection(allowed)
  if @mask.can_combine(wanted) {
    coverage = @mask.coverage(wanted)
    Console.print("  the cache: {coverage}")
    if coverage is :covered { return wanted.trim_json(@answer) else "\{}" }
  } else {
    Console.print("  the cache: too costly to compare")
  }

  answer = wanted.trim_json(record) else "\{}"
  self = Cache { mask: wanted, answer }
  answer
}

fn main() {
  // What's private about a friend is said once, and then moved to where the friends are.
  private_to_friend = Mask.parse("phone").under(fieldmask.parse_pattern("friends.*"))
  allowed = Mask.parse("profile.password").union(private_to_friend).complement()
  Console.print("allowed: {allowed}")

  var cache = Cache { mask: Mask.nothing(), answer: "\{}" }
  for request in ["profile, -profile.photos", "profile.name", "friends.*.name", "friends[0]"] {
    Console.print("request: {request}")
    answer = cache.respond(request, allowed) catch e { "refused: {e}" }
    Console.print("  {answer}")
  }
}
