// A program that uses the package. It answers clients' requests for parts of a user's record, never
// shows what its policy hides, and only reads the record again if the last answer isn't enough.
// Then it takes their writes, and never lets one change what they may not.
import fieldmask { Mask, Unreadable }
import json

const record = `{"profile": {"name": "Ann", "photos": ["beach.png"], "password": "hunter2"},`
  + ` "friends": [{"name": "Bo", "phone": "555-0100"}, {"name": "Cy", "phone": "555-0101"}]}`

// One stranger's mask is enough to make a pair too costly, so each pair is checked first.
claim before Mask.intersection(a, b) { Mask.can_combine(a, b, _) returned true }
claim before Mask.coverage(a, b) { Mask.can_combine(a, b, _) returned true }

// The last request that had to read the record, and the answer that it got.
type Cache { mask: Mask, answer: Text }

fn Cache.respond(edit self, request: Str, allowed: Mask) -> Text {
  wanted = Mask.parse_request(request, allowed)
  if @mask.can_combine(wanted) {
    coverage = @mask.coverage(wanted)
    Console.print("  the cache: {coverage}")
    if coverage is :covered { return wanted.trim_json(@answer) else "\{}" }
  } else {
    Console.print("  the cache: too costly to compare")
  }

  answer = wanted.trim_json(record) else "\{}"
  self = Cache { mask: wanted, answer }
  answer
}

type Overlooks { path: List<Text> }

Overlooks is Shown {
  fn text(self) -> Text {
    "the policy overlooks {fieldmask.path_text(@path)}, since an array's items need a *"
  }
}

fn check_policy(policy: Mask) {
  claim if succeeds { Mask.find_overlooked(policy, _) returned none }

  if policy.find_overlooked(json.parse(record).tree()) is some(path) { fail Overlooks { path } }
}

// Answers each request, or none of them if the policy overlooks a member of the record.
fn serve(allowed: Mask, requests: [Str]) {
  // Intersecting the policy with a request can erase its mistake, so it's checked by itself first.
  claim before Cache.respond(_, _, policy) { Mask.find_overlooked(policy, _) returned none }
  claim Mask.union never called and Mask.difference never called

  check_policy(allowed)

  var cache = Cache { mask: Mask.nothing(), answer: "\{}" }
  for request in requests {
    Console.print("request: {request}")
    answer = cache.respond(request, allowed) catch e { "refused: {e}" }
    Console.print("  {answer}")
  }
}

data Write { mask: Str, body: Str }

// Returns the record as it is after each write that isn't refused. Clients can change only what's
// `writable`, and are shown only what's `allowed`.
fn take_writes(allowed: Mask, writable: Mask, writes: [Write]) -> Text {
  claim Mask.union never called and Mask.difference never called

  check_policy(allowed)
  check_policy(writable)

  var stored: Text = record
  for write in writes {
    Console.print("write: {write.mask} from {write.body}")
    stored = Mask.parse_request(write.mask, writable).update_json(stored, write.body) catch e {
      // That's the service's own fault, so it isn't the client's to hear about.
      if e is Unreadable(:stored(error)) { fail error }
      Console.print("  refused: {e}")
      continue
    }

    Console.print("  {allowed.trim_json(stored) else "\{}"}")
  }

  stored
}

fn main() {
  // What's private about a friend is said once, and then moved to where the friends are.
  private_to_friend = Mask.parse("phone").under(fieldmask.parse_pattern("friends.*"))
  allowed = Mask.parse("profile.password").union(private_to_friend).complement()
  Console.print("allowed: {allowed}")

  serve(allowed, [
    "profile, -profile.photos",
    "profile.name",
    "friends.*.name",
    "(profile, friends.*).(name, phone)",
    "friends[0]",
  ])

  writable = allowed.difference(Mask.parse("profile.photos"))
  Console.print("writable: {writable}")

  _ = take_writes(allowed, writable, [
    Write { mask: "profile", body: `{"profile":{"name":"Anna","password":"x"}}` },
    Write { mask: "friends", body: `{"friends":[{"name":"Bob"},{"name":"Cy"}]}` },
    Write { mask: "friends", body: `{"friends":[{"name":"Cy"}]}` },
  ])
}
