# fieldmask
This package lets a service's clients choose which parts of a JSON record they read and write, while the service decides what they may. Both choices are masks. A mask is a set of paths, written as in `profile, -profile.photos, friends.*.name`. You can also combine masks as sets, and ask whether an earlier request covers a new one.

## Taking a request and a write
Add the package to a program with `stet add PATH/TO/THIS/FOLDER local/fieldmask`. This program takes a client's request under a policy, trims a record for it, and takes its write.

```stet
import json
import local/fieldmask { Mask }

fn main() {
  policy = Mask.parse("$, -password, -friends.*.phone")
  options = json.Options { max_bytes: 1_000_000 }
  record = `{"id":7,"password":"x","friends":[{"name":"Bo","phone":"1"}]}`

  // The client gets the part of its request that the policy allows.
  wanted = Mask.parse_request("password, friends", policy)

  // This prints {"friends":[{"name":"Bo"}]}
  Console.print(wanted.trim_json(record, options) else "null")

  // Its write changes the friend's name, and can't change the password or the phone.
  body = `{"password":"y","friends":[{"name":"Bob","phone":"9"}]}`
  updated = wanted.update_json(record, body, options)

  // This prints {"id":7,"password":"x","friends":[{"name":"Bob","phone":"1"}]}
  Console.print(updated)
}
```

The updated record has the hidden values too, so store it, and trim it before you show it to the client. Each of these calls can refuse its input. demo/main.stet is a longer program, which handles refusals, checks its policies and keeps a cache.

## What's proved
These hold for every input.
- Building and combining masks selects exactly the paths that it should. Masks that select the same paths are equal, complementing twice returns the original, and the axioms of a Boolean algebra hold with `==`.
- `coverage` says `:covered` only if no path is missed, and otherwise gives a path that really is.
- `parse_request` gives the intersection of the policy and what `parse` reads, and refuses just when `parse` does or `can_combine` doesn't allow the pair. Neither it nor the demo intersects a pair that `can_combine` hasn't allowed.
- Of the patterns that `parse` has read, the last one that matches a path decides. None is over `max_depth`, and together they have at most eight steps and 64 bytes of keys for each unit of `max_work`. A group's choices are written out in every combination and no other, and a `-` applies to each. The patterns that a mask is printed from select just what it does.
- `trim` keeps no unselected leaf, not even an empty object or array. It loses nothing that's selected, and makes nothing up. What it keeps appears once and in order. It refuses just when the mask picks a position in one of the document's arrays, and it names such a position.
- `update` never changes, moves or removes a stored value whose path isn't selected. The only unselected values that it adds are objects and arrays that lead to a selected one. Trimming its result gives what trimming the body does, apart from the order of members.
- `update` follows the rules under Updating, and never lets a body of the wrong shape erase what's selected inside an unselected value. It refuses just for a position or a clash, and a clash's path leads to a stored value that has it.
- `find_overlooked` gives the first overlooked member, and gives none only if there isn't one.
- Reading, printing and combining masks, `can_combine`, `coverage`, trimming, updating and `find_overlooked` always end, and never panic, unless they run out of stack or memory.

Unless `allow_comments`, `allow_duplicates` or `keep_deeper_raw` is on, it's also proved that `trim_json` and `update_json` write what `trim` and `update` make of their texts, and call a text unreadable just when it is, the stored one first. Any other refusal by `trim_json` is one that `trim` would give, and `TooLarge` only comes from an update that's otherwise fine and really is too large. That a result is within `max_bytes` is checked on every call.

## What's only tested
- Splitting a text into patterns and groups, and spelling patterns out, are only tested. That includes which texts are refused and where, that a text with groups means the same as its written-out form, and that a printed mask reads back.
- It's only tested that the limits bound a finished mask's size and depth, and that they let in the thousand patterns described under Limits. The scripts in test/ try the time and memory that hostile masks and large documents take.
- It's only tested that an update gives the first clash, that a value taken from the body alone keeps its members' order, and that `update_json` passes on `update`'s refusals and returns a text that can be read again.
- The round trips are only tested. A record that's updated from itself doesn't change, one that's updated from its trimmed form doesn't change or is refused for its lengths, and the mask given under Arrays in a write keeps items in place. A covered request can be answered from the earlier answer.
- The three options above are only tested, mostly on a few examples.

The tests also compare the operations, reading, trimming, updating and `find_overlooked` with plain versions, on random masks and documents.

## Writing a mask
A mask is patterns with commas between them. A pattern selects what it matches and everything under that. After a `-` it's an exception, and the last pattern that matches a path decides. An empty text selects nothing.

| Text | Selects |
|-|-|
| `profile.name, id` | Those two fields, with all that's inside them |
| `friends.*.name` | The name of each friend. `*` is any one key of an object, or any item of an array |
| `$, -password` | Everything but the password. `$` is the whole document |
| `$, -*.key, admin.key` | An exception to an exception |
| `$, -(home, work).(city, zip)` | Everything but `home.city`, `home.zip`, `work.city` and `work.zip` |
| `links."example.com"` | A key is a JSON string, unless it has only ASCII letters, digits, `_` and `-`, and doesn't start with `-` |

A group is one or more choices in parentheses, and can stand wherever a step can. A choice is keys, wildcards or groups with dots between them, as in `friends.*.(name, address.(city, zip))`. The pattern is shorthand for one pattern for each way of choosing.

## The calls
| Call | What it does |
|-|-|
| `Mask.parse(text)`, `Mask.parse_request(text, policy)` | Reads your own mask or a client's, or fails with a `ParseError` |
| `Mask.of([:key(host), :wildcard])` | Makes a mask from one pattern's steps. Use this for outside keys, and don't splice them into text |
| `Mask.everything()`, `Mask.nothing()` | Selects every path, or none |
| `a.union(b)`, `a.intersection(b)`, `a.difference(b)`, `a.complement()` | Combines masks as sets |
| `Mask.union_all(masks)` | Joins a list of masks, much faster than one at a time |
| `a.under(parse_pattern("friends.*"))` | Moves a mask under one pattern, which can't have a group |
| `a.selects(["profile", "name"])` | Says whether that very path is selected |
| `a == b`, `a.is_empty()` | Compares the paths that masks select. A mask can be a Map's key |
| `a.coverage(b)`, `a.covers(b)` | Gives `:covered`, or `:misses(path)` with a path that only `b` selects. `covers` gives a Bool |
| `a.can_combine(b)` | Says whether combining or comparing two masks is cheap |
| `a.trim(tree)`, `a.trim_json(text)` | Trims a `json.Tree` or JSON text, and returns none if nothing is left |
| `a.update(stored, body)`, `a.update_json(stored, body)` | Gives a stored tree or text the body's values at the selected paths |
| `a.find_overlooked(tree)` | Checks a policy for a missing `*` |
| `"{a}"`, `path_text(path)` | Writes a mask or a path in the syntax above, without groups |

## Trimming
A value is kept if its own path is selected, or if something inside it is kept. So `a, -a.b` turns `{"a":{"b":1}}` into `{"a":{}}`, and `friends.*.name` drops a friend who has no name.

Dropping an item renumbers the rest, so a mask can't pick an array's item by position. `friends.0` fails with `NamesPosition` if `friends` is an array, and is an ordinary key if it's an object.

## Updating
- A selected path takes the body's value, and is removed if the body has none there. `null` is an ordinary value.
- Stored values at unselected paths stay, even objects and arrays that end up empty. The body's are ignored.
- Where nothing is stored, what trimming keeps of the body is added.
- Objects are updated member by member. Stored members keep their order, and new ones follow in the body's.
- An array with nothing unselected inside it is replaced by what trimming keeps of the body's items. Any other keeps its items, and each is updated from the body's item at its position, or from nothing if the body has no array there.

An update fails with `NamesPosition` if trimming either document would. Otherwise it can fail with a `Clash`, which has a `kind`, and the `path` of the first stored value that clashes.

| Kind | When |
|-|-|
| `:would_lose` | A selected object or array has something unselected inside it, and the body has nothing there, or another kind of value |
| `:in_the_way` | Trimming keeps something of the body's at an unselected path, where another kind of value is stored, even `null` |
| `:lengths_differ` | Both have an array, the stored one has something unselected inside it, trimming would keep an item of either, and they aren't equally long before trimming |
| `:wrong_kind` | Trimming keeps something of an object or array that's stored at an unselected path, and the body has another kind of value there, of which it keeps nothing. So the body `null` can't erase `name, email`, though `{}` can |

`update_json` first reads both texts. It fails with `Unreadable.stored(error)`, which is the service's fault, or else `Unreadable.body(error)`, which is the client's. Last of all, it fails with `TooLarge` if the result would be over `max_bytes`, which is the client's fault too.

## What to watch for
### A missing `*`
An array is a level of its own, so to hide each friend's phone, write `-friends.*.phone`. The exception `-friends.phone` matches nothing in an array, so it neither hides the phones nor protects them from a write, and there's no warning.

`policy.find_overlooked(record)` catches that slip, and gives a path such as `friends.1.phone`. A member is overlooked if its object is an item of an array, directly or through further arrays only, and at that array's path the mask treats the member's name differently from a key that it doesn't name. Check the policy by itself, since intersecting it with a request can erase the mistaken exception. The check has these limits:
- It only sees the document that it's given, so it gives none if no friend there has a phone.
- It misses a `*` too many. `$, -friends.*.phone` keeps all of `{"friends":{"name":"Bo","phone":"1"}}`.
- It misses a `*` that's missing beside another. `$, -teams.*.phone` keeps all of `{"teams":[{"ann":{"phone":"1"}}]}`.
- It also reports a mask that names a key both ways on purpose, as `$, -friends.phone, -friends.*.phone` does.

### Arrays in a write
If an array has something unselected inside it, a write can't change its length. Its items are paired by position, so a client that swaps two friends gives each the other's hidden phone.

If trimming dropped an item, one that a client adds can overwrite another. `friends.*.name` trims `{"friends":[{"phone":"1"},{"name":"Bo","phone":"2"}]}` to Bo alone. If the client adds Cy and writes that back, the lengths match, so Bo gets the first friend's phone and Cy gets Bo's.

To prevent that, read and write through a mask that selects the items themselves, such as `friends.*, -friends.*.*, friends.*.name`. The client then sees `{"friends":[{},{"name":"Bo"}]}`, and adding an item is refused. Both the request and the policy have to select the items. Such a mask also shows how many items there are, and any item that isn't an object or an array.

### Keys that are all digits
Where a policy names a key that's all digits, a client can store an array, and the policy then refuses the record. Under `$, -accounts.123.pin`, the request `accounts.*.name` can add `{"accounts":[{"name":"x"}]}`. After that, trimming or updating the record through the policy fails with `NamesPosition`.

### Passing on a refusal
A refusal can show a hidden key, or that something is hidden, so take care in passing it on to a client. Under `$, -users.4711`, writing `{"users":[]}` is refused for the position `4711`. Through `$, -profile.flag`, the body `{}` is refused if a flag is stored, and accepted if none is.

## Limits
### Masks
Wildcards and groups multiply, so a short text can describe a mask that wouldn't fit in memory. `parse` and `parse_request` take two limits, which apply to the patterns that groups stand for:
- `max_depth` is 100 steps in a pattern by default.
- `max_work` is 100,000 units by default, each about one node of a mask. That's enough for any thousand patterns of up to ten steps without wildcards, in any order, with keys as long as a UUID. Patterns with wildcards usually fit too, unless the text keeps starting again with a pattern such as `$`, or puts a wildcard beside many keys. The costliest mask that we know of takes about 100 MB to read or print. src/work.stet has the prices.

`parse_request` also refuses a request as `:too_complex` unless `can_combine` allows it and the policy. The policy's own size counts, so one that's over `max_work` refuses every request.

The other calls have no limit, and a request of 2 KB can take gigabytes to intersect with a policy of a thousand exceptions. So ask `can_combine` before you combine or compare two masks, if a stranger chose either one. Don't give strangers' masks to `union_all`, but join them one at a time, and ask before each. A mask that you build hundreds of thousands of levels deep overflows the stack.

### Documents
`max_work` doesn't cover documents, so a service should set `max_bytes` in the `json.Options` that it gives `trim_json` and `update_json`. The default is 1 GiB, and a body of 10 MB of `[{},{},…]` took about 750 MB to update through `$`.

By default, both calls refuse a document that repeats a key or is more than 100 levels deep. They always refuse half of a surrogate pair, such as a lone `\ud83d`, and otherwise keep strings' values, and numbers as they were written. To read such a half as U+FFFD, pass the text through `json.make_strict` first, which also lets in comments, trailing commas and NaN.
