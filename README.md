# fieldmask
Selections of paths in nested data, with wildcards and exceptions. A mask is a set of paths. You can join, intersect, subtract and complement masks, move one under a prefix, ask whether one covers another, and trim a JSON document to fit.

Add the package to a program with `stet add PATH/TO/THIS/FOLDER local/fieldmask`.

```stet
import local/fieldmask { Mask }

fn main() {
  user = `{"profile": {"name": "Ann", "photos": [1]}, "friends": [{"name": "Bo", "age": 30}]}`
  profile = Mask.parse("profile, -profile.photos")
  names = Mask.parse("name").under(fieldmask.parse_pattern("friends.*"))
  both = profile.union(names)

  Console.print("{both}")  // friends.*.name, profile, -profile.photos
  Console.print("{both.coverage(Mask.parse("profile"))}")  // misses profile.photos

  // {"profile":{"name":"Ann"},"friends":[{"name":"Bo"}]}
  Console.print(both.trim_json(user) else "null")
}
```

demo/main.stet is a longer example, with a cache, and a policy that it checks before it answers any request.

## Writing a mask
A mask is patterns with commas between them. A pattern selects what it matches and everything under that. After a `-` it's an exception, and the last pattern that matches a path decides.

| Text | Selects |
|-|-|
| `profile.name, id` | Those two fields, with all that's inside them |
| `friends.*.name` | The name of each friend. `*` is any one key of an object, or any item of an array |
| `profile, -profile.photos` | The profile, apart from its photos |
| `$, -password` | Everything but the password. `$` is the whole document |
| `$, -*.key, admin.key` | An exception to an exception |
| `links."example.com"` | A key is a JSON string, unless it has only ASCII letters, digits, `_` and `-`, and doesn't start with `-`. It can't have half of a surrogate pair |
| An empty text | Nothing |

An array is a level of its own, so to hide each friend's phone, write `-friends.*.phone`. `-friends.phone` matches nothing in an array, and trimming sends every phone with no warning. `find_overlooked` catches that slip:

```stet
policy = Mask.parse("$, -friends.phone")
user = json.parse(`{"friends": [{"name": "Bo"}, {"name": "Cy", "phone": "1"}]}`).tree()
if policy.find_overlooked(user) is some(path) {
  Console.print("overlooks {fieldmask.path_text(path)}")  // overlooks friends.1.phone
}
```

A member is overlooked if its object is an item of an array, directly or through further arrays only, and at that array's path the mask treats the member's name differently from a key that it doesn't name. Selections count as well as exceptions. You get the first in the document's order, with a member before what's inside it, and its path has each item's real position, counted from 0.

Check a policy before you intersect it with a request, since that can erase the mistaken exception. The check refuses nothing, and it has two limits:
- It only sees the document that it's given. If no friend there has a phone, it gives none, though the same mask would send the phones in another.
- It also reports a mask that names a key both ways on purpose, as `$, -friends.phone, -friends.*.phone` does for data that's sometimes an object and sometimes an array.

## The calls
| Call | What it does |
|-|-|
| `Mask.parse(text)` | Reads a mask, or fails with a `ParseError` |
| `Mask.of([:key("links"), :key(host)])` | Makes a mask from one pattern's steps, each a `:key` or `:wildcard`. Use this for outside keys, and don't splice them into text |
| `Mask.everything()`, `Mask.nothing()` | Every path, and none |
| `a.union(b)`, `a.intersection(b)`, `a.difference(b)`, `a.complement()` | The operations on sets |
| `Mask.union_all(masks)` | Joins a list of masks. An empty list gives the mask that selects nothing |
| `a.under(prefix)` | Moves a mask under some steps, such as `parse_pattern("friends.*")` |
| `a.selects(["profile", "name"])` | Whether that very path is selected |
| `a == b`, `a.is_empty()` | Compares the paths that masks select. A mask can be a Map's key |
| `a.coverage(b)` | `:covered`, or `:misses(path)` with a path that `b` selects and `a` doesn't. `a.covers(b)` gives a Bool |
| `a.trim(tree)`, `a.trim_json(text)` | Trims a `json.Tree` or JSON text, and returns none if nothing is left |
| `a.find_overlooked(tree)` | The path of the first member whose key the mask puts on an array, and not on its items, or none |
| `"{a}"`, `path_text(path)` | Writes a mask or a path in the syntax above |
| `a.can_combine(b)` | Whether combining or comparing two masks is cheap (see Limits) |

## Trimming
A value is kept if its own path is selected, or if something inside it is kept. So `a, -a.b` turns `{"a":{"b":1}}` into `{"a":{}}`, and `friends.*.name` drops a friend who has no name. Members and items stay in their order, and numbers stay as they were written.

Dropping an item renumbers the rest, so a mask can't pick an array's item by position. `friends.0` fails with `NamesPosition` if `friends` is an array, and is an ordinary key if it's an object.

## Limits
Wildcards multiply, so a few dozen short patterns can describe a mask that wouldn't fit in memory. `Mask.parse` takes two limits, which you can change:
- `max_work` is 100,000 units, each about one node of a mask. That's enough for a thousand patterns of up to ten steps, in any order, with keys as long as a UUID. A wildcard beside other keys, as in `users.*.id, users.ann.age`, costs more, since what's under it counts again for each of those keys. Reading or printing the costliest mask that we know of then takes about 100 MB, however long its text is, plus a copy or two of the pattern that goes over the limit.
- `max_depth` is 100 steps in a pattern.

A mask's printed text can be much longer than the text that it came from, but it reads back under the same limits. So does the result of combining two masks, if `can_combine` allowed it with that `max_work` and neither is deeper than `max_depth`. A larger mask needs larger limits, and `a.can_combine(Mask.nothing(), max_work)` says whether a `max_work` is enough.

The other calls on masks have no limit. Combining or comparing two takes at worst the product of their sizes, so if strangers chose both, or you keep joining their requests, ask `can_combine` first. A mask that you build hundreds of thousands of levels deep overflows the stack.

To join thousands of masks, use `Mask.union_all`, since each `union` copies the keys that it has so far. It has no limit on work either, so don't give it strangers' masks. A few dozen short ones can multiply until they fill memory, even if `parse` accepted each and `can_combine` allows every pair. Join those one at a time, and before each `union`, ask `can_combine` of what you've joined so far.

`trim_json` takes `json.Options`. By default it refuses a document that repeats a key or is more than 100 levels deep. It always refuses one with half of a surrogate pair in a string or a name, such as a lone `\ud83d`, which it would otherwise have to change. To accept that and read it as U+FFFD, pass the text through `json.make_strict` first, which also lets in comments, trailing commas and NaN. With `allow_comments`, what a comment says makes no difference.

## What's proved
- `of`, `everything`, `nothing`, `union`, `union_all`, `intersection`, `difference`, `complement` and `under` select exactly the paths that they should.
- `coverage` says `:covered` only if no path is missed, and otherwise gives a path that really is.
- Masks that select the same paths are equal. Complementing twice returns the original, and the axioms of a Boolean algebra hold with `==` (src/laws.stet).
- `trim` keeps no unselected leaf, not even an empty object or array. It loses nothing that's selected, and makes nothing up. Each member or item that it keeps appears once, in its order, with only its own contents.
- `trim` refuses exactly when the document has an array at a place where the mask picks a position, and it names such a position.
- `trim_json` writes what `trim` makes of the document that its text spells. It refuses only what `trim` would, text that isn't JSON within its options, and half of a surrogate pair. This rests on the json module's claims, so it stops if you turn on `allow_comments`, `allow_duplicates` or `keep_deeper_raw`.
- `find_overlooked` gives none only if no member is overlooked. Otherwise its path leads to a member of the document that really is, and no earlier member is.
- Once a text has been split into patterns, the last one that matches a path decides. The patterns that are chosen to print a mask select just what it does.
- However long a text is, the patterns that are kept from it have at most eight steps and 64 bytes of keys for each unit of `max_work`, and none is deeper than `max_depth`.
- Reading, printing and combining masks, `can_combine`, `coverage`, trimming and `find_overlooked` always end, and never panic. That leaves out running out of stack or memory.

## What's only tested
- Splitting text into patterns, and spelling them out again. That includes which texts are accepted, and refusing half of a surrogate pair in a key.
- That the default limits let in a thousand patterns that don't multiply.
- That a printed mask reads back, even with the least `max_work` that let it in.
- That `max_work`, `max_depth` and `can_combine` bound a finished mask's size and depth, which is what keeps it from filling memory or the stack.
- The time and memory that hostile masks take to read, print, trim and check with (test/costs.stet and test/large.stet).
- That `union_all` joins 16,000 one-key masks in under a second.
- That a covered request can be answered from the earlier answer.
- That what a comment says never changes `trim_json`'s answer, and never hides half of a surrogate pair in a string.
- `trim_json` with the other two options above, on a few examples. With `allow_duplicates`, a repeated name keeps only its last value. With `keep_deeper_raw`, a document that's too deep is still refused.

The tests also compare the operations, reading, trimming and `find_overlooked` with plain versions, on random masks and documents.
