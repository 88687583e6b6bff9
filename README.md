# fieldmask
Selections of paths in nested data, with wildcards and exceptions. A mask is a set of paths. You can join, intersect, subtract and complement masks, move one under a prefix, ask whether one covers another, trim a JSON document to fit, and update one through a mask.

Add the package to a program with `stet add PATH/TO/THIS/FOLDER local/fieldmask`.

```stet
import local/fieldmask { Mask }

fn main() {
  user = `{"profile": {"name": "Ann", "photos": [1]}, "friends": [{"name": "Bo", "age": 30}]}`
  profile = Mask.parse("profile, -profile.photos")
  names = Mask.parse("name").under(fieldmask.parse_pattern("friends.*"))
  both = profile.union(names)

  Console.print("{both}")  // friends.*.name, profile, -profile.photos
  Console.print("{both.coverage(Mask.parse("profile"))}")  // misses profile.photos

  // {"profile":{"name":"Ann"},"friends":[{"name":"Bo"}]}
  Console.print(both.trim_json(user) else "null")
}
```

Those masks are the program's own. Take a client's with `parse_request`, which reads it and intersects it with what your policy allows:

```stet
policy = Mask.parse("$, -profile.password")
wanted = Mask.parse_request("profile, friends.*.name", policy)
Console.print("{wanted}")  // friends.*.name, profile, -profile.password
```

It refuses a request as too complex if that would cost too much. The plain operations never refuse, and one stranger's mask is enough to make them fill memory (see Limits).

demo/main.stet is a longer example, with a cache, writes, and policies that it checks before it uses them.

## Writing a mask
A mask is patterns with commas between them. A pattern selects what it matches and everything under that. After a `-` it's an exception, and the last pattern that matches a path decides.

| Text | Selects |
|-|-|
| `profile.name, id` | Those two fields, with all that's inside them |
| `friends.*.name` | The name of each friend. `*` is any one key of an object, or any item of an array |
| `profile, -profile.photos` | The profile, apart from its photos |
| `$, -password` | Everything but the password. `$` is the whole document |
| `$, -*.key, admin.key` | An exception to an exception |
| `order.lines.*.(sku, qty, price)` | Three fields of each line, by a group |
| `$, -(home, work).(city, zip)` | Everything but `home.city`, `home.zip`, `work.city` and `work.zip` |
| `links."example.com"` | A key is a JSON string, unless it has only ASCII letters, digits, `_` and `-`, and doesn't start with `-`. It can't have half of a surrogate pair |
| An empty text | Nothing |

A group is one or more choices in parentheses, and can stand wherever a step can. A choice is keys, wildcards or groups with dots between them, as in `friends.*.(name, address.(city, zip))`, and may have whitespace around it. It can't be empty, or start with `-` or `$`. The pattern is shorthand for one pattern for each way of choosing, written in its place, and a `-` before it makes each an exception. Masks print without groups, and `parse_pattern` refuses one, since a prefix is a single pattern.

An array is a level of its own, so to hide each friend's phone, write `-friends.*.phone`. `-friends.phone` matches nothing in an array, and trimming sends every phone with no warning. `find_overlooked` catches that slip:

```stet
policy = Mask.parse("$, -friends.phone")
user = json.parse(`{"friends": [{"name": "Bo"}, {"name": "Cy", "phone": "1"}]}`).tree()
if policy.find_overlooked(user) is some(path) {
  Console.print("overlooks {fieldmask.path_text(path)}")  // overlooks friends.1.phone
}
```

A member is overlooked if its object is an item of an array, directly or through further arrays only, and at that array's path the mask treats the member's name differently from a key that it doesn't name. Selections count as well as exceptions. You get the first in the document's order, with a member before what's inside it, and its path has each item's real position, counted from 0.

Check a policy before you intersect it with a request, since that can erase the mistaken exception. The check refuses nothing, and it has two limits:
- It only sees the document that it's given. If no friend there has a phone, it gives none, though the same mask would send the phones in another.
- It also reports a mask that names a key both ways on purpose, as `$, -friends.phone, -friends.*.phone` does for data that's sometimes an object and sometimes an array.

## The calls
| Call | What it does |
|-|-|
| `Mask.parse(text)` | Reads a mask, or fails with a `ParseError` |
| `Mask.parse_request(text, policy)` | Reads a client's mask and intersects it with a policy, or fails with a `ParseError`, which is `:too_complex` if the pair is too costly |
| `Mask.of([:key("links"), :key(host)])` | Makes a mask from one pattern's steps, each a `:key` or `:wildcard`. Use this for outside keys, and don't splice them into text |
| `Mask.everything()`, `Mask.nothing()` | Every path, and none |
| `a.union(b)`, `a.intersection(b)`, `a.difference(b)`, `a.complement()` | The operations on sets |
| `Mask.union_all(masks)` | Joins a list of masks. An empty list gives the mask that selects nothing |
| `a.under(prefix)` | Moves a mask under some steps, such as `parse_pattern("friends.*")` |
| `a.selects(["profile", "name"])` | Whether that very path is selected |
| `a == b`, `a.is_empty()` | Compares the paths that masks select. A mask can be a Map's key |
| `a.coverage(b)` | `:covered`, or `:misses(path)` with a path that `b` selects and `a` doesn't. `a.covers(b)` gives a Bool |
| `a.trim(tree)`, `a.trim_json(text)` | Trims a `json.Tree` or JSON text, and returns none if nothing is left |
| `a.update(stored, body)`, `a.update_json(stored, body)` | Gives a stored `json.Tree` or JSON text the body's values at the selected paths, or refuses |
| `a.find_overlooked(tree)` | The path of the first member whose key the mask puts on an array, and not on its items, or none |
| `"{a}"`, `path_text(path)` | Writes a mask or a path in the syntax above |
| `a.can_combine(b)` | Whether combining or comparing two masks is cheap (see Limits) |

## Trimming
A value is kept if its own path is selected, or if something inside it is kept. So `a, -a.b` turns `{"a":{"b":1}}` into `{"a":{}}`, and `friends.*.name` drops a friend who has no name. Members and items stay in their order, and numbers stay as they were written.

Dropping an item renumbers the rest, so a mask can't pick an array's item by position. `friends.0` fails with `NamesPosition` if `friends` is an array, and is an ordinary key if it's an object.

## Updating
To take a write, limit the client's mask to what it may change, and update the stored document from its body:

```stet
policy = Mask.parse("$, -friends.*.phone")
stored = `{"id": 7, "friends": [{"name": "Bo"}, {"name": "Cy", "phone": "1"}]}`
body = `{"friends": [{"name": "Bob", "phone": "9"}, {"name": "Cyd"}]}`

// {"id":7,"friends":[{"name":"Bob"},{"name":"Cyd","phone":"1"}]}
Console.print(Mask.parse_request("friends", policy).update_json(stored, body))
```

- A selected path takes the body's value, and is removed if the body has none there. `null` is an ordinary value. But a body of the wrong shape is refused, so `name, email` doesn't erase both from the body `null` or `[]`, as it does from `{}`.
- Stored values at unselected paths stay, even objects and arrays that end up empty. The body's are ignored.
- Where nothing is stored, what trimming keeps of the body is added.
- Objects are updated member by member. Stored members keep their order, and new ones follow in the body's.
- An array with nothing unselected inside it gets the items that trimming keeps of the body's, however many. Any other keeps its items, and each is updated from the body's item at its position, or from nothing if the body has no array there.

That gives arrays with something unselected inside them three limits:
- Items are paired by position, so a client that reorders them goes unnoticed. Swapping the two friends above would give Cy's phone to Bob.
- The array's length can't change through that mask. Where the items themselves aren't selected, as with `friends.*.name`, that goes for any array that isn't empty.
- If trimming dropped an item, one that a client adds can overwrite another. `friends.*.name` trims `{"friends":[{"phone":"1"},{"name":"Bo","phone":"2"}]}` to `{"friends":[{"name":"Bo"}]}`. If the client adds Cy and writes that back, the lengths match, so Bo gets the first friend's phone and Cy gets Bo's. That body could just as well mean to name the first friend, so it isn't refused.

So when a client writes back what it read, use a mask that selects the items themselves, for both the read and the write. Every item then keeps its place, and adding one is refused:

```stet
names = Mask.parse("friends.*, -friends.*.*, friends.*.name")
stored = `{"friends":[{"phone":"1"},{"name":"Bo","phone":"2"}]}`
Console.print(names.trim_json(stored) else "null")  // {"friends":[{},{"name":"Bo"}]}

// {"friends":[{"phone":"1"},{"name":"Bob","phone":"2"}]}
Console.print(names.update_json(stored, `{"friends":[{},{"name":"Bob"}]}`))

// This fails, since the arrays' lengths differ at friends.
_ = names.update_json(stored, `{"friends":[{},{"name":"Bo"},{"name":"Cy"}]}`)
```

Such a mask also shows how many items there are, and any item that isn't an object or an array. If nothing in the stored array is unselected, there's nothing to mix up, and items can be added as usual. With `parse_request`, both the request and the policy have to select the items.

An update fails with `NamesPosition` if trimming either document would. Otherwise it only fails with a `Clash`, which has a `kind` and a `path`:

| Kind | When |
|-|-|
| `:would_lose` | A selected object or array has something unselected inside it, and the body has nothing there, or another kind of value |
| `:in_the_way` | Trimming keeps something of the body's at an unselected path, where another kind of value is stored, even `null` |
| `:lengths_differ` | Both have an array, the stored one has something unselected inside it, trimming would keep an item of either, and they aren't equally long before trimming |
| `:wrong_kind` | Trimming keeps something of an object or array that's stored at an unselected path, and the body has another kind of value there, even `null`. If it's also in the way, you get that |

You get the first in the stored document's order, with a value before what's inside it. Its path has real positions, and never goes inside that value, since the client may not know what's hidden there.

`update_json` takes the same options as `trim_json`, and first reads both texts by the same rules (see Limits). If it can't, it fails with `Unreadable.stored(error)`, which is the service's fault, or else `Unreadable.body(error)`, which is the client's. After every other refusal, it fails with `TooLarge` if the result would be over the options' `max_bytes`, which is the client's fault too. So a text that it returns can be read again with the same options.

Numbers stay as they were written. The result has the hidden values too, so trim it before you show it to the client.

## Limits
Wildcards multiply, so a few dozen short patterns can describe a mask that wouldn't fit in memory. `Mask.parse` takes two limits, which you can change:
- `max_work` is 100,000 units, each about one node of a mask. That's enough for any thousand patterns of up to ten steps without wildcards, in any order, with keys as long as a UUID. Patterns with wildcards usually fit too, unless the text keeps starting again with a pattern such as `$`. A wildcard beside other keys, as in `users.*.id, users.ann.age`, costs more, since what's under it counts again for each of those keys. Reading or printing the costliest mask that we know of then takes about 100 MB, however long its text is, plus a copy or two of the pattern that goes over the limit.
- `max_depth` is 100 steps in a pattern.

Both apply to the patterns that groups stand for, so a text with groups is accepted just when its written-out form is. Groups multiply too: twenty of `(a, b)` in a row are a million patterns, and are refused. Parentheses themselves cost nothing, however deeply they nest.

A mask's printed text can be much longer than the text that it came from, but it reads back under the same limits. So does the result of combining two masks, if `can_combine` allowed it with that `max_work` and neither is deeper than `max_depth`. A larger mask needs larger limits, and `a.can_combine(Mask.nothing(), max_work)` says whether a `max_work` is enough.

`parse_request` takes the same two limits, and also refuses a request unless `can_combine` allows it and the policy with that `max_work`. The policy's own size counts, so one that's over `max_work` refuses every request.

The other calls on masks are exact, and have no limit. Combining or comparing two takes at worst the product of their sizes, so ask `can_combine` first if a stranger chose either one, or you keep joining their requests. One stranger's mask is enough: a request of 2 KB can take gigabytes to intersect with a policy of a thousand exceptions. A mask that you build hundreds of thousands of levels deep overflows the stack.

To join thousands of masks, use `Mask.union_all`, since each `union` copies the keys that it has so far. It has no limit on work either, so don't give it strangers' masks. A few dozen short ones can multiply until they fill memory, even if `parse` accepted each and `can_combine` allows every pair. Join those one at a time, and before each `union`, ask `can_combine` of what you've joined so far.

`trim_json` takes `json.Options`. By default it refuses a document that repeats a key or is more than 100 levels deep. It always refuses one with half of a surrogate pair in a string or a name, such as a lone `\ud83d`, which it would otherwise have to change. To accept that and read it as U+FFFD, pass the text through `json.make_strict` first, which also lets in comments, trailing commas and NaN. With `allow_comments`, what a comment says makes no difference.

## What's proved
Masks:
- `of`, `everything`, `nothing`, `union`, `union_all`, `intersection`, `difference`, `complement` and `under` select exactly the paths that they should.
- `coverage` says `:covered` only if no path is missed, and otherwise gives a path that really is.
- `parse_request` gives the intersection of the policy and what `parse` reads, and refuses just when `parse` does or `can_combine` doesn't allow the pair. Neither it nor the demo intersects a pair that `can_combine` hasn't allowed.
- Masks that select the same paths are equal. Complementing twice returns the original, and the axioms of a Boolean algebra hold with `==` (src/mask_proofs.stet).

Trimming and checking:
- `trim` keeps no unselected leaf, not even an empty object or array. It loses nothing that's selected, and makes nothing up. Each member or item that it keeps appears once, in its order, with only its own contents.
- `trim` refuses exactly when the document has an array at a place where the mask picks a position, and it names such a position.
- `find_overlooked` gives the path of the first overlooked member, and gives none only if there isn't one.

Updating:
- `update` never changes, moves or removes a stored value whose path isn't selected. Such a value keeps its position in an array, even if the client has reordered the items. The only unselected values that it adds are objects and arrays that lead to a selected one.
- `update` only succeeds if, wherever an unselected object or array has something selected inside it, the body has the same kind of value or nothing. Where both have an array, and the stored one has both selected and unselected values inside it, they're equally long.
- Trimming what `update` returns gives what trimming the body does, apart from the order of members.
- Each member and item is updated by the rules under Updating. Stored members keep their order, except inside an array that's replaced by the body's.
- `update` is refused for a position exactly when trimming one of the documents would be. Otherwise it's refused just when there's a clash, and the path leads to a stored value that has that kind of clash. That it's the first clash is only tested.

Documents as text. With `allow_comments`, `allow_duplicates` or `keep_deeper_raw` turned on, these two are only tested:
- `trim_json` writes what `trim` makes of the document. It refuses only what `trim` would, text that isn't JSON within its options, and half of a surrogate pair.
- What `update_json` writes is what `update` makes of the two documents. It calls a text unreadable just when `trim_json` couldn't read it, and says which one, the stored one first. It only gives `TooLarge` if `update` succeeds and its result is over the limit. That its other refusals are `update`'s is only tested.

Whatever the options are, `update_json` never returns a text that's over their limit on bytes. That's checked on every call. That the text can be read again in every other way is only tested.

Masks as text. Turning a text into patterns, and patterns into a text, is only tested. So it isn't proved that a text with groups means the same as its written-out form. These parts are proved:
- Of the patterns that were read, the last one that matches a path decides.
- A group's choices are written out in every combination and no other, and a `-` applies to each. Finding the choices from the parentheses and commas is only tested.
- A mask is printed as patterns that select just what it does.
- However long a text is, the patterns that `parse` keeps from it add up to at most eight steps and 64 bytes of keys for each unit of `max_work`, and none is deeper than `max_depth`. The size of the mask that they make is only tested.

Reading, printing and combining masks, `can_combine`, `coverage`, trimming, updating and `find_overlooked` always end, and never panic, unless they run out of stack or memory. How long they take is only tested.

## What's only tested
- Splitting text into patterns, and spelling them out again. That includes which texts are accepted, and refusing half of a surrogate pair in a key.
- That a text with groups gives the same mask as its written-out patterns and is within the limits just when they are, and that a malformed one is refused at the byte where it goes wrong. This is compared with a plain version, on every short text of a few pieces and on random long ones.
- That a text without groups is split into the same patterns as it was before there were any, or refused in the same words.
- That the default limits let in the thousand patterns that Limits describes.
- That a printed mask reads back, even with the least `max_work` that let it in.
- That `max_work`, `max_depth` and `can_combine` bound a finished mask's size and depth, which is what keeps it from filling memory or the stack.
- The time and memory that hostile masks take to read, take as requests, print, trim and check with (test/).
- That `union_all` joins 16,000 one-key masks in under a second.
- That an update gives the first clash, and that `update_json` passes on `update`'s refusals.
- That the members of a value that an update takes from the body alone are in the body's order.
- That updating a document from itself changes nothing, and that updating it from its trimmed form changes nothing or is refused because lengths differ.
- That through a mask which selects the items themselves, an array can be read and written back, and is refused with an item added.
- That updating large documents takes a few times as long as trimming both, and no more (test/updating.stet).
- That a covered request can be answered from the earlier answer.
- That what a comment says never changes `trim_json`'s answer, and never hides half of a surrogate pair in a string.
- `trim_json` with the other two options above, on a few examples. With `allow_duplicates`, a repeated name keeps only its last value. With `keep_deeper_raw`, a document that's too deep is still refused.
- `update_json` with those three options, on a few examples.

The tests also compare the operations, reading, trimming, updating and `find_overlooked` with plain versions, on random masks and documents.
