# Notes

## Open questions about the spec
- **Can a mask name one item of an array?** The spec only speaks of keys and wildcards. A wildcard
  matches every item, but trimming an array by position, as in `friends.0`, is refused. Dropping an
  item renumbers the rest, so a kept leaf could land on a path that isn't selected, and a cached
  answer could give the wrong friend.
- **Does a wildcard span several levels?** It's taken to match exactly one key.
- **Which wins when rules 6 and 7 meet?** A mask that's built in code can be larger than `parse`'s
  limits. Its printed text is then refused, until the caller raises them.
- **Should `-friends.phone` hide anything if `friends` is an array?** An array is a level of its
  own, so it hides nothing, and every phone is sent with no warning. That's an easy slip in a
  policy, since MongoDB's projections look through arrays. The other choices are to apply the key to
  each item, or to refuse it like a position, which would also refuse data that's sometimes an
  object and sometimes an array.
- **Should there be a call that joins many masks at once?** Each `union` copies the keys that it
  has so far, so adding 16,000 keys one at a time takes about 25 s. Joining by halves takes 0.1 s,
  but callers have to write that themselves.

## Rules that must always hold
1. Joining, intersecting, subtracting or complementing masks selects exactly the paths that the same
   operation on sets would. Moving a mask under a prefix moves its paths, and adds none.
2. Masks that select the same paths are equal values, so complementing twice returns the original.
3. I'm told that an earlier request covers a new one only if it does. Otherwise I get a concrete
   path that the new one selects and the earlier one doesn't.
4. Trimming never keeps an unselected leaf, and never makes one up.
5. Trimming never loses a selected leaf.
6. A mask's text means what it says, and a mask that's printed reads back as the same mask.
7. No text from a client can crash my service, or make a mask that fills its memory.
8. With comments allowed, what a comment says never changes the answer, and never lets half of a
   surrogate pair through in a string.

## Other rules
- A text that starts with an exception, such as `-password`, is refused, since it would select
  nothing. Write `$, -password`.
- A text that has too many patterns is refused as too complex, even if it's malformed further on.
- Whitespace is allowed around a pattern, but not inside one.
- `*` doesn't select the document itself, so it doesn't cover `$`. The same goes for `a.*` and `a`.
- Where any key would do, a missed path has the lowest number that neither mask names there.
- Equal masks print the same, with a wildcard first and then keys in byte order. The printed text
  isn't always the shortest. Patterns in that order cost only what the mask itself does, so a long
  text can be accepted in that order and refused in another.
- Any key that's all digits counts as a position. It's refused even if the array is empty or shorter.
- Half of a surrogate pair is refused in a mask, and in any string or name of a document, even in a
  part that would be dropped.
