# Notes

## Rules that must always hold
1. Joining two masks or a list of them, intersecting, subtracting or complementing selects exactly
   the paths that the same operation on sets would. Moving a mask under a prefix moves its paths,
   and adds none.
2. Masks that select the same paths are equal values, so complementing twice returns the original.
3. I'm told that an earlier request covers a new one only if it does. Otherwise I get a concrete
   path that the new one selects and the earlier one doesn't.
4. Trimming never keeps an unselected leaf, loses a selected one or makes one up.
5. A mask's text means what it says, and one with groups means what its written-out patterns do. A
   mask that's printed reads back as the same mask. `parse`'s limits come first, so a mask that was
   built beyond them needs larger limits.
6. No text from a client can crash my service, or make a mask that fills its memory, when I take
   requests as README.md shows. A pair that's too costly is refused before it's combined.
7. The default limits take any thousand patterns of up to ten steps without wildcards, in any order,
   with keys as long as a UUID.
8. With comments allowed, what a comment says never changes the answer, and never lets half of a
   surrogate pair through in a string.
9. Checking a mask against a document gives none only if no member is overlooked, in README.md's
   sense. Otherwise its path leads to a member of the document that really is.
10. An update never changes, moves or removes a stored value whose path isn't selected. It removes a
    selected value from inside an unselected object or array only if the body has the same kind of
    value there, or nothing. The only unselected values that it adds are objects and arrays that
    lead to a selected one.
11. Trimming the updated document gives what trimming the body does, apart from the order of members.
12. Updating a document from itself changes nothing. Updating it from its own trimmed form changes
    nothing either, or is refused because lengths differ.
13. An update is refused just for a text that can't be read, for a position that trimming either
    document would refuse, for a clash, or for a result that would be over the limit on bytes, in
    that order. A text that it returns can be read again with the same options. A clash gives the
    first stored value that clashes, and never a path inside it, since the client may not know
    what's hidden there.

## Other rules
### Masks
- `*` doesn't select the document itself, so it doesn't cover `$`. The same goes for `a.*` and `a`.
- Joining an empty list of masks gives the mask that selects nothing.
- Where any key would do, a missed path has the lowest number that neither mask names there.
- A text that starts with an exception, such as `-password`, is refused, since it would select
  nothing. Write `$, -password`.
- A group's choice can't be empty, or start with `-` or `$`.
- Whitespace is allowed around a pattern or a choice, and nowhere else inside a pattern. Where it's
  allowed, a mistake's offset is after it, so `a.(b .c)` is malformed at the second dot.
- Half of a surrogate pair is refused in a mask's key, and even in a part of a document that would
  be dropped.
- Equal masks print the same, with a wildcard first and then keys in byte order. The printed text
  isn't always the shortest, and can be much longer than the text that the mask came from.

### What a text costs
- A printed mask reads back under the limits that it was read with. So does the result of combining
  two masks, if `can_combine` allowed it with that `max_work` and neither is deeper than `max_depth`.
  For any other mask, `a.can_combine(Mask.nothing(), max_work)` says whether a `max_work` is enough.
- Patterns in the printed order cost only what the mask itself does, so a long text can be accepted
  in that order and refused in another.
- Patterns without wildcards are never refused for their order if their steps, times the binary
  digits in their count, are within `max_work`. There `$` counts as a step, and so does each whole
  64 bytes of a key. The mask that they make still has to fit.
- A text that has too many patterns is refused as too complex, even if it's malformed further on.
  However long it is, reading it only holds what `max_work` allows, and a copy or two of the pattern
  that goes over the limit.
- A pattern with groups is within the limits just when its written-out patterns are, repeats
  included. They're written out in the order of their choices, with the last group changing fastest.
  Parentheses cost nothing, and can nest to any depth.
- A pattern with groups is read before it's written out. So if it has more than one fault, such as
  being too complex and also malformed or too deep, any of them may be given.

### Documents
- Any key that's all digits counts as a position, even if the array is empty or shorter. If trimming
  would refuse both documents of an update for a position, the stored one's is given.
- The first overlooked member, or the first clash, is the first in the document's order, with a
  value before what's inside it. Its path has each item's real position, counted from 0.
- A selection can overlook a member, just as an exception can. A member whose name is all digits is
  no different, so checking `friends.0` against `{"friends":[{"0":1}]}` gives `friends.0.0`.
- In an update, the kinds of value that matter are objects, arrays and the rest. An array never
  stands in for an object whose names are positions, nor the other way round.
- When an update replaces an array, its items' members are in the body's order.
- With `allow_duplicates`, a repeated name keeps only its last value. With `keep_deeper_raw`, a
  document that's too deep is still refused.
- An error in an update's stored text never has `from_request` set, whatever the options say, since
  it isn't the client's fault. The text is still read by those options.
- A result that's too large is refused with the limit, and not its size, since that would tell the
  client how much is hidden. A `max_bytes` above the json module's own limit counts as that limit.
