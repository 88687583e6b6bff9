# Reviews

## 2027-01-07, of fb1c7d0
One small bug. No wrong selection, leaked leaf, panic or slow call was found.

### What was tried
All through a built caller that isn't committed.
- 20,000 random pairs of masks, with groups, wildcards and odd keys, against a separate model: the
  operations, coverage, printing, groups against their written-out form, trimming and updating.
- The offsets of all 598,000 texts of up to six pieces, against a separate reader.
- Reading printed masks back under tight limits, also after combining and with long keys.
- Comments, repeated names, byte-order marks and halves of surrogate pairs, under each option.
- Groups at both limits, masks 99,000 steps deep, and documents of 5 to 7 MB that are 10,000 levels
  deep or 400,000 members wide. No document took a second. Memory wasn't measured again.

### Bug: a thousand patterns that don't multiply can be refused
- **Input:** `Mask.parse`, with the default limits, of 1,000 patterns joined by `, `. Pattern `i`,
  counted from 0, is `$` if `i` is a multiple of 10, and otherwise `-k{i}.a.a.a.a.a.a.a.a.a`. That's
  what a hundred policies of the form `$, -…` give when they're joined. There's no wildcard.
- **Right answer:** the mask of the last ten patterns, as `max_work: 200_000` gives. README.md says
  that the default is "enough for a thousand patterns of up to ten steps, in any order".
- **What it did:** failed with "the mask takes more than 100000 units of work (max_work)". So do the
  first 740 patterns alone, and the same text with `users` and `-users.k{i}.a.a.a.a.a.a.a.a`. With
  each `$` moved to the front, the same thousand patterns are accepted.

### For the owner to decide
Each of these was seen, and follows the rules as they're written, but could hurt a user.
1. **An update can write a document that it then can't read.** With `max_bytes: 30`, the mask `b`
   updates `{"a":"0123456789"}` from `{"b":"0123456789"}`, and returns 35 bytes. Once that's stored,
   `trim_json` and `update_json` refuse it with the same options, even for a write that would shrink
   it, and the error is called the service's fault. So a client can lock a record. README.md doesn't
   warn of this. Should such an update be refused?
2. **Reordering items gives one item's hidden values to another.** `$, -friends.*.phone` updates
   `{"friends":[{"name":"Bo"},{"name":"Cy","phone":"1"}]}` from
   `{"friends":[{"name":"Cy"},{"name":"Bo"}]}`, and Bo gets Cy's phone. README.md says so.
3. **An exception without its `*` protects nothing.** `$, -friends.phone` sends the phone in
   `{"friends":[{"phone":"1"}]}`, as README.md says. It also lets an update overwrite that phone, or
   remove it with `{"friends":[]}`, which README.md doesn't say.
4. **The opposite slip isn't caught.** `$, -friends.*.phone` sends the phone in
   `{"friends":{"name":"Bo","phone":"1"}}`, and `find_overlooked` gives none.
5. **A body of the wrong shape erases values, and isn't refused.** `name, email` updates
   `{"name":1,"email":3,"z":2}` from `[{"name":2}]` to `{"z":2}`, and a body of `null` erases too.
   `friends.*.name` with `{"friends":[]}` removes each name and leaves the friends, though the
   arrays' lengths differ.
