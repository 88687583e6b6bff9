# Reviews

## 2027-01-07, of fb1c7d0
One small bug. No wrong selection, leaked leaf, panic or slow call was found.

### What was tried
All through a built caller that isn't committed.
- 20,000 random pairs of masks, with groups, wildcards and odd keys, against a separate model: the
  operations, coverage, printing, groups against their written-out form, trimming and updating.
- The offsets of all 598,000 texts of up to six pieces, against a separate reader.
- Reading printed masks back under tight limits, also after combining and with long keys.
- Comments, repeated names, byte-order marks and halves of surrogate pairs, under each option.
- Groups at both limits, masks 99,000 steps deep, and documents of 5 to 7 MB that are 10,000 levels
  deep or 400,000 members wide. No document took a second. Memory wasn't measured again.

### Bug: a thousand patterns that don't multiply can be refused
- **Input:** `Mask.parse`, with the default limits, of 1,000 patterns joined by `, `. Pattern `i`,
  counted from 0, is `$` if `i` is a multiple of 10, and otherwise `-k{i}.a.a.a.a.a.a.a.a.a`. That's
  what a hundred policies of the form `$, -…` give when they're joined. There's no wildcard.
- **Right answer:** the mask of the last ten patterns, as `max_work: 200_000` gives. README.md says
  that the default is "enough for a thousand patterns of up to ten steps, in any order".
- **What it did:** failed with "the mask takes more than 100000 units of work (max_work)". So do the
  first 740 patterns alone, and the same text with `users` and `-users.k{i}.a.a.a.a.a.a.a.a`. With
  each `$` moved to the front, the same thousand patterns are accepted.

### For the owner to decide
Each of these was seen, and follows the rules as they're written, but could hurt a user.
1. **An update can write a document that it then can't read.** With `max_bytes: 30`, the mask `b`
   updates `{"a":"0123456789"}` from `{"b":"0123456789"}`, and returns 35 bytes. Once that's stored,
   `trim_json` and `update_json` refuse it with the same options, even for a write that would shrink
   it, and the error is called the service's fault. So a client can lock a record. README.md doesn't
   warn of this. Should such an update be refused?
2. **Reordering items gives one item's hidden values to another.** `$, -friends.*.phone` updates
   `{"friends":[{"name":"Bo"},{"name":"Cy","phone":"1"}]}` from
   `{"friends":[{"name":"Cy"},{"name":"Bo"}]}`, and Bo gets Cy's phone. README.md says so.
3. **An exception without its `*` protects nothing.** `$, -friends.phone` sends the phone in
   `{"friends":[{"phone":"1"}]}`, as README.md says. It also lets an update overwrite that phone, or
   remove it with `{"friends":[]}`, which README.md doesn't say.
4. **The opposite slip isn't caught.** `$, -friends.*.phone` sends the phone in
   `{"friends":{"name":"Bo","phone":"1"}}`, and `find_overlooked` gives none.
5. **A body of the wrong shape erases values, and isn't refused.** `name, email` updates
   `{"name":1,"email":3,"z":2}` from `[{"name":2}]` to `{"z":2}`, and a body of `null` erases too.
   `friends.*.name` with `{"friends":[]}` removes each name and leaves the friends, though the
   arrays' lengths differ.

## 2027-01-07, of b53b65d
A second look at the same code. One more bug, in memory. No wrong selection, leaked leaf or panic was
found. The bug and the five cases above still stand.

### What was tried
All through a built caller that added the package with `stet add`, and isn't committed.
- Memory: reading and printing the largest groups (82 MB at most), and a client's request
  intersected with a service's policy.
- 1,500 random texts of up to a thousand patterns of up to 30 steps. Each that was accepted printed
  and read back, and no call took over 30 ms. Another 1,500 of a thousand patterns that don't
  multiply, with UUIDs as keys and `$` only at the start, were all accepted.
- 50,000 masks as a Map's keys, and two masks used by 200 tasks.
- The same 4 MB under 1 and 97 levels of both mask and document. Documents of 2 to 10 MB made of
  repeated names, escapes, comments or one number. No call took a second.
- A client that reads, edits and writes back, or that picks its mask and body to learn or break
  something.

### Bug: a request of 2 KB can take 5 GB when it's intersected with the service's own policy
- **Input:** the policy is `$`, and then `-t{i}.*.secret` for each `i` from 0 to 999. The request is
  `*.(K).(K,secret)`, where K is the 300 keys `aa,ab,…,az,ba,…,ln`, which makes 1,812 bytes. Both
  are read with the default limits. Then `Mask.parse(request).intersection(policy)`, as README.md
  shows under Updating, and as the demo does for each request and each write.
- **Right answer:** a refusal, or a mask of modest size. NOTES.md's rule 7 says that no text from a
  client can make a mask that fills the service's memory. README.md only says to ask `can_combine`
  "if strangers chose both, or you keep joining their requests", and here a stranger chose one.
- **What it did:** took 7 s and 4,957 MB, and gave no refusal. With a hundred exceptions in the
  policy, it took 1 s and 504 MB. `can_combine` is false for both pairs, but neither README.md's
  example nor the demo asks it there.

### For the owner to decide
Each of these was seen, and follows the rules as they're written, but could hurt a user. README.md
warns of none of them.

6. **Adding an item to what was read can overwrite another.** `friends.*.name` trims
   `{"friends":[{"phone":"1"},{"name":"Bo","phone":"2"}]}` to `{"friends":[{"name":"Bo"}]}`. The
   client adds `{"name":"Cy"}` at the end, and writes that back through the same mask. The lengths
   now match, so it's accepted: Bo gets the first friend's phone, and Cy gets Bo's. README.md only
   warns of a client that reorders items, and says that nobody can add one.
7. **A client can store an array that the policy then refuses.** Under `$, -accounts.123.pin`, the
   request `accounts.*.name` names no position once it's intersected. So it updates `{"id":1}` from
   `{"accounts":[{"name":"x"}]}`. After that, trimming the record by the policy fails with
   `NamesPosition`, and so does any update through the whole policy, even one that would remove the
   array.
8. **A refusal can tell a client about what's hidden.** Under `$, -users.4711`, a write of `users`
   with the body `{"users":[]}` is refused with "the mask names item 4711 of an array", which is the
   hidden user's id. The demo passes such errors on. And under `$, -profile.flag`, the body `{}` is
   refused if a flag is stored, and accepted if none is.
9. **`find_overlooked` misses a missing `*` that's beside another.** If each team is an object of
   members by name, and `teams` is an array, `$, -teams.*.phone` is one `*` short. It sends the phone
   in `{"teams":[{"ann":{"phone":"1"}}]}`, and `find_overlooked` gives none.
10. **`max_work` doesn't cover documents, whose default limit is 1 GiB.** A body of 10 MB of
    `[{},{},…]` took 440 MB in `update_json` with the mask `name`, which keeps none of it, and 740 MB
    with `$`. Limits doesn't mention `max_bytes`, or what a document costs.
