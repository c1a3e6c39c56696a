# Reviews
Bugs 1 to 4 have since been fixed, as have the three points on marks that a declaration didn't
reach. README.md and NOTES.md give the other points as limits.

## 2027-01-07, at 43be23e
Two bugs, both in an administrator's `GET /customers/:customer/record`.

### 1. A record leaves out unmarked fields, and that gives away a name inside a masked field
For the type `settings`, declare `{"lists":[{"field":"/security/contacts"}]}`, and mark `/security`
and `/billing/contacts/0`. Post `settings` `main` from null to:

    {"billing":{"contacts":["owner@x","ap@x"]},"security":{"contacts":["z"]}}

On a second server do the same, but with `"security":{"other":["z"]}`. Ask each for the record as an
administrator.

**Right answer:** the same from both, with the fields `""`, `/billing`, `/billing/contacts` and
`/billing/contacts/1`. The servers differ only inside `/security`, and rule 2 says that nothing
tells an administrator about the names inside a masked field. `/billing/contacts` was never
declared, and no declaration was removed. Entry 1, which created the record, shows them those four
on both.

**What it did:** the second server gave those four. The first gave only `""` and `/billing`. So the
reply tells whether the masked `/security` has held a list named `contacts`, and `ap@x` silently
looks absent. Fields go missing with no secret involved too: declare `/a/tags`, mark only
`/b/tags/0` and post `{"a":{"tags":["p","q"]},"b":{"tags":["r","s"]}}`. The entry has `/b/tags` and
`/b/tags/1`, and the record has neither. NOTES.md's "of that name and depth" describes this, but as
what follows the removal of a declaration, and it doesn't excuse the leak.

### 2. A tiny record can take an administrator 30 s and then fail, though its only mark uses `*`
Mark `/cards/*/number` for `settings`, and declare nothing. Post `settings` `main` once, from null
to `{"cards":[{"number":1}],"hours":[[9,17],[9,12]]}`. Then post many changes to another record,
`catalog` `main`, each changing all of its 5,000 short text fields. Ask for `settings` `main` as an
administrator.

**Right answer:** 200, at once. The record has one entry. README.md says that only a mark on one
item makes the server read entries, that they're the record's own, and that "a mark with `*` for the
item avoids it".

**What it did:** it took 2 s after 2,000 of the catalog's posts, 11 s after 10,000 and 22 s after
17,000. After 32,000 both tries failed at 30 s, with 503 and 504, and there's nothing to narrow. An
auditor got the record in 1 ms throughout, and so did the administrator once `hours` was `[9,17]`.
With `/*/password` as the only mark, even that flat record took 28 s.

### For the owner to decide
Each of these follows the notes or a ticket, and I saw each happen. `/members` is declared with the
key `email`, where it's said to be declared.
- **Removing a declaration can uncover what a mark names.** Mark `/members/a@x/pin`, with `/members`
  declared, and let the record's only report have the same before and after. The record hides every
  pin. Undeclare the list, and it shows them all, a@x's too, with no warning to the operator.
- **So can the next post.** With the mark `/members/0/email`, undeclare the list and post a reorder.
  The new entry shows both emails, though the older entry and the record still hide them.
- **So can an application.** With `/members` declared and `/members/0/pin` marked, post the list as
  an object by email. The record now shows the pins that every entry hides. Likewise a secret at the
  marked `/login/1` shows in the record once the item before it is removed.
- **A record can look emptier than it is,** as NOTES.md asks. The mark `""` gives an administrator
  `"fields":[]`, as for a deleted record, and `/members/*` makes an undeclared list look empty.
- **`/*/password` masks every top-level declared list whole,** though none has a password, since
  `password` is in an item's place. The list vanishes from an administrator's record.
- **A record can be stale with no sign.** After a 413 it shows the last version that fitted, and
  after two posts that overtake each other, the older one.
- **A path from the record may find nothing.** If `/members` was declared after the last post, the
  record has `/members/a@x/pin`, and a search for that misses the entry that set it.

### What else I tried, and found right
- 5,900 random posts against a model of my own, with nested declarations, unusable keys, lists that
  become objects and changing marks. Every entry, gap and auditor's record agreed. 49 of the
  administrator's records had fewer fields than an entry creating them would, and none had more.
- Eight writers that read their record after each post, with paging both ways and five kills. All
  12,199 posts were there once, with no gap or stale record. Eight simultaneous retries from two
  keys made one entry.
- A journal and a table cut short (it refuses to start), and data from the build at 9baa9bd.
- Strangers, each wrong role and customer, and a revoked key. Repeated, empty and badly escaped
  parameters, odd record ids and times, duplicate members, huge exponents, and 100 and 101 levels.
- Twelve requests at once for a 94 MB record, which took 2.5 s and 1.1 GB.

## 2027-01-07, a second review, at e6fcd22
This one looked at searches, groups, retries and the data folder. It found two more bugs, the second
a small one. The code hasn't changed since the review above, so its two are still open.

### 3. A search of one second can take 30 s and fail, and narrowing its period doesn't help
Mark and declare nothing. Post one change to `settings` `main`, from `{"mail":{"to":"a"}}` to
`{"mail":{"to":"b"}}`. Mine was recorded at 09:01:08.555. Three seconds later, and within the same
hour of the clock, let a sync job post 20,000 changes to four `catalog` records, each changing all
of its 5,000 short text fields. That took four minutes. Once it's done, ask as an auditor for:

    entries?from=2027-01-07T09:01:08Z&until=2027-01-07T09:01:09Z

**Right answer:** 200 with entry 1, at once, since that's the only entry in the period. README.md
says that a search "reads every entry in its period", and NOTES.md's remedy for one that takes over
30 s is to narrow it.

**What it did:** 504 after 30 s, on an idle server. So did `order=oldest`, `count`, an
administrator's search after a restart, and a count of 09:00:00 to 09:00:01, which has no entries at
all. `activity` failed too, with 503 after 10 s. So no period can tell a customer what changed at
that time, or count any part of that hour. The hour before took under 10 ms, as did adding
`record_type=settings`, but that needs the reader to know what changed. Small entries show it too:
with 1.1 million in one hour, counting an empty period of it took 1.4 s, as long as counting them
all.

### 4. A retry gets 409 if its URL differs in a way that the route ignores
Post any report to `/customers/acme/entries` with `Idempotency-Key: k1`. Send the same bytes again,
with the same API key and header, to `/customers/acme/entries?attempt=2`.

**Right answer:** the first reply, 201. NOTES.md says that a post with the same customer,
`Idempotency-Key` and body is a retry and gets that, and that this route ignores an unknown query
parameter. Another API key that sends the very same retry does get it.

**What it did:** 409 `key_reused`, "this key was already used for a different request". Spelling the
customer `%61cme` does the same. Nothing is recorded twice, but the application is told that a post
was refused when it was recorded, and never gets its `id` or `gap`.

### For the owner to decide
Each of these follows README.md, the notes or a ticket, and I saw each happen.
- **A mark by key leaves the same secret in view in older entries.** Post a change to a@x's `pin`.
  Then declare `/members` with the key `email`, and mark `/members/a@x/pin`. The record hides the
  pin, but the entry shows an administrator both values at `/members/0/pin`, and `value=` finds it.
- **One item with no key hides the others' changes from a search by key.** With `/members` declared
  and one member whose `email` is null, make b@x an admin. The entry has only `/members/0/role`, so
  `field=/members/b@x` and `value=b@x` both count 0. A `key` written as a pointer, `"/email"`, is
  accepted, and sends the list by index in the same way. The operator isn't warned of either.
- **A page can fail though its entries come first.** On bug 3's data,
  `field=/mail/to&order=oldest&limit=1` got 504 after 30 s, though entry 1 matches and fills it.
- **A record within the limits can get 413 because of how it's spelled.** A change to a record with
  800 KB of Russian text is accepted as UTF-8, but is over 4 MiB with `\u` escapes, which Python
  writes by default.

### What else I tried, and found right
- 9,000 random posts to pairs of customers that differed only in masked values and names, under
  changing declarations and marks with `*` for items. Their administrators got the same entries.
- 12,000 random searches of those, with odd text, paged both ways, with their counts and activity.
  All agreed with a filter of my own over the full listing. So did 60,000 pairs of numbers.
- A million posts by as many actors, each with an `Idempotency-Key`, and `activity` (4 s). After
  a kill, 100,000 of them were retried from each of two API keys, and added nothing.
- Groups by the real clock, with pauses of 295 s and 302 s, across a kill.
- 60 slow searches at once, which didn't delay another customer's posts or reads, and SIGTERM then.
- A second server on the same folder, the folder through a link or replaced while in use, and each
  file removed or with a bit flipped. It refused or gave the right entries, and never wrong ones.
- Names of 500 NULs, bad UTF-8, 4 MB of members, digits or items, `contains` on repetitive text,
  faulty bodies for marks, and paging 455 keys while revoking some.

I couldn't move the built server's clock, so I didn't try a retry after a day, or a clock set back.
