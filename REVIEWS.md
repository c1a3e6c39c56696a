# Reviews

## 2027-01-07, at 43be23e
Two bugs, both in an administrator's `GET /customers/:customer/record`.

### 1. A record leaves out unmarked fields, and that gives away a name inside a masked field
For the type `settings`, declare `{"lists":[{"field":"/security/contacts"}]}`, and mark `/security`
and `/billing/contacts/0`. Post `settings` `main` from null to:

    {"billing":{"contacts":["owner@x","ap@x"]},"security":{"contacts":["z"]}}

On a second server do the same, but with `"security":{"other":["z"]}`. Ask each for the record as an
administrator.

**Right answer:** the same from both, with the fields `""`, `/billing`, `/billing/contacts` and
`/billing/contacts/1`. The servers differ only inside `/security`, and rule 2 says that nothing
tells an administrator about the names inside a masked field. `/billing/contacts` was never
declared, and no declaration was removed. Entry 1, which created the record, shows them those four
on both.

**What it did:** the second server gave those four. The first gave only `""` and `/billing`. So the
reply tells whether the masked `/security` has held a list named `contacts`, and `ap@x` silently
looks absent. Fields go missing with no secret involved too: declare `/a/tags`, mark only
`/b/tags/0` and post `{"a":{"tags":["p","q"]},"b":{"tags":["r","s"]}}`. The entry has `/b/tags` and
`/b/tags/1`, and the record has neither. NOTES.md's "of that name and depth" describes this, but as
what follows the removal of a declaration, and it doesn't excuse the leak.

### 2. A tiny record can take an administrator 30 s and then fail, though its only mark uses `*`
Mark `/cards/*/number` for `settings`, and declare nothing. Post `settings` `main` once, from null
to `{"cards":[{"number":1}],"hours":[[9,17],[9,12]]}`. Then post many changes to another record,
`catalog` `main`, each changing all of its 5,000 short text fields. Ask for `settings` `main` as an
administrator.

**Right answer:** 200, at once. The record has one entry. README.md says that only a mark on one
item makes the server read entries, that they're the record's own, and that "a mark with `*` for the
item avoids it".

**What it did:** it took 2 s after 2,000 of the catalog's posts, 11 s after 10,000 and 22 s after
17,000. After 32,000 both tries failed at 30 s, with 503 and 504, and there's nothing to narrow. An
auditor got the record in 1 ms throughout, and so did the administrator once `hours` was `[9,17]`.
With `/*/password` as the only mark, even that flat record took 28 s.

### For the owner to decide
Each of these follows the notes or a ticket, and I saw each happen. `/members` is declared with the
key `email`, where it's said to be declared.
- **Removing a declaration can uncover what a mark names.** Mark `/members/a@x/pin`, with `/members`
  declared, and let the record's only report have the same before and after. The record hides every
  pin. Undeclare the list, and it shows them all, a@x's too, with no warning to the operator.
- **So can the next post.** With the mark `/members/0/email`, undeclare the list and post a reorder.
  The new entry shows both emails, though the older entry and the record still hide them.
- **So can an application.** With `/members` declared and `/members/0/pin` marked, post the list as
  an object by email. The record now shows the pins that every entry hides. Likewise a secret at the
  marked `/login/1` shows in the record once the item before it is removed.
- **A record can look emptier than it is,** as NOTES.md asks. The mark `""` gives an administrator
  `"fields":[]`, as for a deleted record, and `/members/*` makes an undeclared list look empty.
- **`/*/password` masks every top-level declared list whole,** though none has a password, since
  `password` is in an item's place. The list vanishes from an administrator's record.
- **A record can be stale with no sign.** After a 413 it shows the last version that fitted, and
  after two posts that overtake each other, the older one.
- **A path from the record may find nothing.** If `/members` was declared after the last post, the
  record has `/members/a@x/pin`, and a search for that misses the entry that set it.

### What else I tried, and found right
- 5,900 random posts against a model of my own, with nested declarations, unusable keys, lists that
  become objects and changing marks. Every entry, gap and auditor's record agreed. 49 of the
  administrator's records had fewer fields than an entry creating them would, and none had more.
- Eight writers that read their record after each post, with paging both ways and five kills. All
  12,199 posts were there once, with no gap or stale record. Eight simultaneous retries from two
  keys made one entry.
- A journal and a table cut short (it refuses to start), and data from the build at 9baa9bd.
- Strangers, each wrong role and customer, and a revoked key. Repeated, empty and badly escaped
  parameters, odd record ids and times, duplicate members, huge exponents, and 100 and 101 levels.
- Twelve requests at once for a 94 MB record, which took 2.5 s and 1.1 GB.
