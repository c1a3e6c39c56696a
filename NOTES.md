# Notes

## Open questions about the spec
- Once its list has been declared, should a mark on one whole item, such as `/ips/0`, mask the list
  whole, even where the list goes by index? Taken as yes, as it does while the list is declared. So
  it hides a little more there than `/ips/*`, which leaves the list's `[]` and its indexes in view.
- Does declaring `/teams/7/tags` count for other teams' tags, once `/teams` has been declared? Taken
  as yes, for marks alone, since an entry that goes by index can't tell which team is 7.

## Rules that must always hold
1. Paging through a search gives me each matching entry exactly once, even while new ones arrive.
2. A value that's masked for me can't be discovered, whether from an entry, a record, a filter or a
   count. No wildcard or spelling of a number tells me anything about it, or about the names inside
   it.
3. A change that nobody reported shows up as a gap, and is never pinned on the next actor.
4. An entry lists exactly the fields that changed, with their true values before and after.
5. Nobody sees or adds to a customer's history without a current key that allows it.
6. An entry that was acknowledged is never lost or altered, and a retry doesn't record it twice.
7. A search never silently ignores a condition that I gave.
8. Only a recorded report changes what a record's next report is compared with.
9. In a list compared by key, an item that nobody touched never appears in an entry, wherever it
   moved, and every item that was added, removed or edited does.
10. Changing the declarations never causes a gap for a report that starts exactly where the last one
    ended, and hides no unreported change but a declared list's order.
11. A key that's masked for me can't be discovered from any path, filter or count.
12. Once a post is acknowledged, I'm never shown its record as an earlier report left it.
13. Looking at a record changes nothing: it adds no entry, and neither causes nor hides a later gap.
14. While the marks stay the same, removing a declaration never uncovers a value that a mark on one
    of its items covered.
15. My record has exactly the fields that I'd see in an entry that created it now, and nothing in it
    depends on what's inside a masked field.
16. Showing a record gets no slower as the history grows, whatever is marked.
17. A search by period gives exactly the matching entries recorded in that period, and entries
    outside it don't slow it.

## Other rules
- An application posts the whole record. One that posts only part of a record will cause gaps.
- A record's changes are in the order that they arrive, so posts that overtake each other are
  reported as gaps.
- An administrator may know who changed a masked field, when and how often. That's enough to follow
  a yes-or-no field from a value that they know, and rule 2 allows it.
- An administrator is refused `activity` and `count?actor=`, but may see the sizes of groups and
  page through an actor's entries, and so can work out how active an actor was.
- The operator says which fields are sensitive, for each type of record, and none is until then. A
  mark covers a place and not a value, so a secret under `/login/1` is shown once it moves to
  `/login/0`, unless `/login` has been declared as a list.
- Actions are related if the application gives them the same correlation id, or else if they're a
  run of one actor's with no pause of over five minutes.
- An auditor may work for the company or for a customer. Each key says which.
- Half a surrogate pair is read as U+FFFD, so an edit from `"\ud83d"` to `"\ud83e"` is neither a
  change nor a gap, despite rules 3 and 4.
- A search that takes over 30 s, or 10 s during a compaction, fails and gives no partial answer. Its
  reader has to narrow it. That goes for a page that's filled at once too, since it reads on to see
  whether there's another match.
- A list that isn't declared is compared index by index, so removing its first item changes all the
  later ones. In one that's compared by key, order is no change for rules 3 and 4.
- A key is a text or a number of 1 to 256 bytes, counted before a pointer's escapes and as the
  number is shown. `7` and `"7"` are the same name, and a name has to be unique in its list. With a
  `key`, an item has to be an object. If any item fails that in either version, that list alone goes
  by index in both, and its order counts again. A gap and the report after it are compared apart.
- A search by key misses an entry in which the list went by index, as it does if just one item has
  no key. Nobody is warned of that, nor of a `key` such as `"/email"` that no item has.
- The declarations in force when a report arrives govern its entry and its gap. The record's last
  result counts as it was posted, in its order, and older entries keep their paths.
- A declaration has no effect where neither version has a list. Where a list becomes an object, or
  the reverse, an item is compared with the member that has its key's name.
- Once a list has been declared for a type, any name that a mark has in an item's place counts as
  `*`, whether or not the list has such an item. README.md gives that rule's limits.
- A record is shown under the declarations in force when I ask, and has no `masked`. An
  administrator can't tell a masked field from an absent one, since being there at all can give its
  value away. So a wholly masked record looks deleted, and `/members/*` makes an undeclared list
  look empty.
- If a list was masked whole only because a mark covered its keys, its other fields are shown in the
  record and in new entries once it's undeclared, or keyed by something else.
- A record can be stale with no sign of it. After a 413 it's the last version that fitted, and after
  two posts that overtake each other, it's the older one.
- A search by a path from a record can miss the entry that set the field, if the list's declaration
  has changed since.
- A type may have 200 declarations, each with a `field` of up to 10 names, in a body of 64 KiB. A
  `key` that's null counts as left out.
- An object or a list that appears or disappears is a change of its own, shown as `{}` or `[]`,
  beside the changes to its contents. The field `""` is the record itself.
- Numbers are compared by exact value, and shown in one spelling, which is also the one that
  `contains` searches: 1.0 is `1`. The filter `value=1.0` finds that number and the text "1.0", but
  not the text "1". `value=01` isn't a JSON number, so it only finds a text.
- `contains` ignores case by Unicode's default rules, so `STRASSE` finds "Straße". Accents count,
  as does how they're encoded, and `istanbul` doesn't find "İstanbul".
- A record's first report never follows a gap, since the record may be older than the trail.
- A gap is only found at the record's next report. A report whose before and after are the same is
  recorded too, so an application can post one to check a record.
- An entry's time is when the service recorded it, and `from` and `until` go by that. For a gap,
  that's when it was found.
- A retry is a post with the same customer, `Idempotency-Key` and body, byte for byte, as one that
  was recorded in the last day, from any key that may post for that customer. It gets the first
  reply, however its URL is spelled. A key that reuses its own `Idempotency-Key` for another post
  within a day gets 409.
- An application is told whether there was a gap, even one that's only in a sensitive field.
- Marking or unmarking a sensitive field applies at once, to every customer and to older entries.
  So does a new declaration's effect on marks. If either happens between two pages, the later pages
  have what matches under the new masking.
- A list with a mistyped mark, `/**` included, gets a 400 that quotes the first one, and changes
  nothing. Such a mark that's already stored still masks the field of just that name, but has to be
  reworded the next time its type's list is put.
- A name that a `*` matches is shown, unless it's a masked key. Actors, actions, correlation ids and
  record ids are never masked, so they mustn't hold secrets.
- A search by `field` finds a masked field whose name agrees with it as far as the shorter goes, so
  one for a field inside a masked one finds every entry in which the masked one changed. With
  `value` or `contains`, a masked field is never found.
- A group has the id of its first entry. A correlation id's group never closes, and its actions
  aren't part of any actor's run.
- A customer needs no setting up. The operator's own token can't read or post entries.
- `entries`, `count`, `activity`, `groups` and `record` refuse an unknown query parameter, even an
  empty one. Other routes ignore it. An unknown member of a body is refused.
- A customer or a record type is 1 to 100 ASCII letters, digits, `.`, `_` or `-`, and doesn't begin
  with `.`. Other names have 1 to 500 bytes, and are compared exactly.
- A post may have 4 MiB. Each version of a record may have 10,000 fields, counting objects, lists
  and itself, 100 levels, and 1 MiB of paths and values. Those go by the record as posted, so no
  post is refused because of a declaration. A type may have 200 sensitive fields.
- The 4 MiB goes by the post as it's spelled, so `\u` escapes can get 413 for a record that's within
  the other limits.
- A record that outgrows those limits gets 413, even for a post that deletes it, and the trail shows
  nothing until it's posted within them again.
- Entries are kept for good. There's no quota, since only the company's applications can post.
