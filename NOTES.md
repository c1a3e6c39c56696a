# Notes
README.md explains the terms, and gives the API. The spec has no open questions.

## Rules that must always hold
1. Paging through a search gives me each matching entry exactly once, even while new ones arrive.
2. Nothing that's masked for me can be discovered, whether it's a value, a name inside one or an
   item key. No entry, record, path, filter or count depends on it, whatever wildcard or spelling of
   a number I try.
3. A change that nobody reported shows up as a gap, and is never pinned on the next actor. The only
   one that a declaration can hide is the order of a list that's compared by item key.
4. An entry lists exactly the fields that changed, with their true values before and after. In a
   list that's compared by item key, it has every item that was added, removed or edited, and none
   that only moved.
5. Nobody sees or adds to a customer's history without a current API key that allows it.
6. An entry that was acknowledged is never lost or altered, and a retry doesn't record it twice.
7. A search never silently ignores a condition that I gave, and one by period gives exactly the
   matching entries that were recorded in that period.
8. Only a recorded report changes what a record's next report is compared with. So looking at a
   record adds no entry, and neither causes nor hides a gap, and changing the declarations causes
   none for a report that starts exactly where the last one ended.
9. My record has exactly the fields that I'd see in an entry that created it now. Once a post is
   acknowledged, I'm never shown its record as an earlier report left it.
10. While the marks stay the same, removing a declaration never uncovers a value that a mark on one
    of its items covered.
11. Showing a record gets no slower as the history grows, whatever is marked, and entries outside a
    search's period don't slow the search.

## Other rules
### Posts and gaps
- A record's reports count in the order that they arrive, and each is taken for the whole record. So
  posts that overtake each other cause gaps, as do posts of only part of a record.
- A gap is only found at the record's next report, and a record's first report never follows one,
  since the record may be older than the trail. A report whose before and after are the same is
  recorded too, so an application can post one to check a record.
- An entry's time is when the service recorded it, and `from` and `until` go by that. For a gap,
  that's when it was found.
- An object or a list that appears or disappears is a change of its own, shown as `{}` or `[]`,
  beside the changes to its contents.
- Numbers are compared by exact value, and shown in one spelling: 1.0 is `1`.
- Half a surrogate pair is read as U+FFFD, so an edit from `"\ud83d"` to `"\ud83e"` is neither a
  change nor a gap, despite rules 3 and 4.
- A retry is a post with the same customer, `Idempotency-Key` and body, byte for byte, as one that
  was recorded in the last day. It gets the first reply, however its URL is spelled, if its API key
  may post for that customer. An API key that reuses its own `Idempotency-Key` for another post
  within a day gets 409.
- Actions with the same correlation id are a group that never closes. Any others are grouped by
  actor, in runs with no pause of over five minutes. A group has the id of its first entry.
- Entries are kept for good. There's no quota, since only the company's applications can post, and
  a customer needs no setting up.

### Declared lists
- An item key's size is counted before a pointer's escapes, and as a number is shown. `7` and `"7"`
  are the same item key. If the declaration has a `key`, an item has to be an object, and a `key`
  that's null counts as left out.
- An unusable item key sends its own list by index in both versions, so that its order counts again,
  but not the lists around it or in it. A search by item key then misses the entry. Nobody is warned
  of that, nor of a `key` such as `"/email"` that no item has.
- The declarations in force when a report arrives govern its gap too, though the two are compared
  apart. The record's last result counts as it was posted, in its order.
- A declaration has no effect where neither version has a list. Where a list becomes an object, or
  the reverse, an item is compared with the member that has its item key as a name.

### Masking
- Marking or unmarking a field applies at once, to every customer and to older entries. So does a
  new declaration's effect on marks. If either happens between two pages, the later pages have what
  matches under the new masking.
- An administrator may know who changed a masked field, when and how often. That's enough to follow
  a yes-or-no field from a value that they know, and rule 2 allows it. An application is told
  whether there was a gap, even one that's only in a sensitive field.
- A name that a `*` matches is shown, unless it's a masked item key. Actors, actions, correlation
  ids and record ids are never masked, so they mustn't hold secrets.
- A mark covers a place and not a value, so a secret under `/login/1` is shown once it moves to
  `/login/0`, unless `/login` has been declared as a list.
- Once its list has been declared, a mark on one whole item, such as `/ips/0`, masks the list whole,
  even where it goes by index. There `/ips/*` hides a little less, since it leaves the list's `[]`
  and its indexes in view. `/*/password` masks every such list at the top of a record, since
  `password` is in an item's place.
- Once `/teams` has been declared, declaring one item's list, such as `/teams/7/tags`, counts for
  every team's tags, since an entry that goes by index can't tell which team is 7. That's for marks
  alone, and not for how lists are compared.
- If an object takes a declared list's place, a mark covers just the member that it names. So an
  application that starts to post the members by email uncovers what `/members/0/pin` hid. But an
  entry that only changes members with names such as `0` or `12` can't tell them from indexes, so
  it's masked as for a list. So is the entry in which the list becomes an object, or the reverse.
- If a list was masked whole only because a mark covered its item keys, its other fields are shown
  in the record and in new entries once it's undeclared, or declared with another `key`.
- A mistyped mark, `/**` included, gets a 400 that quotes the first one. Such a mark that's already
  stored masks the field of just that name, and has to be reworded when its type's marks are next
  put.

### Records and searches
- An administrator's record doesn't name its masked fields, since being there at all can give a
  value away. So a wholly masked record looks deleted, and `/members/*` makes an undeclared list
  look empty.
- A record can be stale with no sign of it. After a 413 it's the last version that fitted, and after
  two posts that overtake each other, it's the older one.
- A search by a path from a record can miss the entry that set the field, if the list's declaration
  has changed since.
- A search by `field` finds a masked field whose name agrees with it as far as the shorter goes, so
  one for a field inside a masked one finds every entry in which the masked one changed. With
  `value` or `contains`, a masked field is never found.
- `value=1.0` finds that number and the text "1.0", but not the text "1". `value=01` isn't a JSON
  number, so it only finds a text. `contains` searches a number as it's shown.
- `contains` ignores case by Unicode's default rules, so `STRASSE` finds "Straße". Accents count,
  as does how they're encoded, and `istanbul` doesn't find "İstanbul".
- A search that runs out of time gives no partial answer, so its reader has to narrow it. That goes
  for a page that's filled at once too, since it reads on to see whether there's another match.

### What's refused
- The routes that refuse an unknown query parameter do so even if it's empty, and the other routes
  ignore it. An unknown member of a body is refused.
- A customer or a record type is 1 to 100 ASCII letters, digits, `.`, `_` or `-`, and doesn't begin
  with `.`. Other names have 1 to 500 bytes, and are compared exactly.
- A type may have 200 marks. The body that gives its marks or its declarations may have 64 KiB.
- Each version of a record may have 10,000 fields, counting objects, lists and itself, 100 levels,
  and 1 MiB of paths and values. Those go by the record as it was posted, so no declaration can get
  a post refused. A record that outgrows them gets 413, even for a post that deletes it, and the
  trail shows nothing until it's posted within them again.
- A post may have 4 MiB as it's spelled. So a change to a record with 800 KB of Russian text is
  accepted as UTF-8, but gets 413 with the `\u` escapes that Python writes by default.
