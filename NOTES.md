# Notes

## Open questions about the spec
- **Does an application post the whole record, or only the fields that it touched?** Taken as the
  whole record. Otherwise a field that was deleted behind the trail's back would go unnoticed. An
  application that posts only part of a record will cause gaps.
- **May an administrator know that a sensitive field changed?** Taken as yes, since "who changed our
  password?" is the question that the service is for. They learn who and when, and nothing else.
  That does tell them whether two successive values were equal, so `count?field=/mfa` is enough to
  follow a yes-or-no field from a value that they know, which the spec could be read to forbid. The
  alternative is to hide such changes from administrators altogether.
- **May an administrator work out how active an actor was?** Taken as yes. They're refused
  `activity` and `count?actor=`, but `groups` shows them the size of each actor's runs, and they can
  page through an actor's entries. Hiding the sizes would only make it slower.
- **Who says which fields are sensitive?** Taken as whoever runs the service, for each type of
  record. A field isn't sensitive until they say so. A mark covers a place and not a value, so a
  secret under `/login/1` is shown once it moves to `/login/0`.
- **Which actions are related?** Taken as those that the application gives the same correlation id,
  or else a run of one actor's actions with no pause of over five minutes.
- **Do auditors work for the company or for a customer?** Either. Each key says which.
- **In which order did two changes to a record happen?** Taken as the order in which they arrive.
  Posts that overtake each other are reported as gaps.
- **What should become of half a surrogate pair,** as when an application cuts an emoji in two? It's
  read as U+FFFD, so an edit from `"\ud83d"` to `"\ud83e"` is neither a change nor a gap, despite
  rules 3 and 4. Refusing the post would lose its other changes, and showing the half as it came
  would make strict JSON readers refuse the whole page.
- **What should become of a record that outgrows the limits below,** such as a list of 2,500 members
  with three fields each? Its posts get 413, even one that deletes it, and the trail shows nothing
  until it's posted within them again. The alternative is an entry that says it was too large.
- **Is it enough that a search which takes over 30 s fails?** Taken as yes, so its reader has to
  narrow it. The alternative is a short or empty page, with a cursor to go on from.

## Rules that must always hold
1. Paging through a search gives me each matching entry exactly once, even while new ones arrive.
2. A value that's masked for me can't be discovered, whether from an entry, a filter or a count.
   No wildcard or spelling of a number tells me anything about it, or about the names inside it.
3. A change that nobody reported shows up as a gap, and is never pinned on the next actor.
4. An entry lists exactly the fields that changed, with their true values before and after.
5. Nobody sees or adds to a customer's history without a current key that allows it.
6. An entry that was acknowledged is never lost or altered, and a retry doesn't record it twice.
7. A search never silently ignores a condition that I gave.
8. Only a recorded report changes what a record's next report is compared with.

## Other rules
- A list is compared index by index, so removing its first item changes all the later ones.
- An object or a list that appears or disappears is a change of its own, shown as `{}` or `[]`,
  beside the changes to its contents. The field `""` is the record itself.
- Numbers are compared by exact value, and shown in one spelling, which is also the one that
  `contains` searches: 1.0 is `1`. The filter `value=1.0` finds that number and the text "1.0", but
  not the text "1". `value=01` isn't a JSON number, so it only finds a text.
- `contains` ignores case by Unicode's default rules, so `STRASSE` finds "Straße". Accents count,
  as does how they're encoded, and `istanbul` doesn't find "İstanbul".
- A record's first report never follows a gap, since the record may be older than the trail.
- A gap is only found at the record's next report. A report whose before and after are the same is
  recorded too, so an application can post one to check a record.
- An entry's time is when the service recorded it, and `from` and `until` go by that. For a gap,
  that's when it was found.
- A retry is a post with the same customer, `Idempotency-Key` and body, byte for byte, as one that
  was recorded in the last day, from any key that may post for that customer. It gets the first
  reply. A key that reuses its own `Idempotency-Key` for another post within a day gets 409.
- An application is told whether there was a gap, even one that's only in a sensitive field.
- Marking or unmarking a sensitive field applies at once, to every customer and to older entries.
  If that happens between two pages, the later pages have what matches under the new marks.
- A list with a mistyped mark, `/**` included, gets a 400 that quotes the first one, and changes
  nothing. Such a mark that's already stored still masks the field of just that name, but has to be
  reworded the next time its type's list is put.
- A name that a `*` matches is shown. Actors, actions, correlation ids and record ids are never
  masked, so they mustn't hold secrets.
- A search by `field` finds a masked field whose name agrees with it as far as the shorter goes, so
  one for a field inside a masked one finds every entry in which the masked one changed. With
  `value` or `contains`, a masked field is never found.
- A group has the id of its first entry. A correlation id's group never closes, and its actions
  aren't part of any actor's run.
- A customer needs no setting up. The operator's own token can't read or post entries.
- `entries`, `count`, `activity` and `groups` refuse an unknown query parameter, even an empty one.
  Other routes ignore it. An unknown member of a body is refused.
- A customer or a record type is 1 to 100 ASCII letters, digits, `.`, `_` or `-`, and doesn't begin
  with `.`. Other names have 1 to 500 bytes, and are compared exactly.
- A post may have 4 MiB. Each version of a record may have 10,000 fields, counting objects, lists
  and itself, 100 levels, and 1 MiB of paths and values. A type may have 200 sensitive fields.
- Entries are kept for good. There's no quota, since only the company's applications can post.
