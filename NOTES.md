# Notes

## Open questions about the spec
- **Does an application post the whole record, or only the fields that it touched?** Taken as the
  whole record. Otherwise a field that was deleted behind the trail's back would go unnoticed. An
  application that posts only part of a record will cause gaps.
- **May an administrator know that a sensitive field changed?** Taken as yes, since "who changed our
  password?" is the question that the service is for. They learn who and when, and nothing else. If
  they already knew the value of a yes-or-no field, that does tell them the new one.
- **Who says which fields are sensitive?** Taken as whoever runs the service, for each type of
  record. A field isn't sensitive until they say so.
- **Which actions are related?** Taken as those that the application gives the same correlation id,
  or else a run of one actor's actions with no pause of over five minutes.
- **Do auditors work for the company or for a customer?** Either. Each key says which.
- **In which order did two changes to a record happen?** Taken as the order in which they arrive.
  Posts that overtake each other are reported as gaps.

## Rules that must always hold
1. Paging through a search gives me each matching entry exactly once, even while new ones arrive.
2. A value that's masked for me can't be discovered, whether from an entry, a filter or a count.
3. A change that nobody reported shows up as a gap, and is never pinned on the next actor.
4. An entry lists exactly the fields that changed, with their true values before and after.
5. Nobody sees or adds to a customer's history without a current key that allows it.
6. An entry that was acknowledged is never lost or altered, and a retry doesn't record it twice.

## Other rules
