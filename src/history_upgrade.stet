// Brings an older release's data up to date.
part of history

// About how many changes are read, or entries written, in one call of `extend_timeline`.
const catch_up_batch = 50_000

// Puts more of the entries that an older release saved on the timeline, and returns whether any may
// be left. They go in the order of their keys, so nothing may be posted until that's done.
pub fn History.extend_timeline(edit self) -> Bool {
  var work = 0
  for row in @entries.all().after(@timeline.last_key()) {
    ((customer, id), entry) = (row.key(), row.value())
    @timeline.add(customer, id, entry.at)
    work += 1 + entry.changes.size
    if work >= catch_up_batch { return true }
  }

  false
}
