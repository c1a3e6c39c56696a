// Turns a period into a range of entry ids, so that a search for it needn't read every entry. The
// clock can be set back, so entries aren't always in the order of their times.
import server/store

// Both ends are included.
pub data IdRange { first: Int, last: Int }

fn IdRange.joined(self, other: IdRange?) -> IdRange {
  more = other else return self
  IdRange { first: min(@first, more.first), last: max(@last, more.last) }
}

// By customer and hour, a range that has all of that hour's entries.
pub type Timeline { hours: store.Table<(Text, Moment), IdRange, store.OnDisk> = store.Table() }
pub Timeline is store.Tables

pub fn Timeline.new() -> Timeline { Timeline {} }

pub fn Timeline.add(edit self, customer: Str, id: Int, at: Moment) {
  key = (copy customer, at.round_down(1h))
  @hours.put(key, IdRange { first: id, last: id }.joined(@hours.get(key)))
}

// Returns a range with all of the period's entries and perhaps others, or none if it has none.
pub fn Timeline.ids_between(self, customer: Str, from: Moment?, until: Moment?) -> IdRange? {
  var hours = @hours.all().under(customer).before(until.map(end => (copy customer, end)))
  if from is some(start) { hours = hours.from((customer, start.round_down(1h))) }

  var ids: IdRange? = none
  for row in take hours { ids = row.value().joined(ids) }
  ids
}
