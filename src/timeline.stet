// Turns a period into a range of entry ids, so that a search for it needn't read every entry. The
// clock can be set back, so entries aren't always in the order of their times.
import server/store

// Both ends are included.
pub data IdRange { first: Int, last: Int }

pub spec fn IdRange.has(self, id: Int) -> Bool { @first <= id <= @last }

fn IdRange.joined(self, other: IdRange?) -> IdRange {
  more = other else return self
  IdRange { first: min(@first, more.first), last: max(@last, more.last) }
}

// By customer and hour, a range that has all of that hour's entries.
pub type Timeline { hours: store.Table<(Text, Moment), IdRange, store.OnDisk> = store.Table() }
pub Timeline is store.Tables

pub fn Timeline.new() -> Timeline { Timeline {} }

// Whether the entry is in the range for its hour.
pub spec fn Timeline.has(self, customer: Str, id: Int, at: Moment) -> Bool {
  @hours.row((customer, at.round_down(1h))) is some(ids) and ids.has(id)
}

pub fn Timeline.add(edit self, customer: Str, id: Int, at: Moment) {
  claim @has(customer, id, at)
  claim every owner: Text {
    every other: Int {
      every time: Moment {
        if (old self).has(owner, other, time) { @has(owner, other, time) }
      }
    }
  }

  key = (copy customer, at.round_down(1h))
  @hours.put(key, IdRange { first: id, last: id }.joined(@hours.get(key)))
}

// Returns a range with all of the period's entries and perhaps others, or none if it has none.
pub fn Timeline.ids_between(self, customer: Str, from: Moment?, until: Moment?) -> IdRange? {
  claim every id: Int {
    every at: Moment {
      if @has(customer, id, at)
          and at >= (from else at)
          and not (until is some(end) and at >= end) {
        result is some(ids) and ids.has(id)
      }
    }
  }

  var hours = @hours.all().under(customer).before(until.map(end => (copy customer, end)))
  if from is some(start) { hours = hours.from((customer, start.round_down(1h))) }

  var ids: IdRange? = none
  spec wanted = hours.plan.rows
  prove every at: Moment {
    if at >= (from else at) and not (until is some(end) and at >= end) {
      wanted.get((customer, at.round_down(1h))) == @hours.row((customer, at.round_down(1h)))
    }
  }

  for row in take hours {
    invariant every key: (Text, Moment) {
      if wanted.get(key) is some(hour) and not _rest.rows_left().has(key) {
        ids is some(all) and all.first <= hour.first and hour.last <= all.last
      }
    }

    ids = row.value().joined(ids)
  }

  ids
}
