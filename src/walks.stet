// What a walk through a customer's entries should find. It's all in terms of the entries as one
// reader sees them, so nothing here can depend on a masked value.
import ./entries { EntryId, Visible }
import ./filters { Filter }

pub type Order = newest | oldest

pub spec fn Order.has_before(self, id: Int, other: Int) -> Bool {
  if self is :newest { id > other } else { id < other }
}

pub spec fn Order.previous(self, id: Int) -> Int {
  if self is :newest { id + 1 } else { id - 1 }
}

// Where a walk goes. It begins with the entry that follows `past` in its order.
pub data Route { order: Order, past: EntryId? }

pub spec fn Route.reaches(self, id: Int) -> Bool {
  if @past is some(past) { @order.has_before(past, id) }
}

// Takes a walk's matches, one at a time, until it's full.
pub trait Collector {
  // What it has been given so far. Only proofs read this, so it needn't be kept.
  spec taken(self) -> [Visible]
  has_room(self) -> Bool uses nothing

  add(edit self, take entry: Visible)
    proved require @has_room()
    claim @taken() == (old self).taken() + [old entry]
}

// Whether the entries have the ids from 1 up, in order.
pub spec fn is_numbered(seen: [Visible]) -> Bool {
  every i, entry in seen { entry.id == i + 1 }
}

// The entries that meet the filter and that the route reaches, in its order.
pub spec fn Route.matches(self, seen: [Visible], filter: Filter) -> [Visible] {
  opaque

  claim every entry in result {
    seen.has(entry) and filter.is_met_by(entry) and @reaches(entry.id)
  }

  claim every entry in seen {
    if filter.is_met_by(entry) and @reaches(entry.id) { result.has(entry) }
  }

  claim if is_numbered(seen) {
    every j in 0..result.size {
      every i in 0..j { @order.has_before(result[i].id, result[j].id) }
    }
  }

  found = seen.filter(entry => filter.is_met_by(entry) and @reaches(entry.id))
  prove if is_numbered(seen) {
    every j in 0..found.size {
      every i in 0..j { found[i].id < found[j].id }
    }
  }

  prove every entry in seen {
    if filter.is_met_by(entry) and @reaches(entry.id) { found.has(entry) }
  }

  if @order is :newest { found.reversed() } else { found }
}

// Whether a walk that has come as far as the id `past` has taken all the matches on its way.
pub spec fn Order.has_taken(self, taken: [Visible], matches: [Visible], past: Int) -> Bool {
  opaque
  taken.is_prefix_of(matches)
    and (taken.size == 0 or not @has_before(past, matches[taken.size - 1].id))
    and (taken.size == matches.size or @has_before(past, matches[taken.size].id))
}

// A walk may jump from `past` to `next` if no match lies between them.
pub proof fn Order.skips_to(self, taken: [Visible], matches: [Visible], past: Int, next: Int) {
  require @has_taken(taken, matches, past), @has_before(past, next)
  require every entry in matches {
    not (@has_before(past, entry.id) and @has_before(entry.id, next))
  }

  claim @has_taken(taken, matches, @previous(next))
}

// A walk that has come up to an entry, and takes it if it matches, still has all the matches so
// far.
pub proof fn Route.takes_step(
  self,
  seen: [Visible],
  filter: Filter,
  taken: [Visible],
  entry: Visible,
) {
  spec matches = @matches(seen, filter)

  require is_numbered(seen), 1 <= entry.id <= seen.size, seen[entry.id - 1] == entry
  require @reaches(entry.id), @order.has_taken(taken, matches, @order.previous(entry.id))

  claim if filter.is_met_by(entry) {
    @order.has_taken(taken + [entry], matches, entry.id)
  } else {
    @order.has_taken(taken, matches, entry.id)
  }
}
