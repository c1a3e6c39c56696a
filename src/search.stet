// Pages through and counts the entries that match a filter.
part paging_proofs

import json { Json }
import server/http
import ./access { Auditor, Reader }
import ./entries { EntryId, Visible }
import ./fields
import ./filters { Filter }
import ./history { History }
import ./walks { Collector, Order, Route }

pub type PageSize = Int where 1 <= it <= 500

// The cursor is the id of the last entry on the previous page. Entries never move, and a new one's
// id is above all the others, so one that arrives can't push another across the cursor.
pub data Paging { order: Order = :newest, cursor: EntryId? = none, limit: PageSize = 50 }
pub Paging is http.Query

// `next` is none if no more entries match.
pub data Page { entries: List<Visible> = [], next: Int? = none }

// A page ends early once it holds this much.
const full_page_bytes = 1 << 20

pub fn page(trail: History, reader: Reader, filter: Filter, paging: Paging) -> Page {
  claim if trail.is_valid() and history.index_was_right() {
    result.is_page_of(trail.seen_by(reader), filter, paging)
  }

  var filler = PageFiller { limit: paging.limit }
  is_last = trail.walk(reader, filter, paging.route(), edit filler)
  next = if is_last { none } else { filler.entries.last()?.id }
  Page { entries: filler.entries, next }
}

fn Paging.route(self) -> Route { Route { order: @order, past: @cursor } }

// It has the first matches beyond the cursor, until it's full. If there are more, `next` is its
// last.
spec fn Page.is_page_of(self, seen: [Visible], filter: Filter, paging: Paging) -> Bool {
  matches = paging.route().matches(seen, filter)
  @entries.is_prefix_of(matches)
    and is_never_overfilled(@entries, paging.limit)
    and if @entries.size == matches.size {
      @next is none
    } else {
      is_full(@entries, paging.limit) and @entries.last() is some(last) and @next == last.id
    }
}

spec fn is_full(entries: [Visible], limit: Int) -> Bool {
  entries.size >= limit or entries.sum(entry => weight(entry)) >= full_page_bytes
}

spec fn is_never_overfilled(entries: [Visible], limit: Int) -> Bool {
  every size in 0..entries.size { not is_full(entries[..size], limit) }
}

type PageFiller { limit: PageSize, entries: List<Visible> = [], bytes: Int = 0 }
  claim @bytes == @entries.sum(entry => weight(entry))
  claim is_never_overfilled(@entries, @limit)

PageFiller is Collector {
  spec fn taken(self) -> [Visible] { @entries }
  fn has_room(self) -> Bool { @entries.size < @limit and @bytes < full_page_bytes }

  fn add(edit self, take entry: Visible) {
    // Only what's visible is weighed, or where a page ends would tell a masked value's length.
    @bytes += weight(entry)
    @entries.push(entry)
  }
}

fn weight(entry: Visible) -> Int {
  entry.masked.sum(path => fields.weight(path, none)) + entry.changes.sum(
    change => fields.weight(change.path, change.before) + fields.weight(change.path, change.after)
  )
}

pub fn count(trail: History, reader: Reader, filter: Filter) -> Int {
  claim if trail.is_valid() and history.index_was_right() {
    result == trail.seen_by(reader).count(entry => filter.is_met_by(entry))
  }

  var counter = Counter {}
  _ = trail.walk(reader, filter, whole_history, edit counter)
  counter.total
}

const whole_history = Route { order: :oldest, past: none }

type Counter { total: Int = 0, entries: ProofOnly<List<Visible>> = proof_only([]) }
  claim @total == @entries.size

Counter is Collector {
  spec fn taken(self) -> [Visible] { @entries }
  fn has_room(self) -> Bool { true }

  fn add(edit self, take entry: Visible) {
    @total += 1
    @entries = proof_only(@entries + [entry])
  }
}

pub data ActorActivity { actor: Text, entries: Int }

// Gaps are counted apart, since they're nobody's.
pub data Activity { actors: List<ActorActivity>, gaps: Int }
pub Activity is Json

// Lists the busiest actor first, and breaks ties by name.
pub fn activity(trail: History, auditor: Auditor, filter: Filter) -> Activity {
  claim if trail.is_valid() and history.index_was_right() {
    result.sums_up(whole_history.matches(trail.seen_by(auditor.reader), filter))
  }

  var tally = Tally {}
  _ = trail.walk(auditor.reader, filter, whole_history, edit tally)
  var actors = tally.by_actor.map((actor, total) => ActorActivity { actor, entries: total })
  spec unsorted = actors
  prove unsorted.all_distinct(row => row.actor)
  prove every row in unsorted { tally.by_actor.get(row.actor) == row.entries }
  prove every actor, _ in tally.by_actor {
    any row in unsorted { row.actor == actor }
  }

  actors.sort_by(row => (-row.entries, row.actor[..]))
  proof permutation_distinct(actors, unsorted, row => row.actor)
  Activity { actors, gaps: tally.gaps }
}

// It lists each actor of these entries once and in order, with their own entries alone.
spec fn Activity.sums_up(self, entries: [Visible]) -> Bool {
  @gaps == entries.count(entry => entry.cause is :gap(_))
    and @actors.all_distinct(row => row.actor)
    and (every i in 1..@actors.size {
      (-@actors[i - 1].entries, @actors[i - 1].actor) <= (-@actors[i].entries, @actors[i].actor)
    })
    and (every row in @actors {
      row.entries == count_by(row.actor, entries) and row.entries > 0
    })
    and every actor: Text {
      count_by(actor, entries) == 0 or any row in @actors { row.actor == actor }
    }
}

spec fn count_by(actor: Str, entries: [Visible]) -> Int {
  entries.count(entry => entry.cause is :reported(action) and action.actor == actor)
}

type Tally {
  by_actor: Map<Text, Int> = Map(),
  gaps: Int = 0,
  entries: ProofOnly<List<Visible>> = proof_only([]),
}
  claim @gaps == @entries.count(entry => entry.cause is :gap(_))
  claim every actor: Text { (@by_actor.get(actor) else 0) == count_by(actor, @entries) }
  claim every _, total in @by_actor { total > 0 }

Tally is Collector {
  spec fn taken(self) -> [Visible] { @entries }
  fn has_room(self) -> Bool { true }

  fn add(edit self, take entry: Visible) {
    match entry.cause {
      :reported(action) => @by_actor.get_or_insert(action.actor, 0) += 1
      :gap(_) => @gaps += 1
    }

    @entries = proof_only(@entries + [entry])
  }
}
