// Pages through and counts the entries that match a filter.
import json { Json }
import server/http
import ./access { Auditor, Reader }
import ./entries { EntryId, Visible }
import ./fields
import ./filters { Filter }
import ./history { History }
import ./walks { Order, Route }

pub type PageSize = Int where 1 <= it <= 500

// The cursor is the id of the last entry on the previous page. Entries never move, and a new one's
// id is above all the others, so one that arrives can't push another across the cursor.
pub data Paging { order: Order = :newest, cursor: EntryId? = none, limit: PageSize = 50 }
pub Paging is http.Query

// `next` is none if no more entries match.
pub data Page { entries: List<Visible> = [], next: Int? = none }

// A page ends early once it holds this much.
const full_page_bytes = 1 << 20

pub fn page(trail: History, reader: Reader, filter: Filter, paging: Paging) -> Page {
  var found = Page {}, bytes = 0
  trail.walk(reader, filter, Route { order: paging.order, past: paging.cursor }, entry => {
    if found.entries.size == paging.limit or bytes >= full_page_bytes {
      found.next = found.entries.last()?.id
      return :stop
    }

    // Only what's visible is weighed, or where a page ends would tell a masked value's length.
    bytes += weight(entry)
    found.entries.push(entry)
    :go_on
  })

  found
}

fn weight(entry: Visible) -> Int {
  entry.masked.sum(path => fields.weight(path, none)) + entry.changes.sum(
    change => fields.weight(change.path, change.before) + fields.weight(change.path, change.after)
  )
}

pub fn count(trail: History, reader: Reader, filter: Filter) -> Int {
  var total = 0
  each_match(trail, reader, filter, _ => { total += 1 })
  total
}

pub data ActorActivity { actor: Text, entries: Int }

// Gaps are counted apart, since they're nobody's.
pub data Activity { actors: List<ActorActivity>, gaps: Int }
pub Activity is Json

// Lists the busiest actor first, and breaks ties by name.
pub fn activity(trail: History, auditor: Auditor, filter: Filter) -> Activity {
  var counts = Map<Text, Int>(), gaps = 0
  each_match(trail, auditor.reader, filter, entry => match entry.cause {
    :reported(action) => counts.increment(action.actor)
    :gap(_) => gaps += 1
  })

  var actors = counts.map((actor, total) => ActorActivity { actor, entries: total })
  actors.sort_by(row => (-row.entries, row.actor[..]))
  Activity { actors, gaps }
}

fn each_match(trail: History, reader: Reader, filter: Filter, visit: fn(Visible)) {
  trail.walk(reader, filter, Route { order: :oldest, past: none }, entry => {
    visit(entry)
    :go_on
  })
}
