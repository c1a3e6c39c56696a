// Finds the entries that match a filter, a page at a time.
import server/http
import ./access { Reader }
import ./entries { EntryId, Visible }
import ./fields
import ./filters { Filter }
import ./history { History, Order, Route }

pub type PageSize = Int where 1 <= it <= 500

// The cursor is the id of the last entry on the previous page. Entries never move, and a new one's
// id is above all the others, so one that arrives can't push another across the cursor.
pub data Paging { order: Order = :newest, cursor: EntryId? = none, limit: PageSize = 50 }
pub Paging is http.Query

// `next` is none if no more entries match.
pub data Page { entries: List<Visible> = [], next: Int? = none }

// A page ends early once it holds this much.
const full_page_bytes = 1 << 20

pub fn page(trail: History, reader: Reader, filter: Filter, paging: Paging) -> Page {
  var found = Page {}, bytes = 0
  trail.walk(reader, Route { order: paging.order, past: paging.cursor }, entry => {
    if not filter.matches(entry) { return :go_on }
    if found.entries.size == paging.limit or bytes >= full_page_bytes {
      found.next = found.entries.last()?.id
      return :stop
    }

    // Only what's visible is weighed, or where a page ends would tell a masked value's length.
    bytes += weight(entry)
    found.entries.push(entry)
    :go_on
  })

  found
}

fn weight(entry: Visible) -> Int {
  entry.masked.keys().sum(path => fields.weight(path, none)) + entry.changes.sum(
    change => fields.weight(change.path, change.before) + fields.weight(change.path, change.after)
  )
}
