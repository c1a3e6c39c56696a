// Every customer's entries. Their tables are private, and an entry only leaves this module as a
// Visible, and a record as a Snapshot. So the code that filters, counts and replies never has a
// masked value to give away.
part history_declaring, history_recording, history_upgrade
part history_snapshot, history_views, history_walk
part history_invariants, history_view_proofs

import server/store
import ./access { Reader, Writer }
import ./comparing { Comparison, compare }
import ./entries { Action, Entry, EntryId, Field, Gap, Record, Report, Snapshot, Visible }
import ./fields { Change, FieldPath, Fields }
import ./filters { Conditions, Filter }
import ./groups { Groups }
import ./item_marks { EverDeclared }
import ./lists { Declaration, DeclaredLists }
import ./masking { Masked }
import ./patterns { Pattern }
import ./tags { EntryIndexes, Tag }
import ./timeline { IdRange, Timeline, are_in }
import ./walks { Collector, Order, Route }

// How a record's last entry left it.
data Latest { entry: Int, at: Moment, fields: Fields }

pub type History {
  // by customer and id
  entries: store.Table<(Text, Int), Entry, store.OnDisk, EntryIndexes> = store.Table(),

  // by customer, record type and record id
  latest: store.Table<(Text, Text, Text), Latest, store.OnDisk> = store.Table(),

  timeline: Timeline = Timeline(),
  pub readonly groups: Groups = Groups(),

  // By record type. These are applied as entries are read, so they cover the older ones too.
  pub marks: store.Table<Text, List<Pattern>> = store.Table(),

  // By record type. These are applied as reports arrive, so older entries keep their paths.
  pub readonly declarations: store.Table<Text, List<Declaration>> = store.Table(),

  // By record type, the fields of the declarations that have been removed. Masking goes by these
  // too.
  pub readonly former_lists: store.Table<Text, List<Pattern>> = store.Table(),
}

pub History is store.Tables { marks as "sensitive" }

pub fn History.new() -> History { History {} }

spec fn History.last_id(self, customer: Str) -> Int { @entries.count_in(:under(customer)) }

fn History.latest_of(self, customer: Str, record: Record) -> Latest? {
  @latest.get((customer, record.type, record.id))
}
