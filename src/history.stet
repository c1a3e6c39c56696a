// Every customer's entries. The tables are private, so this is the only way in or out.
import server/saved_state { Tx }
import server/store
import ./access { Reader, Writer }
import ./fields { Change, Fields }

// Each customer's entries are numbered from 1, in the order that they were recorded.
pub type EntryId = Int where it >= 1

pub data Record { type: Text, id: Text }

// What an application says that somebody did.
pub data Report { actor: Text, action: Text, record: Record, before: Fields, after: Fields }

pub data Entry { at: Moment, record: Record, actor: Text, action: Text, changes: List<Change> }

pub type History {
  entries: store.Table<(Text, Int), Entry, store.OnDisk> = store.Table(),  // by customer and id
}

pub History is store.Tables

pub fn History.new() -> History { History {} }

pub fn History.add(edit self, writer: Writer, report: Report, now: Moment) -> EntryId {
  Report { actor, action, record, before, after } = report
  changes = fields.differences(before, after)
  @append(writer.customer, Entry { at: now, record, actor, action, changes })
}

fn History.append(edit self, customer: Str, take entry: Entry) -> EntryId {
  id = @entries.count_under(customer) + 1
  @entries.insert((customer, id), entry)
  id
}

pub fn History.entry(self, reader: Reader, id: Int) -> Entry? {
  @entries.get((reader.customer, id))
}

// Part of `State.rules`.
pub fn rules(before: History, after: History, edit tx: Tx) {
  History { entries } = after

  is_fixed = entries.all_old_rows(before.entries, _ => false)
  tx.guard_rule("an entry is never altered or removed", is_fixed)
}
