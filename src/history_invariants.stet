// What every change to the store keeps true of the history.
part of history

// `State.rules` requires these two of every change. Paging relies on both.
pub fn History.keeps_entries_of(self, before: History) -> Bool {
  @entries.all_old_rows(before.entries, _ => false)
}

pub fn History.only_extends(self, before: History) -> Bool {
  @entries.all_changes(before.entries, ((customer, id), _, _) => {
    before.entries.count_under(customer) < id <= @entries.count_under(customer)
  })
}

// Outside its declared lists, a record's last known field only takes a value that one of its new
// entries shows. `State.rules` requires this of every change, so none can hide a gap by altering
// them ahead of a report.
pub spec fn History.explains_latest_since(self, before: History) -> Bool {
  every key: (Text, Text, Text) {
    every path: FieldPath {
      if before.latest.row(key) is some(known)
          and @latest.row(key) is some(last)
          and not lists.is_below_any(path, before.declarations.row(key.1) else [])
          and known.fields.get(path) != last.fields.get(path) {
        any id: Int {
          id > before.last_id(key.0)
            and @entries.row((key.0, id)) is some(entry)
            and entry.record.type == key.1
            and entry.record.id == key.2
            and any change in entry.changes {
              change.path == path and change.after == last.fields.get(path)
            }
        }
      }
    }
  }
}

// What searches and gaps take for granted. `State.rules` proves that every change keeps it true.
pub spec fn History.is_valid(self) -> Bool {
  @is_numbered() and @timeline.is_valid() and @has_true_times() and @knows_latest()
}

// A customer's entries have the ids from 1 up, with none left out.
spec fn History.is_numbered(self) -> Bool {
  every customer: Text {
    every id: Int {
      (@entries.row((customer, id)) is not none) == (1 <= id <= @last_id(customer))
    }
  }
}

spec fn History.has_true_times(self) -> Bool {
  every customer: Text {
    every id: Int {
      if @timeline.time_of(customer, id) is some(at) { @entries.row((customer, id))?.at == at }
    }
  }
}

// This is false of an older release's data, until `extend_timeline` is done.
pub spec fn History.is_on_timeline(self) -> Bool {
  every customer: Text {
    every id: Int {
      if @entries.row((customer, id)) is not none { @timeline.time_of(customer, id) is not none }
    }
  }
}

// `latest` has just the records that have entries, and points to the last entry of each. So no
// record is forgotten, and a gap's `previous` and `since` are those of the report before it.
spec fn History.knows_latest(self) -> Bool {
  (every customer: Text {
    every id: Int {
      if @entries.row((customer, id)) is some(entry) {
        @latest.row((customer, entry.record.type, entry.record.id)) is some(last)
          and id <= last.entry
      }
    }
  })
    and every key: (Text, Text, Text) {
      if @latest.row(key) is some(last) {
        @entries.row((key.0, last.entry)) is some(entry)
          and entry.record.type == key.1
          and entry.record.id == key.2
          and entry.at == last.at
          and entry.cause is :reported(_)
      }
    }
}
