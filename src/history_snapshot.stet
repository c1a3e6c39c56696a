// Shows a record as its latest report left it.
part of history

// Returns none if the record was never reported for the reader's customer.
pub fn History.snapshot(self, reader: Reader, record: Record) -> Snapshot? {
  spec known = @latest.row((reader.customer, record.type, record.id))
  spec declarations = @declarations.row(record.type) else []
  spec marks = @marks.row(record.type) else []

  claim (result is none) == (known is none)
  claim if result is some(shown) {
    known is some(last)
      and shown.record == record
      and shown.entry == last.entry
      and shown.at == last.at
  }

  // Its entry is a report on the record, and the record has no later one.
  claim if @is_valid() and result is some(shown) {
    @entries.row((reader.customer, shown.entry)) is some(entry)
      and entry.record == record
      and entry.at == shown.at
      and entry.cause is :reported(_)
  }

  claim every id: Int {
    if @is_valid()
        and @entries.row((reader.customer, id)) is some(entry)
        and entry.record == record {
      result is some(shown) and id <= shown.entry
    }
  }

  // No path comes twice. Outside the declared lists, each field has its last reported value, and
  // none is left out unless something is masked for the reader.
  claim if result is some(shown) { shown.fields.strictly_sorted((a, b) => a.path < b.path) }
  claim if result is some(shown) and known is some(last) {
    every field in shown.fields {
      lists.is_below_any(field.path, declarations) or last.fields.get(field.path) == field.value
    }
  }

  claim if result is some(shown)
      and known is some(last)
      and (reader.is_auditor or marks.is_empty()) {
    every path: FieldPath {
      if last.fields.has(path) and not lists.is_below_any(path, declarations) {
        any field in shown.fields { field.path == path }
      }
    }
  }

  // An administrator sees nothing at or below a mark, whatever has been declared.
  claim if result is some(shown) and not reader.is_auditor {
    every field in shown.fields {
      every mark in marks { not patterns.covers(mark, field.path) }
    }
  }

  // It has exactly what the reader would see of an entry that created the record now (`is_view`).
  claim if result is some(shown) and known is some(last) {
    created = compare(Map(), last.fields, declarations)
    all_lists = @lists_to_mask_by(reader, record.type, created.changes, created.lists)
    seen = created.changes.filter(change => may_see(reader, change.path, marks, all_lists))
    are_keyed_lists(shown.keyed, reader, marks, all_lists)
      and shown.fields.size == seen.size
      and every i, field in shown.fields {
        field.path == seen[i].path and field.value == seen[i].after
      }
  }

  // However long the history is, it reads just one row from the disk.
  claim never uses store.DiskReads except [History.latest_of]
  claim History.latest_of.calls.size <= 1

  last = try @latest_of(reader.customer, record)

  // An entry that created the record now would have just these paths and values.
  created = compare(Map(), last.fields, @declarations.get(record.type) else [])
  proof masking.marks_always_mask(
    marks,
    @ever_declared_in(record.type, created.changes, created.lists),
  )

  // The masked fields aren't named, since whether one is there at all could give its value away.
  left = @mask(reader, record.type, created.changes, created.lists)
  Snapshot {
    record,
    entry: last.entry,
    at: last.at,
    fields: left.changes.map(change => Field {
      path: change.path,
      value: change.after else panic("creating a record removes no field"),
    }),
    keyed: left.keyed,
  }
}
