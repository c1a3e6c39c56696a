// Shows a record as its latest report left it.
part of history

// Returns none if the record was never reported for the reader's customer.
pub fn History.snapshot(self, reader: Reader, record: Record) -> Snapshot? {
  last = try @latest.get((reader.customer, record.type, record.id))

  // An entry that created the record now would have just these paths and values.
  created = compare(Map(), last.fields, @declarations.get(record.type) else [])
  left = masking.mask(created.changes, @marks_for(reader, record.type), created.lists)

  // The masked fields aren't named, since whether one is there at all could give its value away.
  Snapshot {
    record,
    entry: last.entry,
    at: last.at,
    fields: left.changes.map(change => Field {
      path: change.path,
      value: change.after else panic("creating a record removes no field"),
    }),
    keyed: left.keyed,
  }
}
