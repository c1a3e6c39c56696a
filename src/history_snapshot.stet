// Shows a record as its latest report left it.
part of history

// Returns none if the record was never reported for the reader's customer.
pub fn History.snapshot(self, reader: Reader, record: Record) -> Snapshot? {
  last = try @latest.get((reader.customer, record.type, record.id))
  declarations = @declarations.get(record.type) else []
  marks = @marks_for(reader, record.type)

  // An entry that created the record now would have just these paths and values.
  var created = compare(Map(), last.fields, declarations)

  // Where a list was declared, a mark on one item masks them all in the record's entries. So it has
  // to here too, though the list now goes by index, and has no declaration to name a key.
  for list in @once_declared(reader.customer, record, lists_with_marked_item(created, marks)) {
    created.lists.by_path[list] = DeclaredList { declaration: declarations.size, shows_keys: false }
  }

  // The masked fields aren't named, since whether one is there at all could give its value away.
  left = masking.mask(created.changes, marks, created.lists)
  Snapshot {
    record,
    entry: last.entry,
    at: last.at,
    fields: left.changes.map(change => Field {
      path: change.path,
      value: change.after else panic("creating a record removes no field"),
    }),
    keyed: left.keyed,
  }
}

// Returns the undeclared lists in which a mark may name a single item. There are seldom any.
fn lists_with_marked_item(created: Comparison, marks: [Pattern]) -> List<FieldPath> {
  created.changes
    .filter(change => change.after is some(:list) and created.lists.at(change.path) is none)
    .map(change => change.path)
    .filter(list => marks.any(mark => may_name_item(mark, list)))
}

// A list that's an item itself may be named by any index.
fn may_name_item(mark: Pattern, list: FieldPath) -> Bool {
  (depth, name) = depth_and_name(list)
  mark.size > depth
    and mark[depth] != "*"
    and (mark[depth - 1] == "*" or mark[depth - 1] == name or name.to_u64() is not none)
}

// Returns those of a record's lists that any of its entries noted as declared.
fn History.once_declared(
  self,
  customer: Str,
  record: Record,
  undeclared: [FieldPath],
) -> List<FieldPath> {
  if undeclared.is_empty() { return [] }
  var unseen = Set.of(undeclared.map(depth_and_name))
  for row in @entries.all_with_key(it => it.tag, Tag.record_id(record.id).key(customer)) {
    entry = row.value()
    if entry.record != record { continue }
    for list, _ in entry.lists.by_path { unseen.swap_remove(depth_and_name(list)) }
    if unseen.is_empty() { break }
  }

  undeclared.filter(list => not unseen.has(depth_and_name(list)))
}

// The names above a list may be keys in one entry and indexes in another, so it's known by these.
fn depth_and_name(list: FieldPath) -> (Int, Text) { (list.size, list.last() else "") }
