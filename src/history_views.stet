// Shows an entry as one reader may see it.
part of history

pub fn History.entry(self, reader: Reader, id: Int) -> Visible? {
  spec stored = @entries.row((reader.customer, id))
  claim (result is none) == (stored is none)
  claim if result is some(shown) { stored is some(entry) and @is_view(shown, reader, id, entry) }

  @view(reader, id, try @entries.get((reader.customer, id)))
}

fn History.view(self, reader: Reader, id: Int, entry: Entry) -> Visible {
  claim @is_view(result, reader, id, entry)
  claim result == @masked_form(reader, id, entry)

  Masked { changes, masked, keyed } = @mask(reader, entry.record.type, entry.changes, entry.lists)
  Visible { id, at: entry.at, record: entry.record, cause: entry.cause, changes, masked, keyed }
}

// `noted` has the lists that were declared when the changes were worked out.
fn History.mask(
  self,
  reader: Reader,
  record_type: Str,
  changes: [Change],
  noted: DeclaredLists,
) -> Masked {
  marks = if reader.is_auditor { [] } else { @marks.get(record_type) else [] }
  if marks.is_empty() {
    return masking.mask(changes, marks, EverDeclared { in_force: noted })
  }

  masking.mask(changes, marks, @ever_declared_in(record_type, changes, noted))
}

// Finds the lists that these changes are in, or are to, and that the type has ever had declared.
fn History.ever_declared_in(
  self,
  record_type: Str,
  changes: [Change],
  noted: DeclaredLists,
) -> EverDeclared {
  claim identical(result.in_force, noted)

  // It has every list that a declaration names, or ever did.
  claim every field: Pattern {
    if @has_declared(record_type, field) { result.has_lists_named(field, changes) }
  }

  EverDeclared.find(noted, changes, @declared_fields(record_type))
}

// An auditor sees every change. Anyone else sees those that aren't sensitive, and the outermost
// sensitive field that each of the others is in, named once.
spec fn History.is_view(self, shown: Visible, reader: Reader, id: Int, entry: Entry) -> Bool {
  marks = @marks.row(entry.record.type) else []
  lists = @lists_to_mask_by(reader, entry.record.type, entry.changes, entry.lists)
  shown.id == id
    and shown.at == entry.at
    and shown.cause == entry.cause
    and shown.record == entry.record
    and shown.changes == entry.changes.filter(change => may_see(reader, change.path, marks, lists))
    and are_keyed_lists(shown.keyed, reader, marks, lists)
    and shown.masked.strictly_sorted((a, b) => a < b)
    and every field: FieldPath {
      shown.masked.has(field)
        == (not reader.is_auditor
          and entry.changes.any(
            change => masking.sensitive_field(change.path, marks, lists) == field
          ))
    }
}

spec fn may_see(reader: Reader, path: FieldPath, marks: [Pattern], lists: EverDeclared) -> Bool {
  reader.is_auditor or not masking.is_sensitive(path, marks, lists)
}

// Whether `keyed` has, once each and in order, just the lists that show keys and that the reader
// may see.
spec fn are_keyed_lists(
  keyed: [FieldPath],
  reader: Reader,
  marks: [Pattern],
  lists: EverDeclared,
) -> Bool {
  keyed.strictly_sorted((a, b) => a < b) and every list: FieldPath {
    keyed.has(list) == (lists.in_force.shows_keys_of(list) and may_see(reader, list, marks, lists))
  }
}

// Those that `ever_declared_in` finds, unless nothing is masked for the reader. Then there's no
// need to look beyond those that were noted.
spec fn History.lists_to_mask_by(
  self,
  reader: Reader,
  record_type: Str,
  changes: [Change],
  noted: DeclaredLists,
) -> EverDeclared {
  if reader.is_auditor or (@marks.row(record_type) else []).is_empty() {
    EverDeclared { in_force: noted }
  } else {
    @ever_declared_in(record_type, changes, noted)
  }
}

// What `view` returns, for the claims that compare two histories.
spec fn History.masked_form(self, reader: Reader, id: Int, entry: Entry) -> Visible {
  left = if not reader.is_auditor and @marks.row(entry.record.type) is some(marks) {
    masking.mask(
      entry.changes,
      marks,
      @lists_to_mask_by(reader, entry.record.type, entry.changes, entry.lists),
    )
  } else {
    masking.mask(entry.changes, [], EverDeclared { in_force: entry.lists })
  }

  Visible {
    id,
    at: entry.at,
    record: entry.record,
    cause: entry.cause,
    changes: left.changes,
    masked: left.masked,
    keyed: left.keyed,
  }
}

// All of a customer's entries, oldest first, as the reader sees them. The claims about pages and
// counts describe them in terms of this alone.
pub spec fn History.seen_by(self, reader: Reader) -> [Visible] {
  opaque

  claim if @is_valid() { walks.is_numbered(result) }
  claim every shown in result {
    @entries.row((reader.customer, shown.id)) is some(entry)
      and shown == @masked_form(reader, shown.id, entry)
  }

  claim every id: Int {
    if @is_valid() and @entries.row((reader.customer, id)) is some(entry) {
      1 <= id <= result.size and result[id - 1] == @masked_form(reader, id, entry)
    }
  }

  var seen: [Visible] = []
  for done in 0..min(@last_id(reader.customer), Int.max_value()) {
    invariant if @is_valid() { seen.size == done and walks.is_numbered(seen) }
    invariant every shown in seen {
      @entries.row((reader.customer, shown.id)) is some(entry)
        and shown == @masked_form(reader, shown.id, entry)
    }

    if @entries.row((reader.customer, done + 1)) is some(entry) {
      seen = seen + [@masked_form(reader, done + 1, entry)]
    }
  }

  seen
}
