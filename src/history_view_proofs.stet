// How the views of two histories compare, which is what paging and secrecy rest on.
part of history

pub spec fn History.masks_like(self, other: History) -> Bool {
  identical(@marks, other.marks)
    and identical(@declarations, other.declarations)
    and identical(@former_lists, other.former_lists)
}

// While the marks and declarations stay the same, new entries only add to the end of what a reader
// sees.
pub proof fn views_only_grow(before: History, after: History, reader: Reader) {
  require before.is_valid(), after.is_valid(), before.masks_like(after)
  require every key: (Text, Int) {
    before.entries.row(key) is none or identical(after.entries.row(key), before.entries.row(key))
  }

  claim before.seen_by(reader).is_prefix_of(after.seen_by(reader))

  (was, now) = (before.seen_by(reader), after.seen_by(reader))
  prove every i, shown in was {
    after.entries.row((reader.customer, i + 1)) is not none and i < now.size and now[i] == shown
  }
}

// Two histories look the same to an administrator if their entries do once they're masked.
// `masking.secrets_are_hidden` shows when that is.
pub proof fn views_hide_secrets(one: History, other: History, reader: Reader) {
  require one.is_valid(), other.is_valid(), one.masks_like(other)
  require not reader.is_auditor
  require every id: Int {
    match (one.entries.row((reader.customer, id)), other.entries.row((reader.customer, id))) {
      (some(a), some(b)) => identical(a, b)
        or (b == Entry { ..a, changes: b.changes, lists: b.lists }
          and one.marks.row(a.record.type) is some(marks)
          and masking.mask(
            a.changes,
            marks,
            one.lists_to_mask_by(reader, a.record.type, a.changes, a.lists),
          )
            == masking.mask(
              b.changes,
              marks,
              other.lists_to_mask_by(reader, b.record.type, b.changes, b.lists),
            ))
      (a, b) => a is none and b is none
    }
  }

  claim one.seen_by(reader) == other.seen_by(reader)

  (a, b) = (one.seen_by(reader), other.seen_by(reader))
  prove every i, shown in a {
    other.entries.row((reader.customer, i + 1)) is not none and i < b.size and b[i] == shown
  }

  prove every i in 0..b.size {
    one.entries.row((reader.customer, i + 1)) is not none and i < a.size
  }
}
