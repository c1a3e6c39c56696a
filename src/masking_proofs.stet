// What follows from the claims on `mask`.
part of masking

// If a mark is on the key of any item of a declared list, nothing that's left is inside that list.
pub proof fn keys_are_hidden(
  changes: [Change],
  marks: [Pattern],
  lists: EverDeclared,
  list: FieldPath,
  key: FieldPath,
) {
  require is_key_field(key, list, lists.in_force)
  require any mark in marks { covers(mark, key) }

  spec left = mask(changes, marks, lists)
  claim every change in left.changes { not list.is_prefix_of(change.path) }
  claim every field in left.masked { field == list or not list.is_prefix_of(field) }
  claim every other in left.keyed { not list.is_prefix_of(other) }

  prove every path: FieldPath {
    every mark in marks {
      if covers(mark, key) and list.is_prefix_of(path) {
        masks_at(mark, path, min(mark.size, list.size), lists)
      }
    }
  }

  prove every path: FieldPath {
    if list.is_prefix_of(path) { is_sensitive(path, marks, lists) }
  }
}

// Whether a field holds the key of an item of a list that its entry notes as declared.
spec fn is_key_field(field: FieldPath, list: FieldPath, noted: DeclaredLists) -> Bool {
  1 <= list.size <= max_depth
    and noted.by_path.get(list) is some(found)
    and list.is_prefix_of(field)
    and match noted.key_names.get(found.declaration) {
      some(name) => field.size == list.size + 2 and field[list.size + 1] == name
      none => field.size == list.size + 1
    }
}

// Whatever is at or below a mark is sensitive, whichever lists are declared.
pub proof fn marks_always_mask(marks: [Pattern], lists: EverDeclared) {
  claim every path: FieldPath {
    every mark in marks {
      if covers(mark, path) { is_sensitive(path, marks, lists) }
    }
  }

  prove every path: FieldPath {
    every mark in marks {
      if covers(mark, path) { masks_at(mark, path, mark.size, lists) }
    }
  }
}

// A mark on one item of a list counts for all of them.
pub proof fn items_are_masked_alike(
  marks: [Pattern],
  mark: Pattern,
  lists: EverDeclared,
  path: FieldPath,
  depth: Size,
) {
  require marks.has(mark), depth < mark.size <= path.size, lists.at(path[..depth]) is not none
  require every i in 0..mark.size { i == depth or mark[i] == "*" or mark[i] == path[i] }

  claim is_sensitive(path, marks, lists)

  prove masks_at(mark, path, mark.size, lists)
}

// Declaring more lists, at another time, uncovers nothing.
pub proof fn more_lists_mask_more(marks: [Pattern], lists: EverDeclared, more: EverDeclared) {
  require more.extends(lists)

  claim every path: FieldPath {
    if is_sensitive(path, marks, lists) { is_sensitive(path, marks, more) }
  }
}

// Take two edits that differ only in sensitive fields, and that change the same ones. Whatever
// those fields hold, and whatever is inside them, what's left of the two is the same.
pub proof fn secrets_are_hidden(
  before: Fields,
  after: Fields,
  other_before: Fields,
  other_after: Fields,
  marks: [Pattern],
  lists: EverDeclared,
) {
  spec one = fields.differences(before, after)
  spec other = fields.differences(other_before, other_after)

  require every path: FieldPath {
    is_sensitive(path, marks, lists)
      or (before.get(path) == other_before.get(path) and after.get(path) == other_after.get(path))
  }

  require every field: FieldPath {
    one.any(change => sensitive_field(change.path, marks, lists) == field)
      == other.any(change => sensitive_field(change.path, marks, lists) == field)
  }

  claim mask(one, marks, lists) == mask(other, marks, lists)

  (left, other_left) = (mask(one, marks, lists), mask(other, marks, lists))
  prove other_left.changes.strictly_sorted((a, b) => a.path < b.path)
  prove every change in left.changes { other.has(change) }
  prove every change in other_left.changes { one.has(change) }
  same_members_sorted(left.changes, other_left.changes, (a, b) => a.path < b.path)
  same_members_sorted(left.masked, other_left.masked, (a, b) => a < b)
  same_members_sorted(left.keyed, other_left.keyed, (a, b) => a < b)
}

// Swapping the values of sensitive fields for any others makes no difference to what's left.
pub proof fn values_are_hidden(a: [Change], b: [Change], marks: [Pattern], lists: EverDeclared) {
  require a.size == b.size
  require every i in 0..a.size {
    a[i].path == b[i].path and (a[i] == b[i] or is_sensitive(a[i].path, marks, lists))
  }

  claim mask(a, marks, lists) == mask(b, marks, lists)
}

// Nor does one more change inside a field that's masked already, so they can't be counted.
pub proof fn contents_are_hidden(
  start: List<Change>,
  extra: Change,
  end: List<Change>,
  marks: [Pattern],
  lists: EverDeclared,
) {
  spec field = sensitive_field(extra.path, marks, lists)

  require start.size + end.size < 1 << 48
  require field is not none
  require (start + end).any(other => sensitive_field(other.path, marks, lists) == field)

  claim mask(start + [extra] + end, marks, lists) == mask(start + end, marks, lists)

  same_members_sorted(
    mask(start + [extra] + end, marks, lists).masked,
    mask(start + end, marks, lists).masked,
    (a, b) => a < b,
  )
}
