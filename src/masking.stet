// Hides the sensitive parts of an entry.
part masking_proofs

import ./fields { Change, FieldPath, Fields }
import ./lists { DeclaredList, DeclaredLists }
import ./patterns { Pattern, covers }

// What's left of some changes. Of a sensitive field, that's only the fact that it changed. The
// names below it, their number and whether it was added or removed could all give its value away.
// `keyed` has the lists whose keys are in the paths that are left.
pub data Masked { changes: List<Change>, masked: List<FieldPath>, keyed: List<FieldPath> }

pub fn mask(changes: [Change], marks: [Pattern], lists: DeclaredLists) -> Masked {
  // Just the changes that aren't sensitive are shown.
  claim result.changes == changes.filter(change => not is_sensitive(change.path, marks, lists))

  // Each of the others is named by its sensitive field.
  claim every field: FieldPath {
    result.masked.has(field)
      == changes.any(change => sensitive_field(change.path, marks, lists) == field)
  }

  // They're named once each and in order, so the list shows no more than which they are.
  claim result.masked.strictly_sorted((a, b) => a < b)

  // A list that's sensitive doesn't show whether it went by key.
  claim every list: FieldPath {
    result.keyed.has(list) == (lists.shows_keys_of(list) and not is_sensitive(list, marks, lists))
  }

  claim result.keyed.strictly_sorted((a, b) => a < b)

  keyed = lists.by_path.keys().filter(list => {
    lists.shows_keys_of(list) and sensitive_field(list, marks, lists) is none
  })

  Masked {
    changes: changes.filter(change => sensitive_field(change.path, marks, lists) is none),
    masked: fields.in_order(
      changes.filter_map(change => sensitive_field(change.path, marks, lists))
    ),
    keyed: fields.in_order(keyed),
  }
}

// Returns the outermost sensitive field that this path is in, if there is one.
pub fn sensitive_field(path: FieldPath, marks: [Pattern], lists: DeclaredLists) -> FieldPath? {
  claim (result is not none) == is_sensitive(path, marks, lists)

  // It gives away none of the names that are below a sensitive field.
  claim if result is some(field) {
    is_sensitive(field, marks, lists)
      and field.size <= path.size
      and field == path[..field.size]
      and every mark in marks {
        every depth in 0..field.size { not masks_at(mark, path, depth, lists) }
      }
  }

  if marks.is_empty() { return none }
  on_path = lists.along(path)
  var outermost: Size? = none
  for mark in marks {
    // Most entries have no declared list, and searches are quicker for skipping those rules.
    if on_path.is_empty() and not patterns.matches(mark, path) { continue }
    if masked_depth(mark, path, on_path, lists) is some(depth) {
      outermost = min(outermost else depth, depth)
    }
  }

  copy path[..try outermost]
}

// Returns how many of a path's names lead to the outermost field that a mark masks.
fn masked_depth(
  mark: Pattern,
  path: FieldPath,
  on_path: [DeclaredList?],
  lists: DeclaredLists,
) -> Size? {
  proved require lists.are_along(on_path, path)

  claim if result is some(found) { masks_at(mark, path, found, lists) }
  claim every other: Int {
    if masks_at(mark, path, other, lists) { result is some(found) and found <= other }
  }

  var depth = mark.size
  if on_path.get(mark.size - 1) is some(some(list))
      and (list.was_in_force() or mark[mark.size - 1] != "*") {
    depth = mark.size - 1
  }

  if on_path.get(mark.size - 2) is some(some(list))
      and lists.key_names.get(list.declaration) is some(key)
      and (mark[mark.size - 1] == "*" or mark[mark.size - 1] == key) {
    depth = mark.size - 2
  }

  if leads_to(mark[..depth], path, on_path) { depth } else { none }
}

// Like `patterns.matches`, but in the lists that are on the path, any name counts as "*".
pub fn leads_to(pattern: [Text], path: [Text], on_path: [DeclaredList?]) -> Bool {
  if pattern.size > path.size { return false }
  for i, name in pattern {
    if name != "*" and name != path[i] and on_path.get(i) is not some(some(_)) { return false }
  }

  true
}

pub spec fn is_sensitive(path: FieldPath, marks: [Pattern], lists: DeclaredLists) -> Bool {
  any mark in marks {
    any depth in 0..=path.size { masks_at(mark, path, depth, lists) }
  }
}

// Whether a mark masks the field that's named by the start of a path. It has to name that field, or
// cover its keys or name a whole item if it's a declared list. In a declared list, any name counts
// as "*".
spec fn masks_at(mark: Pattern, path: FieldPath, depth: Int, lists: DeclaredLists) -> Bool {
  0 <= depth <= min(mark.size, path.size)
    and (every i in 0..depth {
      mark[i] == "*" or mark[i] == path[i] or lists.at(path[..i]) is not none
    })
    and (depth == mark.size
      or (lists.at(path[..depth]) is some(list) and masks_whole(mark[depth..], list, lists)))
}

// `rest` is the part of a mark that's below the list.
spec fn masks_whole(rest: [Text], list: DeclaredList, lists: DeclaredLists) -> Bool {
  (rest.size == 1 and (list.was_in_force() or rest[0] != "*"))
    or (rest.size == 2
      and lists.key_names.get(list.declaration) is some(key)
      and (rest[1] == "*" or rest[1] == key))
}
