// Hides the sensitive parts of an entry. A mark masks the field that it names and all that's below
// it, and item_marks.stet says what more it masks in a list that has been declared.
part masking_proofs

import ./fields { Change, FieldPath, Fields }
import ./item_marks { EverDeclared, masked_depth, masks_at }
import ./lists { DeclaredLists, max_depth }
import ./patterns { Pattern, covers }

// What's left of some changes. Of a sensitive field, that's only the fact that it changed. The
// names below it, their number and whether it was added or removed could all give its value away.
// `keyed` has the lists whose keys are in the paths that are left.
pub data Masked { changes: List<Change>, masked: List<FieldPath>, keyed: List<FieldPath> }

pub fn mask(changes: [Change], marks: [Pattern], lists: EverDeclared) -> Masked {
  // Just the changes that aren't sensitive are shown.
  claim result.changes == changes.filter(change => not is_sensitive(change.path, marks, lists))

  // Each of the others is named by its sensitive field.
  claim every field: FieldPath {
    result.masked.has(field)
      == changes.any(change => sensitive_field(change.path, marks, lists) == field)
  }

  // They're named once each and in order, so the list shows no more than which they are.
  claim result.masked.strictly_sorted((a, b) => a < b)

  // A list that's sensitive doesn't show whether it went by key.
  claim every list: FieldPath {
    result.keyed.has(list)
      == (lists.in_force.shows_keys_of(list) and not is_sensitive(list, marks, lists))
  }

  claim result.keyed.strictly_sorted((a, b) => a < b)

  keyed = lists.in_force.by_path.keys().filter(list => {
    lists.in_force.shows_keys_of(list) and sensitive_field(list, marks, lists) is none
  })

  var shown = List<Change>(), masked = List<FieldPath>()
  for change in changes {
    match sensitive_field(change.path, marks, lists) {
      some(field) => masked.push(field)
      none => shown.push(change)
    }
  }

  Masked { changes: shown, masked: fields.in_order(masked), keyed: fields.in_order(keyed) }
}

// Returns the outermost sensitive field that this path is in, if there is one.
pub fn sensitive_field(path: FieldPath, marks: [Pattern], lists: EverDeclared) -> FieldPath? {
  claim (result is not none) == is_sensitive(path, marks, lists)

  // It gives away none of the names that are below a sensitive field.
  claim if result is some(field) {
    is_sensitive(field, marks, lists)
      and field.size <= path.size
      and field == path[..field.size]
      and every mark in marks {
        every depth in 0..field.size { not masks_at(mark, path, depth, lists) }
      }
  }

  if marks.is_empty() { return none }
  on_path = lists.along(path)
  var outermost: Size? = none
  for mark in marks {
    // Most entries have no declared list, and searches are quicker for skipping those rules.
    if on_path.is_empty() and not patterns.matches(mark, path) { continue }
    if masked_depth(mark, path, on_path, lists) is some(depth) {
      outermost = min(outermost else depth, depth)
    }
  }

  copy path[..try outermost]
}

pub spec fn is_sensitive(path: FieldPath, marks: [Pattern], lists: EverDeclared) -> Bool {
  any mark in marks {
    any depth in 0..=path.size { masks_at(mark, path, depth, lists) }
  }
}
