// Hides the sensitive parts of an entry.
import ./fields { Change, FieldPath, Fields }
import ./lists { DeclaredList, DeclaredLists }

// Names a field and all that's below it, in a mark or a search. A "*" stands for any one name.
pub type Pattern = List<Text>

// What's left of some changes. Of a sensitive field, that's only the fact that it changed. The
// names below it, their number and whether it was added or removed could all give its value away.
// `keyed` has the lists whose keys are in the paths that are left.
pub data Masked { changes: List<Change>, masked: List<FieldPath>, keyed: List<FieldPath> }

pub fn mask(changes: [Change], patterns: [Pattern], lists: DeclaredLists) -> Masked {
  // Just the changes that aren't sensitive are shown.
  claim result.changes == changes.filter(change => not is_sensitive(change.path, patterns, lists))

  // Each of the others is named by its sensitive field.
  claim every field: FieldPath {
    result.masked.has(field)
      == changes.any(change => sensitive_field(change.path, patterns, lists) == field)
  }

  // They're named once each and in order, so the list shows no more than which they are.
  claim result.masked.strictly_sorted((a, b) => a < b)

  // A list that's sensitive doesn't show whether it went by key.
  claim every list: FieldPath {
    result.keyed.has(list)
      == (lists.shows_keys_of(list) and not is_sensitive(list, patterns, lists))
  }

  claim result.keyed.strictly_sorted((a, b) => a < b)

  keyed = lists.by_path.keys().filter(list => {
    lists.shows_keys_of(list) and sensitive_field(list, patterns, lists) is none
  })

  Masked {
    changes: changes.filter(change => sensitive_field(change.path, patterns, lists) is none),
    masked: fields.in_order(
      changes.filter_map(change => sensitive_field(change.path, patterns, lists))
    ),
    keyed: fields.in_order(keyed),
  }
}

// If a mark is on the key of any item of a declared list, nothing that's left is inside that list.
pub proof fn keys_are_hidden(
  changes: [Change],
  patterns: [Pattern],
  lists: DeclaredLists,
  list: FieldPath,
  key: FieldPath,
) {
  require lists.is_key_field(key, list)
  require any pattern in patterns { covers(pattern, key) }

  spec left = mask(changes, patterns, lists)
  claim every change in left.changes { not list.is_prefix_of(change.path) }
  claim every field in left.masked { field == list or not list.is_prefix_of(field) }
  claim every other in left.keyed { not list.is_prefix_of(other) }

  prove every path: FieldPath {
    every pattern in patterns {
      if covers(pattern, key) and list.is_prefix_of(path) {
        masks_at(pattern, path, min(pattern.size, list.size), lists)
      }
    }
  }

  prove every path: FieldPath {
    if list.is_prefix_of(path) { is_sensitive(path, patterns, lists) }
  }
}

// Whatever is at or below a mark is sensitive, whichever lists are declared.
pub proof fn marks_always_mask(patterns: [Pattern], lists: DeclaredLists) {
  claim every path: FieldPath {
    every pattern in patterns {
      if covers(pattern, path) { is_sensitive(path, patterns, lists) }
    }
  }

  prove every path: FieldPath {
    every pattern in patterns {
      if covers(pattern, path) { masks_at(pattern, path, pattern.size, lists) }
    }
  }
}

// A mark on one item of a list counts for all of them.
pub proof fn items_are_masked_alike(
  patterns: [Pattern],
  mark: Pattern,
  lists: DeclaredLists,
  path: FieldPath,
  depth: Size,
) {
  require patterns.has(mark), depth < mark.size <= path.size, lists.at(path[..depth]) is not none
  require every i in 0..mark.size { i == depth or mark[i] == "*" or mark[i] == path[i] }

  claim is_sensitive(path, patterns, lists)

  prove masks_at(mark, path, mark.size, lists)
}

// Noting more lists as declared uncovers nothing.
pub proof fn more_lists_mask_more(patterns: [Pattern], lists: DeclaredLists, more: DeclaredLists) {
  require more.extends(lists)

  claim every path: FieldPath {
    if is_sensitive(path, patterns, lists) { is_sensitive(path, patterns, more) }
  }
}

// Take two edits that differ only in sensitive fields, and that change the same ones. Whatever
// those fields hold, and whatever is inside them, what's left of the two is the same.
pub proof fn secrets_are_hidden(
  before: Fields,
  after: Fields,
  other_before: Fields,
  other_after: Fields,
  patterns: [Pattern],
  lists: DeclaredLists,
) {
  spec one = fields.differences(before, after)
  spec other = fields.differences(other_before, other_after)

  require every path: FieldPath {
    is_sensitive(path, patterns, lists)
      or (before.get(path) == other_before.get(path) and after.get(path) == other_after.get(path))
  }

  require every field: FieldPath {
    one.any(change => sensitive_field(change.path, patterns, lists) == field)
      == other.any(change => sensitive_field(change.path, patterns, lists) == field)
  }

  claim mask(one, patterns, lists) == mask(other, patterns, lists)

  (left, other_left) = (mask(one, patterns, lists), mask(other, patterns, lists))
  prove other_left.changes.strictly_sorted((a, b) => a.path < b.path)
  prove every change in left.changes { other.has(change) }
  prove every change in other_left.changes { one.has(change) }
  same_members_sorted(left.changes, other_left.changes, (a, b) => a.path < b.path)
  same_members_sorted(left.masked, other_left.masked, (a, b) => a < b)
}

// Swapping the values of sensitive fields for any others makes no difference to what's left.
pub proof fn values_are_hidden(
  a: [Change],
  b: [Change],
  patterns: [Pattern],
  lists: DeclaredLists,
) {
  require a.size == b.size
  require every i in 0..a.size {
    a[i].path == b[i].path and (a[i] == b[i] or is_sensitive(a[i].path, patterns, lists))
  }

  claim mask(a, patterns, lists) == mask(b, patterns, lists)
}

// Nor does one more change inside a field that's masked already, so they can't be counted.
pub proof fn contents_are_hidden(
  start: List<Change>,
  extra: Change,
  end: List<Change>,
  patterns: [Pattern],
  lists: DeclaredLists,
) {
  spec field = sensitive_field(extra.path, patterns, lists)

  require start.size + end.size < 1 << 48
  require field is not none
  require (start + end).any(other => sensitive_field(other.path, patterns, lists) == field)

  claim mask(start + [extra] + end, patterns, lists) == mask(start + end, patterns, lists)

  same_members_sorted(
    mask(start + [extra] + end, patterns, lists).masked,
    mask(start + end, patterns, lists).masked,
    (a, b) => a < b,
  )
}

// Returns the outermost sensitive field that this path is in, if there is one.
pub fn sensitive_field(path: FieldPath, patterns: [Pattern], lists: DeclaredLists) -> FieldPath? {
  claim (result is not none) == is_sensitive(path, patterns, lists)

  // It gives away none of the names that are below a sensitive field.
  claim if result is some(field) {
    is_sensitive(field, patterns, lists)
      and field.size <= path.size
      and field == path[..field.size]
      and every pattern in patterns {
        every depth in 0..field.size { not masks_at(pattern, path, depth, lists) }
      }
  }

  if patterns.is_empty() { return none }
  on_path = lists.along(path)
  var outermost: Size? = none
  for pattern in patterns {
    // Most entries have no declared list, and searches are quicker for skipping those rules.
    if on_path.is_empty() and not matches(pattern, path) { continue }
    if masked_depth(pattern, path, on_path, lists) is some(depth) {
      outermost = min(outermost else depth, depth)
    }
  }

  copy path[..try outermost]
}

// Returns how many of a path's names lead to the outermost field that a mark masks.
fn masked_depth(
  mark: Pattern,
  path: FieldPath,
  on_path: [DeclaredList?],
  lists: DeclaredLists,
) -> Size? {
  proved require lists.are_along(on_path, path)

  claim if result is some(found) { masks_at(mark, path, found, lists) }
  claim every other: Int {
    if masks_at(mark, path, other, lists) { result is some(found) and found <= other }
  }

  var depth = mark.size
  if on_path.get(mark.size - 1) is some(some(list))
      and (list.was_in_force() or mark[mark.size - 1] != "*") {
    depth = mark.size - 1
  }

  if on_path.get(mark.size - 2) is some(some(list))
      and lists.key_names.get(list.declaration) is some(key)
      and (mark[mark.size - 1] == "*" or mark[mark.size - 1] == key) {
    depth = mark.size - 2
  }

  if leads_to(mark[..depth], path, on_path) { depth } else { none }
}

// Like `matches`, but in the lists that are on the path, any name counts as "*".
pub fn leads_to(pattern: [Text], path: [Text], on_path: [DeclaredList?]) -> Bool {
  if pattern.size > path.size { return false }
  for i, name in pattern {
    if name != "*" and name != path[i] and on_path.get(i) is not some(some(_)) { return false }
  }

  true
}

// Whether the path is that of a field which the pattern names, or is below one.
pub fn matches(pattern: [Text], path: FieldPath) -> Bool {
  claim result == covers(pattern, path)

  if pattern.size > path.size { return false }
  for i, name in pattern {
    if name != "*" and name != path[i] { return false }
  }

  true
}

pub spec fn is_sensitive(path: FieldPath, patterns: [Pattern], lists: DeclaredLists) -> Bool {
  any pattern in patterns {
    any depth in 0..=path.size { masks_at(pattern, path, depth, lists) }
  }
}

// Whether a mark masks the field that's named by the start of a path. It has to name that field, or
// cover its keys or name a whole item if it's a declared list. In a declared list, any name counts
// as "*".
spec fn masks_at(mark: Pattern, path: FieldPath, depth: Int, lists: DeclaredLists) -> Bool {
  0 <= depth <= min(mark.size, path.size)
    and (every i in 0..depth {
      mark[i] == "*" or mark[i] == path[i] or lists.at(path[..i]) is not none
    })
    and (depth == mark.size
      or (lists.at(path[..depth]) is some(list) and masks_whole(mark[depth..], list, lists)))
}

// `rest` is the part of a mark that's below the list.
spec fn masks_whole(rest: [Text], list: DeclaredList, lists: DeclaredLists) -> Bool {
  (rest.size == 1 and (list.was_in_force() or rest[0] != "*"))
    or (rest.size == 2
      and lists.key_names.get(list.declaration) is some(key)
      and (rest[1] == "*" or rest[1] == key))
}

pub spec fn covers(pattern: [Text], path: [Text]) -> Bool {
  pattern.size <= path.size
    and every i in 0..pattern.size { pattern[i] == "*" or pattern[i] == path[i] }
}
