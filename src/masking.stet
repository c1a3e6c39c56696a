// Hides the sensitive parts of an entry.
import ./fields { Change, FieldPath, Fields }

// Names a field and all that's below it, in a mark or a search. A "*" stands for any one name.
pub type Pattern = List<Text>

// What's left of some changes. Of a sensitive field, that's only the fact that it changed. The
// names below it, their number and whether it was added or removed could all give its value away.
pub data Masked { changes: List<Change>, masked: List<FieldPath> }

pub fn mask(changes: [Change], patterns: [Pattern]) -> Masked {
  // Just the changes that aren't sensitive are shown.
  claim result.changes == changes.filter(change => not is_sensitive(change.path, patterns))

  // Each of the others is named by its sensitive field.
  claim every field: FieldPath {
    result.masked.has(field)
      == changes.any(change => sensitive_field(change.path, patterns) == field)
  }

  // They're named once each and in order, so the list shows no more than which they are.
  claim result.masked.strictly_sorted((a, b) => a < b)

  Masked {
    changes: changes.filter(change => sensitive_field(change.path, patterns) is none),
    masked: fields.in_order(changes.filter_map(change => sensitive_field(change.path, patterns))),
  }
}

// Take two edits that differ only in sensitive fields, and that change the same ones. Whatever
// those fields hold, and whatever is inside them, what's left of the two is the same.
pub proof fn secrets_are_hidden(
  before: Fields,
  after: Fields,
  other_before: Fields,
  other_after: Fields,
  patterns: [Pattern],
) {
  spec one = fields.differences(before, after)
  spec other = fields.differences(other_before, other_after)

  require every path: FieldPath {
    is_sensitive(path, patterns)
      or (before.get(path) == other_before.get(path) and after.get(path) == other_after.get(path))
  }

  require every field: FieldPath {
    one.any(change => sensitive_field(change.path, patterns) == field)
      == other.any(change => sensitive_field(change.path, patterns) == field)
  }

  claim mask(one, patterns) == mask(other, patterns)

  (left, other_left) = (mask(one, patterns), mask(other, patterns))
  prove other_left.changes.strictly_sorted((a, b) => a.path < b.path)
  prove every change in left.changes { other.has(change) }
  prove every change in other_left.changes { one.has(change) }
  same_members_sorted(left.changes, other_left.changes, (a, b) => a.path < b.path)
  same_members_sorted(left.masked, other_left.masked, (a, b) => a < b)
}

// Swapping the values of sensitive fields for any others makes no difference to what's left.
pub proof fn values_are_hidden(a: [Change], b: [Change], patterns: [Pattern]) {
  require a.size == b.size
  require every i in 0..a.size {
    a[i].path == b[i].path and (a[i] == b[i] or is_sensitive(a[i].path, patterns))
  }

  claim mask(a, patterns) == mask(b, patterns)
}

// Nor does one more change inside a field that's masked already, so they can't be counted.
pub proof fn contents_are_hidden(
  start: List<Change>,
  extra: Change,
  end: List<Change>,
  patterns: [Pattern],
) {
  spec field = sensitive_field(extra.path, patterns)

  require start.size + end.size < 1 << 48
  require field is not none
  require (start + end).any(other => sensitive_field(other.path, patterns) == field)

  claim mask(start + [extra] + end, patterns) == mask(start + end, patterns)

  same_members_sorted(
    mask(start + [extra] + end, patterns).masked,
    mask(start + end, patterns).masked,
    (a, b) => a < b,
  )
}

// Returns the outermost sensitive field that this path is in, if there is one.
pub fn sensitive_field(path: FieldPath, patterns: [Pattern]) -> FieldPath? {
  claim (result is not none) == is_sensitive(path, patterns)

  // It gives away none of the names that are below a sensitive field.
  claim if result is some(field) {
    is_sensitive(field, patterns)
      and field.size <= path.size
      and field == path[..field.size]
      and every pattern in patterns {
        if covers(pattern, path) { field.size <= pattern.size }
      }
  }

  var depth: Size? = none
  for pattern in patterns {
    if matches(pattern, path) { depth = min(depth else pattern.size, pattern.size) }
  }

  copy path[..try depth]
}

// Whether the path is that of a field which the pattern names, or is below one.
pub fn matches(pattern: [Text], path: FieldPath) -> Bool {
  claim result == covers(pattern, path)

  if pattern.size > path.size { return false }
  for i, name in pattern {
    if name != "*" and name != path[i] { return false }
  }

  true
}

pub spec fn is_sensitive(path: [Text], patterns: [Pattern]) -> Bool {
  any pattern in patterns { covers(pattern, path) }
}

spec fn covers(pattern: [Text], path: [Text]) -> Bool {
  pattern.size <= path.size
    and every i in 0..pattern.size { pattern[i] == "*" or pattern[i] == path[i] }
}
