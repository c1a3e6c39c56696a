// Compares two versions of a record, and matches the items of its declared lists by key.
import json
import ./fields { Change, FieldPath, Fields, child }
import ./lists { Declaration, DeclaredList, DeclaredLists, is_below_any, max_depth }

pub data Comparison { changes: List<Change>, lists: DeclaredLists }

pub fn compare(before: Fields, after: Fields, declarations: [Declaration]) -> Comparison {
  claim if declarations.is_empty() {
    fields.is_difference(result.changes, before, after) and result.lists.by_path.is_empty()
  }

  // Each change is one, and no path comes twice.
  claim every change in result.changes { change.before != change.after }
  claim result.changes.strictly_sorted((a, b) => a.path < b.path)

  // A declaration neither hides nor alters a change outside the lists that it names.
  claim every path: FieldPath {
    if not is_below_any(path, declarations) and before.get(path) != after.get(path) {
      any change in result.changes { change.path == path }
    }
  }

  claim every change in result.changes {
    is_below_any(change.path, declarations)
      or (change.before == before.get(change.path) and change.after == after.get(change.path))
  }

  if declarations.is_empty() {
    return Comparison { changes: fields.differences(before, after), lists: DeclaredLists {} }
  }

  matching = match_items(before, after, declarations)
  changes = fields.differences(by_key(before, matching.before), by_key(after, matching.after))
  Comparison { changes, lists: matching.lists_with(changes, declarations) }
}

// The key that replaces an item's index in one version, by the item's path as it was posted.
type ItemKeys = Map<FieldPath, Text>

spec fn are_declared(keys: ItemKeys, declarations: [Declaration]) -> Bool {
  every item: FieldPath {
    if keys.has(item) { is_below_any(item, declarations) }
  }
}

// Whether a field has kept its path, or else moved within a declared list.
spec fn stays_within(posted: [Text], path: [Text], declarations: [Declaration]) -> Bool {
  path == posted or (is_below_any(posted, declarations) and is_below_any(path, declarations))
}

// `keys` has those of both versions, or none if the list goes by index.
data FoundList { declaration: Int, keys: Set<Text> }

data Matching {
  before: ItemKeys = Map(),
  after: ItemKeys = Map(),
  lists: Map<FieldPath, FoundList> = Map(),  // by their paths in the entry
}

fn match_items(before: Fields, after: Fields, declarations: [Declaration]) -> Matching {
  claim are_declared(result.before, declarations) and are_declared(result.after, declarations)

  var matching = Matching {}

  // The outer lists go first, since their keys are in the paths of the inner ones.
  for depth in 1..=max_depth {
    (was, now) = (lists_at(depth, before, matching.before), lists_at(depth, after, matching.after))
    for path in take Set.of(was.keys() + now.keys()).into_list() {
      declaration = declarations.find_where(declared => declared.fits(path)) else continue
      member = declarations[declaration].key
      var keys = Set<Text>()
      if keys_in(before, was.get(path), member) is some(old_keys)
          and keys_in(after, now.get(path), member) is some(new_keys) {
        for key, item in old_keys { matching.before[item] = key }
        for key, item in new_keys { matching.after[item] = key }
        keys = Set.of(old_keys.keys() + new_keys.keys())
      }

      matching.lists.put(path, FoundList { declaration, keys })
    }
  }

  matching
}

// Returns where each list at this depth was posted, by its path in the entry.
fn lists_at(depth: Int, version: Fields, keys: ItemKeys) -> Map<FieldPath, FieldPath> {
  claim every path, posted in result { path == path_by_key(posted, keys) }

  var found = Map<FieldPath, FieldPath>()
  for path, value in version {
    if path.size == depth and value is :list { found.put(path_by_key(path, keys), path) }
  }

  found
}

// Returns where each item of a list was posted, by its key, or none if a key is unusable. A version
// that doesn't have the list has no items.
fn keys_in(version: Fields, list: FieldPath?, member: Str?) -> Map<Text, FieldPath>? {
  claim if result is some(found) {
    every _, item in found {
      list is some(path) and path.size < item.size and path.is_prefix_of(item)
    }
  }

  var items = Map<Text, FieldPath>()
  parent = list else return items
  loop {
    item = child(parent, "{items.size}")
    if not version.has(item) { return items }
    key = try key_of(version, item, member)
    if items.has(key) { return none }
    items[key] = item
  }
}

const max_key_bytes = 256

fn key_of(version: Fields, item: FieldPath, member: Str?) -> Text? {
  // A list has no members, though its items' paths look like them.
  if member is not none and version.get(item) is not some(:object) { return none }

  value = try version.get(if member is some(name) { child(item, name) } else { copy item })
  key = try value.as_text()
  if value is :literal(_) and json.Number.of(key) is none { return none }
  if 1 <= key.size <= max_key_bytes { key } else { none }
}

fn by_key(version: Fields, keys: ItemKeys) -> Fields {
  claim every declarations: List<Declaration> {
    every path: FieldPath {
      if are_declared(keys, declarations) and not is_below_any(path, declarations) {
        result.get(path) == version.get(path)
      }
    }
  }

  var renamed: Fields = Map()
  for posted, value in version {
    invariant every declarations: List<Declaration> {
      every path: FieldPath {
        if are_declared(keys, declarations) and not is_below_any(path, declarations) {
          renamed.get(path) == if _rest.has(path) { none } else { version.get(path) }
        }
      }
    }

    renamed.put(path_by_key(posted, keys), value)
  }

  renamed
}

fn path_by_key(posted: FieldPath, keys: ItemKeys) -> FieldPath {
  claim every declarations: List<Declaration> {
    if are_declared(keys, declarations) { stays_within(posted, result, declarations) }
  }

  var path = copy posted
  for i in 0..min(posted.size, max_depth + 1) {
    invariant path == posted or any first in 0..i {
      keys.has(posted[..first + 1]) and every j in 0..first { path[j] == posted[j] }
    }

    if keys.get(posted[..i + 1]) is some(key) { path[i] = key }
  }

  path
}

// Returns the lists that these changes are in, or are to.
fn Matching.lists_with(self, changes: [Change], declarations: [Declaration]) -> DeclaredLists {
  var touched = DeclaredLists {}
  for change in changes {
    for depth in 1..=min(change.path.size, max_depth) {
      FoundList { declaration, keys } = @lists.get(change.path[..depth]) else continue
      edit list = touched.by_path.get_or_insert(change.path[..depth], DeclaredList {
        declaration,
        shows_keys: false,
      })

      if change.path.get(depth) is some(name) and keys.has(name) { list.shows_keys = true }
      if declarations[declaration].key is some(name) and not touched.key_names.has(declaration) {
        touched.key_names[declaration] = name
      }
    }
  }

  touched
}
