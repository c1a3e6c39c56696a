// The lists whose items are followed by key, and not by position.
import ./fields { Change, FieldPath }
import ./masking
import ./patterns { Pattern }

// The most names that a declared list's path can have.
pub const max_depth = 10

// `key` names the member that identifies an item. Without it, each item is its own key.
pub data Declaration { field: Pattern, key: Text? }

pub fn Declaration.fits(self, list: FieldPath) -> Bool {
  @field.size == list.size and patterns.matches(@field, list)
}

// Whether a path is below one that a declaration names. No other field can be renamed by a key.
pub spec fn is_below_any(path: [Text], declarations: [Declaration]) -> Bool {
  any declared in declarations {
    declared.field.size < path.size and patterns.covers(declared.field, path)
  }
}

// What an entry remembers of the declared lists that its changes are in, or are to. Masking needs
// that for good, though the declarations may change.
pub data DeclaredLists {
  by_path: Map<FieldPath, DeclaredList> = Map(),

  // The `key` of each of their declarations that has one. It may be long, so it's only kept once.
  key_names: Map<Int, Text> = Map(),
}

// `declaration` is a position among those of the time. `shows_keys` says whether a change's path
// has one of the list's keys, so it's false if the list went by index.
pub data DeclaredList { declaration: Int, shows_keys: Bool }

// Stands for a list that wasn't declared when its entry was recorded, but was before or has been
// since. It went by index, and has no key's name. No entry is saved with one.
const at_another_time = DeclaredList { declaration: -1, shows_keys: false }

pub fn DeclaredList.was_in_force(self) -> Bool { self != at_another_time }

pub fn DeclaredLists.at(self, path: [Text]) -> DeclaredList? {
  if path.size > max_depth { return none }
  try @by_path.get(path)
}

// Returns the list, if any, at each depth of a path. It stops where there can be no more.
pub fn DeclaredLists.along(self, path: [Text]) -> List<DeclaredList?> {
  claim @are_along(result, path)

  if @by_path.is_empty() { return [] }
  List.filled_by(min(path.size, max_depth) + 1, depth => @at(path[..depth]))
}

pub spec fn DeclaredLists.are_along(self, found: [DeclaredList?], path: [Text]) -> Bool {
  found.size <= path.size + 1 and every depth in 0..=path.size {
    @at(path[..depth]) == if depth < found.size { found[depth] } else { none }
  }
}

// Adds the other lists that an entry's changes are in, or are to, and that have ever been declared.
// `declared` has the fields of those declarations.
pub fn DeclaredLists.with_ever_declared(
  self,
  changes: [Change],
  declared: [Pattern],
) -> DeclaredLists {
  claim result.extends(self)
  claim every path: FieldPath { result.shows_keys_of(path) == @shows_keys_of(path) }
  claim every field in declared { result.has_lists_named(field, changes) }

  var lists = copy self

  // The outer lists go first, since they decide which declarations fit the inner ones.
  for depth in 1..max_depth + 1 {
    invariant every field in declared {
      field.size >= depth or lists.has_lists_named(field, changes)
    }

    if not declared.any(field => field.size == depth) { continue }
    found = possible_lists(changes, depth)
    spec outer = lists
    for done, path in found {
      invariant lists.extends(outer)
      invariant every i in 0..done {
        every field in declared {
          if field.size == depth and patterns.covers(field, found[i]) {
            lists.by_path.has(found[i])
          }
        }
      }

      if not lists.by_path.has(path) and lists.any_fits(declared, path) {
        lists.by_path[path] = at_another_time
      }
    }
  }

  lists
}

// Returns the fields at this depth that the changes are in or are to, and that may be lists.
fn possible_lists(changes: [Change], depth: Size) -> List<FieldPath> {
  claim every path in result { path.size == depth }
  claim every change in changes {
    change.path.size < depth
      or result.has(change.path[..depth])
      or rules_out_list(change, depth, changes)
  }

  var found = List<FieldPath>()
  runs = changes.chunks_by(change => change.path.first_items(depth))
  prove every change in changes {
    any run in runs { run.has(change) }
  }

  prove every run in runs {
    every change in run {
      changes.has(change) and change.path.first_items(depth) == run[0].path.first_items(depth)
    }
  }

  for done, inside in runs {
    invariant every i in 0..done {
      every change in runs[i] {
        change.path.size < depth
          or found.has(change.path[..depth])
          or rules_out_list(change, depth, changes)
      }
    }

    if may_be_list(inside, depth) { found.push(copy inside[0].path[..depth]) }
  }

  found
}

// Takes an entry's changes to one field and below it. They only say what the field is if it changed
// itself. Otherwise, it may be a list unless it has a name that no index has.
fn may_be_list(inside: [Change], depth: Size) -> Bool {
  inside.any(change => change.path.size == depth and is_to_list(change))
    or inside.all(change => change.path.get(depth) is some(name) and is_index(name))
}

fn is_to_list(change: Change) -> Bool {
  change.before is some(:list) or change.after is some(:list)
}

// Whether it has each list that the field names, and that the changes are in or are to. That
// includes an object that they don't tell from a list.
pub spec fn DeclaredLists.has_lists_named(self, field: Pattern, changes: [Change]) -> Bool {
  every change in changes {
    if 1 <= field.size <= max_depth and patterns.covers(field, change.path) {
      @by_path.has(change.path[..field.size]) or rules_out_list(change, field.size, changes)
    }
  }
}

// Whether the entry shows that the field at this depth of a change's path is something else.
spec fn rules_out_list(change: Change, depth: Int, changes: [Change]) -> Bool {
  0 <= depth <= change.path.size
    and not (change.path.size == depth and is_to_list(change))
    and any other in changes {
      change.path[..depth].is_prefix_of(other.path)
        and not (other.path.size > depth and is_index(other.path[depth]))
    }
}

fn is_index(name: Str) -> Bool {
  name == "0" or (name.to_u64() is not none and name[0] != '0')
}

// An item may have its key in a declaration and its index in a path, or the reverse. So in a list
// that's noted here, any name that a declaration has in an item's place counts as "*".
fn DeclaredLists.any_fits(self, declared: [Pattern], list: [Text]) -> Bool {
  on_path = @along(list)
  declared.any(field => field.size == list.size and masking.leads_to(field, list, on_path))
}

pub spec fn DeclaredLists.extends(self, other: DeclaredLists) -> Bool {
  identical(@key_names, other.key_names) and every path: FieldPath {
    if other.by_path.has(path) { @by_path.get(path) == other.by_path.get(path) }
  }
}

// Whether a field holds the key of an item of this declared list.
pub spec fn DeclaredLists.is_key_field(self, field: FieldPath, list: FieldPath) -> Bool {
  @at(list) is some(declared)
    and declared.was_in_force()
    and list.is_prefix_of(field)
    and match @key_names.get(declared.declaration) {
      some(name) => field.size == list.size + 2 and field[list.size + 1] == name
      none => field.size == list.size + 1
    }
}

pub fn DeclaredLists.shows_keys_of(self, path: FieldPath) -> Bool {
  @by_path.get(path) is some(list) and list.shows_keys
}
