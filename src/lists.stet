// The lists whose items are followed by key, and not by position.
import ./fields { FieldPath }
import ./patterns { Pattern }

// The most names that a declared list's path can have.
pub const max_depth = 10

// `key` names the member that identifies an item. Without it, each item is its own key.
pub data Declaration { field: Pattern, key: Text? }

pub fn Declaration.fits(self, list: FieldPath) -> Bool {
  @field.size == list.size and patterns.matches(@field, list)
}

// Whether a path is below one that a declaration names. No other field can be renamed by a key.
pub spec fn is_below_any(path: [Text], declarations: [Declaration]) -> Bool {
  any declared in declarations {
    declared.field.size < path.size and patterns.covers(declared.field, path)
  }
}

// What an entry remembers of the lists that its changes are in, or are to, and that were declared
// when it was recorded. Masking needs that for good, though the declarations may change.
pub data DeclaredLists {
  by_path: Map<FieldPath, DeclaredList> = Map(),

  // The `key` of each of their declarations that has one. It may be long, so it's only kept once.
  key_names: Map<Int, Text> = Map(),
}

// `declaration` is a position among those of the time. `shows_keys` says whether a change's path
// has one of the list's keys, so it's false if the list went by index.
pub data DeclaredList { declaration: Int, shows_keys: Bool }

pub fn DeclaredLists.shows_keys_of(self, path: FieldPath) -> Bool {
  @by_path.get(path) is some(list) and list.shows_keys
}
