// The rule on marks on items. An item moves, and has its key in one entry's paths and its index in
// another's. So once a list has been declared for a type, in all of that type's entries and
// records:
// - Any name that a mark has in an item's place counts as "*" (`leads_to`).
// - A mark on a whole item masks the whole list (`hides_whole_items`).
// - So does a mark on the member that holds an item's key, if the list was declared when the entry
//   was recorded (`hides_key_member`).
import ./fields { Change, FieldPath }
import ./lists { DeclaredList, DeclaredLists, max_depth }
import ./patterns { Pattern }

// The lists of one entry that the rule applies to. This is worked out as the entry is read, and is
// never saved.
pub data EverDeclared {
  // Those that were declared when the entry was recorded.
  in_force: read DeclaredLists,

  // Those that were only declared before that, or have been since. They went by index.
  at_other_times: Set<FieldPath> = Set(),
}

pub type WhenDeclared = in_force(DeclaredList) | at_another_time

// Returns none unless the path is that of one of the lists. A search asks this about each name of
// each change, so it skips the lookups that can't succeed. A record itself is never a list.
pub fn EverDeclared.at(self, path: [Text]) -> WhenDeclared? {
  if path.is_empty() or path.size > max_depth { return none }
  if @in_force.by_path.get(path) is some(list) { return :in_force(list) }
  if @at_other_times.is_empty() or not @at_other_times.has(path) { return none }
  :at_another_time
}

// Returns the list, if any, at each depth of a path. It stops where there can be no more.
pub fn EverDeclared.along(self, path: [Text]) -> List<WhenDeclared?> {
  claim @are_along(result, path)

  if @in_force.by_path.is_empty() and @at_other_times.is_empty() { return [] }
  List.filled_by(min(path.size, max_depth) + 1, depth => @at(path[..depth]))
}

pub spec fn EverDeclared.are_along(self, found: [WhenDeclared?], path: [Text]) -> Bool {
  found.size <= path.size + 1 and every depth in 0..=path.size {
    @at(path[..depth]) == if depth < found.size { found[depth] } else { none }
  }
}

// Returns how many of a path's names lead to the outermost field that a mark masks.
pub fn masked_depth(
  mark: Pattern,
  path: FieldPath,
  on_path: [WhenDeclared?],
  lists: EverDeclared,
) -> Size? {
  proved require lists.are_along(on_path, path)

  claim if result is some(found) { masks_at(mark, path, found, lists) }
  claim every other: Int {
    if masks_at(mark, path, other, lists) { result is some(found) and found <= other }
  }

  var depth = mark.size
  if hides_whole_items(mark, on_path) { depth = mark.size - 1 }
  if hides_key_member(mark, on_path, lists) { depth = mark.size - 2 }
  if leads_to(mark[..depth], path, on_path) { depth } else { none }
}

// Like `patterns.matches`, but in the lists that are on the path, any name counts as "*".
fn leads_to(pattern: [Text], path: [Text], on_path: [WhenDeclared?]) -> Bool {
  if pattern.size > path.size { return false }
  for i, name in pattern {
    if name != "*" and name != path[i] and on_path.get(i) is not some(some(_)) { return false }
  }

  true
}

// Whether a mark ends at an item, as /ips/0 does, so that naming the masked items could give their
// keys away. The exception is /ips/* in a list that wasn't declared at the time. That masks just
// what it names, as it would if the list had never been declared.
fn hides_whole_items(mark: Pattern, on_path: [WhenDeclared?]) -> Bool {
  some(some(list)) = on_path.get(mark.size - 1) else return false
  list is :in_force(_) or mark[mark.size - 1] != "*"
}

// Whether a mark ends at the member that holds an item's key, as /members/0/email does. Every path
// inside the list would show that key.
fn hides_key_member(mark: Pattern, on_path: [WhenDeclared?], lists: EverDeclared) -> Bool {
  some(some(:in_force(list))) = on_path.get(mark.size - 2) else return false
  key = lists.in_force.key_names.get(list.declaration) else return false
  mark[mark.size - 1] == "*" or mark[mark.size - 1] == key
}

// The rule, for the claims: whether a mark masks the field that's named by the start of a path.
pub spec fn masks_at(mark: Pattern, path: FieldPath, depth: Int, lists: EverDeclared) -> Bool {
  0 <= depth <= min(mark.size, path.size)
    and (every i in 0..depth {
      mark[i] == "*" or mark[i] == path[i] or lists.at(path[..i]) is not none
    })
    and (depth == mark.size
      or (lists.at(path[..depth]) is some(list) and masks_whole(mark[depth..], list, lists)))
}

// `rest` is the part of a mark that's below the list.
spec fn masks_whole(rest: [Text], list: WhenDeclared, lists: EverDeclared) -> Bool {
  match list {
    :in_force(noted) => rest.size == 1
      or (rest.size == 2
        and lists.in_force.key_names.get(noted.declaration) is some(key)
        and (rest[1] == "*" or rest[1] == key))
    :at_another_time => rest.size == 1 and rest[0] != "*"
  }
}

// Finds the lists that an entry's changes are in, or are to, and that have ever been declared.
// `declared_fields` has the field of each of those declarations.
pub fn EverDeclared.find(
  in_force: DeclaredLists,
  changes: [Change],
  declared_fields: [Pattern],
) -> EverDeclared {
  claim identical(result.in_force, in_force)
  claim every field in declared_fields { result.has_lists_named(field, changes) }

  var lists = EverDeclared { in_force }

  // The outer lists go first, since they decide which declarations fit the inner ones.
  for depth in 1..max_depth + 1 {
    invariant every field in declared_fields {
      field.size >= depth or lists.has_lists_named(field, changes)
    }

    if not declared_fields.any(field => field.size == depth) { continue }
    found = possible_lists(changes, depth)
    spec outer = lists
    for done, path in found {
      invariant lists.extends(outer)
      invariant every i in 0..done {
        every field in declared_fields {
          if field.size == depth and patterns.covers(field, found[i]) {
            lists.at(found[i]) is not none
          }
        }
      }

      if not in_force.by_path.has(path) and lists.any_fits(declared_fields, path) {
        lists.at_other_times.add(path)
      }
    }
  }

  lists
}

// An item may have its key in a declaration and its index in a path, or the reverse. So in the
// lists that have been found, any name that a declaration has in an item's place counts as "*" too.
fn EverDeclared.any_fits(self, declared_fields: [Pattern], list: [Text]) -> Bool {
  on_path = @along(list)
  declared_fields.any(field => field.size == list.size and leads_to(field, list, on_path))
}

pub spec fn EverDeclared.extends(self, other: EverDeclared) -> Bool {
  identical(@in_force, other.in_force) and every path: FieldPath {
    if other.at_other_times.has(path) { @at_other_times.has(path) }
  }
}

// Returns the fields at this depth that the changes are in or are to, and that may be lists.
fn possible_lists(changes: [Change], depth: Size) -> List<FieldPath> {
  claim every path in result { path.size == depth }
  claim every change in changes {
    change.path.size < depth
      or result.has(change.path[..depth])
      or rules_out_list(change, depth, changes)
  }

  var found = List<FieldPath>()
  runs = changes.chunks_by(change => change.path.first_items(depth))
  prove every change in changes {
    any run in runs { run.has(change) }
  }

  prove every run in runs {
    every change in run {
      changes.has(change) and change.path.first_items(depth) == run[0].path.first_items(depth)
    }
  }

  for done, inside in runs {
    invariant every i in 0..done {
      every change in runs[i] {
        change.path.size < depth
          or found.has(change.path[..depth])
          or rules_out_list(change, depth, changes)
      }
    }

    if may_be_list(inside, depth) { found.push(copy inside[0].path[..depth]) }
  }

  found
}

// Takes an entry's changes to one field and below it. They only say what the field is if it changed
// itself. Otherwise, it may be a list unless it has a name that no index has.
fn may_be_list(inside: [Change], depth: Size) -> Bool {
  inside.any(change => change.path.size == depth and is_to_list(change))
    or inside.all(change => change.path.get(depth) is some(name) and is_index(name))
}

fn is_to_list(change: Change) -> Bool {
  change.before is some(:list) or change.after is some(:list)
}

// Whether it has each list that the field names, and that the changes are in or are to. That
// includes an object that they don't tell from a list.
pub spec fn EverDeclared.has_lists_named(self, field: Pattern, changes: [Change]) -> Bool {
  every change in changes {
    if 1 <= field.size <= max_depth and patterns.covers(field, change.path) {
      @at(change.path[..field.size]) is not none or rules_out_list(change, field.size, changes)
    }
  }
}

// Whether the entry shows that the field at this depth of a change's path is something else.
spec fn rules_out_list(change: Change, depth: Int, changes: [Change]) -> Bool {
  0 <= depth <= change.path.size
    and not (change.path.size == depth and is_to_list(change))
    and any other in changes {
      change.path[..depth].is_prefix_of(other.path)
        and not (other.path.size > depth and is_index(other.path[depth]))
    }
}

fn is_index(name: Str) -> Bool {
  name == "0" or (name.to_u64() is not none and name[0] != '0')
}
