// What a search asks for. A filter is only ever tested against what its reader may see.
import error
import unicode
import server/http
import ./entries { Cause, Kind, Visible }
import ./fields { Change, FieldPath, Value }
import ./names { Label, Slug }
import ./patterns { Pattern }
import ./pointers

// An entry has to meet every condition that's given.
pub data Conditions {
  kind: Kind? = none,
  actor: Label? = none,
  action: Label? = none,
  correlation: Label? = none,
  group: Int? = none,
  record_type: Slug? = none,
  record_id: Label? = none,
  from: Moment? = none,   // inclusive
  until: Moment? = none,  // exclusive

  // A single change has to meet all three of these.
  field: Text? = none,
  value: Text? = none,
  contains: Text? = none,
}

// An empty `value` asks for the empty text, and an empty `actor` is refused. Neither is ignored.
pub Conditions is http.Query { null_is_none = false }

// Conditions, with what can be worked out once for a whole search.
pub type Filter {
  pub readonly wanted: Conditions,
  field: Pattern?,
  number: Text?,  // `value` as a field would spell it, if it's a number
  folded_part: Text?,
}

pub fn Filter.new(wanted: Conditions) -> Filter {
  claim succeeds == (if wanted.field is some(field) { pointers.parse(field) is not none })
  claim if succeeds {
    result.wanted == wanted
      and result.field == (if wanted.field is some(field) { pointers.parse(field) } else { none })
      and result.number
        == (if wanted.value is some(value) { fields.number_literal(value) } else { none })
      and result.folded_part == wanted.contains.map(part => unicode.fold_full(part))
  }

  Filter {
    wanted,
    field: wanted.field.map(field => {
      error.check_field("field", pointers.parse(field), "must be a JSON Pointer, such as /a/b")
    }),
    number: if wanted.value is some(value) { fields.number_literal(value) } else { none },
    folded_part: wanted.contains.map(part => unicode.fold_full(part)),
  }
}

pub fn Filter.matches(self, entry: Visible) -> Bool {
  claim result == @is_met_by(entry)

  action = entry.cause.as_action()
  (@wanted.kind is none or @wanted.kind == entry.cause.kind())
    and (@wanted.actor is none or @wanted.actor == action?.actor)
    and (@wanted.action is none or @wanted.action == action?.name)
    and (@wanted.correlation is none or @wanted.correlation == action?.correlation)
    and (@wanted.group is none or @wanted.group == action?.group)
    and (@wanted.record_type is none or @wanted.record_type == entry.record.type)
    and (@wanted.record_id is none or @wanted.record_id == entry.record.id)
    and entry.at >= (@wanted.from else entry.at)
    and not (@wanted.until is some(until) and entry.at >= until)
    and @matches_changes(entry)
}

fn Filter.matches_changes(self, entry: Visible) -> Bool {
  if @wanted.value is not none or @folded_part is not none {
    return entry.changes.any(change => @matches_field(change) and @matches_either_value(change))
  }

  field = @field else return true

  // Anything inside a masked field may have changed, so a search for it finds the entry.
  entry.changes.any(change => @matches_field(change))
    or entry.masked.any(masked => patterns.matches(field.first_items(masked.size), masked))
}

fn Filter.matches_field(self, change: Change) -> Bool {
  patterns.matches(@field else return true, change.path)
}

fn Filter.matches_either_value(self, change: Change) -> Bool {
  @matches_value(change.before) or @matches_value(change.after)
}

fn Filter.matches_value(self, value: Value?) -> Bool {
  text = value?.as_text() else return false
  is_the_number = value is some(:literal(_)) and @number == text
  if @wanted.value is some(wanted) and text != wanted and not is_the_number { return false }
  unicode.fold_full(text).contains(@folded_part else return true)
}

// What the conditions mean. The claims about pages and counts are written in terms of this.
pub spec fn Filter.is_met_by(self, entry: Visible) -> Bool {
  @allows_cause(entry.cause)
    and is_allowed(@wanted.record_type, entry.record.type)
    and is_allowed(@wanted.record_id, entry.record.id)
    and @allows_time(entry.at)
    and @allows_changes(entry.changes, entry.masked)
}

pub spec fn Filter.allows_time(self, at: Moment) -> Bool {
  (if @wanted.from is some(from) { from <= at })
    and (if @wanted.until is some(until) { at < until })
}

spec fn is_allowed(wanted: Str?, found: Str) -> Bool { wanted is none or wanted == found }

// A search for an actor or an action never finds a gap.
spec fn Filter.allows_cause(self, cause: Cause) -> Bool {
  Conditions { kind, actor, action, correlation, group, .. } = @wanted
  match cause {
    :reported(done) => kind != :gap
      and is_allowed(actor, done.actor)
      and is_allowed(action, done.name)
      and (correlation is none or correlation == done.correlation)
      and (group is none or group == done.group)
    :gap(_) =>
      kind != :change and actor is none and action is none and correlation is none and group is none
  }
}

// A masked field can be found by its name, but meets no condition on values.
spec fn Filter.allows_changes(self, changes: [Change], masked: [FieldPath]) -> Bool {
  if @wanted.value is not none or @folded_part is not none {
    any change in changes {
      (if @field is some(field) { is_within(change.path, field) })
        and (@allows_value(change.before) or @allows_value(change.after))
    }
  } else if @field is some(field) {
    (any change in changes { is_within(change.path, field) })
      or any name in masked { agrees_with(name, field) }
  } else {
    true
  }
}

spec fn is_within(path: [Text], field: [Text]) -> Bool {
  field.size <= path.size and agrees_with(path, field)
}

// Whether they agree as far as the shorter goes. A "*" is only a wildcard in the filter's field.
spec fn agrees_with(path: [Text], field: [Text]) -> Bool {
  every i in 0..min(path.size, field.size) { field[i] == "*" or field[i] == path[i] }
}

// A text has to be spelt as it was asked for, and a number only has to have the same value.
spec fn Filter.allows_value(self, value: Value?) -> Bool {
  value is some(:text(text) | :literal(text))
    and (is_allowed(@wanted.value, text) or (@number is some(number) and value == :literal(number)))
    and if @folded_part is some(part) { unicode.fold_full(text).contains(part) }
}
