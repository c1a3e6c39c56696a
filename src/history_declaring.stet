// Keeps a type's declarations, and remembers those that have been removed.
part of history

// Replaces a type's declarations.
pub fn History.declare(edit self, record_type: Str, take declarations: List<Declaration>) {
  claim @remembers_lists_of(old self)

  in_force = Set.of(declarations.map(list => list.field))
  former = Set.of(@declared_fields(record_type)).difference(in_force)
  @former_lists.put(record_type, former.keys())
  @declarations.put(record_type, declarations)
}

// Returns the field of every declaration that the type has, or has had.
fn History.declared_fields(self, record_type: Str) -> List<Pattern> {
  claim every field: Pattern { result.has(field) == @has_declared(record_type, field) }

  var all = @declarations.read(record_type, in_force => in_force.map(list => list.field)) else []
  all.append(@former_lists.get(record_type) else [])
  all
}

spec fn History.has_declared(self, record_type: Str, field: Pattern) -> Bool {
  (@former_lists.row(record_type) else []).has(field)
    or (@declarations.row(record_type) else []).any(list => list.field == field)
}

// `State.rules` requires this of every change.
pub spec fn History.remembers_lists_of(self, before: History) -> Bool {
  every record_type: Text {
    every field: Pattern {
      if before.has_declared(record_type, field) { @has_declared(record_type, field) }
    }
  }
}
