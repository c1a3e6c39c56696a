// A record's JSON as a flat set of fields, which is the form that's compared, masked and searched.
import error
import json

// The names that lead from the top of a record to one field. In a list, a name is an index.
pub type FieldPath = List<Text>

// What one field holds. An object or a list is only marked as such, and its contents are fields of
// their own. So no value has another inside it, and masking a path hides all that's below it.
pub type Value =
  | text(Text)
  | literal(Text)  // a number, true, false or null, in one spelling for each value
  | object
  | list

// Every field of a record, including the record itself at the empty path. A record that doesn't
// exist has none.
pub type Fields = Map<FieldPath, Value>

const max_fields = 10_000

// Each field repeats the names above it, so a small body could otherwise become a huge entry.
const max_bytes = 1 << 20

// Takes a JSON object, or null for a record that doesn't exist.
pub fn flatten(record: json.Node) -> Fields {
  var flattener = Flattener {}
  match record.value() {
    :null => {}
    :object(_) => flattener.add([], record)
    else => fail error.bad_request("A record must be an object or null.", code: "not_a_record")
  }

  take flattener.fields
}

type Flattener { fields: Fields = Map(), bytes: Int = 0 }

// allow(may-not-terminate): it walks a document, of which the parser reads at most 100 levels
fn Flattener.add(edit self, path: FieldPath, node: json.Node) {
  match node.value() {
    :object(members) => {
      @put(path, :object)
      for member in members { @add(child(path, member.name), member.value) }
    }
    :list(items) => {
      @put(path, :list)
      for index, item in items.list() { @add(child(path, "{index}"), item) }
    }
    :text(text) => @put(path, :text(text))
    :null | :bool(_) | :number(_) => {
      @put(path, :literal(json.normalize(node.json()) catch _ { panic("it was parsed as JSON") }))
    }
    :raw => fail error.bad_request("A record is nested too deeply.", code: "too_deep")
    :missing => panic("a member or an item has a value")
  }
}

fn Flattener.put(edit self, path: FieldPath, take value: Value) {
  @bytes += weight(path, value)
  if @fields.size == max_fields or @bytes > max_bytes {
    fail error.new(
      413,
      "A record has too many fields, or they're too long.",
      code: "record_too_large",
    )
  }

  @fields[path] = value
}

pub fn child(parent: FieldPath, name: Str) -> FieldPath {
  var path = copy parent
  path.push(name)
  path
}

// Returns the spelling that a field keeps for a number, or none if the text isn't exactly a JSON
// number.
pub fn number_literal(text: Str) -> Text? {
  if json.Number.of(text) is none { return none }
  json.normalize(text) catch _ { panic("a number is JSON") }
}

// Returns none for an object or a list.
pub fn Value.as_text(self) -> Str? {
  match self {
    :text(text) | :literal(text) => text
    :object | :list => none
  }
}

// Roughly how many bytes a field takes.
pub fn weight(path: FieldPath, value: Value?) -> Int {
  path.sum(name => name.size + 1) + (value?.as_text()?.size else 0)
}

// A field that isn't there has none for its value.
pub data Change { path: FieldPath, before: Value?, after: Value? }

// Lists the fields that differ, in the order of their paths.
pub fn differences(before: Fields, after: Fields) -> List<Change> {
  claim is_difference(result, before, after)

  altered = before.keys().filter(path => before.get(path) != after.get(path))
  added = after.keys().filter(path => not before.has(path))
  paths = in_order(altered + added)
  paths.map(path => Change { path, before: before.get(path), after: after.get(path) })
}

// Sorts paths, and drops the repeats.
pub fn in_order(take paths: List<FieldPath>) -> List<FieldPath> {
  claim every path: FieldPath { result.has(path) == (old paths).has(path) }
  claim result.strictly_sorted((a, b) => a < b)

  paths.sort()
  prove every j in 0..paths.size {
    every i in 0..j { not (paths[j] < paths[i]) }
  }

  paths.dedup()
  prove every j in 0..paths.size {
    every i in 0..j { not (paths[j] < paths[i]) }
  }

  prove every j in 1..paths.size { paths[j - 1] < paths[j] }

  paths
}

// Each change is real and has the field's true values, and no field that differs is left out.
// They're in the order of their paths, so none is listed twice.
pub spec fn is_difference(changes: [Change], before: Fields, after: Fields) -> Bool {
  (every change in changes {
    change.before == before.get(change.path)
      and change.after == after.get(change.path)
      and change.before != change.after
  })
    and (every path: FieldPath {
      if before.get(path) != after.get(path) {
        any change in changes { change.path == path }
      }
    })
    and every j in 0..changes.size {
      every i in 0..j { changes[i].path < changes[j].path }
    }
}
