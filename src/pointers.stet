// Callers name a field by a JSON Pointer (RFC 6901), such as /mail/to/0.
import ./fields { FieldPath }

pub fn format(path: FieldPath) -> Text {
  var pointer = ""
  for name in path { pointer.add("/{name.replace("~", "~0").replace("/", "~1")}") }
  pointer
}

expect format([]) == ""
expect format(["mail", "", "a/b~1"]) == "/mail//a~1b~01"
