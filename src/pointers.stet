// Callers name a field by a JSON Pointer (RFC 6901), such as /mail/to/0.
import ./fields { FieldPath }

pub fn format(path: FieldPath) -> Text {
  var pointer = ""
  for name in path { pointer.add("/{name.replace("~", "~0").replace("/", "~1")}") }
  pointer
}

// Returns none if the text isn't a pointer.
pub fn parse(pointer: Str) -> FieldPath? {
  if pointer.is_empty() { return some([]) }
  if pointer.count("~") != pointer.count("~0") + pointer.count("~1") { return none }
  names = try pointer.strip_prefix("/")
  names.split('/').map(name => name.replace("~1", "/").replace("~0", "~"))
}

test "a path reads back from its pointer" (path: FieldPath) { expect parse(format(path)) == path }

// So a refusal can quote a pointer that has been parsed.
test "a pointer has only one spelling" (names: List<Text>) {
  pointer = names.map(name => "/{name}").join("") + each("", "/~0~1", "/~01", "/~10")
  if parse(pointer) is some(path) { expect format(path) == pointer }
}

expect parse("/mail//a~1b~01") == some(["mail", "", "a/b~1"])
expect parse(each("mail", "/a~", "/a~2", "/~~0")) is none
expect format([]) == ""
expect format(["mail", "", "a/b~1"]) == "/mail//a~1b~01"
