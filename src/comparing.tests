import ./fields { fields_of }
import ./pointers { parsed }

pub fn declared(field: Str, key: Str? = none) -> Declaration {
  Declaration { field: parsed(field), key }
}

fn changed(before: Str, after: Str, declarations: [Declaration]) -> List<Text> {
  compare(fields_of(before), fields_of(after), declarations).changes
    .map(change => pointers.format(change.path))
}

// The path of an item that's added to an empty list.
fn path_of(item: Str, key: Str? = none) -> Text {
  changed(`{"l":[]}`, `{"l":[` + item + "]}", [declared("/l", key)])[0]
}

test "a key is a text or a number of 1 to 256 bytes" {
  longest = "é".repeat(127) + "/~"
  for (key, name) in [
    (json.quote(longest), "é".repeat(127) + "~1~0"),
    (copy `"true"`, copy "true"),
    (copy "-1.50", copy "-1.5"),
    ("1" + "0".repeat(300), copy "1e+300"),
  ] {
    expect path_of(key) == "/l/{name}" and path_of(`{"id":` + key + "}", "id") == "/l/{name}"
  }

  unusable: List<Text> = [
    json.quote("{longest}x"),
    "1".repeat(257),
    `""`,
    "true",
    "null",
    "[]",
    `{}`,
  ]
  for key in unusable {
    expect path_of(key) == "/l/0" and path_of(`{"id":` + key + "}", "id") == "/l/0"
  }
}

test "`key` is the literal name of an object's member" {
  expect path_of(`{"0":"a"}`, "0") == "/l/a" and path_of(`["a"]`, "0") == "/l/0"
  expect path_of(`{"*":"a"}`, "*") == "/l/a" and path_of(`{"id":"a"}`, "*") == "/l/0"
  expect path_of(`{"x/y":"a"}`, "x/y") == "/l/a" and path_of(`{"x":{"y":"a"}}`, "x/y") == "/l/0"
  expect path_of(`"a"`, "id") == "/l/0"
}

test "a number and its text name the same item, and another name is another item" {
  by_id = [declared("/l", "id")]
  expect changed(`{"l":[{"id":7}]}`, `{"l":[{"id":"7"}]}`, by_id) == ["/l/7/id"]
  expect changed(`{"l":[{"id":7}]}`, `{"l":[{"id":8}]}`, by_id)
    == ["/l/7", "/l/7/id", "/l/8", "/l/8/id"]
  expect changed(`{"l":[7]}`, `{"l":[7,"7"]}`, [declared("/l")]) == ["/l/1"]
}

test "the first declaration that fits wins, even if its keys are unusable" {
  (before, after) = (`{"l":[{"a":"x","b":"y","n":1}]}`, `{"l":[{"a":"x","b":"y","n":2}]}`)
  expect changed(before, after, [declared("/*", "a"), declared("/l", "b")]) == ["/l/x/n"]
  expect changed(before, after, [declared(""), declared("/l", "b"), declared("/*", "a")])
    == ["/l/y/n"]
  expect changed(before, after, [declared("/l"), declared("/l", "b")]) == ["/l/0/n"]
}

test "an inner list is declared by the name that its item has in the entry" {
  before = `{"l":[{"id":7,"tags":["x","y"]},{"id":0,"tags":["x","y"]}]}`
  after = `{"l":[{"id":0,"tags":["y"]},{"id":7,"tags":["y"]}]}`
  expect changed(before, after, [declared("/l/7/tags"), declared("/l", "id")])
    == ["/l/0/tags/0", "/l/0/tags/1", "/l/7/tags/x"]
}

test "a list with an unusable key goes by index, but not those around it or in it" {
  nested = [declared("/l", "id"), declared("/l/*/tags")]
  expect changed(`{"l":[{"tags":["x","y"]}]}`, `{"l":[{"tags":["y"]}]}`, nested) == ["/l/0/tags/x"]
  expect changed(`{"l":[{"id":7,"tags":["y","y"]}]}`, `{"l":[{"id":7,"tags":["y"]}]}`, nested)
    == ["/l/7/tags/1"]
}

test "a list can be declared ten names down" {
  (start, end) = (`{"a":`.repeat(10), "}".repeat(10))
  expect changed(start + "[8,9]" + end, start + "[9]" + end, [declared("/*".repeat(10))])
    == ["/a".repeat(10) + "/8"]
}

test "a declaration has no effect where neither version has a list" {
  (before, after) =
    (fields_of(`{"l":{"0":"x"}}`), fields_of(each(`{"l":{"0":"y"}}`, `{"l":1}`, "null")))
  expect compare(before, after, [declared("/l")]) == compare(before, after, [])
}
