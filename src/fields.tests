pub fn fields_of(source: Str) -> Fields { flatten(json.parse(source).root()) }

fn shown(value: Value?) -> Text {
  match value {
    none => "-"
    some(:text(text)) => "'{text}'"
    some(:literal(literal)) => literal
    some(:object) => "object"
    some(:list) => "list"
  }
}

fn changed(before: Str, after: Str) -> List<Text> {
  differences(fields_of(before), fields_of(after))
    .map(change => "{change.path.join(".")}: {shown(change.before)} to {shown(change.after)}")
}

test "only the nested fields that differ are listed, in order" {
  before = `{"plan":"free","mail":{"to":["a","b"],"daily":true},"old":1}`
  after = `{"new":null,"mail":{"daily":false,"to":["a"]},"plan":"free"}`
  expect changed(before, after)
    == ["mail.daily: true to false", "mail.to.1: 'b' to -", "new: - to null", "old: 1 to -"]
}

test "spelling and the order of members make no difference" {
  expect changed(`{"a":1.0,"b":"\u00e9","c":1e2}`, `{"c":100,"b":"é","a":1}`).is_empty()
}

test "values that only look alike do differ" {
  expect changed(`{"a":1}`, `{"a":"1"}`) == ["a: 1 to '1'"]
  expect changed(`{"a":9007199254740992}`, `{"a":9007199254740993}`).size == 1
  expect changed(`{"a":["x"]}`, `{"a":{"0":"x"}}`) == ["a: list to object"]
  expect changed(`{"a.b":1,"a":{}}`, `{"a":{"b":1}}`).size == 2
}

test "an empty object or list is a field" {
  expect changed(`{}`, `{"read":{},"tags":[]}`) == ["read: - to object", "tags: - to list"]
}

test "creating or deleting a record changes the record itself" {
  expect changed("null", `{"a":1}`) == [": - to object", "a: - to 1"]
  expect changed(`{}`, "null") == [": object to -"]
}

test "a record is an object or null" {
  expect fields_of(each("[]", "1", `"a"`, "true")) fails error.Error { status: 400, .. }
}

fn list_of_zeros(name: Str, size: Size) -> Text {
  json.object().put(name, List.filled(size, 0)).finish()
}

test "a record that's too large or too deep is refused" {
  expect fields_of(list_of_zeros("a", 9_998)).size == 10_000
  expect fields_of(list_of_zeros("a", 9_999)) fails error.Error { status: 413, .. }
  expect fields_of(list_of_zeros("a".repeat(2_000), 600)) fails error.Error { status: 413, .. }

  deep = `{"a":` + "[".repeat(200) + "]".repeat(200) + "}"
  expect fields_of(deep) fails error.Error { status: 400, .. }
}

test "two records have no differences just when their JSON has the same value" (
  a: json.Sample,
  b: json.Sample,
) {
  (before, after) = (`{"x":` + a.tree().json() + "}", `{"x":` + b.tree().json() + "}")
  expect changed(before, after).is_empty() == (json.normalize(before) == json.normalize(after))
  expect changed(before, json.normalize(before)).is_empty()
}

test "a number of any size is kept exactly" {
  expect changed(`{"a":1e99999999999999999999}`, `{"a":10e99999999999999999998}`).is_empty()
  expect changed(`{"a":1e99999999999999999999}`, `{"a":1e99999999999999999998}`).size == 1
}
