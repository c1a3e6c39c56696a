import json
import ./comparing
import ./entries { Cause, Gap, Record, Visible }
import ./fields { fields_of }
import ./lists { Declaration }
import ./pointers { parsed }
import ./replies

pub fn masked_between(
  before: Str,
  after: Str,
  marks: [Str],
  declarations: [Declaration] = [],
) -> Masked {
  compared = comparing.compare(fields_of(before), fields_of(after), declarations)
  mask(compared.changes, marks.map(mark => parsed(mark)), EverDeclared { in_force: compared.lists })
}

test "a sensitive field looks the same whatever it held, or even if it wasn't there" {
  secret = each(`"pin":1,`, `"pin":{"x":1,"y":[2,3]},`, `"pin":null,`, "")
  (one, other) = ("\{{secret}\"name\":1}", `{"pin":0,"name":2}`)
  for left in [masked_between(one, other, ["/pin"]), masked_between(other, one, ["/pin"])] {
    expect left.masked == [["pin"]]
    expect left.changes.map(change => pointers.format(change.path)) == ["/name"]
  }
}

test "a star stands for any one name or index" {
  cards = `{"cards":[{"kind":"visa","number":"4111"},{"number":"5500"}]}`
  left = masked_between(`{"cards":[]}`, cards, ["/cards/*/number"])
  expect left.masked.map(pointers.format) == ["/cards/0/number", "/cards/1/number"]
  expect left.changes.map(change => pointers.format(change.path))
    == ["/cards/0", "/cards/0/kind", "/cards/1"]
}

test "the outermost sensitive field is the one that's named" {
  marks = each(["/a/b", "/a"], ["/a", "/a/b"])
  expect masked_between(`{"a":{"b":1}}`, `{"a":{"b":2}}`, marks).masked == [["a"]]

  whole = masked_between(`{"a":1}`, `{"b":1}`, [""])
  expect whole.changes.is_empty() and whole.masked.map(pointers.format) == [""]
}

test "a pattern matches whole names" {
  expect masked_between(`{}`, `{"pins":1,"pi":1,"x":{"pin":1}}`, ["/pin"]).masked.is_empty()
}

test "a mark that would now be refused still masks its own field, if it's already stored" {
  left = masked_between(`{}`, `{"a":{"":1,"b":1},"pin":1,"pin*":1}`, ["/a/", "/pin*"])
  expect left.masked.map(pointers.format) == ["/a/", "/pin*"]
}

// The proofs begin with a record's fields and end with what's masked. This goes from JSON to JSON.
fn reply_about(before: Str, after: Str, mark: Str) -> Text {
  Masked { changes, masked, keyed } = masked_between(before, after, [mark])
  (at, record) = (Moment.epoch(), Record { type: "settings", id: "main" })
  cause: Cause = :gap(Gap { previous: 1, since: at })
  json.encode(replies.entry(Visible { id: 2, at, record, cause, changes, masked, keyed }))
}

test "a reply is the same whatever JSON a sensitive field holds" (a: json.Sample, b: json.Sample) {
  (before, after) = (a.tree().json(), b.tree().json())
  is_changed = json.normalize(before) != json.normalize(after)
  for (mark, start, end) in [
    ("/pin", `{"pin":`, "}"),
    ("/a~1b/~0", `{"a/b":{"~":`, "}}"),
    ("/login/1", `{"login":["ann",`, "]}"),
    ("/*", `{"any":`, "}"),
    ("/cards/*/number", `{"cards":[{},{"number":`, "}]}"),
    ("/*/*/*", `{"grid":[[`, "]]}"),
  ] {
    expect reply_about(start + before + end, start + after + end, mark)
      == reply_about("{start}0{end}", "{start}{if is_changed { 1 } else { 0 }}{end}", mark)
    expect reply_about("null", start + after + end, mark)
      == reply_about("null", "{start}0{end}", mark)
  }
}
