import json
import ./comparing { declared }
import ./entries { Cause, Gap, Record, Visible }
import ./fields { fields_of }
import ./lists { Declaration }
import ./pointers { parsed }
import ./replies

fn masked_between(
  before: Str,
  after: Str,
  patterns: [Str],
  declarations: [Declaration] = [],
) -> Masked {
  compared = comparing.compare(fields_of(before), fields_of(after), declarations)
  mask(compared.changes, patterns.map(pattern => parsed(pattern)), compared.lists)
}

test "a sensitive field looks the same whatever it held, or even if it wasn't there" {
  secret = each(`"pin":1,`, `"pin":{"x":1,"y":[2,3]},`, `"pin":null,`, "")
  (one, other) = ("\{{secret}\"name\":1}", `{"pin":0,"name":2}`)
  for left in [masked_between(one, other, ["/pin"]), masked_between(other, one, ["/pin"])] {
    expect left.masked == [["pin"]]
    expect left.changes.map(change => pointers.format(change.path)) == ["/name"]
  }
}

test "a star stands for any one name or index" {
  cards = `{"cards":[{"kind":"visa","number":"4111"},{"number":"5500"}]}`
  left = masked_between(`{"cards":[]}`, cards, ["/cards/*/number"])
  expect left.masked.map(pointers.format) == ["/cards/0/number", "/cards/1/number"]
  expect left.changes.map(change => pointers.format(change.path))
    == ["/cards/0", "/cards/0/kind", "/cards/1"]
}

test "the outermost sensitive field is the one that's named" {
  patterns = each(["/a/b", "/a"], ["/a", "/a/b"])
  expect masked_between(`{"a":{"b":1}}`, `{"a":{"b":2}}`, patterns).masked == [["a"]]

  whole = masked_between(`{"a":1}`, `{"b":1}`, [""])
  expect whole.changes.is_empty() and whole.masked.map(pointers.format) == [""]
}

test "a pattern matches whole names" {
  expect masked_between(`{}`, `{"pins":1,"pi":1,"x":{"pin":1}}`, ["/pin"]).masked.is_empty()
}

test "a mark that would now be refused still masks its own field, if it's already stored" {
  left = masked_between(`{}`, `{"a":{"":1,"b":1},"pin":1,"pin*":1}`, ["/a/", "/pin*"])
  expect left.masked.map(pointers.format) == ["/a/", "/pin*"]
}

// The proofs begin with a record's fields and end with what's masked. This goes from JSON to JSON.
fn reply_about(before: Str, after: Str, pattern: Str) -> Text {
  Masked { changes, masked, keyed } = masked_between(before, after, [pattern])
  (at, record) = (Moment.epoch(), Record { type: "settings", id: "main" })
  cause: Cause = :gap(Gap { previous: 1, since: at })
  json.encode(replies.entry(Visible { id: 2, at, record, cause, changes, masked, keyed }))
}

test "a reply is the same whatever JSON a sensitive field holds" (a: json.Sample, b: json.Sample) {
  (before, after) = (a.tree().json(), b.tree().json())
  is_changed = json.normalize(before) != json.normalize(after)
  for (pattern, start, end) in [
    ("/pin", `{"pin":`, "}"),
    ("/a~1b/~0", `{"a/b":{"~":`, "}}"),
    ("/login/1", `{"login":["ann",`, "]}"),
    ("/*", `{"any":`, "}"),
    ("/cards/*/number", `{"cards":[{},{"number":`, "}]}"),
    ("/*/*/*", `{"grid":[[`, "]]}"),
  ] {
    expect reply_about(start + before + end, start + after + end, pattern)
      == reply_about("{start}0{end}", "{start}{if is_changed { 1 } else { 0 }}{end}", pattern)
    expect reply_about("null", start + after + end, pattern)
      == reply_about("null", "{start}0{end}", pattern)
  }
}

// A team that's in two lists, of which one isn't declared, gets another lead and loses a tag.
fn team_edit(mark: Str) -> Masked {
  (before, after) = (`[{"id":7,"lead":"a","tags":["x"]}]`, `[{"id":7,"lead":"b","tags":[]}]`)
  masked_between(
    "\{\"plain\":{before},\"teams\":{before}}",
    "\{\"plain\":{after},\"teams\":{after}}",
    [mark],
    [declared("/teams", "id"), declared("/teams/*/tags")],
  )
}

test "a mark on one item of a declared list is on all of them, but not on another list's" {
  left = team_edit(each("/teams/0/lead", "/teams/7/lead", "/teams/nobody/lead", "/*/1/lead"))
  expect left.masked.map(pointers.format) == ["/teams/7/lead"]
  expect left.keyed.map(pointers.format) == ["/teams", "/teams/7/tags"]
}

test "a mark that covers a declared list's keys is as good as one on the list" {
  for mark in ["/teams/*", "/teams/3", "/teams/*/id", "/teams/0/*", "/*/1/id"] {
    expect team_edit(mark) == team_edit("/teams") and team_edit(mark).keyed.is_empty()
  }

  inner = team_edit("/teams/0/tags/1")
  expect inner == team_edit("/teams/*/tags") and inner.keyed == [["teams"]]
}

test "a mark below a key doesn't cover it" {
  expect team_edit(each("/teams/*/id/x", "/teams/*/tags/*/*", "/teams/*/ids")).masked.is_empty()
}

test "a list whose keys are masked doesn't show that it appeared, even if it's empty" {
  left = masked_between(
    `{}`,
    each(`{"ips":[]}`, `{"ips":["p"]}`, `{"ips":[{}]}`),
    ["/ips/*"],
    [declared("/ips")],
  )
  expect left == Masked { changes: [], masked: [["ips"]], keyed: [] }
}

// Lists what's masked in an entry that was recorded while `list` wasn't declared.
fn masked_at_another_time(before: Str, after: Str, mark: Str, list: Str) -> List<Text> {
  changes = fields.differences(fields_of(before), fields_of(after))
  lists = DeclaredLists {}.with_ever_declared(changes, [parsed(list)])
  mask(changes, [parsed(mark)], lists).masked.map(pointers.format)
}

fn pins(names: [Str], pin: Int) -> Text {
  `{"l":{` + names.map(name => "\"{name}\":\{\"pin\":{pin}}").join(",") + "}}"
}

test "an object in a declared list's place is masked like it, unless the entry shows what it is" {
  for numbered in ["0", "10"] {
    expect masked_at_another_time(pins([numbered], 1), pins([numbered], 2), "/l/a/pin", "/l")
      == ["/l/{numbered}/pin"]
    expect masked_at_another_time("null", pins([numbered], 2), "/l/a/pin", "/l").is_empty()
  }

  names = ["0", each("b", "01", "-1", "+1", "1.5", "")]
  expect masked_at_another_time(pins(names, 1), pins(names, 2), "/l/a/pin", "/l").is_empty()
}

test "a list that wasn't declared at the time is masked whole by a mark on an item, but not a star" {
  (before, after) = (`{"ips":["p","q"]}`, `{"ips":["p","r"]}`)
  expect masked_at_another_time(before, after, each("/ips/0", "/ips/p"), "/ips") == ["/ips"]
  expect masked_at_another_time(before, after, "/ips/*", "/ips") == ["/ips/1"]
}

test "a key that's a star doesn't spread its masked list to other items" {
  after = `{"l":[{"id":"*","tags":["x"]},{"id":"a","tags":"none"}]}`
  left = masked_between(`{}`, after, ["/l/*/tags/*"], [declared("/l", "id"), declared("/l/*/tags")])
  expect left.masked.map(pointers.format) == ["/l/*/tags"]
}
