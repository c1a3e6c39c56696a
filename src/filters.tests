import ./entries { Action, Gap, Record }
import ./fields { fields_of }
import ./item_marks { EverDeclared }
import ./lists { DeclaredLists }
import ./masking

fn at(seconds: u8) -> Moment { Moment.from_seconds(seconds) }

// Ann changes a plan and two mail settings, and a card that's masked.
fn ann_s_change() -> Visible {
  before = fields_of(`{"plan":"Free","mail":{"to":"","limit":5},"card":{"number":"4111"}}`)
  after = fields_of(`{"plan":"Équipe","mail":{"to":"a@b","limit":6},"card":{"number":"5500"}}`)
  masking.Masked { changes, masked, keyed } = masking.mask(
    fields.differences(before, after),
    [["card"]],
    EverDeclared { in_force: DeclaredLists {} },
  )
  Visible {
    id: 1,
    at: at(10),
    record: Record { type: "settings", id: "main" },
    cause: :reported(Action { actor: "ann", name: "update", correlation: "request-1", group: 1 }),
    changes,
    masked,
    keyed,
  }
}

fn finds(wanted: Conditions) -> Bool { Filter(wanted).matches(ann_s_change()) }

test "every condition has to be met" {
  all = Conditions {
    kind: :change,
    actor: "ann",
    action: "update",
    correlation: "request-1",
    group: 1,
    record_type: "settings",
    record_id: "main",
  }

  expect finds(Conditions {}) and finds(all)
  expect not finds(
    each(
      Conditions { ..all, kind: :gap },
      Conditions { ..all, actor: "Ann" },
      Conditions { ..all, action: "delete" },
      Conditions { ..all, correlation: "request-2" },
      Conditions { ..all, group: 2 },
      Conditions { ..all, record_type: "user" },
      Conditions { ..all, record_id: "spare" },
    )
  )
}

test "a period includes its start and not its end" {
  expect finds(Conditions { from: at(10), until: at(11) })
  expect not finds(Conditions { from: at(11) }) and not finds(Conditions { until: at(10) })
}

test "a field includes those below it" {
  expect finds(Conditions { field: each("", "/mail", "/mail/to") })
  expect not finds(Conditions { field: each("/mai", "/mail/cc", "/mail/to/x", "/to") })
  expect finds(Conditions { field: "mail" }) fails error.Error { status: 400, .. }
}

test "a star is only a wildcard in the filter, and not in a field's own name" {
  changes = [Change { path: ["*", "a*"], before: none, after: :object }]
  starred = each(
    Visible { ..ann_s_change(), changes, masked: [] },
    Visible { ..ann_s_change(), changes: [], masked: [["*", "a*"]] },
  )

  for field in ["/*", "/*/*", "/*/a*"] { expect Filter(Conditions { field }).matches(starred) }
  for field in ["/b", "/*/ab"] { expect not Filter(Conditions { field }).matches(starred) }
}

test "a value is found before or after, in the field that's asked for" {
  expect finds(Conditions { value: each("Free", "Équipe", "5", "") })
  expect finds(Conditions { contains: each("FRE", "équi", "@") })
  expect finds(Conditions { field: "/mail", value: "6" })
  expect not finds(Conditions { value: "free" })
  expect not finds(Conditions { field: "/plan", value: "6" })
}

fn finds_part(part: Str, value: Str) -> Bool {
  changes = [Change { path: ["name"], before: none, after: :text(value) }]
  Filter(Conditions { contains: part }).matches(Visible { ..ann_s_change(), changes })
}

test "part of a value is found in either case, though a letter has several lower-case forms" {
  expect finds_part(each("ΚΩΣ", "Κωσ", "κως", "κωστασ"), each("ΚΩΣΤΑΣ", "Κωστας"))
  expect finds_part("Σ", "ΟΔΟΣ")
  expect finds_part("STRASSE", "Hauptstraße") and finds_part("straße", "HAUPTSTRASSE")
  expect finds_part("ali", "ALİ")
  expect not finds_part("ΚΩΣ", "ΚΩΤΣΟΣ")
}

test "a masked field is found by its name, and never by what's in it" {
  expect finds(Conditions { field: each("/card", "/card/number", "/card/no-such-name") })
  expect not finds(Conditions { value: each("4111", "5500") })
  expect not finds(Conditions { field: "/card", contains: each("", "4") })
}

test "a gap isn't found by any actor or action" {
  gap = Visible { ..ann_s_change(), cause: :gap(Gap { previous: 1, since: at(0) }) }
  expect Filter(Conditions { kind: :gap, field: "/plan" }).matches(gap)
  expect not Filter(each(Conditions { actor: "ann" }, Conditions { action: "update" })).matches(gap)
}

fn finds_value(value: Str, posted: Str) -> Bool {
  changes = fields.differences(fields_of(`{}`), fields_of("\{\"price\":{posted}}"))
  Filter(Conditions { value }).matches(Visible { ..ann_s_change(), changes })
}

// Ways to write `digits` times ten to the `power`.
fn spellings(digits: Int, power: Int) -> List<Text> {
  (sign, size) = (if digits < 0 { "-" } else { "" }, "{digits}".replace("-", ""))
  padded = size.pad_start(1 + max(-power, 0), '0')
  point = padded.size + min(power, 0)
  zeros = "0".repeat(if digits == 0 { 0 } else { max(power, 0) })
  [
    "{digits}e{power}",
    "{digits}.00E{if power >= 0 { "+" } else { "" }}{power}",
    "{sign}0.{size}e{power + size.size}",
    "{sign}{padded[..point]}{zeros}.{padded[point..]}0",
  ]
}

test "any spelling finds a number, but not its neighbor or another text" (digits: Int, power: i8) {
  for asked in spellings(digits, power) {
    for posted in spellings(digits, power) {
      expect finds_value(asked, posted)
      expect finds_value(asked, "\"{posted}\"") == (asked == posted)
    }

    for neighbor in spellings(digits ^ 1, power) { expect not finds_value(asked, neighbor) }
  }
}

test "a value that isn't exactly a JSON number is compared letter for letter" {
  for asked in [" 1", "1 ", "1\n", "\u{feff}1", "+1", "01", "1.", "1e", "0x1", `"1"`, "[1]", ""] {
    expect not finds_value(asked, "1") and not finds_value(asked, `"1"`)
  }

  expect finds_value("true", "true") and finds_value("null", "null") and finds_value("-0", "0")
  expect not finds_value(" true", "true")
}
