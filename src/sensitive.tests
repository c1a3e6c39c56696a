import server/scenarios { checkpoint }
import ./scenes {
  entries, holder, mark_sensitive, operator, report, sensitive_settings, with_server,
}

with scenarios

test "an administrator sees that a sensitive field changed, and an auditor sees how" {
  with_server(() => {
    (app, admin, auditor) = (holder("application"), holder("administrator"), holder("auditor"))
    _ = app.post(
      entries,
      report("ann", `{"pin":"old-pin","seats":1}`, `{"pin":"new-pin","seats":2}`),
    )
    _ = app.post(
      entries,
      report("bo", `{"pin":"odd-pin","seats":2}`, `{"pin":"odd-pin","seats":3}`),
    )

    // This covers entries that are already there, and gaps too.
    mark_sensitive(["/pin"])
    (change, gap) = (admin.get("{entries}/1"), admin.get("{entries}/2"))
    expect change.json_at("changes") == `[{"field":"/seats","before":1,"after":2}]`
    expect gap.text_at("kind") == "gap" and gap.json_at("changes") == "[]"
    for seen in [change, gap] {
      expect seen.json_at("masked") == `["/pin"]` and not seen.contains("-pin")
    }

    audited = auditor.get("{entries}/2")
    expect audited.json_at("changes") == `[{"field":"/pin","before":"new-pin","after":"odd-pin"}]`
    expect audited.json_at("masked") == "[]"
  })
}

test "marking a field doesn't hide its unreported removal" {
  with_server(() => {
    (app, auditor) = (holder("application"), holder("auditor"))
    _ = app.post(entries, report("ann", `{"pin":1}`, `{"pin":2}`))
    mark_sensitive(["/pin"])
    expect app.post(entries, report("bo", `{}`, `{"seats":1}`)).body == `{"id":3,"group":3,"gap":2}`
    expect auditor.get("{entries}/2").json_at("changes") == `[{"field":"/pin","before":2}]`
  })
}

test "only the operator says what's sensitive, for each type of record" {
  with_server(() => {
    mark_sensitive(["/pin", "/a~1b/*"])
    for role in ["application", "administrator", "auditor"] {
      expect holder(role).put(sensitive_settings, `{"fields":[]}`).status() == 403
    }

    expect operator().put(sensitive_settings, `{"fields":["pin"]}`).status() == 400
    expect operator().put(sensitive_settings, `{}`).status() == 400
    expect operator().get(sensitive_settings).body == `{"fields":["/pin","/a~1b/*"]}`
    expect operator().get("/record-types/user/sensitive-fields").body == `{"fields":[]}`
  })
}

test "a record's values stay out of the log, even if a request is refused" {
  with_server(() => {
    (app, auditor) = (holder("application"), holder("auditor"))
    since = checkpoint()
    for record in [`{"pin":"tulip"}`, `"tulip"`, `{"pin":tulip}`, `{"tulip":1,"tulip":2}`] {
      _ = app.post(entries, report("ann", record, "null"))
    }

    expect auditor.get("{entries}?value=tulip").int_at("entries.size") == 1
    expect auditor.get("{entries}?value=tulip&limit=0").status() == 400
    expect since.was_logged("/entries") and since.places_reached("tulip").is_empty()
  })
}

test "a mistyped mark is refused, and the type's marks stay as they were" {
  with_server(() => {
    mark_sensitive(["/pin"])
    for mark in ["/pin/", "/pin*", "/", "/a//b"] {
      refusal = operator().put(sensitive_settings, "\{\"fields\":[\"/key\",\"{mark}\"]}")
      expect refusal.status() == 400 and refusal.text_at("field") == "fields"
      expect refusal.text_at("message").contains("\"{mark}\"")
      expect operator().get(sensitive_settings).json_at("fields") == `["/pin"]`
    }

    mark_sensitive(["", "/cards/*/number"])
  })
}

table MarkName | spelling: Str | is_allowed: Bool {
  word         | "pin"         | true
  index        | "0"           | true
  escaped      | "~1é ~0"      | true
  star         | "*"           | true
  empty        | ""            | false
  star_last    | "pin*"        | false
  star_first   | "*~1"         | false
  star_inside  | "p*é"         | false
  two_stars    | "**"          | false
}

type Mark = List<MarkName>

fn spell(mark: Mark) -> Text { mark.map(name => "/{name.spelling}").join("") }

test "a list of marks is stored whole, or refused for its first mistyped one" {
  var lists = List<List<Mark>>()
  for one in MarkName.all {
    for other in MarkName.all {
      lists.append([[[one, other]], [[one], [:word, other, :word]]])
    }
  }

  with_server(() => {
    var stored = List<Text>()
    for marks in lists {
      sent = marks.map(mark => spell(mark))
      answer = operator().put(sensitive_settings, json.object().put("fields", sent).finish())
      if marks.first_where(mark => mark.any(name => not name.is_allowed)) is some(mistyped) {
        expect answer.status() == 400 and answer.text_at("field") == "fields"
        expect answer.text_at("message").contains("\"{spell(mistyped)}\"")
      } else {
        expect answer.status() == 200
        stored = sent
      }

      expect operator().get(sensitive_settings).json_at("fields") == json.encode(stored)
    }
  })
}
