// A record as it stands, from the post to the reply.
import json
import tasks
import server/scenarios { Reply, TestClient, anonymous, kill, move_clock, power_loss, start, wait }
import ./scenes {
  declare, entries, expect_settings, holder, listing, main_record, mark_sensitive, members_and_ips,
  object, operator, post, report, with_server,
}

with scenarios

// Looking at a record mustn't add to this.
fn entry_count(reader: TestClient) -> Int { reader.get("/customers/acme/count").int_at("count") }

test "a record is shown as its latest report left it" {
  role = each("administrator", "auditor")
  with_server(() => {
    (app, reader) = (holder("application"), holder(role))
    _ = post(app, "null", `{"mail":{"to":"a"},"seats":5.0,"note":null}`)
    wait(1m)
    expect_settings(reader, 1, [
      ("", object),
      ("/mail", object),
      ("/mail/to", `"a"`),
      ("/note", "null"),
      ("/seats", "5"),
    ])

    (pro, pro_fields) =
      (`{"plan":"pro","seats":7}`, [("", object), ("/plan", `"pro"`), ("/seats", "7")])
    expect post(app, `{"plan":"pro","seats":6}`, pro).int_at("gap") == 2
    expect_settings(reader, 3, pro_fields)
    kill()
    start([])
    expect_settings(reader, 3, pro_fields)

    wait(1m)
    expect post(app, pro, pro).json_at("gap") == "null"
    expect_settings(reader, 4, pro_fields)

    _ = post(app, pro, object)
    expect_settings(reader, 5, [("", object)])
    _ = post(app, object, "null")
    expect_settings(reader, 6, [])
    expect entry_count(reader) == 6
  })
}

fn post_team(app: TestClient, before: Str, after: Str) -> Reply {
  post(app, before, after, record_type: "team", record_id: "a/b é")
}

// Takes each member's name in its path, and its email.
fn expect_team(reader: TestClient, entry: Int, members: [(Str, Str)], is_keyed: Bool) {
  shown = reader.get("/customers/acme/record?record_type=team&record_id=a%2Fb%20%C3%A9")
  expect shown.text_at("record.id") == "a/b é" and shown.int_at("entry") == entry
  [(one, one_email), (two, two_email)] = members else panic("the team has two members")
  expect shown.json_at("fields") == listing([
    ("", object),
    ("/members", "[]"),
    ("/members/{one}", object),
    ("/members/{one}/email", json.quote(one_email)),
    ("/members/{two}", object),
    ("/members/{two}/email", json.quote(two_email)),
  ])

  expect if is_keyed {
    shown.json_at("keyed") == `["/members"]`
  } else {
    not shown.contains("keyed")
  }
}

test "a record is shown under today's declarations" {
  role = each("administrator", "auditor")
  with_server(() => {
    (app, reader) = (holder("application"), holder(role))
    team = `{"members":[{"email":"b@x"},{"email":"a@x"}]}`
    _ = post_team(app, "null", team)
    expect_team(reader, 1, [("0", "b@x"), ("1", "a@x")], is_keyed: false)

    declare(`{"field":"/members","key":"email"}`, record_type: "team")
    expect_team(reader, 1, [("a@x", "a@x"), ("b@x", "b@x")], is_keyed: true)

    repeated = `{"members":[{"email":"a@x"},{"email":"a@x"}]}`
    expect post_team(app, team, repeated).json_at("gap") == "null"
    expect_team(reader, 2, [("0", "a@x"), ("1", "a@x")], is_keyed: false)
    expect entry_count(reader) == 2
  })
}

test "a record is refused if it was never reported, or the query or the caller is wrong" {
  role = each("administrator", "auditor")
  with_server(() => {
    (app, reader) = (holder("application"), holder(role))
    _ = post(app, "null", object)
    _ = post_team(app, "null", object)

    (beta_admin, never_reported) = (
      holder("administrator", "beta"),
      "/customers/acme/record?record_type=settings&record_id=other",
    )
    expect reader.get(never_reported).status() == 404
    expect reader.get("/customers/acme/record?record_type=team&record_id=main").status() == 404
    expect beta_admin.get("/customers/beta/record?record_type=settings&record_id=main").status()
      == 404

    for (query, name) in [
      ("record_type=settings", "record_id"),
      ("record_type=settings&record_id=", "record_id"),
      ("record_type=settings&record_id=main&limit=5", "limit"),
      ("record_type=settings&record_id=main&cursor=", "cursor"),
      ("record_id=main", "record_type"),
      ("record_type=&record_id=main", "record_type"),
    ] {
      refusal = reader.get("/customers/acme/record?{query}")
      expect refusal.status() == 400 and refusal.text_at("field") == name
    }

    for (client, status) in [
      (anonymous(), 401),
      (copy app, 403),
      (operator(), 403),
      (beta_admin, 403),
    ] {
      for path in [main_record, never_reported[..]] {
        refusal = client.get(path)
        expect refusal.status() == status and refusal.body == client.get(entries).body
      }
    }

    expect entry_count(reader) == 2
  })
}

test "a record's type and id are refused just as they are in a search" {
  with_server(() => {
    admin = holder("administrator")
    faulty: List<Text> = [
      "record_type=.a&record_id=main",
      "record_type={"a".repeat(101)}&record_id=main",
      "record_type=a&record_id={"a".repeat(501)}",
      "record_type=a&record_id=",
      "record_type=a&record_id=b&record_id=c",
    ]

    for query in faulty {
      refusal = admin.get("/customers/acme/record?{query}")
      expect refusal.status() == 400 and refusal.body == admin.get("{entries}?{query}").body
    }
  })
}

test "an administrator isn't shown a record's sensitive fields, and an auditor is" {
  with_server(() => {
    (app, admin, auditor) = (holder("application"), holder("administrator"), holder("auditor"))
    unchanged = `{"pin":{"code":4821},"seats":1}`
    _ = post(app, unchanged, unchanged)
    whole = [("", object), ("/pin", object), ("/pin/code", "4821"), ("/seats", "1")]

    mark_sensitive(["/pin"])
    expect_settings(admin, 1, [("", object), ("/seats", "1")])
    expect_settings(auditor, 1, whole)
    mark_sensitive([""])
    expect_settings(admin, 1, [])
    mark_sensitive([])
    expect_settings(admin, 1, whole)
  })
}

test "an administrator can't tell whether a sensitive field is there, or how many items it has" {
  with_server(() => {
    (app, admin) = (holder("application"), holder("administrator"))
    mark_sensitive(["/on_leave", "/codes/*"])
    for i, after in [`{"codes":[]}`, `{"codes":[1,2],"on_leave":true}`] {
      _ = post(app, `{"codes":[]}`, after)
      expect_settings(admin, i + 1, [("", object), ("/codes", "[]")])
    }
  })
}

fn seats(count: Int) -> Text { "\{\"seats\":{count}}" }

// Posts a number of seats, and returns the reply and the record as it's shown next.
fn post_and_look(app: TestClient, admin: TestClient, count: Int) -> (Reply, Reply) {
  added = app.post(entries, report("ann", object, seats(count)))
  (added, admin.get(main_record))
}

test "whatever fails or races, a record is never older than a post that was acknowledged" {
  with_server(() => {
    (app, admin) = (holder("application"), holder("administrator"))
    _ = post(app, "null", seats(9))
    looks = simulate(() => tasks.map_index(3, count => post_and_look(app, admin, count)))
    for (added, shown) in looks {
      expect shown.end is not :status(404)
      if shown.end is not :status(200) { continue }
      if added.end is :status(201) { expect shown.int_at("entry") >= added.int_at("id") }

      // Its id, time and fields are all from one report.
      entry = admin.get("{entries}/{shown.int_at("entry")}")
      expect shown.text_at("at") == entry.text_at("at")
      last_change = entry.int_at("changes.size") - 1
      expect shown.int_at("fields.1.value") == entry.int_at("changes.{last_change}.after")
    }
  })
}

test "neither a late retry nor a clock that's set back brings an earlier report back" {
  with_server(() => {
    (app, admin) = (holder("application"), holder("administrator"))
    retrying = app.with_header("idempotency-key", "k")
    _ = post(retrying, "null", seats(1))
    move_clock(-1h)
    _ = post(app, seats(1), seats(2))
    expect post(retrying, "null", seats(1)).int_at("id") == 1
    power_loss()
    start([])
    expect_settings(admin, 2, [("", object), ("/seats", "2")])
  })
}

test "looking at a record neither causes nor hides a gap" {
  with_server(() => {
    (app, admin) = (holder("application"), holder("administrator"))
    mark_sensitive(["/pin"])
    record = `{"ips":["q","p"],"pin":1}`
    expect admin.get(main_record).status() == 404
    expect post(app, record, record).body == `{"id":1,"group":1,"gap":null}`

    // It's shown in another order than it was posted in, and without its pin.
    declare(members_and_ips)
    expect admin.get(main_record).text_at("fields.2.field") == "/ips/p"
    declare("")
    expect post(app, record, record).body == `{"id":2,"group":1,"gap":null}`
    expect admin.get(main_record).int_at("entry") == 2
    expect post(app, `{"ips":["q","p"]}`, object).body == `{"id":4,"group":1,"gap":3}`
  })
}
