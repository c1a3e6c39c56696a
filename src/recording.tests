import tasks
import server/scenarios { TestClient, power_loss, start, wait }
import ./scenes {
  bearer, entries, expect_settings, holder, issue_key, object, operator, report, with_server,
}

with scenarios

test "an entry says who changed which fields, and survives a power failure" {
  with_server(() => {
    (app, admin) = (holder("application"), holder("administrator"))
    body = report(
      "ann",
      `{"plan":"free","mail":{"to":"a","cc":1}}`,
      `{"plan":"free","mail":{"to":null}}`,
    )
    expect app.post(entries, body).int_at("id") == 1

    power_loss()
    start([])
    entry = admin.get("{entries}/1")
    expect entry.text_at("actor") == "ann" and entry.text_at("action") == "update"
    expect entry.json_at("record") == `{"type":"settings","id":"main"}`
    expect entry.json_at("changes")
      == `[{"field":"/mail/cc","before":1},{"field":"/mail/to","before":"a","after":null}]`
    expect admin.get("{entries}/2").status() == 404
  })
}

test "a post that's malformed is refused, and records nothing" {
  with_server(() => {
    app = holder("application")
    expect app.post(entries, report("", "null", "null")).text_at("field") == "actor"
    expect app.post(entries, report("ann", "[]", "null")).text_at("field") == "before"
    expect app.post(entries, report("ann", "null", `{"a":1,"a":2}`)).status() == 400
    no_before = `{"actor":"ann","action":"update","record":{"type":"a","id":"b"},"after":{}}`
    expect app.post(entries, no_before).text_at("field") == "before"
    expect app.post(entries, report("ann", "null", `{}`)).int_at("id") == 1
  })
}

test "each role has its own job, for its own customers" {
  with_server(() => {
    body = report("ann", `{}`, `{}`)
    expect holder("application", "*").post(entries, body).status() == 201
    for client in [
      holder("application", "other"),
      holder("administrator"),
      holder("auditor", "*"),
    ] {
      expect client.post(entries, body).status() == 403
    }

    expect holder("auditor", "*").get("{entries}/1").status() == 200
    for client in [
      holder("application"),
      holder("administrator", "other"),
      holder("auditor", "other"),
    ] {
      expect client.get("{entries}/1").status() == 403
    }
  })
}

fn post_once(app: TestClient, actor: Int) -> scenarios.Reply {
  app.with_header("idempotency-key", "key-{actor}").post(entries, report("{actor}", `{}`, `{}`))
}

test "whatever fails, an acknowledged entry is kept and a retry doesn't record it twice" {
  with_server(() => {
    (app, admin) = (holder("application"), holder("administrator"))
    replies = simulate(() => tasks.map_index(3, actor => post_once(app, actor)))
    for actor, reply in replies {
      if reply.end is :status(201) {
        expect admin.get("{entries}/{reply.int_at("id")}").text_at("actor") == "{actor}"
      }
    }

    ids = tasks.map_index(3, actor => post_once(app, actor).int_at("id"))
    expect ids.sorted() == [1, 2, 3]
    expect admin.get("{entries}/4").status() == 404
  })
}

test "a retry isn't recorded twice, though the application's key was replaced meanwhile" {
  with_server(() => {
    old_key = issue_key("application", "acme")
    body = report("ann", `{"plan":"free"}`, `{"plan":"team"}`)
    first = bearer("old", old_key.text_at("token"))
      .with_header("idempotency-key", "k")
      .post(entries, body)
    expect operator().delete("/keys/{old_key.text_at("id")}").status() == 204

    retry = holder("application").with_header("idempotency-key", "k").post(entries, body)
    expect retry.status() == 201 and retry.body == first.body
    expect holder("auditor").get("/customers/acme/count").int_at("count") == 1
  })
}

test "an edit that bypassed the trail is a gap, and isn't pinned on the next actor" {
  with_server(() => {
    (app, admin) = (holder("application"), holder("administrator"))
    first =
      app.post(entries, report("ann", `{"plan":"free","seats":1}`, `{"plan":"team","seats":1}`))
    expect first.body == `{"id":1,"group":1,"gap":null}`
    wait(1h)
    next = app.post(entries, report("bo", `{"plan":"gold","seats":1}`, `{"plan":"gold","seats":2}`))
    expect next.body == `{"id":3,"group":3,"gap":2}`

    gap = admin.get("{entries}/2")
    expect gap.text_at("kind") == "gap" and not gap.contains("actor") and not gap.contains(`"bo"`)
    expect gap.json_at("changes") == `[{"field":"/plan","before":"team","after":"gold"}]`
    expect gap.int_at("previous") == 1
    expect gap.text_at("since") == admin.get("{entries}/1").text_at("at")
    expect admin.get("{entries}/3").json_at("changes")
      == `[{"field":"/seats","before":1,"after":2}]`

    // It's only reported once.
    last = app.post(entries, report("bo", `{"seats":2.0,"plan":"gold"}`, "null"))
    expect last.body == `{"id":4,"group":3,"gap":null}`
  })
}

test "a record that was deleted or brought back unreported leaves a gap" {
  with_server(() => {
    (app, admin) = (holder("application"), holder("administrator"))
    _ = app.post(entries, report("ann", "null", `{}`))
    expect app.post(entries, report("bo", "null", "null")).int_at("gap") == 2
    expect admin.get("{entries}/2").json_at("changes") == `[{"field":"","before":{}}]`
    expect app.post(entries, report("bo", `{}`, `{}`)).int_at("gap") == 4
    expect admin.get("{entries}/4").json_at("changes") == `[{"field":"","after":{}}]`
  })
}

test "each record of each customer has a chain of its own" {
  with_server(() => {
    app = holder("application", "*")
    for (customer, record_type, record_id) in [
      ("acme", "settings", "main"),
      ("other", "settings", "main"),
      ("acme", "settings", "spare"),
      ("acme", "user", "main"),
    ] {
      body = report("ann", `{"a":1}`, `{"a":2}`, record_type, record_id)
      expect app.post("/customers/{customer}/entries", body).json_at("gap") == "null"
    }
  })
}

test "when two reports start from the same state, the one that arrives second follows a gap" {
  with_server(() => {
    app = holder("application")
    _ = app.post(entries, report("ann", "null", `{"a":0}`))
    replies = simulate(only: [], () => {
      tasks.map_index(2, i => app.post(entries, report("{i}", `{"a":0}`, `{"a":1}`)).body)
    })

    expect replies.sorted() == [`{"id":2,"group":2,"gap":null}`, `{"id":4,"group":4,"gap":3}`]
  })
}

test "posts that overtake each other cause gaps, and leave the record as the older one has it" {
  with_server(() => {
    (app, auditor) = (holder("application"), holder("auditor"))
    expect scenes.post(app, `{"n":1}`, `{"n":2}`).body == `{"id":1,"group":1,"gap":null}`
    expect scenes.post(app, `{"n":3}`, `{"n":4}`).body == `{"id":3,"group":1,"gap":2}`
    expect scenes.post(app, `{"n":2}`, `{"n":3}`).body == `{"id":5,"group":1,"gap":4}`
    expect_settings(auditor, 5, [("", object), ("/n", "3")])

    expect scenes.post(app, `{"n":4}`, `{"n":5}`).body == `{"id":7,"group":1,"gap":6}`
    expect auditor.get("/customers/acme/activity").body
      == `{"actors":[{"actor":"ann","entries":4}],"gaps":3}`
  })
}

test "an edit from one half of a surrogate pair to another is neither a change nor a gap" {
  with_server(() => {
    (app, admin) = (holder("application"), holder("administrator"))
    for id in 1..=2 {
      added = scenes.post(app, `{"t":"\ud83d"}`, `{"t":"\ud83e"}`)
      expect added.int_at("id") == id and added.json_at("gap") == "null"
    }

    expect admin.get("{entries}/1").json_at("changes") == "[]"
    expect_settings(admin, 2, [("", object), ("/t", "\"\u{fffd}\"")])
  })
}
