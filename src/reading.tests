import tasks
import server/scenarios { TestClient, kill, move_clock, start }
import ./scenes {
  entries, found_by, holder, ids_on, mark_sensitive, page_through, post, report, with_server,
}

with scenarios

fn touch(app: TestClient, actor: Str) -> Int {
  app.post(entries, report(actor, `{}`, `{}`)).int_at("id")
}

test "paging gives each match once, while entries arrive, the clock goes back and the server restarts" {
  with_server(() => {
    (app, admin) = (holder("application"), holder("administrator"))
    for actor in ["ann", "bo", "ann", "ann", "bo", "ann", "ann"] { _ = touch(app, actor) }

    newest_first = page_through(admin, "entries", "actor=ann&limit=2", () => {
      move_clock(-1h)
      _ = touch(app, "ann")
    })

    expect newest_first == [7, 6, 4, 3, 1]

    // In this order, the entries that arrive are reached too.
    oldest_first = page_through(admin, "entries", "actor=ann&limit=4&order=oldest", () => {
      _ = touch(app, "ann")
      kill()
      start([])
    })

    expect oldest_first == [1, 3, 4, 6, 7, 8, 9, 10]
  })
}

test "no entry is skipped or repeated when posts race with the pages" {
  with_server(() => {
    (app, admin) = (holder("application"), holder("administrator"))
    for _ in 0..3 { _ = touch(app, "ann") }

    (_, forward, backward) = simulate(
      only: [],
      () => tasks.all(
        () => tasks.map_index(4, _ => touch(app, "bo")),
        () => page_through(admin, "entries", "limit=1&order=oldest", () => {}),
        () => page_through(admin, "entries", "limit=1", () => {}),
      ),
    )

    for ids in [forward, backward.reversed()] {
      expect ids.size >= 3 and ids == List.filled_by(ids.size, i => i + 1)
    }
  })
}

test "a search that's malformed is refused, and doesn't start over or match everything" {
  with_server(() => {
    admin = holder("administrator")
    expect admin.get(entries).body == `{"entries":[],"next":null}`
    for query in [
      "cursor=x", "cursor=0", "limit=0", "limit=501", "actor=", "from=today", "field=a",
    ] {
      expect admin.get("{entries}?{query}").status() == 400
    }
  })
}

test "large entries end a page early, but only if the reader may see them" {
  with_server(() => {
    (app, admin, auditor) = (holder("application"), holder("administrator"), holder("auditor"))
    mark_sensitive(["/key"])
    large = "\{\"key\":\"{"x".repeat(600_000)}\"}"
    for (before, after) in [("null", large[..]), (large[..], "null"), ("null", large[..])] {
      expect app.post(entries, report("ann", before, after)).status() == 201
    }

    expect ids_on(auditor.get(entries)) == [3, 2]
    expect page_through(auditor, "entries", "", () => {}) == [3, 2, 1]
    expect ids_on(admin.get(entries)) == [3, 2, 1]
  })
}

test "an auditor counts entries by actor, and gaps are nobody's" {
  with_server(() => {
    (app, admin, auditor) = (holder("application"), holder("administrator"), holder("auditor"))
    for actor in ["cy", "bo", "ann", "cy"] { _ = touch(app, actor) }
    _ = app.post(entries, report("cy", `{"a":1}`, `{"a":1}`))

    actors = `[{"actor":"cy","entries":3},{"actor":"ann","entries":1},{"actor":"bo","entries":1}]`
    expect auditor.get("/customers/acme/activity").body == "\{\"actors\":{actors},\"gaps\":1}"
    expect auditor.get("/customers/acme/activity?field=/a").body == `{"actors":[],"gaps":1}`
    expect auditor.get("/customers/acme/count?actor=cy").int_at("count") == 3

    expect admin.get("/customers/acme/count").int_at("count") == 6
    expect admin.get("/customers/acme/count?actor=cy").status() == 403
    expect admin.get("/customers/acme/activity").status() == 403
  })
}

test "a right guess at a masked value counts for no more than a wrong one" {
  with_server(() => {
    (app, admin, auditor) = (holder("application"), holder("administrator"), holder("auditor"))
    mark_sensitive(["/pin"])
    _ = app.post(entries, report("ann", `{"pin":1111}`, `{"pin":4821}`))
    for guess in ["value=4821", "contains=48", "field=/pin&value=1111"] {
      expect auditor.get("/customers/acme/count?{guess}").int_at("count") == 1
      expect admin.get("/customers/acme/count?{guess}").int_at("count") == 0
      expect ids_on(admin.get("{entries}?{guess}")).is_empty()
    }
  })
}

test "a cursor or a period may be far outside the history" {
  with_server(() => {
    (app, admin) = (holder("application"), holder("administrator"))
    _ = touch(app, "ann")
    for query in [
      "cursor={Int.max_value()}",
      "from=0000-01-01T00:00:00Z&until=9999-12-31T23:59:59Z",
    ] {
      expect ids_on(admin.get("{entries}?{query}")) == [1]
    }

    for query in [
      "cursor={Int.max_value()}&order=oldest",
      "cursor=1",
      "from=9999-12-31T23:59:59Z",
    ] {
      expect ids_on(admin.get("{entries}?{query}")).is_empty()
    }
  })
}

test "a mistyped filter is refused, and doesn't find everything" {
  with_server(() => {
    (app, auditor) = (holder("application"), holder("auditor"))
    for actor in ["ann", "bo"] { _ = touch(app, actor) }
    for (asked, name) in [
      ("entries?actr=ann", "actr"),
      ("count?actr=ann", "actr"),
      ("activity?actr=ann", "actr"),
      ("entries?Actor=", "Actor"),
      ("groups?actor=ann", "actor"),
    ] {
      refusal = auditor.get("/customers/acme/{asked}")
      expect refusal.status() == 400 and refusal.text_at("field") == name
    }

    reused = "actor=ann&limit=1&order=oldest&cursor=2"
    expect auditor.get("/customers/acme/count?{reused}").int_at("count") == 1
    expect auditor.get("/customers/acme/activity?{reused}").json_at("actors")
      == `[{"actor":"ann","entries":1}]`
    expect auditor.get("/customers/acme/count?limit=0&order=any&cursor=x").int_at("count") == 2
    expect auditor.get("/customers/acme/count?&%61ctor=ann&").int_at("count") == 1
    expect auditor.get("{entries}/1?actr=ann").status() == 200
  })
}

const conditions: List<Text> = [
  "kind=gap", "actor=bo", "action=delete", "correlation=job", "group=2", "record_type=user",
  "record_id=spare", "from=9999-01-01T00:00:00Z", "until=2000-01-01T00:00:00Z", "field=/a",
  "value=a", "contains=a",
]

// Each condition leaves out the one entry, and each way of paging is valid.
test "a search applies each parameter or refuses it by name, unless it's paging for a count" {
  paging: List<Text> = ["cursor=9", "limit=9", "order=newest"]
  route = each("entries", "count", "activity", "groups")
  with_server(() => {
    (app, auditor) = (holder("application"), holder("auditor"))
    path = "/customers/acme/{route}"
    nothing = auditor.get(path).body
    _ = touch(app, "ann")
    everything = auditor.get(path).body

    for parameter in conditions + paging {
      (name, _) = parameter.cut('=')
      answer = auditor.get("{path}?{parameter}")
      if route == "groups" and name is not "cursor" | "limit" {
        expect answer.status() == 400 and answer.text_at("field") == name
      } else {
        expect answer.body == if conditions.has(parameter) { nothing } else { everything }
      }

      for slip in [name.upper_ascii(), "{name}s", "{name}.0", copy name[1..]] {
        for query in ["{slip}=1&limit=9", "limit=9&{slip}=", copy slip] {
          refusal = auditor.get("{path}?{query}")
          expect refusal.status() == 400 and refusal.text_at("field") == slip
        }
      }
    }
  })
}

test "a number is found as it was posted, unless it's masked" {
  with_server(() => {
    (app, admin, auditor) = (holder("application"), holder("administrator"), holder("auditor"))
    for i, price in ["19.90", `"19.90"`, `"19.9"`, "12345678901234567890124"] {
      _ = post(app, "null", "\{\"price\":{price}}", record_id: "{i}")
    }

    expect found_by(admin, "value=19.90") == [1, 2]
    expect found_by(admin, "value=19.9") == [1, 3]
    expect found_by(admin, "value=1.99e1") == [1]
    expect found_by(admin, "value=12345678901234567890124") == [4]
    expect found_by(admin, "value=12345678901234567890123").is_empty()
    expect found_by(admin, "value=019.9").is_empty()
    expect found_by(admin, "contains=19.90") == [2]

    mark_sensitive(["/price"])
    expect found_by(admin, "value=19.90").is_empty()
    expect found_by(auditor, "value=19.90") == [1, 2]
  })
}

fn with_cards(label: Str, number: Str) -> Text {
  "\{\"cards\":[\{\"label\":\"{label}\"},\{\"number\":\"{number}\"}]}"
}

test "a star in a search's field stands for any one name or index" {
  with_server(() => {
    (app, admin, auditor) = (holder("application"), holder("administrator"), holder("auditor"))
    _ = post(app, with_cards("a", "42"), with_cards("a", "43"), record_id: "one")
    _ = post(app, with_cards("a", "42"), with_cards("43", "42"), record_id: "other")

    numbers = "field=/cards/*/number"
    expect found_by(admin, numbers) == [1] and found_by(admin, "{numbers}&value=43") == [1]
    expect found_by(admin, "field=/cards/*") == [1, 2]
    expect found_by(admin, "field=/card*").is_empty()

    mark_sensitive(["/cards/*/number"])
    expect found_by(admin, numbers) == [1] and found_by(admin, "{numbers}&value=43").is_empty()

    mark_sensitive(["/cards"])
    expect found_by(admin, numbers) == [1, 2] and found_by(admin, "{numbers}&value=43").is_empty()
    expect found_by(auditor, numbers) == [1]
  })
}
