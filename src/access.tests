// These find every route by themselves, including any that's added later.
import server/access_test { Customer }
import server/request_search
import server/scenarios { TestClient }
import server/two_worlds
import ./scenes {
  bearer, declare, entries, expect_settings, holder, issue_key, main_record, mark_sensitive, object,
  operator, post, report, with_server,
}

with scenarios

fn set_up_customer(name: Str) -> Customer {
  (auditor, admin, app) =
    (holder("auditor", name), holder("administrator", name), holder("application", name))
  mark_sensitive(["/pin"])
  for before in ["null", `{"pin":1}`] {
    body = report("{name}'s clerk", before, "\{\"pin\":2,\"owner\":\"{name}\"}")
    expect app.post("/customers/{name}/entries", body).status() == 201
  }

  correlated = report("{name}'s clerk", `{}`, `{}`, correlation: "c")
  expect app.post("/customers/{name}/entries", correlated).status() == 201

  spare = issue_key("auditor", name)
  Customer {
    people: [auditor, admin, app],
    staff: [operator()],
    staff_only: ["/keys/*", "/record-types/*"],
    refused: [
      (app, "GET /customers/*"),
      (admin, "POST /customers/*"),
      (admin, "/customers/:customer/activity"),
      (auditor, "POST /customers/*"),
    ],
    leavers: [
      (
        bearer("{name} spare", spare.text_at("token")),
        operator().new_request("DELETE", "/keys/{spare.text_at("id")}", ""),
      ),
    ],
  }
}

test "each route keeps customers and roles apart" {
  set_time_limit(5m)
  access_test.run(with_server, set_up_customer)
}

test "no sequence of requests breaks a rule" (seed: request_search.Seed) {
  set_time_limit(5m)
  request_search.run(with_server, seed, set_up_customer)
}

// A change to the sensitive field, followed by a gap in it.
fn post_secrets(app: TestClient, first: Str, second: Str) -> scenarios.Reply {
  _ = app.post(entries, report("ann", `{"seats":1}`, "\{\"seats\":2,\"pin\":{first}}"))
  app.post(entries, report("bo", "\{\"seats\":2,\"pin\":{second}}", `{"seats":3}`))
}

test "an administrator gets the same replies whatever a sensitive field holds" {
  set_time_limit(5m)
  two_worlds.run(with_server, worlds => {
    (app, admin, auditor) = (holder("application"), holder("administrator"), holder("auditor"))
    mark_sensitive(["/pin"])
    _ = worlds.secretly_either(
      owner: auditor,
      outsiders: [admin],
      () => post_secrets(app, "4821", `"tulip"`),
      () => post_secrets(app, `{"digits":[1,2,3]}`, `{"digits":[]}`),
    )

    expect admin.delete("/keys/{issue_key("auditor", "acme").text_at("id")}").status() == 403

    // Stars are escaped, since `also_get` takes routes, in which a bare one is a wildcard.
    guesses = [
      "value=4821", "value=4.8210e3", "contains=tul", "field=/pin/digits",
      "field=/pin/digits/2&value=3", "field=/pin/%2A", "field=/%2A/digits/%2A",
      "field=/%2A/%2A/%2A&value=3.0",
    ]
    for route in ["entries", "count"] {
      worlds.also_get(guesses.map(guess => "/customers/acme/{route}?{guess}"))
    }
  })
}

// A record with a secret at a list's index, below each of a list's items and under any name.
fn with_secrets(seats: Int, secret: Str) -> Text {
  """
    \{"seats": {seats}, "login": ["ann", {secret}], "tokens": \{"ci": {secret}},
    "cards": [\{"kind": "visa", "number": {secret}}, \{"number": {secret}}], "codes": [{secret}]}
    """
}

// Creates such a record, changes its secrets after a gap in them, and then deletes it.
fn post_nested_secrets(app: TestClient, secrets: [Str; 3]) -> scenarios.Reply {
  _ = app.post(entries, report("ann", "null", with_secrets(1, secrets[0])))
  _ = app.post(entries, report("bo", with_secrets(1, secrets[1]), with_secrets(2, secrets[2])))
  app.post(entries, report("ann", with_secrets(2, secrets[2]), "null"))
}

test "an administrator gets the same replies whatever is under a star or in a list" {
  set_time_limit(5m)
  others = each(
    ["1", `"rose"`, "1"],
    [`{"digits":[4,8]}`, `{"digits":[8]}`, "[]"],
    ["null", `[["tulip"],{"a":{}}]`, `""`],
  )

  two_worlds.run(with_server, worlds => {
    (app, admin, auditor) = (holder("application"), holder("administrator"), holder("auditor"))
    mark_sensitive(["/login/1", "/tokens/*", "/cards/*/number", "/codes/*"])
    _ = worlds.secretly_either(
      owner: auditor,
      outsiders: [admin],
      () => post_nested_secrets(app, ["4821", `"tulip"`, "true"]),
      () => post_nested_secrets(app, others),
    )

    expect admin.get("{entries}/2").json_at("masked")
      == `["/cards/0/number","/cards/1/number","/codes/0","/login/1","/tokens/ci"]`
    expect admin.delete("/keys/{issue_key("auditor", "acme").text_at("id")}").status() == 403

    guesses = [
      "value=4821", "value=", "contains=tul", "contains=", "field=/cards&value=true",
      "field=/cards/1/number/digits", "field=/codes/0/0/0&value=tulip", "field=/login&contains=ros",
      "field=/tokens/ci/digits/1", "kind=gap&contains=8", "field=/cards/%2A/number/%2A",
      "field=/%2A/%2A/digits", "field=/cards/%2A/%2A&value=4821.0",
    ]

    for route in ["entries?limit=1&", "count?"] {
      worlds.also_get(guesses.map(guess => "/customers/acme/{route}{guess}"))
    }
  })
}

// The cards are keyed by their numbers, and have lists of their own.
fn post_cards(app: TestClient, first: Str, second: Str) -> scenarios.Reply {
  card = "\{\"number\":{first},\"uses\":[{second}]}"
  one = "\{\"cards\":[{card}],\"codes\":[{first}]}"
  two = "\{\"cards\":[\{\"number\":{second}},{card}],\"codes\":[{second},{first}]}"
  _ = app.post(entries, report("ann", "null", one))
  app.post(entries, report("bo", two, `{"cards":[],"codes":[]}`))
}

test "an administrator gets the same replies whatever a list's masked keys are, usable or not" {
  set_time_limit(5m)
  (first, second) = each(("5500", "1"), ("7", `"7"`), ("null", "[]"))
  two_worlds.run(with_server, worlds => {
    (app, admin, auditor) = (holder("application"), holder("administrator"), holder("auditor"))
    declare(`{"field":"/cards","key":"number"},{"field":"/cards/*/uses"},{"field":"/codes"}`)
    mark_sensitive(["/cards/9/number", "/codes/4111"])
    _ = worlds.secretly_either(
      owner: auditor,
      outsiders: [admin],
      () => post_cards(app, "4111", `"tulip"`),
      () => post_cards(app, first, second),
    )

    expect admin.delete("/keys/{issue_key("auditor", "acme").text_at("id")}").status() == 403

    guesses = [
      "field=/cards/4111", "field=/cards/0", "field=/%2A/tulip", "field=/cards/%2A/uses/tulip",
      "field=/codes/4111", "value=4111", "contains=tul",
    ]

    for route in ["entries?limit=1&", "count?"] {
      worlds.also_get(guesses.map(guess => "/customers/acme/{route}{guess}"))
    }
  })
}

test "an administrator gets the same record and entry whatever secrets are still in the record" {
  set_time_limit(5m)
  two_worlds.run(with_server, worlds => {
    (app, admin, auditor) = (holder("application"), holder("administrator"), holder("auditor"))
    declare(`{"field":"/ips"}`)
    declare(`{"field":"/cards","key":"number"}`)
    mark_sensitive(["/cards/*/number", "/ips/0", "/pin"])
    one = `{"cards":[{"number":4111}],"ips":["p"],"pin":1,"seats":2}`
    other = `{"cards":[{"number":5500},{"number":7}],"ips":[{"q":1}],"pin":{"a":[1]},"seats":2}`
    _ = worlds.secretly_either(
      owner: auditor,
      outsiders: [admin],
      () => post(app, "null", one),
      () => post(app, "null", other),
    )

    expect_settings(admin, 1, [("", object), ("/seats", "2")])
    expect admin.get("{entries}/1").json_at("masked") == `["/cards","/ips","/pin"]`
    expect admin.delete("/keys/{issue_key("auditor", "acme").text_at("id")}").status() == 403
    worlds.also_get([main_record, "{entries}/1"])
  })
}
