// Helpers for the tests that run the real server on a simulated network, disk and clock.
import json
import server/scenarios { Reply, TestClient, as_user }
import ./main

pub const operator_token = "the-operators-long-token"

pub fn with_server(scene: fn()) {
  scenarios.run(main.main, settings: ["OPERATOR_TOKEN={operator_token}"], scene)
}

pub fn bearer(name: Str, token: Str) -> TestClient {
  as_user(name).with_header("authorization", "Bearer {token}")
}

pub fn operator() -> TestClient { bearer("operator", operator_token) }

pub fn issue_key(role: Str, customer: Str) -> Reply {
  key = json.object().put("role", role).put("customer", customer).put("label", "{customer} {role}")
  operator().post("/keys", key.finish())
}

pub fn holder(role: Str, customer: Str = "acme") -> TestClient {
  bearer("{customer} {role}", issue_key(role, customer).text_at("token"))
}

pub const entries = "/customers/acme/entries"

pub const main_record = "/customers/acme/record?record_type=settings&record_id=main"

// The body that reports a change to a record. `before` and `after` go in as they are, so they may
// be malformed.
pub fn report(
  actor: Str,
  before: Str,
  after: Str,
  record_type: Str = "settings",
  record_id: Str = "main",
  correlation: Str? = none,
) -> Text {
  record = json.object().put("type", record_type).put("id", record_id).finish()
  correlated = correlation.map(id => "\"correlation\": {json.quote(id)}, ") else ""
  """
    \{"actor": {json.quote(actor)}, "action": "update", {correlated}"record": {record},
    "before": {before}, "after": {after}}
    """
}

// Reports a change by ann, which has to be accepted.
pub fn post(
  app: TestClient,
  before: Str,
  after: Str,
  record_type: Str = "settings",
  record_id: Str = "main",
) -> Reply {
  reply = app.post(entries, report("ann", before, after, record_type, record_id))
  expect reply.status() == 201
  reply
}

// `route` is "entries" or "groups", which is also what its pages call their list.
pub fn ids_on(page: Reply, route: Str = "entries") -> List<Int> {
  List.filled_by(page.int_at("{route}.size"), i => page.int_at("{route}.{i}.id"))
}

// Follows the cursors to the last page, and calls `between_pages` on the way.
pub fn page_through(client: TestClient, route: Str, query: Str, between_pages: fn()) -> List<Int> {
  var ids = List<Int>(), cursor = ""
  loop {
    page = client.get("/customers/acme/{route}?{query}{cursor}")
    ids.append(ids_on(page, route))
    expect Set.of(ids).size == ids.size  // A cursor that's ignored would otherwise loop forever.
    if page.json_at("next") == "null" { return ids }
    cursor = "&cursor={page.int_at("next")}"
    between_pages()
  }
}

// Returns the ids that a search finds, oldest first. The other order and the count have to agree.
pub fn found_by(client: TestClient, query: Str) -> List<Int> {
  ids = ids_on(client.get("{entries}?order=oldest&{query}"))
  expect ids_on(client.get("{entries}?{query}")) == ids.reversed()
  expect client.get("/customers/acme/count?{query}").int_at("count") == ids.size
  ids
}

// Takes each field's pointer and its value in JSON.
pub fn listing(fields: [(Str, Str)]) -> Text {
  "[{fields.map(((field, value)) => "\{\"field\":\"{field}\",\"value\":{value}}").join(",")}]"
}

pub const object = `{}`

// Checks the whole of what a reader is shown of settings/main.
pub fn expect_settings(reader: TestClient, entry: Int, fields: [(Str, Str)]) {
  at = reader.get("{entries}/{entry}").json_at("at")
  shown = reader.get(main_record)
  expect shown.status() == 200
  expect shown.body
    == `{"record":{"type":"settings","id":"main"},`
      + "\"entry\":{entry},\"at\":{at},\"fields\":{listing(fields)}}"
}

pub const sensitive_settings = "/record-types/settings/sensitive-fields"

pub fn mark_sensitive(fields: List<Text>) {
  expect operator().put(sensitive_settings, json.object().put("fields", fields).finish()).status()
    == 200
}

pub const settings_lists = "/record-types/settings/lists"

pub const members_and_ips = `{"field":"/members","key":"email"},{"field":"/ips"}`

// Takes the declarations in JSON, with commas between them.
pub fn declare(lists: Str, record_type: Str = "settings") {
  expect operator().put("/record-types/{record_type}/lists", "\{\"lists\":[{lists}]}").status()
    == 200
}
