// Helpers for the tests that run the real server on a simulated network, disk and clock.
import json
import server/scenarios { Reply, TestClient, as_user }
import ./main

pub const operator_token = "the-operators-long-token"

pub fn with_server(scene: fn()) {
  scenarios.run(main.main, settings: ["OPERATOR_TOKEN={operator_token}"], scene)
}

pub fn bearer(name: Str, token: Str) -> TestClient {
  as_user(name).with_header("authorization", "Bearer {token}")
}

pub fn operator() -> TestClient { bearer("operator", operator_token) }

pub fn issue_key(role: Str, customer: Str) -> Reply {
  key = json.object().put("role", role).put("customer", customer).put("label", "{customer} {role}")
  operator().post("/keys", key.finish())
}

pub fn holder(role: Str, customer: Str = "acme") -> TestClient {
  bearer("{customer} {role}", issue_key(role, customer).text_at("token"))
}

pub const entries = "/customers/acme/entries"

pub const main_record = "/customers/acme/record?record_type=settings&record_id=main"

// The body that reports a change to the record settings/main.
pub fn report(actor: Str, before: Str, after: Str) -> Text {
  """
    \{"actor": "{actor}", "action": "update", "record": \{"type": "settings", "id": "main"},
    "before": {before}, "after": {after}}
    """
}

pub const sensitive_settings = "/record-types/settings/sensitive-fields"

pub fn mark_sensitive(fields: List<Text>) {
  expect operator().put(sensitive_settings, json.object().put("fields", fields).finish()).status()
    == 200
}

pub const settings_lists = "/record-types/settings/lists"

pub const members_and_ips = `{"field":"/members","key":"email"},{"field":"/ips"}`

// Takes the declarations in JSON, with commas between them.
pub fn declare(lists: Str) {
  expect operator().put(settings_lists, "\{\"lists\":[{lists}]}").status() == 200
}
