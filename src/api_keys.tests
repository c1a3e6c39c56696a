import server/scenarios { anonymous, count_writes_containing }
import ./scenes { bearer, holder, issue_key, operator, with_server }

with scenarios

const auditor_key = `{"role":"auditor","customer":"*","label":"mine"}`

test "only the operator issues keys" {
  with_server(() => {
    expect anonymous().post("/keys", auditor_key).status() == 401
    expect bearer("stranger", "a-token-that-nobody-issued").post("/keys", auditor_key).status()
      == 401
    for role in Role.all {
      expect holder(role.name).post("/keys", auditor_key).status() == 403
    }
  })
}

test "an administrator's key is for one customer" {
  with_server(() => {
    expect issue_key("administrator", "*").text_at("error") == "needs_customer"
    expect issue_key("administrator", "").status() == 400
    expect issue_key("administrator", "acme").status() == 201
    expect issue_key("auditor", "*").status() == 201
  })
}

test "a key's token is never saved" {
  with_server(() => {
    key = issue_key("auditor", "acme")
    expect count_writes_containing(key.text_at("label")) > 0
    expect count_writes_containing(key.text_at("token")) == 0
  })
}

test "a revoked key is no longer listed, and no longer signs in" {
  with_server(() => {
    key = issue_key("auditor", "acme")
    (id, auditor) = (key.text_at("id"), bearer("auditor", key.text_at("token")))
    expect operator().get("/keys").text_at("keys.0.id") == id
    expect auditor.get("/keys").status() == 403
    expect auditor.delete("/keys/{id}").status() == 403

    expect operator().delete("/keys/{id}").status() == 204
    expect operator().get("/keys").int_at("keys.size") == 0
    expect auditor.get("/keys").status() == 401
    expect operator().delete("/keys/{id}").status() == 404
  })
}
