// The keys that callers sign in with, and the operator's routes for them.
import codec
import error
import json { Json }
import keys
import server/auth
import server/http { Created, Reply, Request, Response, Staff }
import server/store
import server/verbs { Verbs }
import ./names { Label, is_slug }
import ./state { database }

pub type Role = application | administrator | auditor

pub const every_customer = "*"

// The customer that a key is for, or `every_customer`.
pub type Scope = Text where it == every_customer or is_slug(it), "must be a customer or '*'"

// Only the hash of a key's token is kept.
pub data Key { role: Role, customer: Scope, label: Label, hash: Text }
  where role is not :administrator or customer != every_customer

pub data KeyIndexes { hash: store.Index<Text> }

pub KeyIndexes is store.Indexes<Text, Key> {
  fn add_keys(edit self, _id: Text, key: Key) { @hash.add_unique(key.hash) }
}

// The server library ranks callers. It only needs to tell the operator from the holders of keys.
pub const operator_rank = 1
const key_holder_rank = 0

// A key's holder is signed in under the key's id.
pub fn sign_in(request: http.SignInRequest, operator_token: keys.Key) -> auth.SignIn<Text> {
  proof = auth.verify_key("OPERATOR_TOKEN", request.bearer(), operator_token) catch e {
    return auth.key_unavailable(e)
  }

  if proof is not none { return auth.by_proof(proof, operator_rank) }

  auth.by_hash(request.bearer(), hash => {
    (id, _) = database.state().keys.find(it => it.hash, codec.hex(hash)) else return :unknown
    :found(id, key_holder_rank)
  })
}

pub fn add_routes(edit router: http.Router<Text>) {
  router.write("POST /keys", issue)
  router.read("GET /keys", list)
  router.write("DELETE /keys/:id", revoke)
}

data NewKey is Json { role: Role, customer: Scope, label: Label }
data KeyReply is Json { id: Text, role: Role, customer: Text, label: Text }

fn Key.reply(self, id: Str) -> KeyReply {
  KeyReply { id, role: @role, customer: @customer, label: @label }
}

fn issue(operator: Staff<Text>, request: Request, new: NewKey) -> Response {
  if new.role is :administrator and new.customer == every_customer {
    fail error.bad_request("An administrator's key is for one customer.", code: "needs_customer")
  }

  token = auth.new_token()
  database.write(request, operator, (state, tx) => {
    id = tx.new_id()
    key = Key {
      role: new.role,
      customer: new.customer,
      label: new.label,
      hash: codec.hex(token.hash),
    }

    state.keys.insert(id, key)
    Created(key.reply(id)).respond().with_token("token", token)
  })
}

data KeysWanted is http.Query { cursor: Text = "" }

data KeysReply { keys: List<KeyReply>, next: Text? }
KeysReply is Json { writes_null = true }

fn list(_: Staff<Text>, request: Request, wanted: KeysWanted) -> KeysReply {
  database.read(request, state => {
    page = state.keys.all().page(wanted.cursor, 200, (id, key) => some(key.reply(id)))
    KeysReply { keys: page.items, next: page.next }
  })
}

fn revoke(operator: Staff<Text>, request: Request, id: Str) -> Response {
  database.write(request, operator, (state, tx) => {
    if not state.keys.has(id) { fail error.not_found() }
    tx.allow_when_full()
    state.keys.remove(id)
    http.empty(204)
  })
}
