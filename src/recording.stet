// The route by which applications report changes.
import error
import json { Json }
import server/http { Created, Reply, Request, Response, SignedIn }
import server/rules
import server/verbs { Verbs }
import ./access
import ./entries { Record, Report }
import ./fields
import ./history { Added }
import ./names { Label, Slug }
import ./receipts { Fingerprint }
import ./state { change, database }

pub fn add_routes(edit router: http.Router<Text>) {
  // Every path in a declared list repeats its keys, so a gap and its entry can take nearly 100 MB
  // though each version of the record has 1 MiB. No post may be refused for that.
  router.with(http.Options { max_body: 4 << 20, cpu: 15s, memory: 1 << 30 }, group => {
    group.write("POST /customers/:customer/entries", post)
  })
}

data PostedRecord { type: Slug, id: Label }

// `before` and `after` have to be sent even when they're null, so that an application that forgets
// one doesn't seem to have created or deleted the record.
data Posted is Json {
  actor: Label,
  action: Label,
  correlation: Label? = none,
  record: PostedRecord,
  before: json.RawJson,
  after: json.RawJson,
}

// An application may not read the history, so this has only ids.
data PostReply { id: Int, group: Int, gap: Int? }
PostReply is Json { writes_null = true }

// The server library remembers each API key's idempotency keys, so a retry can come three ways:
// - From the same API key to the same URL. The library repeats its reply, and runs no change.
// - From another API key. The library sees a new request, and the change finds the receipt.
// - From the same API key to another spelling of the URL. The library refuses it as another request
//   under a used idempotency key, and `find_refused_retry` finds the receipt.
fn post(
  caller: SignedIn<Text>,
  request: Request,
  customer: Slug,
  posted: Posted,
  body: http.Body,
) -> Response {
  report = request.compute(() => posted.report())
  fingerprint = request.header("idempotency-key").map(key => receipts.fingerprint(key, body.bytes))
  database.write(request, caller, (state, tx) => {
    writer = access.writer(state, tx, customer)
    if fingerprint is some(sent) and state.receipts.find(writer, sent, tx.now) is some(first) {
      state.receipts.add_sender(writer, sent, first, tx)
      return reply(first.added)
    }

    added = state.history.record_report(writer, report, tx.now)
    if fingerprint is some(sent) { state.receipts.keep(writer, sent, added, tx) }
    reply(added)
  }) catch e {
    if e.client_code() != rules.reused { fail e }
    reply(find_refused_retry(caller, customer, fingerprint else fail e) else fail e)
  }
}

// Returns what the first post added, or none if the caller really has reused an idempotency key.
// This saves nothing. It's a change so that, like the post, it comes after those that are still
// being saved, goes by the store's clock, and checks that the API key hasn't been revoked.
fn find_refused_retry(caller: SignedIn<Text>, customer: Str, sent: Fingerprint) -> Added? {
  change(caller, (state, tx) => {
    // A caller who may not post for this customer used the idempotency key for another. So the
    // library's 409 is right, and a 403 mustn't replace it.
    writer = access.writer(state, tx, customer) catch error.Error { status: 403, .. } {
      return none
    }

    receipt = try state.receipts.find(writer, sent, tx.now)
    if receipt.may_have_come_from(tx.user_id) { receipt.added } else { none }
  })
}

fn reply(added: Added) -> Response {
  Created(PostReply { id: added.entry, group: added.group, gap: added.gap }).respond()
}

fn Posted.report(self) -> Report {
  Report {
    actor: @actor,
    action: @action,
    correlation: @correlation,
    record: Record { type: @record.type, id: @record.id },
    before: read_fields("before", @before),
    after: read_fields("after", @after),
  }
}

fn read_fields(name: Str, record: json.RawJson) -> fields.Fields {
  parsed = error.check_field(name, json.Doc.read_json(record.text()), "can't be read as a record")
  fields.flatten(parsed.root()) catch e { fail error.with_field(e, name) }
}
