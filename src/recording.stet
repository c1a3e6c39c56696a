// The route by which applications report changes.
import error
import json { Json }
import server/http { Created, Reply, Request, Response, SignedIn }
import server/rules
import server/verbs { Verbs }
import ./access
import ./entries { Record, Report }
import ./fields
import ./history { Added }
import ./names { Label, Slug }
import ./receipts { Fingerprint }
import ./state { database }

pub fn add_routes(edit router: http.Router<Text>) {
  // Every path in a declared list repeats its keys, so a gap and its entry can take nearly 100 MB
  // though each version of the record has 1 MiB. No post may be refused for that.
  router.with(http.Options { max_body: 4 << 20, cpu: 15s, memory: 1 << 30 }, group => {
    group.write("POST /customers/:customer/entries", post)
  })
}

data PostedRecord { type: Slug, id: Label }

// `before` and `after` have to be sent even when they're null, so that an application that forgets
// one doesn't seem to have created or deleted the record.
data Posted is Json {
  actor: Label,
  action: Label,
  correlation: Label? = none,
  record: PostedRecord,
  before: json.RawJson,
  after: json.RawJson,
}

// An application may not read the history, so this has only ids.
data PostReply { id: Int, group: Int, gap: Int? }
PostReply is Json { writes_null = true }

fn post(
  caller: SignedIn<Text>,
  request: Request,
  customer: Slug,
  posted: Posted,
  body: http.Body,
) -> Response {
  report = request.compute(() => posted.report())
  fingerprint = request.header("idempotency-key").map(key => receipts.fingerprint(key, body.bytes))
  database.write(request, caller, (state, tx) => {
    writer = access.writer(state, tx, customer)
    if fingerprint is some(sent) and state.receipts.retry(writer, sent, tx) is some(first) {
      return reply(first)
    }

    added = state.history.record_report(writer, report, tx.now)
    if fingerprint is some(sent) { state.receipts.keep(writer, sent, added, tx) }
    reply(added)
  }) catch e {
    // The server library takes another spelling of the URL for another post.
    if e.client_code() != rules.reused { fail e }
    reply(own_retry(caller, customer, fingerprint else fail e) else fail e)
  }
}

fn own_retry(caller: SignedIn<Text>, customer: Str, sent: Fingerprint) -> Added? {
  database.change(caller, (state, tx) => {
    writer = access.writer(state, tx, customer) catch error.Error { status: 403, .. } {
      return none
    }

    state.receipts.own_retry(writer, sent, tx)
  })
}

fn reply(added: Added) -> Response {
  Created(PostReply { id: added.entry, group: added.group, gap: added.gap }).respond()
}

fn Posted.report(self) -> Report {
  Report {
    actor: @actor,
    action: @action,
    correlation: @correlation,
    record: Record { type: @record.type, id: @record.id },
    before: read_fields("before", @before),
    after: read_fields("after", @after),
  }
}

fn read_fields(name: Str, record: json.RawJson) -> fields.Fields {
  parsed = error.check_field(name, json.Doc.read_json(record.text()), "can't be read as a record")
  fields.flatten(parsed.root()) catch e { fail error.with_field(e, name) }
}
