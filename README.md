# Searchable audit trail

An HTTP service that records who changed which fields, searches those changes under role-based
masking, and spots edits that bypassed the trail. NOTES.md has the open questions and the finer
rules.

## Running it
Build it with `stet build`, and then start it with a secret of at least 16 bytes for its operator:

    export OPERATOR_TOKEN=$(openssl rand -hex 24)
    tmp/main &

It listens on `HOST` and `PORT` (127.0.0.1:8080), and keeps its data, unencrypted, in the folder
`DATA` (data). Behind a proxy, list its public names in `HOSTS`.

The operator issues keys, and says which fields are sensitive. In bash:

    call() { curl -s -H "Authorization: Bearer $1" "127.0.0.1:8080$2" "${@:3}"; echo; }
    key() { call $OPERATOR_TOKEN /keys --json "$1" | sed 's/.*"token":"\([^"]*\)".*/\1/'; }
    APP=$(key '{"role": "application", "customer": "*", "label": "billing"}')
    ADMIN=$(key '{"role": "administrator", "customer": "acme", "label": "Dana"}')
    AUDITOR=$(key '{"role": "auditor", "customer": "acme", "label": "Eli"}')
    call $OPERATOR_TOKEN /record-types/settings/sensitive-fields -X PUT --json '{"fields": ["/pin"]}'

An application reports two changes. The second doesn't start where the first ended:

    call $APP /customers/acme/entries --json '{"actor": "ann", "action": "update",
      "record": {"type": "settings", "id": "main"},
      "before": {"mail": {"to": "a"}, "pin": 1}, "after": {"mail": {"to": "b"}, "pin": 2}}'
    call $APP /customers/acme/entries --json '{"actor": "bo", "action": "update",
      "record": {"type": "settings", "id": "main"},
      "before": {"mail": {"to": "c"}, "pin": 3}, "after": {"mail": {"to": "d"}, "pin": 3}}'
    call $ADMIN '/customers/acme/entries?kind=gap'
    call $AUDITOR /customers/acme/activity

The last two print this, apart from the times:

    {"entries":[{"id":2,"kind":"gap","at":"…","record":{"type":"settings","id":"main"},
      "previous":1,"since":"…","changes":[{"field":"/mail/to","before":"b","after":"c"}],
      "masked":["/pin"]}],"next":null}
    {"actors":[{"actor":"ann","entries":1},{"actor":"bo","entries":1}],"gaps":1}

## Routes
| Route | Who | What |
|-|-|-|
| `POST /keys` | operator | Issues a key for a `role` and a `customer`, and shows its token once. An application's or an auditor's may be for `*`, every customer |
| `GET /keys`, `DELETE /keys/:id` | operator | Lists keys, by `cursor`, or revokes one |
| `PUT`, `GET /record-types/:type/sensitive-fields` | operator | The type's sensitive `fields`, each with all that's below it. `*` is any one name or index, as in `/cards/*/number` |
| `POST /customers/:customer/entries` | application | Records a change, and replies with its `id`, its `group` and the `gap` before it, if any |
| `GET /customers/:customer/entries` | administrator, auditor | Searches |
| `GET /customers/:customer/entries/:id` | administrator, auditor | One entry |
| `GET /customers/:customer/count` | administrator, auditor | Counts a search's matches. Only an auditor may give it an `actor` |
| `GET /customers/:customer/groups` | administrator, auditor | Groups of related actions, newest first, by `cursor` and `limit` |
| `GET /customers/:customer/activity` | auditor | Counts a search's matches by actor, and its gaps apart |
| `GET /healthz` | anyone | Readiness |

**Posting.** `before` and `after` are the whole record, or null if it didn't or doesn't exist. Add a
`correlation` id to group the changes that one request or job made. Send an `Idempotency-Key`
header, so that a retry within a day isn't recorded twice.

**Entries.** A field is named by a JSON Pointer. A change leaves out `before` or `after` if the
field wasn't there. `masked` lists the sensitive fields that changed, for an administrator. A gap
has no actor, and happened between `since`, the time of the record's `previous` entry, and `at`.

**Filters.** An entry has to meet all that are given.
- `kind` (`change` or `gap`), `actor`, `action`, `correlation`, `group`, `record_type`, `record_id`.
- `from` (inclusive) and `until` (exclusive), as RFC 3339 times.
- `field`, which includes those below it, `value`, which is exact, and `contains`, which ignores
  case. One change has to meet all three, with its value either before or after.

**Paging.** Give `limit` (50, up to 500) and `order` (`newest` or `oldest`), and pass each reply's
`next` as `cursor` until it's null. A page of large entries may be short. With `newest` you get what
matched when you began, and with `oldest` you also get what arrives meanwhile.

On a million entries, a page by actor, record or group took about 1 ms. A count, or a search by
field or value alone, reads every entry in its period, at about 1.2 s a million, and is stopped
after 30 s.

## How the rules are checked
**Proved,** given that the store works as documented:
- A report's entry names its actor, and has every field that differs between its own before and
  after, with the true values, and no other field.
- A gap is recorded just when a report's start differs from the last result for that record. It has
  exactly those differences, and no actor.
- In the view of an entry that's made for an administrator, a sensitive field leaves only its name.
  Other values in that field, or more changes inside it, would leave the same. An auditor's view has
  every change.
- Permission to read a customer's history goes to just the administrators and auditors whose current
  key covers it, to count by actor to just those auditors, and to post to just those applications.
- No route alters or removes an entry, and a new one always goes at the end.

**Checked on every write:** only the operator changes keys and sensitive fields.

**Only tested:**
- Paging gives each match once, and filters and counts are right. They're compared with a plain
  model while entries arrive and the clock moves, and paging is also raced against posts.
- Filters, counts and replies use only the masked view. Two servers that differ in a secret have to
  send an administrator the same bytes.
- Signing in, and each route's asking for the right permission. Every route is tried across
  customers and roles, and with a revoked key.
- Reading JSON into fields, writing replies, and grouping.
- An acknowledged entry survives crashes and disk faults, and a retry isn't recorded twice.
- The largest records, through the built server (test/largest.py).
