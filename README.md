# Searchable audit trail

An HTTP service that records who changed which fields, searches those changes under role-based
masking, and spots edits that bypassed the trail. NOTES.md has the finer rules.

## Running it
Build it with `stet build`, and then start it with a secret of at least 16 bytes for its operator:

    export OPERATOR_TOKEN=$(openssl rand -hex 24)
    tmp/main &

It listens on `HOST` and `PORT` (127.0.0.1:8080), and keeps its data, unencrypted, in the folder
`DATA` (data). Behind a proxy, list its public names in `HOSTS`.

If the data is from a release that indexed entries by the hour, the first start reads every entry
before it listens, which took about 20 s for 20,000 that each changed 5,000 fields. If that's cut
short, the next start goes on with it. Take a backup first, since going back needs one.

The operator issues keys, and says which fields are sensitive. None is until then. The operator's
own token can't read or post entries. In bash:

    call() { curl -s -H "Authorization: Bearer $1" "127.0.0.1:8080$2" "${@:3}"; echo; }
    key() { call $OPERATOR_TOKEN /keys --json "$1" | sed 's/.*"token":"\([^"]*\)".*/\1/'; }
    APP=$(key '{"role": "application", "customer": "*", "label": "billing"}')
    ADMIN=$(key '{"role": "administrator", "customer": "acme", "label": "Dana"}')
    AUDITOR=$(key '{"role": "auditor", "customer": "acme", "label": "Eli"}')
    call $OPERATOR_TOKEN /record-types/settings/sensitive-fields -X PUT --json '{"fields": ["/pin"]}'

An application reports two changes. The second doesn't start where the first ended:

    call $APP /customers/acme/entries --json '{"actor": "ann", "action": "update",
      "record": {"type": "settings", "id": "main"},
      "before": {"mail": {"to": "a"}, "pin": 1}, "after": {"mail": {"to": "b"}, "pin": 2}}'
    call $APP /customers/acme/entries --json '{"actor": "bo", "action": "update",
      "record": {"type": "settings", "id": "main"},
      "before": {"mail": {"to": "c"}, "pin": 3}, "after": {"mail": {"to": "d"}, "pin": 3}}'
    call $ADMIN '/customers/acme/entries?kind=gap'
    call $AUDITOR /customers/acme/activity

The last two print this, apart from the times:

    {"entries":[{"id":2,"kind":"gap","at":"…","record":{"type":"settings","id":"main"},
      "previous":1,"since":"…","changes":[{"field":"/mail/to","before":"b","after":"c"}],
      "masked":["/pin"]}],"next":null}
    {"actors":[{"actor":"ann","entries":1},{"actor":"bo","entries":1}],"gaps":1}

## Routes
| Route | Who | What |
|-|-|-|
| `POST /keys` | operator | Issues a key for a `role` and a `customer`, and shows its token once. An application's or an auditor's may be for `*`, every customer |
| `GET /keys`, `DELETE /keys/:id` | operator | Lists keys, by `cursor`, or revokes one |
| `PUT`, `GET /record-types/:type/sensitive-fields` | operator | The type's sensitive `fields`, each with all that's below it. `*` is any one name or index, as in `/cards/*/number` |
| `PUT`, `GET /record-types/:type/lists` | operator | The type's `lists` whose items are matched by key, for all customers |
| `POST /customers/:customer/entries` | application | Records a change, and replies with its `id`, its `group` and the `gap` before it, if any |
| `GET /customers/:customer/entries` | administrator, auditor | Searches |
| `GET /customers/:customer/entries/:id` | administrator, auditor | One entry |
| `GET /customers/:customer/record` | administrator, auditor | The record with a `record_type` and a `record_id`, as it was last reported |
| `GET /customers/:customer/count` | administrator, auditor | Counts a search's matches. Only an auditor may give it an `actor` |
| `GET /customers/:customer/groups` | administrator, auditor | Groups of related actions, newest first, by `cursor` and `limit` |
| `GET /customers/:customer/activity` | auditor | Counts a search's matches by actor, and its gaps apart |
| `GET /healthz` | anyone | Readiness |

**Marking.** A list is refused if a mark has an empty name, as in `/pin/`, or a `*` beside other
characters, as in `/pin*`. If a field really has such a name, mark it through `*` or its parent.
Other misspellings can't be noticed: `/pim` is accepted, and leaves `/pin` in view. Mark a list's
items by `*` and not by index, since they move. The mark `""` is the whole record.

**Declaring lists.** A list is compared by index, so removing its first item changes all the rest.
To follow its items by key, declare it:

    {"lists": [{"field": "/members", "key": "email"}, {"field": "/ips"}]}

`key` is the literal name of the member that identifies an item. Without it, each item is its own
key. The key replaces the index in paths, as in `/members/b@x/role`. **Don't declare a list whose
order matters,** such as firewall rules: reordering it would be neither a change nor a gap.
- `field` is the list's path as an entry names it, with `*` for any one name, so lists may nest, as
  in `/teams/*/tags`. The first declaration that fits wins.
- Over 200 declarations, an empty `key`, or a `field` that has over 10 names or would be refused as
  a mark, gets 400 and changes nothing.
- A key has to be a text or a number of 1 to 256 bytes, and unique in its list. If one isn't, in
  either of the versions compared, that list goes by index.
- Declarations apply to the reports that arrive from then on. Older entries keep their paths.
- If a mark covers the keys of a list that was declared when its entry was recorded, as
  `/members/0/email` or `/ips/*` does, the whole list is masked. Otherwise an administrator sees the
  keys, also in `masked`.

**Marks on items.** Once a list has been declared for a type, a mark on one of its items counts for
all of them, in all of that type's entries and records. That includes entries from before the
declaration, and lasts after it's removed. So `/members/a@x/pin` also masks `/members/1/pin`. In a
list that was never declared, a mark covers only what it names. NOTES.md has the special cases.
- Paths stay as they were recorded, and `masked` has them so.
- A declaration can't be forgotten, even a mistaken one. To show more, change the marks. The
  exception is one that was removed under a release from before this rule. It only counts in the
  entries that were recorded while it was in force.
- An administrator's search takes longer for each list that a type with marks has ever had declared.
  With 200, a count of small entries took five times as long.

**Posting.** `before` and `after` are the whole record, or null if it didn't or doesn't exist. Add a
`correlation` id to group the changes that one request or job made. Send an `Idempotency-Key`
header, so that a retry within a day isn't recorded twice, even if it comes with a new API key.

**Entries.** A field is named by a JSON Pointer. A change leaves out `before` or `after` if the
field wasn't there. `masked` lists the sensitive fields that changed, for an administrator. A gap
has no actor, and happened between `since`, the time of the record's `previous` entry, and `at`.
`keyed` lists the lists whose keys are in the paths of `changes` or `masked`, if there are any.

**Records.** `record?record_type=settings&record_id=main` needs both parameters, and refuses any
other. It gives the id and time of the record's latest report, and that report's `after`, unpaged:

    {"record":{"type":"settings","id":"main"},"entry":3,"at":"…","fields":[{"field":"","value":{}},
      {"field":"/mail","value":{}},{"field":"/mail/to","value":"d"}]}

Paths, values and `keyed` are as in an entry, but lists follow the declarations in force when you
ask. A deleted record has no fields, and one that was never reported gets 404. **An administrator's
reply leaves out the sensitive fields,** such as `/pin` here, and doesn't say whether there are any.

**Filters.** An entry has to meet all that are given. `entries`, `count`, `activity` and `groups`
refuse a parameter that they don't know, with 400 and its name in `field`.
- `kind` (`change` or `gap`), `actor`, `action`, `correlation`, `group`, `record_type`, `record_id`.
- `from` (inclusive) and `until` (exclusive), as RFC 3339 times.
- `field`, which includes those below it, `value`, which is exact, and `contains`, which ignores
  case. One change has to meet all three, with its value either before or after.
- In `field`, a name that's just `*` stands for any one name or index, as in `/cards/*/number`.
  Every other name is literal.
- A `value` that's a JSON number also finds that number in any spelling, so `19.90` finds 19.9.
  Texts are compared letter for letter.

**Paging.** Give `limit` (50, up to 500) and `order` (`newest` or `oldest`), and pass each reply's
`next` as `cursor` until it's null. A page of large entries may be short. With `newest` you get what
matched when you began, and with `oldest` you also get what arrives meanwhile. `count` and
`activity` ignore all three, so that a search's query can be reused.

On a million entries, a page by actor, record or group took about 1 ms. A count, or a search by
field or value alone, reads every entry in its period, and no others. That took about 1.2 s for a
million small entries, and 20 s for 10,000 that each changed 5,000 fields. It fails with 504 after
30 s, or with 503 after 10 s if the store is compacting its files. Finding a period takes a few
lookups, and a few more for each time that the clock has been set back between two of the customer's
posts.

Each path in a declared list repeats its keys. At worst, with 256-byte keys nested four or five deep
above 10,000 fields, a post took 2 s, during which other posts wait, and the server about 750 MB.
One such entry can be nearly 190 MB of JSON. Its record was 94 MB, and took under a second to show.
Twelve requests for it at once took 2.5 s and 1.1 GB. `activity` took 4 s for a million actors.

The server refuses to start on a journal or a table that has been cut short.

## How the rules are checked
**Proved,** given that the store works as documented, and for calls that return. Which fields an entry,
a gap or a record has, and their values, is proved outside declared lists, and only tested inside.
- **Entries.** A report's entry has its actor, action, correlation id, record and time. It lists
  every field that differs between its own before and after, once, with the true values, and no
  other field.
- **Gaps.** A gap is recorded just when a field at the start of a report differs from that record's
  last result. A report that starts exactly there never has one, whatever is declared. A gap comes
  right before the report's entry, has exactly those differences and no actor, and gives the id and
  time of the record's previous report. A report adds no other entry.
- **Every route.** None alters or removes an entry, or removes a group, or forgets which entry was a
  record's last, or that a list was declared. A new entry goes at the end. Only the operator changes
  keys, sensitive fields and declarations.
- **Last known fields.** Only a recorded report changes what a record's next report is compared
  with. After the record's first report, each field that takes a new value there is listed, with
  that value, in one of the record's new entries.
- **Masking.** An administrator's view of an entry has only the name of a sensitive field that
  changed. If the entry notes a list as declared, and a mark covers its keys, they see no path
  inside that list. An auditor's view has every change. Two edits that differ only inside sensitive
  fields, and change the same ones, look the same to an administrator. That last is only tested for
  a type that has ever had declarations.
- **Marks on items.** If a declaration's `field` names a list, or ever did, a mark on one item masks
  the same place in every item. That holds in all of the type's entries and records, unless the
  entry shows that the field isn't a list.
- **Records.** A record is found just when it was reported for that customer, and has the id and
  time of its latest report. No path comes twice, and each field that's shown has its last reported
  value. An auditor gets every field, as does an administrator if the type has no marks. An
  administrator sees no field at or below a mark, and gets exactly those that they'd see in an entry
  that created the record now. Looking saves nothing, and reads one row from the disk.
- **Searches.** A page has the next entries that meet the filter, in order. Following the cursors to
  the end gives every entry that matched at the start, and none twice, however many arrive
  meanwhile. A count is the number of matches, and the counts by actor give each just their own.
  The ranges of ids that a search reads have all of its period's entries beyond the cursor, and no
  others, even if the clock was set back.
- **No leak through a search.** A page, where it ends, its cursor and a count depend only on what
  the reader may see of the entries. So they tell no more about a masked field than those do.
- **Pages of groups.** A page has the next groups below its cursor, each once, and skips none.
- **Permission** to read a customer's history goes to just the administrators and auditors whose
  current key covers it, to read the activity report to just those auditors, and to post to just
  those applications. An administrator can still add up an actor's entries or groups.

**Where the proofs stop:**
- "Inside a declared list" means anywhere below a declaration's `field`, even if that isn't a list.
  So declaring `/*` leaves only a record's top-level fields proved.
- A search by `actor`, `action`, `correlation`, `group`, `record_type`, `record_id` or `kind=gap`
  reads an index on disk, which the prover can't follow. What's proved of searches then takes it for
  granted that reading the index gives the tagged entries in the range, in order. That's only
  tested.
- The proof of paging is for a search during which the marks and declarations stay the same.
- What's said of searches, and of a record's last or previous entry, assumes that the stored history
  is consistent (`History.is_valid`). It's proved that a new one is and that every route keeps it
  so, but that isn't checked as the files are opened.
- The proofs begin with a record's fields and a parsed query, and end before a reply is written.
  They cover the functions that today's routes call, and say nothing of how long a reply takes,
  which can show roughly how large a masked value is.
- Two texts that differ only in halves of surrogate pairs are read as the same (NOTES.md).

**Also checked on every write:** that entries are only appended, and that only the operator changes
keys, sensitive fields and declarations.

**Only tested:**
- Matching a declared list's items by key, and so which changes and gaps it has, and noting in an
  entry which lists were declared and show keys. Entries, gaps and masks are compared with a plain
  model, while the declarations change.
- That marks spread over no list that was never declared, which names could be indexes, and that
  declaring one item's list counts for the other items'. Those and a record's fields inside declared
  lists are compared with the same model. That a record is never older than an acknowledged post is
  tested under races, crashes and disk faults.
- That the first start on an older release's data notes the time of every entry.
- The index, and searches, counts and groups from end to end. They're compared with a plain model,
  by every condition, while entries arrive and the clock moves. Paging through entries and through
  groups is also raced against posts.
- That whole replies, refusals included, give no secret away. Two servers that differ in secrets
  have to send an administrator the same bytes, with secrets at the top, in lists, under a `*` and
  as a list's keys.
- That a mistyped mark or an unknown query parameter is refused, and which spellings are the same
  number.
- Signing in, and each route's asking for the right permission. Every route is tried across
  customers and roles, and with a revoked key.
- Reading JSON into fields, reading JSON Pointers, writing replies, and which group an action joins.
- An acknowledged entry survives crashes and disk faults, and a retry isn't recorded twice,
  whichever key sends it and however its URL is spelled.
- The largest records, through the built server (test/largest.py), and that a record and a short
  period take under 0.2 s among many large entries (test/long_history.py).
- A retry after a day and a clock that's set back, which have only been tried on a simulated clock.
