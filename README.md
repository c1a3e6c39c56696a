# Searchable audit trail

This HTTP service answers a customer who asks "who changed our settings?". A company's applications
tell it about each change to a record, and it works out which fields differ and keeps that for good.
A customer's administrators can search their own history, with the sensitive fields masked. Auditors
can see those fields too, and can count activity by actor. If a record was edited and nobody
reported it, the service records a gap, and blames nobody.

## Trying it
Run these in bash, from the project's top. They need `stet`, `curl` and `openssl`.

The *operator* is whoever runs the service. Build it, and start it with a secret of at least 16
bytes for them:

    stet build
    export OPERATOR_TOKEN=$(openssl rand -hex 24)
    DATA=$(mktemp -d) tmp/main &> tmp/log &
    curl -s -o /dev/null --retry 10 --retry-connrefused 127.0.0.1:8080/healthz

Everyone else signs in with an *API key*, which the operator issues for one role and one customer,
or for `*`, which is every customer:

    call() { curl -s -H "Authorization: Bearer $1" "127.0.0.1:8080$2" "${@:3}"; echo; }
    issue() { call $OPERATOR_TOKEN /keys --json "$1" | sed 's/.*"token":"\([^"]*\)".*/\1/'; }
    APP=$(issue '{"role": "application", "customer": "*", "label": "billing"}')
    ADMIN=$(issue '{"role": "administrator", "customer": "acme", "label": "Dana"}')
    AUDITOR=$(issue '{"role": "auditor", "customer": "acme", "label": "Eli"}')

A field is named by a JSON Pointer, such as `/mail/to`. No field is sensitive until the operator
says so, by giving its pointer as a *mark* for one type of record:

    call $OPERATOR_TOKEN /record-types/settings/sensitive-fields -X PUT --json '{"fields": ["/pin"]}'

An application posts a *report* of each change, with the whole record before and after. The second
of these doesn't start where the first ended:

    call $APP /customers/acme/entries --json '{"actor": "ann", "action": "update",
      "record": {"type": "settings", "id": "main"},
      "before": {"mail": {"to": "a"}, "pin": 1}, "after": {"mail": {"to": "b"}, "pin": 2}}'
    call $APP /customers/acme/entries --json '{"actor": "bo", "action": "update",
      "record": {"type": "settings", "id": "main"},
      "before": {"mail": {"to": "c"}, "pin": 3}, "after": {"mail": {"to": "d"}, "pin": 3}}'

Each report becomes an *entry* in the customer's history, and so does the *gap* between these two.
The administrator searches for gaps, and the auditor counts the entries by actor:

    call $ADMIN '/customers/acme/entries?kind=gap'
    call $AUDITOR /customers/acme/activity

Those print the following, apart from the times and the line breaks. The administrator sees that the
pin changed, but not its values.

    {"entries":[{"id":2,"kind":"gap","at":"…","record":{"type":"settings","id":"main"},
      "previous":1,"since":"…","changes":[{"field":"/mail/to","before":"b","after":"c"}],
      "masked":["/pin"]}],"next":null}
    {"actors":[{"actor":"ann","entries":1},{"actor":"bo","entries":1}],"gaps":1}

Stop the server with `kill $!`.

## Routes
| Route | Who | What it does |
|-|-|-|
| `POST /keys` | operator | Issues an API key for a `role` and a `customer`, and shows its token once. An administrator's can't be for `*` |
| `GET /keys`, `DELETE /keys/:id` | operator | Lists the API keys, by `cursor`, or revokes one |
| `PUT`, `GET /record-types/:type/sensitive-fields` | operator | Replaces or shows the type's marks, as `fields` |
| `PUT`, `GET /record-types/:type/lists` | operator | Replaces or shows the type's declared `lists`, which are explained below |
| `POST /customers/:customer/entries` | application | Records a report, and replies with its entry's `id`, its `group` and the `gap` before it, if any |
| `GET /customers/:customer/entries` | administrator, auditor | Searches the entries |
| `GET /customers/:customer/entries/:id` | administrator, auditor | Shows one entry |
| `GET /customers/:customer/record` | administrator, auditor | Shows a record as it was last reported |
| `GET /customers/:customer/count` | administrator, auditor | Counts a search's matches. Only an auditor may give it an `actor` |
| `GET /customers/:customer/groups` | administrator, auditor | Lists the groups of related actions, newest first, by `cursor` and `limit` |
| `GET /customers/:customer/activity` | auditor | Counts a search's matches by actor, and its gaps apart |
| `GET /healthz` | anyone | Says that the server is ready |

The operator's own token can't read or post entries. NOTES.md has the finer rules and the limits on
sizes.

### Posting
`before` and `after` are the whole record, or null if it didn't or doesn't exist. Add a
`correlation` id to group the changes that one request or job made. Send an `Idempotency-Key`
header, so that a retry within a day isn't recorded twice, even if it comes with a new API key.

### Entries
A change leaves out `before` or `after` if the field wasn't there, and the field `""` is the record
itself. For an administrator, `masked` lists the sensitive fields that changed. A gap has no actor,
and happened between `since`, which is the time of the record's `previous` entry, and `at`.

### Marks
A mark covers a field and all that's below it, so the mark `""` is the whole record. A `*` stands
for any one name or index, as in `/cards/*/number`. Mark a list's items by `*` and not by index,
since they move.

A type's marks are refused, and stay as they were, if one has an empty name, as in `/pin/`, or a `*`
beside other characters, as in `/pin*`. If a field really has such a name, mark it through `*` or
its parent. Other misspellings can't be noticed: `/pim` is accepted, and leaves `/pin` in view.

### Declared lists
A list is compared index by index, so removing its first item changes all the rest. To have its
items followed as they move, the operator *declares* the list, and says what identifies an item.
That value is its *item key*. A type's declarations are for all customers, and look like this:

    {"lists": [{"field": "/members", "key": "email"}, {"field": "/ips"}]}

`key` is the literal name of the member that holds the item key. Without it, each item is its own
item key. The item key replaces the index in paths, as in `/members/b@x/role`, and an entry's
`keyed` lists the lists whose item keys are in its `changes` or `masked`, if there are any. **Don't
declare a list whose order matters,** such as firewall rules, since reordering it would be neither a
change nor a gap.
- `field` is the list's path as an entry names it, with `*` for any one name, so lists may nest, as
  in `/teams/*/tags`. The first declaration that fits wins.
- Over 200 declarations, an empty `key`, or a `field` that has over 10 names or would be refused as
  a mark, gets 400 and changes nothing.
- An item key has to be a text or a number of 1 to 256 bytes, and unique in its list. If one isn't,
  in either of the versions compared, that list goes by index.
- Declarations apply to the reports that arrive from then on. Older entries keep their paths.

### Marks on items
Once a list has been declared for a type, a mark on one of its items counts for all of them, whether
or not the list has that item. That holds in all of the type's entries and records, even those from
before the declaration, and lasts after it's removed. So `/members/a@x/pin` also masks
`/members/1/pin`, and `masked` names it by the path that was recorded. In a list that was never
declared, a mark covers only what it names.

If a mark covers the item keys of a list that was declared when its entry was recorded, as
`/members/0/email` or `/ips/*` does, the whole list is masked. Otherwise an administrator sees the
item keys, also in `masked`.

A declaration can't be forgotten, even a mistaken one, so to show more, change the marks. NOTES.md
has the special cases, under Masking.

### Records
`record?record_type=settings&record_id=main` needs both parameters, and refuses any other. It gives
the id and time of the record's latest report, and all of that report's `after`. In the example
above, the administrator gets this:

    {"record":{"type":"settings","id":"main"},"entry":3,"at":"…","fields":[
      {"field":"","value":{}},{"field":"/mail","value":{}},{"field":"/mail/to","value":"d"}]}

Paths, values and `keyed` are as in an entry, but lists follow the declarations in force when you
ask. A deleted record has no fields, and one that was never reported gets 404. **An administrator's
reply leaves out the sensitive fields,** such as `/pin` here, and doesn't say whether there are any.

### Searching
An entry has to meet all the filters that are given. `entries`, `count`, `activity` and `groups`
refuse a parameter that they don't know, with 400 and its name in `field`.
- `kind` is `change` or `gap`. `actor`, `action`, `correlation`, `group`, `record_type` and
  `record_id` have to match exactly.
- `from` is inclusive and `until` is exclusive. Both are RFC 3339 times.
- `field` includes the fields below it, `value` is exact, and `contains` ignores case. One change
  has to meet all three, with its value either before or after.
- In `field`, a name that's just `*` stands for any one name or index, as in `/cards/*/number`.
  Every other name is literal.
- A `value` that's a JSON number also finds that number in any spelling, so `19.90` finds 19.9.
  Texts are compared letter for letter.

To page through the matches, pass each reply's `next` as `cursor` until it's null. `limit` is 50
unless you give it, and may be up to 500, but a page of large entries may be short. With
`order=newest`, which is the default, you get what matched when you began. With `order=oldest` you
also get what arrives meanwhile. `count` and `activity` ignore all three, so that a search's query
can be reused.

## Running it for real
The server listens on `HOST` and `PORT`, which are 127.0.0.1 and 8080 unless you set them. It keeps
its data, unencrypted, in the folder `DATA`, which is `data` unless you set it, and refuses to start
if a journal or a table there has been cut short. Behind a proxy, list its public names in `HOSTS`.

### Speed
On a million entries, a page by actor, record or group took about 1 ms, and `activity` took 4 s for
a million actors. A count, or a search by field or value alone, reads every entry in its period.
That took about 1.2 s for a million small entries, and 20 s for 10,000 that each changed 5,000
fields. It fails with 504 after 30 s, or with 503 after 10 s if the store is compacting its files.
Finding a period takes a few lookups, and a few more for each time that the clock has been set back
between two of the customer's posts.

An administrator's search takes longer for each list that a type with marks has ever had declared.
With 200, a count of small entries took five times as long.

Each path in a declared list repeats its item keys. At worst, with 256-byte ones nested four or five
deep above 10,000 fields, a post took 2 s, during which other posts wait, and the server took about
750 MB. One such entry can be nearly 190 MB of JSON. Its record was 94 MB, and took under a second
to show. Twelve requests for it at once took 2.5 s and 1.1 GB.

### Data from older releases
- If a release indexed the entries by the hour, the first start reads every entry before it listens.
  That took about 20 s for 20,000 that each changed 5,000 fields. If it's cut short, the next start
  goes on with it. Take a backup first, since going back needs one.
- If a declaration was removed under a release that didn't remember those, it only counts for marks
  in the entries that were recorded while it was in force.
- If a release didn't save which API keys sent a post, any of them may have. So for a day, one that
  reuses its own `Idempotency-Key` for that very post gets the first reply, and not 409.

## What is proved, and what is only tested
`stet prove --thorough` checks the proofs, and `stet test --thorough --scripts` runs the tests.

### Proved
These are proved for calls that return, given that the store works as documented. Which fields an
entry, a gap or a record has, and their values, is proved outside declared lists, and only tested
inside.
- **Entries.** A report's entry has its actor, action, correlation id, record and time. It lists
  every field that differs between its own before and after, once, with the true values, and no
  other field.
- **Gaps.** A gap is recorded just when a field at the start of a report differs from that record's
  last result. A report that starts exactly there never has one, whatever is declared. A gap comes
  right before the report's entry, has exactly those differences and no actor, and gives the id and
  time of the record's previous report. A report adds no other entry.
- **Every route.** None alters or removes an entry, or removes a group, or forgets which entry was a
  record's last, or that a list was declared. A new entry goes at the end. Only the operator changes
  API keys, marks and declarations.
- **Last known fields.** Only a recorded report changes what a record's next report is compared
  with. After the record's first report, each field that takes a new value there is listed, with
  that value, in one of the record's new entries.
- **Masking.** An administrator's view of an entry has only the name of a sensitive field that
  changed. If the entry notes a list as declared, and a mark covers its item keys, they see no path
  inside that list. An auditor's view has every change. Two edits that differ only inside sensitive
  fields, and change the same ones, look the same to an administrator. That last is only tested for
  a type that has ever had declarations.
- **Marks on items.** If a declaration's `field` names a list, or ever did, a mark on one item masks
  the same place in every item. That holds in all of the type's entries and records, unless the
  entry shows that the field isn't a list.
- **Records.** A record is found just when it was reported for that customer, and has the id and
  time of its latest report. No path comes twice, and each field that's shown has its last reported
  value. An auditor gets every field, as does an administrator if the type has no marks. An
  administrator sees no field at or below a mark, and gets exactly those that they'd see in an entry
  that created the record now. Looking saves nothing, and reads one row from the disk.
- **Searches.** A page has the next entries that meet the filter, in order. Following the cursors to
  the end gives every entry that matched at the start, and none twice, however many arrive
  meanwhile. A count is the number of matches, and the counts by actor give each just their own.
  The ranges of ids that a search reads have all of its period's entries beyond the cursor, and no
  others, even if the clock was set back.
- **No leak through a search.** A page, where it ends, its cursor and a count depend only on what
  the reader may see of the entries. So they tell no more about a masked field than those do.
- **Pages of groups.** A page has the next groups below its cursor, each once, and skips none.
- **Permission.** Just the administrators and auditors whose current API key covers a customer may
  read its history, just those auditors may read `activity`, and just those applications may post.
  An administrator can still add up an actor's entries or groups, and so see how active they were.

Two of those are also checked on every write: that entries are only appended, and that only the
operator changes API keys, marks and declarations.

### Where the proofs stop
- "Inside a declared list" means anywhere below a declaration's `field`, even if that isn't a list.
  So declaring `/*` leaves only a record's top-level fields proved.
- A search by `actor`, `action`, `correlation`, `group`, `record_type`, `record_id` or `kind=gap`
  reads an index on disk, which the prover can't follow. What's proved of searches then takes it for
  granted that reading the index gives the tagged entries in the range, in order. That's only
  tested.
- The proof of paging is for a search during which the marks and declarations stay the same.
- What's said of searches, and of a record's last or previous entry, assumes that the stored history
  is consistent (`History.is_valid`). It's proved that a new one is and that every route keeps it
  so, but that isn't checked as the files are opened.
- The proofs begin with a record's fields and a parsed query, and end before a reply is written.
  They cover the functions that today's routes call, and say nothing of how long a reply takes,
  which can show roughly how large a masked value is.
- Two texts that differ only in halves of surrogate pairs are read as the same (NOTES.md).

### Only tested
- Matching a declared list's items by item key is only tested, and so are the changes and gaps in
  it, and what an entry notes of which lists were declared and show item keys. Entries, gaps and
  masks are compared with a plain model, while the declarations change (src/lists_model.tests).
- The same model checks a record's fields inside declared lists, that marks spread over no list that
  was never declared, which names could be indexes, and that declaring one item's list counts for
  the other items'.
- The index, and searches, counts and groups from end to end, are compared with another plain model,
  by every condition, while entries arrive and the clock moves (src/search.tests). Paging through
  entries and through groups is also raced against posts.
- Whole replies, refusals included, give no secret away. Two servers that differ in secrets have to
  send an administrator the same bytes, with secrets at the top, in lists, under a `*`, as item keys
  and left in the record.
- Callers are signed in, and each route asks for the right permission. Every route is tried across
  customers and roles, and with a revoked API key.
- An acknowledged entry survives crashes and disk faults, and a record is never older than an
  acknowledged post, under races too. A retry isn't recorded twice, whichever API key sends it and
  however its URL is spelled.
- The first start on an older release's data notes the time of every entry.
- A mistyped mark or an unknown query parameter is refused.
- Tests alone cover reading JSON into fields, reading JSON Pointers, which spellings are the same
  number, writing replies, and which group an action joins.
- The largest records go through the built server (test/largest.py), and there a record and a short
  period take under 0.2 s among many large entries (test/long_history.py).
- A retry after a day, and a clock that's set back, have only been tried on a simulated clock.
