// The routes by which administrators and auditors read a customer's history.
import error
import format
import json { Json }
import url
import server/http { Request, Response, SignedIn }
import server/verbs { Verbs }
import ./access
import ./entries { EntryId, Record }
import ./filters { Conditions, Filter }
import ./names { Label, Slug }
import ./replies { EntryReply, GroupReply }
import ./search { Activity, PageSize, Paging }
import ./state { database }

pub fn add_routes(edit router: http.Router<Text>) {
  router.read("GET /customers/:customer/groups", list_groups)

  // These may read a customer's whole history, which they do at a low priority. With the longest
  // keys in every path, even one entry can take nearly 200 MB of JSON. So entries are encoded
  // inside `database.read`, where other requests get their turns.
  router.with(http.Options { slow: :finish, memory: 1 << 30 }, group => {
    group.read("GET /customers/:customer/entries/:id", show)
    group.read("GET /customers/:customer/entries", list)
    group.read("GET /customers/:customer/count", count)
    group.read("GET /customers/:customer/activity", activity)
    group.read("GET /customers/:customer/record", show_record)
  })
}

fn show(caller: SignedIn<Text>, request: Request, customer: Slug, id: Int) -> Response {
  database.read(request, state => {
    reader = access.reader(state, caller, customer)
    http.json_of(200, replies.entry(error.found(state.history.entry(reader, id))))
  })
}

fn names_in<T: http.Query>() -> List<Text> {
  format.names_of<T, http.InQuery>().map(name => copy name)
}

// `count` and `activity` accept paging too, and ignore it, so that a search's query can be reused.
const search_parameters = names_in<Conditions>() + names_in<Paging>()

// The server library drops a parameter that no input has, which would widen a mistyped search.
fn refuse_unknown_parameters(request: Request, known: [Text]) {
  (_, query) = request.target().cut('?')
  for parameter in url.parse_query(query else "") {
    if not known.has(parameter.name) {
      fail error.with_field(error.bad_request("isn't a parameter of this route"), parameter.name)
    }
  }
}

data PageReply { entries: List<EntryReply>, next: Int? }
PageReply is Json { writes_null = true }

fn list(
  caller: SignedIn<Text>,
  request: Request,
  customer: Slug,
  wanted: Conditions,
  paging: Paging,
) -> Response {
  refuse_unknown_parameters(request, search_parameters)
  database.read(request, state => {
    reader = access.reader(state, caller, customer)
    page = search.page(state.history, reader, Filter(wanted), paging)
    http.json_of(200, PageReply { entries: page.entries.map(replies.entry), next: page.next })
  })
}

data CountReply is Json { count: Int }

fn count(
  caller: SignedIn<Text>,
  request: Request,
  customer: Slug,
  wanted: Conditions,
) -> CountReply {
  refuse_unknown_parameters(request, search_parameters)
  database.read(request, state => {
    reader = access.reader(state, caller, customer)
    if wanted.actor is not none { _ = reader.as_auditor() }
    CountReply { count: search.count(state.history, reader, Filter(wanted)) }
  })
}

fn activity(
  caller: SignedIn<Text>,
  request: Request,
  customer: Slug,
  wanted: Conditions,
) -> Activity {
  refuse_unknown_parameters(request, search_parameters)
  database.read(request, state => {
    auditor = access.reader(state, caller, customer).as_auditor()
    search.activity(state.history, auditor, Filter(wanted))
  })
}

data RecordWanted { record_type: Slug, record_id: Label }
RecordWanted is http.Query { null_is_none = false }

const record_parameters = names_in<RecordWanted>()

fn show_record(
  caller: SignedIn<Text>,
  request: Request,
  customer: Slug,
  wanted: RecordWanted,
) -> Response {
  refuse_unknown_parameters(request, record_parameters)
  record = Record { type: wanted.record_type, id: wanted.record_id }
  database.read(request, state => {
    reader = access.reader(state, caller, customer)
    http.json_of(200, replies.snapshot(error.found(state.history.snapshot(reader, record))))
  })
}

data GroupPaging is http.Query { cursor: EntryId? = none, limit: PageSize = 50 }

const group_parameters = names_in<GroupPaging>()

data GroupsReply { groups: List<GroupReply>, next: Int? }
GroupsReply is Json { writes_null = true }

fn list_groups(
  caller: SignedIn<Text>,
  request: Request,
  customer: Slug,
  paging: GroupPaging,
) -> GroupsReply {
  refuse_unknown_parameters(request, group_parameters)
  database.read(request, state => {
    reader = access.reader(state, caller, customer)
    page = state.history.groups.page(reader, paging.cursor, paging.limit)
    GroupsReply {
      groups: page.groups.map(((id, group)) => replies.group(id, group)),
      next: page.next,
    }
  })
}
