// The operator's routes for saying which lists of each type of record are compared by key.
import error
import json { Json }
import server/http { Request, Response, Staff }
import server/verbs { Verbs }
import ./lists { Declaration, max_depth }
import ./names { Slug }
import ./patterns { Pattern }
import ./pointers
import ./state { database }
import ./typos

pub fn add_routes(edit router: http.Router<Text>) {
  router.read("GET /record-types/:record_type/lists", show)
  router.write("PUT /record-types/:record_type/lists", replace_all)
}

type KeyName = Text where not it.is_empty(), "can't be empty"

data NewList { field: Text, key: KeyName? = none }

type NewLists = List<NewList> where it.size <= 200, "must have at most 200 declarations"

data Declared is Json { lists: NewLists }

data ListReply { field: Text, key: Text? }
data DeclaredReply is Json { lists: List<ListReply> }

fn reply(declarations: [Declaration]) -> DeclaredReply {
  DeclaredReply {
    lists: declarations.map(list => ListReply {
      field: pointers.format(list.field),
      key: list.key,
    }),
  }
}

fn show(_: Staff<Text>, request: Request, record_type: Slug) -> DeclaredReply {
  database.read(request, state => reply(state.history.declarations.get(record_type) else []))
}

fn replace_all(
  operator: Staff<Text>,
  request: Request,
  record_type: Slug,
  new: Declared,
) -> Response {
  parsed = new.lists.map(list => pointers.parse(list.field))
  if typos.refusal("lists", parsed) is some(refusal) { return refusal }

  declarations = List.filled_by(parsed.size, i => Declaration {
    field: checked_field(parsed[i]),
    key: new.lists[i].key,
  })

  database.write(request, operator, (state, tx) => {
    tx.allow_when_full()
    state.history.declare(record_type, declarations)
    http.json_of(200, reply(declarations))
  })
}

fn checked_field(parsed: Pattern?) -> Pattern {
  field = error.check_field("lists", parsed, "must have JSON Pointers, such as /a/b")
  if field.size > max_depth {
    fail error.with_field(
      error.bad_request("must have at most {max_depth} names in a field"),
      "lists",
    )
  }

  field
}
