// The operator's routes for saying which fields of each type of record are sensitive.
import error
import json { Json }
import server/http { Request, Response, Staff }
import server/verbs { Verbs }
import ./names { Slug }
import ./patterns { Pattern }
import ./pointers
import ./state { database }
import ./typos

pub fn add_routes(edit router: http.Router<Text>) {
  router.read("GET /record-types/:record_type/sensitive-fields", show)
  router.write("PUT /record-types/:record_type/sensitive-fields", replace_all)
}

// Every field of every entry that an administrator reads is tested against each of these.
type Pointers = List<Text> where it.size <= 200, "must have at most 200 fields"

data SensitiveFields is Json { fields: Pointers }
data SensitiveFieldsReply is Json { fields: List<Text> }

fn reply(marks: [Pattern]) -> SensitiveFieldsReply {
  SensitiveFieldsReply { fields: marks.map(pointers.format) }
}

fn show(_: Staff<Text>, request: Request, record_type: Slug) -> SensitiveFieldsReply {
  database.read(request, state => reply(state.history.marks.get(record_type) else []))
}

fn replace_all(
  operator: Staff<Text>,
  request: Request,
  record_type: Slug,
  new: SensitiveFields,
) -> Response {
  parsed = new.fields.map(field => pointers.parse(field))
  if typos.refusal("fields", parsed) is some(refusal) { return refusal }

  marks =
    parsed.map(mark => error.check_field("fields", mark, "must be JSON Pointers, such as /a/b"))
  database.write(request, operator, (state, tx) => {
    tx.allow_when_full()
    state.history.marks.put(record_type, marks)
    http.json_of(200, reply(marks))
  })
}
