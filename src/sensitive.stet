// The operator's routes for saying which fields of each type of record are sensitive.
import error
import json { Json }
import server/http { Request, Response, Staff }
import server/verbs { Verbs }
import ./names { Slug }
import ./patterns { Pattern }
import ./pointers
import ./state { database }

pub fn add_routes(edit router: http.Router<Text>) {
  router.read("GET /record-types/:record_type/sensitive-fields", show)
  router.write("PUT /record-types/:record_type/sensitive-fields", replace_all)
}

// Every field of every entry that an administrator reads is tested against each of these.
type Pointers = List<Text> where it.size <= 200, "must have at most 200 fields"

data SensitiveFields is Json { fields: Pointers }
data SensitiveFieldsReply is Json { fields: List<Text> }

fn reply(marks: [Pattern]) -> SensitiveFieldsReply {
  SensitiveFieldsReply { fields: marks.map(pointers.format) }
}

fn show(_: Staff<Text>, request: Request, record_type: Slug) -> SensitiveFieldsReply {
  database.read(request, state => reply(state.history.marks.get(record_type) else []))
}

fn replace_all(
  operator: Staff<Text>,
  request: Request,
  record_type: Slug,
  new: SensitiveFields,
) -> Response {
  if new.fields.first_where(field => is_mistyped(field)) is some(mark) {
    return refusal_of("fields", mark)
  }

  marks = new.fields.map(field => {
    error.check_field("fields", pointers.parse(field), "must be JSON Pointers, such as /a/b")
  })

  database.write(request, operator, (state, tx) => {
    tx.allow_when_full()
    state.history.marks.put(record_type, marks)
    http.json_of(200, reply(marks))
  })
}

// A mark such as /pin/ or /pin* is a valid pointer, but doesn't mask the /pin that was meant.
pub fn is_mistyped(mark: Str) -> Bool {
  pattern = pointers.parse(mark) else return false
  pattern.any(name => name.is_empty() or (name.contains("*") and name != "*"))
}

// This has the form of any other refusal. It isn't an Error, whose message can't quote an input.
pub fn refusal_of(member: Str, mark: Str) -> Response {
  message = "{member}: \"{mark}\" has an empty name, or a * beside other characters"
  body = json.object().put("error", "bad_request").put("message", message).put("field", member)
  http.json(400, body.finish())
}
