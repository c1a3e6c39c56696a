// Refuses a mark or a declaration such as /pin/ or /pin*. It's a valid pointer, but doesn't name
// the /pin that was meant.
import json
import server/http { Response }
import ./patterns { Pattern }
import ./pointers

// Takes the parsed pointers of one member of a body, and returns the refusal of the first that's
// mistyped. It leaves those that aren't pointers at all to the caller.
pub fn refusal(member: Str, parsed: [Pattern?]) -> Response? {
  for given in parsed {
    if given is some(pattern) and is_mistyped(pattern) { return refusal_of(member, pattern) }
  }

  none
}

fn is_mistyped(pattern: Pattern) -> Bool {
  pattern.any(name => name.is_empty() or (name.contains("*") and name != "*"))
}

// This has the form of any other refusal. It isn't an Error, whose message can't quote an input.
fn refusal_of(member: Str, mistyped: Pattern) -> Response {
  pointer = pointers.format(mistyped)
  message = "{member}: \"{pointer}\" has an empty name, or a * beside other characters"
  body = json.object().put("error", "bad_request").put("message", message).put("field", member)
  http.json(400, body.finish())
}
