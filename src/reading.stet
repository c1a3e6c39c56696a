// The routes by which administrators and auditors read a customer's history.
import error
import server/http { Request, SignedIn }
import server/verbs { Verbs }
import ./access
import ./names { Slug }
import ./replies { EntryReply }
import ./state { database }

pub fn add_routes(edit router: http.Router<Text>) {
  router.read("GET /customers/:customer/entries/:id", show)
}

fn show(caller: SignedIn<Text>, request: Request, customer: Slug, id: Int) -> EntryReply {
  database.read(request, state => {
    reader = access.reader(state, caller, customer)
    replies.entry(error.found(state.history.entry(reader, id)))
  })
}
