// Defining forms, which only supervisors may do.
import error
import json { Json }
import server/http { Request, Response, SignedIn, Staff }
import server/verbs { Verbs }
import /src/form { Form }
import /src/form_checks
import /src/state { database, Revised, State }
import ./queries { Deleting, PageSize, Replacing }

pub fn add_routes(edit router: http.Router<Text>) {
  router.read("GET /forms", list)
  router.read("GET /forms/:id", show)
  router.write("DELETE /forms/:id", delete)

  router.with(http.Options { max_body: 2 << 20, cpu: 1s }, group => {
    // allow(mass-assignment): A supervisor sets all of a form.
    group.write("POST /forms", create)

    // allow(mass-assignment): A supervisor sets all of a form.
    group.write("PUT /forms/:id", revise)
  })
}

data Summary is Json { id: Text, revision: Int, code: Text, title: Text }
data Summaries is Json { forms: List<Summary>, next: Text? }
data Detail is Json { id: Text, revision: Int, form: Form }

fn summary(id: Str, stored: Revised<Form>) -> Summary {
  Summary { id, revision: stored.revision, code: stored.content.code, title: stored.content.title }
}

data Wanted is http.Query { from: Text = "", limit: PageSize = 50 }

fn list(_: SignedIn<Text>, request: Request, wanted: Wanted) -> Summaries {
  database.read(request, state => {
    page = state.forms.all().page(wanted.from, wanted.limit, (id, stored) => summary(id, stored))
    Summaries { forms: page.items, next: page.next }
  })
}

fn show(_: SignedIn<Text>, id: Str) -> Detail {
  stored = error.found(database.state().forms.get(id))
  Detail { id, revision: stored.revision, form: stored.content }
}

fn create(caller: Staff<Text>, request: Request, form: Form) -> Response {
  database.write(request, caller, (state, tx) => {
    http.json_of(201, save(edit state, tx.new_id(), Revised { revision: 1, content: form }))
  })
}

fn revise(
  caller: Staff<Text>,
  request: Request,
  id: Str,
  replacing: Replacing,
  form: Form,
) -> Response {
  database.write(request, caller, (state, _) => {
    revised = error.found(state.forms.get(id)).replaced(replacing.revision, form)
    http.json_of(200, save(edit state, id, revised))
  })
}

fn save(edit state: State, id: Str, revised: Revised<Form>) -> Summary {
  form_checks.validate(revised.content, state.fields)
  state.forms.put(id, revised)
  summary(id, revised)
}

fn delete(caller: Staff<Text>, request: Request, id: Str, deleting: Deleting) -> Response {
  database.write(request, caller, (state, _) => {
    stored = error.found(state.forms.get(id))
    if deleting.revision is some(seen) { stored.check_seen(seen) }
    state.forms.remove(id)
    http.empty(204)
  })
}
