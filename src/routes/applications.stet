// Entering, finding, correcting and deleting applications.
import error
import json { Json }
import server/http { Request, Response, SignedIn, Staff }
import server/verbs { Verbs }
import /src/application { Application }
import /src/state { database, Revised, State }
import ./queries { Deleting, PageSize, Replacing }

pub fn add_routes(edit router: http.Router<Text>) {
  router.read("GET /applications", list)
  router.read("GET /applications/:id", show)

  // allow(mass-assignment): A clerk sets all of an application.
  router.write("POST /applications", create)

  // allow(mass-assignment): A clerk sets all of an application.
  router.write("PUT /applications/:id", correct)
  router.write("DELETE /applications/:id", delete)
}

data Summary is Json { id: Text, revision: Int, file_number: Text }
data Summaries is Json { applications: List<Summary>, next: Text? }
data Detail is Json { id: Text, revision: Int, application: Application }

fn summary(id: Str, stored: Revised<Application>) -> Summary {
  Summary { id, revision: stored.revision, file_number: stored.content.file_number }
}

data Search is http.Query { file_number: Text = "", from: Text = "", limit: PageSize = 50 }

// Lists the applications whose file numbers begin with the one that's given.
fn list(_: SignedIn<Text>, request: Request, search: Search) -> Summaries {
  database.read(request, state => {
    page = state.applications
      .all_by(it => it.file_number)
      .with_prefix(search.file_number.upper_ascii())
      .page(search.from, search.limit, (id, stored) => summary(id, stored))
    Summaries { applications: page.items, next: page.next }
  })
}

fn show(_: SignedIn<Text>, id: Str) -> Detail {
  stored = error.found(database.state().applications.get(id))
  Detail { id, revision: stored.revision, application: stored.content }
}

fn create(caller: SignedIn<Text>, request: Request, application: Application) -> Response {
  database.write(request, caller, (state, tx) => {
    http.json_of(201, save(edit state, tx.new_id(), Revised { revision: 1, content: application }))
  })
}

fn correct(
  caller: SignedIn<Text>,
  request: Request,
  id: Str,
  replacing: Replacing,
  application: Application,
) -> Response {
  database.write(request, caller, (state, _) => {
    revised = error.found(state.applications.get(id)).replaced(replacing.revision, application)
    http.json_of(200, save(edit state, id, revised))
  })
}

fn save(edit state: State, id: Str, revised: Revised<Application>) -> Summary {
  revised.content.validate(state.fields)
  if state.applications.has_conflict(id, revised) {
    fail error.conflict("another application has this file number", code: "already_entered")
  }

  state.applications.put(id, revised)
  summary(id, revised)
}

fn delete(caller: Staff<Text>, request: Request, id: Str, deleting: Deleting) -> Response {
  database.write(request, caller, (state, _) => {
    stored = error.found(state.applications.get(id))
    if deleting.revision is some(seen) { stored.check_seen(seen) }
    state.applications.remove(id)
    http.empty(204)
  })
}
