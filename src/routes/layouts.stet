// What to print for one application on one form. It's worked out on each request, and not stored.
import error
import format
import json { Json }
import server/http { Request, Response, SignedIn }
import server/verbs { Verbs }
import /src/form_checks
import /src/layout { Layout }
import /src/question { CannotPrint, Unprintable }
import /src/state { database, State }

pub fn add_routes(edit router: http.Router<Text>) {
  // The costliest layouts are over a request's usual share of a core, and of memory. The largest
  // in test/largest.stet takes the whole server to about 2 GB, and passes with a limit of 1,900
  // MiB.
  router.with(http.Options { slow: :finish, memory: 2 << 30 }, group => {
    group.read("GET /applications/:id/forms/:form_id", show)
  })
}

data Filled is Json { application_revision: Int, form_revision: Int, layout: format.Flat<Layout> }
data Refused is Json { error: Text, message: Text, answers: List<Unprintable> }

fn show(_: SignedIn<Text>, request: Request, id: Str, form_id: Str) -> Response {
  database.read(request, state => reply(state, id, form_id))
}

fn reply(state: State, id: Str, form_id: Str) -> Response {
  application = error.found(state.applications.get(id))
  form = error.found(state.forms.get(form_id))

  // They were checked when they were saved, but perhaps by a version that was less strict.
  form_checks.validate(form.content, state.fields)
  application.content.validate(state.fields)

  filled = layout.lay_out(form.content, application.content, state.fields) catch CannotPrint(e) {
    message = "some answers have letters that their boxes don't allow, with no approved replacement"
    refused = Refused { error: "unprintable", message, answers: e.answers }
    return http.json(422, json.encode(refused))
  }

  http.json_of(200, Filled {
    application_revision: application.revision,
    form_revision: form.revision,
    layout: format.Flat(filled),
  })
}
