// The catalog of source fields.
import json { Json }
import server/http { Request, Response, SignedIn, Staff }
import server/verbs { Verbs }
import /src/field { Field, Name }
import /src/state { database }

pub fn add_routes(edit router: http.Router<Text>) {
  // The largest catalog, with the most options in every part, is a reply of nearly 1 GB.
  router.with(http.Options { slow: :finish, memory: 3 << 30 }, group => {
    group.read("GET /fields", list)
  })

  // Twenty parts with the most options take 1.4 MB, if JSON's escapes are used for every letter.
  router.with(http.Options { max_body: 2 << 20 }, group => {
    // allow(mass-assignment): A supervisor sets all of a field.
    group.write("PUT /fields/:name", define)
  })
}

data Fields is Json { fields: Map<Text, Field> }

fn list(_: SignedIn<Text>, request: Request) -> Response {
  database.read(request, state => {
    http.json_of(200, Fields { fields: Map.of_pairs(state.fields.all().to_list()) })
  })
}

// `State.rules` refuses an amendment that isn't allowed, with 409.
fn define(caller: Staff<Text>, request: Request, name: Name, field: Field) -> Response {
  field.validate()
  database.write(request, caller, (state, _) => {
    status: u16 = if state.fields.has(name) { 200 } else { 201 }
    state.fields.put(name, field)
    http.json_of(status, field)
  })
}
