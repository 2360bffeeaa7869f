// These tests run the real server on a simulated network, disk and clock.
import json
import tasks
import server/access_test { Customer }
import server/request_search
import server/scenarios { Reply, TestClient, anonymous, as_user, kill, start }
import ./samples { application_json, form_json }

fn with_server(scene: fn()) {
  scenarios.run(main, settings: ["ADMIN_NAME=head", "ADMIN_PASSWORD=head password"], scene)
}

fn log_in(name: Str) -> TestClient {
  as_user(name)
    .with_login(anonymous().post("/login", "name={name}&password={name}+password", :form))
}

// Has the head of section add someone, and returns their id.
fn add_person(name: Str, role: Str) -> Text {
  person = json.object().put("name", name).put("password", "{name} password").put("role", role)
  log_in("head").post("/staff", person.finish()).text_at("id")
}

fn hire(name: Str, role: Str) -> TestClient {
  _ = add_person(name, role)
  log_in(name)
}

test "clerks can't manage staff or fields, and nobody can raise their own rank" with scenarios {
  with_server(() => {
    (sofia, carlos) = (hire("sofia", "supervisor"), hire("carlos", "clerk"))
    person = `{"name":"eva","password":"eva password","role":"clerk"}`
    expect carlos.post("/staff", person).status() == 403
    expect carlos.get("/staff").status() == 403
    expect carlos.put("/fields/job", `{"title":"A","holds":{"one":"text"}}`).status() == 403
    expect sofia.post("/staff", person.replace("clerk", "head")).status() == 403
    expect sofia.post("/staff", person).status() == 201

    staff = sofia.get("/staff")
    expect staff.int_at("staff.size") == 4 and staff.text_at("staff.0.role") == "head"
    expect sofia.post("/staff/{staff.text_at("staff.0.id")}/disable", "").status() == 403
  })
}

test "the head can't add another head" with scenarios {
  with_server(() => {
    person = `{"name":"eva","password":"eva password","role":"head"}`
    expect log_in("head").post("/staff", person).status() == 403
  })
}

test "the head can shut out anyone who was added, whatever their role" with scenarios {
  with_server(() => {
    head = log_in("head")
    for index, employer in [head, hire("sofia", "supervisor"), hire("carlos", "clerk")] {
      for role in Role.all {
        person = json.object().put("name", "{role.name}{index}").put("role", role.name)
        _ = employer.post("/staff", person.put("password", "a long password").finish())
      }
    }

    staff = head.get("/staff")
    for index in 1..staff.int_at("staff.size") {
      expect head.post("/staff/{staff.text_at("staff.{index}.id")}/disable", "").status() == 204
    }
  })
}

test "a disabled clerk is shut out until restored, and can then choose a password" with scenarios {
  with_server(() => {
    id = add_person("carlos", "clerk")
    (head, carlos) = (log_in("head"), log_in("carlos"))
    expect head.post("/staff/{id}/disable", "").status() == 204
    expect carlos.get("/fields").status() == 401

    expect head.post("/staff/{id}/restore", `{"password":"for the time being"}`).status() == 204
    login = anonymous().post("/login", `{"name":"carlos","password":"for the time being"}`)
    change = `{"old_password":"for the time being","password":"carlos password"}`
    expect as_user("carlos").with_login(login).post("/password", change).status() == 200
    expect log_in("carlos").get("/fields").status() == 200
  })
}

test "a field is stored, and a name can't be turned into text" with scenarios {
  with_server(() => {
    head = log_in("head")
    (text, name) =
      (`{"title":"A","holds":{"list":"text"}}`, `{"title":"A","holds":{"list":"name"}}`)
    expect anonymous().put("/fields/surnames", text).status() == 401
    expect head.put("/fields/surnames", text).status() == 201
    expect head.put("/fields/surnames", name).status() == 200
    expect head.put("/fields/surnames", text).status() == 409

    kill()
    start([])
    expect head.get("/fields").json_at("fields.surnames") == name
  })
}

// Defines the sample fields, and returns a supervisor and a clerk.
fn open_office() -> (TestClient, TestClient) {
  (supervisor, clerk) = (hire("sofia", "supervisor"), hire("carlos", "clerk"))
  for (name, definition) in samples.fields {
    expect supervisor.put("/fields/{name}", definition).status() == 201
  }

  (supervisor, clerk)
}

test "a choice gains options, but keeps those that it has, and text can't become a date"
    with scenarios {
  with_server(() => {
    (supervisor, clerk) = open_office()
    status_field = clerk.get("/fields").json_at("fields.marital_status")
    wider = status_field.replace(`"Soltero"`, `"Separado","Soltero"`)
    expect supervisor.put("/fields/marital_status", wider).status() == 200
    expect supervisor.put("/fields/marital_status", wider.replace(`,"Viudo"`, "")).status() == 409
    expect supervisor.put("/fields/job", `{"title":"A","holds":{"one":"date"}}`).status() == 409

    repeated = supervisor.put("/fields/marital_status", wider.replace(`"Viudo"`, `"Viudo","VIUDO"`))
    expect repeated.status() == 422 and repeated.text_at("error") == "invalid"
    expect repeated.text_at("field") == "holds.one.choice[5]"

    kill()
    start([])
    expect clerk.get("/fields").json_at("fields.marital_status") == wider
    expect clerk.get("/fields").json_at("fields.birth_date.holds") == `{"one":"date"}`
  })
}

test "an application is entered once, kept as typed, found and deleted" with scenarios {
  with_server(() => {
    (supervisor, clerk) = open_office()
    answers = `{"surnames":["Muñoz"," de  la Peña"],"addresses":[{"street":"Calle 1"}]}`
    id = clerk.post("/applications", application_json(answers)).text_at("id")
    expect clerk.post("/applications", application_json(answers, "v-1")).status() == 409
    expect clerk.post("/applications", application_json(answers, "W-1")).status() == 201
    expect clerk.get("/applications/{id}").json_at("application.answers") == answers
    expect anonymous().get("/applications/{id}").status() == 401

    found = clerk.get("/applications?file_number=v-")
    expect found.int_at("applications.size") == 1 and found.text_at("applications.0.id") == id
    next = clerk.get("/applications?limit=1").text_at("next")
    expect clerk.get("/applications?from={next}").text_at("applications.0.file_number") == "W-1"

    expect clerk.delete("/applications/{id}").status() == 403
    expect supervisor.delete("/applications/{id}").status() == 204
    expect clerk.get("/applications/{id}").status() == 404
  })
}

test "a correction can't take another's file number, and a refused one uses no revision"
    with scenarios {
  with_server(() => {
    (_, clerk) = open_office()
    expect clerk.post("/applications", application_json(`{}`, "V-1")).status() == 201
    id = clerk.post("/applications", application_json(`{}`, "V-2")).text_at("id")
    taken = clerk.put("/applications/{id}?revision=1", application_json(`{}`, "v-1"))
    expect taken.status() == 409 and taken.text_at("error") == "already_entered"

    own = clerk.put("/applications/{id}?revision=1", application_json(`{}`, "v-2"))
    expect own.status() == 200 and own.int_at("revision") == 2
  })
}

test "an answer that would be lost is refused" with scenarios {
  with_server(() => {
    (_, clerk) = open_office()
    misspelled = clerk.post("/applications", application_json(`{"jbo":"a"}`))
    expect misspelled.status() == 422 and misspelled.text_at("field") == "answers.jbo"
    for blank in [
      `{"job":" "}`,
      `{"birth_date":""}`,
      `{"marital_status":""}`,
      `{"surnames":[""]}`,
    ] {
      refused = clerk.post("/applications", application_json(blank))
      expect refused.status() == 400 and refused.text_at("error") == "bad_request"
    }

    for twice in [`{"job":"a","job":"b"}`, `{"addresses":[{"host":"a","host":"b"}]}`] {
      expect clerk.post("/applications", application_json(twice)).status() == 400
    }
  })
}

test "when two people correct an application at once, neither undoes the other" with scenarios {
  with_server(() => {
    (supervisor, clerk) = open_office()
    id = clerk.post("/applications", application_json(`{}`)).text_at("id")
    (people, answers) = ([supervisor, clerk], [`{"job":"a"}`, `{"job":"b"}`])
    statuses = simulate(only: [], () => tasks.map_index(2, i => {
      people[i].put("/applications/{id}?revision=1", application_json(answers[i])).status()
    }))

    expect statuses.sorted() == [200, 409]
    winner = statuses.find(200) else panic("nobody won")
    expect clerk.get("/applications/{id}").json_at("application.answers") == answers[winner]
  })
}

fn enter(clerk: TestClient, number: Int) -> Reply {
  application = application_json(`{"job":"a"}`, "V-{number}")
  clerk.with_header("idempotency-key", "key-{number}").post("/applications", application)
}

test "whatever fails, an acknowledged application is kept, and a retry doesn't enter it twice"
    with scenarios {
  with_server(() => {
    (_, clerk) = open_office()
    replies = simulate(() => tasks.map_index(2, i => enter(clerk, i)))
    saved = clerk.get("/applications")
    for reply in replies {
      if reply.end is :status(201) { expect saved.contains(reply.text_at("id")) }
    }

    expect tasks.map_index(2, i => enter(clerk, i)).all(reply => reply.status() == 201)
    expect clerk.get("/applications").int_at("applications.size") == 2
  })
}

test "supervisors define, revise and delete forms, which clerks can only read" with scenarios {
  with_server(() => {
    (supervisor, clerk) = open_office()
    expect clerk.post("/forms", form_json).status() == 403
    id = supervisor.post("/forms", form_json).text_at("id")

    overlapping = supervisor.put("/forms/{id}?revision=1", form_json.replace("16", "19"))
    expect overlapping.status() == 422 and overlapping.text_at("field") == "pages[0].items[1]"
    revised = form_json.replace("DP-1", "DP-2")
    expect clerk.put("/forms/{id}?revision=1", revised).status() == 403
    expect supervisor.put("/forms/{id}?revision=1", revised).int_at("revision") == 2
    expect supervisor.put("/forms/{id}?revision=1", form_json).status() == 409

    kill()
    start([])
    expect clerk.get("/forms").text_at("forms.0.code") == "DP-2"
    expect supervisor.post("/forms", clerk.get("/forms/{id}").json_at("form")).status() == 201
    expect clerk.delete("/forms/{id}").status() == 403
    expect supervisor.delete("/forms/{id}").status() == 204
    expect clerk.get("/forms/{id}").status() == 404
  })
}

test "forms are listed a page at a time, of 1 to 200" with scenarios {
  with_server(() => {
    (supervisor, clerk) = open_office()
    ids = List.filled_by(3, _ => supervisor.post("/forms", form_json).text_at("id"))
    first = clerk.get("/forms?limit=2")
    rest = clerk.get("/forms?limit=2&from={first.text_at("next")}")
    expect first.int_at("forms.size") == 2 and rest.int_at("forms.size") == 1
    expect not rest.body.contains(`"next"`)

    listed = [first.text_at("forms.0.id"), first.text_at("forms.1.id"), rest.text_at("forms.0.id")]
    expect listed.sorted() == ids.sorted()
    expect [0, 200, 201].map(limit => clerk.get("/forms?limit={limit}").status()) == [400, 200, 400]
  })
}

// Returns the path of a new form or application, and a body that it can be replaced with.
fn add_one(supervisor: TestClient, collection: Str) -> (Text, Text) {
  body = if collection == "forms" { copy form_json } else { application_json(`{}`) }
  ("/{collection}/{supervisor.post("/{collection}", body).text_at("id")}", body)
}

test "a deletion that names an earlier revision deletes nothing" with scenarios {
  collection = each("applications", "forms")
  with_server(() => {
    (supervisor, clerk) = open_office()
    (path, body) = add_one(supervisor, collection)
    expect supervisor.put("{path}?revision=1", body).int_at("revision") == 2

    stale = supervisor.delete("{path}?revision=1")
    expect stale.status() == 409 and stale.text_at("error") == "stale_revision"
    expect supervisor.delete("{path}?revision=x").status() == 400
    expect clerk.delete("{path}?revision=2").status() == 403
    expect clerk.get(path).int_at("revision") == 2

    expect supervisor.delete("{path}?revision=2").status() == 204
    expect clerk.get(path).status() == 404
  })
}

// What a write says of the revision. The query ends with the current one plus `offset`, if any.
table Naming | offset: Int? | query: Str {
  current    | 0            | "?revision="
  earlier    | -1           | "?revision="
  later      | 1            | "?revision="
  nothing    | none         | ""
  empty      | none         | "?revision="
  word       | none         | "?revision=x"
  twice      | 0            | "?revision=0&revision="
}

data Write { is_deletion: Bool, naming: Naming }
type Writes = List<Write> where it.size <= 8

fn Write.status(self, revision: Int?) -> Int {
  match @naming {
    :nothing if not @is_deletion => 400
    :empty | :word | :twice => 400
    _ if revision is none => 404
    :earlier | :later => 409
    :current | :nothing => if @is_deletion { 204 } else { 200 }
  }
}

test "a write changes nothing if the revision that it names isn't the current one" (writes: Writes)
    with scenarios {
  collection = each("applications", "forms")
  with_server(() => {
    (supervisor, _) = open_office()
    (path, body) = add_one(supervisor, collection)
    var revision: Int? = 1
    for write in writes {
      number = write.naming.offset.map(offset => "{(revision else 1) + offset}") else ""
      url = "{path}{write.naming.query}{number}"
      reply = if write.is_deletion { supervisor.delete(url) } else { supervisor.put(url, body) }
      expect reply.status() == write.status(revision)
      if reply.status() == 200 { revision = revision.map(was => was + 1) }
      if reply.status() == 204 { revision = none }

      stored = supervisor.get(path)
      expect revision == if stored.status() == 404 { none } else { some(stored.int_at("revision")) }
    }
  })
}

test "of a correction and a deletion that name one revision, only one is made" with scenarios {
  collection = each("applications", "forms")
  with_server(() => {
    (supervisor, _) = open_office()
    (path, body) = add_one(supervisor, collection)
    (head, url) = (log_in("head"), "{path}?revision=1")
    statuses = simulate(only: [], () => tasks.map_index(2, i => {
      if i == 0 { supervisor.put(url, body).status() } else { head.delete(url).status() }
    }))

    expect statuses + [head.get(path).status()] is [200, 409, 200] | [404, 204, 404]
  })
}

test "one application fills several forms, and follows each correction" with scenarios {
  with_server(() => {
    (supervisor, clerk) = open_office()
    wide = supervisor.post("/forms", form_json).text_at("id")
    narrow = supervisor.post("/forms", form_json.replace("16", "6")).text_at("id")
    id = clerk.post("/applications", application_json(`{"surnames":["MUÑOZ","PAZ"]}`)).text_at("id")

    on_wide = clerk.get("/applications/{id}/forms/{wide}")
    expect on_wide.json_at("pages.0.runs.2")
      == `{"row":1,"column":7,"text":"PAZ","purpose":"answer","of":{"item":"1","source":"surnames","entry":2}}`
    expect on_wide.int_at("sheets.size") == 0 and on_wide.text_at("alterations.0.from") == "Ñ"
    on_narrow = clerk.get("/applications/{id}/forms/{narrow}")
    expect on_narrow.text_at("pages.0.runs.0.text") == "*1" and on_narrow.int_at("sheets.size") == 1
    expect anonymous().get("/applications/{id}/forms/{wide}").status() == 401
    expect clerk.get("/applications/{id}/forms/none").status() == 404

    _ = clerk.put("/applications/{id}?revision=1", application_json(`{"surnames":["Wałęsa"]}`))
    refused = clerk.get("/applications/{id}/forms/{wide}")
    expect refused.status() == 422 and refused.text_at("answers.0.letters") == "ŁĘ"

    _ = supervisor.put(
      "/forms/{wide}?revision=1",
      form_json.replace(`"ß": "SS"`, `"ł": "l", "ę": "e"`),
    )
    mended = clerk.get("/applications/{id}/forms/{wide}")
    expect mended.text_at("pages.0.runs.0.text") == "WALESA"
    expect mended.int_at("application_revision") == 2 and mended.int_at("form_revision") == 2
  })
}

test "a stored form goes on working when its choice gains an option" with scenarios {
  with_server(() => {
    (supervisor, clerk) = open_office()
    born = samples.box_item(2, "birth_date", `"width": 10, "pattern": "DD/MM/YYYY"`)
    form_id =
      supervisor.post("/forms", samples.one_page_json([samples.status_item, born])).text_at("id")
    application = application_json(`{"marital_status":"Separado","birth_date":"1990-03"}`)
    refused = clerk.post("/applications", application)
    expect refused.status() == 422 and refused.text_at("field") == "answers.marital_status"

    status_field = clerk.get("/fields").json_at("fields.marital_status")
    expect supervisor.put(
      "/fields/marital_status",
      status_field.replace(`"Soltero"`, `"Separado","Soltero"`),
    ).status() == 200
    id = clerk.post("/applications", application).text_at("id")

    kill()
    start([])
    filled = clerk.get("/applications/{id}/forms/{form_id}")
    expect List.filled_by(3, i => filled.text_at("pages.0.runs.{i}.text"))
      == ["X", "*3", "00/03/1990"]
    expect filled.int_at("pages.0.runs.0.column") == 20
    expect filled.text_at("sheets.0.runs.4.text") == "SEPARADO"
    expect supervisor.post("/forms", clerk.get("/forms/{form_id}").json_at("form")).status() == 201
  })
}

test "an option stops being abbreviated when its field gains one that would read the same"
    with scenarios {
  with_server(() => {
    (supervisor, clerk) = open_office()
    narrow = samples.one_page_json([samples.box_item(1, "marital_status", `"width": 2`)])
      .replace(`"pages"`, `"abbreviations": {"soltero": "S", "separado": "S"}, "pages"`)
    form_id = supervisor.post("/forms", narrow).text_at("id")
    id = clerk.post("/applications", application_json(`{"marital_status":"Soltero"}`)).text_at("id")
    path = "/applications/{id}/forms/{form_id}"
    expect clerk.get(path).text_at("pages.0.runs.0.text") == "S"

    wider =
      clerk.get("/fields").json_at("fields.marital_status").replace(`"Viudo"`, `"Viudo","Separado"`)
    expect supervisor.put("/fields/marital_status", wider).status() == 200
    expect clerk.get(path).text_at("pages.0.runs.0.text") == "*1"
    expect supervisor.post("/forms", narrow).status() == 201
  })
}

fn with_filler(form: Str, filler: Str) -> Text {
  form.replace(`"pages"`, "\"filler\": \"{filler}\", \"pages\"")
}

test "a form keeps its filler until it's revised to have none" with scenarios {
  with_server(() => {
    (supervisor, clerk) = open_office()
    plain = samples.one_page_json([samples.box_item(1, "given_names", `"width": 10`)])
      .replace("*/", "*/-")
    for filler in ["", " ", "--", "A", "0"] {
      refused = supervisor.post("/forms", with_filler(plain, filler))
      expect refused.status() == 422 and refused.text_at("error") == "invalid"
      expect refused.text_at("field") == "filler"
    }

    form_id = supervisor.post("/forms", with_filler(plain, "-")).text_at("id")
    id = clerk.post("/applications", application_json(`{"given_names":"Ana Luz"}`)).text_at("id")
    expect clerk.get("/forms/{form_id}").text_at("form.filler") == "-"

    kill()
    start([])
    expect clerk.get("/forms/{form_id}").text_at("form.filler") == "-"
    expect clerk.get("/applications/{id}/forms/{form_id}").text_at("pages.0.runs.1.text") == "---"

    expect supervisor.put("/forms/{form_id}?revision=1", plain).status() == 200
    filled = clerk.get("/applications/{id}/forms/{form_id}")
    expect filled.int_at("pages.0.runs.size") == 1
      and filled.text_at("pages.0.runs.0.text") == "ANA LUZ"
    expect not clerk.get("/forms/{form_id}").contains("filler")
  })
}

// The whole section shares its data, so each "customer" here is just another set of staff.
fn set_up_staff(name: Str) -> Customer {
  (supervisor, clerk) = (hire("{name}_supervisor", "supervisor"), hire("{name}_clerk", "clerk"))
  for (field_name, definition) in samples.fields {
    _ = supervisor.put("/fields/{field_name}", definition)
  }

  form_id = supervisor.post("/forms", form_json).text_at("id")
  application = application_json(`{"surnames":["Paz"],"addresses":[{"street":"Avenida 1"}]}`, name)
  id = clerk.post("/applications", application).text_at("id")
  _ = supervisor.put("/forms/{form_id}?revision=1", form_json)
  _ = clerk.put("/applications/{id}?revision=1", application)
  _ = clerk.get("/applications/{id}/forms/{form_id}")

  born = samples.box_item(2, "birth_date", `"width": 10, "pattern": "DD/MM/YYYY"`)
  ticked_form = with_filler(samples.one_page_json([samples.status_item, born]), "/")
  ticked_id = supervisor.post("/forms", ticked_form).text_at("id")
  chosen = application_json(`{"marital_status":"Viudo","birth_date":"1990-03-07"}`, "{name}-2")
  chosen_id = clerk.post("/applications", chosen).text_at("id")
  _ = supervisor.put("/forms/{ticked_id}?revision=1", ticked_form)
  _ = clerk.get("/applications/{chosen_id}/forms/{ticked_id}")

  spare_id = add_person("{name}_spare", "clerk")
  password = "{name}_spare password"
  _ = supervisor.post("/staff/{spare_id}/restore", json.object().put("password", password).finish())
  change = json.object().put("old_password", password).put("password", "another password")
  _ = log_in("{name}_spare").post("/password", change.finish())

  (former_id, former) = (add_person("{name}_former", "supervisor"), log_in("{name}_former"))
  expect log_in("head").post("/staff/{former_id}/disable", "").status() == 204
  Customer {
    people: [supervisor, clerk],
    refused: [
      (clerk, "/staff/*"),
      (clerk, "POST PUT DELETE /fields/* /forms/*"),
      (clerk, "DELETE /applications/:id"),
      (former, "/* except /login /healthz"),
    ],
  }
}

test "each route refuses strangers, former staff, and clerks doing a supervisor's work"
    with scenarios {
  set_time_limit(10m)
  access_test.run(with_server, set_up_staff, [:shared("/*")])
}

// Each search takes half a minute, however few requests it sends, so there are only 16.
type SearchSeed = u8 where it < 16

test "no sequence of requests breaks a rule, panics or gets a 500" (seed: SearchSeed)
    with scenarios {
  set_time_limit(10m)
  request_search.run(with_server, seed, set_up_staff)
}
