// These tests run the real server on a simulated network, disk and clock.
import json
import server/scenarios { TestClient, anonymous, as_user, kill, start }

fn with_server(scene: fn()) {
  scenarios.run(main, settings: ["ADMIN_NAME=head", "ADMIN_PASSWORD=head password"], scene)
}

fn log_in(name: Str) -> TestClient {
  as_user(name)
    .with_login(anonymous().post("/login", "name={name}&password={name}+password", :form))
}

// Has the head of section add someone, and returns their id.
fn add_person(name: Str, role: Str) -> Text {
  person = json.object().put("name", name).put("password", "{name} password").put("role", role)
  log_in("head").post("/staff", person.finish()).text_at("id")
}

fn hire(name: Str, role: Str) -> TestClient {
  _ = add_person(name, role)
  log_in(name)
}

test "clerks can't manage staff or fields, and nobody can raise their own rank" with scenarios {
  with_server(() => {
    (sofia, carlos) = (hire("sofia", "supervisor"), hire("carlos", "clerk"))
    person = `{"name":"eva","password":"eva password","role":"clerk"}`
    expect carlos.post("/staff", person).status() == 403
    expect carlos.get("/staff").status() == 403
    expect carlos.put("/fields/job", `{"title":"A","holds":{"one":"text"}}`).status() == 403
    expect sofia.post("/staff", person.replace("clerk", "head")).status() == 403
    expect sofia.post("/staff", person).status() == 201

    staff = sofia.get("/staff")
    expect staff.int_at("staff.size") == 4 and staff.text_at("staff.0.role") == "head"
    expect sofia.post("/staff/{staff.text_at("staff.0.id")}/disable", "").status() == 403
  })
}

test "a disabled clerk is shut out until restored, and can then choose a password" with scenarios {
  with_server(() => {
    id = add_person("carlos", "clerk")
    (head, carlos) = (log_in("head"), log_in("carlos"))
    expect head.post("/staff/{id}/disable", "").status() == 204
    expect carlos.get("/fields").status() == 401

    expect head.post("/staff/{id}/restore", `{"password":"for the time being"}`).status() == 204
    login = anonymous().post("/login", `{"name":"carlos","password":"for the time being"}`)
    change = `{"old_password":"for the time being","password":"carlos password"}`
    expect as_user("carlos").with_login(login).post("/password", change).status() == 200
    expect log_in("carlos").get("/fields").status() == 200
  })
}

test "a field is stored, and a name can't be turned into text" with scenarios {
  with_server(() => {
    head = log_in("head")
    (text, name) =
      (`{"title":"A","holds":{"list":"text"}}`, `{"title":"A","holds":{"list":"name"}}`)
    expect anonymous().put("/fields/surnames", text).status() == 401
    expect head.put("/fields/surnames", text).status() == 201
    expect head.put("/fields/surnames", name).status() == 200
    expect head.put("/fields/surnames", text).status() == 409

    kill()
    start([])
    expect head.get("/fields").json_at("fields.surnames") == name
  })
}
