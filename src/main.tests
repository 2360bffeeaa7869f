// These tests run the real server on a simulated network, disk and clock.
import server/scenarios { TestClient, anonymous, as_user, kill, start }

fn with_server(scene: fn()) {
  scenarios.run(main, settings: ["ADMIN_NAME=head", "ADMIN_PASSWORD=head password"], scene)
}

fn log_in(name: Str) -> TestClient {
  as_user(name)
    .with_login(anonymous().post("/login", "name={name}&password={name}+password", :form))
}

test "a field is stored, and a name can't be turned into text" with scenarios {
  with_server(() => {
    head = log_in("head")
    (text, name) =
      (`{"title":"A","holds":{"list":"text"}}`, `{"title":"A","holds":{"list":"name"}}`)
    expect anonymous().put("/fields/surnames", text).status() == 401
    expect head.put("/fields/surnames", text).status() == 201
    expect head.put("/fields/surnames", name).status() == 200
    expect head.put("/fields/surnames", text).status() == 409

    kill()
    start([])
    expect head.get("/fields").json_at("fields.surnames") == name
  })
}
