// These tests run the real server on a simulated network, disk and clock.
import json
import server/scenarios { TestClient, anonymous, as_user, kill, start }

fn with_server(scene: fn()) {
  scenarios.run(main, settings: ["ADMIN_NAME=admin", "ADMIN_PASSWORD=admin password"], scene)
}

fn log_in(name: Str) -> TestClient {
  as_user(name)
    .with_login(anonymous().post("/login", "name={name}&password={name}+password", :form))
}

fn new_person(name: Str, roles: List<Text>) -> Text {
  json.object().put("name", name).put("password", "{name} password").put("roles", roles).finish()
}

// ## Staff

test "only the admin adds people, and their accounts outlast a crash" with scenarios {
  with_server(() => {
    admin = log_in("admin")
    expect admin.post("/staff", new_person("ann", ["author"])).text_at("roles.0") == "author"
    expect admin.post("/staff", new_person("ann", [])).status() == 409
    expect admin.post("/staff", new_person("bo", ["king"])).status() == 400

    kill()
    start([])
    expect log_in("ann").post("/staff", new_person("bo", [])).status() == 403
    expect anonymous().post("/staff", new_person("bo", [])).status() == 401
  })
}
