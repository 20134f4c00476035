// These tests run the real server on a simulated network, disk and clock.
import json
import server/scenarios { TestClient, anonymous, as_user, kill, start }

fn with_server(scene: fn()) {
  scenarios.run(main, settings: ["ADMIN_NAME=admin", "ADMIN_PASSWORD=admin password"], scene)
}

fn log_in(name: Str) -> TestClient {
  as_user(name)
    .with_login(anonymous().post("/login", "name={name}&password={name}+password", :form))
}

fn new_person(name: Str, roles: List<Text>) -> Text {
  json.object().put("name", name).put("password", "{name} password").put("roles", roles).finish()
}

// ## Staff

test "only the admin adds people, and their accounts outlast a crash" with scenarios {
  with_server(() => {
    admin = log_in("admin")
    expect admin.post("/staff", new_person("ann", ["author"])).text_at("roles.0") == "author"
    expect admin.post("/staff", new_person("ann", [])).status() == 409
    expect admin.post("/staff", new_person("bo", ["king"])).status() == 400

    kill()
    start([])
    expect log_in("ann").post("/staff", new_person("bo", [])).status() == 403
    expect anonymous().post("/staff", new_person("bo", [])).status() == 401
  })
}

test "only the admin changes roles" with scenarios {
  with_server(() => {
    admin = log_in("admin")
    id = admin.post("/staff", new_person("ann", ["author"])).text_at("id")
    promotion = `{"roles":["clerk","supervisor"]}`
    expect log_in("ann").put("/staff/{id}/roles", promotion).status() == 403
    expect admin.put("/staff/nobody/roles", promotion).status() == 404
    expect admin.put("/staff/{id}/roles", promotion).status() == 200
    expect admin.get("/staff").json_at("staff.0.roles") == `["clerk","supervisor"]`
  })
}

test "a new password ends the sessions of the one that the admin chose" with scenarios {
  with_server(() => {
    expect log_in("admin").post("/staff", new_person("ann", [])).status() == 201
    (ann, earlier) = (log_in("ann"), log_in("ann"))
    change = `{"old_password":"ann password","new_password":"only ann knows this"}`
    expect ann.post("/password", change).status() == 200
    expect earlier.post("/logout", "").status() == 401
    expect anonymous().post("/login", "name=ann&password=ann+password", :form).status() == 401
  })
}
