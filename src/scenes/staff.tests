// Signing in, and the admin's routes.
import server/scenarios { anonymous, kill, start }
import /src/main { with_server }
import ./office { log_in, new_person }

test "only the admin adds people, and their accounts outlast a crash" with scenarios {
  with_server(() => {
    admin = log_in("admin")
    expect admin.post("/staff", new_person("ann", ["author"])).text_at("roles.0") == "author"
    expect admin.post("/staff", new_person("ann", [])).status() == 409
    expect admin.post("/staff", new_person("bo", ["king"])).status() == 400

    kill()
    start([])
    expect log_in("ann").post("/staff", new_person("bo", [])).status() == 403
    expect anonymous().post("/staff", new_person("bo", [])).status() == 401
  })
}

test "only the admin changes roles" with scenarios {
  with_server(() => {
    admin = log_in("admin")
    id = admin.post("/staff", new_person("ann", ["author"])).text_at("id")
    promotion = `{"roles":["clerk","supervisor"]}`
    expect log_in("ann").put("/staff/{id}/roles", promotion).status() == 403
    expect admin.put("/staff/nobody/roles", promotion).status() == 404
    expect admin.put("/staff/{id}/roles", promotion).status() == 200
    expect admin.get("/staff").json_at("staff.0.roles") == `["clerk","supervisor"]`
  })
}

test "a new password ends the sessions of the one that the admin chose" with scenarios {
  with_server(() => {
    expect log_in("admin").post("/staff", new_person("ann", [])).status() == 201
    (ann, earlier) = (log_in("ann"), log_in("ann"))
    change = `{"old_password":"ann password","new_password":"only ann knows this"}`
    expect ann.post("/password", change).status() == 200
    expect earlier.post("/logout", "").status() == 401
    expect anonymous().post("/login", "name=ann&password=ann+password", :form).status() == 401
  })
}
