// These tests run the real server on a simulated network, disk and clock.
import json
import server/scenarios { TestClient, anonymous, as_user, kill, start }

with scenarios

fn with_server(scene: fn()) {
  scenarios.run(main, settings: ["ADMIN_NAME=root", "ADMIN_PASSWORD=root password"], scene)
}

fn log_in(name: Str) -> TestClient {
  as_user(name)
    .with_login(anonymous().post("/login", "name={name}&password={name}+password", :form))
}

// Makes an account, and returns its id.
fn add_person(admin: TestClient, name: Str, role: Role) -> Text {
  body = json.object().put("name", name).put("password", "{name} password").put("role", role)
  admin.post("/people", body.finish()).text_at("id")
}

// People

test "only an admin adds people, changes their role or shuts them out" {
  with_server(() => {
    admin = log_in("root")
    id = add_person(admin, "ann", :handler)
    ann = log_in("ann")
    expect ann.get("/people").text_at("people.1.role") == "handler"
    expect ann.patch("/people/{id}", `{"role":"admin"}`).status() == 403
    expect ann.post("/people", `{"name":"bo","password":"bo password","role":"admin"}`).status()
      == 403

    expect admin.patch("/people/{id}", `{"role":"analyst"}`).text_at("role") == "analyst"
    expect admin.patch("/people/{id}", `{"disabled":true}`).status() == 200
    expect ann.get("/people").status() == 401
    expect admin.patch("/people/{id}", `{"disabled":false}`).status() == 200
    expect log_in("ann").get("/people").status() == 200

    own_id = admin.get("/people").text_at("people.0.id")
    expect admin.patch("/people/{own_id}", `{"role":"handler"}`).status() == 403
  })
}

test "a person can replace the password that the admin gave them" {
  with_server(() => {
    _ = add_person(log_in("root"), "ann", :handler)
    change = `{"old_password":"ann password","new_password":"only ann knows"}`
    expect log_in("ann").put("/me/password", change).status() == 200
    expect anonymous().post("/login", "name=ann&password=ann+password", :form).status() == 401
    expect anonymous().post("/login", "name=ann&password=only+ann+knows", :form).status() == 200
  })
}

// Teams

test "a team is made once, and outlasts a crash" {
  with_server(() => {
    admin = log_in("root")
    motor = `{"team":"motor","name":"Motor claims"}`
    expect anonymous().post("/teams", motor).status() == 401
    expect admin.post("/teams", motor).status() == 201

    kill()
    start([])
    expect admin.post("/teams", motor).text_at("error") == "team_exists"
    expect admin.post("/teams", `{"team":"fallback","name":"Mine"}`).status() == 409
    expect admin.post("/teams", `{"team":"Motor","name":"Motor"}`).status() == 400
  })
}
