// These tests run the real server on a simulated network, disk and clock.
import server/scenarios { TestClient, anonymous, as_user, kill, start }

with scenarios

fn with_server(scene: fn()) {
  scenarios.run(main, settings: ["ADMIN_NAME=root", "ADMIN_PASSWORD=root password"], scene)
}

fn log_in(name: Str) -> TestClient {
  as_user(name)
    .with_login(anonymous().post("/login", "name={name}&password={name}+password", :form))
}

// Teams

test "a team is made once, and outlasts a crash" {
  with_server(() => {
    admin = log_in("root")
    motor = `{"team":"motor","name":"Motor claims"}`
    expect anonymous().post("/teams", motor).status() == 401
    expect admin.post("/teams", motor).status() == 201

    kill()
    start([])
    expect admin.post("/teams", motor).text_at("error") == "team_exists"
    expect admin.post("/teams", `{"team":"fallback","name":"Mine"}`).status() == 409
    expect admin.post("/teams", `{"team":"Motor","name":"Motor"}`).status() == 400
  })
}
