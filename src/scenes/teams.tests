// Making teams, and who is in them.
import server/scenarios { anonymous, kill, start }
import ../main { with_server }
import ./helpers { hire, log_in, open_office, post_claim, post_team }

with scenarios

test "a team is made once, and outlasts a crash" {
  with_server(() => {
    admin = log_in("root")
    motor = `{"team":"motor","name":"Motor claims"}`
    expect anonymous().post("/teams", motor).status() == 401
    expect admin.post("/teams", motor).status() == 201

    kill()
    start([])
    expect admin.post("/teams", motor).text_at("error") == "team_exists"
    expect admin.post("/teams", `{"team":"fallback","name":"Mine"}`).status() == 409
    expect admin.post("/teams", `{"team":"Motor","name":"Motor"}`).status() == 400
  })
}

test "a handler can leave a team, but not with one of its claims" {
  with_server(() => {
    admin = open_office().admin
    ann = hire(admin, "ann", ["motor", "fallback"])
    _ = post_claim(admin, "C1", "pet")
    expect ann.next("fallback").status() == 200
    expect admin.delete("/teams/fallback/members/{ann.id}").text_at("error") == "holds_claims"
    expect admin.delete("/teams/motor/members/{ann.id}").status() == 204
    expect ann.next("motor").status() == 403
  })
}

test "there can be 1,000 teams beside the fallback team, which is listed first" {
  set_time_limit(5m)
  with_server(() => {
    admin = log_in("root")
    for i in 0..1_000 { expect post_team(admin, "a{i}").status() == 201 }
    refused = post_team(admin, "one-more")
    expect refused.status() == 409 and refused.text_at("error") == "too_many_teams"

    teams = admin.get("/teams")
    expect teams.int_at("teams.size") == 1_001 and teams.text_at("teams.0.team") == "fallback"
  })
}
