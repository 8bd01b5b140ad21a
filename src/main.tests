// A scene runs the real server on a simulated network, disk and clock. These are about the server
// as a whole, and scenes/ has a file for each subject.
import json
import tasks
import server/access_test { Customer }
import server/request_search
import server/scenarios
import ./scenes/helpers {
  add_person, all_to_large, column, file_of, hire, history_of, log_in, Office, open_office,
  post_claim, post_import, post_once, post_team, switch_on, try_out, withdraw,
}

with scenarios

pub fn with_server(scene: fn()) {
  scenarios.run(main, settings: ["ADMIN_NAME=root", "ADMIN_PASSWORD=root password"], scene)
}

// Data from an earlier release

// What the release at 932f3af saved: an active table, an import, a replay and a waiting claim.
const old_data = embed "../test/support/old_data/"

fn with_old_data(scene: fn()) {
  paths = old_data.map(((name, _)) => "data/{name}")
  files = List.filled_by(paths.size, i => (paths[i][..], old_data[i].1))
  scenarios.run(
    main,
    settings: ["ADMIN_NAME=eve", "ADMIN_PASSWORD=eve password"],
    files: files,
    scene,
  )
}

test "a table and an import that an earlier release saved are read as they were" {
  with_old_data(() => {
    admin = log_in("eve")
    table = admin.get("/tables").text_at("items.0.id")
    expect admin.get("/tables/{table}").json_at("rules")
      == `[{"team":"motor","products":["van","car"],"regions":["south","north"],"min_cents":0,"max_cents":500},`
        + `{"team":"fallback","min_cents":9,"max_cents":1000000000000000}]`

    replay = admin.get("/tables/{table}/replays").text_at("items.0.id")
    list = "/tables/{table}/replays/{replay}/claims"
    expect column(admin, list, "reference") == ["H-2", "H-1 "]
    expect column(admin, list, "outcome") == ["fixed", "broken"]
  })
}

test "a claim that an earlier release saved with a padded reference is found and worked on" {
  with_old_data(() => {
    ann = hire(log_in("eve"), "ann", ["motor"])
    found = ann.client.get("/claims?reference=C-9%20")
    expect found.text_at("items.0.reference") == "C-9 "

    id = found.text_at("items.0.id")
    ann.take_and_resolve("motor", id)
    expect ann.reopen(id).text_at("reference") == "C-9 "
    expect post_claim(ann.client, "C-9", "car").status() == 201
  })
}

// Failures, and requests that nobody planned for

// This runs many times, with a crash, a power loss or a disk fault at each write in turn.
test "whatever fails, what was acknowledged is kept and a retry does nothing twice" {
  set_time_limit(5m)
  with_server(() => {
    Office { admin, analyst } = open_office()
    ann = hire(admin, "ann", ["fallback"])
    [sent, moved] = ["C1", "C2"].map(reference => post_claim(admin, reference, "pet").text_at("id"))
      else panic("there are two")

    _ = ann.next("fallback")
    table = try_out(analyst, all_to_large)
    requests = [
      (ann.client, "/claims/{sent}/transfer", Text(`{"team":"home"}`)),
      (analyst, "/tables/{table}/activate", ""),
      (admin, "/claims", `{"reference":"C3","product":"pet","region":"north","amount_cents":1}`),
    ]

    first_tries = simulate(() => tasks.map_index(3, i => post_once(requests[i])))
    for i in 0..3 {
      retry = post_once(requests[i])
      expect retry.status() == [200, 200, 201][i]
      if first_tries[i].end is :status(200 | 201) { expect retry.body == first_tries[i].body }
    }

    expect history_of(admin, sent) == ["filed fallback", "claimed fallback", "transferred home"]
    expect history_of(admin, moved) == ["filed fallback", "rerouted large"]
    expect admin.get("/teams/large/queue").int_at("items.size") == 2
    expect admin.get("/activations").int_at("items.size") == 1
  })
}

// The next two tests find each route by themselves. This gives them a request that works for each,
// and leaves claims at every stage. Everyone works for one insurer, so they share all the data.
fn set_up_staff(name: Str) -> Customer {
  admin = log_in("root")
  _ = post_team(admin, name)
  _ = add_person(admin, "{name}-analyst", :analyst)
  analyst = log_in("{name}-analyst")
  handler = hire(admin, "{name}-handler", [name, "fallback"])
  spare = hire(admin, "{name}-spare", [name])
  expect admin.delete("/teams/{name}/members/{spare.id}").status() == 204
  _ = admin.patch("/people/{spare.id}", `{"role":"analyst"}`)

  rules = "[{json.object().put("team", name).finish()}]"
  _ = switch_on(analyst, rules)
  _ = post_claim(handler.client, "{name}-1", "car")
  expect handler.transfer(handler.next(name).text_at("id"), "fallback").status() == 200
  done = handler.next("fallback").text_at("id")
  expect handler.resolve(done).status() == 200
  expect handler.reopen(done, `{"reason":"A late invoice."}`).status() == 200
  handler.take_and_resolve("fallback", done)
  _ = withdraw(analyst, post_import(analyst, file_of(["{name}-old"])).text_at("id"))
  _ = post_import(analyst, file_of(["{name}-old"]))
  _ = try_out(analyst, rules)
  for i in 2..6 { _ = post_claim(handler.client, "{name}-{i}", "car") }
  _ = handler.release(handler.next(name).text_at("id"))
  for _ in 0..2 { _ = handler.next(name) }

  Customer {
    people: [analyst, handler.client],
    staff: [admin],
    staff_only: ["POST /teams", "/teams/:team/members/:id", "POST /people", "PATCH /people/:id"],
    refused: [
      (handler.client, "POST /tables/*"),
      (handler.client, "/tables/:id/check"),
      (handler.client, "/tables/:id/replays/*"),
      (handler.client, "/imports/*"),
    ],
  }
}

test "each route refuses strangers, and roles that it isn't for" {
  set_time_limit(5m)
  access_test.run(with_server, set_up_staff, [:shared("/*")])
}

test "no sequence of requests breaks a rule or causes a panic" (seed: request_search.Seed) {
  set_time_limit(5m)
  request_search.run(with_server, seed, set_up_staff)
}
