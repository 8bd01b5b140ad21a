// Switching a table on, and rerouting the claims that are waiting.
import runtime
import tasks
import server/scenarios { becomes_true, kill, start, TestClient, wait }
import ../main { with_server }
import ./helpers {
  add_person, all_to_large, by_product, hire, history_of, log_in, Office, open_office, post_claim,
  post_table, queue_sizes, switch_on, try_out,
}

with scenarios

test "one table is active at a time, and an older one can come back" {
  with_server(() => {
    Office { admin, analyst, .. } = open_office()
    first = switch_on(analyst, by_product)
    second = switch_on(analyst, "[]")
    expect analyst.get("/tables/{first}").json_at("active") == "false"
    expect analyst.post("/tables/{second}/activate", "").int_at("number") == 2
    expect analyst.post("/tables/nothing/activate", "").status() == 404

    _ = add_person(admin, "ann", :handler)
    expect log_in("ann").post("/tables/{first}/activate", "").status() == 403
    expect analyst.post("/tables/{first}/activate", "").int_at("number") == 3
    expect analyst.get("/tables/{first}").json_at("active") == "true"
    expect analyst.get("/activations").text_at("items.1.table") == second
  })
}

test "the log shows who activated each table, and when" {
  with_server(() => {
    Office { admin, analyst } = open_office()
    _ = switch_on(analyst, by_product)
    wait(1h)
    _ = switch_on(admin, "[]")

    (log, people) = (admin.get("/activations"), admin.get("/people"))
    expect people.text_at("people.0.name") == "root" and people.text_at("people.1.name") == "ada"
    expect log.text_at("items.0.by") == people.text_at("people.0.id")
    expect log.text_at("items.1.by") == people.text_at("people.1.id")
    expect log.is_time_near("items.0.at", 0s) and log.is_time_near("items.1.at", -1h)
  })
}

test "a table can't be activated until it has been replayed" {
  with_server(() => {
    analyst = open_office().analyst
    _ = try_out(analyst, by_product)
    table = post_table(analyst, by_product).text_at("id")
    expect analyst.post("/tables/{table}/activate", "").text_at("error") == "not_replayed"
    _ = analyst.post("/tables/{table}/replays", "")
    expect analyst.post("/tables/{table}/activate", "").status() == 200
  })
}

test "with no room, an activation is refused and changes nothing, unless its table is active" {
  with_server(() => {
    analyst = open_office().analyst
    (active, other) = (switch_on(analyst, by_product), try_out(analyst, all_to_large))
    id = post_claim(analyst, "C1", "motor").text_at("id")
    paths: List<Text> = ["/teams", "/activations", "/tables", "/claims/{id}/history"]
    before = paths.map(path => analyst.get(path).body)

    runtime.simulate_memory_shortage(true)
    refused = analyst.post("/tables/{other}/activate", "")
    expect refused.status() == 507 and refused.text_at("error") == "no_room"
    expect analyst.post("/tables/{active}/activate", "").status() == 200
    expect analyst.post("/tables/nothing/activate", "").status() == 404
    expect paths.map(path => analyst.get(path).body) == before

    runtime.simulate_memory_shortage(false)
    expect analyst.post("/tables/{other}/activate", "").int_at("moved") == 1
  })
}

test "an activation moves waiting claims, but not claimed, transferred or resolved ones" {
  with_server(() => {
    Office { admin, analyst } = open_office()
    _ = switch_on(analyst, by_product)
    ann = hire(admin, "ann", ["motor"])
    [held, sent, done, waiting] = ["C1", "C2", "C3", "C4"].map(
      reference => post_claim(admin, reference, "motor").text_at("id")
    ) else panic("there are four")

    for _ in 0..3 { _ = ann.next("motor") }
    _ = ann.transfer(sent, "home")
    _ = ann.resolve(done)
    untouched = [held, sent, done].map(id => admin.get("/claims/{id}").body)

    _ = switch_on(analyst, all_to_large)
    expect [held, sent, done].map(id => admin.get("/claims/{id}").body) == untouched
    expect history_of(admin, waiting) == ["filed motor", "rerouted large"]
    expect admin.get("/activations").int_at("items.0.moved") == 1

    // Once it's released, it's waiting like any other.
    expect ann.release(held).text_at("team") == "large"
    expect history_of(admin, held)
      == ["filed motor", "claimed motor", "released motor", "rerouted large"]
  })
}

test "when an activation races a handler, the claim is either taken or moved" {
  with_server(() => {
    Office { admin, analyst } = open_office()
    ann = hire(admin, "ann", ["fallback"])
    id = post_claim(admin, "C1", "pet").text_at("id")
    table = try_out(analyst, all_to_large)
    statuses = simulate(only: [], () => tasks.map_index(2, i => {
      if i == 0 {
        ann.next("fallback").status()
      } else {
        analyst.post("/tables/{table}/activate", "").status()
      }
    }))

    expect (statuses == [200, 200]
        and history_of(admin, id) == ["filed fallback", "claimed fallback"])
      or (statuses == [204, 200] and history_of(admin, id) == ["filed fallback", "rerouted large"])
  })
}

test "a backlog of several batches is all moved, despite a crash partway" {
  set_time_limit(5m)
  with_server(() => {
    Office { admin, analyst } = open_office()
    for i in 0..2_001 { _ = post_claim(admin, "C{i}", "pet") }
    table = try_out(analyst, all_to_large)
    activation = analyst.post("/tables/{table}/activate", "")
    expect activation.int_at("moved") == 1_000 and activation.json_at("rerouting") == "true"

    kill()
    start([])
    expect becomes_true(
      10s,
      () => admin.get("/activations").json_at("items.0.rerouting") == "false",
    )
    expect admin.get("/activations").int_at("items.0.moved") == 2_001
    expect admin.get("/teams").int_at("teams.0.waiting") == 0
  })
}

fn is_rerouting(client: TestClient) -> Bool {
  log = client.get("/activations")
  List.filled_by(log.int_at("items.size"), i => log.json_at("items.{i}.rerouting")).has("true")
}

test "while a backlog is rerouted, handlers work, another table takes over and is rolled back" {
  set_time_limit(5m)
  with_server(() => {
    Office { admin, analyst } = open_office()
    (ann, bo) = (hire(admin, "ann", ["fallback"]), hire(admin, "bo", ["fallback"]))
    for i in 0..2_100 { _ = post_claim(admin, "C{i}", "home") }
    (first, second) = (try_out(analyst, all_to_large), try_out(analyst, by_product))

    // The store's time stands still through a small step back, so for the next 50 seconds each
    // activation gets only its first batch.
    scenarios.move_clock(-50s)
    expect analyst.post("/tables/{first}/activate", "").json_at("rerouting") == "true"
    expect queue_sizes(admin) == [1_100, 0, 1_000, 0]

    taken = tasks.map_index(2, i => [ann, bo][i].next("fallback").text_at("id"))
    expect analyst.post("/tables/{second}/activate", "").json_at("rerouting") == "true"
    expect queue_sizes(admin) == [98, 1_000, 1_000, 0]
    expect ann.release(taken[0]).text_at("team") == "home"
    expect analyst.post("/tables/{first}/activate", "").json_at("rerouting") == "true"

    kill()
    start([])
    expect becomes_true(2m, () => not is_rerouting(admin))
    expect queue_sizes(admin) == [0, 0, 2_099, 0]
    expect history_of(admin, taken[0]) == [
      "filed fallback", "claimed fallback", "released fallback", "rerouted home", "rerouted large",
    ]
    expect history_of(admin, taken[1]) == ["filed fallback", "claimed fallback"]
    expect bo.release(taken[1]).text_at("team") == "large"
  })
}
