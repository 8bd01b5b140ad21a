// Reopening a resolved claim, and what that does to replays.
import json
import tasks
import server/scenarios { anonymous, kill, start, wait }
import ../main { with_server }
import ./helpers {
  all_to_large, column, hire, history_of, is_not_resolved, large_first, list_of, log_in,
  make_history, Office, open_office, outcomes, post_claim, post_once, post_table, queue_sizes,
  references_in, replay_of, SeenReplay, switch_on, try_out,
}

with scenarios

fn cars_to(team: Str) -> Text {
  "[{json.object().put("team", team).put("products", ["car"]).finish()}]"
}

// These fields of a listed row, with spaces between them.
fn fields_of(row: Str, fields: [Str]) -> Text {
  fields.map(field => Text(json.parse(row).at(field).json().trim_chars(ascii_set(`"`)))).join(" ")
}

test "a reopened claim waits again as the same claim, and replays go by its latest resolution" {
  with_server(() => {
    Office { admin, analyst } = open_office()
    (t, u) = (try_out(analyst, cars_to("motor")), try_out(analyst, cars_to("large")))
    _ = analyst.post("/tables/{t}/activate", "")
    (ann, bo) = (hire(admin, "ann", ["motor", "home", "large"]), hire(admin, "bo", []))

    // It keeps its place in the queue.
    filed = post_claim(admin, "A", "car")
    (a, b) = (filed.text_at("id"), post_claim(admin, "B", "car").text_at("id"))
    ann.take_and_resolve("motor", a)
    wait(1h)
    reopened = bo.reopen(a, `{"reason": "A late invoice."}`)
    expect reopened.status() == 200 and reopened.body == filed.body
    expect reopened.text_at("status") == "waiting" and reopened.text_at("team") == "motor"
    expect reopened.json_at("holder") == "null" and reopened.int_at("transfers") == 0
    expect column(admin, "/teams/motor/queue", "id") == [a, b]
    expect history_of(admin, a)
      == ["filed motor", "claimed motor", "resolved motor", "reopened motor"]

    events = admin.get("/claims/{a}/history")
    expect fields_of(events.json_at("items.3"), ["by", "from", "reason"])
      == "{bo.id} motor A late invoice."
    expect events.is_time_near("items.3.at", 0s)

    // Only a resolved claim can be reopened.
    expect is_not_resolved(bo.reopen(a))
    expect ann.next("motor").text_at("id") == a
    expect is_not_resolved(bo.reopen(a))
    expect admin.get("/claims/{a}").text_at("holder") == ann.id
    expect bo.reopen("nothing").status() == 404
    expect anonymous().post("/claims/{a}/reopen", "").status() == 401

    // It follows the active table, unless it was transferred.
    _ = ann.transfer(a, "home")
    ann.take_and_resolve("home", a)
    ann.take_and_resolve("motor", b)
    expect analyst.post("/tables/{u}/activate", "").int_at("moved") == 0
    expect fields_of(bo.reopen(a).body, ["status", "team", "transfers"]) == "waiting home 1"
    expect column(admin, "/claims/{a}/history", "action").count(it => it == "reopened") == 2

    moved = bo.reopen(b)
    expect fields_of(moved.body, ["status", "team", "transfers"]) == "waiting large 0"
    expect moved.text_at("routed.table") == u and queue_sizes(admin) == [0, 1, 1, 0]
    expect history_of(admin, b)[2..] == ["resolved motor", "reopened motor", "rerouted large"]
    for at in [3, 4] {
      expect admin.get("/claims/{b}/history").text_at("items.{at}.from") == "motor"
    }

    expect admin.get("/activations").int_at("items.0.moved") == 0

    // A replay leaves it out until it's resolved again.
    expect replay_of(analyst, t).counts() == (0, 0)
    wait(1s)
    x = Clock.now()
    _ = ann.transfer(ann.next("home").text_at("id"), "motor")
    ann.take_and_resolve("motor", a)
    ann.take_and_resolve("large", b)

    both = replay_of(analyst, t)
    expect both.counts() == (2, 0)
    expect both.report.json_at("outcomes")
      == `{"still_right":1,"fixed":0,"broken":1,"still_wrong":0}`

    fields: List<Str> = ["reference", "routed_to", "resolved_in", "transfers", "would_go_to"]
    expect both.rows.map(row => fields_of(row, fields))
      == ["A motor motor 2 motor", "B large large 0 motor"]
    expect replay_of(analyst, t, "until={x}").counts() == (0, 0)
    expect replay_of(analyst, t, "from={x}").counts() == (2, 0)
  })
}

test "when two people reopen a claim at once, just one does, and its reference stays taken" {
  with_server(() => {
    Office { admin, analyst } = open_office()
    _ = switch_on(analyst, cars_to("large"))
    (ann, bo) = (hire(admin, "ann", ["large"]), hire(admin, "bo", []))
    c = post_claim(admin, "C", "car").text_at("id")
    ann.take_and_resolve("large", c)
    expect bo.reopen(c, `{"reason": ""}`).status() == 400
    expect admin.get("/claims/{c}").text_at("status") == "resolved"

    replies = simulate(only: [], () => tasks.map_index(2, i => [ann, bo][i].reopen(c)))
    expect replies.count(reply => reply.status() == 200) == 1
    expect replies.count(reply => is_not_resolved(reply)) == 1

    kill()
    start([])
    expect column(admin, "/teams/large/queue", "id") == [c]
    expect history_of(admin, c)[2..] == ["resolved large", "reopened large"]
    expect admin.get("/claims/{c}/history").text_at("items.3.by")
      == if replies[0].status() == 200 { ann.id } else { bo.id }

    refused = post_claim(admin, "C", "car")
    expect refused.status() == 409 and refused.text_at("error") == "already_filed"
  })
}

test "whatever fails, a claim is reopened once or not at all, and a retry gets its reply" {
  set_time_limit(5m)
  with_server(() => {
    Office { admin, analyst } = open_office()
    ann = hire(admin, "ann", ["fallback"])
    id = post_claim(admin, "C1", "car").text_at("id")
    ann.take_and_resolve("fallback", id)
    saved = replay_of(analyst, switch_on(analyst, all_to_large))

    request = (ann.client, "/claims/{id}/reopen", Text(`{"reason":"A late invoice."}`))
    first_try = simulate(() => post_once(request))
    is_reopened = admin.get("/claims/{id}").text_at("status") == "waiting"
    expect is_reopened or first_try.end is not :status(200)
    expect queue_sizes(admin) == [0, 0, Int(is_reopened), 0]

    retry = post_once(request)
    expect retry.status() == 200
    if first_try.end is :status(200) { expect retry.body == first_try.body }
    expect history_of(admin, id)[2..]
      == ["resolved fallback", "reopened fallback", "rerouted large"]
    expect saved.counts() == (1, 0) and saved.is_unchanged(analyst)
  })
}

test "a replay that races a reopening and a new resolution lists what it counted" {
  with_server(() => {
    Office { admin, analyst } = open_office()
    ann = hire(admin, "ann", ["fallback", "large"])
    id = post_claim(admin, "C1", "car").text_at("id")
    ann.take_and_resolve("fallback", id)
    table = switch_on(analyst, all_to_large)
    (raced, _) = simulate(
      only: [],
      () => tasks.all(
        () => replay_of(analyst, table),
        () => {
          _ = ann.reopen(id)
          ann.take_and_resolve("large", id)
        },
      ),
    )

    expect raced.counts() == (raced.rows.size, 0) and raced.is_unchanged(analyst)
    for outcome in outcomes {
      expect raced.report.int_at("outcomes.{outcome}") == list_of(analyst, raced.path, outcome).size
    }
  })
}

test "a reason for reopening is optional, and valid as for a transfer" {
  longest = json.object().put("reason", "a".repeat(2_000)).finish()
  with_server(() => {
    ann = hire(log_in("root"), "ann", ["fallback"])
    id = post_claim(ann.client, "C1", "car").text_at("id")
    for body in [Text(""), `{}`, `{"reason":null}`, longest] {
      ann.take_and_resolve("fallback", id)
      expect ann.reopen(id, body).status() == 200
    }

    ann.take_and_resolve("fallback", id)
    for (body, field) in [
      (longest.replace(`"a`, `"aa`), "reason"),
      (`{"reason":1}`, "reason"),
      (`{"team":"motor"}`, "team"),
    ] {
      refused = ann.reopen(id, body)
      expect refused.status() == 400 and refused.text_at("field") == field
    }

    expect ann.reopen(id, "a late invoice").status() == 400
    expect ann.client.get("/claims/{id}").text_at("status") == "resolved"
  })
}

test "a saved replay stays the same, however often its claims are reopened and resolved elsewhere" {
  with_server(() => {
    office = open_office()
    (analyst, ann) = (office.analyst, make_history(office))
    table = post_table(analyst, large_first).text_at("id")
    id = analyst.get("/claims?reference=still_right").text_at("items.0.id")
    var saved: List<SeenReplay> = [replay_of(analyst, table)]
    _ = switch_on(analyst, all_to_large)
    for team in ["home", "motor", "fallback"] {
      wait(1h)
      queue = ann.reopen(id).text_at("team")
      saved.push(replay_of(analyst, table))
      _ = ann.transfer(ann.next(queue).text_at("id"), team)
      ann.take_and_resolve(team, id)
      saved.push(replay_of(analyst, table))
      for earlier in saved { expect earlier.is_unchanged(analyst) }
    }

    _ = ann.reopen(id)
    kill()
    start([])
    for earlier in saved { expect earlier.is_unchanged(analyst) }
    expect saved.map(earlier => earlier.counts().0) == [4, 3, 4, 3, 4, 3, 4]
    expect saved.map(earlier => earlier.rows.size) == [4, 3, 4, 3, 4, 3, 4]
    expect references_in(list_of(analyst, saved[0].path, "still_right")) == ["still_right"]
  })
}
