// Filing claims, and working on them.
import tasks
import server/scenarios
import ../main { with_server }
import ./helpers {
  all_to_large, by_product, hire, history_of, log_in, Office, open_office, post_claim, post_table,
  switch_on,
}

with scenarios

test "a claim goes to its first matching rule's team, or else to the fallback queue" {
  with_server(() => {
    analyst = open_office().analyst
    early = post_claim(analyst, "C1", "motor")
    expect early.json_at("routed") == `{"table":null,"rule":null,"team":"fallback"}`

    table = switch_on(analyst, by_product)
    _ = post_table(analyst, `[{"team":"large"}]`)
    home = post_claim(analyst, "C2", "home")
    expect home.status() == 201 and home.text_at("team") == "home"
    expect home.text_at("routed.table") == table and home.int_at("routed.rule") == 2
    expect post_claim(analyst, "C3", "pet").text_at("team") == "fallback"

    id = home.text_at("id")
    expect analyst.get("/claims/{id}").body == home.body
    expect analyst.get("/claims?reference=C2").text_at("items.0.id") == id
    expect analyst.get("/claims").text_at("items.0.reference") == "C3"
    expect analyst.get("/claims/{id}/history").text_at("items.0.to") == "home"
  })
}

test "a claim is refused if it was filed before, or can't be read" {
  with_server(() => {
    admin = log_in("root")
    expect post_claim(admin, "C1", "motor", 1_000_000_000_000_000).status() == 201
    expect post_claim(admin, "C1", "home").text_at("error") == "already_filed"
    expect post_claim(admin, "C2", "Motor").status() == 400
    expect post_claim(admin, "C2", "motor", -1).status() == 400
    expect post_claim(admin, "C2", "motor", 1_000_000_000_000_001).status() == 400
    expect admin.get("/claims").int_at("items.size") == 1
  })
}

test "a handler gets their team's oldest waiting claim" {
  with_server(() => {
    Office { admin, analyst } = open_office()
    _ = switch_on(analyst, by_product)
    ann = hire(admin, "ann", ["motor"])
    for (reference, product) in [("C1", "pet"), ("C2", "motor"), ("C3", "motor")] {
      _ = post_claim(admin, reference, product)
    }

    expect ann.next("fallback").text_at("error") == "not_in_team"
    expect ann.next("pet").status() == 404
    first = ann.next("motor")
    expect first.text_at("reference") == "C2" and first.text_at("holder") == ann.id
    expect ann.client.get("/people/{ann.id}/claims").text_at("items.0.reference") == "C2"
    expect ann.client.get("/teams/fallback/queue").text_at("items.0.reference") == "C1"

    teams = ann.client.get("/teams")
    expect teams.text_at("teams.0.team") == "fallback" and teams.int_at("teams.0.waiting") == 1
    expect teams.text_at("teams.3.members.0") == ann.id
    expect teams.int_at("teams.3.waiting") == 1 and teams.int_at("teams.3.claimed") == 1

    expect ann.next("motor").text_at("reference") == "C3"
    expect ann.next("motor").status() == 204
  })
}

test "a claim that bounces has every transfer on record" {
  with_server(() => {
    Office { admin, analyst } = open_office()
    _ = switch_on(analyst, by_product)
    (ann, bo) = (hire(admin, "ann", ["motor"]), hire(admin, "bo", ["large"]))
    id = post_claim(admin, "C1", "motor").text_at("id")
    expect ann.transfer(id, "large").text_at("error") == "not_claimed"

    _ = ann.next("motor")
    expect bo.transfer(id, "large").text_at("error") == "not_holder"
    expect bo.resolve(id).text_at("error") == "not_holder"
    expect ann.transfer(id, "motor").text_at("error") == "same_team"
    expect ann.transfer(id, "pet").text_at("error") == "unknown_team"
    expect ann.transfer(id, "large").int_at("transfers") == 1

    _ = bo.next("large")
    expect bo.resolve(id).text_at("status") == "resolved"
    expect bo.resolve(id).status() == 409 and bo.release(id).status() == 409
    expect history_of(admin, id)
      == ["filed motor", "claimed motor", "transferred large", "claimed large", "resolved large"]

    events = admin.get("/claims/{id}/history")
    expect events.text_at("items.2.from") == "motor" and events.text_at("items.2.by") == ann.id
    expect events.text_at("items.2.reason") == "not ours"
  })
}

test "a claim can be released by its holder or an admin, and keeps its place" {
  with_server(() => {
    Office { admin, analyst } = open_office()
    ann = hire(admin, "ann", ["fallback"])
    id = post_claim(admin, "C1", "pet").text_at("id")
    _ = post_claim(admin, "C2", "pet")
    _ = ann.next("fallback")
    expect ann.release(id).text_at("status") == "waiting"

    expect ann.next("fallback").text_at("id") == id
    expect analyst.post("/claims/{id}/release", "").status() == 403
    expect admin.post("/claims/{id}/release", "").json_at("holder") == "null"
    expect ann.resolve(id).status() == 409
  })
}

test "handlers who ask at once never get the same claim" {
  with_server(() => {
    admin = log_in("root")
    handlers = ["ann", "bo", "cy"].map(name => hire(admin, name, ["fallback"]))
    for reference in ["C1", "C2"] { _ = post_claim(admin, reference, "pet") }
    replies = simulate(only: [], () => tasks.map_index(3, i => handlers[i].next("fallback")))
    got = replies.map(reply => if reply.status() == 204 {
      Text()
    } else {
      reply.text_at("reference")
    })

    expect got.sorted() == ["", "C1", "C2"]
  })
}

test "a claim's history shows the table and the rule behind each routing" {
  with_server(() => {
    analyst = open_office().analyst
    first = switch_on(analyst, by_product)
    id = post_claim(analyst, "C1", "home").text_at("id")
    second = switch_on(analyst, all_to_large)

    events = analyst.get("/claims/{id}/history")
    expect events.text_at("items.0.routed.table") == first
    expect events.text_at("items.1.routed.table") == second
    expect events.int_at("items.0.routed.rule") == 2 and events.int_at("items.1.routed.rule") == 1
  })
}
