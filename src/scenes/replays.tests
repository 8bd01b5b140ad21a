// A replay's report, its list and its period.
import json
import time
import server/scenarios { kill, start, TestClient }
import ../main { with_server }
import ./helpers {
  hire, large_first, log_in, make_history, open_office, post_claim, post_table, switch_on,
}

with scenarios

test "a replay counts where past claims would have landed, and leaves live work alone" {
  with_server(() => {
    office = open_office()
    (analyst, ann) = (office.analyst, make_history(office))
    for reference in ["held", "waiting"] { _ = post_claim(analyst, reference, "motor", 9000) }
    _ = ann.next("motor")
    live_work = analyst.get("/claims").body

    table = post_table(analyst, large_first).text_at("id")
    expect ann.client.post("/tables/{table}/replays", "").status() == 403
    report = analyst.post("/tables/{table}/replays", "")
    expect report.int_at("replayed") == 4
    expect report.json_at("outcomes") == `{"still_right":1,"fixed":1,"broken":1,"still_wrong":1}`
    expect report.json_at("teams")
      == `[{"team":"fallback","before":1,"after":1,"shift":0,"resolved":0},`
        + `{"team":"home","before":1,"after":0,"shift":-1,"resolved":2},`
        + `{"team":"large","before":0,"after":2,"shift":2,"resolved":1},`
        + `{"team":"motor","before":2,"after":1,"shift":-1,"resolved":1}]`

    expect report.json_at("rules")
      == `[{"rule":1,"fired":2,"right":1},{"rule":2,"fired":1,"right":1}]`
    expect report.json_at("unmatched") == `{"fired":1,"right":0}`
    expect analyst.get("/claims").body == live_work

    kill()
    start([])
    expect analyst.get("/tables/{table}/replays/{report.text_at("id")}").body == report.body
    expect analyst.get("/tables/{table}/replays").text_at("items.0.id") == report.text_at("id")
  })
}

test "a replay lists the claims behind its counts, even after more are resolved" {
  with_server(() => {
    office = open_office()
    (analyst, ann) = (office.analyst, make_history(office))
    replays = "/tables/{post_table(analyst, large_first).text_at("id")}/replays"
    listing = "{replays}/{analyst.post(replays, "").text_at("id")}/claims"
    ann.settle("later", "motor", 2000, "large")

    expect analyst.get(listing).int_at("items.size") == 4
    for outcome in ["still_right", "fixed", "broken", "still_wrong"] {
      page = analyst.get("{listing}?outcome={outcome}")
      expect page.int_at("items.size") == 1 and page.text_at("items.0.reference") == outcome
    }

    broken = analyst.get("{listing}?outcome=broken")
    expect broken.text_at("items.0.resolved_in") == "home"
    expect broken.text_at("items.0.would_go_to") == "large" and broken.int_at("items.0.rule") == 1
    expect analyst.get("{listing}?outcome=great").status() == 400
  })
}

test "a replay's period includes its start but not its end" {
  with_server(() => {
    office = open_office()
    analyst = office.analyst
    _ = make_history(office)
    [early, late] = ["fixed", "still_wrong"].map(reference => {
      id = analyst.get("/claims?reference={reference}").text_at("items.0.id")
      analyst.get("/claims/{id}/history").text_at("items.4.at")
    }) else panic("there are two")

    replays = "/tables/{post_table(analyst, large_first).text_at("id")}/replays"
    between = analyst.post("{replays}?from={early}&until={late}", "")
    expect between.json_at("outcomes") == `{"still_right":0,"fixed":1,"broken":1,"still_wrong":0}`
    expect analyst.post("{replays}?from=9999-01-01T00:00:00Z", "").int_at("replayed") == 0
    expect analyst.post("{replays}?from={late}&until={early}", "").status() == 400
    expect analyst.post("{replays}?from=yesterday", "").status() == 400
  })
}

test "a replay refuses a period that it wouldn't read, and saves nothing" {
  with_server(() => {
    office = open_office()
    analyst = office.analyst
    _ = make_history(office)
    table = post_table(analyst, large_first).text_at("id")
    (replays, from, until) =
      ("/tables/{table}/replays", "2026-01-01T00:00:00Z", "2026-04-01T00:00:00Z")
    for (query, field) in [
      ("from={from}&to={until}", "to"),
      ("until=", "until"),
      ("from=", "from"),
    ] {
      refused = analyst.post("{replays}?{query}", "")
      expect refused.status() == 400 and refused.text_at("field") == field
    }

    expect analyst.post(replays, json.object().put("until", until).finish()).status() == 400
    expect analyst.get(replays).int_at("items.size") == 0
    untried = analyst.post("/tables/{table}/activate", "")
    expect untried.status() == 409 and untried.text_at("error") == "not_replayed"

    quarter = analyst.post("{replays}?from={from}&until={until}", "\{}")
    expect quarter.status() == 201 and quarter.int_at("replayed") == 0
    expect time.parse(quarter.text_at("from")) == time.parse(from)
    expect time.parse(quarter.text_at("until")) == time.parse(until)
    everything = analyst.post(replays, "")
    expect everything.status() == 201 and everything.int_at("replayed") == 4

    // Other routes still ignore a name that they don't know, and a value that's empty.
    expect analyst.get("{replays}?to=x&from=").int_at("items.size") == 2
  })
}

// The ways in which a client might try to give one end of a period, and a body to send with it.
table EndName | written: Str | read_as: Str {
  from        | "from"       | "from"
  until       | "until"      | "until"
  escaped     | "%75ntil"    | "until"
  capital     | "From"       | "From"
  to          | "to"         | "to"
  indexed     | "from%5B%5D" | "from[]"
  spaced      | "until+"     | "until "
  limit       | "limit"      | "limit"
}

table EndValue | written: Str                | is_time: Bool {
  early        | "=2026-01-01T00:00:00Z"     | true
  late         | "=2026-04-01T00:00:00.001Z" | true
  empty        | "="                         | false
  absent       | ""                          | false
  blank        | "=+"                        | false
  null         | "=null"                     | false
}

table SentBody | written: Str                        | is_empty: Bool {
  nothing      | ""                                  | true
  object       | `{}`                                | true
  padded       | " \{ }\n"                           | true
  period       | `{"from":"2026-01-01T00:00:00Z"}`   | false
  no_period    | `{"until":null}`                    | false
  form         | "until=2026-04-01T00:00:00Z"        | false
  list         | "[]"                                | false
  null         | "null"                              | false
  blank        | " "                                 | false
  two          | `{}{"from":"2026-01-01T00:00:00Z"}` | false
}

// Either the replay has each end that was sent and no other, or it's refused and nothing is saved.
fn expect_period_or_refusal(admin: TestClient, ends: [(EndName, EndValue)], body: SentBody) {
  replays = "/tables/{post_table(admin, "[]").text_at("id")}/replays"
  query = ends.map(((name, value)) => "{name.written}{value.written}").join("&")
  reply = admin.post("{replays}?{query}", body.written)

  times_of = List.filled_by(2, i => {
    ends.filter(((name, _)) => name.read_as == ["from", "until"][i]).map(((_, value)) => value)
  })

  is_clear = body.is_empty
    and ends.all(((name, value)) => name.read_as is "from" | "until" and value.is_time)
    and times_of.all(times => times.size <= 1)
    and (ends.size < 2 or (times_of[0] == [:early] and times_of[1] == [:late]))

  expect reply.status() == if is_clear { 201 } else { 400 }
  expect admin.get(replays).int_at("items.size") == Int(is_clear)
  if is_clear {
    for i, field in ["from", "until"] {
      expect json.parse(reply.body).at(field).opt_text().map(text => time.parse(text))
        == times_of[i].first().map(value => time.parse(value.written.trim_prefix("=")))
    }
  } else if ends is [(name, _)] and body.is_empty {
    expect reply.text_at("field") == name.read_as
  }
}

test "however a period is sent, a replay covers just that or is refused" {
  set_time_limit(5m)
  ends = EndName.all.flat_map(name => EndValue.all.map(value => (name, value)))
  with_server(() => {
    admin = log_in("root")
    for body in SentBody.all { expect_period_or_refusal(admin, [], body) }
    for end in ends {
      expect_period_or_refusal(admin, [end], :nothing)
      expect_period_or_refusal(admin, [end, (:until, :late)], :object)
      expect_period_or_refusal(admin, [(:from, :early), end], :nothing)
      expect_period_or_refusal(admin, [end], :period)
    }
  })
}

test "a rule that names the fallback team is told apart from falling back" {
  with_server(() => {
    admin = log_in("root")
    hal = hire(admin, "hal", ["fallback"])
    table = switch_on(admin, `[{"team":"fallback","products":["car"]}]`)
    for (product, rule) in [("car", "1"), ("van", "null")] {
      filed = post_claim(hal.client, product, product)
      expect filed.text_at("team") == "fallback" and filed.json_at("routed.rule") == rule
      hal.take_and_resolve("fallback", filed.text_at("id"))
    }

    report = admin.post("/tables/{table}/replays", "")
    expect report.int_at("outcomes.still_right") == 2
    expect report.json_at("rules") == `[{"rule":1,"fired":1,"right":1}]`
    expect report.json_at("unmatched") == `{"fired":1,"right":1}`

    check = admin.get("/tables/{table}/check")
    expect check.int_at("gaps.size") == 1
      and check.json_at("gaps.0.products") == `{"except":["car"]}`
  })
}

test "a replay's report and list are found only under its own table" {
  with_server(() => {
    admin = log_in("root")
    (own, other) = (post_table(admin, "[]").text_at("id"), post_table(admin, "[]").text_at("id"))
    id = admin.post("/tables/{own}/replays", "").text_at("id")
    for path in ["replays/{id}", "replays/{id}/claims"] {
      expect admin.get("/tables/{own}/{path}").status() == 200
      expect admin.get("/tables/{other}/{path}").status() == 404
    }
  })
}
