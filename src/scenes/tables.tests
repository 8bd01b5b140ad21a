// Writing drafts, and checking them.
import server/scenarios { wait }
import ../main { with_server }
import ./helpers { add_person, by_product, log_in, Office, open_office, post_table }

with scenarios

test "an analyst writes drafts, which everyone can read" {
  with_server(() => {
    Office { admin, analyst, .. } = open_office()
    _ = add_person(admin, "ann", :handler)
    ann = log_in("ann")
    expect post_table(ann, by_product).status() == 403

    first = post_table(analyst, by_product).text_at("id")
    second = post_table(analyst, "[]").text_at("id")
    expect ann.get("/tables/{first}").text_at("rules.1.products.0") == "home"
    expect ann.get("/tables/nothing").status() == 404

    page = ann.get("/tables?limit=1")
    expect page.text_at("items.0.id") == second
    expect ann.get("/tables?from={page.text_at("next")}").text_at("items.0.id") == first
  })
}

test "a draft with a mistake is refused, and the reply says where" {
  with_server(() => {
    analyst = open_office().analyst
    for (rules, field) in [
      (`[{"team":"motor"},{"team":"pet"}]`, "rules[1].team"),
      (`[{"team":"motor","products":["Motor"]}]`, "rules[0].products[0]"),
      (`[{"team":"motor","min_cents":-1}]`, "rules[0].min_cents"),
      (`[{"team":"motor","product":["motor"]}]`, "rules[0].product"),
    ] {
      refused = post_table(analyst, rules)
      expect refused.status() == 400 and refused.text_at("field") == field
    }

    expect analyst.get("/tables").int_at("items.size") == 0
  })
}

test "a draft's check shows its dead rules and its gaps" {
  with_server(() => {
    analyst = open_office().analyst
    rules = `[{"team":"large","min_cents":1000},{"team":"motor","products":["motor"]},`
      + `{"team":"home","products":["motor"],"regions":["north"]}]`

    table = post_table(analyst, rules)
    expect table.int_at("dead_rule_count") == 1 and table.int_at("gap_count") == 1

    report = analyst.get("/tables/{table.text_at("id")}/check")
    expect report.json_at("dead_rules") == `[{"rule":3,"hidden_by":[1,2]}]`
    expect report.json_at("gaps")
      == `[{"products":{"except":["motor"]},"regions":{"except":[]},"min_cents":0,"max_cents":999}]`
    expect report.json_at("live_rules.1")
      == `{"rule":2,"example":{"product":"motor","region":"other","amount_cents":0}}`
  })
}

test "a check numbers the live rules past a dead one, and the draft shows its counts" {
  with_server(() => {
    analyst = open_office().analyst
    rules = `[{"team":"large","min_cents":1000},{"team":"home","products":["home"]},`
      + `{"team":"motor","products":["motor"],"min_cents":2000},`
      + `{"team":"motor","products":["motor"],"max_cents":10}]`

    table = post_table(analyst, rules)
    expect table.int_at("dead_rule_count") == 1 and table.int_at("gap_count") == 2

    report = analyst.get("/tables/{table.text_at("id")}/check")
    expect report.json_at("dead_rules") == `[{"rule":3,"hidden_by":[1]}]`
    expect report.int_at("gaps.size") == 2
    expect List.filled_by(
      report.int_at("live_rules.size"),
      i => report.int_at("live_rules.{i}.rule"),
    ) == [1, 2, 4]
  })
}

test "a draft and its replay show who made each, and when" {
  with_server(() => {
    Office { admin, analyst } = open_office()
    people = admin.get("/people")
    id = post_table(analyst, `[{"team":"motor"},{"team":"home"}]`).text_at("id")
    wait(1h)
    report = admin.post("/tables/{id}/replays", "")
    expect report.text_at("by") == people.text_at("people.0.id") and report.is_time_near("at", 0s)

    table = admin.get("/tables/{id}")
    expect table.text_at("author") == people.text_at("people.1.id")
    expect table.is_time_near("written_at", -1h) and table.int_at("rule_count") == 2
  })
}

fn catch_alls(count: Int) -> Text {
  "[{List.filled(count, Text(`{"team":"fallback"}`)).join(",")}]"
}

test "a table can have 500 rules, and a page of tables a limit of 1 to 200" {
  with_server(() => {
    admin = log_in("root")
    too_long = post_table(admin, catch_alls(501))
    expect too_long.status() == 400 and too_long.text_at("field") == "rules"
    longest = post_table(admin, catch_alls(500))
    expect longest.status() == 201 and longest.int_at("rule_count") == 500

    for limit in [0, 201] {
      refused = admin.get("/tables?limit={limit}")
      expect refused.status() == 400 and refused.text_at("field") == "limit"
    }

    page = admin.get("/tables?limit=200")
    expect page.int_at("items.size") == 1 and page.text_at("items.0.id") == longest.text_at("id")
  })
}
