// Importing past claims, withdrawing them, and how replays count them.
import json
import tasks
import server/scenarios { kill, start, wait }
import ../main { with_server }
import ./helpers {
  add_person, by_product, column, file_of, hire, list_of, log_in, Office, open_office, post_claim,
  post_import, post_table, problems_in, queue_sizes, references_in, replay_of, withdraw,
}

with scenarios

const old_claims = """
  reference,product,region,amount_cents,routed_to,resolved_in,resolved_at,note
  H-1,car,north,90000,motor,motor,2026-01-15T10:00:00Z,
  H-2,van,south,20000,home,motor,2026-02-01,sent on
  H-3,house,north,500000,home,home,2026-04-01T00:30:00+01:00,"roof, and wall"
  H-4,house,south,700,fallback,home,2026-04-01T00:00:00Z,
  """

test "an analyst imports past claims, which are in no queue and can't be filed again" {
  with_server(() => {
    Office { admin, analyst } = open_office()
    ann = hire(admin, "ann", ["motor"])
    expect post_import(ann.client, old_claims).status() == 403
    for name in ["", "name=", "name=" + "a".repeat(201)] {
      expect analyst.post("/imports?{name}", old_claims, :text).text_at("field") == "name"
    }

    made = post_import(analyst, old_claims)
    expect made.status() == 201 and made.int_at("claim_count") == 4
    expect made.text_at("name") == "old" and made.is_time_near("at", 0s)
    expect made.text_at("by") == admin.get("/people").text_at("people.1.id")
    expect made.json_at("withdrawn_by") == "null" and made.json_at("withdrawn_at") == "null"

    kill()
    start([])
    refused = post_claim(ann.client, "H-1", "car")
    expect refused.status() == 409 and refused.text_at("error") == "already_filed"
    expect admin.get("/claims").int_at("items.size") == 0 and queue_sizes(admin) == [0, 0, 0, 0]

    (first, second) = (made.text_at("id"), post_import(admin, file_of(["H-5"])).text_at("id"))
    expect analyst.get("/imports/{first}").body == made.body
    expect analyst.get("/imports").json_at("items.1") == made.body
    expect column(analyst, "/imports", "id") == [second, first]
    expect analyst.get("/imports/nothing").status() == 404
  })
}

const bad_claims = """
  resolved_at,reference,product,region,amount_cents,routed_to,resolved_in
  2026-05-01,H-5,car,north,1,motor,motor
  2999-01-01,H-6,car,north,12.50,motor,motor
  2026-05-01,H-7,car,north,1,motor,marine

  2026-05-01,H-5,car,north,1,motor,motor
  2026-05-01,H-1,car,north,1,motor,motor
  2026-05-01,L-1,car,north,1,motor,motor
  2999-01-01,H-8,car,north,1,motor,motor
  2026-05-01,H-9,car
  """

test "a file with a bad row saves nothing, and the reply says where each one is" {
  with_server(() => {
    analyst = open_office().analyst
    _ = post_import(analyst, old_claims)
    _ = post_claim(analyst, "L-1", "car")
    expect problems_in(post_import(analyst, bad_claims)) == [
      "3 amount_cents", "4 resolved_in", "6 reference", "7 reference", "8 reference",
      "9 resolved_at", "10 null",
    ]

    for file in [
      Text(bad_claims.lines()[0]),
      file_of(["H-5"]).replace("region,", "").replace("north,", ""),
    ] {
      refused = post_import(analyst, file)
      expect refused.status() == 400 and refused.text_at("error") == "bad_file"
    }

    expect analyst.get("/imports").int_at("items.size") == 1
    expect post_claim(analyst, "H-5", "car").status() == 201
  })
}

test "a padded reference is refused, in a filing or an import, and none is trimmed" {
  with_server(() => {
    analyst = open_office().analyst
    expect post_claim(analyst, "C-1", "car").status() == 201
    for padded in ["C-1 ", " C-2", "C-3\t", "C-4\u{a0}", " "] {
      refused = post_claim(analyst, padded, "car")
      expect refused.status() == 400 and refused.text_at("field") == "reference"
    }

    expect problems_in(post_import(analyst, file_of(["C-1 ", "H 1", `" H-2"`, "c-1"])))
      == ["2 reference", "4 reference"]

    made = post_import(analyst, file_of(["H 1", "c-1"]))
    expect made.status() == 201 and made.int_at("claim_count") == 2
  })
}

test "when two imports and a filing race for a reference, just one gets it" {
  with_server(() => {
    analyst = open_office().analyst
    replies = simulate(only: [], () => tasks.map_index(3, i => {
      if i == 2 {
        post_claim(analyst, "both", "car")
      } else {
        post_import(analyst, file_of(["H-{i}", "both"]))
      }
    }))

    expect replies.count(reply => reply.status() == 201) == 1
    expect replies[..2].all(reply => reply.status() == 201 or problems_in(reply) == ["3 reference"])
    expect replies[2].status() == 201 or replies[2].text_at("error") == "already_filed"
    expect analyst.get("/imports").int_at("items.size")
        + analyst.get("/claims").int_at("items.size")
      == 1
  })
}

test "whatever fails, an import is saved whole or not at all, and a retry gets its reply" {
  set_time_limit(5m)
  with_server(() => {
    analyst = open_office().analyst
    once = analyst.with_header("idempotency-key", "once")
    first_try = simulate(() => post_import(once, old_claims))

    // Another file finds that all of its references are taken, or that none is.
    is_saved = analyst.get("/imports").int_at("items.size") == 1
    expect is_saved or first_try.end is not :status(201)
    expect problems_in(post_import(analyst, old_claims + "\nH-5")).size
      == if is_saved { 5 } else { 1 }

    retry = post_import(once, old_claims)
    expect retry.status() == 201 and retry.int_at("claim_count") == 4
    if first_try.end is :status(201) { expect retry.body == first_try.body }
    expect post_import(once, file_of(["H-5"])).text_at("error") == "key_reused"
    expect analyst.get("/imports").int_at("items.size") == 1
  })
}

test "a slow upload holds up no other import, and no draft" {
  with_server(() => {
    analyst = open_office().analyst
    (slow, _) = tasks.all(
      () => post_import(analyst.with_slow_body(40s), old_claims),
      () => {
        wait(1s)
        hurried = analyst.with_timeout(1s)
        expect post_import(hurried, file_of(["H-5"])).status() == 201
        expect post_table(hurried, by_product).status() == 201
      },
    )

    expect slow.status() == 201
  })
}

test "an analyst who loses their role during an upload imports nothing" {
  with_server(() => {
    Office { admin, analyst } = open_office()
    ada = admin.get("/people").text_at("people.1.id")
    (slow, _) = tasks.all(
      () => post_import(analyst.with_slow_body(10s), old_claims),
      () => {
        wait(1s)
        expect admin.patch("/people/{ada}", `{"role":"handler"}`).status() == 200
      },
    )

    expect slow.status() == 403 and admin.get("/imports").int_at("items.size") == 0
  })
}

test "any analyst withdraws an import, once, and its references are then free" {
  with_server(() => {
    Office { admin, analyst } = open_office()
    id = post_import(analyst, old_claims).text_at("id")
    expect withdraw(hire(admin, "ann", []).client, id).status() == 403
    expect withdraw(analyst, "nothing").status() == 404

    bea = add_person(admin, "bea", :analyst)
    wait(1h)
    withdrawn = withdraw(log_in("bea"), id)
    expect withdrawn.status() == 200 and withdrawn.int_at("claim_count") == 4
    expect withdrawn.text_at("withdrawn_by") == bea and withdrawn.is_time_near("withdrawn_at", 0s)
    expect analyst.get("/imports").json_at("items.0") == withdrawn.body

    expect post_claim(analyst, "H-1", "car").status() == 201
    expect problems_in(post_import(analyst, old_claims)) == ["2 reference"]
    expect post_import(analyst, file_of(["H-2"])).status() == 201

    // Withdrawing it again doesn't free a reference that has a new place.
    wait(1h)
    again = withdraw(analyst, id)
    expect again.status() == 200 and again.body == withdrawn.body
    expect post_claim(analyst, "H-2", "car").status() == 409
  })
}

const vehicles_and_houses = `[{"team":"motor","products":["car","van"]},`
  + `{"team":"home","products":["house"],"max_cents":100000}]`

test "imported claims count in a replay as others do" {
  with_server(() => {
    analyst = open_office().analyst
    table = post_table(analyst, vehicles_and_houses).text_at("id")
    _ = post_import(analyst, old_claims)

    all = replay_of(analyst, table)
    expect all.counts() == (4, 4)
    expect all.report.json_at("outcomes")
      == `{"still_right":1,"fixed":2,"broken":1,"still_wrong":0}`
    expect all.report.json_at("teams")
      == `[{"team":"fallback","before":1,"after":1,"shift":0,"resolved":0},`
        + `{"team":"home","before":2,"after":1,"shift":-1,"resolved":2},`
        + `{"team":"motor","before":1,"after":2,"shift":1,"resolved":2}]`

    expect all.report.json_at("rules")
      == `[{"rule":1,"fired":2,"right":2},{"rule":2,"fired":1,"right":1}]`
    expect all.report.json_at("unmatched") == `{"fired":1,"right":0}`

    two_months = replay_of(analyst, table, "from=2026-02-01T00:00:00Z&until=2026-04-01T00:00:00Z")
    expect two_months.counts() == (2, 2) and references_in(two_months.rows) == ["H-2", "H-3"]

    // A cursor that leads nowhere gets the first page, as in any list.
    id = json.parse(all.rows[0]).at("import").text()
    for cursor in ["{id}.4", "{id}.-1", "{id}.", id, "nothing.1", "{id}.{"9".repeat(30)}"] {
      expect analyst.get("{all.path}/claims?from={cursor}").int_at("items.size") == 4
    }
  })
}

test "a replay stays the same, whatever is imported or withdrawn later" {
  with_server(() => {
    Office { admin, analyst } = open_office()
    table = post_table(analyst, vehicles_and_houses).text_at("id")
    r0 = replay_of(analyst, table)
    expect r0.counts() == (0, 0) and r0.rows.is_empty()

    id = post_import(analyst, old_claims).text_at("id")
    expect r0.is_unchanged(analyst)
    hire(admin, "ann", ["fallback"]).settle("L-1", "car", 100, "fallback")
    r1 = replay_of(analyst, table)
    expect r1.counts() == (5, 4) and r1.report.int_at("outcomes.broken") == 2
    expect references_in(r1.rows) == ["L-1", "H-1", "H-2", "H-3", "H-4"]
    expect list_of(analyst, r1.path, "broken") == [r1.rows[0], r1.rows[3]]
    expect r1.rows[0].contains(`"import":null`)
    expect r1.rows[3]
      == `{"id":null,"import":"`
        + id
        + `","reference":"H-3","product":"house",`
        + `"region":"north","amount_cents":500000,"routed_to":"home","transfers":null,`
        + `"resolved_in":"home","resolved_at":"2026-03-31T23:30:00.000Z","would_go_to":"fallback",`
        + `"rule":null,"outcome":"broken"}`

    _ = withdraw(analyst, id)
    r2 = replay_of(analyst, table)
    expect r2.counts() == (1, 0) and r1.is_unchanged(analyst)

    mended = "\u{feff}" + old_claims.replace("500000", "5000").replace("\n", "\r\n")
    replies = simulate(only: [], () => tasks.map_index(2, _ => post_import(analyst, mended)))
    expect replies.map(reply => reply.status()).sorted() == [201, 400]
    expect replies.all(reply => reply.status() == 201 or problems_in(reply).size == 4)

    kill()
    start([])
    r3 = replay_of(analyst, table)
    expect r3.counts() == (5, 4)
    expect r3.report.json_at("outcomes") == `{"still_right":2,"fixed":2,"broken":1,"still_wrong":0}`
    for earlier in [r0, r1, r2] { expect earlier.is_unchanged(analyst) }
  })
}

test "a replay that races a withdrawal and a new import counts a claim once, or not at all" {
  with_server(() => {
    analyst = open_office().analyst
    table = post_table(analyst, vehicles_and_houses).text_at("id")
    id = post_import(analyst, old_claims).text_at("id")
    (raced, _) = simulate(
      only: [],
      () => tasks.all(
        () => replay_of(analyst, table),
        () => {
          _ = withdraw(analyst, id)
          expect post_import(analyst, file_of(["H-1"])).status() == 201
        },
      ),
    )

    expect raced.counts() == (raced.rows.size, raced.rows.size) and raced.is_unchanged(analyst)
    expect references_in(raced.rows).join(" ") is "H-1 H-2 H-3 H-4" | "" | "H-1"
  })
}
