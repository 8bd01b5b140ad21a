// Runs the built server on real sockets and files, with the longest table that it allows and a
// backlog that takes several batches to move. Tests of behavior are in src/scenes/.
import json { Json }
import tasks
import web
import ./support/bodies { claim_of, draft_of, Rule }
import ./support/office { Office }
import ./support/person { Made }

data DeadRule is Json { rule: Int }
data Check is Json { dead_rules: List<DeadRule> }
data Report is Json { replayed: Int }
data Team is Json { team: Text, waiting: Int, claimed: Int }
data Teams is Json { teams: List<Team> }

const filed = 4_000
const resolved = 500

// 498 rules that each take a different pair of product and region, a catch-all, and a dead rule.
fn longest_table() -> Text {
  var rules = List.filled_by(498, i => {
    Rule { team: "motor", products: ["p{i % 40}"], regions: ["r{i % 61}"], min_cents: i }
  })

  for _ in 0..2 { rules.push(Rule { team: "motor" }) }

  draft_of(rules)
}

// Rules that each cut every piece that the ones before have left.
fn intricate_table() -> Text {
  var rules = List<Rule>()
  for i in 0..250 {
    rules.push(Rule { team: "motor", products: ["p{i}"], min_cents: 1_000 })
  }

  for i in 0..250 {
    regions = List.filled_by(20, j => "r{i}-{j}")
    rules.push(Rule { team: "motor", regions, min_cents: 1 })
  }

  draft_of(rules)
}

fn make_work(api: web.Client) {
  _ = tasks.map_index(20, clerk => {
    for i in clerk..filed by 20 {
      new = claim_of("C{i}", i, "p{i % 50}", "r{i % 70}")
      _ = api.post_json<Made>("/claims", new)
      if i < resolved {
        taken = api.post_json<Made>("/teams/fallback/next", "\{}")
        _ = api.post_json<Made>("/claims/{taken.id}/resolve", "\{}")
      }
    }
  })
}

fn main() {
  var office = Office()
  make_work(office.handler.api)
  _ = office.handler.api.post_json<Made>("/teams/fallback/next", "\{}")

  api = office.analyst.api
  intricate = web.Request { method: "POST", body: :json(intricate_table()) }
  if api.send("/tables", intricate).status() != 422 { panic("the intricate table wasn't refused") }

  table = api.post_json<Made>("/tables", longest_table()).id
  if api.get_json<Check>("/tables/{table}/check").dead_rules != [DeadRule { rule: 500 }] {
    panic("only the last rule is dead")
  }

  if api.post_json<Report>("/tables/{table}/replays", "\{}").replayed != resolved {
    panic("the replay missed some claims")
  }

  // The activation is really on the disk, and goes on after the crash.
  _ = api.post("/tables/{table}/activate", :json("\{}"))
  office.restart(:kill)
  expected = [
    Team { team: "fallback", waiting: 0, claimed: 1 },
    Team { team: "home", waiting: 0, claimed: 0 },
    Team { team: "motor", waiting: filed - resolved - 1, claimed: 0 },
  ]

  deadline = Clock.monotonic() + 30s
  while office.analyst.api.get_json<Teams>("/teams").teams != expected {
    if Clock.monotonic() > deadline { panic("the backlog wasn't moved") }
    _ = tasks.sleep(50ms)
  }

  office.close_cleanly()
}
