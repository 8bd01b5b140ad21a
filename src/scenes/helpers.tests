// What the scenes of several subjects share. A helper that only one needs is in its own file.
import json
import server/scenarios { anonymous, as_user, Reply, TestClient, wait }
import ../access { Role }

// People and teams

pub fn try_to_log_in(name: Str) -> Reply {
  anonymous().post("/login", "name={name}&password={name}+password", :form)
}

pub fn log_in(name: Str) -> TestClient { as_user(name).with_login(try_to_log_in(name)) }

// Makes an account, and returns its id.
pub fn add_person(admin: TestClient, name: Str, role: Role) -> Text {
  body = json.object().put("name", name).put("password", "{name} password").put("role", role)
  admin.post("/people", body.finish()).text_at("id")
}

pub fn post_team(admin: TestClient, team: Str) -> Reply {
  admin.post("/teams", json.object().put("team", team).put("name", team).finish())
}

pub data Office { admin: TestClient, analyst: TestClient }

// Makes an analyst, and the teams motor, home and large.
pub fn open_office() -> Office {
  admin = log_in("root")
  for team in ["motor", "home", "large"] { expect post_team(admin, team).status() == 201 }
  _ = add_person(admin, "ada", :analyst)
  Office { admin, analyst: log_in("ada") }
}

pub data Handler { client: TestClient, id: Text }

pub fn hire(admin: TestClient, name: Str, teams: [Str]) -> Handler {
  id = add_person(admin, name, :handler)
  for team in teams {
    expect admin.put("/teams/{team}/members/{id}", "").status() == 204
  }

  Handler { client: log_in(name), id }
}

// Tables

pub const by_product = `[{"team":"motor","products":["motor"]},{"team":"home","products":["home"]}]`

pub const all_to_large = `[{"team":"large"}]`

pub const large_first = `[{"team":"large","min_cents":1000},{"team":"motor","products":["motor"]}]`

pub fn post_table(client: TestClient, rules: Str) -> Reply {
  client.post("/tables", `{"name":"a draft","rules":` + rules + "}")
}

// Writes a table and replays it, and returns its id.
pub fn try_out(analyst: TestClient, rules: Str) -> Text {
  id = post_table(analyst, rules).text_at("id")
  expect analyst.post("/tables/{id}/replays", "").status() == 201
  id
}

pub fn switch_on(analyst: TestClient, rules: Str) -> Text {
  id = try_out(analyst, rules)
  expect analyst.post("/tables/{id}/activate", "").status() == 200
  id
}

// Claims

pub fn post_claim(
  client: TestClient,
  reference: Str,
  product: Str,
  cents: Int = 500,
  region: Str = "north",
) -> Reply {
  body = json.object().put("reference", reference).put("product", product).put("region", region)
  client.post("/claims", body.put("amount_cents", cents).finish())
}

pub fn Handler.next(self, team: Str) -> Reply { @client.post("/teams/{team}/next", "") }

pub fn Handler.transfer(self, id: Str, team: Str) -> Reply {
  @client.post(
    "/claims/{id}/transfer",
    json.object().put("team", team).put("reason", "not ours").finish(),
  )
}

pub fn Handler.resolve(self, id: Str) -> Reply { @client.post("/claims/{id}/resolve", "") }

pub fn Handler.release(self, id: Str) -> Reply { @client.post("/claims/{id}/release", "") }

pub fn Handler.reopen(self, id: Str, body: Str = "") -> Reply {
  @client.post("/claims/{id}/reopen", body)
}

pub fn Handler.take_and_resolve(self, team: Str, id: Str) {
  expect @next(team).text_at("id") == id and @resolve(id).status() == 200
}

// Files a claim, and has the handler work it until it's resolved in `team`.
pub fn Handler.settle(self, reference: Str, product: Str, cents: Int, team: Str) {
  filed = post_claim(@client, reference, product, cents)
  id = filed.text_at("id")
  expect @next(filed.text_at("team")).text_at("id") == id
  if filed.text_at("team") != team {
    _ = @transfer(id, team)
    expect @next(team).text_at("id") == id
  }

  expect @resolve(id).status() == 200
}

pub fn is_not_resolved(reply: Reply) -> Bool {
  reply.status() == 409 and reply.text_at("error") == "not_resolved"
}

// Each of a claim's events, as its action and the team that it left the claim in.
pub fn history_of(client: TestClient, id: Str) -> List<Text> {
  events = client.get("/claims/{id}/history")
  List.filled_by(
    events.int_at("items.size"),
    i => "{events.text_at("items.{i}.action")} {events.text_at("items.{i}.to")}",
  )
}

// Each team's count of waiting claims, in the order fallback, home, large and motor.
pub fn queue_sizes(client: TestClient) -> List<Int> {
  teams = client.get("/teams")
  List.filled_by(4, i => teams.int_at("teams.{i}.waiting"))
}

// Resolves four claims under `by_product`, an hour apart. Under `large_first`, each has another
// outcome.
pub fn make_history(office: Office) -> Handler {
  _ = switch_on(office.analyst, by_product)
  ann = hire(office.admin, "ann", ["motor", "home", "large", "fallback"])
  for (reference, product, cents, team) in [
    ("still_right", "motor", 999, "motor"),
    ("fixed", "motor", 1000, "large"),
    ("broken", "home", 5000, "home"),
    ("still_wrong", "pet", 5, "home"),
  ] {
    ann.settle(reference, product, cents, team)
    wait(1h)
  }

  ann
}

// Imports

pub const csv_header = "reference,product,region,amount_cents,routed_to,resolved_in,resolved_at"

pub fn post_import(client: TestClient, file: Str) -> Reply {
  client.post("/imports?name=old", file, :text)
}

// A file with a good row for each reference.
pub fn file_of(references: [Text]) -> Text {
  rows = references.map(reference => "{reference},car,north,1,fallback,fallback,2026-01-01\n")
  "{csv_header}\n{rows.join("")}"
}

// The line and the column of each problem with a file that's refused for its rows.
pub fn problems_in(reply: Reply) -> List<Text> {
  expect reply.status() == 400 and reply.text_at("error") == "bad_rows"
  List.filled_by(reply.int_at("problem_count"), i => {
    expect not reply.text_at("problems.{i}.message").is_empty()
    "{reply.int_at("problems.{i}.line")} {reply.json_at("problems.{i}.column").trim_chars(ascii_set(`"`))}"
  })
}

pub fn withdraw(client: TestClient, id: Str) -> Reply { client.post("/imports/{id}/withdraw", "") }

// Replays

pub const outcomes: List<Text> = ["still_right", "fixed", "broken", "still_wrong"]

// A replay's list, read two rows at a time.
pub fn list_of(client: TestClient, replay: Str, outcome: Str = "") -> List<Text> {
  var rows = List<Text>(), cursor = ""
  loop {
    page = client.get("{replay}/claims?outcome={outcome}&limit=2&from={cursor}")
    count = page.int_at("items.size")
    for i in 0..count { rows.push(page.json_at("items.{i}")) }
    if page.json_at("next") == "null" {
      expect count <= 2 and (count > 0 or cursor == "")
      return rows
    }

    expect count == 2
    cursor = page.text_at("next")
  }
}

pub fn references_in(rows: [Text]) -> List<Text> {
  rows.map(row => json.parse(row).at("reference").text())
}

// A replay's report and list, as they were when it was made.
pub data SeenReplay { path: Text, report: Reply, rows: List<Text> }

pub fn replay_of(analyst: TestClient, table: Str, period: Str = "") -> SeenReplay {
  report = analyst.post("/tables/{table}/replays?{period}", "")
  path = "/tables/{table}/replays/{report.text_at("id")}"
  SeenReplay { path, report, rows: list_of(analyst, path) }
}

pub fn SeenReplay.counts(self) -> (Int, Int) {
  (@report.int_at("replayed"), @report.int_at("imported"))
}

pub fn SeenReplay.is_unchanged(self, analyst: TestClient) -> Bool {
  analyst.get(@path).body == @report.body and list_of(analyst, @path) == @rows
}

// Any route

// One field of each item in a list, which is read an item at a time.
pub fn column(client: TestClient, path: Str, field: Str) -> List<Text> {
  var found = List<Text>(), cursor = ""
  loop {
    page = client.get("{path}?limit=1&from={cursor}")
    expect page.int_at("items.size") == 1
    found.push(page.text_at("items.0.{field}"))
    if page.json_at("next") == "null" { return found }
    expect page.text_at("next") != cursor
    cursor = page.text_at("next")
  }
}

pub fn post_once(request: (TestClient, Text, Text)) -> Reply {
  (client, path, body) = request
  client.with_header("idempotency-key", "once").post(path, body)
}
