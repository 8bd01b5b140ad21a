// What every script runs on: the built server, with the teams motor and home, an analyst, and a
// handler who is in every team. A script starts in an empty folder, with the program's path in
// PROGRAM and its address in URL.
import exec
import json { Json }
import settings
import tasks
import unix
import web
import ./bodies { claim_of, csv_header, draft_of, draft_with_regions, most_regions, Rule }
import ./person { log_in, Made, Person }

// Starts the server, and waits until it says that it's ready.
fn start(folder: Str, memory: Str) -> exec.Child {
  program = settings.program("PROGRAM") else panic("PROGRAM isn't set")
  options = exec.Start {
    output: :pipe,
    env: [
      exec.Variable { name: "ADMIN_NAME", value: "root" },
      exec.Variable { name: "ADMIN_PASSWORD", value: person.password },
      exec.Variable { name: "DATA", value: folder },
      exec.Variable { name: "STET_MEMORY", value: memory },
    ],
    overrides: exec.any_environment(),
  }

  :started(server) = exec.start(program, options) else panic("the server didn't start")
  if Exec.stream(server, :output)?.next() is none { panic("the server didn't start") }
  server
}

// `shifts` counts the times that the handler has worked, so that each has its own references.
pub type Office {
  folder: Text,
  memory: Text,
  server: exec.Child,
  admin: Person,
  pub readonly analyst: Person,
  pub readonly handler: Person,
  shifts: Int = 0,
}

pub fn Office.new(folder: Str = "data", memory: Str = "2G") -> Office {
  server = start(folder, memory)
  admin = log_in("root")
  (analyst, handler) = (admin.hire("ada", "analyst"), admin.hire("ann", "handler"))
  office = Office { folder, memory, server, admin, analyst, handler }
  office.seat_handler("fallback")
  for team in ["motor", "home"] { office.add_team(team) }
  office
}

// Adds a team that the handler is in.
pub fn Office.add_team(self, team: Str) {
  _ = @admin.api.post("/teams", :json(json.object().put("team", team).put("name", team).finish()))
  @seat_handler(team)
}

fn Office.seat_handler(self, team: Str) {
  _ = @admin.api.request("/teams/{team}/members/{@handler.id}", web.Request { method: "PUT" })
}

pub type Stop = term | kill

// It has as much memory as before, unless this says otherwise.
pub fn Office.restart(edit self, stop: Stop, memory: Str? = none) {
  _ = exec.stop(@server, if stop is :term { :term } else { :kill }, 60s)
  if memory is some(limit) { @memory = limit }
  @server = start(@folder, @memory)
}

pub fn Office.close(self) { _ = exec.stop(@server, :kill, 0s) }

pub fn Office.close_cleanly(self) {
  // On Windows, :term is a kill.
  stopped = exec.stop(@server, :term, 10s)
  if stopped is not :exited(0) and Process.system() is not :windows {
    panic("the server didn't stop cleanly")
  }
}

// The handler logs in, and files, takes and resolves claims, which the active table has to send to
// this team. It fails if any of that does.
pub fn Office.work(edit self, team: Str = "fallback", count: Int = 500) {
  @shifts += 1
  log_in("ann").settle_claims("shift-{@shifts}", count, team)
}

data Refusal is Json { error: Text }

// Posts as the analyst, and returns false if there's no room. Any other refusal is a panic.
pub fn Office.has_accepted(self, path: Url, body: web.Body = :empty) -> Bool {
  request = web.Request { method: "POST", body, timeout: 60s }
  :response(response) = @analyst.api.send(path, request) else panic("there was no response")
  if response.status is 200 | 201 { return true }
  if response.status == 507 and json.decode<Refusal>(response.body).error == "no_room" {
    return false
  }

  panic("a request failed, and not with no_room")
}

// Posts as the analyst from several tasks at once, each until it's refused.
pub fn Office.post_until_refused(self, path: Url, body: Str) {
  request = web.Request { method: "POST", body: :json(body) }
  _ = tasks.map_index(4, _ => {
    while @analyst.api.send(path, request).status() == 201 {}
  })
}

// The largest drafts come first, and smaller ones take the room that those leave.
pub fn Office.fill_with_drafts(self) {
  for regions in [most_regions, 10_000, 500] {
    @post_until_refused("/tables", draft_with_regions(1, regions))
  }
}

// Imports files of this many rows until there's no room, and returns how many were accepted.
pub fn Office.fill_with_imports(self, rows: Int) -> Int {
  var files = 0
  loop {
    var file = "{csv_header}\n"
    for i in 0..rows {
      file.add("H-{(files * rows + i).zero_pad(7)},car,north,5,motor,motor,2020-01-01\n")
    }

    if not @has_accepted("/imports?name=old", :bytes("text/csv", file)) { return files }
    files += 1
  }
}

// The fields that the scripts read, of an item of any list.
pub data Item is Json {
  id: Text = "",
  claim_count: Int = 0,
  moved: Int = 0,
  rerouting: Bool = false,
  table: Text = "",
}

data Page is Json { items: List<Item>, next: Text? }

// Reads every page of a list.
pub fn Office.list(self, name: Str) -> List<Item> {
  var items = List<Item>(), from = ""
  loop {
    page = @analyst.api.get_json<Page>("/{name}?limit=200&from={from}")
    items.extend(page.items)
    from = page.next else return items
  }
}

// Saves and replays a table that sends everything to this team, and returns its id.
pub fn Office.table_for(self, team: Str) -> Text {
  id = @analyst.api.post_json<Made>("/tables", draft_of([Rule { team }])).id
  _ = @analyst.api.post("/tables/{id}/replays", :empty)
  id
}

// Files claims, and leaves them waiting. It can be called once.
pub fn Office.file_backlog(self, count: Int) {
  _ = tasks.map_index(50, clerk => {
    for i in clerk..count by 50 {
      _ = @analyst.api.post("/claims", :json(claim_of("C-{i}", i)))
    }
  })
}

// Waits for the latest activation to finish rerouting, and returns how many claims it moved.
pub fn Office.finish_rerouting(self) -> Int {
  deadline = Clock.monotonic() + 2m
  loop {
    latest = @analyst.api.get_json<Page>("/activations?limit=1").items[0]
    if not latest.rerouting { return latest.moved }
    if Clock.monotonic() > deadline { panic("an activation stalled") }
    _ = tasks.sleep(20ms)
  }
}

fn Office.queues_and_log(self) -> (json.RawJson, json.RawJson) {
  (
    @analyst.api.get_json<json.RawJson>("/teams"),
    @analyst.api.get_json<json.RawJson>("/activations"),
  )
}

// Returns whether it was accepted. If so it has to move this many claims, and if not change
// nothing.
pub fn Office.has_activated(self, table: Str, waiting: Int) -> Bool {
  before = json.encode(@queues_and_log())
  if not @has_accepted("/tables/{table}/activate") {
    if json.encode(@queues_and_log()) != before { panic("a refused activation changed something") }
    return false
  }

  if @finish_rerouting() != waiting { panic("an activation missed some claims") }
  true
}
