// The routes that replay a table against the claims that have been resolved, here or elsewhere.
import error
import json { Json }
import url
import server/http { Created, Reply, Request, Response }
import server/verbs { Verbs }
import ./access { Analyst }
import ./memory
import ./paging { Page, Wanted }
import ./replay { Outcome }
import ./replay_counting { Counts }
import ./replay_list { ReplayedClaim }
import ./replay_report { Report, report }
import ./state { database, Replay, State }
import ./turns

pub fn add_routes(edit router: http.Router<Text>) {
  router.read("GET /tables/:id/replays", list)
  router.read("GET /tables/:id/replays/:replay_id", show)
  router.with(turns.long_work, group => {
    group.write("POST /tables/:id/replays", run)
    group.read("GET /tables/:id/replays/:replay_id/claims", list_claims)
  })
}

data Period { from: Moment?, until: Moment? }
Period is http.Query { null_is_none = false }  // An empty time is refused, and isn't an open end.

data NoFields is Json {}

// The library ignores the rest of a request, where a client may have meant to give the period.
fn refuse_unread(request: Request, body: http.Body) {
  for param in url.parse_query(request.target().cut('?').1 else "") {
    if param.name is not "from" | "until" {
      fail error.with_field(error.bad_request("isn't `from` or `until`"), param.name)
    }
  }

  if body.bytes.is_empty() { return }
  _ = json.decode_strict<NoFields>(body.bytes) catch json.Error(_) {
    fail error.bad_request("the body must be empty or \{}, since the period goes in the query")
  }
}

fn run(analyst: Analyst, request: Request, id: Str, period: Period, body: http.Body) -> Response {
  refuse_unread(request, body)
  if period.from is some(from) and period.until is some(until) and until <= from {
    fail error.with_field(error.bad_request("must be later than `from`"), "until")
  }

  // The long part is a read, so live work goes on meanwhile. Neither a table nor what a scope
  // covers ever changes, so its result is still true when it's saved.
  Counts { scope, tally, imported } =
    database.read(request, state => replay_counting.work_out(state, id, period.from, period.until))

  has_room = memory.has_room_to_save()
  database.write(request, analyst.caller, (state, tx) => {
    saved = Replay { by: tx.user_id, at: tx.now, scope, tally, imported }
    replay_id = tx.new_id()
    save(edit state, (id, replay_id), saved, has_room)
    Created(report(replay_id, saved)).respond()
  })
}

fn save(edit state: State, key: (Text, Text), saved: Replay, has_room: Bool) {
  // Replays are never removed, so a limit on their number would one day block every new table.
  claim succeeds == has_room
  claim if succeeds { identical(state.replays.row(key), some(saved)) }

  if not has_room { fail memory.no_room() }
  state.replays.insert(key, saved)
}

fn list(_: Analyst, request: Request, id: Str, wanted: Wanted) -> Page<Report> {
  database.read(request, state => {
    if not state.tables.has(id) { fail error.not_found() }
    newest_first = state.replays.all().under(id).reversed()
    paging.reply(
      newest_first.page(
        wanted.from,
        wanted.limit,
        ((_, replay_id), saved) => report(replay_id, saved),
      )
    )
  })
}

fn show(_: Analyst, request: Request, id: Str, replay_id: Str) -> Report {
  database.read(
    request,
    state => report(replay_id, error.found(state.replays.get((id, replay_id)))),
  )
}

data Filter is http.Query { outcome: Outcome? }

fn list_claims(
  _: Analyst,
  request: Request,
  id: Str,
  replay_id: Str,
  filter: Filter,
  wanted: Wanted,
) -> Page<ReplayedClaim> {
  database.read(request, state => {
    scope = error.found(state.replays.get((id, replay_id))).scope
    table = state.tables.get(id) else panic("a table is never removed")
    replay_list.page_of(state, table.rules.items, scope, filter.outcome, wanted)
  })
}
