// The routes that switch a routing table on. To roll back, an analyst activates an older one.
import error
import json { Json }
import server/http { Request, Response, SignedIn }
import server/jobs
import server/saved_state { Tx }
import server/verbs { Verbs }
import ./access { Analyst }
import ./memory
import ./paging { Page, Wanted }
import ./state { Activation, Active, database, State }
import ./turns
import ./work

pub fn add_routes(edit router: http.Router<Text>) {
  router.with(turns.long_work, group => group.write("POST /tables/:id/activate", activate))
  router.read("GET /activations", list)
  router.background(() => {
    jobs.when_due(
      database,
      state => state.activations.times(it => it.next_batch),
      (state, tx, number) => run_batch(edit state, tx, number, batch_size),
    )
  })
}

data ActivationView is Json {
  number: Int,
  table: Text,
  by: Text,
  at: Moment,
  moved: Int,
  rerouting: Bool,
}

fn view(number: Int, activation: Activation) -> ActivationView {
  Activation { table, by, at, moved, next_batch_at } = activation
  ActivationView { number, table, by, at, moved, rerouting: next_batch_at is not none }
}

fn activate(analyst: Analyst, request: Request, id: Str) -> Response {
  turns.in_memory_line(() => {
    has_room = memory.has_room_to_activate()
    database.write(request, analyst.caller, (state, tx) => {
      make_active(edit state, tx, id, has_room)
      reply(state)
    })
  })
}

fn make_active(edit state: State, tx: Tx, id: Str, has_room: Bool) {
  claim if succeeds { state.active.table == id }
  claim if fails or not has_room { identical(state, old state) }

  // Activating the table that's already active changes nothing, so a retry is harmless.
  claim if (old state).active.table == id and (old state).tables.row(id) is not none {
    succeeds and identical(state, old state)
  }

  if not state.tables.has(id) { fail error.not_found() }
  if state.active.table == id { return }

  if state.replays.count_under(id) == 0 {
    fail error.conflict("replay the table before you activate it", code: "not_replayed")
  }

  if not has_room { fail memory.no_room() }
  switch_to(edit state, tx, id, batch_size)
}

// Makes a table the active one, and routes the first `limit` of the waiting claims by it.
fn switch_to(edit state: State, tx: Tx, id: Str, limit: Int) {
  number = state.active.number + 1
  state.active = Active { number, table: id }
  state.activations.insert(number, Activation { table: id, by: tx.user_id, at: tx.now })
  run_batch(edit state, tx, number, limit)
}

fn reply(state: State) -> Response {
  http.json_of(200, view(state.active.number, activation_at(state, state.active.number)))
}

fn activation_at(state: State, number: Int) -> Activation {
  state.activations.get(number) else panic("an activation is never removed")
}

// Other writers wait for a change, so a long backlog is routed this many claims at a time.
const batch_size = 1_000

// Moves some of the waiting claims, and schedules itself again if there are more. An activation
// that has been replaced leaves the rest to the newer one.
fn run_batch(edit state: State, tx: Tx, number: Int, limit: Int) {
  var activation = activation_at(state, number)
  activation.next_batch_at = none
  if number == state.active.number {
    activation.moved += work.reroute_batch(edit state, tx, limit)
    if work.has_more_to_reroute(state) { activation.next_batch_at = tx.now + 1ms }
  }

  state.activations.put(number, activation)
}

fn list(_: SignedIn<Text>, request: Request, wanted: Wanted) -> Page<ActivationView> {
  database.read(request, state => {
    newest_first = state.activations.all().reversed()
    paging.reply(newest_first.page(wanted.from, wanted.limit, (number, row) => view(number, row)))
  })
}
