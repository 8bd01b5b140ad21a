// The routes that load past claims from an earlier system, for replays to use, and take them back.
import error
import json { Json }
import server/http { Created, Reply, Request, Response }
import server/saved_state { Tx }
import server/verbs { Verbs }
import ./access { Analyst }
import ./fitted { Fitted }
import ./import_file { BadRows, GoodRows, Problem, Rows }
import ./memory
import ./paging { Page, Wanted }
import ./state { database, Import, Name, Place, State, Withdrawal }
import ./turns

pub fn add_routes(edit router: http.Router<Text>) {
  router.read("GET /imports", list)
  router.read("GET /imports/:id", show)
  router.write("POST /imports/:id/withdraw", withdraw)
  router.with(
    http.Options { max_body: 8 << 20, stream_body: true, time_limit: 10m, cpu: 10s },
    group => group.write_stream("POST /imports", receive),
  )
}

data ImportView {
  id: Text,
  name: Text,
  by: Text,
  at: Moment,
  claim_count: Int,
  withdrawn_by: Text?,
  withdrawn_at: Moment?,
}

ImportView is Json { writes_null = true }

fn view(state: State, id: Str, saved: Import) -> ImportView {
  withdrawal = state.withdrawals.get(id)
  ImportView {
    id,
    name: saved.name,
    by: saved.by,
    at: saved.at,
    claim_count: saved.claims.items.size,
    withdrawn_by: withdrawal?.by,
    withdrawn_at: withdrawal?.at,
  }
}

fn view_of(state: State, id: Str) -> ImportView {
  view(state, id, error.found(state.imports.get(id)))
}

fn list(_: Analyst, request: Request, wanted: Wanted) -> Page<ImportView> {
  database.read(request, state => {
    newest_first = state.imports.all().reversed()
    paging.reply(
      newest_first.page(wanted.from, wanted.limit, (id, saved) => view(state, id, saved))
    )
  })
}

fn show(_: Analyst, request: Request, id: Str) -> ImportView {
  database.read(request, state => view_of(state, id))
}

data Label is http.Query { name: Name }

fn receive(
  analyst: Analyst,
  edit out: http.Stream,
  request: Request,
  label: Label,
  sent: http.Later<http.Body>,
) {
  reply = turns.in_upload_line(() => {
    if not memory.has_room_to_receive_file() { fail memory.no_room() }
    out.with_full_body(
      sent,
      file => create(analyst, request, label, import_file.text_of(file.bytes)),
    )
  })

  out.send(reply)
}

// The turn lasts until the import is saved, or the next one would count on the same free memory.
fn create(analyst: Analyst, request: Request, label: Label, file: Str) -> Response {
  turns.in_memory_line(() => {
    rows = read_if_room(request, file)

    // An idempotency key is matched with the request's body, which a stream doesn't keep.
    database.write(request.with_body(file), analyst.caller, (state, tx) => {
      good = match rows else fail memory.no_room() {
        :good(good) => good
        :bad(bad) => return refusal(bad)
      }

      // A handler may have filed one of its references since it was read.
      if good.clashes(state) is some(bad) { return refusal(bad) }

      id = tx.new_id()
      step = state.import_steps + 1
      save(edit state, id, Import {
        step,
        name: label.name,
        by: tx.user_id,
        at: tx.now,
        claims: Fitted { items: good.claims },
      })

      Created(view_of(state, id)).respond()
    })
  })
}

// Returns none if memory has no room for this import.
fn read_if_room(request: Request, file: Str) -> Rows? {
  if not memory.has_room_to_save() { return none }
  now = Clock.now()
  rows = database.read(request, state => import_file.read(file, state, now))
  if rows is :good(good) and not memory.has_room_to_import(good.claims) { return none }
  rows
}

fn save(edit state: State, id: Str, new: Import) {
  proved require import_file.are_distinct(new.claims.items)
  claim identical(state.imports.row(id), some(new))

  state.import_steps = new.step
  state.imports.insert(id, new)
  for at, imported in new.claims.items {
    invariant every i in 0..at {
      state.last_imported.row(new.claims.items[i].reference) == Place { import_id: id, at: i }
    }

    invariant every reference: Text {
      state.last_imported.row(reference) == (old state).last_imported.row(reference)
        or (state.last_imported.row(reference) is some(place)
          and place.import_id == id
          and 0 <= place.at < at
          and new.claims.items[place.at].reference == reference)
    }

    state.last_imported.put(imported.reference, Place { import_id: id, at })
  }
}

data Refusal is Json {
  error: Literal,
  message: Literal,
  problem_count: Int,
  problems: List<Problem>,
}

fn refusal(bad: BadRows) -> Response {
  http.json(400, json.encode(Refusal {
    error: "bad_rows",
    message: "the file has bad rows, so none of it was imported",
    problem_count: bad.problem_count,
    problems: bad.problems,
  }))
}

fn withdraw(analyst: Analyst, request: Request, id: Str) -> Response {
  database.write(request, analyst.caller, (state, tx) => {
    tx.allow_when_full()
    save_withdrawal(edit state, tx, id)
    http.json_of(200, view_of(state, id))
  })
}

fn save_withdrawal(edit state: State, tx: Tx, id: Str) {
  // Any import can be withdrawn. Doing it again changes nothing.
  claim succeeds == ((old state).imports.row(id) is not none)
  claim if succeeds { not state.stands(id) }
  claim if not (old state).stands(id) { identical(state, old state) }
  claim every other: Text {
    if other != id { state.stands(other) == (old state).stands(other) }
  }

  if not state.imports.has(id) { fail error.not_found() }
  if state.withdrawals.has(id) { return }

  state.import_steps += 1
  state.withdrawals.insert(id, Withdrawal { step: state.import_steps, by: tx.user_id, at: tx.now })
}
