// The routes that replay a table against the claims that have been resolved, here or elsewhere.
import error
import json { Json }
import url
import server/http { Created, Reply, Request, Response }
import server/verbs { Verbs }
import ./access { Analyst }
import ./memory
import ./paging { Page, Wanted }
import ./replay { Figure, Outcome, Past }
import ./replay_counting
import ./replay_report { Report, report }
import ./replay_scope { is_in, is_in_period, past, stood }
import ./replay_true_counts { imported_share, share }
import ./routing { Facts, Rule }
import ./state { database, ImportedClaim, Job, Place, Replay, Scope, State }
import ./turns

pub fn add_routes(edit router: http.Router<Text>) {
  router.read("GET /tables/:id/replays", list)
  router.read("GET /tables/:id/replays/:replay_id", show)
  router.with(turns.long_work, group => {
    group.write("POST /tables/:id/replays", run)
    group.read("GET /tables/:id/replays/:replay_id/claims", list_claims)
  })
}

data Period { from: Moment?, until: Moment? }
Period is http.Query { null_is_none = false }  // An empty time is refused, and isn't an open end.

data NoFields is Json {}

// The library ignores the rest of a request, where a client may have meant to give the period.
fn refuse_unread(request: Request, body: http.Body) {
  for param in url.parse_query(request.target().cut('?').1 else "") {
    if param.name is not "from" | "until" {
      fail error.with_field(error.bad_request("isn't `from` or `until`"), param.name)
    }
  }

  if body.bytes.is_empty() { return }
  _ = json.decode_strict<NoFields>(body.bytes) catch json.Error(_) {
    fail error.bad_request("the body must be empty or \{}, since the period goes in the query")
  }
}

fn run(analyst: Analyst, request: Request, id: Str, period: Period, body: http.Body) -> Response {
  refuse_unread(request, body)
  if period.from is some(from) and period.until is some(until) and until <= from {
    fail error.with_field(error.bad_request("must be later than `from`"), "until")
  }

  // The long part is a read, so live work goes on meanwhile. Neither a table nor what a scope
  // covers ever changes, so its result is still true when it's saved.
  (scope, tally, imported) =
    database.read(request, state => replay_counting.work_out(state, id, period.from, period.until))

  has_room = memory.has_room_to_save()
  database.write(request, analyst.caller, (state, tx) => {
    saved = Replay { by: tx.user_id, at: tx.now, scope, tally, imported }
    replay_id = tx.new_id()
    save(edit state, (id, replay_id), saved, has_room)
    Created(report(replay_id, saved)).respond()
  })
}

fn save(edit state: State, key: (Text, Text), saved: Replay, has_room: Bool) {
  // Replays are never removed, so a limit on their number would one day block every new table.
  claim succeeds == has_room
  claim if succeeds { identical(state.replays.row(key), some(saved)) }

  if not has_room { fail memory.no_room() }
  state.replays.insert(key, saved)
}

fn list(_: Analyst, request: Request, id: Str, wanted: Wanted) -> Page<Report> {
  database.read(request, state => {
    if not state.tables.has(id) { fail error.not_found() }
    newest_first = state.replays.all().under(id).reversed()
    paging.reply(
      newest_first.page(
        wanted.from,
        wanted.limit,
        ((_, replay_id), saved) => report(replay_id, saved),
      )
    )
  })
}

fn show(_: Analyst, request: Request, id: Str, replay_id: Str) -> Report {
  database.read(
    request,
    state => report(replay_id, error.found(state.replays.get((id, replay_id)))),
  )
}

// A claim that was filed here has an `id` and `transfers`, and an imported one has an `import_id`.
data ReplayedClaim {
  id: Text?,
  import_id: Text?,
  reference: Text,
  product: Text,
  region: Text,
  amount_cents: Int,
  routed_to: Text,
  transfers: Int?,
  resolved_in: Text,
  resolved_at: Moment,
  would_go_to: Text,
  rule: Int?,
  outcome: Outcome,
}

ReplayedClaim is Json {
  writes_null = true
  import_id as "import"
}

data Filter is http.Query { outcome: Outcome? }

// These aren't stored. The scope picks out the same claims again, whatever has happened since.
fn list_claims(
  _: Analyst,
  request: Request,
  id: Str,
  replay_id: Str,
  filter: Filter,
  wanted: Wanted,
) -> Page<ReplayedClaim> {
  database.read(request, state => {
    scope = error.found(state.replays.get((id, replay_id))).scope
    table = state.tables.get(id) else panic("a table is never removed")
    start = place_in(state, wanted.from)
    var page = if start is not none {
      Page<ReplayedClaim> { items: [], next: none }
    } else {
      paging.reply(state.jobs.all().page(wanted.from, wanted.limit, (job_id, job) => {
        listed_as_replayed(state, table.rules.items, scope, filter, job_id, job)
      }))
    }

    if page.next is none {
      fill_from_imports(edit page, state, table.rules.items, scope, filter, start, wanted.limit)
    }

    page
  })
}

// A page that begins at an imported claim has this cursor. Any other is the store's own.
fn cursor_at(place: Place) -> Text { "{place.import_id}.{place.at}" }

fn place_in(state: State, cursor: Str) -> Place? {
  (import_id, index) = cursor.cut('.')
  at = try (try index).parse_digits(10)
  if at < (try state.imports.get(import_id)).claims.items.size {
    Place { import_id, at }
  } else {
    none
  }
}

// Adds imported claims until the page is full, beginning at `start`, or else at the first.
fn fill_from_imports(
  edit page: Page<ReplayedClaim>,
  state: State,
  rules: [Rule],
  scope: Scope,
  filter: Filter,
  start: Place?,
  limit: Int,
) {
  claim adds_only_what_stood(old page.items, page.items, state, scope)

  for row in state.imports.all().from(start?.import_id else "") {
    (import_id, saved) = (row.key(), row.value())
    if not stood(state, scope, import_id, saved) { continue }

    first = if start is some(place) and place.import_id == import_id { place.at } else { 0 }
    for at in first..saved.claims.items.size {
      item = listed_import(rules, scope, filter, import_id, saved.claims.items[at]) else continue
      if page.items.size >= limit {
        page.next = cursor_at(Place { import_id, at })
        return
      }

      page.items.push(item)
    }
  }
}

spec fn adds_only_what_stood(
  before: [ReplayedClaim],
  after: [ReplayedClaim],
  state: State,
  scope: Scope,
) -> Bool {
  every at in before.size..after.size {
    after[at].import_id is some(id) and state.stood_in(scope, id)
  }
}

// A claim that has been reopened since the replay ran is listed as it was just before the first
// time. If it was open when the replay ran, that resolution is too late for the scope.
fn listed_as_replayed(
  state: State,
  rules: [Rule],
  scope: Scope,
  filter: Filter,
  id: Str,
  job: Job,
) -> ReplayedClaim? {
  claim if identical(state.jobs.row(id), some(job)) {
    (any seen: Job { state.shows_as(scope, id, seen) }) and every seen: Job {
      if state.shows_as(scope, id, seen) { result == listed(rules, scope, filter, id, seen) }
    }
  }

  (number, earlier) =
    next_reopening(state, scope, id) else return listed(rules, scope, filter, id, job)

  prove state.is_next_reopening(scope, id, number, earlier)
  listed(rules, scope, filter, id, earlier)
}

// A claim's first reopening since the replay ran, as its number and the job as it was.
fn next_reopening(state: State, scope: Scope, id: Str) -> (Int, Job)? {
  claim if result is some((number, job)) { state.is_next_reopening(scope, id, number, job) }
  claim if result is none {
    every number: Int {
      if scope.last_reopening < number { state.reopenings.row((id, number)) is none }
    }
  }

  since = state.reopenings.all().under(id).after((id, scope.last_reopening))
  [((_, number), job)] = since.limit(1).to_list() else return none
  (number, job)
}

// A claim's row in a replay's list, or none if it's left out. The list has just the claims that the
// report counted, and going by what its rows say, a reader would count each as the report did.
fn listed(rules: [Rule], scope: Scope, filter: Filter, id: Str, job: Job) -> ReplayedClaim? {
  claim Int(result is not none) == share(
    if filter.outcome is some(only) { :outcome(only) } else { :replayed },
    rules,
    scope,
    job,
  )
  claim if result is some(row) {
    row.id == id
      and row.import_id is none
      and row.has(job.reference, job.facts)
      and job.status is :resolved(resolution)
      and row.resolved_at == resolution.at
      and row.transfers == job.transfers
      and every figure: Figure { Int(row.shows(figure)) == share(figure, rules, scope, job) }
  }

  if not is_in(scope, job) { return none }
  replay.Verdict { route, outcome } = replay.judge(rules, past(job))
  if filter.outcome is some(only) and outcome != only { return none }

  :resolved(resolution) = job.status else panic("a scope has only resolved claims")
  ReplayedClaim {
    id,
    import_id: none,
    reference: job.reference,
    product: job.facts.product,
    region: job.facts.region,
    amount_cents: job.facts.amount_cents,
    routed_to: job.routed.team,
    transfers: job.transfers,
    resolved_in: job.team,
    resolved_at: resolution.at,
    would_go_to: route.team,
    rule: route.rule,
    outcome,
  }
}

// The same for a claim of an import that stood.
fn listed_import(
  rules: [Rule],
  scope: Scope,
  filter: Filter,
  import_id: Str,
  imported: ImportedClaim,
) -> ReplayedClaim? {
  claim Int(result is not none) == imported_share(
    if filter.outcome is some(only) { :outcome(only) } else { :replayed },
    rules,
    scope,
    imported,
  )
  claim if result is some(row) {
    row.id is none
      and row.transfers is none
      and row.import_id == import_id
      and row.has(imported.reference, imported.past.facts)
      and row.resolved_at == imported.resolved_at
      and every figure: Figure {
        Int(row.shows(figure)) == imported_share(figure, rules, scope, imported)
      }
  }

  if not is_in_period(scope, imported.resolved_at) { return none }
  replay.Verdict { route, outcome } = replay.judge(rules, imported.past)
  if filter.outcome is some(only) and outcome != only { return none }

  Past { facts, routed_to, resolved_in } = imported.past
  ReplayedClaim {
    id: none,
    import_id,
    reference: imported.reference,
    product: facts.product,
    region: facts.region,
    amount_cents: facts.amount_cents,
    routed_to,
    transfers: none,
    resolved_in,
    resolved_at: imported.resolved_at,
    would_go_to: route.team,
    rule: route.rule,
    outcome,
  }
}

spec fn ReplayedClaim.has(self, reference: Text, facts: Facts) -> Bool {
  @reference == reference
    and @product == facts.product
    and @region == facts.region
    and @amount_cents == facts.amount_cents
}

spec fn ReplayedClaim.shows(self, figure: Figure) -> Bool {
  match figure {
    :replayed => true
    :outcome(outcome) => @outcome == outcome
    :before(team) => @routed_to == team
    :after(team) => @would_go_to == team
    :resolved(team) => @resolved_in == team
    :fired(rule) => @rule == rule
    :right(rule) => @rule == rule and @would_go_to == @resolved_in
  }
}
