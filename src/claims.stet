// The routes for claims.
import error
import json { Json }
import server/http { Created, Reply, Request, Response, SignedIn }
import server/verbs { Verbs }
import ./paging { Page, Wanted }
import ./routing { Cents, Code, Facts }
import ./state { Action, database, Job, NewReference, Reason, Reference, Routing, State }
import ./work

pub fn add_routes(edit router: http.Router<Text>) {
  router.write("POST /claims", file)
  router.read("GET /claims", list)
  router.read("GET /claims/:id", show)
  router.read("GET /claims/:id/history", history)
  router.write("POST /claims/:id/transfer", transfer)
  router.write("POST /claims/:id/resolve", resolve)
  router.write("POST /claims/:id/release", release)
  router.write("POST /claims/:id/reopen", reopen)
  router.read("GET /teams/:team/queue", queue)
  router.write("POST /teams/:team/next", take_next)
  router.read("GET /people/:id/claims", held)
}

data ClaimView {
  id: Text,
  reference: Text,
  product: Text,
  region: Text,
  amount_cents: Int,
  filed_at: Moment,
  team: Text,
  status: Literal,
  holder: Text?,
  transfers: Int,
  routed: RoutingView,
}

ClaimView is Json { writes_null = true }

data RoutingView { table: Text?, rule: Int?, team: Text }
RoutingView is Json { writes_null = true }

fn routing_view(routed: Routing) -> RoutingView {
  RoutingView { table: routed.active.table, rule: routed.rule, team: routed.team }
}

fn view(id: Str, job: Job) -> ClaimView {
  ClaimView {
    id,
    reference: job.reference,
    product: job.facts.product,
    region: job.facts.region,
    amount_cents: job.facts.amount_cents,
    filed_at: job.filed_at,
    team: job.team,
    status: match job.status {
      :waiting => "waiting"
      :claimed(_) => "claimed"
      :resolved(_) => "resolved"
    },
    holder: job.holder(),
    transfers: job.transfers,
    routed: routing_view(job.routed),
  }
}

fn view_of(state: State, id: Str) -> ClaimView { view(id, error.found(state.jobs.get(id))) }

data NewClaim is Json { reference: NewReference, product: Code, region: Code, amount_cents: Cents }

fn file(caller: SignedIn<Text>, request: Request, new: NewClaim) -> Response {
  database.write(request, caller, (state, tx) => {
    facts = Facts { product: new.product, region: new.region, amount_cents: new.amount_cents }
    id = work.file(edit state, edit tx, new.reference, facts)
    Created(view_of(state, id)).respond()
  })
}

data Search is http.Query { reference: Reference? }

fn list(_: SignedIn<Text>, request: Request, wanted: Wanted, search: Search) -> Page<ClaimView> {
  database.read(request, state => {
    if search.reference is some(reference) {
      found = state.jobs.all_with_key(it => it.reference, reference)
      return paging.reply(found.page(wanted.from, wanted.limit, (id, job) => view(id, job)))
    }

    newest_first = state.jobs.all().reversed()
    paging.reply(newest_first.page(wanted.from, wanted.limit, (id, job) => view(id, job)))
  })
}

fn show(_: SignedIn<Text>, request: Request, id: Str) -> ClaimView {
  database.read(request, state => view_of(state, id))
}

data EventView is Json {
  action: Action,
  at: Moment,
  by: Text?,
  from: Text?,
  to: Text,
  routed: RoutingView?,
  reason: Text?,
}

fn history(_: SignedIn<Text>, request: Request, id: Str, wanted: Wanted) -> Page<EventView> {
  database.read(request, state => {
    if not state.jobs.has(id) { fail error.not_found() }
    events = state.history.all().under(id)
    paging.reply(events.page(wanted.from, wanted.limit, (_, event) => {
      EventView {
        action: event.action,
        at: event.at,
        by: event.by,
        from: event.from,
        to: event.to,
        routed: event.routed.map(routed => routing_view(routed)),
        reason: event.reason,
      }
    }))
  })
}

data Transfer is Json { team: Code, reason: Reason? }

fn transfer(caller: SignedIn<Text>, request: Request, id: Str, wanted: Transfer) -> Response {
  database.write(request, caller, (state, tx) => {
    work.transfer(edit state, tx, id, wanted.team, wanted.reason)
    http.json_of(200, view_of(state, id))
  })
}

fn resolve(caller: SignedIn<Text>, request: Request, id: Str) -> Response {
  database.write(request, caller, (state, tx) => {
    work.resolve(edit state, tx, id)
    http.json_of(200, view_of(state, id))
  })
}

fn release(caller: SignedIn<Text>, request: Request, id: Str) -> Response {
  database.write(request, caller, (state, tx) => {
    work.release(edit state, tx, id)
    http.json_of(200, view_of(state, id))
  })
}

data Reopen is Json { reason: Reason? }

// The body may be left out.
fn reopen(
  caller: SignedIn<Text>,
  request: Request,
  id: Str,
  body: http.Body,
  wanted: http.Later<Reopen>,
) -> Response {
  reason = if body.bytes.is_empty() { none } else { wanted.read().reason }
  database.write(request, caller, (state, tx) => {
    work.reopen(edit state, tx, id, reason)
    http.json_of(200, view_of(state, id))
  })
}

fn queue(_: SignedIn<Text>, request: Request, team: Str, wanted: Wanted) -> Page<ClaimView> {
  database.read(request, state => {
    if not state.has_team(team) { fail error.not_found() }
    waiting = state.jobs.all_with_key(it => it.waiting_in, team)
    paging.reply(waiting.page(wanted.from, wanted.limit, (id, job) => view(id, job)))
  })
}

fn take_next(caller: SignedIn<Text>, request: Request, team: Str) -> Response {
  database.write(request, caller, (state, tx) => {
    if not state.has_team(team) { fail error.not_found() }
    id = work.take_next(edit state, tx, team) else return http.empty(204)
    http.json_of(200, view_of(state, id))
  })
}

// This is how a handler finds a claim again if the reply to `take_next` was lost.
fn held(_: SignedIn<Text>, request: Request, id: Str, wanted: Wanted) -> Page<ClaimView> {
  if database.members().get(id) is none { fail error.not_found() }
  database.read(request, state => {
    jobs = state.jobs.all_with_key(it => it.held_by, id)
    paging.reply(jobs.page(wanted.from, wanted.limit, (job_id, job) => view(job_id, job)))
  })
}
