// The list of the claims behind a replay's counts. It isn't stored. The replay's scope picks out
// the same claims again, whatever has happened since.
import json { Json }
import ./paging { Page, Wanted }
import ./replay { Figure, Outcome, Past, Verdict }
import ./replay_scope { is_in, is_in_period, past, stood }
import ./replay_true_counts { filed_share, imported_share }
import ./routing { Facts, Rule }
import ./state { ImportedClaim, Job, Place, Scope, State }

// A claim that was filed here has an `id` and `transfers`, and an imported one has an `import_id`.
pub data ReplayedClaim {
  id: Text?,
  import_id: Text?,
  reference: Text,
  product: Text,
  region: Text,
  amount_cents: Int,
  routed_to: Text,
  transfers: Int?,
  resolved_in: Text,
  resolved_at: Moment,
  would_go_to: Text,
  rule: Int?,
  outcome: Outcome,
}

pub ReplayedClaim is Json {
  writes_null = true
  import_id as "import"
}

// The claims that were filed here come first, and then the imported ones. If `only` is given, the
// list has just the claims with that outcome.
pub fn page_of(
  state: State,
  rules: [Rule],
  scope: Scope,
  only: Outcome?,
  wanted: Wanted,
) -> Page<ReplayedClaim> {
  start = place_in(state, wanted.from)
  var page = if start is not none {
    Page<ReplayedClaim> { items: [], next: none }
  } else {
    paging.reply(state.jobs.all().page(wanted.from, wanted.limit, (job_id, job) => {
      filed_row_as_replayed(state, rules, scope, only, job_id, job)
    }))
  }

  if page.next is none {
    fill_from_imports(edit page, state, rules, scope, only, start, wanted.limit)
  }

  page
}

// A page that begins at an imported claim has this cursor. Any other is the store's own.
fn cursor_at(place: Place) -> Text { "{place.import_id}.{place.at}" }

fn place_in(state: State, cursor: Str) -> Place? {
  (import_id, index) = cursor.cut('.')
  at = try (try index).parse_digits(10)
  if at < (try state.imports.get(import_id)).claims.items.size {
    Place { import_id, at }
  } else {
    none
  }
}

// Adds imported claims until the page is full, beginning at `start`, or else at the first.
fn fill_from_imports(
  edit page: Page<ReplayedClaim>,
  state: State,
  rules: [Rule],
  scope: Scope,
  only: Outcome?,
  start: Place?,
  limit: Int,
) {
  claim adds_only_what_stood(old page.items, page.items, state, scope)

  for row in state.imports.all().from(start?.import_id else "") {
    (import_id, saved) = (row.key(), row.value())
    if not stood(state, scope, import_id, saved) { continue }

    first = if start is some(place) and place.import_id == import_id { place.at } else { 0 }
    for at in first..saved.claims.items.size {
      item = imported_row(rules, scope, only, import_id, saved.claims.items[at]) else continue
      if page.items.size >= limit {
        page.next = cursor_at(Place { import_id, at })
        return
      }

      page.items.push(item)
    }
  }
}

spec fn adds_only_what_stood(
  before: [ReplayedClaim],
  after: [ReplayedClaim],
  state: State,
  scope: Scope,
) -> Bool {
  every at in before.size..after.size {
    after[at].import_id is some(id) and state.stood_in(scope, id)
  }
}

// A claim that has been reopened since the replay ran is listed as it was just before the first
// time. If it was open when the replay ran, that resolution is too late for the scope.
fn filed_row_as_replayed(
  state: State,
  rules: [Rule],
  scope: Scope,
  only: Outcome?,
  id: Str,
  job: Job,
) -> ReplayedClaim? {
  claim if identical(state.jobs.row(id), some(job)) {
    (any seen: Job { state.shows_as(scope, id, seen) }) and every seen: Job {
      if state.shows_as(scope, id, seen) { result == filed_row(rules, scope, only, id, seen) }
    }
  }

  (number, earlier) =
    next_reopening(state, scope, id) else return filed_row(rules, scope, only, id, job)

  prove state.is_next_reopening(scope, id, number, earlier)
  filed_row(rules, scope, only, id, earlier)
}

// A claim's first reopening since the replay ran, as its number and the job as it was.
fn next_reopening(state: State, scope: Scope, id: Str) -> (Int, Job)? {
  claim if result is some((number, job)) { state.is_next_reopening(scope, id, number, job) }
  claim if result is none {
    every number: Int {
      if scope.last_reopening < number { state.reopenings.row((id, number)) is none }
    }
  }

  since = state.reopenings.all().under(id).after((id, scope.last_reopening))
  [((_, number), job)] = since.limit(1).to_list() else return none
  (number, job)
}

// A claim's row in a replay's list, or none if it's left out. The list has just the claims that the
// report counted, and going by what its rows say, a reader would count each as the report did.
fn filed_row(rules: [Rule], scope: Scope, only: Outcome?, id: Str, job: Job) -> ReplayedClaim? {
  claim Int(result is not none) == filed_share(
    if only is some(outcome) { :outcome(outcome) } else { :replayed },
    rules,
    scope,
    job,
  )
  claim if result is some(row) {
    row.id == id
      and row.import_id is none
      and row.has(job.reference, job.facts)
      and job.status is :resolved(resolution)
      and row.resolved_at == resolution.at
      and row.transfers == job.transfers
      and every figure: Figure {
        Int(row.shows(figure)) == filed_share(figure, rules, scope, job)
      }
  }

  if not is_in(scope, job) { return none }
  :resolved(resolution) = job.status else panic("a scope has only resolved claims")
  row = try judged_row(rules, only, job.reference, past(job), resolution.at)
  ReplayedClaim { ..row, id, transfers: job.transfers }
}

// The same for a claim of an import that stood.
fn imported_row(
  rules: [Rule],
  scope: Scope,
  only: Outcome?,
  import_id: Str,
  imported: ImportedClaim,
) -> ReplayedClaim? {
  claim Int(result is not none) == imported_share(
    if only is some(outcome) { :outcome(outcome) } else { :replayed },
    rules,
    scope,
    imported,
  )
  claim if result is some(row) {
    row.id is none
      and row.transfers is none
      and row.import_id == import_id
      and row.has(imported.reference, imported.past.facts)
      and row.resolved_at == imported.resolved_at
      and every figure: Figure {
        Int(row.shows(figure)) == imported_share(figure, rules, scope, imported)
      }
  }

  if not is_in_period(scope, imported.resolved_at) { return none }
  row = try judged_row(rules, only, imported.reference, imported.past, imported.resolved_at)
  ReplayedClaim { ..row, import_id }
}

// A row that doesn't yet say where its claim came from, or none if another outcome was asked for.
fn judged_row(
  rules: [Rule],
  only: Outcome?,
  reference: Str,
  resolved: Past,
  resolved_at: Moment,
) -> ReplayedClaim? {
  Verdict { route, outcome } = replay.judge(rules, resolved)
  if only is some(wanted) and outcome != wanted { return none }

  Past { facts, routed_to, resolved_in } = resolved
  ReplayedClaim {
    id: none,
    import_id: none,
    reference,
    product: facts.product,
    region: facts.region,
    amount_cents: facts.amount_cents,
    routed_to,
    transfers: none,
    resolved_in,
    resolved_at,
    would_go_to: route.team,
    rule: route.rule,
    outcome,
  }
}

spec fn ReplayedClaim.has(self, reference: Text, facts: Facts) -> Bool {
  @reference == reference
    and @product == facts.product
    and @region == facts.region
    and @amount_cents == facts.amount_cents
}

spec fn ReplayedClaim.shows(self, figure: Figure) -> Bool {
  match figure {
    :replayed => true
    :outcome(outcome) => @outcome == outcome
    :before(team) => @routed_to == team
    :after(team) => @would_go_to == team
    :resolved(team) => @resolved_in == team
    :fired(rule) => @rule == rule
    :right(rule) => @rule == rule and @would_go_to == @resolved_in
  }
}
