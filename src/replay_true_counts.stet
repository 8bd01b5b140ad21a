// What a replay's counts should be, in terms of the stored claims. None of this runs, and it calls
// none of the code that it checks.
import ./replay { counts_toward, Figure, Past }
import ./routing { Rule }
import ./state { Import, ImportedClaim, is_between, Job, Scope, State }

// Claims that were filed here

// `State.rules` fixes `routed` once a claim is transferred, and `team` while it's resolved. This is
// kept apart from `replay_scope.past`, which it checks.
pub spec fn past_of(job: Job) -> Past {
  Past {
    facts: job.facts,
    routed_to: if job.transfers == 0 { job.team } else { job.routed.team },
    resolved_in: job.team,
  }
}

// What one claim adds to this figure, which is 1 or 0.
pub spec fn filed_share(figure: Figure, rules: [Rule], scope: Scope, job: Job) -> Int {
  Int(scope.covers(job) and counts_toward(figure, rules, past_of(job)))
}

// How many of these filed claims a replay should count toward this figure.
pub spec fn filed_count(
  figure: Figure,
  rules: [Rule],
  scope: Scope,
  jobs: SpecMap<Text, Job>,
) -> Int {
  jobs.entry_list().sum(entry => filed_share(figure, rules, scope, entry.value))
}

pub proof fn one_filed_claim_less(
  figure: Figure,
  rules: [Rule],
  scope: Scope,
  jobs: SpecMap<Text, Job>,
  id: Text,
) {
  claim if jobs.get(id) is some(job) {
    filed_count(figure, rules, scope, jobs)
      == filed_count(figure, rules, scope, jobs.without(id))
        + filed_share(figure, rules, scope, job)
  }
}

// Claims that were imported

// The same as `filed_share`, for a claim of an import that stood.
pub spec fn imported_share(
  figure: Figure,
  rules: [Rule],
  scope: Scope,
  imported: ImportedClaim,
) -> Int {
  Int(
    is_between(imported.resolved_at, scope.from, scope.until)
      and counts_toward(figure, rules, imported.past)
  )
}

// How many of these claims should count, if their import stood.
pub spec fn imported_count_among(
  figure: Figure,
  rules: [Rule],
  scope: Scope,
  claims: [ImportedClaim],
) -> Int {
  claims.sum(imported => imported_share(figure, rules, scope, imported))
}

// How many should count from this one import.
pub spec fn imported_count_from(
  figure: Figure,
  rules: [Rule],
  scope: Scope,
  state: State,
  id: Text,
  saved: Import,
) -> Int {
  if state.stood_in(scope, id) {
    imported_count_among(figure, rules, scope, saved.claims.items)
  } else {
    0
  }
}

// How many of these imports' claims a replay should count toward this figure.
pub spec fn imported_count(
  figure: Figure,
  rules: [Rule],
  scope: Scope,
  state: State,
  imports: SpecMap<Text, Import>,
) -> Int {
  imports.entry_list()
    .sum(entry => imported_count_from(figure, rules, scope, state, entry.key, entry.value))
}

pub proof fn one_import_less(
  figure: Figure,
  rules: [Rule],
  scope: Scope,
  state: State,
  imports: SpecMap<Text, Import>,
  id: Text,
) {
  claim if imports.get(id) is some(saved) {
    imported_count(figure, rules, scope, state, imports)
      == imported_count(figure, rules, scope, state, imports.without(id))
        + imported_count_from(figure, rules, scope, state, id, saved)
  }
}

// Both together

// What a report should show for this figure.
pub spec fn filed_and_imported_count(
  figure: Figure,
  rules: [Rule],
  scope: Scope,
  state: State,
) -> Int {
  filed_count(figure, rules, scope, state.jobs.contents())
    + imported_count(figure, rules, scope, state, state.imports.contents())
}
