// Works out a replay's counts from the stored claims, and proves that they're the true ones.
import error
import ./replay { Figure, Tally }
import ./replay_report { report }
import ./replay_scope { is_in, is_in_period, past, stood }
import ./replay_true_counts {
  filed_and_imported_count, filed_count, filed_share, imported_count, imported_count_among,
  imported_count_from, one_filed_claim_less, one_import_less,
}
import ./routing { Rule }
import ./state { ImportedClaim, Job, Replay, Scope, State }

// `imported` is how many of the tally's claims came from imports.
pub data Counts { scope: Scope, tally: Tally, imported: Int }

// Replays the table with this id against the claims that were resolved in this period.
pub fn work_out(state: State, id: Str, from: Moment?, until: Moment?) -> Counts {
  claim succeeds == (state.tables.row(id) is not none)
  claim if succeeds and state.resolutions_are_counted() {
    every job_id: Text {
      if state.jobs.row(job_id) is some(job) {
        result.scope.covers(job) == job.was_resolved_between(from, until)
      }
    }
  }

  claim if succeeds and state.reopenings_are_counted() {
    every job_id: Text {
      every job: Job {
        state.shows_as(result.scope, job_id, job) == identical(state.jobs.row(job_id), some(job))
      }
    }
  }

  claim if succeeds and state.import_steps_are_counted() {
    every import_id: Text {
      state.stood_in(result.scope, import_id) == state.stands(import_id)
    }
  }

  claim if succeeds {
    result.scope == Scope {
      from,
      until,
      last_resolution: state.resolved_count,
      last_import_step: state.import_steps,
      last_reopening: state.reopened_count,
    }
  }

  claim if succeeds and state.tables.row(id) is some(table) {
    result.imported == imported_count(
      :replayed,
      table.rules.items,
      result.scope,
      state,
      state.imports.contents(),
    )
      and every figure: Figure {
        result.tally.count(figure)
          == filed_and_imported_count(figure, table.rules.items, result.scope, state)
      }
  }

  table = error.found(state.tables.get(id))
  scope = Scope {
    from,
    until,
    last_resolution: state.resolved_count,
    last_import_step: state.import_steps,
    last_reopening: state.reopened_count,
  }

  count_all(state, table.rules.items, scope)
}

// Counts all that a scope covers.
fn count_all(state: State, rules: [Rule], scope: Scope) -> Counts {
  claim result.scope == scope
  claim every figure: Figure {
    result.tally.count(figure) == filed_and_imported_count(figure, rules, scope, state)
  }

  claim result.imported == imported_count(:replayed, rules, scope, state, state.imports.contents())

  var tally = tally_filed(state, rules, scope)
  filed = tally.replayed
  add_imports(edit tally, state, rules, scope)
  imported = tally.replayed - filed
  Counts { scope, tally, imported }
}

// From the stored claims to the report: each count is the number of claims that really have it.
pub proof fn reports_are_true(state: State, rules: [Rule], scope: Scope, figure: Figure) {
  claim every saved: Replay {
    if identical(saved.tally, count_all(state, rules, scope).tally) {
      report("", saved).shows(figure) == filed_and_imported_count(figure, rules, scope, state)
    }
  }
}

fn tally_filed(state: State, rules: [Rule], scope: Scope) -> Tally {
  claim result.rules.size == rules.size
  claim every figure: Figure {
    result.count(figure) == filed_count(figure, rules, scope, state.jobs.contents())
  }

  var tally = Tally(rules)
  spec var left = state.jobs.contents()
  for row in state.jobs.all() {
    invariant tally.rules.size == rules.size
    invariant every id: Text { identical(left.get(id), _rest.rows_left().get(id)) }
    invariant every figure: Figure {
      tally.count(figure) + filed_count(figure, rules, scope, left)
        == filed_count(figure, rules, scope, state.jobs.contents())
    }

    job = row.value()
    if is_in(scope, job) { tally.add(rules, past(job)) }
    prove every figure: Figure {
      filed_count(figure, rules, scope, left)
        == filed_count(figure, rules, scope, left.without(row.key()))
          + filed_share(figure, rules, scope, job)
    } by {
      one_filed_claim_less(figure, rules, scope, left, row.key())
    }

    spec left = left.without(row.key())
  }

  tally
}

// Adds the imported claims that a scope covers.
fn add_imports(edit tally: Tally, state: State, rules: [Rule], scope: Scope) {
  require tally.rules.size == rules.size
  claim every figure: Figure {
    tally.count(figure)
      == (old tally).count(figure)
        + imported_count(figure, rules, scope, state, state.imports.contents())
  }

  spec var left = state.imports.contents()
  for row in state.imports.all() {
    invariant tally.rules.size == rules.size
    invariant every id: Text { identical(left.get(id), _rest.rows_left().get(id)) }
    invariant every figure: Figure {
      tally.count(figure) + imported_count(figure, rules, scope, state, left)
        == (old tally).count(figure)
          + imported_count(figure, rules, scope, state, state.imports.contents())
    }

    saved = row.value()
    if stood(state, scope, row.key(), saved) {
      add_imported_claims(edit tally, rules, scope, saved.claims.items)
    }

    prove every figure: Figure {
      imported_count(figure, rules, scope, state, left)
        == imported_count(figure, rules, scope, state, left.without(row.key()))
          + imported_count_from(figure, rules, scope, state, row.key(), saved)
    } by {
      one_import_less(figure, rules, scope, state, left, row.key())
    }

    spec left = left.without(row.key())
  }
}

fn add_imported_claims(edit tally: Tally, rules: [Rule], scope: Scope, claims: [ImportedClaim]) {
  require tally.rules.size == rules.size
  claim tally.rules.size == rules.size
  claim every figure: Figure {
    tally.count(figure)
      == (old tally).count(figure) + imported_count_among(figure, rules, scope, claims)
  }

  for at, imported in claims {
    invariant every figure: Figure {
      tally.count(figure)
        == (old tally).count(figure) + imported_count_among(figure, rules, scope, claims[..at])
    }

    if is_in_period(scope, imported.resolved_at) { tally.add(rules, imported.past) }
  }
}
