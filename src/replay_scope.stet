// Which claims a replay covers, and what it takes each to be. Its counts and its list both ask
// here, so that they agree.
import ./replay { Past }
import ./replay_true_counts { past_of }
import ./state { Import, is_between, Job, Scope, State }

pub fn is_in(scope: Scope, job: Job) -> Bool {
  claim result == scope.covers(job)

  job.status is :resolved(resolution)
    and resolution.number <= scope.last_resolution
    and is_in_period(scope, resolution.at)
}

pub fn is_in_period(scope: Scope, at: Moment) -> Bool {
  claim result == is_between(at, scope.from, scope.until)

  at >= (scope.from else at) and (scope.until is not some(until) or at < until)
}

// Whether this import stood when the replay ran.
pub fn stood(state: State, scope: Scope, import_id: Str, saved: Import) -> Bool {
  claim if identical(state.imports.row(import_id), some(saved)) {
    result == state.stood_in(scope, import_id)
  }

  saved.step <= scope.last_import_step
    and (state.withdrawals.get(import_id) is not some(ended) or scope.last_import_step < ended.step)
}

pub fn past(job: Job) -> Past {
  claim result == past_of(job)

  Past { facts: job.facts, routed_to: job.routed.team, resolved_in: job.team }
}
