// What's true of all the stored data at once, which no rule about one change can say. Each fact is
// proved of a new server, and proved to outlast every change. None of this runs.
part of state

// Routing

// Unless the latest activation has another batch to come, every waiting claim that was never
// transferred is where the active table sends it.
pub proof fn activation_reaches_every_claim(state: State, id: Text) {
  claim State {}.is_routed()
  claim if state.is_routed()
      and not state.is_rerouting()
      and state.jobs.row(id) is some(job)
      and job.status is :waiting
      and job.transfers == 0 {
    job.team == state.routing_for(job.facts).team
  }
}

spec fn State.is_rerouting(self) -> Bool {
  @activations.row(@active.number)?.next_batch_at is not none
}

// Each claim was routed by the active table or by an earlier one. If any of the earlier ones still
// follow the rules, a batch is coming for them.
pub spec fn State.is_routed(self) -> Bool {
  (if @active.table is some(table) { @tables.row(table) is not none }) and every id: Text {
    if @jobs.row(id) is some(job) { @has_placed(job) }
  }
}

spec fn State.has_placed(self, job: Job) -> Bool {
  if job.routed.active == @active {
    job.routed == @routing_for(job.facts)
  } else {
    job.routed.active.number < @active.number and (not job.follows_rules() or @is_rerouting())
  }
}

// A claim in a team that doesn't exist would be in a queue that nobody can see or take from.
spec fn State.teams_are_real(self) -> Bool {
  every id: Text {
    (if @jobs.row(id) is some(job) { @has_team(job.team) })
      and (if @tables.row(id) is some(table) {
        every rule in table.rules.items { @has_team(rule.team) }
      })
  }
}

pub proof fn teams_start_out_real() { claim State {}.teams_are_real() }

// Resolutions

// So a replay that stops at `resolved_count` misses no resolved claim.
pub spec fn State.resolutions_are_counted(self) -> Bool {
  every id: Text {
    if @jobs.row(id)?.status is some(:resolved(resolution)) { resolution.number <= @resolved_count }
  }
}

pub proof fn resolutions_start_out_counted() { claim State {}.resolutions_are_counted() }

// So a replay that stops at `reopened_count` takes each claim as it is now.
pub spec fn State.reopenings_are_counted(self) -> Bool {
  every id: Text {
    every number: Int {
      if @reopenings.row((id, number)) is not none { number <= @reopened_count }
    }
  }
}

pub proof fn reopenings_start_out_counted() { claim State {}.reopenings_are_counted() }

// Whether a scope takes the claim with this id to be `job`. That's what it was just before its next
// reopening, or what it is now if there has been none.
pub spec fn State.shows_as(self, scope: Scope, id: Text, job: Job) -> Bool {
  (identical(@jobs.row(id), some(job)) and every number: Int {
    if scope.last_reopening < number { @reopenings.row((id, number)) is none }
  }) or any next: Int { @is_next_reopening(scope, id, next, job) }
}

pub spec fn State.is_next_reopening(self, scope: Scope, id: Text, next: Int, job: Job) -> Bool {
  scope.last_reopening < next
    and identical(@reopenings.row((id, next)), some(job))
    and every number: Int {
      if scope.last_reopening < number < next { @reopenings.row((id, number)) is none }
    }
}

// What `State.rules` has every change prove: a scope that ends in the past, as a saved replay's
// does, still picks out the same claims, and takes them as they were. So the list of a replay's
// claims agrees with its counts for good.
spec fn scopes_stand(before: State, after: State) -> Bool {
  before.resolved_count <= after.resolved_count
    and before.reopened_count <= after.reopened_count
    and every scope: Scope {
      every id: Text {
        every job: Job {
          if scope.last_resolution <= before.resolved_count
              and scope.last_reopening <= before.reopened_count
              and scope.covers(job) {
            before.shows_as(scope, id, job) == after.shows_as(scope, id, job)
          }
        }
      }
    }
}

// Imports

// So a replay that stops at `import_steps` covers just the imports that stand.
pub spec fn State.import_steps_are_counted(self) -> Bool {
  every id: Text {
    (if @imports.row(id) is some(saved) { saved.step <= @import_steps })
      and (if @withdrawals.row(id) is some(ended) {
        ended.step <= @import_steps and @imports.row(id) is not none
      })
  }
}

pub proof fn import_steps_start_out_counted() { claim State {}.import_steps_are_counted() }

// What `scopes_stand` says, of imports.
spec fn imports_stand(before: State, after: State) -> Bool {
  before.import_steps <= after.import_steps and every scope: Scope {
    every id: Text {
      if scope.last_import_step <= before.import_steps {
        before.stood_in(scope, id) == after.stood_in(scope, id)
          and (if before.stood_in(scope, id) {
            identical(before.imports.row(id), after.imports.row(id))
          })
      }
    }
  }
}

// The reference of the claim at this place, if its import stands.
spec fn State.standing_at(self, import_id: Text, at: Int) -> Text? {
  if @stands(import_id)
      and @imports.row(import_id) is some(saved)
      and 0 <= at < saved.claims.items.size {
    saved.claims.items[at].reference
  } else {
    none
  }
}

// No claim of a standing import shares its reference with another, or with a claim that was filed.
pub proof fn no_reference_is_in_two_places(state: State, one: Place, other: Place, job_id: Text) {
  claim State {}.references_are_placed()
  claim if state.references_are_placed()
      and state.standing_at(one.import_id, one.at) is some(reference) {
    state.jobs.row(job_id)?.reference != reference
      and (state.standing_at(other.import_id, other.at) != reference or one == other)
  }
}

// Each claim of a standing import is where `last_imported` says, and no filed claim is there.
spec fn State.references_are_placed(self) -> Bool {
  (every import_id: Text {
    every at: Int {
      if @standing_at(import_id, at) is some(reference) {
        @last_imported.row(reference) is some(place)
          and place.import_id == import_id
          and place.at == at
      }
    }
  })
    and every id: Text {
      if @jobs.row(id) is some(job) and @last_imported.row(job.reference) is some(place) {
        @withdrawals.row(place.import_id) is not none
      }
    }
}

// Histories

// A claim's history has events 1 to `event_count`, and as many transfers as the claim shows.
spec fn State.history_agrees(self, id: Text) -> Bool {
  count = events_of(self, id)
  count >= 0
    and every number: Int {
      (@history.row((id, number)) is not none) == (1 <= number <= count)
    }
    and transfers_of(self, id) == transfers_among(self, id, count)
}

spec fn events_of(state: State, id: Text) -> Int { state.jobs.row(id)?.event_count else 0 }

spec fn transfers_of(state: State, id: Text) -> Int { state.jobs.row(id)?.transfers else 0 }

spec fn is_transfer(state: State, id: Text, number: Int) -> Bool {
  state.history.row((id, number))?.action == :transferred
}

// How many of a claim's first `count` events are transfers.
spec fn transfers_among(state: State, id: Text, count: Int) -> Int {
  if count <= 0 {
    0
  } else {
    transfers_among(state, id, count - 1) + Int(is_transfer(state, id, count))
  }
}

// What `State.rules` has every change prove: it adds up to two events to the end of a claim's
// history, and counts those that are transfers.
spec fn history_grows(before: State, after: State, id: Text) -> Bool {
  (had, has) = (events_of(before, id), events_of(after, id))
  had <= has <= had + 2
    and every number: Int {
      if had < number <= has {
        after.history.row((id, number)) is not none
      } else {
        after.history.row((id, number)) == before.history.row((id, number))
      }
    }
    and transfers_of(after, id) - transfers_of(before, id)
      == Int(had < has and is_transfer(after, id, had + 1))
        + Int(had + 1 < has and is_transfer(after, id, had + 2))
}

pub proof fn histories_always_agree(before: State, after: State, id: Text) {
  claim State {}.history_agrees(id)
  claim if before.history_agrees(id) and history_grows(before, after, id) {
    after.history_agrees(id)
  }
}
