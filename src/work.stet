// What can happen to a live claim. Each function is one step of a change to the store.
import error
import server/saved_state { Tx }
import ./access { Role }
import ./routing { Code, Facts }
import ./state { Action, Event, Job, NewReference, Reason, Resolution, State }
import ./teams

// Returns the new claim's id.
pub fn file(edit state: State, edit tx: Tx, reference: NewReference, facts: Facts) -> Text {
  claim succeeds == (old state).is_free(reference)
  claim if succeeds {
    state.jobs.row(result) is some(job) and job.reference == reference and job.facts == facts
  }

  if state.is_filed(reference) {
    fail error.conflict("a claim with that reference was filed already", code: "already_filed")
  }

  if state.is_imported(reference) {
    fail error.conflict("a claim with that reference was imported", code: "already_filed")
  }

  id = tx.new_id()
  routed = state.routing_for(facts)
  job = Job { reference, facts, filed_at: tx.now, routed, team: routed.team, event_count: 1 }
  event = Event { action: :filed, at: tx.now, by: tx.user_id, to: routed.team, routed }
  state.jobs.insert(id, job)
  state.history.insert((id, 1), event)
  id
}

// Gives the caller the team's oldest waiting claim, and returns its id, or none if none is waiting.
pub fn take_next(edit state: State, tx: Tx, team: Str) -> Text? {
  // A member is never refused, and no claim is passed over. Ids are in the order of filing.
  claim succeeds == ((old state).seats.row((team, tx.user_id)) is not none)
  claim if succeeds {
    every id: Text {
      if is_waiting_in(old state, id, team) { result is some(taken) and taken <= id }
    }
  }

  claim if succeeds and result is some(taken) {
    is_waiting_in(old state, taken, team) and state.jobs.row(taken)?.status == :claimed(tx.user_id)
  }

  if not state.seats.has((team, tx.user_id)) {
    fail error.forbidden("you aren't in that team", code: "not_in_team")
  }

  queue = state.jobs.all_with_key(it => it.waiting_in, team)
  [(id, job)] = queue.limit(1).to_list() else return none
  save(edit state, id, Job { ..job, status: :claimed(tx.user_id) }, event_on(job, :claimed, tx))
  id
}

spec fn is_waiting_in(state: State, id: Text, team: Str) -> Bool {
  state.jobs.row(id) is some(job) and job.status is :waiting and job.team == team
}

spec fn is_held_by(state: State, id: Text, person: Text) -> Bool {
  state.jobs.row(id)?.status == :claimed(person)
}

// Puts a claim that the caller holds in another team's queue.
pub fn transfer(edit state: State, tx: Tx, id: Str, to: Code, reason: Reason?) {
  // Its holder can send it to any other team. It waits there, and the record has their reason.
  claim succeeds
    == (is_held_by(old state, id, tx.user_id)
      and (old state).has_team(to)
      and (old state).jobs.row(id)?.team != to)

  claim if succeeds {
    state.jobs.row(id) is some(job)
      and is_waiting_in(state, id, to)
      and state.history.row((id, job.event_count)) is some(event)
      and event.reason == reason
  }

  job = held_by_caller(state, tx, id)
  if not state.has_team(to) { fail teams.unknown_team("team") }
  if to == job.team {
    fail error.conflict("it's in that team already", code: "same_team")
  }

  moved = Job { ..job, team: to, status: :waiting, transfers: job.transfers + 1 }
  save(edit state, id, moved, Event { ..event_on(job, :transferred, tx), to, reason })
}

// Ends the work on a claim that the caller holds. Its team is then the one that a replay calls
// right.
pub fn resolve(edit state: State, tx: Tx, id: Str) {
  claim succeeds == is_held_by(old state, id, tx.user_id)
  claim if succeeds { state.jobs.row(id)?.status is some(:resolved(_)) }

  job = held_by_caller(state, tx, id)
  state.resolved_count += 1
  resolution = Resolution { number: state.resolved_count, at: tx.now }
  save(edit state, id, Job { ..job, status: :resolved(resolution) }, event_on(job, :resolved, tx))
}

// Puts a claimed job back in the queue. An admin can do that for a handler who is away.
pub fn release(edit state: State, tx: Tx, id: Str) {
  // No claim is stuck with someone who has left.
  claim succeeds
    == ((old state).jobs.row(id)?.status is some(:claimed(holder))
      and (holder == tx.user_id or tx.role >= Role.admin.rank))

  claim if succeeds { state.jobs.row(id)?.status == :waiting }

  job = if tx.role >= Role.admin.rank {
    claimed_job(state, id)
  } else {
    held_by_caller(state, tx, id)
  }

  save(edit state, id, Job { ..job, status: :waiting }, event_on(job, :released, tx))
  _ = reroute(edit state, tx, id)  // Another table may have been activated while it was held.
}

// Puts a resolved claim back in the queue. Anyone may do that.
pub fn reopen(edit state: State, tx: Tx, id: Str, reason: Reason?) {
  claim succeeds == ((old state).jobs.row(id)?.status is some(:resolved(_)))
  claim state.jobs.differs_only_at((old state).jobs, id)
  claim identical(state.activations, (old state).activations)

  // It's the same claim, and its history says who reopened it and why.
  claim if succeeds and (old state).jobs.row(id) is some(was) {
    state.jobs.row(id) is some(job)
      and job.reference == was.reference
      and job.facts == was.facts
      and job.filed_at == was.filed_at
      and job.transfers == was.transfers
      and state.history.row((id, was.event_count + 1)) == Event {
        action: :reopened,
        at: tx.now,
        by: tx.user_id,
        from: was.team,
        to: was.team,
        reason,
      }
  }

  // It waits where a released claim would, and is in no other queue.
  claim if succeeds and (old state).is_routed() and (old state).jobs.row(id) is some(was) {
    goes_to = if was.transfers > 0 { was.team } else { (old state).routing_for(was.facts).team }
    is_waiting_in(state, id, goes_to)
  }

  claim every team: Text {
    if state.jobs.rows_with(it => it.waiting_in, team).has(id) { is_waiting_in(state, id, team) }
  }

  job = error.found(state.jobs.get(id))
  if job.status is not :resolved(_) {
    fail error.conflict("that claim isn't resolved", code: "not_resolved")
  }

  state.reopened_count += 1
  state.reopenings.insert((id, state.reopened_count), job)
  event = Event { ..event_on(job, :reopened, tx), reason }
  save(edit state, id, Job { ..job, status: :waiting }, event)
  _ = reroute(edit state, tx, id)  // Another table may have been activated since it was routed.
}

// Routes up to `limit` of the waiting claims that an earlier table placed, and returns how many of
// them changed teams.
pub fn reroute_batch(edit state: State, tx: Tx, limit: Int) -> Int {
  claim every id: Text {
    if (old state).jobs.row(id) is some(job) and job.status is not :waiting {
      identical(state.jobs.row(id), some(job))
    }
  }

  // Each batch makes headway, so an activation comes to an end.
  claim every id: Text {
    if is_behind(state, id) { is_behind(old state, id) }
  }

  claim if limit > 0 and any id: Text { is_behind(old state, id) } {
    any id: Text { is_behind(old state, id) and not is_behind(state, id) }
  }

  claim every id: Text {
    identical(state.jobs.row(id), (old state).jobs.row(id))
      or (state.jobs.row(id) is some(job) and job.routed == (old state).routing_for(job.facts))
  }

  claim every id: Text { is_move_recorded(old state, state, tx.now, id) }
  claim result
    == state.history.sum_change((old state).history, event => Int(event.action == :rerouted))

  ids = placed_earlier(state, limit)
  var moved = 0
  for done, id in ids {
    invariant every at in 0..done { not is_behind(state, ids[at]) }

    // No claim is moved twice in one change.
    invariant every other: Text {
      identical(state.jobs.row(other), (old state).jobs.row(other))
        or state.jobs.row(other)?.routed.active == state.active
    }

    invariant every key: (Text, Int) {
      if (old state).history.row(key) is not none { state.history.row(key) is not none }
    }

    invariant every other: Text { is_move_recorded(old state, state, tx.now, other) }

    if reroute(edit state, tx, id) { moved += 1 }
  }

  prove if ids.size > 0 {
    is_behind(old state, ids[0]) and not is_behind(state, ids[0])
  }

  moved
}

// Whether nobody has worked on a job, and it has one new event if it moved and none if it didn't.
spec fn is_move_recorded(before: State, after: State, now: Moment, id: Text) -> Bool {
  some(job) = after.jobs.row(id) else return true
  some(was) = before.jobs.row(id) else return false
  if was.status != job.status or was.transfers != job.transfers { return false }
  if was.team == job.team { return job.event_count == was.event_count }

  job.event_count == was.event_count + 1
    and before.history.row((id, job.event_count)) is none
    and after.history.row((id, job.event_count)) == Event {
      action: :rerouted,
      at: now,
      by: none,
      from: was.team,
      to: job.team,
      routed: job.routed,
    }
}

spec fn is_behind(state: State, id: Text) -> Bool {
  state.jobs.row(id) is some(job)
    and job.follows_rules()
    and job.routed.active.number < state.active.number
}

pub fn has_more_to_reroute(state: State) -> Bool {
  claim result == any id: Text { is_behind(state, id) }

  not placed_earlier(state, 1).is_empty()
}

fn placed_earlier(state: State, limit: Int) -> List<Text> {
  claim every id in result { is_behind(state, id) }
  claim if limit > 0 and result.is_empty() {
    every id: Text { not is_behind(state, id) }
  }

  state.jobs.all_by(it => it.routed_under).before(state.active.number).limit(limit).keys()
}

// Routes a claim by the active table, if it follows the rules and an earlier table placed it.
// Returns whether it changed teams.
fn reroute(edit state: State, tx: Tx, id: Str) -> Bool {
  job = state.jobs.get(id) else panic("a claim is never removed")
  if not job.follows_rules() or job.routed.active == state.active { return false }

  routed = state.routing_for(job.facts)
  rerouted = Job { ..job, routed, team: routed.team }
  if routed.team == job.team {
    state.jobs.put(id, rerouted)
    return false
  }

  event = Event { action: :rerouted, at: tx.now, by: none, from: job.team, to: routed.team, routed }
  save(edit state, id, rerouted, event)
  true
}

fn claimed_job(state: State, id: Str) -> Job {
  job = error.found(state.jobs.get(id))
  if job.holder() is none {
    fail error.conflict("nobody holds that claim", code: "not_claimed")
  }

  job
}

fn held_by_caller(state: State, tx: Tx, id: Str) -> Job {
  job = claimed_job(state, id)
  if job.holder() != tx.user_id {
    fail error.forbidden("someone else holds that claim", code: "not_holder")
  }

  job
}

// An event by the caller that leaves the job in its team.
fn event_on(job: Job, action: Action, tx: Tx) -> Event {
  Event { action, at: tx.now, by: tx.user_id, from: job.team, to: job.team }
}

// Saves a job along with the event that changed it.
fn save(edit state: State, id: Str, take job: Job, take event: Event) {
  number = job.event_count + 1
  state.history.insert((id, number), event)
  state.jobs.put(id, Job { ..job, event_count: number })
}
