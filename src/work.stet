// What can happen to a live claim. Each function is one step of a change to the store.
import error
import server/saved_state { Tx }
import ./routing { Facts }
import ./state { Action, Event, Job, Reference, State }

// Returns the new claim's id.
pub fn file(edit state: State, edit tx: Tx, reference: Reference, facts: Facts) -> Text {
  if state.jobs.count_by(it => it.reference, reference) > 0 {
    fail error.conflict("a claim with that reference was filed already", code: "already_filed")
  }

  id = tx.new_id()
  routed = state.routing_for(facts)
  job = Job { reference, facts, filed_at: tx.now, routed, team: routed.team }
  save(edit state, id, job, Event {
    action: :filed,
    at: tx.now,
    by: tx.user_id,
    to: routed.team,
    routed,
  })

  id
}

// Gives the caller the team's oldest waiting claim, and returns its id, or none if none is waiting.
pub fn take_next(edit state: State, tx: Tx, team: Str) -> Text? {
  if not state.seats.has((team, tx.user_id)) {
    fail error.forbidden("you aren't in that team", code: "not_in_team")
  }

  queue = state.jobs.all_with_key(it => it.waiting_in, team)
  [(id, job)] = queue.limit(1).to_list() else return none
  save(edit state, id, Job { ..job, status: :claimed(tx.user_id) }, event_on(job, :claimed, tx))
  id
}

// An event by the caller that leaves the job in its team.
fn event_on(job: Job, action: Action, tx: Tx) -> Event {
  Event { action, at: tx.now, by: tx.user_id, from: job.team, to: job.team }
}

// Saves a job along with the event that changed it.
fn save(edit state: State, id: Str, take job: Job, take event: Event) {
  number = job.event_count + 1
  state.history.insert((id, number), event)
  state.jobs.put(id, Job { ..job, event_count: number })
}
