// What can happen to a live claim. Each function is one step of a change to the store.
import error
import server/saved_state { Tx }
import ./routing { Facts }
import ./state { Event, Job, Reference, State }

// Returns the new claim's id.
pub fn file(edit state: State, edit tx: Tx, reference: Reference, facts: Facts) -> Text {
  if state.jobs.count_by(it => it.reference, reference) > 0 {
    fail error.conflict("a claim with that reference was filed already", code: "already_filed")
  }

  id = tx.new_id()
  routed = state.routing_for(facts)
  job = Job { reference, facts, filed_at: tx.now, routed, team: routed.team }
  save(edit state, id, job, Event {
    action: :filed,
    at: tx.now,
    by: tx.user_id,
    to: routed.team,
    routed,
  })

  id
}

// Saves a job along with the event that changed it.
fn save(edit state: State, id: Str, take job: Job, take event: Event) {
  number = job.event_count + 1
  state.history.insert((id, number), event)
  state.jobs.put(id, Job { ..job, event_count: number })
}
