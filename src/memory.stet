// Who may use how much memory, and why.
//
// The store may fill 70% of the memory limit, and then refuses everyone, even a handler. Drafts,
// replays and imports are never removed. So all but live work is refused sooner:
//
//   To                          There has to be room for
//   save a draft or a replay    `kept_for_live_work`
//   save an import              that, and what saving it takes
//   activate a table            `kept_from_activations`, and what rerouting takes
//   receive an import's file    `working_memory`
//   check a table               that, and twice its report
//   let a check grow large      `kept_for_live_work`, and what other requests hold
//
// Only an activation may count the room that was promised to one that's still rerouting. The lines
// in turns.stet keep many requests from counting on the same free memory.
//
// Before a change, ask just ahead of it but refuse inside it, so that a retry of one that was saved
// still gets its reply.
import error
import runtime
import server/config
import ./coverage
import ./routing
import ./state { database, ImportedClaim, State }

// This is room for tens of thousands of claims.
const kept_for_live_work = 64 << 20

// An activation may use most of what's kept for live work, since it may be a rollback. This much is
// left, which is room for thousands of claims.
const kept_from_activations = 8 << 20

// For work that keeps nothing. It's about what a check of up to `tight_check_size` takes, apart
// from writing its report. It's less than what's kept for live work, so a server that has just
// begun to refuse drafts can still run one.
const working_memory = 32 << 20

// How many areas and codes a check may grow to when there's no room for the largest.
const tight_check_size = 200_000

// Whether there's room to keep another draft, replay or import.
pub fn has_room_to_save() -> Bool { has_unpromised(kept_for_live_work) }

// The claims themselves are Frozen, so they count toward the store's memory already.
pub fn has_room_to_import(claims: [ImportedClaim]) -> Bool {
  has_unpromised(kept_for_live_work + bytes_to_import(database.state(), claims))
}

// It takes over from any that's still rerouting, so it can have the room that was promised to that.
pub fn has_room_to_activate() -> Bool {
  state = database.state()
  to_route = state.jobs.all_by(it => it.routed_under).count()
  config.has_memory_for_growth(kept_from_activations + bytes_to_reroute(state, to_route))
}

pub fn has_room_to_receive_file() -> Bool { has_unpromised(working_memory) }

// A report may be copied once as it's written.
pub fn has_room_to_check(report_bytes: Int = 0) -> Bool {
  has_unpromised(working_memory + 2 * report_bytes)
}

// How large a check may grow now. The largest take up to 56 MB, so they need as much room as a
// draft, beside what other requests hold, such as the bodies of the drafts that are waiting their
// turn.
pub fn max_check_size() -> Int {
  in_requests = (runtime.read(:memory) else 0) - (runtime.read(:memory_long_lived) else 0)
  has_room = has_unpromised(kept_for_live_work + max(in_requests, 0))
  if has_room { coverage.largest_size } else { tight_check_size }
}

pub fn no_room() -> error.Error {
  full = error.new(507, "only live work has room until STET_MEMORY is raised", code: "no_room")
  error.with_client_message(full, "the memory that's left is kept for live work")
}

// An activation that's still rerouting was promised the room to finish.
fn has_unpromised(bytes: Int) -> Bool {
  state = database.state()
  behind = state.jobs.all_by(it => it.routed_under).before(state.active.number).count()
  config.has_memory_for_growth(bytes + bytes_to_reroute(state, behind))
}

// An estimate for these claims' rows in `last_imported`, and for their neighbors there, which the
// change copies. With long, scattered references, that was measured at up to 50 MB.
fn bytes_to_import(state: State, claims: [ImportedClaim]) -> Int {
  neighbors = min(state.last_imported.size(), 5 * claims.size)
  claims.sum(imported => imported.reference.size + 100) + 200 * neighbors
}

// An estimate for moving this many claims. Each gains an event, which names a team three times, and
// its own row and its queue name one three times more. The rows beside them are copied too, which
// was measured at up to 4 KB for a claim that waits among many that are resolved.
fn bytes_to_reroute(state: State, count: Int) -> Int {
  var code_size = routing.fallback.size
  for row in state.teams.all() { code_size = max(code_size, row.key().size) }

  // The bytes for a claim allow for two of those rows.
  neighbors = (state.history.size() - 2 * count).clamp(0, 64 * count)
  count * (150 + 6 * code_size) + 64 * neighbors
}
