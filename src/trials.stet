// The routes that check a routing table, whether or not it's active, and the limits on trying or
// activating one.
import error
import json { Json }
import runtime
import semaphore
import tasks
import server/config
import server/http { Request, Response }
import server/verbs { Verbs }
import ./access { Analyst }
import ./areas { Area }
import ./coverage { Coverage, DeadRule }
import ./routing { Facts, Rule }
import ./state { database, State }

// For the routes that may compute for seconds. They do it where other requests still get turns.
pub const long_work = http.Options { time_limit: 120s }

// Drafts, replays and imports are never removed, and a store that's full refuses handlers too. So
// these are refused this many bytes sooner, which leaves room for tens of thousands of claims.
const kept_for_live_work = 64 << 20

// Whether memory has room for another draft, replay or import, which needs `bytes` more than it has
// now. Ask just before the change, but refuse inside it, so that a retry of one that was saved
// still gets its reply.
pub fn has_room(bytes: Int = 0) -> Bool { has_unpromised(kept_for_live_work + bytes) }

// An activation that's still rerouting was promised the room to finish.
fn has_unpromised(bytes: Int) -> Bool {
  state = database.state()
  behind = state.jobs.all_by(it => it.routed_under).before(state.active.number).count()
  config.has_memory_for_growth(bytes + bytes_to_reroute(state, behind))
}

// An activation may use most of what's kept for live work, since it may be a rollback. This much is
// left, which is room for thousands of claims.
const kept_from_activations = 8 << 20

// It takes over from any that's still rerouting, so it can have the room that was promised to that.
pub fn has_room_to_activate() -> Bool {
  state = database.state()
  to_route = state.jobs.all_by(it => it.routed_under).count()
  config.has_memory_for_growth(kept_from_activations + bytes_to_reroute(state, to_route))
}

// An estimate for moving this many claims. Each gains an event, which names a team three times, and
// its own row and its queue name one three times more. The rows beside them are copied too, which
// was measured at up to 4 KB for a claim that waits among many that are resolved.
fn bytes_to_reroute(state: State, count: Int) -> Int {
  var code_size = routing.fallback.size
  for row in state.teams.all() { code_size = max(code_size, row.key().size) }

  // The bytes for a claim allow for two of those rows.
  neighbors = (state.history.size() - 2 * count).clamp(0, 64 * count)
  count * (150 + 6 * code_size) + 64 * neighbors
}

pub fn no_room() -> error.Error {
  full = error.new(
    507,
    "tables can't be tried or activated until STET_MEMORY is raised",
    code: "no_room",
  )
  error.with_client_message(full, "the memory that's left is kept for live work")
}

// About what a check of an ordinary size takes, apart from writing its report. It's less than
// what's kept for live work, so a server that has just begun to refuse drafts can still run one.
const check_memory = 32 << 20
const ordinary_size = 200_000

// A report may be copied once as it's written.
pub fn has_room_to_check(report_bytes: Int = 0) -> Bool {
  has_unpromised(check_memory + 2 * report_bytes)
}

pub locked port CheckTurns = semaphore.Semaphore

pub fn new_turns() -> semaphore.Semaphore { semaphore.Semaphore.new(1) }

// Checks, imports and activations take turns, or each of many would count on the same free memory.
pub fn in_turn<T>(work: fn() -> T fails error.Error) -> T {
  semaphore.with_permit(CheckTurns, work) catch tasks.CancelReason(_) {
    fail error.new(503, "too many tables and imports are waiting to be checked")
  }
}

pub fn add_routes(edit router: http.Router<Text>) {
  router.with(long_work, group => { group.read("GET /tables/:id/check", check) })
}

// How large a check may grow now. The largest take up to 56 MB, so they need as much room as a
// draft, beside what other requests hold, such as the bodies of the drafts that are waiting their
// turn.
pub fn max_check_size() -> Int {
  in_requests = (runtime.read(:memory) else 0) - (runtime.read(:memory_long_lived) else 0)
  if has_room(max(in_requests, 0)) { coverage.usual_max_size } else { ordinary_size }
}

pub fn coverage_of(rules: [Rule], max_size: Int) -> Coverage {
  coverage.check(rules, max_size) catch areas.TooIntricate(_) {
    if max_size < coverage.usual_max_size { fail no_room() }
    fail error.new(
      422,
      "the rules cut the possible claims into too many pieces to check",
      code: "too_intricate",
    )
  }
}

data LiveRule { rule: Int, example: Facts }

data CheckReport is Json {
  dead_rules: List<DeadRule>,
  gaps: List<Area>,
  live_rules: List<LiveRule>,
}

fn check(_: Analyst, request: Request, id: Str) -> Response {
  rules = database.read(request, state => error.found(state.tables.get(id)).rules.items)
  in_turn(() => {
    if not has_room_to_check() { fail no_room() }
    max_size = max_check_size()
    report = request.compute(() => report_on(rules, max_size))
    if not has_room_to_check(report.gaps.sum(gap => gap.json_size())) { fail no_room() }

    // A slow client keeps its reply past the turn. Only a shared one counts toward the room in use.
    http.json_of(200, report).shared()
  })
}

fn report_on(rules: [Rule], max_size: Int) -> CheckReport {
  found = coverage_of(rules, max_size)
  var live_rules = List<LiveRule>()
  for at, example in found.examples {
    if example is some(facts) { live_rules.push(LiveRule { rule: at + 1, example: facts }) }
  }

  CheckReport { dead_rules: found.dead_rules(rules), gaps: found.gaps, live_rules }
}
