// The routes that check a routing table, whether or not it's active, and the limits on trying one.
import error
import json { Json }
import server/config
import server/http { Request }
import server/verbs { Verbs }
import ./access { Analyst }
import ./areas { Area }
import ./coverage { Coverage, DeadRule }
import ./routing { Facts, Rule }
import ./state { database }

// For the routes that may compute for seconds. They do it where other requests still get turns.
pub const long_work = http.Options { time_limit: 120s }

// Drafts and replays are never removed, and a store that's full refuses handlers too. So these are
// refused this many bytes sooner, which leaves room for tens of thousands of claims.
const kept_for_live_work = 64 << 20

// Whether memory has room for another draft or replay. Ask just before the change, but refuse
// inside it, so that a retry of one that was saved still gets its reply.
pub fn has_room() -> Bool { config.has_memory_for_growth(kept_for_live_work) }

pub fn no_room() -> error.Error {
  full =
    error.new(507, "drafts and replays are refused until STET_MEMORY is raised", code: "no_room")
  error.with_client_message(full, "the memory that's left is kept for live work")
}

pub fn add_routes(edit router: http.Router<Text>) {
  router.with(long_work, group => { group.read("GET /tables/:id/check", check) })
}

pub fn coverage_of(rules: [Rule]) -> Coverage {
  coverage.check(rules) catch areas.TooIntricate(_) {
    fail error.new(
      422,
      "the rules cut the possible claims into too many pieces to check",
      code: "too_intricate",
    )
  }
}

data LiveRule { rule: Int, example: Facts }

data CheckReport is Json {
  dead_rules: List<DeadRule>,
  gaps: List<Area>,
  live_rules: List<LiveRule>,
}

fn check(_: Analyst, request: Request, id: Str) -> CheckReport {
  database.read(request, state => {
    table = error.found(state.tables.get(id))
    found = coverage_of(table.rules)
    var live_rules = List<LiveRule>()
    for at, example in found.examples {
      if example is some(facts) { live_rules.push(LiveRule { rule: at + 1, example: facts }) }
    }

    CheckReport { dead_rules: found.dead_rules(table.rules), gaps: found.gaps, live_rules }
  })
}
