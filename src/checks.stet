// Checks a routing table for gaps and dead rules, on request or as it's saved.
import error
import json { Json }
import server/http { Request, Response }
import server/verbs { Verbs }
import ./access { Analyst }
import ./areas { Area }
import ./coverage { Coverage, DeadRule }
import ./memory
import ./routing { Facts, Rule }
import ./state { database }
import ./turns

pub fn add_routes(edit router: http.Router<Text>) {
  router.with(turns.long_work, group => { group.read("GET /tables/:id/check", check) })
}

// Fails with 507 if the table outgrows a size that was lowered for lack of room, and otherwise 422.
pub fn coverage_of(rules: [Rule], max_size: Int) -> Coverage {
  coverage.check(rules, max_size) catch areas.TooIntricate(_) {
    if max_size < coverage.largest_size { fail memory.no_room() }
    fail error.new(
      422,
      "the rules cut the possible claims into too many pieces to check",
      code: "too_intricate",
    )
  }
}

data LiveRule { rule: Int, example: Facts }

data CheckReport is Json {
  dead_rules: List<DeadRule>,
  gaps: List<Area>,
  live_rules: List<LiveRule>,
}

fn check(_: Analyst, request: Request, id: Str) -> Response {
  rules = database.read(request, state => error.found(state.tables.get(id)).rules.items)
  turns.in_memory_line(() => {
    if not memory.has_room_to_check() { fail memory.no_room() }
    max_size = memory.max_check_size()
    report = request.compute(() => report_on(rules, max_size))
    if not memory.has_room_to_check(report.gaps.sum(gap => gap.json_size())) {
      fail memory.no_room()
    }

    // A slow client keeps its reply past the turn. Only a shared one counts toward the room in use.
    http.json_of(200, report).shared()
  })
}

fn report_on(rules: [Rule], max_size: Int) -> CheckReport {
  found = coverage_of(rules, max_size)
  var live_rules = List<LiveRule>()
  for at, example in found.examples {
    if example is some(facts) { live_rules.push(LiveRule { rule: at + 1, example: facts }) }
  }

  CheckReport { dead_rules: found.dead_rules(rules), gaps: found.gaps, live_rules }
}
