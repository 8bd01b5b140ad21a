// The routes for routing tables. A table never changes: to edit one, an analyst posts another.
import error
import json { Json }
import server/http { Created, Reply, Request, Response, SignedIn }
import server/verbs { Verbs }
import ./access { Analyst }
import ./checks
import ./fitted { Fitted }
import ./memory
import ./paging { Page, Wanted }
import ./routing { Rule }
import ./state { database, Name, State, Table }
import ./teams
import ./turns

pub fn add_routes(edit router: http.Router<Text>) {
  router.read("GET /tables", list)
  router.read("GET /tables/:id", show)
  router.with(
    http.Options { ..turns.long_work, max_body: 1 << 20 },
    group => group.write("POST /tables", create),
  )
}

data TableView {
  id: Text,
  name: Text,
  active: Bool,
  author: Text,
  written_at: Moment,
  rule_count: Int,
  dead_rule_count: Int,
  gap_count: Int,
  rules: List<Rule>? = none,  // A list of tables leaves these out.
}

TableView is Json

fn view(state: State, id: Str, table: Table) -> TableView {
  TableView {
    id,
    name: table.name,
    active: state.active.table == id,
    author: table.author,
    written_at: table.written_at,
    rule_count: table.rules.items.size,
    dead_rule_count: table.dead_rule_count,
    gap_count: table.gap_count,
  }
}

fn list(_: SignedIn<Text>, request: Request, wanted: Wanted) -> Page<TableView> {
  database.read(request, state => {
    newest_first = state.tables.all().reversed()
    paging.reply(
      newest_first.page(wanted.from, wanted.limit, (id, table) => view(state, id, table))
    )
  })
}

fn show(_: SignedIn<Text>, request: Request, id: Str) -> TableView {
  database.read(request, state => {
    table = error.found(state.tables.get(id))
    TableView { ..view(state, id, table), rules: table.rules.items }
  })
}

type Rules = List<Rule> where it.size <= 500, "can have at most 500 rules"
data NewTable is Json { name: Name, rules: Rules }

data Checked { name: Name, rules: Frozen<List<Rule>>, dead_rule_count: Int, gap_count: Int }

fn check(request: Request, take new: NewTable) -> Checked {
  max_size = memory.max_check_size()
  (dead_rule_count, gap_count) = request.compute(() => {
    found = checks.coverage_of(new.rules, max_size)
    (found.examples.count(example => example is none), found.gaps.size)
  })

  rules = Frozen.of<List<Rule>>(new.rules)  // From here on, they count toward the store's memory.
  Checked { name: new.name, rules, dead_rule_count, gap_count }
}

fn create(analyst: Analyst, request: Request, sent: http.Later<NewTable>) -> Response {
  // A body takes ten times its size once it's read, so that waits for the turn too.
  checked = turns.in_memory_line(() => {
    if memory.has_room_to_check() { some(check(request, sent.read())) } else { none }
  })

  has_room = memory.has_room_to_save()
  database.write(request, analyst.caller, (state, tx) => {
    Checked { name, rules, dead_rule_count, gap_count } = checked else fail memory.no_room()
    id = tx.new_id()
    table = Table {
      name,
      rules: Fitted { items: rules },
      dead_rule_count,
      gap_count,
      author: tx.user_id,
      written_at: tx.now,
    }

    save(edit state, id, table, has_room)
    Created(view(state, id, table)).respond()
  })
}

fn save(edit state: State, id: Str, table: Table, has_room: Bool) {
  // Tables are never removed, so a limit on their number would one day block every new one.
  claim succeeds
    == (has_room and every rule in table.rules.items { (old state).has_team(rule.team) })
  claim if succeeds { identical(state.tables.row(id), some(table)) }

  check_teams(state, table.rules.items)
  if not has_room { fail memory.no_room() }
  state.tables.insert(id, table)
}

fn check_teams(state: State, rules: [Rule]) {
  claim succeeds == every rule in rules { state.has_team(rule.team) }

  for at, rule in rules {
    if not state.has_team(rule.team) { fail teams.unknown_team("rules[{at}].team") }
  }
}
