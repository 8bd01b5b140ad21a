// These tests break each rule in `State.rules` on purpose. The routes never do, so nothing else
// would notice if a rule were weakened or removed.

// Returns the name of the rule that refuses this edit of `example()`, or "" if none does.
fn broken_by(user_id: Str, make_edit: fn(edit State), role: Int = 0) -> Text {
  before = example()
  var after = copy before
  make_edit(edit after)
  broken_between(before, after, user_id, role)
}

fn broken_between(before: State, after: State, user_id: Str, role: Int = 0) -> Text {
  var tx = saved_state.fake_tx(user_id, Moment.epoch(), role)
  saved_state.run_rules(before, after, edit tx)
  if tx.broken_rule is some(broken) { broken.text() } else { "" }
}

fn table_for(team: Code) -> Table {
  rules: List<Rule> = [Rule { team }]
  Table {
    name: "all",
    rules: Fitted { items: Frozen.of(rules) },
    dead_rule_count: 0,
    gap_count: 0,
    author: "ada",
    written_at: Moment.epoch(),
  }
}

fn example() -> State {
  var state = State {}
  for team in ["home", "motor"] { state.teams.insert(team, Team { name: "a team" }) }
  state.tables.insert("t1", table_for("motor"))
  add_replay(edit state, "t1")
  state.tables.insert("to-home", table_for("home"))
  add_replay(edit state, "to-home")
  state.tables.insert("untried", table_for("home"))
  switch_to(edit state, "t1")
  add_job(edit state, "waiting", "motor")
  add_job(edit state, "held", "motor")
  edit_job(edit state, "held", job => job.status = :claimed("ann"))
  add_job(edit state, "done", "motor")
  finish(edit state, "done")
  add_job(edit state, "sent", "motor")
  send_home(edit state, "sent")
  add_import(edit state, "standing", ["H1", "H2"])
  add_import(edit state, "withdrawn", ["W1"])
  withdraw(edit state, "withdrawn")
  for person in ["ann", "bo"] {
    state.seats.insert(("motor", person), Seat { since: Moment.epoch() })
  }

  state
}

// Activates a table as ada, and logs that.
fn switch_to(edit state: State, table: Str) {
  state.active = Active { number: state.active.number + 1, table }
  state.activations.insert(state.active.number, Activation { table, by: "ada", at: Moment.epoch() })
}

// Adds a job as if the active table's first rule had sent it to this team.
fn add_job(edit state: State, id: Reference, team: Code) {
  facts = Facts { product: "car", region: "north", amount_cents: 5 }
  routed = Routing { active: state.active, rule: 1, team }
  state.jobs.insert(id, Job {
    reference: id,
    facts,
    filed_at: Moment.epoch(),
    routed,
    team,
    event_count: 1,
  })

  event = Event { action: :filed, at: Moment.epoch(), by: "ann", to: team, routed }
  state.history.insert((id, 1), event)
}

// Adds an event that leaves the job in its team.
fn record(edit state: State, id: Str, action: Action, by: Str) {
  edit_job(edit state, id, job => job.event_count += 1)
  Job { team, event_count, .. } = state.jobs.get(id) else panic("the job exists")
  state.history.insert((id, event_count), Event {
    action,
    at: Moment.epoch(),
    by,
    from: team,
    to: team,
  })
}

fn edit_job(edit state: State, id: Str, change: fn(edit Job)) {
  expect state.jobs.update(id, change)
}

test "a team is never removed" {
  expect broken_by("root", state => state.teams.remove("home")) == "a team is never removed"
}

test "a table never changes, and names only real teams" {
  expect broken_by("ada", state => state.tables.insert("t2", table_for("home"))) == ""
  expect broken_by("ada", state => state.tables.put("t1", table_for("home")))
    == "a table never changes"
  expect broken_by("ada", state => state.tables.remove("t1")) == "a table never changes"
  expect broken_by("ada", state => state.tables.insert("t2", table_for("pet")))
    == "a table names only real teams"
}

test "only an analyst activates, and only a replayed table" {
  rule = "only an analyst activates, and only a replayed table"
  (real, missing) = (Active { number: 2, table: "t1" }, Active { number: 2, table: "t9" })
  expect broken_by("ada", state => switch_to(edit state, "t1"), Role.analyst.rank) == ""
  expect broken_by("ann", state => state.active = real) == rule
  expect broken_by("ada", state => state.active = missing, Role.analyst.rank) == rule

  untried = Active { number: 2, table: "untried" }
  expect broken_by("ada", state => state.active = untried, Role.analyst.rank) == rule
}

// Ada activates a table, and then this edit is made in the same change.
fn broken_in_activation(make_edit: fn(edit State)) -> Text {
  broken_by("ada", state => {
    switch_to(edit state, "t1")
    make_edit(edit state)
  }, Role.analyst.rank)
}

fn edit_log(edit state: State, number: Int, change: fn(edit Activation)) {
  expect state.activations.update(number, change)
}

fn falsify(edit entry: Activation) {
  match each(0..3) {
    0 => entry.table = "untried"
    1 => entry.by = "ann"
    else => entry.at += 1s
  }
}

test "the log has each activation, and nothing else" {
  rule = "the log has each activation, and nothing else"
  expect broken_in_activation(state => state.activations.remove(2)) == rule
  expect broken_in_activation(state => edit_log(edit state, 2, entry => falsify(edit entry)))
    == rule

  // These log one that never happened, and skip a number.
  expect broken_in_activation(state => state.active.number = 1) == rule
  expect broken_in_activation(state => {
    state.activations.remove(2)
    switch_to(edit state, "t1")
  }) == rule
}

test "an activation is never removed or rewritten" {
  rule = "an activation is never removed or rewritten"
  expect broken_by("ada", state => state.activations.remove(1)) == rule
  expect broken_by("ada", state => edit_log(edit state, 1, entry => falsify(edit entry))) == rule
}

// Routes a waiting job by the active table, and records that.
fn reroute_job(edit state: State, id: Str) {
  was = state.jobs.get(id) else panic("the job exists")
  (routed, number) = (state.routing_for(was.facts), was.event_count + 1)
  state.jobs.put(id, Job { ..was, routed, team: routed.team, event_count: number })
  event = Event {
    action: :rerouted,
    at: Moment.epoch(),
    by: none,
    from: was.team,
    to: routed.team,
    routed,
  }

  state.history.insert((id, number), event)
}

test "an activation counts the claims that it moves" {
  rule = "an activation counts the claims that it moves"
  for (counted, expected) in [(0, rule), (1, ""), (2, rule)] {
    expect broken_by("ada", state => {
      switch_to(edit state, "to-home")
      reroute_job(edit state, "waiting")
      edit_log(edit state, 2, entry => entry.moved = counted)
    }, Role.analyst.rank) == expected
  }

  expect broken_in_activation(state => edit_log(edit state, 1, entry => entry.moved = 1)) == rule
}

test "a claim is routed by the active table" {
  expect broken_by("ann", state => add_job(edit state, "new", "motor")) == ""
  expect broken_by("ann", state => add_job(edit state, "new", "home"))
    == "a claim is routed by the active table"
}

test "a claim is never removed or rewritten" {
  rule = "a claim is never removed or rewritten"
  expect broken_by("ann", state => state.jobs.remove("waiting")) == rule
  expect broken_by(
    "ann",
    state => edit_job(edit state, "waiting", job => job.facts.amount_cents = 6),
  ) == rule

  expect broken_by("ann", state => edit_job(edit state, "waiting", job => job.filed_at += 1s))
    == rule
}

test "every move is recorded, for good" {
  expect broken_by("ann", state => {
    add_job(edit state, "new", "motor")
    state.history.remove(("new", 1))
  }) == "every move is recorded"

  expect broken_by("ann", state => state.history.remove(("waiting", 1))) == "history never changes"
}

fn give(edit state: State, id: Str, person: Str) {
  edit_job(edit state, id, job => job.status = :claimed(person))
  record(edit state, id, :claimed, person)
}

test "a handler takes only a waiting claim of their own team" {
  rule = "a handler takes only a waiting claim of their own team"
  expect broken_by("bo", state => give(edit state, "waiting", "bo")) == ""
  expect broken_by("bo", state => give(edit state, "waiting", "ann")) == rule
  expect broken_by("cy", state => give(edit state, "waiting", "cy")) == rule
  expect broken_by("bo", state => give(edit state, "held", "bo")) == rule
}

fn put_back(edit state: State, id: Str, by: Str = "ann") {
  edit_job(edit state, id, job => job.status = :waiting)
  record(edit state, id, :released, by)
}

fn finish(edit state: State, id: Str) {
  resolution = Resolution { number: state.resolved_count + 1, at: Moment.epoch() }
  state.resolved_count += 1
  edit_job(edit state, id, job => job.status = :resolved(resolution))
  record(edit state, id, :resolved, "ann")
}

// Moves a job from motor to home, and records that it went to `recorded`.
fn send_home(edit state: State, id: Str, recorded: Code = "home") {
  edit_job(edit state, id, job => job = Job {
    ..job,
    team: "home",
    status: :waiting,
    transfers: 1,
    event_count: 2,
  })

  event = Event { action: :transferred, at: Moment.epoch(), by: "ann", from: "motor", to: recorded }
  state.history.insert((id, 2), event)
}

test "only its holder changes a claimed job, though an admin can release it" {
  rule = "only its holder changes a claimed job, though an admin can release it"
  expect broken_by("ann", state => put_back(edit state, "held")) == ""
  expect broken_by("root", state => put_back(edit state, "held", "root"), Role.admin.rank) == ""
  expect broken_by("ada", state => put_back(edit state, "held"), Role.analyst.rank) == rule
  expect broken_by("", state => put_back(edit state, "held")) == rule
  expect broken_by("root", state => finish(edit state, "held"), Role.admin.rank) == rule
}

test "only its holder transfers or resolves a claim" {
  rule = "only its holder transfers or resolves a claim"
  expect broken_by("ann", state => send_home(edit state, "held")) == ""
  expect broken_by("ann", state => finish(edit state, "held")) == ""
  expect broken_by("ann", state => send_home(edit state, "waiting")) == rule
  expect broken_by("ann", state => finish(edit state, "waiting")) == rule
  expect broken_by("root", state => send_home(edit state, "held"), Role.admin.rank) == rule
}

test "a transfer's record has to name the right team" {
  expect broken_by("ann", state => send_home(edit state, "held", "fallback"))
    == "every move is recorded"
}

fn edit_event(edit state: State, id: Str, number: Int, change: fn(edit Event)) {
  expect state.history.update((id, number), change)
}

test "each step is recorded as what it was, and by whom" {
  expect broken_by("ann", state => {
    match each(0..4) {
      0 => send_home(edit state, "held")
      1 => put_back(edit state, "held")
      2 => finish(edit state, "held")
      else => give(edit state, "waiting", "ann")
    }

    id = if state.history.has(("held", 2)) { "held" } else { "waiting" }
    edit_event(edit state, id, 2, event => match each(0..5) {
      0 => event.action = each(Action.all.filter(action => action != event.action))
      1 => event.by = "bo"
      2 => event.by = none
      3 => event.at -= 1s
      else => event.routed = Routing { active: Active {}, rule: none, team: "fallback" }
    })
  }) == "each step is recorded as what it was, and by whom"
}

test "a step can't go unrecorded, and nobody takes the blame for the rules' move" {
  rule = "each step is recorded as what it was, and by whom"
  expect broken_by("ann", state => edit_job(edit state, "held", job => job.status = :waiting))
    == rule
  expect broken_by("ann", state => record(edit state, "held", :transferred, "ann")) == rule
  expect broken_by("ada", state => {
    switch_to(edit state, "to-home")
    reroute_job(edit state, "waiting")
    edit_log(edit state, 2, entry => entry.moved = 1)
    edit_event(edit state, "waiting", 2, event => event.by = "ada")
  }, Role.analyst.rank) == rule
}

test "nothing is recorded that didn't happen" {
  event = Event { action: :transferred, at: Moment.epoch(), by: "ann", from: "motor", to: "home" }
  key: (Text, Int) = each(("held", 0), ("held", 2), ("nothing", 1))
  expect broken_by("ann", state => state.history.insert(key, event))
    == "nothing is recorded that didn't happen"
}

test "a move that the rules didn't make is one transfer" {
  rule = "a move that the rules didn't make is one transfer"
  expect broken_by("ann", state => {
    send_home(edit state, "held")
    edit_job(edit state, "held", job => job.transfers = 2)
  }) == rule

  expect broken_by("ann", state => {
    record(edit state, "held", :transferred, "ann")
    edit_job(edit state, "held", job => job.transfers = 1)
  }) == rule
}

test "only a waiting claim that was never transferred is routed" {
  var before = example()
  switch_to(edit before, "to-home")
  id = each("sent", "held-at-home")
  add_job(edit before, "held-at-home", "home")
  edit_job(edit before, "held-at-home", job => {
    job.routed.active = Active {}
    job.status = :claimed("ann")
  })

  var after = copy before
  edit_job(edit after, id, job => job.routed = before.routing_for(job.facts))
  expect broken_between(before, after, "ann")
    == "only a waiting claim that was never transferred is routed"
}

// Keeps a job as it is now, under the next reopening's number.
fn keep(edit state: State, id: Str) {
  job = state.jobs.get(id) else panic("the job exists")
  state.reopened_count += 1
  state.reopenings.put((id, state.reopened_count), job)
}

fn reopen(edit state: State, id: Str) {
  keep(edit state, id)
  edit_job(edit state, id, job => job.status = :waiting)
  record(edit state, id, :reopened, "cy")
}

test "a resolved claim changes only by being reopened, and what it was is kept" {
  rule = "a resolved claim changes only by being reopened, and what it was is kept"
  expect broken_by("cy", state => reopen(edit state, "done")) == ""
  expect broken_by("ann", state => put_back(edit state, "done")) == rule
  expect broken_by("cy", state => {
    reopen(edit state, "done")
    expect state.reopenings.update(("done", 1), job => job.transfers = 1)
  }) == rule
}

test "a reopening is of a resolved claim, has the next number, and never changes" {
  rule = "a reopening is of a resolved claim, has the next number, and never changes"
  expect broken_by("ann", state => reopen(edit state, each("waiting", "held"))) == rule
  expect broken_by("cy", state => keep(edit state, "done")) == rule
  expect broken_by("cy", state => {
    state.reopened_count += 1
    reopen(edit state, "done")
  }) == rule

  var before = example()
  reopen(edit before, "done")
  var after = copy before
  match each(0..3) {
    0 => expect after.reopenings.update(("done", 1), job => job.transfers = 1)
    1 => after.reopenings.remove(("done", 1))
    else => after.reopened_count += each(-1, 1)
  }

  expect broken_between(before, after, "cy") == rule
}

test "a reopening is recorded as that, and by whom" {
  expect broken_by("cy", state => {
    reopen(edit state, "done")
    edit_event(edit state, "done", 3, event => match each(0..3) {
      0 => event.action = :released
      1 => event.by = "ann"
      else => event.from = "home"
    })
  }) == "each step is recorded as what it was, and by whom"
}

test "an activation never touches a claimed job, even the analyst's own" {
  expect broken_by("ann", state => {
    state.active.number = 2
    put_back(edit state, "held")
  }, Role.analyst.rank) == "an activation never touches a claimed job"
}

test "only a handler moves a claim that was transferred" {
  expect broken_by("", state => {
    edit_job(edit state, "sent", job => job = Job { ..job, team: "motor", event_count: 3 })
    event = Event { action: :rerouted, at: Moment.epoch(), by: none, from: "home", to: "motor" }
    state.history.insert(("sent", 3), event)
  }) == "only a handler moves a claim that was transferred"
}

// The holder resolves "held", but saves this resolution and this count. One was resolved before.
fn misnumbered(number: Int, count: Int, at: Moment = Moment.epoch()) -> Text {
  broken_by("ann", state => {
    finish(edit state, "held")
    edit_job(edit state, "held", job => job.status = :resolved(Resolution { number, at }))
    state.resolved_count = count
  })
}

test "a resolution has the next number, and the true time" {
  rule = "a resolution has the next number, and the true time"
  expect misnumbered(2, 2) == ""
  for (number, count) in [(1, 1), (1, 2), (2, 1), (3, 2), (3, 3)] {
    expect misnumbered(number, count) == rule
  }

  expect misnumbered(2, 2, Moment.epoch() - 1s) == rule
  expect broken_by("ann", state => state.resolved_count += each(-1, 1)) == rule
}

fn add_replay(
  edit state: State,
  table: Str,
  last_resolution: Int = 0,
  last_import_step: Int = 0,
  last_reopening: Int = 0,
) {
  scope = Scope { from: none, until: none, last_resolution, last_import_step, last_reopening }
  state.replays.put((table, "r1"), Replay {
    by: "ada",
    at: Moment.epoch(),
    scope,
    tally: Tally([]),
  })
}

test "a replay never changes" {
  rule = "a replay never changes"
  expect broken_by("ada", state => add_replay(edit state, "t1", last_resolution: 1)) == rule
  expect broken_by("ada", state => state.replays.remove(("t1", "r1"))) == rule
}

test "a replay is of a real table, and of the past" {
  rule = "a replay is of a real table, and of the past"
  expect broken_by("ada", state => add_replay(edit state, "untried", last_resolution: 1)) == ""
  expect broken_by("ada", state => add_replay(edit state, "untried", last_resolution: 2)) == rule
  expect broken_by("ada", state => add_replay(edit state, "untried", last_import_step: 3)) == ""
  expect broken_by("ada", state => add_replay(edit state, "untried", last_import_step: 4)) == rule
  expect broken_by("ada", state => add_replay(edit state, "untried", last_reopening: 1)) == rule
  expect broken_by("ada", state => add_replay(edit state, "t9")) == rule
}

test "trying a draft never changes live work" {
  rule = "trying a draft never changes live work"
  expect broken_by("bo", state => add_replay(edit state, "untried")) == ""
  expect broken_by("bo", state => {
    add_replay(edit state, "untried")
    give(edit state, "waiting", "bo")
  }) == rule

  expect broken_by("ada", state => {
    state.tables.insert("t2", table_for("home"))
    state.active.number = 2
  }, Role.analyst.rank) == rule
}

test "a draft or a replay changes no history, team or other stored thing" {
  is_draft = each(true, false)
  side_effect = each(0..7)
  expect broken_by("ada", state => {
    if is_draft {
      state.tables.insert("t2", table_for("home"))
    } else {
      add_replay(edit state, "untried")
    }

    at = Moment.epoch()
    match side_effect {
      0 => state.history.insert(("held", 9), Event { action: :rerouted, at, by: none, to: "home" })
      1 => state.seats.insert(("home", "ada"), Seat { since: at })
      2 => state.seats.remove(("motor", "bo"))
      3 => state.teams.insert("pet", Team { name: "a team" })
      4 => state.activations.put(1, Activation { table: "t1", by: "ada", at, next_batch_at: at })
      5 => keep(edit state, "done")
      else => state.resolved_count += 1
    }
  }, Role.analyst.rank) == "trying a draft never changes live work"
}

// Imports these references as ada.
fn add_import(edit state: State, import_id: Str, references: [Reference]) {
  facts = Facts { product: "car", region: "north", amount_cents: 5 }
  past = Past { facts, routed_to: "motor", resolved_in: "home" }
  claims =
    references.map(reference => ImportedClaim { reference, past, resolved_at: Moment.epoch() })
  state.import_steps += 1
  state.imports.put(import_id, Import {
    step: state.import_steps,
    name: "an export",
    by: "ada",
    at: Moment.epoch(),
    claims: Fitted { items: Frozen.of(claims) },
  })

  for at, reference in references { state.last_imported.put(reference, Place { import_id, at }) }
}

fn withdraw(edit state: State, id: Str) {
  state.import_steps += 1
  state.withdrawals.put(id, Withdrawal { step: state.import_steps, by: "ada", at: Moment.epoch() })
}

fn broken_by_analyst(make_edit: fn(edit State)) -> Text {
  broken_by("ada", make_edit, Role.analyst.rank)
}

fn import_or_withdraw(edit state: State) {
  if each(true, false) {
    add_import(edit state, "new", ["H3"])
  } else {
    withdraw(edit state, "standing")
  }
}

test "only an analyst imports or withdraws" {
  expect broken_by_analyst(state => import_or_withdraw(edit state)) == ""
  expect broken_by("ada", state => import_or_withdraw(edit state))
    == "only an analyst imports or withdraws"
}

test "importing or withdrawing changes nothing else" {
  expect broken_by_analyst(state => {
    import_or_withdraw(edit state)
    match each(0..4) {
      0 => add_job(edit state, "new", "motor")
      1 => switch_to(edit state, "to-home")
      2 => state.teams.insert("pet", Team { name: "a team" })
      else => add_replay(edit state, "untried")
    }
  }) == "importing or withdrawing changes nothing else"
}

test "an import or a withdrawal never changes" {
  expect broken_by_analyst(state => match each(0..4) {
    0 => add_import(edit state, "standing", ["H1"])
    1 => state.imports.remove("withdrawn")
    2 => withdraw(edit state, "withdrawn")
    else => state.withdrawals.remove("withdrawn")
  }) == "an import or a withdrawal never changes"
}

test "an import or a withdrawal is recorded truly, and in order" {
  rule = "an import or a withdrawal is recorded truly, and in order"
  (step, by, at) = each((3, "ada", 0s), (5, "ada", 0s), (4, "bo", 0s), (4, "ada", 1s))
  expect broken_by_analyst(state => {
    add_import(edit state, "new", ["H3"])
    expect state.imports.update("new", new => new = Import { ..new, step, by, at: new.at + at })
  }) == rule

  expect broken_by_analyst(state => {
    withdraw(edit state, "standing")
    state.withdrawals.put("standing", Withdrawal { step, by, at: Moment.epoch() + at })
  }) == rule

  expect broken_by_analyst(state => withdraw(edit state, "nothing")) == rule
  expect broken_by_analyst(state => state.import_steps -= 1) == rule
}

test "a reference is in only one place, and is free once it's withdrawn" {
  rule = "a reference is in only one place"
  expect broken_by("ann", state => add_job(edit state, "W1", "motor")) == ""
  expect broken_by_analyst(state => add_import(edit state, "new", ["H3", "W1"])) == ""

  expect broken_by("ann", state => add_job(edit state, "H2", "motor")) == rule
  again: Reference = each("H2", "H3", "waiting")
  expect broken_by_analyst(state => add_import(edit state, "new", ["H3", again])) == rule

  // These would let a reference be used again, or keep one from being used.
  expect broken_by_analyst(state => state.last_imported.remove("H1")) == rule
  expect broken_by_analyst(state => {
    add_import(edit state, "new", ["H3"])
    state.last_imported.remove("H3")
  }) == rule

  expect broken_by_analyst(state => {
    state.last_imported.put("H3", Place { import_id: "standing", at: 0 })
  }) == rule
}

// Unicode's White_Space property, from PropList.txt.
const white_space = "\t\n\u{b}\u{c}\r \u{85}\u{a0}\u{1680}\u{2000}\u{2001}\u{2002}\u{2003}\u{2004}"
  + "\u{2005}\u{2006}\u{2007}\u{2008}\u{2009}\u{200a}\u{2028}\u{2029}\u{202f}\u{205f}\u{3000}"

test "a reference is padded just when its first or last character is white space" {
  spaces = white_space.char_list()
  for number in 0..0x10000 {
    char = Char.of(u32(number)) else continue
    for reference in ["{char}", "{char}é", "é{char}"] {
      expect is_padded(reference) == spaces.has(char)
    }

    expect not is_padded("C{char}1")
  }
}

test "no new reference begins or ends with white space" {
  rule = "no new reference begins or ends with white space"
  padded: Reference = each("N1 ", "\u{3000}N1", "\n")
  expect broken_by("ann", state => add_job(edit state, padded, "motor")) == rule
  expect broken_by_analyst(state => add_import(edit state, "new", ["H3", padded])) == rule
  expect broken_by("ann", state => add_job(edit state, "N 1", "motor")) == ""
}
