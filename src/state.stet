// The stored data. state_rules.stet has the rules that every change to it follows.
part state_rules, state_invariants

import unicode
import server/saved_state { Tx }
import server/store
import ./access { Role }
import ./fitted { Fitted }
import ./replay { Past, Tally }
import ./routing { Code, Facts, Route, Rule }

pub type Name = Text where 1 <= it.size <= 200

pub data Team { name: Name }

// A person's place in a team, which lets them take claims from its queue.
pub data Seat { since: Moment }

// A routing table. Its rules are shared, so routing a claim doesn't copy them.
pub data Table {
  name: Name,
  rules: Fitted<Rule>,
  dead_rule_count: Int,
  gap_count: Int,
  author: Text,
  written_at: Moment,
}

// Which claims a replay covers: those that were resolved when it ran, here or in an import that
// stood then, at or after `from` and before `until`.
pub data Scope {
  from: Moment?,
  until: Moment?,
  last_resolution: Int,
  last_import_step: Int = 0,
  last_reopening: Int = 0,
}

// `imported` is how many of the tally's claims came from imports.
pub data Replay { by: Text, at: Moment, scope: Scope, tally: Tally, imported: Int = 0 }

// Activations are numbered from 1. Before the first, there's no table.
pub data Active { number: Int = 0, table: Text? = none }

pub data Activation {
  table: Text,
  by: Text,
  at: Moment,
  moved: Int = 0,                 // how many waiting claims it has sent to another team
  next_batch_at: Moment? = none,  // set while it has more of them to route
}

pub data ActivationIndexes { next_batch: store.Due }

pub ActivationIndexes is store.Indexes<Int, Activation> {
  fn add_keys(edit self, _number: Int, activation: Activation) {
    @next_batch.add(activation.next_batch_at)
  }
}

// Where the rules sent a claim, and under which activation. `rule` is none if it fell back.
pub data Routing { active: Active, rule: Int?, team: Code }

// The insurer's own number for a claim.
pub type Reference = Text where 1 <= it.size <= 100

// Whether it begins or ends with white space. Only references that were saved by an earlier release
// may.
pub fn is_padded(reference: Str) -> Bool { unicode.trim(reference).size < reference.size }

pub type NewReference = Reference where not is_padded(it), "can't begin or end with white space"

// Resolutions are numbered from 1. A claim that's reopened and resolved again gets a new number.
pub data Resolution { number: Int, at: Moment }

// A claimed job has the id of the handler who holds it.
pub type Status = waiting | claimed(Text) | resolved(Resolution)

// The work on one insurance claim. (`claim` is a keyword.)
pub data Job {
  reference: Reference,
  facts: Facts,
  filed_at: Moment,
  routed: Routing,
  team: Code,
  status: Status = :waiting,
  transfers: Size = 0,
  event_count: Int = 0,
} where transfers > 0 or team == routed.team

pub fn Job.holder(self) -> Text? {
  if @status is :claimed(holder) { holder } else { none }
}

// Once a handler has chosen a claim's team, the rules leave it alone.
pub fn Job.follows_rules(self) -> Bool { @status is :waiting and @transfers == 0 }

// A period includes its start but not its end, and either may be left open.
pub spec fn is_between(at: Moment, from: Moment?, until: Moment?) -> Bool {
  (if from is some(start) { start <= at }) and (if until is some(end) { at < end })
}

pub spec fn Job.was_resolved_between(self, from: Moment?, until: Moment?) -> Bool {
  @status is :resolved(resolution) and is_between(resolution.at, from, until)
}

// What the claims mean by a replay's scope. It's kept apart from `replay_scope.is_in`, which it
// checks.
pub spec fn Scope.covers(self, job: Job) -> Bool {
  job.was_resolved_between(@from, @until) and job.is_among_first(@last_resolution)
}

// Whether it's resolved, by one of the first `count` resolutions. A claim that was reopened has had
// several, and only its latest matters here.
spec fn Job.is_among_first(self, count: Int) -> Bool {
  @status is :resolved(resolution) and resolution.number <= count
}

pub data JobIndexes {
  reference: store.Index<Text>,
  waiting_in: store.Index<Text>,  // A team's queue. Ids put it in the order of filing.
  claimed_in: store.Index<Text>,
  held_by: store.Index<Text>,
  routed_under: store.Index<Int>,  // The activation that last routed a job that follows the rules.
}

pub JobIndexes is store.Indexes<Text, Job> {
  fn add_keys(edit self, _id: Text, job: Job) {
    @reference.add_unique(job.reference)
    if job.follows_rules() { @routed_under.add(job.routed.active.number) }
    match job.status {
      :waiting => @waiting_in.add(job.team)
      :claimed(holder) => {
        @claimed_in.add(job.team)
        @held_by.add(holder)
      }
      :resolved(_) => {}
    }
  }
}

pub type Action = filed | rerouted | claimed | released | transferred | resolved | reopened

pub type Reason = Text where 1 <= it.size <= 2_000

// `from` and `to` are the job's team before and after.
pub data Event {
  action: Action,
  at: Moment,
  by: Text?,
  from: Code? = none,
  to: Code,
  routed: Routing? = none,
  reason: Reason? = none,
}

// A claim that was resolved in an earlier system. It serves only replays.
pub data ImportedClaim { reference: Reference, past: Past, resolved_at: Moment }

// An import is one row, so it's saved whole or not at all. Its claims are in their file's order.
pub data Import { step: Int, name: Name, by: Text, at: Moment, claims: Fitted<ImportedClaim> }

// This is kept apart from its import, so that withdrawing writes only a few bytes.
pub data Withdrawal { step: Int, by: Text, at: Moment }

// Where an imported claim is: in which import, and at which index.
pub data Place { import_id: Text, at: Int }

pub type State {
  pub teams: store.Table<Text, Team> = store.Table(),
  pub seats: store.Table<(Text, Text), Seat> = store.Table(),  // by team and person
  pub tables: store.Table<Text, Table> = store.Table(),
  pub replays: store.Table<(Text, Text), Replay> = store.Table(),  // by table and id
  pub active: Active = Active {},
  pub activations: store.Table<Int, Activation, store.InMemory, ActivationIndexes> = store.Table(),
  pub jobs: store.Table<Text, Job, store.InMemory, JobIndexes> = store.Table(),
  pub history: store.Table<(Text, Int), Event> = store.Table(),  // by job, and then from 1 up
  pub resolved_count: Int = 0,
  // Each job as it was just before it was reopened, for the replays that counted it then.
  pub reopenings: store.Table<(Text, Int), Job> = store.Table(),  // by job and number
  pub reopened_count: Int = 0,  // Reopenings are numbered from 1, across all jobs.
  pub imports: store.Table<Text, Import> = store.Table(),
  pub withdrawals: store.Table<Text, Withdrawal> = store.Table(),  // by import
  pub last_imported: store.Table<Text, Place> = store.Table(),  // by reference, even if withdrawn
  pub import_steps: Int = 0,  // Each import and each withdrawal is a step, numbered from 1.
}

pub State is store.Tables

pub const database = saved_state.Database<State>.new()

// The fallback team has no row.
pub fn State.has_team(self, team: Str) -> Bool {
  claim result == (team == "fallback" or @teams.row(team) is not none)

  team == routing.fallback or @teams.has(team)
}

pub fn State.is_filed(self, reference: Str) -> Bool {
  claim result == any id: Text { @jobs.row(id)?.reference == reference }

  @jobs.count_by(it => it.reference, reference) > 0
}

// Whether an import that stands has this reference.
pub fn State.is_imported(self, reference: Str) -> Bool {
  @last_imported.get(reference) is some(place) and not @withdrawals.has(place.import_id)
}

// What the claims mean by a reference that's neither filed nor imported.
pub spec fn State.is_free(self, reference: Text) -> Bool {
  (every id: Text { @jobs.row(id)?.reference != reference })
    and (if @last_imported.row(reference) is some(place) {
      @withdrawals.row(place.import_id) is not none
    })
}

pub spec fn State.stands(self, import_id: Text) -> Bool {
  @imports.row(import_id) is not none and @withdrawals.row(import_id) is none
}

// Whether a scope has this import. It's kept apart from `replay_scope.stood`, which it checks.
pub spec fn State.stood_in(self, scope: Scope, import_id: Text) -> Bool {
  @imports.row(import_id) is some(saved)
    and saved.step <= scope.last_import_step
    and not (@withdrawals.row(import_id) is some(ended) and ended.step <= scope.last_import_step)
}

// Where the active table sends a claim.
pub fn State.routing_for(self, facts: Facts) -> Routing {
  claim result.active == @active
  claim if @active.table is some(id) and @tables.row(id) is some(table) {
    Route { rule: result.rule, team: result.team } == routing.route(table.rules.items, facts)
  } else {
    result.team == routing.fallback and result.rule is none
  }

  Route { rule, team } = if @active.table is some(id) {
    table = @tables.get(id) else panic("the active table exists")
    routing.route(table.rules.items, facts)
  } else {
    routing.route([], facts)
  }

  Routing { active: @active, rule, team }
}
