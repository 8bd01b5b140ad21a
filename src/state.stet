// The stored data, and the rules that every change to it follows.
import server/saved_state { Tx }
import server/store
import ./access { Role }
import ./replay { Tally }
import ./routing { Code, Facts, Route, Rule }

pub type Name = Text where 1 <= it.size <= 200

pub data Team { name: Name }

// A person's place in a team, which lets them take claims from its queue.
pub data Seat { since: Moment }

// A routing table. Its rules are Frozen so that routing a claim doesn't copy them.
pub data Table {
  name: Name,
  rules: Frozen<List<Rule>>,
  dead_rule_count: Int,
  gap_count: Int,
  author: Text,
  written_at: Moment,
}

// Which claims a replay covers: those that had been resolved when it ran, at or after `from` and
// before `until`.
pub data Scope { from: Moment?, until: Moment?, last_resolution: Int }

pub data Replay { by: Text, at: Moment, scope: Scope, tally: Tally }

// Activations are numbered from 1. Before the first, there's no table.
pub data Active { number: Int = 0, table: Text? = none }

pub data Activation {
  table: Text,
  by: Text,
  at: Moment,
  moved: Int = 0,                 // how many waiting claims it has sent to another team
  next_batch_at: Moment? = none,  // set while it has more of them to route
}

pub data ActivationIndexes { next_batch: store.Due }

pub ActivationIndexes is store.Indexes<Int, Activation> {
  fn add_keys(edit self, _number: Int, activation: Activation) {
    @next_batch.add(activation.next_batch_at)
  }
}

// Where the rules sent a claim, and under which activation. `rule` is none if it fell back.
pub data Routing { active: Active, rule: Int?, team: Code }

// The insurer's own number for a claim.
pub type Reference = Text where 1 <= it.size <= 100

// Claims are numbered from 1 in the order that they're resolved.
pub data Resolution { number: Int, at: Moment }

// A claimed job has the id of the handler who holds it.
pub type Status = waiting | claimed(Text) | resolved(Resolution)

// The work on one insurance claim. (`claim` is a keyword.)
pub data Job {
  reference: Reference,
  facts: Facts,
  filed_at: Moment,
  routed: Routing,
  team: Code,
  status: Status = :waiting,
  transfers: Size = 0,
  event_count: Int = 0,
} where transfers > 0 or team == routed.team

pub fn Job.holder(self) -> Text? {
  if @status is :claimed(holder) { holder } else { none }
}

// Once a handler has chosen a claim's team, the rules leave it alone.
pub fn Job.follows_rules(self) -> Bool { @status is :waiting and @transfers == 0 }

pub data JobIndexes {
  reference: store.Index<Text>,
  waiting_in: store.Index<Text>,  // A team's queue. Ids put it in the order of filing.
  claimed_in: store.Index<Text>,
  held_by: store.Index<Text>,
  routed_under: store.Index<Int>,  // The activation that last routed a job that follows the rules.
}

pub JobIndexes is store.Indexes<Text, Job> {
  fn add_keys(edit self, _id: Text, job: Job) {
    @reference.add_unique(job.reference)
    if job.follows_rules() { @routed_under.add(job.routed.active.number) }
    match job.status {
      :waiting => @waiting_in.add(job.team)
      :claimed(holder) => {
        @claimed_in.add(job.team)
        @held_by.add(holder)
      }
      :resolved(_) => {}
    }
  }
}

pub type Action = filed | rerouted | claimed | released | transferred | resolved

pub type Reason = Text where 1 <= it.size <= 2_000

// `from` and `to` are the job's team before and after.
pub data Event {
  action: Action,
  at: Moment,
  by: Text?,
  from: Code? = none,
  to: Code,
  routed: Routing? = none,
  reason: Reason? = none,
}

pub type State {
  pub teams: store.Table<Text, Team> = store.Table(),
  pub seats: store.Table<(Text, Text), Seat> = store.Table(),  // by team and person
  pub tables: store.Table<Text, Table> = store.Table(),
  pub replays: store.Table<(Text, Text), Replay> = store.Table(),  // by table and id
  pub active: Active = Active {},
  pub activations: store.Table<Int, Activation, store.InMemory, ActivationIndexes> = store.Table(),
  pub jobs: store.Table<Text, Job, store.InMemory, JobIndexes> = store.Table(),
  pub history: store.Table<(Text, Int), Event> = store.Table(),  // by job, and then from 1 up
  pub resolved_count: Int = 0,
}

pub State is store.Tables

pub const database = saved_state.Database<State>.new()

// The fallback team has no row.
pub fn State.has_team(self, team: Str) -> Bool { team == routing.fallback or @teams.has(team) }

// Where the active table sends a claim.
pub fn State.routing_for(self, facts: Facts) -> Routing {
  Route { rule, team } = if @active.table is some(id) {
    table = @tables.get(id) else panic("the active table exists")
    routing.route(table.rules, facts)
  } else {
    routing.route([], facts)
  }

  Routing { active: @active, rule, team }
}

// Whether this holds of every job that a change added or edited. It's given the job's id, and the
// job before and after.
fn all_saved(before: State, after: State, holds: fn(Text, Job?, Job) -> Bool) -> Bool {
  after.jobs.all_changes(before.jobs, (id, was, now) => now is not some(job) or holds(id, was, job))
}

pub State is saved_state.Stored {
  keeps_members = true

  // This runs after every change, whichever route made it. If a rule is broken, nothing is saved.
  fn rules(before: State, after: State, edit tx: Tx) {
    // A new table won't compile until it's listed here. Give it a rule, or write `name: _`.
    State {
      teams,
      seats,
      tables,
      replays,
      active,
      activations: _,
      jobs,
      history,
      resolved_count: _,
    } = after

    teams_stay = teams.all_changes(before.teams, (_, _, team) => team is not none)
    tx.guard_rule("a team is never removed", teams_stay)

    // So what was checked and replayed is what gets activated.
    tx.guard_rule("a table never changes", tables.all_old_rows(before.tables, _ => false))

    teams_are_real = tables.all_changes(before.tables, (_, _, table) => {
      if table is some(new) { new.rules.all(rule => after.has_team(rule.team)) } else { true }
    })

    tx.guard_rule("a table names only real teams", teams_are_real)

    may_activate = tx.role >= Role.analyst.rank
      and active.table is some(id)
      and tables.has(id)
      and replays.count_under(id) > 0
    tx.guard_rule(
      "only an analyst activates, and only a replayed table",
      active == before.active or may_activate,
    )

    by_first_match = all_saved(before, after, (_, was, job) => {
      was?.routed == job.routed
        or (job.routed == after.routing_for(job.facts) and job.team == job.routed.team)
    })

    tx.guard_rule("a claim is routed by the active table", by_first_match)

    claims_stay = jobs.all_changes(before.jobs, (_, was, now) => {
      now is some(job)
        and (was is not some(earlier)
          or (earlier.facts == job.facts and earlier.reference == job.reference))
    })

    tx.guard_rule("a claim is never removed or rewritten", claims_stay)

    moves_are_recorded = all_saved(before, after, (id, was, job) => {
      was?.team == job.team
        or (not before.history.has((id, job.event_count))
          and history.get((id, job.event_count)) is some(event)
          and event.from == was?.team
          and event.to == job.team)
    })

    tx.guard_rule("every move is recorded", moves_are_recorded)
    tx.guard_rule("history never changes", history.all_old_rows(before.history, _ => false))

    taken_fairly = all_saved(before, after, (_, was, job) => {
      job.status is not :claimed(holder)
        or was?.status == job.status
        or (was?.status == :waiting and holder == tx.user_id and seats.has((job.team, holder)))
    })

    tx.guard_rule("a handler takes only a waiting claim of their own team", taken_fairly)

    held_jobs_stay = all_saved(before, after, (_, was, job) => {
      was?.status is not some(:claimed(holder))
        or holder == tx.user_id
        or (tx.role >= Role.admin.rank and job.status is :waiting)
    })

    tx.guard_rule(
      "only its holder changes a claimed job, though an admin can release it",
      held_jobs_stay,
    )

    done_by_holder = all_saved(before, after, (_, was, job) => {
      was?.status == :claimed(tx.user_id)
        or (job.transfers == (was?.transfers else 0) and job.status is not :resolved(_))
    })

    tx.guard_rule("only its holder transfers or resolves a claim", done_by_holder)

    resolved_jobs_stay = jobs.all_old_rows(before.jobs, job => job.status is not :resolved(_))
    tx.guard_rule("a resolved claim never changes", resolved_jobs_stay)

    only_waiting_move =
      active == before.active or jobs.all_old_rows(before.jobs, job => job.status is :waiting)
    tx.guard_rule("an activation never touches a claimed job", only_waiting_move)

    transfers_stand = all_saved(before, after, (_, was, job) => {
      was is not some(earlier)
        or earlier.transfers == 0
        or earlier.team == job.team
        or earlier.status == :claimed(tx.user_id)
    })

    tx.guard_rule("only a handler moves a claim that was transferred", transfers_stand)

    tries_nothing = tables.all_changes(before.tables, (_, _, _) => false)
      and replays.all_changes(before.replays, (_, _, _) => false)

    leaves_live_work = active == before.active and jobs.all_changes(before.jobs, (_, _, _) => false)
    tx.guard_rule("trying a draft never changes live work", tries_nothing or leaves_live_work)
  }
}
