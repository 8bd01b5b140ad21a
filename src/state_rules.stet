// The rules that every change to the stored data follows, whichever route or job made it. If one is
// broken, nothing is saved. state.tests breaks each on purpose.
//
// Each rule is a function, in the order of the list below. Those that call `keeps_rule` are proved
// for every route and job, and guarded too. Those that call `guard_rule` are only guarded.
part of state

pub State is saved_state.Stored {
  keeps_members = true

  fn rules(before: State, after: State, edit tx: Tx) {
    // A new table won't compile until it's listed here. Give it a rule, and add it to one of the
    // `same_` functions at the end of this file.
    State {
      teams: _,
      seats: _,
      tables: _,
      replays: _,
      active: _,
      activations: _,
      jobs: _,
      history: _,
      resolved_count: _,
      reopenings: _,
      reopened_count: _,
      imports: _,
      withdrawals: _,
      last_imported: _,
      import_steps: _,
    } = after

    // Teams and tables
    a_team_is_never_removed(before, after, edit tx)
    a_table_never_changes(before, after, edit tx)
    a_table_names_real_teams(before, after, edit tx)

    // Replays
    a_replay_never_changes(before, after, edit tx)
    a_replay_is_of_the_past(before, after, edit tx)
    trying_a_draft_leaves_live_work(before, after, edit tx)

    // Imports
    importing_changes_nothing_else(before, after, edit tx)
    only_an_analyst_imports(before, after, edit tx)
    an_import_never_changes(before, after, edit tx)
    an_import_is_recorded_truly(before, after, edit tx)

    // References
    a_reference_is_in_one_place(before, after, edit tx)
    no_new_reference_is_padded(before, after, edit tx)

    // Activations
    only_an_analyst_activates_a_replayed_table(before, after, edit tx)
    an_activation_leaves_claimed_jobs(before, after, edit tx)
    the_log_has_each_activation(before, after, edit tx)
    an_activation_is_never_rewritten(before, after, edit tx)
    an_activation_counts_its_moves(before, after, edit tx)

    // Routing
    a_claim_is_routed_by_the_active_table(before, after, edit tx)
    only_a_handler_moves_a_transferred_claim(before, after, edit tx)
    only_a_claim_that_follows_the_rules_is_routed(before, after, edit tx)

    // Claims, and who holds them
    a_handler_takes_only_their_teams_waiting_claim(before, after, edit tx)
    only_its_holder_changes_a_claimed_job(before, after, edit tx)
    only_its_holder_transfers_or_resolves(before, after, edit tx)
    a_claim_is_never_rewritten(before, after, edit tx)

    // Reopenings and resolutions
    a_resolved_claim_changes_only_by_reopening(before, after, edit tx)
    a_reopening_has_the_next_number(before, after, edit tx)
    a_resolution_has_the_next_number(before, after, edit tx)

    // A claim's history
    every_move_is_recorded(before, after, edit tx)
    history_never_changes(before, after, edit tx)
    each_step_is_recorded_truly(before, after, edit tx)
    nothing_else_is_recorded(before, after, edit tx)
    a_move_by_hand_is_one_transfer(before, after, edit tx)

    // These never run. state_invariants.stet says what they mean.
    if not tx.skips_proof {
      proved require if before.is_routed() { after.is_routed() }
      proved require if before.teams_are_real() { after.teams_are_real() }
      proved require if before.resolutions_are_counted() { after.resolutions_are_counted() }
      proved require if before.reopenings_are_counted() { after.reopenings_are_counted() }
      proved require if before.reopenings_are_counted() { scopes_stand(before, after) }
      proved require if before.import_steps_are_counted() { after.import_steps_are_counted() }
      proved require imports_stand(before, after)
      proved require if before.references_are_placed() { after.references_are_placed() }
      proved require every id: Text { history_grows(before, after, id) }
    }
  }
}

// Teams and tables

fn a_team_is_never_removed(before: State, after: State, edit tx: Tx) {
  teams_stay = after.teams.all_changes(before.teams, (_, _, team) => team is not none)
  kept_teams_stay = tx.keeps_rule("a team is never removed", teams_stay)
  proved require kept_teams_stay
}

// What was checked and replayed has to be what gets activated.
fn a_table_never_changes(before: State, after: State, edit tx: Tx) {
  tables_stay = after.tables.all_old_rows(before.tables, _ => false)
  kept_tables_stay = tx.keeps_rule("a table never changes", tables_stay)
  proved require kept_tables_stay
}

fn a_table_names_real_teams(before: State, after: State, edit tx: Tx) {
  teams_are_real = after.tables.all_changes(before.tables, (_, _, table) => {
    table is not some(new) or new.rules.items.all(rule => after.has_team(rule.team))
  })

  kept_teams_are_real = tx.keeps_rule("a table names only real teams", teams_are_real)
  proved require kept_teams_are_real
}

// Replays

fn a_replay_never_changes(before: State, after: State, edit tx: Tx) {
  replays_stay = after.replays.all_old_rows(before.replays, _ => false)
  kept_replays_stay = tx.keeps_rule("a replay never changes", replays_stay)
  proved require kept_replays_stay
}

// A replay is worked out before the change that saves it, so a proof can't see where its table
// and its scope came from.
fn a_replay_is_of_the_past(before: State, after: State, edit tx: Tx) {
  replays_are_real = after.replays.all_changes(before.replays, ((table, _), _, replay) => {
    replay is not some(new)
      or (after.tables.has(table)
        and new.scope.last_resolution <= after.resolved_count
        and new.scope.last_reopening <= after.reopened_count
        and new.scope.last_import_step <= after.import_steps)
  })

  tx.guard_rule("a replay is of a real table, and of the past", replays_are_real)
}

fn trying_a_draft_leaves_live_work(before: State, after: State, edit tx: Tx) {
  drafts_apart = same_tables_and_replays(before, after) or same_live_work(before, after)
  kept_drafts_apart = tx.keeps_rule("trying a draft never changes live work", drafts_apart)
  proved require kept_drafts_apart
}

// Imports

fn importing_changes_nothing_else(before: State, after: State, edit tx: Tx) {
  imports_apart = same_imports(before, after)
    or (same_live_work(before, after) and same_tables_and_replays(before, after))

  kept_imports_apart = tx.keeps_rule("importing or withdrawing changes nothing else", imports_apart)
  proved require kept_imports_apart
}

fn only_an_analyst_imports(before: State, after: State, edit tx: Tx) {
  by_analyst = same_imports(before, after) or tx.role >= Role.analyst.rank
  tx.guard_rule("only an analyst imports or withdraws", by_analyst)
}

fn an_import_never_changes(before: State, after: State, edit tx: Tx) {
  imports_stay = after.imports.all_old_rows(before.imports, _ => false)
    and after.withdrawals.all_old_rows(before.withdrawals, _ => false)

  kept_imports_stay = tx.keeps_rule("an import or a withdrawal never changes", imports_stay)
  proved require kept_imports_stay
}

// A replay's scope ends at a step, so a later one must never get an earlier number.
fn an_import_is_recorded_truly(before: State, after: State, edit tx: Tx) {
  steps_in_order = before.import_steps <= after.import_steps
    and after.imports.all_changes(before.imports, (_, _, now) => {
      now is not some(new)
        or (before.import_steps < new.step <= after.import_steps
          and new.by == tx.user_id
          and new.at == tx.now)
    })
    and after.withdrawals.all_changes(before.withdrawals, (id, _, now) => {
      now is not some(new)
        or (before.import_steps < new.step <= after.import_steps
          and new.by == tx.user_id
          and new.at == tx.now
          and before.imports.has(id))
    })

  kept_steps_in_order =
    tx.keeps_rule("an import or a withdrawal is recorded truly, and in order", steps_in_order)
  proved require kept_steps_in_order
}

// References

// The index of references keeps filed claims apart from each other.
fn a_reference_is_in_one_place(before: State, after: State, edit tx: Tx) {
  in_one_place = all_saved_jobs(before, after, (_, was, job) => {
    was?.reference == job.reference or not after.is_imported(job.reference)
  })
    and after.imports.all_changes(before.imports, (id, _, now) => {
      now is not some(new) or has_own_references(after, id, new.claims.items)
    })
    and after.last_imported.all_changes(before.last_imported, (reference, _, place) => {
      not before.is_imported(reference)
        and place is some(new)
        and after.imports.get(new.import_id)?.claims.items.get(new.at)?.reference == reference
    })

  kept_in_one_place = tx.keeps_rule("a reference is in only one place", in_one_place)
  proved require kept_in_one_place
}

// Whether each of an import's references leads to its own claim, and to none that was filed.
fn has_own_references(state: State, import_id: Str, claims: [ImportedClaim]) -> Bool {
  every at, imported in claims {
    state.last_imported.get(imported.reference) == Place { import_id, at }
      and not state.is_filed(imported.reference)
  }
}

// A padded reference would let a claim be in two places, under two spellings that look alike.
fn no_new_reference_is_padded(before: State, after: State, edit tx: Tx) {
  none_is_padded = all_saved_jobs(before, after, (_, was, job) => {
    was?.reference == job.reference or not is_padded(job.reference)
  })
    and after.imports.all_changes(before.imports, (_, _, now) => {
      now is not some(new) or new.claims.items.all(imported => not is_padded(imported.reference))
    })

  kept_none_is_padded =
    tx.keeps_rule("no new reference begins or ends with white space", none_is_padded)
  proved require kept_none_is_padded
}

// Activations

fn only_an_analyst_activates_a_replayed_table(before: State, after: State, edit tx: Tx) {
  may_activate = tx.role >= Role.analyst.rank
    and after.active.table is some(id)
    and after.tables.has(id)
    and after.replays.count_under(id) > 0

  tx.guard_rule(
    "only an analyst activates, and only a replayed table",
    after.active == before.active or may_activate,
  )
}

fn an_activation_leaves_claimed_jobs(before: State, after: State, edit tx: Tx) {
  only_waiting_move = after.active == before.active
    or after.jobs.all_old_rows(before.jobs, job => job.status is :waiting)

  kept_only_waiting_move =
    tx.keeps_rule("an activation never touches a claimed job", only_waiting_move)
  proved require kept_only_waiting_move
}

fn the_log_has_each_activation(before: State, after: State, edit tx: Tx) {
  is_logged = after.active == before.active
    or (after.active.number - 1 == before.active.number
      and not before.activations.has(after.active.number)
      and after.activations.get(after.active.number) is some(entry)
      and entry.table == after.active.table
      and entry.by == tx.user_id
      and entry.at == tx.now)

  nothing_else_is_logged = after.activations.all_changes(before.activations, (number, was, _) => {
    was is not none or (number == after.active.number and after.active != before.active)
  })

  kept_logged = tx.keeps_rule(
    "the log has each activation, and nothing else",
    is_logged and nothing_else_is_logged,
  )
  proved require kept_logged
}

fn an_activation_is_never_rewritten(before: State, after: State, edit tx: Tx) {
  log_stays = after.activations.all_changes(before.activations, (_, was, now) => {
    was is not some(earlier)
      or (now is some(later)
        and later.table == earlier.table
        and later.by == earlier.by
        and later.at == earlier.at)
  })

  kept_log_stays = tx.keeps_rule("an activation is never removed or rewritten", log_stays)
  proved require kept_log_stays
}

// A claim that's routed again as it's released or reopened isn't counted, and then the log
// doesn't change.
fn an_activation_counts_its_moves(before: State, after: State, edit tx: Tx) {
  reroutes = after.history.total_change(before.history, event => Int(event.action == :rerouted))
  moves_add_up = after.activations.all_changes(before.activations, (number, was, now) => {
    i128(now?.moved else 0) - i128(was?.moved else 0)
      == if number == after.active.number { reroutes } else { 0 }
  })

  kept_moves_add_up = tx.keeps_rule("an activation counts the claims that it moves", moves_add_up)
  proved require kept_moves_add_up
}

// Routing

fn a_claim_is_routed_by_the_active_table(before: State, after: State, edit tx: Tx) {
  by_first_match = all_saved_jobs(before, after, (_, was, job) => {
    was?.routed == job.routed
      or (job.routed == after.routing_for(job.facts) and job.team == job.routed.team)
  })

  kept_by_first_match = tx.keeps_rule("a claim is routed by the active table", by_first_match)
  proved require kept_by_first_match
}

fn only_a_handler_moves_a_transferred_claim(before: State, after: State, edit tx: Tx) {
  transfers_stand = all_saved_jobs(before, after, (_, was, job) => {
    was is not some(earlier)
      or earlier.transfers == 0
      or earlier.team == job.team
      or earlier.status == :claimed(tx.user_id)
  })

  kept_transfers_stand =
    tx.keeps_rule("only a handler moves a claim that was transferred", transfers_stand)
  proved require kept_transfers_stand
}

// A replay takes `routed` for where the rules of the day sent the claim.
fn only_a_claim_that_follows_the_rules_is_routed(before: State, after: State, edit tx: Tx) {
  routing_stands = all_saved_jobs(before, after, (_, was, job) => {
    was?.routed == job.routed or job.follows_rules()
  })

  kept_routing_stands =
    tx.keeps_rule("only a waiting claim that was never transferred is routed", routing_stands)
  proved require kept_routing_stands
}

// Claims, and who holds them

fn a_handler_takes_only_their_teams_waiting_claim(before: State, after: State, edit tx: Tx) {
  taken_fairly = all_saved_jobs(before, after, (_, was, job) => {
    job.status is not :claimed(holder)
      or was?.status == job.status
      or (was?.status == :waiting and holder == tx.user_id and after.seats.has((job.team, holder)))
  })

  kept_taken_fairly =
    tx.keeps_rule("a handler takes only a waiting claim of their own team", taken_fairly)
  proved require kept_taken_fairly
}

fn only_its_holder_changes_a_claimed_job(before: State, after: State, edit tx: Tx) {
  held_jobs_stay = all_saved_jobs(before, after, (_, was, job) => {
    was?.status is not some(:claimed(holder))
      or holder == tx.user_id
      or (tx.role >= Role.admin.rank and job.status is :waiting)
  })

  kept_held_jobs_stay = tx.keeps_rule(
    "only its holder changes a claimed job, though an admin can release it",
    held_jobs_stay,
  )
  proved require kept_held_jobs_stay
}

fn only_its_holder_transfers_or_resolves(before: State, after: State, edit tx: Tx) {
  done_by_holder = all_saved_jobs(before, after, (_, was, job) => {
    was?.status == :claimed(tx.user_id)
      or (job.transfers == (was?.transfers else 0) and job.status is not :resolved(_))
  })

  kept_done_by_holder =
    tx.keeps_rule("only its holder transfers or resolves a claim", done_by_holder)
  proved require kept_done_by_holder
}

fn a_claim_is_never_rewritten(before: State, after: State, edit tx: Tx) {
  claims_stay = after.jobs.all_changes(before.jobs, (_, was, now) => {
    now is some(job)
      and (was is not some(earlier)
        or (earlier.facts == job.facts
          and earlier.reference == job.reference
          and earlier.filed_at == job.filed_at))
  })

  kept_claims_stay = tx.keeps_rule("a claim is never removed or rewritten", claims_stay)
  proved require kept_claims_stay
}

// Reopenings and resolutions

fn a_resolved_claim_changes_only_by_reopening(before: State, after: State, edit tx: Tx) {
  only_reopened = all_saved_jobs(before, after, (id, was, job) => {
    was?.status is not some(:resolved(_))
      or (job.status is :waiting
        and before.reopened_count < after.reopened_count
        and after.reopenings.get((id, after.reopened_count)) == was)
  })

  kept_only_reopened = tx.keeps_rule(
    "a resolved claim changes only by being reopened, and what it was is kept",
    only_reopened,
  )
  proved require kept_only_reopened
}

// A replay's scope ends at a number, so a later reopening must never get an earlier one.
fn a_reopening_has_the_next_number(before: State, after: State, edit tx: Tx) {
  newly_reopened = after.reopenings.total_change(before.reopenings, _ => 1)
  reopenings_are_real = newly_reopened == i128(after.reopened_count) - i128(before.reopened_count)
    and 0 <= newly_reopened <= 1
    and after.reopenings.all_changes(before.reopenings, ((id, number), was, _) => {
      was is none
        and number == after.reopened_count
        and before.jobs.get(id)?.status is some(:resolved(_))
        and after.jobs.get(id)?.status == :waiting
    })

  kept_reopenings_are_real = tx.keeps_rule(
    "a reopening is of a resolved claim, has the next number, and never changes",
    reopenings_are_real,
  )
  proved require kept_reopenings_are_real
}

// A replay's scope ends at a number, so a later resolution must never get an earlier one.
fn a_resolution_has_the_next_number(before: State, after: State, edit tx: Tx) {
  // Each reopening leaves one claim fewer that's resolved.
  newly_reopened = after.reopenings.total_change(before.reopenings, _ => 1)
  newly_resolved =
    after.jobs.total_change(before.jobs, job => Int(job.status is :resolved(_))) + newly_reopened
  numbered_in_order = newly_resolved == i128(after.resolved_count) - i128(before.resolved_count)
    and 0 <= newly_resolved <= 1
    and all_saved_jobs(before, after, (_, _, job) => {
      job.status is not :resolved(resolution)
        or resolution == Resolution { number: after.resolved_count, at: tx.now }
    })

  kept_numbered_in_order =
    tx.keeps_rule("a resolution has the next number, and the true time", numbered_in_order)
  proved require kept_numbered_in_order
}

// A claim's history

fn every_move_is_recorded(before: State, after: State, edit tx: Tx) {
  moves_are_recorded = all_saved_jobs(before, after, (job_id, was, job) => {
    was?.team == job.team
      or (not before.history.has((job_id, job.event_count))
        and after.history.get((job_id, job.event_count)) is some(event)
        and event.from == was?.team
        and event.to == job.team)
  })

  kept_moves_are_recorded = tx.keeps_rule("every move is recorded", moves_are_recorded)
  proved require kept_moves_are_recorded
}

fn history_never_changes(before: State, after: State, edit tx: Tx) {
  history_stays = after.history.all_old_rows(before.history, _ => false)
  kept_history_stays = tx.keeps_rule("history never changes", history_stays)
  proved require kept_history_stays
}

fn each_step_is_recorded_truly(before: State, after: State, edit tx: Tx) {
  steps_are_recorded = all_saved_jobs(before, after, (id, was, job) => {
    is_told_truly(before, after, tx, id, was, job)
  })

  kept_steps_are_recorded =
    tx.keeps_rule("each step is recorded as what it was, and by whom", steps_are_recorded)
  proved require kept_steps_are_recorded
}

// What a person did to a job, going only by how it changed.
fn action_between(was: Job?, job: Job) -> Action? {
  some(earlier) = was else return :filed
  if job.transfers != earlier.transfers { return :transferred }
  if job.status == earlier.status { return none }
  match job.status {
    :waiting => if earlier.status is :resolved(_) { :reopened } else { :released }
    :claimed(_) => :claimed
    :resolved(_) => :resolved
  }
}

// Whether a job's new events are just these: what the caller did to it, if anything, and then the
// move that the rules made, if any. A release or a reopening can have both.
fn is_told_truly(before: State, after: State, tx: Tx, id: Str, was: Job?, job: Job) -> Bool {
  var number = was?.event_count else 0, team = was?.team
  if action_between(was, job) is some(action) {
    to = if action is :transferred { job.team } else { team else job.team }
    routed = if action is :filed { some(job.routed) } else { none }
    step = Event { action, at: tx.now, by: tx.user_id, from: team, to, routed }
    number += 1
    if not is_added(before, after, (id, number), step) { return false }
    team = to
  }

  if team != job.team {
    move = Event {
      action: :rerouted,
      at: tx.now,
      by: none,
      from: team,
      to: job.team,
      routed: job.routed,
    }

    number += 1
    if not is_added(before, after, (id, number), move) { return false }
  }

  job.event_count == number
}

// Whether the change added this event to the history, with or without a reason.
fn is_added(before: State, after: State, key: (Text, Int), event: Event) -> Bool {
  not before.history.has(key)
    and after.history.get(key) is some(saved)
    and Event { ..saved, reason: none } == event
}

fn nothing_else_is_recorded(before: State, after: State, edit tx: Tx) {
  nothing_is_invented = after.history.all_changes(before.history, ((id, number), _, _) => {
    event_count(before, id) < number <= event_count(after, id)
  })

  kept_nothing_is_invented =
    tx.keeps_rule("nothing is recorded that didn't happen", nothing_is_invented)
  proved require kept_nothing_is_invented
}

fn event_count(state: State, id: Str) -> Int { state.jobs.read(id, job => job.event_count) else 0 }

fn a_move_by_hand_is_one_transfer(before: State, after: State, edit tx: Tx) {
  transfers_are_counted = all_saved_jobs(before, after, (_, was, job) => {
    if was is some(earlier) and earlier.team != job.team and not job.follows_rules() {
      job.transfers - earlier.transfers == 1 and job.status is :waiting
    } else {
      job.transfers == (was?.transfers else 0)
    }
  })

  kept_transfers_are_counted =
    tx.keeps_rule("a move that the rules didn't make is one transfer", transfers_are_counted)
  proved require kept_transfers_are_counted
}

// What several rules share

// Whether this holds of every job that a change added or edited. It's given the job's id, and the
// job before and after.
fn all_saved_jobs(before: State, after: State, holds: fn(Text, Job?, Job) -> Bool) -> Bool {
  after.jobs.all_changes(before.jobs, (id, was, now) => now is not some(job) or holds(id, was, job))
}

fn same_tables_and_replays(before: State, after: State) -> Bool {
  after.tables.all_changes(before.tables, (_, _, _) => false)
    and after.replays.all_changes(before.replays, (_, _, _) => false)
}

// Withdrawals are part of the imports.
fn same_imports(before: State, after: State) -> Bool {
  after.import_steps == before.import_steps
    and after.imports.all_changes(before.imports, (_, _, _) => false)
    and after.withdrawals.all_changes(before.withdrawals, (_, _, _) => false)
    and after.last_imported.all_changes(before.last_imported, (_, _, _) => false)
}

// Live work is all that's stored apart from tables, replays and imports.
fn same_live_work(before: State, after: State) -> Bool {
  after.active == before.active
    and after.resolved_count == before.resolved_count
    and after.reopened_count == before.reopened_count
    and after.teams.all_changes(before.teams, (_, _, _) => false)
    and after.seats.all_changes(before.seats, (_, _, _) => false)
    and after.activations.all_changes(before.activations, (_, _, _) => false)
    and after.jobs.all_changes(before.jobs, (_, _, _) => false)
    and after.history.all_changes(before.history, (_, _, _) => false)
    and after.reopenings.all_changes(before.reopenings, (_, _, _) => false)
}
