// The rules that every change to the stored data follows, whichever route or job made it. If one is
// broken, nothing is saved. state.tests breaks each on purpose.
part of state

pub State is saved_state.Stored {
  keeps_members = true

  fn rules(before: State, after: State, edit tx: Tx) {
    // A new table won't compile until it's listed here. Give it a rule, or write `name: _`.
    State {
      teams,
      seats,
      tables,
      replays,
      active,
      activations,
      jobs,
      history,
      resolved_count,
      reopenings,
      reopened_count,
      imports,
      withdrawals,
      last_imported,
      import_steps,
    } = after

    // Teams and tables

    teams_stay = teams.all_changes(before.teams, (_, _, team) => team is not none)
    kept_teams_stay = tx.keeps_rule("a team is never removed", teams_stay)
    proved require kept_teams_stay

    // So what was checked and replayed is what gets activated.
    tables_stay = tables.all_old_rows(before.tables, _ => false)
    kept_tables_stay = tx.keeps_rule("a table never changes", tables_stay)
    proved require kept_tables_stay

    teams_are_real = tables.all_changes(before.tables, (_, _, table) => {
      table is not some(new) or new.rules.items.all(rule => after.has_team(rule.team))
    })

    kept_teams_are_real = tx.keeps_rule("a table names only real teams", teams_are_real)
    proved require kept_teams_are_real

    // Replays

    replays_stay = replays.all_old_rows(before.replays, _ => false)
    kept_replays_stay = tx.keeps_rule("a replay never changes", replays_stay)
    proved require kept_replays_stay

    // A replay is worked out before the change that saves it, so a proof can't see where its table
    // and its scope came from.
    replays_are_real = replays.all_changes(before.replays, ((table, _), _, replay) => {
      replay is not some(new)
        or (tables.has(table)
          and new.scope.last_resolution <= resolved_count
          and new.scope.last_reopening <= reopened_count
          and new.scope.last_import_step <= import_steps)
    })

    tx.guard_rule("a replay is of a real table, and of the past", replays_are_real)

    tries_nothing = tables.all_changes(before.tables, (_, _, _) => false)
      and replays.all_changes(before.replays, (_, _, _) => false)

    leaves_imports = import_steps == before.import_steps
      and imports.all_changes(before.imports, (_, _, _) => false)
      and withdrawals.all_changes(before.withdrawals, (_, _, _) => false)
      and last_imported.all_changes(before.last_imported, (_, _, _) => false)

    // Live work is everything else that's stored.
    leaves_live_work = active == before.active
      and resolved_count == before.resolved_count
      and reopened_count == before.reopened_count
      and teams.all_changes(before.teams, (_, _, _) => false)
      and seats.all_changes(before.seats, (_, _, _) => false)
      and activations.all_changes(before.activations, (_, _, _) => false)
      and jobs.all_changes(before.jobs, (_, _, _) => false)
      and history.all_changes(before.history, (_, _, _) => false)
      and reopenings.all_changes(before.reopenings, (_, _, _) => false)

    kept =
      tx.keeps_rule("trying a draft never changes live work", tries_nothing or leaves_live_work)
    proved require kept

    // Imports

    kept_imports_apart = tx.keeps_rule(
      "importing or withdrawing changes nothing else",
      leaves_imports or (leaves_live_work and tries_nothing),
    )
    proved require kept_imports_apart

    tx.guard_rule(
      "only an analyst imports or withdraws",
      leaves_imports or tx.role >= Role.analyst.rank,
    )

    imports_stay = imports.all_old_rows(before.imports, _ => false)
      and withdrawals.all_old_rows(before.withdrawals, _ => false)

    kept_imports_stay = tx.keeps_rule("an import or a withdrawal never changes", imports_stay)
    proved require kept_imports_stay

    // A replay's scope ends at a step, so a later one must never get an earlier number.
    steps_in_order = before.import_steps <= import_steps
      and imports.all_changes(before.imports, (_, _, now) => {
        now is not some(new)
          or (before.import_steps < new.step <= import_steps
            and new.by == tx.user_id
            and new.at == tx.now)
      })
      and withdrawals.all_changes(before.withdrawals, (id, _, now) => {
        now is not some(new)
          or (before.import_steps < new.step <= import_steps
            and new.by == tx.user_id
            and new.at == tx.now
            and before.imports.has(id))
      })

    kept_steps_in_order =
      tx.keeps_rule("an import or a withdrawal is recorded truly, and in order", steps_in_order)
    proved require kept_steps_in_order

    // The index of references keeps filed claims apart from each other.
    in_one_place = all_saved(before, after, (_, was, job) => {
      was?.reference == job.reference or not after.is_imported(job.reference)
    })
      and imports.all_changes(before.imports, (id, _, now) => {
        now is not some(new) or has_own_references(after, id, new.claims.items)
      })
      and last_imported.all_changes(before.last_imported, (reference, _, place) => {
        not before.is_imported(reference)
          and place is some(new)
          and imports.get(new.import_id)?.claims.items.get(new.at)?.reference == reference
      })

    kept_in_one_place = tx.keeps_rule("a reference is in only one place", in_one_place)
    proved require kept_in_one_place

    // Otherwise a claim could be in two places, under two spellings that look alike.
    none_is_padded = all_saved(before, after, (_, was, job) => {
      was?.reference == job.reference or not is_padded(job.reference)
    })
      and imports.all_changes(before.imports, (_, _, now) => {
        now is not some(new) or new.claims.items.all(imported => not is_padded(imported.reference))
      })

    kept_none_is_padded =
      tx.keeps_rule("no new reference begins or ends with white space", none_is_padded)
    proved require kept_none_is_padded

    // Routing

    may_activate = tx.role >= Role.analyst.rank
      and active.table is some(id)
      and tables.has(id)
      and replays.count_under(id) > 0

    tx.guard_rule(
      "only an analyst activates, and only a replayed table",
      active == before.active or may_activate,
    )

    by_first_match = all_saved(before, after, (_, was, job) => {
      was?.routed == job.routed
        or (job.routed == after.routing_for(job.facts) and job.team == job.routed.team)
    })

    kept_by_first_match = tx.keeps_rule("a claim is routed by the active table", by_first_match)
    proved require kept_by_first_match

    only_waiting_move =
      active == before.active or jobs.all_old_rows(before.jobs, job => job.status is :waiting)

    kept_only_waiting_move =
      tx.keeps_rule("an activation never touches a claimed job", only_waiting_move)
    proved require kept_only_waiting_move

    transfers_stand = all_saved(before, after, (_, was, job) => {
      was is not some(earlier)
        or earlier.transfers == 0
        or earlier.team == job.team
        or earlier.status == :claimed(tx.user_id)
    })

    kept_transfers_stand =
      tx.keeps_rule("only a handler moves a claim that was transferred", transfers_stand)
    proved require kept_transfers_stand

    // The log of activations

    is_logged = active == before.active
      or (active.number - 1 == before.active.number
        and not before.activations.has(active.number)
        and activations.get(active.number) is some(entry)
        and entry.table == active.table
        and entry.by == tx.user_id
        and entry.at == tx.now)

    nothing_else_is_logged = activations.all_changes(before.activations, (number, was, _) => {
      was is not none or (number == active.number and active != before.active)
    })

    kept_logged = tx.keeps_rule(
      "the log has each activation, and nothing else",
      is_logged and nothing_else_is_logged,
    )
    proved require kept_logged

    log_stays = activations.all_changes(before.activations, (_, was, now) => {
      was is not some(earlier)
        or (now is some(later)
          and later.table == earlier.table
          and later.by == earlier.by
          and later.at == earlier.at)
    })

    kept_log_stays = tx.keeps_rule("an activation is never removed or rewritten", log_stays)
    proved require kept_log_stays

    // A claim that's routed again as it's released or reopened isn't counted, and then the log
    // doesn't change.
    reroutes = history.total_change(before.history, event => Int(event.action == :rerouted))
    moves_add_up = activations.all_changes(before.activations, (number, was, now) => {
      i128(now?.moved else 0) - i128(was?.moved else 0)
        == if number == active.number { reroutes } else { 0 }
    })

    kept_moves_add_up = tx.keeps_rule("an activation counts the claims that it moves", moves_add_up)
    proved require kept_moves_add_up

    // Holding a claim

    taken_fairly = all_saved(before, after, (_, was, job) => {
      job.status is not :claimed(holder)
        or was?.status == job.status
        or (was?.status == :waiting and holder == tx.user_id and seats.has((job.team, holder)))
    })

    kept_taken_fairly =
      tx.keeps_rule("a handler takes only a waiting claim of their own team", taken_fairly)
    proved require kept_taken_fairly

    held_jobs_stay = all_saved(before, after, (_, was, job) => {
      was?.status is not some(:claimed(holder))
        or holder == tx.user_id
        or (tx.role >= Role.admin.rank and job.status is :waiting)
    })

    kept_held_jobs_stay = tx.keeps_rule(
      "only its holder changes a claimed job, though an admin can release it",
      held_jobs_stay,
    )
    proved require kept_held_jobs_stay

    done_by_holder = all_saved(before, after, (_, was, job) => {
      was?.status == :claimed(tx.user_id)
        or (job.transfers == (was?.transfers else 0) and job.status is not :resolved(_))
    })

    kept_done_by_holder =
      tx.keeps_rule("only its holder transfers or resolves a claim", done_by_holder)
    proved require kept_done_by_holder

    // The record

    claims_stay = jobs.all_changes(before.jobs, (_, was, now) => {
      now is some(job)
        and (was is not some(earlier)
          or (earlier.facts == job.facts
            and earlier.reference == job.reference
            and earlier.filed_at == job.filed_at))
    })

    kept_claims_stay = tx.keeps_rule("a claim is never removed or rewritten", claims_stay)
    proved require kept_claims_stay

    only_reopened = all_saved(before, after, (id, was, job) => {
      was?.status is not some(:resolved(_))
        or (job.status is :waiting
          and before.reopened_count < reopened_count
          and reopenings.get((id, reopened_count)) == was)
    })

    kept_only_reopened = tx.keeps_rule(
      "a resolved claim changes only by being reopened, and what it was is kept",
      only_reopened,
    )
    proved require kept_only_reopened

    // A replay's scope ends at a number, so a later reopening must never get an earlier one.
    newly_reopened = reopenings.total_change(before.reopenings, _ => 1)
    reopenings_are_real = newly_reopened == i128(reopened_count) - i128(before.reopened_count)
      and 0 <= newly_reopened <= 1
      and reopenings.all_changes(before.reopenings, ((id, number), was, _) => {
        was is none
          and number == reopened_count
          and before.jobs.get(id)?.status is some(:resolved(_))
          and jobs.get(id)?.status == :waiting
      })

    kept_reopenings_are_real = tx.keeps_rule(
      "a reopening is of a resolved claim, has the next number, and never changes",
      reopenings_are_real,
    )
    proved require kept_reopenings_are_real

    // The same goes for a resolution. Each reopening leaves one claim fewer that's resolved.
    newly_resolved =
      jobs.total_change(before.jobs, job => Int(job.status is :resolved(_))) + newly_reopened
    numbered_in_order = newly_resolved == i128(resolved_count) - i128(before.resolved_count)
      and 0 <= newly_resolved <= 1
      and all_saved(before, after, (_, _, job) => {
        job.status is not :resolved(resolution)
          or resolution == Resolution { number: resolved_count, at: tx.now }
      })

    kept_numbered_in_order =
      tx.keeps_rule("a resolution has the next number, and the true time", numbered_in_order)
    proved require kept_numbered_in_order

    moves_are_recorded = all_saved(before, after, (job_id, was, job) => {
      was?.team == job.team
        or (not before.history.has((job_id, job.event_count))
          and history.get((job_id, job.event_count)) is some(event)
          and event.from == was?.team
          and event.to == job.team)
    })

    kept_moves_are_recorded = tx.keeps_rule("every move is recorded", moves_are_recorded)
    proved require kept_moves_are_recorded

    history_stays = history.all_old_rows(before.history, _ => false)
    kept_history_stays = tx.keeps_rule("history never changes", history_stays)
    proved require kept_history_stays

    steps_are_recorded =
      all_saved(before, after, (id, was, job) => { is_told_truly(before, after, tx, id, was, job) })

    kept_steps_are_recorded =
      tx.keeps_rule("each step is recorded as what it was, and by whom", steps_are_recorded)
    proved require kept_steps_are_recorded

    nothing_is_invented = history.all_changes(before.history, ((id, number), _, _) => {
      event_count(before, id) < number <= event_count(after, id)
    })

    kept_nothing_is_invented =
      tx.keeps_rule("nothing is recorded that didn't happen", nothing_is_invented)
    proved require kept_nothing_is_invented

    transfers_are_counted = all_saved(before, after, (_, was, job) => {
      if was is some(earlier) and earlier.team != job.team and not job.follows_rules() {
        job.transfers - earlier.transfers == 1 and job.status is :waiting
      } else {
        job.transfers == (was?.transfers else 0)
      }
    })

    kept_transfers_are_counted =
      tx.keeps_rule("a move that the rules didn't make is one transfer", transfers_are_counted)
    proved require kept_transfers_are_counted

    // A replay takes `routed` for where the rules of the day sent the claim.
    routing_stands = all_saved(before, after, (_, was, job) => {
      was?.routed == job.routed or job.follows_rules()
    })

    kept_routing_stands =
      tx.keeps_rule("only a waiting claim that was never transferred is routed", routing_stands)
    proved require kept_routing_stands

    // These never run. state_invariants.stet says what they mean.
    if not tx.skips_proof {
      proved require if before.is_routed() { after.is_routed() }
      proved require if before.teams_are_real() { after.teams_are_real() }
      proved require if before.resolutions_are_counted() { after.resolutions_are_counted() }
      proved require if before.reopenings_are_counted() { after.reopenings_are_counted() }
      proved require if before.reopenings_are_counted() { scopes_stand(before, after) }
      proved require if before.import_steps_are_counted() { after.import_steps_are_counted() }
      proved require imports_stand(before, after)
      proved require if before.references_are_placed() { after.references_are_placed() }
      proved require every id: Text { history_grows(before, after, id) }
    }
  }
}

// Whether this holds of every job that a change added or edited. It's given the job's id, and the
// job before and after.
fn all_saved(before: State, after: State, holds: fn(Text, Job?, Job) -> Bool) -> Bool {
  after.jobs.all_changes(before.jobs, (id, was, now) => now is not some(job) or holds(id, was, job))
}

// Whether each of an import's references leads to its own claim, and to none that was filed.
fn has_own_references(state: State, import_id: Str, claims: [ImportedClaim]) -> Bool {
  every at, imported in claims {
    state.last_imported.get(imported.reference) == Place { import_id, at }
      and not state.is_filed(imported.reference)
  }
}

fn event_count(state: State, id: Str) -> Int { state.jobs.read(id, job => job.event_count) else 0 }

// What a person did to a job, going only by how it changed.
fn action_between(was: Job?, job: Job) -> Action? {
  some(earlier) = was else return :filed
  if job.transfers != earlier.transfers { return :transferred }
  if job.status == earlier.status { return none }
  match job.status {
    :waiting => if earlier.status is :resolved(_) { :reopened } else { :released }
    :claimed(_) => :claimed
    :resolved(_) => :resolved
  }
}

// Whether a job's new events are just these: what the caller did to it, if anything, and then the
// move that the rules made, if any. A release or a reopening can have both.
fn is_told_truly(before: State, after: State, tx: Tx, id: Str, was: Job?, job: Job) -> Bool {
  var number = was?.event_count else 0, team = was?.team
  if action_between(was, job) is some(action) {
    to = if action is :transferred { job.team } else { team else job.team }
    routed = if action is :filed { some(job.routed) } else { none }
    step = Event { action, at: tx.now, by: tx.user_id, from: team, to, routed }
    number += 1
    if not is_added(before, after, (id, number), step) { return false }
    team = to
  }

  if team != job.team {
    move = Event {
      action: :rerouted,
      at: tx.now,
      by: none,
      from: team,
      to: job.team,
      routed: job.routed,
    }

    number += 1
    if not is_added(before, after, (id, number), move) { return false }
  }

  job.event_count == number
}

// Whether the change added this event to the history, with or without a reason.
fn is_added(before: State, after: State, key: (Text, Int), event: Event) -> Bool {
  not before.history.has(key)
    and after.history.get(key) is some(saved)
    and Event { ..saved, reason: none } == event
}
