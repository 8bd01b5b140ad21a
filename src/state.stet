// The stored data, and the rules that every change to it follows.
import server/saved_state { Tx }
import server/store
import ./access { Role }
import ./routing { Code, Rule }

pub type Name = Text where 1 <= it.size <= 200

pub data Team { name: Name }

// A routing table. Its rules are Frozen so that routing a claim doesn't copy them.
pub data Table {
  name: Name,
  rules: Frozen<List<Rule>>,
  dead_rule_count: Int,
  gap_count: Int,
  author: Text,
  written_at: Moment,
}

// Activations are numbered from 1. Before the first, there's no table.
pub data Active { number: Int = 0, table: Text? = none }

pub data Activation { table: Text, by: Text, at: Moment }

pub type State {
  pub teams: store.Table<Text, Team> = store.Table(),
  pub tables: store.Table<Text, Table> = store.Table(),
  pub active: Active = Active {},
  pub activations: store.Table<Int, Activation> = store.Table(),
}

pub State is store.Tables

pub const database = saved_state.Database<State>.new()

// The fallback team has no row.
pub fn State.has_team(self, team: Str) -> Bool { team == routing.fallback or @teams.has(team) }

pub State is saved_state.Stored {
  keeps_members = true

  // This runs after every change, whichever route made it. If a rule is broken, nothing is saved.
  fn rules(before: State, after: State, edit tx: Tx) {
    // A new table won't compile until it's listed here. Give it a rule, or write `name: _`.
    State { teams, tables, active, activations: _ } = after

    teams_stay = teams.all_changes(before.teams, (_, _, team) => team is not none)
    tx.guard_rule("a team is never removed", teams_stay)

    // So what was checked and replayed is what gets activated.
    tx.guard_rule("a table never changes", tables.all_old_rows(before.tables, _ => false))

    teams_are_real = tables.all_changes(before.tables, (_, _, table) => {
      if table is some(new) { new.rules.all(rule => after.has_team(rule.team)) } else { true }
    })

    tx.guard_rule("a table names only real teams", teams_are_real)

    may_activate = tx.role >= Role.analyst.rank and active.table is some(id) and tables.has(id)
    tx.guard_rule(
      "only an analyst activates, and only a real table",
      active == before.active or may_activate,
    )
  }
}
