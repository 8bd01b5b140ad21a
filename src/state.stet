// The stored data, and the rules that every change to it follows.
import server/saved_state { Tx }
import server/store
import ./routing { Code }

pub type Name = Text where 1 <= it.size <= 200

pub data Team { name: Name }

pub type State { pub teams: store.Table<Text, Team> = store.Table() }
pub State is store.Tables

pub const database = saved_state.Database<State>.new()

// The fallback team has no row.
pub fn State.has_team(self, team: Str) -> Bool { team == routing.fallback or @teams.has(team) }

pub State is saved_state.Stored {
  keeps_members = true

  // This runs after every change, whichever route made it. If a rule is broken, nothing is saved.
  fn rules(before: State, after: State, edit tx: Tx) {
    // A new table won't compile until it's listed here. Give it a rule, or write `name: _`.
    State { teams } = after

    teams_stay = teams.all_changes(before.teams, (_, _, team) => team is not none)
    tx.guard_rule("a team is never removed", teams_stay)
  }
}
