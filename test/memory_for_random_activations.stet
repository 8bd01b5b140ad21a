// Whatever the backlog, no activation that's accepted stalls or stops the handlers. This draws the
// size of the teams' codes and of the backlog, and activates until there's no room.
import random
import tasks
import ./support/office { Office, Stop }

// This is too little to save a table, but it fills quickly.
const memory = "80M"

// An analyst may wait for each activation to finish, or a script may send a great many at once.
type Pace = one_by_one | all_at_once

fn outlasts_activations(seed: u64, pace: Pace) {
  var full = Office("{seed}", "128M"), rng = random.new(seed)
  width = rng.between(1, 40)
  teams = ["a", "b"].map(letter => letter.repeat(width))
  for team in teams { full.add_team(team) }
  tables = teams.map(team => full.table_for(team))
  waiting = rng.between(10_000, 25_000)
  full.file_backlog(waiting)
  full.restart(:term, memory)

  match pace {
    :one_by_one => {
      var round = 0
      while full.has_activated(tables[round % 2], waiting) { round += 1 }
    }
    :all_at_once => {
      _ = tasks.map_index(200, i => {
        while full.has_accepted("/tables/{tables[i % 2]}/activate")
          and full.has_accepted("/tables/{tables[1 - i % 2]}/activate") {}
      })
    }
  }

  _ = full.finish_rerouting()
  active = teams[tables.find(full.list("activations")[0].table) else panic("one is active")]
  full.work(active)
  for stop in Stop.all {
    full.restart(stop)
    full.work(active)
  }

  full.close()
}

fn main() {
  for seed in 0..4 { outlasts_activations(u64(seed), Pace.all[seed % 2]) }
}
