// Each claim that an activation moves gains an event, so a large backlog takes memory to reroute.
import ./support/office { Office }

const teams: List<Text> = ["motor", "home"]

fn finishes_or_is_refused() {
  var small = Office("small", "128M"), active = "fallback"
  tables = teams.map(team => small.table_for(team))
  small.file_backlog(100_000)
  for round in 0..12 {
    is_accepted = small.has_activated(tables[round % 2], 100_000)
    if is_accepted { active = teams[round % 2] }
    small.work(active, 100)
    if is_accepted { continue }

    if round < 2 { panic("there was room to activate, and to roll back") }
    if not small.has_accepted("/tables/{tables[1 - round % 2]}/activate") {
      panic("the active table was refused")
    }

    small.restart(:term, "512M")
    if not small.has_activated(tables[round % 2], 100_000) { panic("more memory didn't help") }
    break
  }

  small.close()
}

fn rolls_back_with_no_room_for_imports() {
  full = Office("full", "512M")
  tables = teams.map(team => full.table_for(team))
  full.file_backlog(10_000)
  _ = full.fill_with_imports(4_100)
  for round in 0..3 {
    if not full.has_activated(tables[round % 2], 10_000) { panic("an activation was refused") }
  }

  full.close()
}

fn main() {
  finishes_or_is_refused()
  rolls_back_with_no_room_for_imports()
}
