// An activation that needs more than the 64 MiB that's kept for live work still finishes, though
// imports take all the room that they can while it reroutes, and the server crashes partway.
import ../test/support/office { Office }

const waiting = 400_000

fn main() {
  var full = Office("data", "640M")
  team = "a".repeat(40)
  full.add_team(team)
  table = full.table_for(team)
  full.file_backlog(waiting)
  if not full.has_accepted("/tables/{table}/activate") { panic("there was room to activate") }

  _ = full.fill_with_imports(20_000)
  full.restart(:kill)
  if full.finish_rerouting() != waiting { panic("the activation missed some claims") }
  full.work(team)
  full.close()
}
