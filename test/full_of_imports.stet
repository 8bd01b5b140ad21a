// A server that has accepted all the imports that it will is as good after a restart as before.
import ./support/office { Office, Stop }

pub fn survives_restarts(memory: Str, rows: Int) {
  var full = Office("{memory}-{rows}", memory)
  files = full.fill_with_imports(rows)
  if files * rows < 200_000 { panic("too few claims were accepted") }

  for stop in Stop.all {
    full.restart(stop)
    full.work()
  }

  listed = full.list("imports")
  if listed.size != files { panic("an import is missing") }
  for saved in listed {
    if saved.claim_count != rows { panic("an import isn't whole") }
    if not full.has_accepted("/imports/{saved.id}/withdraw") { panic("it wasn't withdrawn") }
  }

  full.close()
}

fn main() {
  for rows in [4_100, 1_100] { survives_restarts("512M", rows) }
}
