// However many imports are sent or accepted, they leave room for live work, before and after a
// restart.
import tasks
import ./support/bodies { csv_header }
import ./support/office { Office, Stop }
import ./support/person { Person }
import ./support/uploads { file_of, most_bytes, most_claims, post, Reply, upload }

fn each_of_four_is_refused(analyst: Person) {
  _ = tasks.map_index(4, sender => {
    for batch in 0..100 {
      reply = upload(analyst, file_of("{sender}-{batch}"))
      if reply.status == 507 and reply.error == "no_room" { return }
      if reply.status != 201 { panic("an import failed") }
    }

    panic("imports were never refused")
  })
}

// Files that take the most memory to read, and many more of them at once than memory could hold.
fn flood(analyst: Person) {
  files = [
    file_of("flood", most_claims, is_long: true),
    "{csv_header}\n".pad_end(most_bytes, ','),
    csv_header.pad_end(most_bytes - 2, ',') + "\nH",
  ]

  _ = tasks.map_index(24, i => {
    if upload(analyst, files[i % files.size]).error is not "no_room" | "bad_rows" {
      panic("an import ran out of memory")
    }
  })
}

fn live_work_outlasts_imports() {
  var office = Office("full", "192M")
  _ = tasks.all(
    () => each_of_four_is_refused(office.analyst),
    () => office.handler.settle_claims("during", 500),
  )
  _ = tasks.all(() => flood(office.analyst), () => office.handler.settle_claims("flooded", 500))
  office.handler.settle_claims("after", 500)

  // With less memory, the server has no room for a draft or for the smallest import.
  office.restart(:kill, "128M")
  if upload(office.analyst, file_of("small", 1)).error != "no_room" {
    panic("there should be no room")
  }

  listed = office.analyst.api.get_json<Reply>("/imports").items
  if listed.is_empty() { panic("no import was saved") }
  for saved in listed {
    if saved.claim_count != most_claims { panic("an import isn't whole") }
    if post(office.analyst, "/imports/{saved.id}/withdraw").status != 200 {
      panic("it wasn't withdrawn")
    }
  }

  office.close()
}

// A server that has accepted all the imports that it will is as good after a restart as before.
pub fn survives_restarts(memory: Str, rows: Int) {
  var full = Office("{memory}-{rows}", memory)
  files = full.fill_with_imports(rows)
  if files * rows < 200_000 { panic("too few claims were accepted") }

  for stop in Stop.all {
    full.restart(stop)
    full.work()
  }

  listed = full.list("imports")
  if listed.size != files { panic("an import is missing") }
  for saved in listed {
    if saved.claim_count != rows { panic("an import isn't whole") }
    if not full.has_accepted("/imports/{saved.id}/withdraw") { panic("it wasn't withdrawn") }
  }

  full.close()
}

fn main() {
  live_work_outlasts_imports()
  for rows in [4_100, 1_100] { survives_restarts("512M", rows) }
}
