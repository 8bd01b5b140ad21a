// Imports at their real size. Only the built server has a memory limit, so this is where they're
// shown to fit, to be quick, and to leave room for live work.
import json { Json }
import tasks
import web
import ./support/bodies { csv_header, draft_of, Rule }
import ./support/office { Office }
import ./support/person { Made, Person }

const most_claims = 50_000
const most_bytes = 8 << 20

// With long references and codes, the most claims come to just under the most bytes.
fn file_of(batch: Str, count: Int = most_claims, is_long: Bool = false) -> Text {
  (reference_size, code_size) = if is_long { (100, 16) } else { (1, 1) }
  var file = "{csv_header}\n"
  for i in 0..count {
    reference = "{batch}-{i}".pad_end(reference_size, '-')
    (product, region) = ("p{i % 20}".pad_end(code_size, '-'), "r{i}".pad_end(code_size, '-'))
    file.add("{reference},{product},{region},1,fallback,fallback,2026-01-01\n")
  }

  file
}

data Problem is Json { line: Int }

// The fields that this script reads, of any reply.
data Reply is Json {
  status: Int = 0,
  id: Text = "",
  error: Text = "",
  claim_count: Int = 0,
  problem_count: Int = 0,
  problems: List<Problem> = [],
  replayed: Int = 0,
  imported: Int = 0,
  items: List<Reply> = [],
}

fn post(person: Person, path: Url, body: web.Body = :empty) -> Reply {
  request = web.Request { method: "POST", body, timeout: 60s }
  :response(response) = person.api.send(path, request) else panic("there was no response")
  Reply { ..json.decode<Reply>(response.body), status: response.status }
}

fn upload(analyst: Person, file: Str) -> Reply {
  post(analyst, "/imports?name=old", :bytes("text/csv", file))
}

fn in_time(call: fn() -> Reply fails json.Error) -> Reply {
  started = Clock.monotonic()
  reply = call()
  if Clock.monotonic() - started > 10s { panic("an import or a replay took too long") }
  reply
}

// The most rules. Each takes the claim's product but not its region, so all of them are tried.
fn slowest_table(is_long: Bool) -> Text {
  size = if is_long { 16 } else { 1 }
  products = List.filled_by(20, i => "p{i}".pad_end(size, '-'))
  draft_of(List.filled_by(500, i => {
    Rule { products, regions: List.filled_by(50, j => "x{i}-{j}".pad_end(size, '-')) }
  }))
}

fn holds_four_files(is_long: Bool) {
  var office = Office("four-{is_long}", "512M")
  for batch in 0..4 {
    file = file_of("{batch}", most_claims, is_long)
    if in_time(() => upload(office.analyst, file)).claim_count != most_claims {
      panic("a file was refused")
    }
  }

  office.restart(:kill)
  table = office.analyst.api.post_json<Made>("/tables", slowest_table(is_long)).id
  report = in_time(() => post(office.analyst, "/tables/{table}/replays"))
  if report.replayed != 200_000 or report.imported != 200_000 { panic("the replay missed claims") }

  if upload(office.analyst, file_of("more", most_claims + 1)).status != 413 {
    panic("too many claims")
  }

  bad = upload(office.analyst, file_of("0", 150, is_long))
  if bad.problem_count != 150 or bad.problems.size != 100 { panic("the problems are miscounted") }

  largest = file_of("largest", 1).pad_end(most_bytes, '\n')
  if upload(office.analyst, largest + "\n").status != 413 { panic("too many bytes") }
  if upload(office.analyst, largest).status != 201 { panic("the largest file was refused") }
  office.close()
}

fn each_of_four_is_refused(analyst: Person) {
  _ = tasks.map_index(4, sender => {
    for batch in 0..100 {
      reply = upload(analyst, file_of("{sender}-{batch}"))
      if reply.status == 507 and reply.error == "no_room" { return }
      if reply.status != 201 { panic("an import failed") }
    }

    panic("imports were never refused")
  })
}

// Files that take the most memory to read, and many more of them at once than memory could hold.
fn flood(analyst: Person) {
  files = [
    file_of("flood", most_claims, is_long: true),
    "{csv_header}\n".pad_end(most_bytes, ','),
    csv_header.pad_end(most_bytes - 2, ',') + "\nH",
  ]

  _ = tasks.map_index(24, i => {
    if upload(analyst, files[i % files.size]).error is not "no_room" | "bad_rows" {
      panic("an import ran out of memory")
    }
  })
}

fn live_work_outlasts_imports() {
  var office = Office("full", "192M")

  _ = tasks.all(
    () => each_of_four_is_refused(office.analyst),
    () => office.handler.settle_claims("during", 500),
  )
  _ = tasks.all(() => flood(office.analyst), () => office.handler.settle_claims("flooded", 500))
  office.handler.settle_claims("after", 500)

  // With less memory, the server has no room for a draft or for the smallest import.
  office.restart(:kill, "128M")
  if upload(office.analyst, file_of("small", 1)).error != "no_room" {
    panic("there should be no room")
  }

  listed = office.analyst.api.get_json<Reply>("/imports").items
  if listed.is_empty() { panic("no import was saved") }
  for saved in listed {
    if saved.claim_count != most_claims { panic("an import isn't whole") }
    if post(office.analyst, "/imports/{saved.id}/withdraw").status != 200 {
      panic("it wasn't withdrawn")
    }
  }

  office.close()
}

fn main() {
  for is_long in [false, true] { holds_four_files(is_long) }
  live_work_outlasts_imports()
}
