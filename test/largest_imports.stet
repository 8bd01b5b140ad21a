// Imports of the most claims and the most bytes fit in memory, and are quick to save and to replay.
import json
import ./support/bodies { draft_of, Rule }
import ./support/office { Office }
import ./support/person { Made }
import ./support/uploads { file_of, most_bytes, most_claims, post, Reply, upload }

fn in_time(call: fn() -> Reply fails json.Error) -> Reply {
  started = Clock.monotonic()
  reply = call()
  if Clock.monotonic() - started > 10s { panic("an import or a replay took too long") }
  reply
}

// The most rules. Each takes the claim's product but not its region, so all of them are tried.
fn slowest_table(is_long: Bool) -> Text {
  size = if is_long { 16 } else { 1 }
  products = List.filled_by(20, i => "p{i}".pad_end(size, '-'))
  draft_of(List.filled_by(500, i => {
    Rule { products, regions: List.filled_by(50, j => "x{i}-{j}".pad_end(size, '-')) }
  }))
}

fn holds_four_files(is_long: Bool) {
  var office = Office("four-{is_long}", "512M")
  for batch in 0..4 {
    file = file_of("{batch}", most_claims, is_long)
    if in_time(() => upload(office.analyst, file)).claim_count != most_claims {
      panic("a file was refused")
    }
  }

  office.restart(:kill)
  table = office.analyst.api.post_json<Made>("/tables", slowest_table(is_long)).id
  report = in_time(() => post(office.analyst, "/tables/{table}/replays"))
  if report.replayed != 200_000 or report.imported != 200_000 { panic("the replay missed claims") }

  if upload(office.analyst, file_of("more", most_claims + 1)).status != 413 {
    panic("too many claims")
  }

  bad = upload(office.analyst, file_of("0", 150, is_long))
  if bad.problem_count != 150 or bad.problems.size != 100 { panic("the problems are miscounted") }

  largest = file_of("largest", 1).pad_end(most_bytes, '\n')
  if upload(office.analyst, largest + "\n").status != 413 { panic("too many bytes") }
  if upload(office.analyst, largest).status != 201 { panic("the largest file was refused") }
  office.close()
}

fn main() {
  for is_long in [false, true] { holds_four_files(is_long) }
}
