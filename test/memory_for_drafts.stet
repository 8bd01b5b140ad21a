// Drafts and replays are kept for good, in the same memory as the claims. However many are
// accepted, they leave room for live work, before and after a restart.
import ./support/bodies { draft_of, draft_with_regions, most_regions, Rule }
import ./support/office { Office, Stop }
import ./support/person { Made }

// Each thing that an analyst can store without changing live work.
type Hoard = drafts | replays

fn live_work_outlasts(hoard: Hoard) {
  var office = Office(hoard.name, "256M")

  // Even a small server has room for the largest draft, and to replay the longest.
  _ = office.analyst.api.post_json<Made>("/tables", draft_with_regions(1, most_regions))
  table = office.analyst.api.post_json<Made>("/tables", draft_with_regions(500, 1)).id
  _ = office.analyst.api.post_json<Made>("/tables/{table}/replays", "\{}")

  match hoard {
    :drafts => office.fill_with_drafts()
    :replays => office.post_until_refused("/tables/{table}/replays", "\{}")
  }

  office.handler.settle_claims("before")
  _ = office.analyst.api.post("/tables/{table}/activate", :json("\{}"))

  office.restart(:kill)
  office.handler.settle_claims("after")

  // With more memory, the analyst can go on.
  office.restart(:kill, "512M")
  next = office.analyst.api.post_json<Made>("/tables", draft_with_regions(1, most_regions)).id
  _ = office.analyst.api.post_json<Made>("/tables/{next}/replays", "\{}")
  office.close()
}

// A server that has accepted all the drafts that it will is as good after a restart as before.
fn survives_restarts(folder: Str, rule_at: fn(Int) -> Rule) {
  var full = Office(folder, "512M"), drafts = 0
  draft = draft_of(List.filled_by(260, i => rule_at(i + 1)))
  while full.has_accepted("/tables", :json(draft)) { drafts += 1 }
  if drafts < 1_000 { panic("too few drafts were accepted") }

  for stop in Stop.all {
    full.restart(stop)
    full.work()
    if full.list("tables").size != drafts { panic("a draft is missing") }
  }

  full.close()
}

fn main() {
  for hoard in Hoard.all { live_work_outlasts(hoard) }
  survives_restarts("codes", n => Rule { products: ["p{n}"], regions: ["north", "south"] })
  survives_restarts("amounts", n => Rule { max_cents: n })
}
