// A server that has accepted all the drafts that it will is as good after a restart as before.
import ./support/bodies { draft_of, Rule }
import ./support/office { Office, Stop }

fn survives_restarts(folder: Str, rule_at: fn(Int) -> Rule) {
  var full = Office(folder, "512M"), drafts = 0
  draft = draft_of(List.filled_by(260, i => rule_at(i + 1)))
  while full.has_accepted("/tables", :json(draft)) { drafts += 1 }
  if drafts < 1_000 { panic("too few drafts were accepted") }

  for stop in Stop.all {
    full.restart(stop)
    full.work()
    if full.list("tables").size != drafts { panic("a draft is missing") }
  }

  full.close()
}

fn main() {
  survives_restarts("codes", n => Rule { products: ["p{n}"], regions: ["north", "south"] })
  survives_restarts("amounts", n => Rule { max_cents: n })
}
