// Drafts and replays are kept for good, in the same memory as the claims. Only the built server has
// a memory limit, so this is where they're shown to leave room for live work.
import exec
import json { Json }
import web
import ./support/built { log_in, Made, Person, start }

data Rule is Json { team: Text = "fallback", regions: List<Text> }
data NewTable is Json { name: Text = "a draft", rules: List<Rule> }
data NewClaim is Json { reference: Text, product: Text, region: Text, amount_cents: Int }

fn draft_naming(regions: Int) -> Text {
  rule = Rule { regions: List.filled_by(regions, i => i.to_radix(36, 1)) }
  json.encode(NewTable { rules: [rule] })
}

// Sends this until it's refused.
fn repeat(analyst: Person, path: Url, body: Str) {
  request = web.Request { method: "POST", body: :json(body) }
  while analyst.api.send(path, request).status() == 201 {}
}

fn settle(handler: Person, reference: Str) {
  new = NewClaim { reference, product: "car", region: "north", amount_cents: 5 }
  _ = handler.api.post_json<Made>("/claims", json.encode(new))
  taken = handler.api.post_json<Made>("/teams/fallback/next", "\{}")
  _ = handler.api.post_json<Made>("/claims/{taken.id}/resolve", "\{}")
}

fn main() {
  server = start(memory: "256M")
  admin = log_in("root")
  (analyst, handler) = (admin.hire("ada", "analyst"), admin.hire("ann", "handler"))
  _ = admin.api.request("/teams/fallback/members/{handler.id}", web.Request { method: "PUT" })
  for regions in [150_000, 10_000, 500] { repeat(analyst, "/tables", draft_naming(regions)) }
  for i in 0..1_000 { settle(handler, "C{i}") }
  _ = exec.stop(server, :kill, 0s)
}
