// A claim can be reopened any number of times, and each saved replay still lists it as it was.
import json { Json }
import ./support/bodies { claim_of, draft_of }
import ./support/office { Office }
import ./support/person { Made, Person }

const rounds = 3_000

data Page is Json { items: List<json.RawJson> }

// Replays a table, and returns the path of that replay's list.
fn replay(analyst: Person, table: Str) -> Url {
  saved = analyst.api.post_json<Made>("/tables/{table}/replays", "\{}")
  "/tables/{table}/replays/{saved.id}/claims"
}

fn rows_at(analyst: Person, list: Url) -> Text {
  page = analyst.api.get_json<Page>(list)
  if page.items.size != 1 { panic("the claim isn't listed just once") }
  json.encode(page)
}

fn main() {
  var office = Office()
  (analyst, api) = (office.analyst, office.handler.api)
  table = analyst.api.post_json<Made>("/tables", draft_of([])).id
  id = api.post_json<Made>("/claims", claim_of("C1", 1)).id
  longest = json.object().put("reason", "a".repeat(2_000)).finish()

  var seen = List<(Url, Text)>()
  for round in 0..rounds {
    _ = api.post("/teams/fallback/next", :empty)
    _ = api.post("/claims/{id}/resolve", :empty)
    if round % 500 == 0 {
      list = replay(analyst, table)
      seen.push((list, rows_at(analyst, list)))
    }

    _ = api.post("/claims/{id}/reopen", if round % 2 == 0 { :empty } else { :json(longest) })
  }

  office.restart(:kill)
  for (list, rows) in seen {
    if rows_at(office.analyst, list) != rows { panic("a saved replay changed") }
  }

  office.close()
}
