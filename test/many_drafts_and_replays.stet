// Drafts and replays are never removed, so a server that has run for years, or whose analyst has a
// script, has a great many. That mustn't stop the next table from being switched on.
import tasks
import ./support/bodies { draft_of }
import ./support/office { Office }
import ./support/person { Made, Person }

fn post_many(analyst: Person, path: Url, body: Str, count: Int) {
  _ = tasks.map_index(50, first => {
    for _ in first..count by 50 { _ = analyst.api.post(path, :json(body)) }
  })
}

fn draft(analyst: Person) -> Text { analyst.api.post_json<Made>("/tables", draft_of([])).id }

fn main() {
  office = Office()
  analyst = office.analyst
  post_many(analyst, "/tables/{draft(analyst)}/replays", "\{}", 100_000)
  post_many(analyst, "/tables", draft_of([]), 10_000)

  table = draft(analyst)
  _ = analyst.api.post("/tables/{table}/replays", :json("\{}"))
  _ = analyst.api.post("/tables/{table}/activate", :json("\{}"))
  office.close()
}
