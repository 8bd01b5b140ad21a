// Checks of the largest tables fit in memory, and leave room for live work even when many are asked
// for at once.
import tasks
import web
import ./support/bodies { draft_of, draft_with_regions, most_regions, Rule }
import ./support/office { Office }
import ./support/person { Made, Person }

// Gives each product a limit for large claims, and shares out the small ones by postcode.
fn postcode_table(products: Int, teams: Int, postcodes: Int, code_size: Int) -> Text {
  limits = List.filled_by(products, i => {
    Rule { products: ["p{i}".pad_end(code_size, '-')], min_cents: (i + 1) * 100_000 }
  })

  shares = List.filled_by(teams, k => {
    regions = List.filled_by(postcodes, i => "r{k}-{i}".pad_end(code_size, '-'))
    Rule { regions, max_cents: 50_000 }
  })

  draft_of(limits + shares)
}

// Gives each of 100 products a rule for one team's postcodes, above the 12 teams' rules.
fn exceptions_above_teams(code_size: Int) -> Text {
  groups = List.filled_by(12, k => postcodes(250 * k, 250, code_size))
  exceptions = List.filled_by(100, i => Rule { products: ["p{i}"], regions: groups[i % 12] })
  draft_of(exceptions + groups.map(regions => Rule { regions }))
}

// Gives each a rule for five postcodes, below a rule for large claims in all 3,000.
fn exceptions_below_large(code_size: Int) -> Text {
  large: List<Rule> = [Rule { regions: postcodes(0, 3_000, code_size), min_cents: 1_000_000 }]
  exceptions =
    List.filled_by(100, i => Rule { products: ["p{i}"], regions: postcodes(5 * i, 5, code_size) })
  draft_of(large + exceptions)
}

fn postcodes(first: Int, count: Int, code_size: Int) -> List<Text> {
  List.filled_by(count, i => "r{first + i}".pad_end(code_size, '-'))
}

const get_report = web.Request { max_body: 32 << 20 }

fn save_and_check(analyst: Person, body: Str) -> Text {
  started = Clock.monotonic()
  table = analyst.api.post_json<Made>("/tables", body).id
  _ = analyst.api.request("/tables/{table}/check", get_report)
  if Clock.monotonic() - started > 10s { panic("saving and checking took too long") }
  table
}

// Saves and checks a table from many tasks at once. Any may be turned away, but none may crash.
fn try_at_once(analyst: Person, table: Str, body: Str) {
  post = web.Request { method: "POST", body: :json(body) }
  _ = tasks.map_index(48, i => {
    for _ in 0..2 {
      reply = if i % 2 == 0 {
        analyst.api.send("/tables/{table}/check", get_report)
      } else {
        analyst.api.send("/tables", post)
      }

      if reply.status() is not some(200 | 201 | 503 | 507) { panic("a check ran out of memory") }
    }
  })
}

fn live_work_outlasts_checks() {
  office = Office("checks", "512M")

  // An ordinary table, and those with the longest report, the most areas and the most codes.
  bodies = [
    postcode_table(100, 12, 250, code_size: 1),
    postcode_table(100, 12, 250, code_size: 40),
    postcode_table(250, 250, 1, code_size: 20),
    draft_with_regions(1, most_regions),
    exceptions_above_teams(code_size: 34),
    exceptions_below_large(code_size: 40),
  ]

  tables = bodies.map(body => save_and_check(office.analyst, body))

  // These clients ask for the longest report, and never read it.
  var stalled =
    List.filled_by(4, _ => office.analyst.api.open("/tables/{tables[1]}/check", get_report))
  office.fill_with_drafts()
  for at, table in tables {
    _ = tasks.all(
      () => try_at_once(office.analyst, table, bodies[at]),
      () => office.handler.settle_claims("during-{at}", count: 500),
    )
  }

  stalled.clear()

  // A server that has no room for another draft can still check the ordinary one.
  _ = office.analyst.api.request("/tables/{tables[0]}/check", get_report)
  office.close()
}

// A saved table never turns too intricate, and an ordinary one needs less room than the largest.
fn checks_fit_a_small_server() {
  var office = Office("small", "512M")
  ordinary = save_and_check(office.analyst, postcode_table(100, 12, 250, code_size: 1))
  largest = save_and_check(office.analyst, exceptions_below_large(code_size: 40))

  office.restart(:kill, "96M")
  if office.analyst.api.send("/tables/{largest}/check", get_report).status() != 507 {
    panic("there should be no room")
  }

  _ = office.analyst.api.request("/tables/{ordinary}/check", get_report)
  office.close()
}

fn main() {
  live_work_outlasts_checks()
  checks_fit_a_small_server()
}
