// Tables of 100 products and 3,000 postcodes, which come near the limits of a check.
import json
import server/scenarios { Reply, TestClient }
import ../main { with_server }
import ./helpers { log_in, post_claim, post_table, post_team }

with scenarios

// In each, every product has a rule of its own.
type Shape =
  | product_limits          // for its large claims, above 12 teams that share out the small ones
  | exceptions_above_teams  // for one team's 250 postcodes, above the 12 teams' rules
  | exceptions_below_large  // for five postcodes, below a rule for large claims in all 3,000

fn postcodes(first: Int, count: Int) -> List<Text> { List.filled_by(count, i => "r{first + i}") }

fn to_specialist(product: Int, regions: [Text]) -> Text {
  json.object()
    .put("team", "special")
    .put("products", ["p{product}"])
    .put("regions", regions)
    .finish()
}

// A rule for each of the 12 teams, which has 250 postcodes.
fn to_teams(max_cents: Int? = none) -> List<Text> {
  List.filled_by(12, k => {
    rule = json.object().put("team", "t{k}").put("regions", postcodes(250 * k, 250))
    if max_cents is some(most) { rule.put("max_cents", most).finish() } else { rule.finish() }
  })
}

fn rules_of(shape: Shape) -> List<Text> {
  match shape {
    :product_limits => {
      limits = List.filled_by(100, i => {
        rule = json.object().put("team", "large").put("products", ["p{i + 1}"])
        rule.put("min_cents", (i + 1) * 100_000).finish()
      })

      limits + to_teams(max_cents: 50_000)
    }
    :exceptions_above_teams => {
      exceptions =
        List.filled_by(100, i => to_specialist(i + 1, postcodes(250 * ((i + 1) % 12), 250)))
      exceptions + to_teams()
    }
    :exceptions_below_large => {
      large = json.object().put("team", "large").put("regions", postcodes(0, 3_000))
      [large.put("min_cents", 1_000_000).finish()]
        + List.filled_by(100, i => to_specialist(i + 1, postcodes(5 * i, 5)))
    }
  }
}

// Adds the teams, and posts a table of this shape that ends with this rule.
fn post_large_table(admin: TestClient, shape: Shape, last_rule: Str) -> Reply {
  for team in List.filled_by(12, k => "t{k}") + ["special", "large", "general"] {
    _ = post_team(admin, team)
  }

  post_table(admin, "[{rules_of(shape).join(",")},{last_rule}]")
}

test "a table of 100 products and 3,000 postcodes is accepted, and routes claims" {
  set_time_limit(5m)
  shape = each(Shape.all)
  rule_count = if shape is :exceptions_below_large { 102 } else { 113 }

  // The region and amount of a claim for p7, and the team and rule that take it.
  routes: List<(Text, Int, Text, Int)> = match shape {
    :product_limits => [
      ("r260", 50_000, "t1", 102),
      ("r260", 50_001, "general", 113),
      ("r260", 699_999, "general", 113),
      ("r260", 700_000, "large", 7),
    ]
    :exceptions_above_teams => [
      ("r1750", 0, "special", 7),
      ("r260", 0, "t1", 102),
      ("r3000", 0, "general", 113),
    ]
    :exceptions_below_large => [
      ("r30", 999_999, "special", 8),
      ("r30", 1_000_000, "large", 1),
      ("r35", 999_999, "general", 102),
    ]
  }

  with_server(() => {
    admin = log_in("root")
    table = post_large_table(admin, shape, `{"team":"general"}`)
    expect table.status() == 201 and table.int_at("rule_count") == rule_count
    expect table.int_at("dead_rule_count") == 0 and table.int_at("gap_count") == 0

    for step in ["replays", "activate"] {
      _ = admin.post("/tables/{table.text_at("id")}/{step}", "")
    }

    for at, (region, cents, team, rule) in routes {
      filed = post_claim(admin, "C{at}", "p7", cents, region)
      expect filed.text_at("team") == team and filed.int_at("routed.rule") == rule
    }
  })
}

type ShownCodes = only(List<Text>) | except(List<Text>)
data ShownGap { products: ShownCodes, regions: ShownCodes, min_cents: Int, max_cents: Int }
data ShownCheck is json.Json { dead_rules: List<json.RawJson>, gaps: List<ShownGap> }

fn ShownCodes.has(self, code: Text) -> Bool {
  match self {
    :only(named) => named.has(code)
    :except(named) => not named.has(code)
  }
}

fn ShownCheck.gaps_with(self, product: Text, region: Text, cents: Int) -> Int {
  @gaps.count(gap => {
    gap.products.has(product)
      and gap.regions.has(region)
      and gap.min_cents <= cents <= gap.max_cents
  })
}

// `in_gaps` has the region and amount of a claim for p7, and how many gaps hold it.
data Findings { hidden_rule: Text, dead_rules: Text, in_gaps: List<(Text, Int, Int)> }

test "the check of a table of 3,000 postcodes with no catch-all has its dead rule and its gaps" {
  set_time_limit(5m)
  shape = each(Shape.all)
  Findings { hidden_rule, dead_rules, in_gaps } = match shape {
    :product_limits => Findings {
      hidden_rule: `{"team":"general","products":["p7"],"regions":["r260"],"max_cents":1000}`,
      dead_rules: `[{"rule":113,"hidden_by":[102]}]`,
      in_gaps: [
        ("r260", 50_000, 0),
        ("r260", 50_001, 1),
        ("r260", 699_999, 1),
        ("r260", 700_000, 0),
        ("r3000", 0, 1),
      ],
    }
    :exceptions_above_teams => Findings {
      hidden_rule: to_specialist(7, ["r1750"]),
      dead_rules: `[{"rule":113,"hidden_by":[7,108]}]`,
      in_gaps: [("r3000", 0, 1), ("r2999", 0, 0)],
    }
    :exceptions_below_large => Findings {
      hidden_rule: to_specialist(7, ["r30"]),
      dead_rules: `[{"rule":102,"hidden_by":[1,8]}]`,
      in_gaps: [("r35", 999_999, 1), ("r35", 1_000_000, 0)],
    }
  }

  with_server(() => {
    admin = log_in("root")
    table = post_large_table(admin, shape, hidden_rule)
    expect table.status() == 201

    report = json.decode<ShownCheck>(admin.get("/tables/{table.text_at("id")}/check").body)
    expect json.encode(report.dead_rules) == dead_rules
    expect report.gaps.size == table.int_at("gap_count")
    for (region, cents, holders) in in_gaps {
      expect report.gaps_with("p7", region, cents) == holders
    }
  })
}
