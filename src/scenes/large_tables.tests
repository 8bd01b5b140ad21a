// Tables of 100 products and 3,000 postcodes, which come near the limits of a check.
import json
import server/scenarios { Reply, TestClient }
import ../main { with_server }
import ./helpers { log_in, post_claim, post_table }

with scenarios

// Adds the teams, and posts a table that gives 100 products each a limit for large claims, shares
// out the small ones among 12 teams of 250 postcodes, and ends with this rule.
fn post_postcode_table(admin: TestClient, last_rule: Str) -> Reply {
  for team in List.filled_by(12, k => "t{k}") + ["large", "general"] {
    _ = admin.post("/teams", json.object().put("team", team).put("name", team).finish())
  }

  limits = List.filled_by(100, i => {
    rule = json.object().put("team", "large").put("products", ["p{i + 1}"])
    rule.put("min_cents", (i + 1) * 100_000).finish()
  })

  shares = List.filled_by(12, k => {
    regions = List.filled_by(250, i => "r{250 * k + i}")
    json.object().put("team", "t{k}").put("regions", regions).put("max_cents", 50_000).finish()
  })

  post_table(admin, "[{(limits + shares).join(",")},{last_rule}]")
}

test "a table of product limits and postcodes is accepted, and routes claims" {
  set_time_limit(5m)
  with_server(() => {
    admin = log_in("root")
    table = post_postcode_table(admin, `{"team":"general"}`)
    expect table.status() == 201 and table.int_at("rule_count") == 113
    expect table.int_at("dead_rule_count") == 0 and table.int_at("gap_count") == 0

    for step in ["replays", "activate"] {
      _ = admin.post("/tables/{table.text_at("id")}/{step}", "")
    }

    for (cents, team, rule) in [
      (50_000, "t1", 102),
      (50_001, "general", 113),
      (699_999, "general", 113),
      (700_000, "large", 7),
    ] {
      filed = post_claim(admin, "C{cents}", "p7", cents, "r260")
      expect filed.text_at("team") == team and filed.int_at("routed.rule") == rule
    }
  })
}

type ShownCodes = only(List<Text>) | except(List<Text>)
data ShownGap { products: ShownCodes, regions: ShownCodes, min_cents: Int, max_cents: Int }
data ShownCheck is json.Json { dead_rules: List<json.RawJson>, gaps: List<ShownGap> }

fn ShownCodes.has(self, code: Text) -> Bool {
  match self {
    :only(named) => named.has(code)
    :except(named) => not named.has(code)
  }
}

fn ShownCheck.gaps_with(self, product: Text, region: Text, cents: Int) -> Int {
  @gaps.count(gap => {
    gap.products.has(product)
      and gap.regions.has(region)
      and gap.min_cents <= cents <= gap.max_cents
  })
}

test "without its catch-all, that table's check has its dead rule and its gaps" {
  set_time_limit(5m)
  with_server(() => {
    admin = log_in("root")
    hidden = `{"team":"general","products":["p7"],"regions":["r260"],"max_cents":1000}`
    table = post_postcode_table(admin, hidden)
    expect table.status() == 201

    report = json.decode<ShownCheck>(admin.get("/tables/{table.text_at("id")}/check").body)
    expect json.encode(report.dead_rules) == `[{"rule":113,"hidden_by":[102]}]`
    expect report.gaps.size == table.int_at("gap_count")
    for (region, cents, holders) in [
      ("r260", 50_000, 0),
      ("r260", 50_001, 1),
      ("r260", 699_999, 1),
      ("r260", 700_000, 0),
      ("r3000", 0, 1),
    ] {
      expect report.gaps_with("p7", region, cents) == holders
    }
  })
}

fn postcodes(first: Int, count: Int) -> List<Text> { List.filled_by(count, i => "r{first + i}") }

fn to_specialist(product: Int, regions: [Text]) -> Text {
  json.object()
    .put("team", "special")
    .put("products", ["p{product}"])
    .put("regions", regions)
    .finish()
}

// Each of 100 products has a rule of its own. It's for one team's 250 postcodes, above the 12
// teams' rules, or for five postcodes, below a rule for large claims in all 3,000.
type Exceptions = above_teams | below_large

// Adds the teams, and posts such a table that ends with this rule.
fn post_exceptions(admin: TestClient, shape: Exceptions, last_rule: Str) -> Reply {
  for team in List.filled_by(12, k => "t{k}") + ["special", "large", "general"] {
    _ = admin.post("/teams", json.object().put("team", team).put("name", team).finish())
  }

  rules = match shape {
    :above_teams => List.filled_by(
      100,
      i => to_specialist(i + 1, postcodes(250 * ((i + 1) % 12), 250)),
    )
      + List.filled_by(
        12,
        k => json.object().put("team", "t{k}").put("regions", postcodes(250 * k, 250)).finish(),
      )
    :below_large => {
      large = json.object().put("team", "large").put("regions", postcodes(0, 3_000))
      [large.put("min_cents", 1_000_000).finish()]
        + List.filled_by(100, i => to_specialist(i + 1, postcodes(5 * i, 5)))
    }
  }

  post_table(admin, "[{rules.join(",")},{last_rule}]")
}

test "a table with exceptions by product and postcode is accepted, and routes claims" {
  set_time_limit(5m)
  (shape, routes) = each(
    (
      Exceptions.above_teams,
      [("r1750", 0, "special", 7), ("r260", 0, "t1", 102), ("r3000", 0, "general", 113)],
    ),
    (
      :below_large,
      [
        ("r30", 999_999, "special", 8),
        ("r30", 1_000_000, "large", 1),
        ("r35", 999_999, "general", 102),
      ],
    ),
  )

  with_server(() => {
    admin = log_in("root")
    table = post_exceptions(admin, shape, `{"team":"general"}`)
    expect table.status() == 201
    expect table.int_at("dead_rule_count") == 0 and table.int_at("gap_count") == 0

    for step in ["replays", "activate"] {
      _ = admin.post("/tables/{table.text_at("id")}/{step}", "")
    }

    for at, (region, cents, team, rule) in routes {
      filed = post_claim(admin, "C{at}", "p7", cents, region)
      expect filed.text_at("team") == team and filed.int_at("routed.rule") == rule
    }
  })
}

test "without its catch-all, such a table's check has its dead rule and its gaps" {
  set_time_limit(5m)
  (shape, hidden_in, dead_rules, in_gaps) = each(
    (
      Exceptions.above_teams,
      "r1750",
      `[{"rule":113,"hidden_by":[7,108]}]`,
      [("r3000", 0, 1), ("r2999", 0, 0)],
    ),
    (
      :below_large,
      "r30",
      `[{"rule":102,"hidden_by":[1,8]}]`,
      [("r35", 999_999, 1), ("r35", 1_000_000, 0)],
    ),
  )

  with_server(() => {
    admin = log_in("root")
    table = post_exceptions(admin, shape, to_specialist(7, [hidden_in]))
    expect table.status() == 201

    report = json.decode<ShownCheck>(admin.get("/tables/{table.text_at("id")}/check").body)
    expect json.encode(report.dead_rules) == dead_rules
    expect report.gaps.size == table.int_at("gap_count")
    for (region, cents, holders) in in_gaps {
      expect report.gaps_with("p7", region, cents) == holders
    }
  })
}
