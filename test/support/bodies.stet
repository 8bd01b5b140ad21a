// What the scripts send: tables, claims and files to import.
import json { Json }

pub data Rule {
  team: Text = "motor",
  products: List<Text>? = none,
  regions: List<Text>? = none,
  min_cents: Int? = none,
  max_cents: Int? = none,
}

data NewTable is Json { name: Text = "a draft", rules: List<Rule> }

pub fn draft_of(take rules: List<Rule>) -> Text { json.encode(NewTable { rules }) }

// The most regions that fit in a table, near enough.
pub const most_regions = 150_000

// A table whose rules all name the same regions.
pub fn draft_with_regions(rules: Int, regions: Int) -> Text {
  rule = Rule { regions: List.filled_by(regions, i => i.to_radix(36, 1)) }
  draft_of(List.filled(rules, rule))
}

data NewClaim is Json { reference: Text, product: Text, region: Text, amount_cents: Int }

pub fn claim_of(
  reference: Str,
  amount_cents: Int,
  product: Str = "car",
  region: Str = "north",
) -> Text {
  json.encode(NewClaim { reference, product, region, amount_cents })
}

pub const csv_header = "reference,product,region,amount_cents,routed_to,resolved_in,resolved_at"
