// Routing rules, and where an ordered list of them sends a claim.
import json { Json }

// The name of a team, a product or a region. It has one spelling, so that "Motor" can't slip past a
// rule for "motor".
pub type Code = Text where is_code(it), "must be 1 to 40 of a-z, 0-9, - and _"

fn is_code(text: Str) -> Bool {
  1 <= text.size <= 40 and text.bytes.all(byte => byte is 'a'..='z' | '0'..='9' | '-' | '_')
}

// The team whose queue takes the claims that no rule matches. It always exists.
pub const fallback: Code = "fallback"

// Ten trillion in whole units, which a client that reads JSON numbers as floats still gets exactly.
pub const most_cents = 1_000_000_000_000_000

pub type Cents = Int where 0 <= it <= most_cents

// All that a rule can know about a claim.
pub data Facts is Json { product: Code, region: Code, amount_cents: Cents }

// Both bounds are inclusive. A set that's left out takes any code, and an empty one takes none.
pub data Rule is Json {
  team: Code,
  products: Set<Code>? = none,
  regions: Set<Code>? = none,
  min_cents: Cents = 0,
  max_cents: Cents = most_cents,
}

// What the claims mean by "matches". It's kept apart from `Rule.matches`, which it checks.
pub spec fn applies(rule: Rule, facts: Facts) -> Bool {
  rule.min_cents <= facts.amount_cents <= rule.max_cents
    and (if rule.products is some(products) { products.has(facts.product) })
    and (if rule.regions is some(regions) { regions.has(facts.region) })
}

pub spec fn none_applies(rules: [Rule], facts: Facts) -> Bool {
  every rule in rules { not applies(rule, facts) }
}

// Whether the rule with this number is the first that applies. Rules are numbered from 1.
pub spec fn fires(rules: [Rule], number: Int, facts: Facts) -> Bool {
  1 <= number <= rules.size
    and applies(rules[number - 1], facts)
    and none_applies(rules[..number - 1], facts)
}

fn Rule.matches(self, facts: Facts) -> Bool {
  if facts.amount_cents < @min_cents or facts.amount_cents > @max_cents { return false }
  if @products is some(products) and not products.has(facts.product) { return false }
  if @regions is some(regions) and not regions.has(facts.region) { return false }
  true
}

// `rule` is the number of the rule that fired, or none if the claim fell through them all.
pub data Route { team: Code, rule: Int? }

pub fn route(rules: [Rule], facts: Facts) -> Route {
  claim match result.rule {
    some(number) => fires(rules, number, facts) and result.team == rules[number - 1].team
    none => none_applies(rules, facts) and result.team == "fallback"
  }

  // A claim never lands with a team whose rules are all about other work.
  claim result.team == "fallback"
    or any rule in rules { rule.team == result.team and applies(rule, facts) }

  for at, rule in rules {
    if rule.matches(facts) { return Route { team: rule.team, rule: at + 1 } }
  }

  Route { team: fallback, rule: none }
}
