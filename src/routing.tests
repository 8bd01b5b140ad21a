test is_code {
  "motor-2_b"    => true
  "a".repeat(40) => true
  "a".repeat(41) => false
  ""             => false
  "Motor"        => false
  "a/b"          => false
}

pub fn codes(names: [Code]) -> Set<Code> { Set.of(names) }

fn route_of(product: Code, region: Code, amount_cents: Cents) -> (Text, Int?) {
  rules = [
    Rule { team: "large", min_cents: 1000 },
    Rule { team: "nobody", products: Set<Code>() },
    Rule {
      team: "north",
      products: codes(["motor", "home"]),
      regions: codes(["north"]),
      min_cents: 10,
    },
    Rule { team: "motor", products: codes(["motor"]), max_cents: 500 },
  ]

  found = route(rules, Facts { product, region, amount_cents })
  (found.team, found.rule)
}

test route_of {
  "motor", "north", 1000     => ("large", 1)
  "pet", "south", most_cents => ("large", 1)
  "motor", "north", 999      => ("north", 3)
  "home", "north", 10        => ("north", 3)
  "motor", "north", 9        => ("motor", 4)
  "motor", "south", 500      => ("motor", 4)
  "motor", "south", 501      => ("fallback", none)
  "home", "north", 0         => ("fallback", none)
}

test "with no rules, every claim falls back" (facts: Facts) {
  expect route([], facts) == Route { team: "fallback", rule: none }
}
