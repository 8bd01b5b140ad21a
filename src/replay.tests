import ./routing { codes }

fn past(product: Code, routed_to: Code, resolved_in: Code) -> Past {
  Past { facts: Facts { product, region: "north", amount_cents: 1 }, routed_to, resolved_in }
}

test "each claim is counted by outcome, by team and by rule" {
  rules = [Rule { team: "a", products: codes(["car"]) }, Rule { team: "b", products: codes([]) }]
  var tally = Tally(rules)
  for (product, routed_to, resolved_in, outcome) in [
    ("car", "a", "a", Outcome.still_right),
    ("car", "b", "a", :fixed),
    ("car", "b", "b", :broken),
    ("pet", "a", "b", :still_wrong),
    ("pet", "a", "fallback", :fixed),
  ] {
    expect judge(rules, past(product, routed_to, resolved_in)).outcome == outcome
    tally.add(rules, past(product, routed_to, resolved_in))
  }

  expect tally.replayed == 5
  expect tally.outcomes == Outcomes { still_right: 1, fixed: 2, broken: 1, still_wrong: 1 }
  expect tally.teams.get("a") == Load { before: 3, after: 3, resolved: 2 }
  expect tally.teams.get("b") == Load { before: 2, after: 0, resolved: 2 }
  expect tally.teams.get("fallback") == Load { before: 0, after: 2, resolved: 1 }
  expect tally.rules == [Hits { fired: 3, right: 2 }, Hits {}]
  expect tally.unmatched == Hits { fired: 2, right: 1 }
}
