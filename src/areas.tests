import ./routing { codes }

test "a rule in the middle of everything leaves four areas" {
  rule = Rule {
    team: "a",
    products: codes(["motor"]),
    regions: codes(["north"]),
    min_cents: 10,
    max_cents: 20,
  }

  (motor, north) = (Codes.only(codes(["motor"])), Codes.only(codes(["north"])))
  expect Area {}.without(rule) == [
    Area { products: :except(codes(["motor"])) },
    Area { products: motor, regions: :except(codes(["north"])) },
    Area { products: motor, regions: north, max_cents: 9 },
    Area { products: motor, regions: north, min_cents: 21 },
  ]
}

test "a rule with no conditions leaves nothing" {
  expect Area {}.without(Rule { team: "a" }).is_empty()
}

test "an example avoids the codes that are left out, even one called other" {
  area = Area { products: :except(codes(["other", "other-2"])), min_cents: 5 }
  expect area.example(Rule { team: "a" })
    == Facts { product: "other-3", region: "other", amount_cents: 5 }
  expect area.example(Rule { team: "a", products: codes(["other"]) }) is none
  expect area.example(Rule { team: "a", max_cents: 4 }) is none
}
