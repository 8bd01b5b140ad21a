import ./routing { codes }

test "a rule in the middle of everything leaves four areas" {
  rule = Rule {
    team: "a",
    products: codes(["motor"]),
    regions: codes(["north"]),
    min_cents: 10,
    max_cents: 20,
  }

  (motor, north) = (Codes.only(codes(["motor"])), Codes.only(codes(["north"])))
  expect Band {}.without(rule, max_size: 10) == [
    Band { blocks: [Block { products: :except(codes(["motor"])) }] },
    Band { regions: :except(codes(["north"])), blocks: [Block { products: motor }] },
    Band {
      regions: north,
      blocks: [Block { products: motor, max_cents: 9 }, Block { products: motor, min_cents: 21 }],
    },
  ]

  expect Band {}.without(rule, max_size: 7) fails TooIntricate {}
}

test "a rule with no conditions leaves nothing" {
  expect Band {}.without(Rule { team: "a" }, max_size: 0).is_empty()
}

test "an example avoids the codes that are left out, even one called other" {
  band = Band { blocks: [Block { products: :except(codes(["other", "other-2"])), min_cents: 5 }] }
  expect band.example(Rule { team: "a" })
    == Facts { product: "other-3", region: "other", amount_cents: 5 }
  expect band.example(Rule { team: "a", products: codes(["other"]) }) is none
  expect band.example(Rule { team: "a", max_cents: 4 }) is none
}

test "an area's JSON is never longer than its measure" (
  products: List<u8>,
  regions: List<u8>,
  min_cents: Cents,
) {
  area = Area {
    products: :except(codes_for(products)),
    regions: Frozen.of(Codes.except(codes_for(regions))),
    min_cents,
    max_cents: most_cents,
  }

  expect json.encode(area).size < area.json_size()
}

fn codes_for(numbers: [u8]) -> Set<Code> {
  Set.of(numbers.map(number => Code.of("{number}") else panic("a number is a code")))
}
