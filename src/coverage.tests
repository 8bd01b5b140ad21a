import ./areas { Codes }
import ./routing { Code, codes }

fn dead_in(rules: [Rule]) -> List<(Int, List<Int>)> {
  check(rules).dead_rules(rules).map(dead => (dead.rule, dead.hidden_by))
}

test "an empty table is one whole gap" { expect check([]).gaps == [Area {}] }

test "a rule is dead if several above it share its claims, but not if they miss one cent" {
  low = Rule { team: "a", max_cents: 99 }
  motor = Rule { team: "b", products: codes(["motor"]) }
  expect dead_in([low, Rule { team: "a", min_cents: 100 }, motor]) == [(3, [1, 2])]

  one_short = [low, Rule { team: "a", min_cents: 101 }, motor]
  expect dead_in(one_short).is_empty()
  expect check(one_short).examples[2]
    == Facts { product: "motor", region: "other", amount_cents: 100 }
  expect check(one_short).gaps
    == [Area { products: :except(codes(["motor"])), min_cents: 100, max_cents: 100 }]
}

test "a rule that matches nothing is dead, and hides nothing" {
  backwards = Rule { team: "a", min_cents: 2, max_cents: 1 }
  nowhere = Rule { team: "a", regions: codes([]) }
  anything = Rule { team: "a" }
  expect dead_in([backwards, nowhere, anything, anything, anything])
    == [(1, []), (2, []), (4, [3]), (5, [3])]
}

test "a check gives up past its size" {
  rules = [Rule { team: "a", min_cents: 5, max_cents: 5 }]
  expect check(rules, max_size: 2).gaps.size == 2
  expect check(rules, max_size: 1) fails TooIntricate {}
}

// A world so small that every claim in it can be tried. Rules never name "z", and their bounds
// never pass 4, so "z" and 5 stand for all the rest.
type Letter = a | b | c
type Bound = Int where 0 <= it <= 4
data SmallRule { products: List<Letter>?, regions: List<Letter>?, low: Bound, high: Bound? }

fn to_codes(letters: [Letter]) -> Set<Code> {
  Set.of(letters.map(letter => Code.of(letter.name) else panic("a letter is a code")))
}

fn SmallRule.to_rule(self) -> Rule {
  Rule {
    team: "a",
    products: @products.map(letters => to_codes(letters)),
    regions: @regions.map(letters => to_codes(letters)),
    min_cents: @low,
    max_cents: @high else routing.most_cents,
  }
}

fn lists(named: Codes, code: Code) -> Bool {
  match named {
    :only(set) => set.has(code)
    :except(set) => not set.has(code)
  }
}

test "the check agrees with routing every claim, and its gaps are neither empty nor overlapping" (
  small: List<SmallRule>,
) {
  rules = small.map(rule => rule.to_rule())
  found = check(rules)
  world: List<Code> = ["a", "b", "c", "z"]
  var fired = Set<Int>(), gaps_met = Set<Int>()
  for product in world {
    for region in world {
      for amount_cents in 0..=5 {
        rule = routing.route(rules, Facts { product, region, amount_cents }).rule
        if rule is some(number) { fired.add(number) }
        var holders = 0
        for at, gap in found.gaps {
          if lists(gap.products, product)
              and lists(gap.regions, region)
              and gap.min_cents <= amount_cents <= gap.max_cents {
            holders += 1
            gaps_met.add(at)
          }
        }

        expect holders == if rule is none { 1 } else { 0 }
      }
    }
  }

  expect gaps_met.size == found.gaps.size
  dead = found.dead_rules(rules).map(rule => rule.rule)
  for number in 1..=rules.size { expect dead.has(number) != fired.has(number) }
}
