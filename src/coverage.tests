import random
import ./areas { Codes }
import ./routing { Code, codes }

fn dead_in(rules: [Rule]) -> List<(Int, List<Int>)> {
  check(rules).dead_rules(rules).map(dead => (dead.rule, dead.hidden_by))
}

fn everywhere(products: Codes, min_cents: routing.Cents, max_cents: routing.Cents) -> Area {
  Area { products, regions: Frozen.of(Codes.except(Set())), min_cents, max_cents }
}

test "an empty table is one whole gap" {
  expect check([]).gaps == [everywhere(:except(Set()), 0, routing.most_cents)]
}

test "a rule is dead if several above it share its claims, but not if they miss one cent" {
  low = Rule { team: "a", max_cents: 99 }
  motor = Rule { team: "b", products: codes(["motor"]) }
  expect dead_in([low, Rule { team: "a", min_cents: 100 }, motor]) == [(3, [1, 2])]

  one_short = [low, Rule { team: "a", min_cents: 101 }, motor]
  expect dead_in(one_short).is_empty()
  expect check(one_short).examples[2]
    == Facts { product: "motor", region: "other", amount_cents: 100 }
  expect check(one_short).gaps == [everywhere(:except(codes(["motor"])), 100, 100)]
}

test "a rule that matches nothing is dead, and hides nothing" {
  backwards = Rule { team: "a", min_cents: 2, max_cents: 1 }
  nowhere = Rule { team: "a", regions: codes([]) }
  anything = Rule { team: "a" }
  expect dead_in([backwards, nowhere, anything, anything, anything])
    == [(1, []), (2, []), (4, [3]), (5, [3])]
}

test "a check gives up past its size" {
  rules = [Rule { team: "a", min_cents: 5, max_cents: 5 }]
  expect check(rules, max_size: 2).gaps.size == 2
  expect check(rules, max_size: 1) fails TooIntricate {}
}

// A world so small that every claim in it can be tried. Rules never name "z", and their bounds
// never pass 4, so "z" and 5 stand for all the rest.
type Letter = a | b | c
type Bound = Int where 0 <= it <= 4
data SmallRule { products: List<Letter>?, regions: List<Letter>?, low: Bound, high: Bound? }

fn to_codes(letters: [Letter]) -> Set<Code> {
  Set.of(letters.map(letter => Code.of(letter.name) else panic("a letter is a code")))
}

fn SmallRule.to_rule(self) -> Rule {
  Rule {
    team: "a",
    products: @products.map(letters => to_codes(letters)),
    regions: @regions.map(letters => to_codes(letters)),
    min_cents: @low,
    max_cents: @high else routing.most_cents,
  }
}

fn lists(named: Codes, code: Code) -> Bool {
  match named {
    :only(set) => set.has(code)
    :except(set) => not set.has(code)
  }
}

test "the check agrees with routing every claim, and its gaps are neither empty nor overlapping" (
  small: List<SmallRule>,
) {
  rules = small.map(rule => rule.to_rule())
  found = check(rules)
  world: List<Code> = ["a", "b", "c", "z"]
  var fired = Set<Int>(), gaps_met = Set<Int>()
  for product in world {
    for region in world {
      for amount_cents in 0..=5 {
        rule = routing.route(rules, Facts { product, region, amount_cents }).rule
        if rule is some(number) { fired.add(number) }
        var holders = 0
        for at, gap in found.gaps {
          if lists(gap.products, product)
              and lists(gap.regions.value, region)
              and gap.min_cents <= amount_cents <= gap.max_cents {
            holders += 1
            gaps_met.add(at)
          }
        }

        expect holders == if rule is none { 1 } else { 0 }
      }
    }
  }

  expect gaps_met.size == found.gaps.size
  dead = found.dead_rules(rules).map(rule => rule.rule)
  for number in 1..=rules.size { expect dead.has(number) != fired.has(number) }
}

// The check as it was first released: one list of areas, each with its own codes, which all count
// toward the limit. Returns the number of gaps, and the least limit that would have let it finish.
fn first_release(rules: [Rule]) -> (Int, Int) {
  var open: List<PlainArea> = [PlainArea {}], most = 0
  for rule in rules {
    open = open.flat_map(area => area.without(rule))
    most = max(most, open.sum(area => 1 + named(area.products).size + named(area.regions).size))
  }

  (open.size, most)
}

data PlainArea {
  products: Codes = :except(Set()),
  regions: Codes = :except(Set()),
  low: Int = 0,
  high: Int = routing.most_cents,
}

fn named(codes: Codes) -> Set<Code> {
  match codes {
    :only(set) | :except(set) => set
  }
}

// Those of these codes that a condition allows, and the rest.
fn divide(codes: Codes, condition: Set<Code>?) -> (Codes, Codes) {
  some(allowed) = condition else return (codes, :only(Set()))
  match codes {
    :only(set) => (:only(set.intersection(allowed)), :only(set.difference(allowed)))
    :except(set) => (:only(allowed.difference(set)), :except(set.union(allowed)))
  }
}

fn PlainArea.is_empty(self) -> Bool {
  @products == :only(Set()) or @regions == :only(Set()) or @low > @high
}

fn PlainArea.without(self, rule: Rule) -> List<PlainArea> {
  (products, other_products) = divide(@products, rule.products)
  (regions, other_regions) = divide(@regions, rule.regions)
  taken = PlainArea {
    products,
    regions,
    low: max(@low, rule.min_cents),
    high: min(@high, rule.max_cents),
  }

  if taken.is_empty() { return [self] }
  [
    PlainArea { ..self, products: other_products },
    PlainArea { ..self, products, regions: other_regions },
    PlainArea { ..taken, low: @low, high: taken.low - 1 },
    PlainArea { ..taken, low: taken.high + 1, high: @high },
  ].filter(area => not area.is_empty())
}

// A saved table is checked again on each request, and has its `gap_count` stored.
test "a table that the first release accepted is still accepted, and has as many gaps" (
  small: List<SmallRule>,
) {
  rules = small.map(rule => rule.to_rule())
  (gap_count, max_size) = first_release(rules)
  expect check(rules, max_size).gaps.size == gap_count
}

fn code(text: Str) -> Code { Code.of(text) else panic("that's a code") }

type Order = limits_first | postcodes_first | mixed

// Gives each of 100 products a limit for large claims, and shares out the small ones among 12 teams
// of 250 postcodes. A team's idea of small may be above or below a product's limit, or left out.
fn postcode_table(seed: u64, order: Order) -> List<Rule> {
  var rng = random.new(seed)
  limits = List.filled_by(100, i => {
    Rule { team: "large", products: codes([code("p{i}")]), min_cents: rng.below(1_000) }
  })

  shares = List.filled_by(12, k => {
    Rule {
      team: "small",
      regions: Set.of(List.filled_by(250, i => code("r{250 * k + i}"))),
      max_cents: [rng.below(10), rng.below(1_000), routing.most_cents][rng.below(3)],
    }
  })

  var rules = if order is :postcodes_first { shares + limits } else { limits + shares }
  if order is :mixed { rng.shuffle(edit rules) }
  rules
}

test "any table of product limits and postcodes is accepted, and its gaps are right" (
  seed: u64,
  order: Order,
) {
  set_time_limit(5m)
  expect_right_gaps(postcode_table(seed, order), seed)
}

// It's accepted with a catch-all or without, and a drawn claim is in one gap if no rule matches it.
fn expect_right_gaps(rules: [Rule], seed: u64) {
  expect check(rules + [Rule { team: "general" }]).gaps.is_empty()

  gaps = check(rules).gaps
  var rng = random.new(seed)
  for _ in 0..20 {
    (product, region) = (code("p{rng.below(110)}"), code("r{rng.below(3_300)}"))
    amount_cents = rng.below(1_100)
    holders = gaps.count(gap => {
      lists(gap.products, product)
        and lists(gap.regions.value, region)
        and gap.min_cents <= amount_cents <= gap.max_cents
    })

    expect holders
      == Int(routing.route(rules, Facts { product, region, amount_cents }).rule is none)
  }
}

fn postcodes(first: Int, count: Int) -> Set<Code> {
  Set.of(List.filled_by(count, i => code("r{first + i}")))
}

// What the rest of a table does with its 3,000 postcodes.
type Sharing = among_teams | large_claims | both

// Gives each of 100 products a rule for a few of the postcodes, or for all of one team's, which may
// have a limit too. They're below any rule for large claims, and above or among the teams' rules.
fn exceptions_table(seed: u64, sharing: Sharing, is_shuffled: Bool) -> List<Rule> {
  var rng = random.new(seed), rules = List<Rule>()
  (count, has_limits) = ([1, 5, 250][rng.below(3)], rng.chance(0.5))
  for i in 0..100 {
    rules.push(Rule {
      team: "special",
      products: codes([code("p{i}")]),
      regions: postcodes(count * rng.below(3_000 / count), count),
      min_cents: if has_limits { rng.below(1_000) } else { 0 },
    })
  }

  if sharing is not :large_claims {
    for k in 0..12 {
      rules.push(Rule { team: "small", regions: postcodes(250 * k, 250) })
    }
  }

  if is_shuffled { rng.shuffle(edit rules) }
  if sharing is not :among_teams {
    rules.insert(0, Rule { team: "large", regions: postcodes(0, 3_000), min_cents: 500 })
  }

  rules
}

test "any table with exceptions by product and postcode is accepted, and its gaps are right" (
  seed: u64,
  sharing: Sharing,
  is_shuffled: Bool,
) {
  set_time_limit(5m)
  expect_right_gaps(exceptions_table(seed, sharing, is_shuffled), seed)
}

test "a check gives up if its gaps would be too long to write, though they'd fit in memory" {
  regions = Set.of(List.filled_by(3_000, i => code("r{i}".pad_end(40, '-'))))
  limits =
    List.filled_by(240, i => Rule { team: "a", products: codes([code("p{i}")]), min_cents: 9 })
  share = Rule { team: "a", regions }
  expect check(limits[..230] + [share]).gaps.size == 231
  expect check(limits + [share]) fails TooIntricate {}
  expect check(limits + [share, Rule { team: "a" }]).gaps.is_empty()
}
