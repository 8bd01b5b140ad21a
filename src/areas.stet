// Sets of possible claims. There's no list of products or regions, so a set of codes either names
// its members or names what it leaves out.
import json { Json }
import ./routing { applies, Cents, Code, Facts, most_cents, Rule }

pub type Codes = only(Set<Code>) | except(Set<Code>)

pub spec fn includes(codes: Codes, code: Code) -> Bool {
  match codes {
    :only(named) => named.has(code)
    :except(named) => not named.has(code)
  }
}

spec fn allows(condition: Set<Code>?, code: Code) -> Bool {
  if condition is some(named) { named.has(code) }
}

fn Codes.is_empty(self) -> Bool { self is :only(named) and named.is_empty() }

fn Codes.named_count(self) -> Size {
  match self {
    :only(named) | :except(named) => named.size
  }
}

fn Codes.within(self, other: Set<Code>) -> Codes {
  claim every code: Code {
    includes(result, code) == (includes(self, code) and other.has(code))
  }

  match self {
    :only(named) => :only(named.intersection(other))
    :except(named) => :only(other.difference(named))
  }
}

fn Codes.without(self, other: Set<Code>) -> Codes {
  claim every code: Code {
    includes(result, code) == (includes(self, code) and not other.has(code))
  }

  match self {
    :only(named) => :only(named.difference(other))
    :except(named) => :except(named.union(other))
  }
}

// Returns one of these codes that a rule's condition allows, if there is one.
fn Codes.example(self, condition: Set<Code>?) -> Code? {
  claim match result {
    some(code) => includes(self, code) and allows(condition, code)
    none => every code: Code { not (includes(self, code) and allows(condition, code)) }
  }

  match self {
    :only(named) => for code in named {
      if condition is not some(allowed) or allowed.has(code) { return code }
    }
    :except(named) => {
      some(allowed) = condition else return code_outside(named)
      for code in allowed {
        if not named.has(code) { return code }
      }
    }
  }

  none
}

fn code_outside(named: Set<Code>) -> Code {
  claim not named.has(result)

  var code: Code = "other", tries = 1
  while named.has(code) {
    tries += 1
    code = Code.of("other-{tries}") else panic("that's a code")
  }

  code
}

// Every claim that has one of these products, one of these regions and an amount in this range.
pub data Area is Json {
  products: Codes = :except(Set()),
  regions: Codes = :except(Set()),
  min_cents: Cents = 0,
  max_cents: Cents = most_cents,
}

pub spec fn covers(area: Area, facts: Facts) -> Bool {
  includes(area.products, facts.product)
    and includes(area.regions, facts.region)
    and area.min_cents <= facts.amount_cents <= area.max_cents
}

pub spec fn any_covers(areas: [Area], facts: Facts) -> Bool {
  any area in areas { covers(area, facts) }
}

pub fn matched_by(rule: Rule) -> Area {
  claim every facts: Facts { covers(result, facts) == applies(rule, facts) }

  var area = Area { min_cents: rule.min_cents, max_cents: rule.max_cents }
  if rule.products is some(products) { area.products = :only(products) }
  if rule.regions is some(regions) { area.regions = :only(regions) }
  area
}

// A measure of the memory that it takes: one for itself, and one for each code that it names.
pub fn Area.size(self) -> Int { 1 + @products.named_count() + @regions.named_count() }

// Returns a claim in this area that the rule matches, if there is one.
pub fn Area.example(self, rule: Rule) -> Facts? {
  claim match result {
    some(facts) => covers(self, facts) and applies(rule, facts)
    none => every facts: Facts { not (covers(self, facts) and applies(rule, facts)) }
  }

  amount_cents = max(@min_cents, rule.min_cents)
  if amount_cents > min(@max_cents, rule.max_cents) { return none }
  product = try @products.example(rule.products)
  region = try @regions.example(rule.regions)
  Facts { product, region, amount_cents }
}

// Returns what's left of an area once a rule has taken some of it, as up to four areas that don't
// overlap. It's cut by product, then by region and then by amount, which is how people read a gap.
pub fn Area.without(self, rule: Rule) -> List<Area> {
  claim every facts: Facts {
    any_covers(result, facts) == (covers(self, facts) and not applies(rule, facts))
  }

  var left = List<Area>(), rest = copy self
  if rule.products is some(products) {
    others = rest.products.without(products)
    if not others.is_empty() { left.push(Area { ..rest, products: others }) }
    rest.products = rest.products.within(products)
  }

  if rule.regions is some(regions) {
    others = rest.regions.without(regions)
    if not others.is_empty() { left.push(Area { ..rest, regions: others }) }
    rest.regions = rest.regions.within(regions)
  }

  if rest.min_cents < rule.min_cents {
    left.push(Area { ..rest, max_cents: min(rest.max_cents, rule.min_cents - 1) })
  }

  if rest.max_cents > rule.max_cents {
    left.push(Area { ..rest, min_cents: max(rest.min_cents, rule.max_cents + 1) })
  }

  left
}
