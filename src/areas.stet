// Sets of possible claims. There's no list of products or regions, so a set of codes either names
// its members or names what it leaves out.
import json { Json }
import ./routing { applies, Cents, Code, Facts, most_cents, Rule }

pub type Codes = only(Set<Code>) | except(Set<Code>)

pub spec fn includes(codes: Codes, code: Code) -> Bool {
  match codes {
    :only(named) => named.has(code)
    :except(named) => not named.has(code)
  }
}

spec fn allows(condition: Set<Code>?, code: Code) -> Bool {
  if condition is some(named) { named.has(code) }
}

fn Codes.is_empty(self) -> Bool { self is :only(named) and named.is_empty() }

fn Codes.named_count(self) -> Size {
  match self {
    :only(named) | :except(named) => named.size
  }
}

fn Codes.json_size(self) -> Int {
  var size = 0
  match self {
    :only(named) | :except(named) => for code in named { size += code.size + `"",`.size }
  }

  size
}

fn Codes.within(self, other: Set<Code>) -> Codes {
  claim every code: Code {
    includes(result, code) == (includes(self, code) and other.has(code))
  }

  match self {
    :only(named) => :only(named.intersection(other))
    :except(named) => :only(other.difference(named))
  }
}

fn Codes.without(self, other: Set<Code>) -> Codes {
  claim every code: Code {
    includes(result, code) == (includes(self, code) and not other.has(code))
  }

  match self {
    :only(named) => :only(named.difference(other))
    :except(named) => :except(named.union(other))
  }
}

// Returns one of these codes that a rule's condition allows, if there is one.
fn Codes.example(self, condition: Set<Code>?) -> Code? {
  claim match result {
    some(code) => includes(self, code) and allows(condition, code)
    none => every code: Code { not (includes(self, code) and allows(condition, code)) }
  }

  match self {
    :only(named) => for code in named {
      if condition is not some(allowed) or allowed.has(code) { return code }
    }
    :except(named) => {
      some(allowed) = condition else return code_outside(named)
      for code in allowed {
        if not named.has(code) { return code }
      }
    }
  }

  none
}

fn code_outside(named: Set<Code>) -> Code {
  claim not named.has(result)

  var code: Code = "other", tries = 1
  while named.has(code) {
    tries += 1
    code = Code.of("other-{tries}") else panic("that's a code")
  }

  code
}

// Every claim that has one of these products, one of these regions and an amount in this range.
pub data Area is Json {
  products: Codes,
  regions: Frozen<Codes>,
  min_cents: Cents,
  max_cents: Cents,
}

spec fn covers(area: Area, facts: Facts) -> Bool {
  includes(area.products, facts.product)
    and includes(area.regions.value, facts.region)
    and area.min_cents <= facts.amount_cents <= area.max_cents
}

pub spec fn any_covers(areas: [Area], facts: Facts) -> Bool {
  any area in areas { covers(area, facts) }
}

// The most bytes that its JSON takes, of which the names and amounts are up to 120.
pub fn Area.json_size(self) -> Int { 120 + @products.json_size() + @regions.value.json_size() }

// An area, apart from its regions.
pub data Block {
  products: Codes = :except(Set()),
  min_cents: Cents = 0,
  max_cents: Cents = most_cents,
}

spec fn fits(block: Block, product: Code, cents: Int) -> Bool {
  includes(block.products, product) and block.min_cents <= cents <= block.max_cents
}

spec fn any_fits(blocks: [Block], product: Code, cents: Int) -> Bool {
  any block in blocks { fits(block, product, cents) }
}

spec fn wants(rule: Rule, product: Code, cents: Int) -> Bool {
  allows(rule.products, product) and rule.min_cents <= cents <= rule.max_cents
}

fn Block.size(self) -> Int { 1 + @products.named_count() }

// Returns a product and an amount in this block that the rule allows, if there are any.
fn Block.example(self, rule: Rule) -> (Code, Cents)? {
  claim match result {
    some((product, cents)) => fits(self, product, cents) and wants(rule, product, cents)
    none => every product: Code {
      every cents: Int {
        not (fits(self, product, cents) and wants(rule, product, cents))
      }
    }
  }

  cents = max(@min_cents, rule.min_cents)
  if cents > min(@max_cents, rule.max_cents) { return none }
  (try @products.example(rule.products), cents)
}

// Areas that have the same regions. Those may be thousands of postcodes, so they're kept just once.
pub data Band { regions: Codes = :except(Set()), blocks: List<Block> = [Block {}] }

spec fn holds(band: Band, facts: Facts) -> Bool {
  includes(band.regions, facts.region) and any_fits(band.blocks, facts.product, facts.amount_cents)
}

pub spec fn any_holds(bands: [Band], facts: Facts) -> Bool {
  any band in bands { holds(band, facts) }
}

pub fn matched_by(rule: Rule) -> Band {
  claim every facts: Facts { holds(result, facts) == applies(rule, facts) }

  var block = Block { min_cents: rule.min_cents, max_cents: rule.max_cents }
  if rule.products is some(products) { block.products = :only(products) }
  var band = Band { blocks: [block] }
  if rule.regions is some(regions) { band.regions = :only(regions) }
  band
}

// A measure of the memory that it takes: one for each area, and one for each code that it keeps.
pub fn Band.size(self) -> Int { @regions.named_count() + @blocks.sum(block => block.size()) }

// Returns a claim in this band that the rule matches, if there is one.
pub fn Band.example(self, rule: Rule) -> Facts? {
  claim match result {
    some(facts) => holds(self, facts) and applies(rule, facts)
    none => every facts: Facts { not (holds(self, facts) and applies(rule, facts)) }
  }

  for block in @blocks {
    if block.example(rule) is some((product, amount_cents)) {
      return Facts { product, region: try @regions.example(rule.regions), amount_cents }
    }
  }

  none
}

// The claims that no rule has taken need more areas and codes to describe than is allowed.
pub data TooIntricate {}

// What a rule leaves of some blocks, by the regions that it's left in.
data Remains {
  everywhere: List<Block> = [],
  outside: List<Block> = [],  // in the regions that the rule leaves out
  inside: List<Block> = [],   // in the rule's own regions
}

// Each block may get its own copy of the rule's products, so this gives up past `max_size`.
//
// `has_outside` is whether the band has any regions that the rule leaves out. If it has none,
// `outside` stays empty, since its blocks would hold no claim but still count toward `max_size`.
fn cut(take blocks: List<Block>, rule: Rule, has_outside: Bool, max_size: Int) -> Remains {
  claim if succeeds { result.is_left_of(old blocks, rule, has_outside) }

  var left = Remains {}, size = 0
  for at, block in take blocks {
    invariant left.is_left_of((old blocks)[..at], rule, has_outside)

    if block.example(rule) is none {
      left.everywhere.push(block)
      continue
    }

    var rest = block
    if rule.products is some(products) {
      others = Block { ..rest, products: rest.products.without(products) }
      if not others.products.is_empty() { size += keep(edit left.everywhere, others) }
      rest.products = rest.products.within(products)
    }

    if rest.min_cents < rule.min_cents {
      size += keep(edit left.inside, Block { ..rest, max_cents: rule.min_cents - 1 })
    }

    if rest.max_cents > rule.max_cents {
      size += keep(edit left.inside, Block { ..rest, min_cents: rule.max_cents + 1 })
    }

    if has_outside { size += keep(edit left.outside, rest) }
    if size > max_size { fail TooIntricate {} }
  }

  left
}

// Adds a block, and returns its size.
fn keep(edit blocks: List<Block>, take block: Block) -> Int {
  size = block.size()
  blocks.push(block)
  size
}

spec fn Remains.is_left_of(self, blocks: [Block], rule: Rule, has_outside: Bool) -> Bool {
  every product: Code {
    every cents: Int {
      had = any_fits(blocks, product, cents)
      stays = any_fits(@everywhere, product, cents)
      (stays or any_fits(@inside, product, cents)) == (had and not wants(rule, product, cents))
        and (if has_outside { (stays or any_fits(@outside, product, cents)) == had })
    }
  }
}

// Returns what's left of a band once a rule has taken some of it. Each area leaves up to four that
// don't overlap. It's cut by product, then by region and then by amount, which is how people read a
// gap. Saved tables have their `gap_count`, which another way of cutting would make wrong.
pub fn Band.without(take self, rule: Rule, max_size: Int) -> List<Band> {
  claim if succeeds {
    every facts: Facts {
      any_holds(result, facts) == (holds(old self, facts) and not applies(rule, facts))
    }
  }

  Band { regions, blocks } = take self
  var left = List<Band>()
  if rule.regions is some(named) {
    others = regions.without(named)
    if not others.is_empty() {
      Remains { everywhere, outside, inside } = take cut(blocks, rule, true, max_size)
      own = regions.within(named)
      add_band(edit left, regions, everywhere)
      add_band(edit left, others, outside)
      add_band(edit left, own, inside)
      return left
    }
  }

  // The rule has all of the band's regions, so what's left goes on sharing them.
  Remains { everywhere, inside, .. } = take cut(blocks, rule, false, max_size)
  add_band(edit left, regions, everywhere + inside)
  left
}

fn add_band(edit bands: List<Band>, take regions: Codes, take blocks: List<Block>) {
  if not blocks.is_empty() { bands.push(Band { regions, blocks }) }
}

// Lists the areas in these bands. Those of a band still share its regions.
pub fn areas_in(take bands: List<Band>) -> List<Area> {
  claim every facts: Facts { any_covers(result, facts) == any_holds(old bands, facts) }

  var areas = List<Area>()
  for band in take bands {
    regions = Frozen.of(take band.regions)
    for block in take band.blocks {
      Block { products, min_cents, max_cents } = take block
      areas.push(Area { products, regions, min_cents, max_cents })
    }
  }

  areas
}
