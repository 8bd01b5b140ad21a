// Finds a table's gaps and dead rules. It starts with the area of all possible claims and lets each
// rule take its share in turn. A rule that finds nothing to take is dead, and what's left at the
// end is the gaps.
import json { Json }
import ./areas { any_covers, any_holds, Area, Band, TooIntricate }
import ./routing { applies, Facts, fires, none_applies, Rule }

pub data Coverage {
  examples: List<Facts?>,  // For each rule, a claim that fires it, or none if it's dead.
  gaps: List<Area>,
}

// This bounds the check's time and memory. Lowering it could leave a saved table with no check. It
// allows each of 100 products its own list of 3,000 postcodes.
pub const largest_size = 350_000

// A report spells out the regions that its gaps share, so it has a limit of its own.
const max_gap_bytes = 30_000_000

pub fn check(rules: [Rule], max_size: Int = largest_size) -> Coverage {
  claim if succeeds { result.examples.size == rules.size }
  claim if succeeds {
    every at in 0..rules.size { is_verdict_on(rules, at + 1, result.examples[at]) }
  }

  claim if succeeds {
    every facts: Facts { any_covers(result.gaps, facts) == none_applies(rules, facts) }
  }

  var examples = List<Facts?>(), open: List<Band> = [Band {}]
  for at, rule in rules {
    invariant examples.size == at
    invariant every facts: Facts { any_holds(open, facts) == none_applies(rules[..at], facts) }

    examples.push(take_share(edit open, rule, max_size))
  }

  gaps = areas.areas_in(open)
  var gap_bytes = 0
  for gap in gaps {
    gap_bytes += gap.json_size()
    if gap_bytes > max_gap_bytes { fail TooIntricate {} }
  }

  Coverage { examples, gaps }
}

spec fn is_verdict_on(rules: [Rule], number: Int, example: Facts?) -> Bool {
  match example {
    some(facts) => fires(rules, number, facts)
    none => every facts: Facts { not fires(rules, number, facts) }
  }
}

// Takes the claims that the rule matches out of `open`, and returns one of them.
fn take_share(edit open: List<Band>, rule: Rule, max_size: Int) -> Facts? {
  claim if succeeds {
    every facts: Facts {
      any_holds(open, facts) == (any_holds(old open, facts) and not applies(rule, facts))
    }
  }

  claim if succeeds {
    match result {
      some(facts) => any_holds(old open, facts) and applies(rule, facts)
      none => every facts: Facts { not (any_holds(old open, facts) and applies(rule, facts)) }
    }
  }

  var taken: Facts? = none, size = 0
  before = replace(edit open, [])
  for band in take before {
    if band.example(rule) is some(example) {
      if taken is none { taken = example }
      left = band.without(rule, max_size - size)
      size += left.sum(part => part.size())
      open.append(left)
    } else {
      size += band.size()
      open.push(band)
    }

    if size > max_size { fail TooIntricate {} }
  }

  taken
}

pub data DeadRule is Json { rule: Int, hidden_by: List<Int> }

// Whether rule `above` is live, comes before rule `below`, and matches a claim that it matches.
spec fn Coverage.hides(self, rules: [Rule], above: Int, below: Int) -> Bool {
  1 <= above < below <= min(rules.size, @examples.size)
    and @examples[above - 1] is not none
    and any facts: Facts {
      applies(rules[above - 1], facts) and applies(rules[below - 1], facts)
    }
}

// Each is hidden by the live rules above it that match some of the same claims. If there are none,
// its own conditions match nothing.
pub fn Coverage.dead_rules(self, rules: [Rule]) -> List<DeadRule> {
  require @examples.size == rules.size
  claim every number: Int {
    result.any(dead => dead.rule == number)
      == (1 <= number <= rules.size and @examples[number - 1] is none)
  }

  claim every dead in result {
    every number: Int {
      dead.hidden_by.has(number) == @hides(rules, number, dead.rule)
    }
  }

  var dead = List<DeadRule>()
  for at, rule in rules {
    if @examples[at] is not none { continue }
    wanted = areas.matched_by(rule)
    var hidden_by = List<Int>()
    for above in 0..at {
      invariant every number: Int {
        hidden_by.has(number) == (number <= above and @hides(rules, number, at + 1))
      }

      if @examples[above] is not none and wanted.example(rules[above]) is not none {
        hidden_by.push(above + 1)
      }
    }

    dead.push(DeadRule { rule: at + 1, hidden_by })
  }

  dead
}
