// Finds a table's gaps and dead rules. It starts with the area of all possible claims and lets each
// rule take its share in turn. A rule that finds nothing to take is dead, and what's left at the
// end is the gaps.
import json { Json }
import ./areas { any_covers, Area }
import ./routing { applies, Facts, fires, none_applies, Rule }

pub data Coverage {
  examples: List<Facts?>,  // For each rule, a claim that fires it, or none if it's dead.
  gaps: List<Area>,
}

// The claims that no rule has taken yet came to more areas and codes than `max_size`.
pub data TooIntricate {}

// This bounds the check's time and memory, and the size of its report.
const usual_max_size = 200_000

pub fn check(rules: [Rule], max_size: Int = usual_max_size) -> Coverage {
  claim if succeeds { result.examples.size == rules.size }
  claim if succeeds {
    every at in 0..rules.size { is_verdict_on(rules, at + 1, result.examples[at]) }
  }

  claim if succeeds {
    every facts: Facts { any_covers(result.gaps, facts) == none_applies(rules, facts) }
  }

  var examples = List<Facts?>(), open: List<Area> = [Area {}]
  for at, rule in rules {
    invariant examples.size == at
    invariant every facts: Facts { any_covers(open, facts) == none_applies(rules[..at], facts) }

    examples.push(take_share(edit open, rule, max_size))
  }

  Coverage { examples, gaps: open }
}

spec fn is_verdict_on(rules: [Rule], number: Int, example: Facts?) -> Bool {
  match example {
    some(facts) => fires(rules, number, facts)
    none => every facts: Facts { not fires(rules, number, facts) }
  }
}

// Takes the claims that the rule matches out of `open`, and returns one of them.
fn take_share(edit open: List<Area>, rule: Rule, max_size: Int) -> Facts? {
  claim if succeeds {
    every facts: Facts {
      any_covers(open, facts) == (any_covers(old open, facts) and not applies(rule, facts))
    }
  }

  claim if succeeds {
    match result {
      some(facts) => any_covers(old open, facts) and applies(rule, facts)
      none => every facts: Facts { not (any_covers(old open, facts) and applies(rule, facts)) }
    }
  }

  var taken: Facts? = none, size = 0
  before = replace(edit open, [])
  for area in take before {
    if area.example(rule) is some(example) {
      if taken is none { taken = example }
      left = area.without(rule)
      size += left.sum(part => part.size())
      open.append(left)
    } else {
      size += area.size()
      open.push(area)
    }

    if size > max_size { fail TooIntricate {} }
  }

  taken
}

pub data DeadRule is Json { rule: Int, hidden_by: List<Int> }

// Whether rule `above` is live, comes before rule `below`, and matches a claim that it matches.
spec fn Coverage.hides(self, rules: [Rule], above: Int, below: Int) -> Bool {
  1 <= above < below <= min(rules.size, @examples.size)
    and @examples[above - 1] is not none
    and any facts: Facts {
      applies(rules[above - 1], facts) and applies(rules[below - 1], facts)
    }
}

// Each is hidden by the live rules above it that match some of the same claims. If there are none,
// its own conditions match nothing.
pub fn Coverage.dead_rules(self, rules: [Rule]) -> List<DeadRule> {
  require @examples.size == rules.size
  claim every number: Int {
    result.any(dead => dead.rule == number)
      == (1 <= number <= rules.size and @examples[number - 1] is none)
  }

  claim every dead in result {
    every number: Int {
      dead.hidden_by.has(number) == @hides(rules, number, dead.rule)
    }
  }

  var dead = List<DeadRule>()
  for at, rule in rules {
    if @examples[at] is not none { continue }
    wanted = areas.matched_by(rule)
    var hidden_by = List<Int>()
    for above in 0..at {
      invariant every number: Int {
        hidden_by.has(number) == (number <= above and @hides(rules, number, at + 1))
      }

      if @examples[above] is not none and wanted.example(rules[above]) is not none {
        hidden_by.push(above + 1)
      }
    }

    dead.push(DeadRule { rule: at + 1, hidden_by })
  }

  dead
}
