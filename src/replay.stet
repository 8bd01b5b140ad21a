// Counts what a routing table would have done with claims that have been resolved. A team is
// "right" for a claim if the claim was finally resolved there.
import json { Json }
import server/store
import ./routing { Code, Facts, Route, Rule }

// `routed_to` is where the rules of the day sent it, before any transfer.
pub data Past { facts: Facts, routed_to: Code, resolved_in: Code }

// How the table on trial compares with what happened.
pub type Outcome = still_right | fixed | broken | still_wrong

table compare(was_right: Bool, would_be_right: Bool) -> Outcome {
  true  | true  => :still_right
  false | true  => :fixed
  true  | false => :broken
  false | false => :still_wrong
}

pub data Verdict { route: Route, outcome: Outcome }

pub fn judge(rules: [Rule], past: Past) -> Verdict {
  claim result.route == routing.route(rules, past.facts)
  claim (result.outcome is :still_right | :fixed) == (result.route.team == past.resolved_in)
  claim (result.outcome is :still_right | :broken) == (past.routed_to == past.resolved_in)
  claim counts_toward(:outcome(result.outcome), rules, past)
  claim counts_toward(:after(result.route.team), rules, past)
  claim counts_toward(:fired(result.route.rule), rules, past)

  route = routing.route(rules, past.facts)
  Verdict {
    route,
    outcome: compare(past.routed_to == past.resolved_in, route.team == past.resolved_in),
  }
}

pub data Outcomes is Json {
  still_right: Int = 0,
  fixed: Int = 0,
  broken: Int = 0,
  still_wrong: Int = 0,
}

// How many of the claims a team was sent, would have been sent, and resolved.
pub data Load { before: Int = 0, after: Int = 0, resolved: Int = 0 }

// How many claims a rule would have taken, and how many of those it would have sent to the right
// team.
pub data Hits is Json { fired: Int = 0, right: Int = 0 }

pub type Tally {
  pub readonly replayed: Int = 0,
  pub readonly outcomes: Outcomes = Outcomes {},
  pub readonly teams: Map<Code, Load> = Map(),
  pub readonly rules: List<Hits>,
  pub readonly unmatched: Hits = Hits {},
}
  claim @replayed
    == @outcomes.still_right + @outcomes.fixed + @outcomes.broken + @outcomes.still_wrong
  claim @replayed == @teams.values().sum(load => load.before)
  claim @replayed == @teams.values().sum(load => load.after)
  claim @replayed == @teams.values().sum(load => load.resolved)
  claim @replayed == @rules.sum(hits => hits.fired) + @unmatched.fired

pub Tally is store.Row

// One of a replay's counts. The last two have a rule's number, or none for the unmatched claims.
pub type Figure =
  | replayed
  | outcome(Outcome)
  | before(Code)
  | after(Code)
  | resolved(Code)
  | fired(Int?)
  | right(Int?)

// What each count means. It calls neither `judge` nor `routing.route`, which it checks.
pub spec fn counts_toward(figure: Figure, rules: [Rule], past: Past) -> Bool {
  first = rules.find_where(rule => routing.applies(rule, past.facts))
  number = if first is some(at) { some(at + 1) } else { none }
  goes_to = if first is some(at) { rules[at].team } else { routing.fallback }
  was_right = past.routed_to == past.resolved_in
  is_right = goes_to == past.resolved_in
  match figure {
    :replayed => true
    :outcome(:still_right) => was_right and is_right
    :outcome(:fixed) => not was_right and is_right
    :outcome(:broken) => was_right and not is_right
    :outcome(:still_wrong) => not was_right and not is_right
    :before(team) => past.routed_to == team
    :after(team) => goes_to == team
    :resolved(team) => past.resolved_in == team
    :fired(rule) => number == rule
    :right(rule) => number == rule and is_right
  }
}

pub spec fn count_of(outcomes: Outcomes, outcome: Outcome) -> Int {
  match outcome {
    :still_right => outcomes.still_right
    :fixed => outcomes.fixed
    :broken => outcomes.broken
    :still_wrong => outcomes.still_wrong
  }
}

pub spec fn Tally.count(self, figure: Figure) -> Int {
  match figure {
    :replayed => @replayed
    :outcome(outcome) => count_of(@outcomes, outcome)
    :before(team) => @load_of(team).before
    :after(team) => @load_of(team).after
    :resolved(team) => @load_of(team).resolved
    :fired(rule) => @hits_of(rule).fired
    :right(rule) => @hits_of(rule).right
  }
}

pub spec fn Tally.load_of(self, team: Code) -> Load { @teams.get(team) else Load {} }

pub spec fn Tally.hits_of(self, rule: Int?) -> Hits {
  some(number) = rule else return @unmatched
  if 1 <= number <= @rules.size { @rules[number - 1] } else { Hits {} }
}

pub fn Tally.new(rules: [Rule]) -> Tally {
  claim result.rules.size == rules.size
  claim every figure: Figure { result.count(figure) == 0 }

  Tally { rules: List.filled(rules.size, Hits {}) }
}

pub fn Tally.add(edit self, rules: [Rule], past: Past) {
  require @rules.size == rules.size
  claim @rules.size == rules.size
  claim every figure: Figure {
    @count(figure) == (old self).count(figure) + Int(counts_toward(figure, rules, past))
  }

  Verdict { route, outcome } = judge(rules, past)
  @replayed += 1
  match outcome {
    :still_right => @outcomes.still_right += 1
    :fixed => @outcomes.fixed += 1
    :broken => @outcomes.broken += 1
    :still_wrong => @outcomes.still_wrong += 1
  }

  @teams.get_or_insert(past.routed_to, Load {}).before += 1
  @teams.get_or_insert(route.team, Load {}).after += 1
  @teams.get_or_insert(past.resolved_in, Load {}).resolved += 1

  edit hits = if route.rule is some(number) { @rules[number - 1] } else { @unmatched }
  hits.fired += 1
  if route.team == past.resolved_in { hits.right += 1 }
}
