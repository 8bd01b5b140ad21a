// Counts what a routing table would have done with claims that have been resolved. A team is
// "right" for a claim if the claim was finally resolved there.
import json { Json }
import server/store
import ./routing { Code, Facts, Route, Rule }

// `routed_to` is where the rules of the day sent it, before any transfer.
pub data Past { facts: Facts, routed_to: Code, resolved_in: Code }

// How the table on trial compares with what happened.
pub type Outcome = still_right | fixed | broken | still_wrong

table compare(was_right: Bool, would_be_right: Bool) -> Outcome {
  true  | true  => :still_right
  false | true  => :fixed
  true  | false => :broken
  false | false => :still_wrong
}

pub data Verdict { route: Route, outcome: Outcome }

pub fn judge(rules: [Rule], past: Past) -> Verdict {
  claim result.route == routing.route(rules, past.facts)
  claim (result.outcome is :still_right | :fixed) == (result.route.team == past.resolved_in)
  claim (result.outcome is :still_right | :broken) == (past.routed_to == past.resolved_in)

  route = routing.route(rules, past.facts)
  Verdict {
    route,
    outcome: compare(past.routed_to == past.resolved_in, route.team == past.resolved_in),
  }
}

pub data Outcomes is Json {
  still_right: Int = 0,
  fixed: Int = 0,
  broken: Int = 0,
  still_wrong: Int = 0,
}

pub spec fn count_of(outcomes: Outcomes, outcome: Outcome) -> Int {
  match outcome {
    :still_right => outcomes.still_right
    :fixed => outcomes.fixed
    :broken => outcomes.broken
    :still_wrong => outcomes.still_wrong
  }
}

// How many of the claims a team was sent, would have been sent, and resolved.
pub data Load { before: Int = 0, after: Int = 0, resolved: Int = 0 }

// How many claims a rule would have taken, and how many of those it would have sent to the right
// team.
pub data Hits is Json { fired: Int = 0, right: Int = 0 }

pub type Tally {
  pub readonly replayed: Int = 0,
  pub readonly outcomes: Outcomes = Outcomes {},
  pub readonly teams: Map<Code, Load> = Map(),
  pub readonly rules: List<Hits>,
  pub readonly unmatched: Hits = Hits {},
}
  claim @replayed
    == @outcomes.still_right + @outcomes.fixed + @outcomes.broken + @outcomes.still_wrong
  claim @replayed == @teams.values().sum(load => load.before)
  claim @replayed == @teams.values().sum(load => load.after)
  claim @replayed == @teams.values().sum(load => load.resolved)
  claim @replayed == @rules.sum(hits => hits.fired) + @unmatched.fired

pub Tally is store.Row

pub fn Tally.new(rules: [Rule]) -> Tally {
  claim result.replayed == 0 and result.outcomes == Outcomes {} and result.rules.size == rules.size

  Tally { rules: List.filled(rules.size, Hits {}) }
}

spec fn load_of(tally: Tally, team: Code) -> Load { tally.teams.get(team) else Load {} }

spec fn one_if(holds: Bool) -> Int {
  if holds { 1 } else { 0 }
}

pub fn Tally.add(edit self, rules: [Rule], past: Past) {
  require @rules.size == rules.size
  claim @rules.size == rules.size
  claim @replayed == old @replayed + 1
  claim every outcome: Outcome {
    count_of(@outcomes, outcome)
      == count_of(old @outcomes, outcome) + one_if(outcome == judge(rules, past).outcome)
  }

  claim every team: Code {
    load_of(self, team).before == load_of(old self, team).before + one_if(team == past.routed_to)
      and load_of(self, team).after
        == load_of(old self, team).after + one_if(team == routing.route(rules, past.facts).team)
      and load_of(self, team).resolved
        == load_of(old self, team).resolved + one_if(team == past.resolved_in)
  }

  Verdict { route, outcome } = judge(rules, past)
  @replayed += 1
  match outcome {
    :still_right => @outcomes.still_right += 1
    :fixed => @outcomes.fixed += 1
    :broken => @outcomes.broken += 1
    :still_wrong => @outcomes.still_wrong += 1
  }

  @teams.get_or_insert(past.routed_to, Load {}).before += 1
  @teams.get_or_insert(route.team, Load {}).after += 1
  @teams.get_or_insert(past.resolved_in, Load {}).resolved += 1

  edit hits = if route.rule is some(number) { @rules[number - 1] } else { @unmatched }
  hits.fired += 1
  if route.team == past.resolved_in { hits.right += 1 }
}
