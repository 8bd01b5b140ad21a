// A saved replay's counts, as a client sees them.
import json { Json }
import ./replay { Figure, Hits, Load, Outcomes }
import ./routing { Code }
import ./state { Replay }

data TeamShift { team: Code, before: Int, after: Int, shift: Int, resolved: Int }
data RuleHits { rule: Int, fired: Int, right: Int }

pub data Report is Json {
  id: Text,
  by: Text,
  at: Moment,
  from: Moment?,
  until: Moment?,
  replayed: Int,
  imported: Int,
  outcomes: Outcomes,
  teams: List<TeamShift>,
  rules: List<RuleHits>,
  unmatched: Hits,
}

// The count that a reader finds in a report. One whose row is left out is 0.
pub spec fn Report.shows(self, figure: Figure) -> Int {
  match figure {
    :replayed => @replayed
    :outcome(outcome) => replay.count_of(@outcomes, outcome)
    :before(team) => @teams.first_where(row => row.team == team)?.before else 0
    :after(team) => @teams.first_where(row => row.team == team)?.after else 0
    :resolved(team) => @teams.first_where(row => row.team == team)?.resolved else 0
    :fired(some(rule)) => @rules.first_where(row => row.rule == rule)?.fired else 0
    :right(some(rule)) => @rules.first_where(row => row.rule == rule)?.right else 0
    :fired(none) => @unmatched.fired
    :right(none) => @unmatched.right
  }
}

pub fn report(id: Str, saved: Replay) -> Report {
  claim every figure: Figure { result.shows(figure) == saved.tally.count(figure) }
  claim every row in result.teams { row.shift == row.after - row.before }
  claim every i in 0..result.teams.size {
    every j in 0..i { result.teams[j].team != result.teams[i].team }
  }

  claim result.rules.size == saved.tally.rules.size
    and every at, row in result.rules { row.rule == at + 1 }
  claim result.from == saved.scope.from and result.until == saved.scope.until
  claim result.replayed == saved.tally.replayed and result.outcomes == saved.tally.outcomes
  claim result.imported == saved.imported
  claim result.teams.sum(team => team.before) == result.replayed
  claim result.teams.sum(team => team.after) == result.replayed
  claim result.teams.sum(team => team.resolved) == result.replayed
  claim result.teams.sum(team => team.shift) == 0
  claim result.rules.sum(rule => rule.fired) + result.unmatched.fired == result.replayed

  tally = saved.tally
  by_name = tally.teams.entry_list().sorted_by(entry => entry.key[..])
  proof permutation_sum(by_name, tally.teams.entry_list(), entry => entry.value.after)
  proof permutation_sum(by_name, tally.teams.entry_list(), entry => entry.value.resolved)
  teams = by_name.map(entry => {
    Load { before, after, resolved } = entry.value
    TeamShift { team: entry.key, before, after, shift: after - before, resolved }
  })

  var rules = List<RuleHits>()
  for at, hits in tally.rules {
    invariant rules.sum(rule => rule.fired) == tally.rules[..at].sum(each => each.fired)

    rules.push(RuleHits { rule: at + 1, fired: hits.fired, right: hits.right })
  }

  Report {
    id,
    by: saved.by,
    at: saved.at,
    from: saved.scope.from,
    until: saved.scope.until,
    replayed: tally.replayed,
    imported: saved.imported,
    outcomes: tally.outcomes,
    teams,
    rules,
    unmatched: tally.unmatched,
  }
}
