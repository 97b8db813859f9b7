// The cases that the policy refers to the judges, and their rulings on them. A case is a history
// and not a team, so one ruling settles it for every team that has that history.
import ./contest { Contest, Invalid }
import ./history { Entrant, History }
import ./remedy { FalseAcceptance, Precedents, Remedy, Solve }

// A false acceptance that needs a ruling. All of `teams` have the same history on the problem.
pub data Case {
  problem: Text,
  teams: List<Text>,
  acceptance: FalseAcceptance,
  solve_if_revoked: Solve?,
}

// Fails if a ruling isn't on a referred case, or if two rulings on one history disagree.
pub fn precedents(entrants: [Entrant], contest: Contest) -> Precedents {
  positions = Map.of_pairs(List.filled_by(entrants.size, at => (entrants[at].name[..], at)))
  var decided = Precedents()
  for ruling in contest.rulings {
    no_case = Invalid.no_such_case(ruling.team, ruling.problem)
    at = positions.get(ruling.team) else fail no_case
    history =
      entrants[at].histories.first_where(each => each.problem == ruling.problem) else fail no_case
    if remedy.remedy_for(history, contest, Precedents()).open_case() is none { fail no_case }

    if decided.get_or_insert(history.until_solved(), ruling.decision) != ruling.decision {
      fail Invalid.conflicting_ruling(ruling.team, ruling.problem)
    }
  }

  decided
}

// `remedies` has a list for each entrant, with a remedy for each of its histories.
pub fn open_cases(entrants: [Entrant], remedies: [List<Remedy>]) -> List<Case> {
  var cases = Map<History, Case>()
  for team, entrant in entrants {
    for at, history in entrant.histories {
      own = remedies[team][at]
      acceptance = own.open_case() else continue
      unclaimed = Case { problem: own.problem, teams: [], acceptance, solve_if_revoked: own.solve }
      cases.get_or_insert(history.until_solved(), unclaimed).teams.push(entrant.name)
    }
  }

  cases.values()
}
