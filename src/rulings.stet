// The cases that the policy refers to the judges, and their rulings on them. A case is a history
// and not a team, so one ruling settles it for every team that has that history.
import ./contest { Contest, Decision, Invalid, Ruling }
import ./history { Attempt, Entrant, History, are_entrants, counted_attempts, is_sound_log }
import ./remedy { FalseAcceptance, Precedents, Remedy, Solve }

// A false acceptance that needs a ruling. All of `teams` have the same history on the problem.
pub data Case {
  problem: Text,
  teams: List<Text>,
  acceptance: FalseAcceptance,
  solve_if_revoked: Solve?,
}

// Fails if a ruling isn't on a referred case, or if two rulings on one history disagree.
pub fn precedents(entrants: [Entrant], contest: Contest) -> Precedents {
  proved require is_sound_log(contest), are_entrants(entrants, contest)
  claim succeeds == are_sound(contest.rulings, contest)
  claim if succeeds { are_precedents(result, contest.rulings, contest) }

  positions = Map.of_pairs(List.filled_by(entrants.size, at => (entrants[at].name[..], at)))
  prove every at, entrant in entrants { positions.get(entrant.name) == at }
  var decided = Precedents()
  for done, ruling in contest.rulings {
    invariant are_sound(contest.rulings[..done], contest)
    invariant are_precedents(decided, contest.rulings[..done], contest)

    no_case = Invalid.no_such_case(ruling.team, ruling.problem)
    proof history.only_tried_problems_have_attempts(contest, ruling.team, ruling.problem)
    at = positions.get(ruling.team) else fail no_case
    prove entrants[at].name == ruling.team
    tried =
      entrants[at].histories.first_where(each => each.problem == ruling.problem) else fail no_case
    prove tried.until_solved().attempts == ruled_on(ruling, contest)
    if remedy.remedy_for(tried, contest, Precedents()).open_case() is none { fail no_case }

    if decided.get_or_insert(tried.until_solved(), ruling.decision) != ruling.decision {
      fail Invalid.conflicting_ruling(ruling.team, ruling.problem)
    }
  }

  decided
}

// Each ruling is on a case that the policy referred, and those on one history agree.
pub spec fn are_sound(rulings: [Ruling], contest: Contest) -> Bool {
  every ruling in rulings {
    is_referred(ruled_on(ruling, contest), contest) and every other in rulings {
      other.decision == ruling.decision
        or not covers(other, ruling.problem, ruled_on(ruling, contest), contest)
    }
  }
}

pub spec fn is_referred(counted: [Attempt], contest: Contest) -> Bool {
  remedy.action_on(counted, contest.policy, contest.duration, none) is :refer
}

pub spec fn ruled_on(ruling: Ruling, contest: Contest) -> [Attempt] {
  counted_attempts(contest, ruling.team, ruling.problem)
}

pub spec fn covers(ruling: Ruling, problem: Str, counted: [Attempt], contest: Contest) -> Bool {
  ruling.problem == problem and ruled_on(ruling, contest) == counted
}

// What `rulings` say about a history, whichever team they name.
pub spec fn decision_on(
  problem: Str,
  counted: [Attempt],
  rulings: [Ruling],
  contest: Contest,
) -> Decision? {
  rulings.first_where(ruling => covers(ruling, problem, counted, contest))?.decision
}

pub spec fn are_precedents(decided: Precedents, rulings: [Ruling], contest: Contest) -> Bool {
  every key: History {
    decided.get(key) == decision_on(key.problem, key.attempts, rulings, contest)
  }
}

// `remedies` has what the rules and the rulings give the team on each problem that it tried.
pub spec fn are_remedies_of(remedies: [Remedy], team: Str, contest: Contest) -> Bool {
  remedies.map(each => each.problem) == history.problems_tried(contest, team)
    and every each in remedies { is_owed(each, team, contest) }
}

pub spec fn is_owed(given: Remedy, team: Str, contest: Contest) -> Bool {
  attempts = history.attempts_of(contest, team, given.problem)
  remedy.is_remedy_for(given, attempts, contest, decision_for(team, given.problem, contest))
}

pub spec fn decision_for(team: Str, problem: Str, contest: Contest) -> Decision? {
  decision_on(problem, counted_attempts(contest, team, problem), contest.rulings, contest)
}

// `remedies` has a list for each entrant, with a remedy for each of its histories.
pub fn open_cases(entrants: [Entrant], remedies: [List<Remedy>]) -> List<Case> {
  var cases = Map<History, Case>()
  for team, entrant in entrants {
    for at, tried in entrant.histories {
      own = remedies[team][at]
      acceptance = own.open_case() else continue
      unclaimed = Case { problem: own.problem, teams: [], acceptance, solve_if_revoked: own.solve }
      cases.get_or_insert(tried.until_solved(), unclaimed).teams.push(entrant.name)
    }
  }

  cases.values()
}
