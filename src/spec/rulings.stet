// What the rulings and the cases have to be, for claims. It's written apart from the code on
// purpose.
part of rulings

// Each ruling is on a case that the policy referred and on the acceptance that it names, and those
// on one history agree.
pub spec fn fit_their_cases(rulings: [Ruling], contest: Contest) -> Bool {
  every ruling in rulings {
    is_referred(ruled_on(ruling, contest), contest)
      and is_on_the_named_acceptance(ruling, contest)
      and every other in rulings {
        other.decision == ruling.decision
          or not covers(other, ruling.problem, ruled_on(ruling, contest), contest)
      }
  }
}

spec fn is_on_the_named_acceptance(ruling: Ruling, contest: Contest) -> Bool {
  counted = ruled_on(ruling, contest)
  time = ruling.submitted_at else return counted.count(each => reliance.is_false(each)) == 1
  reliance.at_issue(counted, contest.policy, contest.duration) is some(at)
    and counted[at].submitted_at == time
}

pub spec fn is_referred(counted: [Attempt], contest: Contest) -> Bool {
  remedy.action_on(counted, contest.policy, contest.duration, none) is :refer
}

pub spec fn ruled_on(ruling: Ruling, contest: Contest) -> [Attempt] {
  counted_attempts(contest, ruling.team, ruling.problem)
}

pub spec fn covers(ruling: Ruling, problem: Str, counted: [Attempt], contest: Contest) -> Bool {
  ruling.problem == problem and ruled_on(ruling, contest) == counted
}

// What `rulings` say about a history, whichever team they name.
pub spec fn decision_on(
  problem: Str,
  counted: [Attempt],
  rulings: [Ruling],
  contest: Contest,
) -> Decision? {
  rulings.first_where(ruling => covers(ruling, problem, counted, contest))?.decision
}

pub spec fn are_precedents(decided: Precedents, rulings: [Ruling], contest: Contest) -> Bool {
  every key: History {
    decided.get(key) == decision_on(key.problem, key.attempts, rulings, contest)
  }
}

// `remedies` has a list for each team, in the order of `teams`.
pub spec fn are_remedies_of_all(remedies: [List<Remedy>], contest: Contest) -> Bool {
  remedies.size == contest.teams.size
    and every at, team in contest.teams { are_remedies_of(remedies[at], team.name, contest) }
}

// `remedies` has what the rules and the rulings give the team on each problem that it tried.
pub spec fn are_remedies_of(remedies: [Remedy], team: Str, contest: Contest) -> Bool {
  remedies.map(each => each.problem) == history.problems_tried(contest, team)
    and every each in remedies { is_owed(each, team, contest) }
}

pub spec fn is_owed(given: Remedy, team: Str, contest: Contest) -> Bool {
  attempts = history.attempts_of(contest, team, given.problem)
  remedy.is_remedy_for(given, attempts, contest, decision_for(team, given.problem, contest))
}

pub spec fn decision_for(team: Str, problem: Str, contest: Contest) -> Decision? {
  decision_on(problem, counted_attempts(contest, team, problem), contest.rulings, contest)
}

// There's one case for each history that's waiting for a ruling, and no other.
pub spec fn are_open_cases(cases: [Case], contest: Contest) -> Bool {
  (every open in cases { is_open_case(open, contest) })
    and (every team in contest.teams {
      every problem in contest.problems {
        if is_open(problem, counted_attempts(contest, team.name, problem), contest) {
          any open in cases { open.problem == problem and open.teams.has(team.name) }
        }
      }
    })
    and every j in 0..cases.size {
      every i in 0..j {
        cases[i].problem != cases[j].problem or cases[i].teams != cases[j].teams
      }
    }
}

// It names every team that has its history and no other, and has that history's two solves.
pub spec fn is_open_case(open: Case, contest: Contest) -> Bool {
  first = open.teams.first() else return false
  counted = counted_attempts(contest, first, open.problem)
  is_case_on(open, counted, contest)
    and open.teams == teams_with(open.problem, counted, contest.teams, contest)
}

pub spec fn is_case_on(open: Case, counted: [Attempt], contest: Contest) -> Bool {
  is_open(open.problem, counted, contest)
    and remedy.is_counted_remedy(
      open.solve_if_revoked, open.acceptance, counted, contest.policy, contest.duration, none,
    )
}

pub spec fn is_open(problem: Str, counted: [Attempt], contest: Contest) -> Bool {
  is_referred(counted, contest) and decision_on(problem, counted, contest.rulings, contest) is none
}

pub spec fn teams_with(
  problem: Str,
  counted: [Attempt],
  teams: [Team],
  contest: Contest,
) -> [Text] {
  teams
    .filter(team => counted_attempts(contest, team.name, problem) == counted)
    .map(team => team.name)
}
