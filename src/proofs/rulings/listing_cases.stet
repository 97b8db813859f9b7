// What the map of cases holds while `open_cases` fills it.
part of rulings

spec fn has_only_open_cases(cases: Map<History, Case>, contest: Contest) -> Bool {
  every key, open in cases {
    open.problem == key.problem and open.teams.size > 0 and is_case_on(open, key.attempts, contest)
  }
}

spec fn teams_under(key: History, cases: Map<History, Case>) -> [Text] {
  if cases.get(key) is some(open) { open.teams } else { [] }
}

// The team has this history, and it's waiting for a ruling.
spec fn awaits(team: Str, key: History, contest: Contest) -> Bool {
  counted_attempts(contest, team, key.problem) == key.attempts
    and is_open(key.problem, key.attempts, contest)
}

spec fn lists_teams(cases: Map<History, Case>, teams: [Team], contest: Contest) -> Bool {
  every key: History {
    teams_under(key, cases)
      == if is_open(key.problem, key.attempts, contest) {
        teams_with(key.problem, key.attempts, teams, contest)
      } else {
        []
      }
  }
}

proof fn are_all_listed(cases: Map<History, Case>, entrants: [Entrant], contest: Contest) {
  require is_sound_log(contest), are_entrants(entrants, contest)
  require has_only_open_cases(cases, contest), lists_teams(cases, contest.teams, contest)
  claim are_open_cases(cases.values(), contest)

  prove every key, open in cases {
    open.teams == teams_with(key.problem, key.attempts, contest.teams, contest)
      and counted_attempts(contest, open.teams[0], key.problem) == key.attempts
  }

  prove every open in cases.values() { is_open_case(open, contest) }
  prove every at, team in contest.teams {
    every problem in contest.problems {
      if is_open(problem, counted_attempts(contest, team.name, problem), contest) {
        any open in cases.values() { open.problem == problem and open.teams.has(team.name) }
      }
    }
  } by {
    history.only_tried_problems_have_attempts(contest, team.name, problem)
    if entrants[at].histories.first_where(each => each.problem == problem) is some(tried) {
      key = tried.until_solved()
      prove key.problem == problem and key.attempts == counted_attempts(contest, team.name, problem)
      prove teams_with(key.problem, key.attempts, contest.teams, contest).has(team.name)
      prove if is_open(key.problem, key.attempts, contest) {
        teams_under(key, cases).has(team.name)
      }
    }
  }
}

pub proof fn case_is_on_each_teams_history(open: Case, team: Str, contest: Contest) {
  require is_open_case(open, contest), open.teams.has(team)
  claim is_case_on(open, counted_attempts(contest, team, open.problem), contest)
}
