// The cases that the policy refers to the judges, and their rulings on them. A case is a history
// and not a team, so one ruling settles it for every team that has that history.
part spec/rulings, proofs/rulings/listing_cases

import ./contest { Contest, Decision, Invalid, Ruling, Seconds, Team }
import ./history { Attempt, Entrant, History, are_entrants, counted_attempts, is_sound_log }
import ./reliance
import ./remedy { FalseAcceptance, Precedents, Remedy, Solve }

// A false acceptance that needs a ruling. All of `teams` have the same history on the problem.
pub data Case {
  problem: Text,
  teams: List<Text>,
  acceptance: FalseAcceptance,
  solve_if_revoked: Solve?,
}

// Fails if a ruling isn't on a referred case or may be meant for another acceptance, or if two
// rulings on one history disagree.
pub fn precedents(entrants: [Entrant], contest: Contest) -> Precedents {
  proved require is_sound_log(contest), are_entrants(entrants, contest)
  claim succeeds == fit_their_cases(contest.rulings, contest)
  claim if succeeds { are_precedents(result, contest.rulings, contest) }

  positions = Map.of_pairs(List.filled_by(entrants.size, at => (entrants[at].name[..], at)))
  prove every at, entrant in entrants { positions.get(entrant.name) == at }
  var decided = Precedents()
  for done, ruling in contest.rulings {
    invariant fit_their_cases(contest.rulings[..done], contest)
    invariant are_precedents(decided, contest.rulings[..done], contest)

    (counted, case_time) = find_case(ruling, entrants, positions, contest)
      else fail Invalid.no_such_case(ruling.team, ruling.problem)
    check_time(ruling, case_time, counted.attempts)
    record_decision(edit decided, counted, ruling)
  }

  decided
}

// Returns the counted history that a ruling is on, and the time of the acceptance that its case
// names, or none if the policy refers no such case. `positions` finds an entrant by its name.
fn find_case(
  ruling: Ruling,
  entrants: [Entrant],
  positions: Map<Str, Int>,
  contest: Contest,
) -> (History, Seconds)? {
  proved require is_sound_log(contest), are_entrants(entrants, contest)
  proved require every at, entrant in entrants { positions.get(entrant.name) == at }
  proved require every name, at in positions {
    0 <= at < entrants.size and entrants[at].name == name
  }

  claim (result is not none) == is_referred(ruled_on(ruling, contest), contest)
  claim if result is some((counted, case_time)) {
    counted.problem == ruling.problem
      and counted.attempts == ruled_on(ruling, contest)
      and counted.attempts.count(each => reliance.is_false(each)) >= 1
      and reliance.at_issue(counted.attempts, contest.policy, contest.duration) is some(named)
      and counted.attempts[named].submitted_at == case_time
  }

  proof history.only_tried_problems_have_attempts(contest, ruling.team, ruling.problem)
  proof history.attempts_are_within(contest, ruling.team, ruling.problem)
  entrant = entrants[try positions.get(ruling.team)]
  tried = try entrant.histories.first_where(each => each.problem == ruling.problem)

  // This asks what the policy alone does. With the earlier rulings, a case that one of them settled
  // would no longer be open, and a second ruling on it would be refused even if it agreed.
  no_rulings = Precedents()
  acceptance = try remedy.remedy_for(tried, contest, no_rulings).open_case()
  (tried.until_solved(), acceptance.submitted_at)
}

// An edit to the log can make a case name another acceptance, and its ruling mustn't go with it.
fn check_time(ruling: Ruling, case_time: Seconds, counted: [Attempt]) {
  claim succeeds == match ruling.submitted_at {
    some(time) => time == case_time
    none => counted.count(each => reliance.is_false(each)) <= 1
  }

  if ruling.submitted_at is some(time) {
    if time != case_time {
      fail Invalid.ruling_has_wrong_time(ruling.team, ruling.problem, case_time)
    }
  } else if counted.count(attempt => attempt.is_false_acceptance()) > 1 {
    fail Invalid.ruling_needs_time(ruling.team, ruling.problem, case_time)
  }
}

fn record_decision(edit decided: Precedents, take counted: History, ruling: Ruling) {
  if decided.get_or_insert(counted, ruling.decision) != ruling.decision {
    fail Invalid.conflicting_ruling(ruling.team, ruling.problem)
  }
}

// Returns a list for each entrant, with what the policy and the rulings give each of its histories.
pub fn remedies_of_all(
  entrants: [Entrant],
  decided: Precedents,
  contest: Contest,
) -> List<List<Remedy>> {
  proved require is_sound_log(contest), are_entrants(entrants, contest)
  proved require are_precedents(decided, contest.rulings, contest)
  claim are_remedies_of_all(result, contest)

  proof history.histories_are_within(entrants, contest)
  entrants.map(entrant => remedies_for(entrant.histories, decided, contest))
}

fn remedies_for(histories: [History], decided: Precedents, contest: Contest) -> List<Remedy> {
  proved require are_precedents(decided, contest.rulings, contest)
  proved require every tried in histories { history.are_within(tried.attempts, contest.duration) }
  claim result.size == histories.size
  claim every at, tried in histories {
    counted = history.counted_part(tried.attempts)
    decision = decision_on(tried.problem, counted, contest.rulings, contest)
    result[at].problem == tried.problem
      and remedy.is_remedy_for(result[at], tried.attempts, contest, decision)
  }

  histories.map(each => remedy.remedy_for(each, contest, decided))
}

// `remedies` has a list for each entrant, with a remedy for each of its histories.
pub fn open_cases(
  entrants: [Entrant],
  remedies: [List<Remedy>],
  contest: ProofOnly<Contest>,
) -> List<Case> {
  proved require is_sound_log(contest), are_entrants(entrants, contest)
  proved require are_remedies_of_all(remedies, contest)
  claim are_open_cases(result, contest)

  var cases = Map<History, Case>()
  for at, entrant in entrants {
    invariant lists_teams(cases, contest.teams[..at], contest)

    add_cases(edit cases, entrant, remedies[at], contest)
  }

  proof are_all_listed(cases, entrants, contest)
  cases.values()
}

// Adds the entrant to the case for each of its histories that's waiting for a ruling.
fn add_cases(
  edit cases: Map<History, Case>,
  entrant: Entrant,
  remedies: [Remedy],
  contest: ProofOnly<Contest>,
) {
  proved require is_sound_log(contest),
    history.are_histories_of(entrant.histories, entrant.name, contest)
  proved require are_remedies_of(remedies, entrant.name, contest),
    has_only_open_cases(cases, contest)
  claim has_only_open_cases(cases, contest)
  claim every key: History {
    teams_under(key, cases)
      == teams_under(key, old cases)
        + if awaits(entrant.name, key, contest) { [entrant.name] } else { [] }
  }

  prove entrant.histories.all_distinct(each => each.problem) by {
    prove history.problems_tried(contest, entrant.name).all_distinct(name => name)
  }

  for at, tried in entrant.histories {
    invariant has_only_open_cases(cases, contest)
    invariant every key: History {
      is_done = entrant.histories[..at].any(each => each.problem == key.problem)
      teams_under(key, cases)
        == teams_under(key, old cases)
          + if is_done and awaits(entrant.name, key, contest) { [entrant.name] } else { [] }
    }

    own = remedies[at]
    prove own.problem == tried.problem and is_owed(own, entrant.name, contest)
    prove (own.open_case() is not none)
      == is_open(tried.problem, counted_attempts(contest, entrant.name, tried.problem), contest)
    acceptance = own.open_case() else continue
    unclaimed = Case { problem: own.problem, teams: [], acceptance, solve_if_revoked: own.solve }
    cases.get_or_insert(tried.until_solved(), unclaimed).teams.push(entrant.name)
  }

  prove every key: History {
    if awaits(entrant.name, key, contest) {
      entrant.histories.any(each => each.problem == key.problem)
    }
  } by {
    history.only_tried_problems_have_attempts(contest, entrant.name, key.problem)
  }
}
