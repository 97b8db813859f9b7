// The library's entry points: `read_contest` reads the judges' records, and `revise` turns them
// into revised results.
pub module

part src/guarantees, src/proofs/standings, src/proofs/rows, src/proofs/comparing
part src/proofs/retries, src/proofs/doubt, src/proofs/corrected, src/proofs/positions
part src/proofs/fixes

import json { Json }
import unicode
import ./src/contest
import ./src/history { Attempt, Entrant, History, attempts_of, comes_before, counted_attempts }
import ./src/institutions { Roster, limit_of }
import ./src/places
import ./src/ranking { Merit, solved_in }
import ./src/refusals { Accepted }
import ./src/reliance
import ./src/remedy { Precedents }
import ./src/rulings
import ./src/spelling

// What the judges supply, and why it can be refused.
pub type Contest = contest.Contest
pub type Team = contest.Team
pub type InstitutionLimit = contest.InstitutionLimit
pub type Submission = contest.Submission
pub type Verdict = contest.Verdict
pub type Seconds = contest.Seconds
pub type Policy = contest.Policy
pub type Action = contest.Action
pub type Ruling = contest.Ruling
pub type Decision = contest.Decision
pub type Invalid = contest.Invalid

// The parts of a revision.
pub type Score = ranking.Score
pub type Place = places.Place
pub type ExtraPlaces = places.ExtraPlaces
pub type Waiver = places.Waiver
pub type Remedy = remedy.Remedy
pub type Solve = remedy.Solve
pub type WrongfulRejection = remedy.WrongfulRejection
pub type FalseAcceptance = remedy.FalseAcceptance
pub type Finding = reliance.Finding
pub type Case = rulings.Case

pub data Standing {
  team: Text,
  institution: Text? = none,
  rank: Int,
  score: Score,
  original_rank: Int,
  original_score: Score,
  corrected_rank: Int,  // on the corrected verdicts alone, with nothing upheld or refunded
  place: Place,
  is_passed_over: Bool = false,  // it has no place only because of its institution's limit
  is_provisional: Bool,          // a ruling on an open case might change whether the team qualifies
  remedies: List<Remedy>,        // one for each problem that the team tried
}

pub data Revision {
  standings: List<Standing>,  // best first, and tied teams in the contest's order
  cases: List<Case>,
  waivers: List<Waiver> = [],  // in the order of each institution's first team
  extra_places: ExtraPlaces,
}

pub Revision is Json

// Reads the judges' JSON for `revise`. Unlike `json.decode`, it refuses a misspelled field, since
// skipping one could drop an invitation, a correction or a ruling.
pub fn read_contest(source: [u8]) -> Contest fails json.Error {
  json.decode_strict<Contest>(source)
}

// Fails if the records contradict themselves.
pub fn revise(contest: Contest) -> Revision fails Invalid {
  // No records crash it, unless a penalty overflows, which takes over 10^11 submissions.
  claim never panics except [remedy.Credit.to_solve, prelude.Slice.sum]

  // Records are refused just when they contradict themselves.
  claim succeeds == refusals.is_acceptable(contest)

  // Each team has one row, whose remedies and scores come from its own submissions.
  claim if succeeds {
    is_permutation(result.standings.map(row => row.team), contest.teams.map(team => team.name))
  }

  claim if succeeds {
    every row in result.standings {
      rulings.are_remedies_of(row.remedies, row.team, contest)
        and is_added_up(row, result.standings)
    }
  }

  // The cases are just the histories that are waiting for a ruling.
  claim if succeeds { rulings.are_open_cases(result.cases, contest) }

  // A confirmed invitation is never withdrawn.
  claim if succeeds {
    every team in contest.teams {
      any row in result.standings { honors_invitation(team, row) }
    }
  }

  claim if succeeds {
    every row in result.standings { is_ranked(row, result.standings, contest) }
  }

  // The rules on places go by each team's position in `teams`.
  claim if succeeds {
    rows = in_team_order(result.standings, contest)
    is_permutation(result.standings, rows) and every at, team in contest.teams {
      row_in(result, team.name) == rows[at] and rows[at].institution == team.institution
    }
  }

  claim if succeeds {
    are_placed(in_team_order(result.standings, contest), contest)
  }

  claim if succeeds {
    awarded = in_team_order(result.standings, contest).map(row => row.place)
    places.are_waivers(result.waivers, awarded, contest)
  }

  // There are just enough extra places to seat everyone.
  claim if succeeds {
    seated = result.standings.count(row => row.place is not :no_place)
    result.extra_places.total() == max(seated - contest.places, 0)
  }

  // The contest's own places go to the qualified teams, then the protected, and then the entitled.
  claim if succeeds {
    qualified = result.standings.count(row => row.place is :qualified)
    protected = result.standings.count(row => row.place is :protected)
    extra = result.extra_places
    extra.for_ties == max(qualified - contest.places, 0)
      and extra.for_ties + extra.for_invitations == max(qualified + protected - contest.places, 0)
      and 0 <= extra.for_invitations <= protected
      and 0 <= extra.for_remedies <= result.standings.count(row => row.place is :entitled)
  }

  // The ceiling would seat every provisional team as well.
  claim if succeeds {
    seated_or_provisional =
      result.standings.count(row => row.place is not :no_place or row.is_provisional)
    result.extra_places.at_most == max(seated_or_provisional - contest.places, 0)
  }

  claim if succeeds { is_best_first(result.standings, contest.teams) }

  Accepted { entrants, roster, precedents } = refusals.check(contest)
  proof history.histories_are_within(entrants, contest)
  remedies = entrants.map(entrant => remedies_for(entrant.histories, contest, precedents))
  prove every at, team in contest.teams {
    rulings.are_remedies_of(remedies[at], team.name, contest)
  }

  var standings = standings_of(entrants, remedies, roster, contest)
  prove standings.map(row => row.team) == contest.teams.map(team => team.name)
  waivers = places.waivers(standings.map(row => row.place), roster, proof_only(contest))
  spec unsorted = standings
  standings.sort_by(standing => standing.rank)
  proof permutation_map(standings, unsorted, row => row.team)
  proof sorting_keeps_ties(standings, unsorted, contest.teams)
  proof team_order_undoes_sorting(standings, unsorted, contest)
  proof places_add_up(standings)
  provisional_without_place = standings.count(row => row.is_provisional and row.place is :no_place)
  Revision {
    standings,
    cases: rulings.open_cases(entrants, remedies, proof_only(contest)),
    waivers,
    extra_places: places.extra_places(
      standings.map(row => row.place),
      provisional_without_place,
      contest.places,
    ),
  }
}

// The row's scores add up its remedies, and its original rank goes by the original scores.
spec fn is_added_up(row: Standing, standings: [Standing]) -> Bool {
  ranking.adds_up(row.score, row.remedies.filter_map(each => each.solve))
    and ranking.adds_up(row.original_score, row.remedies.filter_map(each => each.original_solve))
    and row.original_rank
      == 1 + standings.count(rival => ranking.is_ahead(rival.original_score, row.original_score))
}

// `row` is the team's. If invited it's qualified or protected, and if not it's never protected.
spec fn honors_invitation(team: Team, row: Standing) -> Bool {
  row.team == team.name
    and if team.has_confirmed_invitation {
      row.place is :qualified | :protected
    } else {
      row.place is not :protected
    }
}

// The best team comes first, and tied teams are in the order of `teams`.
spec fn is_best_first(standings: [Standing], teams: [Team]) -> Bool {
  every j in 0..standings.size {
    every i in 0..j { is_listed_above(standings[i], standings[j], teams) }
  }
}

spec fn is_listed_above(above: Standing, below: Standing, teams: [Team]) -> Bool {
  above.rank < below.rank
    or above.rank == below.rank and any j, later in teams {
      later.name == below.team and any i in 0..j { teams[i].name == above.team }
    }
}

// Ranks ignore institutions.
spec fn is_ranked(row: Standing, standings: [Standing], contest: Contest) -> Bool {
  row.rank == standings.count(rival => ranking.is_ahead(rival.score, row.score)) + 1
    and row.corrected_rank == ahead_when_corrected(row.team, contest) + 1
}

pub spec fn in_team_order(standings: [Standing], contest: Contest) -> [Standing] {
  contest.teams.filter_map(team => standings.first_where(row => row.team == team.name))
}

// `rows` are in the order of `teams`, and each has the place and the marks that the scores earn.
spec fn are_placed(rows: [Standing], contest: Contest) -> Bool {
  every at, row in rows {
    is_placed(row, at, merits_now(rows), merits_at_best(rows), contest)
  }
}

spec fn is_placed(row: Standing, at: Int, now: [Merit], best: [Merit], contest: Contest) -> Bool {
  outcome = places.outcome_for(at, row.score.merit(), now, contest)
  (row.place is :qualified) == (outcome is :qualifies)
    and (row.place is :qualified | :protected
      or (row.place is :entitled) == qualifies_when_corrected(at, contest))
    and row.is_passed_over == (row.place is :no_place and outcome is :over_limit)
    and row.is_provisional == places.is_provisional(at, now, best, contest)
}

spec fn merits_now(rows: [Standing]) -> [Merit] { rows.map(row => row.score.merit()) }

spec fn merits_at_best(rows: [Standing]) -> [Merit] { rows.map(row => best_merit(row)) }

spec fn best_merit(row: Standing) -> Merit {
  ranking.merit_of(row.remedies.map(each => remedy.best_solve_of(each)))
}

fn remedies_for(histories: [History], contest: Contest, precedents: Precedents) -> List<Remedy> {
  proved require rulings.are_precedents(precedents, contest.rulings, contest)
  proved require every tried in histories { history.are_within(tried.attempts, contest.duration) }
  claim result.size == histories.size
  claim every at, tried in histories {
    counted = history.counted_part(tried.attempts)
    decision = rulings.decision_on(tried.problem, counted, contest.rulings, contest)
    result[at].problem == tried.problem
      and remedy.is_remedy_for(result[at], tried.attempts, contest, decision)
  }

  histories.map(each => remedy.remedy_for(each, contest, precedents))
}

// `remedies` and the result are in the order of `entrants`.
fn standings_of(
  entrants: [Entrant],
  remedies: [List<Remedy>],
  roster: Roster,
  contest: Contest,
) -> List<Standing> {
  proved require remedies.size == entrants.size, history.are_entrants(entrants, contest)
  proved require institutions.is_roster(roster, contest)
  claim result.size == entrants.size
  claim every at, row in result {
    row.team == entrants[at].name
      and row.institution == contest.teams[at].institution
      and if entrants[at].has_confirmed_invitation {
        row.place is :qualified | :protected
      } else {
        row.place is not :protected
      }
  }

  claim every at, row in result { row.remedies == remedies[at] and is_added_up(row, result) }
  claim every row in result { is_ranked(row, result, contest) }
  claim are_placed(result, contest)

  scores = scores_by(remedies, each => each.solve)
  originals = scores_by(remedies, each => each.original_solve)
  ranks = ranking.ranks(scores)
  original_ranks = ranking.ranks(originals)
  corrected = corrected_scores(entrants, contest)
  corrected_ranks = ranking.ranks(corrected)
  best = scores_by(remedies, each => each.best_solve())
  outcomes = places.outcomes(scores, scores, roster, contest)
  corrected_outcomes = places.outcomes(corrected, corrected, roster, contest)
  provisional = places.provisional(scores, best, roster, contest)

  rows = List.filled_by(entrants.size, at => {
    place = places.place_for(
      outcomes[at] is :qualifies,
      entrants[at].has_confirmed_invitation,
      corrected_outcomes[at] is :qualifies,
    )
    Standing {
      team: entrants[at].name,
      institution: contest.teams[at].institution,
      rank: ranks[at],
      score: scores[at],
      original_rank: original_ranks[at],
      original_score: originals[at],
      corrected_rank: corrected_ranks[at],
      place,
      is_passed_over: place is :no_place and outcomes[at] is :over_limit,
      is_provisional: provisional[at],
      remedies: remedies[at],
    }
  })

  prove rows.map(row => row.score) == scores and rows.map(row => row.original_score) == originals
  prove every row in rows { is_added_up(row, rows) }
  prove every row in rows { is_ranked(row, rows, contest) }
  prove every at, row in rows {
    row.score == scores[at] and best[at].merit() == best_merit(row)
  } by {
    ranking.score_has_merit(best[at], row.remedies, each => remedy.best_solve_of(each))
  }

  prove merits_now(rows) == places.merits(scores) and merits_at_best(rows) == places.merits(best)
  prove every at, row in rows {
    is_placed(row, at, merits_now(rows), merits_at_best(rows), contest)
  }

  rows
}

fn scores_by(remedies: [List<Remedy>], solve: fn(Remedy) -> Solve?) -> List<Score> {
  remedies.map(own => ranking.score_of(own.filter_map(solve)))
}

// Each entrant's score on the corrected verdicts alone.
fn corrected_scores(entrants: [Entrant], contest: Contest) -> List<Score> {
  proved require history.are_entrants(entrants, contest)
  claim result.size == entrants.size
  claim places.merits(result) == corrected_merits(contest)
  claim every at, score in result {
    result.count(rival => ranking.is_ahead(rival, score))
      == ahead_when_corrected(entrants[at].name, contest)
  }

  scores = entrants.map(entrant => corrected_score(entrant.histories, contest.policy))
  prove every at, team in contest.teams {
    scores[at].merit() == corrected_merit(team.name, contest)
  } by {
    prove entrants[at].histories.map(each => history.counted_part(each.attempts))
      == history.problems_tried(contest, team.name)
        .map(each => counted_attempts(contest, team.name, each))
  }

  scores
}

fn corrected_score(histories: [History], policy: Policy) -> Score {
  claim result.merit() == remedy.merit_on_corrected_verdicts(
    histories.map(each => history.counted_part(each.attempts)),
    policy,
  )

  solves = histories.map(each => remedy.solve_on_corrected_verdicts(each, policy))
  score = ranking.score_of(solves.filter_map(each => each))
  proof ranking.score_has_merit(score, solves, each => each)
  proof ranking.corrected_solves_add_up(
    solves,
    histories.map(each => history.counted_part(each.attempts)),
    policy,
  )
  score
}
