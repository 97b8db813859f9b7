// The library's entry points: `read_contest` reads the judges' records, and `revise` turns them
// into revised results.
pub module

part src/standings, src/spec/standings
part src/guarantees, src/proofs/standings, src/proofs/rows, src/proofs/comparing
part src/proofs/retries, src/proofs/doubt, src/proofs/corrected, src/proofs/positions
part src/proofs/fixes

import json { Json }
import unicode
import ./src/contest
import ./src/history { Attempt, Entrant, History, attempts_of, comes_before, counted_attempts }
import ./src/institutions { Roster, limit_of }
import ./src/places
import ./src/ranking { Merit, solved_in }
import ./src/refusals { Accepted }
import ./src/reliance
import ./src/remedy { Precedents }
import ./src/rulings
import ./src/spelling

// What the judges supply, and why it can be refused.
pub type Contest = contest.Contest
pub type Team = contest.Team
pub type InstitutionLimit = contest.InstitutionLimit
pub type Submission = contest.Submission
pub type Verdict = contest.Verdict
pub type Seconds = contest.Seconds
pub type Policy = contest.Policy
pub type Action = contest.Action
pub type Ruling = contest.Ruling
pub type Decision = contest.Decision
pub type Invalid = contest.Invalid

// The parts of a revision.
pub type Score = ranking.Score
pub type Place = places.Place
pub type ExtraPlaces = places.ExtraPlaces
pub type Waiver = places.Waiver
pub type Remedy = remedy.Remedy
pub type Solve = remedy.Solve
pub type WrongfulRejection = remedy.WrongfulRejection
pub type FalseAcceptance = remedy.FalseAcceptance
pub type Finding = reliance.Finding
pub type Case = rulings.Case

pub data Standing {
  team: Text,
  institution: Text? = none,
  rank: Int,
  score: Score,
  original_rank: Int,
  original_score: Score,
  corrected_rank: Int,  // on the corrected verdicts alone, with nothing upheld or refunded
  place: Place,
  is_passed_over: Bool = false,  // it has no place only because of its institution's limit
  is_provisional: Bool,          // a ruling on an open case might change whether the team qualifies
  remedies: List<Remedy>,        // one for each problem that the team tried
}

pub data Revision {
  standings: List<Standing>,  // best first, and tied teams in the contest's order
  cases: List<Case>,
  waivers: List<Waiver> = [],  // in the order of each institution's first team
  extra_places: ExtraPlaces,
}

pub Revision is Json

// Reads the judges' JSON for `revise`. Unlike `json.decode`, it refuses a misspelled field, since
// skipping one could drop an invitation, a correction or a ruling.
pub fn read_contest(source: [u8]) -> Contest fails json.Error {
  json.decode_strict<Contest>(source)
}

// Fails if the records contradict themselves.
pub fn revise(contest: Contest) -> Revision fails Invalid {
  // No records crash it, unless a penalty overflows, which takes over 10^11 submissions.
  claim never panics except [remedy.Credit.to_solve, prelude.Slice.sum]

  // Records are refused just when they contradict themselves.
  claim succeeds == refusals.is_acceptable(contest)

  // Each team has one row, whose remedies and scores come from its own submissions.
  claim if succeeds {
    is_permutation(result.standings.map(row => row.team), contest.teams.map(team => team.name))
  }

  claim if succeeds {
    every row in result.standings {
      rulings.are_remedies_of(row.remedies, row.team, contest)
        and is_added_up(row, result.standings)
    }
  }

  // The cases are just the histories that are waiting for a ruling.
  claim if succeeds { rulings.are_open_cases(result.cases, contest) }

  // A confirmed invitation is never withdrawn.
  claim if succeeds {
    every team in contest.teams {
      any row in result.standings { honors_invitation(team, row) }
    }
  }

  claim if succeeds {
    every row in result.standings { is_ranked(row, result.standings, contest) }
  }

  // The rules on places go by each team's position in `teams`.
  claim if succeeds {
    rows = in_team_order(result.standings, contest)
    is_permutation(result.standings, rows) and every at, team in contest.teams {
      row_in(result, team.name) == rows[at] and rows[at].institution == team.institution
    }
  }

  claim if succeeds {
    are_placed(in_team_order(result.standings, contest), contest)
  }

  claim if succeeds {
    awarded = in_team_order(result.standings, contest).map(row => row.place)
    places.are_waivers(result.waivers, awarded, contest)
  }

  // There are just enough extra places to seat everyone.
  claim if succeeds {
    seated = result.standings.count(row => row.place is not :no_place)
    result.extra_places.total() == max(seated - contest.places, 0)
  }

  // The contest's own places go to the qualified teams, then the protected, and then the entitled.
  claim if succeeds {
    qualified = result.standings.count(row => row.place is :qualified)
    protected = result.standings.count(row => row.place is :protected)
    extra = result.extra_places
    extra.for_ties == max(qualified - contest.places, 0)
      and extra.for_ties + extra.for_invitations == max(qualified + protected - contest.places, 0)
      and 0 <= extra.for_invitations <= protected
      and 0 <= extra.for_remedies <= result.standings.count(row => row.place is :entitled)
  }

  // The ceiling would seat every provisional team as well.
  claim if succeeds {
    seated_or_provisional =
      result.standings.count(row => row.place is not :no_place or row.is_provisional)
    result.extra_places.at_most == max(seated_or_provisional - contest.places, 0)
  }

  claim if succeeds { is_best_first(result.standings, contest.teams) }

  Accepted { entrants, roster, precedents } = refusals.check(contest)
  remedies = rulings.remedies_of_all(entrants, precedents, contest)
  var standings = rows_of(entrants, remedies, roster, contest)
  prove standings.map(row => row.team) == contest.teams.map(team => team.name)
  waivers = places.waivers(standings.map(row => row.place), roster, proof_only(contest))
  spec unsorted = standings
  standings.sort_by(standing => standing.rank)
  proof permutation_map(standings, unsorted, row => row.team)
  proof sorting_keeps_ties(standings, unsorted, contest.teams)
  proof team_order_undoes_sorting(standings, unsorted, contest)
  proof places_add_up(standings)
  provisional_without_place = standings.count(row => row.is_provisional and row.place is :no_place)
  Revision {
    standings,
    cases: rulings.open_cases(entrants, remedies, proof_only(contest)),
    waivers,
    extra_places: places.extra_places(
      standings.map(row => row.place),
      provisional_without_place,
      contest.places,
    ),
  }
}
