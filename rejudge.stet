// The library's entry points: `read_contest` reads the judges' records, and `revise` turns them
// into revised results.
pub module

part src/standings, src/spec/standings
part src/guarantees, src/guarantees/results, src/guarantees/acceptances, src/guarantees/rulings
part src/guarantees/places, src/guarantees/institutions
part src/proofs/rejudge/final_standings, src/proofs/rejudge/team_order
part src/proofs/rejudge/log_to_row, src/proofs/rejudge/same_histories
part src/proofs/rejudge/needless_retries, src/proofs/rejudge/further_rulings
part src/proofs/rejudge/longer_fix, src/proofs/rejudge/corrected_ranking
part src/proofs/rejudge/without_limits

import json { Json }
import unicode
import ./src/contest
import ./src/history { Attempt, Entrant, History, attempts_of, comes_before, counted_attempts }
import ./src/institutions { Roster, limit_of }
import ./src/places
import ./src/ranking { Merit, solved_in }
import ./src/refusals { Accepted }
import ./src/reliance
import ./src/remedy
import ./src/rulings
import ./src/spelling

// What the judges supply, and why it can be refused.
pub type Contest = contest.Contest
pub type Team = contest.Team
pub type InstitutionLimit = contest.InstitutionLimit
pub type Submission = contest.Submission
pub type Verdict = contest.Verdict
pub type Seconds = contest.Seconds
pub type Policy = contest.Policy
pub type Action = contest.Action
pub type Ruling = contest.Ruling
pub type Decision = contest.Decision
pub type Invalid = contest.Invalid

// The parts of a revision.
pub type Score = ranking.Score
pub type Place = places.Place
pub type ExtraPlaces = places.ExtraPlaces
pub type Waiver = places.Waiver
pub type Remedy = remedy.Remedy
pub type Solve = remedy.Solve
pub type WrongfulRejection = remedy.WrongfulRejection
pub type FalseAcceptance = remedy.FalseAcceptance
pub type Finding = reliance.Finding
pub type Case = rulings.Case

pub data Standing {
  team: Text,
  institution: Text? = none,
  rank: Int,
  score: Score,
  original_rank: Int,
  original_score: Score,
  corrected_rank: Int,  // on the corrected verdicts alone, with nothing upheld or refunded
  place: Place,
  is_passed_over: Bool = false,  // it has no place only because of its institution's limit
  is_provisional: Bool,          // a ruling on an open case might change whether the team qualifies
  remedies: List<Remedy>,        // one for each problem that the team tried
}

pub data Revision {
  standings: List<Standing>,  // best first, and tied teams in the contest's order
  cases: List<Case>,
  waivers: List<Waiver> = [],  // in the order of each institution's first team
  extra_places: ExtraPlaces,
}

pub Revision is Json

// Reads the judges' JSON for `revise`. Unlike `json.decode`, it refuses a misspelled field, since
// skipping one could drop an invitation, a correction or a ruling.
pub fn read_contest(source: [u8]) -> Contest fails json.Error {
  json.decode_strict<Contest>(source)
}

// Fails if the records contradict themselves. src/spec/ spells out what these claims say, and
// src/guarantees.stet says where each rule is proved.
pub fn revise(contest: Contest) -> Revision fails Invalid {
  // No records crash it, unless a penalty overflows, which takes over 10^11 submissions.
  claim never panics except [remedy.Credit.to_solve, prelude.Slice.sum]
  claim succeeds == refusals.is_acceptable(contest)
  claim if succeeds { are_standings_of(result.standings, contest) }
  claim if succeeds { rulings.are_open_cases(result.cases, contest) }
  claim if succeeds { are_waivers_for(result.waivers, result.standings, contest) }
  claim if succeeds {
    are_just_enough(result.extra_places, result.standings, contest.places)
  }

  Accepted { entrants, roster, precedents } = refusals.check(contest)
  remedies = rulings.remedies_of_all(entrants, precedents, contest)
  rows = rows_of(entrants, remedies, roster, contest)
  waivers = places.waivers(rows.map(row => row.place), roster, proof_only(contest))
  standings = in_rank_order(rows, proof_only(contest))
  extra_places = extra_places_for(standings, contest.places)
  cases = rulings.open_cases(entrants, remedies, proof_only(contest))
  Revision { standings, cases, waivers, extra_places }
}
