// Where to find each rule's proof, and the terms that the guarantees share.
//
// `revise` claims that its answer is just what src/spec/ describes. The guarantees follow from
// that. Each takes a team's side, and says what the judges' log earns it in what `revise` returns.
// The lemmas behind both are in src/proofs/, in a folder for each module.
//
// Rule in NOTES.md      File in src/             Claim
//  1 later submissions  guarantees/results       later_submissions_change_nothing
//  2 a correct program  guarantees/results       a_correct_program_counts
//  3 the same history   guarantees/results       same_history_same_remedy
//                                                same_histories_same_standing
//                       guarantees/rulings       a_ruling_reaches_its_case
//  4 stopping work      guarantees/acceptances   the_judges_are_told
//  5 keeping at work    guarantees/acceptances   only_a_stop_counts_as_one
//  6 time for a fix     guarantees/acceptances   a_longer_fix_only_costs_time
//  7 a ruling's time    guarantees/rulings       a_ruling_keeps_to_its_acceptance
//  8 open cases         guarantees/rulings       unmarked_places_are_final
//                                                rulings_stay_within_the_ceiling
//  9 invitations        spec/standings           honors_invitation, which `revise` claims
// 10 qualifying         spec/standings           is_placed, which `revise` claims
//                       guarantees/places        no_remedy_costs_a_place
// 11 extra places       spec/standings           are_just_enough, which `revise` claims
// 12 limits             guarantees/institutions  only_qualified_teams_keep_us_out
//                                                only_a_tie_qualifies_too_many
//                                                too_many_places_need_a_waiver
// 13 a stray space      guarantees/institutions  a_stray_space_makes_no_institution
//
// Rule 14, on misspelled fields, has a test in rejudge.tests and no proof.
part of rejudge

pub spec fn row_in(revision: Revision, team: Str) -> Standing? {
  revision.standings.first_where(row => row.team == team)
}

pub spec fn remedy_in(revision: Revision, team: Str, problem: Str) -> Remedy? {
  row = row_in(revision, team) else return none
  row.remedies.first_where(each => each.problem == problem)
}

pub spec fn is_in_a_case(revision: Revision, team: Str, problem: Str) -> Bool {
  any open in revision.cases { open.problem == problem and open.teams.has(team) }
}

// They're from the same team, for the same problem.
pub spec fn is_beside(a: Submission, b: Submission) -> Bool {
  a.team == b.team and a.problem == b.problem
}

pub spec fn qualify_on_a_tie(x: Standing, y: Standing) -> Bool {
  x.team != y.team and x.place is :qualified and y.place is :qualified and x.score == y.score
}
