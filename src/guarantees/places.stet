// What follows from the rules on places. The rules themselves are in src/spec/standings.stet.
part of rejudge

// A team that qualifies on the corrected verdicts alone has a place, whatever the policy and the
// rulings give to other teams.
pub proof fn no_remedy_costs_a_place(contest: Contest, revision: Revision, at: Int) {
  require revise(contest) returns revision, 0 <= at < contest.teams.size
  require qualifies_when_corrected(at, contest)
  claim row_in(revision, contest.teams[at].name) is some(row) and row.place is not :no_place
}

// No place is asked for a tie unless two qualified teams do tie.
pub proof fn places_for_ties_need_a_tie(contest: Contest, revision: Revision) {
  require revise(contest) returns revision, revision.extra_places.for_ties > 0
  claim any x in revision.standings {
    any y in revision.standings { qualify_on_a_tie(x, y) }
  }

  rows = in_team_order(revision.standings, contest)
  now = merits_now(rows)
  rows_qualify_by_position(contest, revision)
  count_by_position(
    contest,
    revision,
    none,
    row => row.place is :qualified,
    at => places.is_qualified(at, now, contest),
  )
  if places.are_untied(range_list(0, now.size), now, contest) {
    places.untied_teams_fit(now, contest)
  }
}

// Where no team has a limit, places, marks and extra places go by rank alone.
pub proof fn without_limits_places_go_by_rank(contest: Contest, revision: Revision) {
  require revise(contest) returns revision, places.has_no_limits(contest)

  spec standings = revision.standings
  claim every row in standings { goes_by_rank(row, standings, contest) }
  claim revision.waivers.is_empty()
  claim revision.extra_places.for_remedies == standings.count(row => row.place is :entitled)

  // No place is asked for a tie unless the first team past the line is level with the one above.
  claim if revision.extra_places.for_ties > 0 { has_tie_across(standings, contest.places) }

  prove revision.waivers.is_empty()
  rows = in_team_order(standings, contest)
  prove every at, row in rows { goes_by_rank(row, standings, contest) } by {
    row_goes_by_rank(at, standings, contest)
  }

  permutation_has_same_items(standings, rows)
  prove every row in standings { goes_by_rank(row, standings, contest) }
  if standings.count(row => row.place is :qualified) > contest.places {
    too_many_qualify_only_on_a_tie(standings, contest)
  }

  if standings.find_where(row => row.place is :entitled) is some(at) {
    entitled_only_when_full(standings, at, contest)
  }

  places_add_up(standings)
}

pub spec fn goes_by_rank(row: Standing, standings: [Standing], contest: Contest) -> Bool {
  is_placed_on_rank(row, standings, contest)
    and is_entitled_on_rank(row, contest)
    and row.is_provisional == is_provisional_on_rank(row, standings, contest)
    and not row.is_passed_over
}

pub spec fn is_placed_on_rank(row: Standing, standings: [Standing], contest: Contest) -> Bool {
  ahead = standings.count(rival => ranking.is_ahead(rival.score, row.score))
  row.rank == ahead + 1
    and (row.place is :qualified) == places.is_enough(ahead, row.score.solved, contest)
}

pub spec fn is_entitled_on_rank(row: Standing, contest: Contest) -> Bool {
  row.place is :qualified | :protected
    or (row.place is :entitled) == places.is_enough(
      ahead_when_corrected(row.team, contest),
      solved_in(corrected_merit(row.team, contest)),
      contest,
    )
}

pub spec fn is_provisional_on_rank(row: Standing, standings: [Standing], contest: Contest) -> Bool {
  now = row.score.merit()
  best = best_merit(row)
  ahead_at_best = standings.count(rival => rival.score.merit() > best)
  ahead_at_worst = standings.count(rival => best_merit(rival) > now) - Int(best > now)
  places.is_enough(ahead_at_best, solved_in(best), contest)
    != places.is_enough(ahead_at_worst, solved_in(now), contest)
}

// The former name of `is_provisional_on_rank`, which callers' own claims may use.
pub spec fn is_in_doubt_on_rank(row: Standing, standings: [Standing], contest: Contest) -> Bool {
  is_provisional_on_rank(row, standings, contest)
}

pub spec fn has_tie_across(standings: [Standing], line: Int) -> Bool {
  0 < line < standings.size and standings[line].score == standings[line - 1].score
}
