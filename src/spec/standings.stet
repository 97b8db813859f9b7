// What the standings have to be, for claims. It's written apart from the code on purpose.
part of rejudge

// Each team has one row with all that the rules give it, and the best come first.
spec fn are_standings_of(standings: [Standing], contest: Contest) -> Bool {
  has_one_row_each(standings, contest)
    and (every row in standings {
      rulings.are_remedies_of(row.remedies, row.team, contest)
        and is_added_up(row, standings)
        and is_ranked(row, standings, contest)
    })
    and is_best_first(standings, contest.teams)
    and are_placed(in_team_order(standings, contest), contest)
    and every team in contest.teams {
      any row in standings { honors_invitation(team, row) }
    }
}

// The rules on places go by each team's position in `teams`, so this also ties the rows to those.
spec fn has_one_row_each(standings: [Standing], contest: Contest) -> Bool {
  rows = in_team_order(standings, contest)
  is_permutation(standings.map(row => row.team), contest.teams.map(team => team.name))
    and is_permutation(standings, rows)
    and rows.size == contest.teams.size
    and every at, team in contest.teams {
      standings.first_where(row => row.team == team.name) == rows[at]
        and rows[at].institution == team.institution
    }
}

spec fn are_waivers_for(waivers: [Waiver], standings: [Standing], contest: Contest) -> Bool {
  places.are_waivers(waivers, in_team_order(standings, contest).map(row => row.place), contest)
}

// The extra places seat everyone who has a place, and the ceiling every provisional team as well.
// The `available` places go to the qualified teams, then the protected, and then the entitled.
spec fn are_just_enough(extra: ExtraPlaces, standings: [Standing], available: Int) -> Bool {
  qualified = standings.count(row => row.place is :qualified)
  protected = standings.count(row => row.place is :protected)
  entitled = standings.count(row => row.place is :entitled)
  seated = standings.count(row => row.place is not :no_place)
  seated_or_provisional = standings.count(row => row.place is not :no_place or row.is_provisional)
  extra.total() == max(seated - available, 0)
    and extra.for_ties == max(qualified - available, 0)
    and extra.for_ties + extra.for_invitations == max(qualified + protected - available, 0)
    and 0 <= extra.for_invitations <= protected
    and 0 <= extra.for_remedies <= entitled
    and extra.at_most == max(seated_or_provisional - available, 0)
}

// There's a row for each team, in the order of `teams`, with all that the rules give it.
spec fn are_rows_of(rows: [Standing], contest: Contest) -> Bool {
  rows.size == contest.teams.size
    and (every at, row in rows {
      row.institution == contest.teams[at].institution
        and honors_invitation(contest.teams[at], row)
        and rulings.are_remedies_of(row.remedies, row.team, contest)
        and is_added_up(row, rows)
        and is_ranked(row, rows, contest)
    })
    and are_placed(rows, contest)
}

// The row's scores add up its remedies, and its original rank goes by the original scores.
spec fn is_added_up(row: Standing, standings: [Standing]) -> Bool {
  ranking.adds_up(row.score, row.remedies.filter_map(each => each.solve))
    and ranking.adds_up(row.original_score, row.remedies.filter_map(each => each.original_solve))
    and row.original_rank
      == 1 + standings.count(rival => ranking.is_ahead(rival.original_score, row.original_score))
}

// Ranks ignore institutions.
spec fn is_ranked(row: Standing, standings: [Standing], contest: Contest) -> Bool {
  row.rank == standings.count(rival => ranking.is_ahead(rival.score, row.score)) + 1
    and row.corrected_rank == ahead_when_corrected(row.team, contest) + 1
}

// `row` is the team's. If invited it's qualified or protected, and if not it's never protected.
spec fn honors_invitation(team: Team, row: Standing) -> Bool {
  row.team == team.name
    and if team.has_confirmed_invitation {
      row.place is :qualified | :protected
    } else {
      row.place is not :protected
    }
}

// `rows` are in the order of `teams`, and each has the place and the marks that the scores earn.
spec fn are_placed(rows: [Standing], contest: Contest) -> Bool {
  every at, row in rows {
    is_placed(row, at, merits_now(rows), merits_at_best(rows), contest)
  }
}

spec fn is_placed(row: Standing, at: Int, now: [Merit], best: [Merit], contest: Contest) -> Bool {
  outcome = places.outcome_for(at, row.score.merit(), now, contest)
  (row.place is :qualified) == (outcome is :qualifies)
    and (row.place is :qualified | :protected
      or (row.place is :entitled) == qualifies_when_corrected(at, contest))
    and row.is_passed_over == (row.place is :no_place and outcome is :over_limit)
    and row.is_provisional == places.is_provisional(at, now, best, contest)
}

spec fn merits_now(rows: [Standing]) -> [Merit] { rows.map(row => row.score.merit()) }

spec fn merits_at_best(rows: [Standing]) -> [Merit] { rows.map(row => best_merit(row)) }

spec fn best_merit(row: Standing) -> Merit {
  ranking.merit_of(row.remedies.map(each => remedy.best_solve_of(each)))
}

// The best team comes first, and tied teams are in the order of `teams`.
spec fn is_best_first(standings: [Standing], teams: [Team]) -> Bool {
  every j in 0..standings.size {
    every i in 0..j { is_listed_above(standings[i], standings[j], teams) }
  }
}

spec fn is_listed_above(above: Standing, below: Standing, teams: [Team]) -> Bool {
  above.rank < below.rank
    or above.rank == below.rank and any j, later in teams {
      later.name == below.team and any i in 0..j { teams[i].name == above.team }
    }
}

pub spec fn in_team_order(standings: [Standing], contest: Contest) -> [Standing] {
  contest.teams.filter_map(team => standings.first_where(row => row.team == team.name))
}

// `at` is the team's position in `teams`.
pub spec fn qualifies_when_corrected(at: Int, contest: Contest) -> Bool {
  field = corrected_merits(contest)
  0 <= at < field.size and places.outcome_for(at, field[at], field, contest) is :qualifies
}

pub spec fn corrected_merits(contest: Contest) -> [Merit] {
  contest.teams.map(team => corrected_merit(team.name, contest))
}

pub spec fn ahead_when_corrected(team: Str, contest: Contest) -> Int {
  contest.teams.count(
    rival => corrected_merit(rival.name, contest) > corrected_merit(team, contest)
  )
}

// The team's score from the log, with nothing upheld or refunded, as a key like `Score.merit`.
pub spec fn corrected_merit(team: Str, contest: Contest) -> Merit {
  tried = history.problems_tried(contest, team)
  remedy.merit_on_corrected_verdicts(
    tried.map(each => counted_attempts(contest, team, each)),
    contest.policy,
  )
}
