// Lemmas about the rows in the order of `teams`.
part of rejudge

proof fn team_order_undoes_sorting(sorted: [Standing], rows: [Standing], contest: Contest) {
  require is_permutation(sorted, rows), contest.teams.all_distinct(team => team.name)
  require rows.size == contest.teams.size,
    every at, row in rows { row.team == contest.teams[at].name }
  claim every at, team in contest.teams {
    sorted.first_where(row => row.team == team.name) == rows[at]
  }

  claim in_team_order(sorted, contest) == rows
}

proof fn team_order_keeps_counts(
  standings: [Standing],
  contest: Contest,
  test: fn(Standing) -> Bool,
) {
  require is_permutation(standings, in_team_order(standings, contest))
  claim standings.count(test) == in_team_order(standings, contest).count(test)
}

proof fn equal_scores_are_placed_alike(rows: [Standing], i: Int, j: Int, contest: Contest) {
  require are_placed(rows, contest),
    rows.size == contest.teams.size,
    0 <= i < rows.size,
    0 <= j < rows.size
  require places.are_limited_alike(
    contest.teams[i].institution,
    contest.teams[j].institution,
    contest,
  )
  require rows[i].score == rows[j].score, best_merit(rows[i]) == best_merit(rows[j])
  require corrected_merits(contest)[i] == corrected_merits(contest)[j]

  spec x = rows[i]
  spec y = rows[j]
  claim x.is_provisional == y.is_provisional
  claim (x.place is :qualified) == (y.place is :qualified)
  claim if (x.place is :protected) == (y.place is :protected) {
    x.place == y.place and x.is_passed_over == y.is_passed_over
  }

  // The two have the same outcome now, at best, at worst, and on the corrected verdicts.
  now = merits_now(rows)
  best = merits_at_best(rows)
  corrected = corrected_merits(contest)
  places.twins_fare_alike(i, j, now[i], now, contest)
  places.twins_fare_alike(i, j, best[i], now, contest)
  places.twins_fare_alike(i, j, now[i], best, contest)
  places.twins_fare_alike(i, j, corrected[i], corrected, contest)
}

proof fn rows_qualify_by_position(contest: Contest, revision: Revision) {
  require revise(contest) returns revision

  spec rows = in_team_order(revision.standings, contest)
  claim every at, row in rows {
    revision.standings.has(row)
      and row.team == contest.teams[at].name
      and row.institution == contest.teams[at].institution
      and (row.place is :qualified) == places.is_qualified(at, merits_now(rows), contest)
  }
}

// `by_position` is the same test as `by_row`, given the row's position in `teams`.
proof fn count_by_position(
  contest: Contest,
  revision: Revision,
  institution: Text?,
  by_row: fn(Standing) -> Bool,
  by_position: fn(Int) -> Bool,
) {
  require revise(contest) returns revision

  spec rows = in_team_order(revision.standings, contest)

  require every at, row in rows { by_row(row) == by_position(at) }

  claim revision.standings.count(by_row) == range_list(0, contest.teams.size).count(by_position)
  claim revision.standings.count(row => row.institution == institution and by_row(row))
    == institutions.members(institution, contest.teams).count(by_position)

  all = range_list(0, contest.teams.size)
  team_order_keeps_counts(revision.standings, contest, by_row)
  prove rows.count(by_row) == all.count(by_position)
  prove rows.count(row => row.institution == institution and by_row(row))
    == all.count(at => institutions.is_from(institution, at, contest.teams) and by_position(at))
  team_order_keeps_counts(
    revision.standings,
    contest,
    row => row.institution == institution and by_row(row),
  )
  members_are_counted(institution, contest.teams, by_position)
}

proof fn members_are_counted(institution: Text?, teams: [Team], test: fn(Int) -> Bool) {
  claim institutions.members(institution, teams).count(test) == range_list(0, teams.size)
    .count(at => institutions.is_from(institution, at, teams) and test(at))
}
