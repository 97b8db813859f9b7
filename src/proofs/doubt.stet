// Why further rulings leave each team between its present result and the one that it hopes for.
part of rejudge

proof fn rulings_keep_solve_within_hopes(
  x: Remedy,
  y: Remedy,
  team: Str,
  contest: Contest,
  ruled: Contest,
) {
  require history.is_sound_log(contest),
    adds_only_rulings(contest, ruled),
    rulings.are_sound(ruled.rulings, ruled)
  require x.problem == y.problem, rulings.is_owed(x, team, contest), rulings.is_owed(y, team, ruled)
  claim remedy.is_as_good(y.solve, x.solve) and remedy.is_as_good(remedy.hoped_for(x), y.solve)

  counted = counted_attempts(contest, team, x.problem)
  prove counted == counted_attempts(ruled, team, x.problem)

  if rulings.is_open(x.problem, counted, contest) {
    history.are_own_submissions(contest, team, x.problem)
    remedy.ruling_is_within_hopes(
      x,
      y,
      counted,
      contest,
      rulings.decision_for(team, x.problem, ruled),
    )
  } else {
    remedies_agree(x, team, contest, y, team, ruled)
  }
}

proof fn rulings_keep_score_within_hopes(
  x: Standing,
  contest: Contest,
  y: Standing,
  ruled: Contest,
) {
  require adds_only_rulings(contest, ruled), rulings.are_sound(ruled.rulings, ruled)
  require x.team == y.team, is_scored(x, contest), is_scored(y, ruled)
  claim x.score.merit() <= y.score.merit() <= best_merit(x)

  prove every at, own in x.remedies {
    remedy.is_as_good(y.remedies[at].solve, own.solve)
      and remedy.is_as_good(remedy.hoped_for(own), y.remedies[at].solve)
  } by {
    rulings_keep_solve_within_hopes(own, y.remedies[at], x.team, contest, ruled)
  }

  solves = y.remedies.map(each => each.solve)
  ranking.better_results_have_more_merit(x.remedies.map(each => each.solve), solves)
  ranking.better_results_have_more_merit(solves, x.remedies.map(each => remedy.hoped_for(each)))
  ranking.score_has_merit(x.score, x.remedies, each => each.solve)
}

spec fn is_within_hopes(team: Str, before: Revision, after: Revision) -> Bool {
  row_in(before, team) is some(x)
    and row_in(after, team) is some(y)
    and x.score.merit() <= y.score.merit() <= best_merit(x)
}

proof fn rank_is_within_hopes(
  x: Standing,
  contest: Contest,
  before: Revision,
  y: Standing,
  ruled: Contest,
  after: Revision,
) {
  require revise(contest) returns before, revise(ruled) returns after, contest.teams == ruled.teams
  require every team in contest.teams { is_within_hopes(team.name, before, after) }
  require row_in(before, x.team) == x, row_in(after, x.team) == y

  spec ahead = after.standings.count(rival => ranking.is_ahead(rival.score, y.score))
  claim before.standings.count(rival => rival.score.merit() > best_merit(x)) <= ahead
  claim ahead
    <= before.standings.count(rival => best_merit(rival) > x.score.merit())
      - Int(best_merit(x) > x.score.merit())

  each_team_has_one_row(contest, before)
  count_by_team(ruled, after, rival => ranking.is_ahead(rival.score, y.score))
  count_by_team(contest, before, rival => rival.score.merit() > best_merit(x))
  count_by_team(contest, before, rival => best_merit(rival) > x.score.merit())
  prove is_within_hopes(x.team, before, after)
  prove contest.teams.count(
    team => row_in(before, team.name) is some(row) and row.score.merit() > best_merit(x)
  )
    <= contest.teams.count(
      team => row_in(after, team.name) is some(row) and ranking.is_ahead(row.score, y.score)
    )
  count_grows(
    contest.teams,
    contest.teams.find_where(team => team.name == x.team) else 0,
    team => row_in(after, team.name) is some(row) and ranking.is_ahead(row.score, y.score),
    team => row_in(before, team.name) is some(row) and best_merit(row) > x.score.merit(),
  )
}

proof fn count_grows(teams: [Team], at: Int, narrow: fn(Team) -> Bool, wide: fn(Team) -> Bool) {
  require 0 <= at < teams.size, not narrow(teams[at])
  require every team in teams { wide(team) or not narrow(team) }
  claim teams.count(narrow) + Int(wide(teams[at])) <= teams.count(wide)
}
