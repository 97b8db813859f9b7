// Why further rulings leave each team between its present result and its best one.
part of rejudge

proof fn rulings_keep_solve_between_now_and_best(
  x: Remedy,
  y: Remedy,
  team: Str,
  contest: Contest,
  ruled: Contest,
) {
  require history.is_sound_log(contest),
    adds_only_rulings(contest, ruled),
    rulings.fit_their_cases(ruled.rulings, ruled)
  require x.problem == y.problem, rulings.is_owed(x, team, contest), rulings.is_owed(y, team, ruled)
  claim remedy.is_as_good(y.solve, x.solve) and remedy.is_as_good(remedy.best_solve_of(x), y.solve)

  counted = counted_attempts(contest, team, x.problem)
  prove counted == counted_attempts(ruled, team, x.problem)

  if rulings.is_open(x.problem, counted, contest) {
    history.are_own_submissions(contest, team, x.problem)
    remedy.ruling_is_between_now_and_best(
      x,
      y,
      counted,
      contest,
      rulings.decision_for(team, x.problem, ruled),
    )
  } else {
    remedies_agree(x, team, contest, y, team, ruled)
  }
}

proof fn rulings_keep_score_between_now_and_best(
  x: Standing,
  contest: Contest,
  y: Standing,
  ruled: Contest,
) {
  require adds_only_rulings(contest, ruled), rulings.fit_their_cases(ruled.rulings, ruled)
  require x.team == y.team, is_scored(x, contest), is_scored(y, ruled)
  claim x.score.merit() <= y.score.merit() <= best_merit(x)

  prove every at, own in x.remedies {
    remedy.is_as_good(y.remedies[at].solve, own.solve)
      and remedy.is_as_good(remedy.best_solve_of(own), y.remedies[at].solve)
  } by {
    rulings_keep_solve_between_now_and_best(own, y.remedies[at], x.team, contest, ruled)
  }

  solves = y.remedies.map(each => each.solve)
  ranking.better_solves_have_more_merit(x.remedies.map(each => each.solve), solves)
  ranking.better_solves_have_more_merit(solves, x.remedies.map(each => remedy.best_solve_of(each)))
  ranking.score_has_merit(x.score, x.remedies, each => each.solve)
}

spec fn is_between_now_and_best(team: Str, before: Revision, after: Revision) -> Bool {
  row_in(before, team) is some(x)
    and row_in(after, team) is some(y)
    and x.score.merit() <= y.score.merit() <= best_merit(x)
}

// `was` and `now` are the rows before and after the rulings, in the order of `teams`.
proof fn unmarked_outcome_is_final(
  at: Int,
  was: [Standing],
  contest: Contest,
  now: [Standing],
  ruled: Contest,
) {
  require places.have_same_places(contest, ruled), are_placed(was, contest), are_placed(now, ruled)
  require was.size == now.size, 0 <= at < was.size
  require every i, x in was { x.score.merit() <= now[i].score.merit() <= best_merit(x) }
  claim was[at].is_provisional or (was[at].place is :qualified) == (now[at].place is :qualified)

  low = merits_now(was)
  real = merits_now(now)
  high = merits_at_best(was)
  places.better_odds(at, low[at], high, contest, real[at], real, ruled)
  places.better_odds(at, real[at], real, ruled, high[at], low, contest)
  places.better_odds(at, low[at], high, contest, low[at], low, contest)
  places.better_odds(at, low[at], low, contest, high[at], low, contest)
}
