// Why more time for a fix can only make a team's upheld acceptances later.
part of rejudge

proof fn longer_fix_delays_solve(
  x: Remedy,
  y: Remedy,
  team: Str,
  contest: Contest,
  slower: Contest,
) {
  require adds_only_fix_time(contest, slower), x.problem == y.problem
  require rulings.is_owed(x, team, contest), rulings.is_owed(y, team, slower)
  claim remedy.is_only_delayed(x, y)

  remedy.longer_fix_delays_counted_remedy(
    x,
    y,
    counted_attempts(contest, team, x.problem),
    contest.policy,
    slower.policy,
    contest.duration,
    rulings.decision_for(team, x.problem, contest),
  )
}

proof fn longer_fix_delays_score(x: Standing, contest: Contest, y: Standing, slower: Contest) {
  require adds_only_fix_time(contest, slower)
  require x.team == y.team, is_scored(x, contest), is_scored(y, slower)
  claim only_loses_time(x, y)

  prove every at, own in x.remedies { remedy.is_only_delayed(own, y.remedies[at]) } by {
    longer_fix_delays_solve(own, y.remedies[at], x.team, contest, slower)
  }

  was = x.remedies.map(each => each.solve)
  now = y.remedies.map(each => each.solve)
  prove was == now or any own in x.remedies { own.false_acceptance?.action == :uphold }
  ranking.better_solves_have_more_merit(now, was)
  ranking.score_has_merit(x.score, x.remedies, each => each.solve)
  ranking.score_has_merit(y.score, y.remedies, each => each.solve)
}
