// Lemmas that compare two rows, which may be from different revisions.
part of rejudge

spec fn have_same_rules(a: Contest, b: Contest) -> Bool {
  a.duration == b.duration and a.policy == b.policy and a.problems == b.problems
}

// Team `a` in one contest has the same history and ruling on the problem as `b` in the other.
spec fn are_alike(problem: Str, a: Str, of_a: Contest, b: Str, of_b: Contest) -> Bool {
  counted_attempts(of_a, a, problem) == counted_attempts(of_b, b, problem)
    and rulings.decision_for(a, problem, of_a) == rulings.decision_for(b, problem, of_b)
}

proof fn remedies_agree(x: Remedy, a: Str, of_a: Contest, y: Remedy, b: Str, of_b: Contest) {
  require have_same_rules(of_a, of_b),
    x.problem == y.problem,
    are_alike(x.problem, a, of_a, b, of_b)
  require rulings.is_owed(x, a, of_a), rulings.is_owed(y, b, of_b)
  claim are_same_remedy(x, y)
}

spec fn is_scored(row: Standing, contest: Contest) -> Bool {
  history.is_sound_log(contest)
    and rulings.are_remedies_of(row.remedies, row.team, contest)
    and ranking.adds_up(row.score, row.remedies.filter_map(each => each.solve))
}

proof fn scores_agree(x: Standing, of_x: Contest, y: Standing, of_y: Contest) {
  require have_same_rules(of_x, of_y), is_scored(x, of_x), is_scored(y, of_y)
  require every problem in of_x.problems { are_alike(problem, x.team, of_x, y.team, of_y) }
  claim x.score == y.score and best_merit(x) == best_merit(y)

  history.same_problems_tried(of_x, x.team, of_y, y.team)
  prove every at, own in x.remedies { are_same_remedy(own, y.remedies[at]) } by {
    remedies_agree(own, x.team, of_x, y.remedies[at], y.team, of_y)
  }

  prove x.remedies.map(each => remedy.best_solve_of(each))
    == y.remedies.map(each => remedy.best_solve_of(each))
  ranking.score_has_merit(x.score, x.remedies, each => each.solve)
  ranking.score_has_merit(y.score, y.remedies, each => each.solve)
}

proof fn same_attempts_same_remedies(x: Standing, y: Standing, contest: Contest) {
  require is_scored(x, contest), is_scored(y, contest)
  require every problem in contest.problems {
    attempts_of(contest, x.team, problem) == attempts_of(contest, y.team, problem)
  }

  claim x.remedies == y.remedies

  history.same_problems_tried(contest, x.team, contest, y.team)
  prove every at, own in x.remedies { own == y.remedies[at] } by {
    remedies_agree(own, x.team, contest, y.remedies[at], y.team, contest)
  }
}

proof fn same_scores_same_places(a: Contest, before: Revision, b: Contest, after: Revision) {
  require revise(a) returns before, revise(b) returns after
  require have_same_rules(a, b), have_same_histories(a, b), places.have_same_places(a, b)
  require every team in a.teams {
    row_in(before, team.name)?.score == row_in(after, team.name)?.score
  }

  claim every team in a.teams {
    row_in(before, team.name) is some(x)
      and row_in(after, team.name) is some(y)
      and x.rank == y.rank
      and x.corrected_rank == y.corrected_rank
      and x.place == y.place
  }

  each_team_has_one_row(a, before)
  each_team_has_one_row(b, after)
  corrected_rankings_agree(a, b)
  prove every team in a.teams {
    row_in(before, team.name)?.rank == row_in(after, team.name)?.rank
  } by {
    if row_in(before, team.name) is some(x) and row_in(after, team.name) is some(y) {
      prove is_ranked(x, before.standings, a) and is_ranked(y, after.standings, b)
      count_by_team(a, before, rival => ranking.is_ahead(rival.score, x.score))
      count_by_team(b, after, rival => ranking.is_ahead(rival.score, y.score))
      count_same(
        a.teams,
        other => row_in(before, other.name) is some(row) and ranking.is_ahead(row.score, x.score),
        other => row_in(after, other.name) is some(row) and ranking.is_ahead(row.score, y.score),
      )
    }
  }

  was = in_team_order(before.standings, a)
  now = in_team_order(after.standings, b)
  prove every at, x in was { x.score == now[at].score } by {
    prove row_in(before, a.teams[at].name) == x and row_in(after, a.teams[at].name) == now[at]
  }

  prove merits_now(was) == merits_now(now)
  prove every at, x in was { x.place == now[at].place } by {
    places.same_places_same_outcome(at, x.score.merit(), merits_now(was), a, b)
  }

  prove every at, team in a.teams {
    row_in(before, team.name) == was[at]
      and row_in(after, team.name) == now[at]
      and was[at].corrected_rank == now[at].corrected_rank
  } by {
    prove is_ranked(was[at], before.standings, a) and is_ranked(now[at], after.standings, b)
  }
}
