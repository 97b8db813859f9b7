// Who is in a case, what a ruling decides, and what no ruling can change.
part of rejudge

// A team is in a case just when its false acceptance is referred, and the case has both its solves.
pub proof fn referred_acceptances_are_cases(
  contest: Contest,
  revision: Revision,
  team: Str,
  problem: Str,
) {
  require revise(contest) returns revision

  spec own = remedy_in(revision, team, problem)
  claim is_in_a_case(revision, team, problem) == (own?.false_acceptance?.action == :refer)
  claim every open in revision.cases {
    if open.problem == problem and open.teams.has(team) {
      own?.false_acceptance == open.acceptance and own?.solve == open.solve_if_revoked
    }
  }

  counted = counted_attempts(contest, team, problem)
  remedy_is_owed(contest, revision, team, problem)
  history.only_tried_problems_have_attempts(contest, team, problem)
  prove every open in revision.cases {
    if open.problem == problem and open.teams.has(team) {
      own?.false_acceptance == open.acceptance
        and own?.solve == open.solve_if_revoked
        and open.acceptance.action is :refer
    }
  } by {
    rulings.case_is_on_each_teams_history(open, team, contest)
    remedy.counted_remedy_is_unique(
      own?.solve,
      own?.false_acceptance,
      open.solve_if_revoked,
      open.acceptance,
      counted,
      contest.policy,
      contest.duration,
      none,
    )
  }

  if rulings.is_open(problem, counted, contest) { prove contest.problems.has(problem) }
}

// A ruling decides the case for every team with that history, and for no other team.
pub proof fn a_ruling_reaches_its_case(
  contest: Contest,
  revision: Revision,
  team: Str,
  problem: Str,
) {
  require revise(contest) returns revision

  spec counted = counted_attempts(contest, team, problem)
  spec found = remedy_in(revision, team, problem)?.false_acceptance
  claim (found?.is_by_ruling == true)
    == any ruling in contest.rulings { rulings.covers(ruling, problem, counted, contest) }
  claim every ruling in contest.rulings {
    if rulings.covers(ruling, problem, counted, contest) {
      if ruling.decision is :uphold { found?.action == :uphold } else { found?.action == :revoke }
    }
  }

  remedy_is_owed(contest, revision, team, problem)
}

// A ruling that gives a time never decides an acceptance submitted at another, for any team that it
// reaches. If it gives none, there was no other false acceptance that it could have meant.
pub proof fn a_ruling_keeps_to_its_acceptance(
  contest: Contest,
  revision: Revision,
  ruling: Ruling,
  team: Str,
) {
  require revise(contest) returns revision, contest.rulings.has(ruling)

  spec counted = counted_attempts(contest, team, ruling.problem)
  claim if rulings.covers(ruling, ruling.problem, counted, contest) {
    match ruling.submitted_at {
      some(time) =>
        remedy_in(revision, team, ruling.problem)?.false_acceptance?.submitted_at == time
      none => counted.count(each => reliance.is_false(each)) == 1
    }
  }

  remedy_is_owed(contest, revision, team, ruling.problem)
}

// However the judges rule on any of the open cases, only a provisional place can change, and no
// team's score falls. `ruled` is `contest` with those rulings added.
pub proof fn unmarked_places_are_final(
  contest: Contest,
  before: Revision,
  ruled: Contest,
  after: Revision,
) {
  require revise(contest) returns before, revise(ruled) returns after
  require adds_only_rulings(contest, ruled)
  claim every team in contest.teams {
    row_in(before, team.name) is some(x)
      and row_in(after, team.name) is some(y)
      and (x.is_provisional or x.place == y.place)
      and not ranking.is_ahead(x.score, y.score)
  }

  each_team_has_one_row(contest, before)
  each_team_has_one_row(ruled, after)
  corrected_rankings_agree(contest, ruled)
  prove every team in contest.teams { is_between_now_and_best(team.name, before, after) } by {
    if row_in(before, team.name) is some(x) and row_in(after, team.name) is some(y) {
      rulings_keep_score_between_now_and_best(x, contest, y, ruled)
    }
  }

  was = in_team_order(before.standings, contest)
  now = in_team_order(after.standings, ruled)
  prove every at, x in was { x.score.merit() <= now[at].score.merit() <= best_merit(x) } by {
    prove is_between_now_and_best(contest.teams[at].name, before, after)
  }

  prove every at, x in was { x.is_provisional or x.place == now[at].place } by {
    unmarked_outcome_is_final(at, was, contest, now, ruled)
    prove honors_invitation(contest.teams[at], x) and honors_invitation(contest.teams[at], now[at])
  }
}

// However the judges rule on any of the open cases, the extra places stay within the ceiling that
// the organizers were given.
pub proof fn rulings_stay_within_the_ceiling(
  contest: Contest,
  before: Revision,
  ruled: Contest,
  after: Revision,
) {
  require revise(contest) returns before, revise(ruled) returns after
  require adds_only_rulings(contest, ruled)
  claim after.extra_places.total() <= before.extra_places.at_most

  unmarked_places_are_final(contest, before, ruled, after)
  count_by_team(ruled, after, row => row.place is not :no_place)
  count_by_team(contest, before, row => row.place is not :no_place or row.is_provisional)
  prove contest.teams.count(
    team => row_in(after, team.name) is some(row) and row.place is not :no_place
  )
    <= contest.teams.count(team => {
      row_in(before, team.name) is some(row) and (row.place is not :no_place or row.is_provisional)
    })
}

pub spec fn adds_only_rulings(contest: Contest, ruled: Contest) -> Bool {
  ruled == Contest { ..contest, rulings: ruled.rulings }
    and every ruling in contest.rulings { ruled.rulings.has(ruling) }
}

// Once there's no open case, no place is provisional.
pub proof fn settled_places_are_not_marked(contest: Contest, revision: Revision) {
  require revise(contest) returns revision, revision.cases.is_empty()
  claim every row in revision.standings { not row.is_provisional }

  prove every row in revision.standings { best_merit(row) == row.score.merit() } by {
    prove rulings.are_remedies_of(row.remedies, row.team, contest)
    prove every own in row.remedies { remedy.best_solve_of(own) == own.solve } by {
      referred_acceptances_are_cases(contest, revision, row.team, own.problem)
      remedy_is_owed(contest, revision, row.team, own.problem)
      history.only_tried_problems_have_attempts(contest, row.team, own.problem)
      if remedy_in(revision, row.team, own.problem) is some(found) {
        remedies_agree(own, row.team, contest, found, row.team, contest)
      }
    }

    ranking.score_has_merit(row.score, row.remedies, each => each.solve)
  }

  rows = in_team_order(revision.standings, contest)
  prove merits_at_best(rows) == merits_now(rows)
  prove every row in rows { not row.is_provisional }
}
