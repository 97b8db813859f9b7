// Why places go by rank alone where no team has a limit.
part of rejudge

proof fn row_goes_by_rank(at: Int, standings: [Standing], contest: Contest) {
  require are_standings_of(standings, contest), refusals.is_acceptable(contest)
  require places.has_no_limits(contest), 0 <= at < contest.teams.size

  spec rows = in_team_order(standings, contest)
  claim goes_by_rank(rows[at], standings, contest)

  row = rows[at]
  now = merits_now(rows)
  best = merits_at_best(rows)
  corrected = corrected_merits(contest)
  prove standings.has(row) and row.team == contest.teams[at].name
  prove is_placed(row, at, now, best, contest) and is_ranked(row, standings, contest)
  prove every i, each in rows { now[i] <= best[i] } by {
    rulings_keep_score_between_now_and_best(each, contest, each, contest)
  }

  prove is_placed_on_rank(row, standings, contest) and not row.is_passed_over by {
    places.only_rank_counts(at, now[at], now, contest)
    merits_count_rivals(standings, contest, row.score.merit())
  }

  prove is_entitled_on_rank(row, contest) by {
    places.only_rank_counts(at, corrected[at], corrected, contest)
    prove corrected.count(each => each > corrected[at]) == ahead_when_corrected(row.team, contest)
  }

  prove row.is_provisional == is_provisional_on_rank(row, standings, contest) by {
    places.only_rank_counts(at, best[at], now, contest)
    places.only_rank_counts(at, now[at], best, contest)
    places.better_odds(at, now[at], best, contest, best[at], now, contest)

    // Those count rivals in the order of `teams`, and the rule on rank counts them in the
    // standings.
    merits_count_rivals(standings, contest, best_merit(row))
    merits_count_rivals(standings, contest, row.score.merit())
  }
}

proof fn merits_count_rivals(standings: [Standing], contest: Contest, own: Merit) {
  spec rows = in_team_order(standings, contest)

  require is_permutation(standings, rows)

  claim merits_now(rows).count(each => each > own)
    == standings.count(rival => rival.score.merit() > own)
  claim merits_at_best(rows).count(each => each > own)
    == standings.count(rival => best_merit(rival) > own)

  // Both counts are of the same rows, in another order.
  team_order_keeps_counts(standings, contest, rival => rival.score.merit() > own)
  team_order_keeps_counts(standings, contest, rival => best_merit(rival) > own)
}

proof fn rank_is_at_most_position(standings: [Standing], at: Int, contest: Contest) {
  require every row in standings { is_placed_on_rank(row, standings, contest) }
  require is_best_first(standings, contest.teams), 0 <= at < standings.size
  claim standings[at].rank <= at + 1

  own = standings[at].score
  prove every row in standings[at..] { not ranking.is_ahead(row.score, own) }
  prove standings[at..].count(row => ranking.is_ahead(row.score, own)) == 0
}

proof fn too_many_qualify_only_on_a_tie(standings: [Standing], contest: Contest) {
  require every row in standings { is_placed_on_rank(row, standings, contest) }
  require is_best_first(standings, contest.teams)
  require standings.count(row => row.place is :qualified) > contest.places
  claim has_tie_across(standings, contest.places)

  line = contest.places
  prove standings[line..].count(row => row.place is :qualified) > 0
  prove standings[line].rank <= line
  first_out = standings[line].score
  last_in = standings[line - 1].score
  if ranking.is_ahead(last_in, first_out) {
    prove standings[..line].count(row => ranking.is_ahead(row.score, first_out)) == line
  }
}

// An entitled team has solved enough, so it missed out on rank alone, and the teams above the line
// have solved enough too.
proof fn entitled_only_when_full(standings: [Standing], at: Int, contest: Contest) {
  require every row in standings { is_placed_on_rank(row, standings, contest) }
  require is_best_first(standings, contest.teams)
  require 0 <= at < standings.size, standings[at].place is :entitled
  require is_scored(standings[at], contest), is_entitled_on_rank(standings[at], contest)
  claim standings.count(row => row.place is :qualified) >= contest.places

  line = contest.places
  remedies_take_no_solve_away(standings[at], contest)
  rank_is_at_most_position(standings, at, contest)
  prove every i in 0..line { standings[i].place is :qualified }
}

proof fn remedies_take_no_solve_away(row: Standing, contest: Contest) {
  require is_scored(row, contest)
  claim row.score.solved >= solved_in(corrected_merit(row.team, contest))

  tried = history.problems_tried(contest, row.team)
  counted = tried.map(each => counted_attempts(contest, row.team, each))
  prove every at, own in row.remedies {
    if counted[at].last()?.corrected == :accepted { own.solve is not none }
  }

  ranking.score_has_merit(row.score, row.remedies, each => each.solve)
  prove counted.count(each => each.last()?.corrected == :accepted)
    <= row.remedies.count(own => own.solve is not none)
}
