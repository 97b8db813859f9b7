// Lemmas about the ranking on the corrected verdicts alone.
part of rejudge

proof fn corrected_merits_agree(a: Str, of_a: Contest, b: Str, of_b: Contest) {
  require history.is_sound_log(of_a), history.is_sound_log(of_b), have_same_rules(of_a, of_b)
  require every problem in of_a.problems {
    counted_attempts(of_a, a, problem) == counted_attempts(of_b, b, problem)
  }

  claim corrected_merit(a, of_a) == corrected_merit(b, of_b)

  history.same_problems_tried(of_a, a, of_b, b)
  tried = history.problems_tried(of_a, a)
  prove tried.map(each => counted_attempts(of_a, a, each))
    == tried.map(each => counted_attempts(of_b, b, each))
}

spec fn have_same_histories(a: Contest, b: Contest) -> Bool {
  a.teams == b.teams and every team in a.teams {
    every problem in a.problems {
      counted_attempts(a, team.name, problem) == counted_attempts(b, team.name, problem)
    }
  }
}

proof fn corrected_rankings_agree(a: Contest, b: Contest) {
  require history.is_sound_log(a), history.is_sound_log(b)
  require have_same_rules(a, b), have_same_histories(a, b), places.have_same_places(a, b)
  claim every team in a.teams {
    ahead_when_corrected(team.name, a) == ahead_when_corrected(team.name, b)
  }

  claim every at in 0..a.teams.size {
    qualifies_when_corrected(at, a) == qualifies_when_corrected(at, b)
  }

  prove every team in a.teams {
    corrected_merit(team.name, a) == corrected_merit(team.name, b)
  } by {
    corrected_merits_agree(team.name, a, team.name, b)
  }

  field = corrected_merits(a)
  prove field == corrected_merits(b)
}

proof fn remedies_take_no_solve_away(row: Standing, contest: Contest) {
  require is_scored(row, contest)
  claim row.score.solved >= solved_in(corrected_merit(row.team, contest))

  tried = history.problems_tried(contest, row.team)
  counted = tried.map(each => counted_attempts(contest, row.team, each))
  prove every at, own in row.remedies {
    if counted[at].last()?.corrected == :accepted { own.solve is not none }
  }

  ranking.score_has_merit(row.score, row.remedies, each => each.solve)
  prove counted.count(each => each.last()?.corrected == :accepted)
    <= row.remedies.count(own => own.solve is not none)
}

// An entitled team has solved enough, so it missed out on rank alone, and the teams above the line
// have solved enough too.
proof fn entitled_only_when_full(standings: [Standing], at: Int, contest: Contest) {
  require every row in standings { is_placed_on_rank(row, standings, contest) }
  require is_best_first(standings, contest.teams)
  require 0 <= at < standings.size, standings[at].place is :entitled
  require is_scored(standings[at], contest), is_entitled_on_rank(standings[at], contest)
  claim standings.count(row => row.place is :qualified) >= contest.places

  line = contest.places
  remedies_take_no_solve_away(standings[at], contest)
  rank_is_at_most_position(standings, at, contest)
  prove every i in 0..line { standings[i].place is :qualified }
}
