// Turns the teams' remedies into their rows of the standings.
part of rejudge

// `remedies` and the result are in the order of `entrants`.
fn rows_of(
  entrants: [Entrant],
  remedies: [List<Remedy>],
  roster: Roster,
  contest: Contest,
) -> List<Standing> {
  proved require history.are_entrants(entrants, contest), institutions.is_roster(roster, contest)
  proved require rulings.are_remedies_of_all(remedies, contest)
  claim are_rows_of(result, contest)

  now = scores_by(remedies, each => each.solve)
  original = scores_by(remedies, each => each.original_solve)
  corrected = corrected_scores(entrants, contest)
  best = best_scores(remedies)

  ranks = ranking.ranks(now)
  original_ranks = ranking.ranks(original)
  corrected_ranks = ranking.ranks(corrected)
  awards = places.awards(now, best, corrected, roster, contest)

  rows = List.filled_by(entrants.size, at => Standing {
    team: entrants[at].name,
    institution: contest.teams[at].institution,
    rank: ranks[at],
    score: now[at],
    original_rank: original_ranks[at],
    original_score: original[at],
    corrected_rank: corrected_ranks[at],
    place: awards[at].place,
    is_passed_over: awards[at].is_passed_over,
    is_provisional: awards[at].is_provisional,
    remedies: remedies[at],
  })

  prove rows.map(row => row.score) == now and rows.map(row => row.original_score) == original
  prove merits_now(rows) == places.merits(now) and merits_at_best(rows) == places.merits(best)
  rows
}

fn scores_by(remedies: [List<Remedy>], solve: fn(Remedy) -> Solve?) -> List<Score> {
  claim result.size == remedies.size
  claim every at, own in remedies { ranking.adds_up(result[at], own.filter_map(solve)) }

  remedies.map(own => ranking.score_of(own.filter_map(solve)))
}

// Each team's score if all of its open cases were upheld.
fn best_scores(remedies: [List<Remedy>]) -> List<Score> {
  claim result.size == remedies.size
  claim every at, own in remedies {
    result[at].merit() == ranking.merit_of(own.map(each => remedy.best_solve_of(each)))
  } by {
    ranking.score_has_merit(result[at], own, each => remedy.best_solve_of(each))
  }

  scores_by(remedies, each => each.best_solve())
}

// Each entrant's score on the corrected verdicts alone.
fn corrected_scores(entrants: [Entrant], contest: Contest) -> List<Score> {
  proved require history.are_entrants(entrants, contest)
  claim result.size == entrants.size
  claim places.merits(result) == corrected_merits(contest)
  claim every at, score in result {
    result.count(rival => ranking.is_ahead(rival, score))
      == ahead_when_corrected(entrants[at].name, contest)
  }

  scores = entrants.map(entrant => corrected_score(entrant.histories, contest.policy))
  prove every at, team in contest.teams {
    scores[at].merit() == corrected_merit(team.name, contest)
  } by {
    prove entrants[at].histories.map(each => history.counted_part(each.attempts))
      == history.problems_tried(contest, team.name)
        .map(each => counted_attempts(contest, team.name, each))
  }

  scores
}

fn corrected_score(histories: [History], policy: Policy) -> Score {
  claim result.merit() == remedy.merit_on_corrected_verdicts(
    histories.map(each => history.counted_part(each.attempts)),
    policy,
  )

  solves = histories.map(each => remedy.solve_on_corrected_verdicts(each, policy))
  score = ranking.score_of(solves.filter_map(each => each))
  proof ranking.score_has_merit(score, solves, each => each)
  proof ranking.corrected_solves_add_up(
    solves,
    histories.map(each => history.counted_part(each.attempts)),
    policy,
  )
  score
}

// Tied teams stay in the order of `teams`.
fn in_rank_order(take rows: List<Standing>, contest: ProofOnly<Contest>) -> List<Standing> {
  proved require history.is_sound_log(contest), are_rows_of(rows, contest)
  claim are_standings_of(result, contest) and in_team_order(result, contest) == old rows

  rows.sort_by(row => row.rank)
  proof sorted_rows_are_standings(rows, old rows, contest)
  rows
}

fn extra_places_for(standings: [Standing], available: Size) -> ExtraPlaces {
  claim are_just_enough(result, standings, available)

  provisional_without_place = standings.count(row => row.is_provisional and row.place is :no_place)
  places.extra_places(standings.map(row => row.place), provisional_without_place, available)
}
