// Why sorting each institution's scores and keeping the best counts rivals as the rule does.
part of places

spec fn is_side(side: [Score], institution: Institution, field: [Score]) -> Bool {
  (institution.limit is none or ranking.is_in_order(side)) and every score: Score {
    side.count(rival => is_ahead(rival, score))
      == institution.teams.count(at => is_above(at, score.merit(), merits(field)))
  }
}

// How many teams of the first `done` institutions count against the score.
spec fn counted_in(
  sides: [List<Score>],
  institutions: [Institution],
  done: Int,
  score: Score,
) -> Int {
  range_list(0, done).sum(at => {
    side = sides.get(at) else []
    capped(side.count(rival => is_ahead(rival, score)), institutions.get(at)?.limit)
  })
}

proof fn the_best_count_first(side: [Score], limit: Size, score: Score) {
  require ranking.is_in_order(side)
  claim side[..min(limit, side.size)].count(rival => is_ahead(rival, score))
    == min(side.count(rival => is_ahead(rival, score)), limit)
}

proof fn sides_count_rivals(
  at: Int,
  score: Score,
  field: [Score],
  sides: [List<Score>],
  roster: Roster,
  contest: Contest,
) {
  require is_roster(roster, contest), field.size == contest.teams.size, 0 <= at < field.size
  require sides.size == roster.institutions.size
  require every i, side in sides { is_side(side, roster.institutions[i], field) }

  spec own = contest.teams[at].institution
  spec at_home = sides[roster.homes[at]].count(rival => is_ahead(rival, score))
  spec others = at_home - Int(is_ahead(field[at], score))
  claim ahead_from(own, at, score.merit(), merits(field), contest.teams) == others
  claim counted_ahead(at, score.merit(), merits(field), contest)
    == counted_in(sides, roster.institutions, sides.size, score)
      - capped(at_home, limit_of(own, contest))
      + capped(others, limit_of(own, contest))

  prove every i, name in names_of(contest.teams) {
    above_from(name, score.merit(), merits(field), contest.teams)
      == sides[i].count(rival => is_ahead(rival, score))
  }

  prove counted_above(score.merit(), merits(field), contest)
    == counted_in(sides, roster.institutions, sides.size, score)
  leaving_out(at, score.merit(), merits(field), contest)
}
