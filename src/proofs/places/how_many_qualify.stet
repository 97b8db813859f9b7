// Lemmas about how many teams qualify. Teams are positions in the contest's list.
part of places

pub spec fn is_qualified(at: Int, field: [Merit], contest: Contest) -> Bool {
  0 <= at < field.size and outcome_for(at, field[at], field, contest) is :qualifies
}

pub spec fn are_untied(teams: [Int], field: [Merit], contest: Contest) -> Bool {
  every a in teams {
    every b in teams {
      if is_qualified(a, field, contest) and is_qualified(b, field, contest) {
        a == b or field[a] != field[b]
      }
    }
  }
}

spec fn merit_at(at: Int, field: [Merit]) -> Merit { field.get(at) else (0, 0, 0) }

spec fn lowest(teams: [Int], field: [Merit]) -> Int {
  claim teams.is_empty() or teams.has(result)
  claim every at in teams { merit_at(at, field) >= merit_at(result, field) }

  last = teams.last() else return 0
  rest = lowest(teams[..teams.size - 1], field)
  if teams.size == 1 or merit_at(last, field) < merit_at(rest, field) { last } else { rest }
}

// Without a tie, all of the others that qualify beat the last of them.
pub proof fn untied_teams_keep_to_the_limit(institution: Text?, field: [Merit], contest: Contest) {
  spec own = members(institution, contest.teams)

  require field.size == contest.teams.size, are_untied(own, field, contest)

  claim if limit_of(institution, contest) is some(limit) {
    own.count(at => is_qualified(at, field, contest)) <= limit
  }

  qualified = own.filter(at => is_qualified(at, field, contest))
  if qualified.size > 0 {
    last = lowest(qualified, field)
    prove own.has(last) and is_qualified(last, field, contest)
    prove every at in own {
      if at != last and is_qualified(at, field, contest) { is_above(at, field[last], field) }
    }

    prove own.count(at => at != last and is_qualified(at, field, contest))
      <= ahead_from(institution, last, field[last], field, contest.teams)
    without_one(institution, last, contest.teams, at => is_qualified(at, field, contest))
  }
}

pub proof fn untied_teams_fit(field: [Merit], contest: Contest) {
  spec all = range_list(0, field.size)

  require field.size == contest.teams.size, are_untied(all, field, contest)

  claim all.count(at => is_qualified(at, field, contest)) <= contest.places

  teams = contest.teams
  qualified = all.filter(at => is_qualified(at, field, contest))
  if qualified.size > 0 {
    last = lowest(qualified, field)
    prove is_qualified(last, field, contest)
    prove every at in all {
      if at != last and is_qualified(at, field, contest) { is_above(at, field[last], field) }
    } by {
      prove qualified.has(at)
    }

    prove every name in names_of(teams) {
      members(name, teams).count(at => at != last and is_qualified(at, field, contest))
        <= capped(ahead_from(name, last, field[last], field, teams), limit_of(name, contest))
    } by {
      prove every at in members(name, teams) { all.has(at) }
      untied_teams_keep_to_the_limit(name, field, contest)
      without_one(name, last, teams, at => is_qualified(at, field, contest))
    }

    institutions_add_up(teams, at => at != last and is_qualified(at, field, contest))
    prove all.count(at => at != last and is_qualified(at, field, contest))
      <= counted_ahead(last, field[last], field, contest)
    count_differs_at(
      all,
      last,
      at => at != last and is_qualified(at, field, contest),
      at => is_qualified(at, field, contest),
    )
  }
}

pub spec fn is_qualified_above(at: Int, own: Merit, field: [Merit], contest: Contest) -> Bool {
  is_qualified(at, field, contest) and is_above(at, own, field)
}

// Every team above the score is within the contest's places, though maybe not within its limit.
spec fn all_fit_above(own: Merit, field: [Merit], contest: Contest) -> Bool {
  every each in field {
    each <= own or counted_above(each, field, contest) < contest.places
  }
}

proof fn fewer_are_above(at: Int, own: Merit, field: [Merit]) {
  require is_above(at, own, field)
  claim field.count(each => each > field[at]) < field.count(each => each > own)
}

proof fn institution_sends_its_share(
  institution: Text?,
  own: Merit,
  field: [Merit],
  contest: Contest,
) {
  require field.size == contest.teams.size, solved_in(own) >= contest.policy.min_solved
  require all_fit_above(own, field, contest)

  spec teams = members(institution, contest.teams)
  claim teams.count(at => is_qualified_above(at, own, field, contest))
    >= capped(above_from(institution, own, field, contest.teams), limit_of(institution, contest))

  decreases field.count(each => each > own)

  if teams.first_where(at => is_above(at, own, field) and not is_qualified(at, field, contest))
      is some(out) {
    leaving_out(out, field[out], field, contest)
    fewer_are_above(out, own, field)
    institution_sends_its_share(institution, field[out], field, contest)
    prove teams.count(at => is_qualified_above(at, field[out], field, contest))
      <= teams.count(at => is_qualified_above(at, own, field, contest))
  } else {
    count_same(
      teams,
      at => is_qualified_above(at, own, field, contest),
      at => is_above(at, own, field),
    )
  }
}

proof fn places_are_filled_from_above(own: Merit, field: [Merit], contest: Contest) {
  require field.size == contest.teams.size, solved_in(own) >= contest.policy.min_solved

  spec qualified =
    range_list(0, field.size).count(at => is_qualified_above(at, own, field, contest))
  claim qualified >= min(counted_above(own, field, contest), contest.places)

  decreases field.count(each => each > own)

  if field.find_where(each => each > own and counted_above(each, field, contest) >= contest.places)
      is some(out) {
    places_are_filled_from_above(field[out], field, contest)
  } else {
    prove every name in names_of(contest.teams) {
      members(name, contest.teams).count(at => is_qualified_above(at, own, field, contest))
        >= capped(above_from(name, own, field, contest.teams), limit_of(name, contest))
    } by {
      institution_sends_its_share(name, own, field, contest)
    }

    institutions_add_up(contest.teams, at => is_qualified_above(at, own, field, contest))
  }
}

// What keeps a team out is teams that qualify: enough to fill the places, or its institution's.
pub proof fn only_qualifiers_keep_a_team_out(
  team: Int,
  own: Merit,
  field: [Merit],
  contest: Contest,
) {
  require field.size == contest.teams.size, 0 <= team < field.size
  require own == field[team],
    solved_in(own) >= contest.policy.min_solved,
    not is_qualified(team, field, contest)

  spec home = contest.teams[team].institution
  claim range_list(0, field.size).count(at => is_qualified_above(at, own, field, contest))
      >= contest.places
    or limit_of(home, contest) is some(limit)
      and members(home, contest.teams).count(at => is_qualified_above(at, own, field, contest))
        >= limit

  leaving_out(team, own, field, contest)
  places_are_filled_from_above(own, field, contest)
  if counted_above(own, field, contest) < contest.places {
    prove every each in field {
      each <= own or counted_above(each, field, contest) <= counted_above(own, field, contest)
    } by {
      if each > own {
        prove every name: Text? {
          above_from(name, each, field, contest.teams)
            <= above_from(name, own, field, contest.teams)
        }
      }
    }

    institution_sends_its_share(home, own, field, contest)
  }
}

pub proof fn waiver_is_listed(
  institution: Text,
  limit: Size,
  waivers: [Waiver],
  awarded: [Place],
  contest: Contest,
) {
  require are_waivers(waivers, awarded, contest), names_of(contest.teams).has(institution)
  require limit_of(institution, contest) == limit,
    seated_from(institution, awarded, contest.teams) > limit
  claim waivers.any(each => each.institution == institution)
}
