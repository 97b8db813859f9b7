// Lemmas that compare outcomes under the rule on qualifying.
part of places

// These two are `ahead_from` and `counted_ahead` with no team left out.
spec fn above_from(institution: Text?, own: Merit, field: [Merit], teams: [Team]) -> Int {
  members(institution, teams).count(other => is_above(other, own, field))
}

spec fn counted_above(own: Merit, field: [Merit], contest: Contest) -> Int {
  names_of(contest.teams)
    .sum(name => capped(above_from(name, own, field, contest.teams), limit_of(name, contest)))
}

proof fn without_one(institution: Text?, at: Int, teams: [Team], test: fn(Int) -> Bool) {
  require 0 <= at < teams.size
  claim members(institution, teams).count(other => other != at and test(other))
    == members(institution, teams).count(test)
      - Int(teams[at].institution == institution and test(at))

  count_differs_at(
    range_list(0, teams.size),
    at,
    other => institutions.is_from(institution, other, teams) and other != at and test(other),
    other => institutions.is_from(institution, other, teams) and test(other),
  )
}

// Leaving a team out changes the count of its own institution alone.
proof fn leaving_out(at: Int, own: Merit, field: [Merit], contest: Contest) {
  require 0 <= at < contest.teams.size

  spec home = contest.teams[at].institution
  spec at_home = above_from(home, own, field, contest.teams)
  spec others = at_home - Int(is_above(at, own, field))
  claim ahead_from(home, at, own, field, contest.teams) == others
  claim counted_ahead(at, own, field, contest)
    == counted_above(own, field, contest)
      - capped(at_home, limit_of(home, contest))
      + capped(others, limit_of(home, contest))

  names = names_of(contest.teams)
  prove every name in names {
    ahead_from(name, at, own, field, contest.teams)
      == above_from(name, own, field, contest.teams)
        - Int(name == home and is_above(at, own, field))
  } by {
    without_one(name, at, contest.teams, other => is_above(other, own, field))
  }

  sum_differs_at(
    names,
    names.find_where(name => name == home) else 0,
    name => capped(ahead_from(name, at, own, field, contest.teams), limit_of(name, contest)),
    name => capped(above_from(name, own, field, contest.teams), limit_of(name, contest)),
  )
}

pub proof fn twins_fare_alike(i: Int, j: Int, own: Merit, field: [Merit], contest: Contest) {
  require field.size == contest.teams.size,
    0 <= i < field.size,
    0 <= j < field.size,
    field[i] == field[j]
  require are_limited_alike(contest.teams[i].institution, contest.teams[j].institution, contest)
  claim outcome_for(i, own, field, contest) == outcome_for(j, own, field, contest)

  leaving_out(i, own, field, contest)
  leaving_out(j, own, field, contest)
}

pub spec fn have_same_places(a: Contest, b: Contest) -> Bool {
  a.teams == b.teams
    and a.places == b.places
    and a.policy.min_solved == b.policy.min_solved
    and a.places_per_institution == b.places_per_institution
    and a.institution_limits == b.institution_limits
}

pub proof fn same_places_same_outcome(at: Int, own: Merit, field: [Merit], a: Contest, b: Contest) {
  require have_same_places(a, b)
  claim outcome_for(at, own, field, a) == outcome_for(at, own, field, b)
}

// A team that qualifies still does with a better score, or against a weaker field.
pub proof fn better_odds(
  at: Int,
  low: Merit,
  strong: [Merit],
  a: Contest,
  high: Merit,
  weak: [Merit],
  b: Contest,
) {
  require have_same_places(a, b), low <= high
  require weak.size == strong.size, every other, each in weak { each <= strong[other] }
  claim if outcome_for(at, low, strong, a) is :qualifies {
    outcome_for(at, high, weak, b) is :qualifies
  }

  prove every name: Text? {
    ahead_from(name, at, high, weak, a.teams) <= ahead_from(name, at, low, strong, a.teams)
  }

  prove counted_ahead(at, high, weak, a) <= counted_ahead(at, low, strong, a)
}

// Each team is in just one institution.
proof fn institutions_add_up(teams: [Team], test: fn(Int) -> Bool) {
  claim names_of(teams).sum(name => members(name, teams).count(test))
    == range_list(0, teams.size).count(test)

  names = names_of(teams)
  all = range_list(0, teams.size)

  sum_by_rows_or_columns(
    names,
    all,
    (name, at) => Int(institutions.is_from(name, at, teams) and test(at)),
    name => members(name, teams).count(test),
    at => Int(test(at)),
  )
}

pub proof fn only_rank_counts(at: Int, own: Merit, field: [Merit], contest: Contest) {
  require has_no_limits(contest), field.size == contest.teams.size, 0 <= at < field.size

  spec ahead = field.count(each => each > own) - Int(field[at] > own)
  claim outcome_for(at, own, field, contest)
    == if is_enough(ahead, solved_in(own), contest) { :qualifies } else { :falls_short }

  leaving_out(at, own, field, contest)
  institutions_add_up(contest.teams, other => is_above(other, own, field))
  prove counted_above(own, field, contest)
    == range_list(0, field.size).count(other => is_above(other, own, field))
  prove counted_above(own, field, contest) == field.count(each => each > own)
}
