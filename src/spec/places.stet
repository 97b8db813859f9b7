// What the places and the waivers have to be, for claims. It's written apart from the code on
// purpose.
part of places

// The rule on qualifying, for the team at `at` if it has the score `own`. `field` has each team's
// score, in the contest's order.
pub spec fn outcome_for(at: Int, own: Merit, field: [Merit], contest: Contest) -> Outcome {
  institution = contest.teams.get(at)?.institution
  if not is_enough(counted_ahead(at, own, field, contest), solved_in(own), contest) {
    :falls_short
  } else if limit_of(institution, contest) is some(limit)
      and ahead_from(institution, at, own, field, contest.teams) >= limit {
    :over_limit
  } else {
    :qualifies
  }
}

pub spec fn is_enough(ahead: Int, solved: Int, contest: Contest) -> Bool {
  ahead < contest.places and solved >= contest.policy.min_solved
}

pub spec fn has_no_limits(contest: Contest) -> Bool {
  every team in contest.teams { limit_of(team.institution, contest) is none }
}

// They're the same institution, or neither has a limit.
pub spec fn are_limited_alike(a: Text?, b: Text?, contest: Contest) -> Bool {
  a == b or limit_of(a, contest) is none and limit_of(b, contest) is none
}

// No institution counts against a team for more than its limit.
pub spec fn counted_ahead(at: Int, own: Merit, field: [Merit], contest: Contest) -> Int {
  names_of(contest.teams)
    .sum(name => capped(ahead_from(name, at, own, field, contest.teams), limit_of(name, contest)))
}

pub spec fn ahead_from(
  institution: Text?,
  at: Int,
  own: Merit,
  field: [Merit],
  teams: [Team],
) -> Int {
  members(institution, teams).count(other => other != at and is_above(other, own, field))
}

pub spec fn is_above(at: Int, own: Merit, field: [Merit]) -> Bool {
  0 <= at < field.size and field[at] > own
}

pub spec fn capped(count: Int, limit: Size?) -> Int {
  if limit is some(most) { min(count, most) } else { count }
}

pub spec fn merits(scores: [Score]) -> [Merit] { scores.map(score => score.merit()) }

// There's one for each institution that's over its limit, in the order of their first teams.
pub spec fn are_waivers(waivers: [Waiver], awarded: [Place], contest: Contest) -> Bool {
  lists_waivers(waivers, names_of(contest.teams), awarded, contest)
}

spec fn lists_waivers(
  waivers: [Waiver],
  names: [Text?],
  awarded: [Place],
  contest: Contest,
) -> Bool {
  over = names.filter(name => is_over(name, awarded, contest))
  waivers.size == over.size and every at, waiver in waivers {
    over[at] == waiver.institution
      and limit_of(over[at], contest) == waiver.limit
      and seated_from(over[at], awarded, contest.teams) == waiver.places
  }
}

spec fn is_over(institution: Text?, awarded: [Place], contest: Contest) -> Bool {
  limit_of(institution, contest) is some(limit)
    and seated_from(institution, awarded, contest.teams) > limit
}

pub spec fn seated_from(institution: Text?, awarded: [Place], teams: [Team]) -> Int {
  members(institution, teams).count(at => awarded.get(at) != :no_place)
}

// The team would qualify if only its own open cases were upheld, and wouldn't if only its rivals'
// were. `unmarked_places_are_final` shows that no other place can change.
pub spec fn is_provisional(at: Int, now: [Merit], best: [Merit], contest: Contest) -> Bool {
  0 <= at < min(now.size, best.size)
    and outcome_for(at, best[at], now, contest) is :qualifies
    and outcome_for(at, now[at], best, contest) is not :qualifies
}
