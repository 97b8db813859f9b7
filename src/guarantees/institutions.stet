// What an institution's limit can and can't do to a team, and when it needs a waiver.
part of rejudge

// A team that has solved enough only fails to qualify if the teams that beat it and do qualify fill
// the places, or fill its institution's limit. So a team that's passed over keeps nobody out.
pub proof fn only_qualified_teams_keep_us_out(contest: Contest, revision: Revision, us: Standing) {
  require revise(contest) returns revision, revision.standings.has(us)

  require us.score.solved >= contest.policy.min_solved, us.place is not :qualified

  claim revision.standings.count(row => is_qualified_above(row, us)) >= contest.places
    or limit_of(us.institution, contest) is some(limit)
      and revision.standings.count(
        row => row.institution == us.institution and is_qualified_above(row, us)
      ) >= limit

  rows = in_team_order(revision.standings, contest)
  now = merits_now(rows)
  at = rows.find_where(row => row == us) else 0
  prove rows.has(us) and rows[at] == us
  own = us.score.merit()
  places.only_qualifiers_keep_a_team_out(at, own, now, contest)
  count_by_position(
    contest,
    revision,
    us.institution,
    row => is_qualified_above(row, us),
    other => places.is_qualified_above(other, own, now, contest),
  )
}

pub spec fn is_qualified_above(row: Standing, other: Standing) -> Bool {
  row.place is :qualified and ranking.is_ahead(row.score, other.score)
}

// More of an institution's teams qualify than its limit only if two of those tie. Its other places
// are for invitations and entitlements.
pub proof fn only_a_tie_qualifies_too_many(
  contest: Contest,
  revision: Revision,
  institution: Text?,
  limit: Size,
) {
  require revise(contest) returns revision, limit_of(institution, contest) == limit
  claim revision.standings.count(row => row.institution == institution and row.place is :qualified)
      <= limit
    or any x in revision.standings {
      any y in revision.standings {
        x.institution == institution and y.institution == institution and qualify_on_a_tie(x, y)
      }
    }

  rows = in_team_order(revision.standings, contest)
  now = merits_now(rows)
  rows_qualify_by_position(contest, revision)
  count_by_position(
    contest,
    revision,
    institution,
    row => row.place is :qualified,
    at => places.is_qualified(at, now, contest),
  )
  if places.are_untied(institutions.members(institution, contest.teams), now, contest) {
    places.untied_teams_keep_to_the_limit(institution, now, contest)
  }
}

// An institution has a waiver just when the standings give it more places than its limit.
pub proof fn too_many_places_need_a_waiver(
  contest: Contest,
  revision: Revision,
  institution: Text,
) {
  require revise(contest) returns revision

  spec seated =
    revision.standings.count(row => row.institution == institution and row.place is not :no_place)
  claim revision.waivers.any(each => each.institution == institution)
    == (limit_of(institution, contest) is some(limit) and seated > limit)
  claim every each in revision.waivers {
    if each.institution == institution {
      each.places == seated and limit_of(institution, contest) == each.limit
    }
  }

  awarded = in_team_order(revision.standings, contest).map(row => row.place)
  count_by_position(
    contest,
    revision,
    institution,
    row => row.place is not :no_place,
    at => awarded.get(at) != :no_place,
  )
  prove seated == places.seated_from(institution, awarded, contest.teams)
  prove seated == 0 or institutions.names_of(contest.teams).has(institution)
  if limit_of(institution, contest) is some(limit) and seated > limit {
    places.waiver_is_listed(institution, limit, revision.waivers, awarded, contest)
  }
}

// White space at a name's ends never makes a second institution.
pub proof fn a_stray_space_makes_no_institution(
  contest: Contest,
  revision: Revision,
  a: Team,
  b: Team,
) {
  require revise(contest) returns revision, contest.teams.has(a), contest.teams.has(b)
  claim if a.institution is some(x)
      and b.institution is some(y)
      and unicode.trim(x) == unicode.trim(y) {
    x == y
  }

  if a.institution is some(x) and b.institution is some(y) {
    spelling.institutions_have_one_spelling(contest, x, y)
  }
}
