// Checks the institutions' limits, and sorts the teams by institution.
import ./contest { Contest, InstitutionLimit, Invalid, Team }

// The teams that have no institution share one with no name and no limit.
// `teams` are positions in the contest's list.
pub data Institution { name: Text?, limit: Size?, teams: List<Int> }

pub data Roster {
  institutions: List<Institution>,  // in the order of their first teams
  homes: List<Int>,                 // for each team, the position of its institution
}

// Fails if an institution's name is empty, or a limit is repeated or is for no team's institution.
pub fn roster(contest: Contest) -> Roster {
  claim succeeds == has_sound_institutions(contest)
  claim if succeeds { is_roster(result, contest) }

  check_for_empty_names(contest.teams)
  var groups = group_teams(contest)
  override_limits(edit groups.institutions, groups.positions, contest)
  Roster { institutions: take groups.institutions, homes: take groups.homes }
}

fn check_for_empty_names(teams: [Team]) {
  if teams.first_where(team => team.institution == "") is some(team) {
    fail Invalid.empty_institution(team.name)
  }
}

// A roster that only has the general limit so far, with each institution's position by its name.
data Groups { institutions: List<Institution>, homes: List<Int>, positions: Map<Text?, Int> }

fn group_teams(contest: Contest) -> Groups {
  claim are_grouped(result.institutions, [], contest)
  claim are_homes(result.homes, names_of(contest.teams), contest.teams)
  claim are_positions(result.positions, result.institutions)

  var positions = Map<Text?, Int>(), institutions = List<Institution>(), homes = List<Int>()
  for at, team in contest.teams {
    invariant institutions.map(each => each.name) == names_of(contest.teams[..at])
    invariant are_positions(positions, institutions)
    invariant every each in institutions {
      each.limit == limit_under(each.name, [], contest.places_per_institution)
        and each.teams
          == range_list(0, at).filter(other => is_from(each.name, other, contest.teams))
    }

    invariant are_homes(homes, institutions.map(each => each.name), contest.teams[..at])

    home = positions.get_or_insert(team.institution, institutions.size)
    if home == institutions.size {
      proof filter_none(range_list(0, at), other => is_from(team.institution, other, contest.teams))
      limit = if team.institution is none { none } else { contest.places_per_institution }
      institutions.push(Institution { name: team.institution, limit, teams: [] })
    }

    institutions[home].teams.push(at)
    homes.push(home)
  }

  Groups { institutions, homes, positions }
}

// Gives each institution in `institution_limits` its own limit.
fn override_limits(
  edit institutions: List<Institution>,
  positions: Map<Text?, Int>,
  contest: Contest,
) {
  proved require are_grouped(institutions, [], contest), are_positions(positions, institutions)
  claim succeeds == are_sound_limits(contest.institution_limits, contest.teams)
  claim if succeeds {
    are_grouped(institutions, contest.institution_limits, contest)
  }

  var overridden = Set<Text>()
  for done, entry in contest.institution_limits {
    invariant every name: Text {
      overridden.has(name)
        == contest.institution_limits[..done].any(each => each.institution == name)
    }

    invariant are_sound_limits(contest.institution_limits[..done], contest.teams)
    invariant are_grouped(institutions, contest.institution_limits[..done], contest)

    name = entry.institution
    home = positions.get(name) else fail Invalid.unknown_institution(name)
    if overridden.has(name) { fail Invalid.duplicate_limit(name) }
    overridden.add(name)
    institutions[home].limit = entry.places
  }
}

// No institution's name is empty, and each limit is the only one for some team's institution.
pub spec fn has_sound_institutions(contest: Contest) -> Bool {
  (every team in contest.teams { team.institution != "" })
    and are_sound_limits(contest.institution_limits, contest.teams)
}

spec fn are_sound_limits(limits: [InstitutionLimit], teams: [Team]) -> Bool {
  limits.all_distinct(each => each.institution)
    and every each in limits { teams.any(team => team.institution == each.institution) }
}

pub spec fn is_roster(roster: Roster, contest: Contest) -> Bool {
  are_grouped(roster.institutions, contest.institution_limits, contest)
    and are_homes(roster.homes, names_of(contest.teams), contest.teams)
}

// Each institution has its teams, and the limit that it gets if just these `limits` override.
spec fn are_grouped(
  institutions: [Institution],
  limits: [InstitutionLimit],
  contest: Contest,
) -> Bool {
  institutions.map(each => each.name) == names_of(contest.teams) and every each in institutions {
    each.limit == limit_under(each.name, limits, contest.places_per_institution)
      and each.teams == members(each.name, contest.teams)
  }
}

spec fn are_positions(positions: Map<Text?, Int>, institutions: [Institution]) -> Bool {
  every name: Text? {
    positions.get(name) == institutions.find_where(each => each.name == name)
  }
}

spec fn are_homes(homes: [Int], names: [Text?], teams: [Team]) -> Bool {
  homes.size == teams.size and every at, home in homes {
    0 <= home < names.size and names[home] == teams[at].institution
  }
}

pub spec fn limit_of(institution: Text?, contest: Contest) -> Size? {
  limit_under(institution, contest.institution_limits, contest.places_per_institution)
}

spec fn limit_under(institution: Text?, limits: [InstitutionLimit], general: Size?) -> Size? {
  name = institution else return none
  limits.first_where(each => each.institution == name)?.places else general
}

// Each of the teams' institutions once, in the order of their first teams.
pub spec fn names_of(teams: [Team]) -> [Text?] {
  claim result.all_distinct(name => name)
  claim every team in teams { result.has(team.institution) }
  claim every name in result { teams.any(team => team.institution == name) }

  last = teams.last() else return []
  earlier = names_of(teams[..teams.size - 1])
  if earlier.has(last.institution) { earlier } else { earlier + [last.institution] }
}

// The positions of the institution's teams.
pub spec fn members(institution: Text?, teams: [Team]) -> [Int] {
  claim every at in result {
    0 <= at < teams.size and teams[at].institution == institution
  }

  range_list(0, teams.size).filter(at => is_from(institution, at, teams))
}

pub spec fn is_from(institution: Text?, at: Int, teams: [Team]) -> Bool {
  0 <= at < teams.size and teams[at].institution == institution
}
