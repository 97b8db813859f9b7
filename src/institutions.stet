// Checks the institutions' limits, and sorts the teams by institution.
import ./contest { Contest, Invalid, Team }

// The teams that have no institution share one with no name and no limit.
// `teams` are positions in the contest's list.
pub data Institution { name: Text?, limit: Size?, teams: List<Int> }

pub data Roster {
  institutions: List<Institution>,  // in the order of their first teams
  homes: List<Int>,                 // for each team, the position of its institution
}

// Fails if an institution's name is empty, or a limit is repeated or is for no team's institution.
pub fn roster(contest: Contest) -> Roster {
  if contest.teams.first_where(team => team.institution == "") is some(team) {
    fail Invalid.empty_institution(team.name)
  }

  var positions = Map<Text?, Int>(), institutions = List<Institution>(), homes = List<Int>()
  for at, team in contest.teams {
    home = positions.get_or_insert(team.institution, institutions.size)
    if home == institutions.size {
      limit = if team.institution is none { none } else { contest.places_per_institution }
      institutions.push(Institution { name: team.institution, limit, teams: [] })
    }

    institutions[home].teams.push(at)
    homes.push(home)
  }

  var overridden = Set<Text>()
  for entry in contest.institution_limits {
    name = entry.institution
    home = positions.get(name) else fail Invalid.unknown_institution(name)
    if overridden.has(name) { fail Invalid.duplicate_limit(name) }
    overridden.add(name)
    institutions[home].limit = entry.places
  }

  Roster { institutions, homes }
}
