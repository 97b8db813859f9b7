// Refuses two spellings of one name, which would look the same in a report and yet count as two.
import unicode
import ./contest { Contest, Invalid }

pub fn check_names(contest: Contest) {
  claim succeeds == has_one_spelling_per_name(contest)

  check_each(contest.teams.map(team => team.name), (a, b) => :team_spelled_twice(a, b))
  check_each(contest.problems, (a, b) => :problem_spelled_twice(a, b))
  institutions = contest.teams.filter_map(team => team.institution)
    + contest.institution_limits.map(entry => entry.institution)
  check_each(institutions, (a, b) => :institution_spelled_twice(a, b))
}

// No team, problem or institution is spelled in two ways.
pub spec fn has_one_spelling_per_name(contest: Contest) -> Bool {
  have_one_spelling(contest.teams.map(team => team.name))
    and have_one_spelling(contest.problems)
    and have_one_spelling(
      contest.teams.filter_map(team => team.institution)
        + contest.institution_limits.map(entry => entry.institution)
    )
}

spec fn have_one_spelling(names: [Text]) -> Bool {
  every a in names {
    every b in names { a == b or tidied(a) != tidied(b) }
  }
}

spec fn tidied(name: Str) -> [u8] { unicode.nfc_spec(unicode.trim(name)) }

pub proof fn institutions_have_one_spelling(contest: Contest, x: Text, y: Text) {
  require has_one_spelling_per_name(contest)
  require contest.teams.any(team => team.institution == x),
    contest.teams.any(team => team.institution == y)
  claim if unicode.trim(x) == unicode.trim(y) { x == y }
}

fn check_each(names: [Text], refusal: fn(Str, Str) -> Invalid) {
  claim succeeds == have_one_spelling(names)

  var spellings = Map<Text, Text>()
  for done, name in names {
    invariant every key, kept in spellings { names.has(kept) and tidied(kept) == key.bytes }
    invariant every each in names[..done] {
      any _, kept in spellings { kept == each }
    }

    first = spellings.get_or_insert(unicode.nfc(unicode.trim(name)), name)
    if first != name { fail refusal(first, name) }
  }
}
