import ./helpers { limit_on, solving_in_turn, two_from_the_north }

test "an institution's own limit overrides the general one, or stands without it" {
  var records =
    solving_in_turn([("Ants", "South"), ("Bees", none), ("Cats", "North"), ("Dogs", "South")])
  records.institution_limits = [limit_on("North", 0)]
  general: Size? = each(none, 2)
  records.places_per_institution = general
  expect roster(records) == Roster {
    institutions: [
      Institution { name: "South", limit: general, teams: [0, 3] },
      Institution { name: none, limit: none, teams: [1] },
      Institution { name: "North", limit: 0, teams: [2] },
    ],
    homes: [0, 1, 2, 0],
  }
}

test "a limit is refused if no team has its institution, spelled just so" {
  name = each("north", "North ", "")
  records = Contest { ..two_from_the_north(), institution_limits: [limit_on(name, 1)] }
  expect roster(records) fails :unknown_institution(name)
}

test "a second limit on an institution is refused, even if the two agree" {
  limits: List<InstitutionLimit> = [
    limit_on("North", 1),
    limit_on("West", 1),
    limit_on("North", each(1, 2)),
  ]
  records = Contest { ..two_from_the_north(), institution_limits: limits }
  expect roster(records) fails :duplicate_limit("North")
}

test "an empty institution name is refused" {
  var records = two_from_the_north()
  records.teams[3].institution = ""
  expect roster(records) fails :empty_institution("Dogs")
}
