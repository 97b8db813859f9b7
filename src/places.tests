import ./contest { Ruling }
import ./helpers {
  Fate, at_minute, at_second, contest_of, limit_on, one_place_each, solving_in_turn, summary,
}
import ../rejudge { revise }

// Each team makes one submission, on A.
fn qualifier(places: Size, log: [(Str, Int, Fate)], invited: [Str] = []) -> Contest {
  var records = contest_of(
    log.map(row => row.0),
    log.map(((team, minute, fate)) => (team, "A", at_minute(minute, fate))),
  )
  records.places = places
  for edit team in records.teams { team.has_confirmed_invitation = invited.has(team.name) }
  records
}

// Each waiver's institution, limit and places.
fn waived(records: Contest) -> Text {
  revise(records).waivers.map(each => "{each.institution} {each.limit} {each.places}").join(", ")
}

// Qualifying, ties and invitations

test "a team that now qualifies gets a place, and the one it displaced keeps its invitation" {
  records = qualifier(
    1,
    [("ants", 20, :correct), ("bees", 10, :wrongly_rejected), ("cats", 30, :correct)],
    invited: ["ants"],
  )
  expect summary(revise(records)) == "bees qualified, ants protected, cats no_place"
  expect revise(records).extra_places
    == ExtraPlaces { for_ties: 0, for_invitations: 1, for_remedies: 0, at_most: 1 }
}

test "an invited team that still qualifies needs no extra place" {
  records = qualifier(1, [("ants", 10, :correct), ("bees", 20, :correct)], invited: ["ants"])
  expect summary(revise(records)) == "ants qualified, bees no_place"
  expect revise(records).extra_places.total() == 0
}

test "all the teams that tie for the last place qualify" {
  records = qualifier(
    1,
    [("ants", 10, :correct), ("bees", 10, :wrongly_rejected), ("cats", 11, :correct)],
    invited: ["cats"],
  )
  expect summary(revise(records)) == "ants qualified, bees qualified, cats protected"
  expect revise(records).extra_places
    == ExtraPlaces { for_ties: 1, for_invitations: 1, for_remedies: 0, at_most: 2 }
}

test "a team that lost its only solve is protected, in a place that nobody else earned" {
  var records = qualifier(
    2,
    [("ants", 10, :falsely_accepted), ("bees", 20, :correct), ("cats", 30, :wrong)],
    invited: ["ants"],
  )
  records.policy.if_stopped_work = :revoke
  expect summary(revise(records)) == "bees qualified, ants protected, cats no_place"
  expect revise(records).extra_places.total() == 0

  records.policy.min_solved = 0
  expect summary(revise(records)) == "bees qualified, ants qualified, cats qualified"
}

// Entitlements

test "an upheld acceptance doesn't cost another team its place" {
  var records = helpers.overtaken_by_an_acceptance()
  expect summary(revise(records)) == "Ants qualified, Bees qualified, Cats entitled"
  expect summary(revise(records), [:rank, :penalty, :corrected_rank])
    == "Ants 1 10 3, Bees 2 20 1, Cats 3 30 2"
  expect revise(records).extra_places
    == ExtraPlaces { for_ties: 0, for_invitations: 0, for_remedies: 1, at_most: 1 }

  records.teams[2].has_confirmed_invitation = true
  expect summary(revise(records)) == "Ants qualified, Bees qualified, Cats protected"
  expect revise(records).extra_places
    == ExtraPlaces { for_ties: 0, for_invitations: 1, for_remedies: 0, at_most: 1 }
}

test "refunded idle time doesn't cost another team its place" {
  records = helpers.overtaken_by_a_refund()
  expect summary(revise(records)) == "Ants qualified, Bees entitled"
  expect summary(revise(records), [:rank, :penalty, :corrected_rank]) == "Ants 1 40 2, Bees 2 50 1"
  expect revise(records).standings[0].remedies[0].solve
    == rejudge.Solve { minute: 20, penalty: 40, refunded_minutes: 60 }
  expect revise(records).extra_places
    == ExtraPlaces { for_ties: 0, for_invitations: 0, for_remedies: 1, at_most: 1 }
}

test "all the teams that tie for the last place on the corrected verdicts are entitled" {
  var records = contest_of(
    ["Ants", "Bees", "Cats", "Dogs"],
    [
      ("Ants", "A", at_second(600, :falsely_accepted)),
      ("Bees", "A", at_second(1800, :correct)),
      ("Cats", "A", at_second(1830, :correct)),
      ("Dogs", "A", at_second(2400, :correct)),
    ],
  )
  records.policy.if_stopped_work = :uphold
  expect summary(revise(records)) == "Ants qualified, Bees entitled, Cats entitled, Dogs no_place"
  expect summary(revise(records), [:rank, :penalty, :corrected_rank])
    == "Ants 1 10 4, Bees 2 30 1, Cats 2 30 1, Dogs 4 40 3"
  expect revise(records).extra_places
    == ExtraPlaces { for_ties: 0, for_invitations: 0, for_remedies: 2, at_most: 2 }
}

test "a team is only entitled if it has enough correct solves" {
  var records = contest_of(
    ["Ants", "Bees"],
    [
      ("Ants", "A", at_second(600, :correct)),
      ("Ants", "B", at_second(1200, :falsely_accepted)),
      ("Bees", "A", at_second(300, :correct)),
    ],
  )
  records.policy = contest.Policy { if_stopped_work: :uphold, min_solved: 2 }
  expect summary(revise(records)) == "Ants qualified, Bees no_place"
  expect summary(revise(records), [:rank, :penalty, :corrected_rank]) == "Ants 1 30 2, Bees 2 5 1"
  expect revise(records).extra_places.total() == 0

  // An upheld acceptance of its own doesn't make up the number.
  records.submissions.push(contest.Submission {
    ..records.submissions[1],
    id: 4,
    team: "Bees",
    submitted_at: 1620,
    announced_at: 1650,
  })

  expect summary(revise(records)) == "Ants qualified, Bees no_place"
  expect summary(revise(records), [:rank, :penalty, :corrected_rank]) == "Ants 1 30 2, Bees 2 32 1"
}

// Provisional places and the ceiling

test "places that hang on a ruling are provisional until it's made" {
  var records = qualifier(2, [
    ("ants", 10, :correct),
    ("bees", 20, :falsely_accepted),
    ("cats", 30, :correct),
    ("dogs", 40, :falsely_accepted),
  ])
  expect summary(revise(records))
    == "ants qualified, cats qualified?, bees no_place?, dogs no_place"

  records.rulings.push(Ruling { team: "bees", problem: "A", decision: :uphold })
  expect summary(revise(records)) == "ants qualified, bees qualified, cats entitled, dogs no_place"
}

test "a team's own open case can't make its place provisional" {
  records = contest_of(
    ["ants"],
    [("ants", "A", at_minute(10, :correct)), ("ants", "B", at_minute(20, :falsely_accepted))],
  )
  expect summary(revise(records)) == "ants qualified"
}

test "teams that share a case are provisional, though any ruling moves them together" {
  var records = contest_of(
    ["Ants", "Bees"],
    [
      ("Ants", "A", at_second(600, :correct)),
      ("Bees", "A", at_second(600, :correct)),
      ("Ants", "B", at_second(1200, :falsely_accepted)),
      ("Bees", "B", at_second(1200, :falsely_accepted)),
    ],
  )
  one_for_a_tie = ExtraPlaces { for_ties: 1, for_invitations: 0, for_remedies: 0, at_most: 1 }
  expect revise(records).cases.map(open => open.teams.join(" ")) == ["Ants Bees"]
  expect summary(revise(records)) == "Ants qualified?, Bees qualified?"
  expect revise(records).extra_places == one_for_a_tie

  records.rulings = [Ruling { team: "Ants", problem: "B", decision: each(:uphold, :revoke) }]
  expect summary(revise(records)) == "Ants qualified, Bees qualified"
  expect revise(records).extra_places == one_for_a_tie
}

test "the ceiling allows for a place that a ruling may add" {
  var records = Contest { ..helpers.overtaken_by_an_acceptance(), policy: helpers.policy }
  expect summary(revise(records)) == "Bees qualified, Cats qualified?, Ants no_place?"
  expect revise(records).extra_places
    == ExtraPlaces { for_ties: 0, for_invitations: 0, for_remedies: 0, at_most: 1 }

  records.rulings = [Ruling { team: "Ants", problem: "A", decision: :uphold }]
  expect summary(revise(records)) == "Ants qualified, Bees qualified, Cats entitled"
  expect revise(records).extra_places.at_most == 1

  records.rulings[0].decision = :revoke
  expect summary(revise(records)) == "Bees qualified, Cats qualified, Ants no_place"
  expect revise(records).extra_places.at_most == 0
}

test "a provisional team doesn't raise the ceiling if there's a spare place for it" {
  records = qualifier(2, [("ants", 10, :falsely_accepted), ("bees", 20, :correct)])
  expect summary(revise(records)) == "bees qualified, ants no_place?"
  expect revise(records).extra_places.at_most == 0
}

// Institutions' limits and waivers

test "an institution counts against other teams for no more than its limit" {
  expect summary(revise(one_place_each()))
    == "Ants qualified, Bees no_place (passed over), Cats qualified, Dogs no_place"
  expect waived(one_place_each()) == ""
  expect revise(one_place_each()).extra_places.total() == 0
  expect summary(revise(helpers.two_from_the_north()))
    == "Ants qualified, Bees qualified, Cats no_place, Dogs no_place"
}

test "guests take no place, and teams with no institution have no limit" {
  var records = solving_in_turn([
    ("Ants", "Guests"),
    ("Bees", "North"),
    ("Cats", "North"),
    ("Dogs", "North"),
    ("Eels", none),
    ("Foxes", none),
  ])
  records.places = 4
  records.places_per_institution = 1
  records.institution_limits = [limit_on("Guests", 0), limit_on("North", 2)]
  expect summary(revise(records))
    == "Ants no_place (passed over), Bees qualified, Cats qualified, Dogs no_place (passed over), "
      + "Eels qualified, Foxes qualified"
  expect revise(records).standings.map(row => row.rank) == [1, 2, 3, 4, 5, 6]
  expect waived(records) == ""
  expect revise(records).extra_places.total() == 0
}

test "teams that tie for their institution's last place all qualify, and count as one" {
  var records = one_place_each()
  records.submissions[1].submitted_at = 600
  records.submissions[1].announced_at = 630
  expect summary(revise(records)) == "Ants qualified, Bees qualified, Cats qualified, Dogs no_place"
  expect revise(records).standings.map(row => row.rank) == [1, 1, 3, 4]
  expect waived(records) == "North 1 2"
  expect revise(records).extra_places
    == ExtraPlaces { for_ties: 1, for_invitations: 0, for_remedies: 0, at_most: 1 }
}

test "an invitation stands though its institution is full" {
  var records = one_place_each()
  records.submissions[0].original = :rejected
  for edit team in records.teams[1..3] { team.has_confirmed_invitation = true }
  expect summary(revise(records)) == "Ants qualified, Bees protected, Cats qualified, Dogs no_place"
  expect waived(records) == "North 1 2"
  expect revise(records).extra_places
    == ExtraPlaces { for_ties: 0, for_invitations: 1, for_remedies: 0, at_most: 1 }
}

test "an invitation stands under a limit of 0" {
  var records = Contest {
    ..helpers.two_from_the_north(),
    institution_limits: [limit_on("South", 0)],
  }

  records.teams[2].has_confirmed_invitation = true
  expect summary(revise(records)) == "Ants qualified, Bees qualified, Cats protected, Dogs no_place"
  expect waived(records) == "South 0 1"
  expect revise(records).extra_places
    == ExtraPlaces { for_ties: 0, for_invitations: 1, for_remedies: 0, at_most: 1 }
}

test "a place that a limit leaves unfilled goes to a protected team, or else an entitled one" {
  var records = Contest { ..one_place_each(), places: 3 }
  records.policy.if_stopped_work = :uphold
  records.submissions[0].corrected = :rejected
  without_dogs = Contest {
    ..records,
    teams: records.teams[..3],
    submissions: records.submissions[..3],
  }

  expect summary(revise(without_dogs)) == "Ants qualified, Bees entitled, Cats qualified"
  expect waived(without_dogs) == "North 1 2"
  expect revise(without_dogs).extra_places
    == ExtraPlaces { for_ties: 0, for_invitations: 0, for_remedies: 0, at_most: 0 }

  records.teams[3].institution = "South"
  records.teams[3].has_confirmed_invitation = true
  expect summary(revise(records)) == "Ants qualified, Bees entitled, Cats qualified, Dogs protected"
  expect waived(records) == "North 1 2, South 1 2"
  expect revise(records).extra_places
    == ExtraPlaces { for_ties: 0, for_invitations: 0, for_remedies: 1, at_most: 1 }
}

test "waivers follow the order of the teams, and not the standings or the limits" {
  var records = Contest {
    ..helpers.two_from_the_north(),
    institution_limits: [limit_on("North", 0), limit_on("West", 0)],
  }

  for edit team in records.teams { team.has_confirmed_invitation = true }
  records.teams.reverse()
  expect waived(records) == "West 0 1, North 0 2"
}

// Open cases under a limit

test "an open case within an institution marks only the teams that it could move" {
  var records = one_place_each()
  records.submissions[0].corrected = :rejected
  expect summary(revise(records))
    == "Bees qualified?, Cats qualified, Dogs no_place, Ants no_place?"
  expect waived(records) == ""
  expect revise(records).extra_places
    == ExtraPlaces { for_ties: 0, for_invitations: 0, for_remedies: 0, at_most: 1 }

  records.rulings = [Ruling { team: "Ants", problem: "A", decision: :uphold }]
  expect summary(revise(records)) == "Ants qualified, Bees entitled, Cats qualified, Dogs no_place"
  expect waived(records) == "North 1 2"
  expect revise(records).extra_places.for_remedies == 1

  records.rulings[0].decision = :revoke
  expect summary(revise(records)) == "Bees qualified, Cats qualified, Dogs no_place, Ants no_place"
}

test "a team's own open case can't use up its institution's limit" {
  var records = one_place_each()
  records.submissions.push(contest.Submission {
    ..records.submissions[0],
    id: 5,
    problem: "B",
    corrected: :rejected,
  })

  expect summary(revise(records))
    == "Ants qualified, Bees no_place (passed over), Cats qualified, Dogs no_place"
}

test "a ruling can change whether a team is passed over, though it has no mark" {
  var records = solving_in_turn([("Ants", "South"), ("Bees", "North"), ("Cats", "North")])
  records.places_per_institution = 1
  records.submissions[0].corrected = :rejected
  expect summary(revise(records)) == "Bees qualified, Cats no_place (passed over), Ants no_place?"

  records.rulings = [Ruling { team: "Ants", problem: "A", decision: :uphold }]
  expect summary(revise(records)) == "Ants qualified, Bees qualified, Cats no_place"
}
