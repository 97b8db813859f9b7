import ./contest { Ruling }
import ./helpers { Fate, attempt, contest_of, judged }
import ../rejudge { revise }

// Each team makes one submission, on A.
fn qualifier(places: Size, log: [(Str, Int, Fate)], invited: [Str] = []) -> Contest {
  var records = contest_of(
    log.map(row => row.0),
    log.map(((team, minute, fate)) => (team, "A", attempt(minute, fate))),
  )
  records.places = places
  for edit team in records.teams { team.has_confirmed_invitation = invited.has(team.name) }
  records
}

fn awarded(records: Contest) -> Text {
  revise(records).standings
    .map(row => {
      "{row.team} {row.place.name}{if row.is_provisional { "?" } else { "" }}"
    })
    .join(", ")
}

// Each row's rank, penalty and corrected rank.
fn ranked(records: Contest) -> List<(Int, Int, Int)> {
  revise(records).standings.map(row => (row.rank, row.score.penalty, row.corrected_rank))
}

test "a team that now qualifies gets a place, and the one it displaced keeps its invitation" {
  records = qualifier(
    1,
    [("ants", 20, :correct), ("bees", 10, :wrongly_rejected), ("cats", 30, :correct)],
    invited: ["ants"],
  )
  expect awarded(records) == "bees qualified, ants protected, cats no_place"
  expect revise(records).extra_places
    == ExtraPlaces { for_ties: 0, for_invitations: 1, for_remedies: 0, at_most: 1 }
}

test "an invited team that still qualifies needs no extra place" {
  records = qualifier(1, [("ants", 10, :correct), ("bees", 20, :correct)], invited: ["ants"])
  expect awarded(records) == "ants qualified, bees no_place"
  expect revise(records).extra_places.total() == 0
}

test "all the teams that tie for the last place qualify" {
  records = qualifier(
    1,
    [("ants", 10, :correct), ("bees", 10, :wrongly_rejected), ("cats", 11, :correct)],
    invited: ["cats"],
  )
  expect awarded(records) == "ants qualified, bees qualified, cats protected"
  expect revise(records).extra_places
    == ExtraPlaces { for_ties: 1, for_invitations: 1, for_remedies: 0, at_most: 2 }
}

test "a team that lost its only solve is protected, in a place that nobody else earned" {
  var records = qualifier(
    2,
    [("ants", 10, :falsely_accepted), ("bees", 20, :correct), ("cats", 30, :wrong)],
    invited: ["ants"],
  )
  records.policy.if_stopped_work = :revoke
  expect awarded(records) == "bees qualified, ants protected, cats no_place"
  expect revise(records).extra_places.total() == 0

  records.policy.min_solved = 0
  expect awarded(records) == "bees qualified, ants qualified, cats qualified"
}

test "places that hang on a ruling are provisional until it's made" {
  var records = qualifier(2, [
    ("ants", 10, :correct),
    ("bees", 20, :falsely_accepted),
    ("cats", 30, :correct),
    ("dogs", 40, :falsely_accepted),
  ])
  expect awarded(records) == "ants qualified, cats qualified?, bees no_place?, dogs no_place"

  records.rulings.push(Ruling { team: "bees", problem: "A", decision: :uphold })
  expect awarded(records) == "ants qualified, bees qualified, cats entitled, dogs no_place"
}

test "a team's own open case can't put its place in doubt" {
  records = contest_of(
    ["ants"],
    [("ants", "A", attempt(10, :correct)), ("ants", "B", attempt(20, :falsely_accepted))],
  )
  expect awarded(records) == "ants qualified"
}

test "an upheld acceptance doesn't cost another team its place" {
  var records = helpers.overtaken_by_an_acceptance()
  expect awarded(records) == "Ants qualified, Bees qualified, Cats entitled"
  expect ranked(records) == [(1, 10, 3), (2, 20, 1), (3, 30, 2)]
  expect revise(records).extra_places
    == ExtraPlaces { for_ties: 0, for_invitations: 0, for_remedies: 1, at_most: 1 }

  records.teams[2].has_confirmed_invitation = true
  expect awarded(records) == "Ants qualified, Bees qualified, Cats protected"
  expect revise(records).extra_places
    == ExtraPlaces { for_ties: 0, for_invitations: 1, for_remedies: 0, at_most: 1 }
}

test "refunded idle time doesn't cost another team its place" {
  records = helpers.overtaken_by_a_refund()
  expect awarded(records) == "Ants qualified, Bees entitled"
  expect ranked(records) == [(1, 40, 2), (2, 50, 1)]
  expect revise(records).standings[0].remedies[0].solve
    == rejudge.Solve { minute: 20, penalty: 40, refunded_minutes: 60 }
  expect revise(records).extra_places
    == ExtraPlaces { for_ties: 0, for_invitations: 0, for_remedies: 1, at_most: 1 }
}

test "all the teams that tie for the last place on the corrected verdicts are entitled" {
  var records = contest_of(
    ["Ants", "Bees", "Cats", "Dogs"],
    [
      ("Ants", "A", judged(600, :falsely_accepted)),
      ("Bees", "A", judged(1800, :correct)),
      ("Cats", "A", judged(1830, :correct)),
      ("Dogs", "A", judged(2400, :correct)),
    ],
  )
  records.policy.if_stopped_work = :uphold
  expect awarded(records) == "Ants qualified, Bees entitled, Cats entitled, Dogs no_place"
  expect ranked(records) == [(1, 10, 4), (2, 30, 1), (2, 30, 1), (4, 40, 3)]
  expect revise(records).extra_places
    == ExtraPlaces { for_ties: 0, for_invitations: 0, for_remedies: 2, at_most: 2 }
}

test "a team is only entitled if it has enough correct solves" {
  var records = contest_of(
    ["Ants", "Bees"],
    [
      ("Ants", "A", judged(600, :correct)),
      ("Ants", "B", judged(1200, :falsely_accepted)),
      ("Bees", "A", judged(300, :correct)),
    ],
  )
  records.policy = contest.Policy { if_stopped_work: :uphold, min_solved: 2 }
  expect awarded(records) == "Ants qualified, Bees no_place"
  expect ranked(records) == [(1, 30, 2), (2, 5, 1)]
  expect revise(records).extra_places.total() == 0

  // An upheld acceptance of its own doesn't make up the number.
  records.submissions.push(contest.Submission {
    ..records.submissions[1],
    id: 4,
    team: "Bees",
    submitted_at: 1620,
    announced_at: 1650,
  })

  expect awarded(records) == "Ants qualified, Bees no_place"
  expect ranked(records) == [(1, 30, 2), (2, 32, 1)]
}

test "the ceiling allows for a place that a ruling may add" {
  var records = Contest { ..helpers.overtaken_by_an_acceptance(), policy: helpers.policy }
  expect awarded(records) == "Bees qualified, Cats qualified?, Ants no_place?"
  expect revise(records).extra_places
    == ExtraPlaces { for_ties: 0, for_invitations: 0, for_remedies: 0, at_most: 1 }

  records.rulings = [Ruling { team: "Ants", problem: "A", decision: :uphold }]
  expect awarded(records) == "Ants qualified, Bees qualified, Cats entitled"
  expect revise(records).extra_places.at_most == 1

  records.rulings[0].decision = :revoke
  expect awarded(records) == "Bees qualified, Cats qualified, Ants no_place"
  expect revise(records).extra_places.at_most == 0
}

test "a provisional team doesn't raise the ceiling if there's a spare place for it" {
  records = qualifier(2, [("ants", 10, :falsely_accepted), ("bees", 20, :correct)])
  expect awarded(records) == "bees qualified, ants no_place?"
  expect revise(records).extra_places.at_most == 0
}
