import ./contest { Ruling }
import ./helpers { Fate, attempt, contest_of }
import ../rejudge { revise }

// Each team makes one submission, on A.
fn qualifier(places: Size, log: [(Str, Int, Fate)], invited: [Str] = []) -> Contest {
  var records = contest_of(
    log.map(row => row.0),
    log.map(((team, minute, fate)) => (team, "A", attempt(minute, fate))),
  )
  records.places = places
  for edit team in records.teams { team.has_confirmed_invitation = invited.has(team.name) }
  records
}

fn awarded(records: Contest) -> Text {
  revise(records).standings
    .map(row => {
      "{row.team} {row.place.name}{if row.is_provisional { "?" } else { "" }}"
    })
    .join(", ")
}

test "a team that now qualifies gets a place, and the one it displaced keeps its invitation" {
  records = qualifier(
    1,
    [("ants", 20, :correct), ("bees", 10, :wrongly_rejected), ("cats", 30, :correct)],
    invited: ["ants"],
  )
  expect awarded(records) == "bees qualified, ants protected, cats no_place"
  expect revise(records).extra_places == ExtraPlaces { for_ties: 0, for_invitations: 1 }
}

test "an invited team that still qualifies needs no extra place" {
  records = qualifier(1, [("ants", 10, :correct), ("bees", 20, :correct)], invited: ["ants"])
  expect awarded(records) == "ants qualified, bees no_place"
  expect revise(records).extra_places.total() == 0
}

test "all the teams that tie for the last place qualify" {
  records = qualifier(
    1,
    [("ants", 10, :correct), ("bees", 10, :wrongly_rejected), ("cats", 11, :correct)],
    invited: ["cats"],
  )
  expect awarded(records) == "ants qualified, bees qualified, cats protected"
  expect revise(records).extra_places == ExtraPlaces { for_ties: 1, for_invitations: 1 }
}

test "a team that lost its only solve is protected, in a place that nobody else earned" {
  var records = qualifier(
    2,
    [("ants", 10, :falsely_accepted), ("bees", 20, :correct), ("cats", 30, :wrong)],
    invited: ["ants"],
  )
  records.policy.if_stopped_work = :revoke
  expect awarded(records) == "bees qualified, ants protected, cats no_place"
  expect revise(records).extra_places.total() == 0

  records.policy.min_solved = 0
  expect awarded(records) == "bees qualified, ants qualified, cats qualified"
}

test "places that hang on a ruling are provisional until it's made" {
  var records = qualifier(2, [
    ("ants", 10, :correct),
    ("bees", 20, :falsely_accepted),
    ("cats", 30, :correct),
    ("dogs", 40, :falsely_accepted),
  ])
  expect awarded(records) == "ants qualified, cats qualified?, bees no_place?, dogs no_place"

  records.rulings.push(Ruling { team: "bees", problem: "A", decision: :uphold })
  expect awarded(records) == "ants qualified, bees qualified, cats no_place, dogs no_place"
}

test "a team's own open case can't put its place in doubt" {
  records = contest_of(
    ["ants"],
    [("ants", "A", attempt(10, :correct)), ("ants", "B", attempt(20, :falsely_accepted))],
  )
  expect awarded(records) == "ants qualified"
}

test "an upheld acceptance doesn't cost another team its place" {
  revision = revise(helpers.overtaken_by_an_acceptance())
  expect revision.standings.map(row => "{row.team} {row.rank} {row.score.penalty}")
    == ["Ants 1 10", "Bees 2 20", "Cats 3 30"]
  expect revision.standings[2].place is not :no_place
  expect revision.extra_places.total() == 1
}

test "refunded idle time doesn't cost another team its place" {
  revision = revise(helpers.overtaken_by_a_refund())
  expect revision.standings.map(row => "{row.team} {row.rank} {row.score.penalty}")
    == ["Ants 1 40", "Bees 2 50"]
  expect revision.standings[1].place is not :no_place
  expect revision.extra_places.total() == 1
}
