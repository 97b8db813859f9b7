import random
import ./contest { Action, Decision, Ruling, Submission, Verdict }
import ./helpers { attempt, contest_of }
import ./model

test "a wrongly rejected team moves up, and every team is ranked" {
  standings = revise(
    contest_of(
      ["idle", "ants", "bees"],
      [
        ("ants", "A", attempt(40, :correct)),
        ("ants", "B", attempt(60, :correct)),
        ("bees", "A", attempt(10, :wrongly_rejected)),
        ("bees", "A", attempt(20, :wrong)),
        ("bees", "B", attempt(70, :correct)),
      ],
    )
  ).standings

  expect standings.map(row => "{row.team} {row.original_rank}>{row.rank}")
    == ["bees 2>1", "ants 1>2", "idle 3>3"]
  expect standings[0].original_score == Score { solved: 1, penalty: 70, last_solve: 70 }
  expect standings[0].score == Score { solved: 2, penalty: 80, last_solve: 70 }
}

test "a contest with no teams has no standings" {
  expect revise(contest_of([], [])).standings.is_empty()
}

fn Revision.row(self, team: Str) -> Standing {
  @standings.first_where(row => row.team == team) else panic("every team has a standing")
}

fn ruling_on(open: Case, decision: Decision) -> Ruling {
  Ruling { team: open.teams[0], problem: open.problem, decision }
}

fn for_random_contests(seed: u64, check: fn(Contest, edit random.Rng)) {
  var rng = random.new(seed)
  for _ in 0..10 {
    records = model.random_contest(edit rng)
    check(records, edit rng)
  }
}

// `ruling` is what the judges say on every referred case.
fn expect_same_as_model(given: Contest, ruling: Action) {
  var records = copy given
  for open in revise(given).cases {
    if Decision.from_name(ruling.name) is some(decision) {
      records.rulings.push(ruling_on(open, decision))
    }
  }

  revision = revise(records)
  for team in records.teams {
    row = revision.row(team.name)
    expect model.standing(records, team, ruling) == (row.rank, "{row.place.name}")
    for problem in records.problems {
      own = row.remedies.first_where(each => each.problem == problem)
      expect model.outcome(records, team.name, problem, ruling) == model.Outcome {
        solve: own?.solve.map(solve => (Int(solve.minute), solve.penalty)),
        finding: own?.false_acceptance.map(found => "{found.finding.name}"),
        idle: own?.false_acceptance?.idle_seconds else 0,
        is_referred: revision.cases.any(
          open => open.problem == problem and open.teams.has(team.name)
        ),
      }
    }
  }

  seated = revision.standings.count(row => row.place is not :no_place)
  expect revision.extra_places.total() == max(seated - records.places, 0)
  expect revision.standings.map(row => row.rank).is_sorted()
}

test "the revision agrees with a plain model, before and after rulings" (seed: u64) {
  for_random_contests(
    seed,
    (records, rng) => expect_same_as_model(records, Action.all[rng.below(3)]),
  )
}

test "a rejudge that changes no verdict changes nothing" (seed: u64) {
  for_random_contests(seed, (records, _) => {
    unchanged = records.submissions.map(each => Submission { ..each, corrected: each.original })
    before = revise(Contest { ..records, submissions: unchanged })
    expect before.cases.is_empty()
    for row in revise(records).standings {
      expect before.row(row.team).score == row.original_score
      expect before.row(row.team).rank == row.original_rank
    }
  })
}

test "submitting after a correct program changes no score" (seed: u64) {
  for_random_contests(seed, (records, rng) => {
    var busier = copy records
    for correct in records.submissions.filter(each => each.corrected is :accepted) {
      later = correct.submitted_at + rng.below(records.duration - correct.submitted_at)
      busier.submissions.push(Submission {
        ..correct,
        id: correct.id + 1000,
        submitted_at: later,
        original: Verdict.all[rng.below(3)],
        corrected: Verdict.all[rng.below(3)],
        announced_at: later,
        correction_announced_at: none,
      })
    }

    expect revise(busier).standings.map(row => row.score)
      == revise(records).standings.map(row => row.score)
  })
}

test "any mix of rulings treats twins alike, and moves only provisional places" (seed: u64) {
  for_random_contests(seed, (records, rng) => {
    before = revise(records)
    decided = before.cases.map(open => ruling_on(open, Decision.all[rng.below(2)]))
    after = revise(Contest { ..records, rulings: decided })

    expect after.cases.is_empty() and not after.standings.any(row => row.is_provisional)
    expect after.row("ants").remedies == after.row("dogs").remedies
    expect after.row("ants").rank == after.row("dogs").rank
    for row in before.standings {
      expect row.is_provisional or after.row(row.team).place == row.place
      expect not row.score.beats(after.row(row.team).score)
    }
  })
}
