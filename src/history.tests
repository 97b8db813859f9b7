import ./helpers { at_minute, contest_of, duration }

test "attempts are grouped by team and problem, and ordered by time and then by id" {
  var records = contest_of(
    ["ants", "bees", "cats"],
    [
      ("bees", "C", at_minute(5, :correct)),
      ("bees", "A", at_minute(30, :wrong)),
      ("ants", "A", at_minute(20, :wrong)),
      ("bees", "A", at_minute(30, :correct)),
      ("bees", "A", at_minute(10, :uncompiled)),
    ],
  )
  if each(false, true) { records.submissions.reverse() }

  [ants, bees, cats] = entrants(records) else panic("three teams entered")
  expect ants.histories == [History { problem: "A", attempts: [at_minute(20, :wrong)] }]
  expect bees.histories == [
    History {
      problem: "A",
      attempts: [at_minute(10, :uncompiled), at_minute(30, :wrong), at_minute(30, :correct)],
    },
    History { problem: "C", attempts: [at_minute(5, :correct)] },
  ]
  expect cats.histories.is_empty()
}

fn one_false_acceptance() -> Contest {
  contest_of(["ants"], [("ants", "A", at_minute(10, :falsely_accepted))])
}

test "every announcement after the contest is the same to a team" {
  var records = one_false_acceptance()
  records.submissions[0].announced_at = duration + each(0, 7)
  records.submissions[0].correction_announced_at = each(none, duration + 7, duration + 900)
  expect entrants(records)[0].histories[0].attempts
    == [Attempt { ..at_minute(10, :falsely_accepted), announced_at: duration }]
}

test "the time of a correction that changed nothing is ignored" {
  records = contest_of(["ants"], [("ants", "A", at_minute(10, :wrong, told_minute: each(5, 50)))])
  expect entrants(records)[0].histories[0].attempts == [at_minute(10, :wrong)]
}

test "a repeated name or id is refused" {
  records = one_false_acceptance()
  expect entrants(Contest {
    ..records,
    teams: records.teams + records.teams,
  }) fails Invalid.duplicate_team("ants")

  expect entrants(Contest { ..records, problems: ["A", "B", "A"] }) fails Invalid.duplicate_problem(
    "A"
  )
  expect entrants(Contest {
    ..records,
    submissions: records.submissions + records.submissions,
  }) fails Invalid.duplicate_submission(1)
}

test "a submission that can't have happened is refused" {
  records = one_false_acceptance()
  valid = records.submissions[0]
  cases: List<(Submission, Invalid)> = [
    (Submission { ..valid, team: "Ants" }, :unknown_team(1, "Ants")),
    (Submission { ..valid, problem: "Z" }, :unknown_problem(1, "Z")),
    (Submission { ..valid, submitted_at: duration }, :submitted_after_end(1)),
    (Submission { ..valid, announced_at: 599 }, :announced_before_submitted(1)),
    (Submission { ..valid, correction_announced_at: 599 }, :corrected_before_announced(1)),
    (
      Submission { ..valid, announced_at: duration + 60, correction_announced_at: duration + 30 },
      :corrected_before_announced(1),
    ),
  ]
  for (submission, reason) in cases {
    _ = entrants(Contest { ..records, submissions: [submission] }) catch refusal {
      expect refusal == reason
      continue
    }

    panic("it wasn't refused")
  }
}
