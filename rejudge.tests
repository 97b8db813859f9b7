import ./src/contest { Decision, Ruling, Submission, Verdict }
import ./src/generators { for_random_and_crowded_contests, for_random_contests, with_some_rulings }
import ./src/helpers {
  ants_against_bees, at_minute, at_second, contest_of, row_of, ruling_on, summary,
}
import ./src/model

test "a wrongly rejected team moves up, and every team is ranked" {
  revision = revise(
    contest_of(
      ["idle", "ants", "bees"],
      [
        ("ants", "A", at_minute(40, :correct)),
        ("ants", "B", at_minute(60, :correct)),
        ("bees", "A", at_minute(10, :wrongly_rejected)),
        ("bees", "A", at_minute(20, :wrong)),
        ("bees", "B", at_minute(70, :correct)),
      ],
    )
  )

  expect summary(revision, [:original_rank, :rank]) == "bees 2 1, ants 1 2, idle 3 3"
  expect row_of(revision, "bees").original_score == Score { solved: 1, penalty: 70, last_solve: 70 }
  expect row_of(revision, "bees").score == Score { solved: 2, penalty: 80, last_solve: 70 }
}

test "a contest with no teams has no standings" {
  expect revise(contest_of([], [])).standings.is_empty()
}

test "the largest times and charges give exact penalties" {
  end = 0xffff_ffff
  var log = List<(Str, Str, history.Attempt)>()
  for problem in ["A", "B"] {
    for fate in [helpers.Fate.wrong, :falsely_accepted, :wrongly_rejected] {
      last_second = history.Attempt {
        ..at_minute(0, fate),
        submitted_at: end - 1,
        announced_at: end,
        correction_announced_at: end,
      }

      log.push(("ants", problem, last_second))
    }
  }

  policy = contest.Policy { penalty_minutes: 65_535, fair_notice: end, refunds_idle_time: true }
  revision = revise(Contest { ..contest_of(["ants"], log), duration: end, policy })
  minute = 71_582_788
  expect revision.standings[0].score
    == Score { solved: 2, penalty: 2 * (minute + 2 * 65_535), last_solve: minute }
}

test "the time for a fix can put a team behind one that solved the problem" {
  var records = helpers.overtaken_during_a_fix()
  revision = revise(records)
  expect summary(revision, [:penalty, :place]) == "Bees 80 qualified, Ants 90 no_place"
  expect revision.extra_places.total() == 0

  records.policy.fix_minutes = 0
  expect summary(revise(records), [:penalty, :place]) == "Ants 60 qualified, Bees 80 entitled"
}

test "the time for a fix goes into the last solve, and can make a tie" {
  var records = helpers.overtaken_during_a_fix()
  records.policy.fix_minutes = 20
  records.policy.if_kept_working = :uphold
  records.submissions.push(Submission {
    ..records.submissions[0],
    id: 3,
    submitted_at: 4200,
    announced_at: 4230,
    original: :rejected,
  })

  revision = revise(records)
  for row in revision.standings {
    expect row.score == Score { solved: 1, penalty: 80, last_solve: 80 }
    expect row.rank == 1 and row.place is :qualified
  }

  expect revision.extra_places.for_ties == 1
}

test "the time for a fix doesn't let a ruling to uphold take a place away" {
  log: List<(Str, Str, history.Attempt)> = [
    ("Ants", "A", at_minute(10, :falsely_accepted, told_minute: 100)),
    ("Ants", "A", at_minute(115, :correct)),
    ("Bees", "A", at_minute(45, :correct)),
  ]
  policy = contest.Policy { refunds_idle_time: true, fix_minutes: each(34, 35, 60) }
  records = Contest { ..contest_of(["Ants", "Bees"], log), policy }
  before = revise(records)
  after = revise(Contest { ..records, rulings: [ruling_on(before.cases[0], :uphold)] })
  for revision in [before, after] {
    expect row_of(revision, "Ants").place is :qualified
      and not row_of(revision, "Ants").is_provisional
    expect row_of(revision, "Bees").place is :entitled
  }
}

test "a late false acceptance doesn't revive one that the team kept working on" {
  revision = revise(helpers.stopped_by_the_second_acceptance())
  expect summary(revision, [:penalty, :place]) == "Bees 80 qualified, Ants 290 no_place"
  expect row_of(revision, "Ants").score.last_solve == 250
  expect revision.extra_places.total() == 0

  in_a_row =
    ants_against_bees([at_second(600, :falsely_accepted), at_second(900, :falsely_accepted)])
  expect row_of(revise(in_a_row), "Ants").score == Score { solved: 1, penalty: 35, last_solve: 15 }
}

test "a case is about the acceptance that stopped the team" {
  revision = revise(Contest { ..helpers.stopped_by_the_second_acceptance(), policy: Policy {} })
  expect revision.cases.map(open => open.acceptance.submitted_at) == [15_000]
  expect revision.cases[0].acceptance.solve_if_upheld.penalty == 290
  expect not revision.standings.any(row => row.is_provisional)
}

test "an acceptance that the team kept working on counts if the policy upholds those" {
  var records = helpers.stopped_by_the_second_acceptance()
  records.policy.if_kept_working = :uphold
  expect summary(revise(records), [:penalty, :place]) == "Ants 10 qualified, Bees 80 entitled"
}

test "the reader keeps every field, and refuses a misspelling of any one" {
  var records = helpers.falsely_accepted_twice(told_second: 9000)
  records.teams[0].institution = "North"
  records.places_per_institution = 2
  records.institution_limits = [helpers.limit_on("North", 1)]
  records.rulings = [ruling_on(revise(records).cases[0], :uphold)]
  source = json.encode(records)
  expect read_contest(source) == records

  for at in 0..source.size {
    if not source[at..].starts_with(`":`) { continue }
    expect read_contest(source[..at - 1] + source[at..]) fails json.Error { .. }
    expect read_contest("{source[..at]}s{source[at..]}") fails json.Error { .. }
  }
}

test "the revision agrees with a plain model, before and after rulings" (seed: u64) {
  for_random_and_crowded_contests(seed, (records, rng) => {
    partly_ruled = with_some_rulings(records, edit rng)
    for stage in [records, partly_ruled, with_some_rulings(partly_ruled, edit rng)] {
      expect revise(stage) == model.revision(stage)
    }
  })
}

test "a ruling is accepted just when it can only mean its case's acceptance" (seed: u64) {
  for_random_contests(seed, (records, _) => {
    for open in revise(records).cases {
      team = open.teams[0]
      case_time = open.acceptance.submitted_at
      times = model.false_acceptance_times(records, team, open.problem)
      for submitted_at in times.map(time => some(time)) + [case_time + 1, none] {
        ruled = Contest {
          ..records,
          rulings: [Ruling { ..ruling_on(open, :uphold), submitted_at }],
        }

        if submitted_at == case_time or submitted_at is none and times.size == 1 {
          expect revise(ruled) == model.revision(ruled)
        } else if submitted_at is none {
          expect revise(ruled) fails :ruling_needs_time(team, open.problem, case_time)
        } else {
          expect revise(ruled) fails :ruling_has_wrong_time(team, open.problem, case_time)
        }
      }
    }
  })
}

test "more time for a fix only makes upheld acceptances later" (seed: u64) {
  for_random_and_crowded_contests(seed, (records, rng) => {
    var ruled = with_some_rulings(records, edit rng)
    before = revise(ruled)
    ruled.policy.fix_minutes += u16(1 + rng.below(4))
    after = revise(ruled)

    expect after.cases.map(open => (open.problem, open.teams, open.solve_if_revoked))
      == before.cases.map(open => (open.problem, open.teams, open.solve_if_revoked))
    for was in before.standings {
      now = row_of(after, was.team)
      expect now.remedies.map(untimed) == was.remedies.map(untimed)
      expect now.corrected_rank == was.corrected_rank and now.original_rank == was.original_rank
      expect not now.score.beats(was.score)
      if not was.remedies.any(own => own.false_acceptance?.action == :uphold) {
        expect now.score == was.score
      }
    }
  })
}

// The remedy without the minutes of its revised solves.
fn untimed(own: Remedy) -> Remedy {
  blank = Solve { minute: 0, penalty: 0, refunded_minutes: 0 }
  Remedy {
    ..own,
    solve: own.solve.map(_ => blank),
    false_acceptance: own.false_acceptance.map(found => FalseAcceptance {
      ..found,
      solve_if_upheld: blank,
    }),
  }
}

test "a rejudge that changes no verdict changes nothing" (seed: u64) {
  for_random_contests(seed, (records, _) => {
    unchanged = records.submissions.map(each => Submission { ..each, corrected: each.original })
    before = revise(Contest { ..records, submissions: unchanged })
    expect before.cases.is_empty()
    for row in revise(records).standings {
      expect row_of(before, row.team).score == row.original_score
      expect row_of(before, row.team).rank == row.original_rank
    }
  })
}

test "whoever would have qualified on correct tests has a place" (seed: u64) {
  for_random_and_crowded_contests(seed, (records, rng) => {
    never_faulty = records.submissions.map(each => Submission { ..each, original: each.corrected })
    revision = revise(with_some_rulings(records, edit rng))
    for row in revise(Contest { ..records, submissions: never_faulty }).standings {
      expect row_of(revision, row.team).corrected_rank == row.rank
      if row.place is :qualified { expect row_of(revision, row.team).place is not :no_place }
    }
  })
}

test "submitting after a correct program changes no score" (seed: u64) {
  for_random_contests(seed, (records, rng) => {
    var busier = copy records
    for correct in records.submissions.filter(each => each.corrected is :accepted) {
      later = correct.submitted_at + rng.below(records.duration - correct.submitted_at)
      busier.submissions.push(Submission {
        ..correct,
        id: correct.id + 1000,
        submitted_at: later,
        original: Verdict.all[rng.below(3)],
        corrected: Verdict.all[rng.below(3)],
        announced_at: later,
        correction_announced_at: none,
      })
    }

    expect revise(busier).standings.map(row => row.score)
      == revise(records).standings.map(row => row.score)
  })
}

test "any mix of rulings treats twins alike, and moves only provisional places" (seed: u64) {
  for_random_contests(seed, (records, rng) => {
    before = revise(records)
    decided = before.cases.map(open => ruling_on(open, Decision.all[rng.below(2)]))
    after = revise(Contest { ..records, rulings: decided })

    expect after.cases.is_empty() and not after.standings.any(row => row.is_provisional)
    expect row_of(after, "ants").remedies == row_of(after, "dogs").remedies
    expect row_of(after, "ants").rank == row_of(after, "dogs").rank
    for row in before.standings {
      expect row.is_provisional or row_of(after, row.team).place == row.place
      expect not row.score.beats(row_of(after, row.team).score)
    }
  })
}

test "no rulings take the extra places past the ceiling" (seed: u64) {
  for_random_and_crowded_contests(seed, (records, rng) => {
    partly_ruled = with_some_rulings(records, edit rng)
    last = revise(with_some_rulings(partly_ruled, edit rng)).extra_places
    for stage in [records, partly_ruled] {
      before = revise(stage)
      expect last.total() <= before.extra_places.at_most
      if not before.standings.any(row => row.is_provisional) {
        expect before.extra_places.at_most == before.extra_places.total()
      }
    }
  })
}

test "a team within its limit is only kept out by a full set of teams that qualify" (seed: u64) {
  for_random_and_crowded_contests(seed, (records, _) => {
    standings = revise(records).standings
    for row in standings.filter(each => each.score.solved >= records.policy.min_solved) {
      qualified = standings.filter(rival => rival.place is :qualified and rival.rank < row.rank)
      at_home = qualified.count(rival => rival.institution == row.institution)
      is_full = model.limit_of(records, row.institution) is some(limit) and at_home >= limit
      expect row.place is :qualified or is_full or qualified.size >= records.places
    }
  })
}

test "limits change no score, remedy, rank or case" (seed: u64) {
  for_random_and_crowded_contests(seed, (records, _) => {
    limited = revise(records)
    open = revise(Contest { ..records, places_per_institution: none, institution_limits: [] })
    expect limited.cases == open.cases
    for at, row in open.standings {
      expect row == Standing {
        ..limited.standings[at],
        place: row.place,
        is_passed_over: false,
        is_provisional: row.is_provisional,
      }
    }
  })
}

test "time lost on needless retries isn't made up on another problem" {
  log: List<(Str, Str, history.Attempt)> = [
    ("Ants", "A", at_second(600, :wrongly_rejected)),
    ("Ants", "A", at_second(3600, :wrong)),
    ("Ants", "A", at_second(7200, :correct)),
    ("Ants", "B", at_second(9000, :correct)),
    ("Bees", "A", at_second(1200, :correct)),
    ("Bees", "B", at_second(4800, :correct)),
  ]
  policy = Policy { refunds_idle_time: true }
  revision = revise(Contest { ..contest_of(["Ants", "Bees"], log), policy })
  expect summary(revision, [:penalty, :place]) == "Bees 100 qualified, Ants 160 no_place"

  ants = row_of(revision, "Ants")
  expect ants.original_score.penalty == 310
  expect ants.remedies[0].solve == Solve { minute: 10, penalty: 10, refunded_minutes: 0 }
  expect ants.remedies[0].wrongful_rejection?.needless_retries == 2
  expect ants.remedies[1].solve == Solve { minute: 150, penalty: 150, refunded_minutes: 0 }
}
