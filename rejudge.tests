import ./src/contest { Decision, Submission, Verdict }
import ./src/generators { for_random_and_crowded_contests, for_random_contests, with_some_rulings }
import ./src/helpers { at_minute, contest_of, row_of, ruling_on, summary }
import ./src/model

// Reading the records

test "the reader keeps every field, and refuses a misspelling of any one" {
  var records = helpers.falsely_accepted_twice(told_second: 9000)
  records.teams[0].institution = "North"
  records.places_per_institution = 2
  records.institution_limits = [helpers.limit_on("North", 1)]
  records.rulings = [ruling_on(revise(records).cases[0], :uphold)]
  source = json.encode(records)
  expect read_contest(source) == records

  for at in 0..source.size {
    if not source[at..].starts_with(`":`) { continue }
    expect read_contest(source[..at - 1] + source[at..]) fails json.Error { .. }
    expect read_contest("{source[..at]}s{source[at..]}") fails json.Error { .. }
  }
}

// Whole revisions

test "a wrongly rejected team moves up, and every team is ranked" {
  revision = revise(
    contest_of(
      ["idle", "ants", "bees"],
      [
        ("ants", "A", at_minute(40, :correct)),
        ("ants", "B", at_minute(60, :correct)),
        ("bees", "A", at_minute(10, :wrongly_rejected)),
        ("bees", "A", at_minute(20, :wrong)),
        ("bees", "B", at_minute(70, :correct)),
      ],
    )
  )

  expect summary(revision, [:original_rank, :rank]) == "bees 2 1, ants 1 2, idle 3 3"
  expect row_of(revision, "bees").original_score == Score { solved: 1, penalty: 70, last_solve: 70 }
  expect row_of(revision, "bees").score == Score { solved: 2, penalty: 80, last_solve: 70 }
}

test "a contest with no teams has no standings" {
  expect revise(contest_of([], [])).standings.is_empty()
}

test "the largest times and charges give exact penalties" {
  end = 0xffff_ffff
  var log = List<(Str, Str, history.Attempt)>()
  for problem in ["A", "B"] {
    for fate in [helpers.Fate.wrong, :falsely_accepted, :wrongly_rejected] {
      last_second = history.Attempt {
        ..at_minute(0, fate),
        submitted_at: end - 1,
        announced_at: end,
        correction_announced_at: end,
      }

      log.push(("ants", problem, last_second))
    }
  }

  policy = contest.Policy { penalty_minutes: 65_535, fair_notice: end, refunds_idle_time: true }
  revision = revise(Contest { ..contest_of(["ants"], log), duration: end, policy })
  minute = 71_582_788
  expect revision.standings[0].score
    == Score { solved: 2, penalty: 2 * (minute + 2 * 65_535), last_solve: minute }
}

test "the revision agrees with a plain model, before and after rulings" (seed: u64) {
  for_random_and_crowded_contests(seed, (records, rng) => {
    partly_ruled = with_some_rulings(records, edit rng)
    for stage in [records, partly_ruled, with_some_rulings(partly_ruled, edit rng)] {
      expect revise(stage) == model.revision(stage)
    }
  })
}

// What must hold of any contest

test "a rejudge that changes no verdict changes nothing" (seed: u64) {
  for_random_contests(seed, (records, _) => {
    unchanged = records.submissions.map(each => Submission { ..each, corrected: each.original })
    before = revise(Contest { ..records, submissions: unchanged })
    expect before.cases.is_empty()
    for row in revise(records).standings {
      expect row_of(before, row.team).score == row.original_score
      expect row_of(before, row.team).rank == row.original_rank
    }
  })
}

test "submitting after a correct program changes no score" (seed: u64) {
  for_random_contests(seed, (records, rng) => {
    var busier = copy records
    for correct in records.submissions.filter(each => each.corrected is :accepted) {
      later = correct.submitted_at + rng.below(records.duration - correct.submitted_at)
      busier.submissions.push(Submission {
        ..correct,
        id: correct.id + 1000,
        submitted_at: later,
        original: Verdict.all[rng.below(3)],
        corrected: Verdict.all[rng.below(3)],
        announced_at: later,
        correction_announced_at: none,
      })
    }

    expect revise(busier).standings.map(row => row.score)
      == revise(records).standings.map(row => row.score)
  })
}

test "more time for a fix only makes upheld acceptances later" (seed: u64) {
  for_random_and_crowded_contests(seed, (records, rng) => {
    var ruled = with_some_rulings(records, edit rng)
    before = revise(ruled)
    ruled.policy.fix_minutes += u16(1 + rng.below(4))
    after = revise(ruled)

    expect after.cases.map(open => (open.problem, open.teams, open.solve_if_revoked))
      == before.cases.map(open => (open.problem, open.teams, open.solve_if_revoked))
    for was in before.standings {
      now = row_of(after, was.team)
      expect now.remedies.map(untimed) == was.remedies.map(untimed)
      expect now.corrected_rank == was.corrected_rank and now.original_rank == was.original_rank
      expect not now.score.beats(was.score)
      if not was.remedies.any(own => own.false_acceptance?.action == :uphold) {
        expect now.score == was.score
      }
    }
  })
}

// The remedy without the minutes of its revised solves.
fn untimed(own: Remedy) -> Remedy {
  blank = Solve { minute: 0, penalty: 0, refunded_minutes: 0 }
  Remedy {
    ..own,
    solve: own.solve.map(_ => blank),
    false_acceptance: own.false_acceptance.map(found => FalseAcceptance {
      ..found,
      solve_if_upheld: blank,
    }),
  }
}

test "any mix of rulings treats twins alike, and moves only provisional places" (seed: u64) {
  for_random_contests(seed, (records, rng) => {
    before = revise(records)
    decided = before.cases.map(open => ruling_on(open, Decision.all[rng.below(2)]))
    after = revise(Contest { ..records, rulings: decided })

    expect after.cases.is_empty() and not after.standings.any(row => row.is_provisional)
    expect row_of(after, "ants").remedies == row_of(after, "dogs").remedies
    expect row_of(after, "ants").rank == row_of(after, "dogs").rank
    for row in before.standings {
      expect row.is_provisional or row_of(after, row.team).place == row.place
      expect not row.score.beats(row_of(after, row.team).score)
    }
  })
}

test "no rulings take the extra places past the ceiling" (seed: u64) {
  for_random_and_crowded_contests(seed, (records, rng) => {
    partly_ruled = with_some_rulings(records, edit rng)
    last = revise(with_some_rulings(partly_ruled, edit rng)).extra_places
    for stage in [records, partly_ruled] {
      before = revise(stage)
      expect last.total() <= before.extra_places.at_most
      if not before.standings.any(row => row.is_provisional) {
        expect before.extra_places.at_most == before.extra_places.total()
      }
    }
  })
}

test "whoever would have qualified on correct tests has a place" (seed: u64) {
  for_random_and_crowded_contests(seed, (records, rng) => {
    never_faulty = records.submissions.map(each => Submission { ..each, original: each.corrected })
    revision = revise(with_some_rulings(records, edit rng))
    for row in revise(Contest { ..records, submissions: never_faulty }).standings {
      expect row_of(revision, row.team).corrected_rank == row.rank
      if row.place is :qualified { expect row_of(revision, row.team).place is not :no_place }
    }
  })
}

test "a team within its limit is only kept out by a full set of teams that qualify" (seed: u64) {
  for_random_and_crowded_contests(seed, (records, _) => {
    standings = revise(records).standings
    for row in standings.filter(each => each.score.solved >= records.policy.min_solved) {
      qualified = standings.filter(rival => rival.place is :qualified and rival.rank < row.rank)
      at_home = qualified.count(rival => rival.institution == row.institution)
      is_full = model.limit_of(records, row.institution) is some(limit) and at_home >= limit
      expect row.place is :qualified or is_full or qualified.size >= records.places
    }
  })
}

test "limits change no score, remedy, rank or case" (seed: u64) {
  for_random_and_crowded_contests(seed, (records, _) => {
    limited = revise(records)
    open = revise(Contest { ..records, places_per_institution: none, institution_limits: [] })
    expect limited.cases == open.cases
    for at, row in open.standings {
      expect row == Standing {
        ..limited.standings[at],
        place: row.place,
        is_passed_over: false,
        is_provisional: row.is_provisional,
      }
    }
  })
}
