import ./contest { Submission }
import ./helpers {
  at_minute, at_second, contest_of, history_of, policy, row_of, ruling_on, summary,
}
import ../rejudge { revise }

fn remedy_of(attempts: [Attempt], chosen: Policy = policy) -> Remedy {
  remedy_for(history_of(attempts), Contest { ..contest_of([], []), policy: chosen }, Precedents())
}

// Solves and penalties

test "a solve costs its minute and a charge for each earlier rejection" {
  attempts = [
    at_minute(5, :wrong),
    at_minute(6, :uncompiled),
    at_minute(7, :wrong),
    at_minute(30, :correct),
  ]
  remedy = remedy_of(attempts)
  expect remedy.solve == Solve { minute: 30, penalty: 70, refunded_minutes: 0 }
  expect remedy.original_solve == remedy.solve
  expect remedy.wrongful_rejection is none
  expect remedy_of(attempts, Policy { ..policy, penalty_minutes: 5 }).solve?.penalty == 40
}

test "a part of a minute isn't charged" {
  late = Attempt { ..at_minute(3, :correct), submitted_at: 179 }
  expect remedy_of([late]).solve == Solve { minute: 2, penalty: 2, refunded_minutes: 0 }
}

test "an unsolved problem costs nothing" {
  expect remedy_of([at_minute(5, :wrong)]).solve is none
  expect remedy_of([]).solve is none
}

// Wrongful rejections

test "the retries after a wrongful rejection are disregarded" {
  remedy = remedy_of([
    at_minute(10, :wrong),
    at_minute(20, :wrongly_rejected),
    at_minute(30, :wrong),
    at_minute(40, :wrongly_rejected),
    at_minute(50, :correct),
  ])
  expect remedy.original_solve == Solve { minute: 50, penalty: 130, refunded_minutes: 0 }
  expect remedy.solve == Solve { minute: 20, penalty: 40, refunded_minutes: 0 }
  expect remedy.wrongful_rejection == WrongfulRejection { submitted_at: 1200, needless_retries: 3 }
}

test "a wrongful rejection after an acceptance needs no remedy" {
  remedy = remedy_of([at_minute(10, :correct), at_minute(20, :wrongly_rejected)])
  expect remedy.solve == Solve { minute: 10, penalty: 10, refunded_minutes: 0 }
  expect remedy.wrongful_rejection is none
}

test "time lost on needless retries isn't made up on another problem" {
  log: List<(Str, Str, Attempt)> = [
    ("Ants", "A", at_second(600, :wrongly_rejected)),
    ("Ants", "A", at_second(3600, :wrong)),
    ("Ants", "A", at_second(7200, :correct)),
    ("Ants", "B", at_second(9000, :correct)),
    ("Bees", "A", at_second(1200, :correct)),
    ("Bees", "B", at_second(4800, :correct)),
  ]
  chosen = Policy { refunds_idle_time: true }
  revision = revise(Contest { ..contest_of(["Ants", "Bees"], log), policy: chosen })
  expect summary(revision, [:penalty, :place]) == "Bees 100 qualified, Ants 160 no_place"

  ants = row_of(revision, "Ants")
  expect ants.original_score.penalty == 310
  expect ants.remedies[0].solve == Solve { minute: 10, penalty: 10, refunded_minutes: 0 }
  expect ants.remedies[0].wrongful_rejection?.needless_retries == 2
  expect ants.remedies[1].solve == Solve { minute: 150, penalty: 150, refunded_minutes: 0 }
}

// False acceptances

test "the policy decides a false acceptance that stopped a team" {
  action = each(Action.all)
  remedy = remedy_of([at_minute(5, :wrong), at_minute(10, :falsely_accepted)], Policy {
    if_stopped_work: action,
    if_kept_working: each(Action.all),
  })

  shown = Solve { minute: 10, penalty: 30, refunded_minutes: 0 }
  expect remedy.original_solve == shown
  expect remedy.solve == if action is :uphold { some(shown) } else { none }
  expect remedy.false_acceptance == FalseAcceptance {
    submitted_at: 600,
    finding: :stopped_work,
    idle_seconds: 290 * 60,
    action,
    is_by_ruling: false,
    solve_if_upheld: shown,
  }
}

test "a team that kept working has a rule of its own, and its later solve still counts" {
  action = each(Action.all)
  remedy = remedy_of([at_minute(10, :falsely_accepted), at_minute(50, :correct)], Policy {
    if_stopped_work: each(Action.all),
    if_kept_working: action,
  })

  expect remedy.solve?.penalty == if action is :uphold { 10 } else { 70 }
}

test "fixing the program after a late correction doesn't cost an upheld acceptance" {
  attempts = [at_minute(10, :falsely_accepted, told_minute: 290), at_minute(295, :correct)]
  expect remedy_of(attempts, Policy { if_stopped_work: :uphold }).solve?.penalty == 10
}

test "an acceptance is revoked if the team was warned in time or never misled" {
  lenient = Policy { fair_notice: 1800, if_stopped_work: :uphold, if_kept_working: :uphold }
  remedy = remedy_of([at_minute(10, :falsely_accepted, told_minute: each(10, 100))], lenient)
  expect remedy.solve is none
  expect remedy.false_acceptance?.action == :revoke
}

// Refunds

test "idle time comes off the later solve if the policy refunds it" {
  attempts = [at_minute(10, :falsely_accepted, told_minute: 100), at_minute(115, :correct)]
  expect remedy_of(attempts, Policy { fair_notice: 1800 }).solve
    == Solve { minute: 115, penalty: 135, refunded_minutes: 0 }
  expect remedy_of(attempts, Policy { fair_notice: 1800, refunds_idle_time: true }).solve
    == Solve { minute: 25, penalty: 45, refunded_minutes: 90 }
}

test "the refunded minutes are the whole minutes that the solve moved by" {
  (idle, solved_at, minute, refunded_minutes) =
    each((59, 1259, 20, 0), (1, 1200, 19, 1), (61, 1200, 18, 2))
  attempts = [
    at_second(600, :falsely_accepted, told_second: 630 + idle),
    at_second(solved_at, :correct),
  ]
  remedy = remedy_of(attempts, Policy { refunds_idle_time: true })
  expect remedy.solve == Solve { minute, penalty: minute + 20, refunded_minutes }
  expect remedy.original_solve?.refunded_minutes == 0
}

// The time for a fix

fn policy_upholding(fix_minutes: u16) -> Policy {
  Policy { if_stopped_work: :uphold, if_kept_working: :uphold, fix_minutes }
}

fn fixed_at(minute: Size, penalty: Int, added_minutes: Size) -> Solve {
  Solve { minute, penalty, refunded_minutes: 0, added_minutes }
}

test "an upheld acceptance counts after the time for a fix, and its charges stay as they are" {
  accepted = at_second(3600, :falsely_accepted)
  expect remedy_of([accepted], policy_upholding(30)).solve == fixed_at(90, 90, 30)
  expect remedy_of([accepted], policy_upholding(30)).original_solve == fixed_at(60, 60, 0)
  expect remedy_of([accepted], policy_upholding(0)).solve == fixed_at(60, 60, 0)
  expect remedy_of([at_second(1800, :wrong), accepted], policy_upholding(30)).solve
    == fixed_at(90, 110, 30)
  expect remedy_of([accepted, at_second(4200, :wrong)], policy_upholding(20)).solve
    == fixed_at(80, 80, 20)
}

test "a correct program needs no fix" {
  expect remedy_of([at_second(4800, each(:correct, :wrongly_rejected))], policy_upholding(30)).solve
    == fixed_at(80, 80, 0)
}

test "the time for a fix is added after the refund" {
  attempts = [
    at_second(3600, :falsely_accepted, told_second: 5430),
    at_second(7200, :falsely_accepted),
  ]
  chosen = Policy { ..policy_upholding(15), fair_notice: 3600, refunds_idle_time: true }
  expect remedy_of(attempts, chosen).solve
    == Solve { minute: 105, penalty: 125, refunded_minutes: 30, added_minutes: 15 }
  expect remedy_of(attempts, Policy { ..chosen, fix_minutes: 65_535 }).solve
    == Solve { minute: 299, penalty: 319, refunded_minutes: 30, added_minutes: 209 }
}

test "a fix ends by the contest's last minute" {
  (second, fix_minutes, added) = each((17_400, 30, 9), (17_950, 30, 0), (3600, 65_535, 239))
  expect remedy_of([at_second(second, :falsely_accepted)], policy_upholding(u16(fix_minutes))).solve
    == fixed_at(299, 299, added)
}

test "the contest's last minute is that of its last second" {
  (duration, last) = each((1, 0), (60, 0), (61, 1), (119, 1), (120, 1), (0xffff_ffff, 65_535))
  records = Contest { ..contest_of([], []), duration, policy: policy_upholding(65_535) }
  accepted = Attempt { ..at_minute(0, :falsely_accepted), correction_announced_at: duration }
  expect remedy_for(history_of([accepted]), records, Precedents()).solve
    == fixed_at(last, last, last)
}

test "a fix ends by the minute when the team sent a correct program" {
  (fix_minutes, added) = each((9, 9), (10, 10), (11, 10), (30, 10), (65_535, 10))
  attempts = [
    at_second(3600, :falsely_accepted),
    at_second(4259, each(:correct, :wrongly_rejected)),
  ]
  expect remedy_of(attempts, policy_upholding(u16(fix_minutes))).solve
    == fixed_at(60 + added, 60 + added, added)
}

test "a refunded correct program counts instead just when the fix would leave the team worse off" {
  attempts = [at_minute(10, :falsely_accepted, told_minute: 100), at_minute(115, :correct)]
  refunding = Policy { ..policy_upholding(34), refunds_idle_time: true }
  expect remedy_of(attempts, refunding).solve == fixed_at(44, 44, 34)

  // With 35 the penalties are level, and the later minute could lose a tie.
  expect remedy_of(attempts, Policy { ..refunding, fix_minutes: each(35, 60, 65_535) }).solve
    == Solve { minute: 25, penalty: 45, refunded_minutes: 90, added_minutes: 0 }

  expect remedy_of(attempts, Policy { ..refunding, fix_minutes: 15, penalty_minutes: 0 }).solve
    == fixed_at(25, 25, 15)
}

test "the time for a fix can put a team behind one that solved the problem" {
  var records = helpers.overtaken_during_a_fix()
  revision = revise(records)
  expect summary(revision, [:penalty, :place]) == "Bees 80 qualified, Ants 90 no_place"
  expect revision.extra_places.total() == 0

  records.policy.fix_minutes = 0
  expect summary(revise(records), [:penalty, :place]) == "Ants 60 qualified, Bees 80 entitled"
}

test "the time for a fix goes into the last solve, and can make a tie" {
  var records = helpers.overtaken_during_a_fix()
  records.policy.fix_minutes = 20
  records.policy.if_kept_working = :uphold
  records.submissions.push(Submission {
    ..records.submissions[0],
    id: 3,
    submitted_at: 4200,
    announced_at: 4230,
    original: :rejected,
  })

  revision = revise(records)
  for row in revision.standings {
    expect row.score == ranking.Score { solved: 1, penalty: 80, last_solve: 80 }
    expect row.rank == 1 and row.place is :qualified
  }

  expect revision.extra_places.for_ties == 1
}

test "the time for a fix doesn't let a ruling to uphold take a place away" {
  log: List<(Str, Str, Attempt)> = [
    ("Ants", "A", at_minute(10, :falsely_accepted, told_minute: 100)),
    ("Ants", "A", at_minute(115, :correct)),
    ("Bees", "A", at_minute(45, :correct)),
  ]
  chosen = Policy { refunds_idle_time: true, fix_minutes: each(34, 35, 60) }
  records = Contest { ..contest_of(["Ants", "Bees"], log), policy: chosen }
  before = revise(records)
  after = revise(Contest { ..records, rulings: [ruling_on(before.cases[0], :uphold)] })
  for revision in [before, after] {
    expect row_of(revision, "Ants").place is :qualified
      and not row_of(revision, "Ants").is_provisional
    expect row_of(revision, "Bees").place is :entitled
  }
}
