import ./contest { Action, Policy }
import ./helpers {
  ants_against_bees, at_minute, at_second, contest_of, duration, history_of, policy, row_of,
  summary,
}
import ../rejudge { revise }

fn assessed(attempts: [Attempt], fair_notice: Seconds? = 30 * 60) -> Reliance? {
  records = Contest { ..contest_of([], []), policy: Policy { ..policy, fair_notice } }
  assess(history_of(attempts).until_solved(), records)
}

fn finding(attempts: [Attempt], fair_notice: Seconds? = 30 * 60) -> Finding? {
  assessed(attempts, fair_notice)?.finding
}

fn seen_at_minute(minute: Int, made: Attempt) -> Attempt {
  Attempt { ..made, announced_at: minute * 60 }
}

// Findings

test "there's no finding without a false acceptance before the first correct program" {
  expect finding([at_minute(10, :wrong), at_minute(20, :correct)]) is none
  expect finding([at_minute(10, :wrongly_rejected), at_minute(20, :falsely_accepted)]) is none
}

test "a verdict that came too late misled nobody" {
  expect finding([seen_at_minute(300, at_minute(299, :falsely_accepted))]) == :not_misled
  expect finding([at_minute(10, :falsely_accepted, told_minute: 10)]) == :not_misled
  expect finding([
    seen_at_minute(15, at_minute(10, :falsely_accepted)),
    at_minute(each(12, 15), :correct),
  ]) == :not_misled
}

test "notice is fair only if it leaves the time that the policy asks for" {
  expect finding([at_minute(10, :falsely_accepted, told_minute: 270)]) == :warned_in_time
  expect finding([at_minute(10, :falsely_accepted, told_minute: 271)]) == :stopped_work
  expect finding([at_minute(10, :falsely_accepted, told_minute: 11)], none) == :stopped_work
  expect finding([at_minute(10, :falsely_accepted, told_minute: 299)], 0) == :warned_in_time
  expect finding([at_minute(10, :falsely_accepted, told_minute: 300)], 0) == :stopped_work
}

test "a team that submits while the acceptance stands has kept working" {
  expect finding([at_minute(10, :falsely_accepted), at_minute(11, each(:wrong, :correct))])
    == :kept_working
}

test "even one compile error means that the team kept working, with no idle time" {
  attempts = [at_minute(10, :falsely_accepted), at_minute(11, :uncompiled)]
  expect finding(attempts) == :kept_working
  expect idle_time(history_of(attempts), duration) == 0
}

test "a team that submits nothing while the acceptance stands has stopped work" {
  expect finding([at_minute(10, :falsely_accepted)]) == :stopped_work
  expect finding([
    at_minute(10, :falsely_accepted, told_minute: 290),
    at_minute(each(290, 295), :wrong),
  ]) == :stopped_work

  // The second submission was made before the team saw the first one's verdict.
  expect finding([
    seen_at_minute(15, at_minute(10, :falsely_accepted)),
    at_minute(each(12, 15), :wrong),
  ]) == :stopped_work
}

// Which of several acceptances is at issue

test "of several false acceptances, the first stop without fair notice is the one at issue" {
  history = history_of([
    at_minute(10, :falsely_accepted, told_minute: 20),
    at_minute(30, :falsely_accepted),
    at_minute(40, :falsely_accepted),
  ])
  (if_kept_working, at) = each((Action.revoke, 2), (Action.refer, 2), (Action.uphold, 1))
  chosen = Policy { fair_notice: 30 * 60, if_kept_working }
  expect assess(history, Contest { ..contest_of([], []), policy: chosen })
    == Reliance { attempt: at, finding: :stopped_work }
}

test "if the team never stopped, the first acceptance without fair notice is the one at issue" {
  expect assessed([
    at_minute(10, :falsely_accepted, told_minute: 20),
    at_minute(30, :falsely_accepted),
    at_minute(40, :falsely_accepted),
    at_minute(50, :wrong),
  ]) == Reliance { attempt: 1, finding: :kept_working }
}

test "a late false acceptance doesn't revive one that the team kept working on" {
  revision = revise(helpers.stopped_by_the_second_acceptance())
  expect summary(revision, [:penalty, :place]) == "Bees 80 qualified, Ants 290 no_place"
  expect row_of(revision, "Ants").score.last_solve == 250
  expect revision.extra_places.total() == 0

  in_a_row =
    ants_against_bees([at_second(600, :falsely_accepted), at_second(900, :falsely_accepted)])
  expect row_of(revise(in_a_row), "Ants").score
    == rejudge.Score { solved: 1, penalty: 35, last_solve: 15 }
}

test "a case is about the acceptance that stopped the team" {
  revision = revise(Contest { ..helpers.stopped_by_the_second_acceptance(), policy: Policy {} })
  expect revision.cases.map(open => open.acceptance.submitted_at) == [15_000]
  expect revision.cases[0].acceptance.solve_if_upheld.penalty == 290
  expect not revision.standings.any(row => row.is_provisional)
}

test "an acceptance that the team kept working on counts if the policy upholds those" {
  var records = helpers.stopped_by_the_second_acceptance()
  records.policy.if_kept_working = :uphold
  expect summary(revise(records), [:penalty, :place]) == "Ants 10 qualified, Bees 80 entitled"
}

// Idle time

test "idle time counts each second once, and only while no work was done" {
  history = history_of([
    seen_at_minute(15, at_minute(10, :falsely_accepted, told_minute: 40)),
    seen_at_minute(13, at_minute(12, :falsely_accepted, told_minute: 30)),
    at_minute(50, :falsely_accepted, told_minute: 70),
    at_minute(60, :wrong),
    at_minute(200, :falsely_accepted),
  ])
  expect idle_time(history, duration) == (27 + 100) * 60
  expect idle_time(history, 200 * 60) == 27 * 60
}
