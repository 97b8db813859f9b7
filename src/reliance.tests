import ./contest { Action, Policy }
import ./helpers { attempt, contest_of, duration, history_of, policy }

fn assessed(attempts: [Attempt], fair_notice: Seconds? = 30 * 60) -> Reliance? {
  records = Contest { ..contest_of([], []), policy: Policy { ..policy, fair_notice } }
  assess(history_of(attempts).until_solved(), records)
}

fn finding(attempts: [Attempt], fair_notice: Seconds? = 30 * 60) -> Finding? {
  assessed(attempts, fair_notice)?.finding
}

fn seen_at(minute: Int, made: Attempt) -> Attempt { Attempt { ..made, announced_at: minute * 60 } }

test "there's no finding without a false acceptance before the first correct program" {
  expect finding([attempt(10, :wrong), attempt(20, :correct)]) is none
  expect finding([attempt(10, :wrongly_rejected), attempt(20, :falsely_accepted)]) is none
}

test "a team that submits nothing while the acceptance stands has stopped work" {
  expect finding([attempt(10, :falsely_accepted)]) == :stopped_work
  expect finding([attempt(10, :falsely_accepted, told: 290), attempt(each(290, 295), :wrong)])
    == :stopped_work

  // The second submission was made before the team saw the first one's verdict.
  expect finding([seen_at(15, attempt(10, :falsely_accepted)), attempt(each(12, 15), :wrong)])
    == :stopped_work
}

test "a team that submits while the acceptance stands has kept working" {
  expect finding([attempt(10, :falsely_accepted), attempt(11, each(:wrong, :correct))])
    == :kept_working
}

test "even one compile error means that the team kept working, with no idle time" {
  attempts = [attempt(10, :falsely_accepted), attempt(11, :uncompiled)]
  expect finding(attempts) == :kept_working
  expect idle_time(history_of(attempts), duration) == 0
}

test "a verdict that came too late misled nobody" {
  expect finding([seen_at(300, attempt(299, :falsely_accepted))]) == :not_misled
  expect finding([attempt(10, :falsely_accepted, told: 10)]) == :not_misled
  expect finding([seen_at(15, attempt(10, :falsely_accepted)), attempt(each(12, 15), :correct)])
    == :not_misled
}

test "notice is fair only if it leaves the time that the policy asks for" {
  expect finding([attempt(10, :falsely_accepted, told: 270)]) == :warned_in_time
  expect finding([attempt(10, :falsely_accepted, told: 271)]) == :stopped_work
  expect finding([attempt(10, :falsely_accepted, told: 11)], none) == :stopped_work
  expect finding([attempt(10, :falsely_accepted, told: 299)], 0) == :warned_in_time
  expect finding([attempt(10, :falsely_accepted, told: 300)], 0) == :stopped_work
}

test "of several false acceptances, the first stop without fair notice is the one at issue" {
  history = history_of([
    attempt(10, :falsely_accepted, told: 20),
    attempt(30, :falsely_accepted),
    attempt(40, :falsely_accepted),
  ])
  (if_kept_working, at) = each((Action.revoke, 2), (Action.refer, 2), (Action.uphold, 1))
  chosen = Policy { fair_notice: 30 * 60, if_kept_working }
  expect assess(history, Contest { ..contest_of([], []), policy: chosen })
    == Reliance { attempt: at, finding: :stopped_work }
}

test "if the team never stopped, the first acceptance without fair notice is the one at issue" {
  expect assessed([
    attempt(10, :falsely_accepted, told: 20),
    attempt(30, :falsely_accepted),
    attempt(40, :falsely_accepted),
    attempt(50, :wrong),
  ]) == Reliance { attempt: 1, finding: :kept_working }
}

test "idle time counts each second once, and only while no work was done" {
  history = history_of([
    seen_at(15, attempt(10, :falsely_accepted, told: 40)),
    seen_at(13, attempt(12, :falsely_accepted, told: 30)),
    attempt(50, :falsely_accepted, told: 70),
    attempt(60, :wrong),
    attempt(200, :falsely_accepted),
  ])
  expect idle_time(history, duration) == (27 + 100) * 60
  expect idle_time(history, 200 * 60) == 27 * 60
}
