// Rebuilds one team's result on one problem.
part proofs/outcomes

import ./contest { Action, Contest, Decision, Policy, Seconds, Verdict }
import ./history { Attempt, History, are_within, counted_part, is_cut }
import ./reliance { Finding }

// `penalty` is the minute of the solve plus the charge for the rejections before it. `minute` is
// the submission's own, less `refunded_minutes`, plus the `added_minutes` for a fix.
pub data Solve { minute: Size, penalty: Int, refunded_minutes: Size, added_minutes: Size = 0 }

pub spec fn is_as_good(solve: Solve?, other: Solve?) -> Bool {
  theirs = other else return true
  solve is some(ours) and (ours.penalty, ours.minute) <= (theirs.penalty, theirs.minute)
}

// A correct program was rejected, and the team then made `needless_retries` more submissions.
pub data WrongfulRejection { submitted_at: Seconds, needless_retries: Size }

// A bad program was accepted. While `action` is `refer`, the acceptance doesn't count.
pub data FalseAcceptance {
  submitted_at: Seconds,
  finding: Finding,
  idle_seconds: Seconds,
  action: Action,
  is_by_ruling: Bool,
  solve_if_upheld: Solve,
}

// What a team gets for a problem, and why. `solve` is none if the problem isn't solved.
pub data Remedy {
  problem: Text,
  original_solve: Solve?,
  solve: Solve?,
  wrongful_rejection: WrongfulRejection?,
  false_acceptance: FalseAcceptance?,
}

// The false acceptance, if it's still waiting for a ruling.
pub fn Remedy.open_case(self) -> FalseAcceptance? {
  acceptance = try @false_acceptance
  if acceptance.action is :refer { acceptance } else { none }
}

// The solve that the team would have if its open case were upheld.
pub fn Remedy.best_solve(self) -> Solve? {
  claim result == hoped_for(self)

  @open_case()?.solve_if_upheld else @solve
}

pub spec fn hoped_for(remedy: Remedy) -> Solve? {
  found = remedy.false_acceptance else return remedy.solve
  if found.action is :refer { found.solve_if_upheld } else { remedy.solve }
}

// The judges' rulings, each under a history that has been cut by `History.until_solved`.
pub type Precedents = Map<History, Decision>

pub fn remedy_for(history: History, contest: Contest, precedents: Precedents) -> Remedy {
  proved require are_within(history.attempts, contest.duration)
  claim result.problem == history.problem
  claim is_remedy_for(result, history.attempts, contest, precedents.get(history.until_solved()))

  // A team that was never falsely accepted gets just what correct tests would have given it.
  claim if every attempt in history.attempts {
    attempt.original is not :accepted or attempt.corrected is :accepted
  } {
    match history.attempts.find_where(attempt => attempt.corrected is :accepted) {
      some(at) => result.solve is some(solve)
        and solve.penalty == plain_penalty(history.attempts, at, contest.policy)
      none => result.solve is none
    }
  }

  counted = history.until_solved()
  acceptance = false_acceptance(counted, contest, precedents)
  solve = if acceptance is some(found) and found.action is :uphold {
    some(found.solve_if_upheld)
  } else {
    true_solve(counted, contest.policy)
  }

  Remedy {
    problem: history.problem,
    original_solve: plain_solve(history.attempts, contest.policy, attempt => attempt.original),
    solve,
    wrongful_rejection: wrongful_rejection(history.attempts),
    false_acceptance: acceptance,
  }
}

// All that README.md says of one team's result on one problem. `ruling` is the judges' decision on
// that history, if they've made one.
pub spec fn is_remedy_for(
  remedy: Remedy,
  attempts: [Attempt],
  contest: Contest,
  ruling: Decision?,
) -> Bool {
  counted = counted_part(attempts)
  is_outcome(
    remedy.solve, remedy.false_acceptance, counted, contest.policy, contest.duration, ruling,
  )
    and is_original_solve(remedy.original_solve, attempts, contest.policy)
    and is_wrongful_rejection(remedy.wrongful_rejection, counted, attempts.size - counted.size)
}

// The solve and the false acceptance that follow from the attempts that count, and from no others.
pub spec fn is_outcome(
  solve: Solve?,
  acceptance: FalseAcceptance?,
  counted: [Attempt],
  policy: Policy,
  duration: Int,
  ruling: Decision?,
) -> Bool {
  at = reliance.at_issue(counted, policy, duration)
    else return acceptance is none and is_true_solve(solve, counted, policy)
  found = acceptance else return false
  found.submitted_at == counted[at].submitted_at
    and found.finding == reliance.gravest_finding(counted, policy, duration)
    and found.idle_seconds == reliance.idle_between(counted, 0, duration)
    and found.action == action_on(counted, policy, duration, ruling)
    and found.is_by_ruling == (ruling is not none)
    and is_upheld_solve(found.solve_if_upheld, counted, at, policy, duration)
    and if found.action is :uphold {
      solve == found.solve_if_upheld
    } else {
      is_true_solve(solve, counted, policy)
    }
}

pub spec fn action_on(
  counted: [Attempt],
  policy: Policy,
  duration: Int,
  ruling: Decision?,
) -> Action {
  if ruling is some(decision) {
    return if decision is :uphold { :uphold } else { :revoke }
  }

  match reliance.gravest_finding(counted, policy, duration) {
    :stopped_work => policy.if_stopped_work
    :kept_working => policy.if_kept_working
    :warned_in_time | :not_misled => :revoke
  }
}

pub spec fn is_true_solve(solve: Solve?, counted: [Attempt], policy: Policy) -> Bool {
  if counted.last()?.corrected != :accepted { return solve is none }
  solve is some(solved) and is_solve_by(solved, counted, counted.size - 1, policy)
}

pub spec fn is_solve_by(solve: Solve, counted: [Attempt], at: Int, policy: Policy) -> Bool {
  is_delayed_solve(solve, counted, at, 0, policy)
}

// The fix ends by the contest's last minute and by a correct program's. If that program's own solve
// is better, it counts instead.
spec fn is_upheld_solve(
  solve: Solve,
  counted: [Attempt],
  at: Int,
  policy: Policy,
  duration: Int,
) -> Bool {
  start = minute_of(counted, at, policy)
  end = min(start + policy.fix_minutes, (duration - 1) / 60)
  if counted.last()?.corrected != :accepted {
    return is_delayed_solve(solve, counted, at, end - start, policy)
  }

  last = counted.size - 1
  minute = min(end, counted[last].submitted_at / 60)
  true_minute = minute_of(counted, last, policy)
  if (minute + charge_on(counted, at, policy), minute)
      <= (true_minute + charge_on(counted, last, policy), true_minute) {
    is_delayed_solve(solve, counted, at, minute - start, policy)
  } else {
    is_solve_by(solve, counted, last, policy)
  }
}

spec fn is_delayed_solve(
  solve: Solve,
  counted: [Attempt],
  at: Int,
  added: Int,
  policy: Policy,
) -> Bool {
  credited = counted.get(at) else return false
  solve.minute == minute_of(counted, at, policy) + added
    and solve.refunded_minutes == credited.submitted_at / 60 - minute_of(counted, at, policy)
    and solve.added_minutes == added
    and solve.penalty == solve.minute + charge_on(counted, at, policy)
}

// The minute of the attempt at position `at`, after any refund.
spec fn minute_of(counted: [Attempt], at: Int, policy: Policy) -> Int {
  time = counted.get(at)?.submitted_at else 0
  refund = if policy.refunds_idle_time { reliance.idle_between(counted, 0, time) } else { 0 }
  (time - refund) / 60
}

spec fn charge_on(counted: [Attempt], at: Int, policy: Policy) -> Int {
  counted[..at].count(attempt => attempt.corrected is :rejected) * policy.penalty_minutes
}

spec fn is_original_solve(solve: Solve?, attempts: [Attempt], policy: Policy) -> Bool {
  at = attempts.find_where(attempt => attempt.original is :accepted) else return solve is none
  rejections = attempts[..at].count(attempt => attempt.original is :rejected)
  solve is some(solved)
    and solved.minute == attempts[at].submitted_at / 60
    and solved.refunded_minutes == 0
    and solved.added_minutes == 0
    and solved.penalty == solved.minute + rejections * policy.penalty_minutes
}

spec fn is_wrongful_rejection(found: WrongfulRejection?, counted: [Attempt], retries: Int) -> Bool {
  if counted.last() is some(last)
      and last.corrected is :accepted
      and last.original is not :accepted {
    found?.submitted_at == last.submitted_at and found?.needless_retries == retries
  } else {
    found is none
  }
}

// The usual contest penalty for a solve by the attempt at position `at`.
spec fn plain_penalty(attempts: [Attempt], at: Int, policy: Policy) -> Int {
  rejections = attempts[..at].count(attempt => attempt.corrected is :rejected)
  attempts[at].submitted_at / 60 + rejections * policy.penalty_minutes
}

// It's what the usual contest rules give on the corrected verdicts.
pub spec fn is_plain_solve(solve: Solve?, counted: [Attempt], policy: Policy) -> Bool {
  if counted.last()?.corrected != :accepted { return solve is none }
  at = counted.size - 1
  solve?.minute == counted[at].submitted_at / 60
    and solve?.penalty == plain_penalty(counted, at, policy)
}

// What the usual contest rules make of a team's counted attempts on each problem: its solves, and
// its penalty and last solve negated, so that the higher key is ahead.
pub spec fn plain_merit(tried: [[Attempt]], policy: Policy) -> (Int, Int, Int) {
  claim result.0 == tried.count(each => each.last()?.corrected == :accepted)

  counted = tried.last() else return (0, 0, 0)
  rest = plain_merit(tried[..tried.size - 1], policy)
  if counted.last()?.corrected != :accepted { return rest }
  at = counted.size - 1
  penalty = plain_penalty(counted, at, policy)
  (rest.0 + 1, rest.1 - penalty, min(rest.2, -(counted[at].submitted_at / 60)))
}

fn false_acceptance(
  counted: History,
  contest: Contest,
  precedents: Precedents,
) -> FalseAcceptance? {
  proved require is_cut(counted.attempts), are_within(counted.attempts, contest.duration)

  found = try reliance.assess(counted, contest)
  ruling = precedents.get(counted)
  action: Action = match ruling {
    some(:uphold) => :uphold
    some(:revoke) => :revoke
    none => action_for(found.finding, contest.policy)
  }

  FalseAcceptance {
    submitted_at: counted.attempts[found.attempt].submitted_at,
    finding: found.finding,
    idle_seconds: reliance.idle_time(counted, contest.duration),
    action,
    is_by_ruling: ruling is not none,
    solve_if_upheld: upheld_solve(counted, found.attempt, contest),
  }
}

// The solve that a team has if the false acceptance at position `at` is upheld.
fn upheld_solve(counted: History, at: Size, contest: Contest) -> Solve {
  proved require is_cut(counted.attempts), at < counted.attempts.size
  proved require are_within(counted.attempts, contest.duration)
  claim is_upheld_solve(result, counted.attempts, at, contest.policy, contest.duration)

  // A fix can't outlast the contest, or end after the team really did send a correct program.
  correct = counted.attempts.first_where(attempt => attempt.is_correct())
  deadline = correct?.submitted_at else (contest.duration - 1)
  submitted_at = counted.attempts[at].submitted_at
  refund = refund_for(counted, at, contest.policy)
  prove submitted_at <= deadline
  added_minutes = min(contest.policy.fix_minutes, deadline / 60 - (submitted_at - refund) / 60)
  rejections = rejections_before(counted, at)
  fixed = solve_of(submitted_at, refund, rejections, contest.policy, added_minutes)

  // A refund can put the correct program ahead even so. The marks rely on a team never losing by
  // having its acceptance upheld.
  if_revoked = true_solve(counted, contest.policy) else return fixed
  is_worse = (fixed.penalty, fixed.minute) > (if_revoked.penalty, if_revoked.minute)
  if is_worse { if_revoked } else { fixed }
}

fn action_for(finding: Finding, policy: Policy) -> Action {
  match finding {
    :not_misled | :warned_in_time => :revoke
    :kept_working => policy.if_kept_working
    :stopped_work => policy.if_stopped_work
  }
}

// The solve on the corrected verdicts alone, with no false acceptance upheld and no time refunded.
pub fn corrected_solve(history: History, policy: Policy) -> Solve? {
  claim is_plain_solve(result, counted_part(history.attempts), policy)

  plain_solve(history.attempts, policy, attempt => attempt.corrected)
}

// The solve that the usual contest rules give, on one set of verdicts.
fn plain_solve(attempts: [Attempt], policy: Policy, verdict: fn(Attempt) -> Verdict) -> Solve? {
  at = try attempts.find_where(attempt => verdict(attempt) is :accepted)
  rejections = attempts[..at].count(attempt => verdict(attempt) is :rejected)
  solve_of(attempts[at].submitted_at, refund: 0, rejections, policy)
}

fn true_solve(counted: History, policy: Policy) -> Solve? {
  proved require is_cut(counted.attempts)
  claim is_true_solve(result, counted.attempts, policy)

  revised_solve(counted, try counted.attempts.find_where(attempt => attempt.is_correct()), policy)
}

// The solve that a team has if the attempt at position `at` is the one that counts.
fn revised_solve(counted: History, at: Size, policy: Policy) -> Solve {
  proved require is_cut(counted.attempts), at < counted.attempts.size
  claim is_solve_by(result, counted.attempts, at, policy)
  claim if not counted.attempts.any(attempt => attempt.is_false_acceptance()) {
    result.penalty == plain_penalty(counted.attempts, at, policy)
  }

  refund = refund_for(counted, at, policy)
  solve_of(counted.attempts[at].submitted_at, refund, rejections_before(counted, at), policy)
}

fn refund_for(counted: History, at: Size, policy: Policy) -> Seconds {
  proved require is_cut(counted.attempts), at < counted.attempts.size

  if not policy.refunds_idle_time { return 0 }
  reliance.idle_time(counted, counted.attempts[at].submitted_at)
}

fn rejections_before(counted: History, at: Size) -> Size {
  proved require at < counted.attempts.size

  counted.attempts[..at].count(attempt => attempt.corrected is :rejected)
}

fn solve_of(
  submitted_at: Seconds,
  refund: Seconds,
  rejections: Size,
  policy: Policy,
  added_minutes: Int = 0,
) -> Solve {
  proved require refund <= submitted_at, 0 <= added_minutes <= policy.fix_minutes

  minute = (submitted_at - refund) / 60
  Solve {
    minute: minute + added_minutes,
    penalty: minute + added_minutes + rejections * policy.penalty_minutes,
    refunded_minutes: submitted_at / 60 - minute,
    added_minutes,
  }
}

// Only the first correct program matters. If that was accepted, no later verdict misled the team.
fn wrongful_rejection(attempts: [Attempt]) -> WrongfulRejection? {
  at = try attempts.find_where(attempt => attempt.is_correct())
  if attempts[at].original is :accepted { return none }
  WrongfulRejection {
    submitted_at: attempts[at].submitted_at,
    needless_retries: attempts.size - at - 1,
  }
}
