// Rebuilds one team's result on one problem.
part spec/remedy, proofs/remedy/comparing_remedies

import ./contest { Action, Contest, Decision, Policy, Seconds, Verdict }
import ./history { Attempt, History, are_within, counted_part, is_cut }
import ./ranking { Merit }
import ./reliance { Finding }

// `penalty` is the minute of the solve plus the charge for the rejections before it. `minute` is
// the submission's own, less `refunded_minutes`, plus the `added_minutes` for a fix.
pub data Solve { minute: Size, penalty: Int, refunded_minutes: Size, added_minutes: Size = 0 }

// A correct program was rejected, and the team then made `needless_retries` more submissions.
pub data WrongfulRejection { submitted_at: Seconds, needless_retries: Size }

// A bad program was accepted. While `action` is `refer`, the acceptance doesn't count.
pub data FalseAcceptance {
  submitted_at: Seconds,
  finding: Finding,
  idle_seconds: Seconds,
  action: Action,
  is_by_ruling: Bool,
  solve_if_upheld: Solve,
}

// What a team gets for a problem, and why. `solve` is none if the problem isn't solved.
pub data Remedy {
  problem: Text,
  original_solve: Solve?,
  solve: Solve?,
  wrongful_rejection: WrongfulRejection?,
  false_acceptance: FalseAcceptance?,
}

// The false acceptance, if it's still waiting for a ruling.
pub fn Remedy.open_case(self) -> FalseAcceptance? {
  acceptance = try @false_acceptance
  if acceptance.action is :refer { acceptance } else { none }
}

// The solve that the team would have if its open case were upheld. "Best" means that everywhere, as
// in a best score or a best merit.
pub fn Remedy.best_solve(self) -> Solve? {
  claim result == best_solve_of(self)

  @open_case()?.solve_if_upheld else @solve
}

// The judges' rulings, each under a history that has been cut by `History.until_solved`.
pub type Precedents = Map<History, Decision>

// The main rule. An upheld false acceptance solves the problem, and otherwise the team's first
// truly correct program does. Nothing that it sent after that program counts.
pub fn remedy_for(history: History, contest: Contest, precedents: Precedents) -> Remedy {
  proved require are_within(history.attempts, contest.duration)
  claim result.problem == history.problem
  claim is_remedy_for(result, history.attempts, contest, precedents.get(history.until_solved()))

  // A team that was never falsely accepted gets just what correct tests would have given it.
  claim if every attempt in history.attempts {
    attempt.original is not :accepted or attempt.corrected is :accepted
  } {
    match history.attempts.find_where(attempt => attempt.corrected is :accepted) {
      some(at) => result.solve is some(solve)
        and solve.penalty == corrected_penalty(history.attempts, at, contest.policy)
      none => result.solve is none
    }
  }

  counted = history.until_solved()
  acceptance = false_acceptance(counted, contest, precedents)
  solve = if acceptance is some(found) and found.action is :uphold {
    some(found.solve_if_upheld)
  } else {
    solve_if_revoked(counted, contest.policy)
  }

  Remedy {
    problem: history.problem,
    original_solve: solve_on_verdicts(history.attempts, contest.policy, each => each.original),
    solve,
    wrongful_rejection: wrongful_rejection(history.attempts),
    false_acceptance: acceptance,
  }
}

fn false_acceptance(
  counted: History,
  contest: Contest,
  precedents: Precedents,
) -> FalseAcceptance? {
  proved require is_cut(counted.attempts), are_within(counted.attempts, contest.duration)

  found = try reliance.assess(counted, contest)
  ruling = precedents.get(counted)
  action: Action = match ruling {
    some(:uphold) => :uphold
    some(:revoke) => :revoke
    none => action_for(found.finding, contest.policy)
  }

  FalseAcceptance {
    submitted_at: counted.attempts[found.attempt].submitted_at,
    finding: found.finding,
    idle_seconds: reliance.idle_time(counted, contest.duration),
    action,
    is_by_ruling: ruling is not none,
    solve_if_upheld: solve_if_upheld(counted, found.attempt, contest),
  }
}

fn action_for(finding: Finding, policy: Policy) -> Action {
  match finding {
    :not_misled | :warned_in_time => :revoke
    :kept_working => policy.if_kept_working
    :stopped_work => policy.if_stopped_work
  }
}

// Only the first correct program matters. If that was accepted, no later verdict misled the team.
fn wrongful_rejection(attempts: [Attempt]) -> WrongfulRejection? {
  at = try attempts.find_where(attempt => attempt.is_correct())
  if attempts[at].original is :accepted { return none }
  WrongfulRejection {
    submitted_at: attempts[at].submitted_at,
    needless_retries: attempts.size - at - 1,
  }
}

// The solve by the false acceptance at position `at`, after any refund and the time for a fix.
fn solve_if_upheld(counted: History, at: Size, contest: Contest) -> Solve {
  proved require is_cut(counted.attempts), at < counted.attempts.size
  proved require are_within(counted.attempts, contest.duration)
  claim is_solve_if_upheld(result, counted.attempts, at, contest.policy, contest.duration)

  // A fix can't outlast the contest, or end after the team really did send a correct program.
  correct = counted.attempts.first_where(attempt => attempt.is_correct())
  deadline = correct?.submitted_at else (contest.duration - 1)
  credit = credit_with_refund(counted, at, contest.policy)
  prove credit.submitted_at <= deadline
  added_minutes = min(contest.policy.fix_minutes, deadline / 60 - credit.minute())
  fixed = credit.to_solve(contest.policy, added_minutes)

  // A refund can put the correct program ahead even so. The marks rely on a team never losing by
  // having its acceptance upheld.
  if_revoked = solve_if_revoked(counted, contest.policy) else return fixed
  is_worse = (fixed.penalty, fixed.minute) > (if_revoked.penalty, if_revoked.minute)
  if is_worse { if_revoked } else { fixed }
}

// The solve by the team's correct program, after any refund. It's also what a team gets if it has
// no false acceptance to revoke.
fn solve_if_revoked(counted: History, policy: Policy) -> Solve? {
  proved require is_cut(counted.attempts)
  claim is_solve_if_revoked(result, counted.attempts, policy)

  at = try counted.attempts.find_where(attempt => attempt.is_correct())
  credit_with_refund(counted, at, policy).to_solve(policy)
}

// The solve that the usual contest rules give on one set of verdicts, with no remedy: nothing is
// upheld, refunded or added.
fn solve_on_verdicts(
  attempts: [Attempt],
  policy: Policy,
  verdict: fn(Attempt) -> Verdict,
) -> Solve? {
  at = try attempts.find_where(attempt => verdict(attempt) is :accepted)
  rejections = attempts[..at].count(attempt => verdict(attempt) is :rejected)
  Credit { submitted_at: attempts[at].submitted_at, refund: 0, rejections }.to_solve(policy)
}

pub fn solve_on_corrected_verdicts(history: History, policy: Policy) -> Solve? {
  claim is_corrected_solve(result, counted_part(history.attempts), policy)

  solve_on_verdicts(history.attempts, policy, attempt => attempt.corrected)
}

// The attempt that a solve is credited to, with the idle time and the rejections that came before
// it.
data Credit { submitted_at: Seconds, refund: Seconds, rejections: Size }
  where refund <= submitted_at

// Credits the attempt at position `at`, on the corrected verdicts.
fn credit_with_refund(counted: History, at: Size, policy: Policy) -> Credit {
  proved require is_cut(counted.attempts), at < counted.attempts.size

  submitted_at = counted.attempts[at].submitted_at
  Credit {
    submitted_at,
    refund: if policy.refunds_idle_time { reliance.idle_time(counted, submitted_at) } else { 0 },
    rejections: counted.attempts[..at].count(attempt => attempt.corrected is :rejected),
  }
}

fn Credit.minute(self) -> Size { (@submitted_at - @refund) / 60 }

fn Credit.to_solve(self, policy: Policy, added_minutes: Int = 0) -> Solve {
  proved require 0 <= added_minutes <= policy.fix_minutes

  minute = @minute() + added_minutes
  Solve {
    minute,
    penalty: minute + @rejections * policy.penalty_minutes,
    refunded_minutes: @submitted_at / 60 - @minute(),
    added_minutes,
  }
}
