// Rebuilds one team's result on one problem.
import ./contest { Policy, Seconds }
import ./history { Attempt, History }

// `penalty` is the minute of the solve plus the charge for the rejections before it.
pub data Solve { minute: Size, penalty: Int }

// A correct program was rejected, and the team then made `needless_retries` more submissions.
pub data WrongfulRejection { submitted_at: Seconds, needless_retries: Size }

// What a team gets for a problem, and why. `solve` is none if the problem isn't solved.
pub data Remedy {
  problem: Text,
  original_solve: Solve?,
  solve: Solve?,
  wrongful_rejection: WrongfulRejection?,
}

pub fn remedy_for(history: History, policy: Policy) -> Remedy {
  Remedy {
    problem: history.problem,
    original_solve: original_solve(history.attempts, policy),
    solve: true_solve(history.attempts, policy),
    wrongful_rejection: wrongful_rejection(history.attempts),
  }
}

fn original_solve(attempts: [Attempt], policy: Policy) -> Solve? {
  at = try attempts.find_where(attempt => attempt.original is :accepted)
  rejections = attempts[..at].count(attempt => attempt.original is :rejected)
  solve_of(attempts[at].submitted_at, rejections, policy)
}

fn true_solve(attempts: [Attempt], policy: Policy) -> Solve? {
  at = try attempts.find_where(attempt => attempt.is_correct())
  rejections = attempts[..at].count(attempt => attempt.corrected is :rejected)
  solve_of(attempts[at].submitted_at, rejections, policy)
}

fn solve_of(time: Seconds, rejections: Size, policy: Policy) -> Solve {
  minute = time / 60
  Solve { minute, penalty: minute + rejections * policy.penalty_minutes }
}

// Only the first correct program matters. If that was accepted, no later verdict misled the team.
fn wrongful_rejection(attempts: [Attempt]) -> WrongfulRejection? {
  at = try attempts.find_where(attempt => attempt.is_correct())
  if attempts[at].original is :accepted { return none }
  WrongfulRejection {
    submitted_at: attempts[at].submitted_at,
    needless_retries: attempts.size - at - 1,
  }
}
