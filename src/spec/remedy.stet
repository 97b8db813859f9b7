// What a remedy has to be, for claims. It's written apart from the code on purpose, so that one
// slip can't change both.
part of remedy

// All that README.md says of one team's result on one problem. `ruling` is the judges' decision on
// that history, if they've made one.
pub spec fn is_remedy_for(
  remedy: Remedy,
  attempts: [Attempt],
  contest: Contest,
  ruling: Decision?,
) -> Bool {
  counted = counted_part(attempts)
  is_counted_remedy(
    remedy.solve, remedy.false_acceptance, counted, contest.policy, contest.duration, ruling,
  )
    and is_original_solve(remedy.original_solve, attempts, contest.policy)
    and is_wrongful_rejection(remedy.wrongful_rejection, counted, attempts.size - counted.size)
}

// The part of a remedy that follows from the counted attempts alone: its solve and false
// acceptance.
pub spec fn is_counted_remedy(
  solve: Solve?,
  acceptance: FalseAcceptance?,
  counted: [Attempt],
  policy: Policy,
  duration: Int,
  ruling: Decision?,
) -> Bool {
  at = reliance.at_issue(counted, policy, duration)
    else return acceptance is none and is_solve_if_revoked(solve, counted, policy)
  found = acceptance else return false
  found.submitted_at == counted[at].submitted_at
    and found.finding == reliance.gravest_finding(counted, policy, duration)
    and found.idle_seconds == reliance.idle_between(counted, 0, duration)
    and found.action == action_on(counted, policy, duration, ruling)
    and found.is_by_ruling == (ruling is not none)
    and is_solve_if_upheld(found.solve_if_upheld, counted, at, policy, duration)
    and if found.action is :uphold {
      solve == found.solve_if_upheld
    } else {
      is_solve_if_revoked(solve, counted, policy)
    }
}

pub spec fn action_on(
  counted: [Attempt],
  policy: Policy,
  duration: Int,
  ruling: Decision?,
) -> Action {
  if ruling is some(decision) {
    return if decision is :uphold { :uphold } else { :revoke }
  }

  match reliance.gravest_finding(counted, policy, duration) {
    :stopped_work => policy.if_stopped_work
    :kept_working => policy.if_kept_working
    :warned_in_time | :not_misled => :revoke
  }
}

// The fix ends by the contest's last minute and by a correct program's. If that program's own solve
// is better, it counts instead.
spec fn is_solve_if_upheld(
  solve: Solve,
  counted: [Attempt],
  at: Int,
  policy: Policy,
  duration: Int,
) -> Bool {
  start = minute_of(counted, at, policy)
  end = min(start + policy.fix_minutes, (duration - 1) / 60)
  if counted.last()?.corrected != :accepted {
    return is_delayed_solve(solve, counted, at, end - start, policy)
  }

  last = counted.size - 1
  minute = min(end, counted[last].submitted_at / 60)
  true_minute = minute_of(counted, last, policy)
  if (minute + charge_on(counted, at, policy), minute)
      <= (true_minute + charge_on(counted, last, policy), true_minute) {
    is_delayed_solve(solve, counted, at, minute - start, policy)
  } else {
    is_solve_by(solve, counted, last, policy)
  }
}

pub spec fn is_solve_if_revoked(solve: Solve?, counted: [Attempt], policy: Policy) -> Bool {
  if counted.last()?.corrected != :accepted { return solve is none }
  solve is some(solved) and is_solve_by(solved, counted, counted.size - 1, policy)
}

pub spec fn is_solve_by(solve: Solve, counted: [Attempt], at: Int, policy: Policy) -> Bool {
  is_delayed_solve(solve, counted, at, 0, policy)
}

spec fn is_delayed_solve(
  solve: Solve,
  counted: [Attempt],
  at: Int,
  added: Int,
  policy: Policy,
) -> Bool {
  credited = counted.get(at) else return false
  solve.minute == minute_of(counted, at, policy) + added
    and solve.refunded_minutes == credited.submitted_at / 60 - minute_of(counted, at, policy)
    and solve.added_minutes == added
    and solve.penalty == solve.minute + charge_on(counted, at, policy)
}

// The minute of the attempt at position `at`, after any refund.
spec fn minute_of(counted: [Attempt], at: Int, policy: Policy) -> Int {
  time = counted.get(at)?.submitted_at else 0
  refund = if policy.refunds_idle_time { reliance.idle_between(counted, 0, time) } else { 0 }
  (time - refund) / 60
}

spec fn charge_on(counted: [Attempt], at: Int, policy: Policy) -> Int {
  counted[..at].count(attempt => attempt.corrected is :rejected) * policy.penalty_minutes
}

spec fn is_original_solve(solve: Solve?, attempts: [Attempt], policy: Policy) -> Bool {
  at = attempts.find_where(attempt => attempt.original is :accepted) else return solve is none
  rejections = attempts[..at].count(attempt => attempt.original is :rejected)
  solve is some(solved)
    and solved.minute == attempts[at].submitted_at / 60
    and solved.refunded_minutes == 0
    and solved.added_minutes == 0
    and solved.penalty == solved.minute + rejections * policy.penalty_minutes
}

spec fn is_wrongful_rejection(found: WrongfulRejection?, counted: [Attempt], retries: Int) -> Bool {
  if counted.last() is some(last)
      and last.corrected is :accepted
      and last.original is not :accepted {
    found?.submitted_at == last.submitted_at and found?.needless_retries == retries
  } else {
    found is none
  }
}

// It's what the usual contest rules give on the corrected verdicts.
pub spec fn is_corrected_solve(solve: Solve?, counted: [Attempt], policy: Policy) -> Bool {
  if counted.last()?.corrected != :accepted { return solve is none }
  at = counted.size - 1
  solve?.minute == counted[at].submitted_at / 60
    and solve?.penalty == corrected_penalty(counted, at, policy)
}

// The usual contest penalty for a solve by the attempt at position `at`.
spec fn corrected_penalty(attempts: [Attempt], at: Int, policy: Policy) -> Int {
  rejections = attempts[..at].count(attempt => attempt.corrected is :rejected)
  attempts[at].submitted_at / 60 + rejections * policy.penalty_minutes
}

// What the usual contest rules make of a team's counted attempts on each problem.
pub spec fn merit_on_corrected_verdicts(tried: [[Attempt]], policy: Policy) -> Merit {
  claim ranking.solved_in(result) == tried.count(each => each.last()?.corrected == :accepted)

  counted = tried.last() else return (0, 0, 0)
  rest = merit_on_corrected_verdicts(tried[..tried.size - 1], policy)
  if counted.last()?.corrected != :accepted { return rest }
  at = counted.size - 1
  ranking.with_solve(rest, counted[at].submitted_at / 60, corrected_penalty(counted, at, policy))
}

pub spec fn best_solve_of(remedy: Remedy) -> Solve? {
  found = remedy.false_acceptance else return remedy.solve
  if found.action is :refer { found.solve_if_upheld } else { remedy.solve }
}

pub spec fn is_as_good(solve: Solve?, other: Solve?) -> Bool {
  theirs = other else return true
  solve is some(ours) and (ours.penalty, ours.minute) <= (theirs.penalty, theirs.minute)
}
