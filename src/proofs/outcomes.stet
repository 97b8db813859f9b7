// Lemmas that compare two outcomes of one history.
part of remedy

pub proof fn outcome_is_unique(
  solve: Solve?,
  acceptance: FalseAcceptance?,
  other_solve: Solve?,
  other_acceptance: FalseAcceptance?,
  counted: [Attempt],
  policy: Policy,
  duration: Int,
  ruling: Decision?,
) {
  require is_outcome(solve, acceptance, counted, policy, duration, ruling)
  require is_outcome(other_solve, other_acceptance, counted, policy, duration, ruling)
  claim solve == other_solve and acceptance == other_acceptance
}

// A refund of idle time can't put a later attempt ahead of an earlier one.
proof fn earlier_solve_is_as_good(
  early: Solve,
  at: Int,
  late: Solve,
  counted: [Attempt],
  policy: Policy,
) {
  require is_solve_by(early, counted, at, policy),
    is_solve_by(late, counted, counted.size - 1, policy)
  require counted[at].submitted_at <= counted[counted.size - 1].submitted_at
  claim is_as_good(early, late)

  // The later attempt's extra refund is at most the time between the two.
  last = counted[counted.size - 1]
  reliance.idle_time_adds_up(counted, 0, counted[at].submitted_at, last.submitted_at)
}

// A ruling on a referred case gives a solve between the one that counts meanwhile and the one hoped
// for.
pub proof fn ruling_is_within_hopes(
  before: Remedy,
  after: Remedy,
  counted: [Attempt],
  contest: Contest,
  ruling: Decision?,
) {
  require every each in counted { each.submitted_at <= counted[counted.size - 1].submitted_at }
  require action_on(counted, contest.policy, contest.duration, none) is :refer
  require is_outcome(
    before.solve, before.false_acceptance, counted, contest.policy, contest.duration, none,
  )
  require is_outcome(
    after.solve, after.false_acceptance, counted, contest.policy, contest.duration, ruling,
  )
  claim is_as_good(after.solve, before.solve) and is_as_good(hoped_for(before), after.solve)

  if reliance.at_issue(counted, contest.policy, contest.duration) is some(at)
      and before.false_acceptance is some(found)
      and before.solve is some(solve) {
    earlier_solve_is_as_good(found.solve_if_upheld, at, solve, counted, contest.policy)
  }
}
