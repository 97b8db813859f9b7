// Lemmas that compare two remedies for one history.
part of remedy

pub proof fn counted_remedy_is_unique(
  solve: Solve?,
  acceptance: FalseAcceptance?,
  other_solve: Solve?,
  other_acceptance: FalseAcceptance?,
  counted: [Attempt],
  policy: Policy,
  duration: Int,
  ruling: Decision?,
) {
  require is_counted_remedy(solve, acceptance, counted, policy, duration, ruling)
  require is_counted_remedy(other_solve, other_acceptance, counted, policy, duration, ruling)
  claim solve == other_solve and acceptance == other_acceptance
}

// No solve is later than a correct program, or charged for more than the rejections before it.
pub proof fn correct_program_bounds_the_solve(
  solve: Solve?,
  acceptance: FalseAcceptance?,
  counted: [Attempt],
  policy: Policy,
  duration: Int,
  ruling: Decision?,
) {
  require is_counted_remedy(solve, acceptance, counted, policy, duration, ruling)
  require counted.last()?.corrected == :accepted

  spec last = counted.size - 1
  claim solve is some(solved)
    and solved.minute <= counted[last].submitted_at / 60
    and solved.penalty <= solved.minute + charge_on(counted, last, policy)
}

// A solve's minute is worked out from the acceptance at issue, or from the correct program.
pub proof fn solve_has_a_source(
  solve: Solve,
  acceptance: FalseAcceptance?,
  counted: [Attempt],
  policy: Policy,
  duration: Int,
  ruling: Decision?,
) {
  require is_counted_remedy(solve, acceptance, counted, policy, duration, ruling)

  spec minute = solve.minute + solve.refunded_minutes - solve.added_minutes
  claim reliance.at_issue(counted, policy, duration) is some(at)
      and counted[at].submitted_at / 60 == minute
    or counted.last() is some(last)
      and last.corrected is :accepted
      and last.submitted_at / 60 == minute
}

// A ruling on a referred case gives a solve between the one that counts meanwhile and the best one.
pub proof fn ruling_is_between_now_and_best(
  before: Remedy,
  after: Remedy,
  counted: [Attempt],
  contest: Contest,
  ruling: Decision?,
) {
  require every each in counted { each.submitted_at <= counted[counted.size - 1].submitted_at }
  require action_on(counted, contest.policy, contest.duration, none) is :refer
  require is_counted_remedy(
    before.solve, before.false_acceptance, counted, contest.policy, contest.duration, none,
  )
  require is_counted_remedy(
    after.solve, after.false_acceptance, counted, contest.policy, contest.duration, ruling,
  )
  claim is_as_good(after.solve, before.solve) and is_as_good(best_solve_of(before), after.solve)
}

pub spec fn has_longer_fix(policy: Policy, slower: Policy) -> Bool {
  slower == Policy { ..policy, fix_minutes: slower.fix_minutes }
    and policy.fix_minutes <= slower.fix_minutes
}

pub spec fn is_only_delayed(before: Remedy, after: Remedy) -> Bool {
  (before.solve is none) == (after.solve is none)
    and is_as_good(before.solve, after.solve)
    and (before.solve == after.solve or before.false_acceptance?.action == :uphold)
}

pub proof fn longer_fix_delays_counted_remedy(
  before: Remedy,
  after: Remedy,
  counted: [Attempt],
  policy: Policy,
  slower: Policy,
  duration: Int,
  ruling: Decision?,
) {
  require has_longer_fix(policy, slower)
  require is_counted_remedy(
    before.solve, before.false_acceptance, counted, policy, duration, ruling,
  )
  require is_counted_remedy(after.solve, after.false_acceptance, counted, slower, duration, ruling)
  claim is_only_delayed(before, after)
}
