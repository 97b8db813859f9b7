// Lemmas that compare two outcomes of one history.
part of remedy

pub proof fn outcome_is_unique(
  solve: Solve?,
  acceptance: FalseAcceptance?,
  other_solve: Solve?,
  other_acceptance: FalseAcceptance?,
  counted: [Attempt],
  policy: Policy,
  duration: Int,
  ruling: Decision?,
) {
  require is_outcome(solve, acceptance, counted, policy, duration, ruling)
  require is_outcome(other_solve, other_acceptance, counted, policy, duration, ruling)
  claim solve == other_solve and acceptance == other_acceptance
}
