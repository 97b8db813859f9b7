// Lemmas that compare the scores of two lists of solves, problem by problem.
part of ranking

pub proof fn score_has_merit<T: Exact>(score: Score, problems: [T], solve: fn(T) -> Solve?) {
  require adds_up(score, problems.filter_map(solve))
  claim score.merit() == merit_of(problems.map(solve))

  filter_map_adds_up(problems, solve)
}

proof fn filter_map_adds_up<T: Exact>(problems: [T], solve: fn(T) -> Solve?) {
  claim problems.filter_map(solve).size == problems.map(solve).count(each => each is not none)
  claim problems.filter_map(solve).sum(each => each.penalty)
    == problems.map(solve).sum(each => each?.penalty else 0)
}

pub proof fn better_solves_have_more_merit(low: [Solve?], high: [Solve?]) {
  require low.size == high.size, every at, each in low { remedy.is_as_good(high[at], each) }
  claim merit_of(low) <= merit_of(high)
  decreases low.size

  if low.size > 0 {
    better_solves_have_more_merit(low[..low.size - 1], high[..high.size - 1])
  }
}

pub proof fn corrected_solves_add_up(solves: [Solve?], tried: [[Attempt]], policy: Policy) {
  require solves.size == tried.size
  require every at, solve in solves { remedy.is_corrected_solve(solve, tried[at], policy) }
  claim merit_of(solves) == remedy.merit_on_corrected_verdicts(tried, policy)
  decreases solves.size

  if solves.size > 0 {
    corrected_solves_add_up(solves[..solves.size - 1], tried[..tried.size - 1], policy)
  }
}
