// Lemmas that compare the scores of two lists of results, problem by problem.
part of ranking

pub proof fn score_has_merit(score: Score, remedies: [Remedy], solve: fn(Remedy) -> Solve?) {
  require adds_up(score, remedies.filter_map(solve))
  claim score.merit() == merit_of(remedies.map(solve))

  filter_map_adds_up(remedies, solve)
}

proof fn filter_map_adds_up(remedies: [Remedy], solve: fn(Remedy) -> Solve?) {
  claim remedies.filter_map(solve).size == remedies.map(solve).count(each => each is not none)
  claim remedies.filter_map(solve).sum(each => each.penalty)
    == remedies.map(solve).sum(each => each?.penalty else 0)
}

pub proof fn better_results_have_more_merit(low: [Solve?], high: [Solve?]) {
  require low.size == high.size, every at, each in low { remedy.is_as_good(high[at], each) }
  claim merit_of(low) <= merit_of(high)
  decreases low.size

  if low.size > 0 {
    better_results_have_more_merit(low[..low.size - 1], high[..high.size - 1])
  }
}
