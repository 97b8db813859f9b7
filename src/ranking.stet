// Scores and their order.
import ./remedy { Solve }

// `last_solve` is the minute of the latest solve, or 0 if there's none.
pub data Score { solved: Int, penalty: Int, last_solve: Int }

pub fn score_of(solves: [Solve]) -> Score {
  Score {
    solved: solves.size,
    penalty: solves.sum(solve => solve.penalty),
    last_solve: solves.map(solve => solve.minute).max() else 0,
  }
}

// More problems win, then a lower penalty, and then an earlier last solve.
pub fn Score.beats(self, other: Score) -> Bool {
  if @solved != other.solved { return @solved > other.solved }
  if @penalty != other.penalty { return @penalty < other.penalty }
  @last_solve < other.last_solve
}

// Returns the rank that each of `scores` has among `field`. Equal scores share a rank.
pub fn ranks(scores: [Score], field: [Score]) -> List<Int> {
  claim result.size == scores.size
  claim every at, score in scores { result[at] == 1 + field.count(rival => rival.beats(score)) }

  var best_first = copy field
  best_first.sort_with((a, b) => a.beats(b))
  scores.map(score => 1 + best_first.partition_point(rival => rival.beats(score)))
}
