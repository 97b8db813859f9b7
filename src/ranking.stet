// Scores and their order.
part proofs/ranking/adding_up_scores

import ./contest { Policy }
import ./history { Attempt }
import ./remedy { Solve }

// `last_solve` is the minute of the latest solve, or 0 if there's none.
pub data Score { solved: Int, penalty: Int, last_solve: Int }

// The order of the standings, for claims. It's written apart from `Score.beats` on purpose.
pub spec fn is_ahead(a: Score, b: Score) -> Bool {
  a.solved > b.solved
    or a.solved == b.solved and a.penalty < b.penalty
    or a.solved == b.solved and a.penalty == b.penalty and a.last_solve < b.last_solve
}

pub spec fn adds_up(score: Score, solves: [Solve]) -> Bool {
  score.solved == solves.size
    and score.penalty == solves.sum(solve => solve.penalty)
    and (every solve in solves { solve.minute <= score.last_solve })
    and if solves.is_empty() {
      score.last_solve == 0
    } else {
      any solve in solves { solve.minute == score.last_solve }
    }
}

// A score as a key, for claims about solves that no Score was made for. It has the problems solved,
// and then the penalty and the last solve negated, so that the higher key is ahead.
pub type Merit = (Int, Int, Int)

pub spec fn solved_in(merit: Merit) -> Int { merit.0 }

pub spec fn with_solve(merit: Merit, minute: Int, penalty: Int) -> Merit {
  (solved, negated_penalty, negated_last_solve) = merit
  (solved + 1, negated_penalty - penalty, min(negated_last_solve, -minute))
}

pub spec fn Score.merit(self) -> Merit { (@solved, -@penalty, -@last_solve) }

// `solves` has a team's solve on each problem, or none.
pub spec fn merit_of(solves: [Solve?]) -> Merit {
  solved = solves.count(each => each is not none)
  (solved, -solves.sum(each => each?.penalty else 0), -last_minute(solves))
}

pub spec fn last_minute(solves: [Solve?]) -> Int {
  claim result >= 0 and every each in solves { (each?.minute else 0) <= result }
  claim result == 0 or any each in solves { each?.minute == result }

  last = solves.last() else return 0
  max(last_minute(solves[..solves.size - 1]), last?.minute else 0)
}

pub fn score_of(solves: [Solve]) -> Score {
  claim adds_up(result, solves)

  Score {
    solved: solves.size,
    penalty: solves.sum(solve => solve.penalty),
    last_solve: solves.map(solve => solve.minute).max() else 0,
  }
}

// More problems win, then a lower penalty, and then an earlier last solve.
pub fn Score.beats(self, other: Score) -> Bool {
  claim result == is_ahead(self, other)

  if @solved != other.solved { return @solved > other.solved }
  if @penalty != other.penalty { return @penalty < other.penalty }
  @last_solve < other.last_solve
}

// Returns each score's rank among them all. Equal scores share a rank.
pub fn ranks(scores: [Score]) -> List<Int> {
  claim result.size == scores.size
  claim every at, score in scores {
    result[at] == 1 + scores.count(rival => is_ahead(rival, score))
  }

  sorted = best_first(scores)
  scores.map(score => 1 + count_ahead(sorted, score))
}

pub spec fn is_in_order(scores: [Score]) -> Bool { scores.sorted((a, b) => is_ahead(a, b)) }

pub fn best_first(take scores: List<Score>) -> List<Score> {
  claim is_permutation(result, old scores) and is_in_order(result)

  scores.sort_with((a, b) => a.beats(b))
  scores
}

// How many of `sorted`, which is best first, beat the score.
pub fn count_ahead(sorted: [Score], score: Score) -> Int {
  proved require is_in_order(sorted)
  claim result == sorted.count(rival => is_ahead(rival, score))

  sorted.partition_point(rival => rival.beats(score))
}
