fn score(solved: Int, penalty: Int, last_solve: Int) -> Score {
  Score { solved, penalty, last_solve }
}

test "a score adds up its solves" {
  solves = [
    Solve { minute: 90, penalty: 90, refunded_minutes: 0 },
    Solve { minute: 30, penalty: 130, refunded_minutes: 0 },
  ]
  expect score_of(solves) == score(2, 220, 90)
  expect score_of([]) == score(0, 0, 0)
}

test "problems count first, then the penalty, then the last solve, and ties share a rank" {
  field = [
    score(1, 5, 5),
    score(2, 100, 60),
    score(2, 100, 70),
    score(2, 99, 90),
    score(2, 100, 60),
    score(3, 900, 299),
  ]
  expect ranks(field) == [6, 3, 5, 2, 3, 1]
  expect ranks([score(0, 0, 0)]) == [1]
}
