import ./helpers { attempt, contest_of }

test "a wrongly rejected team moves up, and every team is ranked" {
  standings = revise(
    contest_of(
      ["idle", "ants", "bees"],
      [
        ("ants", "A", attempt(40, :correct)),
        ("ants", "B", attempt(60, :correct)),
        ("bees", "A", attempt(10, :wrongly_rejected)),
        ("bees", "A", attempt(20, :wrong)),
        ("bees", "B", attempt(70, :correct)),
      ],
    )
  ).standings

  expect standings.map(row => "{row.team} {row.original_rank}>{row.rank}")
    == ["bees 2>1", "ants 1>2", "idle 3>3"]
  expect standings[0].original_score == Score { solved: 1, penalty: 70, last_solve: 70 }
  expect standings[0].score == Score { solved: 2, penalty: 80, last_solve: 70 }
}

test "a contest with no teams has no standings" {
  expect revise(contest_of([], [])).standings.is_empty()
}
