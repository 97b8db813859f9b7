import ./helpers { attempt, history_of, policy }

fn remedy_of(attempts: [Attempt], chosen: Policy = policy) -> Remedy {
  remedy_for(history_of(attempts), chosen)
}

test "a solve costs its minute and a charge for each earlier rejection" {
  attempts = [
    attempt(5, :wrong),
    attempt(6, :uncompiled),
    attempt(7, :wrong),
    attempt(30, :correct),
  ]
  remedy = remedy_of(attempts)
  expect remedy.solve == Solve { minute: 30, penalty: 70 }
  expect remedy.original_solve == remedy.solve
  expect remedy.wrongful_rejection is none
  expect remedy_of(attempts, Policy { ..policy, penalty_minutes: 5 }).solve?.penalty == 40
}

test "a part of a minute isn't charged" {
  late = Attempt { ..attempt(3, :correct), submitted_at: 179 }
  expect remedy_of([late]).solve == Solve { minute: 2, penalty: 2 }
}

test "an unsolved problem costs nothing" {
  expect remedy_of([attempt(5, :wrong)]).solve is none
  expect remedy_of([]).solve is none
}

test "the retries after a wrongful rejection are disregarded" {
  remedy = remedy_of([
    attempt(10, :wrong),
    attempt(20, :wrongly_rejected),
    attempt(30, :wrong),
    attempt(40, :wrongly_rejected),
    attempt(50, :correct),
  ])
  expect remedy.original_solve == Solve { minute: 50, penalty: 130 }
  expect remedy.solve == Solve { minute: 20, penalty: 40 }
  expect remedy.wrongful_rejection == WrongfulRejection { submitted_at: 1200, needless_retries: 3 }
}

test "a wrongful rejection after an acceptance needs no remedy" {
  remedy = remedy_of([attempt(10, :correct), attempt(20, :wrongly_rejected)])
  expect remedy.solve == Solve { minute: 10, penalty: 10 }
  expect remedy.wrongful_rejection is none
}
