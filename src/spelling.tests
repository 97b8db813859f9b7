import ./helpers { contest_of, limit_on, summary, two_from_the_north }
import ../rejudge { revise }

test "a refusal says what kind of name it is, and has its spellings in order" {
  expect revise(contest_of(["X", "Y", " X"], [])) fails :team_spelled_twice("X", " X")
  expect revise(Contest {
    ..contest_of([], []),
    problems: ["A ", "A"],
  }) fails :problem_spelled_twice("A ", "A")
}

test "a limit that spells a team's institution another way is refused with both spellings" {
  records = Contest { ..two_from_the_north(), institution_limits: [limit_on("North ", 1)] }
  expect revise(records) fails :institution_spelled_twice("North", "North ")
}

test "names of different kinds aren't compared" {
  expect revise(helpers.solving_in_turn([("A ", " A")])) succeeds
}

test "an institution's name may be a single space" {
  records = helpers.solving_in_turn([("Ants", " "), ("Bees", " ")])
  expect summary(revise(Contest { ..records, places_per_institution: 1 }))
    == "Ants qualified, Bees no_place (passed over)"
}
