import ../rejudge

test "an empty policy has the defaults that README.md gives" {
  records = rejudge.read_contest(
    `{"duration": 1, "places": 1, "problems": [], "teams": [], "submissions": [], "policy": {}}`
  )
  expect records.policy == Policy {
    penalty_minutes: 20,
    fair_notice: none,
    if_stopped_work: :refer,
    if_kept_working: :refer,
    refunds_idle_time: false,
    fix_minutes: 0,
    min_solved: 1,
  }
}

test "each refusal says which record is at fault" {
  (refusal, message) = each(
    (Invalid.duplicate_team("ants"), `the team "ants" is listed twice`),
    (Invalid.duplicate_problem("A"), `the problem "A" is listed twice`),
    (Invalid.unknown_problem(7, "Z"), `submission 7 is for the unknown problem "Z"`),
    (Invalid.submitted_after_end(7), "submission 7 was made after the contest ended"),
    (
      Invalid.announced_before_submitted(7),
      "submission 7 has its verdict announced before it was made",
    ),
    (
      Invalid.corrected_before_announced(7),
      "submission 7 has its correction announced before its verdict",
    ),
    (
      Invalid.no_such_case("ants", "A"),
      `the ruling for "ants" on "A" isn't on a case that was referred`,
    ),
    (
      Invalid.conflicting_ruling("ants", "A"),
      `the ruling for "ants" on "A" contradicts another on the same history`,
    ),
    (
      Invalid.ruling_has_wrong_time("ants", "A", 600),
      `the ruling for "ants" on "A" gives another time than its case, which is about the acceptance submitted at 600`,
    ),
    (
      Invalid.ruling_needs_time("ants", "A", 600),
      `the ruling for "ants" on "A" needs submitted_at, since there are several false acceptances: its case is about the one submitted at 600`,
    ),
    (
      Invalid.team_spelled_twice("X", " X"),
      `the teams "X" and " X" differ only in white space at their ends or in how their letters are encoded`,
    ),
  )
  expect "{refusal}" == message
}
