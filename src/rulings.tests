import ./contest { Decision, Ruling }
import ./generators { for_random_contests }
import ./helpers { at_minute, at_second, contest_of, row_of, ruling_on, summary }
import ./model
import ../rejudge { revise }

// On A, ants and bees have the same history. So would cats, but its acceptance came later.
fn disputed(rulings: [Ruling]) -> Contest {
  records = contest_of(
    ["ants", "bees", "cats"],
    [
      ("ants", "A", at_minute(10, :falsely_accepted)),
      ("bees", "A", at_minute(10, :falsely_accepted)),
      ("cats", "A", at_minute(11, :falsely_accepted)),
      ("cats", "B", at_minute(10, :falsely_accepted)),
      ("cats", "C", at_minute(20, :correct)),
    ],
  )
  Contest { ..records, rulings: copy rulings }
}

fn on_a(team: Str, decision: Decision) -> Ruling { Ruling { team, problem: "A", decision } }

fn case_names(records: Contest) -> List<Text> {
  revise(records).cases.map(each => "{each.problem}: {each.teams.join(" ")}")
}

// Cases

test "teams with the same history on a problem share a case" {
  expect case_names(disputed([])) == ["A: ants bees", "A: cats", "B: cats"]
}

test "what follows a correct program doesn't split a case" {
  records = contest_of(
    ["ants", "bees"],
    [
      ("ants", "A", at_minute(10, :falsely_accepted)),
      ("ants", "A", at_minute(20, :correct)),
      ("bees", "A", at_minute(10, :falsely_accepted)),
      ("bees", "A", at_minute(20, :correct)),
      ("bees", "A", at_minute(30, :wrong)),
    ],
  )
  expect case_names(records) == ["A: ants bees"]
  expect revise(records).cases[0].solve_if_revoked
    == Solve { minute: 20, penalty: 40, refunded_minutes: 0 }
}

test "cases follow the order of the teams, and then of the problems" {
  log: List<(Str, Str, Attempt)> = [
    ("Ants", "A", at_second(600, :falsely_accepted)),
    ("Ants", "B", at_second(1200, :falsely_accepted)),
    ("Bees", "A", at_second(1800, :falsely_accepted)),
    ("Bees", "B", at_second(2400, :falsely_accepted)),
  ]
  records = Contest { ..contest_of(["Bees", "Ants"], log), problems: ["B", "A"] }
  revision = revise(records)
  expect case_names(records) == ["B: Bees", "A: Bees", "B: Ants", "A: Ants"]
  expect revision.cases.map(open => open.acceptance.solve_if_upheld.penalty) == [40, 30, 20, 10]
  expect summary(revision, [:rank]) == "Bees 1, Ants 1"
}

// What a ruling settles

test "a ruling settles the case for each team with that history, and for no other" {
  decision = each(Decision.all)
  records = disputed([on_a(each("ants", "bees"), decision)])
  expect case_names(records) == ["A: cats", "B: cats"]
  for row in revise(records).standings {
    on_problem_a = row.remedies[0]
    expect (on_problem_a.solve is not none) == (decision is :uphold and row.team != "cats")
    expect on_problem_a.false_acceptance?.is_by_ruling == (row.team != "cats")
  }
}

test "a ruling needs a case that was referred" {
  (team, problem) = each(("wasps", "A"), ("ants", "B"), ("cats", "C"))
  expect revise(disputed([Ruling { team, problem, decision: :uphold }])) fails Invalid.no_such_case(
    _, _,
  )

  var settled = disputed([on_a("ants", :uphold)])
  settled.policy.if_stopped_work = :revoke
  expect revise(settled) fails Invalid.no_such_case("ants", "A")
}

test "rulings on one history may agree, but not disagree" {
  expect revise(disputed([on_a("ants", :uphold), on_a("bees", :uphold)])) succeeds
  expect revise(disputed([
    on_a("ants", :uphold),
    on_a("bees", :revoke),
  ])) fails Invalid.conflicting_ruling("bees", "A")
}

// A ruling's time

// Ants make these attempts, and a ruling that gives this time upholds their case.
fn ants_upheld(attempts: [Attempt], submitted_at: Seconds?) -> Contest {
  Contest {
    ..helpers.ants_against_bees(attempts),
    policy: helpers.policy,
    rulings: [Ruling { ..on_a("Ants", :uphold), submitted_at }],
  }
}

test "a ruling stands if an edit to the log only changes what its acceptance is worth" {
  accepted = at_second(600, :falsely_accepted)
  expect summary(revise(ants_upheld([accepted], 600)), [:penalty, :place])
    == "Ants 10 qualified, Bees 80 entitled"

  ants = row_of(revise(ants_upheld([at_second(300, :wrong), accepted], 600)), "Ants")
  expect ants.remedies[0].solve == Solve { minute: 10, penalty: 30, refunded_minutes: 0 }
}

test "a ruling only follows an acceptance that was moved if it gives no time" {
  moved = at_second(900, :falsely_accepted)
  expect revise(ants_upheld([moved], 600)) fails :ruling_has_wrong_time("Ants", "A", 900)

  ants = row_of(revise(ants_upheld([moved], none)), "Ants")
  expect ants.score.penalty == 15
}

test "a false acceptance after a correct program doesn't make a ruling need a time" {
  log: List<(Str, Str, Attempt)> = [
    ("ants", "A", at_minute(10, :falsely_accepted)),
    ("ants", "A", at_minute(20, :correct)),
    ("ants", "A", at_minute(30, :falsely_accepted)),
  ]
  expect revise(Contest { ..contest_of(["ants"], log), rulings: [on_a("ants", :uphold)] }) succeeds
}

test "a ruling's time is checked even if another ruling has settled its history" {
  late = Ruling { ..on_a("bees", :revoke), submitted_at: 660 }
  expect revise(disputed([on_a("ants", :revoke), late])) fails :ruling_has_wrong_time(
    "bees",
    "A",
    600,
  )
}

test "a ruling is accepted just when it can only mean its case's acceptance" (seed: u64) {
  for_random_contests(seed, (records, _) => {
    for open in revise(records).cases {
      team = open.teams[0]
      case_time = open.acceptance.submitted_at
      times = model.false_acceptance_times(records, team, open.problem)
      for submitted_at in times.map(time => some(time)) + [case_time + 1, none] {
        ruled = Contest {
          ..records,
          rulings: [Ruling { ..ruling_on(open, :uphold), submitted_at }],
        }

        if submitted_at == case_time or submitted_at is none and times.size == 1 {
          expect revise(ruled) == model.revision(ruled)
        } else if submitted_at is none {
          expect revise(ruled) fails :ruling_needs_time(team, open.problem, case_time)
        } else {
          expect revise(ruled) fails :ruling_has_wrong_time(team, open.problem, case_time)
        }
      }
    }
  })
}
