// What the tests share: builders, a summary of the standings, and some small contests. A contest
// lasts five hours.
import ./contest { Contest, Decision, InstitutionLimit, Policy, Ruling, Submission, Team, Verdict }
import ./history { Attempt, History }
import ../rejudge { Case, Revision, Standing }

pub const duration = 300 * 60
pub const policy = Policy {}

// What the faulty tests said, and what the corrected ones say.
pub table Fate     | original: Verdict | corrected: Verdict {
  correct          | :accepted         | :accepted
  wrong            | :rejected         | :rejected
  uncompiled       | :compile_error    | :compile_error
  wrongly_rejected | :rejected         | :accepted
  falsely_accepted | :accepted         | :rejected
}

// The team sees the verdict at once, and is told of any correction at `told_minute`.
pub fn at_minute(minute: Int, fate: Fate, told_minute: Int = duration / 60) -> Attempt {
  Attempt { ..at_second(minute * 60, fate, told_minute * 60), announced_at: minute * 60 }
}

// The team sees the verdict 30 seconds later, and is told of any correction at `told_second`.
pub fn at_second(second: Int, fate: Fate, told_second: Int = duration) -> Attempt {
  Attempt {
    submitted_at: second,
    original: fate.original,
    corrected: fate.corrected,
    announced_at: second + 30,
    correction_announced_at: told_second,
  }
}

pub fn history_of(attempts: [Attempt]) -> History {
  History { problem: "A", attempts: copy attempts }
}

// A contest on the problems A, B and C. Each row of the log has a team, a problem and an attempt.
pub fn contest_of(teams: [Str], log: [(Str, Str, Attempt)]) -> Contest {
  var submissions = List<Submission>()
  for at, (team, problem, made) in log {
    submissions.push(Submission {
      id: at + 1,
      team,
      problem,
      submitted_at: made.submitted_at,
      original: made.original,
      corrected: made.corrected,
      announced_at: made.announced_at,
      correction_announced_at: made.correction_announced_at,
    })
  }

  Contest {
    duration,
    places: 1,
    problems: ["A", "B", "C"],
    teams: teams.map(name => Team { name }),
    submissions,
    policy,
  }
}

pub fn ruling_on(open: Case, decision: Decision) -> Ruling {
  submitted_at = open.acceptance.submitted_at
  Ruling { team: open.teams[0], problem: open.problem, submitted_at, decision }
}

pub type Column = rank | original_rank | corrected_rank | penalty | last_solve | place

// Each team's name and these columns, best first, as in "Bees 80 qualified, Ants 90 no_place".
// A provisional place ends in a question mark.
pub fn summary(revision: Revision, columns: [Column] = [:place]) -> Text {
  revision.standings
    .map(row => "{row.team} {columns.map(each => cell(row, each)).join(" ")}")
    .join(", ")
}

fn cell(row: Standing, column: Column) -> Text {
  match column {
    :rank => "{row.rank}"
    :original_rank => "{row.original_rank}"
    :corrected_rank => "{row.corrected_rank}"
    :penalty => "{row.score.penalty}"
    :last_solve => "{row.score.last_solve}"
    :place => {
      passed_over = if row.is_passed_over { " (passed over)" } else { "" }
      "{row.place.name}{passed_over}{if row.is_provisional { "?" } else { "" }}"
    }
  }
}

pub fn row_of(revision: Revision, team: Str) -> Standing {
  revision.standings.first_where(row => row.team == team) else panic("every team has a standing")
}

// Cats are second for two places on both sets of tests, and third once Ants' acceptance is upheld.
pub fn overtaken_by_an_acceptance() -> Contest {
  log: List<(Str, Str, Attempt)> = [
    ("Ants", "A", at_second(600, :falsely_accepted)),
    ("Bees", "A", at_second(1200, :wrongly_rejected)),
    ("Cats", "A", at_second(1800, :correct)),
  ]
  Contest {
    ..contest_of(["Ants", "Bees", "Cats"], log),
    places: 2,
    policy: Policy { if_stopped_work: :uphold },
  }
}

// Bees win the one place on the corrected tests, and are second once Ants' idle hour is refunded.
pub fn overtaken_by_a_refund() -> Contest {
  log: List<(Str, Str, Attempt)> = [
    ("Ants", "A", at_second(600, :falsely_accepted, told_second: 4230)),
    ("Ants", "A", at_second(4800, :correct)),
    ("Bees", "A", at_second(3000, :correct)),
  ]
  Contest {
    ..contest_of(["Ants", "Bees"], log),
    policy: Policy { fair_notice: 3600, refunds_idle_time: true },
  }
}

// Ants' acceptance at minute 60 is upheld with half an hour for a fix, and Bees solve at minute 80.
pub fn overtaken_during_a_fix() -> Contest {
  log: List<(Str, Str, Attempt)> = [
    ("Ants", "A", at_second(3600, :falsely_accepted)),
    ("Bees", "A", at_second(4800, :correct)),
  ]
  Contest {
    ..contest_of(["Ants", "Bees"], log),
    policy: Policy { if_stopped_work: :uphold, fix_minutes: 30 },
  }
}

// Ants make these attempts on A, and Bees solve it at minute 80. The policy upholds an acceptance
// that stopped a team, and revokes one that didn't.
pub fn ants_against_bees(attempts: [Attempt]) -> Contest {
  var log: List<(Str, Str, Attempt)> = [("Bees", "A", at_second(4800, :correct))]
  for made in attempts { log.push(("Ants", "A", made)) }
  Contest {
    ..contest_of(["Ants", "Bees"], log),
    problems: ["A"],
    policy: Policy { if_stopped_work: :uphold, if_kept_working: :revoke },
  }
}

// Ants keep working after a false acceptance at minute 10, and stop after another at minute 250.
pub fn stopped_by_the_second_acceptance() -> Contest {
  ants_against_bees([
    at_second(600, :falsely_accepted, told_second: 1500),
    at_second(1200, :wrong),
    at_second(15_000, :falsely_accepted),
  ])
}

// Ants stop after false acceptances at minutes 10 and 250, which are referred. The first one's
// correction is fair notice if `told_second` is at most 14,400.
pub fn falsely_accepted_twice(told_second: Int) -> Contest {
  attempts = [at_second(600, :falsely_accepted, told_second), at_second(15_000, :falsely_accepted)]
  Contest {
    ..ants_against_bees(attempts),
    policy: Policy { fair_notice: 3600, if_kept_working: :revoke },
  }
}

// Each team has a name and an institution. They solve A in turn, ten minutes apart, for two places.
pub fn solving_in_turn(teams: [(Str, Str?)]) -> Contest {
  var log = List<(Str, Str, Attempt)>()
  for at, (name, _) in teams { log.push((name, "A", at_second(600 * (at + 1), :correct))) }
  Contest {
    ..contest_of([], log),
    places: 2,
    teams: teams.map(((name, institution)) => Team { name, institution }),
  }
}

pub fn two_from_the_north() -> Contest {
  solving_in_turn([("Ants", "North"), ("Bees", "North"), ("Cats", "South"), ("Dogs", "West")])
}

pub fn limit_on(institution: Str, places: Size) -> InstitutionLimit {
  InstitutionLimit { institution, places }
}

pub fn one_place_each() -> Contest {
  Contest { ..two_from_the_north(), places_per_institution: 1 }
}
