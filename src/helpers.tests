// Builders that the tests share. Their times are in minutes, and every contest lasts five hours.
import ./contest { Contest, Policy, Submission, Team, Verdict }
import ./history { Attempt, History }

pub const duration = 300 * 60
pub const policy = Policy {}

// What the faulty tests said, and what the corrected ones say.
pub table Fate     | original: Verdict | corrected: Verdict {
  correct          | :accepted         | :accepted
  wrong            | :rejected         | :rejected
  uncompiled       | :compile_error    | :compile_error
  wrongly_rejected | :rejected         | :accepted
  falsely_accepted | :accepted         | :rejected
}

// The team sees the verdict at once, and learns of any correction at the minute `told`.
pub fn attempt(minute: Int, fate: Fate, told: Int = 300) -> Attempt {
  Attempt {
    submitted_at: minute * 60,
    original: fate.original,
    corrected: fate.corrected,
    announced_at: minute * 60,
    correction_announced_at: told * 60,
  }
}

pub fn history_of(attempts: [Attempt]) -> History {
  History { problem: "A", attempts: copy attempts }
}

// A contest on the problems A, B and C. Each row of the log has a team, a problem and an attempt.
pub fn contest_of(teams: [Str], log: [(Str, Str, Attempt)]) -> Contest {
  var submissions = List<Submission>()
  for at, (team, problem, made) in log {
    submissions.push(Submission {
      id: at + 1,
      team,
      problem,
      submitted_at: made.submitted_at,
      original: made.original,
      corrected: made.corrected,
      announced_at: made.announced_at,
      correction_announced_at: made.correction_announced_at,
    })
  }

  Contest {
    duration,
    places: 1,
    problems: ["A", "B", "C"],
    teams: teams.map(name => Team { name }),
    submissions,
    policy,
  }
}
