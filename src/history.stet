// Checks the judges' log, and sorts it into what each team did and saw on each problem.
import ./contest { Contest, Invalid, Seconds, Submission, Verdict }

// A submission as its team lived it. It has no team and no id, so a remedy can't depend on them.
// An announcement that didn't come during the contest is recorded at the contest's end, since its
// exact time made no difference to the team.
pub data Attempt {
  submitted_at: Seconds,
  original: Verdict,
  corrected: Verdict,
  announced_at: Seconds,
  correction_announced_at: Seconds,
}

pub fn Attempt.is_correct(self) -> Bool { @corrected is :accepted }

pub fn Attempt.is_false_acceptance(self) -> Bool { @original is :accepted and not @is_correct() }

// One team's attempts at one problem, oldest first.
pub data History { problem: Text, attempts: List<Attempt> }
  where every at in 1..attempts.size { attempts[at - 1].submitted_at <= attempts[at].submitted_at }

// Leaves out everything after the first truly correct attempt, which is all that a remedy may see.
pub fn History.until_solved(self) -> History {
  at = @attempts.find_where(attempt => attempt.is_correct()) else return self
  History { problem: @problem, attempts: copy @attempts[..at + 1] }
}

// A team, with a history for each problem that it tried, in the contest's order of problems.
pub data Entrant { name: Text, has_confirmed_invitation: Bool, histories: List<History> }

// Returns an entrant for each of the contest's teams, in the same order.
pub fn entrants(contest: Contest) -> List<Entrant> {
  claim if succeeds {
    result.size == contest.teams.size and every at, team in contest.teams {
      result[at].name == team.name
        and result[at].has_confirmed_invitation == team.has_confirmed_invitation
    }
  }

  problem_order = positions(contest.problems, name => :duplicate_problem(name))
  team_order = positions(contest.teams.map(team => team.name), name => :duplicate_team(name))

  var ids = Set<Int>(), logs = List.filled(contest.teams.size, List<LogEntry>())
  for submission in contest.submissions {
    id = submission.id
    if ids.has(id) { fail Invalid.duplicate_submission(id) }
    ids.add(id)
    team = team_order.get(submission.team) else fail Invalid.unknown_team(id, submission.team)
    problem = problem_order.get(submission.problem)
      else fail Invalid.unknown_problem(id, submission.problem)
    logs[team].push(LogEntry { problem, id, attempt: attempt_of(submission, contest.duration) })
  }

  List.filled_by(contest.teams.size, at => Entrant {
    name: contest.teams[at].name,
    has_confirmed_invitation: contest.teams[at].has_confirmed_invitation,
    histories: histories_of(logs[at], contest.problems),
  })
}

// An attempt with what's needed to put it in order. `problem` is a position in the contest's list.
data LogEntry { problem: Int, id: Int, attempt: Attempt }

fn positions(names: [Text], duplicate: fn(Str) -> Invalid) -> Map<Text, Int> {
  var found = Map<Text, Int>()
  for at, name in names {
    if found.has(name) { fail duplicate(name) }
    found[name] = at
  }

  found
}

// Times that are out of order are refused, because they would misjudge what the team knew.
fn attempt_of(submission: Submission, duration: Seconds) -> Attempt {
  Submission { id, submitted_at, original, corrected, announced_at, .. } = submission
  if submitted_at >= duration { fail Invalid.submitted_after_end(id) }
  if announced_at < submitted_at { fail Invalid.announced_before_submitted(id) }

  var told_at = duration
  if original != corrected and submission.correction_announced_at is some(at) {
    if at < announced_at { fail Invalid.corrected_before_announced(id) }
    told_at = min(at, duration)
  }

  Attempt {
    submitted_at,
    original,
    corrected,
    announced_at: min(announced_at, duration),
    correction_announced_at: told_at,
  }
}

fn histories_of(log: [LogEntry], problems: [Text]) -> List<History> {
  in_order = log.sorted_by(entry => (entry.problem, entry.attempt.submitted_at, entry.id))
  in_order.chunks_by(entry => entry.problem).map(run => History {
    problem: problems[run[0].problem],
    attempts: run.map(entry => entry.attempt),
  })
}
