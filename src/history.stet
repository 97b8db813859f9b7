// Checks the judges' log, and sorts it into what each team did and saw on each problem.
part proofs/history/sorting_the_log

import ./contest { Contest, Invalid, Seconds, Submission, Team, Verdict }

// A submission as its team lived it. It has no team and no id, so a remedy can't depend on them.
// An announcement that didn't come during the contest is recorded at the contest's end, since its
// exact time made no difference to the team.
pub data Attempt {
  submitted_at: Seconds,
  original: Verdict,
  corrected: Verdict,
  announced_at: Seconds,
  correction_announced_at: Seconds,
}

pub fn Attempt.is_correct(self) -> Bool { @corrected is :accepted }

pub fn Attempt.is_false_acceptance(self) -> Bool { @original is :accepted and not @is_correct() }

// One team's attempts at one problem, oldest first.
pub data History { problem: Text, attempts: List<Attempt> }
  where every at in 1..attempts.size { attempts[at - 1].submitted_at <= attempts[at].submitted_at }

// Leaves out everything after the first truly correct attempt, which is all that a remedy may see.
pub fn History.until_solved(self) -> History {
  claim result.problem == @problem and result.attempts == counted_part(@attempts)

  at = @attempts.find_where(attempt => attempt.is_correct()) else return self
  History { problem: @problem, attempts: copy @attempts[..at + 1] }
}

// The attempts up to the first truly correct one, or all of them if there's none.
pub spec fn counted_part(attempts: [Attempt]) -> [Attempt] {
  claim result.is_prefix_of(attempts) and is_cut(result)

  at = attempts.find_where(attempt => attempt.corrected is :accepted) else return attempts
  attempts[..=at]
}

// Nothing follows a truly correct attempt.
pub spec fn is_cut(attempts: [Attempt]) -> Bool {
  every at, attempt in attempts {
    attempt.corrected is not :accepted or at == attempts.size - 1
  }
}

// Each was made before the contest ended.
pub spec fn are_within(attempts: [Attempt], duration: Int) -> Bool {
  every attempt in attempts { attempt.submitted_at < duration }
}

// A team, with a history for each problem that it tried, in the contest's order of problems.
pub data Entrant { name: Text, has_confirmed_invitation: Bool, histories: List<History> }

// Returns an entrant for each of the contest's teams, in the same order.
pub fn entrants(contest: Contest) -> List<Entrant> {
  claim succeeds == is_sound_log(contest)
  claim if succeeds { are_entrants(result, contest) }

  problem_order = positions(contest.problems, name => :duplicate_problem(name))
  team_order = positions(contest.teams.map(team => team.name), name => :duplicate_team(name))

  var ids = Set<Int>(), logs = List.filled(contest.teams.size, List<LogEntry>())
  for done, submission in contest.submissions {
    invariant every id: Int {
      ids.has(id) == contest.submissions[..done].any(each => each.id == id)
    }

    invariant contest.submissions[..done].all_distinct(each => each.id)
    invariant every each in contest.submissions[..done] { is_possible(each, contest) }
    invariant logs.size == contest.teams.size and every at, log in logs {
      log == log_of(contest.submissions[..done], contest.teams[at].name, contest)
    }

    id = submission.id
    if ids.has(id) { fail Invalid.duplicate_submission(id) }
    ids.add(id)
    team = team_order.get(submission.team) else fail Invalid.unknown_team(id, submission.team)
    problem = problem_order.get(submission.problem)
      else fail Invalid.unknown_problem(id, submission.problem)
    logs[team].push(LogEntry { problem, id, attempt: attempt_of(submission, contest.duration) })
  }

  List.filled_by(contest.teams.size, at => entrant_of(contest.teams[at], logs[at], contest))
}

// No name or id is repeated, and each submission could have happened.
pub spec fn is_sound_log(contest: Contest) -> Bool {
  contest.problems.all_distinct(name => name)
    and contest.teams.all_distinct(team => team.name)
    and contest.submissions.all_distinct(each => each.id)
    and every each in contest.submissions { is_possible(each, contest) }
}

spec fn is_possible(submission: Submission, contest: Contest) -> Bool {
  contest.teams.any(team => team.name == submission.team)
    and contest.problems.has(submission.problem)
    and has_possible_times(submission, contest.duration)
}

spec fn has_possible_times(submission: Submission, duration: Seconds) -> Bool {
  submission.submitted_at < duration
    and submission.submitted_at <= submission.announced_at
    and if submission.correction_announced_at is some(told_at) {
      submission.announced_at <= told_at or submission.original == submission.corrected
    }
}

pub spec fn are_entrants(entrants: [Entrant], contest: Contest) -> Bool {
  entrants.size == contest.teams.size
    and every at, team in contest.teams { is_entrant(entrants[at], team, contest) }
}

pub spec fn is_entrant(entrant: Entrant, team: Team, contest: Contest) -> Bool {
  entrant.name == team.name
    and entrant.has_confirmed_invitation == team.has_confirmed_invitation
    and are_histories_of(entrant.histories, team.name, contest)
}

pub spec fn are_histories_of(histories: [History], team: Str, contest: Contest) -> Bool {
  histories.map(each => each.problem) == problems_tried(contest, team)
    and every each in histories { each.attempts == attempts_of(contest, team, each.problem) }
}

pub spec fn problems_tried(contest: Contest, team: Str) -> [Text] {
  contest.problems.filter(problem => has_tried(contest, team, problem))
}

pub spec fn has_tried(contest: Contest, team: Str, problem: Str) -> Bool {
  contest.submissions.any(each => each.team == team and each.problem == problem)
}

// What the team did and saw on the problem, taken straight from the judges' log.
pub spec fn attempts_of(contest: Contest, team: Str, problem: Str) -> [Attempt] {
  submissions_of(contest, team, problem).map(each => as_lived(each, contest.duration))
}

// Two teams have the same history on a problem if this is the same for both.
pub spec fn counted_attempts(contest: Contest, team: Str, problem: Str) -> [Attempt] {
  counted_part(attempts_of(contest, team, problem))
}

pub spec fn submissions_of(contest: Contest, team: Str, problem: Str) -> [Submission] {
  oldest_first(contest.submissions.filter(each => each.team == team and each.problem == problem))
}

pub spec fn comes_before(a: Submission, b: Submission) -> Bool {
  a.submitted_at < b.submitted_at or a.submitted_at == b.submitted_at and a.id < b.id
}

spec fn oldest_first(submissions: [Submission]) -> [Submission] {
  claim is_permutation(result, submissions)
  claim result.sorted((a, b) => comes_before(a, b))

  last = submissions.last() else return []
  rest = oldest_first(submissions[..submissions.size - 1])
  at = rest.find_where(each => comes_before(last, each)) else rest.size
  rest[..at] + [last] + rest[at..]
}

pub spec fn as_lived(submission: Submission, duration: Seconds) -> Attempt {
  is_changed = submission.original != submission.corrected
  told_at = submission.correction_announced_at else duration
  Attempt {
    submitted_at: submission.submitted_at,
    original: submission.original,
    corrected: submission.corrected,
    announced_at: min(submission.announced_at, duration),
    correction_announced_at: if is_changed and told_at < duration { told_at } else { duration },
  }
}

// An attempt with what's needed to put it in order. `problem` is a position in the contest's list.
data LogEntry { problem: Int, id: Int, attempt: Attempt }

fn positions(names: [Text], duplicate: fn(Str) -> Invalid) -> Map<Text, Int> {
  claim succeeds == names.all_distinct(name => name)
  claim if succeeds {
    every name: Text { result.get(name) == names.find_where(each => each == name) }
  }

  var found = Map<Text, Int>()
  for at, name in names {
    if found.has(name) { fail duplicate(name) }
    found[name] = at
  }

  found
}

// Times that are out of order are refused, because they would misjudge what the team knew.
fn attempt_of(submission: Submission, duration: Seconds) -> Attempt {
  claim succeeds == has_possible_times(submission, duration)
  claim if succeeds { result == as_lived(submission, duration) }

  Submission { id, submitted_at, original, corrected, announced_at, .. } = submission
  if submitted_at >= duration { fail Invalid.submitted_after_end(id) }
  if announced_at < submitted_at { fail Invalid.announced_before_submitted(id) }

  var told_at = duration
  if original != corrected and submission.correction_announced_at is some(at) {
    if at < announced_at { fail Invalid.corrected_before_announced(id) }
    told_at = min(at, duration)
  }

  Attempt {
    submitted_at,
    original,
    corrected,
    announced_at: min(announced_at, duration),
    correction_announced_at: told_at,
  }
}

fn entrant_of(team: Team, log: [LogEntry], contest: Contest) -> Entrant {
  proved require is_sound_log(contest), log == log_of(contest.submissions, team.name, contest)
  claim is_entrant(result, team, contest)

  in_order = log.sorted_by(entry => (entry.problem, entry.attempt.submitted_at, entry.id))
  proof runs_are_histories(in_order, team.name, contest)
  histories = in_order.chunks_by(entry => entry.problem).map(run => History {
    problem: contest.problems[run[0].problem],
    attempts: run.map(entry => entry.attempt),
  })

  Entrant { name: team.name, has_confirmed_invitation: team.has_confirmed_invitation, histories }
}
