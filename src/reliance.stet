// Works out whether a team relied on a false acceptance, and how long that kept it idle.
import ./contest { Contest, Seconds }
import ./history { Attempt, History }

// What a false acceptance did to a team, from the least harm to the most.
pub table Finding | text: Str {
  // The team didn't see it during the contest, or had already sent a correct program.
  not_misled      | "not misled"
  // The team was told the truth with as much time left as the policy calls fair.
  warned_in_time  | "warned in time"
  // The team submitted again while it stood.
  kept_working    | "kept working"
  // The team made no submission from when it saw it until the correction or the contest's end.
  stopped_work    | "stopped work"
}

// `attempt` is the position of the earliest false acceptance that could be owed a remedy, or else
// of the earliest that has this finding.
pub data Reliance { attempt: Size, finding: Finding }

// Returns none if there's no false acceptance. A team with several gets the gravest finding.
// Like `idle_time`, it takes a history that has been cut by `History.until_solved`.
pub fn assess(history: History, contest: Contest) -> Reliance? {
  claim (result is not none) == history.attempts.any(attempt => attempt.is_false_acceptance())
  claim if result is some(found) { found.attempt < history.attempts.size }
  claim if is_left_believing(history, contest.duration) { result?.finding == :stopped_work }

  first = try history.attempts.find_where(attempt => attempt.is_false_acceptance())
  misleading = history.attempts.find_where(attempt => misled(history, attempt))
    else return Reliance { attempt: first, finding: :not_misled }
  unwarned = history.attempts.find_where(attempt => misled_unfairly(history, attempt, contest))
    else return Reliance { attempt: misleading, finding: :warned_in_time }

  has_stopped = history.attempts.any(attempt => {
    misled_unfairly(history, attempt, contest) and is_quiet_after(history, attempt)
  })

  Reliance { attempt: unwarned, finding: if has_stopped { :stopped_work } else { :kept_working } }
}

// The team's last word on an unsolved problem was falsely accepted. It saw that verdict during the
// contest, and was never told otherwise.
pub spec fn is_left_believing(history: History, duration: Int) -> Bool {
  history.attempts.last() is some(last)
    and last.original is :accepted
    and last.submitted_at <= last.announced_at < duration
    and last.correction_announced_at == duration
    and every attempt in history.attempts { attempt.corrected is not :accepted }
}

// The seconds before `until` in which the team had stopped work because of a false acceptance.
// A second that several acceptances cover counts once.
pub fn idle_time(history: History, until: Seconds) -> Seconds {
  claim result <= until
  claim result == 0 or history.attempts.any(attempt => attempt.is_false_acceptance())

  var stops =
    history.attempts.filter(each => misled(history, each) and is_quiet_after(history, each))
  stops.sort_by(stop => stop.announced_at)

  var idle: Seconds = 0, counted_to: Seconds = 0
  for stop in stops {
    invariant idle <= counted_to <= until

    start = max(stop.announced_at, counted_to)
    end = min(stop.correction_announced_at, until)
    if start < end {
      idle += end - start
      counted_to = end
    }
  }

  idle
}

fn misled(history: History, attempt: Attempt) -> Bool {
  had_solved = history.attempts.last() is some(last)
    and last.is_correct()
    and last.submitted_at <= attempt.announced_at
  attempt.is_false_acceptance()
    and attempt.announced_at < attempt.correction_announced_at
    and not had_solved
}

fn misled_unfairly(history: History, attempt: Attempt, contest: Contest) -> Bool {
  time_left = contest.duration - attempt.correction_announced_at
  was_warned = contest.policy.fair_notice is some(notice) and time_left > 0 and time_left >= notice
  misled(history, attempt) and not was_warned
}

// A submission in the same second as either announcement doesn't show that the team kept working.
fn is_quiet_after(history: History, acceptance: Attempt) -> Bool {
  claim result == not any other in history.attempts {
    acceptance.announced_at < other.submitted_at < acceptance.correction_announced_at
  }

  at = history.attempts.partition_point(other => other.submitted_at <= acceptance.announced_at)
  next = history.attempts.get(at) else return true
  next.submitted_at >= acceptance.correction_announced_at
}
