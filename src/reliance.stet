// Works out whether a team relied on a false acceptance, and how long that kept it idle.
import ./contest { Contest, Policy, Seconds }
import ./history { Attempt, History, is_cut }

// What a false acceptance did to a team, from the least harm to the most.
pub table Finding | text: Str {
  // The team didn't see it during the contest, or had already sent a correct program.
  not_misled      | "not misled"
  // The team was told the truth with as much time left as the policy calls fair.
  warned_in_time  | "warned in time"
  // The team submitted again while it stood.
  kept_working    | "kept working"
  // The team made no submission from when it saw it until the correction or the contest's end.
  stopped_work    | "stopped work"
}

// `attempt` is the position of the earliest false acceptance that has this finding. But if the
// policy upholds `kept_working`, an earlier one that the team kept working on comes before a stop.
pub data Reliance { attempt: Size, finding: Finding }

// Returns none if there's no false acceptance. A team with several gets the gravest finding.
pub fn assess(history: History, contest: Contest) -> Reliance? {
  proved require is_cut(history.attempts)
  claim result?.attempt == at_issue(history.attempts, contest.policy, contest.duration)
  claim if result is some(found) {
    found.finding == gravest_finding(history.attempts, contest.policy, contest.duration)
  }

  claim (result is not none) == history.attempts.any(attempt => attempt.is_false_acceptance())
  claim if result is some(found) { found.attempt < history.attempts.size }

  first = try history.attempts.find_where(attempt => attempt.is_false_acceptance())
  misleading = history.attempts.find_where(attempt => misled(history, attempt))
    else return Reliance { attempt: first, finding: :not_misled }
  unwarned = history.attempts.find_where(attempt => misled_unfairly(history, attempt, contest))
    else return Reliance { attempt: misleading, finding: :warned_in_time }

  stop = history.attempts.find_where(attempt => {
    misled_unfairly(history, attempt, contest) and is_quiet_after(history, attempt)
  }) else return Reliance { attempt: unwarned, finding: :kept_working }

  attempt = if contest.policy.if_kept_working is :uphold { unwarned } else { stop }
  Reliance { attempt, finding: :stopped_work }
}

// The position of the false acceptance that a team's case is about, if it has one.
pub spec fn at_issue(counted: [Attempt], policy: Policy, duration: Int) -> Int? {
  claim if result is some(at) { 0 <= at < counted.size and is_false(counted[at]) }

  stop =
    counted.find_where(each => was_a_stop(each, counted) and not was_warned(each, policy, duration))
  if stop is not none and policy.if_kept_working is not :uphold { return stop }
  counted.find_where(each => was_believed(each, counted) and not was_warned(each, policy, duration))
    else counted.find_where(each => was_believed(each, counted))
    else counted.find_where(each => is_false(each))
}

pub spec fn gravest_finding(counted: [Attempt], policy: Policy, duration: Int) -> Finding {
  if counted.any(each => was_a_stop(each, counted) and not was_warned(each, policy, duration)) {
    :stopped_work
  } else if counted.any(
    each => was_believed(each, counted) and not was_warned(each, policy, duration)
  ) {
    :kept_working
  } else if counted.any(each => was_believed(each, counted)) {
    :warned_in_time
  } else {
    :not_misled
  }
}

pub spec fn is_false(attempt: Attempt) -> Bool {
  attempt.original is :accepted and attempt.corrected is not :accepted
}

// It's a false acceptance that the team saw before its correction, and before it had sent a
// correct program.
pub spec fn was_believed(attempt: Attempt, counted: [Attempt]) -> Bool {
  is_false(attempt)
    and attempt.announced_at < attempt.correction_announced_at
    and every other in counted {
      other.corrected is not :accepted or attempt.announced_at < other.submitted_at
    }
}

// The team believed it, and submitted nothing while it stood.
pub spec fn was_a_stop(attempt: Attempt, counted: [Attempt]) -> Bool {
  was_believed(attempt, counted) and not any other in counted {
    attempt.announced_at < other.submitted_at < attempt.correction_announced_at
  }
}

pub spec fn was_warned(attempt: Attempt, policy: Policy, duration: Int) -> Bool {
  attempt.correction_announced_at < duration
    and policy.fair_notice is some(notice)
    and attempt.correction_announced_at + notice <= duration
}

// The seconds before `until` in which the team had stopped work because of a false acceptance.
// A second that several acceptances cover counts once.
pub fn idle_time(history: History, until: Seconds) -> Seconds {
  proved require is_cut(history.attempts)
  claim result == idle_between(history.attempts, 0, until)
  claim result <= until
  claim result == 0 or history.attempts.any(attempt => attempt.is_false_acceptance())

  var stops =
    history.attempts.filter(each => misled(history, each) and is_quiet_after(history, each))
  stops.sort_by(stop => stop.announced_at)
  prove every stop in stops {
    history.attempts.has(stop) and was_a_stop(stop, history.attempts)
  }

  prove every each in history.attempts {
    if was_a_stop(each, history.attempts) { stops.has(each) }
  }

  var idle: Seconds = 0, counted_to: Seconds = 0
  for at, stop in stops {
    invariant idle <= counted_to <= until
    invariant idle == idle_between(history.attempts, 0, counted_to)
    invariant every done in stops[..at] {
      min(done.correction_announced_at, until) <= max(done.announced_at, counted_to)
    }

    start = max(stop.announced_at, counted_to)
    end = min(stop.correction_announced_at, until)
    if start < end {
      prove every second in counted_to..start { not is_idle_at(second, history.attempts) }

      // The team wasn't idle in the gap before this stop, and was for all of the stop itself.
      prove every second in start..end { is_idle_at(second, history.attempts) }
      proof idle_time_adds_up(history.attempts, 0, start, end)
      prove idle_between(history.attempts, counted_to, start) == 0
      idle += end - start
      counted_to = end
    }
  }

  prove every second in counted_to..until { not is_idle_at(second, history.attempts) }
  idle
}

pub spec fn idle_between(counted: [Attempt], from: Int, until: Int) -> Int {
  claim 0 <= result <= max(until - from, 0)

  range_list(from, until).count(second => is_idle_at(second, counted))
}

pub spec fn is_idle_at(second: Int, counted: [Attempt]) -> Bool {
  any stop in counted {
    was_a_stop(stop, counted) and stop.announced_at <= second < stop.correction_announced_at
  }
}

pub proof fn idle_time_adds_up(counted: [Attempt], from: Int, middle: Int, until: Int) {
  require from <= middle <= until
  claim idle_between(counted, from, until)
    == idle_between(counted, from, middle) + idle_between(counted, middle, until)
}

fn misled(history: History, attempt: Attempt) -> Bool {
  claim if is_cut(history.attempts) { result == was_believed(attempt, history.attempts) }

  had_solved = history.attempts.last() is some(last)
    and last.is_correct()
    and last.submitted_at <= attempt.announced_at
  attempt.is_false_acceptance()
    and attempt.announced_at < attempt.correction_announced_at
    and not had_solved
}

fn misled_unfairly(history: History, attempt: Attempt, contest: Contest) -> Bool {
  time_left = contest.duration - attempt.correction_announced_at
  had_notice = contest.policy.fair_notice is some(notice) and time_left > 0 and time_left >= notice
  misled(history, attempt) and not had_notice
}

// A submission in the same second as either announcement doesn't show that the team kept working.
fn is_quiet_after(history: History, acceptance: Attempt) -> Bool {
  claim result == not any other in history.attempts {
    acceptance.announced_at < other.submitted_at < acceptance.correction_announced_at
  }

  at = history.attempts.partition_point(other => other.submitted_at <= acceptance.announced_at)
  next = history.attempts.get(at) else return true
  next.submitted_at >= acceptance.correction_announced_at
}
