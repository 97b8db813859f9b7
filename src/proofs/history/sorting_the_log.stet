// Why sorting a team's log and cutting it into runs gives the team's histories.
part of history

spec fn position_of(name: Str, names: [Text]) -> Int {
  names.find_where(each => each == name) else 0
}

spec fn entry_of(submission: Submission, contest: Contest) -> LogEntry {
  LogEntry {
    problem: position_of(submission.problem, contest.problems),
    id: submission.id,
    attempt: as_lived(submission, contest.duration),
  }
}

// The entries for those of `submissions` that are the team's.
spec fn log_of(submissions: [Submission], team: Str, contest: Contest) -> [LogEntry] {
  submissions.filter(each => each.team == team).map(each => entry_of(each, contest))
}

spec fn precedes(a: LogEntry, b: LogEntry) -> Bool {
  (a.problem, a.attempt.submitted_at, a.id) < (b.problem, b.attempt.submitted_at, b.id)
}

spec fn is_sorted_log(sorted: [LogEntry], team: Str, contest: Contest) -> Bool {
  is_permutation(sorted, log_of(contest.submissions, team, contest))
    and sorted.sorted((a, b) => precedes(a, b))
}

proof fn runs_are_problems(sorted: [LogEntry]) {
  require sorted.sorted((a, b) => a.problem < b.problem)

  spec runs = sorted.chunks_by(entry => entry.problem)
  claim every run in runs { sorted.has(run[0]) }
  claim every run in runs {
    run == sorted.filter(entry => entry.problem == run[0].problem)
  }

  claim every entry in sorted {
    any run in runs { run[0].problem == entry.problem }
  }

  claim every j in 0..runs.size {
    every i in 0..j { runs[i][0].problem < runs[j][0].problem }
  }

  decreases sorted.size

  if sorted.size > 0 {
    end = runs[0].size
    first = sorted[..end]
    rest = sorted[end..]
    prove runs == [first] + rest.chunks_by(entry => entry.problem)
    prove every entry in first { entry.problem == sorted[0].problem }
    prove every entry in rest { entry.problem > sorted[0].problem }
    runs_are_problems(rest)
    prove every run in runs {
      run == sorted.filter(entry => entry.problem == run[0].problem)
    } by {
      filter_join(first, rest, entry => entry.problem == run[0].problem)
      if run[0].problem == sorted[0].problem {
        filter_all(first, entry => entry.problem == run[0].problem)
        filter_none(rest, entry => entry.problem == run[0].problem)
      } else {
        filter_none(first, entry => entry.problem == run[0].problem)
      }
    }
  }
}

proof fn log_has_own_entries(sorted: [LogEntry], team: Str, contest: Contest) {
  require is_sound_log(contest), is_sorted_log(sorted, team, contest)
  claim every entry in sorted {
    any each in contest.submissions { each.team == team and entry == entry_of(each, contest) }
  }

  claim every each in contest.submissions {
    if each.team == team { sorted.has(entry_of(each, contest)) }
  }

  claim sorted.strictly_sorted((a, b) => precedes(a, b))

  prove contest.submissions.filter(each => each.team == team).all_distinct(each => each.id)
}

proof fn problem_has_own_attempts(sorted: [LogEntry], team: Str, at: Int, contest: Contest) {
  require is_sound_log(contest), is_sorted_log(sorted, team, contest)
  require 0 <= at < contest.problems.size
  claim sorted.filter(entry => entry.problem == at).map(entry => entry.attempt)
    == attempts_of(contest, team, contest.problems[at])

  log_has_own_entries(sorted, team, contest)
  own = submissions_of(contest, team, contest.problems[at])
  are_own_submissions(contest, team, contest.problems[at])
  expected = own.map(each => entry_of(each, contest))
  found = sorted.filter(entry => entry.problem == at)
  prove every each in contest.submissions {
    (position_of(each.problem, contest.problems) == at) == (each.problem == contest.problems[at])
  }

  prove found.strictly_sorted((a, b) => precedes(a, b))
  prove every entry in found { expected.has(entry) }
  prove every entry in expected { found.has(entry) }
  same_members_sorted(found, expected, (a, b) => precedes(a, b))
}

// `submissions_of` has all of the team's submissions on the problem and no others, oldest first.
pub proof fn are_own_submissions(contest: Contest, team: Str, problem: Str) {
  require is_sound_log(contest)

  spec own = submissions_of(contest, team, problem)
  claim every each in own {
    contest.submissions.has(each) and each.team == team and each.problem == problem
  }

  claim every each in contest.submissions {
    if each.team == team and each.problem == problem { own.has(each) }
  }

  claim own.strictly_sorted((a, b) => comes_before(a, b))

  unsorted = contest.submissions.filter(each => each.team == team and each.problem == problem)
  permutation_has_same_items(own, unsorted)
  prove unsorted.all_distinct(each => each.id)
  permutation_distinct(own, unsorted, each => each.id)
}

proof fn runs_are_histories(sorted: [LogEntry], team: Str, contest: Contest) {
  require is_sound_log(contest), is_sorted_log(sorted, team, contest)

  spec runs = sorted.chunks_by(entry => entry.problem)
  claim every run in runs { 0 <= run[0].problem < contest.problems.size }
  claim every run in runs {
    run.sorted((a, b) => a.attempt.submitted_at < b.attempt.submitted_at)
  }

  claim every run in runs {
    run.map(entry => entry.attempt) == attempts_of(contest, team, contest.problems[run[0].problem])
  }

  claim runs.map(run => contest.problems.get(run[0].problem) else "")
    == problems_tried(contest, team)

  runs_are_problems(sorted)
  log_has_own_entries(sorted, team, contest)
  prove every run in runs { 0 <= run[0].problem < contest.problems.size }
  prove every run in runs {
    run.map(entry => entry.attempt) == attempts_of(contest, team, contest.problems[run[0].problem])
  } by {
    problem_has_own_attempts(sorted, team, run[0].problem, contest)
  }

  names = contest.problems
  found = runs.map(run => names.get(run[0].problem) else "")
  tried = problems_tried(contest, team)
  prove every at, name in names { position_of(name, names) == at }
  prove names.strictly_sorted((a, b) => position_of(a, names) < position_of(b, names))
  prove tried.strictly_sorted((a, b) => position_of(a, names) < position_of(b, names))
  prove found.strictly_sorted((a, b) => position_of(a, names) < position_of(b, names))
  prove every name in found { tried.has(name) }
  prove every each in contest.submissions {
    if each.team == team { found.has(each.problem) }
  } by {
    entry = entry_of(each, contest)
    prove sorted.has(entry) and names.get(entry.problem) == each.problem
    at = runs.find_where(run => run[0].problem == entry.problem) else 0
    prove found[at] == each.problem
  }

  prove every name in tried { found.has(name) }
  same_members_sorted(found, tried, (a, b) => position_of(a, names) < position_of(b, names))
}

pub proof fn only_tried_problems_have_attempts(contest: Contest, team: Str, problem: Str) {
  require is_sound_log(contest)
  claim problems_tried(contest, team).has(problem) == (attempts_of(contest, team, problem).size > 0)
  claim if attempts_of(contest, team, problem).size > 0 {
    contest.teams.any(each => each.name == team)
  }

  are_own_submissions(contest, team, problem)
  if submissions_of(contest, team, problem).first() is some(first) {
    prove contest.submissions.has(first) and first.team == team and first.problem == problem
  }
}

pub proof fn attempts_are_within(contest: Contest, team: Str, problem: Str) {
  require is_sound_log(contest)
  claim are_within(attempts_of(contest, team, problem), contest.duration)

  are_own_submissions(contest, team, problem)
}

pub proof fn histories_are_within(entered: [Entrant], contest: Contest) {
  require is_sound_log(contest), are_entrants(entered, contest)
  claim every entrant in entered {
    every tried in entrant.histories { are_within(tried.attempts, contest.duration) }
  } by {
    attempts_are_within(contest, entrant.name, tried.problem)
  }
}

pub proof fn same_problems_tried(of_a: Contest, a: Str, of_b: Contest, b: Str) {
  require is_sound_log(of_a), is_sound_log(of_b), of_a.problems == of_b.problems
  require every problem in of_a.problems {
    counted_attempts(of_a, a, problem) == counted_attempts(of_b, b, problem)
  }

  claim problems_tried(of_a, a) == problems_tried(of_b, b)

  filter_same(
    of_a.problems,
    problem => has_tried(of_a, a, problem),
    problem => has_tried(of_b, b, problem),
  )
}
