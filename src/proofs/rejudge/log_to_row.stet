// Lemmas that lead from a submission in the log to its team's row and remedy.
part of rejudge

spec fn position_in_history(contest: Contest, sent: Submission) -> Int {
  history.submissions_of(contest, sent.team, sent.problem).find_where(each => each == sent) else 0
}

proof fn is_in_history(contest: Contest, sent: Submission) {
  require history.is_sound_log(contest), contest.submissions.has(sent)

  spec attempts = attempts_of(contest, sent.team, sent.problem)
  spec at = position_in_history(contest, sent)
  claim 0 <= at < attempts.size and attempts[at] == history.as_lived(sent, contest.duration)
  claim every earlier in attempts[..at] { earlier.submitted_at <= sent.submitted_at }
  claim attempts[..at].count(each => each.corrected is :rejected)
    == contest.submissions.count(each => {
      is_beside(each, sent) and comes_before(each, sent) and each.corrected is :rejected
    })

  own = history.submissions_of(contest, sent.team, sent.problem)
  history.are_own_submissions(contest, sent.team, sent.problem)
  prove own[at] == sent
  prove is_permutation(
    own,
    contest.submissions.filter(each => each.team == sent.team and each.problem == sent.problem),
  )
  prove own[at..].count(each => comes_before(each, sent) and each.corrected is :rejected) == 0
  prove own[..at].count(each => comes_before(each, sent) and each.corrected is :rejected)
    == attempts[..at].count(each => each.corrected is :rejected)
  prove own.count(each => comes_before(each, sent) and each.corrected is :rejected)
    == attempts[..at].count(each => each.corrected is :rejected)
}

proof fn attempts_come_from_the_log(contest: Contest, team: Str, problem: Str) {
  require history.is_sound_log(contest)
  claim every attempt in counted_attempts(contest, team, problem) {
    any each in contest.submissions {
      each.team == team
        and each.problem == problem
        and attempt == history.as_lived(each, contest.duration)
    }
  }
}

proof fn stops_are_in_the_log(contest: Contest, team: Str, problem: Str) {
  require history.is_sound_log(contest)

  spec sent = history.submissions_of(contest, team, problem)
  spec counted = counted_attempts(contest, team, problem)
  claim counted.size <= sent.size and every at, attempt in counted {
    attempt == history.as_lived(sent[at], contest.duration)
      and if reliance.was_a_stop(attempt, counted) { stopped_the_team(sent[at], contest) }
  }

  history.are_own_submissions(contest, team, problem)
}

proof fn each_team_has_one_row(contest: Contest, revision: Revision) {
  require revise(contest) returns revision
  claim every row in revision.standings { row_in(revision, row.team) == row }
  claim every team in contest.teams {
    row_in(revision, team.name) is some(row) and honors_invitation(team, row)
  }

  claim every row in revision.standings { contest.teams.any(team => team.name == row.team) }

  listed = revision.standings.map(row => row.team)
  names = contest.teams.map(team => team.name)
  permutation_distinct(listed, names, name => name)
  permutation_has_same_items(listed, names)
}

proof fn remedy_is_owed(contest: Contest, revision: Revision, team: Str, problem: Str) {
  require revise(contest) returns revision

  spec found = remedy_in(revision, team, problem)
  claim (found is none) == counted_attempts(contest, team, problem).is_empty()
  claim if found is some(own) {
    own.problem == problem and rulings.is_owed(own, team, contest)
  }

  history.only_tried_problems_have_attempts(contest, team, problem)
  if row_in(revision, team) is some(row) {
    prove rulings.are_remedies_of(row.remedies, team, contest)
  }
}

proof fn count_by_team(contest: Contest, revision: Revision, test: fn(Standing) -> Bool) {
  require revise(contest) returns revision
  claim revision.standings.count(test)
    == contest.teams.count(team => row_in(revision, team.name) is some(row) and test(row))

  rows = in_team_order(revision.standings, contest)
  team_order_keeps_counts(revision.standings, contest, test)
  prove every at, team in contest.teams { row_in(revision, team.name) == rows[at] }
}
