// What a team's own submissions earn it, and that teams with the same history fare alike.
part of rejudge

// Submissions after a first correct program change no team's remedies, score, rank or place, and
// nor does the order of the log. `busier` is `contest` with any number of those added.
pub proof fn later_submissions_change_nothing(
  contest: Contest,
  before: Revision,
  busier: Contest,
  after: Revision,
) {
  require revise(contest) returns before, revise(busier) returns after
  require busier == Contest { ..contest, submissions: busier.submissions }
  require adds_only_retries(contest.submissions, busier.submissions)
  claim every team in contest.teams {
    every problem in contest.problems {
      are_same_remedy(remedy_in(before, team.name, problem), remedy_in(after, team.name, problem))
    }
  }

  claim every team in contest.teams {
    row_in(before, team.name) is some(x)
      and row_in(after, team.name) is some(y)
      and x.score == y.score
      and x.rank == y.rank
      and x.corrected_rank == y.corrected_rank
      and x.place == y.place
  }

  prove every team in contest.teams {
    every problem in contest.problems {
      are_same_remedy(remedy_in(before, team.name, problem), remedy_in(after, team.name, problem))
    }
  } by {
    retries_change_no_history(contest, busier, team.name, problem)
    remedy_is_owed(contest, before, team.name, problem)
    remedy_is_owed(busier, after, team.name, problem)
    if remedy_in(before, team.name, problem) is some(x)
        and remedy_in(after, team.name, problem) is some(y) {
      remedies_agree(x, team.name, contest, y, team.name, busier)
    }
  }

  prove every team in contest.teams {
    row_in(before, team.name)?.score == row_in(after, team.name)?.score
  } by {
    prove every problem in contest.problems {
      are_alike(problem, team.name, contest, team.name, busier)
    } by {
      // Retries aren't part of any history, so they can't move a ruling either.
      retries_change_no_history(contest, busier, team.name, problem)
    }

    if row_in(before, team.name) is some(x) and row_in(after, team.name) is some(y) {
      scores_agree(x, contest, y, busier)
    }
  }

  prove every team in contest.teams {
    every problem in contest.problems {
      counted_attempts(contest, team.name, problem) == counted_attempts(busier, team.name, problem)
    }
  } by {
    retries_are_not_counted(contest, busier, team.name, problem)
  }

  same_scores_same_places(contest, before, busier, after)
}

pub spec fn adds_only_retries(log: [Submission], longer: [Submission]) -> Bool {
  (every each in log { longer.has(each) })
    and every each in longer { log.has(each) or is_needless(each, log) }
}

// Its team had already sent a correct program for that problem.
pub spec fn is_needless(retry: Submission, log: [Submission]) -> Bool {
  any each in log {
    is_beside(each, retry) and each.corrected is :accepted and comes_before(each, retry)
  }
}

// A correct program counts, no later than when it was sent, and only the team's own rejections
// before it can be charged for.
pub proof fn a_correct_program_counts(contest: Contest, revision: Revision, correct: Submission) {
  require revise(contest) returns revision
  require contest.submissions.has(correct), correct.corrected is :accepted
  claim remedy_in(revision, correct.team, correct.problem)?.solve is some(solve)
    and solve.minute <= correct.submitted_at / 60
    and solve.penalty
      <= solve.minute
        + contest.policy.penalty_minutes * contest.submissions.count(each => {
          is_beside(each, correct) and comes_before(each, correct) and each.corrected is :rejected
        })

  at = position_in_history(contest, correct)
  counted = counted_attempts(contest, correct.team, correct.problem)
  is_in_history(contest, correct)
  remedy_is_owed(contest, revision, correct.team, correct.problem)
  prove 0 < counted.size <= at + 1 and counted[counted.size - 1].corrected is :accepted
  attempts = attempts_of(contest, correct.team, correct.problem)
  prove counted[..counted.size - 1].count(each => each.corrected is :rejected)
    <= attempts[..at].count(each => each.corrected is :rejected)
  if remedy_in(revision, correct.team, correct.problem) is some(own) {
    remedy.correct_program_bounds_the_solve(
      own.solve,
      own.false_acceptance,
      counted,
      contest.policy,
      contest.duration,
      rulings.decision_for(correct.team, correct.problem, contest),
    )
  }
}

// A problem is only solved by a program of the team's own that's correct or was upheld.
pub proof fn a_solve_is_earned(contest: Contest, revision: Revision, team: Str, problem: Str) {
  require revise(contest) returns revision
  claim if remedy_in(revision, team, problem) is some(own) and own.solve is not none {
    any each in contest.submissions {
      each.team == team
        and each.problem == problem
        and (each.corrected is :accepted
          or each.original is :accepted and own.false_acceptance?.action == :uphold)
    }
  }

  remedy_is_owed(contest, revision, team, problem)
  attempts_come_from_the_log(contest, team, problem)
}

// Two teams with the same history on a problem get the same remedy for it, whatever else they did.
pub proof fn same_history_same_remedy(
  contest: Contest,
  revision: Revision,
  a: Str,
  b: Str,
  problem: Str,
) {
  require revise(contest) returns revision
  require counted_attempts(contest, a, problem) == counted_attempts(contest, b, problem)
  claim are_same_remedy(remedy_in(revision, a, problem), remedy_in(revision, b, problem))

  remedy_is_owed(contest, revision, a, problem)
  remedy_is_owed(contest, revision, b, problem)
  if remedy_in(revision, a, problem) is some(x) and remedy_in(revision, b, problem) is some(y) {
    remedies_agree(x, a, contest, y, b, contest)
  }
}

// Only the original solve and the number of needless retries may differ, since those record what
// happened after the first correct program.
pub spec fn are_same_remedy(x: Remedy?, y: Remedy?) -> Bool {
  x?.problem == y?.problem
    and x?.solve == y?.solve
    and x?.false_acceptance == y?.false_acceptance
    and x?.wrongful_rejection?.submitted_at == y?.wrongful_rejection?.submitted_at
}

// With the same history on every problem, only an invitation or a limit can set two teams apart.
pub proof fn same_histories_same_standing(contest: Contest, revision: Revision, a: Team, b: Team) {
  require revise(contest) returns revision, contest.teams.has(a), contest.teams.has(b)
  require every problem in contest.problems {
    counted_attempts(contest, a.name, problem) == counted_attempts(contest, b.name, problem)
  }

  claim row_in(revision, a.name) is some(x)
    and row_in(revision, b.name) is some(y)
    and x.score == y.score
    and x.rank == y.rank
    and x.corrected_rank == y.corrected_rank
    and if a.has_confirmed_invitation == b.has_confirmed_invitation
        and places.are_limited_alike(a.institution, b.institution, contest) {
          x.place == y.place
            and x.is_passed_over == y.is_passed_over
            and x.is_provisional == y.is_provisional
        }

  // If they also sent the same after their correct programs, nothing in their remedies differs.
  claim if every problem in contest.problems {
    attempts_of(contest, a.name, problem) == attempts_of(contest, b.name, problem)
  } {
    row_in(revision, a.name)?.remedies == row_in(revision, b.name)?.remedies
  } by {
    if row_in(revision, a.name) is some(x) and row_in(revision, b.name) is some(y) {
      same_attempts_same_remedies(x, y, contest)
    }
  }

  each_team_has_one_row(contest, revision)
  corrected_merits_agree(a.name, contest, b.name, contest)
  if row_in(revision, a.name) is some(x) and row_in(revision, b.name) is some(y) {
    scores_agree(x, contest, y, contest)
    prove is_ranked(x, revision.standings, contest) and is_ranked(y, revision.standings, contest)
    prove x.rank == y.rank and x.corrected_rank == y.corrected_rank
    i = contest.teams.find_where(team => team == a) else 0
    j = contest.teams.find_where(team => team == b) else 0
    if places.are_limited_alike(a.institution, b.institution, contest) {
      equal_scores_are_placed_alike(in_team_order(revision.standings, contest), i, j, contest)
    }
  }
}
