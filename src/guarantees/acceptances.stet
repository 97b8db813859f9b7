// What becomes of a false acceptance: who is told, which one counts, and how late.
part of rejudge

// If a team stopped work because of a false acceptance, its remedy has all of that idle time, and
// says that it stopped unless it had fair notice. If that needs a ruling, the team is in a case.
pub proof fn the_judges_are_told(contest: Contest, revision: Revision, accepted: Submission) {
  require revise(contest) returns revision
  require contest.submissions.has(accepted), stopped_the_team(accepted, contest)

  spec told_at = min(accepted.correction_announced_at else contest.duration, contest.duration)
  spec had_fair_notice =
    contest.policy.fair_notice is some(notice) and told_at + max(notice, 1) <= contest.duration
  claim remedy_in(revision, accepted.team, accepted.problem)?.false_acceptance is some(found)
    and found.idle_seconds >= told_at - accepted.announced_at
    and (had_fair_notice or found.finding is :stopped_work)
    and if contest.policy.if_stopped_work is :refer and not had_fair_notice {
      found.is_by_ruling or is_in_a_case(revision, accepted.team, accepted.problem)
    }

  counted = counted_attempts(contest, accepted.team, accepted.problem)
  stop = history.as_lived(accepted, contest.duration)
  is_in_history(contest, accepted)
  attempts_come_from_the_log(contest, accepted.team, accepted.problem)
  remedy_is_owed(contest, revision, accepted.team, accepted.problem)
  referred_acceptances_are_cases(contest, revision, accepted.team, accepted.problem)
  prove position_in_history(contest, accepted) < counted.size
  prove counted.has(stop) and reliance.was_a_stop(stop, counted)
  prove stop.announced_at == accepted.announced_at and stop.correction_announced_at == told_at
  prove every second in stop.announced_at..told_at { reliance.is_idle_at(second, counted) }
  prove reliance.idle_between(counted, stop.announced_at, told_at) == told_at - stop.announced_at
  reliance.idle_time_adds_up(counted, 0, stop.announced_at, told_at)
  reliance.idle_time_adds_up(counted, 0, told_at, contest.duration)
}

// The team saw a bad program accepted before it had sent a correct one, and sent nothing more on
// that problem until it was told the truth or the contest ended.
pub spec fn stopped_the_team(accepted: Submission, contest: Contest) -> Bool {
  told_at = min(accepted.correction_announced_at else contest.duration, contest.duration)
  accepted.original is :accepted
    and accepted.corrected is not :accepted
    and accepted.announced_at < told_at
    and every each in contest.submissions {
      if is_beside(each, accepted) {
        each.submitted_at >= told_at
          or each.submitted_at <= accepted.announced_at and each.corrected is not :accepted
      }
    }
}

// Unless the policy upholds `kept_working`, an acceptance that a team kept working on never counts
// because it stopped after another. The one that's named did stop it, and the solve's minute is
// that of such an acceptance or of a correct program.
pub proof fn only_a_stop_counts_as_one(
  contest: Contest,
  revision: Revision,
  team: Str,
  problem: Str,
) {
  require revise(contest) returns revision, contest.policy.if_kept_working is not :uphold

  spec own = remedy_in(revision, team, problem)
  spec sent = history.submissions_of(contest, team, problem)
  claim if own?.false_acceptance is some(found) and found.finding is :stopped_work {
    any each in sent {
      each.submitted_at == found.submitted_at and stopped_the_team(each, contest)
    }
  }

  claim if own?.false_acceptance?.finding == :stopped_work and own?.solve is some(solve) {
    any each in sent {
      each.submitted_at / 60 == solve.minute + solve.refunded_minutes - solve.added_minutes
        and (each.corrected is :accepted or stopped_the_team(each, contest))
    }
  }

  remedy_is_owed(contest, revision, team, problem)
  stops_are_in_the_log(contest, team, problem)
  if own?.solve is some(solve) {
    remedy.solve_has_a_source(
      solve,
      own?.false_acceptance,
      counted_attempts(contest, team, problem),
      contest.policy,
      contest.duration,
      rulings.decision_for(team, problem, contest),
    )
  }
}

// More time for a fix never changes which problems a team solved and never improves its score,
// which stays the same unless it has an upheld acceptance. `slower` is `contest` with that time.
pub proof fn a_longer_fix_only_costs_time(
  contest: Contest,
  before: Revision,
  slower: Contest,
  after: Revision,
) {
  require revise(contest) returns before, revise(slower) returns after
  require adds_only_fix_time(contest, slower)
  claim every team in contest.teams {
    row_in(before, team.name) is some(x)
      and row_in(after, team.name) is some(y)
      and only_loses_time(x, y)
  } by {
    if row_in(before, team.name) is some(x) and row_in(after, team.name) is some(y) {
      longer_fix_delays_score(x, contest, y, slower)
    }
  }
}

pub spec fn adds_only_fix_time(contest: Contest, slower: Contest) -> Bool {
  slower == Contest { ..contest, policy: slower.policy }
    and remedy.has_longer_fix(contest.policy, slower.policy)
}

pub spec fn only_loses_time(x: Standing, y: Standing) -> Bool {
  x.remedies.map(each => each.problem) == y.remedies.map(each => each.problem)
    and x.remedies.map(each => each.solve is none) == y.remedies.map(each => each.solve is none)
    and not ranking.is_ahead(y.score, x.score)
    and (x.score == y.score or any own in x.remedies { own.false_acceptance?.action == :uphold })
}
