// The rules in NOTES.md, from a team's side: what its submissions in the judges' log earn it in
// what `revise` returns. The rules on places are among `revise`'s own claims.
part of rejudge

// A team that qualifies on the corrected verdicts alone has a place, whatever the policy and the
// rulings give to other teams.
pub proof fn no_remedy_costs_a_place(contest: Contest, revision: Revision, at: Int) {
  require revise(contest) returns revision, 0 <= at < contest.teams.size
  require qualifies_when_corrected(at, contest)
  claim row_in(revision, contest.teams[at].name) is some(row) and row.place is not :no_place
}

// Submissions after a first correct program change no team's remedies, score, rank or place, and
// nor does the order of the log. `busier` is `contest` with any number of those added.
pub proof fn later_submissions_change_nothing(
  contest: Contest,
  before: Revision,
  busier: Contest,
  after: Revision,
) {
  require revise(contest) returns before, revise(busier) returns after
  require busier == Contest { ..contest, submissions: busier.submissions }
  require adds_only_retries(contest.submissions, busier.submissions)
  claim every team in contest.teams {
    every problem in contest.problems {
      are_same_remedy(remedy_in(before, team.name, problem), remedy_in(after, team.name, problem))
    }
  }

  claim every team in contest.teams {
    row_in(before, team.name) is some(x)
      and row_in(after, team.name) is some(y)
      and x.score == y.score
      and x.rank == y.rank
      and x.corrected_rank == y.corrected_rank
      and x.place == y.place
  }

  prove every team in contest.teams {
    every problem in contest.problems {
      are_same_remedy(remedy_in(before, team.name, problem), remedy_in(after, team.name, problem))
    }
  } by {
    retries_change_no_history(contest, busier, team.name, problem)
    remedy_is_owed(contest, before, team.name, problem)
    remedy_is_owed(busier, after, team.name, problem)
    if remedy_in(before, team.name, problem) is some(x)
        and remedy_in(after, team.name, problem) is some(y) {
      remedies_agree(x, team.name, contest, y, team.name, busier)
    }
  }

  prove every team in contest.teams {
    row_in(before, team.name)?.score == row_in(after, team.name)?.score
  } by {
    prove every problem in contest.problems {
      are_alike(problem, team.name, contest, team.name, busier)
    } by {
      // Retries aren't part of any history, so they can't move a ruling either.
      retries_change_no_history(contest, busier, team.name, problem)
    }

    if row_in(before, team.name) is some(x) and row_in(after, team.name) is some(y) {
      scores_agree(x, contest, y, busier)
    }
  }

  prove every team in contest.teams {
    every problem in contest.problems {
      counted_attempts(contest, team.name, problem) == counted_attempts(busier, team.name, problem)
    }
  } by {
    retries_are_not_counted(contest, busier, team.name, problem)
  }

  same_scores_same_places(contest, before, busier, after)
}

pub spec fn adds_only_retries(log: [Submission], longer: [Submission]) -> Bool {
  (every each in log { longer.has(each) })
    and every each in longer { log.has(each) or is_needless(each, log) }
}

// Its team had already sent a correct program for that problem.
pub spec fn is_needless(retry: Submission, log: [Submission]) -> Bool {
  any each in log {
    is_beside(each, retry) and each.corrected is :accepted and comes_before(each, retry)
  }
}

// A correct program counts, no later than when it was sent, and only the team's own rejections
// before it can be charged for.
pub proof fn a_correct_program_counts(contest: Contest, revision: Revision, correct: Submission) {
  require revise(contest) returns revision
  require contest.submissions.has(correct), correct.corrected is :accepted
  claim remedy_in(revision, correct.team, correct.problem)?.solve is some(solve)
    and solve.minute <= correct.submitted_at / 60
    and solve.penalty
      <= solve.minute
        + contest.policy.penalty_minutes * contest.submissions.count(each => {
          is_beside(each, correct) and comes_before(each, correct) and each.corrected is :rejected
        })

  at = position_in_history(contest, correct)
  counted = counted_attempts(contest, correct.team, correct.problem)
  is_in_history(contest, correct)
  remedy_is_owed(contest, revision, correct.team, correct.problem)
  prove 0 < counted.size <= at + 1 and counted[counted.size - 1].corrected is :accepted
  attempts = attempts_of(contest, correct.team, correct.problem)
  prove counted[..counted.size - 1].count(each => each.corrected is :rejected)
    <= attempts[..at].count(each => each.corrected is :rejected)
  if remedy_in(revision, correct.team, correct.problem) is some(own) {
    remedy.correct_program_bounds_the_solve(
      own.solve,
      own.false_acceptance,
      counted,
      contest.policy,
      contest.duration,
      rulings.decision_for(correct.team, correct.problem, contest),
    )
  }
}

// A problem is only solved by a program of the team's own that's correct or was upheld.
pub proof fn a_solve_is_earned(contest: Contest, revision: Revision, team: Str, problem: Str) {
  require revise(contest) returns revision
  claim if remedy_in(revision, team, problem) is some(own) and own.solve is not none {
    any each in contest.submissions {
      each.team == team
        and each.problem == problem
        and (each.corrected is :accepted
          or each.original is :accepted and own.false_acceptance?.action == :uphold)
    }
  }

  remedy_is_owed(contest, revision, team, problem)
  attempts_come_from_the_log(contest, team, problem)
}

// Two teams with the same history on a problem get the same remedy for it, whatever else they did.
pub proof fn same_history_same_remedy(
  contest: Contest,
  revision: Revision,
  a: Str,
  b: Str,
  problem: Str,
) {
  require revise(contest) returns revision
  require counted_attempts(contest, a, problem) == counted_attempts(contest, b, problem)
  claim are_same_remedy(remedy_in(revision, a, problem), remedy_in(revision, b, problem))

  remedy_is_owed(contest, revision, a, problem)
  remedy_is_owed(contest, revision, b, problem)
  if remedy_in(revision, a, problem) is some(x) and remedy_in(revision, b, problem) is some(y) {
    remedies_agree(x, a, contest, y, b, contest)
  }
}

// Only the original solve and the number of needless retries may differ, since those record what
// happened after the first correct program.
pub spec fn are_same_remedy(x: Remedy?, y: Remedy?) -> Bool {
  x?.problem == y?.problem
    and x?.solve == y?.solve
    and x?.false_acceptance == y?.false_acceptance
    and x?.wrongful_rejection?.submitted_at == y?.wrongful_rejection?.submitted_at
}

// With the same history on every problem, only an invitation or a limit can set two teams apart.
pub proof fn same_histories_same_standing(contest: Contest, revision: Revision, a: Team, b: Team) {
  require revise(contest) returns revision, contest.teams.has(a), contest.teams.has(b)
  require every problem in contest.problems {
    counted_attempts(contest, a.name, problem) == counted_attempts(contest, b.name, problem)
  }

  claim row_in(revision, a.name) is some(x)
    and row_in(revision, b.name) is some(y)
    and x.score == y.score
    and x.rank == y.rank
    and x.corrected_rank == y.corrected_rank
    and if a.has_confirmed_invitation == b.has_confirmed_invitation
        and places.are_limited_alike(a.institution, b.institution, contest) {
          x.place == y.place
            and x.is_passed_over == y.is_passed_over
            and x.is_provisional == y.is_provisional
        }

  // If they also sent the same after their correct programs, nothing in their remedies differs.
  claim if every problem in contest.problems {
    attempts_of(contest, a.name, problem) == attempts_of(contest, b.name, problem)
  } {
    row_in(revision, a.name)?.remedies == row_in(revision, b.name)?.remedies
  } by {
    if row_in(revision, a.name) is some(x) and row_in(revision, b.name) is some(y) {
      same_attempts_same_remedies(x, y, contest)
    }
  }

  each_team_has_one_row(contest, revision)
  corrected_merits_agree(a.name, contest, b.name, contest)
  if row_in(revision, a.name) is some(x) and row_in(revision, b.name) is some(y) {
    scores_agree(x, contest, y, contest)
    prove is_ranked(x, revision.standings, contest) and is_ranked(y, revision.standings, contest)
    prove x.rank == y.rank and x.corrected_rank == y.corrected_rank
    i = contest.teams.find_where(team => team == a) else 0
    j = contest.teams.find_where(team => team == b) else 0
    if places.are_limited_alike(a.institution, b.institution, contest) {
      equal_scores_are_placed_alike(in_team_order(revision.standings, contest), i, j, contest)
    }
  }
}

// A ruling decides the case for every team with that history, and for no other team.
pub proof fn a_ruling_reaches_its_case(
  contest: Contest,
  revision: Revision,
  team: Str,
  problem: Str,
) {
  require revise(contest) returns revision

  spec counted = counted_attempts(contest, team, problem)
  spec found = remedy_in(revision, team, problem)?.false_acceptance
  claim (found?.is_by_ruling == true)
    == any ruling in contest.rulings { rulings.covers(ruling, problem, counted, contest) }
  claim every ruling in contest.rulings {
    if rulings.covers(ruling, problem, counted, contest) {
      if ruling.decision is :uphold { found?.action == :uphold } else { found?.action == :revoke }
    }
  }

  remedy_is_owed(contest, revision, team, problem)
}

// A ruling that gives a time never decides an acceptance submitted at another, for any team that it
// reaches. If it gives none, there was no other false acceptance that it could have meant.
pub proof fn a_ruling_keeps_to_its_acceptance(
  contest: Contest,
  revision: Revision,
  ruling: Ruling,
  team: Str,
) {
  require revise(contest) returns revision, contest.rulings.has(ruling)

  spec counted = counted_attempts(contest, team, ruling.problem)
  claim if rulings.covers(ruling, ruling.problem, counted, contest) {
    match ruling.submitted_at {
      some(time) =>
        remedy_in(revision, team, ruling.problem)?.false_acceptance?.submitted_at == time
      none => counted.count(each => reliance.is_false(each)) == 1
    }
  }

  remedy_is_owed(contest, revision, team, ruling.problem)
}

// If a team stopped work because of a false acceptance, its remedy has all of that idle time, and
// says that it stopped unless it had fair notice. If that needs a ruling, the team is in a case.
pub proof fn the_judges_are_told(contest: Contest, revision: Revision, accepted: Submission) {
  require revise(contest) returns revision
  require contest.submissions.has(accepted), stopped_the_team(accepted, contest)

  spec told_at = min(accepted.correction_announced_at else contest.duration, contest.duration)
  spec had_fair_notice =
    contest.policy.fair_notice is some(notice) and told_at + max(notice, 1) <= contest.duration
  claim remedy_in(revision, accepted.team, accepted.problem)?.false_acceptance is some(found)
    and found.idle_seconds >= told_at - accepted.announced_at
    and (had_fair_notice or found.finding is :stopped_work)
    and if contest.policy.if_stopped_work is :refer and not had_fair_notice {
      found.is_by_ruling or is_in_a_case(revision, accepted.team, accepted.problem)
    }

  counted = counted_attempts(contest, accepted.team, accepted.problem)
  stop = history.as_lived(accepted, contest.duration)
  is_in_history(contest, accepted)
  attempts_come_from_the_log(contest, accepted.team, accepted.problem)
  remedy_is_owed(contest, revision, accepted.team, accepted.problem)
  referred_acceptances_are_cases(contest, revision, accepted.team, accepted.problem)
  prove position_in_history(contest, accepted) < counted.size
  prove counted.has(stop) and reliance.was_a_stop(stop, counted)
  prove stop.announced_at == accepted.announced_at and stop.correction_announced_at == told_at
  prove every second in stop.announced_at..told_at { reliance.is_idle_at(second, counted) }
  prove reliance.idle_between(counted, stop.announced_at, told_at) == told_at - stop.announced_at
  reliance.idle_time_adds_up(counted, 0, stop.announced_at, told_at)
  reliance.idle_time_adds_up(counted, 0, told_at, contest.duration)
}

// The team saw a bad program accepted before it had sent a correct one, and sent nothing more on
// that problem until it was told the truth or the contest ended.
pub spec fn stopped_the_team(accepted: Submission, contest: Contest) -> Bool {
  told_at = min(accepted.correction_announced_at else contest.duration, contest.duration)
  accepted.original is :accepted
    and accepted.corrected is not :accepted
    and accepted.announced_at < told_at
    and every each in contest.submissions {
      if is_beside(each, accepted) {
        each.submitted_at >= told_at
          or each.submitted_at <= accepted.announced_at and each.corrected is not :accepted
      }
    }
}

// Unless the policy upholds `kept_working`, an acceptance that a team kept working on never counts
// because it stopped after another. The one that's named did stop it, and the solve's minute is
// that of such an acceptance or of a correct program.
pub proof fn only_a_stop_counts_as_one(
  contest: Contest,
  revision: Revision,
  team: Str,
  problem: Str,
) {
  require revise(contest) returns revision, contest.policy.if_kept_working is not :uphold

  spec own = remedy_in(revision, team, problem)
  spec sent = history.submissions_of(contest, team, problem)
  claim if own?.false_acceptance is some(found) and found.finding is :stopped_work {
    any each in sent {
      each.submitted_at == found.submitted_at and stopped_the_team(each, contest)
    }
  }

  claim if own?.false_acceptance?.finding == :stopped_work and own?.solve is some(solve) {
    any each in sent {
      each.submitted_at / 60 == solve.minute + solve.refunded_minutes - solve.added_minutes
        and (each.corrected is :accepted or stopped_the_team(each, contest))
    }
  }

  remedy_is_owed(contest, revision, team, problem)
  stops_are_in_the_log(contest, team, problem)
  if own?.solve is some(solve) {
    remedy.solve_has_a_source(
      solve,
      own?.false_acceptance,
      counted_attempts(contest, team, problem),
      contest.policy,
      contest.duration,
      rulings.decision_for(team, problem, contest),
    )
  }
}

// A team is in a case just when its false acceptance is referred, and the case has both its solves.
pub proof fn referred_acceptances_are_cases(
  contest: Contest,
  revision: Revision,
  team: Str,
  problem: Str,
) {
  require revise(contest) returns revision

  spec own = remedy_in(revision, team, problem)
  claim is_in_a_case(revision, team, problem) == (own?.false_acceptance?.action == :refer)
  claim every open in revision.cases {
    if open.problem == problem and open.teams.has(team) {
      own?.false_acceptance == open.acceptance and own?.solve == open.solve_if_revoked
    }
  }

  counted = counted_attempts(contest, team, problem)
  remedy_is_owed(contest, revision, team, problem)
  history.only_tried_problems_have_attempts(contest, team, problem)
  prove (own?.false_acceptance?.action == :refer) == rulings.is_open(problem, counted, contest)
  prove every open in revision.cases {
    if open.problem == problem and open.teams.has(team) {
      own?.false_acceptance == open.acceptance
        and own?.solve == open.solve_if_revoked
        and open.acceptance.action is :refer
    }
  } by {
    rulings.case_is_on_each_teams_history(open, team, contest)
    remedy.counted_remedy_is_unique(
      own?.solve,
      own?.false_acceptance,
      open.solve_if_revoked,
      open.acceptance,
      counted,
      contest.policy,
      contest.duration,
      none,
    )
  }

  if rulings.is_open(problem, counted, contest) { prove contest.problems.has(problem) }
}

// However the judges rule on any of the open cases, only a provisional place can change, and no
// team's score falls. `ruled` is `contest` with those rulings added.
pub proof fn unmarked_places_are_final(
  contest: Contest,
  before: Revision,
  ruled: Contest,
  after: Revision,
) {
  require revise(contest) returns before, revise(ruled) returns after
  require adds_only_rulings(contest, ruled)
  claim every team in contest.teams {
    row_in(before, team.name) is some(x)
      and row_in(after, team.name) is some(y)
      and (x.is_provisional or x.place == y.place)
      and not ranking.is_ahead(x.score, y.score)
  }

  each_team_has_one_row(contest, before)
  each_team_has_one_row(ruled, after)
  corrected_rankings_agree(contest, ruled)
  prove every team in contest.teams { is_between_now_and_best(team.name, before, after) } by {
    if row_in(before, team.name) is some(x) and row_in(after, team.name) is some(y) {
      rulings_keep_score_between_now_and_best(x, contest, y, ruled)
    }
  }

  was = in_team_order(before.standings, contest)
  now = in_team_order(after.standings, ruled)
  prove every at, x in was { x.score.merit() <= now[at].score.merit() <= best_merit(x) } by {
    prove is_between_now_and_best(contest.teams[at].name, before, after)
  }

  prove every at, x in was { x.is_provisional or x.place == now[at].place } by {
    unmarked_outcome_is_final(at, was, contest, now, ruled)
    prove honors_invitation(contest.teams[at], x) and honors_invitation(contest.teams[at], now[at])
  }
}

// However the judges rule on any of the open cases, the extra places stay within the ceiling that
// the organizers were given.
pub proof fn rulings_stay_within_the_ceiling(
  contest: Contest,
  before: Revision,
  ruled: Contest,
  after: Revision,
) {
  require revise(contest) returns before, revise(ruled) returns after
  require adds_only_rulings(contest, ruled)
  claim after.extra_places.total() <= before.extra_places.at_most

  unmarked_places_are_final(contest, before, ruled, after)
  count_by_team(ruled, after, row => row.place is not :no_place)
  count_by_team(contest, before, row => row.place is not :no_place or row.is_provisional)
  prove contest.teams.count(
    team => row_in(after, team.name) is some(row) and row.place is not :no_place
  )
    <= contest.teams.count(team => {
      row_in(before, team.name) is some(row) and (row.place is not :no_place or row.is_provisional)
    })
}

pub spec fn adds_only_rulings(contest: Contest, ruled: Contest) -> Bool {
  ruled == Contest { ..contest, rulings: ruled.rulings }
    and every ruling in contest.rulings { ruled.rulings.has(ruling) }
}

// More time for a fix never changes which problems a team solved and never improves its score,
// which stays the same unless it has an upheld acceptance. `slower` is `contest` with that time.
pub proof fn a_longer_fix_only_costs_time(
  contest: Contest,
  before: Revision,
  slower: Contest,
  after: Revision,
) {
  require revise(contest) returns before, revise(slower) returns after
  require adds_only_fix_time(contest, slower)
  claim every team in contest.teams {
    row_in(before, team.name) is some(x)
      and row_in(after, team.name) is some(y)
      and only_loses_time(x, y)
  } by {
    if row_in(before, team.name) is some(x) and row_in(after, team.name) is some(y) {
      longer_fix_delays_score(x, contest, y, slower)
    }
  }
}

pub spec fn adds_only_fix_time(contest: Contest, slower: Contest) -> Bool {
  slower == Contest { ..contest, policy: slower.policy }
    and remedy.has_longer_fix(contest.policy, slower.policy)
}

pub spec fn only_loses_time(x: Standing, y: Standing) -> Bool {
  x.remedies.map(each => each.problem) == y.remedies.map(each => each.problem)
    and x.remedies.map(each => each.solve is none) == y.remedies.map(each => each.solve is none)
    and not ranking.is_ahead(y.score, x.score)
    and (x.score == y.score or any own in x.remedies { own.false_acceptance?.action == :uphold })
}

// Once there's no open case, no place is provisional.
pub proof fn settled_places_are_not_marked(contest: Contest, revision: Revision) {
  require revise(contest) returns revision, revision.cases.is_empty()
  claim every row in revision.standings { not row.is_provisional }

  prove every row in revision.standings { best_merit(row) == row.score.merit() } by {
    prove rulings.are_remedies_of(row.remedies, row.team, contest)
    prove every own in row.remedies { remedy.best_solve_of(own) == own.solve } by {
      referred_acceptances_are_cases(contest, revision, row.team, own.problem)
      remedy_is_owed(contest, revision, row.team, own.problem)
      history.only_tried_problems_have_attempts(contest, row.team, own.problem)
      if remedy_in(revision, row.team, own.problem) is some(found) {
        remedies_agree(own, row.team, contest, found, row.team, contest)
      }
    }

    ranking.score_has_merit(row.score, row.remedies, each => each.solve)
  }

  rows = in_team_order(revision.standings, contest)
  prove merits_at_best(rows) == merits_now(rows)
  prove every row in rows { not row.is_provisional }
}

pub spec fn remedy_in(revision: Revision, team: Str, problem: Str) -> Remedy? {
  row = row_in(revision, team) else return none
  row.remedies.first_where(each => each.problem == problem)
}

pub spec fn row_in(revision: Revision, team: Str) -> Standing? {
  revision.standings.first_where(row => row.team == team)
}

pub spec fn is_in_a_case(revision: Revision, team: Str, problem: Str) -> Bool {
  any open in revision.cases { open.problem == problem and open.teams.has(team) }
}

// They're from the same team, for the same problem.
pub spec fn is_beside(a: Submission, b: Submission) -> Bool {
  a.team == b.team and a.problem == b.problem
}

// A team that has solved enough only fails to qualify if the teams that beat it and do qualify fill
// the places, or fill its institution's limit. So a team that's passed over keeps nobody out.
pub proof fn only_qualified_teams_keep_us_out(contest: Contest, revision: Revision, us: Standing) {
  require revise(contest) returns revision, revision.standings.has(us)

  require us.score.solved >= contest.policy.min_solved, us.place is not :qualified

  claim revision.standings.count(row => is_qualified_above(row, us)) >= contest.places
    or limit_of(us.institution, contest) is some(limit)
      and revision.standings.count(
        row => row.institution == us.institution and is_qualified_above(row, us)
      ) >= limit

  rows = in_team_order(revision.standings, contest)
  now = merits_now(rows)
  rows_qualify_by_position(contest, revision)
  at = rows.find_where(row => row == us) else 0
  prove rows.has(us) and rows[at] == us
  own = us.score.merit()
  places.only_qualifiers_keep_a_team_out(at, own, now, contest)
  count_by_position(
    contest,
    revision,
    us.institution,
    row => is_qualified_above(row, us),
    other => places.is_qualified_above(other, own, now, contest),
  )
}

pub spec fn is_qualified_above(row: Standing, other: Standing) -> Bool {
  row.place is :qualified and ranking.is_ahead(row.score, other.score)
}

// More of an institution's teams qualify than its limit only if two of those tie. Its other places
// are for invitations and entitlements.
pub proof fn only_a_tie_qualifies_too_many(
  contest: Contest,
  revision: Revision,
  institution: Text?,
  limit: Size,
) {
  require revise(contest) returns revision, limit_of(institution, contest) == limit
  claim revision.standings.count(row => row.institution == institution and row.place is :qualified)
      <= limit
    or any x in revision.standings {
      any y in revision.standings {
        x.institution == institution and y.institution == institution and qualify_on_a_tie(x, y)
      }
    }

  rows = in_team_order(revision.standings, contest)
  now = merits_now(rows)
  rows_qualify_by_position(contest, revision)
  count_by_position(
    contest,
    revision,
    institution,
    row => row.place is :qualified,
    at => places.is_qualified(at, now, contest),
  )
  if places.are_untied(institutions.members(institution, contest.teams), now, contest) {
    places.untied_teams_keep_to_the_limit(institution, now, contest)
  }
}

// No place is asked for a tie unless two qualified teams do tie.
pub proof fn places_for_ties_need_a_tie(contest: Contest, revision: Revision) {
  require revise(contest) returns revision, revision.extra_places.for_ties > 0
  claim any x in revision.standings {
    any y in revision.standings { qualify_on_a_tie(x, y) }
  }

  rows = in_team_order(revision.standings, contest)
  now = merits_now(rows)
  rows_qualify_by_position(contest, revision)
  count_by_position(
    contest,
    revision,
    none,
    row => row.place is :qualified,
    at => places.is_qualified(at, now, contest),
  )
  if places.are_untied(range_list(0, now.size), now, contest) {
    places.untied_teams_fit(now, contest)
  }
}

pub spec fn qualify_on_a_tie(x: Standing, y: Standing) -> Bool {
  x.team != y.team and x.place is :qualified and y.place is :qualified and x.score == y.score
}

// An institution has a waiver just when the standings give it more places than its limit.
pub proof fn too_many_places_need_a_waiver(
  contest: Contest,
  revision: Revision,
  institution: Text,
) {
  require revise(contest) returns revision

  spec seated =
    revision.standings.count(row => row.institution == institution and row.place is not :no_place)
  claim revision.waivers.any(each => each.institution == institution)
    == (limit_of(institution, contest) is some(limit) and seated > limit)
  claim every each in revision.waivers {
    if each.institution == institution {
      each.places == seated and limit_of(institution, contest) == each.limit
    }
  }

  awarded = in_team_order(revision.standings, contest).map(row => row.place)
  count_by_position(
    contest,
    revision,
    institution,
    row => row.place is not :no_place,
    at => awarded.get(at) != :no_place,
  )
  prove seated == places.seated_from(institution, awarded, contest.teams)
  prove seated == 0 or institutions.names_of(contest.teams).has(institution)
  if limit_of(institution, contest) is some(limit) and seated > limit {
    places.waiver_is_listed(institution, limit, revision.waivers, awarded, contest)
  }
}

// Where no team has a limit, places, marks and extra places go by rank alone.
pub proof fn without_limits_places_go_by_rank(contest: Contest, revision: Revision) {
  require revise(contest) returns revision, places.has_no_limits(contest)

  spec standings = revision.standings
  claim every row in standings { goes_by_rank(row, standings, contest) }
  claim revision.waivers.is_empty()
  claim revision.extra_places.for_remedies == standings.count(row => row.place is :entitled)

  // No place is asked for a tie unless the first team past the line is level with the one above.
  claim if revision.extra_places.for_ties > 0 { has_tie_across(standings, contest.places) }

  prove revision.waivers.is_empty()
  rows = in_team_order(standings, contest)
  prove every at, row in rows { goes_by_rank(row, standings, contest) } by {
    row_goes_by_rank(at, standings, contest)
  }

  permutation_has_same_items(standings, rows)
  prove every row in standings { goes_by_rank(row, standings, contest) }
  if standings.count(row => row.place is :qualified) > contest.places {
    too_many_qualify_only_on_a_tie(standings, contest)
  }

  if standings.find_where(row => row.place is :entitled) is some(at) {
    entitled_only_when_full(standings, at, contest)
  }

  places_add_up(standings)
}

pub spec fn goes_by_rank(row: Standing, standings: [Standing], contest: Contest) -> Bool {
  is_placed_on_rank(row, standings, contest)
    and is_entitled_on_rank(row, contest)
    and row.is_provisional == is_provisional_on_rank(row, standings, contest)
    and not row.is_passed_over
}

pub spec fn is_placed_on_rank(row: Standing, standings: [Standing], contest: Contest) -> Bool {
  ahead = standings.count(rival => ranking.is_ahead(rival.score, row.score))
  row.rank == ahead + 1
    and (row.place is :qualified) == places.is_enough(ahead, row.score.solved, contest)
}

pub spec fn is_entitled_on_rank(row: Standing, contest: Contest) -> Bool {
  row.place is :qualified | :protected
    or (row.place is :entitled) == places.is_enough(
      ahead_when_corrected(row.team, contest),
      solved_in(corrected_merit(row.team, contest)),
      contest,
    )
}

pub spec fn is_provisional_on_rank(row: Standing, standings: [Standing], contest: Contest) -> Bool {
  now = row.score.merit()
  best = best_merit(row)
  ahead_at_best = standings.count(rival => rival.score.merit() > best)
  ahead_at_worst = standings.count(rival => best_merit(rival) > now) - Int(best > now)
  places.is_enough(ahead_at_best, solved_in(best), contest)
    != places.is_enough(ahead_at_worst, solved_in(now), contest)
}

// The former name of `is_provisional_on_rank`, which callers' own claims may use.
pub spec fn is_in_doubt_on_rank(row: Standing, standings: [Standing], contest: Contest) -> Bool {
  is_provisional_on_rank(row, standings, contest)
}

pub spec fn has_tie_across(standings: [Standing], line: Int) -> Bool {
  0 < line < standings.size and standings[line].score == standings[line - 1].score
}

// White space at a name's ends never makes a second institution.
pub proof fn a_stray_space_makes_no_institution(
  contest: Contest,
  revision: Revision,
  a: Team,
  b: Team,
) {
  require revise(contest) returns revision, contest.teams.has(a), contest.teams.has(b)
  claim if a.institution is some(x)
      and b.institution is some(y)
      and unicode.trim(x) == unicode.trim(y) {
    x == y
  }

  if a.institution is some(x) and b.institution is some(y) {
    spelling.institutions_have_one_spelling(contest, x, y)
  }
}
