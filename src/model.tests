// A slow, plain model of the rules in README.md, which works straight from the judges' log and
// uses only the library's types. It only suits the contests from generators.tests, as `idle_before`
// explains.
import ./contest { Action, Contest, Decision, Seconds, Submission, Verdict }
import ./generators { tick }
import ./places { ExtraPlaces, Place, Waiver }
import ./ranking { Score }
import ../rejudge { Revision, Standing }
import ./reliance { Finding }
import ./remedy { FalseAcceptance, Remedy, Solve, WrongfulRejection }
import ./rulings { Case }

pub fn revision(records: Contest) -> Revision {
  scores = records.teams.map(team => scores_of(records, team.name))
  var standings = List<Standing>()
  for wanted in 1..=records.teams.size {
    for at in 0..records.teams.size {
      if rank(scores[at].now, scores.map(each => each.now)) == wanted {
        standings.push(standing(records, at, scores))
      }
    }
  }

  // Seat the teams one at a time, and ask for a place whenever none is left.
  var left: Int = records.places
  var extra_places = ExtraPlaces { for_ties: 0, for_invitations: 0, for_remedies: 0, at_most: 0 }
  for place in [Place.qualified, :protected, :entitled] {
    for _ in standings.filter(row => row.place == place) {
      if left > 0 {
        left -= 1
      } else if place is :qualified {
        extra_places.for_ties += 1
      } else if place is :protected {
        extra_places.for_invitations += 1
      } else {
        extra_places.for_remedies += 1
      }
    }
  }

  extra_places.at_most =
    extra_places.for_ties + extra_places.for_invitations + extra_places.for_remedies
  for _ in standings.filter(row => row.is_provisional and row.place is :no_place) {
    if left > 0 { left -= 1 } else { extra_places.at_most += 1 }
  }

  Revision { standings, cases: cases(records), waivers: waivers(records, standings), extra_places }
}

fn waivers(records: Contest, standings: [Standing]) -> List<Waiver> {
  var found = List<Waiver>()
  for team in records.teams {
    institution = team.institution else continue
    limit = limit_of(records, institution) else continue
    places = standings.count(row => row.institution == institution and row.place is not :no_place)
    if places > limit { found.push_unique(Waiver { institution, limit, places }) }
  }

  found
}

// `best` is the team's score if all of its open cases are upheld.
data Scores { original: Score, corrected: Score, now: Score, best: Score }

fn scores_of(records: Contest, team: Str) -> Scores {
  nothing = Score { solved: 0, penalty: 0, last_solve: 0 }
  var scores = Scores { original: nothing, corrected: nothing, now: nothing, best: nothing }
  for own in remedies(records, team) {
    add(edit scores.original, own.original_solve)
    log = submitted(records, team, own.problem)
    correct = log.first_where(each => each.corrected is :accepted)
    add(edit scores.corrected, correct.map(each => solve_by(records, each, log, [])))
    add(edit scores.now, own.solve)
    is_open = own.false_acceptance?.action == :refer
    add(edit scores.best, if is_open { own.false_acceptance?.solve_if_upheld } else { own.solve })
  }

  scores
}

fn add(edit score: Score, solve: Solve?) {
  solved = solve else return
  score.solved += 1
  score.penalty += solved.penalty
  score.last_solve = max(score.last_solve, solved.minute)
}

fn rank(score: Score, rivals: [Score]) -> Int {
  1 + rivals.count(rival => ranking_key(rival) < ranking_key(score))
}

// The lowest key wins.
fn ranking_key(score: Score) -> (Int, Int, Int) { (-score.solved, score.penalty, score.last_solve) }

pub fn limit_of(records: Contest, institution: Text?) -> Int? {
  name = institution else return none
  for entry in records.institution_limits {
    if entry.institution == name { return entry.places }
  }

  records.places_per_institution
}

// `rivals` has the scores of all the teams but the one at `at`, in order.
fn qualifies(records: Contest, at: Int, score: Score, rivals: [Score]) -> Bool {
  conditions(records, at, score, rivals) == (true, true, true)
}

// Whether it has solved enough, is within the places, and is within its institution's limit.
fn conditions(records: Contest, at: Int, score: Score, rivals: [Score]) -> (Bool, Bool, Bool) {
  var counted = List<Text?>()
  for other, team in records.teams[..at] + records.teams[at + 1..] {
    if ranking_key(rivals[other]) < ranking_key(score)
        and not is_full(records, team.institution, counted) {
      counted.push(team.institution)
    }
  }

  (
    score.solved >= records.policy.min_solved,
    counted.size < records.places,
    not is_full(records, records.teams[at].institution, counted),
  )
}

fn is_full(records: Contest, institution: Text?, counted: [Text?]) -> Bool {
  limit_of(records, institution) == counted.count(each => each == institution)
}

fn standing(records: Contest, at: Int, scores: [Scores]) -> Standing {
  team = records.teams[at]
  own = scores[at]
  rivals = scores[..at] + scores[at + 1..]
  rivals_now = rivals.map(each => each.now)
  rivals_corrected = rivals.map(each => each.corrected)
  Standing {
    team: team.name,
    institution: team.institution,
    rank: rank(own.now, rivals_now),
    score: own.now,
    original_rank: rank(own.original, rivals.map(each => each.original)),
    original_score: own.original,
    corrected_rank: rank(own.corrected, rivals_corrected),
    place: if qualifies(records, at, own.now, rivals_now) {
      :qualified
    } else if team.has_confirmed_invitation {
      :protected
    } else if qualifies(records, at, own.corrected, rivals_corrected) {
      :entitled
    } else {
      :no_place
    },
    is_passed_over: conditions(records, at, own.now, rivals_now) == (true, true, false)
      and not team.has_confirmed_invitation
      and not qualifies(records, at, own.corrected, rivals_corrected),
    is_provisional: qualifies(records, at, own.best, rivals_now)
      and not qualifies(records, at, own.now, rivals.map(each => each.best)),
    remedies: remedies(records, team.name),
  }
}

fn cases(records: Contest) -> List<Case> {
  var found = List<Case>()
  for team in records.teams {
    for own in remedies(records, team.name) {
      acceptance = own.false_acceptance else continue
      if acceptance.action is not :refer { continue }
      teams = records.teams
        .map(each => each.name)
        .filter(other => have_same_history(records, team.name, other, own.problem))
      if teams[0] == team.name {
        found.push(Case { problem: own.problem, teams, acceptance, solve_if_revoked: own.solve })
      }
    }
  }

  found
}

fn submitted(records: Contest, team: Str, problem: Str) -> List<Submission> {
  own = records.submissions.filter(each => each.team == team and each.problem == problem)
  own.sorted_by(each => (each.submitted_at, each.id))
}

fn until_correct(log: [Submission]) -> List<Submission> {
  var counted = List<Submission>()
  for each in log {
    counted.push(each)
    if each.corrected is :accepted { break }
  }

  counted
}

// Those that came before the team's first truly correct submission.
pub fn false_acceptance_times(records: Contest, team: Str, problem: Str) -> List<Seconds> {
  falsely_accepted(until_correct(submitted(records, team, problem))).map(each => each.submitted_at)
}

fn have_same_history(records: Contest, team: Str, other: Str, problem: Str) -> Bool {
  until_correct(submitted(records, team, problem)).map(each => as_seen(records, each))
    == until_correct(submitted(records, other, problem)).map(each => as_seen(records, each))
}

fn as_seen(records: Contest, each: Submission) -> (Int, Verdict, Verdict, Int, Int?) {
  told: Int? = if each.original == each.corrected { none } else { belief_end(records, each) }
  (each.submitted_at, each.original, each.corrected, min(each.announced_at, records.duration), told)
}

fn remedies(records: Contest, team: Str) -> List<Remedy> {
  tried = records.problems.filter(problem => submitted(records, team, problem).size > 0)
  tried.map(problem => remedy_on(records, team, problem))
}

fn remedy_on(records: Contest, team: Str, problem: Str) -> Remedy {
  whole_log = submitted(records, team, problem)
  log = until_correct(whole_log)
  correct = log.first_where(each => each.corrected is :accepted)
  acceptance = false_acceptance(records, log, decision_for(records, team, problem))
  Remedy {
    problem,
    original_solve: original_solve(records, whole_log),
    solve: if acceptance?.action == :uphold {
      acceptance?.solve_if_upheld
    } else {
      correct.map(each => solve_by(records, each, log, stops_in(records, log)))
    },
    wrongful_rejection: wrongful_rejection(correct, whole_log.size - log.size),
    false_acceptance: acceptance,
  }
}

fn decision_for(records: Contest, team: Str, problem: Str) -> Decision? {
  ruling = records.rulings.first_where(each => {
    each.problem == problem and have_same_history(records, team, each.team, problem)
  })

  ruling?.decision
}

fn original_solve(records: Contest, whole_log: [Submission]) -> Solve? {
  as_first_judged = whole_log.map(each => Submission { ..each, corrected: each.original })
  first_accepted = as_first_judged.first_where(each => each.corrected is :accepted)
  first_accepted.map(each => solve_by(records, each, as_first_judged, []))
}

fn wrongful_rejection(correct: Submission?, needless_retries: Size) -> WrongfulRejection? {
  good = try correct
  if good.original is :accepted { return none }
  WrongfulRejection { submitted_at: good.submitted_at, needless_retries }
}

// Here and below, `log` ends at the team's first truly correct submission.
fn false_acceptance(records: Contest, log: [Submission], decision: Decision?) -> FalseAcceptance? {
  believed = believed_in(records, log)
  stops = stops_in(records, log)
  unwarned = believed.filter(each => not had_fair_notice(records, each))

  var finding = Finding.not_misled, action = Action.revoke
  if unwarned.any(each => stops.has(each)) {
    finding = :stopped_work
    action = records.policy.if_stopped_work
  } else if unwarned.size > 0 {
    finding = :kept_working
    action = records.policy.if_kept_working
  } else if believed.size > 0 {
    finding = :warned_in_time
  }

  if decision is some(made) {
    action = if made is :uphold { :uphold } else { :revoke }
  }

  // An acceptance that the team kept working on only counts in its own right.
  could_count = unwarned.filter(each => {
    finding is :kept_working or stops.has(each) or records.policy.if_kept_working is :uphold
  })

  (could_count + believed + falsely_accepted(log)).first().map(at_issue => FalseAcceptance {
    submitted_at: at_issue.submitted_at,
    finding,
    idle_seconds: idle_before(records, stops, records.duration),
    action,
    is_by_ruling: decision is not none,
    solve_if_upheld: solve_after_fix(records, at_issue, log, stops),
  })
}

fn falsely_accepted(log: [Submission]) -> List<Submission> {
  log.filter(each => each.original is :accepted and each.corrected is not :accepted)
}

fn believed_in(records: Contest, log: [Submission]) -> List<Submission> {
  correct = log.first_where(each => each.corrected is :accepted)
  falsely_accepted(log).filter(each => {
    each.announced_at < belief_end(records, each)
      and not (correct is some(good) and good.submitted_at <= each.announced_at)
  })
}

fn stops_in(records: Contest, log: [Submission]) -> List<Submission> {
  believed_in(records, log).filter(each => {
    not log.any(other => each.announced_at < other.submitted_at < belief_end(records, each))
  })
}

fn had_fair_notice(records: Contest, acceptance: Submission) -> Bool {
  needed = records.policy.fair_notice else return false
  told = belief_end(records, acceptance)
  told < records.duration and records.duration - told >= needed
}

fn solve_by(
  records: Contest,
  credited: Submission,
  log: [Submission],
  stops: [Submission],
) -> Solve {
  var time: Int = credited.submitted_at, rejections = 0
  if records.policy.refunds_idle_time { time -= idle_before(records, stops, time) }
  for each in log {
    if each.id == credited.id { break }
    if each.corrected is :rejected { rejections += 1 }
  }

  Solve {
    minute: time / 60,
    penalty: time / 60 + rejections * records.policy.penalty_minutes,
    refunded_minutes: credited.submitted_at / 60 - time / 60,
  }
}

// The team works on its fix a minute at a time, for as long as the next minute would come.
fn solve_after_fix(
  records: Contest,
  upheld: Submission,
  log: [Submission],
  stops: [Submission],
) -> Solve {
  correct = log.filter(each => each.corrected is :accepted)
  var solve = solve_by(records, upheld, log, stops)
  for _ in 0..records.policy.fix_minutes {
    next = (solve.minute + 1) * 60
    if next >= records.duration or correct.any(each => each.submitted_at < next) { break }
    solve.minute += 1
    solve.penalty += 1
    solve.added_minutes += 1
  }

  choices = [solve] + correct.map(each => solve_by(records, each, log, stops))
  choices.sorted_by(each => (each.penalty, each.minute))[0]
}

fn belief_end(records: Contest, acceptance: Submission) -> Int {
  min(acceptance.correction_announced_at else records.duration, records.duration)
}

// This only looks at one second in each tick, so it's only right if every time is on the
// generators' grid.
fn idle_before(records: Contest, stops: [Submission], time: Int) -> Int {
  require time % tick == 0
  require stops.all(stop => stop.announced_at % tick == 0 and belief_end(records, stop) % tick == 0)

  var idle = 0
  for now in 0..time by tick {
    if stops.any(stop => stop.announced_at <= now < belief_end(records, stop)) { idle += tick }
  }

  idle
}
