// A slow, plain model of the rules in README.md, which works straight from the judges' log and
// calls none of the library. It also makes the random contests that the two are compared on.
import random
import ./contest { Action, Contest, Policy, Submission, Team, Verdict }

// Random contests keep their times on a coarse grid, so that events often coincide.
const tick = 45

pub fn random_contest(edit rng: random.Rng) -> Contest {
  teams: List<Text> = ["ants", "bees", "cats", "dogs"]
  problems: List<Text> = ["A", "B"]
  var submissions = List<Submission>()
  for id in 0..rng.below(16) {
    submitted_at = tick * rng.below(8)
    announced_at = submitted_at + tick * rng.below(3)
    submissions.push(Submission {
      id,
      team: teams[rng.below(3)],
      problem: problems[rng.below(2)],
      submitted_at,
      original: [Verdict.accepted, :accepted, :rejected, :compile_error][rng.below(4)],
      corrected: [Verdict.accepted, :rejected, :rejected, :compile_error][rng.below(4)],
      announced_at,
      correction_announced_at: if rng.below(3) == 0 {
        none
      } else {
        announced_at + tick * rng.below(5)
      },
    })
  }

  // The last team has the same history as the first.
  twins = submissions.filter(each => each.team == "ants")
  submissions.append(twins.map(each => Submission { ..each, id: each.id + 100, team: "dogs" }))
  rng.shuffle(edit submissions)

  Contest {
    duration: 8 * tick,
    places: rng.below(5),
    problems,
    teams: teams.map(name => Team { name, has_confirmed_invitation: rng.below(3) == 0 }),
    submissions,
    policy: Policy {
      penalty_minutes: u16(rng.below(3)),
      fair_notice: if rng.below(3) == 0 { none } else { tick * rng.below(5) },
      if_stopped_work: Action.all[rng.below(3)],
      if_kept_working: Action.all[rng.below(3)],
      refunds_idle_time: rng.below(2) == 0,
      min_solved: rng.below(3),
    },
  }
}

// `solve` has the minute and the penalty.
pub data Outcome { solve: (Int, Int)?, finding: Text?, idle: Int, is_referred: Bool }

// `ruling` is what the judges say if the case is referred to them, or `refer` if nothing yet.
pub fn outcome(records: Contest, team: Str, problem: Str, ruling: Action) -> Outcome {
  own = records.submissions.filter(each => each.team == team and each.problem == problem)
  var log = List<Submission>(), correct: Submission? = none
  for each in own.sorted_by(one => (one.submitted_at, one.id)) {
    log.push(each)
    if each.corrected is :accepted {
      correct = each
      break
    }
  }

  accepted = log.filter(each => each.original is :accepted and each.corrected is not :accepted)
  believed = accepted.filter(each => {
    each.announced_at < belief_end(records, each)
      and not (correct is some(good) and good.submitted_at <= each.announced_at)
  })

  stops = believed.filter(each => {
    not log.any(other => each.announced_at < other.submitted_at < belief_end(records, each))
  })

  unwarned = believed.filter(each => {
    told = belief_end(records, each)
    told == records.duration or records.duration - told < (records.policy.fair_notice else 9999)
  })

  var finding: Text? = none, action = Action.revoke
  if unwarned.any(each => stops.has(each)) {
    finding = "stopped_work"
    action = records.policy.if_stopped_work
  } else if unwarned.size > 0 {
    finding = "kept_working"
    action = records.policy.if_kept_working
  } else if accepted.size > 0 {
    finding = if believed.size > 0 { "warned_in_time" } else { "not_misled" }
  }

  if action is :refer { action = ruling }
  var solve: (Int, Int)? = none
  if (if action is :uphold { unwarned.first() } else { correct }) is some(credited) {
    var time: Int = credited.submitted_at, rejections = 0
    if records.policy.refunds_idle_time { time -= idle_before(records, stops, time) }
    for each in log {
      if each.id == credited.id { break }
      if each.corrected is :rejected { rejections += 1 }
    }

    solve = (time / 60, time / 60 + rejections * records.policy.penalty_minutes)
  }

  idle = idle_before(records, stops, records.duration)
  Outcome { solve, finding, idle, is_referred: action is :refer }
}

fn belief_end(records: Contest, acceptance: Submission) -> Int {
  min(acceptance.correction_announced_at else records.duration, records.duration)
}

fn idle_before(records: Contest, stops: [Submission], time: Int) -> Int {
  var idle = 0
  for now in 0..time by tick {
    if stops.any(stop => stop.announced_at <= now < belief_end(records, stop)) { idle += tick }
  }

  idle
}

// The lowest key wins.
fn ranking_key(records: Contest, team: Str, ruling: Action) -> (Int, Int, Int) {
  var solved = 0, penalty = 0, last = 0
  for problem in records.problems {
    (minute, cost) = outcome(records, team, problem, ruling).solve else continue
    solved += 1
    penalty += cost
    last = max(last, minute)
  }

  (-solved, penalty, last)
}

// Returns a team's rank, and the name of its place.
pub fn standing(records: Contest, team: Team, ruling: Action) -> (Int, Text) {
  key = ranking_key(records, team.name, ruling)
  rank = 1 + records.teams.count(rival => ranking_key(records, rival.name, ruling) < key)
  if rank <= records.places and -key.0 >= records.policy.min_solved { return (rank, "qualified") }
  (rank, if team.has_confirmed_invitation { "protected" } else { "no_place" })
}
