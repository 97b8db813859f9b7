// Makes random contests, and tests that they reach the situations that matter.
import random
import ./contest {
  Action, Contest, Decision, InstitutionLimit, Policy, Ruling, Submission, Team, Verdict,
}
import ./helpers { ruling_on }
import ../rejudge { Revision, revise }

// Random contests keep their times on a coarse grid, so that events often coincide. The model
// relies on that to count idle time.
pub const tick = 45

pub fn random_contest(edit rng: random.Rng) -> Contest {
  teams: List<Text> = ["ants", "bees", "cats", "dogs", "eels"]
  problems: List<Text> = ["A", "B"]
  var submissions = List<Submission>()
  for id in 0..rng.below(16) {
    submitted_at = tick * rng.below(8)
    announced_at = submitted_at + tick * rng.below(3)
    submissions.push(Submission {
      id,
      team: teams[rng.below(3)],
      problem: problems[rng.below(2)],
      submitted_at,
      original: [Verdict.accepted, :accepted, :rejected, :compile_error][rng.below(4)],
      corrected: [Verdict.accepted, :rejected, :rejected, :compile_error][rng.below(4)],
      announced_at,
      correction_announced_at: if rng.below(3) == 0 {
        none
      } else {
        announced_at + tick * rng.below(5)
      },
    })
  }

  // Dogs have the same history as ants. Eels have nearly the same as bees, so the two may share a
  // case on just one problem, or differ only in their retries.
  twins = submissions.filter(each => each.team == "ants")
  submissions.append(twins.map(each => Submission { ..each, id: each.id + 100, team: "dogs" }))
  for each in submissions.filter(one => one.team == "bees") {
    var near = Submission { ..each, id: each.id + 200, team: "eels" }
    match rng.below(12) {
      0 => continue
      1 => near.submitted_at = tick * rng.below(each.submitted_at / tick + 1)
      2 => near.original = Verdict.all[rng.below(3)]
      3 => near.announced_at = each.submitted_at
      4 => near.correction_announced_at = none
      else => {}
    }

    submissions.push(near)
    if near.corrected is :accepted and rng.below(2) == 0 {
      submissions.push(Submission { ..near, id: near.id + 100, corrected: :rejected })
    }
  }

  rng.shuffle(edit submissions)

  var records = Contest {
    duration: 8 * tick,
    places: rng.below(5),
    problems,
    teams: teams.map(name => Team { name, has_confirmed_invitation: rng.below(3) == 0 }),
    submissions,
    policy: Policy {
      penalty_minutes: u16(rng.below(3)),
      fair_notice: if rng.below(3) == 0 { none } else { tick * rng.below(5) },
      if_stopped_work: Action.all[rng.below(3)],
      if_kept_working: Action.all[rng.below(3)],
      refunds_idle_time: rng.below(2) == 0,
      fix_minutes: u16(rng.below(5)),
      min_solved: rng.below(3),
    },
  }

  if rng.below(4) > 0 { add_institutions(edit records, edit rng) }
  records
}

// More teams with simpler histories and many ties, so that limits decide more of the places.
pub fn crowded_contest(edit rng: random.Rng) -> Contest {
  var teams = List<Team>(), submissions = List<Submission>()
  for at in 0..4 + rng.below(8) {
    teams.push(Team { name: "team {at}", has_confirmed_invitation: rng.below(6) == 0 })
    submitted_at = tick * rng.below(12)
    submissions.push(Submission {
      id: at,
      team: teams[at].name,
      problem: "A",
      submitted_at,
      original: if rng.below(6) == 0 { :rejected } else { :accepted },
      corrected: if rng.below(3) == 0 { :rejected } else { :accepted },
      announced_at: submitted_at,
    })
  }

  var records = Contest {
    duration: 12 * tick,
    places: rng.below(8),
    problems: ["A"],
    teams,
    submissions,
    policy: Policy {
      if_stopped_work: Action.all[rng.below(3)],
      fix_minutes: u16(rng.below(3)),
      min_solved: rng.below(2),
    },
  }

  add_institutions(edit records, edit rng)
  records
}

fn add_institutions(edit records: Contest, edit rng: random.Rng) {
  names: List<Text> = ["North", "North", "South", "West"]
  for edit team in records.teams { team.institution = names.get(rng.below(5)) }
  if rng.below(3) > 0 { records.places_per_institution = rng.below(4) }
  for institution in names[1..] {
    if rng.below(4) == 0 and records.teams.any(team => team.institution == institution) {
      records.institution_limits.push(InstitutionLimit { institution, places: rng.below(4) })
    }
  }

  rng.shuffle(edit records.institution_limits)
}

pub fn for_random_contests(seed: u64, check: fn(Contest, edit random.Rng)) {
  var rng = random.new(seed)
  for _ in 0..10 {
    records = random_contest(edit rng)
    check(records, edit rng)
  }
}

pub fn for_random_and_crowded_contests(seed: u64, check: fn(Contest, edit random.Rng)) {
  for_random_contests(seed, check)
  var rng = random.new(seed)
  for _ in 0..5 {
    records = crowded_contest(edit rng)
    check(records, edit rng)
  }
}

// Each case is upheld, revoked or left open by itself, in the name of any team that shares it.
pub fn with_some_rulings(records: Contest, edit rng: random.Rng) -> Contest {
  var ruled = copy records
  for open in revise(records).cases {
    decision = Decision.all.get(rng.below(3)) else continue
    team = open.teams[rng.below(open.teams.size)]
    ruled.rulings.push(Ruling { ..ruling_on(open, decision), team })
  }

  ruled
}

test "the random contests reach the situations that the model is there for" {
  var rng = random.new(1), revisions = List<Revision>(), has_uneven_case = false
  for _ in 0..2000 {
    records = random_contest(edit rng)
    for open in revise(records).cases {
      sent = records.submissions.filter(each => each.problem == open.problem)
      counts = open.teams.map(team => sent.count(each => each.team == team))
      if counts.min() != counts.max() { has_uneven_case = true }
    }

    revisions.push(revise(with_some_rulings(records, edit rng)))
  }

  // Two teams share a case though they made different numbers of retries on its problem.
  expect has_uneven_case

  expect revisions.any(each => each.extra_places.for_ties * each.extra_places.for_invitations > 0)
  expect revisions.any(each => each.extra_places.for_remedies > 0)
  expect revisions.any(each => each.standings.any(row => row.is_provisional))

  // Rulings go both ways in one contest, while another case is still open.
  expect revisions.any(each => {
    remedies = each.standings.flat_map(row => row.remedies)
    ruled = remedies.filter_map(own => own.false_acceptance).filter(found => found.is_by_ruling)
    each.cases.size > 0
      and ruled.any(found => found.action is :uphold)
      and ruled.any(found => found.action is :revoke)
  })
}

test "the crowded contests reach the situations that limits bring" {
  var rng = random.new(1), revisions = List<Revision>()
  for _ in 0..2000 { revisions.push(revise(crowded_contest(edit rng))) }

  expect revisions.any(each => each.waivers.size > 1)
  expect revisions.any(each => each.standings.any(row => row.is_passed_over and row.is_provisional))
  expect revisions.any(each => {
    0 < each.extra_places.for_remedies < each.standings.count(row => row.place is :entitled)
  })

  // Only a tie has taken an institution over its limit.
  expect revisions.any(each => {
    each.waivers.size > 0 and each.standings.all(row => row.place is :qualified | :no_place)
  })
}

test "the random contests reach each way in which a fix can end" {
  var rng = random.new(1), endings = Set<Text>()
  for _ in 0..2000 {
    records = random_contest(edit rng)
    for own in revise(records).standings.flat_map(row => row.remedies) {
      found = own.false_acceptance else continue
      if found.action is not :refer { continue }
      upheld = found.solve_if_upheld
      endings.add(
        if upheld.minute + upheld.refunded_minutes - upheld.added_minutes
            != found.submitted_at / 60 {
          "a refunded solve is better"
        } else if upheld.added_minutes == records.policy.fix_minutes {
          "in full"
        } else if own.solve is none {
          "the contest ends"
        } else {
          "a correct program is sent"
        }
      )
    }
  }

  expect endings.size == 4
}
