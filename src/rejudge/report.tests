import random
import ../generators
import ../helpers { at_minute, at_second, contest_of }
import ../contest
import ../history
import ../model
import ../viewer

// The lines of the table under `title`, without its heading, and with one space between words.
fn rows_under(title: Str, printed: Str) -> List<Text> {
  lines = printed.lines()
  start = lines.find(title) else return []
  table_lines = lines[start + 2..].split_where(line => line.is_empty())[0]
  table_lines.map(line => line.words().list().join(" "))
}

// The whole report

test "the report has the standings, and a remedy for each result that changed" {
  recompiled = history.Attempt { ..at_minute(5, :wrong), corrected: :compile_error }
  var records = contest_of(
    ["ants", "bees"],
    [
      ("ants", "A", recompiled),
      ("ants", "A", at_minute(40, :correct)),
      ("ants", "B", at_minute(50, :wrong)),
      ("bees", "A", at_minute(10, :wrongly_rejected)),
      ("bees", "A", at_minute(20, :wrong)),
    ],
  )
  records.teams[0].has_confirmed_invitation = true
  expect text(rejudge.revise(records)) == """
    Standings
    Rank  Team  Solved  Penalty  Last  Place      Was
       1  bees       1       10    10  qualified  rank 2, 0 solved, 0 min
       2  ants       1       40    40  protected  rank 1, 1 solved, 60 min

    Remedies
    Team  Problem  Was       Now     Why
    bees  A        unsolved  10 min  wrongly rejected at 0:10:00, 1 retry disregarded
    ants  A        60 min    40 min  an earlier verdict changed

    Cases needing a ruling: none

    Extra places: 1 (1 to protect invitations, 0 for remedies, 0 for ties)

    """
}

test "the report leaves out no place, mark, false acceptance, refund, fix, case or waiver" (
  seed: u64,
) {
  var rng = random.new(seed)
  revision = rejudge.revise(generators.random_contest(edit rng))
  printed = text(revision)

  standings = rows_under("Standings", printed)
  remedies = rows_under("Remedies", printed)
  has_institutions = revision.standings.any(row => row.institution is not none)
  expect standings.size == revision.standings.size
  for at, row in revision.standings {
    place: Text = if row.is_passed_over {
      "passed over"
    } else if row.place is :no_place {
      "-"
    } else {
      row.place.name
    }

    mark = if row.is_provisional { " (provisional)" } else { "" }
    score = "{row.score.solved} {row.score.penalty} {row.score.last_solve}"
    team = if has_institutions { "{row.team} {row.institution else "-"}" } else { row.team }
    expect standings[at].starts_with("{row.rank} {team} {score} {place}{mark} rank ")

    for own in row.remedies {
      line = remedies.first_where(each => each.starts_with("{row.team} {own.problem} ")) else ""
      expect line.contains("falsely accepted") == (own.false_acceptance is not none)
      expect line.contains("stopped work") == (own.false_acceptance?.finding == :stopped_work)
      expect line.contains("wrongly rejected") == (own.wrongful_rejection is not none)
      refunded = own.solve?.refunded_minutes else 0
      added = own.solve?.added_minutes else 0
      fix = "; {added} min added for a fix"
      expect line.ends_with(fix) == (added > 0)
      expect line.trim_suffix(fix).ends_with("; {refunded} min refunded") == (refunded > 0)
      expect not line.is_empty() or own.solve == own.original_solve
    }
  }

  var expected = List<Text>()
  for at, open in revision.cases {
    for team in open.teams {
      upheld = open.acceptance.solve_if_upheld.penalty
      revoked = open.solve_if_revoked.map(solve => "{solve.penalty} min") else "unsolved"
      expected.push("{at + 1} {team} {open.problem} {upheld} min {revoked}")
    }
  }

  cases = rows_under("Cases needing a ruling", printed)
  expect cases.map(line => "{line.cut_text(" falsely").0}") == expected
  expect rows_under("Institutions over their limit", printed)
    == revision.waivers.map(each => "{each.institution} {each.limit} {each.places}")
}

// Standings

test "the standings show the last solve, which breaks a tie" {
  records = contest_of(
    ["Ants", "Bees"],
    [
      ("Ants", "A", at_second(600, :correct)),
      ("Ants", "B", at_second(3000, :correct)),
      ("Bees", "A", at_second(1200, :correct)),
      ("Bees", "B", at_second(2400, :correct)),
    ],
  )
  expect text(rejudge.revise(records)).starts_with("""
    Standings
    Rank  Team  Solved  Penalty  Last  Place      Was
       1  Bees       2       60    40  qualified  rank 1, 2 solved, 60 min
       2  Ants       2       60    50  -          rank 2, 2 solved, 60 min

    """)
  expect text(rejudge.revise(contest_of(["Ants"], []))).contains("Ants       0        0     0  -")
}

test "the standings show institutions if any team has one" {
  var records = helpers.two_from_the_north()
  records.teams[3].institution = none
  expect text(rejudge.revise(records)).starts_with("""
    Standings
    Rank  Team  Institution  Solved  Penalty  Last  Place      Was
       1  Ants  North             1       10    10  qualified  rank 1, 1 solved, 10 min
       2  Bees  North             1       20    20  qualified  rank 2, 1 solved, 20 min
       3  Cats  South             1       30    30  -          rank 3, 1 solved, 30 min
       4  Dogs  -                 1       40    40  -          rank 4, 1 solved, 40 min

    """)
}

test "the standings say who was passed over" {
  printed = text(rejudge.revise(helpers.one_place_each()))
  expect printed == """
    Standings
    Rank  Team  Institution  Solved  Penalty  Last  Place        Was
       1  Ants  North             1       10    10  qualified    rank 1, 1 solved, 10 min
       2  Bees  North             1       20    20  passed over  rank 2, 1 solved, 20 min
       3  Cats  South             1       30    30  qualified    rank 3, 1 solved, 30 min
       4  Dogs  West              1       40    40  -            rank 4, 1 solved, 40 min

    Remedies: none

    Cases needing a ruling: none

    Extra places: none

    """
}

test "a team that's passed over is marked if a ruling could put it first in its institution" {
  var records = helpers.one_place_each()
  records.submissions.push(contest.Submission {
    ..records.submissions[1],
    id: 5,
    problem: "B",
    corrected: :rejected,
  })

  expect text(rejudge.revise(records))
    .contains("Bees  North             1       20    20  passed over (provisional)  rank")
}

test "the report shows an entitled team, and counts its place" {
  var records = helpers.overtaken_by_an_acceptance()
  printed = text(rejudge.revise(records))
  expect printed.contains(
    "   3  Cats       1       30    30  entitled   rank 2, 1 solved, 30 min\n"
  )
  expect printed.ends_with(
    "\nExtra places: 1 (0 to protect invitations, 1 for remedies, 0 for ties)\n"
  )

  records.teams[2].has_confirmed_invitation = true
  expect text(rejudge.revise(records))
    .ends_with("\nExtra places: 1 (1 to protect invitations, 0 for remedies, 0 for ties)\n")
}

// Remedies

test "the report says what a false acceptance did to a team, and what became of it" {
  var records = contest_of(
    ["ants"],
    [
      ("ants", "A", at_minute(10, :falsely_accepted)),
      ("ants", "B", at_minute(20, :falsely_accepted, told_minute: 20)),
      ("ants", "C", at_minute(30, :falsely_accepted)),
      ("ants", "C", at_minute(40, :wrong)),
    ],
  )
  records.policy.if_stopped_work = :uphold
  printed = text(rejudge.revise(records))
  expect printed.contains("falsely accepted at 0:10:00, stopped work, idle for 4:50:00: upheld\n")
  expect printed.contains("falsely accepted at 0:20:00, not misled: revoked\n")
  expect printed.contains("falsely accepted at 0:30:00, kept working: needs a ruling\n")
}

test "the report names the earliest acceptance after which the team stopped" {
  expect text(rejudge.revise(helpers.stopped_by_the_second_acceptance()))
    .contains("  290 min  falsely accepted at 4:10:00, stopped work, idle for 0:49:30: upheld\n")

  in_a_row = [at_second(600, :falsely_accepted), at_second(900, :falsely_accepted)]
  expect text(rejudge.revise(helpers.ants_against_bees(in_a_row)))
    .contains("  35 min  falsely accepted at 0:15:00, stopped work, idle for 4:44:30: upheld\n")

  both_stops = [
    at_second(600, :falsely_accepted, told_second: 1500),
    at_second(15_000, :falsely_accepted),
  ]
  expect text(rejudge.revise(helpers.ants_against_bees(both_stops)))
    .contains("  10 min  falsely accepted at 0:10:00, stopped work, idle for 1:04:00: upheld\n")
}

test "the report says after the other reasons how much time was refunded" {
  var records = helpers.overtaken_by_a_refund()
  why = "falsely accepted at 0:10:00, warned in time, idle for 1:00:00: revoked"
  expect text(rejudge.revise(records)).contains("  40 min  {why}; 60 min refunded\n")

  records.submissions[1].original = :rejected
  expect text(rejudge.revise(records))
    .contains("{why}; wrongly rejected at 1:20:00, 0 retries disregarded; 60 min refunded\n")
}

test "the report says how much time was really added for a fix" {
  var records = helpers.overtaken_during_a_fix()
  why = "falsely accepted at 1:00:00, stopped work, idle for 3:59:30: upheld"
  expect text(rejudge.revise(records)).contains("  60 min  90 min  {why}; 30 min added for a fix\n")

  records.policy.fix_minutes = 0
  expect text(rejudge.revise(records)).contains("  60 min  60 min  {why}\n")

  (second, ending) = each((17_400, ": upheld; 9 min added for a fix\n"), (17_950, ": upheld\n"))
  late = contest_of(["Ants"], [("Ants", "A", at_second(second, :falsely_accepted))])
  policy = helpers.overtaken_during_a_fix().policy
  expect text(rejudge.revise(contest.Contest { ..late, policy })).contains(ending)
}

test "the report gives the time for a fix after a refund" {
  var records = contest_of(
    ["Ants"],
    [
      ("Ants", "A", at_second(3600, :falsely_accepted, told_second: 5430)),
      ("Ants", "A", at_second(7200, :falsely_accepted)),
    ],
  )
  records.policy = contest.Policy {
    if_stopped_work: :uphold,
    fix_minutes: 15,
    fair_notice: 3600,
    refunds_idle_time: true,
  }

  why = "falsely accepted at 2:00:00, stopped work, idle for 3:29:30: upheld"
  expect text(rejudge.revise(records))
    .contains("  125 min  {why}; 30 min refunded; 15 min added for a fix\n")
}

// Cases and rulings

test "the report lists the open cases, and marks what a ruling settled" {
  var records = contest_of(
    ["ants", "bees"],
    [
      ("ants", "A", at_minute(10, :falsely_accepted)),
      ("bees", "A", at_minute(10, :falsely_accepted)),
      ("bees", "B", at_minute(20, :falsely_accepted)),
    ],
  )
  records.rulings.push(contest.Ruling { team: "bees", problem: "B", decision: :uphold })
  printed = text(rejudge.revise(records))
  expect printed.contains("idle for 4:40:00: upheld by ruling\n")
  expect printed.contains("- (provisional)")
    and printed.ends_with("Extra places: none\nAt most 1 after rulings\n")
  expect printed.contains("""
    Cases needing a ruling
    Case  Team  Problem  If upheld  If revoked  Why
       1  ants  A        10 min     unsolved    falsely accepted at 0:10:00, stopped work, idle for 4:50:00
       1  bees  A        10 min     unsolved    falsely accepted at 0:10:00, stopped work, idle for 4:50:00

    """)
}

test "an open case, the marks and the ceiling allow for the time for a fix" {
  var records = helpers.overtaken_during_a_fix()
  records.policy.if_stopped_work = :refer
  too_late = text(rejudge.revise(records))
  expect rows_under("Cases needing a ruling", too_late)[0].starts_with("1 Ants A 90 min unsolved ")
  expect too_late.contains(": needs a ruling\n") and not too_late.contains("provisional")
  expect too_late.ends_with("\nAt most 0 after rulings\n")

  records.policy.fix_minutes = 10
  in_time = text(rejudge.revise(records))
  expect rows_under("Cases needing a ruling", in_time)[0].starts_with("1 Ants A 70 min unsolved ")
  expect in_time.count("(provisional)") == 2 and in_time.ends_with("\nAt most 1 after rulings\n")
}

test "a ruling adds the time for a fix just when it upholds" {
  var records = helpers.overtaken_during_a_fix()
  records.policy = contest.Policy { fix_minutes: 10 }
  records.rulings = [contest.Ruling { team: "Ants", problem: "A", decision: :uphold }]
  upheld = text(rejudge.revise(records))
  expect rows_under("Standings", upheld).map(line => "{line.cut_text(" rank").0}")
    == ["1 Ants 1 70 70 qualified", "2 Bees 1 80 80 entitled"]
  expect upheld.contains(": upheld by ruling; 10 min added for a fix\n")

  records.rulings[0].decision = :revoke
  revoked = rows_under("Remedies", text(rejudge.revise(records)))[0]
  expect revoked.starts_with("Ants A 60 min unsolved ") and revoked.ends_with(": revoked by ruling")
}

// Waivers and extra places

test "the report lists the waivers between the cases and the extra places" {
  var records = helpers.one_place_each()
  records.submissions[0].original = :rejected
  for edit team in records.teams[1..3] { team.has_confirmed_invitation = true }
  expect text(rejudge.revise(records)).ends_with("""

    Cases needing a ruling: none

    Institutions over their limit
    Institution  Limit  Places
    North            1       2

    Extra places: 1 (1 to protect invitations, 0 for remedies, 0 for ties)

    """)
}

test "the report gives a ceiling just while a case is open" {
  var records = helpers.overtaken_by_an_acceptance()
  records.policy = helpers.policy
  expect text(rejudge.revise(records)).ends_with("\nExtra places: none\nAt most 1 after rulings\n")

  // The case is still open, though there's now room for everyone.
  expect text(rejudge.revise(contest.Contest { ..records, places: 3 }))
    .ends_with("\nExtra places: none\nAt most 0 after rulings\n")

  records.rulings = [contest.Ruling { team: "Ants", problem: "A", decision: :uphold }]
  expect text(rejudge.revise(records))
    .ends_with("\nExtra places: 1 (0 to protect invitations, 1 for remedies, 0 for ties)\n")

  records.rulings[0].decision = :revoke
  expect text(rejudge.revise(records)).ends_with("\nExtra places: none\n")
}

test "the report asks for just enough extra places to seat everyone" (seed: u64) {
  var rng = random.new(seed)
  records = generators.random_contest(edit rng)
  revision = rejudge.revise(records)
  seated = revision.standings.count(row => row.place is not :no_place)
  needed = max(seated - records.places, 0)
  for_ties = max(revision.standings.count(row => row.place is :qualified) - records.places, 0)
  for_remedies = min(revision.standings.count(row => row.place is :entitled), needed)
  invited = needed - for_ties - for_remedies
  expected: Text = if needed == 0 {
    "none"
  } else {
    "{needed} ({invited} to protect invitations, {for_remedies} for remedies, {for_ties} for ties)"
  }

  ceiling: Text = if revision.cases.is_empty() {
    ""
  } else {
    "At most {model.revision(records).extra_places.at_most} after rulings\n"
  }

  expect text(revision).ends_with("\nExtra places: {expected}\n{ceiling}")
}

// Names with control characters

test "a team's name can't forge a line of the report" {
  printed = text(rejudge.revise(contest_of(["ants\n1  bees"], [])))
  expect printed.contains("ants\u{FFFD}1  bees")
}

test "an institution's name can't forge a line of the report" {
  var records = helpers.solving_in_turn([("Ants", "North\nSouth")])
  records.places_per_institution = 0
  records.teams[0].has_confirmed_invitation = true
  expect text(rejudge.revise(records)).count("North\u{FFFD}South") == 2
}

// Right-to-left names

const falcons = "الصقور"
const cairo = "القاهرة"

fn with_an_arabic_name(institution: Str?) -> Text {
  log: List<(Str, Str, history.Attempt)> = [
    (falcons, "A", at_second(600, :wrong)),
    (falcons, "A", at_second(1200, :wrongly_rejected)),
    ("Bees", "A", at_second(4800, :correct)),
  ]
  var records = contest_of([falcons, "Bees"], log)
  records.teams[0].institution = institution
  text(rejudge.revise(records))
}

fn leftwards(name: Str) -> Text { name.char_list().reversed().map(c => "{c}").join("") }

test "a right-to-left name leaves its row's cells under their headings" {
  base = each(viewer.Base.all)
  lines = with_an_arabic_name(none).lines().map(line => viewer.shown(line, base))
  expect lines[2]
    == "   1  {leftwards(falcons)}       1       40    20  qualified  rank 2, 0 solved, 0 min"
  expect lines[7].starts_with("{leftwards(falcons)}  A        unsolved  40 min  wrongly rejected")

  expect viewer.shown(with_an_arabic_name(cairo).lines()[2], base).starts_with(
    "   1  {leftwards(falcons)}  {leftwards(cairo)}           1       40    20  qualified"
  )
}

test "a right-to-left name changes nothing that's visible, and no other row" {
  printed = with_an_arabic_name(none)
  expect not printed.lines()[3].contains(viewer.mark)
  expect printed.replace(viewer.mark, "") == """
    Standings
    Rank  Team    Solved  Penalty  Last  Place      Was
       1  {falcons}       1       40    20  qualified  rank 2, 0 solved, 0 min
       2  Bees         1       80    80  -          rank 1, 1 solved, 80 min

    Remedies
    Team    Problem  Was       Now     Why
    {falcons}  A        unsolved  40 min  wrongly rejected at 0:20:00, 0 retries disregarded

    Cases needing a ruling: none

    Extra places: none

    """
}

// What names are drawn from. Each character is one column wide.
table Piece    | text: Str          | is_right_to_left: Bool {
  latin        | "x"                | false
  digit        | "7"                | false
  space        | " "                | false
  gap          | "  "               | false
  sign         | "!"                | false
  hebrew       | "\u{5d0}"          | true
  arabic       | "\u{635}\u{642}"   | true
  arabic_digit | "\u{663}"          | true
  arabic_forms | "\u{fb50}\u{fefb}" | true
  nko          | "\u{7ca}"          | true
  phoenician   | "\u{10900}"        | true
  adlam        | "\u{1e900}"        | true
}

type Name = List<Piece> where 1 <= it.size <= 4

// The team and its institution have a row in each table that can show them.
fn with_every_table(team: Str, institution: Str, problem: Str) -> Text {
  log: List<(Str, Str, history.Attempt)> = [
    (team, problem, at_second(600, :falsely_accepted)),
    ("Bees", "A", at_second(4800, :wrongly_rejected)),
  ]
  var records = contest_of([team, "Bees"], log)
  records.teams[0] = contest.Team { name: team, has_confirmed_invitation: true, institution }
  records.problems.push(problem)
  records.places_per_institution = 0
  text(rejudge.revise(records))
}

test "whatever the names, a viewer moves nothing outside them" (
  team: Name,
  institution: Name,
  problem: Name,
) {
  names = [team, institution, problem].map(name => name.map(piece => piece.text).join(""))
  printed = with_every_table(names[0], names[1], names[2]).lines()

  // This has a @ for each character of a right-to-left name, and a # for each of any other name.
  masks = [team, institution, problem].map(name => {
    sign = if name.any(piece => piece.is_right_to_left) { "@" } else { "#" }
    sign.repeat(name.sum(piece => piece.text.char_count()))
  })

  masked = with_every_table(masks[0], masks[1], masks[2]).lines()

  base = each(viewer.Base.all)
  expect printed.size == masked.size
  for row, line in printed {
    expect masked[row].contains("@") or not line.contains(viewer.mark)
    visible = line.replace(viewer.mark, "").char_list()
    order = viewer.order(line, base)
    expect visible.size == masked[row].size
    for at, c in masked[row].char_list() {
      expect c is '@' | '#' or order[at] == at and visible[at] == c
    }
  }
}
