// Writes a revision for people to read.
import rejudge {
  Case, ExtraPlaces, FalseAcceptance, Remedy, Revision, Seconds, Solve, Standing, Waiver,
}
import unicode
import ./columns

pub fn text(revision: Revision) -> Text {
  sections = [
    standings_section(revision.standings),
    remedies_section(revision.standings),
    cases_section(revision.cases),
    waivers_section(revision.waivers),
    extra_places_text(revision.extra_places) + ceiling_text(revision),
  ]
  sections.filter(each => not each.is_empty()).join("\n")
}

fn standings_section(standings: [Standing]) -> Text {
  var rows: List<List<Text>> = standings.map(row => [
    "{row.rank}",
    row.team,
    "{row.score.solved}",
    "{row.score.penalty}",
    "{row.score.last_solve}",
    place_text(row),
    "rank {row.original_rank}, {row.original_score.solved} solved, {row.original_score.penalty} min",
  ])
  var heading: List<Text> = ["Rank", "Team", "Solved", "Penalty", "Last", "Place", "Was"]
  var alignments: List<unicode.Align> = [:right, :left, :right, :right, :right]
  if standings.any(row => row.institution is not none) {
    after_team = 2
    heading.insert(after_team, "Institution")
    alignments.insert(after_team, :left)
    for at, row in standings { rows[at].insert(after_team, row.institution else "-") }
  }

  section("Standings", heading, rows, alignments)
}

fn place_text(standing: Standing) -> Text {
  place = match standing.place {
    :qualified => "qualified"
    :protected => "protected"
    :entitled => "entitled"
    :no_place => if standing.is_passed_over { "passed over" } else { "-" }
  }

  if standing.is_provisional { "{place} (provisional)" } else { place }
}

fn extra_places_text(extra: ExtraPlaces) -> Text {
  if extra.total() == 0 { return "Extra places: none\n" }
  reasons = [
    "{extra.for_invitations} to protect invitations",
    "{extra.for_remedies} for remedies",
    "{extra.for_ties} for ties",
  ]
  "Extra places: {extra.total()} ({reasons.join(", ")})\n"
}

fn ceiling_text(revision: Revision) -> Text {
  if revision.cases.is_empty() { return "" }
  "At most {revision.extra_places.at_most} after rulings\n"
}

fn remedies_section(standings: [Standing]) -> Text {
  var rows = List<List<Text>>()
  for standing in standings {
    for remedy in standing.remedies {
      reasons = reasons_for(remedy)
      if reasons.is_empty() { continue }
      rows.push([
        standing.team,
        remedy.problem,
        solve_text(remedy.original_solve),
        solve_text(remedy.solve),
        reasons.join("; "),
      ])
    }
  }

  section("Remedies", ["Team", "Problem", "Was", "Now", "Why"], rows)
}

// Each team has its own row, and teams that share a case have the same number.
fn cases_section(cases: [Case]) -> Text {
  var rows = List<List<Text>>()
  for at, open in cases {
    for team in open.teams {
      rows.push([
        "{at + 1}",
        team,
        open.problem,
        solve_text(open.acceptance.solve_if_upheld),
        solve_text(open.solve_if_revoked),
        acceptance_text(open.acceptance),
      ])
    }
  }

  heading: List<Text> = ["Case", "Team", "Problem", "If upheld", "If revoked", "Why"]
  section("Cases needing a ruling", heading, rows, [:right])
}

// Unlike the other sections, it's empty if it has no rows.
fn waivers_section(waivers: [Waiver]) -> Text {
  if waivers.is_empty() { return "" }
  rows: List<List<Text>> = waivers.map(each => [each.institution, "{each.limit}", "{each.places}"])
  heading: List<Text> = ["Institution", "Limit", "Places"]
  section("Institutions over their limit", heading, rows, [:left, :right, :right])
}

// It's empty if the rejudge made no difference to the team on this problem.
fn reasons_for(remedy: Remedy) -> List<Text> {
  var reasons = List<Text>()
  if remedy.false_acceptance is some(acceptance) {
    action = match acceptance.action {
      :uphold => "upheld"
      :revoke => "revoked"
      :refer => "needs a ruling"
    }

    source = if acceptance.is_by_ruling { " by ruling" } else { "" }
    reasons.push("{acceptance_text(acceptance)}: {action}{source}")
  }

  if remedy.wrongful_rejection is some(rejection) {
    retries = rejection.needless_retries.with_noun("retry", "retries")
    reasons.push("wrongly rejected at {clock(rejection.submitted_at)}, {retries} disregarded")
  }

  if reasons.is_empty() and remedy.solve != remedy.original_solve {
    reasons.push("an earlier verdict changed")
  }

  if remedy.solve is some(solve) and solve.refunded_minutes > 0 {
    reasons.push("{solve.refunded_minutes} min refunded")
  }

  if remedy.solve is some(solve) and solve.added_minutes > 0 {
    reasons.push("{solve.added_minutes} min added for a fix")
  }

  reasons
}

fn acceptance_text(acceptance: FalseAcceptance) -> Text {
  idle = if acceptance.idle_seconds > 0 {
    ", idle for {clock(acceptance.idle_seconds)}"
  } else {
    ""
  }

  "falsely accepted at {clock(acceptance.submitted_at)}, {acceptance.finding.text}{idle}"
}

fn solve_text(solve: Solve?) -> Text {
  if solve is some(solved) { "{solved.penalty} min" } else { "unsolved" }
}

fn clock(time: Seconds) -> Text {
  "{time / 3600}:{(time / 60 % 60).zero_pad(2)}:{(time % 60).zero_pad(2)}"
}

// Names only ever go in a table's cells, where control characters are made harmless.
fn section(
  title: Str,
  take heading: List<Text>,
  take rows: List<List<Text>>,
  alignments: [unicode.Align] = [],
) -> Text {
  if rows.is_empty() { return "{title}: none\n" }
  rows.insert(0, heading)
  "{title}\n{columns.text(rows, alignments)}"
}
