// These tests run the real main on a simulated machine.
import random
import rejudge { Contest, Revision }
import server/scenarios { CommandResult, run_command, start_command }
import ../generators
import ../helpers { at_minute, at_second, contest_of, summary }
import ../model

const readme: [u8] = embed "../../README.md"
const regional: [u8] = embed "../../examples/regional.json"
const regional_ruled: [u8] = embed "../../examples/regional-ruled.json"

fn small_contest() -> Contest {
  contest_of(
    ["ants", "bees"],
    [
      ("ants", "A", at_minute(40, :correct)),
      ("bees", "A", at_minute(10, :wrongly_rejected)),
      ("bees", "A", at_minute(20, :wrong)),
    ],
  )
}

pub fn with_tool(scene: fn()) {
  scenarios.run(main, autostart: false, files: [("in", json.encode(small_contest()))], scene)
}

// The command exits with 1 and prints no results, and its reason has each of `parts`.
pub fn expect_refusal(input: Str, parts: [Str]) {
  printed = run_command("", input: input)
  expect printed.exit_code == 1 and printed.stdout == ""
  for wanted in parts { expect printed.stderr.contains(wanted) }
}

// The revision that the command prints for these records.
fn revision_of(input: Str) -> Revision {
  printed = run_command("--json", input: input)
  expect printed.stderr == ""
  json.decode<Revision>(printed.stdout)
}

// The report

test "it prints a report on a file or on standard input" with scenarios {
  expected = CommandResult { stdout: report.text(rejudge.revise(small_contest())) }
  with_tool(() => {
    expect run_command("in") == expected
    expect run_command("", input: json.encode(small_contest())) == expected
  })
}

test "the example prints what README.md shows, and its ruling settles the case" with scenarios {
  input = regional.utf8_lossy()
  ruling =
    `"rulings": [{"team": "Bees", "problem": "B", "submitted_at": 4800, "decision": "uphold"}]`
  with_tool(() => {
    expect readme.contains("```json\n{input}```")
    expect readme.contains("```text\n{run_command("", input: input).stdout}```")
    expect readme.contains(ruling)

    ruled = regional_ruled.utf8_lossy()
    expect ruled == input.replace(`"policy"`, "{ruling},\n  \"policy\"")
    settled = run_command("", input: ruled).stdout
    expect readme.contains("```text\n{settled}```")
    expect settled.contains("2  Bees       2      105    80  qualified  rank 1")
    expect settled.contains("3  Ants       2      120   100  protected  rank 2")
    expect settled.contains("Cases needing a ruling: none")
  })
}

// JSON output

test "--json prints the whole revision" with scenarios {
  with_tool(() => {
    printed = run_command("in --json").stdout
    expect json.decode<Revision>(printed) == rejudge.revise(small_contest())
  })
}

test "--json has each row's institution, who was passed over, and the waivers" with scenarios {
  var records = helpers.one_place_each()
  records.teams[3].institution = none
  records.teams[2].has_confirmed_invitation = true
  records.institution_limits = [helpers.limit_on("South", 0)]
  with_tool(() => {
    printed = run_command("--json", input: json.encode(records)).stdout
    expect printed.contains(`{"team":"Bees","institution":"North","rank":2,`)
    expect printed.contains(`{"team":"Dogs","rank":4,`)
    expect printed.contains(`"corrected_rank":2,"place":"no_place","is_passed_over":true,`)
    expect printed.contains(`"corrected_rank":3,"place":"protected","is_passed_over":false,`)
    expect printed.contains(`"waivers":[{"institution":"South","limit":0,"places":1}]`)
    expect run_command("in --json").stdout.contains(`"waivers":[]`)
  })
}

test "--json has the added minutes of every solve" with scenarios {
  with_tool(() => {
    printed = run_command("--json", input: json.encode(helpers.overtaken_during_a_fix())).stdout
    as_sent = `{"minute":60,"penalty":60,"refunded_minutes":0,"added_minutes":0}`
    fixed = `{"minute":90,"penalty":90,"refunded_minutes":0,"added_minutes":30}`
    expect printed.contains("\"original_solve\":{as_sent},\"solve\":{fixed}")
    expect printed.contains("\"solve_if_upheld\":{fixed}")
  })
}

test "nothing is lost on the way in or out as JSON" (seed: u64) with scenarios {
  var rng = random.new(seed)
  records = generators.random_contest(edit rng)
  with_tool(() => {
    printed = run_command("--json", input: json.encode(records)).stdout
    expect json.decode<Revision>(printed) == model.revision(records)
  })
}

test "output from before there were institutions still reads as a revision" {
  revision = rejudge.revise(small_contest())
  earlier =
    json.encode(revision).replace(`"is_passed_over":false,`, "").replace(`"waivers":[],`, "")
  expect json.decode<Revision>(earlier) == revision
}

test "output from before there were added minutes still reads as a revision" {
  revision = rejudge.revise(small_contest())
  earlier = json.encode(revision).replace(`,"added_minutes":0`, "")
  expect not earlier.contains("added_minutes") and json.decode<Revision>(earlier) == revision
}

// Refusals. Those of spellings are in spelling.tests, and their order is in refusals.tests.

test "bad records exit with 1 and say why" with scenarios {
  valid = json.encode(small_contest())
  (from, to, why) = each(
    (`"team":"ants"`, `"team":"wasps"`, `submission 1 is from the unknown team "wasps"`),
    (`"id":2`, `"id":1`, "two submissions have the id 1"),
    (`"submitted_at":600`, `"submitted_at":-1`, "submissions[1].submitted_at"),
    (`"duration":18000`, `"duration":4294967296`, "duration"),
    (`"penalty_minutes":20`, `"penalty_minutes":65536`, "policy.penalty_minutes"),
    ("has_confirmed_invitation", "invited", "line 1: the name at column 79 isn't allowed here"),
  )
  with_tool(() => expect_refusal(valid.replace(from, to), [why]))
}

test "a fix_minutes that isn't a whole number from 0 to 65,535 exits with 1" with scenarios {
  valid = json.encode(small_contest())
  value = each("-1", "1.5", "65536", `"30"`, "true", "null")
  with_tool(() => expect_refusal(valid.replace(`"fix_minutes":0`, "\"fix_minutes\":{value}"), [
    "policy.fix_minutes",
  ]))
}

test "bad institutions and limits exit with 1 and say why" with scenarios {
  valid = json.encode(helpers.one_place_each())
  north = `{"institution":"North","places":1}`
  no_limits = `"institution_limits":[]`
  (from, to, why) = each(
    (
      no_limits,
      with_limits(north.replace("North", "north")),
      `the institution "north" has a limit but no team`,
    ),
    (no_limits, with_limits("{north},{north}"), `the institution "North" has two limits`),
    (no_limits, with_limits(north.replace("1", "-1")), "institution_limits[0].places"),
    (`"West"`, `""`, `the team "Dogs" has an empty institution name`),
    (`"places_per_institution":1`, `"places_per_institution":-1`, "places_per_institution"),
    (`"places_per_institution":1`, `"places_per_institution":1.5`, "places_per_institution"),
  )
  with_tool(() => expect_refusal(valid.replace(from, to), [why]))
}

fn with_limits(entries: Str) -> Text { "\"institution_limits\":[{entries}]" }

// The records as JSON, with a ruling that upholds Ants' case and gives this time, if any.
fn json_with_ruling(records: Contest, time: Int?) -> Text {
  field = time.map(second => "\"submitted_at\":{second},") else ""
  ruling = "\{\"team\":\"Ants\",\"problem\":\"A\",{field}\"decision\":\"uphold\"}"
  json.encode(records).replace(`"rulings":[]`, "\"rulings\":[{ruling}]")
}

test "a ruling exits with 1 once its case names another acceptance" with scenarios {
  with_tool(() => {
    expect summary(
      revision_of(json_with_ruling(helpers.falsely_accepted_twice(told_second: 9000), 15_000)),
      [:last_solve, :penalty, :place],
    ) == "Bees 80 80 qualified, Ants 250 270 no_place"

    mended = helpers.falsely_accepted_twice(told_second: 14_500)
    expect_refusal(json_with_ruling(mended, 15_000), [`"Ants"`, `"A"`, " 600"])
    expect summary(revision_of(json_with_ruling(mended, 600)), [:last_solve, :penalty, :place])
      == "Ants 10 10 qualified, Bees 80 80 entitled"
  })
}

test "a ruling with no time exits with 1 unless there's just one false acceptance" with scenarios {
  twice = helpers.falsely_accepted_twice(told_second: 9000)
  once = Contest {
    ..helpers.ants_against_bees([at_second(600, :falsely_accepted)]),
    policy: twice.policy,
  }

  with_tool(() => {
    expect summary(revision_of(json_with_ruling(once, none)), [:last_solve, :penalty, :place])
      == "Ants 10 10 qualified, Bees 80 80 entitled"
    expect_refusal(json_with_ruling(twice, none), [`"Ants"`, `"A"`, " 15000"])
  })
}

test "damaged input is revised or refused, and never panics" (position: u16, new_byte: u8?) {
  var input = json.encode(small_contest()).into_bytes()
  index = Int(position) % input.size
  if new_byte is some(byte) { input[index] = byte } else { input.truncate(index) }
  _ = report.text(rejudge.revise(rejudge.read_contest(input))) catch _ { return }
}

// Files and pipes

test "a missing file exits with 2" with scenarios {
  with_tool(() => {
    expect run_command("x")
      == CommandResult { exit_code: 2, stderr: "rejudge: \"x\": no such file or folder\n" }
  })
}

test "a reader that goes away ends the tool with 141" with scenarios {
  with_tool(() => {
    process = start_command("in")
    process.close_output()
    expect process.wait_for_exit(1m) == 141
  })
}
