// All the tests of how names are spelled: in the library, in the command, and on generated names.
import json
import server/scenarios
import ./contest { Ruling }
import ./helpers { at_second, contest_of, limit_on, summary, two_from_the_north }
import ../rejudge { revise }
import ./rejudge/main { expect_refusal, with_tool }

// Ants and Bees are from these institutions, and Cats are from South. Each has one of two places.
fn from_institutions(of_ants: Str, of_bees: Str) -> Contest {
  records = helpers.solving_in_turn([("Ants", of_ants), ("Bees", of_bees), ("Cats", "South")])
  Contest { ..records, places_per_institution: 1 }
}

test "a refusal says what kind of name it is, and has its spellings in order" {
  expect revise(contest_of(["X", "Y", " X"], [])) fails :team_spelled_twice("X", " X")
  expect revise(Contest {
    ..contest_of([], []),
    problems: ["A ", "A"],
  }) fails :problem_spelled_twice("A ", "A")
}

test "a limit that spells a team's institution another way is refused with both spellings" {
  records = Contest { ..two_from_the_north(), institution_limits: [limit_on("North ", 1)] }
  expect revise(records) fails :institution_spelled_twice("North", "North ")
}

test "names are otherwise compared exactly" {
  expect summary(revise(from_institutions("North ", "North ")))
    == "Ants qualified, Bees no_place (passed over), Cats qualified"

  other = each("north", "No rth", "\u{ff2e}orth", "North\u{200b}")
  expect summary(revise(from_institutions("North", other)))
    == "Ants qualified, Bees qualified, Cats no_place"
}

test "names of different kinds aren't compared" {
  expect revise(helpers.solving_in_turn([("A ", " A")])) succeeds
}

test "an institution's name may be a single space" {
  records = helpers.solving_in_turn([("Ants", " "), ("Bees", " ")])
  expect summary(revise(Contest { ..records, places_per_institution: 1 }))
    == "Ants qualified, Bees no_place (passed over)"
}

test "two spellings of an institution exit with 1, and both are quoted" with scenarios {
  (first, second) = each(("North", "North "), ("Li\u{e8}ge", "Lie\u{300}ge"))
  records = Contest { ..from_institutions(first, second), places_per_institution: each(1, none) }
  with_tool(() => expect_refusal(json.encode(records), ["\"{first}\"", "\"{second}\""]))
}

test "two spellings of a team or of a problem exit with 1, and both are quoted" with scenarios {
  with_tool(() => {
    expect_refusal(json.encode(contest_of(["X", " X"], [])), [`"X"`, `" X"`])
    records = Contest { ..two_from_the_north(), problems: ["A", "A\u{a0}"] }
    expect_refusal(json.encode(records), [`"A"`, "\"A\u{a0}\""])
  })
}

test "a second spelling in a submission or a ruling is just an unknown name" with scenarios {
  valid = contest_of(
    ["Ants", "Bees"],
    [("Ants", "A", at_second(600, :falsely_accepted)), ("Bees", "A", at_second(4800, :correct))],
  )
  var in_the_log = copy valid
  in_the_log.submissions[0].team = "Ants "
  ruling = Ruling { team: "Ants ", problem: "A", decision: :uphold }
  with_tool(() => {
    expect_refusal(json.encode(in_the_log), [`submission 1 is from the unknown team "Ants "`])
    expect_refusal(json.encode(Contest { ..valid, rulings: [ruling] }), [
      `the ruling for "Ants " on "A" isn't on a case that was referred`,
    ])
  })
}

// Each is a different name, with its spellings in NFC and in another form that means the same.
table Name  | composed: Str  | other: Str {
  blank     | ""             | ""
  plain     | "Liege"        | "Liege"
  lower     | "liege"        | "liege"
  spaced    | "Lie ge"       | "Lie ge"
  grave     | "Li\u{e8}ge"   | "Lie\u{300}ge"
  two_marks | "Li\u{1ec7}ge" | "Lie\u{302}\u{323}ge"
  hangul    | "\u{d55c}"     | "\u{1112}\u{1161}\u{11ab}"
  angstrom  | "\u{c5}"       | "\u{212b}"
}

table Padding | text: Str {
  nothing     | ""
  space       | " "
  several     | " \t\r\n"
  no_break    | "\u{a0}"
  wide        | "\u{2003}\u{3000}"
}

data Spelling { name: Name, is_composed: Bool, before: Padding, after: Padding }

fn Spelling.text(self) -> Text {
  "{@before.text}{if @is_composed { @name.composed } else { @name.other }}{@after.text}"
}

test "records are refused just when they spell one name in two ways" (a: Spelling, b: Spelling) {
  second = Spelling { ..b, name: each(a.name, b.name) }
  (x, y) = (a.text(), second.text())
  if x == y or x == "" or y == "" { return }  // Other tests cover repeated and empty names.

  records = each(
    contest_of([x, "Other", y], []),
    Contest { ..contest_of([], []), problems: [x, "Other", y] },
    helpers.solving_in_turn([("Ants", x), ("Bees", none), ("Cats", x), ("Dogs", y)]),
  )
  _ = revise(records) catch refusal {
    expect a.name == second.name
    expect "{refusal}".contains(json.quote(x)) and "{refusal}".contains(json.quote(y))
    return
  }

  expect a.name != second.name
}
