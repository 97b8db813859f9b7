#!/bin/sh
# Adds the library to a new project, as a user would, and runs the example in README.md there.
set -eu

library=$(cd "$(dirname "$0")/.." && pwd)
caller=$(mktemp -d)
trap 'rm -rf "$caller"' EXIT
cd "$caller"

mkdir src
head -n 1 "$library/package.stet" > package.stet
sed -n '/^```stet$/,/^```$/p' "$library/README.md" | grep -v '^```' > example
cat example - > src/main.stet <<'END'

fn main() {
  wrongly_rejected = rejudge.Submission {
    id: 1,
    team: "cats",
    problem: "A",
    submitted_at: 600,
    original: :rejected,
    corrected: :accepted,
    announced_at: 610,
  }

  var records = rejudge.Contest {
    duration: 18_000,
    places: 1,
    problems: ["A"],
    teams: [
      rejudge.Team { name: "ants", has_confirmed_invitation: true },
      rejudge.Team { name: "bees" },
      rejudge.Team { name: "cats" },
    ],
    submissions: [wrongly_rejected],
    policy: rejudge.Policy {},
  }

  Console.print(teams_going_through(records).join(" "))

  records.submissions.push(wrongly_rejected)
  _ = teams_going_through(records) catch e { Console.print("{e}") }
  _ = teams_going_through(records)
}
END

stet add "$library" judges/rejudge
stet build src/main.stet --dev -o caller
code=0
./caller > out 2> err || code=$?
printf 'cats ants\ntwo submissions have the id 1\n' | diff - out

# A refusal that the caller doesn't catch still says which record is at fault.
[ "$code" = 1 ] && grep -qF 'two submissions have the id 1' err || {
  echo "expected exit code 1 and the reason, but got $code: $(cat err)"
  exit 1
}

# The same example reads the judges' JSON, and refuses what the command, $PROGRAM, does.
echo 'import io' | cat - example > src/main.stet
cat >> src/main.stet <<'END'

fn main() {
  input = io.read_stdin()
  _ = standings_from(input) catch e { Console.print("rejudge: {e}") }
  for row in standings_from(input) { Console.print("{row.team} {row.score.penalty} {row.place}") }
}
END
stet build src/main.stet --dev -o caller

cat > in <<'END'
{"duration": 18000, "places": 1, "problems": ["A"], "teams": [{"name": "Ants"}, {"name": "Bees"}],
 "policy": {"fair_notice": 3600, "if_stopped_work": "refer", "if_kept_working": "revoke"},
 "rulings": [{"team": "Ants", "problem": "A", "decision": "uphold"}],
 "submissions": [{"id": 1, "team": "Ants", "problem": "A", "submitted_at": 600,
                  "announced_at": 630, "original": "accepted", "corrected": "rejected"},
                 {"id": 2, "team": "Bees", "problem": "A", "submitted_at": 4800,
                  "announced_at": 4830, "original": "accepted", "corrected": "accepted"}]}
END
./caller < in > out
printf 'Ants 10 qualified\nBees 80 entitled\n' | diff - out

# After the edit $1, the caller prints just the command's reason. That has $2, even if it's uncaught.
expect_refusal() {
  sed "$1" in > edited
  code=0
  ./caller < edited > out 2> err || code=$?
  "$PROGRAM" edited 2>&1 | diff - out
  [ "$code" = 1 ] && grep -qF -- "$2" out && grep -qF -- "$2" err || {
    echo "expected exit code 1 and '$2', but got $code: $(cat out err)"
    exit 1
  }
}

expect_refusal 's/"rulings"/"ruling"/' "ruling isn't allowed"
expect_refusal 's/"fair_notice"/"fix_minute": 30, &/' "fix_minute isn't allowed"
expect_refusal 's/"id": 2/"id": 1/' 'two submissions have the id 1'
