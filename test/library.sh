#!/bin/sh
# Adds the library to a new project, as a user would, and runs the example in README.md there.
set -eu

library=$(cd "$(dirname "$0")/.." && pwd)
caller=$(mktemp -d)
trap 'rm -rf "$caller"' EXIT
cd "$caller"

mkdir src
head -n 1 "$library/package.stet" > package.stet
sed -n '/^```stet$/,/^```$/p' "$library/README.md" | grep -v '^```' > src/main.stet
cat >> src/main.stet <<'END'

fn main() {
  wrongly_rejected = rejudge.Submission {
    id: 1,
    team: "cats",
    problem: "A",
    submitted_at: 600,
    original: :rejected,
    corrected: :accepted,
    announced_at: 610,
  }

  var records = rejudge.Contest {
    duration: 18_000,
    places: 1,
    problems: ["A"],
    teams: [
      rejudge.Team { name: "ants", has_confirmed_invitation: true },
      rejudge.Team { name: "bees" },
      rejudge.Team { name: "cats" },
    ],
    submissions: [wrongly_rejected],
    policy: rejudge.Policy {},
  }

  Console.print(teams_going_through(records).join(" "))

  records.submissions.push(wrongly_rejected)
  _ = teams_going_through(records) catch e { Console.print("{e}") }
  _ = teams_going_through(records)
}
END

stet add "$library" judges/rejudge
stet build src/main.stet --dev -o caller
code=0
./caller > out 2> err || code=$?
printf 'cats ants\ntwo submissions have the id 1\n' | diff - out

# A refusal that the caller doesn't catch still says which record is at fault.
[ "$code" = 1 ] && grep -qF 'two submissions have the id 1' err || {
  echo "expected exit code 1 and the reason, but got $code: $(cat err)"
  exit 1
}
