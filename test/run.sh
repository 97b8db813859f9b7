#!/bin/sh
# Tests the output and exit codes of the built program, $PROGRAM.
set -eu

work=$(mktemp -d)
trap 'rm -rf "$work"' EXIT
cd "$work"

# Runs a command, saves what it prints in the files out and err, and checks its exit code.
expect_exit() {
  expected_code=$1
  shift
  code=0
  "$@" > out 2> err || code=$?
  if [ "$code" != "$expected_code" ]; then
    echo "$*: expected exit code $expected_code, but got $code: $(cat err)"
    exit 1
  fi
}

expect_text() {
  grep -qF -- "$2" "$1" || { echo "expected '$2' in $1, but got: $(cat "$1")"; exit 1; }
}

cat > in <<'END'
{"duration": 18000, "places": 1, "problems": ["A"], "teams": [{"name": "ants"}], "policy": {},
 "submissions": [{"id": 1, "team": "ants", "problem": "A", "submitted_at": 600,
                  "announced_at": 610, "original": "rejected", "corrected": "accepted"}]}
END
expect_exit 0 "$PROGRAM" in
expect_text out 'wrongly rejected at 0:10:00'

expect_exit 0 "$PROGRAM" --json < in
expect_text out '"score":{"solved":1,"penalty":10,"last_solve":10}'

echo '{}' > empty
expect_exit 1 "$PROGRAM" empty
expect_text err duration

expect_exit 2 "$PROGRAM" missing
expect_text err 'no such file or folder'

expect_exit 2 "$PROGRAM" in --no-such-option
expect_text err no-such-option

if [ -w /dev/full ]; then
  expect_exit 3 sh -c '"$0" in > /dev/full' "$PROGRAM"
  expect_text err 'the output is incomplete'
fi

expect_exit 0 "$PROGRAM" --help
expect_text out usage
