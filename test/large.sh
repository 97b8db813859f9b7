#!/bin/sh
# Runs the built program, $PROGRAM, on inputs far larger than a real contest's. Work that grew with
# the square of the teams, the rulings or one team's submissions would take minutes here.
set -eu

work=$(mktemp -d)
trap 'rm -rf "$work"' EXIT
cd "$work"

# Writes a contest in which each of $1 invited teams makes $2 falsely accepted submissions, one a
# second. Each team starts a second after the one before it, and has a ruling that upholds its case,
# which is about the last.
write_contest() {
  awk -v teams="$1" -v each="$2" 'BEGIN {
    printf "{\"duration\":1000000,\"places\":60,\"problems\":[\"A\"],\"policy\":{},\"teams\":["
    for (t = 0; t < teams; t++)
      printf "%s{\"name\":\"t%d\",\"has_confirmed_invitation\":true}\n", t ? "," : "", t
    printf "],\"rulings\":["
    for (t = 0; t < teams; t++) {
      printf "%s{\"team\":\"t%d\",\"problem\":\"A\",", t ? "," : "", t
      printf "\"submitted_at\":%d,\"decision\":\"uphold\"}\n", t + each - 1
    }
    printf "],\"submissions\":["
    for (t = 0; t < teams; t++) for (n = 0; n < each; n++) {
      printf "%s{\"id\":%d,\"team\":\"t%d\",\"problem\":\"A\",", id ? "," : "", id, t
      printf "\"submitted_at\":%d,\"announced_at\":%d,", t + n, t + n
      print "\"original\":\"accepted\",\"corrected\":\"rejected\"}"
      id++
    }
    print "]}"
  }' > in
}

expect_output() {
  grep -qF -- "$1" out || { echo "expected '$1' in the output"; exit 1; }
}

# 58 teams stop in the first minute, and the 60 that stop in the second tie for the last two places.
write_contest 100000 3
timeout 30 "$PROGRAM" in > out
expect_output 'Extra places: 99940 (99882 to protect invitations, 0 for remedies, 58 for ties)'
timeout 30 "$PROGRAM" in --json > out
expect_output '"cases":[],"waivers":[],"extra_places":{"for_ties":58,"for_invitations":99882,"for_remedies":0,"at_most":99940}'

write_contest 1 300000
timeout 30 "$PROGRAM" in > out
expect_output 'stopped work, idle for 194:26:41: upheld by ruling'

# Every row of 100,000 has a name in Arabic, with a left-to-right mark on each side.
write_contest 100000 1
sed 's/"t\([0-9]\)/"الصقور\1/' in > arabic
timeout 30 "$PROGRAM" arabic > out
expect_output "$(printf '\342\200\216الصقور99999\342\200\216')"

# Of 100,000 teams, the first half are falsely accepted and the rest solve the problem after them,
# a minute apart. There are places for half, and $1 is the policy on the false acceptances.
# With $2 and $3, the teams take turns to come from $2 institutions, each with a limit of $3.
# $4 is the time for a fix.
write_overtaking() {
  awk -v action="$1" -v institutions="${2:-0}" -v limit="${3:-0}" -v fix="${4:-0}" 'BEGIN {
    printf "{\"duration\":9000000,\"places\":50000,\"problems\":[\"A\"],"
    printf "\"policy\":{\"if_stopped_work\":\"%s\",\"fix_minutes\":%d},", action, fix
    printf "\"institution_limits\":["
    for (i = 0; i < institutions; i++)
      printf "%s{\"institution\":\"i%d\",\"places\":%d}\n", i ? "," : "", i, limit
    printf "],\"teams\":["
    for (t = 0; t < 100000; t++) {
      printf "%s{\"name\":\"t%d\"", t ? "," : "", t
      if (institutions) printf ",\"institution\":\"i%d\"", t % institutions
      print "}"
    }
    printf "],\"submissions\":["
    for (t = 0; t < 100000; t++) {
      printf "%s{\"id\":%d,\"team\":\"t%d\",\"problem\":\"A\",", t ? "," : "", t, t
      printf "\"submitted_at\":%d,\"announced_at\":%d,", t * 60, t * 60
      printf "\"original\":\"accepted\",\"corrected\":\"%s\"}\n", t < 50000 ? "rejected" : "accepted"
    }
    print "]}"
  }' > in
}

write_overtaking refer
timeout 30 "$PROGRAM" in > out
expect_output 'Extra places: none'
expect_output 'At most 50000 after rulings'

write_overtaking uphold
timeout 30 "$PROGRAM" in > out
expect_output 'Extra places: 50000 (0 to protect invitations, 50000 for remedies, 0 for ties)'

# With the longest fix, 15,535 correct teams come first. The two kinds then tie in pairs, and the
# 17,233rd pair is across the line.
write_overtaking uphold 0 0 65535
timeout 30 "$PROGRAM" in > out
expect_output 'upheld; 65535 min added for a fix'
expect_output 'Extra places: 17233 (0 to protect invitations, 17232 for remedies, 1 for ties)'

# Each institution sends its limit, and as many again that are entitled.
write_overtaking uphold 3 10000
timeout 30 "$PROGRAM" in > out
expect_output 'i2           10000   20000'
expect_output 'Extra places: 10000 (0 to protect invitations, 10000 for remedies, 0 for ties)'

write_overtaking uphold 30000 1
timeout 30 "$PROGRAM" in > out
expect_output 'i29999           1       2'
expect_output 'Extra places: 10000 (0 to protect invitations, 10000 for remedies, 0 for ties)'

# Each of the 50,000 open cases could win its institution's place from one of the 30,000 holders.
write_overtaking refer 30000 1
timeout 30 "$PROGRAM" in > out
expect_output 'passed over'
expect_output 'At most 30000 after rulings'
