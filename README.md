# Contest Rejudge Remedies

A Stet library that revises a programming contest's results after faulty tests are replaced, and a small command that drives it. From the judges' log and their remedy policy, it gives the revised standings, the cases that need a ruling, and the extra qualifying places for teams that were already invited, or that another team's remedy pushed out. It can limit the places for each institution, and lists the institutions that need a waiver.

## The command

    stet build src/rejudge/main.stet -o tmp/rejudge
    tmp/rejudge examples/regional.json

```text
Standings
Rank  Team  Solved  Penalty  Last  Place                    Was
   1  Cats       2       75    60  qualified                rank 3, 1 solved, 15 min
   2  Ants       2      120   100  qualified (provisional)  rank 2, 2 solved, 120 min
   3  Bees       1       25    25  protected (provisional)  rank 1, 2 solved, 105 min
   4  Dogs       1      150   130  -                        rank 4, 1 solved, 120 min

Remedies
Team  Problem  Was       Now       Why
Cats  B        unsolved  60 min    wrongly rejected at 1:00:00, 2 retries disregarded
Bees  B        80 min    unsolved  falsely accepted at 1:20:00, stopped work, idle for 3:39:30: needs a ruling
Dogs  A        120 min   150 min   falsely accepted at 2:00:00, warned in time, idle for 0:30:00: revoked; 30 min refunded

Cases needing a ruling
Case  Team  Problem  If upheld  If revoked  Why
   1  Bees  B        80 min     unsolved    falsely accepted at 1:20:00, stopped work, idle for 3:39:30

Extra places: 1 (1 to protect invitations, 0 for remedies, 0 for ties)
At most 1 after rulings
```

To settle that case, add this to the file and run it again:

    "rulings": [{"team": "Bees", "problem": "B", "submitted_at": 4800, "decision": "uphold"}]

`submitted_at` is the time in seconds of the acceptance that the case names, here 1:20:00. If the log is edited and the case comes to name another time, the ruling is refused, and the reason gives the case's time. The field may be left out only where the team has just one false acceptance on that problem before its first truly correct submission, if any. A ruling without it follows the log as edited.

In the report's tables, a name with right-to-left text has an invisible left-to-right mark (U+200E) on each side, so that a viewer that lays out Arabic or Hebrew keeps each row's cells in their headings' order. The JSON has no such marks added.

With no file it reads standard input. `--json` prints the whole `Revision`, leaving out any field that has no value. It exits with 1 if the records are refused, 2 for a wrong option or an unreadable file, and 3 if output was lost.

## The library

In your own project, run `stet add DIR judges/rejudge`, where DIR is this folder. Then read the judges' JSON with `read_contest`, or build a `Contest` in code, and call `revise`. Neither uses files or the clock. `read_contest` fails with a `json.Error` if the JSON is malformed or has an unknown field or a bad value, and `revise` fails with `Invalid` if the records contradict themselves. The command makes the same two calls, so together they accept and refuse just what it does, with the same reasons. rejudge.stet lists the types that they take and return.

```stet
import judges/rejudge { Contest, Standing }

fn standings_from(judges_json: [u8]) -> List<Standing> {
  records = rejudge.read_contest(judges_json)
  rejudge.revise(records).standings
}

fn teams_going_through(records: Contest) -> List<Text> {
  standings = rejudge.revise(records).standings
  standings.filter(row => row.place is not :no_place).map(row => row.team)
}
```

**Don't read the records with another JSON reader.** One such as `json.decode` may skip a field that it doesn't know, so `"ruling"` typed for `"rulings"` would drop every ruling with no warning.

## What the judges supply

Times are in seconds, counted from the contest's start. See [examples/regional.json](examples/regional.json).

| Field | Meaning |
|-|-|
| `duration`, `places`, `problems` | The contest's length, how many teams qualify, and the problems' names |
| `teams` | Each has a `name`, and `has_confirmed_invitation` and an `institution` if it has one |
| `places_per_institution` | Optional. Every institution's limit, which may be 0. A team with no institution has no limit |
| `institution_limits` | Optional. Limits that override that or stand without it, as in `[{"institution": "North", "places": 2}]` |
| `submissions` | Each has an `id`, `team`, `problem` and `submitted_at`; an `original` and a `corrected` verdict (`accepted`, `rejected` or `compile_error`); `announced_at`, when the team saw the original; and `correction_announced_at`, if it was told the corrected one during the contest |
| `policy` | The settings below |
| `rulings` | Optional. Each has a `team`, a `problem`, the `submitted_at` of the acceptance that its case names, and a `decision` (`uphold` or `revoke`) |

The records are refused if two different names of teams, of problems or of institutions become equal once white space is taken off their ends and both are in Unicode's composed form (NFC). So "North" and "North " can't both appear, and nor can two encodings of "Liège". Names are otherwise compared exactly, and that's the limit of this check: "North" and "north" are two institutions, each with its own limit. So are names that differ in an inner space, an invisible character or a letter that only looks the same.

| Policy | Default | Meaning |
|-|-|-|
| `penalty_minutes` | 20 | The charge for each rejection before a solve. A compile error is free |
| `fair_notice` | none | A correction with at least this many seconds left gives a team a fair chance to try again |
| `if_stopped_work`, `if_kept_working` | `refer` | `uphold`, `revoke` or `refer` a false acceptance with that finding |
| `refunds_idle_time` | false | Take the time that a false acceptance kept a team idle off its later solve of that problem |
| `fix_minutes` | 0 | How many minutes later an upheld acceptance counts, for the bug that its team still had to find. At most 65,535 |
| `min_solved` | 1 | The fewest solves with which a team can qualify |

## How results are revised

A problem is solved by the team's first truly correct submission, and all later ones are disregarded. Its penalty is that submission's minute, rounded down, plus a charge for each earlier one that the corrected tests reject. A false acceptance before it gets one of four findings:

| Finding | When | Remedy |
|-|-|-|
| `not_misled` | The team didn't see it before its correction or the contest's end, or had already sent a correct program | Revoked |
| `warned_in_time` | It was corrected with fair notice | Revoked |
| `kept_working` | The team submitted again while it stood | By the policy |
| `stopped_work` | The team didn't submit again while it stood | By the policy |

Any submission on that problem while the acceptance stood means that the team kept working, even a compile error seconds later followed by hours of nothing. The log can't show when a team really stopped, so that acceptance gives it no idle time to refund.

A team with several false acceptances on a problem gets one finding, the gravest. The table lists them from mildest to gravest. The acceptance that's named, and that counts if it's upheld, is the earliest with that finding, and the submissions before it are charged by their corrected verdicts. But a policy that upholds `kept_working` lets an acceptance that the team kept working on count in its own right. Under such a policy it's the earliest that misled the team without fair notice, even if the team only stopped after a later one.

An upheld acceptance counts as the solve. A referred one counts as revoked until there's a ruling, which applies to every team with the same history on that problem. That means the same verdicts, submitted and announced in the very same seconds, up to the first truly correct submission.

An upheld acceptance counts `fix_minutes` later, after any refund, whether the policy or a ruling upheld it. The later minute goes into the penalty and the last solve, and the charges for rejections stay as they are. A case's `solve_if_upheld`, the marks and `at_most` go by it too. It has three bounds:

- It's no later than the contest's last minute, which is that of its last second.
- It's no later than the minute when the team sent a correct program, if it did.
- It's never worse than being revoked. If a refund gives the correct program's own solve a lower penalty, or the same penalty and an earlier minute, that solve counts instead.

A solve's minute is its submission's, less the `refunded_minutes` that idle time took off, plus the `added_minutes` that were really added for a fix. The report gives each under "Why" unless it's 0.

Teams rank by problems solved, then penalty, then the minute of the last solve, which the report shows under "Last", as 0 if there's none. They're also ranked in that way on the corrected verdicts alone, with no false acceptance upheld and no time refunded, which gives each row its `corrected_rank`. Scores, remedies, cases and ranks ignore institutions.

## Who has a place

A team is `qualified` when:

1. It has `min_solved` solves.
2. Fewer teams beat it than there are places, counting no more than its limit from any institution, its own included.
3. Fewer teams of its own institution beat it than its limit, if it has one.

So teams that tie for their institution's last place all qualify. Any other team with a confirmed invitation is `protected`, whatever its limit. A team that's neither is `entitled` if it meets the three conditions on the corrected verdicts alone. Protected and entitled teams push nobody out, and use up nobody's limit.

A team with no place that meets only the first two conditions has `is_passed_over`, and the report shows "passed over". A place is provisional if the team would be `qualified` with only its own open cases upheld, but not with only everyone else's. The standings have an "Institution" column if any team has one.

Places that nobody qualified for go to protected teams, and then to entitled ones. The qualified, protected and entitled teams that don't fit are counted in `for_ties`, `for_invitations` and `for_remedies`.

`waivers` has the `institution`, `limit` and `places` of each institution that has more teams with a place than its limit, in the order of their first teams. If there are any, the report lists them under "Institutions over their limit".

The waivers and the extra places take every open case as revoked, so a ruling can change them. `at_most` is the total that would be needed if every provisional team had a place as well, and the report gives it while any case is open. It's a ceiling, which no rulings need reach.

## What's proved and what's tested

The proofs run from the judges' records to what `revise` returns, under any policy, limits and rulings. The claims are at the top of `revise` and in src/guarantees.stet, and the lemmas behind them are in src/proofs/.

Proved of a team's results:
- Its remedies come from its own submissions, in order of time and then id. Its findings, idle time, solves, penalties, refunded and added minutes, and counts of needless retries are as described above. Its scores add up its solves.
- Submissions after its first truly correct one on a problem change no team's revised solves, findings, score, rank, corrected rank or place. Nor does the order of the log.
- A correct program counts, no later than its own minute, and is charged at most for the team's own rejections before it. Nothing is solved without a correct program or an upheld acceptance.
- Raising `fix_minutes` never changes which problems it solved, and never improves its score. If it has no upheld acceptance, its score stays the same.
- Teams with the same history on a problem, to the second, get the same remedy for it. Only their original results and counts of retries can differ.
- Teams with the same history on every problem get the same score, rank and corrected rank. Only an invitation or an institution's limit can give them different places or provisional marks, or pass over just one.
- If a false acceptance misled it, and it sent nothing more on that problem while the acceptance stood, its remedy has that idle time. Unless it had fair notice, the finding is `stopped_work`, and if the policy refers that, the team is in a case until there's a ruling.
- Unless the policy upholds `kept_working`, the acceptance that's named with `stopped_work` is one after which it did stop, and its solve's minute is worked out from such an acceptance or from a correct program.

Proved of cases and rulings:
- There's one case for each history that's waiting for a ruling, and no other. It names just the teams with that history, and has its two outcomes.
- A ruling decides the case for every team with that history, and for no other.
- A ruling that gives a time only decides a case whose acceptance was submitted then. One that gives none only decides a case with a single false acceptance before any correct program.
- However the open cases are ruled on, only a place marked provisional can change, and no score falls. Ranks, waivers and whether a team with no place is "passed over" can change with no mark.
- With no open case, nothing is marked provisional. While one is open, a place may be marked though no ruling could change it.
- However the open cases are ruled on, the extra places never exceed the `at_most` that was given before. It's exactly what it would take to seat the provisional teams too.

Proved of ranks and places:
- Each team has one row. It ranks by problems solved, then penalty, then last solve, and tied teams are listed in the order of `teams`.
- Each team with a confirmed invitation is qualified or protected, and no other team is protected.
- A team is qualified exactly when it meets the three conditions above, whoever is invited or entitled. It's passed over, and marked provisional, exactly as described there.
- A team's corrected rank is the one that the log gives on the corrected verdicts alone. If it qualifies there it has a place, whatever other teams are given. It's entitled exactly when it qualifies there and is neither qualified nor protected.
- The extra places are exactly as many as it takes to seat everyone who has a place. A ruling can change who has one, and so change the count.
- The contest's own places go to the qualified teams, then the protected and then the entitled. `for_ties`, `for_invitations` and `for_remedies` count the teams of each kind that don't fit. `for_ties` is 0 unless two qualified teams tie.

Proved of limits:
- No two of the teams' institutions differ only in white space at their ends.
- No institution counts against a team for more than its limit. A team that has solved enough only fails to qualify if the qualified teams that beat it fill the places, or fill its institution's limit.
- More of an institution's teams qualify than its limit only if two of those tie. Its other places are for invitations and entitlements.
- An institution has a waiver exactly when it has more places than its limit. Each has the right limit and count, and they're in the order of their first teams.
- Where no team has a limit, places and marks go by rank alone, nobody is passed over, and there are no waivers. Every entitled team then needs an extra place, and `for_ties` is 0 unless teams tie for the last qualifying place.

Proved of refusals: `revise` refuses just the contradictory records that NOTES.md lists, and accepts all others. What counts as white space and as NFC is taken from Stet's Unicode library. `revise` can't panic unless a penalty overflows, which is checked at run time and would take over 100 billion submissions. Unknown fields and numbers out of range are refused earlier, by `read_contest`, and that's only tested.

Only tested: the policy's defaults, which reason a refusal gives, the order of the cases, speed, reading JSON and its limits, and the whole command, which includes the report, the JSON output and the exit codes. The tests compare the whole revision with a plain model on random contests with mixed rulings, limits and times for a fix, run the command on 100,000 teams with 300,000 submissions and on 100,000 teams from 3 and from 30,000 institutions, lay out the report by a model of Unicode's bidirectional rules, and call the library from another project.
