# Contest Rejudge Remedies

This program is for the judges and organizers of a programming contest who have found that their test data was faulty. Once they've run every submission again on corrected tests, it works out the revised standings and who goes on to the next round. It makes amends to the teams that a wrong verdict misled, in the way that the judges' policy asks, and it never withdraws an invitation that was already confirmed.

It's a library written in Stet, with a small command that drives it. This page explains [its words](#the-words-it-uses), follows [an example](#from-the-judges-file-to-the-final-places), and shows [how to call the library](#calling-the-library). Judges can then look up [the fields and the policy](#what-the-judges-supply), [how results are revised](#how-results-are-revised) and [who has a place](#who-has-a-place). The end says [what's proved](#whats-proved-and-whats-tested).

## The words it uses

Each submission has an *original* verdict, from the faulty tests, and a *corrected* one. It's *truly correct* if the corrected tests accept it.

- A **wrongful rejection** is a truly correct program that the faulty tests turned down. It now counts, and the team's needless retries after it are disregarded.
- A **false acceptance** is a bad program that the faulty tests accepted, so its team may have stopped work on a problem that it could have solved. If it's **upheld**, it still counts as a solve, and if it's **revoked**, it doesn't.
- A **remedy** is what a team gets on one problem, with the reasons for it.
- A **case** is a false acceptance that the policy refers to the judges. It's *open*, and counts as revoked, until they give a **ruling** that upholds or revokes it.
- A **place** is a seat in the next round. A team is **qualified** if the revised standings earn it one. A team that isn't qualified still has a place if it's **protected** by a confirmed invitation, or **entitled** because it would qualify on the corrected verdicts alone.
- A place is **provisional** if a ruling on an open case might change whether the team qualifies.
- **Extra places** are the seats that the organizers have to add so that every team with a place has one.

## From the judges' file to the final places

### 1. Write the judges' file

This is [examples/regional.json](examples/regional.json). Four teams competed for two places over five hours, and Ants and Bees were invited before the fault was found. Times are in seconds from the contest's start.

```json
{
  "duration": 18000,
  "places": 2,
  "problems": ["A", "B"],
  "teams": [
    {"name": "Ants", "has_confirmed_invitation": true},
    {"name": "Bees", "has_confirmed_invitation": true},
    {"name": "Cats"},
    {"name": "Dogs"}
  ],
  "policy": {"fair_notice": 3600, "refunds_idle_time": true},
  "submissions": [
    {"id": 1, "team": "Cats", "problem": "A", "submitted_at": 900, "announced_at": 930,
     "original": "accepted", "corrected": "accepted"},
    {"id": 2, "team": "Ants", "problem": "A", "submitted_at": 1200, "announced_at": 1230,
     "original": "accepted", "corrected": "accepted"},
    {"id": 3, "team": "Bees", "problem": "A", "submitted_at": 1500, "announced_at": 1530,
     "original": "accepted", "corrected": "accepted"},
    {"id": 4, "team": "Cats", "problem": "B", "submitted_at": 3600, "announced_at": 3630,
     "original": "rejected", "corrected": "accepted"},
    {"id": 5, "team": "Cats", "problem": "B", "submitted_at": 4500, "announced_at": 4530,
     "original": "rejected", "corrected": "rejected"},
    {"id": 6, "team": "Bees", "problem": "B", "submitted_at": 4800, "announced_at": 4830,
     "original": "accepted", "corrected": "rejected"},
    {"id": 7, "team": "Cats", "problem": "B", "submitted_at": 5400, "announced_at": 5430,
     "original": "rejected", "corrected": "accepted"},
    {"id": 8, "team": "Ants", "problem": "B", "submitted_at": 6000, "announced_at": 6030,
     "original": "accepted", "corrected": "accepted"},
    {"id": 9, "team": "Dogs", "problem": "A", "submitted_at": 7200, "announced_at": 7230,
     "original": "accepted", "corrected": "rejected", "correction_announced_at": 9030},
    {"id": 10, "team": "Dogs", "problem": "A", "submitted_at": 9600, "announced_at": 9630,
     "original": "accepted", "corrected": "accepted"}
  ]
}
```

### 2. Run the command

With `stet` installed, build the command and run it from this folder:

```sh
stet build src/rejudge/main.stet -o tmp/rejudge
tmp/rejudge examples/regional.json
```

```text
Standings
Rank  Team  Solved  Penalty  Last  Place                    Was
   1  Cats       2       75    60  qualified                rank 3, 1 solved, 15 min
   2  Ants       2      120   100  qualified (provisional)  rank 2, 2 solved, 120 min
   3  Bees       1       25    25  protected (provisional)  rank 1, 2 solved, 105 min
   4  Dogs       1      150   130  -                        rank 4, 1 solved, 120 min

Remedies
Team  Problem  Was       Now       Why
Cats  B        unsolved  60 min    wrongly rejected at 1:00:00, 2 retries disregarded
Bees  B        80 min    unsolved  falsely accepted at 1:20:00, stopped work, idle for 3:39:30: needs a ruling
Dogs  A        120 min   150 min   falsely accepted at 2:00:00, warned in time, idle for 0:30:00: revoked; 30 min refunded

Cases needing a ruling
Case  Team  Problem  If upheld  If revoked  Why
   1  Bees  B        80 min     unsolved    falsely accepted at 1:20:00, stopped work, idle for 3:39:30

Extra places: 1 (1 to protect invitations, 0 for remedies, 0 for ties)
At most 1 after rulings
```

Cats were wrongly rejected on B, so they gain that solve and move up to first. Dogs were falsely accepted on A, but were told in time to fix their program. Their later solve counts, and the half hour that they lost is refunded.

Bees were falsely accepted on B and never told, so their case needs a ruling. For now they're third, and keep their invitation in an extra place. The places of Ants and Bees are provisional, because the ruling decides which of them qualifies.

### 3. Rule on the case, and run it again

The judges decide to uphold Bees' acceptance, which was submitted at 1:20:00, or 4,800 seconds. They add this field to the file:

```json
"rulings": [{"team": "Bees", "problem": "B", "submitted_at": 4800, "decision": "uphold"}]
```

[examples/regional-ruled.json](examples/regional-ruled.json) is the file with that added.

```sh
tmp/rejudge examples/regional-ruled.json
```

```text
Standings
Rank  Team  Solved  Penalty  Last  Place      Was
   1  Cats       2       75    60  qualified  rank 3, 1 solved, 15 min
   2  Bees       2      105    80  qualified  rank 1, 2 solved, 105 min
   3  Ants       2      120   100  protected  rank 2, 2 solved, 120 min
   4  Dogs       1      150   130  -          rank 4, 1 solved, 120 min

Remedies
Team  Problem  Was       Now      Why
Cats  B        unsolved  60 min   wrongly rejected at 1:00:00, 2 retries disregarded
Bees  B        80 min    80 min   falsely accepted at 1:20:00, stopped work, idle for 3:39:30: upheld by ruling
Dogs  A        120 min   150 min  falsely accepted at 2:00:00, warned in time, idle for 0:30:00: revoked; 30 min refunded

Cases needing a ruling: none

Extra places: 1 (1 to protect invitations, 0 for remedies, 0 for ties)
```

No case is left, so these places are final. Cats and Bees qualify, Ants keep their invitation, and the organizers need one extra place.

### Options and exit codes

With no file, the command reads standard input. With `--json`, it prints the whole revision as JSON, leaving out any field that has no value. It exits with 1 if the records are [refused](#what-is-refused), with 2 for a wrong option or an unreadable file, and with 3 if output was lost.

In the report's tables, a name with right-to-left text has an invisible left-to-right mark (U+200E) on each side, so that a viewer that lays out Arabic or Hebrew keeps each row's cells in their headings' order. The JSON has no such marks added.

## Calling the library

In your own Stet project, run `stet add DIR judges/rejudge`, where DIR is this folder. Then read the judges' JSON with `read_contest`, or build a `Contest` in code, and pass it to `revise`. That returns a `Revision`, whose parts are listed in [rejudge.stet](rejudge.stet). Neither function uses files or the clock.

```stet
import judges/rejudge { Contest, Standing }

fn standings_from(judges_json: [u8]) -> List<Standing> {
  records = rejudge.read_contest(judges_json)
  rejudge.revise(records).standings
}

fn teams_going_through(records: Contest) -> List<Text> {
  standings = rejudge.revise(records).standings
  standings.filter(row => row.place is not :no_place).map(row => row.team)
}
```

`read_contest` fails with a `json.Error` if the JSON is malformed or has an unknown field or a bad value, and `revise` fails with `Invalid` if the records contradict themselves. The command makes the same two calls, so together they accept and refuse just what it does, with the same reasons.

**Don't read the records with another JSON reader.** One such as `json.decode` may skip a field that it doesn't know, so `"ruling"` typed for `"rulings"` would drop every ruling with no warning.

## What the judges supply

Times are in seconds, counted from the contest's start, and are at most 4,294,967,295.

| Field | Meaning |
|-|-|
| `duration`, `places`, `problems` | The contest's length, how many teams qualify, and the problems' names |
| `teams` | Each has a `name`, and `has_confirmed_invitation` and an `institution` if it has one |
| `places_per_institution` | Optional. The limit on how many teams qualify from each institution, which may be 0. A team with no institution has no limit |
| `institution_limits` | Optional. Limits that override that or stand without it, as in `[{"institution": "North", "places": 2}]` |
| `submissions` | Each has an `id`, `team`, `problem` and `submitted_at`; an `original` and a `corrected` verdict (`accepted`, `rejected` or `compile_error`); `announced_at`, when the team saw the original; and `correction_announced_at`, if it was told the corrected one during the contest |
| `policy` | The settings below |
| `rulings` | Optional. Each has a `team`, a `problem`, the `submitted_at` of the acceptance that its case names, and a `decision` (`uphold` or `revoke`) |

Every setting in the policy is optional. The next section explains the findings that some of them name.

| Policy | Default | Meaning |
|-|-|-|
| `penalty_minutes` | 20 | The charge for each rejection before a solve. A compile error is free. At most 65,535 |
| `fair_notice` | none | A correction with at least this many seconds left gives a team a fair chance to try again |
| `if_stopped_work`, `if_kept_working` | `refer` | `uphold`, `revoke` or `refer` a false acceptance with that finding |
| `refunds_idle_time` | false | Take the time that a false acceptance kept a team idle off its later solve of that problem |
| `fix_minutes` | 0 | How many minutes later an upheld acceptance counts, for the bug that its team still had to find. At most 65,535 |
| `min_solved` | 1 | The fewest solves with which a team can qualify |

### What is refused

If the records are refused, there are no standings, and the judges are given one reason. It's for the first fault that's found, and the checks run in this order:

1. The JSON is refused if it's malformed, or has an unknown field or a bad value, such as a negative limit.
2. The log is refused if a team, a problem or a submission's id is repeated, or a submission names an unknown team or problem. It's also refused if a submission is at or after the contest's end, a verdict is announced before its submission, or a correction that changes a verdict is announced before that verdict, even after the contest.
3. Two spellings of one name are refused, as explained below.
4. An empty institution name is refused, and so is an entry in `institution_limits` that repeats an institution or names one that no team has.
5. A ruling is refused if the policy didn't refer its case, if its `submitted_at` isn't its case's or is left out where it's needed, or if it disagrees with another ruling on the same case.

Two different names of teams, of problems or of institutions are spellings of one name if they become equal once white space is taken off their ends and both are in Unicode's composed form (NFC). So "North" and "North " can't both appear, and nor can two encodings of "Liège". Names are otherwise compared exactly, and that's the limit of this check: "North" and "north" are two institutions, each with its own limit. So are names that differ in an inner space, an invisible character or a letter that only looks the same.

## How results are revised

### Solves and ranks

A team's submissions are taken in order of time, and then of id, so the order of the log doesn't matter. A problem is solved by the team's first truly correct submission, and all later ones are disregarded. Its penalty is that submission's minute, rounded down, plus a charge for each earlier one that the corrected tests reject, which includes a revoked false acceptance.

Teams rank by problems solved, then penalty, then the minute of the last solve, which the report shows under "Last", as 0 if there's none. Tied teams share a rank, and are listed in the order of `teams`. Teams are also ranked in that way on the corrected verdicts alone, with no false acceptance upheld and no time refunded, which gives each row its `corrected_rank`. Scores, remedies, cases and ranks ignore institutions.

### False acceptances

A false acceptance *stands* from when the team sees it until its correction is announced or the contest ends. If it misled the team, and the team submits nothing on that problem meanwhile, that stretch is *idle time*. A false acceptance before the team's first truly correct submission gets one of four *findings*:

| Finding | When | Remedy |
|-|-|-|
| `not_misled` | The team didn't see it before its correction or the contest's end, or had already sent a correct program | Revoked |
| `warned_in_time` | It was corrected with fair notice | Revoked |
| `kept_working` | The team submitted again while it stood | By the policy |
| `stopped_work` | The team didn't submit again while it stood | By the policy |

Any submission on that problem while the acceptance stood means that the team kept working, even a compile error seconds later followed by hours of nothing. The log can't show when a team really stopped, so that acceptance gives it no idle time to refund.

A team with several false acceptances on a problem gets one finding, the gravest, and so has at most one case there. The table lists them from mildest to gravest. The acceptance that's named, and that counts if it's upheld, is the earliest with that finding, and the submissions before it are charged by their corrected verdicts. But a policy that upholds `kept_working` lets an acceptance that the team kept working on count in its own right. Under such a policy it's the earliest that misled the team without fair notice, even if the team only stopped after a later one.

### Cases and rulings

A ruling applies to every team with *the same history* on that problem, and those teams share one case. Two teams have the same history if they have the same verdicts, submitted and announced in the very same seconds, up to the first truly correct submission. They get the same remedy, though their original results and their counts of retries can differ.

A ruling's `submitted_at` is the time in seconds of the acceptance that the case names. If the log is edited and the case comes to name another time, the ruling is refused, and the reason gives the case's time. The field may be left out only where the team has just one false acceptance on that problem before its first truly correct submission, if any. A ruling without it follows the log as edited.

### Refunds and the time for a fix

An upheld acceptance counts `fix_minutes` later, after any refund of idle time, whether the policy or a ruling upheld it. The later minute goes into the penalty and the last solve, and the charges for rejections stay as they are. A case's `solve_if_upheld`, the marks and `at_most` go by it too. It has three bounds:

- It's no later than the contest's last minute, which is that of its last second.
- It's no later than the minute when the team sent a correct program, if it did.
- It's never worse than being revoked. If a refund gives the correct program's own solve a lower penalty, or the same penalty and an earlier minute, that solve counts instead.

A solve's minute is its submission's, less the `refunded_minutes` that idle time took off, plus the `added_minutes` that were really added for a fix. The report gives each under "Why" unless it's 0.

## Who has a place

A team is `qualified` when:

1. It has `min_solved` solves.
2. Fewer teams beat it than there are places, counting no more than its limit from any institution, its own included.
3. Fewer teams of its own institution beat it than its limit, if it has one.

So teams that tie for the last place, or for their institution's last place, all qualify. Any other team with a confirmed invitation is `protected`, whatever its limit. A team that's neither is `entitled` if it meets the three conditions on the corrected verdicts alone. Protected and entitled teams push nobody out, and use up nobody's limit. Of two teams with the same history on every problem, only an invitation or an institution's limit can give just one a place.

A team with no place that meets only the first two conditions has `is_passed_over`, and the report shows "passed over". The standings have an "Institution" column if any team has one.

A place is marked provisional if the team would be `qualified` with only its own open cases upheld, but not with only everyone else's. A place that a ruling could change is always marked, but one may be marked though no ruling could change it, when teams that share a case would move together. The mark is only about qualifying, so a ruling can change a rank, or whether a team is passed over, with no mark.

Places that nobody qualified for go to protected teams, and then to entitled ones. The qualified, protected and entitled teams that don't fit are counted in `for_ties`, `for_invitations` and `for_remedies`.

An institution needs a *waiver* if it has more teams with a place than its limit. `waivers` has the `institution`, `limit` and `places` of each one, in the order of their first teams. If there are any, the report lists them under "Institutions over their limit".

The waivers and the extra places take every open case as revoked, so a ruling can change them. `at_most` is the total that would be needed if every provisional team had a place as well, and the report gives it while any case is open. It's a ceiling, which no rulings need reach.

## What's proved and what's tested

Stet's compiler proves the following of what `revise` returns, for any records, policy, limits and rulings. [src/guarantees.stet](src/guarantees.stet) says where to find each rule's proof.

- **The results follow the rules above.** That covers each team's findings, solves, penalties, ranks, place and marks, and the cases, waivers and extra places.
- **A correct program counts,** no later than its own minute, and the team's later submissions on that problem change no revised score, rank or place.
- **Teams with the same history get the same remedy,** and a ruling decides the case for just those teams.
- **A team that stopped work is noticed.** If a false acceptance stopped it without fair notice, and the policy refers that, it's in a case until there's a ruling.
- **A team has a place** if it has a confirmed invitation, or qualifies on the revised standings or on the corrected verdicts alone. There are exactly enough extra places to seat those teams.
- **Rulings on the open cases** change no unmarked place, and never take the extra places past `at_most`.
- **An institution only goes over its limit** through a tie, an invitation or an entitlement, and then it has a waiver.
- **`revise` refuses just the records in checks 2 to 5,** taking white space and NFC from Stet's Unicode library. It can't panic unless a penalty overflows, which is checked at run time and would take over 100 billion submissions.

The rest is only tested: reading the JSON and its limits, the policy's defaults, which reason a refusal gives, the order of the cases, speed, and the whole command, which includes the report, the JSON output and the exit codes. The tests compare whole revisions with a plain model on random contests, run the command on 100,000 teams, and run this page's examples.

To check both, run `stet prove --thorough` and then `stet test --thorough --scripts`.
