# Reviews

## 2027-01-09, at 3c7b9c8

**No bug found.**

### What was tried

- About 12,000 random contests through the built command, against a separate model of the rules in README.md and NOTES.md. They had ties, shared histories, limits, refunds, times for a fix, mixed rulings and events in the same second. Every cell of every report agreed, and so did the JSON's corrected ranks, penalties and marks.
- Odd input: a byte-order mark, other encodings, a file cut short or given twice, repeated and misspelled fields, nulls, numbers at and past their limits, and names that are empty, wide or hold control characters. Each was read rightly, or refused with a reason.
- A link, a pipe, a folder, a full or closed output, and the command's own JSON as input.
- The library from another project, with a reversed log, a repeated ruling, and records and revisions written as JSON and read back.
- A million submissions from 100,000 teams, 200,000 tied teams in one case with and without a ruling each, 300,000 false acceptances of one team, and 50,000 problems. None took over 4 seconds.

### For the owner to decide

Each of these does what README.md or NOTES.md says, but could hurt a team or an organizer. The worst are first. Unless one says otherwise, the contest has 18,000 seconds, one problem and one place, each verdict is announced after 30 seconds, and Bees solve at 4,800.

1. **A late false acceptance revives an early one that the team didn't rely on.** The policy upholds `stopped_work` and revokes `kept_working`. Ants are falsely accepted at 600, rejected at 1,200, and told of the correction at 1,500, so they have no solve. If they're falsely accepted again at 15,000, they get minute 10 with no charges, and beat Bees. The report says "falsely accepted at 0:10:00, stopped work", though they kept working after that one, and never mentions the second. Counting from the acceptance that stopped them would give minute 250 and penalty 290.
2. **With no `fair_notice`, which is the default, one second of belief earns the solve.** The policy upholds `stopped_work`. Ants are falsely accepted at 600, see that at 630, are corrected at 631, and never try again. They get minute 10, and beat Bees.
3. **A correct program cuts the time for a fix short,** as in the two open questions in NOTES.md, whose examples both run as written. With `fix_minutes` 30, Ants are upheld at 3,600 and correct at 4,200. They get 70 and beat Bees, where the ticket's words give 90. In the second example the report says "upheld; 90 min refunded" of the correct program's solve, without saying that it's the one that counts.
4. **A stray space makes another institution.** With two places and a limit of 1, teams from "North" and "North " both qualify, and keep out the third team, from "South". There's no waiver or warning, and the report shows both as North. Teams named "X" and "X " look alike there too.
5. **One compile error can cost the solve.** With the policy of 1, Ants are falsely accepted at 3,600, send a compile error at 3,640 and then nothing. That's revoked as "kept working", with no case. The owner has accepted this before.
6. **"The same history" is exact to the second.** Two teams are falsely accepted at 600, and see it at 630 and 631. The judges can uphold one and revoke the other, with no warning.
7. **A ruling can call for a waiver, or change "passed over", with no mark for either.** Take two places and a limit of 1, with Ants' acceptance at 600 open. If Ants and Bees are both from North, there's no waiver and "At most 0 after rulings", but upholding it needs a waiver. If Ants are from South, North's second team goes from an unmarked "passed over" to "-".

## 2027-01-09, at 64bf9be

**No bug found.** This review looked where the one above didn't.

### What was tried

- 6,000 random contests, of 59 seconds up to the longest allowed, changing one thing at a time and comparing the answers. With `fix_minutes` 0, the report and the JSON match a build from before that setting (9baf4b3), apart from the new field. The order of the teams, problems and log changes no row. One more place unseats nobody, and refunds worsen no score. An added correct program can worsen one, as in 8 below. An added rejection improved one only where `kept_working` is upheld and `stopped_work` isn't.
- Every way of ruling on those that had up to four cases, about 10,800 runs. Each gave the solves that its cases showed, changed no unmarked place, and kept within `at_most`.
- The places, ranks and counts in the cases of the two earlier tickets, README.md's example, and the order of 14,734 cases. All are as written.
- Other spellings of numbers, settings and keys (exponents, values that would wrap, escapes, half a surrogate pair), a million open brackets, and names with joiners, combining marks and direction marks. Each was read rightly, or refused.
- Odd arguments and file names, a closed input, and non-blocking pipes that stall for over a minute, in and out.
- Large inputs shaped to be slow: ids and histories that could collide in a table, 100,000 teams with a problem each, and huge names. None took over 3 seconds. The exception is one ruling repeated 10,000 times on a history of 10,000 submissions, which took 5 and grows with the square. No real contest has that.
- The library from another project, ruling on one case at a time, and reading its own JSON.

### For the owner to decide

These add to the seven above, with the same contest unless one says otherwise. The worst are first.

8. **Sending a correct program can cost a team its place.** It's the rule behind 5, but here the team is worse off for being right. The policy upholds `stopped_work` and revokes `kept_working`. Ants are falsely accepted at 600 and do nothing more, so they qualify with 10. If they find the bug themselves and send a correct program at 9,000, they get 170 and no place, with no case. Refunds do the same. With `refunds_idle_time`, `fair_notice` 3,600 and a correction at 9,000, a correct program at 9,000 gets 30 and qualifies, and one at 8,999 gets 169 and no place.
9. **A ruling stays in force when its case changes.** It names only a team and a problem. With `fair_notice` 3,600, Ants are falsely accepted at 600, corrected at 9,000, and falsely accepted again at 15,000. The case shows "270 min" if upheld, which wins no place, and the judges uphold it. If the correction's time is then taken out of the log, the same ruling gives minute 10 and first place. The report says "upheld by ruling" of an acceptance that the judges never ruled on.
10. **The judges can't overrule `not_misled` or `warned_in_time`, and a slip in a time can cause either.** Ants are falsely accepted at 600, and `announced_at` is typed as 63,000 for 630, which is over 12 hours after the end. They lose the solve as "not misled", with no case and no warning, and a ruling to uphold is refused. With `fair_notice` 3,600 and a policy of upholding, a team corrected at 14,400 has no solve, and one corrected at 14,401 gets minute 10.
11. **Only the command refuses a misspelled field.** The library has no reader of its own, and neither README.md nor NOTES.md tells a caller to use `json.decode_strict`. With `json.decode<Contest>`, `"ruling"` for `"rulings"` drops every ruling, and `"fix_minute"` gives 0, with no error.
12. **A name in Arabic or Hebrew can show its row's numbers under the wrong headings,** in a viewer that lays out right-to-left text. A team named "الصقور" is rejected at 600 and solves at 1,200, so Solved, Penalty and Last are 1, 40 and 20. Laid out by FriBidi in a left-to-right line, the row reads rank, 20, 40, 1, and then the name. The report's bytes are in the right order.
13. **`at_most` can be far above any real need.** Forty teams are falsely accepted a minute apart from 600, and all are referred. The report says "At most 40 after rulings", but only one of them can qualify, so no rulings need more than 1.
14. **With `min_solved` 0, teams that never submitted can all be entitled.** Take two places, a policy of upholding, Ants falsely accepted at 600, and 98 more teams that sent nothing. Ants and Bees fill the places, and the report asks for 98 more "for remedies", since those teams tie for second on the corrected verdicts.
