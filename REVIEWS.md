# Reviews

## 2027-01-09, at 3c7b9c8

**No bug found.**

### What was tried

- About 12,000 random contests through the built command, against a separate model of the rules in README.md and NOTES.md. They had ties, shared histories, limits, refunds, times for a fix, mixed rulings and events in the same second. Every cell of every report agreed, and so did the JSON's corrected ranks, penalties and marks.
- Odd input: a byte-order mark, other encodings, a file cut short or given twice, repeated and misspelled fields, nulls, numbers at and past their limits, and names that are empty, wide or hold control characters. Each was read rightly, or refused with a reason.
- A link, a pipe, a folder, a full or closed output, and the command's own JSON as input.
- The library from another project, with a reversed log, a repeated ruling, and records and revisions written as JSON and read back.
- A million submissions from 100,000 teams, 200,000 tied teams in one case with and without a ruling each, 300,000 false acceptances of one team, and 50,000 problems. None took over 4 seconds.

### For the owner to decide

Each of these does what README.md or NOTES.md says, but could hurt a team or an organizer. The worst are first. Unless one says otherwise, the contest has 18,000 seconds, one problem and one place, each verdict is announced after 30 seconds, and Bees solve at 4,800.

1. **A late false acceptance revives an early one that the team didn't rely on.** The policy upholds `stopped_work` and revokes `kept_working`. Ants are falsely accepted at 600, rejected at 1,200, and told of the correction at 1,500, so they have no solve. If they're falsely accepted again at 15,000, they get minute 10 with no charges, and beat Bees. The report says "falsely accepted at 0:10:00, stopped work", though they kept working after that one, and never mentions the second. Counting from the acceptance that stopped them would give minute 250 and penalty 290.
2. **With no `fair_notice`, which is the default, one second of belief earns the solve.** The policy upholds `stopped_work`. Ants are falsely accepted at 600, see that at 630, are corrected at 631, and never try again. They get minute 10, and beat Bees.
3. **A correct program cuts the time for a fix short,** as in the two open questions in NOTES.md, whose examples both run as written. With `fix_minutes` 30, Ants are upheld at 3,600 and correct at 4,200. They get 70 and beat Bees, where the ticket's words give 90. In the second example the report says "upheld; 90 min refunded" of the correct program's solve, without saying that it's the one that counts.
4. **A stray space makes another institution.** With two places and a limit of 1, teams from "North" and "North " both qualify, and keep out the third team, from "South". There's no waiver or warning, and the report shows both as North. Teams named "X" and "X " look alike there too.
5. **One compile error can cost the solve.** With the policy of 1, Ants are falsely accepted at 3,600, send a compile error at 3,640 and then nothing. That's revoked as "kept working", with no case. The owner has accepted this before.
6. **"The same history" is exact to the second.** Two teams are falsely accepted at 600, and see it at 630 and 631. The judges can uphold one and revoke the other, with no warning.
7. **A ruling can call for a waiver, or change "passed over", with no mark for either.** Take two places and a limit of 1, with Ants' acceptance at 600 open. If Ants and Bees are both from North, there's no waiver and "At most 0 after rulings", but upholding it needs a waiver. If Ants are from South, North's second team goes from an unmarked "passed over" to "-".
