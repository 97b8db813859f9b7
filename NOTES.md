# Notes

## Open questions about the spec

None.

## Rules that must always hold

They're worded from a team's side, and README.md explains their terms.

1. Nothing that we submit after our first truly correct program adds a penalty.
2. A correct program counts, no later than when we submitted it, whatever verdict we saw.
3. A team with the same history as ours gets the same remedy, even when the judges rule on a case by hand. If it's of our institution and equally invited, it fares the same.
4. If we stopped work because of a false acceptance, the judges are told.
5. Unless the policy upholds `kept_working`, an acceptance that we kept working on never counts because we stopped after another.
6. `fix_minutes` never changes which problems we solved and never improves our score, which it leaves alone unless we have an upheld acceptance.
7. A ruling that gives a time never decides an acceptance submitted at another.
8. However the open cases are ruled on, no unmarked place changes, and the extra places never exceed the `at_most` that the organizers were given.
9. Our confirmed invitation is never withdrawn, whatever our institution's limit.
10. If we qualify on the revised standings, or on the corrected verdicts alone, we have a place, however many invitations are protected and whatever the policy and the rulings give to other teams.
11. The organizers are asked for just as many extra places as it takes to seat everyone who has a place.
12. No institution counts against us for more than its limit. It only has more places than that through a tie, an invitation or an entitlement, and then a waiver is listed.
13. A stray space at a name's end never makes a second institution.
14. The library's reader never skips a misspelled field.

## Other rules

- Time lost on needless retries isn't made up on other problems.
- A submission in the same second as an announcement doesn't count as working while the acceptance stood.
- If the rejudge left a verdict as it was, its `correction_announced_at` is ignored, even if it's before the verdict.
- When a refunded correct program counts in place of an upheld acceptance, it has its own charges and refund, and nothing is added for a fix.
- Cases are listed by their first team in the order of `teams`, and then in the order of `problems`.
- A ruling's time only picks out the acceptance. If an edit to the log changes what that acceptance is worth, or its finding, the ruling stands while the case is still referred.
- No name is trimmed or changed, so an institution's name that's only spaces isn't empty.
- Second spellings are looked for in `teams`, `problems` and `institution_limits`. In a submission or a ruling, one is refused like any other unknown name.
- Any character from Unicode's ranges for right-to-left scripts counts as right-to-left text in the report, even an Arabic digit.
