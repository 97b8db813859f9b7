# Notes

## Open questions about the spec

The spec is a short brief. Each question has the answer that the program uses until the owner gives another.

- **What are the "announcement times"?** Each submission has two: when the team saw its original verdict, and when it was told the corrected one.
- **What can a remedy policy choose?** Whether a false acceptance that misled a team is upheld, revoked or referred for a ruling, how much notice of a correction is fair, and whether time spent idle is refunded.
- **Is time lost on needless retries made up on other problems?** No. The retries are disregarded, but the log can't show what the team would have done instead.
- **What is "the same history"?** The same submission times, verdicts and announcements on a problem, up to the first truly correct submission. An invitation is part of a team's history too, so of two otherwise equal teams below the line, only the one with a confirmed invitation has a place.
- **Who qualifies on a tie for the last place?** All of the tied teams, since any choice among them could treat equal histories differently.
- **Can a team qualify with nothing solved?** Not unless the judges say so. Otherwise one spare place would go to every team that scored nothing.

## Rules that must always hold

1. Nothing that we submit after our first truly correct program adds a penalty.
2. A correct program counts, no later than when we submitted it, whatever verdict we saw.
3. A team with the same history as ours gets the same remedy, even when the judges rule on a case by hand.
4. Our confirmed invitation is never withdrawn.
5. If we qualify on the revised standings, we get a place, however many invitations are protected.
6. The organizers are asked for just as many extra places as it takes to seat everyone.
7. If we stopped work because of a false acceptance, the judges are told.
