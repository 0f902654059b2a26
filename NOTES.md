# Notes

## Open questions about the spec
None.

## Rules that must always hold
1. While a reader's conflict or disclosure stands, they never hold a pair with that application, or cast
   a vote on one. Only a disclosure leaves their earlier votes counting.
2. Nobody votes twice on a pair, even if their first vote was struck out. So a conflict that struck out
   a vote is never taken back.
3. A match closes as soon as one side holds a majority of its full panel, and no sooner. The two sides
   never both hold one.
4. Withdrawing an application preserves every settled comparison between the others.
5. Nobody is asked for a comparison that the shortlist doesn't need, and each that it needs is open.
   After a late conflict, it needs each match that the bracket comes to, even if others imply its result,
   and a withdrawn application's replacement may wait while one of its settled results could still count.
6. The shortlist follows from the comparisons: no application is passed over for one that the readers
   found weaker, unless the two are in a circle, and none is listed twice or after it has withdrawn.
   A vote counts for the side that its reader named.
7. A vote that was acknowledged is never lost, unless a conflict strikes it out.
8. Nothing that a reader is sent shows which side is ahead in an open match. While they hold a
   pair, nothing that they're sent depends on how the others voted on it.
9. While a reader's pass stands, they never hold or vote on that pair.
10. Passing, forgetting passes, making a disclosure and taking back a conflict change no vote.
11. No reader is shown another's conflicts, disclosures or passes.
12. Changing the panel size changes no vote.
13. Changing the panel size never reopens a settled match, or changes its result.
14. Changing only the panel size never changes or removes a place that's already decided.

## Other rules that a user would notice
- The full panel is an odd number of seats on each match, which the administrator chooses for the
  round. Conflicts and passes never shrink it, so a match that runs out of readers waits for another.
- A new panel size goes for every later match, and for each that isn't settled, whose votes still count.
  If they're a majority of the new panel, the match is settled at once, even if it was `not_needed`.
- A match with a withdrawn side keeps its panel. If an earlier build let a smaller one settle it, it stays
  settled.
- A match's panel changes only when the administrator sends a `panel_size` while it isn't settled, even
  the size that the round already has. So a match that a conflict reopens has the panel that it had.
- If a smaller panel would give both sides a majority, that match alone gets the smallest panel on which
  they can't both have one. That's 5 for 2–2, where the next vote decides, and for 3–2, which is settled.
- When a smaller panel has too few seats for its holders, those who have held the pair longest give it up,
  even within their 48 hours. It costs them no pass.
- A larger panel takes no pair from anyone, and no change of size begins an open match's head start again.
- A conflict that comes after the reader has voted strikes out their votes on that application, and a
  match that loses its majority is played on. That can change places that were already decided, so
  a reader's new one in a finished round is a disclosure, until the administrator enters or removes it.
- Such a match is replayed even if other comparisons imply its result, so that the struck vote doesn't
  decide who meets whom. The new result can make a circle.
- Repeating a conflict changes nothing, not even its reason or who entered it. A disclosure that the
  administrator makes a conflict keeps its place in the register.
- If a reader has conflicts with both sides of a pair that they voted on, only the first struck out
  that vote. A conflict that only took back a pair that they held struck out none.
- A conflict that was stored before the register counts as having struck out a vote, and so stays,
  whenever the stored rows leave that in doubt.
- A withdrawn application's settled matches still count. If A beat W and W beat C, then A stays ahead of
  C after W withdraws, and nobody is asked to compare them. W gets no place, and is never handed out again.
- The bracket is seeded in the order that applications were entered, and takes no more of them once
  the round has started. A withdrawn one still counts toward the round's 2,000.
- If the settled comparisons go in a circle, the bracket's order decides. That takes a late conflict, or
  an earlier build's settling of a withdrawn application's match.
- A reader belongs to one round, and can be added at any time. A new one can't have the name of
  another in the round, even one whose token is revoked. README.md says how names are compared.
- A reader sees the titles in their round, and the summaries of only the pair that they hold. They never
  see a tally, a place or another reader.
- A reader may still work some things out. Being offered a seat can tell them that others disagreed, and
  what they're handed after their vote can tell them who won. If a conflict reopens a match, a reader who
  met its winner in a later one can tell which side had led, and is favored for the replay. Keeping or
  losing a pair when the panel shrinks can tell them whether others agreed, but not on which side.
- A reader holds one pair at a time, and asking again returns it. After 48 hours another reader may
  take their seat, but until one does, they can still vote or pass. The reader who has held it longest is
  the first to lose it.
- A pass uses up one of the reader's allowance until the administrator forgets their passes, even if the
  match closes, a side withdraws or they come to have a conflict with one. Lowering the allowance undoes
  no pass.
- A reader who has passed on a pair isn't handed it again, even if it reopens, and doesn't count toward
  its kept seats or against `short_of_readers`. They may be handed each side against another.
- A pair is taken back if the shortlist stops needing it. If it's needed again, its votes count and
  it gets a new head start.
- A reader knows an application once they've voted on it, and not from passing on it or seeing its title.
  They're handed a pair of which they know both before one of which they know one, and then the first in
  the bracket.
- During a match's head start, a seat is kept for each reader who knows one of the pair and could
  still take it, even if they're busy with another pair. After that anyone may have it, so that an absent
  volunteer can't stall the round.
- Revoking a reader's token frees their pair, and leaves their votes as they are.
