# Notes

## Open questions about the spec
None.

## Rules that must always hold
1. While a reader's conflict, disclosure or pass stands, they never hold or cast a vote on a pair that it
   covers. Only a disclosure leaves their earlier votes on such a pair counting.
2. Nobody votes twice on a pair, even if their first vote was struck out. So a conflict that struck out
   a vote is never taken back.
3. A match closes as soon as one side holds a majority of its full panel, and no sooner. The two sides
   never both hold one.
4. Withdrawing an application preserves every settled comparison between the others.
5. Nobody is asked for a comparison that the shortlist doesn't need, and each that it needs is open.
   After a late conflict, it needs each match that the bracket comes to, even if others imply its result,
   so that a struck vote doesn't decide who meets whom. A withdrawn application's replacement may then
   wait while one of its settled results could still count.
6. The shortlist follows from the comparisons: no application is passed over for one that the readers
   found weaker, unless the two are in a circle, and none is listed twice or after it has withdrawn.
7. A vote counts for the side that its reader named. Once it's acknowledged, nothing changes or loses it
   but a conflict that strikes it out.
8. Nothing that a reader is sent shows another's conflicts, disclosures or passes, or which side is ahead
   in an open match. While they hold a pair, none of it depends on how the others voted on that pair.
9. Changing the panel size never reopens a settled match or changes its result, and by itself never
   changes or removes a place that's already decided.

## Other rules that a user would notice

### Panels
- A match's panel changes only when the administrator sends a `panel_size` while it isn't settled. So
  conflicts and passes never shrink it, and a match that a conflict reopens has the panel that it had.
- Sending the size that the round already has counts as a change. A change also goes for a match that's
  `not_needed`, and can settle it.
- When a smaller panel has too few seats for its holders, those who have held the pair longest give it up,
  even within their 48 hours. It costs them no pass.

### Conflicts and passes
- A disclosure that the administrator makes a conflict keeps its place in the register. Entering any other
  conflict again changes nothing, not even its reason or who entered it.
- If a reader has conflicts with both sides of a pair that they voted on, only the first struck out
  that vote. A conflict that only took back a pair that they held struck out none.
- A pass uses up one of the reader's allowance until the administrator forgets their passes, even if the
  match closes, a side withdraws or they come to have a conflict with one. Lowering the allowance undoes
  no pass.
- A reader who has passed on a pair doesn't count toward its kept seats or against `short_of_readers`.
  They may be handed each side against another.

### The bracket
- The bracket is seeded in the order that applications were entered, and takes no more of them once
  the round has started. A withdrawn one still counts toward the round's 2,000.
- If A beat W and W beat C, then A stays ahead of C after W withdraws, and nobody is asked to compare them.
- A pair is taken back if the shortlist stops needing it. If it's needed again, its votes count and
  it gets a new head start.

### Readers
- A reader belongs to one round, and can be added at any time.
- Revoking a reader's token frees their pair. Their votes still count, and their name is still taken.
- Passing on an application, or seeing its title, doesn't count as knowing it. A reader is handed a pair of
  which they know both before one of which they know one, and then the first in the bracket.
- During a match's head start, a seat is kept for each reader who knows one of the pair and could
  still take it, even if they're busy with another pair. After that anyone may have it, so that an absent
  volunteer can't stall the round.
- Asking again returns the pair that a reader holds. Of the holders whose 48 hours are up, the one who has
  held it longest is the first to lose it.
- A reader sees the titles in their round, and the summaries of only the pair that they hold. They never
  see a tally, a place or another reader.
- A reader may still work some things out. Being offered a seat can tell them that others disagreed, and
  what they're handed after their vote can tell them who won. If a conflict reopens a match, a reader who
  met its winner in a later one can tell which side had led, and is favored for the replay. Keeping or
  losing a pair when the panel shrinks can tell them whether others agreed, but not on which side.
