# Notes

## Open questions about the spec
- **What is "the full panel"?** Here it's an odd number of seats on each match, which the
  administrator chooses for the round. Any reader without a conflict may fill one. Conflicts never
  shrink the panel, so a match that runs out of readers waits until the administrator adds one.
- **What if a conflict is entered after the reader has voted?** Their votes on that application are
  struck out, and a match that loses its majority is played on. That can change places that were
  already decided.
- **Should a match that's struck out be replayed if other comparisons imply its result?** Here it is,
  so that the struck vote doesn't decide who meets whom. But the new result can make a circle. Say A
  beat B, B beat C, and A's win over C is struck out. If C wins the replay, a shortlist of two can go
  from A, B to B, C, though A beat B. Skipping such matches would ask for less and make no circles, but
  would keep an order that the struck vote helped to shape.
- **May a conflict that was entered by mistake be taken back?** Here it can't, since a reader whose
  vote was struck out could then vote a second time. It could safely be allowed if it struck out none.
- **Do a withdrawn application's settled matches still count?** Yes. If A beat W and W beat C, then A
  stays ahead of C after W withdraws, and nobody is asked to compare them. So a withdrawal never
  reorders the places that are decided. W gets no place, and is never handed out again.
- **How strongly are readers who know one of the pair favored?** They get a head start on each new
  match, of an hour unless the round says otherwise. After that anyone may have it, so that an
  absent volunteer can't stall the round.
- **How much may a reader work out?** They're never shown a tally or a place. But only needed
  comparisons are asked for, so being offered a seat can tell them that others disagreed, and what
  they're handed after their vote can tell them who won. If a conflict reopens a match, a reader who
  met its winner in a later one can tell which side had led, and is favored for the replay.

## Rules that must always hold
1. Nobody judges an application that they have a conflict with.
2. Nobody votes twice on a pair.
3. A match closes as soon as one side holds a majority of the full panel, and no sooner.
4. Withdrawing an application preserves every settled comparison between the others.
5. Nobody is asked for a comparison that the shortlist doesn't need, and each that it needs is open.
   After a late conflict, it needs each match that the bracket comes to, even if others imply its result.
6. The shortlist follows from the comparisons: no application is passed over for one that the readers
   found weaker, unless the two are in a circle, and none is listed twice or after it has withdrawn.
   A vote counts for the side that its reader named.
7. A vote that was acknowledged is never lost, unless a conflict strikes it out.
8. Nothing that a reader is sent shows which side is ahead in an open match. While they hold a
   pair, nothing that they're sent depends on how the others voted on it.

## Other rules that a user would notice
- The bracket is seeded in the order that applications were entered, and takes no more of them once
  the round has started. A withdrawn one still counts toward the round's 2,000.
- If the settled comparisons go in a circle, which takes a late conflict, the bracket's order decides.
- A reader belongs to one round, and can be added at any time. Two readers of a round can't have the
  same name, ignoring case and spaces at either end. Any other spelling counts as another person.
- A reader sees only the pair that they hold, and never a tally, a place or another reader.
- A reader holds one pair at a time, and asking again returns it. They can't skip it. After 48 hours
  another reader may take their seat, but until one does, they can still vote. The reader who has
  held it longest is the first to lose it.
- A pair is taken back if the shortlist stops needing it. If it's needed again, its votes count and
  it gets a new head start.
- A reader knows an application once they've voted on it. They're handed a pair of which they know
  both before one of which they know one, and then the first in the bracket.
- During a match's head start, a seat is kept for each reader who knows one of the pair and could
  still take it, even if they're busy with another pair.
- Revoking a reader's token frees their pair, and leaves their votes as they are.
