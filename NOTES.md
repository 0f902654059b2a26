# Notes

## Open questions about the spec
- **What is "the full panel"?** Here it's an odd number of seats on each match, which the
  administrator chooses for the round. Any reader without a conflict may fill one. Conflicts never
  shrink the panel, so a match that runs out of readers waits until the administrator adds one.
- **What if a conflict is entered after the reader has voted?** Their votes on that application are
  struck out, and a match that loses its majority is played on. That can change places that were
  already decided. A conflict can't be taken back, since the reader could then vote a second time.
- **Do a withdrawn application's settled matches still count?** Yes. If A beat W and W beat C, then A
  stays ahead of C after W withdraws, and nobody is asked to compare them. So a withdrawal never
  reorders the places that are decided. W gets no place, and is never handed out again.
- **How strongly are readers who know one of the pair favored?** They get a head start on each new
  match, of an hour unless the round says otherwise. After that anyone may have it, so that an
  absent volunteer can't stall the round.

## Rules that must always hold
1. Nobody judges an application that they have a conflict with.
2. Nobody votes twice on a pair.
3. A match closes as soon as one side holds a majority of the full panel, and no sooner.
4. Withdrawing an application preserves every settled comparison between the others.
5. Nobody is asked for a comparison that the shortlist doesn't need.
6. The shortlist follows from the comparisons: no application is passed over for one that the readers
   found weaker, and none is listed twice or after it has withdrawn.
7. A vote that was acknowledged is never lost, unless a conflict strikes it out.
