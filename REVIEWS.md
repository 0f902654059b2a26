# Reviews

## 2027-01-07, at 5c32229

One small bug, which delays a round. I found no wrong shortlist, lost vote, leak or panic.

### What I tried
All of it was on the built server.
- About 3,000 random rounds (450,000 steps) of votes, passes, conflicts, withdrawals, new panels and
  lengths, and kills, with the votes, panels, match statuses and places checked by a separate script.
- Each administrator's route as a stranger, a reader and a reader of another round. Odd names, numbers,
  JSON and cursors. Repeated idempotency keys, also across a restart. The README's example.
- Sixteen readers voting while the panel changed and the server was killed. No acknowledged vote was lost.
- A second server on the same data, and a journal that was cut short or missing: each is refused at the
  start. Data behind a link opens.
- Upgrading 60 random rounds from the build before the register. Of 444 conflicts, each that struck out a
  vote was marked, and so were 6 that were in doubt. Those from the same millisecond may swap places.
- 2,000 of the longest summaries, and 150,000 votes from 990 readers on a panel of 99. No `POST /next`
  took over 35 ms, and a restart took under half a second.

I didn't wait for a hold to lapse or a head start to end, and only read that code.

### Bug: after a withdrawal, a match that's needed isn't opened
**Input.** A round has eight applications, one place, a panel of 1 and no head start. Its one reader, Ann,
has a conflict with 1. After the start she votes 3 over 4, 5 over 6, 7 over 8 and 5 over 7, asking for a
pair before each. The administrator withdraws 5, and Ann sends `POST /next`.

**The right answer** is the pair 6 and 7. First place can't be given without that match, whoever wins among
1 to 4, and rule 5 in NOTES.md says that each comparison that the shortlist needs is open. If 5 withdraws
before its first match, she is handed 6 and 7.

**The program** answers `wait`, and `GET /rounds/R/matches` has no match of 6 and 7. With more readers, it
opens only once 1 v 2 and then 1 v 3 are settled. So volunteers sit idle while there's work for them, for
as long as the other half of the bracket is slow or short of readers. The places aren't affected.

### For the owner to decide
NOTES.md names each of these, so they aren't counted as bugs. I saw each happen.
1. **A smaller panel can undo a finished shortlist.** Take four applications, two places and a panel of 3.
   1 beats 2, 3 beats 4, and one reader votes 3 over 1. Then 1 withdraws, 2 beats 3 by 2–0, and the round
   is finished with 2, 3. After a `PATCH` of `{"panel_size":1}`, 3 is first and 2 has no place, because of
   that one vote against a withdrawn application. NOTES.md says that places can change, but not that the
   round can also go back to `judging`, as it does here. Readers may then strike out their own votes again.
   Should a withdrawn application's match keep its old panel?
2. **A tie keeps its larger panel, even once it's no longer a tie.** Two readers split 1–1 on a panel of 3,
   and a `PATCH` to 1 gets 200, but the match keeps 3 and stays `short_of_readers`. It still does after a
   conflict makes it 1–0, until the administrator sends the size again.
3. **A smaller panel can waste a reader's work.** Three readers hold a pair on a panel of 5. After a `PATCH`
   to 3, the one who has had it longest gets 409 `not_your_pair` for their vote, well within `held_until`.
   Keeping or losing a pair also tells a reader whether the others agreed: at 1–1 they keep it, and at
   2–0 they don't.
4. **One reader can take away a place that's decided.** While second place was being judged, a reader who
   had voted for the winner declared a conflict with it, and the shortlist was empty again. The
   administrator can't take that conflict back.
5. **One person who's entered twice can settle a match.** "Ann Lee" with one space and with two were both
   accepted, and made a majority. "Ann" with and without a zero-width space after it also count as two
   readers, as do the Turkish "IŞIK" and "Işık".
