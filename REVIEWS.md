# Reviews

## 2027-01-07, at 5c32229

One small bug, which delays a round. I found no wrong shortlist, lost vote, leak or panic.

### What I tried
All of it was on the built server.
- About 3,000 random rounds (450,000 steps) of votes, passes, conflicts, withdrawals, new panels and
  lengths, and kills, with the votes, panels, match statuses and places checked by a separate script.
- Each administrator's route as a stranger, a reader and a reader of another round. Odd names, numbers,
  JSON and cursors. Repeated idempotency keys, also across a restart. The README's example.
- Sixteen readers voting while the panel changed and the server was killed. No acknowledged vote was lost.
- A second server on the same data, and a journal that was cut short or missing: each is refused at the
  start. Data behind a link opens.
- Upgrading 60 random rounds from the build before the register. Of 444 conflicts, each that struck out a
  vote was marked, and so were 6 that were in doubt. Those from the same millisecond may swap places.
- 2,000 of the longest summaries, and 150,000 votes from 990 readers on a panel of 99. No `POST /next`
  took over 35 ms, and a restart took under half a second.

I didn't wait for a hold to lapse or a head start to end, and only read that code.

### Bug: after a withdrawal, a match that's needed isn't opened
**Input.** A round has eight applications, one place, a panel of 1 and no head start. Its one reader, Ann,
has a conflict with 1. After the start she votes 3 over 4, 5 over 6, 7 over 8 and 5 over 7, asking for a
pair before each. The administrator withdraws 5, and Ann sends `POST /next`.

**The right answer** is the pair 6 and 7. First place can't be given without that match, whoever wins among
1 to 4, and rule 5 in NOTES.md says that each comparison that the shortlist needs is open. If 5 withdraws
before its first match, she is handed 6 and 7.

**The program** answers `wait`, and `GET /rounds/R/matches` has no match of 6 and 7. With more readers, it
opens only once 1 v 2 and then 1 v 3 are settled. So volunteers sit idle while there's work for them, for
as long as the other half of the bracket is slow or short of readers. The places aren't affected.

### For the owner to decide
NOTES.md names each of these, so they aren't counted as bugs. I saw each happen.
1. **A smaller panel can undo a finished shortlist.** Take four applications, two places and a panel of 3.
   1 beats 2, 3 beats 4, and one reader votes 3 over 1. Then 1 withdraws, 2 beats 3 by 2–0, and the round
   is finished with 2, 3. After a `PATCH` of `{"panel_size":1}`, 3 is first and 2 has no place, because of
   that one vote against a withdrawn application. NOTES.md says that places can change, but not that the
   round can also go back to `judging`, as it does here. Readers may then strike out their own votes again.
   Should a withdrawn application's match keep its old panel?
2. **A tie keeps its larger panel, even once it's no longer a tie.** Two readers split 1–1 on a panel of 3,
   and a `PATCH` to 1 gets 200, but the match keeps 3 and stays `short_of_readers`. It still does after a
   conflict makes it 1–0, until the administrator sends the size again.
3. **A smaller panel can waste a reader's work.** Three readers hold a pair on a panel of 5. After a `PATCH`
   to 3, the one who has had it longest gets 409 `not_your_pair` for their vote, well within `held_until`.
   Keeping or losing a pair also tells a reader whether the others agreed: at 1–1 they keep it, and at
   2–0 they don't.
4. **One reader can take away a place that's decided.** While second place was being judged, a reader who
   had voted for the winner declared a conflict with it, and the shortlist was empty again. The
   administrator can't take that conflict back.
5. **One person who's entered twice can settle a match.** "Ann Lee" with one space and with two were both
   accepted, and made a majority. "Ann" with and without a zero-width space after it also count as two
   readers, as do the Turkish "IŞIK" and "Işık".

## 2027-01-07, at 99672fb

A second look at the same code, where the first review didn't go. I found one very small bug, which needs
the machine's clock to be set back. The first review's bug and questions still stand.

### What I tried
All of it was on the built server. To pass time, I shifted the clock that its process sees.
- 769 random rounds (115,000 steps) with lapsed holds, head starts of up to a week, revoked and replaced
  tokens, and 353 kills. A separate script checked each pair that was handed out, who lost a seat, and
  `short_of_readers`. Also the last seconds of a hold, and of an idempotency key's day.
- The largest counts all at once: 2,000 places, 1,000 readers and a panel of 99, with a fifth of the votes
  dissenting. Its 1.2 million votes gave the right order, and no call for a pair or a vote took over
  160 ms. It used about 210 MB, and a restart took under a second.
- 150 rounds in which sixteen callers voted, passed, declared conflicts, withdrew applications and
  revoked tokens at once. The stored votes and the register matched what had been acknowledged.
- Upgrading 20,000 old conflicts, with a kill at each of 30 moments. The register was always the same.
- Going back to the build before panels could change. It gave the same shortlist, or refused the data and
  left it unharmed, as README.md warns.
- A journal that can't be written, and data that's deleted or overwritten while in use. The next vote gets
  507 or 503. Also odd administrator's tokens, misspelled fields, and a cursor from another round.

### Bug: if the clock is set back, a round with no head start gets one
**Input.** A round has three applications, one place, a panel of 1, `head_start_minutes` 0 and the readers
Ann and Bo. Ann asks for a pair and votes 2 over 3. The machine's clock is set back ten minutes, and Bo
sends `POST /next`.

**The right answer** is the pair 1 and 2. Its seat is free, NOTES.md keeps seats only during a head start,
and this round has none.

**The program** answers `wait`, even after a restart, until the clock has caught up. It does the same for
a step of an hour or a day, but not for one of a minute. The places aren't affected.

### For the owner to decide
These aren't counted as bugs. I saw each happen.
1. **A reader can decide a place for an application that they tried to declare a conflict with.** With three
   applications, one place and a panel of 1, Ann votes 2 over 3 and 2 over 1. She declares a conflict with
   3, and gets 409 `round_finished`, as the ticket asked, so the register stays empty. Then 2 withdraws,
   she's handed 1 and 3, and her vote puts 3 first. Should the administrator be shown such a declaration?
2. **Conflicts get around the limit on passes.** With eight applications and `passes_per_reader` 0, Ann
   declared conflicts with 1, 3 and 5 as each was handed to her, and so reached 7 and 8 without voting.
   The register does show those conflicts.
3. **The shortlist doesn't warn of a circle.** With two places, 1 beats 2, 3 beats 4, 1 beats 3 and 2 beats
   3. A late conflict reopens 1 v 3, which 3 wins, and 1 beats 4. Then 3 is first, and 2, which beat it, has
   no place. That's the accepted rule, but only reading through `comparisons` reveals it.
4. **An absent reader can stall a round unseen.** Of two readers on a panel of 3, one voted and the other
   took the pair and left. Thirty days later the match was still `open`, and not `short_of_readers`, and
   the list of matches doesn't say how long a pair has been held.
5. **Coming back doesn't renew a hold.** A reader who asks again after three days gets `compare`, with a
   `held_until` in the past. The next reader to ask took that seat, although another pair was free, and
   the first one's vote got 409 `not_your_pair`.
6. **Changing the data's files under a running server can go unnoticed.** If the folder is renamed and a
   copy is put in its place, votes still get 204, but go to the renamed folder, so a restart doesn't have
   them. If the files are replaced by copies, votes get 503, but `/healthz` still says `ok`.
7. **The upgrade trusts the times of old conflicts.** On the build before the register, Ann voted on 1 v 2,
   and her conflict with 1 struck that out. The clock went back an hour, and her conflict with 2 was
   entered. The upgrade marks only the one with 2, so the one with 1 can be taken back. The rows can't show
   the true order, and she still can't vote on that pair again.
