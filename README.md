# Grant shortlist by comparison

An HTTP service that builds a ranked grant shortlist by handing volunteer readers two applications at
a time. It plays a knockout tournament in which a majority of a panel settles each match. For each
later place, it replays only the matches on the last winner's path.

## Running it

    stet build
    export ADMIN_TOKEN=change-this-to-a-long-random-text
    tmp/main

It listens on 127.0.0.1:8080, or on `HOST` and `PORT`, and keeps its data in data/, or in `DATA`.
Data from before the register of recusals is upgraded at the first start, and an earlier build can't
open it after that, so take a backup. That data doesn't say whether a conflict struck out a vote, so the
upgrade works it out. If a reader has several conflicts, and the rows can't show which struck out their
vote, each that may have is marked `struck_votes`, and can't be taken back.

A build from before panels could change may refuse the data once a panel has been made smaller, and
one from before disclosures once a reader has made one.

`ADMIN_TOKEN` needs at least 16 bytes. In another shell, with the same token exported:

```sh
call() { curl -s -H "Authorization: Bearer $1" -X "$2" "127.0.0.1:8080$3" --json "${4:-}"; echo; }
field() { python3 -c "import json, sys; print(json.load(sys.stdin)['$1'])"; }

round=/rounds/$(call $ADMIN_TOKEN POST /rounds '{"title":"Spring","shortlist_length":1}' | field id)
call $ADMIN_TOKEN POST $round/applications '{"title":"Choir","summary":"Sheet music"}'
call $ADMIN_TOKEN POST $round/applications '{"title":"Garden","summary":"Six raised beds"}'
ann=$(call $ADMIN_TOKEN POST $round/readers '{"name":"Ann"}' | field token)
bo=$(call $ADMIN_TOKEN POST $round/readers '{"name":"Bo"}' | field token)
call $ADMIN_TOKEN POST $round/start

for reader in $ann $bo; do
  call $reader POST /next
  call $reader POST /votes '{"winner":2,"loser":1}'
done

call $ADMIN_TOKEN GET $round/shortlist
```

Two readers are a majority of the usual panel of three, so the last call prints this, on one line:

    {"status":"finished","places":[{"place":1,"number":2,"title":"Garden"}],
     "comparisons":[{"winner":2,"loser":1,"votes_for":2,"votes_against":0}],"withdrawn":[]}

## Routes

Callers send a bearer token. A refusal is `{"error": code, "message": text}`. A list that has a `next`
goes on at `?from=NEXT`. `GET /healthz` is open to anyone. A write that repeats an `idempotency-key`
header within a day isn't done again, except for `POST /next`, which ignores that header.

| The administrator | |
|-|-|
| `POST /rounds` | `title`, `shortlist_length`, and optionally `panel_size` (odd, 3 by default), `head_start_minutes` (60) and `passes_per_reader` (3) |
| `GET /rounds`, `GET /rounds/R` | A round's `status` is `not_started`, `judging` or `finished` |
| `PATCH /rounds/R` | One or more of `shortlist_length`, `panel_size` and `passes_per_reader`, at any time |
| `POST /rounds/R/applications` | `title`, and optionally `summary`. They're numbered from 1 |
| `GET /rounds/R/applications`, `GET /rounds/R/applications/N` | The second also has the summary and the conflicts, without disclosures |
| `POST /rounds/R/applications/N/withdraw` | Withdraws it for good |
| `PUT /rounds/R/applications/N/conflicts/READER` | Enters a conflict, and strikes out that reader's votes on it. A disclosure becomes a conflict, with the same `by`, `reason` and `at` |
| `DELETE /rounds/R/applications/N/conflicts/READER` | Takes a conflict or a disclosure back, whoever entered it. It gets 409 `votes_struck` if the conflict struck out a vote |
| `POST /rounds/R/readers`, `GET /rounds/R/readers` | `name`. The reply has their `id`, and their `token`, which is shown only once |
| `POST`, `DELETE /rounds/R/readers/READER/token` | Replaces or revokes their token |
| `DELETE /rounds/R/readers/READER/passes` | Forgets their passes, so they have the full allowance and may be handed those pairs |
| `GET /rounds/R/recusals` | Each `conflict`, `disclosure` and `pass` that stands, oldest first, with its `kind`, `reader`, `name`, `applications`, `by`, `reason`, `at` and `struck_votes` |
| `POST /rounds/R/start` | Fixes the bracket, and starts handing out pairs |
| `GET /rounds/R/shortlist` | The places decided so far, and every settled comparison |
| `GET /rounds/R/matches` | Who voted how, and each match's `panel_size`. `?status=` is `open`, `settled`, `not_needed` or `short_of_readers`, which means that the round needs another reader |

| A reader | |
|-|-|
| `GET /me` | Their name, their round's title and their `passes_left` |
| `GET /applications` | The `number` and `title` of each that hasn't withdrawn, and whether they have a `conflict` with it |
| `POST /conflicts` | `application`, and optionally `reason`. It does what the administrator's entry does, but in a finished round a new one is a disclosure, and gets 202, as does each repeat of it |
| `POST /next` | `status` is `compare`, with the `pair` and `held_until`, or else `wait`, `not_started` or `finished` |
| `POST /votes` | `winner` and `loser`, by number. It gets 409 `already_voted` or `not_your_pair` unless they hold that pair |
| `POST /passes` | `pair`, as two numbers, and optionally `reason`. It gives back the pair that they hold, or gets 409 `not_your_pair` or `no_passes_left` |

A new reader gets 409 `name_taken` if the round has one of that name. Names are shown as they were entered.
They're compared without U+00AD, U+200B to U+200F, U+2060 and U+FEFF, with each run of white space as one
space, and ignoring case, spaces at either end and how an accent was typed. Other spellings, such as "IŞIK"
and "Işık", count as two people. Twins that an earlier build stored stay two readers, with their votes.

A disclosure changes no vote or place. If the round reopens, it keeps the reader from that application as a
conflict does. Look for disclosures in the register, and `PUT` the conflict if their votes should go.

A new `panel_size` goes for later matches and for each that isn't settled, and the votes already cast
still count. A settled match keeps its result and its panel, and a match with a withdrawn side keeps its
panel too. A smaller panel can settle a match at once, and takes the pair from any readers whose seats are
gone. If both sides would have a majority of it, as at 2–2 on a panel of 3, that match gets the smallest
panel on which they don't, here 5.

When a withdrawn application is bound to forfeit its next match, whoever its opponent turns out to be, the
matches that find its replacement open at once. They may wait until that opponent is known if, after a late
conflict, one of its settled results could still count there. If an earlier build left such matches
closed, they open when the server starts.

With `head_start_minutes` 0, no seat is ever kept. A real head start and a reader's hold go by the
machine's clock, so setting that back may lengthen them.

A round has at most 2,000 applications, 1,000 readers, a panel of 99, a head start of a week and 100
passes for each reader. A title, a name or a reason has up to 200 characters, and a summary up to 20,000.

## What's proved, and what's only tested

The proofs trust the store library, and cover the calls that don't panic. Signing in, reading a request,
sending its reply and saving to disk are only tested. After the first list, each proof is about the
function that does a route's work. That the route calls it, and that the store then accepts the change,
are only tested too.

Proved for every route:
- No reader ever has a vote on, or holds, a pair with an application that they have a conflict with.
  While their disclosure stands, they never hold such a pair or cast a vote on one.
- A reader has at most one vote on a pair, and can only cast it themselves, while they hold the pair.
  Only a conflict removes it. That conflict is never taken back, so they never hold the pair again. If
  the vote was struck out before there was a register of conflicts, that's only tested.
- While a reader's pass stands, they have no vote on that pair and don't hold it.
- A match has a winner exactly when one side has more than half of its panel, and is closed from that
  moment. It never has two winners. No more readers hold a pair than the fewest votes that could settle it.
- A new match has the panel size that its round has then, and a match's panel doesn't change while it's
  settled, in the change that reopens it, or once a side has withdrawn.
- Withdrawing an application changes no vote in any match, so every settled comparison stays.
- After every change, the open matches are exactly those that the bracket asks for, given the stored
  votes. None has a withdrawn side, and nobody holds a pair that isn't open. That a round from an earlier
  build is brought to this state at the start is only tested.

Proved of counting a vote:
- It's accepted exactly when the reader holds that pair. It counts for the application that the
  request named the winner, and changes no other vote.

Proved of conflicts and passes:
- A reader's declaration is accepted and stored exactly when the application is in their round. A repeat
  changes nothing. A new one is a disclosure exactly when the round is finished, and then changes no vote
  or place.
- The administrator's entry makes a disclosure a conflict, with the same author, reason and time.
- A conflict that's new, or was a disclosure, is marked `struck_votes` exactly when the reader had a vote
  on that application. Taking one back is refused exactly when it's so marked, and changes nothing else.
- A pass is accepted exactly when the reader holds that pair and has fewer passes than the round allows.
  It frees their seat and nobody else's, and changes no vote and nothing that they know.
- Forgetting a reader's passes removes all of theirs, and changes nothing else.
- Each application in a reader's list is in their round and hasn't withdrawn, and is marked exactly when
  they have a conflict or a disclosure on it. That none is missing, and their order, are only tested.

Proved of changing a round's panel size:
- It changes no vote. A settled match stays closed, with the same winner and panel, and a match is only
  ever won by the side that has more votes.
- Unless the `PATCH` has a new length too, each place that was decided stays as it was, and a finished
  round stays finished.
- Each of the round's unsettled matches gets the new size, unless a side has withdrawn. If both sides would
  have a majority of that, it gets the smallest size that avoids it. No other match's panel changes, and
  none does in a `PATCH` that has no `panel_size`.
- Passes and conflicts stay as they are.
- Giving a match its new size takes the pair only from readers whose seats are gone, and doesn't begin
  its head start again. The `PATCH` then works out which matches are needed, and it's only tested that
  this step leaves those matches' readers and head starts alone.

Proved of the shortlist, for any stored votes and withdrawals:
- It can be worked out for every round, at any stage.
- It lists each match that has a majority once, with its winner and its counts of votes, and no other.
- Its places are those that the bracket gives for these results. Unless the results go in a circle, no
  application is placed ahead of a remaining one that beat it, directly or through others.
- Nobody is listed twice, or after withdrawing.
- It says `finished` exactly when the round has started and has no open match.

Proved of the bracket, for any settled comparisons and withdrawals:
- It asks for no match that's settled or has a withdrawn side, and for none once the shortlist is
  full. Until then it asks for at least one, unless everyone who's left has a place.
- Each match that it asks for is needed: however the other matches go, it gives no further place until
  that one is settled, unless an application withdraws or a result is struck out.
- It only pairs the leaders of two halves of the bracket, or of a part of it. Each has beaten, directly
  or through others, everyone in its half who's still waiting for a place.
- A withdrawal leaves everyone else's places in their order. If the shortlist was finished and the
  application wasn't on it, the shortlist stays as it was and no match is asked for.

Proved of a reader's next pair:
- A new one is open, has a free seat, and is one that they may judge.
- They aren't kept waiting if there's such a pair and they know one of its applications, or its head
  start is over, or the round has none. Nor are they handed a pair of which they know fewer. Recording
  which applications they know is only tested.
- Handing it over takes no pair from a reader who has had it for less than 48 hours.
- The reply shows just the two applications of a pair that they hold, each with its own title and summary.

Proved of a reader's six routes (src/privacy.stet):
- While they hold a pair, no reply or refusal depends on how anyone else voted on it. That doesn't
  cover how long a reply takes, losing the pair because their time is up or the panel has shrunk, or what
  they're sent once they've given it up.

Checked by the store at every change, and not proved:
- A reader holds only one pair, only in their own round, and only while they have a token.
- No new reader has the name of another in their round. How names are compared is only tested.

Only tested:
- That a pass, a disclosure or a conflict that struck out no vote stays until the administrator removes
  it. The proofs keep a reader away from a pair only for as long as it's stored.
- The seats that are kept during a head start, which of two equally familiar pairs comes first, whose
  hold goes first when it lapses or the panel shrinks, revoked readers, and the list of matches with its
  `short_of_readers` and `panel_size`. Random rounds are compared at each step with a slow model, which
  says exactly which pair each reader is handed (src/model.tests).
- The register and `passes_left`, which are compared with that model too, and that no reader is shown
  another's conflicts or passes.
- The upgrade of old data, on stores that earlier builds wrote (src/old_conflicts.tests and
  src/old_rounds.tests).
- That the bracket asks at once for every match that the next place can't be given without, by trying
  every result of the others. After a late conflict, it may put one off.
- That a whole round takes no more matches than a knockout needs, and none whose result follows from
  the others. Neither holds once a late conflict has struck out a majority, and the second may not where an
  earlier build let a smaller panel settle a withdrawn application's match (NOTES.md).
- That a reader who doesn't hold a pair can't tell which side is ahead in it (src/privacy.tests).
- Who may call which route, that other valid requests are accepted, and what the other replies say.
- That an acknowledged vote, pass or change of panel survives crashes, disk faults and calls that overlap.
- The largest rounds, on the built server (test/large_round.py and slow/largest_rounds.sh).
