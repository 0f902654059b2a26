# Grant shortlist by comparison

This is an HTTP service for a nonprofit whose volunteer readers disagree about scores, but can say which
of two grant applications is stronger. An administrator enters the applications and the readers. The
service hands each reader two applications at a time, asks only for the comparisons that it still needs,
and returns a ranked shortlist with the comparisons behind it.

## Running a round

A round is one competition for grants. First build the server and start it, with a token of at least 16
bytes for the administrator:

    stet build
    export ADMIN_TOKEN=change-this-to-a-long-random-text
    tmp/main

It listens on 127.0.0.1:8080, or on `HOST` and `PORT`, and keeps its data in data/, or in `DATA`. In
another shell, this plays a round with two applications and two readers:

```sh
ADMIN_TOKEN=change-this-to-a-long-random-text
call() { curl -s -H "Authorization: Bearer $1" -X "$2" "127.0.0.1:8080$3" --json "${4:-}"; echo; }
field() { python3 -c "import json, sys; print(json.load(sys.stdin)['$1'])"; }

round=/rounds/$(call $ADMIN_TOKEN POST /rounds '{"title":"Spring","shortlist_length":1}' | field id)
call $ADMIN_TOKEN POST $round/applications '{"title":"Choir","summary":"Sheet music"}'
call $ADMIN_TOKEN POST $round/applications '{"title":"Garden","summary":"Six raised beds"}'
ann=$(call $ADMIN_TOKEN POST $round/readers '{"name":"Ann"}' | field token)
bo=$(call $ADMIN_TOKEN POST $round/readers '{"name":"Bo"}' | field token)
call $ADMIN_TOKEN POST $round/start

for reader in $ann $bo; do
  call $reader POST /next
  call $reader POST /votes '{"winner":2,"loser":1}'
done

call $ADMIN_TOKEN GET $round/shortlist
```

Two readers are a majority of the usual panel of three, so the last call prints this, on one line:

    {"status":"finished","places":[{"place":1,"number":2,"title":"Garden"}],
     "comparisons":[{"winner":2,"loser":1,"votes_for":2,"votes_against":0}],"withdrawn":[]}

## How a round works

**Matches.** The applications play a knockout tournament, whose bracket is fixed when the round starts.
Its winner takes first place, and each later place replays only the matches on the last winner's path. A
match has a *panel*, which is an odd number of seats, and is *settled* once one side has the votes of more
than half of them.

**Holds.** A reader who asks for a pair takes a seat, and *holds* that one pair until they vote. After 48
hours another reader may take their seat, but until one does, they can still vote or pass.

**Head starts.** A reader *knows* an application once they've voted on it. The service favors readers who
know one of a pair, since they have less to read. A new match's seats are kept for them for a while, which
is its *head start*. With `head_start_minutes` 0, no seat is ever kept.

**Passes.** A reader who can't judge a pair may *pass*, which gives it back. The round limits each
reader's passes, so that they can't hunt for a favorite.

**Conflicts.** A reader is never handed an application with which they have a conflict of interest. They
can declare one, or the administrator can enter it. A *late conflict* comes after they've voted on that
application. It strikes out those votes, and a match that loses its majority is played on. Its new result
can make a *circle*, in which A beat B, B beat C and C beat A. The bracket's order then decides the places.

**Disclosures.** A conflict that a reader declares in a finished round is a *disclosure*, which changes no
vote or place. If the round reopens, it keeps the reader from that application as a conflict does. The
*register* lists a round's conflicts, disclosures and passes. Look for disclosures there, and `PUT` the
conflict if that reader's votes should go.

**Withdrawals.** An application that withdraws gets no place. Its settled matches still count, and it
forfeits the others. When it's bound to forfeit its next match, whoever its opponent turns out to be, the
matches that find its replacement open at once. They may wait until that opponent is known if, after a late
conflict, one of its settled results could still count there.

**Changing the panel.** A new `panel_size` goes for later matches and for each that isn't settled, and the
votes already cast still count. A settled match keeps its result and its panel, and a match with a withdrawn
side keeps its panel too. A smaller panel can settle a match at once, and takes the pair from any readers
whose seats are gone. If both sides would have a majority of it, as at 2–2 on a panel of 3, that match gets
the smallest panel on which they don't, here 5.

**Readers' names.** Someone who was entered twice, as *twins*, could vote twice. So a new reader gets 409
`name_taken` if the round has one of that name. Names are shown as they were entered. They're compared
without U+00AD, U+200B to U+200F, U+2060 and U+FEFF, with each run of white space as one space, and ignoring
case, spaces at either end and how an accent was typed. Other spellings, such as "IŞIK" and "Işık", count as
two people.

## Routes

Callers send a bearer token. A refusal is `{"error": code, "message": text}`. A list that has a `next`
goes on at `?from=NEXT`. `GET /healthz` is open to anyone. A write that repeats an `idempotency-key`
header within a day isn't done again, except for `POST /next`, which ignores that header.

| The administrator | |
|-|-|
| `POST /rounds` | `title`, `shortlist_length`, and optionally `panel_size` (odd, 3 by default), `head_start_minutes` (60) and `passes_per_reader` (3) |
| `GET /rounds`, `GET /rounds/R` | A round's `status` is `not_started`, `judging` or `finished` |
| `PATCH /rounds/R` | One or more of `shortlist_length`, `panel_size` and `passes_per_reader`, at any time |
| `POST /rounds/R/applications` | `title`, and optionally `summary`. They're numbered from 1 |
| `GET /rounds/R/applications`, `GET /rounds/R/applications/N` | The second also has the summary and the conflicts, without disclosures |
| `POST /rounds/R/applications/N/withdraw` | Withdraws it for good |
| `PUT /rounds/R/applications/N/conflicts/READER` | Enters a conflict, and strikes out that reader's votes on it. A disclosure becomes a conflict, with the same `by`, `reason` and `at` |
| `DELETE /rounds/R/applications/N/conflicts/READER` | Takes a conflict or a disclosure back, whoever entered it. It gets 409 `votes_struck` if the conflict struck out a vote |
| `POST /rounds/R/readers`, `GET /rounds/R/readers` | `name`. The reply has their `id`, and their `token`, which is shown only once |
| `POST`, `DELETE /rounds/R/readers/READER/token` | Replaces or revokes their token |
| `DELETE /rounds/R/readers/READER/passes` | Forgets their passes, so they have the full allowance and may be handed those pairs |
| `GET /rounds/R/recusals` | Each `conflict`, `disclosure` and `pass` that stands, oldest first, with its `kind`, `reader`, `name`, `applications`, `by`, `reason`, `at` and `struck_votes` |
| `POST /rounds/R/start` | Fixes the bracket, and starts handing out pairs |
| `GET /rounds/R/shortlist` | The places decided so far, and every settled comparison |
| `GET /rounds/R/matches` | Who voted how, and each match's `panel_size`. `?status=` is `open`, `settled`, `not_needed` or `short_of_readers`, which means that the round needs another reader |

| A reader | |
|-|-|
| `GET /me` | Their name, their round's title and their `passes_left` |
| `GET /applications` | The `number` and `title` of each that hasn't withdrawn, and whether they have a `conflict` with it |
| `POST /conflicts` | `application`, and optionally `reason`. It does what the administrator's entry does, but in a finished round a new one is a disclosure, and gets 202, as does each repeat of it |
| `POST /next` | `status` is `compare`, with the `pair` and `held_until`, or else `wait`, `not_started` or `finished` |
| `POST /votes` | `winner` and `loser`, by number. It gets 409 `already_voted` or `not_your_pair` unless they hold that pair |
| `POST /passes` | `pair`, as two numbers, and optionally `reason`. It gives back the pair that they hold, or gets 409 `not_your_pair` or `no_passes_left` |

## Limits

- A round has at most 2,000 applications, 1,000 readers, a panel of 99, a head start of a week and 100
  passes for each reader. A title, a name or a reason has up to 200 characters, and a summary up to 20,000.
- Starting a round that has no applications finishes it for good.
- Asking again doesn't renew a hold, so `held_until` can be in the past. A holder who never comes back
  leaves the match `open`, and not `short_of_readers`, even if nobody else could take their seat.
- Holds and head starts go by the machine's clock, so setting that back may lengthen them.
- A tied match that couldn't take a smaller panel keeps its larger one, even once it's no longer tied,
  until the administrator sends the size again.
- While a round is being judged, a reader's own conflict can take away a place that was decided.
- Conflicts get around the limit on passes, since a reader can declare any number of them.
- Nothing points out a circle, or twins that an earlier build stored. To find them, read the shortlist's
  `comparisons` and the list of readers.
- The data's folder mustn't be moved or replaced while the server is running. Votes may then be refused, or
  saved where the next start won't find them, and `/healthz` doesn't notice.
- Idempotency keys are kept for a day, with no limit on their number.

## Upgrading

Take a backup before you start a new build on old data, since you may not be able to go back.

- Data from before the register is upgraded at the first start, and an earlier build can't open it after
  that. That data doesn't say whether a conflict struck out a vote, so the upgrade works it out. If a reader
  has several conflicts, and the rows can't show which struck out their vote, each that may have is marked
  `struck_votes`, and can't be taken back. So is any other that the rows leave in doubt.
- The upgrade trusts the times of those old conflicts. If the clock was set back between two of them, it
  may mark the wrong one.
- A build from before panels could change may refuse the data once a panel has been made smaller, and one
  from before disclosures may once a reader has made one.
- Twins that an earlier build stored stay two readers, with their votes.
- If an earlier build left closed the matches that find a withdrawn application's replacement, they open
  when the server starts.
- If an earlier build let a smaller panel settle a withdrawn application's match, it stays settled. That can
  make a circle too.

## What's proved, and what's only tested

An administrator can rely on these, which are proved:
- **Nobody judges an application while they have a conflict with it.** They don't hold it, and have no vote
  on it. A disclosure leaves only the votes that they had already cast.
- **Nobody votes twice on a pair.** A vote counts for the side that its reader named, and only their
  conflict removes it.
- **A match closes as soon as one side has a majority of its full panel,** and has no winner before that.
- **Withdrawing an application or changing the panel changes no vote,** and no settled comparison.
- **The shortlist follows from the votes.** Unless the results go in a circle, no application is placed
  ahead of a remaining one that beat it, directly or through others.
- **Readers are asked only for matches that the bracket needs** to give its next place.

The proofs trust the store library, and cover the calls that don't panic. Signing in, reading a request,
sending its reply, saving to disk and upgrading old data are only tested. Most of the proofs are about the
function that does a route's work. That the route calls it, and that the store then accepts the change, are
only tested too.

### The proofs in detail

These hold for every route, as do the guarantees above about conflicts, second votes and majorities:
- Only a reader can cast their vote, while they hold the pair. A conflict that removed it is never taken
  back, so they never hold the pair again. For a vote that was struck out before there was a register,
  that's only tested.
- While a reader's pass stands, they have no vote on that pair and don't hold it.
- A match never has two winners, or more holders than the fewest votes that could settle it. It starts with
  its round's panel, and that doesn't change while it's settled, in the change that reopens it, or once a
  side has withdrawn.
- After every change, the open matches are exactly those that the bracket asks for. None has a withdrawn
  side, and nobody holds a pair that isn't open.

These hold for the functions that do the routes' work:
- **A vote** is accepted exactly when the reader holds that pair, and changes no other vote.
- **A reader's conflict** is accepted and stored exactly when the application is in their round, and a
  repeat changes nothing. A new one is a disclosure exactly when the round is finished, and then changes no
  vote or place. The administrator's entry makes it a conflict, with the same author, reason and time.
- **`struck_votes`** is set exactly when the reader had a vote on the application as their conflict took
  effect. Taking a conflict back is refused exactly when it's so marked, and changes nothing else.
- **A pass** is accepted exactly when the reader holds that pair and has a pass left. It frees only their
  seat, and changes no vote and nothing that they know. Forgetting a reader's passes removes just those.
- **A reader's list** has only their round's remaining applications, each marked exactly when they have a
  conflict or a disclosure on it. That none is missing, and their order, are only tested.
- **A new panel size** goes to just the matches that "Changing the panel" says, with the sizes that it
  gives, and settles one only for the side with more votes. Passes and conflicts stay. Without a new length,
  decided places stay too, and a finished round stays finished. Resizing takes a pair only from readers whose
  seats are gone, and begins no head start again. That the rest of the `PATCH` doesn't either is only tested.
- **The shortlist** can be worked out at any stage. It has the bracket's places, with nobody twice or after
  withdrawing, and just the settled matches, each once with its winner and counts. It says `finished`
  exactly when the round has started and has no open match.
- **The bracket** asks for at least one match until the shortlist is full or everyone left has a place, and
  for none once it's full. Each is unsettled, and pairs the leaders of two halves of the bracket or of a part
  of it. No further place is given until it's settled, unless an application withdraws or a result is struck
  out. A withdrawal leaves the other places in their order, and doesn't disturb a finished shortlist that the
  application wasn't on.
- **A reader's new pair** is open, has a free seat and is one that they may judge. If they know one of such a
  pair, or it has no head start running, they aren't kept waiting or handed one of which they know fewer.
  Handing it over takes no pair from anyone who has had it for less than 48 hours. The reply shows just the
  two applications that they hold, each with its own title and summary.
- **A reader who holds a pair** gets no reply or refusal that depends on how anyone else voted on it
  (src/privacy.stet). That doesn't cover how long a reply takes, losing the pair because their time is up or
  the panel has shrunk, or what they're sent once they've given it up.

### What isn't proved

The store checks at every change that a reader holds only one pair, only in their own round and only while
they have a token, and that no new reader has the name of another in their round.

These are only tested:
- A pass, a disclosure or a conflict that struck out no vote stays until the administrator removes it. The
  proofs keep a reader away from a pair only for as long as it's stored.
- Random rounds agree at each step with a slow model (src/model.tests). That covers which applications a
  reader knows, the seats that are kept, which of two equally familiar pairs comes first, whose hold goes
  first, revoked readers, the list of matches, the register and `passes_left`.
- The bracket asks at once for every match that the next place can't be given without, though after a late
  conflict it may put one off.
- A round takes no more matches than a knockout needs, and none whose result follows from the others.
  Neither holds once a late conflict has struck out a majority, and the second may not where an earlier build
  let a smaller panel settle a withdrawn application's match.
- No reader is shown another's conflicts or passes, and one who doesn't hold a pair can't tell which side is
  ahead in it (src/privacy.tests).
- Each route admits only its own callers, other valid requests are accepted, and the other replies and the
  comparing of names are as this page says.
- An acknowledged vote, pass or change of panel survives crashes, disk faults and calls that overlap.
- Stores that earlier builds wrote (test/stores) are upgraded, and get the open matches that they lacked.
- The built server plays the largest rounds (test/large_round.py and slow/largest_rounds.sh).
