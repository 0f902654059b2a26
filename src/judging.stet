// The routes by which a reader asks for a pair and votes on it. They show no tallies or places, so
// that each vote is the reader's own. privacy.stet proves that of `next_for` and `count_vote`, so
// put any new logic there.
import json { Json }
import server/http { Request, Response, SignedIn }
import server/rules
import server/verbs { Verbs }
import ./access
import ./ballot { hold_time }
import ./dealing
import ./state { BallotKey, database, State }
import ./tournament

pub fn add_routes(edit router: http.Router<Text>) {
  router.write("POST /next", next)
  router.write("POST /votes", vote)
}

pub data Proposal is Json { number: Int, title: Text, summary: Text }

fn proposal(state: State, round: Str, number: Int) -> Proposal {
  Proposal { number, title: state.title(round, number), summary: state.summary(round, number) }
}

pub type NextStatus = compare | wait | not_started | finished

pub data Next is Json {
  status: NextStatus,
  pair: List<Proposal>? = none,
  held_until: Moment? = none,
}

// Asking is safe to repeat without a key, and a stored reply could show a pair that has since been
// taken back.
fn next(caller: SignedIn<Text>, request: Request) -> Response {
  database.write(request, rules.caller(caller).ignore_idempotency_key(), (state, tx) => {
    http.json_of(200, next_for(edit state, tx.user_id, tx.now))
  })
}

pub fn next_for(edit state: State, reader: Str, now: Moment) -> Next {
  // They're shown a pair whenever they hold one or are entitled to one.
  claim if state.readers.row(reader) is some(asker) {
    every key: BallotKey {
      if (old state).holds(key, reader)
          or (key.0 == asker.round and dealing.is_entitled(old state, key, reader, now)) {
        succeeds and result.status is :compare and result.pair is not none
      }
    }
  }

  // They're shown no application but the two of a pair that they hold.
  claim if succeeds and result.pair is some(shown) {
    shown.size == 2 and any key: BallotKey {
      state.holds(key, reader) and shown[0].number == key.1.low and shown[1].number == key.1.high
    }
  }

  claim if succeeds and result.pair is some(shown) {
    state.readers.row(reader) is some(asker) and every one in shown {
      state.applications.row((asker.round, one.number))?.title == one.title
        and state.summaries.row((asker.round, one.number)) == one.summary
    }
  }

  round = access.signed_in_reader(state, reader).round
  hold = dealing.next_pair(edit state, round, reader, now)
    else return Next { status: why_no_pair(tournament.status(state, round)) }

  pair = [hold.pair.low, hold.pair.high].map(number => proposal(state, round, number))
  Next { status: :compare, pair, held_until: hold.handed_at + hold_time }
}

table why_no_pair(round_status: tournament.Status) -> NextStatus {
  :not_started => :not_started
  :judging     => :wait
  :finished    => :finished
}

// Both are named, so that a vote that's late or repeated can't land on the reader's next pair.
pub data Vote is Json { winner: Int, loser: Int }

fn vote(caller: SignedIn<Text>, request: Request, cast: Vote) -> Response {
  claim before tournament.vote(_, _, _, winner, loser, _) {
    winner == cast.winner and loser == cast.loser
  }

  database.write(request, caller, (state, tx) => {
    count_vote(edit state, tx.user_id, cast, tx.now)
    http.empty(204)
  })
}

pub fn count_vote(edit state: State, reader: Str, cast: Vote, now: Moment) {
  round = access.signed_in_reader(state, reader).round
  tournament.vote(edit state, round, reader, cast.winner, cast.loser, now)
}
