// A reader gives back a pair that they can't judge. Each has an allowance, so that nobody can hunt
// for a favorite.
import error
import json { Json }
import server/http { Request, Response, SignedIn }
import server/verbs { Verbs }
import ./access { Admin }
import ./bracket { Pair }
import ./state { BallotKey, database, is_match, Pass, PassKey, Reason, State }
import ./tournament

pub fn add_routes(edit router: http.Router<Text>) {
  router.write("POST /passes", pass)
  router.write("DELETE /rounds/:round/readers/:reader/passes", forget)
}

// The pair is named, so that a pass that's late or repeated can't land on the reader's next one.
data NewPass is Json { pair: [Int; 2], reason: Reason = "" }

fn pass(caller: SignedIn<Text>, request: Request, new: NewPass) -> Response {
  database.write(request, caller, (state, tx) => {
    row = Pass { id: tx.new_id(), reason: new.reason, at: tx.now }
    pass_for(edit state, tx.user_id, new.pair[0], new.pair[1], row)
    http.empty(204)
  })
}

pub fn pass_for(edit state: State, reader: Str, one: Int, other: Int, row: Pass) {
  // It's accepted exactly when the reader holds that pair and has some of their allowance left.
  claim every key: BallotKey {
    if (old state).readers.row(reader) is some(passer)
        and (old state).rounds.row(passer.round) is some(rules)
        and is_match(key, passer.round, one, other) {
      succeeds
        == ((old state).holds(key, reader)
          and (old state).passes.count_in(:under((passer.round, reader))) < rules.passes_per_reader)
    }
  }

  // The pass is noted, and their seat is freed.
  claim every key: BallotKey {
    if succeeds
        and state.readers.row(reader) is some(passer)
        and is_match(key, passer.round, one, other) {
      state.passes.row((key.0, reader, key.1)) == row and not state.holds(key, reader)
    }
  }

  // It isn't a vote or a reading, and takes nobody else's seat.
  claim identical(state, State { ..old state, ballots: state.ballots, passes: state.passes })
  claim every key: BallotKey {
    every voter: Text {
      (voter == reader or state.holds(key, voter) == (old state).holds(key, voter))
        and every number: Int {
          state.backs(key, voter, number) == (old state).backs(key, voter, number)
        }
    }
  }

  round = access.signed_in_reader(state, reader).round
  pair = Pair.of(one, other) else fail not_your_pair()
  var ballot = state.ballots.get((round, pair)) else fail not_your_pair()
  if not ballot.holders.has(reader) { fail not_your_pair() }
  if left(state, round, reader) == 0 {
    fail error.conflict("You have no passes left.", code: "no_passes_left")
  }

  ballot.release(reader)
  state.ballots.put((round, pair), ballot)
  state.passes.insert((round, reader, pair), row)
}

fn not_your_pair() -> error.Error { tournament.refusal_error(:not_your_pair) }

// The allowance may have been lowered since they used it.
pub fn left(state: State, round: Str, reader: Str) -> Int {
  max(state.round(round).passes_per_reader - state.passes.count_under((round, reader)), 0)
}

fn forget(admin: Admin, request: Request, round: Str, reader: Str) -> Response {
  database.write(request, admin, (state, _) => {
    _ = state.reader(round, reader)
    forget_all(edit state, round, reader)
    http.empty(204)
  })
}

fn forget_all(edit state: State, round: Str, reader: Str) {
  // No vote changes, and nor does anyone else's pass.
  claim identical(state, State { ..old state, passes: state.passes })
  claim every key: PassKey {
    state.passes.row(key)
      == if key.0 == round and key.1 == reader { none } else { (old state).passes.row(key) }
  }

  _ = state.passes.remove_range(:under((round, reader)))
}
