// Readers' conflicts of interest. One that struck out a vote can't be taken back, since the reader
// could then vote on the same pair again.
import error
import json { Json }
import server/http { Request, Response, SignedIn }
import server/verbs { Verbs }
import ./access { Admin }
import ./ballot { Ballot }
import ./state { Author, BallotKey, Conflict, ConflictKey, database, Reason, State }
import ./tournament

pub fn add_routes(edit router: http.Router<Text>) {
  router.write("PUT /rounds/:round/applications/:number/conflicts/:reader", enter)
  router.write("DELETE /rounds/:round/applications/:number/conflicts/:reader", take_back)
  router.write("POST /conflicts", declare)
}

fn enter(admin: Admin, request: Request, round: Str, number: Int, reader: Str) -> Response {
  database.write(request, admin, (state, tx) => {
    _ = state.application(round, number)
    _ = state.reader(round, reader)
    entry = Entry { id: tx.new_id(), by: :administrator, reason: "", at: tx.now }
    record(edit state, round, number, reader, entry)
    http.empty(204)
  })
}

fn take_back(admin: Admin, request: Request, round: Str, number: Int, reader: Str) -> Response {
  database.write(request, admin, (state, _) => {
    _ = state.application(round, number)
    _ = state.reader(round, reader)
    remove(edit state, (round, number, reader))
    http.empty(204)
  })
}

fn remove(edit state: State, key: ConflictKey) {
  claim fails == ((old state).conflicts.row(key) is some(was) and was.struck_votes)
  claim if succeeds { state.conflicts.row(key) is none }

  // No vote changes, and nor does any other conflict.
  claim identical(state, State { ..old state, conflicts: state.conflicts })
  claim state.conflicts.differs_only_at((old state).conflicts, key)

  if state.conflicts.get(key)?.struck_votes == true {
    fail error.conflict("This conflict struck out a vote, so it stays.", code: "votes_struck")
  }

  state.conflicts.remove(key)
}

data Declaration is Json { application: Int, reason: Reason = "" }

fn declare(caller: SignedIn<Text>, request: Request, new: Declaration) -> Response {
  database.write(request, caller, (state, tx) => {
    entry = Entry { id: tx.new_id(), by: :reader, reason: new.reason, at: tx.now }
    declare_for(edit state, tx.user_id, new.application, entry)
    http.empty(204)
  })
}

pub fn declare_for(edit state: State, reader: Str, number: Int, entry: Entry) {
  // It's accepted for any application in their round, at any stage.
  claim if (old state).readers.row(reader) is some(declarer)
      and (old state).rounds.row(declarer.round) is not none {
    succeeds == ((old state).applications.row((declarer.round, number)) is not none)
  }

  // A refusal tells them only which of those it was.
  claim if (old state).readers.row(reader) is some(declarer)
      and (old state).rounds.row(declarer.round) is not none
      and fails problem {
    is_missing = (old state).applications.row((declarer.round, number)) is none
    identical(problem, if is_missing { error.not_found() } else { finished_error() })
  }

  claim if succeeds {
    state.readers.row(reader) is some(declarer)
      and state.conflicts.row((declarer.round, number, reader)) is not none
  }

  round = access.signed_in_reader(state, reader).round
  _ = state.application(round, number)
  if not state.conflicts.has((round, number, reader))
      and tournament.status(state, round) is :finished {
    fail finished_error()
  }

  record(edit state, round, number, reader, entry)
}

fn finished_error() -> error.Error {
  error.conflict("Only the administrator may reopen a result.", code: "round_finished")
}

pub data Entry { id: Text, by: Author, reason: Reason, at: Moment }

// A conflict that's already there is left as it is.
fn record(edit state: State, round: Str, number: Int, reader: Str, entry: Entry) {
  claim if (old state).conflicts.row((round, number, reader)) is not none {
    identical(state, old state)
  }

  // A new one says that it struck out votes exactly when the reader had one on the application.
  claim if succeeds and (old state).conflicts.row((round, number, reader)) is none {
    state.conflicts.row((round, number, reader)) is some(conflict)
      and conflict.struck_votes == has_vote_on(old state, round, number, reader)
  }

  if state.conflicts.has((round, number, reader)) { return }

  Entry { id, by, reason, at } = entry
  lost = strike_out(edit state, round, number, reader)
  conflict = Conflict { id, by, reason, at, struck_votes: lost is :votes }
  state.conflicts.insert((round, number, reader), conflict)
  if lost is not :nothing { tournament.advance(edit state, round, at) }
}

spec fn has_vote_on(state: State, round: Str, number: Int, reader: Str) -> Bool {
  any key: BallotKey {
    key.0 == round and key.1.has(number) and state.has_vote(key, reader)
  }
}

type Lost = nothing | only_a_seat | votes

// Takes the reader out of each of this application's matches. Returns what they lost.
fn strike_out(edit state: State, round: Str, number: Int, reader: Str) -> Lost {
  claim identical(state, State { ..old state, ballots: state.ballots })
  claim result is not :nothing or identical(state, old state)
  claim (result is :votes) == has_vote_on(old state, round, number, reader)
  claim every key: BallotKey {
    if key.0 == round and key.1.has(number) {
      is_struck((old state).ballots.row(key), state.ballots.row(key), reader)
    } else {
      identical(state.ballots.row(key), (old state).ballots.row(key))
    }
  }

  keys = state.ballots.keys_in(:under(round))
  var lost = Lost.nothing
  for done, key in keys {
    invariant lost is not :nothing or identical(state, old state)
    invariant if lost is :votes { has_vote_on(old state, round, number, reader) }
    invariant lost is :votes or every other: BallotKey {
      not (keys[..done].has(other) and other.1.has(number) and (old state).has_vote(other, reader))
    }

    invariant every other: BallotKey {
      if keys[..done].has(other) and other.1.has(number) {
        is_struck((old state).ballots.row(other), state.ballots.row(other), reader)
      } else {
        identical(state.ballots.row(other), (old state).ballots.row(other))
      }
    }

    if not key.1.has(number) { continue }

    var ballot = state.ballots.get(key) else panic("the key was just listed")
    if not ballot.involves(reader) { continue }

    lost = if lost is :votes or ballot.has_vote_by(reader) { :votes } else { :only_a_seat }
    ballot.strike(reader)
    state.ballots.put(key, ballot)
  }

  lost
}

// The reader is out of the match, and everyone else is in it as they were.
spec fn is_struck(before: Ballot?, after: Ballot?, reader: Str) -> Bool {
  was = before else return after is none
  ballot = after else return false
  ballot.panel_size == was.panel_size and every other: Text {
    ballot.for_low.has(other) == (was.for_low.has(other) and other != reader)
      and ballot.for_high.has(other) == (was.for_high.has(other) and other != reader)
      and ballot.holders.has(other) == (was.holders.has(other) and other != reader)
  }
}
