// Readers' conflicts of interest. One that struck out a vote can't be taken back, since the reader
// could then vote on the same pair again.
import error
import json { Json }
import server/http { Request, Response, SignedIn }
import server/verbs { Verbs }
import ./access { Admin }
import ./ballot { Ballot }
import ./state { Author, BallotKey, Conflict, ConflictKey, ConflictKind, database, Reason, State }
import ./tournament

pub fn add_routes(edit router: http.Router<Text>) {
  router.write("PUT /rounds/:round/applications/:number/conflicts/:reader", enter)
  router.write("DELETE /rounds/:round/applications/:number/conflicts/:reader", take_back)
  router.write("POST /conflicts", declare)
}

fn enter(admin: Admin, request: Request, round: Str, number: Int, reader: Str) -> Response {
  database.write(request, admin, (state, tx) => {
    _ = state.application(round, number)
    _ = state.reader(round, reader)
    entry = Entry { id: tx.new_id(), by: :administrator, reason: "", at: tx.now }
    record(edit state, round, number, reader, entry)
    http.empty(204)
  })
}

fn take_back(admin: Admin, request: Request, round: Str, number: Int, reader: Str) -> Response {
  database.write(request, admin, (state, _) => {
    _ = state.application(round, number)
    _ = state.reader(round, reader)
    remove(edit state, (round, number, reader))
    http.empty(204)
  })
}

fn remove(edit state: State, key: ConflictKey) {
  claim fails == ((old state).conflicts.row(key) is some(was) and was.struck_votes)
  claim if succeeds { state.conflicts.row(key) is none }

  // No vote changes, and nor does any other conflict.
  claim identical(state, State { ..old state, conflicts: state.conflicts })
  claim state.conflicts.differs_only_at((old state).conflicts, key)

  if state.conflicts.get(key)?.struck_votes == true {
    fail error.conflict("This conflict struck out a vote, so it stays.", code: "votes_struck")
  }

  state.conflicts.remove(key)
}

data Declaration is Json { application: Int, reason: Reason = "" }

fn declare(caller: SignedIn<Text>, request: Request, new: Declaration) -> Response {
  database.write(request, caller, (state, tx) => {
    entry = Entry { id: tx.new_id(), by: :reader, reason: new.reason, at: tx.now }
    kind = declare_for(edit state, tx.user_id, new.application, entry)
    http.empty(if kind is :disclosure { 202 } else { 204 })
  })
}

// Returns the kind of conflict that now stands.
pub fn declare_for(edit state: State, reader: Str, number: Int, entry: Entry) -> ConflictKind {
  // It's accepted for any application in their round, at any stage.
  claim if (old state).readers.row(reader) is some(declarer)
      and (old state).rounds.row(declarer.round) is not none {
    succeeds == ((old state).applications.row((declarer.round, number)) is not none)
  }

  // A refusal tells them only that there's no such application.
  claim if (old state).readers.row(reader) is some(declarer)
      and (old state).rounds.row(declarer.round) is not none
      and fails problem {
    identical(problem, error.not_found())
  }

  claim if succeeds {
    state.readers.row(reader) is some(declarer)
      and state.conflicts.row((declarer.round, number, reader))?.kind == result
  }

  // A repeat changes nothing, and a new one is a disclosure exactly when the round is finished.
  claim if succeeds and (old state).readers.row(reader) is some(declarer) {
    if (old state).conflicts.row((declarer.round, number, reader)) is none {
      (result is :disclosure) == tournament.is_status_of(old state, declarer.round, :finished)
    } else {
      identical(state, old state)
    }
  }

  // A disclosure changes no vote, and so no place.
  claim if succeeds and result is :disclosure {
    identical(state, State { ..old state, conflicts: state.conflicts })
  }

  round = access.signed_in_reader(state, reader).round
  _ = state.application(round, number)
  if state.conflicts.get((round, number, reader)) is some(standing) { return standing.kind }

  // Only the administrator may reopen a result.
  if tournament.status(state, round) is :finished {
    state.conflicts.insert((round, number, reader), entry.to_conflict(:disclosure))
    return :disclosure
  }

  record(edit state, round, number, reader, entry)
  :ordinary
}

pub data Entry { id: Text, by: Author, reason: Reason, at: Moment }

fn Entry.to_conflict(self, kind: ConflictKind) -> Conflict {
  Conflict { id: @id, by: @by, reason: @reason, at: @at, struck_votes: false, kind }
}

// Enters an ordinary conflict. One that's already there is left as it is, and a disclosure becomes
// one, with the entry that it had.
fn record(edit state: State, round: Str, number: Int, reader: Str, entry: Entry) {
  claim if (old state).conflicts.row((round, number, reader))?.kind is some(:ordinary) {
    identical(state, old state)
  }

  // Any other says that it struck out votes exactly when the reader had one on the application.
  claim if succeeds
      and (old state).conflicts.row((round, number, reader))?.kind is not some(:ordinary) {
    state.conflicts.row((round, number, reader)) is some(conflict)
      and conflict.kind is :ordinary
      and conflict.struck_votes == has_vote_on(old state, round, number, reader)
  }

  claim if succeeds and (old state).conflicts.row((round, number, reader)) is some(was) {
    state.conflicts.row((round, number, reader)) is some(conflict)
      and (conflict.id, conflict.by, conflict.reason, conflict.at)
        == (was.id, was.by, was.reason, was.at)
  }

  key: ConflictKey = (round, number, reader)
  if state.conflicts.get(key)?.kind is some(:ordinary) { return }

  var conflict = state.conflicts.get(key) else entry.to_conflict(:ordinary)
  lost = strike_out(edit state, round, number, reader)
  conflict.kind = :ordinary
  conflict.struck_votes = lost is :votes
  state.conflicts.put(key, conflict)
  if lost is not :nothing { tournament.advance(edit state, round, entry.at) }
}

spec fn has_vote_on(state: State, round: Str, number: Int, reader: Str) -> Bool {
  any key: BallotKey {
    key.0 == round and key.1.has(number) and state.has_vote(key, reader)
  }
}

type Lost = nothing | only_a_seat | votes

// Takes the reader out of each of this application's matches. Returns what they lost.
fn strike_out(edit state: State, round: Str, number: Int, reader: Str) -> Lost {
  claim identical(state, State { ..old state, ballots: state.ballots })
  claim result is not :nothing or identical(state, old state)
  claim (result is :votes) == has_vote_on(old state, round, number, reader)
  claim every key: BallotKey {
    if key.0 == round and key.1.has(number) {
      is_struck((old state).ballots.row(key), state.ballots.row(key), reader)
    } else {
      identical(state.ballots.row(key), (old state).ballots.row(key))
    }
  }

  keys = state.ballots.keys_in(:under(round))
  var lost = Lost.nothing
  for done, key in keys {
    invariant lost is not :nothing or identical(state, old state)
    invariant if lost is :votes { has_vote_on(old state, round, number, reader) }
    invariant lost is :votes or every other: BallotKey {
      not (keys[..done].has(other) and other.1.has(number) and (old state).has_vote(other, reader))
    }

    invariant every other: BallotKey {
      if keys[..done].has(other) and other.1.has(number) {
        is_struck((old state).ballots.row(other), state.ballots.row(other), reader)
      } else {
        identical(state.ballots.row(other), (old state).ballots.row(other))
      }
    }

    if not key.1.has(number) { continue }

    var ballot = state.ballots.get(key) else panic("the key was just listed")
    if not ballot.involves(reader) { continue }

    lost = if lost is :votes or ballot.has_vote_by(reader) { :votes } else { :only_a_seat }
    ballot.strike(reader)
    state.ballots.put(key, ballot)
  }

  lost
}

// The reader is out of the match, and everyone else is in it as they were.
spec fn is_struck(before: Ballot?, after: Ballot?, reader: Str) -> Bool {
  was = before else return after is none
  ballot = after else return false
  ballot.panel_size == was.panel_size and every other: Text {
    ballot.for_low.has(other) == (was.for_low.has(other) and other != reader)
      and ballot.for_high.has(other) == (was.for_high.has(other) and other != reader)
      and ballot.holders.has(other) == (was.holders.has(other) and other != reader)
  }
}
