// Readers' conflicts of interest. One that struck out a vote can't be taken back, since the reader
// could then vote on the same pair again.
import error
import json { Json }
import server/http { Request, Response, SignedIn }
import server/verbs { Verbs }
import ./access { Admin }
import ./ballot { Ballot }
import ./state { Author, BallotKey, Conflict, ConflictKey, ConflictKind, database, Reason, State }
import ./tournament

pub fn add_routes(edit router: http.Router<Text>) {
  router.write("PUT /rounds/:round/applications/:number/conflicts/:reader", enter)
  router.write("DELETE /rounds/:round/applications/:number/conflicts/:reader", take_back)
  router.write("POST /conflicts", declare)
}

// The fields of a Conflict that come from the request. The others depend on how the round stands.
// A Conflict doesn't hold an Origin, since that would change how its rows are stored.
pub data Origin { id: Text, by: Author, reason: Reason, at: Moment }

fn origin_of(conflict: Conflict) -> Origin {
  Conflict { id, by, reason, at, .. } = conflict
  Origin { id, by, reason, at }
}

fn enter(admin: Admin, request: Request, round: Str, number: Int, reader: Str) -> Response {
  database.write(request, admin, (state, tx) => {
    _ = state.application(round, number)
    _ = state.reader(round, reader)
    origin = Origin { id: tx.new_id(), by: :administrator, reason: "", at: tx.now }
    enter_for(edit state, round, number, reader, origin)
    http.empty(204)
  })
}

fn take_back(admin: Admin, request: Request, round: Str, number: Int, reader: Str) -> Response {
  database.write(request, admin, (state, _) => {
    _ = state.application(round, number)
    _ = state.reader(round, reader)
    remove(edit state, (round, number, reader))
    http.empty(204)
  })
}

fn remove(edit state: State, key: ConflictKey) {
  claim fails == ((old state).conflicts.row(key) is some(was) and was.struck_votes)
  claim if succeeds { state.conflicts.row(key) is none }

  // No vote changes, and nor does any other conflict.
  claim identical(state, State { ..old state, conflicts: state.conflicts })
  claim state.conflicts.differs_only_at((old state).conflicts, key)

  if state.conflicts.get(key)?.struck_votes == true {
    fail error.conflict("This conflict struck out a vote, so it stays.", code: "votes_struck")
  }

  state.conflicts.remove(key)
}

data Declaration is Json { application: Int, reason: Reason = "" }

fn declare(caller: SignedIn<Text>, request: Request, new: Declaration) -> Response {
  database.write(request, caller, (state, tx) => {
    origin = Origin { id: tx.new_id(), by: :reader, reason: new.reason, at: tx.now }
    kind = declare_for(edit state, tx.user_id, new.application, origin)
    http.empty(if kind is :disclosure { 202 } else { 204 })
  })
}

// Returns the kind of conflict that now stands.
pub fn declare_for(edit state: State, reader: Str, number: Int, origin: Origin) -> ConflictKind {
  // It's accepted for any application in their round, at any stage.
  claim if (old state).readers.row(reader) is some(declarer)
      and (old state).rounds.row(declarer.round) is not none {
    succeeds == ((old state).applications.row((declarer.round, number)) is not none)
  }

  // A refusal tells them only that there's no such application.
  claim if (old state).readers.row(reader) is some(declarer)
      and (old state).rounds.row(declarer.round) is not none
      and fails problem {
    identical(problem, error.not_found())
  }

  claim if succeeds {
    state.readers.row(reader) is some(declarer)
      and state.conflicts.row((declarer.round, number, reader))?.kind == result
  }

  // A repeat changes nothing, and a new one is a disclosure exactly when the round is finished.
  claim if succeeds and (old state).readers.row(reader) is some(declarer) {
    if (old state).conflicts.row((declarer.round, number, reader)) is none {
      (result is :disclosure) == tournament.is_status_of(old state, declarer.round, :finished)
    } else {
      identical(state, old state)
    }
  }

  // A disclosure changes no vote, and so no place.
  claim if succeeds and result is :disclosure {
    identical(state, State { ..old state, conflicts: state.conflicts })
  }

  round = access.signed_in_reader(state, reader).round
  _ = state.application(round, number)
  key: ConflictKey = (round, number, reader)
  if state.conflicts.get(key) is some(standing) { return standing.kind }

  // Only the administrator may reopen a result.
  if tournament.status(state, round) is :finished {
    record(edit state, key, :disclosure, origin, origin.at)
    return :disclosure
  }

  record(edit state, key, :ordinary, origin, origin.at)
  :ordinary
}

// Enters an ordinary conflict for the administrator. One that's already there is left as it is, and
// a disclosure becomes one, with the origin that it had.
fn enter_for(edit state: State, round: Str, number: Int, reader: Str, origin: Origin) {
  claim if (old state).conflicts.row((round, number, reader))?.kind is some(:ordinary) {
    identical(state, old state)
  }

  // Any other says that it struck out votes exactly when the reader had one on the application.
  claim if succeeds
      and (old state).conflicts.row((round, number, reader))?.kind is not some(:ordinary) {
    state.conflicts.row((round, number, reader)) is some(conflict)
      and conflict.kind is :ordinary
      and conflict.struck_votes == has_vote_on(old state, round, number, reader)
  }

  claim if succeeds and (old state).conflicts.row((round, number, reader)) is some(was) {
    state.conflicts.row((round, number, reader)) is some(conflict)
      and (conflict.id, conflict.by, conflict.reason, conflict.at)
        == (was.id, was.by, was.reason, was.at)
  }

  key: ConflictKey = (round, number, reader)
  standing = state.conflicts.get(key)
  if standing?.kind is some(:ordinary) { return }

  first_origin = standing.map(disclosure => origin_of(disclosure)) else origin
  record(edit state, key, :ordinary, first_origin, origin.at)
}

// Stores a conflict of either kind, and takes from the reader what it rules out.
fn record(edit state: State, key: ConflictKey, kind: ConflictKind, origin: Origin, now: Moment) {
  claim if succeeds {
    state.conflicts.row(key) is some(conflict)
      and conflict.kind == kind
      and conflict.struck_votes
        == (kind is :ordinary and has_vote_on(old state, key.0, key.1, key.2))
  }

  // A vote is lost only if it's this reader's on this application, and the conflict then says so.
  claim every other: BallotKey {
    every voter: Text {
      every side: Int {
        if (old state).backs(other, voter, side) and not state.backs(other, voter, side) {
          other.0 == key.0
            and other.1.has(key.1)
            and voter == key.2
            and state.conflicts.row(key)?.struck_votes == true
        }
      }
    }
  }

  (round, number, reader) = key
  lost = match kind {
    :ordinary => strike_out(edit state, round, number, reader)
    :disclosure => :nothing  // Their votes stay, and nobody holds a pair in a finished round.
  }

  Origin { id, by, reason, at } = origin
  state.conflicts.put(key, Conflict { id, by, reason, at, struck_votes: lost is :votes, kind })
  if lost is not :nothing { tournament.advance(edit state, round, now) }
}

spec fn has_vote_on(state: State, round: Str, number: Int, reader: Str) -> Bool {
  any key: BallotKey {
    key.0 == round and key.1.has(number) and state.has_vote(key, reader)
  }
}

type Lost = nothing | only_a_seat | votes

// Takes the reader out of each of this application's matches. Returns what they lost.
fn strike_out(edit state: State, round: Str, number: Int, reader: Str) -> Lost {
  claim identical(state, State { ..old state, ballots: state.ballots })
  claim result is not :nothing or identical(state, old state)
  claim (result is :votes) == has_vote_on(old state, round, number, reader)
  claim every key: BallotKey {
    if key.0 == round and key.1.has(number) {
      is_struck((old state).ballots.row(key), state.ballots.row(key), reader)
    } else {
      identical(state.ballots.row(key), (old state).ballots.row(key))
    }
  }

  keys = state.ballots.keys_in(:under(round))
  var lost = Lost.nothing
  for done, key in keys {
    invariant lost is not :nothing or identical(state, old state)
    invariant if lost is :votes { has_vote_on(old state, round, number, reader) }
    invariant lost is :votes or every other: BallotKey {
      not (keys[..done].has(other) and other.1.has(number) and (old state).has_vote(other, reader))
    }

    invariant every other: BallotKey {
      if keys[..done].has(other) and other.1.has(number) {
        is_struck((old state).ballots.row(other), state.ballots.row(other), reader)
      } else {
        identical(state.ballots.row(other), (old state).ballots.row(other))
      }
    }

    if not key.1.has(number) { continue }

    var ballot = state.ballots.get(key) else panic("the key was just listed")
    if not ballot.involves(reader) { continue }

    lost = if lost is :votes or ballot.has_vote_by(reader) { :votes } else { :only_a_seat }
    ballot.strike(reader)
    state.ballots.put(key, ballot)
  }

  lost
}

// The reader is out of the match, and everyone else is in it as they were.
spec fn is_struck(before: Ballot?, after: Ballot?, reader: Str) -> Bool {
  was = before else return after is none
  ballot = after else return false
  ballot.panel_size == was.panel_size and every other: Text {
    ballot.for_low.has(other) == (was.for_low.has(other) and other != reader)
      and ballot.for_high.has(other) == (was.for_high.has(other) and other != reader)
      and ballot.holders.has(other) == (was.holders.has(other) and other != reader)
  }
}
