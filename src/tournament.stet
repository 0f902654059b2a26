// Runs a round: keeps open the matches that its shortlist needs, and takes the votes on them.
import error
import ./ballot { Ballot, PanelSize, Side }
import ./bracket { Field, Pair, Standing }
import ./state { BallotKey, is_match, State }

fn field(state: State, round: Str) -> Field {
  claim state.has_field(round, result)

  var wins = Set<(Int, Int)>()
  for row in state.ballots.all().under(round) {
    invariant every win: (Int, Int) {
      wins.has(win)
        == (Pair.of(win.0, win.1) is some(match_pair)
          and state.has_won((round, match_pair), win.0)
          and not _rest.rows_left().has((round, match_pair)))
    }

    (_, pair) = row.key()
    side = row.value().winner() else continue
    wins.add(if side is :low { (pair.low, pair.high) } else { (pair.high, pair.low) })
  }

  Field { size: state.applications.count_under(round), withdrawn: withdrawals(state, round), wins }
}

pub fn withdrawals(state: State, round: Str) -> Map<Int, Int> {
  claim every number: Int {
    result.get(number) == state.applications.row((round, number))?.withdrawal
  }

  var turns = Map<Int, Int>()
  for row in state.applications.all().under(round) {
    invariant every number: Int {
      turns.get(number)
        == if _rest.rows_left().has((round, number)) {
          none
        } else {
          state.applications.row((round, number))?.withdrawal
        }
    }

    if row.value().withdrawal is some(turn) { turns[row.key().1] = turn }
  }

  turns
}

// No place is given before the round starts, since more applications may come.
pub fn standing(state: State, round: Str) -> Standing {
  claim succeeds == (state.rounds.row(round) is not none)
  claim if succeeds {
    state.has_places(round, result.ranked) and state.needs(round, result.needed)
  }

  claim if succeeds { state.are_best(round, result.ranked) }
  claim if succeeds {
    every pair in result.needed {
      not state.has_withdrawn(round, pair.low) and not state.has_withdrawn(round, pair.high)
    }
  }

  rules = state.round(round)
  if not rules.has_started { return Standing { ranked: [], needed: [] } }

  current = field(state, round)
  prove every stored: Field {
    if state.has_field(round, stored) {
      stored.places(rules.shortlist_length) == current.places(rules.shortlist_length)
        and stored.needs(rules.shortlist_length) == current.needs(rules.shortlist_length)
    }
  } by {
    bracket.standing_follows_from_facts(stored, current, rules.shortlist_length)
  }

  prove every scores: List<Int> {
    if state.votes_agree_with(round, scores) { current.agrees_with(scores) }
  }

  bracket.shortlist(current, rules.shortlist_length)
}

// Every match has the votes that it had, and nobody new holds one. Any new match is blank.
spec fn has_same_votes(before: State, after: State) -> Bool {
  every key: BallotKey {
    match (before.ballots.row(key), after.ballots.row(key)) {
      (some(was), some(ballot)) => identical(ballot.for_low, was.for_low)
        and identical(ballot.for_high, was.for_high)
        and ballot.panel_size == was.panel_size
        and (ballot.holders.is_empty() or identical(ballot.holders, was.holders))
      (none, some(ballot)) => ballot.for_low.is_empty()
        and ballot.for_high.is_empty()
        and ballot.holders.is_empty()
        and before.rounds.row(key.0)?.panel_size == ballot.panel_size
      (some(_), none) => false
      (none, none) => true
    }
  }
}

// Opens the matches that the shortlist needs, and suspends any others. Call it after each change
// that could alter the bracket.
pub fn advance(edit state: State, round: Str, now: Moment) {
  claim identical(state, State { ..old state, ballots: state.ballots })
  claim has_same_votes(old state, state)
  claim succeeds == (state.rounds.row(round) is not none)
  claim if succeeds { state.is_up_to_date(round) }
  claim every key: BallotKey {
    if key.0 != round {
      identical(state.ballots.row(key), (old state).ballots.row(key))
    } else if state.is_open(key) and succeeds {
      not state.has_withdrawn(round, key.1.low) and not state.has_withdrawn(round, key.1.high)
    }
  }

  panel_size = state.round(round).panel_size
  pairs = standing(state, round).needed
  needed = Set.of(pairs)
  keys = state.ballots.all_with_key(it => it.open, round).keys()
  prove every key: BallotKey { keys.has(key) == (key.0 == round and state.is_open(key)) }
  for done, key in keys {
    invariant every other: BallotKey {
      other.0 == round or identical(state.ballots.row(other), (old state).ballots.row(other))
    }

    invariant every other: BallotKey {
      if other.0 == round and state.is_open(other) {
        needed.has(other.1) or keys[done..].has(other)
      }
    }

    if not needed.has(key.1) { _ = state.ballots.update(key, ballot => ballot.suspend()) }
  }

  for pair in needed {
    invariant every other: BallotKey {
      other.0 == round or identical(state.ballots.row(other), (old state).ballots.row(other))
    }

    invariant every other: Pair {
      if needed.has(other) {
        _rest.has(other) or state.is_open((round, other))
      } else {
        not state.is_open((round, other))
      }
    }

    var ballot = state.ballots.get((round, pair)) else Ballot(panel_size)
    if ballot.is_open() { continue }

    ballot.open(now)
    state.ballots.put((round, pair), ballot)
  }

  prove every field: Field {
    if state.has_field(round, field) { (old state).has_field(round, field) }
  }
}

pub type Status = not_started | judging | finished

// A round that has started is finished exactly when it has no open match.
pub spec fn is_status_of(state: State, round: Str, status: Status) -> Bool {
  has_started = state.rounds.row(round)?.has_started == true
  match status {
    :not_started => not has_started
    :judging => has_started and any key: BallotKey { key.0 == round and state.is_open(key) }
    :finished => has_started and every key: BallotKey { key.0 != round or not state.is_open(key) }
  }
}

pub fn status(state: State, round: Str) -> Status {
  claim succeeds == (state.rounds.row(round) is not none)
  claim if succeeds { is_status_of(state, round, result) }

  if not state.round(round).has_started { return :not_started }

  if state.ballots.count_by(it => it.open, round) > 0 { :judging } else { :finished }
}

pub fn start(edit state: State, round: Str, now: Moment) {
  if not state.rounds.update(round, rules => rules.has_started = true) { fail error.not_found() }
  advance(edit state, round, now)
}

// Gives each of the round's unsettled matches this panel. That may settle some, so call `advance`
// afterward. One with a withdrawn side is left alone, since places may rest on its forfeit.
pub fn resize_panels(edit state: State, round: Str, panel_size: PanelSize) {
  claim identical(state, State { ..old state, ballots: state.ballots })
  claim every key: BallotKey {
    if key.0 == round
        and (old state).ballots.row(key) is some(was)
        and (old state).is_undecided(key) {
      state.ballots.row(key) is some(ballot) and ballot.is_resized(was, panel_size)
    } else {
      identical(state.ballots.row(key), (old state).ballots.row(key))
    }
  }

  keys = state.ballots.keys_in(:under(round))
  for done, key in keys {
    invariant every other: BallotKey {
      if keys[..done].has(other)
          and (old state).ballots.row(other) is some(was)
          and (old state).is_undecided(other) {
        state.ballots.row(other) is some(ballot) and ballot.is_resized(was, panel_size)
      } else {
        identical(state.ballots.row(other), (old state).ballots.row(other))
      }
    }

    var ballot = state.ballots.get(key) else panic("the key was just listed")
    if ballot.winner() is not none or state.has_withdrawn_side(round, key.1) { continue }

    ballot.resize(panel_size)
    state.ballots.put(key, ballot)
  }
}

pub fn withdraw(edit state: State, round: Str, number: Int, now: Moment) {
  // No match gains or loses a vote, so each settled comparison stays as it was.
  claim has_same_votes(old state, state)
  claim if succeeds { state.has_withdrawn(round, number) }
  claim if (old state).has_withdrawn(round, number) { identical(state, old state) }

  // The bracket sees just the change that `bracket.withdrawal_keeps_places` is about.
  claim if succeeds and not (old state).has_withdrawn(round, number) {
    every before: Field {
      every after: Field {
        if (old state).has_field(round, before) and state.has_field(round, after) {
          bracket.is_withdrawal(before, after, number)
        }
      }
    }
  }

  var application = state.application(round, number)
  if application.is_withdrawn() { return }

  application.withdrawal = (withdrawals(state, round).values().max() else -1) + 1
  state.applications.put((round, number), application)
  advance(edit state, round, now)
}

pub fn vote(edit state: State, round: Str, reader: Str, winner: Int, loser: Int, now: Moment) {
  // It's accepted exactly when the reader holds that pair.
  claim every key: BallotKey {
    if is_match(key, round, winner, loser) and (old state).rounds.row(round) is not none {
      succeeds == (old state).holds(key, reader)
    }
  }

  // A refusal tells the reader only whether they've voted on that pair themselves.
  claim if winner == loser { fails problem and identical(problem, same_sides_error()) }
  claim every key: BallotKey {
    if is_match(key, round, winner, loser) and not (old state).holds(key, reader) {
      has_voted = (old state).backs(key, reader, winner) or (old state).backs(key, reader, loser)
      fails problem
        and identical(
          problem,
          refusal_error(if has_voted { :already_voted } else { :not_your_pair }),
        )
    }
  }

  // It counts for the application that was named the winner, and no other vote comes or goes.
  claim if succeeds {
    winner != loser and every key: BallotKey {
      every voter: Text {
        every number: Int {
          state.backs(key, voter, number)
            == ((old state).backs(key, voter, number)
              or (is_match(key, round, winner, loser) and voter == reader and number == winner))
        }
      }
    }
  }

  pair = Pair.of(winner, loser) else fail same_sides_error()
  var ballot = state.ballots.get((round, pair)) else fail refusal_error(:not_your_pair)
  ballot.vote(reader, if winner == pair.low { Side.low } else { Side.high }) catch refusal {
    fail refusal_error(refusal)
  }

  is_settled = ballot.winner() is not none
  state.ballots.put((round, pair), ballot)
  for number in [winner, loser] { state.readings.put((round, number, reader), now) }
  if is_settled { advance(edit state, round, now) }
}

fn same_sides_error() -> error.Error { error.bad_request("The winner and the loser must differ.") }

pub fn refusal_error(refusal: ballot.Refusal) -> error.Error {
  match refusal {
    :already_voted => error.conflict("You have already voted on this pair.", code: "already_voted")
    :not_your_pair => error.conflict("You don't hold this pair.", code: "not_your_pair")
  }
}
