// Chooses which pair a reader is handed. It favors readers who already know one of the pair, since
// they have less to read.
import ./ballot { Ballot }
import ./bracket { Pair }
import ./state { BallotKey, State }

pub data Hold { pair: Pair, handed_at: Moment }

// Returns the pair that the reader holds, after handing them one if they had none.
pub fn next_pair(edit state: State, round: Str, reader: Str, now: Moment) -> Hold? {
  // Asking again changes nothing, and buys no more time.
  claim every key: BallotKey {
    if (old state).ballots.row(key) is some(held) and held.holders.get(reader) is some(handed_at) {
      succeeds and result == Hold { pair: key.1, handed_at } and identical(state, old state)
    }
  }

  // A reader who holds none is handed one if they're entitled to any, and it's noted as theirs.
  claim if (old state).holds_nothing(reader) {
    every key: BallotKey {
      if key.0 == round and is_entitled(old state, key, reader, now) {
        succeeds
          and result is some(hold)
          and how_many_known(old state, (round, hold.pair), reader)
            >= how_many_known(old state, key, reader)
      }
    }
  }

  claim if (old state).holds_nothing(reader) and succeeds and result is some(hold) {
    has_seat_for(old state, (round, hold.pair), reader, now)
      and state.holds((round, hold.pair), reader)
      and hold.handed_at == now
  }

  // Nobody loses a pair within two days of being handed it.
  claim every key: BallotKey {
    every other: Text {
      if (old state).ballots.row(key) is some(held)
          and held.holders.get(other) is some(handed_at)
          and now - handed_at < 48h {
        state.holds(key, other)
      }
    }
  }

  if state.ballots.find(it => it.holder, reader) is some(((_, pair), ballot)) {
    return Hold { pair, handed_at: ballot.holders[reader] }
  }

  pair = try choose(state, round, reader, now)

  // allow(slow-guard): it only looks at the holders of one match, of whom there are at most 50
  _ = state.ballots.update((round, pair), ballot => ballot.hand_to(reader, now))
  Hold { pair, handed_at: now }
}

// Frees the seat on the pair that the reader holds, if there is one.
pub fn free_pair(edit state: State, reader: Str) {
  (key, _) = state.ballots.find(it => it.holder, reader) else return
  _ = state.ballots.update(key, ballot => ballot.release(reader))
}

// The match is open and has a seat that nobody has taken in the last two days, and the reader may
// judge it.
spec fn has_seat_for(state: State, key: BallotKey, reader: Str, now: Moment) -> Bool {
  ballot = state.ballots.row(key) else return false
  promised = ballot.holders.count((_, handed_at) => now - handed_at < 48h)
  state.is_open(key)
    and 2 * (max(ballot.for_low.size, ballot.for_high.size) + promised) < ballot.panel_size
    and not (ballot.for_low.has(reader)
      or ballot.for_high.has(reader)
      or ballot.holders.has(reader))
    and state.conflicts.row((key.0, key.1.low, reader)) is none
    and state.conflicts.row((key.0, key.1.high, reader)) is none
    and state.passes.row((key.0, reader, key.1)) is none
}

spec fn how_many_known(state: State, key: BallotKey, reader: Str) -> Int {
  (if state.readings.row((key.0, key.1.low, reader)) is none { 0 } else { 1 })
    + if state.readings.row((key.0, key.1.high, reader)) is none { 0 } else { 1 }
}

// There's a seat for the reader, and they know one of the pair, or its head start is over, or the
// round has none, whatever the time.
pub spec fn is_entitled(state: State, key: BallotKey, reader: Str, now: Moment) -> Bool {
  rules = state.rounds.row(key.0) else return false
  opened = state.ballots.row(key)?.open_since else return false
  has_seat_for(state, key, reader, now)
    and (how_many_known(state, key, reader) > 0
      or now - opened >= 1m * rules.head_start_minutes
      or rules.head_start_minutes == 0)
}

// Of the matches that the reader may have, returns the first of those that they know the most of.
fn choose(state: State, round: Str, reader: Str, now: Moment) -> Pair? {
  claim succeeds == (state.rounds.row(round) is not none)
  claim if succeeds and result is some(chosen) { has_seat_for(state, (round, chosen), reader, now) }

  // They aren't kept waiting, or handed a pair that they know less of, while there's one that
  // they're entitled to.
  claim every key: BallotKey {
    if succeeds and key.0 == round and is_entitled(state, key, reader, now) {
      result is some(chosen)
        and how_many_known(state, (round, chosen), reader) >= how_many_known(state, key, reader)
    }
  }

  head_start = state.round(round).head_start()
  var best: Pair? = none, most_known = -1
  for row in state.ballots.all_with_key(it => it.open, round) {
    invariant if best is some(chosen) {
      has_seat_for(state, (round, chosen), reader, now)
        and most_known == how_many_known(state, (round, chosen), reader)
    } else {
      most_known == -1
    }

    invariant every key: BallotKey {
      if key.0 == round
          and is_entitled(state, key, reader, now)
          and not _rest.rows_left().has(key) {
        most_known >= how_many_known(state, key, reader)
      }
    }

    ((_, pair), ballot) = (row.key(), row.value())
    if ballot.free_seats(now) == 0 { continue }

    known = [pair.low, pair.high].count(number => state.readings.has((round, number, reader)))
    if known <= most_known or not may_join(state, round, pair, ballot, reader) { continue }

    // The clock may have been set back since it opened.
    is_new = head_start > 0s and ballot.open_since is some(opened) and now - opened < head_start
    if known == 0
        and is_new
        and familiar_readers(state, round, pair, ballot) >= ballot.free_seats(now) {
      continue  // Its seats are being kept for them.
    }

    best = pair
    most_known = known
  }

  best
}

pub fn may_join(state: State, round: Str, pair: Pair, ballot: Ballot, reader: Str) -> Bool {
  not ballot.involves(reader)
    and not state.has_conflict_or_disclosure(round, pair, reader)
    and not state.passes.has((round, reader, pair))
}

// How many readers know one of the pair, and could still take a seat.
fn familiar_readers(state: State, round: Str, pair: Pair, ballot: Ballot) -> Int {
  var familiar = Set<Text>()
  for number in [pair.low, pair.high] {
    for row in state.readings.all().under((round, number)) { familiar.add(row.key().2) }
  }

  familiar.count(id => {
    state.known_reader(id).is_active() and may_join(state, round, pair, ballot, id)
  })
}
