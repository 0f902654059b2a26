// Chooses which pair a reader is handed. It favors readers who already know one of the pair, since
// they have less to read.
import ./ballot { Ballot }
import ./bracket { Pair }
import ./state { BallotKey, State }

pub data Hold { pair: Pair, handed_at: Moment }

// Returns the pair that the reader holds, after handing them one if they had none.
pub fn next_pair(edit state: State, round: Str, reader: Str, now: Moment) -> Hold? {
  // Asking again changes nothing, and buys no more time.
  claim every key: BallotKey {
    if (old state).ballots.row(key) is some(held) and held.holders.get(reader) is some(handed_at) {
      succeeds and result == Hold { pair: key.1, handed_at } and identical(state, old state)
    }
  }

  if state.ballots.find(it => it.holder, reader) is some(((_, pair), ballot)) {
    return Hold { pair, handed_at: ballot.holders[reader] }
  }

  pair = try choose(state, round, reader, now)

  // allow(slow-guard): it only looks at the holders of one match, of whom there are at most 50
  _ = state.ballots.update((round, pair), ballot => ballot.hand_to(reader, now))
  Hold { pair, handed_at: now }
}

// Gives up the pair that the reader holds, if there is one.
pub fn take_back(edit state: State, reader: Str) {
  (key, _) = state.ballots.find(it => it.holder, reader) else return
  _ = state.ballots.update(key, ballot => ballot.release(reader))
}

// Of the matches that the reader may have, returns the first of those that they know the most of.
fn choose(state: State, round: Str, reader: Str, now: Moment) -> Pair? {
  claim if succeeds and result is some(chosen) { not state.has_conflict(round, chosen, reader) }

  head_start = state.round(round).head_start()
  var best: Pair? = none, most_known = -1
  for row in state.ballots.all_with_key(it => it.open, round) {
    ((_, pair), ballot) = (row.key(), row.value())
    if ballot.free_seats(now) == 0 { continue }

    known = [pair.low, pair.high].count(number => state.readings.has((round, number, reader)))
    if known <= most_known or not may_join(state, round, pair, ballot, reader) { continue }

    is_new = ballot.open_since is some(opened) and now - opened < head_start
    if known == 0
        and is_new
        and familiar_readers(state, round, pair, ballot) >= ballot.free_seats(now) {
      continue  // Its seats are being kept for them.
    }

    best = pair
    most_known = known
  }

  best
}

pub fn may_join(state: State, round: Str, pair: Pair, ballot: Ballot, reader: Str) -> Bool {
  not ballot.involves(reader) and not state.has_conflict(round, pair, reader)
}

// How many readers know one of the pair, and could still take a seat.
fn familiar_readers(state: State, round: Str, pair: Pair, ballot: Ballot) -> Int {
  var familiar = Set<Text>()
  for number in [pair.low, pair.high] {
    for row in state.readings.all().under((round, number)) { familiar.add(row.key().2) }
  }

  familiar.count(
    id => state.reader(round, id).is_active() and may_join(state, round, pair, ballot, id)
  )
}
