// Chooses which pair a reader is handed.
import ./bracket { Pair }
import ./state { State }

pub data Hold { pair: Pair, handed_at: Moment }

// Returns the pair that the reader holds, after handing them one if they had none.
pub fn next_pair(edit state: State, round: Str, reader: Str, now: Moment) -> Hold? {
  if state.ballots.find(it => it.holder, reader) is some(((_, pair), ballot)) {
    return Hold { pair, handed_at: ballot.holders[reader] }
  }

  pair = try choose(state, round, reader, now)
  _ = state.ballots.update((round, pair), ballot => ballot.hand_to(reader, now))
  Hold { pair, handed_at: now }
}

fn choose(state: State, round: Str, reader: Str, now: Moment) -> Pair? {
  for row in state.ballots.all_with_key(it => it.open, round) {
    ((_, pair), ballot) = (row.key(), row.value())
    if ballot.free_seats(now) > 0
        and not ballot.involves(reader)
        and not state.has_conflict(round, pair, reader) {
      return pair
    }
  }

  none
}
