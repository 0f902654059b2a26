// Brings the conflicts that were stored with only their time into the register.
import server/rules
import ./state { ConflictKey, database, State }

const batch_size = 2_000

// Gives each an id, oldest first, and works out whether it struck out a vote. That's only known
// while the other rows are as they were, so call this before serving. It goes on after a crash.
pub fn complete() {
  for batch in incomplete(database.state()).chunks(batch_size) {
    database.change(rules.no_caller(), (state, tx) => {
      for (key, struck_votes) in batch {
        id = tx.new_id()
        _ = state.conflicts.update(key, conflict => {
          conflict.id = id
          if struck_votes { conflict.struck_votes = true }
        })
      }
    })
  }
}

// The conflicts that have no id, oldest first, each with whether it may have struck out a vote.
fn incomplete(state: State) -> List<(ConflictKey, Bool)> {
  var found = List<(Moment, ConflictKey)>()
  for row in state.conflicts.all() {
    if row.value().id.is_empty() { found.push((row.value().at, row.key())) }
  }

  if found.is_empty() { return [] }

  var opponents = Map<(Text, Int), List<Int>>()
  for (round, pair) in state.ballots.all().keys() {
    opponents.get_or_insert((round, pair.low), []).push(pair.high)
    opponents.get_or_insert((round, pair.high), []).push(pair.low)
  }

  found.sorted().map(((at, key)) => {
    (key, may_have_struck(state, key, at, opponents.get((key.0, key.1)) else []))
  })
}

// A vote leaves a reading of both sides, which a conflict doesn't remove, and it's struck out by
// the first conflict with either.
fn may_have_struck(state: State, key: ConflictKey, at: Moment, opponents: [Int]) -> Bool {
  (round, _, reader) = key
  state.readings.has(key) and opponents.any(other => {
    state.readings.has((round, other, reader))
      and not (state.conflicts.get((round, other, reader)) is some(earlier) and earlier.at < at)
  })
}
