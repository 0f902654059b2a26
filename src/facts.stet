// What the stored rows say, in the words that the claims use. None of this is built, and it calls
// none of the code that it's used to check.
part of state

// The reader has voted for application `number` in this match.
pub spec fn State.backs(self, key: BallotKey, reader: Str, number: Int) -> Bool {
  ballot = @ballots.row(key) else return false
  (number == key.1.low and ballot.for_low.has(reader))
    or (number == key.1.high and ballot.for_high.has(reader))
}

pub spec fn State.holds(self, key: BallotKey, reader: Str) -> Bool {
  @ballots.row(key) is some(ballot) and ballot.holders.has(reader)
}

// The key is that of the match between these two, in either order.
pub spec fn is_match(key: BallotKey, round: Str, one: Int, other: Int) -> Bool {
  key.0 == round and key.1.low == min(one, other) and key.1.high == max(one, other)
}
