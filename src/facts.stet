// What the stored rows say, in the words that the claims use. None of this is built, and it calls
// none of the code that it's used to check.
part of state

// The reader has voted for application `number` in this match.
pub spec fn State.backs(self, key: BallotKey, reader: Str, number: Int) -> Bool {
  ballot = @ballots.row(key) else return false
  (number == key.1.low and ballot.for_low.has(reader))
    or (number == key.1.high and ballot.for_high.has(reader))
}

pub spec fn State.has_vote(self, key: BallotKey, reader: Str) -> Bool {
  @ballots.row(key) is some(ballot) and (ballot.for_low.has(reader) or ballot.for_high.has(reader))
}

pub spec fn State.holds(self, key: BallotKey, reader: Str) -> Bool {
  @ballots.row(key) is some(ballot) and ballot.holders.has(reader)
}

pub spec fn State.holds_nothing(self, reader: Str) -> Bool {
  every key: BallotKey { not @holds(key, reader) }
}

// The key is that of the match between these two, in either order.
pub spec fn is_match(key: BallotKey, round: Str, one: Int, other: Int) -> Bool {
  key.0 == round and key.1.low == min(one, other) and key.1.high == max(one, other)
}

// More than half of the match's panel back application `number`.
pub spec fn State.has_won(self, key: BallotKey, number: Int) -> Bool {
  ballot = @ballots.row(key) else return false
  (number == key.1.low and 2 * ballot.for_low.size > ballot.panel_size)
    or (number == key.1.high and 2 * ballot.for_high.size > ballot.panel_size)
}

// The field has the round's applications and withdrawals, and a win for each majority and no other.
pub spec fn State.has_field(self, round: Str, field: Field) -> Bool {
  field.size == @applications.count_in(:under(round))
    and (every number: Int {
      field.withdrawn.get(number) == @applications.row((round, number))?.withdrawal
    })
    and every win: (Int, Int) {
      field.wins.has(win)
        == (Pair.of(win.0, win.1) is some(pair) and @has_won((round, pair), win.0))
    }
}

pub spec fn State.votes_for(self, key: BallotKey, number: Int) -> Int {
  ballot = @ballots.row(key) else return 0
  if number == key.1.low { ballot.for_low.size } else { ballot.for_high.size }
}

pub spec fn State.has_withdrawn(self, round: Str, number: Int) -> Bool {
  Int.min_value() <= number <= Int.max_value()
    and @applications.row((round, number))?.withdrawal is not none
}

// The match isn't settled, and both of its sides are still in the running.
pub spec fn State.is_undecided(self, key: BallotKey) -> Bool {
  not (@has_won(key, key.1.low) or @has_won(key, key.1.high))
    and not (@has_withdrawn(key.0, key.1.low) or @has_withdrawn(key.0, key.1.high))
}

// No majority in the round backs the side with the lower score.
pub spec fn State.votes_agree_with(self, round: Str, scores: [Int]) -> Bool {
  every pair: Pair {
    (not @has_won((round, pair), pair.low) or score(scores, pair.low) >= score(scores, pair.high))
      and (not @has_won((round, pair), pair.high)
        or score(scores, pair.high) >= score(scores, pair.low))
  }
}

// These are in the order of any ranking that fits the stored votes, and no application that's still
// in the running was left out in favor of a weaker one.
pub spec fn State.are_best(self, round: Str, placed: [Int]) -> Bool {
  size = @applications.count_in(:under(round))
  bracket.has_each_once(placed, 1, size + 1)
    and (every number in placed { not @has_withdrawn(round, number) })
    and every scores: List<Int> {
      if @votes_agree_with(round, scores) {
        bracket.is_descending(placed, scores) and every other in 1..=size {
          @has_withdrawn(round, other)
            or placed.has(other)
            or every number in placed { score(scores, number) >= score(scores, other) }
        }
      }
    }
}

// These are the places that the bracket gives for the stored votes. There are none before the
// start.
pub spec fn State.has_places(self, round: Str, placed: [Int]) -> Bool {
  length = @length_once_started(round) else return placed.is_empty()
  every field: Field {
    if @has_field(round, field) { placed == field.places(length) }
  }
}

// These are the matches that the bracket asks for, given the stored votes.
pub spec fn State.needs(self, round: Str, pairs: [Pair]) -> Bool {
  length = @length_once_started(round) else return pairs.is_empty()
  every field: Field {
    if @has_field(round, field) { pairs == field.needs(length) }
  }
}

pub spec fn State.length_once_started(self, round: Str) -> Int? {
  rules = try @rounds.row(round)
  if rules.has_started { rules.shortlist_length } else { none }
}

pub spec fn State.is_open(self, key: BallotKey) -> Bool {
  @ballots.row(key)?.open_since is not none
}

// The round's open matches are exactly those that the bracket asks for.
pub spec fn State.is_up_to_date(self, round: Str) -> Bool {
  length = @length_once_started(round) else return every pair: Pair { not @is_open((round, pair)) }
  every field: Field {
    if @has_field(round, field) {
      every pair: Pair { @is_open((round, pair)) == field.needs(length).has(pair) }
    }
  }
}

// Nobody holds a closed match, so nobody is asked for a comparison that isn't needed.
pub spec fn State.opens_just_needed_matches(self) -> Bool {
  every round: Text { @is_up_to_date(round) }
}

pub spec fn State.has_no_withdrawn_entrant(self) -> Bool {
  every key: BallotKey {
    if @is_open(key) {
      not @has_withdrawn(key.0, key.1.low) and not @has_withdrawn(key.0, key.1.high)
    }
  }
}

// In any match of any round, nobody who holds the pair has a conflict with either side, and nobody
// who has a vote has more than a disclosure. A vote is cast only by a holder, so that came later.
pub spec fn State.has_no_conflicted_judge(self) -> Bool {
  every key: BallotKey {
    every reader: Text {
      @heeds_conflict(key, key.1.low, reader) and @heeds_conflict(key, key.1.high, reader)
    }
  }
}

spec fn State.heeds_conflict(self, key: BallotKey, number: Int, reader: Str) -> Bool {
  conflict = @conflicts.row((key.0, number, reader)) else return true
  not @holds(key, reader) and (conflict.kind is :disclosure or not @has_vote(key, reader))
}

// Nobody who has a vote on a pair, or holds it, has a pass on it.
pub spec fn State.has_no_passed_judge(self) -> Bool {
  every key: BallotKey {
    every reader: Text {
      if @has_vote(key, reader) or @holds(key, reader) {
        @passes.row((key.0, reader, key.1)) is none
      }
    }
  }
}

// The reader has a vote on the pair, or a conflict with a side that struck out votes of theirs.
spec fn State.is_done_with(self, key: BallotKey, reader: Str) -> Bool {
  @has_vote(key, reader)
    or @conflicts.row((key.0, key.1.low, reader))?.struck_votes == true
    or @conflicts.row((key.0, key.1.high, reader))?.struck_votes == true
}

// A reader who has voted on a pair is done with it for good, so they never again hold it, which a
// vote needs.
spec fn gives_no_second_vote(before: State, after: State) -> Bool {
  every key: BallotKey {
    every reader: Text {
      if before.is_done_with(key, reader) {
        after.is_done_with(key, reader) and not after.holds(key, reader)
      }
    }
  }
}
