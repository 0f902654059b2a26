// Proves that while a reader holds a pair, nothing that they're sent depends on how the others
// voted on it. There's a proof for each route that a reader may call, so add one for any new route.
// Nothing calls this code.
import error
import ./applications
import ./ballot { Ballot }
import ./bracket { Pair }
import ./conflicts
import ./judging { Vote }
import ./passes
import ./readers
import ./state { BallotKey, Pass, State }
import ./tournament

// A refusal could give a tally away too, so it's compared like any other reply.
type Outcome<T> = replied(T) | refused(error.Error)

fn outcome<T>(reply: fn() -> T fails error.Error) -> Outcome<T> {
  :replied(reply() catch refusal { return :refused(refusal) })
}

// Any other ballot for a match that a reader holds. It can have any votes and any other holders, so
// long as it keeps their hold.
pub data Swap { reader: Text, key: BallotKey, other: Ballot }

fn Swap.fits(self, state: State) -> Bool {
  ballot = state.ballots.get(@key) else return false
  handed_at = ballot.holders.get(@reader) else return false
  @other.holders.get(@reader) == handed_at
}

pub fn profile_hides_votes(edit state: State, swap: Swap) -> ProofOnly<Bool> fails nothing {
  claim result

  before = outcome(() => readers.profile(state, swap.reader))
  state.ballots.put(swap.key, swap.other)
  after = outcome(() => readers.profile(state, swap.reader))
  proof_only(identical(before, after))
}

pub fn next_hides_votes(edit state: State, swap: Swap, now: Moment) -> ProofOnly<Bool>
    fails nothing {
  claim result

  if not swap.fits(state) { return proof_only(true) }

  var original = copy state
  state.ballots.put(swap.key, swap.other)

  // allow(lost-edit): only the reply matters
  before = outcome(() => judging.next_for(edit original, swap.reader, now))
  after = outcome(() => judging.next_for(edit state, swap.reader, now))
  proof_only(identical(before, after))
}

// This covers a vote on any pair, and the one that settles the match.
pub fn vote_hides_votes(edit state: State, swap: Swap, cast: Vote, now: Moment) -> ProofOnly<Bool>
    fails nothing {
  claim result

  if not swap.fits(state) { return proof_only(true) }

  var original = copy state
  state.ballots.put(swap.key, swap.other)
  if Pair.of(cast.winner, cast.loser) is some(pair)
      and state.readers.get(swap.reader) is some(voter) {
    if not state.rounds.has(voter.round) { return proof_only(true) }  // No route removes a round.

    // The reply depends on whether they hold the pair that they name, which the swap leaves alone.
    key: BallotKey = (voter.round, pair)
    prove state.holds(key, swap.reader) == original.holds(key, swap.reader)
  }

  // allow(lost-edit): only the reply matters
  before = outcome(() => judging.count_vote(edit original, swap.reader, cast, now))
  after = outcome(() => judging.count_vote(edit state, swap.reader, cast, now))
  proof_only(identical(before, after))
}

pub fn titles_hide_votes(edit state: State, swap: Swap) -> ProofOnly<Bool> fails nothing {
  claim result

  before = outcome(() => applications.titles_for(state, swap.reader))
  state.ballots.put(swap.key, swap.other)
  after = outcome(() => applications.titles_for(state, swap.reader))
  proof_only(identical(before, after))
}

// This covers a conflict with any application, including a side of the pair that they hold.
pub fn conflict_hides_votes(
  edit state: State,
  swap: Swap,
  number: Int,
  origin: conflicts.Origin,
) -> ProofOnly<Bool> fails nothing {
  claim result

  if not swap.fits(state) { return proof_only(true) }

  var original = copy state
  state.ballots.put(swap.key, swap.other)
  if state.readers.get(swap.reader) is some(declarer) {
    // No route removes a round.
    if not state.rounds.has(declarer.round) { return proof_only(true) }

    // The reply depends on whether the round is finished, and a match that's held is open.
    prove state.is_open(swap.key) and original.is_open(swap.key)
    prove tournament.is_status_of(state, declarer.round, :finished)
      == tournament.is_status_of(original, declarer.round, :finished)
  }

  // allow(lost-edit): only the reply matters
  before = outcome(() => conflicts.declare_for(edit original, swap.reader, number, origin))
  after = outcome(() => conflicts.declare_for(edit state, swap.reader, number, origin))
  proof_only(identical(before, after))
}

pub fn pass_hides_votes(
  edit state: State,
  swap: Swap,
  one: Int,
  other: Int,
  row: Pass,
) -> ProofOnly<Bool> fails nothing {
  claim result

  if not swap.fits(state) { return proof_only(true) }

  var original = copy state
  state.ballots.put(swap.key, swap.other)

  // allow(lost-edit): only the reply matters
  before = outcome(() => passes.pass_for(edit original, swap.reader, one, other, row))
  after = outcome(() => passes.pass_for(edit state, swap.reader, one, other, row))
  proof_only(identical(before, after))
}
