// The voting on one match: who has voted for which side, and who holds the pair to read it.
import server/store

// It's odd, so that a full panel can't tie.
pub type PanelSize = Int where 1 <= it <= 99 and it % 2 == 1, "must be an odd number from 1 to 99"

// How long a reader has a pair to themselves. After that, another may take their seat.
pub const hold_time = 48h

// The application with the lower number, or the one with the higher.
pub type Side = low | high

pub type Ballot {
  pub readonly panel_size: PanelSize,
  pub readonly for_low: Set<Text> = Set(),
  pub readonly for_high: Set<Text> = Set(),
  pub readonly holders: Map<Text, Moment> = Map(),  // with when each was handed the pair
  pub readonly open_since: Moment? = none,          // It's open while the shortlist waits for it.
}
  // Nobody is counted on both sides, or holds a pair that they've voted on.
  claim every reader in @for_low { not @for_high.has(reader) }
  claim every reader, _ in @holders { not @for_low.has(reader) and not @for_high.has(reader) }

  // Every vote that has been asked for is needed: even if all of the holders back the leader,
  // that's no more than the smallest majority.
  claim @holders.is_empty()
    or max(@for_low.size, @for_high.size) + @holders.size <= @panel_size / 2 + 1

  // Both sides can't have a majority, even if the panel has shrunk since they got their votes.
  claim 2 * min(@for_low.size, @for_high.size) < @panel_size

  // A match is closed once a side has a majority, and nobody holds a closed one.
  claim if 2 * max(@for_low.size, @for_high.size) > @panel_size { @open_since is none }
  claim if @open_since is none { @holders.is_empty() }

pub Ballot is store.Row
pub Ballot is Equal

pub fn Ballot.new(panel_size: PanelSize) -> Ballot { Ballot { panel_size } }

fn Ballot.majority(self) -> Int { @panel_size / 2 + 1 }

pub fn Ballot.winner(self) -> Side? {
  claim (result is some(:low)) == (2 * @for_low.size > @panel_size)
  claim (result is some(:high)) == (2 * @for_high.size > @panel_size)

  if @for_low.size >= @majority() {
    :low
  } else if @for_high.size >= @majority() {
    :high
  } else {
    none
  }
}

// The fewest votes that could settle the match.
pub fn Ballot.votes_needed(self) -> Int { @majority() - max(@for_low.size, @for_high.size) }

pub fn Ballot.has_vote_by(self, reader: Str) -> Bool {
  @for_low.has(reader) or @for_high.has(reader)
}

pub fn Ballot.has_vote_for(self, side: Side, reader: Str) -> Bool {
  match side {
    :low => @for_low.has(reader)
    :high => @for_high.has(reader)
  }
}

pub fn Ballot.has_no_votes(self) -> Bool { @for_low.is_empty() and @for_high.is_empty() }

// `is_allowed` is given each reader who has voted, and the side that they chose.
pub fn Ballot.all_votes(self, is_allowed: fn(Str, Side) -> Bool) -> Bool {
  @for_low.all(reader => is_allowed(reader, :low))
    and @for_high.all(reader => is_allowed(reader, :high))
}

pub fn Ballot.involves(self, reader: Str) -> Bool { @has_vote_by(reader) or @holders.has(reader) }

pub fn Ballot.is_open(self) -> Bool { @open_since is not none }

pub fn Ballot.open(edit self, now: Moment) {
  require @winner() is none

  @open_since = now
}

// Stops asking for votes, and keeps those that were cast.
pub fn Ballot.suspend(edit self) {
  @holders.clear()
  @open_since = none
}

fn has_lapsed(handed_at: Moment, now: Moment) -> Bool { now - handed_at >= hold_time }

// How many more readers could be handed the pair now.
pub fn Ballot.free_seats(self, now: Moment) -> Int {
  if not @is_open() { return 0 }

  @votes_needed() - @holders.count((_, handed_at) => not has_lapsed(handed_at, now))
}

// A reader whose time is up loses their seat only when there's no other to give.
pub fn Ballot.hand_to(edit self, reader: Str, now: Moment) {
  require @free_seats(now) > 0 and not @involves(reader)

  if @holders.size >= @votes_needed() { drop_slowest(edit @holders) }
  @holders[reader] = now
}

fn drop_slowest(edit holders: Map<Text, Moment>) {
  slowest = holders.entry_list().min_by(hold => hold.value)?.key else panic("someone holds it")
  _ = holders.swap_remove(slowest)
}

// The panel that goes for this match when `wanted` is asked for. If both sides would have a
// majority of that, it's the smallest on which they don't.
pub fn Ballot.panel_for(self, wanted: PanelSize) -> PanelSize {
  max(wanted, 2 * min(@for_low.size, @for_high.size) + 1)
}

// This is what becomes of the unsettled match `was` when a panel of `wanted` is asked for.
pub spec fn Ballot.is_resized(self, was: Ballot, wanted: Int) -> Bool {
  (fewer, more) =
    (min(was.for_low.size, was.for_high.size), max(was.for_low.size, was.for_high.size))
  identical(@for_low, was.for_low)
    and identical(@for_high, was.for_high)
    and @panel_size == (if 2 * fewer > wanted { 2 * fewer + 1 } else { wanted })
    and @open_since == (if 2 * more > @panel_size { none } else { was.open_since })
    and @holders.size == min(was.holders.size, max(@panel_size / 2 + 1 - more, 0))
    and (every reader: Text {
      not @holders.has(reader) or @holders.get(reader) == was.holders.get(reader)
    })
    and (wanted < was.panel_size or identical(@holders, was.holders))
}

// Gives an unsettled match another panel. A smaller one may settle it, or have too few seats for
// its holders.
pub fn Ballot.resize(edit self, wanted: PanelSize) {
  require @winner() is none
  claim @is_resized(old self, wanted)

  panel_size = @panel_for(wanted)
  seats = max(panel_size / 2 + 1 - max(@for_low.size, @for_high.size), 0)
  while @holders.size > seats { drop_slowest(edit @holders) }
  if seats == 0 { @open_since = none }
  @panel_size = panel_size
}

pub fn Ballot.release(edit self, reader: Str) { _ = @holders.swap_remove(reader) }

// Removes the reader's vote or hold. A match that loses its majority has to be opened again.
pub fn Ballot.strike(edit self, reader: Str) {
  _ = @holders.swap_remove(reader)
  @for_low.swap_remove(reader)
  @for_high.swap_remove(reader)
}

pub type Refusal = already_voted | not_your_pair

pub fn Ballot.vote(edit self, reader: Str, side: Side) {
  claim succeeds == (old @holders).has(reader)
  claim if (old self).has_vote_by(reader) { fails Refusal.already_voted }
  claim if fails { identical(self, old self) }

  // The vote counts once, for the side that was chosen, and nobody else's changes.
  claim @panel_size == old @panel_size
  claim if succeeds {
    every other: Text {
      @for_low.has(other) == ((old @for_low).has(other) or (other == reader and side is :low))
        and @for_high.has(other)
          == ((old @for_high).has(other) or (other == reader and side is :high))
        and @holders.has(other) == ((old @holders).has(other) and other != reader)
    }
  }

  // A vote closes the match exactly when it makes a majority.
  claim if succeeds {
    @is_open() == (2 * max(@for_low.size, @for_high.size) < @panel_size)
  }

  if @has_vote_by(reader) { fail Refusal.already_voted }
  if @holders.swap_remove(reader) is none { fail Refusal.not_your_pair }

  match side {
    :low => @for_low.add(reader)
    :high => @for_high.add(reader)
  }

  if max(@for_low.size, @for_high.size) > @panel_size / 2 { @open_since = none }
}
