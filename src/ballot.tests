const monday = Moment.epoch()

fn open_ballot(panel_size: PanelSize) -> Ballot {
  var ballot = Ballot(panel_size)
  ballot.open(monday)
  ballot
}

fn Ballot.hear(edit self, reader: Str, side: Side) {
  @hand_to(reader, monday)
  @vote(reader, side)
}

test "a panel of five closes at the third vote for one side" {
  var ballot = open_ballot(5)
  for (reader, side, needed) in [
    ("ann", Side.low, 2),
    ("bo", Side.high, 2),
    ("cy", Side.high, 1),
    ("di", Side.low, 1),
  ] {
    ballot.hear(reader, side)
    expect ballot.winner() is none and ballot.free_seats(monday) == needed
  }

  ballot.hear("ed", :high)
  expect ballot.winner() == :high and ballot.free_seats(monday) == 0
}

test "a third reader is asked only if the first two disagree" {
  second_vote = each(Side.all)
  var ballot = open_ballot(3)
  for reader in ["ann", "bo"] { ballot.hand_to(reader, monday) }
  ballot.vote("ann", :low)
  expect ballot.free_seats(monday) == 0

  ballot.vote("bo", second_vote)
  expect ballot.free_seats(monday) == if second_vote is :low { 0 } else { 1 }
}

test "only a holder votes, and only once" {
  var ballot = open_ballot(3)
  expect ballot.vote("ann", :low) fails :not_your_pair
  ballot.hear("ann", :low)
  expect ballot.vote("ann", each(Side.all)) fails :already_voted
}

test "a slow reader keeps the pair until their time is up and their seat is wanted" {
  var ballot = open_ballot(3)
  ballot.hand_to("ann", monday + 1h)
  ballot.hand_to("bo", monday)
  expect ballot.free_seats(monday + 48h - 1ms) == 0 and ballot.free_seats(monday + 48h) == 1

  ballot.hand_to("cy", monday + 50h)
  expect ballot.vote("bo", :low) fails :not_your_pair
  ballot.vote("ann", :low)
}

test "a suspended match keeps its votes" {
  var ballot = open_ballot(3)
  ballot.hear("ann", :low)
  ballot.hand_to("bo", monday)
  ballot.suspend()
  expect ballot.free_seats(monday) == 0 and not ballot.involves("bo")

  ballot.open(monday)
  expect ballot.free_seats(monday) == 1
}

// An open match of the largest panel, with these votes.
fn ballot_with(for_low: Int, for_high: Int) -> Ballot {
  var ballot = open_ballot(99)
  for i in 0..for_low + for_high {
    ballot.hear("voter {i}", if i < for_low { :low } else { :high })
  }

  ballot
}

test "a smaller panel settles a match for its leader, and never for both sides" {
  cases: List<(Int, Int, PanelSize, Int, Side?)> = [
    (1, 0, 3, 3, none),
    (1, 1, 3, 3, none),
    (1, 2, 3, 3, :high),
    (3, 1, 3, 3, :low),
    (49, 0, 1, 1, :low),

    // Both sides would have a majority of the panel that's asked for.
    (1, 1, 1, 3, none),
    (2, 2, 3, 5, none),
    (2, 3, 3, 5, :high),
    (49, 49, 1, 99, none),
  ]

  for (for_low, for_high, wanted, panel_size, winner) in cases {
    var ballot = ballot_with(for_low, for_high)
    ballot.resize(wanted)
    expect (ballot.for_low.size, ballot.for_high.size) == (for_low, for_high)
    expect ballot.panel_size == panel_size and ballot.winner() == winner
    expect ballot.is_open() == (winner is none)
  }
}

test "a smaller panel takes the pair from those who have held it longest, and no more of them" {
  var ballot = ballot_with(1, 0)
  for (reader, hours) in [("ann", 2), ("bo", 1), ("cy", 4), ("di", 3)] {
    ballot.hand_to(reader, monday + 1h * hours)
  }

  ballot.resize(9)
  expect ballot.holders.size == 4
  ballot.resize(5)
  expect ballot.holders.keys().sorted() == ["cy", "di"]
  ballot.resize(7)
  expect ballot.holders.get("cy") == monday + 4h and ballot.free_seats(monday + 4h) == 1
  expect ballot.open_since == monday
  ballot.resize(1)
  expect ballot.holders.is_empty()
}
