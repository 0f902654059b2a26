const monday = Moment.epoch()

fn open_ballot(panel_size: PanelSize) -> Ballot {
  var ballot = Ballot(panel_size)
  ballot.open(monday)
  ballot
}

fn Ballot.hear(edit self, reader: Str, side: Side) {
  @hand_to(reader, monday)
  @vote(reader, side)
}

test "a panel of five closes at the third vote for one side" {
  var ballot = open_ballot(5)
  for (reader, side, needed) in [
    ("ann", Side.low, 2),
    ("bo", Side.high, 2),
    ("cy", Side.high, 1),
    ("di", Side.low, 1),
  ] {
    ballot.hear(reader, side)
    expect ballot.winner() is none and ballot.free_seats(monday) == needed
  }

  ballot.hear("ed", :high)
  expect ballot.winner() == :high and ballot.free_seats(monday) == 0
}

test "a third reader is asked only if the first two disagree" {
  second_vote = each(Side.all)
  var ballot = open_ballot(3)
  for reader in ["ann", "bo"] { ballot.hand_to(reader, monday) }
  ballot.vote("ann", :low)
  expect ballot.free_seats(monday) == 0

  ballot.vote("bo", second_vote)
  expect ballot.free_seats(monday) == if second_vote is :low { 0 } else { 1 }
}

test "only a holder votes, and only once" {
  var ballot = open_ballot(3)
  expect ballot.vote("ann", :low) fails :not_handed_out
  ballot.hear("ann", :low)
  expect ballot.vote("ann", each(Side.all)) fails :already_voted
}

test "a slow reader keeps the pair until their time is up and their seat is wanted" {
  var ballot = open_ballot(3)
  ballot.hand_to("ann", monday + 1h)
  ballot.hand_to("bo", monday)
  expect ballot.free_seats(monday + 48h - 1ms) == 0 and ballot.free_seats(monday + 48h) == 1

  ballot.hand_to("cy", monday + 50h)
  expect ballot.vote("bo", :low) fails :not_handed_out
  ballot.vote("ann", :low)
}

test "a suspended match keeps its votes" {
  var ballot = open_ballot(3)
  ballot.hear("ann", :low)
  ballot.hand_to("bo", monday)
  ballot.suspend()
  expect ballot.free_seats(monday) == 0 and not ballot.involves("bo")

  ballot.open(monday)
  expect ballot.free_seats(monday) == 1
}
