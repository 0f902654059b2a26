// These tests break each of `State.rules` on purpose. The routes never do, so nothing else would
// notice if a rule were weakened.

const now = Moment.epoch()
const key: BallotKey = ("spring", Pair { low: 1, high: 2 })

fn conflict(struck_votes: Bool = false) -> Conflict {
  Conflict { id: "1", by: :administrator, reason: "", at: now, struck_votes }
}

fn disclosure() -> Conflict { Conflict { ..conflict(), kind: :disclosure } }

fn pass() -> Pass { Pass { id: "2", reason: "", at: now } }

// Ann has voted for application 1, Bo holds the pair, Cy has a conflict with 2, and 3 has
// withdrawn. Di's conflict with 3 struck out a vote, and Flo has passed on the pair.
fn midway() -> State {
  var state = State {}, ballot = Ballot(5)
  round = Round { title: "Spring", shortlist_length: 1, panel_size: 5, head_start_minutes: 0 }
  state.rounds.put("spring", round)
  state.applications.put(("spring", 3), Application { title: "Choir", withdrawal: 0 })
  for id in ["ann", "bo", "cy", "di", "flo"] {
    state.readers.put(id, Reader { round: "spring", name: id, token_hash: id })
  }

  state.conflicts.put(("spring", 2, "cy"), conflict())
  state.conflicts.put(("spring", 3, "di"), conflict(struck_votes: true))
  state.passes.put(("spring", "flo", key.1), pass())
  ballot.open(now)
  for reader in ["ann", "bo"] { ballot.hand_to(reader, now) }
  ballot.vote("ann", :low)
  state.ballots.put(key, ballot)
  state
}

// Returns the name of the rule that this edit breaks, or "".
fn broken_from(before: State, user_id: Str, make_edit: fn(edit State)) -> Text {
  var after = copy before, tx = saved_state.fake_tx(user_id, now)
  make_edit(edit after)
  saved_state.run_rules(before, after, edit tx)
  tx.broken_rule?.text() else ""
}

fn broken_by(user_id: Str, make_edit: fn(edit State)) -> Text {
  broken_from(midway(), user_id, make_edit)
}

fn broken_by_ballot(user_id: Str, make_edit: fn(edit Ballot)) -> Text {
  broken_by(user_id, state => {
    _ = state.ballots.update(key, ballot => make_edit(edit ballot))
  })
}

fn cast(edit ballot: Ballot, reader: Str) {
  ballot.vote(reader, :high) catch _ { panic("the reader holds the pair") }
}

test "nobody judges an application that they have a conflict with" {
  expect broken_by_ballot("di", ballot => ballot.hand_to("di", now)) == ""
  expect broken_by_ballot("cy", ballot => ballot.hand_to("cy", now)).starts_with("nobody judges")
}

test "a new conflict strikes out the reader's votes" {
  (reader, number) = (each("ann", "bo"), each(1, 2))
  expect broken_by("", state => state.conflicts.put(("spring", number, reader), conflict()))
    .starts_with("a new conflict")

  expect broken_by("", state => {
    state.conflicts.put(("spring", number, reader), conflict(struck_votes: reader == "ann"))
    _ = state.ballots.update(key, ballot => ballot.strike(reader))
  }) == ""
}

test "a disclosure leaves its reader a vote but no pair, until it becomes an ordinary conflict" {
  number = each(1, 2)
  expect broken_by("", state => state.conflicts.put(("spring", number, "ann"), disclosure())) == ""
  expect broken_by("", state => state.conflicts.put(("spring", number, "bo"), disclosure()))
    .starts_with("a new conflict")

  var before = midway()
  for reader in ["ann", "di"] {
    before.conflicts.put(("spring", number, reader), disclosure())
  }

  expect broken_from(
    before,
    "",
    state => state.conflicts.put(("spring", number, "ann"), conflict()),
  ).starts_with("a new conflict")
  expect broken_from(before, "di", state => {
    _ = state.ballots.update(key, ballot => ballot.hand_to("di", now))
  }).starts_with("nobody judges")
}

test "nobody holds or votes on a pair that they have passed on" {
  expect broken_by("", state => state.passes.put(("spring", each("ann", "bo"), key.1), pass()))
    .starts_with("nobody holds or votes")

  expect broken_by("bo", state => {
    state.passes.put(("spring", "bo", key.1), pass())
    _ = state.ballots.update(key, ballot => ballot.release("bo"))
  }) == ""

  expect broken_by_ballot("flo", ballot => ballot.hand_to("flo", now))
    .starts_with("nobody holds or votes")
}

test "a conflict that struck out a vote is never taken back" {
  expect broken_by("", state => state.conflicts.remove(("spring", 2, "cy"))) == ""
  expect broken_by("", state => state.conflicts.remove(("spring", 3, "di"))).contains("taken back")
  expect broken_by("", state => state.conflicts.put(("spring", 3, "di"), conflict()))
    .contains("taken back")
}

test "only a conflict that says so removes or changes a vote" {
  expect broken_by("", state => {
    state.conflicts.put(("spring", 1, "ann"), conflict(struck_votes: false))
    _ = state.ballots.update(key, ballot => ballot.strike("ann"))
  }).starts_with("only a conflict")

  expect broken_by_ballot("ann", ballot => ballot.strike("ann")).starts_with("only a conflict")
  expect broken_by("", state => state.ballots.remove(key)).starts_with("only a conflict")
}

test "a reader casts only their own vote, on a pair that they hold" {
  expect broken_by_ballot("bo", ballot => cast(edit ballot, "bo")) == ""
  expect broken_by_ballot("di", ballot => cast(edit ballot, "bo")).contains("their own vote")
  expect broken_by_ballot("di", ballot => {
    ballot.hand_to("di", now)
    cast(edit ballot, "di")
  }).contains("that they hold")
}

test "a match gets its panel from its round" {
  other: BallotKey = ("spring", Pair { low: 1, high: 4 })
  expect broken_by("", state => state.ballots.put(other, Ballot(5))) == ""
  expect broken_by("", state => state.ballots.put(other, Ballot(3))).contains("panel")
  expect broken_by_ballot("", ballot => ballot.resize(3)).contains("panel")
  expect broken_by("", state => {
    _ = state.rounds.update("spring", round => round.panel_size = 3)
    _ = state.ballots.update(key, ballot => ballot.resize(3))
  }) == ""
}

test "a settled match keeps its panel" {
  var before = midway(), after = midway(), tx = saved_state.fake_tx("", now)
  _ = before.ballots.update(key, ballot => ballot.resize(1))
  _ = after.ballots.update(key, ballot => ballot.suspend())
  saved_state.run_rules(before, after, edit tx)
  expect (tx.broken_rule?.text() else "").contains("while it's settled")
}

test "a match with a withdrawn side keeps its panel" {
  forfeited: BallotKey = ("spring", each(Pair { low: 1, high: 3 }, Pair { low: 3, high: 4 }))
  var before = midway()
  before.ballots.put(forfeited, Ballot(3))
  expect broken_from(before, "", state => state.ballots.put(forfeited, Ballot(5)))
    .contains("a side has withdrawn")
}

test "a withdrawal is final" {
  expect broken_by("", state => state.applications.put(("spring", 3), Application {
    title: "Choir",
  })) == "a withdrawal is final"
}

test "no open match has a withdrawn application" {
  withdrawn = Application { title: "Garden", withdrawal: 1 }
  number = each(1, 2)
  expect broken_by("", state => state.applications.put(("spring", number), withdrawn))
    .starts_with("no open match")

  expect broken_by("", state => {
    state.applications.put(("spring", number), withdrawn)
    _ = state.ballots.update(key, ballot => ballot.suspend())
  }) == ""

  var opened = Ballot(5)
  opened.open(now)
  pair = each(Pair { low: 1, high: 3 }, Pair { low: 3, high: 4 })
  expect broken_by("", state => state.ballots.put(("spring", pair), opened))
    .starts_with("no open match")
}

test "only an active reader of a round holds one of its pairs" {
  unfit = each(
    Reader { round: "spring", name: "Ed", token_hash: none },
    Reader { round: "fall", name: "Ed", token_hash: "ed" },
  )

  expect broken_by("", state => state.readers.put("bo", unfit)).starts_with("only an active")
  expect broken_by("", state => {
    state.readers.put("bo", unfit)
    _ = state.ballots.update(key, ballot => ballot.release("bo"))
  }) == ""

  expect broken_by("di", state => {
    state.readers.put("di", unfit)
    _ = state.ballots.update(key, ballot => ballot.hand_to("di", now))
  }).starts_with("only an active")

  expect broken_by_ballot("ed", ballot => ballot.hand_to("ed", now)).starts_with("only an active")
}

test "nobody is entered twice in a round" {
  (id, round) = (each("cy", "ed"), each("spring", "fall"))
  expect broken_by("", state => state.readers.put(id, Reader {
    round,
    name: "Ann\u{200b}",
    token_hash: id,
  })) == if round == "spring" { "nobody is entered twice in a round" } else { "" }
}
