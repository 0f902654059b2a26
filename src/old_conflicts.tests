// test/stores/before_the_register was written by the last release that had no register. It has two
// rounds, each with four applications and the readers Ann, Bo and Cy.
// - Spring: Cy's conflict with 3 was entered, Ann voted 1 over 2, and her conflict with 1 was
//   entered.
// - Fall: Ann voted 1 over 2, and her conflicts with 2 and then 1 were entered. Bo was handed 1 and
//   2, and his conflict with 1 was entered.
import server/scenarios { kill, start }
import ./ballot { Ballot }
import ./bracket { Pair }
import ./scenes { Contest, admin, new_reader, old_round, refusal, with_store }
import ./state { Conflict }

with scenarios

const before_the_register = embed "../test/stores/before_the_register/"

fn in_brief(contest: Contest) -> List<Text> {
  contest.register().map(one => "{one.name} {one.applications} {one.by} {one.struck_votes}")
}

test "old conflicts are in the register in their order, before any new one" {
  with_store(before_the_register, () => {
    spring = old_round(0)
    spring.add_conflict(2, new_reader(spring.path, "Di"))
    for _ in 0..2 {
      expect in_brief(spring) == [
        "Cy [3] administrator false",
        "Ann [1] administrator true",
        "Di [2] administrator false",
      ]
      expect admin()
        .get("{spring.path}/recusals")
        .text_at("recusals.0.at")
        .starts_with("2027-01-07")
      kill()
      start([])
    }
  })
}

test "an old conflict struck out no vote that was already gone, or that was never cast" {
  with_store(before_the_register, () => {
    expect in_brief(old_round(1))
      == ["Ann [2] administrator true", "Ann [1] administrator false", "Bo [1] administrator false"]
  })
}

test "an old conflict can be taken back unless it struck out a vote" {
  with_store(before_the_register, () => {
    spring = old_round(0)
    [cys, anns] = spring.register() else panic("two conflicts")
    expect spring.take_back(3, cys.reader).status() == 204
    expect refusal(spring.take_back(1, anns.reader)) == (409, "votes_struck")
    expect spring.register() == [anns]
  })
}

test "an old round allows three passes" {
  with_store(before_the_register, () => {
    expect admin().get(old_round(0).path).int_at("passes_per_reader") == 3
  })
}

test "an old match shows its panel size, and can take another" {
  with_store(before_the_register, () => {
    (spring, fall) = (old_round(0), old_round(1))
    spring.set_panel(5)
    expect spring.matches()[0].panel_size == 5 and fall.matches()[0].panel_size == 3
  })
}

// Ann has voted on 1, 2 and 3, and her conflict with 1 was entered at minute 0.
fn struck_by_second(met: [Pair], minute: Int) -> Bool {
  var state = State {}
  for pair in met { state.ballots.put(("spring", pair), Ballot(3)) }
  for number in 1..=3 {
    state.readings.put(("spring", number, "ann"), Moment.epoch())
  }

  for (number, at) in [(1, Moment.epoch()), (2, Moment.epoch() + 1m * minute)] {
    conflict = Conflict { id: "", by: :administrator, reason: "", at, struck_votes: false }
    state.conflicts.put(("spring", number, "ann"), conflict)
  }

  incomplete(state).has((("spring", 2, "ann"), true))
}

test "an old conflict counts as having struck out a vote whenever it may have" {
  first = Pair { low: 1, high: 2 }
  expect not struck_by_second([first, Pair { low: 2, high: 4 }], minute: 1)
  expect struck_by_second([first, Pair { low: 2, high: 3 }], minute: 1)
  expect struck_by_second([first], minute: 0)
}
