import server/scenarios { move_clock }
import ./scenes { Recusal, admin, new_contest, new_round, with_server }

with scenarios

test "the register has a round's conflicts in the order they were entered, even if the clock goes back" {
  with_server(() => {
    contest = new_contest(applications: 3, readers: 2)
    [ann, bo] = contest.readers else panic("two readers")
    contest.add_conflict(3, bo)
    expect admin().get("{contest.path}/recusals").is_time_near("recusals.0.at", 0s)

    move_clock(-1h)
    for (number, reader) in [(1, ann), (3, bo), (2, bo)] { contest.add_conflict(number, reader) }
    expect contest.register().map(one => one.applications[0]) == [3, 1, 2]
    expect contest.register()[1] == Recusal {
      kind: "conflict",
      reader: ann.id,
      name: "Reader 0",
      applications: [1],
      by: "administrator",
      reason: "",
      struck_votes: false,
    }

    expect admin().get("{new_round()}/recusals").body == `{"recusals":[]}`
    expect admin().get("/rounds/nothing/recusals").status() == 404
  })
}

test "a conflict struck out votes only if the reader still had one on the application" {
  with_server(() => {
    contest = new_contest(applications: 4, readers: 1)
    ann = contest.readers[0]
    contest.start()
    ann.judge(1, 2)
    expect ann.next() == (3, 4)

    for number in [2, 1, 3] { contest.add_conflict(number, ann) }
    expect contest.register().map(one => one.struck_votes) == [true, false, false]
  })
}
