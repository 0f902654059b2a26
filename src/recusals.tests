import server/scenarios { move_clock }
import ./scenes { Recusal, admin, new_contest, new_round, with_server }

with scenarios

test "the register has a round's conflicts in the order they were entered, even if the clock goes back" {
  with_server(() => {
    contest = new_contest(applications: 3, readers: 2)
    [ann, bo] = contest.readers else panic("two readers")
    contest.add_conflict(3, bo)
    expect admin().get("{contest.path}/recusals").is_time_near("recusals.0.at", 0s)

    move_clock(-1h)
    for (number, reader) in [(1, ann), (3, bo), (2, bo)] { contest.add_conflict(number, reader) }
    expect contest.register().map(one => one.applications[0]) == [3, 1, 2]
    expect contest.register()[1] == Recusal {
      kind: "conflict",
      reader: ann.id,
      name: "Reader 0",
      applications: [1],
      by: "administrator",
      reason: "",
      struck_votes: false,
    }

    expect admin().get("{new_round()}/recusals").body == `{"recusals":[]}`
    expect admin().get("/rounds/nothing/recusals").status() == 404
  })
}

test "a conflict struck out votes only if the reader still had one on the application" {
  with_server(() => {
    contest = new_contest(applications: 4, readers: 1)
    ann = contest.readers[0]
    contest.start()
    ann.judge(1, 2)
    expect ann.next() == (3, 4)

    for number in [2, 1, 3] { contest.add_conflict(number, ann) }
    expect contest.register().map(one => one.struck_votes) == [true, false, false]
  })
}

test "a long register goes on at its cursor, with conflicts and passes in the order that they came" {
  set_time_limit(120s)
  with_server(() => {
    contest = new_contest(applications: 210, readers: 2)
    [ann, bo] = contest.readers else panic("two readers")
    contest.allow_passes(100)
    contest.start()

    var expected = List<Text>()
    for number in reverse 1..=210 {
      contest.add_conflict(number, bo)
      expected.push("[{number}]")
      if number % 10 != 0 { continue }

      (low, high) = ann.next() else panic("there are many pairs")
      expect ann.pass(high, low).status() == 204
      expected.push("[{low},{high}]")
    }

    first = admin().get("{contest.path}/recusals")
    expect List.filled_by(200, i => first.json_at("recusals.{i}.applications")) == expected[..200]

    // The entry that the cursor names goes, and the next page still starts in the right place.
    expect expected[200] == "[29]" and contest.take_back(29, bo.id).status() == 204
    rest = admin().get("{contest.path}/recusals?from={first.text_at("next")}")
    expect List.filled_by(
      rest.int_at("recusals.size"),
      i => rest.json_at("recusals.{i}.applications"),
    ) == expected[201..]
    expect first.int_at("recusals.size") == 200 and not rest.contains(`"next"`)
  })
}
