import server/scenarios
import ./scenes { admin, new_contest, new_reader, with_server }

with scenarios

test "the administrator sees who voted, and which match has run out of readers" {
  with_server(() => {
    contest = new_contest(applications: 4, readers: 2)
    [ann, bo] = contest.readers else panic("two readers")
    contest.start()
    for reader in [ann, bo] { reader.judge(1, 2) }
    ann.judge(3, 4)
    expect bo.next() == (3, 4)

    matches = admin().get("{contest.path}/matches")
    expect matches.text_at("matches.0.status") == "settled"
    expect matches.json_at("matches.0.pair.0.voters") == "[\"{ann.id}\",\"{bo.id}\"]"
    expect matches.text_at("matches.1.status") == "open"
    expect matches.text_at("matches.1.holders.0") == bo.id

    expect bo.vote(4, 3).status() == 204
    stalled = "{contest.path}/matches?status=short_of_readers"
    expect admin().get(stalled).int_at("matches.size") == 1
    expect admin().get(stalled).text_at("matches.0.pair.1.voters.0") == bo.id

    cy = new_reader(contest.path, "Cy")
    expect admin().get(stalled).int_at("matches.size") == 0
    contest.add_conflict(4, cy)
    expect admin().get(stalled).int_at("matches.size") == 1

    contest.withdraw(4)
    expect admin().get("{contest.path}/matches?status=not_needed").int_at("matches.size") == 1
  })
}

test "a long list of matches goes on at its cursor, and a filter looks past the first page" {
  set_time_limit(120s)
  with_server(() => {
    contest = new_contest(applications: 512, readers: 1, panel: 1)
    contest.add_conflict(512, contest.readers[0])
    contest.start()

    first = admin().get("{contest.path}/matches")
    second = admin().get("{contest.path}/matches?from={first.text_at("next").percent_encode()}")
    expect first.int_at("matches.size") == 200 and first.int_at("matches.199.pair.1.number") == 400
    expect second.int_at("matches.size") == 56 and second.int_at("matches.0.pair.0.number") == 401
    expect not second.contains(`"next"`)

    stalled = admin().get("{contest.path}/matches?status=short_of_readers")
    expect stalled.int_at("matches.size") == 1 and stalled.int_at("matches.0.pair.1.number") == 512
  })
}
