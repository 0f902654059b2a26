import server/scenarios
import ./scenes { admin, new_contest, new_reader, with_server }

with scenarios

test "the administrator sees who voted, and which match has run out of readers" {
  with_server(() => {
    contest = new_contest(applications: 4, readers: 2)
    [ann, bo] = contest.readers else panic("two readers")
    contest.start()
    for reader in [ann, bo] { reader.judge(1, 2) }
    ann.judge(3, 4)
    expect bo.next() == (3, 4)

    matches = admin().get("{contest.path}/matches")
    expect matches.text_at("matches.0.status") == "settled"
    expect matches.json_at("matches.0.pair.0.voters") == "[\"{ann.id}\",\"{bo.id}\"]"
    expect matches.text_at("matches.1.status") == "open"
    expect matches.text_at("matches.1.holders.0") == bo.id

    expect bo.vote(4, 3).status() == 204
    stalled = "{contest.path}/matches?status=short_of_readers"
    expect admin().get(stalled).int_at("matches.size") == 1
    expect admin().get(stalled).text_at("matches.0.pair.1.voters.0") == bo.id

    cy = new_reader(contest.path, "Cy")
    expect admin().get(stalled).int_at("matches.size") == 0
    contest.add_conflict(4, cy)
    expect admin().get(stalled).int_at("matches.size") == 1

    contest.withdraw(4)
    expect admin().get("{contest.path}/matches?status=not_needed").int_at("matches.size") == 1
  })
}
