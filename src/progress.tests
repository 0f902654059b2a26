import server/scenarios
import ./scenes { new_contest, new_reader, with_server }

with scenarios

test "the administrator sees who voted, and which match has run out of readers" {
  with_server(() => {
    contest = new_contest(applications: 4, readers: 2)
    [ann, bo] = contest.readers else panic("two readers")
    contest.start()
    for reader in [ann, bo] { reader.judge(1, 2) }
    ann.judge(3, 4)
    expect bo.next() == (3, 4)

    [first, second] = contest.matches() else panic("two matches")
    expect first.status == "settled" and first.pair.0.voters == [ann.id, bo.id]
    expect second.status == "open" and second.holders == [bo.id]

    expect bo.vote(4, 3).status() == 204
    stalled = contest.matches_with("short_of_readers")
    expect stalled.size == 1 and stalled[0].pair.1.voters == [bo.id]

    cy = new_reader(contest.path, "Cy")
    expect contest.matches_with("short_of_readers").size == 0
    contest.add_conflict(4, cy)
    expect contest.matches_with("short_of_readers").size == 1

    contest.withdraw(4)
    expect contest.matches_with("not_needed").size == 1
  })
}

test "a long list of matches goes on at its cursor, and a filter looks past the first page" {
  set_time_limit(120s)
  with_server(() => {
    contest = new_contest(applications: 512, readers: 1, panel: 1)
    contest.add_conflict(512, contest.readers[0])
    contest.start()

    first = contest.match_page()
    cursor = first.next else panic("there's a second page")
    second = contest.match_page("?from={cursor.percent_encode()}")
    expect first.matches.size == 200 and first.matches[199].pair.1.number == 400
    expect second.matches.size == 56 and second.matches[0].pair.0.number == 401
    expect second.next is none

    stalled = contest.matches_with("short_of_readers")
    expect stalled.size == 1 and stalled[0].pair.1.number == 512
  })
}
