import json
import server/scenarios { kill, start }
import ./scenes {
  admin, by_number, new_contest, new_reader, new_round, new_small_contest, with_server,
}

with scenarios

test "applications are numbered within their round, and outlast a kill" {
  with_server(() => {
    (spring, fall) = (new_round(), new_round())
    expect admin().post("{spring}/applications", `{"title":"Choir"}`).int_at("number") == 1
    expect admin().post("{fall}/applications", `{"title":"Library"}`).int_at("number") == 1
    garden = admin().post("{spring}/applications", `{"title":"Garden","summary":"Six beds"}`)
    expect garden.status() == 201 and garden.int_at("number") == 2

    kill()
    start([])
    listed = admin().get("{spring}/applications")
    expect listed.int_at("applications.size") == 2
    expect listed.text_at("applications.0.title") == "Choir"
    expect admin().get("{spring}/applications/2").text_at("summary") == "Six beds"
    expect admin().get("{fall}/applications/2").status() == 404
  })
}

test "an application needs a round, a title and a summary that fits" {
  with_server(() => {
    round = new_round()
    expect admin().post("/rounds/nothing/applications", `{"title":"Choir"}`).status() == 404
    expect admin().post("{round}/applications", `{"title":""}`).status() == 400
    for (size, status) in [(20_000, 201), (20_001, 400)] {
      body = json.object().put("title", "Choir").put("summary", "é".repeat(size)).finish()
      expect admin().post("{round}/applications", body).status() == status
    }
  })
}

test "any withdrawal keeps every settled comparison, and the order of the other places" {
  with_server(() => {
    contest = new_contest(applications: 5, readers: 3, length: 3)
    contest.start()
    contest.play(by_number)
    before = contest.shortlist()

    number = each(1..=5)
    for _ in 0..2 { contest.withdraw(number) }
    after = contest.shortlist()
    expect after.json_at("comparisons") == before.json_at("comparisons")
    expect after.json_at("withdrawn") == "[{number}]"
    expect admin().get("{contest.path}/applications/{number}").json_at("withdrawn") == "true"
    others = [1, 2, 3, 4, 5].filter(other => other != number)

    // 4 has already beaten 5, so a place that falls free is filled with no new match.
    expect contest.places() == others[..3] and after.text_at("status") == "finished"
  })
}

test "a withdrawal takes back its own pair, and leaves the other matches as they were" {
  with_server(() => {
    contest = new_contest(applications: 4, readers: 3, length: 1)
    [ann, bo, cy] = contest.readers else panic("three readers")
    contest.start()
    expect ann.next() == (1, 2) and bo.next() == (1, 2) and cy.next() == (3, 4)
    expect ann.vote(1, 2).status() == 204

    contest.withdraw(1)
    expect bo.vote(1, 2).text_at("error") == "not_your_pair"
    expect cy.vote(3, 4).status() == 204
    bo.judge(3, 4)
    expect bo.next() == (2, 3)
  })
}

test "a round from which everyone withdraws ends with no places" {
  with_server(() => {
    contest = new_contest(applications: 2, readers: 1)
    contest.withdraw(2)
    contest.start()
    expect contest.places() == [1]

    contest.withdraw(1)
    expect contest.places() == [] and contest.readers[0].next_status() == "finished"
    expect admin().post("{contest.path}/applications/3/withdraw", "").status() == 404
  })
}

test "a withdrawn application's replacement is sought before its opponent is known" {
  with_server(() => {
    contest = new_small_contest(applications: 8, readers: 1, panel: 1)
    ann = contest.readers[0]
    contest.add_conflict(1, ann)
    contest.start()
    for (winner, loser) in [(3, 4), (5, 6), (7, 8), (5, 7)] { ann.judge(winner, loser) }
    contest.withdraw(5)
    ann.judge(6, 7)
    expect ann.next_status() == "wait"

    bo = new_reader(contest.path, "Bo")
    for (winner, loser) in [(1, 2), (1, 3), (6, 1)] { bo.judge(winner, loser) }
    expect contest.status() == "finished" and contest.places() == [6]
    expect contest.shortlist().int_at("comparisons.size") == 8
  })
}
