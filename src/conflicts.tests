import server/scenarios
import ./scenes {
  Contest, Recusal, admin, by_number, new_contest, new_reader, new_round, new_small_contest,
  refusal, with_server,
}

with scenarios

test "a reader isn't handed an application that they have a conflict with" {
  with_server(() => {
    contest = new_contest(applications: 4, readers: 1, panel: 1)
    ann = contest.readers[0]
    number = each(1, 2)
    for _ in 0..2 { contest.add_conflict(number, ann) }
    expect admin().get("{contest.path}/applications/{number}").json_at("conflicts")
      == "[\"{ann.id}\"]"

    contest.start()
    ann.judge(3, 4)
    expect ann.next_status() == "wait" and ann.vote(1, 2).status() == 409
  })
}

test "a conflict needs an application and a reader of that round" {
  with_server(() => {
    contest = new_contest(applications: 1, readers: 1)
    outsider = new_reader(new_round(), "Zed")
    for (number, id) in [(2, contest.readers[0].id), (1, outsider.id), (1, "nobody")] {
      expect admin().put("{contest.path}/applications/{number}/conflicts/{id}", "").status() == 404
      expect contest.take_back(number, id).status() == 404
    }
  })
}

test "conflicts don't shrink the panel, so one reader can't settle a match alone" {
  with_server(() => {
    contest = new_contest(applications: 2, readers: 3)
    for reader in contest.readers[1..] { contest.add_conflict(1, reader) }
    contest.start()
    contest.play(by_number)
    expect contest.places() == []

    new_reader(contest.path, "Late").judge(1, 2)
    expect contest.places() == [1, 2]
  })
}

test "a late conflict takes the pair back" {
  with_server(() => {
    contest = new_contest(applications: 2, readers: 2, panel: 1)
    [ann, bo] = contest.readers else panic("two readers")
    contest.start()
    expect ann.next() == (1, 2)

    contest.add_conflict(2, ann)
    expect ann.vote(2, 1).status() == 409 and ann.next() is none
    expect bo.next() == (1, 2)
  })
}

test "a late conflict strikes out votes, and reopens a match that loses its majority" {
  with_server(() => {
    contest = new_contest(applications: 3, readers: 4, length: 1)
    [ann, bo, cy, di] = contest.readers else panic("four readers")
    contest.start()
    ann.judge(2, 3)
    bo.judge(3, 2)
    cy.judge(2, 3)
    for reader in [ann, bo] { reader.judge(1, 2) }
    expect contest.places() == [1]

    // Ann's vote between 1 and 2 stands.
    contest.add_conflict(3, ann)
    expect contest.places() == []
    expect contest.shortlist().json_at("comparisons")
      == `[{"winner":1,"loser":2,"votes_for":2,"votes_against":0}]`

    di.judge(3, 2)
    for reader in [bo, cy] { reader.judge(3, 1) }
    expect contest.places() == [3]
  })
}

test "striking out a vote for the loser leaves the match settled" {
  with_server(() => {
    contest = new_contest(applications: 2, readers: 3)
    [ann, bo, cy] = contest.readers else panic("three readers")
    contest.start()
    ann.judge(2, 1)
    for reader in [bo, cy] { reader.judge(1, 2) }

    contest.add_conflict(2, ann)
    expect contest.places() == [1, 2]
    expect contest.shortlist().int_at("comparisons.0.votes_against") == 0
  })
}

test "a match that's struck out is played again even if others imply its result, and may make a circle" {
  with_server(() => {
    contest = new_small_contest(applications: 3, readers: 2, length: 2, panel: 1)
    [ann, bo] = contest.readers else panic("two readers")
    contest.start()
    ann.judge(2, 3)
    bo.judge(2, 1)
    bo.judge(1, 3)
    expect contest.places() == [2, 1]

    contest.add_conflict(3, ann)
    bo.judge(3, 2)
    expect contest.places() == [1, 3]
    expect contest.shortlist().contains(`"winner":2,"loser":1`)
  })
}

test "a reader declares a conflict before the start, and the administrator takes it back" {
  with_server(() => {
    contest = new_small_contest(applications: 4, readers: 3)
    [ann, bo, _] = contest.readers else panic("three readers")
    expect ann.declare(2, "My employer").status() == 204 and ann.declare(9).status() == 404
    expect ann.titles().map(one => (one.number, one.conflict))
      == [(1, false), (2, true), (3, false), (4, false)]
    expect bo.titles().map(one => one.conflict) == [false, false, false, false]
    expect contest.register() == [
      Recusal {
        kind: "conflict",
        reader: ann.id,
        name: "Reader 0",
        applications: [2],
        by: "reader",
        reason: "My employer",
        struck_votes: false,
      },
    ]

    contest.start()
    expect ann.next() == (3, 4)

    for _ in 0..2 { expect contest.take_back(2, ann.id).status() == 204 }
    expect contest.register() == []
    ann.judge(3, 4)
    expect ann.next() == (1, 2)
  })
}

test "a declared conflict strikes out votes, and leaves the reader an unrelated pair" {
  with_server(() => {
    contest = new_small_contest(applications: 4, readers: 3)
    [ann, bo, cy] = contest.readers else panic("three readers")
    contest.start()
    for reader in [ann, bo] { reader.judge(1, 2) }
    expect ann.next() == (3, 4) and ann.declare(2).status() == 204

    [struck, unrelated] = contest.matches() else panic("two matches")
    expect struck.status == "open" and struck.pair.0.voters == [bo.id]
    expect unrelated.holders == [ann.id]
    expect cy.next() == (1, 2)
    expect refusal(contest.take_back(2, ann.id)) == (409, "votes_struck")
    expect contest.register().map(one => one.struck_votes) == [true]
  })
}

test "only the administrator strikes out votes once the round is finished" {
  with_server(() => {
    contest = new_small_contest(applications: 2, readers: 3)
    [ann, bo, cy] = contest.readers else panic("three readers")
    contest.start()
    for reader in [ann, bo] { reader.judge(1, 2) }
    expect ann.declare(2).status() == 202 and ann.declare(3).status() == 404
    expect contest.places() == [1] and contest.register().map(one => one.kind) == ["disclosure"]

    contest.add_conflict(1, ann)
    expect admin().get(contest.path).text_at("status") == "judging"
    expect ann.declare(1, "My employer").status() == 204
    expect contest.register().map(one => "{one.by} '{one.reason}' {one.struck_votes}")
      == ["reader '' false", "administrator '' true"]

    cy.judge(1, 2)
    expect contest.places() == [1] and ann.declare(1).status() == 204
  })
}

test "a reader may declare a conflict with a withdrawn application, and give 200 characters of reason" {
  with_server(() => {
    contest = new_contest(applications: 2, readers: 1)
    ann = contest.readers[0]
    contest.withdraw(1)
    expect ann.declare(1, "é".repeat(201)).status() == 400
    expect ann.declare(1, "é".repeat(200)).status() == 204
    expect ann.client.get("/applications").body
      == `{"applications":[{"number":2,"title":"Project 2","conflict":false}]}`

    contest.add_conflict(1, ann)
    expect contest.register().map(one => (one.by, one.reason)) == [("reader", "é".repeat(200))]
    expect admin().post("/conflicts", `{"application":1}`).status() == 403
    expect admin().get("/applications").status() == 403
  })
}

test "a reader with conflicts on both sides of their vote never gets that pair again" {
  (first, second) = each((1, 2), (2, 1))
  with_server(() => {
    contest = new_contest(applications: 2, readers: 1)
    ann = contest.readers[0]
    contest.start()
    ann.judge(1, 2)
    for number in [first, second] { contest.add_conflict(number, ann) }

    expect contest.take_back(second, ann.id).status() == 204
    expect refusal(contest.take_back(first, ann.id)) == (409, "votes_struck")
    expect ann.next_status() == "wait" and ann.vote(1, 2).status() == 409
  })
}

// Ann's votes put 2 first and finished the round, and then she declared a conflict with 3.
fn disclosed_contest(readers: Size) -> Contest {
  contest = new_small_contest(applications: 3, readers: readers, panel: 1)
  contest.start()
  for loser in [3, 1] { contest.readers[0].judge(2, loser) }
  expect contest.readers[0].declare(3, "My sister").status() == 202
  contest
}

test "a conflict that's declared in a finished round changes no vote, and holds if it reopens" {
  with_server(() => {
    contest = disclosed_contest(readers: 2)
    [ann, bo] = contest.readers else panic("two readers")
    expect contest.status() == "finished" and contest.places() == [2]
    expect contest.matches_in_brief()
      == ["1 v 2: settled, panel 1, 0-1", "2 v 3: settled, panel 1, 1-0"]
    (register, comparisons) = (contest.register(), contest.shortlist().json_at("comparisons"))
    expect register == [
      Recusal {
        kind: "disclosure",
        reader: ann.id,
        name: "Reader 0",
        applications: [3],
        by: "reader",
        reason: "My sister",
        struck_votes: false,
      },
    ]

    expect ann.titles().map(one => one.conflict) == [false, false, true]
    expect bo.titles().map(one => one.conflict) == [false, false, false]

    scenarios.kill()
    scenarios.start([])
    contest.set_length(2)
    expect ann.next_status() == "wait" and refusal(ann.vote(3, 1)) == (409, "not_your_pair")

    repeat = ann.declare(3, "My half-sister")
    expect repeat.status() == 202 and repeat.body == ""
    expect contest.register() == register
    expect contest.shortlist().json_at("comparisons") == comparisons

    bo.judge(1, 3)
    expect contest.status() == "finished" and contest.places() == [2, 1]
  })
}

test "the administrator makes a disclosure an ordinary conflict, which strikes out votes" {
  with_server(() => {
    contest = disclosed_contest(readers: 2)
    ann = contest.readers[0]
    [disclosure] = contest.register() else panic("one entry")
    declared_at = admin().get("{contest.path}/recusals").text_at("recusals.0.at")
    expect admin().get("{contest.path}/applications/3").json_at("conflicts") == "[]"

    scenarios.move_clock(1h)
    contest.add_conflict(3, ann)
    expect contest.register() == [Recusal { ..disclosure, kind: "conflict", struck_votes: true }]
    expect admin().get("{contest.path}/recusals").text_at("recusals.0.at") == declared_at
    expect admin().get("{contest.path}/applications/3").json_at("conflicts") == "[\"{ann.id}\"]"
    expect contest.status() == "judging" and contest.places() == []
    expect contest.matches_in_brief()[1] == "2 v 3: open, panel 1, 0-0"
    expect refusal(contest.take_back(3, ann.id)) == (409, "votes_struck")
    expect ann.declare(3).status() == 204
  })
}

test "a disclosure can leave a match short of readers, until the administrator removes it" {
  with_server(() => {
    contest = disclosed_contest(readers: 1)
    ann = contest.readers[0]
    contest.set_length(2)
    expect contest.matches_in_brief()[1] == "1 v 3: short_of_readers, panel 1, 0-0"

    expect contest.take_back(3, ann.id).status() == 204
    expect contest.register() == [] and contest.places() == [2] and ann.next() == (1, 3)
  })
}

test "a disclosure by a reader with no vote becomes a conflict that can be taken back" {
  with_server(() => {
    contest = new_small_contest(readers: 2, panel: 1)
    [ann, bo] = contest.readers else panic("two readers")
    contest.start()
    ann.judge(1, 2)
    expect bo.declare(1).status() == 202

    contest.add_conflict(1, bo)
    expect contest.register().map(one => (one.kind, one.struck_votes)) == [("conflict", false)]
    expect contest.status() == "finished" and contest.places() == [1]
    expect contest.take_back(1, bo.id).status() == 204 and contest.register() == []
  })
}

test "a vote from before a disclosure still counts when its match is needed again" {
  with_server(() => {
    contest = new_small_contest(applications: 3, readers: 2, length: 2)
    [ann, bo] = contest.readers else panic("two readers")
    contest.start()
    for loser in [3, 1] {
      for reader in [ann, bo] { reader.judge(2, loser) }
    }

    ann.judge(3, 1)
    contest.set_length(1)
    expect ann.declare(3).status() == 202

    contest.set_length(2)
    expect contest.matches_in_brief()[1] == "1 v 3: open, panel 3, 0-1"
    expect contest.matches()[1].pair.1.voters == [ann.id]

    bo.judge(3, 1)
    expect contest.status() == "finished" and contest.places() == [2, 3]
    expect contest.shortlist().json_at("comparisons.1")
      == `{"winner":3,"loser":1,"votes_for":2,"votes_against":0}`
  })
}
