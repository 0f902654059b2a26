import server/scenarios { kill, start }
import ./scenes { Recusal, admin, new_contest, new_small_contest, refusal, with_server }

with scenarios

test "a pass frees the reader and the seat, and outlasts a restart" {
  with_server(() => {
    contest = new_small_contest(applications: 4, readers: 3)
    [ann, bo, cy] = contest.readers else panic("three readers")
    contest.start()
    expect ann.next() == (1, 2) and bo.next() == (1, 2)
    expect ann.pass(2, 1).status() == 204 and ann.passes_left() == 2
    for reply in [ann.pass(2, 1), ann.vote(1, 2)] {
      expect refusal(reply) == (409, "not_your_pair")
    }

    expect ann.passes_left() == 2

    kill()
    start([])
    expect ann.next() == (3, 4) and cy.next() == (1, 2)
    expect contest.register() == [
      Recusal {
        kind: "pass",
        reader: ann.id,
        name: "Reader 0",
        applications: [1, 2],
        by: "reader",
        reason: "",
        struck_votes: false,
      },
    ]
  })
}

test "a reader with no passes left keeps the pair, and lowering the allowance undoes no pass" {
  with_server(() => {
    contest = new_small_contest(applications: 4, readers: 3)
    ann = contest.readers[0]
    contest.allow_passes(1)
    contest.start()
    expect ann.next() == (1, 2) and ann.pass(1, 2).status() == 204 and ann.next() == (3, 4)
    expect refusal(ann.pass(3, 4)) == (409, "no_passes_left")
    expect refusal(ann.pass(1, 2)) == (409, "not_your_pair")
    expect contest.matches()[1].holders == [ann.id]

    contest.allow_passes(2)
    expect ann.pass(3, 4).status() == 204
    contest.allow_passes(0)
    expect ann.passes_left() == 0 and ann.next_status() == "wait"
    expect contest.register().map(one => one.applications) == [[1, 2], [3, 4]]
  })
}

test "no seat is kept for a reader who has passed" {
  with_server(() => {
    contest = new_contest(applications: 3, readers: 3, length: 1, panel: 1, head_start: 60)
    [ann, bo, _] = contest.readers else panic("three readers")
    contest.start()
    ann.judge(2, 3)
    expect bo.next_status() == "wait"
    expect ann.next() == (1, 2) and ann.pass(1, 2).status() == 204
    expect bo.next() == (1, 2)
  })
}

test "a pass stands when its pair closes and reopens, and covers neither side against another" {
  with_server(() => {
    contest = new_small_contest(applications: 3, readers: 2, panel: 1)
    [ann, bo] = contest.readers else panic("two readers")
    contest.start()
    expect ann.next() == (2, 3) and ann.pass(2, 3).status() == 204
    bo.judge(2, 3)
    ann.judge(1, 2)

    contest.add_conflict(3, bo)
    expect ann.next_status() == "wait"
    expect contest.matches_with("short_of_readers").size == 1
  })
}

test "a pass names the pair that's held, and a refused one costs nothing" {
  with_server(() => {
    contest = new_contest(applications: 4, readers: 1)
    ann = contest.readers[0]
    expect refusal(ann.pass(1, 2)) == (409, "not_your_pair")
    contest.start()
    expect ann.next() == (1, 2)

    for (one, other) in [(3, 4), (1, 3), (1, 1), (0, Int.min_value())] {
      expect refusal(ann.pass(one, other)) == (409, "not_your_pair")
    }

    for body in [`{}`, `{"pair":[1]}`, `{"pair":[1,2,3]}`, `{"pair":["1","2"]}`] {
      expect ann.client.post("/passes", body).status() == 400
    }

    expect ann.pass(1, 2, "é".repeat(201)).status() == 400
    expect admin().post("/passes", `{"pair":[1,2]}`).status() == 403
    expect ann.declare(4).status() == 204 and ann.passes_left() == 3

    expect ann.pass(1, 2, "é".repeat(200)).status() == 204
    expect contest.register()[1].reason == "é".repeat(200)
  })
}

test "a match that a pass left short of readers goes on once the pass is forgotten" {
  with_server(() => {
    contest = new_small_contest(applications: 2, readers: 3)
    [ann, bo, cy] = contest.readers else panic("three readers")
    contest.start()
    expect ann.next() == (1, 2) and ann.pass(1, 2).status() == 204
    bo.judge(1, 2)
    cy.judge(2, 1)
    expect contest.matches()[0].status == "short_of_readers"
    expect ann.next_status() == "wait"

    expect contest.forget_passes(ann.id).status() == 204
    expect contest.matches()[0].status == "open" and ann.passes_left() == 3
    ann.judge(2, 1)
    expect contest.shortlist().text_at("status") == "finished" and contest.places() == [2]
    expect contest.shortlist().json_at("comparisons")
      == `[{"winner":2,"loser":1,"votes_for":2,"votes_against":1}]`
  })
}

test "forgetting a reader's passes leaves their conflicts, and the others' passes" {
  with_server(() => {
    contest = new_contest(applications: 4, readers: 2)
    [ann, bo] = contest.readers else panic("two readers")
    contest.start()
    for (reader, low) in [(ann, 1), (bo, 1), (ann, 3)] {
      expect reader.next() == (low, low + 1) and reader.pass(low, low + 1).status() == 204
    }

    expect ann.declare(4).status() == 204
    expect contest.forget_passes("nobody").status() == 404
    expect new_contest(applications: 0, readers: 0).forget_passes(ann.id).status() == 404
    for _ in 0..2 { expect contest.forget_passes(ann.id).status() == 204 }
    expect contest.register().map(one => (one.reader, one.kind))
      == [(bo.id, "pass"), (ann.id, "conflict")]
  })
}
