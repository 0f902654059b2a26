import server/scenarios { count_writes_containing, move_clock }
import ./scenes { admin, new_contest, new_reader, new_small_contest, with_server }

with scenarios

test "two readers who agree settle a match, and a third isn't asked" {
  with_server(() => {
    contest = new_contest(applications: 2, readers: 3, length: 1)
    [ann, bo, cy] = contest.readers else panic("three readers")
    expect ann.next_status() == "not_started"

    contest.start()
    handed = ann.client.post("/next", "")
    expect handed.text_at("pair.0.title") == "Project 1"
    expect handed.text_at("pair.1.summary") == "Plan 2"
    expect ann.next() == (1, 2) and bo.next() == (1, 2) and cy.next_status() == "wait"

    expect ann.vote(2, 1).status() == 204
    expect ann.next_status() == "wait" and cy.next_status() == "wait"
    expect bo.vote(2, 1).status() == 204
    expect cy.next_status() == "finished"
    expect admin().get(contest.path).text_at("status") == "finished"
  })
}

test "a reader votes once, and only on the pair that they hold" {
  with_server(() => {
    contest = new_contest(applications: 4, readers: 1)
    contest.start()
    ann = contest.readers[0]
    expect ann.vote(1, 2).text_at("error") == "not_your_pair"
    expect ann.next() == (1, 2)
    expect ann.vote(1, 1).status() == 400
    for loser in [3, 0, 99] {
      expect ann.vote(1, loser).text_at("error") == "not_your_pair"
    }

    ann.judge(1, 2)
    expect ann.next() == (3, 4)
    expect ann.vote(2, 1).text_at("error") == "already_voted"
    expect admin().post("/next", "").status() == 403
  })
}

test "another reader can have a pair that has been held for two days" {
  with_server(() => {
    contest = new_contest(applications: 2, readers: 2, panel: 1)
    [ann, bo] = contest.readers else panic("two readers")
    contest.start()
    expect ann.next() == (1, 2)

    move_clock(47h)
    expect ann.next() == (1, 2) and bo.next_status() == "wait"  // Asking again buys no more time.
    move_clock(1h)
    expect bo.next() == (1, 2)
    expect ann.vote(1, 2).text_at("error") == "not_your_pair"
  })
}

test "a reader is told when their two days end" {
  with_server(() => {
    contest = new_contest(applications: 2, readers: 1)
    contest.start()
    ann = contest.readers[0]

    // The scene begins at 09:00 on 1 March.
    move_clock(2h)
    held_until = ann.held_until()
    expect held_until.starts_with("2027-03-03T11:00:")
    move_clock(2h)
    expect ann.held_until() == held_until
  })
}

test "a hold that has lapsed isn't renewed, but is good for a vote until another reader takes it" {
  with_server(() => {
    contest = new_small_contest(readers: 2)
    [ann, bo] = contest.readers else panic("two readers")
    contest.start()
    ann.judge(1, 2)
    held_until = bo.held_until()

    move_clock(24h * 30)
    expect contest.matches()[0].status == "open" and contest.matches()[0].holders == [bo.id]
    expect bo.next() == (1, 2) and bo.held_until() == held_until
    expect bo.vote(1, 2).status() == 204
    expect contest.status() == "finished" and contest.places() == [1]
  })
}

test "a vote that's repeated under its idempotency key is acknowledged again, and counts once" {
  with_server(() => {
    contest = new_contest(applications: 2, readers: 1)
    contest.start()
    ann = contest.readers[0]
    expect ann.next() == (1, 2)

    retrying = ann.client.with_header("idempotency-key", "first")
    for _ in 0..2 {
      expect retrying.post("/votes", `{"winner":1,"loser":2}`).status() == 204
    }

    expect contest.matches()[0].pair.0.voters == [ann.id]
  })
}

test "a reader who repeats an idempotency key isn't shown a pair that was taken back" {
  with_server(() => {
    contest = new_contest(applications: 4, readers: 1)
    contest.start()
    ann = contest.readers[0]
    retrying = ann.client.with_header("idempotency-key", "first")
    expect retrying.post("/next", "").int_at("pair.0.number") == 1

    contest.add_conflict(1, ann)
    expect retrying.post("/next", "").int_at("pair.0.number") == 3
  })
}

test "asking for a pair stores no copy of its summaries" {
  with_server(() => {
    contest = new_contest(applications: 2, readers: 1)
    contest.start()
    copies = count_writes_containing("Plan 1")
    for key in ["first", "second"] {
      reply = contest.readers[0].client.with_header("idempotency-key", key).post("/next", "")
      expect reply.text_at("pair.0.summary") == "Plan 1"
    }

    expect count_writes_containing("Plan 1") == copies
  })
}

test "a round that has started takes more readers, but no more applications" {
  with_server(() => {
    contest = new_contest(applications: 2, readers: 0)
    contest.start()
    expect admin().post("{contest.path}/applications", `{"title":"Late"}`).text_at("error")
      == "started"
    expect new_reader(contest.path, "Late").next() == (1, 2)
  })
}
