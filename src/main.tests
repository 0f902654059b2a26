// Tests of the whole server: who may call what, calls that overlap, and a disk that fails.
import json
import tasks
import server/access_test { Customer }
import server/request_search
import server/scenarios
import ./scenes { admin, by_number, new_contest, new_reader, new_round, token_path, with_server }

with scenarios

test "readers who ask at once get only the seats that a majority needs" {
  with_server(() => {
    contest = new_contest(applications: 2, readers: 4)
    contest.start()
    pairs = simulate(only: [], () => tasks.map_index(4, i => contest.readers[i].next()))
    expect pairs.count(pair => pair is not none) == 2
  })
}

test "of two votes that one reader sends at once, one counts" {
  with_server(() => {
    contest = new_contest(applications: 2, readers: 2)
    [ann, bo] = contest.readers else panic("two readers")
    contest.start()
    expect ann.next() == (1, 2) and bo.next() == (1, 2)

    statuses = simulate(only: [], () => tasks.map_index(2, _ => ann.vote(1, 2).status()))
    expect statuses.sorted() == [204, 409] and contest.places() == []
  })
}

test "a vote that races with its reader's conflict never counts" {
  with_server(() => {
    contest = new_contest(applications: 2, readers: 1, panel: 1)
    ann = contest.readers[0]
    contest.start()
    expect ann.next() == (1, 2)

    simulate(only: [], () => {
      _ = tasks.all(() => ann.vote(1, 2), () => contest.add_conflict(1, ann))
    })

    expect contest.places() == [] and contest.shortlist().int_at("comparisons.size") == 0
  })
}

test "a vote that races with its token's revocation counts only if it's acknowledged" {
  with_server(() => {
    contest = new_contest(applications: 2, readers: 1, panel: 1)
    ann = contest.readers[0]
    contest.start()
    expect ann.next() == (1, 2)

    (reply, _) = simulate(only: [], () => {
      tasks.all(() => ann.vote(1, 2), () => contest.revoke_token(ann.id))
    })

    expect reply.status() == if contest.places() == [1, 2] { 204 } else { 401 }
  })
}

test "a reader whose request for a pair races with their token's revocation holds none" {
  with_server(() => {
    contest = new_contest(applications: 2, readers: 2, panel: 1)
    [ann, bo] = contest.readers else panic("two readers")
    contest.start()

    (reply, _) = simulate(only: [], () => {
      tasks.all(() => ann.client.post("/next", ""), () => contest.revoke_token(ann.id))
    })

    expect reply.status() == 401 or reply.text_at("status") == "compare"
    expect bo.next() == (1, 2)
  })
}

test "of a vote and two passes that one reader sends at once, one is taken" {
  with_server(() => {
    contest = new_contest(applications: 2, readers: 1, panel: 1)
    ann = contest.readers[0]
    contest.start()
    expect ann.next() == (1, 2)

    statuses = simulate(only: [], () => {
      tasks.map_index(3, i => if i == 0 {
        ann.vote(1, 2).status()
      } else {
        ann.pass(1, 2).status()
      })
    })

    expect statuses.sorted() == [204, 409, 409]
    expect (contest.places().size, ann.passes_left())
      == if statuses[0] == 204 { (2, 3) } else { (0, 2) }
  })
}

test "a conflict that races with the last vote is a disclosure unless it comes first" {
  with_server(() => {
    contest = new_contest(applications: 2, readers: 2)
    [ann, bo] = contest.readers else panic("two readers")
    contest.start()
    ann.judge(1, 2)
    expect bo.next() == (1, 2)

    (vote, conflict) =
      simulate(only: [], () => tasks.all(() => bo.vote(1, 2), () => ann.declare(1)))
    expect vote.status() == 204
    expect (conflict.status(), contest.register().map(one => one.kind).join(" "))
      == if contest.places() == [] { (204, "conflict") } else { (202, "disclosure") }
  })
}

test "a vote that races with a smaller panel counts only if it comes first" {
  with_server(() => {
    contest = new_contest(applications: 2, readers: 2)
    [ann, bo] = contest.readers else panic("two readers")
    contest.start()
    ann.judge(2, 1)
    expect bo.next() == (1, 2)

    (vote, _) = simulate(only: [], () => tasks.all(() => bo.vote(1, 2), () => contest.set_panel(1)))
    shown = contest.matches()[0]
    expect (vote.status(), shown.panel_size, shown.pair.0.voters.size)
      == if contest.places() == [2, 1] { (409, 1, 0) } else { (204, 3, 1) }
  })
}

test "whatever fails, a round and its matches change their panel together" {
  with_server(() => {
    contest = new_contest(applications: 2, readers: 1)
    contest.start()
    contest.readers[0].judge(2, 1)
    reply = simulate(() => admin().patch(contest.path, `{"panel_size":1}`))

    size = admin().get(contest.path).int_at("panel_size")
    if reply.end is :status(200) { expect size == 1 }
    expect contest.matches()[0].panel_size == size
    expect contest.places().size == if size == 1 { 2 } else { 0 }
  })
}

test "whatever fails, an acknowledged pass is kept, and its seat is freed with it" {
  with_server(() => {
    contest = new_contest(applications: 2, readers: 2)
    contest.start()
    for reader in contest.readers { expect reader.next() == (1, 2) }
    replies = simulate(() => tasks.map_index(2, i => contest.readers[i].pass(1, 2)))

    for i, reader in contest.readers {
      is_saved = contest.register().any(one => one.reader == reader.id)
      if replies[i].end is :status(204) { expect is_saved }
      expect reader.pass(1, 2).status() == if is_saved { 409 } else { 204 }
      expect reader.passes_left() == 2
    }
  })
}

test "whatever fails, an acknowledged vote is kept and a retry doesn't count twice" {
  with_server(() => {
    contest = new_contest(applications: 3, readers: 2)
    contest.start()
    for reader in contest.readers { expect reader.next() == (2, 3) }
    replies = simulate(() => tasks.map_index(2, i => contest.readers[i].vote(2, 3)))

    matches = contest.matches()
    voters = matches[matches.size - 1].pair.0.voters
    for i, reader in contest.readers {
      is_saved = voters.has(reader.id)
      if replies[i].end is :status(204) { expect is_saved }
      expect reader.vote(2, 3).status() == if is_saved { 409 } else { 204 }
    }

    // The next match was opened in the same change that settled this one.
    expect contest.shortlist().int_at("comparisons.0.votes_for") == 2
    contest.play(by_number)
    expect contest.places() == [1, 2]
  })
}

test "the health check needs no token" {
  with_server(() => {
    reply = scenarios.anonymous().get("/healthz")
    expect reply.status() == 200 and reply.body == "ok"
  })
}

// The access test can't try this route, since its rounds have started.
test "a reader can't enter an application" {
  with_server(() => {
    round = new_round()
    reader = new_reader(round, "Ann").client
    expect reader.post("{round}/applications", `{"title":"Mine"}`).status() == 403
  })
}

// A customer is a round's readers. The set-up passes through each of a round's states.
fn set_up_customer(name: Str) -> Customer {
  round = new_round(length: 2, panel: 1)
  for number in 1..=5 {
    body = json.object().put("title", "{name}'s project {number}").put("summary", "{name}'s plan")
    _ = admin().post("{round}/applications", body.finish())
  }

  (reader, spare) = (new_reader(round, name), new_reader(round, "{name}'s spare"))
  _ = admin().put("{round}/applications/5/conflicts/{spare.id}", "")
  _ = admin().post("{round}/start", "")
  reader.judge(1, 2)
  _ = reader.next()
  _ = reader.pass(4, 5, "{name}'s reason")
  _ = reader.declare(4, "{name}'s employer")
  _ = admin().post("{round}/applications/4/withdraw", "")
  _ = reader.next()
  Customer {
    people: [reader.client],
    staff: [admin()],
    staff_only: ["/rounds/*"],
    leavers: [(spare.client, admin().new_request("DELETE", token_path(round, spare.id), ""))],
  }
}

test "a reader reaches only their own round, and none of the administrator's routes" {
  set_time_limit(5m)
  access_test.run(with_server, set_up_customer)
}

test "no sequence of requests breaks a rule" (seed: request_search.Seed) {
  request_search.run(with_server, seed, set_up_customer)
}
