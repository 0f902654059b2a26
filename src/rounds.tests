import server/scenarios { anonymous, move_clock }
import ./scenes { admin, new_round, new_small_contest, refusal, with_server }

with scenarios

test "only the administrator creates a round" {
  with_server(() => {
    body = `{"title":"Spring","shortlist_length":2}`
    expect anonymous().post("/rounds", body).status() == 401
    guesser = anonymous().with_header("authorization", "Bearer [REDACTED]")
    expect guesser.post("/rounds", body).status() == 401

    created = admin().post("/rounds", body)
    expect created.status() == 201 and created.int_at("panel_size") == 3
  })
}

test "a round needs a title, a length and a panel that can't tie" {
  with_server(() => {
    for body in [
      `{"title":" ","shortlist_length":2}`,
      `{"title":"Spring"}`,
      `{"title":"Spring","shortlist_length":0}`,
      `{"title":"Spring","shortlist_length":2,"panel_size":4}`,
      `{"title":"Spring","shortlist_length":2,"panel_size":-1}`,
    ] {
      expect admin().post("/rounds", body).status() == 400
    }
  })
}

test "rounds are listed a hundred at a time" {
  with_server(() => {
    paths = List.filled_by(101, i => new_round(length: i + 1))
    expect admin().get(paths[4]).int_at("shortlist_length") == 5
    expect admin().get("/rounds/nothing").status() == 404

    first = admin().get("/rounds")
    expect first.int_at("rounds.size") == 100
    rest = admin().get("/rounds?from={first.text_at("next")}")
    expect rest.int_at("rounds.size") == 1 and rest.int_at("rounds.0.shortlist_length") == 101
  })
}

test "a round allows each reader three passes, unless it's made with from 0 to 100" {
  with_server(() => {
    expect admin().get(new_round()).int_at("passes_per_reader") == 3
    for (allowance, is_valid) in [(-1, false), (0, true), (100, true), (101, false)] {
      body = "\{\"title\":\"Spring\",\"shortlist_length\":2,\"passes_per_reader\":{allowance}}"
      reply = admin().post("/rounds", body)
      expect if is_valid {
        reply.int_at("passes_per_reader") == allowance
      } else {
        reply.status() == 400
      }
    }
  })
}

test "a PATCH leaves alone the settings that it doesn't name, and all of them if it's refused" {
  with_server(() => {
    round = new_round(length: 2)
    for (body, status, length, allowance) in [
      (`{"passes_per_reader":5}`, 200, 2, 5),
      (`{"shortlist_length":4}`, 200, 4, 5),
      (`{"shortlist_length":1,"passes_per_reader":0}`, 200, 1, 0),
      (`{"shortlist_length":7,"passes_per_reader":101}`, 400, 1, 0),
      (`{"shortlist_length":null,"passes_per_reader":1}`, 400, 1, 0),
      (`{}`, 400, 1, 0),
    ] {
      expect admin().patch(round, body).status() == status
      shown = admin().get(round)
      expect (shown.int_at("shortlist_length"), shown.int_at("passes_per_reader"))
        == (length, allowance)
    }
  })
}

test "starting a round that has no applications finishes it for good" {
  with_server(() => {
    contest = new_small_contest(applications: 0, readers: 2, panel: 1)
    started = admin().post("{contest.path}/start", "")
    expect started.status() == 200 and started.text_at("status") == "finished"
    expect contest.places() == []

    late = admin().post("{contest.path}/applications", `{"title":"Late"}`)
    expect refusal(late) == (409, "started")
  })
}

test "starting a round again leaves a reader's hold as it was" {
  with_server(() => {
    contest = new_small_contest(readers: 2, panel: 1)
    [ann, bo] = contest.readers else panic("two readers")
    contest.start()
    held_until = ann.held_until()
    expect ann.next() == (1, 2)

    move_clock(1h)
    again = admin().post("{contest.path}/start", "")
    expect again.status() == 200 and again.text_at("status") == "judging"
    expect ann.next() == (1, 2) and ann.held_until() == held_until
    expect bo.next_status() == "wait"
  })
}
