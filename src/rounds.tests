import server/scenarios { anonymous }
import ./scenes { admin, new_round, with_server }

with scenarios

test "only the administrator creates a round" {
  with_server(() => {
    body = `{"title":"Spring","shortlist_length":2}`
    expect anonymous().post("/rounds", body).status() == 401
    guesser = anonymous().with_header("authorization", "Bearer [REDACTED]")
    expect guesser.post("/rounds", body).status() == 401

    created = admin().post("/rounds", body)
    expect created.status() == 201 and created.int_at("panel_size") == 3
  })
}

test "a round needs a title, a length and a panel that can't tie" {
  with_server(() => {
    for body in [
      `{"title":" ","shortlist_length":2}`,
      `{"title":"Spring"}`,
      `{"title":"Spring","shortlist_length":0}`,
      `{"title":"Spring","shortlist_length":2,"panel_size":4}`,
      `{"title":"Spring","shortlist_length":2,"panel_size":-1}`,
    ] {
      expect admin().post("/rounds", body).status() == 400
    }
  })
}

test "rounds are listed a hundred at a time" {
  with_server(() => {
    paths = List.filled_by(101, i => new_round(length: i + 1))
    expect admin().get(paths[4]).int_at("shortlist_length") == 5
    expect admin().get("/rounds/nothing").status() == 404

    first = admin().get("/rounds")
    expect first.int_at("rounds.size") == 100
    rest = admin().get("/rounds?from={first.text_at("next")}")
    expect rest.int_at("rounds.size") == 1 and rest.int_at("rounds.0.shortlist_length") == 101
  })
}
