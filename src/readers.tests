import server/scenarios { count_writes_containing }
import ./scenes { admin, new_contest, new_reader, new_round, refusal, with_server, with_token }

with scenarios

test "a reader signs in with their token, and isn't the administrator" {
  with_server(() => {
    round = new_round()
    ann = new_reader(round, "Ann")
    expect ann.client.get("/me").text_at("name") == "Ann"
    expect ann.client.get("{round}/readers").status() == 403
    expect admin().get("/me").status() == 403
    expect admin().get("{round}/readers").text_at("readers.0.id") == ann.id
  })
}

fn enter(round: Str, name: Str) -> scenarios.Reply {
  admin().post("{round}/readers", json.object().put("name", name).finish())
}

test "one person can't be entered twice in a round" {
  with_server(() => {
    (spring, fall) = (new_round(), new_round())
    _ = new_reader(spring, "Ann")
    expect admin().post("{spring}/readers", `{"name":" ANN"}`).text_at("error") == "name_taken"
    expect admin().post("{fall}/readers", `{"name":"Ann"}`).status() == 201
  })
}

test "a name that's pasted with other spaces is the same person" {
  with_server(() => {
    round = new_round()
    _ = new_reader(round, "Ann Lee")
    for name in [
      `Ann  Lee`,
      `ann\u00a0lee`,
      `Ann\tLee`,
      `Ann Lee\u200b`,
      `\ufeff Ann Lee`,
      `Ann \u200b Lee`,
    ] {
      expect refusal(admin().post("{round}/readers", "\{\"name\":\"{name}\"}"))
        == (409, "name_taken")
    }

    for name in ["AnnLee", "Ann Leigh", "IŞIK", "Işık"] {
      expect enter(round, name).status() == 201
    }

    elsewhere = enter(new_round(), "Ann  Lee")
    expect elsewhere.status() == 201 and elsewhere.text_at("name") == "Ann  Lee"
  })
}

test "a token stops working once it's replaced or revoked" {
  with_server(() => {
    round = new_round()
    ann = new_reader(round, "Ann")
    expect admin().delete("{new_round()}/readers/{ann.id}/token").status() == 404

    renewed = with_token("Ann", admin().post("{round}/readers/{ann.id}/token", ""))
    expect ann.client.get("/me").status() == 401
    expect renewed.get("/me").text_at("id") == ann.id

    expect admin().delete("{round}/readers/{ann.id}/token").status() == 204
    expect renewed.get("/me").status() == 401
    expect admin().get("{round}/readers").json_at("readers.0.active") == "false"
  })
}

test "a token isn't written to the disk" {
  with_server(() => {
    created = admin().post("{new_round()}/readers", `{"name":"Annabel Lee"}`)
    expect count_writes_containing("Annabel Lee") > 0
    expect count_writes_containing(created.text_at("token")) == 0
  })
}

test "revoking a token frees the reader's pair, and keeps their votes" {
  with_server(() => {
    contest = new_contest(applications: 4, readers: 2, panel: 1)
    [ann, bo] = contest.readers else panic("two readers")
    contest.start()
    ann.judge(1, 2)
    expect ann.next() == (3, 4)

    expect admin().delete("{contest.path}/readers/{ann.id}/token").status() == 204
    expect bo.next() == (3, 4) and contest.shortlist().int_at("comparisons.size") == 1
  })
}
