// test/stores/before_disclosures was written by the last release that had no disclosures. It has
// three rounds, each with one place and no head start.
// - Circle: of three applications, 2 beat 3 and withdrew while 1 led it, and 3 beat 1. A smaller
//   panel then settled 1 over 2.
// - Twins: of three applications, on a panel of 3, "Ann Lee" and "Ann  Lee" both voted 2 over 3.
// - Waiting: of eight applications, on a panel of 1, Ann has a conflict with 1. She voted 3 over 4,
//   5 over 6, 7 over 8 and 5 over 7. Then 5 withdrew, and she was told to wait.
import server/scenarios
import ./scenes { Contest, Volunteer, admin, old_round, refusal, with_store, with_token }

with scenarios

const before_disclosures = embed "../test/stores/before_disclosures/"

const twins_tokens: List<Text> = [
  "c3420385780040b8fbd44c60624efbff", "56e83daa11b44a4d8a10cc87d29463c0",
]

test "a withdrawn application's match that a smaller panel settled stays settled" {
  with_store(before_disclosures, () => {
    circle = old_round(0)
    circle.set_panel(3)
    expect circle.matches_in_brief()[0] == "1 v 2: settled, panel 1, 1-0" and circle.places() == [1]
  })
}

test "stored twins keep their names and votes, and judge on with old tokens or new" {
  is_renewed = each(false, true)
  with_store(before_disclosures, () => {
    twins = old_round(1)
    for i, name in ["Ann Lee", "Ann  Lee"] {
      client = with_token("twin {i}", twins_tokens[i])
      var twin = Volunteer { id: client.get("/me").text_at("id"), client }
      if is_renewed {
        twins.revoke_token(twin.id)
        twin = twins.replace_token(twin.id)
      }

      expect twin.client.get("/me").text_at("name") == name
      twin.judge(2, 1)
    }

    expect refusal(admin().post("{twins.path}/readers", `{"name":"Ann   Lee"}`))
      == (409, "name_taken")
    expect twins.matches_in_brief()
      == ["1 v 2: settled, panel 3, 0-2", "2 v 3: settled, panel 3, 2-0"]
  })
}

test "a stored round that was waiting after a withdrawal offers its match from the first start" {
  with_store(before_disclosures, () => {
    waiting = old_round(2)
    expect waiting.matches_in_brief().filter(one => not one.contains("settled"))
      == ["1 v 2: short_of_readers, panel 1, 0-0", "6 v 7: open, panel 1, 0-0"]

    ann = waiting.replace_token(waiting.register()[0].reader)
    expect ann.next() == (6, 7)

    scenarios.kill()
    scenarios.start([])
    expect ann.vote(6, 7).status() == 204 and ann.next_status() == "wait"
  })
}

test "a round that lacks no match doesn't keep the server from starting on a full disk" {
  with_store(before_disclosures, () => {
    matches = old_round(2).matches()
    scenarios.kill()
    scenarios.set_disk_fault(:full)
    scenarios.start([])
    expect old_round(2).matches() == matches
  })
}
