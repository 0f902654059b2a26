import json
import server/scenarios { kill, start }
import ./scenes { admin, new_round, with_server }

with scenarios

test "applications are numbered within their round, and outlast a kill" {
  with_server(() => {
    (spring, fall) = (new_round(), new_round())
    expect admin().post("{spring}/applications", `{"title":"Choir"}`).int_at("number") == 1
    expect admin().post("{fall}/applications", `{"title":"Library"}`).int_at("number") == 1
    garden = admin().post("{spring}/applications", `{"title":"Garden","summary":"Six beds"}`)
    expect garden.status() == 201 and garden.int_at("number") == 2

    kill()
    start([])
    listed = admin().get("{spring}/applications")
    expect listed.int_at("applications.size") == 2
    expect listed.text_at("applications.0.title") == "Choir"
    expect admin().get("{spring}/applications/2").text_at("summary") == "Six beds"
    expect admin().get("{fall}/applications/2").status() == 404
  })
}

test "an application needs a round, a title and a summary that fits" {
  with_server(() => {
    round = new_round()
    expect admin().post("/rounds/nothing/applications", `{"title":"Choir"}`).status() == 404
    expect admin().post("{round}/applications", `{"title":""}`).status() == 400
    for (size, status) in [(20_000, 201), (20_001, 400)] {
      body = json.object().put("title", "Choir").put("summary", "é".repeat(size)).finish()
      expect admin().post("{round}/applications", body).status() == status
    }
  })
}
