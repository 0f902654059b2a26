// Helpers for the tests that run the real server, on a simulated network, disk and clock.
import json
import server/scenarios { Reply, TestClient, as_user }
import ./main

const admin_token = "an-admin-token-for-the-tests"

pub fn with_server(scene: fn()) {
  scenarios.run(main.main, settings: ["ADMIN_TOKEN={admin_token}"], scene)
}

pub fn admin() -> TestClient {
  as_user("admin").with_header("authorization", "Bearer {admin_token}")
}

// Returns the new round's path.
pub fn new_round(length: Int = 2, panel: Int = 3) -> Text {
  body =
    json.object().put("title", "Spring").put("shortlist_length", length).put("panel_size", panel)
  "/rounds/{admin().post("/rounds", body.finish()).text_at("id")}"
}

// A client that signs in with the token in this reply.
pub fn with_token(name: Str, reply: Reply) -> TestClient {
  as_user(name).with_header("authorization", "Bearer {reply.text_at("token")}")
}

pub data Volunteer { id: Text, client: TestClient }

pub fn new_reader(round: Str, name: Str) -> Volunteer {
  created = admin().post("{round}/readers", json.object().put("name", name).finish())
  Volunteer { id: created.text_at("id"), client: with_token(name, created) }
}
