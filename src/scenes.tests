// Helpers for the tests that run the real server, on a simulated network, disk and clock.
import json
import server/scenarios { Reply, TestClient, as_user }
import ./main

const admin_token = "an-admin-token-for-the-tests"

pub fn with_server(scene: fn()) { with_store([], scene) }

// The server starts with these files in its data's folder.
pub fn with_store(store: [(Str, [u8])], scene: fn()) {
  paths = store.map(((name, _)) => "data/{name}")
  var files = List<(Str, [u8])>()
  for i, path in paths { files.push((path, store[i].1)) }
  scenarios.run(main.main, settings: ["ADMIN_TOKEN={admin_token}"], files: files, scene)
}

pub fn with_token(name: Str, token: Str) -> TestClient {
  as_user(name).with_header("authorization", "Bearer {token}")
}

pub fn admin() -> TestClient { with_token("admin", admin_token) }

// Returns the new round's path. Without a `head_start`, in minutes, it gets the server's default.
pub fn new_round(length: Int = 2, panel: Int = 3, head_start: Int? = none) -> Text {
  var body =
    json.object().put("title", "Spring").put("shortlist_length", length).put("panel_size", panel)
  if head_start is some(minutes) { body = body.put("head_start_minutes", minutes) }
  "/rounds/{admin().post("/rounds", body.finish()).text_at("id")}"
}

pub data Volunteer { id: Text, client: TestClient }

// The reader whom this reply gives a token.
fn signed_in(reply: Reply) -> Volunteer {
  client = with_token(reply.text_at("name"), reply.text_at("token"))
  Volunteer { id: reply.text_at("id"), client }
}

pub fn new_reader(round: Str, name: Str) -> Volunteer {
  signed_in(admin().post("{round}/readers", json.object().put("name", name).finish()))
}

pub fn token_path(round: Str, reader_id: Str) -> Text { "{round}/readers/{reader_id}/token" }

// A refusal's status and code.
pub fn refusal(reply: Reply) -> (Int, Text) { (reply.status(), reply.text_at("error")) }

pub fn Volunteer.next_status(self) -> Text { @client.post("/next", "").text_at("status") }

pub fn Volunteer.held_until(self) -> Text { @client.post("/next", "").text_at("held_until") }

pub fn Volunteer.next(self) -> (Int, Int)? {
  reply = @client.post("/next", "")
  if reply.text_at("status") != "compare" { return none }

  (reply.int_at("pair.0.number"), reply.int_at("pair.1.number"))
}

pub fn Volunteer.vote(self, winner: Int, loser: Int) -> Reply {
  @client.post("/votes", json.object().put("winner", winner).put("loser", loser).finish())
}

pub fn Volunteer.declare(self, number: Int, reason: Str? = none) -> Reply {
  var body = json.object().put("application", number)
  if reason is some(text) { body = body.put("reason", text) }
  @client.post("/conflicts", body.finish())
}

pub fn Volunteer.pass(self, one: Int, other: Int, reason: Str? = none) -> Reply {
  pair: List<Int> = [one, other]
  var body = json.object().put("pair", pair)
  if reason is some(text) { body = body.put("reason", text) }
  @client.post("/passes", body.finish())
}

pub fn Volunteer.passes_left(self) -> Int { @client.get("/me").int_at("passes_left") }

pub data Titled is json.Json { number: Int, conflict: Bool }
data Titles is json.Json { applications: List<Titled> }

pub fn Volunteer.titles(self) -> List<Titled> {
  json.decode<Titles>(@client.get("/applications").body).applications
}

// Expects to be handed these two, and votes.
pub fn Volunteer.judge(self, winner: Int, loser: Int) {
  expect @next() == (min(winner, loser), max(winner, loser))
  expect @vote(winner, loser).status() == 204
}

// A round with its applications and readers.
pub data Contest { path: Text, readers: List<Volunteer> }

pub fn new_contest(
  applications: Size,
  readers: Size,
  length: Int = 2,
  panel: Int = 3,
  head_start: Int? = none,
) -> Contest {
  path = new_round(length, panel, head_start)
  for number in 1..=applications {
    body = json.object().put("title", "Project {number}").put("summary", "Plan {number}")
    expect admin().post("{path}/applications", body.finish()).status() == 201
  }

  Contest { path, readers: List.filled_by(readers, i => new_reader(path, "Reader {i}")) }
}

// It has no head start, so any reader who asks can have a free seat.
pub fn new_small_contest(
  applications: Size = 2,
  readers: Size = 3,
  length: Int = 1,
  panel: Int = 3,
) -> Contest {
  new_contest(applications, readers, length, panel, head_start: 0)
}

// One of the rounds that were in the store at the start.
pub fn old_round(index: Int) -> Contest {
  Contest { path: "/rounds/{admin().get("/rounds").text_at("rounds.{index}.id")}", readers: [] }
}

pub fn Contest.start(self) { expect admin().post("{@path}/start", "").status() == 200 }

pub fn Contest.revoke_token(self, reader_id: Str) {
  expect admin().delete(token_path(@path, reader_id)).status() == 204
}

// Returns the same reader, signed in with their new token.
pub fn Contest.replace_token(self, reader_id: Str) -> Volunteer {
  signed_in(admin().post(token_path(@path, reader_id), ""))
}

pub fn Contest.add_conflict(self, number: Int, reader: Volunteer) {
  expect admin().put("{@path}/applications/{number}/conflicts/{reader.id}", "").status() == 204
}

pub fn Contest.take_back(self, number: Int, reader_id: Str) -> Reply {
  admin().delete("{@path}/applications/{number}/conflicts/{reader_id}")
}

pub fn Contest.allow_passes(self, allowance: Int) {
  expect admin().patch(@path, json.object().put("passes_per_reader", allowance).finish()).status()
    == 200
}

pub fn Contest.set_length(self, length: Int) {
  expect admin().patch(@path, json.object().put("shortlist_length", length).finish()).status()
    == 200
}

pub fn Contest.set_panel(self, size: Int) {
  reply = admin().patch(@path, json.object().put("panel_size", size).finish())
  expect reply.status() == 200 and reply.int_at("panel_size") == size
}

pub fn Contest.forget_passes(self, reader_id: Str) -> Reply {
  admin().delete("{@path}/readers/{reader_id}/passes")
}

pub data Recusal is json.Json {
  kind: Text,
  reader: Text,
  name: Text,
  applications: List<Int>,
  by: Text,
  reason: Text,
  struck_votes: Bool,
}

data Register is json.Json { recusals: List<Recusal> }

// The first page.
pub fn Contest.register(self) -> List<Recusal> {
  json.decode<Register>(admin().get("{@path}/recusals").body).recusals
}

pub fn Contest.withdraw(self, number: Int) {
  expect admin().post("{@path}/applications/{number}/withdraw", "").status() == 204
}

pub fn Contest.status(self) -> Text { admin().get(@path).text_at("status") }

pub data Entrant is json.Json { number: Int, voters: List<Text> }

pub data Match is json.Json {
  status: Text,
  panel_size: Int,
  pair: (Entrant, Entrant),
  holders: List<Text>,
}

pub data MatchPage { matches: List<Match>, next: Text? }
MatchPage is json.Json { null_is_none = false }

pub fn Contest.match_page(self, query: Str = "") -> MatchPage {
  json.decode<MatchPage>(admin().get("{@path}/matches{query}").body)
}

// These three read the first page.
pub fn Contest.matches(self) -> List<Match> { @match_page().matches }

pub fn Contest.matches_with(self, status: Str) -> List<Match> {
  @match_page("?status={status}").matches
}

// Each is like "1 v 2: open, panel 3, 1-0".
pub fn Contest.matches_in_brief(self) -> List<Text> {
  @matches().map(one => {
    (low, high) = one.pair
    votes = "{low.voters.size}-{high.voters.size}"
    "{low.number} v {high.number}: {one.status}, panel {one.panel_size}, {votes}"
  })
}

pub fn Contest.shortlist(self) -> Reply { admin().get("{@path}/shortlist") }

pub fn Contest.places(self) -> List<Int> {
  shortlist = @shortlist()
  List.filled_by(shortlist.int_at("places.size"), i => shortlist.int_at("places.{i}.number"))
}

// The opinion that the lower number is always the stronger.
pub fn by_number(_low: Int, _high: Int) -> Bool { true }

// Has the readers vote until none of them is handed a pair.
pub fn Contest.play(self, low_wins: fn(Int, Int) -> Bool) {
  var is_moving = true
  while is_moving {
    is_moving = false
    for reader in @readers {
      (low, high) = reader.next() else continue
      reply = if low_wins(low, high) { reader.vote(low, high) } else { reader.vote(high, low) }
      expect reply.status() == 204
      is_moving = true
    }
  }
}
