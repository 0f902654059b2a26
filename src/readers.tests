import random
import unicode
import server/scenarios { count_writes_containing }
import ./scenes { admin, new_contest, new_reader, new_round, refusal, token_path, with_server }

with scenarios

test "a reader signs in with their token, and isn't the administrator" {
  with_server(() => {
    round = new_round()
    ann = new_reader(round, "Ann")
    expect ann.client.get("/me").text_at("name") == "Ann"
    expect ann.client.get("{round}/readers").status() == 403
    expect admin().get("/me").status() == 403
    expect admin().get("{round}/readers").text_at("readers.0.id") == ann.id
  })
}

fn enter(round: Str, name: Str) -> scenarios.Reply {
  admin().post("{round}/readers", json.object().put("name", name).finish())
}

test "one person can't be entered twice in a round" {
  with_server(() => {
    (spring, fall) = (new_round(), new_round())
    _ = new_reader(spring, "Ann")
    expect admin().post("{spring}/readers", `{"name":" ANN"}`).text_at("error") == "name_taken"
    expect admin().post("{fall}/readers", `{"name":"Ann"}`).status() == 201
  })
}

test "a name that's pasted with other spaces is the same person" {
  with_server(() => {
    round = new_round()
    _ = new_reader(round, "Ann Lee")
    for name in [
      `Ann  Lee`,
      `ann\u00a0lee`,
      `Ann\tLee`,
      `Ann Lee\u200b`,
      `\ufeff Ann Lee`,
      `Ann \u200b Lee`,
    ] {
      expect refusal(admin().post("{round}/readers", "\{\"name\":\"{name}\"}"))
        == (409, "name_taken")
    }

    for name in ["AnnLee", "Ann Leigh", "IŞIK", "Işık"] {
      expect enter(round, name).status() == 201
    }

    elsewhere = enter(new_round(), "Ann  Lee")
    expect elsewhere.status() == 201 and elsewhere.text_at("name") == "Ann  Lee"
  })
}

const invisible = "\u{ad}\u{200b}\u{200c}\u{200d}\u{200e}\u{200f}\u{2060}\u{feff}"
const spaces = " \t\n\r\u{85}\u{a0}\u{1680}\u{2000}\u{200a}\u{2028}\u{202f}\u{205f}\u{3000}"

// From `fewest` to two of these characters.
fn a_few_of(chars: Str, fewest: Int, edit rng: random.Rng) -> Text {
  var run = ""
  for _ in 0..fewest + rng.below(3 - fewest) {
    run.push_char(rng.choice(chars.char_list()) else panic("there are some"))
  }

  run
}

// The name with any case, spacing, invisible characters and way of typing its accents.
fn pasted(name: Str, edit rng: random.Rng) -> Text {
  spaced = " {name} ".replace(
    " ",
    a_few_of(spaces + invisible, 0, edit rng) + a_few_of(spaces, 1, edit rng),
  )
  var text = a_few_of(invisible, 0, edit rng)
  for char in [name, spaced, unicode.nfd(spaced)][rng.below(3)].chars {
    text.push_char(if rng.below(2) == 0 { char } else { unicode.upper_char(char) })
    text.add(a_few_of(invisible, 0, edit rng))
  }

  text
}

test "however names are pasted, each person is entered once, and nobody is taken for another" {
  people: List<Text> = [
    "ann lee",
    "annlee",
    "an nlee",
    "ann\u{2010}lee",
    "ann",
    "zoë de la o",
    "zoe de la o",
  ]
  seed = each(0..10)
  with_server(() => {
    round = new_round()
    var rng = random.new(seed), entered = Set<Text>()
    for _ in 0..40 {
      person = people[rng.below(people.size)]
      name = pasted(person, edit rng)
      reply = enter(round, name)
      expect if entered.has(person) {
        refusal(reply) == (409, "name_taken")
      } else {
        reply.text_at("name") == name
      }

      entered.add(person)
    }
  })
}

test "a token stops working once it's replaced or revoked" {
  with_server(() => {
    contest = new_contest(applications: 0, readers: 1)
    ann = contest.readers[0]
    expect admin().delete(token_path(new_round(), ann.id)).status() == 404

    renewed = contest.replace_token(ann.id).client
    expect ann.client.get("/me").status() == 401
    expect renewed.get("/me").text_at("id") == ann.id

    contest.revoke_token(ann.id)
    expect renewed.get("/me").status() == 401
    expect admin().get("{contest.path}/readers").json_at("readers.0.active") == "false"
  })
}

test "a token isn't written to the disk" {
  with_server(() => {
    created = admin().post("{new_round()}/readers", `{"name":"Annabel Lee"}`)
    expect count_writes_containing("Annabel Lee") > 0
    expect count_writes_containing(created.text_at("token")) == 0
  })
}

test "revoking a token frees the reader's pair, and keeps their votes" {
  with_server(() => {
    contest = new_contest(applications: 4, readers: 2, panel: 1)
    [ann, bo] = contest.readers else panic("two readers")
    contest.start()
    ann.judge(1, 2)
    expect ann.next() == (3, 4)

    contest.revoke_token(ann.id)
    expect bo.next() == (3, 4) and contest.shortlist().int_at("comparisons.size") == 1
  })
}
