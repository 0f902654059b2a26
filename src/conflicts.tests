import server/scenarios
import ./scenes { admin, by_number, new_contest, new_reader, new_round, with_server }

with scenarios

test "a reader isn't handed an application that they have a conflict with" {
  with_server(() => {
    contest = new_contest(applications: 4, readers: 1, panel: 1)
    ann = contest.readers[0]
    number = each(1, 2)
    for _ in 0..2 { contest.add_conflict(number, ann) }
    expect admin().get("{contest.path}/applications/{number}").json_at("conflicts")
      == "[\"{ann.id}\"]"

    contest.start()
    ann.judge(3, 4)
    expect ann.next_status() == "wait" and ann.vote(1, 2).status() == 409
  })
}

test "a conflict needs an application and a reader of that round" {
  with_server(() => {
    contest = new_contest(applications: 1, readers: 1)
    outsider = new_reader(new_round(), "Zed")
    for (number, id) in [(2, contest.readers[0].id), (1, outsider.id), (1, "nobody")] {
      expect admin().put("{contest.path}/applications/{number}/conflicts/{id}", "").status() == 404
    }
  })
}

test "conflicts don't shrink the panel, so one reader can't settle a match alone" {
  with_server(() => {
    contest = new_contest(applications: 2, readers: 3)
    for reader in contest.readers[1..] { contest.add_conflict(1, reader) }
    contest.start()
    contest.play(by_number)
    expect contest.places() == []

    new_reader(contest.path, "Late").judge(1, 2)
    expect contest.places() == [1, 2]
  })
}

test "a late conflict takes the pair back" {
  with_server(() => {
    contest = new_contest(applications: 2, readers: 2, panel: 1)
    [ann, bo] = contest.readers else panic("two readers")
    contest.start()
    expect ann.next() == (1, 2)

    contest.add_conflict(2, ann)
    expect ann.vote(2, 1).status() == 409 and ann.next() is none
    expect bo.next() == (1, 2)
  })
}

test "a late conflict strikes out votes, and reopens a match that loses its majority" {
  with_server(() => {
    contest = new_contest(applications: 3, readers: 4, length: 1)
    [ann, bo, cy, di] = contest.readers else panic("four readers")
    contest.start()
    ann.judge(2, 3)
    bo.judge(3, 2)
    cy.judge(2, 3)
    for reader in [ann, bo] { reader.judge(1, 2) }
    expect contest.places() == [1]

    // Ann's vote between 1 and 2 stands.
    contest.add_conflict(3, ann)
    expect contest.places() == []
    expect contest.shortlist().json_at("comparisons")
      == `[{"winner":1,"loser":2,"votes_for":2,"votes_against":0}]`

    di.judge(3, 2)
    for reader in [bo, cy] { reader.judge(3, 1) }
    expect contest.places() == [3]
  })
}

test "striking out a vote for the loser leaves the match settled" {
  with_server(() => {
    contest = new_contest(applications: 2, readers: 3)
    [ann, bo, cy] = contest.readers else panic("three readers")
    contest.start()
    ann.judge(2, 1)
    for reader in [bo, cy] { reader.judge(1, 2) }

    contest.add_conflict(2, ann)
    expect contest.places() == [1, 2]
    expect contest.shortlist().int_at("comparisons.0.votes_against") == 0
  })
}

test "a match that's struck out is played again even if others imply its result, and may make a circle" {
  with_server(() => {
    contest = new_contest(applications: 3, readers: 2, length: 2, panel: 1, head_start: 0)
    [ann, bo] = contest.readers else panic("two readers")
    contest.start()
    ann.judge(2, 3)
    bo.judge(2, 1)
    bo.judge(1, 3)
    expect contest.places() == [2, 1]

    contest.add_conflict(3, ann)
    bo.judge(3, 2)
    expect contest.places() == [1, 3]
    expect contest.shortlist().contains(`"winner":2,"loser":1`)
  })
}
