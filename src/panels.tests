// Changing a round's panel size, and what that does to its matches.
import server/scenarios { kill, move_clock }
import ./scenes { Contest, admin, new_small_contest, refusal, with_server }

with scenarios

fn expect_won(contest: Contest, winner: Int, votes_for: Int, votes_against: Int) {
  shortlist = contest.shortlist()
  expect shortlist.text_at("status") == "finished" and contest.places() == [winner]
  expect shortlist.int_at("comparisons.0.votes_for") == votes_for
  expect shortlist.int_at("comparisons.0.votes_against") == votes_against
}

test "the panel can change before the start" {
  with_server(() => {
    contest = new_small_contest(panel: 5)
    contest.set_panel(3)
    contest.start()
    for reader in contest.readers[..2] { reader.judge(1, 2) }
    expect_won(contest, 1, 2, 0)
  })
}

test "a smaller panel cures a match that's short of readers, and keeps its vote" {
  with_server(() => {
    contest = new_small_contest(readers: 2, panel: 5)
    [ann, bo] = contest.readers else panic("two readers")
    contest.start()
    ann.judge(1, 2)
    expect contest.matches_in_brief() == ["1 v 2: short_of_readers, panel 5, 1-0"]

    contest.set_panel(3)
    kill()
    scenarios.start([])
    expect contest.matches_in_brief() == ["1 v 2: open, panel 3, 1-0"]
    expect contest.matches()[0].pair.0.voters == [ann.id]
    bo.judge(1, 2)
    expect_won(contest, 1, 2, 0)
  })
}

test "a larger panel goes for open and later matches, and not for a settled one" {
  with_server(() => {
    contest = new_small_contest(applications: 4, panel: 1)
    [ann, bo, _] = contest.readers else panic("three readers")
    contest.start()
    ann.judge(1, 2)
    expect ann.next() == (3, 4)

    contest.set_panel(3)
    expect ann.vote(3, 4).status() == 204
    expect contest.matches_in_brief()
      == ["1 v 2: settled, panel 1, 1-0", "3 v 4: open, panel 3, 1-0"]
    bo.judge(3, 4)
    expect contest.matches_in_brief()[1] == "1 v 3: open, panel 3, 0-0"
  })
}

// Ann settled the only match on a panel of 1, the panel became 3, and her conflict reopened it.
fn reopened_contest() -> Contest {
  contest = new_small_contest(panel: 1)
  contest.start()
  contest.readers[0].judge(1, 2)
  contest.set_panel(3)
  expect contest.status() == "finished"
  contest.add_conflict(1, contest.readers[0])
  expect contest.matches_in_brief() == ["1 v 2: open, panel 1, 0-0"]
  contest
}

test "a match that a conflict reopens keeps its panel" {
  with_server(() => {
    contest = reopened_contest()
    if each(false, true) { contest.allow_passes(1) }  // A PATCH that has no panel_size.
    contest.readers[1].judge(2, 1)
    expect_won(contest, 2, 1, 0)
  })
}

test "a reopened match takes the panel that's sent, even if the round has it already" {
  with_server(() => {
    contest = reopened_contest()
    [_, bo, cy] = contest.readers else panic("three readers")
    contest.set_panel(3)
    expect contest.matches_in_brief() == ["1 v 2: open, panel 3, 0-0"]
    bo.judge(2, 1)
    expect contest.status() == "judging"
    cy.judge(2, 1)
    expect_won(contest, 2, 2, 0)
  })
}

test "a match that isn't needed takes the new panel" {
  with_server(() => {
    contest = new_small_contest(applications: 3, length: 2, panel: 1)
    contest.start()
    for loser in [3, 1] { contest.readers[0].judge(2, loser) }
    expect contest.matches_in_brief()[1] == "1 v 3: open, panel 1, 0-0"
    contest.set_length(1)
    expect contest.matches_in_brief()[1] == "1 v 3: not_needed, panel 1, 0-0"

    contest.set_panel(3)
    contest.set_length(2)
    expect contest.matches_in_brief()[1] == "1 v 3: open, panel 3, 0-0" and contest.places() == [2]
  })
}

fn settings_in(round: scenarios.Reply) -> (Int, Int, Int) {
  (round.int_at("panel_size"), round.int_at("shortlist_length"), round.int_at("passes_per_reader"))
}

test "only the administrator changes the panel, to an odd number from 1 to 99" {
  with_server(() => {
    contest = new_small_contest(panel: 3)
    contest.start()
    for size in [
      "0",
      "4",
      "101",
      "null",
      "-1",
      `"5"`,
      `4,"shortlist_length":2`,
      `5,"shortlist_length":0`,
    ] {
      expect admin().patch(contest.path, "\{\"panel_size\":{size}}").status() == 400
    }

    expect contest.readers[0].client.patch(contest.path, `{"panel_size":5}`).status() == 403
    expect admin().patch("/rounds/nothing", `{"panel_size":5}`).status() == 404
    expect settings_in(admin().get(contest.path)) == (3, 1, 3)
    expect contest.matches_in_brief() == ["1 v 2: open, panel 3, 0-0"]

    reply =
      admin().patch(contest.path, `{"panel_size":5,"shortlist_length":2,"passes_per_reader":0}`)
    expect reply.status() == 200 and settings_in(reply) == (5, 2, 0)
    expect settings_in(admin().get(contest.path)) == (5, 2, 0)
  })
}

test "a smaller panel settles a match at once, takes back its pair and opens the next" {
  with_server(() => {
    contest = new_small_contest(applications: 3, panel: 5)
    [ann, bo, cy] = contest.readers else panic("three readers")
    contest.start()
    for reader in [ann, bo] { reader.judge(3, 2) }
    expect cy.next() == (2, 3)

    contest.set_panel(1)
    kill()
    scenarios.start([])
    expect contest.matches_in_brief()
      == ["1 v 3: open, panel 1, 0-0", "2 v 3: settled, panel 1, 0-2"]
    expect refusal(cy.vote(2, 3)) == (409, "not_your_pair")
  })
}

test "a tie that's too large for the new panel is settled by one more vote" {
  with_server(() => {
    contest = new_small_contest(readers: 5, panel: 7)
    contest.start()
    for reader in contest.readers[..2] { reader.judge(1, 2) }
    for reader in contest.readers[2..4] { reader.judge(2, 1) }

    contest.set_panel(3)
    expect contest.matches_in_brief() == ["1 v 2: open, panel 5, 2-2"]
    contest.readers[4].judge(2, 1)
    expect_won(contest, 2, 3, 2)
  })
}

test "a match that was tied keeps its larger panel until the size is sent again" {
  with_server(() => {
    contest = new_small_contest(readers: 2, panel: 3)
    [ann, bo] = contest.readers else panic("two readers")
    contest.start()
    ann.judge(1, 2)
    bo.judge(2, 1)
    contest.set_panel(1)
    expect contest.matches_in_brief() == ["1 v 2: short_of_readers, panel 3, 1-1"]

    contest.add_conflict(2, bo)
    expect contest.matches_in_brief() == ["1 v 2: short_of_readers, panel 3, 1-0"]
    expect contest.matches()[0].pair.0.voters == [ann.id]

    contest.set_panel(1)
    expect contest.matches_in_brief() == ["1 v 2: settled, panel 1, 1-0"]
    expect_won(contest, 1, 1, 0)
  })
}

test "a reader who loses their seat to a smaller panel uses no pass, and may get it back" {
  with_server(() => {
    contest = new_small_contest(panel: 5)
    [ann, bo, cy] = contest.readers else panic("three readers")
    contest.start()
    for reader in contest.readers {
      expect reader.next() == (1, 2)
      move_clock(1m)
    }

    contest.set_panel(3)
    expect refusal(ann.vote(1, 2)) == (409, "not_your_pair") and ann.passes_left() == 3
    expect bo.vote(1, 2).status() == 204 and cy.vote(2, 1).status() == 204
    ann.judge(1, 2)
    expect_won(contest, 1, 2, 1)
  })
}

test "a match with a withdrawn side keeps its panel, so first place stays as it was" {
  with_server(() => {
    contest = new_small_contest(applications: 3, readers: 2, panel: 3)
    contest.start()
    for reader in contest.readers { reader.judge(2, 3) }
    contest.readers[0].judge(1, 2)
    contest.withdraw(2)
    for reader in contest.readers { reader.judge(3, 1) }
    expect contest.status() == "finished" and contest.places() == [3]

    shortlist = contest.shortlist().body
    contest.set_panel(each(1, 5))
    expect contest.shortlist().body == shortlist
    expect contest.matches_in_brief()[0] == "1 v 2: not_needed, panel 3, 1-0"
  })
}

test "a smaller panel doesn't send a finished round back to judging" {
  with_server(() => {
    contest = new_small_contest(applications: 4, readers: 2, length: 2, panel: 3)
    contest.start()
    for reader in contest.readers { reader.judge(1, 2) }
    for reader in contest.readers { reader.judge(3, 4) }
    contest.readers[0].judge(3, 1)
    contest.withdraw(1)
    for reader in contest.readers { reader.judge(2, 3) }
    expect contest.status() == "finished" and contest.places() == [2, 3]

    contest.set_panel(1)
    expect contest.status() == "finished" and contest.places() == [2, 3]
  })
}
