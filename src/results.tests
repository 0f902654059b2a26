import server/scenarios
import ./scenes { admin, by_number, new_contest, with_server }

with scenarios

test "the shortlist comes with the comparisons behind it" {
  with_server(() => {
    contest = new_contest(applications: 3, readers: 3)
    [ann, bo, cy] = contest.readers else panic("three readers")
    contest.start()
    ann.judge(3, 2)
    bo.judge(2, 3)
    expect contest.shortlist().int_at("comparisons.size") == 0
    cy.judge(3, 2)
    for reader in [ann, bo] { reader.judge(3, 1) }
    expect contest.places() == [3] and contest.shortlist().text_at("status") == "judging"

    for reader in [ann, bo] { reader.judge(1, 2) }
    shortlist = contest.shortlist()
    expect shortlist.text_at("status") == "finished"
    expect shortlist.json_at("places")
      == `[{"place":1,"number":3,"title":"Project 3"},{"place":2,"number":1,"title":"Project 1"}]`
    expect shortlist.json_at("comparisons")
      == `[{"winner":1,"loser":2,"votes_for":2,"votes_against":0},`
        + `{"winner":3,"loser":1,"votes_for":2,"votes_against":0},`
        + `{"winner":3,"loser":2,"votes_for":2,"votes_against":1}]`
  })
}

test "a lone application wins without a match, but not before the start" {
  with_server(() => {
    contest = new_contest(applications: 1, readers: 0)
    expect contest.places() == [] and contest.shortlist().text_at("status") == "not_started"
    contest.start()
    expect contest.places() == [1] and contest.shortlist().text_at("status") == "finished"
  })
}

test "the shortlist's length can change, and no vote is asked for again" {
  with_server(() => {
    contest = new_contest(applications: 4, readers: 3, length: 1)
    [ann, bo, cy] = contest.readers else panic("three readers")
    contest.start()
    contest.play(by_number)
    expect contest.places() == [1]

    expect admin().patch(contest.path, `{"shortlist_length":2}`).text_at("status") == "judging"
    ann.judge(2, 3)
    expect bo.next() == (2, 3)
    expect admin().patch(contest.path, `{"shortlist_length":1}`).text_at("status") == "finished"
    expect bo.vote(2, 3).text_at("error") == "not_your_pair"

    expect admin().patch(contest.path, `{"shortlist_length":2}`).status() == 200
    expect ann.next() is none
    cy.judge(2, 3)
    expect contest.places() == [1, 2]
  })
}
