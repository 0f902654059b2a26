import server/scenarios { move_clock }
import ./scenes { Contest, new_contest, new_small_contest, with_server }

with scenarios

// Of three applications, the first `voters` readers settle 2 against 3. That opens 1 against 2.
fn after_first_match(voters: Size, panel: Int) -> Contest {
  contest = new_contest(applications: 3, readers: 4, panel: panel)
  contest.start()
  for reader in contest.readers[..voters] { reader.judge(2, 3) }
  contest
}

test "a reader is handed the pair that they know the most of" {
  with_server(() => {
    contest = new_contest(applications: 8, readers: 3, panel: 1)
    [ann, bo, cy] = contest.readers else panic("three readers")
    contest.start()
    expect ann.next() == (1, 2) and bo.next() == (3, 4)
    cy.judge(5, 6)
    cy.judge(7, 8)
    expect ann.vote(1, 2).status() == 204 and bo.vote(3, 4).status() == 204

    // 1 against 3 comes first in the bracket.
    expect cy.next() == (5, 7) and bo.next() == (1, 3)
  })
}

test "a pair of which they know both comes before an earlier one of which they know one" {
  with_server(() => {
    contest = new_contest(applications: 8, readers: 2, panel: 1)
    [ann, bo] = contest.readers else panic("two readers")
    contest.start()
    ann.judge(1, 2)
    expect bo.next() == (3, 4)
    ann.judge(5, 6)
    ann.judge(7, 8)
    expect bo.vote(3, 4).status() == 204

    expect ann.next() == (5, 7)
  })
}

test "a new match is kept for an hour for the readers who know one of the pair" {
  with_server(() => {
    [ann, _, cy, _] = after_first_match(voters: 2, panel: 3).readers else panic("four readers")
    expect cy.next_status() == "wait"
    expect ann.next() == (1, 2)

    move_clock(59m)
    expect cy.next_status() == "wait"
    move_clock(1m)
    expect cy.next() == (1, 2)
  })
}

test "no seat is kept for a reader who can't take it" {
  with_server(() => {
    contest = after_first_match(voters: 2, panel: 3)
    [ann, _, cy, di] = contest.readers else panic("four readers")
    if each(true, false) { contest.add_conflict(1, ann) } else { contest.revoke_token(ann.id) }

    // The other seat is still kept for Bo.
    expect cy.next() == (1, 2) and di.next_status() == "wait"
  })
}

test "a round can do without the head start" {
  with_server(() => {
    contest = new_small_contest(applications: 3, readers: 2, panel: 1)
    [ann, bo] = contest.readers else panic("two readers")
    contest.start()
    ann.judge(2, 3)
    expect bo.next() == (1, 2)
  })
}

test "a round with no head start keeps no seat when the clock is set back" {
  (step, restarts) = each((10m, false), (24h, true))
  with_server(() => {
    contest = new_small_contest(applications: 3, readers: 2, panel: 1)
    [ann, bo] = contest.readers else panic("two readers")
    contest.start()
    ann.judge(2, 3)

    move_clock(-step)
    if restarts {
      scenarios.kill()
      scenarios.start([])
    }

    expect bo.next() == (1, 2)
  })
}
