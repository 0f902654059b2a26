// Each test plays one scene twice, with other readers' votes changed, and compares every byte that
// a reader is sent.
import server/scenarios
import server/two_worlds
import ./scenes { admin, new_contest, new_reader, new_round, with_server }

with scenarios

test "no reader can tell which side is ahead in an open match" {
  set_time_limit(5m)
  panel = each(3, 5)
  two_worlds.run(with_server, worlds => {
    contest = new_contest(applications: 2, readers: 4, panel: panel)
    [ann, bo, cy, di] = contest.readers else panic("four readers")
    outsider = new_reader(new_round(), "Ed")
    contest.start()
    expect ann.next() == (1, 2) and bo.next() == (1, 2)

    _ = worlds.secretly_either(
      owner: admin(),
      outsiders: [bo.client, cy.client, di.client, outsider.client],
      () => ann.vote(1, 2),
      () => ann.vote(2, 1),
    )

    // With a panel of five there's a seat for Cy. There's none for Di.
    for reader in [bo, cy, di] { _ = reader.next() }
    expect di.vote(1, 2).status() == 409 and di.vote(2, 1).status() == 409

    // These are refused, so that the holders still have the pair for what's tried after the scene.
    contest.allow_passes(0)
    for reader in [bo, cy, di, outsider] { expect reader.pass(1, 2).status() == 409 }
  })
}

test "a reader who holds a pair can't tell whether the others agree, or that their vote settles it" {
  set_time_limit(120s)

  // What comes after their vote has to depend on whether the match has closed, and the round with
  // it.
  two_worlds.run(
    with_server,
    worlds => {
      contest = new_contest(applications: 2, readers: 3, panel: 5)
      [ann, bo, cy] = contest.readers else panic("three readers")
      contest.start()
      ann.judge(1, 2)
      expect bo.next() == (1, 2) and cy.next() == (1, 2)

      _ = worlds.secretly_either(
        owner: admin(),
        outsiders: [cy.client],
        () => bo.vote(1, 2),
        () => bo.vote(2, 1),
      )

      cy.judge(1, 2)
      expect cy.vote(2, 1).status() == 409 and cy.pass(1, 2).status() == 409
    },
    except: ["POST /next", "POST /conflicts"],
  )
}

// No route is left out here, since they don't vote in the scene.
test "a reader who holds a pair can't tell whether the others agree, whatever they send" {
  set_time_limit(5m)
  may_pass = each(true, false)
  two_worlds.run(with_server, worlds => {
    contest = new_contest(applications: 2, readers: 3, panel: 5)
    [ann, bo, cy] = contest.readers else panic("three readers")
    contest.start()
    ann.judge(1, 2)
    expect bo.next() == (1, 2) and cy.next() == (1, 2)

    _ = worlds.secretly_either(
      owner: admin(),
      outsiders: [cy.client],
      () => bo.vote(1, 2),
      () => bo.vote(2, 1),
    )

    if not may_pass { contest.allow_passes(0) }
    expect cy.pass(1, 2).status() == if may_pass { 204 } else { 409 }
  })
}

test "losing or keeping a pair when the panel shrinks doesn't show which side is ahead" {
  set_time_limit(5m)
  two_worlds.run(with_server, worlds => {
    contest = new_contest(applications: 2, readers: 3, panel: 5)
    [ann, bo, cy] = contest.readers else panic("three readers")
    contest.start()
    for reader in contest.readers { expect reader.next() == (1, 2) }

    _ = worlds.secretly_either(
      owner: admin(),
      outsiders: [bo.client, cy.client],
      () => ann.vote(1, 2),
      () => ann.vote(2, 1),
    )

    contest.set_panel(3)
    expect [bo, cy].count(reader => reader.next() is none) == 1

    // These are refused, so that the holder still has the pair for what's tried after the scene.
    contest.allow_passes(0)
    for reader in [bo, cy] { expect reader.pass(1, 2).status() == 409 }
  })
}
