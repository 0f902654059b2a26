// An earlier build put off some matches after a withdrawal, and a round may be stored like that.
import server/rules
import ./state { database, State }
import ./tournament

// Opens those matches. A round that lacks none is left as it is.
pub fn catch_up() {
  for round in judging_after_a_withdrawal(database.state()) {
    database.change(rules.no_caller(), (state, tx) => {
      tx.allow_when_full()  // The server has to start.
      tournament.advance(edit state, round, tx.now)
    })
  }
}

fn judging_after_a_withdrawal(state: State) -> List<Text> {
  state.rounds.all().keys().filter(round => {
    tournament.status(state, round) is :judging
      and not tournament.withdrawals(state, round).is_empty()
  })
}
