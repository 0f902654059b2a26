// Readers' conflicts of interest. There's no route to remove one: a reader whose vote had been
// struck out could then vote on the same pair again.
import server/http { Request, Response }
import server/verbs { Verbs }
import ./access { Admin }
import ./state { database, State }
import ./tournament

pub fn add_routes(edit router: http.Router<Text>) {
  router.write("PUT /rounds/:round/applications/:number/conflicts/:reader", enter)
}

fn enter(admin: Admin, request: Request, round: Str, number: Int, reader: Str) -> Response {
  database.write(request, admin, (state, tx) => {
    _ = state.application(round, number)
    _ = state.reader(round, reader)
    if not state.conflicts.has((round, number, reader)) {
      state.conflicts.insert((round, number, reader), tx.now)
      if strike_out(edit state, round, number, reader) {
        tournament.advance(edit state, round, tx.now)
      }
    }

    http.empty(204)
  })
}

// Takes the reader out of each of this application's matches. Returns whether they were in any.
fn strike_out(edit state: State, round: Str, number: Int, reader: Str) -> Bool {
  var was_involved = false
  for key in state.ballots.keys_in(:under(round)) {
    if not key.1.has(number) { continue }

    var ballot = state.ballots.get(key) else panic("the key was just listed")
    if not ballot.involves(reader) { continue }

    ballot.strike(reader)
    state.ballots.put(key, ballot)
    was_involved = true
  }

  was_involved
}
