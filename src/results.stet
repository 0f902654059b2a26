// The administrator's view of a round's outcome.
import json { Json }
import server/http { Request }
import server/verbs { Verbs }
import ./access { Admin }
import ./ballot { Ballot }
import ./bracket { Pair }
import ./state { database }
import ./tournament

pub fn add_routes(edit router: http.Router<Text>) {
  router.read("GET /rounds/:round/shortlist", shortlist)
}

data Place is Json { place: Int, number: Int, title: Text }
data Comparison is Json { winner: Int, loser: Int, votes_for: Int, votes_against: Int }

data Shortlist is Json {
  status: tournament.Status,
  places: List<Place>,
  comparisons: List<Comparison>,
  withdrawn: List<Int>,  // They can be in comparisons, but never have a place.
}

fn shortlist(_: Admin, request: Request, round: Str) -> Shortlist {
  database.read(request, state => {
    var places = List<Place>(), comparisons = List<Comparison>()
    for index, number in tournament.standing(state, round).ranked {
      places.push(Place { place: index + 1, number, title: state.application(round, number).title })
    }

    for row in state.ballots.all().under(round) {
      comparisons.push(comparison(row.key().1, row.value()) else continue)
    }

    withdrawn = tournament.withdrawals(state, round).keys()
    Shortlist { status: tournament.status(state, round), places, comparisons, withdrawn }
  })
}

// Returns none if the match isn't settled.
fn comparison(pair: Pair, ballot: Ballot) -> Comparison? {
  (for_low, for_high) = (ballot.for_low.size, ballot.for_high.size)
  match try ballot.winner() {
    :low => Comparison {
      winner: pair.low,
      loser: pair.high,
      votes_for: for_low,
      votes_against: for_high,
    }
    :high => Comparison {
      winner: pair.high,
      loser: pair.low,
      votes_for: for_high,
      votes_against: for_low,
    }
  }
}
