// The administrator's view of a round's outcome.
import json { Json }
import server/http { Request }
import server/verbs { Verbs }
import ./access { Admin }
import ./ballot { Ballot }
import ./bracket { Pair }
import ./state { BallotKey, database, State }
import ./tournament

pub fn add_routes(edit router: http.Router<Text>) {
  router.read("GET /rounds/:round/shortlist", shortlist)
}

data Place is Json { place: Int, number: Int, title: Text }
data Comparison is Json { winner: Int, loser: Int, votes_for: Int, votes_against: Int }

data Shortlist is Json {
  status: tournament.Status,
  places: List<Place>,
  comparisons: List<Comparison>,
  withdrawn: List<Int>,  // They can be in comparisons, but never have a place.
}

fn shortlist(_: Admin, request: Request, round: Str) -> Shortlist {
  database.read(request, state => shortlist_of(state, round))
}

fn shortlist_of(state: State, round: Str) -> Shortlist {
  claim succeeds == (state.rounds.row(round) is not none)

  // The places follow from the stored votes.
  claim if succeeds {
    state.has_places(round, result.places.map(place => place.number))
      and state.are_best(round, result.places.map(place => place.number))
  }

  claim if succeeds {
    every index, place in result.places {
      place.place == index + 1
        and state.applications.row((round, place.number))?.title == place.title
    }
  }

  claim if succeeds { tournament.is_status_of(state, round, result.status) }
  claim if succeeds { are_comparisons_of(state, round, result.comparisons) }
  claim if succeeds {
    every number: Int {
      result.withdrawn.has(number) == state.has_withdrawn(round, number)
    }
  }

  ranked = tournament.standing(state, round).ranked
  var places = List<Place>()
  for index, number in ranked {
    invariant places.map(place => place.number) == ranked[..index]

    places.push(Place { place: index + 1, number, title: state.title(round, number) })
  }

  Shortlist {
    status: tournament.status(state, round),
    places,
    comparisons: comparisons(state, round),
    withdrawn: tournament.withdrawals(state, round).keys(),
  }
}

// It names the side that has a majority of the stored votes, and counts both sides'.
spec fn is_true(state: State, round: Str, one: Comparison) -> Bool {
  pair = Pair.of(one.winner, one.loser) else return false
  state.has_won((round, pair), one.winner)
    and one.votes_for == state.votes_for((round, pair), one.winner)
    and one.votes_against == state.votes_for((round, pair), one.loser)
}

spec fn is_settled(state: State, key: BallotKey) -> Bool {
  state.has_won(key, key.1.low) or state.has_won(key, key.1.high)
}

spec fn times_listed(listed: [Comparison], pair: Pair) -> Int {
  listed.count(
    one => pair.low == min(one.winner, one.loser) and pair.high == max(one.winner, one.loser)
  )
}

// Each settled match is listed once, and nothing else is.
spec fn are_comparisons_of(state: State, round: Str, listed: [Comparison]) -> Bool {
  (every one in listed { is_true(state, round, one) }) and every pair: Pair {
    times_listed(listed, pair) == if is_settled(state, (round, pair)) { 1 } else { 0 }
  }
}

fn comparisons(state: State, round: Str) -> List<Comparison> {
  claim are_comparisons_of(state, round, result)

  var listed = List<Comparison>()
  for row in state.ballots.all().under(round) {
    invariant every one in listed { is_true(state, round, one) }
    invariant every pair: Pair {
      times_listed(listed, pair)
        == if is_settled(state, (round, pair)) and not _rest.rows_left().has((round, pair)) {
          1
        } else {
          0
        }
    }

    listed.push(comparison(row.key().1, row.value()) else continue)
  }

  listed
}

// Returns none if the match isn't settled.
fn comparison(pair: Pair, ballot: Ballot) -> Comparison? {
  (for_low, for_high) = (ballot.for_low.size, ballot.for_high.size)
  match try ballot.winner() {
    :low => Comparison {
      winner: pair.low,
      loser: pair.high,
      votes_for: for_low,
      votes_against: for_high,
    }
    :high => Comparison {
      winner: pair.high,
      loser: pair.low,
      votes_for: for_high,
      votes_against: for_low,
    }
  }
}
