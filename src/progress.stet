// The administrator's view of a round's matches: who voted how, and what's holding the round up.
import json { Json }
import server/http { Request }
import server/verbs { Verbs }
import ./access { Admin }
import ./ballot { Ballot }
import ./bracket { Pair }
import ./dealing
import ./state { database, State }

pub fn add_routes(edit router: http.Router<Text>) {
  router.read("GET /rounds/:round/matches", list)
}

type MatchStatus = open | short_of_readers | settled | not_needed

data Entrant is Json { number: Int, voters: List<Text> }

data Match is Json {
  status: MatchStatus,
  panel_size: Int,
  pair: List<Entrant>,
  holders: List<Text>,
}

data Wanted is http.Query { status: MatchStatus? = none, from: Text = "" }
data Listing is Json { matches: List<Match>, next: Text? }

fn list(_: Admin, request: Request, round: Str, wanted: Wanted) -> Listing {
  database.read(request, state => {
    _ = state.round(round)
    active: List<Text> = state.readers
      .all_with_key(it => it.round, round)
      .to_list()
      .filter_map(((id, reader)) => if reader.is_active() { id } else { none })

    page = state.ballots.all().under(round).page(wanted.from, 200, ((_, pair), ballot) => {
      status = status_of(state, round, pair, ballot, active)
      if wanted.status is none or wanted.status == status {
        view(pair, ballot, status)
      } else {
        none
      }
    })

    Listing { matches: page.items, next: page.next }
  })
}

fn view(pair: Pair, ballot: Ballot, status: MatchStatus) -> Match {
  low = Entrant { number: pair.low, voters: ballot.for_low.keys() }
  high = Entrant { number: pair.high, voters: ballot.for_high.keys() }
  Match { status, panel_size: ballot.panel_size, pair: [low, high], holders: ballot.holders.keys() }
}

// A match is short of readers if it would stay open even if all who may judge it backed its leader.
fn status_of(state: State, round: Str, pair: Pair, ballot: Ballot, active: [Text]) -> MatchStatus {
  if ballot.winner() is not none { return :settled }
  if not ballot.is_open() { return :not_needed }

  var missing = ballot.votes_needed() - ballot.holders.size
  for reader in active {
    if missing == 0 { break }
    if dealing.may_join(state, round, pair, ballot, reader) { missing -= 1 }
  }

  if missing > 0 { :short_of_readers } else { :open }
}
