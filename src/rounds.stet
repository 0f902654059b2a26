// The administrator's routes for rounds.
import error
import json { Json }
import server/http { Created, Reply, Request, Response }
import server/verbs { Verbs }
import ./access { Admin }
import ./ballot { PanelSize }
import ./bracket { Field }
import ./state {
  BallotKey, database, HeadStartMinutes, PassAllowance, Round, ShortlistLength, State, Title,
}
import ./tournament

pub fn add_routes(edit router: http.Router<Text>) {
  router.write("POST /rounds", create)
  router.read("GET /rounds", list)
  router.read("GET /rounds/:round", show)
  router.write("PATCH /rounds/:round", change)
  router.write("POST /rounds/:round/start", start)
}

data RoundView is Json {
  id: Text,
  title: Text,
  shortlist_length: Int,
  panel_size: Int,
  head_start_minutes: Int,
  passes_per_reader: Int,
  status: tournament.Status,
}

fn view(state: State, id: Str) -> RoundView {
  Round { title, shortlist_length, panel_size, head_start_minutes, passes_per_reader, .. } =
    state.round(id)
  RoundView {
    id,
    title,
    shortlist_length,
    panel_size,
    head_start_minutes,
    passes_per_reader,
    status: tournament.status(state, id),
  }
}

data NewRound is Json {
  title: Title,
  shortlist_length: ShortlistLength,
  panel_size: PanelSize = 3,
  head_start_minutes: HeadStartMinutes = 60,
  passes_per_reader: PassAllowance = 3,
}

fn create(admin: Admin, request: Request, new: NewRound) -> Response {
  database.write(request, admin, (state, tx) => {
    id = tx.new_id()
    round = Round {
      title: new.title,
      shortlist_length: new.shortlist_length,
      panel_size: new.panel_size,
      head_start_minutes: new.head_start_minutes,
      passes_per_reader: new.passes_per_reader,
    }

    state.rounds.insert(id, round)
    Created(view(state, id)).respond()
  })
}

data Wanted is http.Query { from: Text = "" }
data Listing is Json { rounds: List<RoundView>, next: Text? }

fn list(_: Admin, request: Request, wanted: Wanted) -> Listing {
  database.read(request, state => {
    page = state.rounds.all().page(wanted.from, 100, (id, _) => view(state, id))
    Listing { rounds: page.items, next: page.next }
  })
}

fn show(_: Admin, request: Request, round: Str) -> RoundView {
  database.read(request, state => view(state, round))
}

data Changes {
  shortlist_length: ShortlistLength?,
  panel_size: PanelSize?,
  passes_per_reader: PassAllowance?,
}

Changes is Json { null_is_none = false }

fn change(admin: Admin, request: Request, round: Str, changes: Changes) -> Response {
  if changes.shortlist_length is none
      and changes.panel_size is none
      and changes.passes_per_reader is none {
    fail error.bad_request(
      "Send at least one of shortlist_length, panel_size and passes_per_reader."
    )
  }

  database.write(request, admin, (state, tx) => {
    apply(edit state, round, changes, tx.now)
    http.json_of(200, view(state, round))
  })
}

fn apply(edit state: State, round: Str, changes: Changes, now: Moment) {
  claim succeeds == ((old state).rounds.row(round) is not none)
  claim identical(state, State { ..old state, rounds: state.rounds, ballots: state.ballots })
  claim if succeeds and changes.panel_size is some(size) {
    state.rounds.row(round)?.panel_size == size
  }

  // Only a new length can take away a place that's decided, or reopen a finished round.
  claim every before: Field {
    every after: Field {
      if succeeds and (old state).has_field(round, before) and state.has_field(round, after) {
        after.keeps_places_of(before)
      }
    }
  } by {
    bracket.new_results_keep_places(before, after)
  }

  claim if changes.shortlist_length is none {
    state.length_once_started(round) == (old state).length_once_started(round)
  }

  // No vote comes or goes.
  claim every key: BallotKey {
    every reader: Text {
      every number: Int {
        state.backs(key, reader, number) == (old state).backs(key, reader, number)
      }
    }
  }

  // A settled match stays closed with the same winner, and no match is won by the side that's
  // behind or level.
  claim every key: BallotKey {
    every number: Int {
      if (old state).has_won(key, number) { state.has_won(key, number) and not state.is_open(key) }
    }
  }

  claim every key: BallotKey {
    (for_low, for_high) =
      ((old state).votes_for(key, key.1.low), (old state).votes_for(key, key.1.high))
    (not state.has_won(key, key.1.low) or for_low > for_high)
      and (not state.has_won(key, key.1.high) or for_high > for_low)
  }

  // The size goes for just this round's undecided matches, unless both sides would have a majority.
  claim every key: BallotKey {
    if succeeds and (old state).ballots.row(key) is some(was) {
      fewer = min(was.for_low.size, was.for_high.size)
      state.ballots.row(key)?.panel_size
        == if key.0 == round
            and (old state).is_undecided(key)
            and changes.panel_size is some(size) {
              if 2 * fewer > size { 2 * fewer + 1 } else { size }
            } else {
              was.panel_size
            }
    }
  }

  var rules = state.round(round)
  if changes.shortlist_length is some(length) { rules.shortlist_length = length }
  if changes.passes_per_reader is some(allowance) { rules.passes_per_reader = allowance }
  if changes.panel_size is some(size) {
    rules.panel_size = size
    tournament.resize_panels(edit state, round, size)
  }

  state.rounds.put(round, rules)
  tournament.advance(edit state, round, now)
}

fn start(admin: Admin, request: Request, round: Str) -> Response {
  database.write(request, admin, (state, tx) => {
    tournament.start(edit state, round, tx.now)
    http.json_of(200, view(state, round))
  })
}
