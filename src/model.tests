// Plays random rounds through the real routes, beside a slow model that's written from the spec and
// NOTES.md. The model calls none of the server's code.
import json
import random
import server/scenarios { move_clock }
import ./scenes { Contest, admin, new_contest, with_server }

with scenarios

data Vote { reader: Int, winner: Int, loser: Int }
data Hold { reader: Int, pair: (Int, Int), hours: Int = 0 }

type Model {
  size: Int,
  panel: Int,
  length: Int,
  votes: List<Vote> = [],
  holds: List<Hold> = [],
  conflicts: List<(Int, Int)> = [],  // a reader and an application
  withdrawn: List<Int> = [],         // in the order that they went
}

fn Model.tally(self, winner: Int, loser: Int) -> Int {
  @votes.count(vote => vote.winner == winner and vote.loser == loser)
}

fn Model.beat(self, winner: Int, loser: Int) -> Bool { 2 * @tally(winner, loser) > @panel }

type Outcome = nobody | won(Int) | forfeited(Int) | waiting(List<(Int, Int)>)

// One whole knockout among those in `from..to` who aren't gone.
fn Model.knockout(self, from: Int, to: Int, gone: [Int]) -> Outcome {
  if to - from == 1 {
    return if gone.has(from) { :nobody } else { :won(from) }
  }

  middle = (from + to) / 2
  match (@knockout(from, middle, gone), @knockout(middle, to, gone)) {
    (:forfeited(number), _) | (_, :forfeited(number)) => :forfeited(number)
    (:waiting(some_pairs), :waiting(more)) => :waiting(some_pairs + more)
    (:waiting(pairs), _) | (_, :waiting(pairs)) => :waiting(pairs)
    (:nobody, other) | (other, :nobody) => other
    (:won(a), :won(b)) if @beat(a, b) => :won(a)
    (:won(a), :won(b)) if @beat(b, a) => :won(b)
    (:won(a), :won(b)) => match @withdrawn.first_where(number => number == a or number == b) {
      some(number) => :forfeited(number)
      none => :waiting([(a, b)])
    }
  }
}

// The places, and the matches that the next one needs. Each place is a new knockout.
fn Model.standing(self) -> (List<Int>, List<(Int, Int)>) {
  var places = List<Int>(), gone = List<Int>()
  while places.size < @length {
    match @knockout(1, @size + 1, gone) {
      :nobody => break
      :waiting(pairs) => return (places, pairs)
      :forfeited(number) => gone.push(number)
      :won(number) => {
        gone.push(number)
        if not @withdrawn.has(number) { places.push(number) }
      }
    }
  }

  (places, [])
}

fn Model.may_have(self, reader: Int, pair: (Int, Int)) -> Bool {
  (a, b) = pair
  promised = @holds.count(hold => hold.pair == pair and hold.hours < 48)
  2 * (max(@tally(a, b), @tally(b, a)) + promised) < @panel
    and not @conflicts.has((reader, a))
    and not @conflicts.has((reader, b))
    and not @votes.has(Vote { reader, winner: a, loser: b })
    and not @votes.has(Vote { reader, winner: b, loser: a })
}

// Every step takes at least the hour of the head start, so any reader may have any free seat.
fn Model.ask(edit self, contest: Contest, reader: Int) {
  handed = contest.readers[reader].next()
  if @holds.first_where(hold => hold.reader == reader) is some(hold) {
    expect handed == hold.pair
    return
  }

  choices = @standing().1.filter(pair => @may_have(reader, pair))
  expect (handed is none) == choices.is_empty()
  pair = handed else return
  expect choices.has(pair)

  lead = max(@tally(pair.0, pair.1), @tally(pair.1, pair.0))
  if 2 * (lead + @holds.count(hold => hold.pair == pair)) > @panel {
    _ = @holds.remove(@holds.find_where(hold => hold.pair == pair) else panic("someone holds it"))
  }

  @holds.push(Hold { reader, pair })
}

fn Model.vote(edit self, contest: Contest, vote: Vote) {
  pair = (min(vote.winner, vote.loser), max(vote.winner, vote.loser))
  held = @holds.find_where(hold => hold.reader == vote.reader and hold.pair == pair)
  status = contest.readers[vote.reader].vote(vote.winner, vote.loser).status()
  expect status == if held is none { 409 } else { 204 }
  _ = @holds.remove(held else return)
  @votes.push(vote)
}

fn Model.add_conflict(edit self, contest: Contest, reader: Int, number: Int) {
  contest.add_conflict(number, contest.readers[reader])
  @conflicts.push((reader, number))
  @votes.retain(vote => vote.reader != reader or not [vote.winner, vote.loser].has(number))
  @holds.retain(hold => hold.reader != reader or not [hold.pair.0, hold.pair.1].has(number))
}

fn Model.pass_time(edit self, hours: Int) {
  move_clock(1h * hours)
  for edit hold in @holds { hold.hours += hours }
}

data Comparison is json.Json { winner: Int, loser: Int, votes_for: Int, votes_against: Int }
data Place is json.Json { number: Int }
data Shortlist is json.Json { status: Text, places: List<Place>, comparisons: List<Comparison> }

fn Model.compare(edit self, contest: Contest) {
  (places, needed) = @standing()
  @holds.retain(hold => needed.has(hold.pair))

  var settled = List<Comparison>()
  for winner in 1..=@size {
    for loser in 1..=@size {
      (votes_for, votes_against) = (@tally(winner, loser), @tally(loser, winner))
      if @beat(winner, loser) {
        settled.push(Comparison { winner, loser, votes_for, votes_against })
      }
    }
  }

  shortlist = json.decode<Shortlist>(contest.shortlist().body)
  expect shortlist.places.map(place => place.number) == places
  expect shortlist.status == if needed.is_empty() { "finished" } else { "judging" }
  expect shortlist.comparisons.sorted_by(one => (one.winner, one.loser)) == settled
}

fn play_round(seed: Int) {
  var rng = random.new(seed)
  (size, panel, readers) = (rng.below(7) + 2, 2 * rng.below(3) + 1, 6)
  var model = Model { size, panel, length: rng.below(size + 1) + 1 }
  contest = new_contest(applications: size, readers: readers, length: model.length, panel: panel)
  contest.start()

  for _ in 0..120 {
    model.pass_time(if rng.below(20) == 0 { 48 } else { 1 })
    (reader, number) = (rng.below(readers), rng.below(size) + 1)
    match rng.below(60) {
      0 | 1 => {
        contest.withdraw(number)
        model.withdrawn.push_unique(number)
      }
      2..=4 => model.add_conflict(contest, reader, number)
      5 | 6 => {
        model.length = number
        expect admin().patch(contest.path, "\{\"shortlist_length\":{number}}").status() == 200
      }
      7..=10 => model.vote(contest, Vote { reader, winner: number, loser: number % size + 1 })
      11..=20 => model.ask(contest, reader)
      else => {
        model.ask(contest, reader)
        if model.holds.first_where(hold => hold.reader == reader)?.pair is some((a, b)) {
          (winner, loser) = if rng.below(2) == 0 { (a, b) } else { (b, a) }
          model.vote(contest, Vote { reader, winner, loser })
        }
      }
    }

    model.compare(contest)
  }
}

test "the server agrees with the model at every step of a random round" {
  set_time_limit(120s)
  seed = each(0..40)
  with_server(() => play_round(seed))
}
