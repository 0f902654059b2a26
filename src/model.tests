// Plays random rounds through the real routes, beside a slow model that's written from the spec,
// README.md and NOTES.md. The model calls none of the server's code.
import json
import random
import server/scenarios { move_clock }
import ./scenes {
  Contest, Entrant, Match, Recusal, Titled, admin, new_contest, new_reader, refusal, with_server,
}

with scenarios

const hold_minutes = 48 * 60

data Vote { reader: Int, winner: Int, loser: Int }
data Hold { reader: Int, pair: (Int, Int), handed_at: Int }

type EntryKind = conflict | disclosure | pass

// A conflict or a disclosure has one application, and a pass has two.
data Entry {
  kind: EntryKind,
  reader: Int,
  applications: List<Int>,
  by: Text,
  reason: Text,
  struck_votes: Bool,
}

// Times are in minutes since the round started.
type Model {
  size: Int,
  readers: Int,
  panel: Int,
  length: Int,
  head_start: Int,
  allowance: Int = 3,
  now: Int = 0,
  votes: List<Vote> = [],
  holds: List<Hold> = [],        // the oldest first
  register: List<Entry> = [],    // the same
  known: List<(Int, Int)> = [],  // a reader and an application
  // a reader and a pair, even if the vote was struck out
  ever_voted: Set<(Int, (Int, Int))> = Set(),
  revoked: List<Int> = [],
  withdrawn: List<Int> = [],                   // in the order that they went
  panels: Map<(Int, Int), Int> = Map(),        // for every match that has ever been needed
  needed_since: Map<(Int, Int), Int> = Map(),  // for each match that's needed now
}

fn Model.tally(self, winner: Int, loser: Int) -> Int {
  @votes.count(vote => vote.winner == winner and vote.loser == loser)
}

fn Model.panel_of(self, one: Int, other: Int) -> Int {
  @panels.get((min(one, other), max(one, other))) else @panel
}

fn Model.beat(self, winner: Int, loser: Int) -> Bool {
  2 * @tally(winner, loser) > @panel_of(winner, loser)
}

fn Model.is_settled(self, one: Int, other: Int) -> Bool { @beat(one, other) or @beat(other, one) }

type Outcome = nobody | won(Int) | forfeited(Int) | waiting(List<(Int, Int)>)

// One whole knockout among those in `from..to` who aren't gone.
fn Model.knockout(self, from: Int, to: Int, gone: [Int]) -> Outcome {
  if to - from == 1 {
    return if gone.has(from) { :nobody } else { :won(from) }
  }

  middle = (from + to) / 2
  match (@knockout(from, middle, gone), @knockout(middle, to, gone)) {
    (:forfeited(number), _) | (_, :forfeited(number)) => :forfeited(number)
    (:waiting(some_pairs), :waiting(more)) => :waiting(some_pairs + more)
    (:won(a), :waiting(_)) if @is_bound_to_forfeit(a, middle, to, gone) => :forfeited(a)
    (:waiting(_), :won(b)) if @is_bound_to_forfeit(b, from, middle, gone) => :forfeited(b)
    (:waiting(pairs), _) | (_, :waiting(pairs)) => :waiting(pairs)
    (:nobody, other) | (other, :nobody) => other
    (:won(a), :won(b)) if @beat(a, b) => :won(a)
    (:won(a), :won(b)) if @beat(b, a) => :won(b)
    (:won(a), :won(b)) => match @withdrawn.first_where(number => number == a or number == b) {
      some(number) => :forfeited(number)
      none => :waiting([(a, b)])
    }
  }
}

// It has withdrawn, and has no result against any opponent that it could get from `from..to`.
fn Model.is_bound_to_forfeit(self, number: Int, from: Int, to: Int, gone: [Int]) -> Bool {
  if not @withdrawn.has(number) { return false }

  var has_met = false
  for other in from..to {
    if not gone.has(other) and @is_settled(number, other) { has_met = true }
  }

  if not has_met { return true }

  match @knockout(from, to, gone) {
    :nobody => false
    :forfeited(other) => @is_bound_to_forfeit(number, from, to, gone + [other])
    :won(other) => not @is_settled(number, other)
      and (not @withdrawn.has(other) or @is_bound_to_forfeit(number, from, to, gone + [other]))
    :waiting(pairs) => [pairs[0], (pairs[0].1, pairs[0].0)].all(((winner, loser)) => {
      var later = copy self
      later.votes.retain(vote => vote.winner != loser or vote.loser != winner)
      while not later.beat(winner, loser) { later.votes.push(Vote { reader: 0, winner, loser }) }
      later.is_bound_to_forfeit(number, from, to, gone)
    })
  }
}

// The places, and the matches that the next one needs. Each place is a new knockout.
fn Model.standing(self) -> (List<Int>, List<(Int, Int)>) {
  var places = List<Int>(), gone = List<Int>()
  while places.size < @length {
    match @knockout(1, @size + 1, gone) {
      :nobody => break
      :waiting(pairs) => return (places, pairs)
      :forfeited(number) => gone.push(number)
      :won(number) => {
        gone.push(number)
        if not @withdrawn.has(number) { places.push(number) }
      }
    }
  }

  (places, [])
}

fn Model.is_finished(self) -> Bool { @standing().1.is_empty() }

fn Model.votes_missing(self, pair: (Int, Int)) -> Int {
  (@panel_of(pair.0, pair.1) + 1) / 2 - max(@tally(pair.0, pair.1), @tally(pair.1, pair.0))
}

fn Model.free_seats(self, pair: (Int, Int)) -> Int {
  @votes_missing(pair)
    - @holds.count(hold => hold.pair == pair and @now < hold.handed_at + hold_minutes)
}

fn Model.held_by(self, reader: Int) -> (Int, Int)? {
  @holds.first_where(hold => hold.reader == reader)?.pair
}

// These two count a disclosure too.
fn Model.find_conflict(self, reader: Int, number: Int) -> Int? {
  @register.find_where(entry => {
    entry.kind is not :pass and entry.reader == reader and entry.applications.has(number)
  })
}

fn Model.has_conflict(self, reader: Int, number: Int) -> Bool {
  @find_conflict(reader, number) is not none
}

fn Entry.is_pass_by(self, reader: Int) -> Bool { @kind is :pass and @reader == reader }

fn Model.passes_left(self, reader: Int) -> Int {
  max(@allowance - @register.count(entry => entry.is_pass_by(reader)), 0)
}

fn Model.may_judge(self, reader: Int, pair: (Int, Int)) -> Bool {
  (a, b) = pair
  not @revoked.has(reader)
    and not @has_conflict(reader, a)
    and not @has_conflict(reader, b)
    and not @register.any(entry => entry.is_pass_by(reader) and entry.applications == [a, b])
    and not @votes.has(Vote { reader, winner: a, loser: b })
    and not @votes.has(Vote { reader, winner: b, loser: a })
}

fn Model.how_many_known(self, reader: Int, pair: (Int, Int)) -> Int {
  [pair.0, pair.1].count(number => @known.has((reader, number)))
}

fn Model.count_readers(self, is_counted: fn(Int) -> Bool) -> Int {
  List.filled_by(@readers, reader => reader).count(is_counted)
}

fn Model.kept_seats(self, pair: (Int, Int)) -> Int {
  if @now >= @needed_since[pair] + @head_start { return 0 }

  @count_readers(reader => {
    @how_many_known(reader, pair) > 0 and @may_judge(reader, pair) and @held_by(reader) != pair
  })
}

// The one pair that a reader who holds none has to be handed.
fn Model.pair_for(self, reader: Int) -> (Int, Int)? {
  choices = @standing().1.filter(pair => {
    kept_for_others = if @how_many_known(reader, pair) > 0 { 0 } else { @kept_seats(pair) }
    @may_judge(reader, pair) and @free_seats(pair) > kept_for_others
  })

  for known in [2, 1, 0] {
    if choices.first_where(pair => @how_many_known(reader, pair) == known) is some(pair) {
      return pair
    }
  }

  none
}

fn Model.ask(edit self, contest: Contest, reader: Int) {
  if @held_by(reader) is none and @pair_for(reader) is some(pair) {
    if @holds.count(hold => hold.pair == pair) == @votes_missing(pair) {
      _ = @holds.remove(@holds.find_where(hold => hold.pair == pair) else panic("someone holds it"))
    }

    @holds.push(Hold { reader, pair, handed_at: @now })
  }

  // The reply says how things stand now, whether the client's key is new, used or left out.
  var client = contest.readers[reader].client
  if @now % 3 > 0 {
    client = client.with_header("idempotency-key", "ask {@now % 3}")
  }

  reply = client.post("/next", "")
  if @revoked.has(reader) {
    expect reply.status() == 401
  } else if @held_by(reader) is some(pair) {
    expect (reply.int_at("pair.0.number"), reply.int_at("pair.1.number")) == pair
  } else {
    expect reply.text_at("status") == if @is_finished() { "finished" } else { "wait" }
  }
}

fn Model.vote(edit self, contest: Contest, vote: Vote) {
  pair = (min(vote.winner, vote.loser), max(vote.winner, vote.loser))
  held = @holds.find_where(hold => hold.reader == vote.reader and hold.pair == pair)
  status = contest.readers[vote.reader].vote(vote.winner, vote.loser).status()
  expect status == if @revoked.has(vote.reader) { 401 } else if held is none { 409 } else { 204 }
  _ = @holds.remove(held else return)
  expect not @ever_voted.has((vote.reader, pair))
  @ever_voted.add((vote.reader, pair))
  @votes.push(vote)
  for number in [vote.winner, vote.loser] { @known.push((vote.reader, number)) }
}

fn Model.add_conflict(edit self, contest: Contest, reader: Int, number: Int) {
  contest.add_conflict(number, contest.readers[reader])
  at = @enter(:conflict, reader, number, "administrator", "")
  @register[at].kind = :conflict
  @strike_out(at)
}

// Returns where the reader's conflict or disclosure is in the register, after adding it if it's
// new.
fn Model.enter(edit self, kind: EntryKind, reader: Int, number: Int, by: Str, reason: Str) -> Int {
  if @find_conflict(reader, number) is some(at) { return at }

  @register.push(Entry { kind, reader, applications: [number], by, reason, struck_votes: false })
  @register.size - 1
}

fn Model.strike_out(edit self, at: Int) {
  (reader, number, count) = (@register[at].reader, @register[at].applications[0], @votes.size)
  @votes.retain(vote => vote.reader != reader or not [vote.winner, vote.loser].has(number))
  @holds.retain(hold => hold.reader != reader or not [hold.pair.0, hold.pair.1].has(number))
  if @votes.size < count { @register[at].struck_votes = true }
}

fn Model.declare(edit self, contest: Contest, reader: Int, number: Int) {
  reason = "at {@now}"
  reply = contest.readers[reader].declare(number, reason)
  if @revoked.has(reader) {
    expect reply.status() == 401
    return
  }

  kind: EntryKind = if @is_finished() { :disclosure } else { :conflict }
  at = @enter(kind, reader, number, "reader", reason)
  if @register[at].kind is :disclosure {
    expect reply.status() == 202
  } else {
    expect reply.status() == 204
    @strike_out(at)
  }
}

fn Model.take_back(edit self, contest: Contest, reader: Int, number: Int) {
  reply = contest.take_back(number, contest.readers[reader].id)
  found = @find_conflict(reader, number)
  if found is some(at) and @register[at].struck_votes {
    expect refusal(reply) == (409, "votes_struck")
  } else {
    expect reply.status() == 204
    _ = @register.remove(found else return)
  }
}

fn Model.pass(edit self, contest: Contest, reader: Int, one: Int, other: Int) {
  (low, high, reason) = (min(one, other), max(one, other), "at {@now}")
  reply = contest.readers[reader].pass(one, other, reason)
  if @revoked.has(reader) {
    expect reply.status() == 401
  } else if @held_by(reader) != (low, high) {
    expect refusal(reply) == (409, "not_your_pair")
  } else if @passes_left(reader) == 0 {
    expect refusal(reply) == (409, "no_passes_left")
  } else {
    expect reply.status() == 204
    @holds.retain(hold => hold.reader != reader)
    @register.push(Entry {
      kind: :pass,
      reader,
      applications: [low, high],
      by: "reader",
      reason,
      struck_votes: false,
    })
  }
}

fn Model.forget_passes(edit self, contest: Contest, reader: Int) {
  expect contest.forget_passes(contest.readers[reader].id).status() == 204
  @register.retain(entry => not entry.is_pass_by(reader))
}

fn Model.set_panel(edit self, contest: Contest, size: Int) {
  contest.set_panel(size)
  @panel = size
  for (a, b) in @panels.keys() {
    if @is_settled(a, b) or @withdrawn.has(a) or @withdrawn.has(b) { continue }

    @panels[(a, b)] = size
    while @beat(a, b) and @beat(b, a) { @panels[(a, b)] += 2 }
    while @holds.count(hold => hold.pair == (a, b)) > max(@votes_missing((a, b)), 0) {
      _ = @holds.remove(
        @holds.find_where(hold => hold.pair == (a, b)) else panic("someone holds it")
      )
    }
  }
}

fn Model.revoke(edit self, contest: Contest, reader: Int) {
  contest.revoke_token(contest.readers[reader].id)
  @revoked.push(reader)
  @holds.retain(hold => hold.reader != reader)
}

fn Model.replace_token(edit self, edit contest: Contest, reader: Int) {
  contest.readers[reader] = contest.replace_token(contest.readers[reader].id)
  @revoked.retain(other => other != reader)
}

fn Model.add_reader(edit self, edit contest: Contest) {
  contest.readers.push(new_reader(contest.path, "Reader {@readers}"))
  @readers += 1
}

// Most steps are short, so that they fall within a head start. Some reach the minute before the
// oldest hold lapses.
fn Model.pass_time(edit self, edit rng: random.Rng) {
  minutes = match rng.below(40) {
    0 | 1 => hold_minutes
    2 | 3 => max((@holds.first()?.handed_at else 0) + hold_minutes - 1 - @now, 1)
    4..=7 => 60
    8..=11 => 5
    else => 1
  }

  move_clock(1m * minutes)
  @now += minutes
}

data Comparison is json.Json { winner: Int, loser: Int, votes_for: Int, votes_against: Int }
data Place is json.Json { number: Int }
data Shortlist is json.Json { status: Text, places: List<Place>, comparisons: List<Comparison> }

fn Model.compare_shortlist(self, contest: Contest) {
  (places, needed) = @standing()
  var settled = List<Comparison>()
  for winner in 1..=@size {
    for loser in 1..=@size {
      (votes_for, votes_against) = (@tally(winner, loser), @tally(loser, winner))
      if @beat(winner, loser) {
        settled.push(Comparison { winner, loser, votes_for, votes_against })
      }
    }
  }

  shortlist = json.decode<Shortlist>(contest.shortlist().body)
  expect shortlist.places.map(place => place.number) == places
  expect shortlist.status == if needed.is_empty() { "finished" } else { "judging" }
  expect shortlist.comparisons.sorted_by(one => (one.winner, one.loser)) == settled
}

fn Model.status_of(self, pair: (Int, Int)) -> Text {
  if @is_settled(pair.0, pair.1) { return "settled" }
  if not @needed_since.has(pair) { return "not_needed" }

  could_vote = @count_readers(reader => @may_judge(reader, pair))
  if could_vote < @votes_missing(pair) { "short_of_readers" } else { "open" }
}

fn Model.entrant(self, contest: Contest, number: Int, opponent: Int) -> Entrant {
  backing = @votes.filter(vote => vote.winner == number and vote.loser == opponent)
  Entrant { number, voters: backing.map(vote => contest.readers[vote.reader].id) }
}

fn Model.compare_matches(self, contest: Contest) {
  matches = @panels.keys().sorted().map(pair => {
    holds = @holds.filter(hold => hold.pair == pair)
    Match {
      status: @status_of(pair),
      panel_size: @panels[pair],
      pair: (@entrant(contest, pair.0, pair.1), @entrant(contest, pair.1, pair.0)),
      holders: holds.map(hold => contest.readers[hold.reader].id),
    }
  })

  expect contest.matches().map(one => with_readers_sorted(one))
    == matches.map(one => with_readers_sorted(one))
}

// The model doesn't say in what order a match lists its readers.
fn with_readers_sorted(shown: Match) -> Match {
  var sorted = shown
  sorted.pair.0.voters.sort()
  sorted.pair.1.voters.sort()
  sorted.holders.sort()
  sorted
}

fn Model.compare_register(self, contest: Contest) {
  expect contest.register() == @register.map(entry => Recusal {
    kind: entry.kind.name,
    reader: contest.readers[entry.reader].id,
    name: "Reader {entry.reader}",
    applications: entry.applications,
    by: entry.by,
    reason: entry.reason,
    struck_votes: entry.struck_votes,
  })
}

fn Model.compare_own_view(self, contest: Contest, reader: Int) {
  if @revoked.has(reader) { return }

  running = List.filled_by(@size, i => i + 1).filter(number => not @withdrawn.has(number))
  expect contest.readers[reader].titles()
    == running.map(number => Titled { number, conflict: @has_conflict(reader, number) })
  expect contest.readers[reader].passes_left() == @passes_left(reader)
}

// Takes back the pairs that are no longer needed, and then compares all that the administrator
// sees.
fn Model.end_step(edit self, contest: Contest) {
  needed = @standing().1
  @holds.retain(hold => needed.has(hold.pair))
  @needed_since = Map.of(needed, pair => (pair, @needed_since.get(pair) else @now))
  for pair in needed { @panels[pair] = @panel_of(pair.0, pair.1) }

  @compare_shortlist(contest)
  @compare_matches(contest)
  @compare_register(contest)
}

// A small round gets to its end, in a wide one readers have a choice of pairs, and in a slow one
// they sit on their pairs until others want them. `prompt` is the percentage of turns that end in a
// vote.
table RoundKind | fewest: Int | most: Int | prompt: Int {
  small         | 2           | 8         | 80
  wide          | 8           | 16        | 90
  slow          | 2           | 4         | 15
}

// What can happen next, and how often compared with the others. A stray step names any application
// or pair, so it's usually refused or changes nothing.
table Step          | weight: Int {
  withdraw          | 2
  add_conflict      | 3
  set_length        | 2
  stray_vote        | 4
  revoke_token      | 2
  replace_token     | 3
  add_reader        | 1
  declare           | 2
  stray_take_back   | 1
  take_back         | 3
  stray_pass        | 1
  pass              | 6
  forget_passes     | 2
  set_allowance     | 1
  compare_own_view  | 3
  set_panel         | 3
  repeat_disclosure | 2
  disclose_or_judge | 6
  judge             | 37
}

fn random_step(edit rng: random.Rng) -> Step {
  var ticket = rng.below(Step.all.sum(step => step.weight))
  for step in Step.all {
    if ticket < step.weight { return step }
    ticket -= step.weight
  }

  panic("the ticket is below the sum of the weights")
}

fn Model.take_step(edit self, edit contest: Contest, kind: RoundKind, edit rng: random.Rng) {
  (reader, number) = (rng.below(@readers), rng.below(@size) + 1)
  neighbor = number % @size + 1
  match random_step(edit rng) {
    :withdraw => {
      contest.withdraw(number)
      @withdrawn.push_unique(number)
    }
    :add_conflict => @add_conflict(contest, reader, number)
    :set_length => {
      @length = number
      contest.set_length(number)
    }
    :stray_vote => @vote(contest, Vote { reader, winner: number, loser: neighbor })
    :revoke_token => @revoke(contest, reader)
    :replace_token => @replace_token(edit contest, reader)
    :add_reader => @add_reader(edit contest)
    :declare => @declare(contest, reader, number)
    :stray_take_back => @take_back(contest, reader, number)
    :take_back => if rng.choice(@register) is some(entry) {
      @take_back(contest, entry.reader, entry.applications[0])
    }
    :stray_pass => @pass(contest, reader, number, neighbor)
    :pass => {
      @ask(contest, reader)
      if @held_by(reader) is some((a, b)) { @pass(contest, reader, b, a) }
    }
    :forget_passes => @forget_passes(contest, reader)
    :set_allowance => {
      @allowance = rng.below(4)
      contest.allow_passes(@allowance)
    }
    :compare_own_view => @compare_own_view(contest, reader)
    :set_panel => @set_panel(contest, 2 * rng.below(4) + 1)
    :repeat_disclosure => @repeat_disclosure(contest, edit rng)
    :disclose_or_judge if @is_finished() => @declare(contest, reader, number)
    :disclose_or_judge | :judge => @judge(contest, reader, kind.prompt, edit rng)
  }
}

// The administrator enters a conflict that was disclosed, or its reader declares it again.
fn Model.repeat_disclosure(edit self, contest: Contest, edit rng: random.Rng) {
  entry = rng.choice(@register.filter(one => one.kind is :disclosure)) else return
  if rng.below(2) == 0 {
    @add_conflict(contest, entry.reader, entry.applications[0])
  } else {
    @declare(contest, entry.reader, entry.applications[0])
  }
}

// The reader asks for a pair, and votes on it `prompt` times in a hundred.
fn Model.judge(edit self, contest: Contest, reader: Int, prompt: Int, edit rng: random.Rng) {
  @ask(contest, reader)
  if rng.below(100) < prompt and @held_by(reader) is some((a, b)) {
    (winner, loser) = if rng.below(2) == 0 { (a, b) } else { (b, a) }
    @vote(contest, Vote { reader, winner, loser })
  }
}

fn play_round(kind: RoundKind, seed: Int) {
  var rng = random.new(seed)
  size = kind.fewest + rng.below(kind.most - kind.fewest + 1)
  (panel, readers) = (2 * rng.below(3) + 1, 6)
  (length, head_start) = (rng.below(size + 1) + 1, [0, 10, 60, 72 * 60][rng.below(4)])
  var model = Model { size, readers, panel, length, head_start }
  var contest = new_contest(size, readers, length, panel, head_start)
  contest.start()
  model.end_step(contest)

  for _ in 0..192 {
    model.pass_time(edit rng)
    model.take_step(edit contest, kind, edit rng)
    model.end_step(contest)
  }
}

test "the server agrees with the model at every step of a random round" {
  set_time_limit(5m)
  (kind, seed) = (each(RoundKind.all), each(0..40))
  with_server(() => play_round(kind, seed))
}
