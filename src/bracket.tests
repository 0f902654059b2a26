import random

fn new_field(size: Size) -> Field { Field { size, withdrawn: Map(), wins: Set() } }

fn Field.settle(edit self, pair: Pair, low_wins: Bool) {
  @wins.add(if low_wins { (pair.low, pair.high) } else { (pair.high, pair.low) })
}

fn Field.withdraw(edit self, number: Int) {
  if not @withdrawn.has(number) { @withdrawn[number] = @withdrawn.size }
}

// Plays every match that's asked for, and returns the places.
fn play_out(edit field: Field, length: Size, low_wins: fn(Pair) -> Bool) -> List<Int> {
  loop {
    standing = shortlist(field, length)
    if standing.needed.is_empty() { return standing.ranked }
    for pair in standing.needed { field.settle(pair, low_wins(pair)) }
  }
}

fn Standing.needs(self) -> List<(Int, Int)> { @needed.map(pair => (pair.low, pair.high)) }

test "second place replays only the winner's path" {
  var field = new_field(8)
  expect shortlist(field, 2).needs() == [(1, 2), (3, 4), (5, 6), (7, 8)]
  expect play_out(edit field, 1, _ => true) == [1] and field.wins.size == 7

  expect shortlist(field, 2).needs() == [(2, 3)]
  field.wins.add((3, 2))
  expect shortlist(field, 2).needs() == [(3, 5)]
  field.wins.add((5, 3))
  expect shortlist(field, 2) == Standing { ranked: [1, 5], needed: [] }
}

test "a field that's smaller than the shortlist is listed whole" {
  for size in 0..=3 {
    var field = new_field(size)
    expect play_out(edit field, 5, _ => false) == List.filled_by(size, i => size - i)
  }
}

test "a loser's withdrawal needs no match, even if others only lost to it" {
  var field = new_field(4)
  expect play_out(edit field, 1, _ => true) == [1]
  field.withdraw(3)
  expect shortlist(field, 1) == Standing { ranked: [1], needed: [] }

  // With 1 gone too, 2 meets 4, and not 3.
  field.withdraw(1)
  expect shortlist(field, 1).needs() == [(2, 4)]
}

test "a forfeit stands when the application that it let through withdraws too" {
  var field = new_field(4)
  field.withdraw(4)
  expect play_out(edit field, 1, _ => true) == [1]
  field.withdraw(3)
  expect shortlist(field, 1) == Standing { ranked: [1], needed: [] }
}

type FieldSize = Int where 1 <= it <= 40

test "readers who agree get their own order, within a knockout's count of matches" (
  size: FieldSize,
  length: FieldSize,
  seed: Int,
) {
  var best_first = List.filled_by(size, i => i + 1), rng = random.new(seed)
  rng.shuffle(edit best_first)
  rank = Map.of_pairs(List.filled_by(size, i => (best_first[i], i)))

  var field = new_field(size)
  places = play_out(edit field, length, pair => rank[pair.low] < rank[pair.high])
  expect places == best_first.first_items(length)

  var depth = 1
  while 1 << depth < size { depth += 1 }
  expect field.wins.size <= size - 1 + (places.size - 1) * (depth - 1)
}

// The results here are tossed, so they often go in circles.
test "a decided place only moves up, and a match that's asked for stays needed" (
  size: FieldSize,
  length: FieldSize,
  seed: Int,
) {
  var field = new_field(size), rng = random.new(seed)
  for _ in 0..200 {
    before = shortlist(field, length)
    var still_needed = copy before.needed
    if rng.below(8) == 0 {
      number = rng.below(size) + 1
      field.withdraw(number)
      still_needed.retain(pair => pair.low != number and pair.high != number)
    } else if not still_needed.is_empty() {
      field.settle(still_needed.remove(rng.below(still_needed.size)), rng.below(2) == 0)
    }

    after = shortlist(field, length)
    kept = before.ranked.filter(number => not field.withdrawn.has(number))
    expect after.ranked.first_items(kept.size) == kept
    expect still_needed.all(pair => after.needed.has(pair))
  }
}

// Everyone from whom a chain of settled wins leads to `number`.
fn Field.known_betters(self, number: Int) -> Set<Int> {
  var betters = Set<Int>(), waiting: List<Int> = [number]
  while waiting.pop() is some(beaten) {
    for (winner, loser) in @wins {
      if loser == beaten and not betters.has(winner) {
        betters.add(winner)
        waiting.push(winner)
      }
    }
  }

  betters
}

// The claims take "needed" from the bracket itself, so this says it without one. No result is
// struck out here. For what happens then, see conflicts.tests.
test "no match is asked for if its result follows from the others, or a side is out of reach" (
  size: FieldSize,
  length: FieldSize,
  seed: Int,
) {
  var field = new_field(size), rng = random.new(seed)
  loop {
    pair = rng.choice(shortlist(field, length).needed) else break
    for (number, opponent) in [(pair.low, pair.high), (pair.high, pair.low)] {
      betters = field.known_betters(number)
      expect not betters.has(opponent)
      expect betters.count(better => not field.withdrawn.has(better)) < length
    }

    if rng.below(8) == 0 {
      field.withdraw(rng.below(size) + 1)
    } else {
      field.settle(pair, rng.below(2) == 0)
    }
  }
}

// Whether some results of the other matches would finish the shortlist with this one unplayed.
fn Field.can_do_without(self, pair: Pair, length: Size) -> Bool {
  needed = shortlist(self, length).needed
  other = needed.first_where(asked => asked != pair) else return needed.is_empty()
  [true, false].any(low_wins => {
    var later = copy self
    later.settle(other, low_wins)
    later.can_do_without(pair, length)
  })
}

// Settles a match that's asked for, or withdraws an application, most often one that has won.
fn Field.step(edit self, edit rng: random.Rng) {
  pair = rng.choice(shortlist(self, @size).needed) else return
  match rng.below(10) {
    0 => @withdraw(rng.below(@size) + 1)
    1 | 2 => @withdraw(rng.choice(@wins.keys())?.0 else pair.low)
    else => @settle(pair, rng.below(2) == 0)
  }
}

test "a match is asked for exactly when the next place can't be given without it" {
  var field = new_field(each(3..=10)), rng = random.new(each(0..60))
  for _ in 0..20 {
    field.step(edit rng)
    length = shortlist(field, field.size).ranked.size + 1
    needed = shortlist(field, length).needed
    for low in 1..field.size {
      for high in low + 1..=field.size {
        pair = Pair { low, high }
        expect needed.has(pair) == not field.can_do_without(pair, length)
      }
    }
  }
}

test "after late conflicts too, no match is asked for that the next place could do without" {
  var field = new_field(each(3..=10)), rng = random.new(each(0..60))
  for _ in 0..40 {
    field.step(edit rng)
    if rng.below(4) == 0 and rng.choice(field.wins.keys()) is some(win) {
      field.wins.swap_remove(win)
    }

    length = shortlist(field, field.size).ranked.size + 1
    expect not shortlist(field, length).needed.any(pair => field.can_do_without(pair, length))
  }
}

// 5 won its half and has withdrawn, and late conflicts have left these other results.
fn needs_without_five(wins: [(Int, Int)]) -> List<(Int, Int)> {
  var field = new_field(8)
  field.wins.extend(wins + [(5, 6), (7, 8), (5, 7)])
  field.withdraw(5)
  shortlist(field, 1).needs()
}

test "a replacement waits only if a settled result of the withdrawn application could count" {
  expect needs_without_five([(3, 4), each((1, 5), (5, 1), (3, 5))]) == [(1, 2)]

  // Whoever wins of 1 and 2, 5's opponent won't be 4. Nor will it be 3, if both have beaten that.
  expect needs_without_five([(3, 4), (4, 5)]) == [(1, 2), (6, 7)]
  expect needs_without_five([(3, 4), (3, 5), (1, 3), (2, 3)]) == [(1, 2), (6, 7)]
}
