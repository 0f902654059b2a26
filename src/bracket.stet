// The knockout tournament. Nothing about it is stored: the places, and the matches that have to be
// played next, are worked out from the comparisons that are settled.
//
// Each half of a bracket sends up its applications one at a time, best first, and the two halves'
// best meet in a match. Once a winner has gone up, the next one from its half takes its seat. So a
// later place replays only the matches on the last winner's path.

pub data Field {
  size: Size,                // The applications are numbered from 1 to this.
  withdrawn: Map<Int, Int>,  // For each that has withdrawn, how many had done so before it.
  wins: Set<(Int, Int)>,     // Each is a winner and a loser.
}

// Whether `number` forfeits an unsettled match. If both have withdrawn, the first to go has already
// forfeited it, and later matches may rest on that.
fn Field.forfeits(self, number: Int, opponent: Int) -> Bool {
  turn = @withdrawn.get(number) else return false
  opponents_turn = @withdrawn.get(opponent) else return true
  turn <= opponents_turn
}

// Two applications that meet in a match.
pub data Pair { low: Int, high: Int } where low < high
pub Pair is Ordered

pub fn Pair.of(one: Int, other: Int) -> Pair? {
  if one == other { none } else { Pair { low: min(one, other), high: max(one, other) } }
}

pub fn Pair.has(self, number: Int) -> Bool { @low == number or @high == number }

// The order as far as it's known, and the matches that its next place is waiting for.
pub data Standing { ranked: List<Int>, needed: List<Pair> }

// The first `length` places. It's finished when it needs no match.
pub fn shortlist(field: Field, length: Size) -> Standing {
  whole = play(field, 1, field.size + 1)
  places = whole.ranked.filter(number => not field.withdrawn.has(number))
  if places.size >= length { return Standing { ranked: places[..length], needed: [] } }

  Standing { ranked: places, needed: whole.needed }
}

// Ranks the applications in `from..to`. A withdrawn one keeps its seat for as long as its matches
// are settled, so that its leaving doesn't undo what was decided through it.
fn play(field: Field, from: Int, to: Int) -> Standing {
  require 1 <= from <= to

  if to == from { return Standing { ranked: [], needed: [] } }
  if to - from == 1 { return Standing { ranked: [from], needed: [] } }

  middle = from + (to - from) / 2
  merge(field, play(field, from, middle), play(field, middle, to))
}

fn merge(field: Field, left: Standing, right: Standing) -> Standing {
  var ranked = List<Int>(), at_left = 0, at_right = 0
  while at_left < left.ranked.size and at_right < right.ranked.size {
    (low, high) = (left.ranked[at_left], right.ranked[at_right])
    if field.wins.has((low, high)) {
      ranked.push(low)
      at_left += 1
    } else if field.wins.has((high, low)) {
      ranked.push(high)
      at_right += 1
    } else if field.forfeits(low, high) {
      at_left += 1
    } else if field.forfeits(high, low) {
      at_right += 1
    } else {
      return Standing { ranked, needed: [Pair { low, high }] }
    }
  }

  // A half that has run out either waits for a match of its own, or has nobody left.
  var needed = List<Pair>()
  if at_left == left.ranked.size { needed.extend(left.needed) }
  if at_right == right.ranked.size { needed.extend(right.needed) }
  if not needed.is_empty() { return Standing { ranked, needed } }

  if at_left == left.ranked.size {
    Standing { ranked: ranked + right.ranked[at_right..], needed: right.needed }
  } else {
    Standing { ranked: ranked + left.ranked[at_left..], needed: left.needed }
  }
}
